// The rules that every change follows, whichever mutation made it. If one is broken, nothing is
// saved. Each `proved require` has the prover show that no mutation can break its rule.
part of state

pub State is saved_state.Stored {
  keeps_members = true
  keeps_jobs = true
  staff_role = Role.staff.rank()  // The lowest rank for an export that takes `Staff`.

  fn rules(before: State, after: State, edit tx: saved_state.Tx) {
    // A new table won't compile until it's listed here.
    State { names, rounds: _ } = after

    only_own_name = names.all_changes(before.names, (member_id, _, _) => member_id == tx.user_id)
    tx.guard_rule(
      "only staff can set someone else's name",
      only_own_name or tx.role >= Role.staff.rank(),
    )

    kept_rounds = tx.keeps_rule(
      "only its organizer changes a round",
      only_own_rounds(before, after, tx.user_id),
    )
    proved require kept_rounds
  }
}

fn only_own_rounds(before: State, after: State, user_id: Str) -> Bool {
  after.rounds.all_old_rows(before.rounds, round => round.organizer_id == user_id)
    and after.rounds.all_new_values(before.rounds, round => round.organizer_id, id => id == user_id)
}
