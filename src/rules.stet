// The rules that every change follows, whichever mutation made it. If one is broken, nothing is
// saved. Each `proved require` has the prover show that no mutation can break its rule.
part of state

pub State is saved_state.Stored {
  keeps_members = true
  keeps_jobs = true
  staff_role = Role.staff.rank()  // The lowest rank for an export that takes `Staff`.

  fn rules(before: State, after: State, edit tx: saved_state.Tx) {
    // A new table won't compile until it's listed here.
    State { names, rounds: _, golfers: _, requests: _ } = after

    only_own_name = names.all_changes(before.names, (member_id, _, _) => member_id == tx.user_id)
    tx.guard_rule(
      "only staff can set someone else's name",
      only_own_name or tx.role >= Role.staff.rank(),
    )

    kept_rounds = tx.keeps_rule(
      "only its organizer changes a round",
      only_own_rounds(before, after, tx.user_id),
    )
    proved require kept_rounds

    kept_golfers = tx.keeps_rule(
      "only the organizer picks golfers and handicaps, and only in setup",
      golfers_follow_setup(before, after, tx.user_id),
    )
    proved require kept_golfers

    kept_requests = tx.keeps_rule(
      "you ask for yourself, and the organizer answers",
      requests_are_genuine(before, after, tx.user_id),
    )
    proved require kept_requests
  }
}

fn only_own_rounds(before: State, after: State, user_id: Str) -> Bool {
  after.rounds.all_old_rows(before.rounds, round => round.organizer_id == user_id)
    and after.rounds.all_new_values(before.rounds, round => round.organizer_id, id => id == user_id)
}

// A golfer may also take themselves out.
fn golfers_follow_setup(before: State, after: State, user_id: Str) -> Bool {
  after.golfers.all_changes(before.golfers, ((round_id, golfer_id), _, entry) => {
    round = before.rounds.get(round_id) else return false
    is_dropping_out = golfer_id == user_id and entry is none
    round.stage == :setup and (round.organizer_id == user_id or is_dropping_out)
  })
}

fn requests_are_genuine(before: State, after: State, user_id: Str) -> Bool {
  after.requests.all_changes(before.requests, ((round_id, person_id), _, request) => {
    person_id == user_id
      or (request is none and before.rounds.get(round_id)?.organizer_id == user_id)
  })
}
