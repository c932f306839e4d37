// The rules that every change follows, whichever mutation made it. If one is broken, nothing is
// saved. Each `proved require` has the prover show that no mutation can break its rule.
// This file lists them, and rules/ has each subject's checks.
//
// A spec function can't run, so one that a check needs has a twin, whose name ends in
// `_at_run_time`. Each twin is written separately, and a claim ties it to its spec.
part of state

pub State is saved_state.Stored {
  keeps_members = true
  keeps_jobs = true
  staff_role = Role.staff.rank()  // The lowest rank for an export that takes `Staff`.

  fn rules(before: State, after: State, edit tx: saved_state.Tx) {
    // A new table won't compile until it's listed here.
    State {
      names,
      rounds: _,
      golfers: _,
      requests: _,
      invitations: _,
      lineups: _,
      scores: _,
      history: _,
    } = after

    only_own_name = names.all_changes(before.names, (member_id, _, _) => member_id == tx.user_id)
    tx.guard_rule(
      "only staff can set someone else's name",
      only_own_name or tx.role >= Role.staff.rank(),
    )

    // Rounds, in rules/rounds.stet
    kept_rounds = tx.keeps_rule(
      "only its organizer changes a round",
      only_own_rounds(before, after, tx.user_id),
    )
    proved require kept_rounds

    kept_limits = tx.keeps_rule(
      "a new round is within its organizer's limits",
      rounds_are_limited(before, after),
    )
    proved require kept_limits

    kept_stages = tx.keeps_rule("a round moves one stage at a time", stages_follow(before, after))
    proved require kept_stages

    kept_courses =
      tx.keeps_rule("a course or a date only changes in setup", courses_are_fixed(before, after))
    proved require kept_courses

    kept_field = tx.keeps_rule("a round tees off with two golfers", starts_with_two(before, after))
    proved require kept_field

    kept_reopenings =
      tx.keeps_rule("a round is marked once it's reopened", reopenings_are_marked(before, after))
    proved require kept_reopenings

    // Golfers, in rules/golfers.stet
    kept_golfers = tx.keeps_rule(
      "only the organizer picks golfers and handicaps, and in play only adds a golfer",
      golfers_follow_setup(before, after, tx.user_id),
    )
    proved require kept_golfers

    kept_consent = tx.keeps_rule(
      "nobody becomes a golfer without agreeing",
      golfers_have_agreed(before, after, tx.user_id),
    )
    proved require kept_consent

    kept_requests = tx.keeps_rule(
      "you ask for yourself, and the organizer answers",
      requests_are_genuine(before, after, tx.user_id),
    )
    proved require kept_requests

    kept_closing =
      tx.keeps_rule("a finished round's requests don't change", requests_wait(before, after))
    proved require kept_closing

    kept_invitations = tx.keeps_rule(
      "the organizer invites you, and either of you can end that",
      invitations_are_genuine(before, after, tx.user_id),
    )
    proved require kept_invitations

    // Groups, in rules/groups.stet
    kept_groups = tx.keeps_rule(
      "only the organizer changes the groups, and in play only places a latecomer",
      groups_follow_setup(before, after, tx.user_id),
    )
    proved require kept_groups

    // Scores, in rules/scores.stet
    kept_marks =
      tx.keeps_rule("only you enter your score", only_own_marks(before, after, tx.user_id))
    proved require kept_marks

    kept_writers =
      tx.keeps_rule("a score says who wrote it", writers_are_recorded(before, after, tx.user_id))
    proved require kept_writers

    kept_timing = tx.keeps_rule(
      "scores only change in play, but for erasing your own in setup",
      scores_change_in_play(before, after, tx.user_id),
    )
    proved require kept_timing

    // Vouching, in rules/vouching.stet
    kept_partners =
      tx.keeps_rule("nobody vouches for their own score", never_own_vouch(before, after))
    proved require kept_partners

    kept_witnesses = tx.keeps_rule(
      "nobody vouches for a score that they wrote",
      never_writers_vouch(before, after),
    )
    proved require kept_witnesses

    kept_vouches = tx.keeps_rule(
      "only a golfer vouches, and in their own name",
      vouches_are_genuine(before, after, tx.user_id),
    )
    proved require kept_vouches

    kept_edits =
      tx.keeps_rule("editing a score removes its approval", edits_lose_approval(before, after))
    proved require kept_edits

    kept_approvals = tx.keeps_rule(
      "an approval stays until it's taken back, edited away or reset",
      approvals_stand(before, after, tx.user_id),
    )
    proved require kept_approvals

    kept_company = tx.keeps_rule(
      "a vouch comes from the golfer's own group, unless someone has gone home",
      vouches_stay_in_groups(before, after),
    )
    proved require kept_company

    // History, in rules/history.stet
    kept_record = tx.keeps_rule(
      "no result is undone without a line that says who did it",
      undoings_are_recorded(before, after, tx.user_id),
    )
    proved require kept_record

    kept_lines = tx.keeps_rule(
      "a line is added last, in its author's name, and stays",
      lines_last(before, after, tx.user_id),
    )
    proved require kept_lines

    kept_old_scores = tx.keeps_rule(
      "once a hole has been decided, a change to a score on it has a line with the old score",
      rewrites_are_recorded(before, after, tx.user_id),
    )
    proved require kept_old_scores

    kept_memory = tx.keeps_rule(
      "a line remembers the holes that have been decided",
      lines_remember(before, after),
    )
    proved require kept_memory

    // No mutation leaves rows that the invariants would have to refuse.
    if not tx.skips_proof {
      proved require if before.is_valid() { after.is_valid() }
    }
  }

  // These are tested after each change, and on all the rows that a new release starts with.
  fn invariants(before: State, after: State, edit checks: saved_state.Checks) {
    is_owned = rounds_own_their_rows(before, after)
    checks.guard_rule("a private row belongs to its round", is_owned)
    has_rounds = no_entry_is_stranded(before, after)
    checks.guard_rule("no golfer or request outlives its round", has_rounds)
    is_filed = no_line_is_stranded(before, after)
    checks.guard_rule("no line outlives its round", is_filed)
    is_open = invitations_are_in_setup(before, after)
    checks.guard_rule("an invitation only stands while its round is in setup", is_open)
    is_placed = no_score_is_stranded(before, after)
    checks.guard_rule("a score keeps its golfer, hole and round", is_placed)
    is_unapproved = setup_has_no_approvals(before, after)
    checks.guard_rule("a round in setup has no approvals", is_unapproved)
    is_grounded = no_group_is_stranded(before, after)
    checks.guard_rule("a group keeps its golfers, starting hole and round", is_grounded)
    is_grouped = groups_in_play_are_playable(before, after)
    checks.guard_rule("in play, any groups have everyone, in twos to fives", is_grouped)

    // Those tests are enough, so rows that pass them at a start are valid.
    prove if checks.have_passed() {
      is_owned
        and has_rounds
        and is_filed
        and is_open
        and is_placed
        and is_unapproved
        and is_grounded
        and is_grouped
    }

    proved require if before.is_valid() and checks.have_passed() { after.is_valid() }
  }
}
