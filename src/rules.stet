// The rules that every change follows, whichever mutation made it. If one is broken, nothing is
// saved. Each `proved require` has the prover show that no mutation can break its rule.
part of state

pub State is saved_state.Stored {
  keeps_members = true
  keeps_jobs = true
  staff_role = Role.staff.rank()  // The lowest rank for an export that takes `Staff`.

  fn rules(before: State, after: State, edit tx: saved_state.Tx) {
    // A new table won't compile until it's listed here.
    State {
      names,
      rounds: _,
      golfers: _,
      requests: _,
      invitations: _,
      lineups: _,
      scores: _,
      history: _,
    } = after

    only_own_name = names.all_changes(before.names, (member_id, _, _) => member_id == tx.user_id)
    tx.guard_rule(
      "only staff can set someone else's name",
      only_own_name or tx.role >= Role.staff.rank(),
    )

    kept_rounds = tx.keeps_rule(
      "only its organizer changes a round",
      only_own_rounds(before, after, tx.user_id),
    )
    proved require kept_rounds

    kept_limits = tx.keeps_rule(
      "a new round is within its organizer's limits",
      rounds_are_limited(before, after),
    )
    proved require kept_limits

    kept_stages = tx.keeps_rule("a round moves one stage at a time", stages_follow(before, after))
    proved require kept_stages

    kept_golfers = tx.keeps_rule(
      "only the organizer picks golfers and handicaps, and in play only adds a golfer",
      golfers_follow_setup(before, after, tx.user_id),
    )
    proved require kept_golfers

    kept_requests = tx.keeps_rule(
      "you ask for yourself, and the organizer answers",
      requests_are_genuine(before, after, tx.user_id),
    )
    proved require kept_requests

    kept_closing =
      tx.keeps_rule("a finished round's requests don't change", requests_wait(before, after))
    proved require kept_closing

    kept_invitations = tx.keeps_rule(
      "the organizer invites you, and either of you can end that",
      invitations_are_genuine(before, after, tx.user_id),
    )
    proved require kept_invitations

    kept_consent = tx.keeps_rule(
      "nobody becomes a golfer without agreeing",
      golfers_have_agreed(before, after, tx.user_id),
    )
    proved require kept_consent

    kept_courses =
      tx.keeps_rule("a course or a date only changes in setup", courses_are_fixed(before, after))
    proved require kept_courses

    kept_groups = tx.keeps_rule(
      "only the organizer changes the groups, and in play only places a latecomer",
      groups_follow_setup(before, after, tx.user_id),
    )
    proved require kept_groups

    kept_field = tx.keeps_rule("a round tees off with two golfers", starts_with_two(before, after))
    proved require kept_field

    kept_marks =
      tx.keeps_rule("only you enter your score", only_own_marks(before, after, tx.user_id))
    proved require kept_marks

    kept_partners =
      tx.keeps_rule("nobody vouches for their own score", never_own_vouch(before, after))
    proved require kept_partners

    kept_writers =
      tx.keeps_rule("a score says who wrote it", writers_are_recorded(before, after, tx.user_id))
    proved require kept_writers

    kept_witnesses = tx.keeps_rule(
      "nobody vouches for a score that they wrote",
      never_writers_vouch(before, after),
    )
    proved require kept_witnesses

    kept_vouches = tx.keeps_rule(
      "only a golfer vouches, and in their own name",
      vouches_are_genuine(before, after, tx.user_id),
    )
    proved require kept_vouches

    kept_company = tx.keeps_rule(
      "a vouch comes from the golfer's own group, unless someone has gone home",
      vouches_stay_in_groups(before, after),
    )
    proved require kept_company

    kept_edits =
      tx.keeps_rule("editing a score removes its approval", edits_lose_approval(before, after))
    proved require kept_edits

    kept_approvals = tx.keeps_rule(
      "an approval stays until it's taken back, edited away or reset",
      approvals_stand(before, after, tx.user_id),
    )
    proved require kept_approvals

    kept_timing = tx.keeps_rule(
      "scores only change in play, but for erasing your own in setup",
      scores_change_in_play(before, after, tx.user_id),
    )
    proved require kept_timing

    kept_record = tx.keeps_rule(
      "no result is undone without a line that says who did it",
      undoings_are_recorded(before, after, tx.user_id),
    )
    proved require kept_record

    kept_lines = tx.keeps_rule(
      "a line is added last, in its author's name, and stays",
      lines_last(before, after, tx.user_id),
    )
    proved require kept_lines

    kept_old_scores = tx.keeps_rule(
      "once a hole has been decided, a change to a score on it has a line with the old score",
      rewrites_are_recorded(before, after, tx.user_id),
    )
    proved require kept_old_scores

    kept_memory = tx.keeps_rule(
      "a line remembers the holes that have been decided",
      lines_remember(before, after),
    )
    proved require kept_memory

    kept_reopenings =
      tx.keeps_rule("a round is marked once it's reopened", reopenings_are_marked(before, after))
    proved require kept_reopenings

    // No mutation leaves rows that the invariants would have to refuse.
    if not tx.skips_proof {
      proved require if before.is_valid() { after.is_valid() }
    }
  }

  // These are tested after each change, and on all the rows that a new release starts with.
  fn invariants(before: State, after: State, edit checks: saved_state.Checks) {
    is_owned = rounds_own_their_rows(before, after)
    checks.guard_rule("a private row belongs to its round", is_owned)
    has_rounds = no_entry_is_stranded(before, after)
    checks.guard_rule("no golfer or request outlives its round", has_rounds)
    is_filed = no_line_is_stranded(before, after)
    checks.guard_rule("no line outlives its round", is_filed)
    is_open = invitations_are_in_setup(before, after)
    checks.guard_rule("an invitation only stands while its round is in setup", is_open)
    is_placed = no_score_is_stranded(before, after)
    checks.guard_rule("a score keeps its golfer, hole and round", is_placed)
    is_unapproved = setup_has_no_approvals(before, after)
    checks.guard_rule("a round in setup has no approvals", is_unapproved)
    is_grounded = no_group_is_stranded(before, after)
    checks.guard_rule("a group keeps its golfers, starting hole and round", is_grounded)
    is_grouped = groups_in_play_are_playable(before, after)
    checks.guard_rule("in play, any groups have everyone, in twos to fives", is_grouped)

    // Those tests are enough, so rows that pass them at a start are valid.
    prove if checks.have_passed() {
      is_owned
        and has_rounds
        and is_filed
        and is_open
        and is_placed
        and is_unapproved
        and is_grounded
        and is_grouped
    }

    proved require if before.is_valid() and checks.have_passed() { after.is_valid() }
  }
}

fn only_own_rounds(before: State, after: State, user_id: Str) -> Bool {
  after.rounds.all_old_rows(before.rounds, round => round.organizer_id == user_id)
    and after.rounds.all_new_values(before.rounds, round => round.organizer_id, id => id == user_id)
}

// Only a new round is tested, so one that's beyond the limits keeps working.
fn rounds_are_limited(before: State, after: State) -> Bool {
  after.rounds.all_new_values(
    before.rounds,
    round => round.organizer_id,
    id => {
      after.rounds.count_by(it => it.organizer, id) <= 1000
        and after.rounds.count_by(it => it.unfinished, id) <= 20
    },
  )
}

fn stages_follow(before: State, after: State) -> Bool {
  after.rounds.all_changes(before.rounds, (_, was, now) => {
    was?.stage == now?.stage or may_move(was?.stage, now?.stage)
  })
}

// A round has no stage before it's created, or after it's deleted.
table may_move(was: Stage?, now: Stage?) -> Bool {
  none            | some(:setup)                    => true
  some(:setup)    | some(:in_play) or none          => true
  some(:in_play)  | some(:setup) or some(:finished) => true
  some(:finished) | some(:in_play)                  => true
  _               | _                               => false
}

// A golfer may also take themselves out, or put themselves in just as they were invited.
fn golfers_follow_setup(before: State, after: State, user_id: Str) -> Bool {
  after.golfers.all_changes(before.golfers, ((round_id, golfer_id), was, entry) => {
    round = before.rounds.get(round_id) else return false
    if round.stage == :in_play { return round.organizer_id == user_id and was is none }

    is_dropping_out = golfer_id == user_id and entry is none
    is_accepting = golfer_id == user_id
      and was is none
      and opened(entry) == opened(before.invitations.get((round_id, golfer_id)))
    round.stage == :setup and (round.organizer_id == user_id or is_dropping_out or is_accepting)
  })
}

// Either they put themselves in, or they had asked to play.
fn golfers_have_agreed(before: State, after: State, user_id: Str) -> Bool {
  after.golfers.all_changes(before.golfers, (key, was, now) => {
    was is not none or now is none or key.1 == user_id or before.requests.has(key)
  })
}

fn invitations_are_genuine(before: State, after: State, user_id: Str) -> Bool {
  after.invitations.all_changes(before.invitations, ((round_id, person_id), _, invitation) => {
    before.rounds.get(round_id)?.organizer_id == user_id
      or (invitation is none and person_id == user_id)
  })
}

fn requests_are_genuine(before: State, after: State, user_id: Str) -> Bool {
  after.requests.all_changes(before.requests, ((round_id, person_id), _, request) => {
    person_id == user_id
      or (request is none and before.rounds.get(round_id)?.organizer_id == user_id)
  })
}

fn requests_wait(before: State, after: State) -> Bool {
  after.requests.all_changes(before.requests, ((round_id, _), _, _) => {
    before.rounds.get(round_id)?.stage != :finished
  })
}

fn courses_are_fixed(before: State, after: State) -> Bool {
  after.rounds.all_changes(before.rounds, (_, was, now) => {
    was is none or was?.stage == :setup or (was?.course == now?.course and was?.day == now?.day)
  })
}

// A golfer who drops out also loses their own place.
fn groups_follow_setup(before: State, after: State, user_id: Str) -> Bool {
  after.lineups.all_changes(before.lineups, (id, was, now) => {
    round = before.rounds.get(id) else return false
    if round.stage == :in_play {
      return round.organizer_id == user_id
        and opened(was) is some(lineup)
        and opened(now) is some(grown)
        and before.only_places_latecomers(id, lineup, grown)
    }

    is_dropping_out = not after.golfers.has((id, user_id))
      and opened(was) is some(lineup)
      and opened(now) is some(left)
      and only_loses_place(lineup, left, user_id)
    round.stage == :setup and (round.organizer_id == user_id or is_dropping_out)
  })
}

// Those who were playing stay where they were, and anyone else joins one of their groups.
pub fn State.only_places_latecomers(self, round_id: Str, was: Lineup, now: Lineup) -> Bool {
  was.starting_holes == now.starting_holes
    and was.places.all((id, _) => now.places.has(id))
    and now.places.all((id, group) => {
      was.places.get(id) == group or (not @golfers.has((round_id, id)) and was.has_group(group))
    })
}

// If that ends their group, its starting hole may go too.
fn only_loses_place(was: Lineup, now: Lineup, golfer_id: Str) -> Bool {
  was.places.all((id, group) => id == golfer_id or now.places.get(id) == group)
    and now.places.all((id, _) => id != golfer_id and was.places.has(id))
    and was.starting_holes.all(
      (group, hole) => now.starting_holes.get(group) == hole or not now.has_group(group)
    )
    and now.starting_holes.all((group, _) => was.starting_holes.has(group))
}

fn starts_with_two(before: State, after: State) -> Bool {
  after.rounds.all_changes(before.rounds, (id, was, now) => {
    is_starting = (was?.stage else :setup) == :setup and (now?.stage else :setup) != :setup
    not is_starting or after.golfers.count_under(id) >= 2
  })
}

// ## Scores

// The organizer may also mark a blank hole as picked up, and erase that by going back to setup.
fn only_own_marks(before: State, after: State, user_id: Str) -> Bool {
  after.scores.all_changes(before.scores, ((round_id, golfer_id, _), was, now) => {
    is_organizer = before.rounds.get(round_id)?.organizer_id == user_id
    is_going_back = is_organizer and after.rounds.get(round_id)?.stage == :setup
    golfer_id == user_id
      or opened(was)?.mark == opened(now)?.mark
      or (is_organizer and was is none and opened(now)?.mark == :picked_up)
      or (is_going_back and opened(was)?.writer_id == user_id and now is none)
  })
}

fn never_own_vouch(before: State, after: State) -> Bool {
  after.scores.all_changes(before.scores, ((_, golfer_id, _), _, now) => {
    opened(now)?.voucher_id != golfer_id
  })
}

// A golfer may take over what the organizer marked for them, by entering it too.
fn writers_are_recorded(before: State, after: State, user_id: Str) -> Bool {
  after.scores.all_changes(before.scores, ((_, golfer_id, _), was, now) => {
    score = opened(now) else return true
    if opened(was)?.mark != score.mark { return (score.writer_id else golfer_id) == user_id }
    opened(was)?.writer_id == score.writer_id or (golfer_id == user_id and score.writer_id is none)
  })
}

fn never_writers_vouch(before: State, after: State) -> Bool {
  after.scores.all_changes(before.scores, (_, _, now) => {
    voucher_id = opened(now)?.voucher_id else return true
    opened(now)?.writer_id != voucher_id
  })
}

fn vouches_are_genuine(before: State, after: State, user_id: Str) -> Bool {
  after.scores.all_changes(before.scores, ((round_id, _, _), was, now) => {
    voucher_id = opened(now)?.voucher_id else return true
    opened(was)?.voucher_id == voucher_id
      or (voucher_id == user_id and after.golfers.has((round_id, user_id)))
  })
}

// Only a new approval is tested, so one stays when its exception ends.
fn vouches_stay_in_groups(before: State, after: State) -> Bool {
  after.scores.all_changes(before.scores, (key, was, now) => {
    voucher_id = opened(now)?.voucher_id else return true
    opened(was)?.voucher_id == voucher_id or before.groups_let_vouch(voucher_id, key)
  })
}

// This doesn't use `Lineup.lets_vouch`, so that it's a check on the code that does.
fn State.groups_let_vouch(self, voucher_id: Str, key: (Text, Text, Int)) -> Bool {
  claim result == (@is_witness(key.0, voucher_id, key.1) or @has_organizers_pick_up(key))

  (round_id, golfer_id, _) = key
  lineup = opened(@lineups.get(round_id)) else return true
  own = lineup.places.get(golfer_id)
  if own == lineup.places.get(voucher_id) or @finds_organizers_pick_up(key) { return true }
  holes = @rounds.get(round_id)?.course.hardest_first else []
  lineup.places.all((id, group) => {
    id == golfer_id
      or group != own
      or holes.any(hole => @finds_organizers_pick_up((round_id, id, hole.number)))
  })
}

fn State.finds_organizers_pick_up(self, key: (Text, Text, Int)) -> Bool {
  claim result == @has_organizers_pick_up(key)

  opened(@scores.get(key)) is some(score)
    and score.mark == :picked_up
    and @rounds.get(key.0) is some(round)
    and score.writer_id == round.organizer_id
}

// Whether the two are in the same group, the round has no groups, or the golfer's groupmates have
// all gone home.
pub spec fn State.is_witness(self, round_id: Str, voucher_id: Str, golfer_id: Str) -> Bool {
  places = @lineup_of(round_id).places
  places.get(voucher_id) == places.get(golfer_id) or every id, group in places {
    if id != golfer_id and group == places.get(golfer_id) { @has_gone_home(round_id, id) }
  }
}

pub spec fn State.has_gone_home(self, round_id: Str, golfer_id: Str) -> Bool {
  @rounds.row(round_id) is some(round) and any hole in round.course.hardest_first {
    @has_organizers_pick_up((round_id, golfer_id, hole.number))
  }
}

pub spec fn State.has_organizers_pick_up(self, key: (Text, Text, Int)) -> Bool {
  @rounds.row(key.0) is some(round)
    and @score_at(key)?.mark == :picked_up
    and @score_at(key)?.writer_id == round.organizer_id
}

fn edits_lose_approval(before: State, after: State) -> Bool {
  after.scores.all_changes(before.scores, (_, was, now) => {
    opened(was)?.mark == opened(now)?.mark or opened(now)?.voucher_id is none
  })
}

// An approval is never replaced by another. It has to be removed first, in one of these three ways.
fn approvals_stand(before: State, after: State, user_id: Str) -> Bool {
  after.scores.all_changes(before.scores, ((round_id, golfer_id, _), was, now) => {
    voucher_id = opened(was)?.voucher_id else return true
    if opened(now)?.voucher_id is some(latest_id) { return latest_id == voucher_id }

    is_taken_back = voucher_id == user_id
    is_edited_away = golfer_id == user_id and opened(was)?.mark != opened(now)?.mark
    is_reset = after.rounds.get(round_id) is some(round)
      and round.organizer_id == user_id
      and round.stage == :setup
    is_taken_back or is_edited_away or is_reset
  })
}

fn scores_change_in_play(before: State, after: State, user_id: Str) -> Bool {
  after.scores.all_changes(before.scores, ((round_id, golfer_id, _), _, now) => {
    stage = before.rounds.get(round_id)?.stage
    stage == :in_play or (stage == :setup and golfer_id == user_id and now is none)
  })
}

// ## History

// A return to setup is tested once, as a change to its round, and not for each approval that goes.
// A latecomer undoes every decided hole, since they have no approved score.
fn undoings_are_recorded(before: State, after: State, user_id: Str) -> Bool {
  after.rounds.all_changes(before.rounds, (id, was, now) => {
    round = was else return true
    is_reopened = round.stage == :finished and now?.stage != :finished
    is_wiped = round.stage == :in_play and now?.stage == :setup and before.has_a_result(id, round)
    not (is_reopened or is_wiped) or adds_a_line(before, after, id, user_id)
  })
    and after.scores.all_changes(before.scores, ((id, _, hole), was, now) => {
      loses_approval = opened(was)?.voucher_id is not none and opened(now)?.voucher_id is none
      not loses_approval
        or after.rounds.get(id)?.stage == :setup
        or adds_a_line(before, after, id, user_id)
        or not before.is_decided(id, hole)
    })
    and after.golfers.all_changes(before.golfers, ((id, _), was, _) => {
      round = before.rounds.get(id) else return true
      is_latecomer = was is none and round.stage != :setup
      not is_latecomer
        or adds_a_line(before, after, id, user_id)
        or not before.has_a_result(id, round)
    })
}

// The only other way for a score to go is that the organizer takes back their own marks.
fn rewrites_are_recorded(before: State, after: State, user_id: Str) -> Bool {
  after.scores.all_changes(before.scores, ((id, golfer_id, hole), was, now) => {
    old_mark = opened(was)?.mark else return true
    new_mark = opened(now)?.mark
    if golfer_id != user_id or new_mark == old_mark { return true }

    has_line = adds_a_line(before, after, id, user_id)
      and opened(after.history.get((id, before.history.count_under(id)))) is some(line)
      and line.undoing is :changed_score(number, from, to)
      and number == hole
      and from == old_mark
      and to == new_mark
    has_line or not before.was_ever_decided(id, hole)
  })
}

fn lines_remember(before: State, after: State) -> Bool {
  after.history.all_changes(before.history, ((id, _), _, now) => {
    line = opened(now) else return true
    before.has_ever_decided_just(id, line.once_decided)
  })
}

fn State.has_ever_decided_just(self, round_id: Str, holes: [HoleNumber]) -> Bool {
  claim result == every hole: HoleNumber { holes.has(hole) == @has_ever_decided(round_id, hole) }

  for hole in 1..=max_holes {
    if holes.has(hole) != @was_ever_decided(round_id, hole) { return false }
  }

  true
}

fn State.was_ever_decided(self, round_id: Str, number: Int) -> Bool {
  claim result == @has_ever_decided(round_id, number)

  @remembers(round_id, number) or @is_decided(round_id, number)
}

// Whether that hole is decided, or is waiting again.
pub spec fn State.has_ever_decided(self, round_id: Str, number: Int) -> Bool {
  @remembers(round_id, number) or @has_decided(round_id, number)
}

// Whether the round's latest line says that the hole has been decided.
pub fn State.remembers(self, round_id: Str, number: Int) -> Bool {
  opened(@history.get((round_id, @history.count_under(round_id) - 1))) is some(line)
    and line.once_decided.any(hole => hole == number)
}

fn State.has_a_result(self, round_id: Str, round: Round) -> Bool {
  claim result == any hole in round.course.hardest_first { @has_decided(round_id, hole.number) }

  round.course.hardest_first.any(hole => @is_decided(round_id, hole.number))
}

fn adds_a_line(before: State, after: State, round_id: Str, user_id: Str) -> Bool {
  number = before.history.count_under(round_id)
  not before.history.has((round_id, number))
    and opened(after.history.get((round_id, number)))?.author_id == user_id
}

// This doesn't use the scorecard, so that it's a check on the mutations that do.
fn State.is_decided(self, round_id: Str, number: Int) -> Bool {
  claim result == @has_decided(round_id, number)

  round = @rounds.get(round_id) else return false
  places = @golfers.all().under(round_id).keys()
  prove every id: Text {
    places.has((round_id, id)) == (@golfers.row((round_id, id)) is not none)
  }

  prove every key in places {
    key.0 == round_id and @golfers.row((round_id, key.1)) is not none
  }

  prove if places.first() is some(key) { @golfers.row((round_id, key.1)) is not none }
  round.course.has_hole(number)
    and not places.is_empty()
    and round.course.hardest_first.all(hole => {
      hole.number > number
        or places.all(
          key => opened(@scores.get((round_id, key.1, hole.number)))?.voucher_id is not none
        )
    })
}

// Whether that hole has golfers, and all their scores through it are approved.
pub spec fn State.has_decided(self, round_id: Str, number: Int) -> Bool {
  @rounds.row(round_id) is some(round)
    and round.course.has_hole(number)
    and (any id: Text { @golfers.row((round_id, id)) is not none })
    and every hole in round.course.hardest_first {
      every id: Text {
        if hole.number <= number and @golfers.row((round_id, id)) is not none {
          @score_at((round_id, id, hole.number))?.voucher_id is not none
        }
      }
    }
}

// So one change adds at most one line to a round. Its lines only go when it does.
fn lines_last(before: State, after: State, user_id: Str) -> Bool {
  after.history.all_changes(before.history, ((round_id, number), was, now) => {
    if was is not none { return now is none and not after.rounds.has(round_id) }
    number == before.history.count_under(round_id) and opened(now)?.author_id == user_id
  })
}

fn reopenings_are_marked(before: State, after: State) -> Bool {
  after.rounds.all_changes(before.rounds, (_, was, now) => {
    round = now else return true
    is_reopened = was?.stage == :finished and round.stage != :finished
    round.was_reopened == (is_reopened or was?.was_reopened == true)
  })
}
