// What's true of all the saved rows, at any time. `is_valid` says it, and the functions after it
// test it by looking at just what has changed.
part of state

pub spec fn State.is_valid(self) -> Bool {
  @has_right_owners()
    and @has_round_for_each_entry()
    and @has_round_for_each_line()
    and @has_invitations_only_in_setup()
    and @has_place_for_each_score()
    and @has_no_approval_in_setup()
    and @has_no_stranded_group()
    and @has_playable_groups_after_setup()
}

pub proof fn new_state_is_valid() { claim State {}.is_valid() }

pub spec fn State.has_right_owners(self) -> Bool {
  (every key: (Text, Text) {
    if @golfers.row(key) is some(row) { row.owner == key.0 }
  })
    and (every key: (Text, Text) {
      if @requests.row(key) is some(row) { row.owner == key.0 }
    })
    and (every key: (Text, Text) {
      if @invitations.row(key) is some(row) { row.owner == key.0 }
    })
    and (every id: Text {
      if @lineups.row(id) is some(row) { row.owner == id }
    })
    and (every key: (Text, Int) {
      if @history.row(key) is some(row) { row.owner == key.0 }
    })
    and (every key: (Text, Text, Int) {
      if @scores.row(key) is some(row) { row.owner == key.0 }
    })
}

spec fn State.has_round_for_each_entry(self) -> Bool {
  every key: (Text, Text) {
    if @rounds.row(key.0) is none { @golfers.row(key) is none and @requests.row(key) is none }
  }
}

spec fn State.has_round_for_each_line(self) -> Bool {
  every key: (Text, Int) {
    if @rounds.row(key.0) is none { @history.row(key) is none }
  }
}

spec fn State.has_invitations_only_in_setup(self) -> Bool {
  every key: (Text, Text) {
    if @invitations.row(key) is not none { @rounds.row(key.0)?.stage == :setup }
  }
}

spec fn State.has_place_for_each_score(self) -> Bool {
  every key: (Text, Text, Int) {
    if @scores.row(key) is not none {
      @golfers.row((key.0, key.1)) is not none
        and @rounds.row(key.0) is some(round)
        and round.course.has_hole(key.2)
    }
  }
}

spec fn State.has_no_approval_in_setup(self) -> Bool {
  every key: (Text, Text, Int) {
    if @rounds.row(key.0)?.stage == :setup { @score_at(key)?.voucher_id is none }
  }
}

spec fn State.has_no_stranded_group(self) -> Bool {
  every id: Text {
    if opened(@lineups.row(id)) is some(lineup) {
      @rounds.row(id) is some(round)
        and (every golfer_id, _ in lineup.places { @golfers.row((id, golfer_id)) is not none })
        and every _, hole in lineup.starting_holes { round.course.has_hole(hole) }
    }
  }
}

spec fn State.has_playable_groups_after_setup(self) -> Bool {
  every id: Text {
    if @rounds.row(id) is some(round) and round.stage != :setup { @has_playable_groups(id) }
  }
}

// Either there are no groups, or every golfer is in one, of two to five golfers.
pub spec fn State.has_playable_groups(self, round_id: Str) -> Bool {
  places = @lineup_of(round_id).places
  places.is_empty()
    or ((every id: Text {
      if @golfers.row((round_id, id)) is not none { places.has(id) }
    }) and every _, group in places { 2 <= places.count((_, other) => other == group) <= 5 })
}

// ## The tests of a change

fn rounds_own_their_rows(before: State, after: State) -> Bool {
  after.golfers.all_changes(before.golfers, (key, _, now) => now is none or now?.owner == key.0)
    and after.requests.all_changes(
      before.requests,
      (key, _, now) => now is none or now?.owner == key.0,
    )
    and after.invitations.all_changes(
      before.invitations,
      (key, _, now) => now is none or now?.owner == key.0,
    )
    and after.lineups.all_changes(before.lineups, (id, _, now) => now is none or now?.owner == id)
    and after.history.all_changes(
      before.history,
      (key, _, now) => now is none or now?.owner == key.0,
    )
    and after.scores.all_changes(before.scores, (key, _, now) => now is none or now?.owner == key.0)
}

fn no_entry_is_stranded(before: State, after: State) -> Bool {
  after.golfers.all_changes(before.golfers, (key, _, now) => now is none or after.rounds.has(key.0))
    and after.requests.all_changes(
      before.requests,
      (key, _, now) => now is none or after.rounds.has(key.0),
    )
    and after.rounds.all_changes(before.rounds, (id, _, now) => {
      now is not none
        or (after.golfers.count_under(id) == 0 and after.requests.count_under(id) == 0)
    })
}

fn no_line_is_stranded(before: State, after: State) -> Bool {
  after.history.all_changes(before.history, (key, _, now) => now is none or after.rounds.has(key.0))
    and after.rounds.all_changes(before.rounds, (id, _, now) => {
      now is not none or after.history.count_under(id) == 0
    })
}

fn invitations_are_in_setup(before: State, after: State) -> Bool {
  after.invitations.all_changes(before.invitations, (key, _, now) => {
    now is none or after.rounds.get(key.0)?.stage == :setup
  })
    and after.rounds.all_changes(before.rounds, (id, _, now) => {
      now?.stage == :setup or after.invitations.count_under(id) == 0
    })
}

fn no_score_is_stranded(before: State, after: State) -> Bool {
  after.scores.all_changes(before.scores, (key, _, now) => now is none or after.has_place_for(key))
    and after.golfers.all_changes(
      before.golfers,
      (key, _, now) => now is not none or after.scores.count_under(key) == 0,
    )
    and after.rounds.all_changes(before.rounds, (id, _, _) => {
      after.scores.all().under(id).keys().all(key => after.has_place_for(key))
    })
}

fn State.has_place_for(self, score_key: (Text, Text, Int)) -> Bool {
  (round_id, golfer_id, hole) = score_key
  @golfers.has((round_id, golfer_id))
    and @rounds.get(round_id) is some(round)
    and round.course.has_hole(hole)
}

fn setup_has_no_approvals(before: State, after: State) -> Bool {
  // At a start every score is new, and the proof can only follow a plain walk of them.
  if before.scores.size() == 0 { return after.has_no_approval_in_setup_at_run_time() }

  after.scores.all_changes(before.scores, (key, _, _) => not after.is_approved_in_setup(key))
    and after.rounds.all_changes(before.rounds, (id, _, now) => {
      now?.stage != :setup
        or after.scores.all().under(id).keys().all(key => not after.is_approved_in_setup(key))
    })
}

fn State.has_no_approval_in_setup_at_run_time(self) -> Bool {
  claim if result { @has_no_approval_in_setup() }

  @scores.all().keys().all(key => not @is_approved_in_setup(key))
}

fn State.is_approved_in_setup(self, score_key: (Text, Text, Int)) -> Bool {
  @rounds.get(score_key.0)?.stage == :setup
    and opened(@scores.get(score_key))?.voucher_id is not none
}

// ## Groups
// At a start every row is new, so these two tests walk them all, as the one above does.

fn no_group_is_stranded(before: State, after: State) -> Bool {
  if before.lineups.size() == 0 { return after.has_no_stranded_group_at_run_time() }

  after.lineups.all_changes(before.lineups, (id, _, _) => after.has_place_for_groups(id))
    and after.rounds.all_changes(before.rounds, (id, _, _) => after.has_place_for_groups(id))
    and after.golfers.all_changes(before.golfers, ((id, _), _, now) => {
      now is not none or after.has_place_for_groups(id)
    })
}

fn State.has_no_stranded_group_at_run_time(self) -> Bool {
  claim if result { @has_no_stranded_group() }

  @lineups.all().keys().all(id => @has_place_for_groups(id))
}

fn State.has_place_for_groups(self, round_id: Str) -> Bool {
  lineup = opened(@lineups.get(round_id)) else return true
  @rounds.get(round_id) is some(round)
    and lineup.places.all((golfer_id, _) => @golfers.has((round_id, golfer_id)))
    and lineup.starting_holes.all((_, hole) => round.course.has_hole(hole))
}

fn groups_in_play_are_playable(before: State, after: State) -> Bool {
  if before.lineups.size() == 0 { return after.has_playable_groups_after_setup_at_run_time() }

  after.lineups.all_changes(before.lineups, (id, _, _) => after.may_keep_groups(id))
    and after.rounds.all_changes(before.rounds, (id, _, _) => after.may_keep_groups(id))
    and after.golfers.all_changes(before.golfers, ((id, golfer_id), _, now) => {
      now is none
        or (after.rounds.get(id)?.stage else :setup) == :setup
        or not (opened(after.lineups.get(id)) else Lineup {}).leaves_out(golfer_id)
    })
}

fn State.has_playable_groups_after_setup_at_run_time(self) -> Bool {
  claim if result { @has_playable_groups_after_setup() }

  @lineups.all().keys().all(id => @may_keep_groups(id))
}

fn State.may_keep_groups(self, round_id: Str) -> Bool {
  claim result
    == ((@rounds.row(round_id)?.stage else :setup) == :setup or @has_playable_groups(round_id))

  if (@rounds.get(round_id)?.stage else :setup) == :setup { return true }
  lineup = opened(@lineups.get(round_id)) else return true
  @golfers.all().under(round_id).keys().all(key => not lineup.leaves_out(key.1))
    and lineup.places.all((_, group) => 2 <= lineup.size_of(group) <= 5)
}
