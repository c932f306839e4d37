// The rules about who approves a score, and when an approval goes.
part of state

fn never_own_vouch(before: State, after: State) -> Bool {
  after.scores.all_changes(before.scores, ((_, golfer_id, _), _, now) => {
    opened(now)?.voucher_id != golfer_id
  })
}

fn never_writers_vouch(before: State, after: State) -> Bool {
  after.scores.all_changes(before.scores, (_, _, now) => {
    voucher_id = opened(now)?.voucher_id else return true
    opened(now)?.writer_id != voucher_id
  })
}

fn vouches_are_genuine(before: State, after: State, user_id: Str) -> Bool {
  after.scores.all_changes(before.scores, ((round_id, _, _), was, now) => {
    voucher_id = opened(now)?.voucher_id else return true
    opened(was)?.voucher_id == voucher_id
      or (voucher_id == user_id and after.golfers.has((round_id, user_id)))
  })
}

fn edits_lose_approval(before: State, after: State) -> Bool {
  after.scores.all_changes(before.scores, (_, was, now) => {
    opened(was)?.mark == opened(now)?.mark or opened(now)?.voucher_id is none
  })
}

// An approval is never replaced by another. It has to be removed first, in one of these three ways.
fn approvals_stand(before: State, after: State, user_id: Str) -> Bool {
  after.scores.all_changes(before.scores, ((round_id, golfer_id, _), was, now) => {
    voucher_id = opened(was)?.voucher_id else return true
    if opened(now)?.voucher_id is some(latest_id) { return latest_id == voucher_id }

    is_taken_back = voucher_id == user_id
    is_edited_away = golfer_id == user_id and opened(was)?.mark != opened(now)?.mark
    is_reset = after.rounds.get(round_id) is some(round)
      and round.organizer_id == user_id
      and round.stage == :setup
    is_taken_back or is_edited_away or is_reset
  })
}

// ## In groups

// Only a new approval is tested, so one stays when its exception ends.
fn vouches_stay_in_groups(before: State, after: State) -> Bool {
  after.scores.all_changes(before.scores, (key, was, now) => {
    voucher_id = opened(now)?.voucher_id else return true
    opened(was)?.voucher_id == voucher_id or before.groups_let_vouch(voucher_id, key)
  })
}

// This doesn't use `Lineup.lets_vouch`, so that it's a check on the code that does.
fn State.groups_let_vouch(self, voucher_id: Str, key: (Text, Text, Int)) -> Bool {
  claim result == (@is_witness(key.0, voucher_id, key.1) or @has_organizers_pick_up(key))

  (round_id, golfer_id, _) = key
  lineup = opened(@lineups.get(round_id)) else return true
  own = lineup.places.get(golfer_id)
  if own == lineup.places.get(voucher_id) or @has_organizers_pick_up_at_run_time(key) {
    return true
  }

  holes = @rounds.get(round_id)?.course.hardest_first else []
  lineup.places.all((id, group) => {
    id == golfer_id
      or group != own
      or holes.any(hole => @has_organizers_pick_up_at_run_time((round_id, id, hole.number)))
  })
}

// Whether the two are in the same group, the round has no groups, or the golfer's groupmates have
// all gone home.
pub spec fn State.is_witness(self, round_id: Str, voucher_id: Str, golfer_id: Str) -> Bool {
  places = @lineup_of(round_id).places
  places.get(voucher_id) == places.get(golfer_id) or every id, group in places {
    if id != golfer_id and group == places.get(golfer_id) { @has_gone_home(round_id, id) }
  }
}

pub spec fn State.has_gone_home(self, round_id: Str, golfer_id: Str) -> Bool {
  @rounds.row(round_id) is some(round) and any hole in round.course.hardest_first {
    @has_organizers_pick_up((round_id, golfer_id, hole.number))
  }
}

pub spec fn State.has_organizers_pick_up(self, key: (Text, Text, Int)) -> Bool {
  @rounds.row(key.0) is some(round)
    and @score_at(key)?.mark == :picked_up
    and @score_at(key)?.writer_id == round.organizer_id
}

fn State.has_organizers_pick_up_at_run_time(self, key: (Text, Text, Int)) -> Bool {
  claim result == @has_organizers_pick_up(key)

  opened(@scores.get(key)) is some(score)
    and score.mark == :picked_up
    and @rounds.get(key.0) is some(round)
    and score.writer_id == round.organizer_id
}
