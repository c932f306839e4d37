// The rules about what a round's history has to record.
part of state

// A return to setup is tested once, as a change to its round, and not for each approval that goes.
// A latecomer undoes every decided hole, since they have no approved score.
fn undoings_are_recorded(before: State, after: State, user_id: Str) -> Bool {
  after.rounds.all_changes(before.rounds, (id, was, now) => {
    round = was else return true
    is_reopened = round.stage == :finished and now?.stage != :finished
    is_wiped = round.stage == :in_play and now?.stage == :setup and before.has_a_result(id, round)
    not (is_reopened or is_wiped) or adds_a_line(before, after, id, user_id)
  })
    and after.scores.all_changes(before.scores, ((id, _, hole), was, now) => {
      loses_approval = opened(was)?.voucher_id is not none and opened(now)?.voucher_id is none
      not loses_approval
        or after.rounds.get(id)?.stage == :setup
        or adds_a_line(before, after, id, user_id)
        or not before.has_decided_at_run_time(id, hole)
    })
    and after.golfers.all_changes(before.golfers, ((id, _), was, _) => {
      round = before.rounds.get(id) else return true
      is_latecomer = was is none and round.stage != :setup
      not is_latecomer
        or adds_a_line(before, after, id, user_id)
        or not before.has_a_result(id, round)
    })
}

// So one change adds at most one line to a round. Its lines only go when it does.
fn lines_last(before: State, after: State, user_id: Str) -> Bool {
  after.history.all_changes(before.history, ((round_id, number), was, now) => {
    if was is not none { return now is none and not after.rounds.has(round_id) }
    number == before.history.count_under(round_id) and opened(now)?.author_id == user_id
  })
}

// The only other way for a score to go is that the organizer takes back their own marks.
fn rewrites_are_recorded(before: State, after: State, user_id: Str) -> Bool {
  after.scores.all_changes(before.scores, ((id, golfer_id, hole), was, now) => {
    old_mark = opened(was)?.mark else return true
    new_mark = opened(now)?.mark
    if golfer_id != user_id or new_mark == old_mark { return true }

    has_line = adds_a_line(before, after, id, user_id)
      and opened(after.history.get((id, before.history.count_under(id)))) is some(line)
      and line.undoing is :changed_score(number, from, to)
      and number == hole
      and from == old_mark
      and to == new_mark
    has_line or not before.has_ever_decided_at_run_time(id, hole)
  })
}

fn lines_remember(before: State, after: State) -> Bool {
  after.history.all_changes(before.history, ((id, _), _, now) => {
    line = opened(now) else return true
    before.holes_ever_decided_are(id, line.once_decided)
  })
}

fn adds_a_line(before: State, after: State, round_id: Str, user_id: Str) -> Bool {
  number = before.history.count_under(round_id)
  not before.history.has((round_id, number))
    and opened(after.history.get((round_id, number)))?.author_id == user_id
}

// ## Which holes are decided

// Whether that hole has golfers, and all their scores through it are approved.
pub spec fn State.has_decided(self, round_id: Str, number: Int) -> Bool {
  @rounds.row(round_id) is some(round)
    and round.course.has_hole(number)
    and (any id: Text { @golfers.row((round_id, id)) is not none })
    and every hole in round.course.hardest_first {
      every id: Text {
        if hole.number <= number and @golfers.row((round_id, id)) is not none {
          @score_at((round_id, id, hole.number))?.voucher_id is not none
        }
      }
    }
}

// This doesn't use the scorecard, so that it's a check on the mutations that do.
fn State.has_decided_at_run_time(self, round_id: Str, number: Int) -> Bool {
  claim result == @has_decided(round_id, number)

  round = @rounds.get(round_id) else return false
  places = @golfers.all().under(round_id).keys()
  prove every id: Text {
    places.has((round_id, id)) == (@golfers.row((round_id, id)) is not none)
  }

  prove every key in places {
    key.0 == round_id and @golfers.row((round_id, key.1)) is not none
  }

  prove if places.first() is some(key) { @golfers.row((round_id, key.1)) is not none }
  round.course.has_hole(number)
    and not places.is_empty()
    and round.course.hardest_first.all(hole => {
      hole.number > number
        or places.all(
          key => opened(@scores.get((round_id, key.1, hole.number)))?.voucher_id is not none
        )
    })
}

fn State.has_a_result(self, round_id: Str, round: Round) -> Bool {
  claim result == any hole in round.course.hardest_first { @has_decided(round_id, hole.number) }

  round.course.hardest_first.any(hole => @has_decided_at_run_time(round_id, hole.number))
}

// ## Which holes have ever been decided

// Whether that hole is decided, or is waiting again.
pub spec fn State.has_ever_decided(self, round_id: Str, number: Int) -> Bool {
  @remembers(round_id, number) or @has_decided(round_id, number)
}

fn State.has_ever_decided_at_run_time(self, round_id: Str, number: Int) -> Bool {
  claim result == @has_ever_decided(round_id, number)

  @remembers(round_id, number) or @has_decided_at_run_time(round_id, number)
}

// Whether the round's latest line says that the hole has been decided.
pub fn State.remembers(self, round_id: Str, number: Int) -> Bool {
  opened(@history.get((round_id, @history.count_under(round_id) - 1))) is some(line)
    and line.once_decided.any(hole => hole == number)
}

// Whether `holes` has each hole that has ever been decided, and no other.
fn State.holes_ever_decided_are(self, round_id: Str, holes: [HoleNumber]) -> Bool {
  claim result == every hole: HoleNumber { holes.has(hole) == @has_ever_decided(round_id, hole) }

  for hole in 1..=max_holes {
    if holes.has(hole) != @has_ever_decided_at_run_time(round_id, hole) { return false }
  }

  true
}
