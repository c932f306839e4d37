// The rules about who changes a round, and when.
part of state

fn only_own_rounds(before: State, after: State, user_id: Str) -> Bool {
  after.rounds.all_old_rows(before.rounds, round => round.organizer_id == user_id)
    and after.rounds.all_new_values(before.rounds, round => round.organizer_id, id => id == user_id)
}

// Only a new round is tested, so one that's beyond the limits keeps working.
fn rounds_are_limited(before: State, after: State) -> Bool {
  after.rounds.all_new_values(
    before.rounds,
    round => round.organizer_id,
    id => {
      after.rounds.count_by(it => it.organizer, id) <= 1000
        and after.rounds.count_by(it => it.unfinished, id) <= 20
    },
  )
}

fn stages_follow(before: State, after: State) -> Bool {
  after.rounds.all_changes(before.rounds, (_, was, now) => {
    was?.stage == now?.stage or may_move(was?.stage, now?.stage)
  })
}

// A round has no stage before it's created, or after it's deleted.
table may_move(was: Stage?, now: Stage?) -> Bool {
  none            | some(:setup)                    => true
  some(:setup)    | some(:in_play) or none          => true
  some(:in_play)  | some(:setup) or some(:finished) => true
  some(:finished) | some(:in_play)                  => true
  _               | _                               => false
}

fn courses_are_fixed(before: State, after: State) -> Bool {
  after.rounds.all_changes(before.rounds, (_, was, now) => {
    was is none or was?.stage == :setup or (was?.course == now?.course and was?.day == now?.day)
  })
}

fn starts_with_two(before: State, after: State) -> Bool {
  after.rounds.all_changes(before.rounds, (id, was, now) => {
    is_starting = (was?.stage else :setup) == :setup and (now?.stage else :setup) != :setup
    not is_starting or after.golfers.count_under(id) >= 2
  })
}

fn reopenings_are_marked(before: State, after: State) -> Bool {
  after.rounds.all_changes(before.rounds, (_, was, now) => {
    round = now else return true
    is_reopened = was?.stage == :finished and round.stage != :finished
    round.was_reopened == (is_reopened or was?.was_reopened == true)
  })
}
