// The rules about who writes a score, and when.
part of state

// The organizer may also mark a blank hole as picked up, and erase that by going back to setup.
fn only_own_marks(before: State, after: State, user_id: Str) -> Bool {
  after.scores.all_changes(before.scores, ((round_id, golfer_id, _), was, now) => {
    is_organizer = before.rounds.get(round_id)?.organizer_id == user_id
    is_going_back = is_organizer and after.rounds.get(round_id)?.stage == :setup
    golfer_id == user_id
      or opened(was)?.mark == opened(now)?.mark
      or (is_organizer and was is none and opened(now)?.mark == :picked_up)
      or (is_going_back and opened(was)?.writer_id == user_id and now is none)
  })
}

// A golfer may take over what the organizer marked for them, by entering it too.
fn writers_are_recorded(before: State, after: State, user_id: Str) -> Bool {
  after.scores.all_changes(before.scores, ((_, golfer_id, _), was, now) => {
    score = opened(now) else return true
    if opened(was)?.mark != score.mark { return (score.writer_id else golfer_id) == user_id }
    opened(was)?.writer_id == score.writer_id or (golfer_id == user_id and score.writer_id is none)
  })
}

fn scores_change_in_play(before: State, after: State, user_id: Str) -> Bool {
  after.scores.all_changes(before.scores, ((round_id, golfer_id, _), _, now) => {
    stage = before.rounds.get(round_id)?.stage
    stage == :in_play or (stage == :setup and golfer_id == user_id and now is none)
  })
}
