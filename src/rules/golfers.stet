// The rules about who becomes a golfer, and the requests and invitations that lead to it.
part of state

// A golfer may also take themselves out, or put themselves in just as they were invited.
fn golfers_follow_setup(before: State, after: State, user_id: Str) -> Bool {
  after.golfers.all_changes(before.golfers, ((round_id, golfer_id), was, entry) => {
    round = before.rounds.get(round_id) else return false
    if round.stage == :in_play { return round.organizer_id == user_id and was is none }

    is_dropping_out = golfer_id == user_id and entry is none
    is_accepting = golfer_id == user_id
      and was is none
      and opened(entry) == opened(before.invitations.get((round_id, golfer_id)))
    round.stage == :setup and (round.organizer_id == user_id or is_dropping_out or is_accepting)
  })
}

// Either they put themselves in, or they had asked to play.
fn golfers_have_agreed(before: State, after: State, user_id: Str) -> Bool {
  after.golfers.all_changes(before.golfers, (key, was, now) => {
    was is not none or now is none or key.1 == user_id or before.requests.has(key)
  })
}

fn requests_are_genuine(before: State, after: State, user_id: Str) -> Bool {
  after.requests.all_changes(before.requests, ((round_id, person_id), _, request) => {
    person_id == user_id
      or (request is none and before.rounds.get(round_id)?.organizer_id == user_id)
  })
}

fn requests_wait(before: State, after: State) -> Bool {
  after.requests.all_changes(before.requests, ((round_id, _), _, _) => {
    before.rounds.get(round_id)?.stage != :finished
  })
}

fn invitations_are_genuine(before: State, after: State, user_id: Str) -> Bool {
  after.invitations.all_changes(before.invitations, ((round_id, person_id), _, invitation) => {
    before.rounds.get(round_id)?.organizer_id == user_id
      or (invitation is none and person_id == user_id)
  })
}
