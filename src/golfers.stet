// Who plays in a round, and off what handicap.
import calls { Edit }
import server/backend { Now, User }
import server/private_rows { Private }
import ../share/handicap { Handicap }
import ../share/lineup { GroupNumber }
import ./access { Entrant, Viewer }
import ./groups
import ./history
import ./state { Entry, State }

const already_in = "They're already in this round."

// Only the organizer is sent `invited`, and `requests` and `regulars`, whom they can add.
pub data Roster {
  golfers: List<Entrant>,
  invited: List<Entrant>,
  requests: List<Entrant>,
  regulars: List<Entrant>,
}

export query roster(user: User, db: State, id: Text) -> Roster {
  viewer = access.viewer_of(db, user, id)
  Roster {
    golfers: viewer.golfers(db),
    invited: viewer.invited(db),
    requests: viewer.requests(db),
    regulars: access.regulars(db, user, viewer),
  }
}

// A regular who hasn't asked to play is only invited.
export mutation add(user: User, edit db: State, id: Text, golfer_id: Text, handicap: Handicap) {
  organizer = access.permit(db, user, id, :set_terms)
  if db.golfers.has((id, golfer_id)) { fail calls.invalid(already_in) }
  if db.invitations.has((id, golfer_id)) { fail calls.invalid("They're already invited.") }
  access.check_may_add(db, user, organizer, golfer_id)
  if access.has_agreed(db, organizer, golfer_id) {
    db.requests.remove((id, golfer_id))
    db.golfers.insert((id, golfer_id), Private(id, Entry { handicap }))
  } else {
    db.invitations.insert((id, golfer_id), Private(id, Entry { handicap }))
  }
}

// Lets a latecomer into a round that's in play. `group` is none if it has no groups.
export mutation let_in(user: User, now: Now, edit db: State, id: Text, golfer_id: Text, handicap: Handicap, group: GroupNumber?) {
  organizer = access.permit(db, user, id, :run_play)
  if db.golfers.has((id, golfer_id)) { fail calls.invalid(already_in) }
  access.check_may_let_in(db, organizer, golfer_id)
  var lineup = organizer.lineup(db)
  groups.check_has_room(lineup, group)

  history.record(edit db, organizer, now, :let_in(golfer_id))
  db.requests.remove((id, golfer_id))
  db.golfers.insert((id, golfer_id), Private(id, Entry { handicap }))
  if group is some(number) {
    lineup.places[golfer_id] = number
    db.lineups.put(id, Private(id, lineup))
  }
}

export mutation set_handicap(
  user: User,
  edit db: State,
  id: Text,
  golfer_id: Text,
  change: Edit<Handicap>,
) -> Handicap {
  organizer = access.permit(db, user, id, :set_terms)
  handicap = change.over(organizer.golfer(db, golfer_id).handicap)
  db.golfers.put((id, golfer_id), Private(id, Entry { handicap }))
  handicap
}

export mutation remove(user: User, edit db: State, id: Text, golfer_id: Text) {
  organizer = access.permit(db, user, id, :set_terms)
  take_out(edit db, organizer, golfer_id)
}

export mutation drop_out(user: User, edit db: State, id: Text) {
  golfer = access.permit(db, user, id, :drop_out)
  take_out(edit db, golfer, user.id)
}

fn take_out(edit db: State, viewer: Viewer, golfer_id: Str) {
  round_id = viewer.round_id
  if db.scores.count_under((round_id, golfer_id)) > 0 {
    fail calls.invalid("A golfer can't leave the round until they've erased their scores.")
  }

  db.golfers.remove((round_id, golfer_id))
  lineup = viewer.lineup(db)
  if lineup.places.has(golfer_id) {
    db.lineups.put(round_id, Private(round_id, lineup.moved(golfer_id, none)))
  }
}
