// Who plays in a round, and off what handicap.
import calls { Edit }
import server/backend { Now, User }
import server/private_rows { Private }
import ../share/handicap { Handicap }
import ../share/lineup { GroupNumber }
import ./access { Entrant, Viewer }
import ./groups
import ./history
import ./regulars
import ./state { Entry, State }

const already_in = "They're already in this round."

// Only the organizer is sent `invited`, and `requests` and `regulars`, whom they can add.
pub data Roster {
  golfers: List<Entrant>,
  invited: List<Entrant>,
  requests: List<Entrant>,
  regulars: List<Entrant>,
}

export query roster(user: User, db: State, id: Text) -> Roster {
  viewer = access.viewer_of(db, user, id)
  Roster {
    golfers: viewer.golfers(db),
    invited: viewer.invited(db),
    requests: viewer.requests(db),
    regulars: regulars.list(db, user, viewer),
  }
}

// A regular who hasn't asked to play is only invited.
export mutation add(user: User, edit db: State, id: Text, golfer_id: Text, handicap: Handicap) {
  organizer = access.permit(db, user, id, :set_terms)
  if db.golfers.has((id, golfer_id)) { fail calls.invalid(already_in) }
  if db.invitations.has((id, golfer_id)) { fail calls.invalid("They're already invited.") }
  access.check_may_add(db, user, organizer, golfer_id)
  if access.has_agreed(db, organizer, golfer_id) {
    db.requests.remove((id, golfer_id))
    db.golfers.insert((id, golfer_id), Private(id, Entry { handicap }))
  } else {
    db.invitations.insert((id, golfer_id), Private(id, Entry { handicap }))
  }
}

// Lets a latecomer into a round that's in play. `group` is none if it has no groups.
export mutation let_in(
  user: User,
  now: Now,
  edit db: State,
  id: Text,
  golfer_id: Text,
  handicap: Handicap,
  group: GroupNumber?,
) {
  claim succeeds
    == ((old db).rounds.row(id)?.stage == :in_play
      and (old db).rounds.row(id)?.organizer_id == user.id
      and (old db).golfers.row((id, golfer_id)) is none
      and (golfer_id == user.id or (old db).requests.row((id, golfer_id)) is not none)
      and groups.has_room((old db).lineup_of(id), group))
  claim if succeeds {
    db.handicap_of(id, golfer_id) == handicap
      and db.lineup_of(id).places.get(golfer_id) == group
      and db.requests.row((id, golfer_id)) is none
  }

  // Their card is blank, and nobody else's scores, approvals, handicap or group change.
  claim if succeeds and (old db).is_valid() {
    every hole: Int { db.score_at((id, golfer_id, hole)) is none }
  }

  claim identical(db.scores, (old db).scores) and identical(db.rounds, (old db).rounds)
  claim every key: (Text, Text) {
    (key.0 == id and key.1 == golfer_id)
      or (db.handicap_of(key.0, key.1) == (old db).handicap_of(key.0, key.1)
        and db.lineup_of(key.0).places.get(key.1) == (old db).lineup_of(key.0).places.get(key.1))
  }

  claim if succeeds {
    access.find_viewer(old db, user, id) is some(author)
      and history.keeps_record(old db, db, author, now, :let_in(golfer_id))
  }

  organizer = access.permit(db, user, id, :run_play)
  if db.golfers.has((id, golfer_id)) { fail calls.invalid(already_in) }
  access.check_may_let_in(db, organizer, golfer_id)
  groups.check_has_room(organizer.lineup(db), group)

  history.record(edit db, organizer, now, :let_in(golfer_id))
  admit(edit db, organizer, golfer_id, handicap, group)
}

// This is apart from `let_in` to keep the proofs small. The rules' proofs rely on its claims.
fn admit(
  edit db: State,
  organizer: Viewer,
  golfer_id: Str,
  handicap: Handicap,
  group: GroupNumber?,
) {
  spec id = organizer.round_id
  proved require db.rounds.row(id)?.stage == :in_play and db.golfers.row((id, golfer_id)) is none
  proved require groups.has_room(db.lineup_of(id), group)
  claim if (old db).is_valid() { db.is_valid() }
  claim if group is not none {
    (old db).only_places_latecomers(id, (old db).lineup_of(id), db.lineup_of(id))
  }

  round_id = organizer.round_id
  lineup = organizer.lineup(db)
  prove if db.is_valid() {
    not lineup.places.has(golfer_id) and db.has_playable_groups(id)
  }

  db.requests.remove((round_id, golfer_id))
  db.golfers.insert((round_id, golfer_id), Private(round_id, Entry { handicap }))
  if group is some(number) {
    joined = lineup.joined_by(golfer_id, number)
    prove lineup.has_group(number)
    prove if (old db).is_valid() {
      every other, _ in lineup.places { db.golfers.row((id, other)) is not none }
    }

    prove if (old db).is_valid() {
      every other, _ in joined.places { db.golfers.row((id, other)) is not none }
    }

    prove (old db).only_places_latecomers(id, lineup, joined)
    db.lineups.put(round_id, Private(round_id, joined))
  }

  prove if (old db).is_valid() { db.has_playable_groups(id) }
  prove every other: Text {
    if other != id { identical(db.lineup_of(other), (old db).lineup_of(other)) }
  }
}

export mutation set_handicap(
  user: User,
  edit db: State,
  id: Text,
  golfer_id: Text,
  change: Edit<Handicap>,
) -> Handicap {
  organizer = access.permit(db, user, id, :set_terms)
  handicap = change.over(organizer.golfer(db, golfer_id).handicap)
  db.golfers.put((id, golfer_id), Private(id, Entry { handicap }))
  handicap
}

export mutation remove(user: User, edit db: State, id: Text, golfer_id: Text) {
  organizer = access.permit(db, user, id, :set_terms)
  take_out(edit db, organizer, golfer_id)
}

export mutation drop_out(user: User, edit db: State, id: Text) {
  golfer = access.permit(db, user, id, :drop_out)
  take_out(edit db, golfer, user.id)
}

fn take_out(edit db: State, viewer: Viewer, golfer_id: Str) {
  round_id = viewer.round_id
  if db.scores.count_under((round_id, golfer_id)) > 0 {
    fail calls.invalid("A golfer can't leave the round until they've erased their scores.")
  }

  db.golfers.remove((round_id, golfer_id))
  lineup = viewer.lineup(db)
  if lineup.places.has(golfer_id) {
    db.lineups.put(round_id, Private(round_id, lineup.moved(golfer_id, none)))
  }
}
