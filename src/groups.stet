// Putting a round's golfers in groups. Its scorecard shows them.
import calls
import server/backend { User }
import server/private_rows { Private }
import ../share/course { HoleNumber }
import ../share/lineup { GroupNumber, Lineup }
import ./access { Entrant, Viewer }
import ./state { State }

// If `group` is none, the golfer is left without one.
export mutation move(user: User, edit db: State, id: Text, golfer_id: Text, group: GroupNumber?) {
  claim if succeeds {
    every other: Text {
      db.lineup_of(id).places.get(other)
        == if other == golfer_id { group } else { (old db).lineup_of(id).places.get(other) }
    }
  }

  organizer = access.permit(db, user, id, :set_terms)
  _ = organizer.golfer(db, golfer_id)
  db.lineups.put(id, Private(id, organizer.lineup(db).moved(golfer_id, group)))
}

export mutation set_starting_hole(
  user: User,
  edit db: State,
  id: Text,
  group: GroupNumber,
  hole: HoleNumber,
) {
  organizer = access.permit(db, user, id, :set_terms)
  var changed = organizer.lineup(db)
  if not changed.has_group(group) { fail calls.invalid("Nobody is in group {group}.") }
  if not organizer.round.course.has_hole(hole) {
    fail calls.invalid("Hole {hole} isn't part of this round.")
  }

  changed.starting_holes[group] = hole
  db.lineups.put(id, Private(id, changed))
}

export mutation draw(user: User, edit db: State, id: Text) {
  organizer = access.permit(db, user, id, :set_terms)
  db.lineups.put(id, Private(id, dealt(organizer.golfers(db))))
}

const most_drawn = 4

// Deals from the lowest handicap, back and forth. `golfers` are in order of name, which breaks
// ties.
fn dealt(golfers: [Entrant]) -> Lineup {
  claim result.starting_holes.is_empty()
  claim every id: Text { result.places.has(id) == golfers.any(it => it.id == id) }

  group_count = golfers.size.ceil_div(most_drawn)
  var places = Map<Text, GroupNumber>()
  in_turn = golfers.sorted_by(it => it.handicap)
  for turn, golfer in in_turn {
    invariant every id: Text { places.has(id) == in_turn[..turn].any(it => it.id == id) }

    step = turn % (2 * group_count)
    places[golfer.id] =
      GroupNumber(if step < group_count { step + 1 } else { 2 * group_count - step })
  }

  Lineup { places }
}

export mutation clear(user: User, edit db: State, id: Text) {
  _ = access.permit(db, user, id, :set_terms)
  db.lineups.remove(id)
}

// Refuses a place for a latecomer that would leave the groups unfit to play.
pub fn check_has_room(lineup: Lineup, group: GroupNumber?) {
  claim succeeds == has_room(lineup, group)

  number = group else {
    if lineup.places.is_empty() { return }
    fail calls.invalid("Pick a group for them.")
  }

  if not lineup.has_group(number) { fail calls.invalid("Nobody is in group {number}.") }
  if lineup.is_full(number) {
    fail calls.invalid("Group {number} already has five golfers.")
  }
}

// Refuses to let a round tee off until its groups are fit to play, and names all there is to fix.
pub fn check_ready(db: State, organizer: Viewer) {
  claim succeeds == db.has_playable_groups(organizer.round_id)

  lineup = organizer.lineup(db)
  if lineup.places.is_empty() { return }
  left_out = organizer.golfers(db).filter(it => lineup.leaves_out(it.id))
  misfits = lineup.misfits()
  if left_out.is_empty() and misfits.is_empty() { return }
  fail calls.invalid(fixes_text(lineup, left_out, misfits))
}

fn fixes_text(lineup: Lineup, left_out: [Entrant], misfits: [GroupNumber]) -> Text {
  var fixes = List<Text>()
  if not left_out.is_empty() {
    fixes.push("Find a group for {left_out.map(it => it.name).join(", ")}.")
  }

  if not misfits.is_empty() {
    sizes = misfits.map(number => "group {number} has {lineup.size_of(number)}")
    fixes.push("A group needs two to five golfers, but {sizes.join(", ")}.")
  }

  fixes.join(" ")
}

// ## What the claims mean

// Whether that group is playing and has room for one more, or else the round has no groups.
pub spec fn has_room(lineup: Lineup, group: GroupNumber?) -> Bool {
  number = group else return lineup.places.is_empty()
  1 <= lineup.places.count((_, other) => other == number) <= 4
}
