// The people whom an organizer knows from other rounds, and the handicap to suggest for each.
import server/backend { User }
import ./access { Entrant, Viewer, belongs_in, by_name, own_rounds }
import ./privacy { differ_only_in_secrets }
import ./state { State }

// Each has their handicap in the latest of those rounds. It leaves out anyone who is already in
// this round, has asked to be, or is invited.
pub fn list(db: State, user: User, viewer: Viewer) -> List<Entrant> {
  if not viewer.sees_regulars() { return [] }
  left_out = viewer.golfers(db) + viewer.requests(db) + viewer.invited(db)
  latest_of(golfers_in(db, own_rounds(db, user)), left_out)
}

fn golfers_in(db: State, viewers: [Viewer]) -> List<List<Entrant>> {
  viewers.map(it => it.golfers(db))
}

// `rosters` has each round's golfers, with the latest round first.
fn latest_of(rosters: [List<Entrant>], left_out: [Entrant]) -> List<Entrant> {
  var latest = Map<Text, Entrant>()
  left_out_ids = Set.of(left_out.map(it => it.id))
  for roster in rosters {
    for golfer in roster {
      if left_out_ids.has(golfer.id) or latest.has(golfer.id) { continue }
      latest[golfer.id] = golfer
    }
  }

  by_name(latest.values())
}

// ## For privacy.stet

pub proof fn same_regulars(a: State, b: State, user: User, viewer: Viewer) {
  require differ_only_in_secrets(a, b, user.id) and belongs_in(a, user.id, viewer.round_id)
  require viewer.id == user.id
  claim if list(a, user, viewer) returns first and list(b, user, viewer) returns second {
    first == second
  }

  access.same_entrants(a, b, viewer)
  access.same_rounds(a, b, user)
  if own_rounds(a, user) returns own { same_golfers_in(a, b, own) }
}

proof fn same_golfers_in(a: State, b: State, own: [Viewer]) {
  require every viewer in own {
    differ_only_in_secrets(a, b, viewer.id) and belongs_in(a, viewer.id, viewer.round_id)
  }

  claim if golfers_in(a, own) returns first and golfers_in(b, own) returns second {
    first == second
  }

  prove every viewer in own {
    if viewer.golfers(a) returns first and viewer.golfers(b) returns second { first == second }
  } by {
    access.same_entrants(a, b, viewer)
  }
}
