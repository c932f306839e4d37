// Who may see and do what. Queries and mutations get their rows from these functions, and don't
// test the user themselves.
import server/backend { User }
import ./state { Round, State }

// Someone who belongs in a round. Only this module can make one, so no export can skip the test.
pub check Viewer { pub readonly id: Text, pub readonly round_id: Text, pub readonly round: Round }

fn find_viewer(db: State, user: User, round_id: Str) -> Viewer? {
  round = try db.rounds.get(round_id)
  if round.organizer_id != user.id { return none }
  Viewer { id: user.id, round_id, round }
}

// The rounds that the user belongs in, with the latest date first.
pub fn own_rounds(db: State, user: User) -> List<Viewer> {
  ids = db.rounds.all_with_key(it => it.organizer, user.id).keys()
  viewers = ids.filter_map(id => find_viewer(db, user, id))
  viewers.sorted_by(it => (it.round.day, it.round_id[..])).reversed()
}
