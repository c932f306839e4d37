// Who may see and do what. Queries and mutations get their rows from these functions, and don't
// test the user themselves.
import calls
import server/backend { User }
import ../share/stage { Stage }
import ./state { Round, State }

// Someone who belongs in a round. Only this module can make one, so no export can skip the test.
pub check Viewer { pub readonly id: Text, pub readonly round_id: Text, pub readonly round: Round }

fn find_viewer(db: State, user: User, round_id: Str) -> Viewer? {
  round = try db.rounds.get(round_id)
  if round.organizer_id != user.id { return none }
  Viewer { id: user.id, round_id, round }
}

// A stranger gets the same answer whether or not the round exists.
pub fn viewer_of(db: State, user: User, round_id: Str) -> Viewer {
  find_viewer(db, user, round_id)
    else fail calls.not_found("You aren't in that round, or it has been deleted.")
}

// The rounds that the user belongs in, with the latest date first.
pub fn own_rounds(db: State, user: User) -> List<Viewer> {
  ids = db.rounds.all_with_key(it => it.organizer, user.id).keys()
  var viewers = ids.filter_map(id => find_viewer(db, user, id))
  viewers.sort_by(it => (it.round.day, it.round_id[..]))
  viewers.reverse()
  viewers
}

pub fn Viewer.is_organizer(self) -> Bool { @round.organizer_id == @id }

// ## What a viewer may do

pub type Action = set_terms

// Returns the user as a viewer if they may do this now. Otherwise the page shows why they may not.
pub fn permit(db: State, user: User, round_id: Str, action: Action) -> Viewer {
  viewer = viewer_of(db, user, round_id)
  if wrong_person(action, viewer.is_organizer()) is some(reason) { fail calls.forbidden(reason) }
  if wrong_time(action, viewer.round.stage) is some(reason) { fail calls.invalid(reason) }
  viewer
}

table wrong_person(action: Action, is_organizer: Bool) -> Str? {
  :set_terms | true  => none
  :set_terms | false => "Only the round's organizer can do that."
}

table wrong_time(action: Action, stage: Stage) -> Str? {
  :set_terms | :setup    => none
  _          | :in_play  => "Play has started. The organizer has to take the round back to setup first."
  _          | :finished => "This round is finished. The organizer has to reopen it first."
}
