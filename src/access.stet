// Who may see and do what. Queries and mutations get their rows from these functions, and don't
// test the user themselves.
part access_lemmas

import calls
import unicode
import server/backend { User }
import server/private_rows { Private, Reader }
import server/store
import ../share/handicap { Handicap }
import ../share/lineup { Lineup }
import ../share/score { Score }
import ../share/stage { Stage }
import ./account
import ./privacy { differ_only_in_secrets }
import ./regulars
import ./state { Entry, EntryIndexes, Line, Round, State }

// ## Who belongs in a round

// Someone who belongs in a round. Only this module can make one, so no export can skip the test.
pub check Viewer {
  pub readonly id: Text,
  pub readonly round_id: Text,
  pub readonly round: Round,
  pub readonly is_golfer: Bool,
  reader: Reader,
}

pub spec fn belongs_in(db: State, user_id: Str, round_id: Str) -> Bool {
  db.rounds.row(round_id) is some(saved)
    and (saved.organizer_id == user_id or db.golfers.has((round_id, user_id)))
}

pub fn find_viewer(db: State, user: User, round_id: Str) -> Viewer? {
  claim (result is not none) == belongs_in(db, user.id, round_id)
  claim if result is some(viewer) {
    viewer.id == user.id
      and viewer.round_id == round_id
      and db.rounds.row(round_id) == viewer.round
      and viewer.is_golfer == db.golfers.has((round_id, user.id))
      and viewer.reader.owner == round_id
  }

  round = try db.rounds.get(round_id)
  is_golfer = db.golfers.has((round_id, user.id))
  if not is_golfer and round.organizer_id != user.id { return none }
  Viewer { id: user.id, round_id, round, is_golfer, reader: private_rows.read_as(round_id) }
}

// A stranger gets the same answer whether or not the round exists.
pub fn viewer_of(db: State, user: User, round_id: Str) -> Viewer {
  find_viewer(db, user, round_id)
    else fail calls.not_found("You aren't in that round, or it has been deleted.")
}

// The rounds that the user belongs in, with the latest date first.
pub fn own_rounds(db: State, user: User) -> List<Viewer> {
  claim every viewer in result {
    identical(find_viewer(db, user, viewer.round_id), some(viewer))
  }

  claim every id: Text {
    if belongs_in(db, user.id, id) {
      any viewer in result { viewer.round_id == id }
    }
  }

  claim result.all_distinct(viewer => viewer.round_id)

  places = places_of(db.golfers, user.id)
  ids = own_round_ids(db, user.id, places)
  prove every id: Text {
    if belongs_in(db, user.id, id) { ids.has(id) }
  } by {
    prove places.has((id, user.id)) == db.golfers.has((id, user.id))
  }

  latest_first(find_viewers(db, user, ids))
}

fn find_viewers(db: State, user: User, ids: [Text]) -> List<Viewer> {
  claim every viewer in result {
    identical(find_viewer(db, user, viewer.round_id), some(viewer))
  }

  claim result.map(viewer => viewer.round_id) == ids.filter(id => belongs_in(db, user.id, id))

  ids.map(id => find_viewer(db, user, id)).filter_map(found => found)
}

fn latest_first(take viewers: List<Viewer>) -> List<Viewer> {
  claim is_permutation(result, old viewers)

  viewers.sort_by(it => (it.round.day, it.round_id[..]))
  viewers.reverse()
  viewers
}

// The rounds that someone organizes, and then the others in which they have a place.
fn own_round_ids(db: State, user_id: Str, places: [(Text, Text)]) -> List<Text> {
  proved require places.all_distinct(key => key.0)
  claim every id: Text {
    if db.rounds.row(id)?.organizer_id == user_id { result.has(id) }
  }

  claim every key in places { result.has(key.0) }
  claim result.all_distinct(id => id)

  organized = db.rounds.all_with_key(it => it.organizer, user_id).keys()
  prove every id: Text {
    organized.has(id) == (db.rounds.row(id)?.organizer_id == user_id)
  }

  played = places.map(key => key.0)
  prove played.all_distinct(id => id)
  organized + played.filter(id => db.rounds.get(id)?.organizer_id != user_id)
}

// The keys of someone's rows in `db.golfers` or `db.invitations`.
fn places_of(
  entries: store.Table<(Text, Text), Private<Entry>, store.InMemory, EntryIndexes>,
  user_id: Str,
) -> List<(Text, Text)> {
  claim every key: (Text, Text) {
    result.has(key) == (key.1 == user_id and entries.row(key) is not none)
  }

  claim result.strictly_sorted((x, y) => x < y)

  entries.all_with_key(it => it.person, user_id).keys()
}

pub fn Viewer.is_organizer(self) -> Bool { @round.organizer_id == @id }

// ## What a viewer may see

pub data Entrant { key id: Text, name: Text, handicap: Handicap, is_me: Bool }

fn Viewer.entrant(self, db: State, person_id: Str, stored: Private<Entry>) -> Entrant {
  entry = stored.read(@reader) else panic("a round owns the rows under its id")
  name = account.name_of(db, person_id)
  Entrant { id: person_id, name, handicap: entry.handicap, is_me: person_id == @id }
}

// In order of name.
pub fn Viewer.golfers(self, db: State) -> List<Entrant> {
  claim every golfer in result {
    db.handicap_of(@round_id, golfer.id) == golfer.handicap
      and golfer.name == (db.names.row(golfer.id) else "")
      and golfer.is_me == (golfer.id == @id)
  }

  claim every id: Text {
    if db.golfers.row((@round_id, id)) is not none {
      any golfer in result { golfer.id == id }
    }
  }

  claim result.all_distinct(golfer => golfer.id)

  by_name(@entrants(db, rows_under(db.golfers, @round_id)))
}

fn Viewer.entrants(self, db: State, rows: [((Text, Text), Private<Entry>)]) -> List<Entrant> {
  rows.map(((key, stored)) => @entrant(db, key.1, stored))
}

pub fn by_name(people: [Entrant]) -> List<Entrant> {
  people.sorted_by(it => unicode.lower(it.name))
}

fn rows_under<By: store.Indexes<(Text, Text), Private<Entry>>>(
  entries: store.Table<(Text, Text), Private<Entry>, store.InMemory, By>,
  round_id: Str,
) -> List<((Text, Text), Private<Entry>)> {
  claim every (key, stored) in result {
    key.0 == round_id and identical(entries.row(key), some(stored))
  }

  claim every id: Text {
    if entries.row((round_id, id)) is not none {
      any row in result { row.0.1 == id }
    }
  }

  claim result.strictly_sorted((x, y) => x.0 < y.0)

  entries.all().under(round_id).to_list()
}

pub fn Viewer.golfer(self, db: State, golfer_id: Str) -> Entrant {
  stored = db.golfers.get((@round_id, golfer_id))
    else fail calls.not_found("That golfer isn't in this round.")
  @entrant(db, golfer_id, stored)
}

pub fn Viewer.lineup(self, db: State) -> Lineup {
  claim identical(result, db.lineup_of(@round_id))

  stored = db.lineups.get(@round_id) else return Lineup {}
  stored.read(@reader) else panic("a round owns the rows under its id")
}

pub fn Viewer.score(self, db: State, golfer_id: Str, hole: Int) -> Score? {
  claim result == db.score_at((@round_id, golfer_id, hole))

  stored = try db.scores.get((@round_id, golfer_id, hole))
  stored.read(@reader) else panic("a round owns the rows under its id")
}

pub fn Viewer.line(self, db: State, number: Int) -> Line? {
  claim result == db.line_at((@round_id, number))

  stored = try db.history.get((@round_id, number))
  stored.read(@reader) else panic("a round owns the rows under its id")
}

// Those who have asked to play. Only the organizer sees them.
pub fn Viewer.requests(self, db: State) -> List<Entrant> {
  claim @round.organizer_id == @id or result.is_empty()

  if not @is_organizer() { return [] }
  @entrants(db, rows_under(db.requests, @round_id))
}

// Those who haven't answered an invitation. Only the organizer sees them.
pub fn Viewer.invited(self, db: State) -> List<Entrant> {
  claim @round.organizer_id == @id or result.is_empty()

  if not @is_organizer() { return [] }
  @entrants(db, rows_under(db.invitations, @round_id))
}

// Only someone who could add or invite them does.
pub fn Viewer.sees_regulars(self) -> Bool { @is_organizer() and @round.stage == :setup }

// ## What someone with a round's link may see and do

pub type LinkStatus = may_ask | asked | invited(Handicap) | belongs | too_late

// `stage` is that round's.
pub fn link_status(db: State, user: User, round_id: Str, stage: Stage) -> LinkStatus {
  if find_viewer(db, user, round_id) is not none {
    :belongs
  } else if stage == :finished {
    :too_late
  } else if stage == :setup and offered_handicap(db, user, round_id) is some(handicap) {
    :invited(handicap)
  } else if db.requests.has((round_id, user.id)) {
    :asked
  } else {
    :may_ask
  }
}

pub fn own_invitation_keys(db: State, user: User) -> List<(Text, Text)> {
  places_of(db.invitations, user.id)
}

// It's none unless the user is invited to that round.
pub fn offered_handicap(db: State, user: User, round_id: Str) -> Handicap? {
  claim result == db.offer_to(round_id, user.id)

  stored = try db.invitations.get((round_id, user.id))
  stored.read(private_rows.read_as(round_id))?.handicap
    else panic("a round owns the rows under its id")
}

// ## Who may change a round, and when

pub type Action =
  | set_terms  // Change the course, the golfers, their handicaps or their groups, or tee off.
  | run_play   // Finish the round, take it back to setup, let someone in or pick up for them.
  | decline_request
  | reopen
  | drop_out
  | keep_score  // Enter a score, or vouch for one.
  | erase_score

// Returns the user as a viewer if they may do this now. Otherwise the page shows why they may not.
pub fn permit(db: State, user: User, round_id: Str, action: Action) -> Viewer {
  viewer = viewer_of(db, user, round_id)
  if wrong_person(action, viewer.is_organizer(), viewer.is_golfer) is some(reason) {
    fail calls.forbidden(reason)
  }

  if wrong_time(action, viewer.round.stage) is some(reason) { fail calls.invalid(reason) }
  viewer
}

// In these two tables, the first row that matches wins.
table wrong_person(action: Action, is_organizer: Bool, is_golfer: Bool) -> Str? {
  :drop_out or :keep_score or :erase_score | _     | true  => none
  :drop_out or :keep_score or :erase_score | _     | false => "Only a golfer in this round can do that."
  _                                        | true  | _     => none
  _                                        | false | _     => "Only the round's organizer can do that."
}

table wrong_time(action: Action, stage: Stage) -> Str? {
  :set_terms or :drop_out          | :setup             => none
  :keep_score or :run_play         | :in_play           => none
  :decline_request or :erase_score | :setup or :in_play => none
  :reopen                          | :finished          => none
  _                                | :setup             => "That can't be done while the round is being set up."
  _                                | :in_play           => "That can't be done while the round is in play."
  _                                | :finished          => "This round is finished."
}

// ## Who may create a round

const max_rounds = 1000
const max_unfinished_rounds = 20

// Anyone can join, so without these limits one account could slow the server for everyone.
pub fn check_may_create(db: State, user: User) {
  if db.rounds.count_by(it => it.organizer, user.id) >= max_rounds {
    fail calls.invalid(
      "You've reached the limit of {max_rounds.with_commas()} rounds for one organizer."
    )
  }

  if db.rounds.count_by(it => it.unfinished, user.id) >= max_unfinished_rounds {
    fail calls.invalid(
      "You've reached the limit of {max_unfinished_rounds} unfinished rounds. Finish or delete some first."
    )
  }
}

// ## Who may vouch

// Returns the user as a viewer if they may vouch for this golfer.
pub fn partner_of(db: State, user: User, round_id: Str, golfer_id: Str) -> Viewer {
  partner = permit(db, user, round_id, :keep_score)
  if golfer_id == user.id {
    fail calls.forbidden("You can't vouch for your own score. Ask a partner.")
  }

  partner
}

// It takes two people to make a score count, even one that the organizer wrote for someone else.
pub fn Viewer.check_not_writer(self, score: Score?, hole: Int) {
  if score?.writer_id == @id {
    fail calls.forbidden(
      "You marked hole {hole} as picked up, so another partner has to vouch for it."
    )
  }
}

// Whether this partner is in the golfer's group, or stands in because the rest of it has gone home.
pub fn Viewer.is_witness_for(self, db: State, golfer_id: Str) -> Bool {
  proved require db.rounds.row(@round_id) == @round
  claim result == db.is_witness(@round_id, @id, golfer_id)

  @lineup(db).lets_vouch(@id, golfer_id, id => {
    @round.course.hardest_first.any(hole => @is_organizers_pick_up(@score(db, id, hole.number)))
  })
}

pub fn Viewer.is_organizers_pick_up(self, score: Score?) -> Bool {
  score?.mark == :picked_up and score?.writer_id == @round.organizer_id
}

// From outside its golfer's group, only what the organizer marked can be vouched for.
pub fn Viewer.check_open_to_all(self, score: Score?, hole: Int) {
  if not @is_organizers_pick_up(score) {
    fail calls.forbidden("Only someone in their own group can vouch for hole {hole}.")
  }
}

// Returns a score whose approval this partner may take back.
pub fn Viewer.score_vouched_for(self, db: State, golfer_id: Str, hole: Int) -> Score {
  if @score(db, golfer_id, hole) is some(score) and score.voucher_id == @id { return score }

  fail calls.forbidden("That score doesn't have your approval.")
}

// ## Whom an organizer may add

const has_not_asked = "They haven't asked to play. Send them the round's link."

// An organizer can't put a stranger in their round.
pub fn check_may_add(db: State, user: User, organizer: Viewer, person_id: Str) {
  known = organizer.requests(db) + regulars.list(db, user, organizer)
  if person_id != user.id and not known.any(person => person.id == person_id) {
    fail calls.forbidden(has_not_asked)
  }
}

// There are no invitations in play, so even a regular has to ask.
pub fn check_may_let_in(db: State, organizer: Viewer, person_id: Str) {
  if not has_agreed(db, organizer, person_id) { fail calls.forbidden(has_not_asked) }
}

// Anyone else has to accept an invitation first.
pub fn has_agreed(db: State, organizer: Viewer, person_id: Str) -> Bool {
  person_id == organizer.id or db.requests.has((organizer.round_id, person_id))
}
