// Proves that no reply tells anyone about the golfers, groups, handicaps, scores or history of a
// round that they aren't in. Nothing calls this code. A new query that reads a round needs a
// function here, and a new mutation needs a case of `Write`.
import calls { Edit, Seen }
import server/backend { Now, User }
import server/private_rows { Private }
import ../share/course { HoleNumber }
import ../share/handicap { Handicap }
import ../share/lineup { GroupNumber, Lineup }
import ../share/score { HoleMark, Mark, Score }
import ../share/scorecard { PlayedHole }
import ./access { belongs_in }
import ./golfers
import ./groups
import ./history
import ./home
import ./invitations
import ./links { RoundLink }
import ./regulars
import ./rounds { Details }
import ./scorecards { scorecard_for }
import ./scores
import ./season
import ./state { Entry, Line, State }

// `a` and `b` may differ in any way in the golfers, groups, handicaps, scores, history, and other
// people's requests and invitations, of the rounds that the user doesn't belong in.
pub spec fn differ_only_in_secrets(a: State, b: State, user_id: Str) -> Bool {
  identical(a.names, b.names)
    and identical(a.rounds, b.rounds)
    and (every key: (Text, Text) {
      if key.1 == user_id or belongs_in(a, user_id, key.0) {
        identical(a.golfers.row(key), b.golfers.row(key))
          and identical(a.requests.row(key), b.requests.row(key))
          and identical(a.invitations.row(key), b.invitations.row(key))
      }
    })
    and (every id: Text {
      if belongs_in(a, user_id, id) { identical(a.lineups.row(id), b.lineups.row(id)) }
    })
    and (every key: (Text, Int) {
      if belongs_in(a, user_id, key.0) { identical(a.history.row(key), b.history.row(key)) }
    })
    and every key: (Text, Text, Int) {
      if belongs_in(a, user_id, key.0) { identical(a.scores.row(key), b.scores.row(key)) }
    }
}

// The proofs below would be empty if the definition above let nothing differ.
pub fn an_outsiders_round_is_secret(
  db: State,
  user: User,
  key: (Text, Text, Int),
  entry: Entry,
  lineup: Lineup,
  score: Score,
  line: Line,
) -> ProofOnly<Bool> {
  claim result

  (round_id, golfer_id, number) = key
  if golfer_id == user.id or access.find_viewer(db, user, round_id) is not none {
    return proof_only(true)
  }

  var changed = copy db

  // allow(lost-edit): only the claim reads this copy
  changed.golfers.put((round_id, golfer_id), Private(round_id, entry))
  changed.invitations.put((round_id, golfer_id), Private(round_id, entry))
  changed.lineups.put(round_id, Private(round_id, lineup))
  changed.history.put((round_id, number), Private(round_id, line))
  changed.scores.put(key, Private(round_id, score))
  proof_only(differ_only_in_secrets(db, changed, user.id))
}

// A refusal could give a secret away too, so it's compared like any other reply.
type Reply<T, E> = sent(T) | refused(E)

fn reply<T, E>(query: fn() -> T fails E) -> Reply<T, E> {
  :sent(query() catch refusal { return :refused(refusal) })
}

pub fn scorecard_keeps_secrets(a: State, b: State, user: User, id: Text) -> ProofOnly<Bool>
    fails nothing {
  proved require differ_only_in_secrets(a, b, user.id)
  claim result

  first = reply(() => scorecards.get(user, a, id))
  second = reply(() => scorecards.get(user, b, id))
  proof {
    unfold scorecards.get
    access.same_viewer(a, b, user, id)
    if access.find_viewer(a, user, id) is some(viewer) { scorecards.same_scorecard(a, b, viewer) }
  }

  proof_only(identical(first, second))
}

pub fn overview_keeps_secrets(a: State, b: State, user: User, id: Text) -> ProofOnly<Bool>
    fails nothing {
  proved require differ_only_in_secrets(a, b, user.id)
  claim result

  first = reply(() => rounds.overview(user, a, id))
  second = reply(() => rounds.overview(user, b, id))
  proof { access.same_viewer(a, b, user, id) }
  proof_only(identical(first, second))
}

pub fn link_keeps_secrets(a: State, b: State, user: User, id: Text) -> ProofOnly<Bool>
    fails nothing {
  proved require differ_only_in_secrets(a, b, user.id)
  claim result

  first = reply(() => invitations.open(user, a, id))
  second = reply(() => invitations.open(user, b, id))
  proof { access.same_viewer(a, b, user, id) }
  proof_only(identical(first, second))
}

pub fn waiting_keeps_secrets(a: State, b: State, user: User) -> ProofOnly<Bool> fails nothing {
  proved require differ_only_in_secrets(a, b, user.id)
  claim result

  first = reply(() => invitations.waiting(user, a))
  second = reply(() => invitations.waiting(user, b))
  proof { links.same_invitations(a, b, user) }
  proof_only(identical(first, second))
}

pub fn roster_keeps_secrets(a: State, b: State, user: User, id: Text) -> ProofOnly<Bool>
    fails nothing {
  proved require differ_only_in_secrets(a, b, user.id)
  claim result

  first = reply(() => golfers.roster(user, a, id))
  second = reply(() => golfers.roster(user, b, id))
  proof {
    access.same_viewer(a, b, user, id)
    if access.find_viewer(a, user, id) is some(viewer) {
      access.same_entrants(a, b, viewer)
      regulars.same_regulars(a, b, user, viewer)
    }
  }

  proof_only(identical(first, second))
}

pub fn history_keeps_secrets(a: State, b: State, user: User, id: Text, page: Int) -> ProofOnly<Bool>
    fails nothing {
  proved require differ_only_in_secrets(a, b, user.id)
  claim result

  first = reply(() => history.page(user, a, id, page))
  second = reply(() => history.page(user, b, id, page))

  // The two histories have the same keys, so they have the same number of lines.
  (keys_in_a, keys_in_b) = (a.history.keys_in(:under(id)), b.history.keys_in(:under(id)))
  proof {
    access.same_viewer(a, b, user, id)
    if belongs_in(a, user.id, id) { same_members_sorted(keys_in_a, keys_in_b, (x, y) => x < y) }
  }

  proof_only(identical(first, second))
}

pub fn home_keeps_secrets(a: State, b: State, user: User) -> ProofOnly<Bool> fails nothing {
  proved require differ_only_in_secrets(a, b, user.id)
  claim result

  first = reply(() => home.rounds(user, a))
  second = reply(() => home.rounds(user, b))
  proof {
    access.same_rounds(a, b, user)
    if access.own_rounds(a, user) returns own and home.current(own) returns listed {
      same_results(a, b, user.id, listed)
    }
  }

  proof_only(identical(first, second))
}

pub fn season_keeps_secrets(a: State, b: State, user: User, year: Int?) -> ProofOnly<Bool>
    fails nothing {
  proved require differ_only_in_secrets(a, b, user.id)
  claim result

  first = reply(() => season.get(user, a, year))
  second = reply(() => season.get(user, b, year))
  proof {
    unfold season.get
    access.same_rounds(a, b, user)
    if access.own_rounds(a, user) returns own and first is :sent(some(shown)) {
      finished = own.filter(it => it.round.stage == :finished)
      same_results(a, b, user.id, finished.filter(it => it.round.day.year == shown.year))
    }
  }

  proof_only(identical(first, second))
}

proof fn same_results(a: State, b: State, user_id: Str, own: [access.Viewer]) {
  require differ_only_in_secrets(a, b, user_id)
  require every viewer in own {
    viewer.id == user_id and belongs_in(a, user_id, viewer.round_id)
  }

  claim if season.results_of(a, own) returns first and season.results_of(b, own) returns second {
    identical(first, second)
  }

  claim if home.summarize(a, own) returns first and home.summarize(b, own) returns second {
    first == second
  }

  prove every viewer in own {
    if scorecard_for(a, viewer) returns first and scorecard_for(b, viewer) returns second {
      identical(first, second)
    }
  } by {
    scorecards.same_scorecard(a, b, viewer)
  }

  prove every viewer in own {
    if viewer.requests(a) returns first and viewer.requests(b) returns second { first == second }
  } by {
    access.same_entrants(a, b, viewer)
  }
}

// ## Mutations

pub fn asking_keeps_secrets(
  edit a: State,
  edit b: State,
  user: User,
  id: Text,
  handicap: Handicap,
) -> ProofOnly<Bool> fails nothing {
  proved require differ_only_in_secrets(a, b, user.id)
  claim result

  proof { access.same_viewer(a, b, user, id) }
  first = reply(() => invitations.ask(user, edit a, id, handicap))
  second = reply(() => invitations.ask(user, edit b, id, handicap))
  proof_only(identical(first, second))
}

// It's an Accept if there's a `seen`, and otherwise a Decline.
fn answer_invitation(user: User, edit db: State, id: Text, seen: Seen<RoundLink>?) {
  match seen {
    some(shown) => invitations.accept(user, edit db, id, shown)
    none => invitations.turn_down(user, edit db, id)
  }
}

pub fn answering_keeps_secrets(
  edit a: State,
  edit b: State,
  user: User,
  id: Text,
  seen: Seen<RoundLink>?,
) -> ProofOnly<Bool> fails nothing {
  proved require differ_only_in_secrets(a, b, user.id)
  claim result

  proof { access.same_viewer(a, b, user, id) }
  first = reply(() => answer_invitation(user, edit a, id, seen))
  second = reply(() => answer_invitation(user, edit b, id, seen))
  proof_only(identical(first, second))
}

// Every mutation that takes a round's id, apart from asking to play and answering an invitation.
pub type Write =
  | update(Edit<Details>)
  | tee_off(Seen<List<Text>>)
  | back_to_setup
  | finish(Seen<List<PlayedHole>>)
  | reopen
  | delete
  | add(Text, Handicap)
  | let_in(Text, Handicap, GroupNumber?)
  | set_handicap(Text, Edit<Handicap>)
  | remove(Text)
  | drop_out
  | move(Text, GroupNumber?)
  | set_starting_hole(GroupNumber, HoleNumber)
  | draw
  | clear
  | decline(Text)
  | withdraw(Text)
  | enter(HoleNumber, Seen<List<Mark?>>, Mark?)
  | vouch(Text, Seen<List<HoleMark>>, List<HoleNumber>?)
  | take_back_vouch(Text, HoleNumber)
  | pick_up_rest(Text)

fn send(user: User, now: Now, edit db: State, id: Text, write: Write) {
  match write {
    :update(change) => { _ = rounds.update(user, edit db, id, change) }
    :tee_off(left_out) => rounds.tee_off(user, edit db, id, left_out)
    :back_to_setup => rounds.back_to_setup(user, now, edit db, id)
    :finish(seen) => rounds.finish(user, edit db, id, seen)
    :reopen => rounds.reopen(user, now, edit db, id)
    :delete => rounds.delete(user, edit db, id)
    :add(who, handicap) => golfers.add(user, edit db, id, who, handicap)
    :let_in(who, handicap, group) => golfers.let_in(user, now, edit db, id, who, handicap, group)
    :set_handicap(who, change) => { _ = golfers.set_handicap(user, edit db, id, who, change) }
    :remove(who) => golfers.remove(user, edit db, id, who)
    :drop_out => golfers.drop_out(user, edit db, id)
    :move(who, group) => groups.move(user, edit db, id, who, group)
    :set_starting_hole(group, hole) => groups.set_starting_hole(user, edit db, id, group, hole)
    :draw => groups.draw(user, edit db, id)
    :clear => groups.clear(user, edit db, id)
    :decline(who) => invitations.decline(user, edit db, id, who)
    :withdraw(who) => invitations.withdraw(user, edit db, id, who)
    :enter(hole, seen, mark) => scores.enter(user, now, edit db, id, hole, seen, mark)
    :vouch(who, seen, only) => scores.vouch(user, edit db, id, who, seen, only)
    :take_back_vouch(who, hole) => scores.take_back_vouch(user, now, edit db, id, who, hole)
    :pick_up_rest(who) => scores.pick_up_rest(user, edit db, id, who)
  }
}

// An outsider's write gets the refusal that it would if there were no rounds at all.
pub fn writes_keep_secrets(
  edit db: State,
  user: User,
  now: Now,
  id: Text,
  write: Write,
) -> ProofOnly<Bool> fails nothing {
  proved require not belongs_in(db, user.id, id)
  claim result

  var empty = State {}

  // allow(lost-edit): only the reply matters
  expected = reply(() => send(user, now, edit empty, id, write))
  answer = reply(() => send(user, now, edit db, id, write))
  proof {
    unfold scores.vouch
    unfold scores.enter
    unfold scores.take_back_vouch
  }

  prove answer is :refused(_) by { cases write }
  prove identical(answer, expected) by { cases write }
  proof_only(answer is :refused(_) and identical(answer, expected))
}
