// People make random requests in three rounds. Each goes to the real mutation and to a plain model
// that's written from NOTES.md, and the two have to agree on what's accepted and what's shown.
import calls { Edit, Seen }
import random
import server/backend { User, fake_user }
import server/private_rows { Private }
import server/saved_state
import ../share/course { HoleNumber }
import ../share/handicap { Handicap }
import ../share/lineup { GroupNumber }
import ../share/score { HoleMark, Mark }
import ../share/stage { Stage }
import ../share/undoing { Undoing }
import ./fixtures { heath }
import ./golfers
import ./groups
import ./history
import ./invitations
import ./rounds
import ./scorecards
import ./scores
import ./season
import ./state { Line, State }

type Person = ann | bo | cy | di | ed | flo

type Request =
  | ask
  | decline(Person)
  | add(Person, Handicap)
  | let_in(Person, Handicap, GroupNumber?)
  | accept
  | turn_down
  | withdraw(Person)
  | set_handicap(Person, Handicap)
  | remove(Person)
  | drop_out
  | set_course(List<HoleNumber>)
  | move(Person, GroupNumber?)
  | set_starting_hole(GroupNumber, HoleNumber)
  | draw
  | clear
  | tee_off
  | back_to_setup
  | finish
  | reopen
  | delete
  | enter(HoleNumber, Mark?)
  | vouch(Person, HoleNumber)
  | take_back(Person, HoleNumber)
  | pick_up_rest(Person)

// ## The model

data PlainRound {
  id: Text,
  organizer: Person,
  year: Int,
  hardest_first: List<HoleNumber> = [2, 3, 1],
  stage: Stage? = :setup,  // none once it's deleted
  handicaps: Map<Person, Handicap> = Map(),
  asking: Set<Person> = Set(),
  invited: Map<Person, Handicap> = Map(),
  group_of: Map<Person, GroupNumber> = Map(),
  starts: Map<GroupNumber, HoleNumber> = Map(),
  marks: Map<(Person, HoleNumber), Mark> = Map(),
  writers: Map<(Person, HoleNumber), Person> = Map(),
  marked: Set<(Person, HoleNumber)> = Set(),  // the organizer's pick-ups
  vouchers: Map<(Person, HoleNumber), Person> = Map(),
  once_decided: Set<HoleNumber> = Set(),
  lines: List<PlainLine> = [],  // newest first
}

data PlainLine { author: Text, undoing: Undoing, stood: Text }

fn PlainRound.has(self, person: Person) -> Bool {
  @stage is not none and (person == @organizer or @handicaps.has(person))
}

fn PlainRound.allows(self, who: Person, request: Request, club: [PlainRound]) -> Bool {
  (sets_up, runs) =
    (who == @organizer and @stage == :setup, who == @organizer and @stage == :in_play)
  plays = @handicaps.has(who) and @stage == :in_play
  match request {
    :ask => @stage is some(:setup | :in_play) and not @has(who) and not @invited.has(who)
    :accept | :turn_down => @invited.has(who)
    :decline(_) => sets_up or runs
    :withdraw(person) => sets_up and @invited.has(person)
    :add(person, _) => {
      is_regular = club.any(other => other.has(who) and other.handicaps.has(person))
      sets_up
        and not @handicaps.has(person)
        and not @invited.has(person)
        and (person == who or @asking.has(person) or is_regular)
    }
    :let_in(person, _, group) => runs
      and not @handicaps.has(person)
      and (person == who or @asking.has(person))
      and if group is some(number) { 1 <= @members(number).size <= 4 } else { @group_of.is_empty() }
    :set_handicap(person, _) => sets_up and @handicaps.has(person)
    :remove(person) => sets_up and @marks.all((key, _) => key.0 != person)
    :drop_out => @stage == :setup and @handicaps.has(who) and @marks.all((key, _) => key.0 != who)
    :set_course(holes) => sets_up and @marks.all((key, _) => holes.has(key.1))
    :move(person, _) => sets_up and @handicaps.has(person)
    :set_starting_hole(group, hole) =>
      sets_up and not @members(group).is_empty() and @hardest_first.has(hole)
    :draw | :clear => sets_up
    :tee_off => sets_up
      and @handicaps.size >= 2
      and (@group_of.is_empty()
        or @field().all(it => @group_of.has(it) and 2 <= @members(@group_of[it]).size <= 5))
    :back_to_setup | :finish => runs
    :reopen => who == @organizer and @stage == :finished
    :delete => sets_up and @marks.size == 0
    :enter(hole, mark) => (plays or (mark is none and @stage == :setup and @handicaps.has(who)))
      and @hardest_first.has(hole)
    :vouch(golfer, hole) => plays
      and golfer != who
      and @marks.has((golfer, hole))
      and @writers[(golfer, hole)] != who
      and @groups_allow(who, golfer, hole)
    :take_back(golfer, hole) => plays and @vouchers.get((golfer, hole)) == who
    :pick_up_rest(golfer) =>
      runs and @handicaps.has(golfer) and @field().any(it => it != who and it != golfer)
  }
}

fn PlainRound.members(self, group: GroupNumber) -> List<Person> {
  @field().filter(it => @group_of.get(it) == group)
}

fn PlainRound.groups_allow(self, who: Person, golfer: Person, hole: HoleNumber) -> Bool {
  if @group_of.is_empty() or @marked.has((golfer, hole)) { return true }
  mates = @members(@group_of[golfer]).filter(it => it != golfer)
  mates.has(who) or mates.all(mate => @hardest_first.any(it => @marked.has((mate, it))))
}

// A line is added if the request leaves more holes undecided, reopens the round, or changes or
// erases a score on a hole that has ever been decided.
fn PlainRound.apply_and_record(edit self, who: Person, request: Request) {
  before = copy self
  @apply(who, request)
  for hole in @hardest_first.sorted()[..@hardest_first.size - @result().to_play] {
    @once_decided.add(hole)
  }

  is_rewritten = request is :enter(hole, mark)
    and before.once_decided.has(hole)
    and before.marks.get((who, hole)) is some(was)
    and was != mark
  is_undone =
    @result().to_play - @hardest_first.size > before.result().to_play - before.hardest_first.size
  if not is_undone and not is_rewritten and request != :reopen { return }
  undoing: Undoing = match request {
    :enter(hole, mark) => :changed_score(hole, before.marks[(who, hole)], mark)
    :take_back(golfer, hole) => :took_back_vouch(golfer.name, hole)
    :back_to_setup => :went_back_to_setup
    :reopen => :reopened
    :let_in(person, _, _) => :let_in(person.name)
    else => panic("nothing else undoes a result")
  }

  @lines.insert(0, PlainLine { author: who.name, undoing, stood: before.skins_won() })
}

fn PlainRound.apply(edit self, who: Person, request: Request) {
  match request {
    :ask => @asking.add(who)
    :decline(person) => { _ = @asking.swap_remove(person) }
    :add(person, handicap) if person != who and not @asking.has(person) =>
      @invited[person] = handicap
    :add(person, handicap) | :set_handicap(person, handicap) => {
      _ = @asking.swap_remove(person)
      @handicaps[person] = handicap
    }
    :let_in(person, handicap, group) => {
      _ = @asking.swap_remove(person)
      @handicaps[person] = handicap
      if group is some(number) { @group_of[person] = number }
    }
    :accept => {
      @handicaps[who] = @invited[who]
      _ = @invited.swap_remove(who)
    }
    :turn_down => { _ = @invited.swap_remove(who) }
    :withdraw(person) => { _ = @invited.swap_remove(person) }
    :remove(person) => @take_out(person)
    :drop_out => @take_out(who)
    :set_course(holes) => {
      @hardest_first = holes
      @starts.retain((_, hole) => holes.has(hole))
    }
    :move(person, some(group)) => {
      if @members(group).is_empty() { _ = @starts.swap_remove(group) }
      @group_of[person] = group
    }
    :move(person, none) => { _ = @group_of.swap_remove(person) }
    :set_starting_hole(group, hole) => @starts[group] = hole
    :draw => @draw()
    :clear => @group_of.clear()
    :tee_off => {
      @stage = :in_play
      @invited.clear()
    }
    :reopen => @stage = :in_play
    :back_to_setup => {
      @stage = :setup
      @vouchers.clear()
      for key, writer in @writers {
        if writer == key.0 { continue }
        _ = @marks.swap_remove(key)
        _ = @marked.swap_remove(key)
      }
    }
    :finish => @stage = :finished
    :delete => {
      @stage = none
      @invited.clear()
    }
    :enter(hole, mark) => {
      if mark != @marks.get((who, hole)) { _ = @vouchers.swap_remove((who, hole)) }
      @writers[(who, hole)] = who
      _ = @marked.swap_remove((who, hole))
      if mark is some(entered) {
        @marks[(who, hole)] = entered
      } else {
        _ = @marks.swap_remove((who, hole))
      }
    }
    :vouch(golfer, hole) => if not @vouchers.has((golfer, hole)) { @vouchers[(golfer, hole)] = who }
    :take_back(golfer, hole) => { _ = @vouchers.swap_remove((golfer, hole)) }
    :pick_up_rest(golfer) => for hole in @hardest_first {
      if @marks.has((golfer, hole)) { continue }
      @marks[(golfer, hole)] = :picked_up
      @writers[(golfer, hole)] = who
      @marked.add((golfer, hole))
    }
  }
}

fn PlainRound.take_out(edit self, person: Person) {
  _ = @handicaps.swap_remove(person)
  _ = @group_of.swap_remove(person)
}

// Six golfers never need more than two groups.
fn PlainRound.draw(edit self) {
  turns: List<GroupNumber> = if @handicaps.size <= 4 { [1, 1, 1, 1] } else { [1, 2, 2, 1, 1, 2] }
  @starts.clear()
  for turn, golfer in @field().sorted_by(it => (@handicaps[it], it.name)) {
    @group_of[golfer] = turns[turn]
  }
}

fn PlainRound.field(self) -> List<Person> { Person.all.filter(it => @handicaps.has(it)) }

// Deals the handicap out a stroke at a time, starting at the hardest hole.
fn PlainRound.net(self, golfer: Person, hole: HoleNumber) -> Int? {
  some(:holed(strokes)) = @marks.get((golfer, hole)) else return none
  var net: Int = strokes
  for dealt in 0..@handicaps[golfer] {
    if @hardest_first[dealt % @hardest_first.size] == hole { net -= 1 }
  }

  net
}

data Win { golfer: Person, skins: Int }
data Result { wins: List<Win> = [], carried: Int = 0, to_play: Int }

fn PlainRound.result(self) -> Result {
  var so_far = Result { to_play: @hardest_first.size }
  field = @field()
  for hole in @hardest_first.sorted() {
    if field.is_empty() or field.any(it => not @vouchers.has((it, hole))) { break }
    so_far.to_play -= 1
    so_far.carried += 1
    best = field.filter_map(it => @net(it, hole)).min() else continue
    if field.filter(it => @net(it, hole) == best) is [golfer] {
      so_far.wins.push(Win { golfer, skins: so_far.carried })
      so_far.carried = 0
    }
  }

  so_far
}

fn Result.prizes(self, golfer: Person) -> List<Int> {
  @wins.filter(it => it.golfer == golfer).map(it => it.skins)
}

fn PlainRound.skins_won(self) -> Text {
  ending = @result()
  @field().map(it => "{it.name} {ending.prizes(it).sum()}").join(", ")
}

fn PlainRound.card_for(self, reader: Person) -> Text {
  if not @has(reader) { return "refused" }
  ending = @result()
  "{@skins_won()}; {ending.carried} carried, {ending.to_play} to play"
}

// Each golfer's group and its starting hole.
fn PlainRound.places(self) -> List<Text> {
  @field().filter_map(golfer => {
    group = try @group_of.get(golfer)
    some("{golfer.name} {group} {@starts.get(group) else @hardest_first.sorted()[0]}")
  })
}

// Each unapproved score for which the reader's vouch would be accepted.
fn PlainRound.offers(self, reader: Person) -> List<Text> {
  @field().flat_map(golfer => {
    @hardest_first.sorted()
      .filter(
        hole => not @vouchers.has((golfer, hole)) and @allows(reader, :vouch(golfer, hole), [])
      )
      .map(hole => "{golfer.name} {hole}")
  })
}

fn plain_invitations(club: [PlainRound], reader: Person) -> List<Text> {
  club.filter_map(it => some("{it.id} {try it.invited.get(reader)}")).sorted()
}

fn plain_season(club: [PlainRound], reader: Person, year: Int) -> List<Text> {
  counted = club.filter(it => it.has(reader) and it.stage == :finished and it.year == year)
  Person.all.filter_map(golfer => {
    played = counted.filter(it => it.handicaps.has(golfer)).map(it => it.result())
    if played.is_empty() { return none }
    prizes = played.flat_map(it => it.prizes(golfer))
    rounds_won = played.count(it => {
      own = it.prizes(golfer).sum()
      own > 0 and Person.all.all(other => it.prizes(other).sum() <= own)
    })

    some("{golfer.name} {prizes.sum()} {played.size} {rounds_won} {prizes.max() else 0}")
  })
}

// ## The real thing

// It's sent as if from a screen that's up to date.
fn send(user: User, edit db: State, round: PlainRound, who: Person, request: Request) {
  (id, now) = (round.id, Moment.epoch())
  match request {
    :ask => invitations.ask(user, edit db, id, 9)
    :decline(person) => invitations.decline(user, edit db, id, person.name)
    :add(person, handicap) => golfers.add(user, edit db, id, person.name, handicap)
    :let_in(person, handicap, group) =>
      golfers.let_in(user, now, edit db, id, person.name, handicap, group)
    :accept => invitations.accept(user, edit db, id, Seen.of(invitations.open(user, db, id)))
    :turn_down => invitations.turn_down(user, edit db, id)
    :withdraw(person) => invitations.withdraw(user, edit db, id, person.name)
    :set_handicap(person, handicap) => {
      change: Edit<Handicap> = Edit.of(round.handicaps.get(person) else 0, handicap)
      _ = golfers.set_handicap(user, edit db, id, person.name, change)
    }
    :remove(person) => golfers.remove(user, edit db, id, person.name)
    :drop_out => golfers.drop_out(user, edit db, id)
    :set_course(holes) => {
      saved = rounds.overview(user, db, id).details
      order = holes.map(it => "{it}").join(" ")
      _ = rounds.update(user, edit db, id, Edit.of(saved, rounds.Details { ..saved, order }))
    }
    :move(person, group) => groups.move(user, edit db, id, person.name, group)
    :set_starting_hole(group, hole) => groups.set_starting_hole(user, edit db, id, group, hole)
    :draw => groups.draw(user, edit db, id)
    :clear => groups.clear(user, edit db, id)
    :tee_off => {
      left_out: List<Text> = Person.all.filter(it => round.invited.has(it)).map(it => "{it.name}")
      rounds.tee_off(user, edit db, id, Seen.of(left_out))
    }
    :back_to_setup => rounds.back_to_setup(user, now, edit db, id)
    :finish => {
      seen = Seen.of(scorecards.get(user, db, id).holes)
      rounds.finish(user, edit db, id, seen)
    }
    :reopen => rounds.reopen(user, now, edit db, id)
    :delete => rounds.delete(user, edit db, id)
    :enter(hole, mark) =>
      scores.enter(user, now, edit db, id, hole, Seen.of([round.marks.get((who, hole))]), mark)
    :vouch(golfer, hole) => {
      shown: List<HoleMark> = [
        HoleMark { hole, mark: round.marks.get((golfer, hole)) else :picked_up },
      ]
      scores.vouch(user, edit db, id, golfer.name, Seen.of(shown))
    }
    :take_back(golfer, hole) => scores.take_back_vouch(user, now, edit db, id, golfer.name, hole)
    :pick_up_rest(golfer) => scores.pick_up_rest(user, edit db, id, golfer.name)
  }
}

// Like the server, this keeps nothing of a request that's refused.
fn is_accepted(edit db: State, round: PlainRound, who: Person, request: Request) -> Bool {
  var draft = copy db
  send(fake_user(who.name), edit draft, round, who, request) catch _ { return false }
  db = draft
  true
}

fn real_card(db: State, id: Text, reader: Person) -> Text {
  shown = scorecards.get(fake_user(reader.name), db, id) catch _ { return "refused" }
  won = shown.cards.map(it => "{it.name} {it.skins}").join(", ")
  "{won}; {shown.carried} carried, {shown.to_play} to play"
}

fn real_places(db: State, round: PlainRound) -> List<Text> {
  shown = scorecards.get(fake_user(round.organizer.name), db, round.id)
  shown.groups()
    .flat_map(it => it.cards.map(card => "{card.name} {it.number} {shown.holes[it.start].number}"))
    .sorted()
}

fn real_offers(db: State, id: Text, reader: Person) -> List<Text> {
  scorecards.get(fake_user(reader.name), db, id)
    .to_vouch_for()
    .flat_map(it => it.waiting.map(mark => "{it.name} {mark.hole}"))
}

fn real_invitations(db: State, reader: Person) -> List<Text> {
  invitations.waiting(fake_user(reader.name), db)
    .map(it => if it.status is :invited(handicap) {
      "{it.round_id} {handicap}"
    } else {
      "not open"
    })
    .sorted()
}

// It's none if the reader is refused.
fn real_history(db: State, id: Text, reader: Person) -> List<PlainLine>? {
  var lines = List<PlainLine>(), asked = 1
  loop {
    shown = history.page(fake_user(reader.name), db, id, asked) catch _ { return none }
    for line in shown.lines {
      stood = line.stood.map(it => "{it.name} {it.skins}").join(", ")
      lines.push(PlainLine { author: line.author, undoing: line.undoing, stood })
    }

    if asked == shown.page_count { return lines }
    asked += 1
  }
}

fn real_season(db: State, reader: Person, year: Int) -> List<Text> {
  shown = season.get(fake_user(reader.name), db, year) else return []
  if shown.year != year { return [] }
  shown.standings
    .map(it => "{it.name} {it.skins} {it.rounds} {it.rounds_won} {it.best_hole}")
    .sorted()
}

// ## Comparing them

data Club { db: State = State {}, model: List<PlainRound> = [] }

fn new_club() -> Club {
  var club = Club {}, tx = saved_state.fake_tx("", Moment.epoch())
  for person in Person.all { club.db.names.put(person.name, person.name) }
  for (organizer, year) in [(Person.ann, 2027), (Person.bo, 2027), (Person.ann, 2026)] {
    details = heath(day: "{year}-12-31")
    id = rounds.create(fake_user(organizer.name), edit club.db, edit tx, details)
    club.model.push(PlainRound { id, organizer, year })
  }

  club
}

fn Club.ask_both(edit self, at: Int, who: Person, request: Request) {
  is_allowed = @model[at].allows(who, request, @model)
  was_accepted = is_accepted(edit @db, @model[at], who, request)
  expect (who, request, was_accepted) == (who, request, is_allowed)
  if is_allowed { @model[at].apply_and_record(who, request) }
}

fn pick<T: Copy>(edit rng: random.Rng, choices: [T]) -> T { choices[rng.below(choices.size)] }

fn any_mark(edit rng: random.Rng) -> Mark {
  pick(edit rng, [Mark.holed(3), :holed(4), :holed(4), :picked_up])
}

fn any_request(edit rng: random.Rng, people: [Person]) -> Request {
  courses: List<List<HoleNumber>> = [[1], [3, 2], [1, 3, 2], [3, 4, 1, 2]]
  person = pick(edit rng, people)
  (hole, handicap) = (HoleNumber(1 + rng.below(4)), Handicap(rng.below(6)))
  match rng.below(34) {
    0..=2 => :ask
    3..=8 => :add(person, handicap)
    9 => :decline(person)
    10 => :set_handicap(person, handicap)
    11 => :remove(person)
    12 => :drop_out
    13 => :set_course(pick(edit rng, courses))
    14 => :tee_off
    15 => :back_to_setup
    16 | 17 => :finish
    18 => if rng.below(8) == 0 { :delete } else { :reopen }
    19 => :enter(hole, any_mark(edit rng))
    20 => :enter(hole, none)
    21 => :vouch(person, hole)
    22 => :take_back(person, hole)
    23..=28 => :accept
    29 => :turn_down
    30 => :withdraw(person)
    31 | 32 => :let_in(person, handicap, GroupNumber.of(rng.below(2)))
    else => :pick_up_rest(person)
  }
}

// Single requests would seldom get a hole decided, so this has everyone play the next one.
fn Club.play_on(edit self, edit rng: random.Rng, at: Int) {
  (field, holes) = (@model[at].field(), @model[at].hardest_first.sorted())
  hole = holes.get(holes.size - @model[at].result().to_play) else return
  for i, golfer in field {
    @ask_both(at, golfer, :enter(hole, any_mark(edit rng)))
    @ask_both(at, field[(i + 1) % field.size], :vouch(golfer, hole))
  }
}

// Whatever has happened, a round is never stuck: its golfers can each erase their scores and leave,
// and it can then be deleted.
fn Club.wind_up(edit self, at: Int) {
  round = copy @model[at]
  if round.stage is none { return }
  for request in [Request.reopen, :back_to_setup] { @ask_both(at, round.organizer, request) }
  for golfer in round.field() {
    for hole in round.hardest_first { @ask_both(at, golfer, :enter(hole, none)) }
    @ask_both(at, golfer, :drop_out)
  }

  expect real_history(@db, round.id, round.organizer) == @model[at].lines
  @ask_both(at, round.organizer, :delete)
  expect not @db.rounds.has(round.id)
}

test "requests, skins and seasons agree with a plain model" (seed: u32) {
  set_time_limit(2m)
  var club = new_club(), rng = random.new(seed)
  people = Person.all[..4]
  for _ in 0..400 {
    (at, anyone) = (rng.below(club.model.size), pick(edit rng, people))
    if rng.below(4) == 0 {
      club.play_on(edit rng, at)
    } else {
      who = pick(edit rng, [anyone, club.model[at].organizer])
      club.ask_both(at, who, any_request(edit rng, people))
    }

    (round, reader) = (club.model[at], pick(edit rng, people))
    expect real_card(club.db, round.id, reader) == round.card_for(reader)
    expect real_history(club.db, round.id, reader)
      == if round.has(reader) { some(round.lines) } else { none }
    expect real_invitations(club.db, reader) == plain_invitations(club.model, reader)
    expect real_season(club.db, reader, round.year) == plain_season(club.model, reader, round.year)
  }

  for at in 0..club.model.size { club.wind_up(at) }
}

fn any_regrouping(edit rng: random.Rng, people: [Person]) -> Request {
  (person, group) = (pick(edit rng, people), GroupNumber(1 + rng.below(3)))
  match rng.below(16) {
    0..=5 => :move(person, group)
    6 => :move(person, none)
    7..=9 => :set_starting_hole(group, HoleNumber(1 + rng.below(4)))
    10 | 11 => :draw
    12 => :clear
    else => :tee_off
  }
}

fn any_scoring(edit rng: random.Rng, people: [Person]) -> Request {
  (person, hole) = (pick(edit rng, people), HoleNumber(1 + rng.below(3)))
  match rng.below(32) {
    0..=9 => :enter(hole, any_mark(edit rng))
    10 | 11 => :enter(hole, none)
    12..=25 => :vouch(person, hole)
    26..=28 => :take_back(person, hole)
    29 | 30 => :pick_up_rest(person)
    else => :back_to_setup
  }
}

// Ann organizes, and all six begin in the round, so that there are enough for several groups.
test "groups, vouches and what's offered agree with a plain model" (seed: u32) {
  set_time_limit(2m)
  var club = new_club(), rng = random.new(seed)
  for person in Person.all {
    club.ask_both(0, person, :ask)
    club.ask_both(0, :ann, :add(person, Handicap(rng.below(4))))
  }

  for _ in 0..400 {
    is_in_play = club.model[0].stage == :in_play
    request = match rng.below(8) {
      0 => any_request(edit rng, Person.all)
      1 => any_regrouping(edit rng, Person.all)
      else => if is_in_play {
        any_scoring(edit rng, Person.all)
      } else {
        any_regrouping(edit rng, Person.all)
      }
    }

    who = if rng.below(2) == 0 { Person.ann } else { pick(edit rng, Person.all) }
    if request != :delete { club.ask_both(0, who, request) }
    (round, reader) = (club.model[0], pick(edit rng, Person.all))
    expect real_card(club.db, round.id, reader) == round.card_for(reader)
    expect real_places(club.db, round) == round.places()
    if round.stage == :in_play and round.has(reader) {
      expect real_offers(club.db, round.id, reader) == round.offers(reader)
    }
  }
}

// Ann organizes. Two to five of the others tee off, with or without groups, and the rest are late.
test "latecomers agree with a plain model" (seed: u32) {
  set_time_limit(2m)
  var club = new_club(), rng = random.new(seed)
  for person in Person.all[1..3 + rng.below(4)] {
    club.ask_both(0, person, :ask)
    club.ask_both(0, :ann, :add(person, Handicap(rng.below(4))))
  }

  match rng.below(3) {
    0 => club.ask_both(0, :ann, :draw)
    1 => for golfer in club.model[0].field() { club.ask_both(0, :ann, :move(golfer, 1)) }
    else => {}
  }

  club.ask_both(0, :ann, :tee_off)
  for _ in 0..120 {
    (anyone, person) = (pick(edit rng, Person.all), pick(edit rng, Person.all))
    who = pick(edit rng, [anyone, :ann, :ann])
    let_in = Request.let_in(person, Handicap(rng.below(6)), GroupNumber.of(rng.below(3)))
    match rng.below(16) {
      0..=2 => club.play_on(edit rng, 0)
      3..=5 => club.ask_both(0, anyone, :ask)
      6..=11 => club.ask_both(0, who, let_in)
      12 => club.ask_both(0, who, :decline(person))
      13 => club.ask_both(0, who, pick(edit rng, [Request.finish, :reopen, :reopen, :tee_off]))
      else => club.ask_both(0, anyone, any_scoring(edit rng, Person.all))
    }

    round = club.model[0]
    expect real_card(club.db, round.id, person) == round.card_for(person)
    expect real_places(club.db, round) == round.places()
    expect real_history(club.db, round.id, :ann) == round.lines
    expect golfers.roster(fake_user("ann"), club.db, round.id).requests.map(it => it.name)
      == Person.all.filter(it => round.asking.has(it)).map(it => "{it.name}")
    if round.stage == :in_play and round.has(person) {
      expect real_offers(club.db, round.id, person) == round.offers(person)
    }
  }

  club.wind_up(0)
}

test "a hole that an earlier release left waiting counts as never decided, until it next is" {
  var club = new_club(), rng = random.new(1)
  for person in [Person.bo, :cy] {
    club.ask_both(0, person, :ask)
    club.ask_both(0, :ann, :add(person, 0))
  }

  club.ask_both(0, :ann, :tee_off)
  club.play_on(edit rng, 0)
  club.ask_both(0, :cy, :take_back(:bo, 1))

  // That release's line had no `once_decided`.
  id = copy club.model[0].id
  undoing = Undoing.took_back_vouch("bo", 1)
  line = Line { author_id: "cy", at: Moment.epoch(), undoing, stood: [] }
  club.db.history.put((id, 0), Private(id, line))

  club.ask_both(0, :bo, :enter(1, :holed(9)))
  expect club.db.history.size() == 1
  club.ask_both(0, :cy, :vouch(:bo, 1))
  club.ask_both(0, :cy, :take_back(:bo, 1))
  club.ask_both(0, :bo, :enter(1, :holed(8)))
  expect club.db.history.size() == 3
}
