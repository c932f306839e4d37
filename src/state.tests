// These tests break each rule in rules.stet on purpose. The mutations never do, so nothing else
// would notice if a rule were weakened or removed.
import ../share/course { Hole }
import ../share/lineup { GroupNumber }
import ../share/score { Mark, Strokes }

// Olga organizes the round "r", in which Ann, Bo and Cy play. Di has asked to. Ann has a 4 on
// each hole, and once play has begun, Bo has vouched for the first.
fn sample_state(stage: Stage) -> State {
  var sample = State {}
  sample.rounds.insert("r", sample_round(stage))
  for id in ["ann", "bo", "cy"] { sample.golfers.insert(("r", id), entry(9)) }
  sample.requests.insert(("r", "di"), entry(9))
  sample.scores.insert(("r", "ann", 1), scored(4, if stage == :setup { none } else { "bo" }))
  sample.scores.insert(("r", "ann", 2), scored(4))
  sample
}

fn scored(strokes: Strokes, voucher_id: Text? = none) -> Private<Score> {
  Private("r", Score { mark: :holed(strokes), voucher_id })
}

fn picked_up_by(writer_id: Text?, voucher_id: Text? = none) -> Private<Score> {
  Private("r", Score { mark: :picked_up, voucher_id, writer_id })
}

fn entry(handicap: Handicap, owner: Str = "r") -> Private<Entry> {
  Private(owner, Entry { handicap })
}

fn sample_round(stage: Stage) -> Round {
  course = Course {
    name: "Heath",
    hardest_first: [Hole { number: 2, par: 4 }, Hole { number: 1, par: 3 }],
  }

  Round { organizer_id: "olga", day: time.date(Moment.epoch()), course, stage }
}

// Returns the name of the first rule that the edit breaks, or else "allowed".
fn verdict(user_id: Str, stage: Stage, role: Role = :member, make_edit: fn(edit State)) -> Text {
  verdict_from(sample_state(stage), user_id, role, make_edit)
}

fn verdict_from(
  before: State,
  user_id: Str,
  role: Role = :member,
  make_edit: fn(edit State),
) -> Text {
  var after = copy before, tx = saved_state.fake_tx(user_id, Moment.epoch(), role.rank())
  make_edit(edit after)
  saved_state.run_rules(before, after, edit tx)
  if tx.broken_rule is some(rule) { "{rule.text()}" } else { "allowed" }
}

test "only staff can set someone else's name" {
  expect verdict("ann", :setup, db => db.names.put("ann", "Ann")) == "allowed"
  expect verdict("bo", :setup, :staff, db => db.names.put("ann", "Ann")) == "allowed"
  expect verdict("bo", :setup, db => db.names.put("ann", "Ann"))
    == "only staff can set someone else's name"
}

test "only its organizer changes a round" {
  rule = "only its organizer changes a round"
  seized = Round { ..sample_round(:setup), organizer_id: "ann" }
  expect verdict("olga", :setup, db => db.rounds.put("new", sample_round(:setup))) == "allowed"
  expect verdict("ann", :setup, db => db.rounds.put("new", sample_round(:setup))) == rule
  expect verdict("ann", :setup, db => db.rounds.put("r", seized)) == rule
  expect verdict("ann", :setup, db => db.rounds.remove("r")) == rule
  expect verdict("ann", :in_play, db => db.rounds.put("r", sample_round(:finished))) == rule
}

test "a new round is within its organizer's limits" {
  (stage, limit) = each((Stage.in_play, 20), (Stage.finished, 1000))
  var before = sample_state(stage)
  for i in 2..limit { before.rounds.insert("r{i}", sample_round(stage)) }
  expect verdict_from(before, "olga", db => db.rounds.put("new", sample_round(:setup))) == "allowed"
  before.rounds.insert("last", sample_round(stage))
  expect verdict_from(before, "olga", db => db.rounds.put("new", sample_round(:setup)))
    == "a new round is within its organizer's limits"

  before.rounds.insert("beyond", sample_round(:finished))
  expect verdict_from(before, "olga", db => reopen(edit db, "beyond")) == "allowed"
}

test "a round moves one stage at a time" {
  stages: List<Stage?> = [none, :setup, :in_play, :finished]
  var refused = List<Text>()
  for was in stages {
    for now in stages {
      id = if was is none { "new" } else { "r" }
      answer = verdict("olga", was else :setup, db => match now {
        some(stage) => db.rounds.put(id, sample_round(stage))
        none => db.rounds.remove(id)
      })

      if answer == "a round moves one stage at a time" {
        refused.push("{was?.name else "nothing"} to {now?.name else "nothing"}")
      }
    }
  }

  expect refused == [
    "nothing to in_play",
    "nothing to finished",
    "setup to finished",
    "in_play to nothing",
    "finished to nothing",
    "finished to setup",
  ]
}

test "only the organizer picks golfers and handicaps, and in play only adds a golfer" {
  rule = "only the organizer picks golfers and handicaps, and in play only adds a golfer"
  expect verdict("olga", :setup, db => db.golfers.put(("r", "ann"), entry(20))) == "allowed"
  expect verdict("cy", :setup, db => db.golfers.remove(("r", "cy"))) == "allowed"
  expect verdict("ann", :setup, db => db.golfers.put(("r", "ann"), entry(20))) == rule
  expect verdict("ann", :setup, db => db.golfers.remove(("r", "cy"))) == rule
  expect verdict("di", :setup, db => db.golfers.put(("r", "di"), entry(9))) == rule

  later = each(Stage.in_play, Stage.finished)
  expect verdict("olga", later, db => db.golfers.put(("r", "ann"), entry(20))) == rule
  expect verdict(each("cy", "olga"), later, db => db.golfers.remove(("r", "cy"))) == rule
  expect verdict(each("ann", "di"), later, db => db.golfers.put(("r", "di"), entry(9))) == rule
  expect verdict("olga", later, db => db.golfers.put(("r", each("di", "olga")), entry(9)))
    == if later == :in_play { "allowed" } else { rule }
}

test "you ask for yourself, and the organizer answers" {
  rule = "you ask for yourself, and the organizer answers"
  expect verdict("ed", :setup, db => db.requests.put(("r", "ed"), entry(9))) == "allowed"
  expect verdict("olga", :setup, db => db.requests.remove(("r", "di"))) == "allowed"
  expect verdict("olga", :setup, db => db.requests.put(("r", "ed"), entry(9))) == rule
  expect verdict("ann", :setup, db => db.requests.remove(("r", "di"))) == rule
}

test "a finished round's requests don't change" {
  stage = each(Stage.all)
  expected = if stage == :finished { "a finished round's requests don't change" } else { "allowed" }
  expect verdict("ed", stage, db => db.requests.put(("r", "ed"), entry(9))) == expected
  expect verdict("olga", stage, db => db.requests.remove(("r", "di"))) == expected
}

// The verdict on an edit in setup, when Ed is invited off 9.
fn with_ed_invited(user_id: Str, make_edit: fn(edit State)) -> Text {
  var before = sample_state(:setup)
  before.invitations.insert(("r", "ed"), entry(9))
  verdict_from(before, user_id, make_edit)
}

test "nobody becomes a golfer without agreeing" {
  rule = "nobody becomes a golfer without agreeing"
  expect with_ed_invited("olga", db => db.golfers.put(("r", each("di", "olga")), entry(9)))
    == "allowed"
  expect with_ed_invited("olga", db => db.golfers.put(("r", each("ed", "flo")), entry(9))) == rule
  expect verdict("olga", :in_play, db => db.golfers.put(("r", "flo"), entry(9))) == rule
}

test "someone who is invited only puts themselves in, at the handicap that was offered" {
  rule = "only the organizer picks golfers and handicaps, and in play only adds a golfer"
  expect with_ed_invited("ed", db => db.golfers.put(("r", "ed"), entry(9))) == "allowed"
  expect with_ed_invited("ed", db => db.golfers.put(("r", "ed"), entry(20))) == rule
  expect with_ed_invited("ann", db => db.golfers.put(("r", "ed"), entry(9))) == rule
}

test "the organizer invites you, and either of you can end that" {
  rule = "the organizer invites you, and either of you can end that"
  expect with_ed_invited("olga", db => db.invitations.put(("r", "flo"), entry(9))) == "allowed"
  expect with_ed_invited(each("olga", "ed"), db => db.invitations.remove(("r", "ed"))) == "allowed"
  expect with_ed_invited("flo", db => db.invitations.put(("r", "flo"), entry(9))) == rule
  expect with_ed_invited("ed", db => db.invitations.put(("r", "ed"), entry(20))) == rule
  expect with_ed_invited("ann", db => db.invitations.remove(("r", "ed"))) == rule
}

test "an invitation only stands while its round is in setup" {
  rule = "an invitation only stands while its round is in setup"
  expect with_ed_invited("olga", db => db.rounds.put("r", sample_round(:in_play))) == rule
  expect with_ed_invited("olga", db => delete_round(edit db)) == rule
  expect verdict("olga", :in_play, db => db.invitations.put(("r", "ed"), entry(9))) == rule
}

test "a course or a date only changes in setup" {
  stage = each(Stage.all)
  var changed = sample_round(stage)
  if each(true, false) {
    changed.course.hardest_first.reverse()
  } else {
    changed.day = changed.day.with_day(2)
  }

  expected = if stage == :setup { "allowed" } else { "a course or a date only changes in setup" }
  expect verdict("olga", stage, db => db.rounds.put("r", changed)) == expected
}

test "a round tees off with two golfers" {
  expect verdict("olga", :setup, db => db.rounds.put("r", sample_round(:in_play))) == "allowed"
  alone = verdict("olga", :setup, db => {
    for id in ["bo", "cy"] { db.golfers.remove(("r", id)) }
    db.rounds.put("r", sample_round(:in_play))
  })

  expect alone == "a round tees off with two golfers"
}

// The verdict on someone's saving this as Ann's score.
fn on_anns_card(user_id: Str, hole: Int, row: Private<Score>, stage: Stage = :in_play) -> Text {
  verdict(user_id, stage, db => db.scores.put(("r", "ann", hole), row))
}

test "only you enter your score" {
  (rule, other) = ("only you enter your score", each("bo", "olga"))
  expect on_anns_card("ann", 2, scored(3)) == "allowed"
  expect on_anns_card(other, 2, scored(3)) == rule
  expect verdict(other, :in_play, db => db.scores.remove(("r", "ann", 2))) == rule
}

test "all that an organizer can write on someone's card is a pick-up, in a blank" {
  (rule, pick_up) = ("only you enter your score", picked_up_by("olga"))
  expect verdict("olga", :in_play, db => db.scores.put(("r", "cy", 1), pick_up)) == "allowed"
  expect verdict("bo", :in_play, db => db.scores.put(("r", "cy", 1), pick_up)) == rule
  expect verdict("olga", :in_play, db => db.scores.put(("r", "cy", 1), scored(9))) == rule
  expect on_anns_card("olga", 2, pick_up) == rule
}

test "an organizer only erases their own marks, and only by going back to setup" {
  key = ("r", "cy", 1)
  goes_back = each(true, false)
  writer_id: Text? = each(some("olga"), none)
  var before = sample_state(:in_play)
  before.scores.insert(key, picked_up_by(writer_id))
  erased = verdict_from(before, "olga", db => {
    db.scores.remove(key)
    db.scores.put(("r", "ann", 1), scored(4, if goes_back { none } else { "bo" }))
    if goes_back { db.rounds.put("r", sample_round(:setup)) }
  })

  expect erased
    == if goes_back and writer_id == "olga" { "allowed" } else { "only you enter your score" }
}

test "nobody vouches for their own score" {
  expect on_anns_card("bo", 2, scored(4, "bo")) == "allowed"
  expect on_anns_card("ann", 2, scored(4, "ann")) == "nobody vouches for their own score"
}

test "a score says who wrote it" {
  rule = "a score says who wrote it"
  key = ("r", "cy", 1)
  expect verdict("cy", :in_play, db => db.scores.put(key, picked_up_by(none))) == "allowed"
  expect verdict("cy", :in_play, db => db.scores.put(key, picked_up_by("olga"))) == rule
  expect verdict("olga", :in_play, db => db.scores.put(key, picked_up_by(none))) == rule
  expect over_olgas_pick_up("olga", picked_up_by(none)) == rule
  expect over_olgas_pick_up("cy", picked_up_by(none)) == "allowed"
  expect verdict("olga", :in_play, db => {
    db.scores.put(("r", "ann", 2), Private("r", Score { mark: :holed(4), writer_id: "olga" }))
  }) == rule
}

test "nobody vouches for a score that they wrote" {
  expect over_olgas_pick_up("bo", picked_up_by("olga", voucher_id: "bo")) == "allowed"
  expect over_olgas_pick_up("olga", picked_up_by("olga", voucher_id: "olga"))
    == "nobody vouches for a score that they wrote"
}

// The verdict on someone's saving this, when Olga plays too and has picked up for Cy.
fn over_olgas_pick_up(user_id: Str, row: Private<Score>) -> Text {
  var before = sample_state(:in_play)
  before.golfers.insert(("r", "olga"), entry(9))
  before.scores.insert(("r", "cy", 1), picked_up_by("olga"))
  verdict_from(before, user_id, db => db.scores.put(("r", "cy", 1), row))
}

test "only a golfer vouches, and in their own name" {
  rule = "only a golfer vouches, and in their own name"
  expect on_anns_card(each("ann", "cy"), 2, scored(4, "bo")) == rule
  expect on_anns_card("olga", 2, scored(4, "olga")) == rule
}

test "editing a score removes its approval" {
  expect on_anns_card("ann", 1, scored(3)) == "allowed"
  expect on_anns_card("ann", 1, scored(3, "bo")) == "editing a score removes its approval"
}

const approval_stays = "an approval stays until it's taken back, edited away or reset"

test "only its voucher takes an approval off a score that hasn't changed" {
  expect on_anns_card("bo", 1, scored(4)) == "allowed"
  expect on_anns_card(each("ann", "cy", "olga", "mal"), 1, scored(4)) == approval_stays
}

test "one partner can't overwrite another's approval" {
  expect on_anns_card("cy", 1, scored(4, "cy")) == approval_stays
}

test "an approval goes when its score is erased, or its round goes back to setup" {
  expect verdict("ann", :in_play, db => db.scores.remove(("r", "ann", 1))) == "allowed"
  reset = verdict("olga", :in_play, db => {
    db.scores.put(("r", "ann", 1), scored(4))
    db.rounds.put("r", sample_round(:setup))
  })

  expect reset == "allowed"
}

test "scores only change in play, but for erasing your own in setup" {
  rule = "scores only change in play, but for erasing your own in setup"
  stage = each(Stage.setup, Stage.finished)
  expect on_anns_card("ann", 2, scored(3), stage) == rule
  expect on_anns_card("bo", 2, scored(4, "bo"), stage) == rule
  expect verdict("ann", stage, db => db.scores.remove(("r", "ann", 2)))
    == if stage == :setup { "allowed" } else { rule }
  expect verdict(each("bo", "olga"), stage, db => db.scores.remove(("r", "ann", 2)))
    == "only you enter your score"

  // Once a round is in setup, not even the organizer's own marks are theirs to erase.
  var before = sample_state(:setup)
  before.scores.insert(("r", "cy", 1), picked_up_by("olga"))
  expect verdict_from(before, "olga", db => db.scores.remove(("r", "cy", 1))) == rule
}

test "a round in setup has no approvals" {
  expect verdict("olga", :in_play, db => db.rounds.put("r", sample_round(:setup)))
    == "a round in setup has no approvals"
}

test "a score keeps its golfer, hole and round" {
  rule = "a score keeps its golfer, hole and round"
  var shortened = sample_round(:setup)
  shortened.course = Course { name: "Heath", hardest_first: [Hole { number: 1, par: 3 }] }
  expect verdict("olga", :setup, db => db.rounds.put("r", shortened)) == rule
  expect verdict("olga", :setup, db => delete_round(edit db)) == rule
  expect verdict("olga", :setup, db => db.golfers.remove(("r", "ann"))) == rule
  expect verdict("di", :in_play, db => db.scores.put(("r", "di", 1), scored(4))) == rule
  expect on_anns_card("ann", 3, scored(4)) == rule
}

// This leaves the scores.
fn delete_round(edit db: State) {
  for id in ["ann", "bo", "cy"] { db.golfers.remove(("r", id)) }
  db.requests.remove(("r", "di"))
  db.rounds.remove("r")
}

test "no golfer or request outlives its round" {
  rule = "no golfer or request outlives its round"
  expect verdict("olga", :setup, db => db.rounds.remove("r")) == rule
  expect verdict("ed", :setup, db => db.requests.put(("gone", "ed"), entry(9, "gone"))) == rule

  leaves_golfer = each(true, false)
  one_left = verdict("olga", :setup, db => {
    delete_round(edit db)
    if leaves_golfer {
      db.golfers.put(("r", "cy"), entry(9))
    } else {
      db.requests.put(("r", "di"), entry(9))
    }
  })

  expect one_left == rule
}

test "a private row belongs to its round" {
  rule = "a private row belongs to its round"
  expect verdict("olga", :setup, db => db.golfers.put(("r", "ann"), entry(9, "other"))) == rule
  expect verdict("di", :setup, db => db.requests.put(("r", "di"), entry(9, "di"))) == rule
  expect verdict("olga", :setup, db => db.invitations.put(("r", "ed"), entry(9, "ed"))) == rule
  expect on_anns_card("ann", 2, Private("ann", Score { mark: :holed(3) })) == rule

  // To the other rules, a score that has only changed its owner hasn't changed.
  expect on_anns_card("mal", 2, Private("other", Score { mark: :holed(4) })) == rule
}

// ## History

fn line_by(author_id: Str, owner: Str = "r") -> Private<Line> {
  Private(owner, Line { author_id, at: Moment.epoch(), undoing: :reopened, stood: [] })
}

// Adds a line, which says that hole 1 has been decided.
fn record(edit db: State, author_id: Str, undoing: Undoing = :reopened) {
  line = Line { author_id, at: Moment.epoch(), undoing, stood: [], once_decided: [1] }
  db.history.put(("r", db.history.size()), Private("r", line))
}

fn reopen(edit db: State, id: Str = "r", is_marked: Bool = true) {
  db.rounds.put(id, Round { ..sample_round(:in_play), was_reopened: is_marked })
  db.history.put((id, 0), line_by("olga", owner: id))
}

const undoing_is_recorded = "no result is undone without a line that says who did it"

test "a decided hole isn't undone without a line" {
  var before = sample_state(:in_play)
  for id in ["bo", "cy"] { before.scores.insert(("r", id, 1), scored(4, "ann")) }
  (who, author_id) = (each("ann", "bo", "olga"), each("nobody", "ann", "bo", "olga"))
  undone = verdict_from(before, who, db => {
    db.scores.put(("r", "ann", 1), scored(if who == "ann" { 3 } else { 4 }))
    if who == "olga" {
      for id in ["bo", "cy"] { db.scores.put(("r", id, 1), scored(4)) }
      db.rounds.put("r", sample_round(:setup))
    }

    if author_id != "nobody" {
      record(edit db, author_id, :changed_score(1, :holed(4), :holed(3)))
    }
  })

  expect undone == if author_id == who { "allowed" } else { undoing_is_recorded }
}

test "a latecomer doesn't undo a decided hole without a line" {
  var before = sample_state(:in_play)
  for id in ["bo", "cy"] { before.scores.insert(("r", id, 1), scored(4, "ann")) }
  has_line = each(true, false)
  let_in = verdict_from(before, "olga", db => {
    db.golfers.put(("r", "di"), entry(9))
    if has_line { record(edit db, "olga") }
  })

  expect let_in == if has_line { "allowed" } else { undoing_is_recorded }
}

test "once a hole has been decided, a change to a score on it has a line with the old score" {
  rule = "once a hole has been decided, a change to a score on it has a line with the old score"
  var before = sample_state(:in_play)
  record(edit before, "bo")
  now: Mark? = each(some(Mark.holed(3)), none)
  right = Undoing.changed_score(1, :holed(4), now)
  undoing: Undoing? = each(
    some(right),
    none,
    some(Undoing.reopened),
    some(Undoing.changed_score(2, :holed(4), now)),
    some(Undoing.changed_score(1, :holed(5), now)),
    some(Undoing.changed_score(1, :holed(4), :picked_up)),
  )
  changed = verdict_from(before, "ann", db => {
    if now is none {
      db.scores.remove(("r", "ann", 1))
    } else {
      db.scores.put(("r", "ann", 1), scored(3))
    }

    if undoing is some(said) { record(edit db, "ann", said) }
  })

  expect changed == if undoing == right { "allowed" } else { rule }
  expect verdict_from(before, "ann", db => db.scores.put(("r", "ann", 2), scored(3))) == "allowed"
}

test "a line remembers the holes that have been decided" {
  rule = "a line remembers the holes that have been decided"
  var before = sample_state(:in_play)
  expect verdict_from(before, "bo", db => record(edit db, "bo")) == rule
  if each(true, false) {
    record(edit before, "bo")
  } else {
    for id in ["bo", "cy"] { before.scores.insert(("r", id, 1), scored(4, "ann")) }
  }

  next = ("r", before.history.size())
  expect verdict_from(before, "bo", db => record(edit db, "bo")) == "allowed"
  expect verdict_from(before, "bo", db => db.history.put(next, line_by("bo"))) == rule
}

test "a round isn't reopened without a line" {
  expect verdict("olga", :finished, db => reopen(edit db)) == "allowed"
  expect verdict("olga", :finished, db => {
    reopen(edit db)
    db.history.remove(("r", 0))
  }) == undoing_is_recorded
}

test "a round is marked once it's reopened" {
  rule = "a round is marked once it's reopened"
  expect verdict("olga", :finished, db => reopen(edit db, is_marked: false)) == rule
  var before = sample_state(:in_play)
  reopen(edit before)
  expect verdict_from(before, "olga", db => db.rounds.put("r", sample_round(:finished))) == rule
}

test "a line is added last, in its author's name, and stays" {
  (rule, who) = ("a line is added last, in its author's name, and stays", each("bo", "olga"))
  var before = sample_state(:in_play)
  before.history.insert(("r", 0), line_by("bo"))
  expect verdict_from(before, who, db => db.history.put(("r", 1), line_by(who))) == "allowed"
  expect verdict_from(before, who, db => db.history.put(("r", 1), line_by("cy"))) == rule
  expect verdict_from(before, who, db => db.history.put(("r", 2), line_by(who))) == rule
  expect verdict_from(before, who, db => db.history.put(("r", 0), line_by("olga"))) == rule
  expect verdict_from(before, who, db => db.history.remove(("r", 0))) == rule
}

test "a line goes with its round, and belongs to it" {
  var before = State {}
  before.rounds.insert("r", sample_round(:setup))
  before.history.insert(("r", 0), line_by("olga"))
  expect verdict_from(before, "olga", db => db.rounds.remove("r")) == "no line outlives its round"
  expect verdict_from(before, "olga", db => db.history.put(("r", 1), line_by("olga", owner: "x")))
    == "a private row belongs to its round"
  expect verdict_from(before, "olga", db => {
    db.rounds.remove("r")
    db.history.remove(("r", 0))
  }) == "allowed"
}

// ## Groups

// Ann and Bo are group 1, which starts on hole 2, and Cy is in `cys_group`.
fn grouped(cys_group: GroupNumber?, owner: Str = "r") -> Private<Lineup> {
  var lineup = Lineup {}.moved("ann", 1).moved("bo", 1).moved("cy", cys_group)
  lineup.starting_holes[1] = 2
  Private(owner, lineup)
}

// The verdict on an edit when Ann, Bo and Cy are group 1.
fn in_one_group(user_id: Str, stage: Stage, make_edit: fn(edit State)) -> Text {
  var before = sample_state(stage)
  before.lineups.insert("r", grouped(1))
  verdict_from(before, user_id, make_edit)
}

test "only the organizer changes the groups, and in play only places a latecomer" {
  rule = "only the organizer changes the groups, and in play only places a latecomer"
  expect in_one_group("olga", :setup, db => db.lineups.put("r", grouped(2))) == "allowed"
  expect in_one_group("cy", :setup, db => db.lineups.put("r", grouped(2))) == rule
  expect in_one_group("cy", :setup, db => db.lineups.put("r", grouped(none))) == rule
  expect in_one_group("olga", each(Stage.in_play, Stage.finished), db => db.lineups.remove("r"))
    == rule
}

test "a latecomer joins a group that's playing, and changes nothing else about the groups" {
  mistake = each(0..5)
  let_in = in_one_group("olga", :in_play, db => {
    var lineup = Lineup {}.moved("ann", 1).moved("bo", 1).moved("cy", 1).moved("di", 1)
    lineup.starting_holes[1] = 2
    match mistake {
      1 => lineup.places["di"] = 2
      2 => lineup.places["cy"] = 2
      3 => lineup = lineup.moved("cy", none)
      4 => lineup.starting_holes[1] = 1
      else => {}
    }

    db.golfers.put(("r", "di"), entry(9))
    db.lineups.put("r", Private("r", lineup))
  })

  expect let_in
    == if mistake == 0 {
      "allowed"
    } else {
      "only the organizer changes the groups, and in play only places a latecomer"
    }

  expect in_one_group("olga", :in_play, db => db.golfers.put(("r", "di"), entry(9)))
    == "in play, any groups have everyone, in twos to fives"
}

test "a golfer in play isn't moved to another group" {
  var before = sample_state(:in_play)
  for id in ["ed", "flo"] { before.golfers.insert(("r", id), entry(9)) }
  lineup = Lineup {}.moved("ann", 1).moved("bo", 1).moved("cy", 1).moved("ed", 2).moved("flo", 2)
  before.lineups.insert("r", Private("r", lineup))
  expect verdict_from(
    before,
    "olga",
    db => db.lineups.put("r", Private("r", lineup.moved("cy", 2))),
  ) == "only the organizer changes the groups, and in play only places a latecomer"
}

test "a golfer who drops out takes their own place with them, and nothing else" {
  takes_more = each(true, false)
  dropped_out = in_one_group("cy", :setup, db => {
    db.golfers.remove(("r", "cy"))
    if takes_more { db.lineups.remove("r") } else { db.lineups.put("r", grouped(none)) }
  })

  expect dropped_out
    == if takes_more {
      "only the organizer changes the groups, and in play only places a latecomer"
    } else {
      "allowed"
    }
}

test "a group keeps its golfers, starting hole and round" {
  rule = "a group keeps its golfers, starting hole and round"
  expect in_one_group("cy", :setup, db => db.golfers.remove(("r", "cy"))) == rule
  expect verdict("olga", :setup, db => db.lineups.put("r", Private("r", Lineup {}.moved("di", 1))))
    == rule
  expect verdict("olga", :setup, db => db.lineups.put("r", grouped(1, owner: "other")))
    == "a private row belongs to its round"

  var before = State {}, shortened = sample_round(:setup)
  before.rounds.insert("r", shortened)
  for id in ["ann", "bo", "cy"] { before.golfers.insert(("r", id), entry(9)) }
  before.lineups.insert("r", grouped(1))
  shortened.course = Course { name: "Heath", hardest_first: [Hole { number: 1, par: 3 }] }
  expect verdict_from(before, "olga", db => db.rounds.put("r", shortened)) == rule
  expect verdict_from(before, "olga", db => delete_round(edit db)) == rule
}

test "in play, any groups have everyone, in twos to fives" {
  var before = sample_state(:setup), lineup = Lineup {}
  groups: List<Int> =
    each([1, 1, 2, 2, 2, 2], [1, 1, 1, 1, 1, 0], [1, 1, 1, 1, 1, 2], [1, 1, 1, 1, 1, 1])
  for at, id in ["ann", "bo", "cy", "ed", "flo", "gus"] {
    before.golfers.put(("r", id), entry(9))
    lineup = lineup.moved(id, GroupNumber.of(groups[at]))
  }

  before.lineups.insert("r", Private("r", lineup))
  expect verdict_from(before, "olga", db => db.rounds.put("r", sample_round(:in_play)))
    == if groups == [1, 1, 2, 2, 2, 2] {
      "allowed"
    } else {
      "in play, any groups have everyone, in twos to fives"
    }
}

test "a vouch comes from the golfer's own group, unless someone has gone home" {
  rule = "a vouch comes from the golfer's own group, unless someone has gone home"
  var before = sample_state(:in_play)
  for id in ["ed", "flo"] { before.golfers.insert(("r", id), entry(9)) }
  places: List<(Text, GroupNumber)> = [("ann", 1), ("bo", 1), ("cy", 1), ("ed", 2), ("flo", 2)]
  before.lineups.insert("r", Private("r", Lineup { places: Map.of_pairs(places) }))
  anns = ("r", "ann", 2)
  cys = ("r", "cy", 1)
  expect verdict_from(before, "cy", db => db.scores.put(anns, scored(4, "cy"))) == "allowed"
  expect verdict_from(before, "ed", db => db.scores.put(anns, scored(4, "ed"))) == rule

  // Bo's own pick-up doesn't mean that he has gone home.
  before.scores.insert(cys, picked_up_by("olga"))
  before.scores.insert(("r", "bo", 1), picked_up_by(none))
  expect verdict_from(before, "ed", db => db.scores.put(cys, picked_up_by("olga", "ed")))
    == "allowed"
  expect verdict_from(before, "ed", db => db.scores.put(("r", "bo", 1), picked_up_by(none, "ed")))
    == rule
  expect verdict_from(before, "ed", db => db.scores.put(anns, scored(4, "ed"))) == rule
  before.scores.insert(("r", "bo", 2), picked_up_by("olga"))
  expect verdict_from(before, "ed", db => db.scores.put(anns, scored(4, "ed"))) == "allowed"
}
