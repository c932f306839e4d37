// These tests break each rule in rules.stet on purpose. The mutations never do, so nothing else
// would notice if a rule were weakened or removed.
import ../share/course { Hole }

// Olga organizes the round "r", in which Ann, Bo and Cy play. Di has asked to.
fn sample_state(stage: Stage) -> State {
  var sample = State {}
  sample.rounds.insert("r", sample_round(stage))
  for id in ["ann", "bo", "cy"] { sample.golfers.insert(("r", id), entry(9)) }
  sample.requests.insert(("r", "di"), entry(9))
  sample
}

fn entry(handicap: Handicap) -> Private<Entry> { Private("r", Entry { handicap }) }

fn sample_round(stage: Stage) -> Round {
  course = Course {
    name: "Heath",
    hardest_first: [Hole { number: 2, par: 4 }, Hole { number: 1, par: 3 }],
  }

  Round { organizer_id: "olga", day: time.date(Moment.epoch()), course, stage }
}

// Returns the name of the first rule that the edit breaks, or else "allowed".
fn verdict(user_id: Str, stage: Stage, role: Role = :member, make_edit: fn(edit State)) -> Text {
  before = sample_state(stage)
  var after = copy before, tx = saved_state.fake_tx(user_id, Moment.epoch(), role.rank())
  make_edit(edit after)
  saved_state.run_rules(before, after, edit tx)
  if tx.broken_rule is some(rule) { "{rule.text()}" } else { "allowed" }
}

test "only staff can set someone else's name" {
  expect verdict("ann", :setup, db => db.names.put("ann", "Ann")) == "allowed"
  expect verdict("bo", :setup, :staff, db => db.names.put("ann", "Ann")) == "allowed"
  expect verdict("bo", :setup, db => db.names.put("ann", "Ann"))
    == "only staff can set someone else's name"
}

test "only its organizer changes a round" {
  rule = "only its organizer changes a round"
  seized = Round { ..sample_round(:setup), organizer_id: "ann" }
  expect verdict("olga", :setup, db => db.rounds.put("new", sample_round(:setup))) == "allowed"
  expect verdict("ann", :setup, db => db.rounds.put("new", sample_round(:setup))) == rule
  expect verdict("ann", :setup, db => db.rounds.put("r", seized)) == rule
  expect verdict("ann", :setup, db => db.rounds.remove("r")) == rule
  expect verdict("ann", :in_play, db => db.rounds.put("r", sample_round(:finished))) == rule
}

test "only the organizer picks golfers and handicaps, and only in setup" {
  rule = "only the organizer picks golfers and handicaps, and only in setup"
  expect verdict("olga", :setup, db => db.golfers.put(("r", "ann"), entry(20))) == "allowed"
  expect verdict("cy", :setup, db => db.golfers.remove(("r", "cy"))) == "allowed"
  expect verdict("ann", :setup, db => db.golfers.put(("r", "ann"), entry(20))) == rule
  expect verdict("ann", :setup, db => db.golfers.remove(("r", "cy"))) == rule
  expect verdict("di", :setup, db => db.golfers.put(("r", "di"), entry(9))) == rule

  later = each(Stage.in_play, Stage.finished)
  expect verdict("olga", later, db => db.golfers.put(("r", "ann"), entry(20))) == rule
  expect verdict("cy", later, db => db.golfers.remove(("r", "cy"))) == rule
}

test "you ask for yourself, and the organizer answers" {
  rule = "you ask for yourself, and the organizer answers"
  expect verdict("ed", :setup, db => db.requests.put(("r", "ed"), entry(9))) == "allowed"
  expect verdict("olga", :setup, db => db.requests.remove(("r", "di"))) == "allowed"
  expect verdict("olga", :setup, db => db.requests.put(("r", "ed"), entry(9))) == rule
  expect verdict("ann", :setup, db => db.requests.remove(("r", "di"))) == rule
}
