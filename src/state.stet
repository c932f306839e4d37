// What the server saves. Rows are held in memory, and each change is synced to a log on disk before
// the reply is sent. rules.stet lists the rules that every change follows, and invariants.stet says
// what's true of all the rows.
part invariants
part rules
part rules/golfers
part rules/groups
part rules/history
part rules/rounds
part rules/scores
part rules/vouching

import time
import server/members
import server/private_rows { Private }
import server/saved_state
import server/store
import ../share/course { Course, HoleNumber, max_holes }
import ../share/handicap { Handicap }
import ../share/lineup { Lineup }
import ../share/score { Score }
import ../share/stage { Stage }
import ../share/undoing { Undoing }
import ./roles { Role }

// A form shows the message that follows each `where`.
pub type UserName = Text
  where not it.is_blank() and it.char_count() <= 100, "Enter a name of up to 100 characters."

pub data Round {
  organizer_id: Text,
  day: time.Date,
  course: Course,
  stage: Stage = :setup,
  was_reopened: Bool = false,
}

// Both go by the organizer's id.
pub data RoundIndexes { organizer: store.Index<Text>, unfinished: store.Index<Text> }

pub RoundIndexes is store.Indexes<Text, Round> {
  fn add_keys(edit self, _id: Text, round: Round) {
    @organizer.add(round.organizer_id)
    if round.stage != :finished { @unfinished.add(round.organizer_id) }
  }
}

// A place in a round, which someone has, has asked for or is invited to. Its key is the round's id
// and theirs.
pub data Entry { handicap: Handicap }

// Finds someone's places among the golfers, or among the invitations.
pub data EntryIndexes { person: store.Index<Text> }

pub EntryIndexes is store.Indexes<(Text, Text), Private<Entry>> {
  fn add_keys(edit self, key: (Text, Text), _entry: Private<Entry>) { @person.add(key.1) }
}

pub data SkinCount { golfer_id: Text, skins: Int }

// A line of a round's history. `stood` has each golfer's skins just before.
pub data Line {
  author_id: Text,
  at: Moment,
  undoing: Undoing,
  stood: List<SkinCount>,

  // The holes that had ever been decided by then. It takes a line to undo a decided hole, so the
  // latest line has all those that are waiting again.
  once_decided: List<HoleNumber> = [],
}

// The owner of each private row is its round.
pub type State {
  // By user id. Show these to others, and not email addresses.
  pub names: store.Table<Text, UserName> = store.Table(),
  pub rounds: store.Table<Text, Round, store.InMemory, RoundIndexes> = store.Table(),
  pub golfers: store.Table<(Text, Text), Private<Entry>, store.InMemory, EntryIndexes> =
    store.Table(),
  pub requests: store.Table<(Text, Text), Private<Entry>> = store.Table(),
  pub invitations: store.Table<(Text, Text), Private<Entry>, store.InMemory, EntryIndexes> =
    store.Table(),

  // By round. One that has no row has no groups.
  pub lineups: store.Table<Text, Private<Lineup>> = store.Table(),

  // By round, golfer and hole number.
  pub scores: store.Table<(Text, Text, Int), Private<Score>> = store.Table(),

  // By round and line number, which counts up from 0.
  pub history: store.Table<(Text, Int), Private<Line>> = store.Table(),
}

pub State is store.Tables

pub const database = saved_state.Database<State>.new()

// Users sign in with an email address that they've shown is theirs. Their session is in a cookie.
pub const store_options: saved_state.Options = saved_state.Options {
  members: members.Options {
    token_transport: :cookie,
    names: :confirmed_emails,
    // So that an admin who leaves can be removed by another. Any admin can then demote or disable
    // the rest, so say that in your README.
    top_role: Role.admin.rank(),
  },
}

// ## Reading a private row

// This is for the rules and the claims. Exports read through `access.Viewer`.
fn opened<T: Copy>(stored: Private<T>?) -> T? {
  row = try stored
  row.read(private_rows.read_as(row.owner))
}

pub spec fn State.lineup_of(self, round_id: Str) -> Lineup {
  opened(@lineups.row(round_id)) else Lineup {}
}

// The score that's saved under a round, a golfer and a hole.
pub spec fn State.score_at(self, key: (Text, Text, Int)) -> Score? { opened(@scores.row(key)) }

// It's none for someone who isn't a golfer in that round.
pub spec fn State.handicap_of(self, round_id: Str, golfer_id: Str) -> Handicap? {
  opened(@golfers.row((round_id, golfer_id)))?.handicap
}

// It's none for someone who isn't invited to that round.
pub spec fn State.offer_to(self, round_id: Str, person_id: Str) -> Handicap? {
  opened(@invitations.row((round_id, person_id)))?.handicap
}

pub spec fn State.line_at(self, key: (Text, Int)) -> Line? { opened(@history.row(key)) }
