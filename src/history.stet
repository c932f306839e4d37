// A round's history, which has a line for each time that a result was undone or rewritten.
import server/backend { User }
import server/private_rows { Private }
import ../share/course { HoleNumber }
import ../share/undoing { Undoing }
import ./access { Viewer }
import ./account
import ./scorecards { scorecard_for }
import ./state { Line, SkinCount, State }

// Adds a line if `undoing` will undo a result, or rewrite a hole that had one. Call it first, while
// the skins still stand.
pub fn record(edit db: State, author: Viewer, at: Moment, undoing: Undoing) {
  proved require db.rounds.row(author.round_id) == author.round
  claim identical(db, State { ..old db, history: db.history })
  claim keeps_record(old db, db, author, at, undoing)

  ResultsSoFar { decided, stood } = results_so_far(db, author)
  prove if decided.first() is some(hole) { db.has_decided(author.round_id, hole) }
  once_decided = union(remembered(db, author), decided)
  if not needs_a_line(undoing, decided, once_decided) { return }

  id = author.round_id
  line = Line { author_id: author.id, at, undoing, stood, once_decided }
  db.history.insert((id, db.history.count_under(id)), Private(id, line))
}

data ResultsSoFar { decided: List<HoleNumber>, stood: List<SkinCount> }

fn results_so_far(db: State, viewer: Viewer) -> ResultsSoFar {
  proved require db.rounds.row(viewer.round_id) == viewer.round
  claim result.stood == skins_of(db, viewer)
  claim every number: Int {
    db.has_decided(viewer.round_id, number) == any hole in result.decided { hole == number }
  }

  scorecard = scorecard_for(db, viewer)
  prove every number: Int {
    db.has_decided(viewer.round_id, number)
      == any hole in scorecard.holes { hole.number == number and hole.result is not :undecided }
  } by {
    scorecards.decided_holes_are_shown(db, viewer, scorecard, number)
  }

  ResultsSoFar {
    decided: scorecard.holes.filter(it => it.result is not :undecided).map(it => it.number),
    stood: scorecard.cards.map(card => SkinCount { golfer_id: card.id, skins: card.skins }),
  }
}

fn union(some_holes: [HoleNumber], others: [HoleNumber]) -> List<HoleNumber> {
  claim every hole: HoleNumber {
    result.has(hole) == (some_holes.has(hole) or others.has(hole))
  }

  some_holes + others.filter(hole => not some_holes.has(hole))
}

fn needs_a_line(undoing: Undoing, decided: [HoleNumber], once_decided: [HoleNumber]) -> Bool {
  match undoing {
    :changed_score(hole, _, _) => once_decided.has(hole)
    :took_back_vouch(_, hole) => decided.has(hole)
    :went_back_to_setup | :let_in(_) => not decided.is_empty()
    :reopened => true
  }
}

// The holes that had ever been decided when the round's latest line was added.
pub fn remembered(db: State, viewer: Viewer) -> List<HoleNumber> {
  claim every hole: HoleNumber { result.has(hole) == db.remembers(viewer.round_id, hole) }

  viewer.line(db, db.history.count_under(viewer.round_id) - 1)?.once_decided else []
}

// ## Reading it

pub data ShownSkins { golfer_id: Text, name: Text, skins: Int }

pub data ShownLine {
  key number: Int,
  author: Text,
  at: Moment,
  undoing: Undoing,
  stood: List<ShownSkins>,
  latecomer: Text?,  // Their name, if the author let someone else in. They aren't in `stood`.
}

// The first page has the newest lines.
pub data HistoryPage { lines: List<ShownLine>, number: Size, page_count: Size }

// Each open screen runs its queries again after every save, so this reads few lines however many
// there are.
const lines_per_page = 10

// Returns the page that's asked for, or else the nearest one.
export query page(user: User, db: State, id: Text, asked: Int) -> HistoryPage {
  viewer = access.viewer_of(db, user, id)
  count = db.history.count_under(id)
  page_count = max(1, count.ceil_div(lines_per_page))
  number = asked.clamp(1, page_count)
  left = count - (number - 1) * lines_per_page
  lines = List.filled_by(min(left, lines_per_page), i => shown_line(db, viewer, left - 1 - i))
  HistoryPage { lines, number, page_count }
}

fn shown_line(db: State, viewer: Viewer, number: Int) -> ShownLine {
  line = viewer.line(db, number) else panic("a round's lines are numbered with no gaps")
  stood = line.stood.map(it => ShownSkins {
    golfer_id: it.golfer_id,
    name: account.name_of(db, it.golfer_id),
    skins: it.skins,
  })

  latecomer = if line.undoing is :let_in(id) and id != line.author_id {
    some(account.name_of(db, id))
  } else {
    none
  }

  ShownLine {
    number,
    author: account.name_of(db, line.author_id),
    at: line.at,
    undoing: line.undoing,
    stood,
    latecomer,
  }
}

// ## What the claims mean

// Whether the history has gained the line that `undoing` calls for, if any, and is otherwise as it
// was.
pub spec fn keeps_record(
  before: State,
  after: State,
  author: Viewer,
  at: Moment,
  undoing: Undoing,
) -> Bool {
  id = author.round_id
  if not calls_for_a_line(before, id, undoing) { return identical(after.history, before.history) }
  key = (id, before.history.count_under(id))
  before.history.row(key) is none
    and after.history.differs_only_at(before.history, key)
    and after.history.row(key)?.owner == id
    and after.line_at(key) is some(line)
    and line.author_id == author.id
    and line.at == at
    and line.undoing == undoing
    and (every hole: HoleNumber {
      line.once_decided.has(hole) == before.has_ever_decided(id, hole)
    })
    and line.stood == skins_of(before, author)
}

spec fn skins_of(db: State, viewer: Viewer) -> [SkinCount] {
  scorecard_for(db, viewer).cards.map(card => SkinCount { golfer_id: card.id, skins: card.skins })
}

spec fn calls_for_a_line(db: State, round_id: Str, undoing: Undoing) -> Bool {
  match undoing {
    :changed_score(hole, _, _) => db.has_ever_decided(round_id, hole)
    :took_back_vouch(_, hole) => db.has_decided(round_id, hole)
    :went_back_to_setup | :let_in(_) => any hole: Int { db.has_decided(round_id, hole) }
    :reopened => true
  }
}
