// A round's history, which has a line for each time that a result was undone.
import server/backend { User }
import server/private_rows { Private }
import ../share/scorecard { PlayedHole }
import ../share/undoing { Undoing }
import ./access { Viewer }
import ./account
import ./scorecards { scorecard_for }
import ./state { Line, SkinCount, State }

// Adds a line if `undoing` will undo a result. Call it first, while the skins still stand.
pub fn record(edit db: State, author: Viewer, at: Moment, undoing: Undoing) {
  proved require db.rounds.row(author.round_id) == author.round
  claim identical(db, State { ..old db, history: db.history })
  claim keeps_record(old db, db, author, at, undoing)

  scorecard = scorecard_for(db, author)
  prove every number: Int {
    db.has_decided(author.round_id, number)
      == any hole in scorecard.holes { hole.number == number and hole.result is not :undecided }
  } by {
    scorecards.decided_holes_are_shown(db, author, scorecard, number)
  }

  prove every hole in scorecard.holes {
    if hole.result is not :undecided { db.has_decided(author.round_id, hole.number) }
  }

  if not undoes_a_result(undoing, scorecard.holes) { return }

  id = author.round_id
  stood = scorecard.cards.map(card => SkinCount { golfer_id: card.id, skins: card.skins })
  line = Line { author_id: author.id, at, undoing, stood }
  db.history.insert((id, db.history.count_under(id)), Private(id, line))
}

fn undoes_a_result(undoing: Undoing, holes: [PlayedHole]) -> Bool {
  match undoing {
    :changed_score(hole, _, _) | :took_back_vouch(_, hole) =>
      holes.any(it => it.number == hole and it.result is not :undecided)
    :went_back_to_setup | :let_in(_) => holes.any(it => it.result is not :undecided)
    :reopened => true
  }
}

// ## Reading it

pub data ShownSkins { golfer_id: Text, name: Text, skins: Int }

pub data ShownLine {
  key number: Int,
  author: Text,
  at: Moment,
  undoing: Undoing,
  stood: List<ShownSkins>,
  latecomer: Text?,  // Their name, if the author let someone else in. They aren't in `stood`.
}

// The first page has the newest lines.
pub data HistoryPage { lines: List<ShownLine>, number: Size, page_count: Size }

// Each open screen runs its queries again after every save, so this reads few lines however many
// there are.
const lines_per_page = 10

// Returns the page that's asked for, or else the nearest one.
export query page(user: User, db: State, id: Text, asked: Int) -> HistoryPage {
  viewer = access.viewer_of(db, user, id)
  count = db.history.count_under(id)
  page_count = max(1, count.ceil_div(lines_per_page))
  number = asked.clamp(1, page_count)
  left = count - (number - 1) * lines_per_page
  lines = List.filled_by(min(left, lines_per_page), i => shown_line(db, viewer, left - 1 - i))
  HistoryPage { lines, number, page_count }
}

fn shown_line(db: State, viewer: Viewer, number: Int) -> ShownLine {
  line = viewer.line(db, number) else panic("a round's lines are numbered with no gaps")
  stood = line.stood.map(it => ShownSkins {
    golfer_id: it.golfer_id,
    name: account.name_of(db, it.golfer_id),
    skins: it.skins,
  })

  latecomer = if line.undoing is :let_in(id) and id != line.author_id {
    some(account.name_of(db, id))
  } else {
    none
  }

  ShownLine {
    number,
    author: account.name_of(db, line.author_id),
    at: line.at,
    undoing: line.undoing,
    stood,
    latecomer,
  }
}

// ## What the claims mean

// Whether the history has gained the line that `undoing` calls for, if any, and is otherwise as it
// was.
pub spec fn keeps_record(
  before: State,
  after: State,
  author: Viewer,
  at: Moment,
  undoing: Undoing,
) -> Bool {
  id = author.round_id
  if not calls_for_a_line(before, id, undoing) { return identical(after.history, before.history) }
  key = (id, before.history.count_under(id))
  before.history.row(key) is none
    and after.history.differs_only_at(before.history, key)
    and after.history.row(key)?.owner == id
    and after.line_at(key) is some(line)
    and line.author_id == author.id
    and line.at == at
    and line.undoing == undoing
    and line.stood == scorecard_for(before, author).cards
      .map(card => SkinCount { golfer_id: card.id, skins: card.skins })
}

spec fn calls_for_a_line(db: State, round_id: Str, undoing: Undoing) -> Bool {
  match undoing {
    :changed_score(hole, _, _) | :took_back_vouch(_, hole) => db.has_decided(round_id, hole)
    :went_back_to_setup | :let_in(_) => any hole: Int { db.has_decided(round_id, hole) }
    :reopened => true
  }
}
