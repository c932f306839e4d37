// A round's history, a page at a time.
import locale
import extra/data_table/pagination { Pagination }
import ../../share/score { Mark }
import ../../src/history { HistoryPage, ShownLine }

pub view HistoryList(page: HistoryPage, on.turn: Int) {
  if page.lines.is_empty() { return }
  <div class="card stack">
    <h2>"History"</h2>
    <ul class="list history">
      for line in page.lines {
        <li>
          <div>
            <span class="deed">"{line.author} {deed_text(line)}"</span>
            <small class="stood">"Skins before: {stood_text(line)}"</small>
            <small class="when">{locale.date_time(line.at)}</small>
          </div>
        </li>
      }
    </ul>
    if page.page_count > 1 {
      <Pagination
        label="History pages"
        page={page.number}
        page_count={page.page_count}
        on.change={on.turn(value)}
      />
    }
  </div>
}

fn deed_text(line: ShownLine) -> Text {
  match line.undoing {
    :changed_score(hole, was, some(now)) =>
      "changed their score on hole {hole} from {score_text(was)} to {score_text(now)}"
    :changed_score(hole, was, none) =>
      "erased their score on hole {hole}, which was {score_text(was)}"
    :took_back_vouch(golfer_id, hole) => {
      golfer = line.stood.first_where(it => it.golfer_id == golfer_id)
        else panic("a line has each of the round's golfers")
      "took back their vouch for {golfer.name} on hole {hole}"
    }
    :went_back_to_setup => "took the round back to setup"
    :reopened => "reopened the round"
    :let_in(_) => "let {line.latecomer else "themselves"} in as a latecomer"
  }
}

fn score_text(mark: Mark) -> Text {
  match mark {
    :holed(strokes) => "{strokes}"
    :picked_up => "a pick-up"
  }
}

fn stood_text(line: ShownLine) -> Text { line.stood.map(it => "{it.name} {it.skins}").join(", ") }
