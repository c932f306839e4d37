// The whole round on one card, with a row for each golfer and a column for each hole.
import extra/data_table { Column }
import ../../share/scorecard { Card, Group, PlayedHole, Scorecard, Square }
import ./words { mark_text, skins_text, status_text }

pub view ScorecardTable(scorecard: Scorecard, is_finished: Bool) {
  var sort = ""
  live columns = columns_for(scorecard)
  live on_one_page = data_table.Query { sort: @sort, page_size: max(1, scorecard.cards.size) }
  live table = data_table.table(
    scorecard.cards,
    card => card.id,
    @columns,
    @on_one_page,
    on.query: @sort = value.sort,
  )

  // Rows are sorted within their groups. A round that has none is one section.
  live groups = scorecard.groups()
  live sections: List<Group?> = if @groups.is_empty() {
    [none]
  } else {
    @groups.map(it => some(copy it))
  }

  <div class="card stack">
    <h2>"Scorecard"</h2>
    <data_table.Table table={@table} label="Scorecard" cards={false} class="pin-first scorecard">
      view header(index, column) {
        if scorecard.holes.first_where(it => "{it.number}" == column.field) is some(hole) {
          <th scope="col" class="hole">
            <b>{hole.number}</b> <small>"Par {hole.par}"</small> <small>"#{hole.difficulty}"</small>
          </th>
        } else {
          <data_table.Header table={@table} index={index} column={column}/>
        }
      }
      view body() {
        for section in @sections key section?.number else 0 {
          if section is some(group) {
            <GroupHeading group={group} holes={scorecard.holes} width={@columns.size}/>
          }
          for index, row in @table.page
              if scorecard.lineup.places.get(row.id) == section?.number
              key row.id {
            <data_table.TableRow table={@table} index={index} row={row}>
              view cell(card, field) {
                <Cell card={card} field={field} is_finished={is_finished}/>
              }
            </data_table.TableRow>
          }
        }
      }
    </data_table.Table>
    <p class="legend muted">
      <span><b class="square winner">"3"</b>"Won skins"</span>
      <span><b class="square unvouched">"5"</b>"Not vouched"</span>
      <span>"• Handicap stroke"</span>
      <span>"X Picked up"</span>
      <span>"#1 Hardest hole"</span>
    </p>
  </div>
}

view GroupHeading(group: Group, holes: List<PlayedHole>, width: Int) {
  live approved = List.filled_by(holes.size, at => group.has_approved(at)).count(it => it)

  <tr class="group">
    <th colspan={width}>
      <span>
        <b>"Group {group.number}"</b>
        " · Starts on hole {holes[group.start].number} · {@approved.with_noun("hole", "holes")} approved"
      </span>
    </th>
  </tr>
}

fn columns_for(scorecard: Scorecard) -> List<Column> {
  var columns: List<Column> = [data_table.column("name", "Golfer")]
  for hole in scorecard.holes {
    columns.push(
      data_table.column("{hole.number}", "Hole {hole.number}", cell_class: "hole", has_data: false)
    )
  }

  columns.push(data_table.column("gross", "Gross", numeric: true, has_data: false))
  columns.push(data_table.column("skins", "Skins"))
  columns
}

view Cell(card: Card, field: Text, is_finished: Bool) {
  match field {
    "name" => <span class="golfer">
      {card.name} <small class="muted">"Handicap {card.handicap}"</small>
    </span>
    "gross" => <span class="total">{gross_text(card)}</span>
    "skins" => <b class="total">{card.skins}</b>
    else => {
      if card.squares.first_where(it => "{it.hole}" == field) is some(square) {
        <ScoreSquare square={square} is_finished={is_finished}/>
      }
    }
  }
}

view ScoreSquare(square: Square, is_finished: Bool) {
  live status = status_text(square, is_finished)
    + if square.skins > 0 { " · Won {skins_text(square.skins)}" } else { "" }

  <span class="dots" aria-hidden="true">
    {if square.deduction > 4 { "{square.deduction}•" } else { "•".repeat(square.deduction) }}
  </span>
  <b
    class="square"
    class.winner={square.skins > 0}
    class.unvouched={square.mark is not none and square.voucher is none}
    data-tip={@status}
  >
    {square.mark.map(mark_text) else ""}
  </b>
  <span class="sr-only">{@status}</span>
}

// The strokes so far. A plus says that a hole was picked up, so the true total is higher.
fn gross_text(card: Card) -> Text {
  total = card.squares.sum(square => square.strokes() else 0)
  if card.squares.any(square => square.mark == :picked_up) { "{total}+" } else { "{total}" }
}
