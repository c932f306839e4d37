// One hole at a time, as it's used on the course.
import icons { Icon }
import ../../share/scorecard { Card, PlayedHole, ScoreToBeat, Scorecard, Vouchable }
import ./score_pad { ScorePad }
import ./vouching { ScoreRow }
import ./words { mark_text, skins_text }

pub view HolePanel(
  round_id: Text,
  scorecard: Scorecard,
  to_vouch: List<Vouchable>,
  is_finished: Bool,
) {
  var chosen = first_to_show(scorecard)

  // The course may have been shortened since the hole was chosen.
  live at = min(@chosen, scorecard.holes.size - 1)
  live hole = scorecard.holes[@at]
  live my_card = if is_finished { none } else { scorecard.my_card() }
  live route = my_route(scorecard)
  live step = @route.find(@at) else panic("a route has every hole")

  <div class="card stack">
    <HolePicker scorecard={scorecard} current={@at} on.pick={@chosen = value}/>
    <div class="tee-sign">
      <button
        class="icon"
        aria-label="Previous hole"
        disabled={@step == 0}
        on.click={@chosen = @route[max(0, @step - 1)]}
      >
        <Icon name={icons.chevron_left}/>
      </button>
      <div>
        <h2>"Hole {@hole.number}"</h2>
        <p class="muted">"Par {@hole.par} · {difficulty_text(@hole.difficulty)}"</p>
      </div>
      <button
        class="icon"
        aria-label="Next hole"
        disabled={@step + 1 == @route.size}
        on.click={@chosen = @route[min(@step + 1, @route.size - 1)]}
      >
        <Icon name={icons.chevron_right}/>
      </button>
    </div>
    if @my_card is some(card) {
      <ScorePad key={@hole.number} round_id={round_id} par={@hole.par} square={card.squares[@at]}/>
    }
    <ByGroup scorecard={scorecard}>
      view rows(cards) {
        <ul class="list hole-scores">
          for card in cards key "{@hole.number} {card.id}" {
            <ScoreRow
              round_id={round_id}
              card={card}
              square={card.squares[@at]}
              to_vouch={to_vouch}
              is_finished={is_finished}
            />
          }
        </ul>
      }
    </ByGroup>
    <Verdict hole={@hole} to_beat={if is_finished { none } else { scorecard.score_to_beat(@at) }}/>
  </div>
}

// The reader's own group, with the others a tap away. Someone who is in none sees everyone.
view ByGroup(scorecard: Scorecard, rows: view(List<Card>)) {
  var shows_others = false
  live groups = scorecard.groups()
  live mine = @groups.first_where(group => group.is_mine())

  if @groups.is_empty() { rows(scorecard.cards) }
  if @mine is some(group) {
    <h3 class="group-name">"Group {group.number}"</h3>
    rows(group.cards)
    if @groups.size > 1 {
      <button
        class="ghost small"
        aria-expanded={@shows_others}
        on.click={@shows_others = not @shows_others}
      >
        if @shows_others { "Hide the other groups" } else { "Show the other groups" }
      </button>
    }
  }
  if @shows_others or @mine is none {
    for group in @groups if not group.is_mine() {
      <h3 class="group-name">"Group {group.number}"</h3>
      rows(group.cards)
    }
  }
}

// The positions of the holes, in the order that the reader's group plays them.
fn my_route(scorecard: Scorecard) -> List<Int> {
  start = scorecard.groups().first_where(group => group.is_mine())?.start else 0
  List.filled_by(scorecard.holes.size, step => (start + step) % scorecard.holes.size)
}

// A golfer starts at their first blank hole, and anyone else at the next one to be decided.
fn first_to_show(scorecard: Scorecard) -> Int {
  if scorecard.my_card() is some(card)
      and my_route(scorecard).first_where(at => card.squares[at].mark is none) is some(blank) {
    return blank
  }

  scorecard.next_to_decide() else 0
}

// Each hole's button also has the reader's own score.
view HolePicker(scorecard: Scorecard, current: Int, on.pick: Int) {
  live mine = scorecard.my_card()?.squares else []

  <div class="picker" role="group" aria-label="Holes">
    for at, hole in scorecard.holes {
      <button
        class="plain"
        aria-label="Go to hole {hole.number}"
        aria-pressed={at == current}
        on.click={on.pick(at)}
      >
        <small>{hole.number}</small>
        if @mine.get(at) is some(square) {
          <b class.unvouched={square.voucher is none}>{square.mark.map(mark_text) else "·"}</b>
        }
      </button>
    }
  </div>
}

view Verdict(hole: PlayedHole, to_beat: ScoreToBeat?) {
  match hole.result {
    :won(winner, skins) => <p class="verdict won">
      <Icon name={icons.trophy}/>"{winner.name} wins {skins_text(skins)}"
    </p>
    :tied => <p class="verdict tied"><Icon name={icons.arrow_right}/>"Tied, so the skins carry"</p>
    :undecided => if to_beat is some(best) {
      <p class="verdict to-beat">"Score to beat: net {best.net}{holder_text(best)}"</p>
    }
  }
}

fn holder_text(best: ScoreToBeat) -> Text {
  if best.holder is some(name) { " by {name}" } else { ", tied" }
}

fn difficulty_text(difficulty: Int) -> Text {
  match difficulty {
    1 => "The hardest"
    2 => "2nd hardest"
    3 => "3rd hardest"
    else => "{difficulty}th hardest"
  }
}
