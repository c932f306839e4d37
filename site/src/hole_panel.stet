// One hole at a time, as it's used on the course.
import icons { Icon }
import ../../share/scorecard { PlayedHole, ScoreToBeat, Scorecard, Waiting }
import ./score_pad { ScorePad }
import ./vouching { ScoreRow }
import ./words { mark_text, skins_text }

pub view HolePanel(round_id: Text, scorecard: Scorecard, offers: List<Waiting>, is_finished: Bool) {
  var chosen = first_to_show(scorecard)

  // The course may have been shortened since the hole was chosen.
  live at = min(@chosen, scorecard.holes.size - 1)
  live hole = scorecard.holes[@at]
  live my_card = if is_finished { none } else { scorecard.my_card() }

  <div class="card stack">
    <HolePicker scorecard={scorecard} current={@at} on.pick={@chosen = value}/>
    <div class="tee-sign">
      <button
        class="icon"
        aria-label="Previous hole"
        disabled={@at == 0}
        on.click={@chosen = max(0, @at - 1)}
      >
        <Icon name={icons.chevron_left}/>
      </button>
      <div>
        <h2>"Hole {@hole.number}"</h2>
        <p class="muted">"Par {@hole.par} · {difficulty_text(@hole.difficulty)}"</p>
      </div>
      <button
        class="icon"
        aria-label="Next hole"
        disabled={@at + 1 == scorecard.holes.size}
        on.click={@chosen = @at + 1}
      >
        <Icon name={icons.chevron_right}/>
      </button>
    </div>
    if @my_card is some(card) {
      <ScorePad key={@hole.number} round_id={round_id} par={@hole.par} square={card.squares[@at]}/>
    }
    <ul class="list hole-scores">
      for card in scorecard.cards key "{@hole.number} {card.id}" {
        <ScoreRow
          round_id={round_id}
          card={card}
          square={card.squares[@at]}
          offers={offers}
          is_finished={is_finished}
        />
      }
    </ul>
    <Verdict hole={@hole} to_beat={if is_finished { none } else { scorecard.score_to_beat(@at) }}/>
  </div>
}

// A golfer starts at their first blank hole, and anyone else at the next one to be decided.
fn first_to_show(scorecard: Scorecard) -> Int {
  if scorecard.my_card()?.squares.find_where(square => square.mark is none) is some(at) {
    return at
  }

  scorecard.next_to_decide() else 0
}

// Each hole's button also has the reader's own score.
view HolePicker(scorecard: Scorecard, current: Int, on.pick: Int) {
  live mine = scorecard.my_card()?.squares else []

  <div class="picker" role="group" aria-label="Holes">
    for at, hole in scorecard.holes {
      <button
        class="plain"
        aria-label="Go to hole {hole.number}"
        aria-pressed={at == current}
        on.click={on.pick(at)}
      >
        <small>{hole.number}</small>
        if @mine.get(at) is some(square) {
          <b class.unvouched={square.voucher is none}>{square.mark.map(mark_text) else "·"}</b>
        }
      </button>
    }
  </div>
}

view Verdict(hole: PlayedHole, to_beat: ScoreToBeat?) {
  match hole.result {
    :won(winner, skins) => <p class="verdict won">
      <Icon name={icons.trophy}/>"{winner.name} wins {skins_text(skins)}"
    </p>
    :tied => <p class="verdict tied"><Icon name={icons.arrow_right}/>"Tied, so the skins carry"</p>
    :undecided => if to_beat is some(best) {
      <p class="verdict to-beat">"Score to beat: net {best.net}{holder_text(best)}"</p>
    }
  }
}

fn holder_text(best: ScoreToBeat) -> Text {
  if best.holder is some(name) { " by {name}" } else { ", tied" }
}

fn difficulty_text(difficulty: Int) -> Text {
  match difficulty {
    1 => "The hardest"
    2 => "2nd hardest"
    3 => "3rd hardest"
    else => "{difficulty}th hardest"
  }
}
