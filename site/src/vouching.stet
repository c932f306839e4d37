// Partners' scores, and the buttons that vouch for them.
import avatar { Avatar }
import calls
import icons { Icon }
import ../../share/scorecard { Card, Square, Vouchable }
import ../../src/scores
import ./words { mark_text, status_text }

// One golfer's score on one hole. `to_vouch` has all that the reader may vouch for.
pub view ScoreRow(
  round_id: Text,
  card: Card,
  square: Square,
  to_vouch: List<Vouchable>,
  is_finished: Bool,
) {
  live theirs = to_vouch.first_where(it => it.id == card.id)
  live watched = (@theirs?.watched else []).filter(it => it.hole == square.hole)
  live decision = calls.deciding_on(@watched)

  <li tabindex="-1">
    <b class="gross" class.vouched={square.voucher is not none} class.winner={square.skins > 0}>
      {square.mark.map(mark_text) else "–"}
    </b>
    <div class="who">
      {card.name}
      <small>{status_text(square, is_finished)}</small>
    </div>
    if (@theirs?.waiting else []).any(it => it.hole == square.hole) {
      <button
        class="primary"
        aria-label="Vouch for {card.name}"
        on.click={await Server.scores.vouch(round_id, card.id, @decision.seen)}
      >
        <Icon name={icons.check}/>"Vouch"
      </button>
    } else if square.is_my_vouch and not is_finished {
      <button
        class="ghost small"
        aria-label="Undo your vouch for {card.name}"
        on.click={await Server.scores.take_back_vouch(round_id, card.id, square.hole)}
      >
        "Undo"
      </button>
    }
  </li>
}

// Everything that the reader could vouch for, on any hole.
pub view VouchList(round_id: Text, to_vouch: List<Vouchable>) {
  if to_vouch.all(it => it.waiting.is_empty()) { return }
  <div class="card stack to-vouch">
    <h2>"Waiting for your word"</h2>
    for golfer in to_vouch if not golfer.waiting.is_empty() {
      <WaitingCard round_id={round_id} golfer={golfer}/>
    }
  </div>
}

view WaitingCard(round_id: Text, golfer: Vouchable) {
  live waiting = golfer.waiting
  live decision = calls.deciding_on(golfer.watched)
  live label = "Vouch for {@waiting.size.with_noun("score", "scores")}"

  <div class="waiting">
    <div class="row"><Avatar name={golfer.name}/><b>{golfer.name}</b></div>
    <ul class="marks">
      for it in @waiting {
        <li><span class="muted">"Hole {it.hole}: "</span><b>{mark_text(it.mark)}</b></li>
      }
    </ul>
    <button
      aria-label="{@label} from {golfer.name}"
      on.click={
        await Server.scores.vouch(round_id, golfer.id, @decision.seen, @waiting.map(it => it.hole))
      }
    >
      <Icon name={icons.check}/>{@label}
    </button>
  </div>
}
