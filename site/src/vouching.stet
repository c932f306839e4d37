// Partners' scores, and the buttons that vouch for them.
import avatar { Avatar }
import calls
import icons { Icon }
import ../../share/scorecard { Card, Square, Waiting }
import ../../src/scores
import ./words { mark_text, status_text }

// One golfer's score on one hole. `offers` has all that the reader may vouch for.
pub view ScoreRow(
  round_id: Text,
  card: Card,
  square: Square,
  offers: List<Waiting>,
  is_finished: Bool,
) {
  live waiting =
    (offers.first_where(it => it.id == card.id)?.marks else []).filter(it => it.hole == square.hole)
  live decision = calls.deciding_on(@waiting)

  <li tabindex="-1">
    <b class="gross" class.vouched={square.voucher is not none} class.winner={square.skins > 0}>
      {square.mark.map(mark_text) else "–"}
    </b>
    <div class="who">
      {card.name}
      <small>{status_text(square, is_finished)}</small>
    </div>
    if not @waiting.is_empty() {
      <button
        class="primary"
        aria-label="Vouch for {card.name}"
        on.click={await Server.scores.vouch(round_id, card.id, @decision.seen)}
      >
        <Icon name={icons.check}/>"Vouch"
      </button>
    } else if square.is_my_vouch and not is_finished {
      <button
        class="ghost small"
        aria-label="Undo your vouch for {card.name}"
        on.click={await Server.scores.take_back_vouch(round_id, card.id, square.hole)}
      >
        "Undo"
      </button>
    }
  </li>
}

// Everything that the reader could vouch for, on any hole.
pub view VouchList(round_id: Text, offers: List<Waiting>) {
  if offers.is_empty() { return }
  <div class="card stack to-vouch">
    <h2>"Waiting for your word"</h2>
    for offer in offers { <WaitingCard round_id={round_id} offer={offer}/> }
  </div>
}

view WaitingCard(round_id: Text, offer: Waiting) {
  live waiting = offer.marks
  live decision = calls.deciding_on(@waiting)
  live label = "Vouch for {@waiting.size.with_noun("score", "scores")}"

  <div class="waiting">
    <div class="row"><Avatar name={offer.name}/><b>{offer.name}</b></div>
    <ul class="marks">
      for it in @waiting {
        <li><span class="muted">"Hole {it.hole}: "</span><b>{mark_text(it.mark)}</b></li>
      }
    </ul>
    <button
      aria-label="{@label} from {offer.name}"
      on.click={await Server.scores.vouch(round_id, offer.id, @decision.seen)}
    >
      <Icon name={icons.check}/>{@label}
    </button>
  </div>
}
