// Partners' scores, and the buttons that vouch for them.
import avatar { Avatar }
import calls
import icons { Icon }
import ../../share/score { HoleMark }
import ../../share/scorecard { Card, Scorecard, Square }
import ../../src/scores
import ./words { mark_text, status_text }

// `waiting` has those of one golfer's scores that the reader may vouch for. `watched` also has
// those that they have vouched for, so their own vouch or Undo doesn't change it. Anything that
// does stops their next press.
pub data Offer { key id: Text, name: Text, waiting: List<HoleMark>, watched: List<HoleMark> }

pub fn offers_on(scorecard: Scorecard) -> List<Offer> {
  var without_mine = copy scorecard
  for edit card in without_mine.cards {
    for edit square in card.squares {
      if square.is_my_vouch { square.voucher = none }
    }
  }

  waiting = Map.of(scorecard.to_vouch_for(), it => (it.id, it.marks))
  without_mine.to_vouch_for().map(it => Offer {
    id: it.id,
    name: it.name,
    waiting: waiting.get(it.id) else [],
    watched: it.marks,
  })
}

// One golfer's score on one hole. `offers` has all that the reader may vouch for.
pub view ScoreRow(
  round_id: Text,
  card: Card,
  square: Square,
  offers: List<Offer>,
  is_finished: Bool,
) {
  live offer = offers.first_where(it => it.id == card.id)
  live watched = (@offer?.watched else []).filter(it => it.hole == square.hole)
  live decision = calls.deciding_on(@watched)

  <li tabindex="-1">
    <b class="gross" class.vouched={square.voucher is not none} class.winner={square.skins > 0}>
      {square.mark.map(mark_text) else "–"}
    </b>
    <div class="who">
      {card.name}
      <small>{status_text(square, is_finished)}</small>
    </div>
    if (@offer?.waiting else []).any(it => it.hole == square.hole) {
      <button
        class="primary"
        aria-label="Vouch for {card.name}"
        on.click={await Server.scores.vouch(round_id, card.id, @decision.seen)}
      >
        <Icon name={icons.check}/>"Vouch"
      </button>
    } else if square.is_my_vouch and not is_finished {
      <button
        class="ghost small"
        aria-label="Undo your vouch for {card.name}"
        on.click={await Server.scores.take_back_vouch(round_id, card.id, square.hole)}
      >
        "Undo"
      </button>
    }
  </li>
}

// Everything that the reader could vouch for, on any hole.
pub view VouchList(round_id: Text, offers: List<Offer>) {
  if offers.all(it => it.waiting.is_empty()) { return }
  <div class="card stack to-vouch">
    <h2>"Waiting for your word"</h2>
    for offer in offers if not offer.waiting.is_empty() {
      <WaitingCard round_id={round_id} offer={offer}/>
    }
  </div>
}

view WaitingCard(round_id: Text, offer: Offer) {
  live waiting = offer.waiting
  live decision = calls.deciding_on(offer.watched)
  live label = "Vouch for {@waiting.size.with_noun("score", "scores")}"

  <div class="waiting">
    <div class="row"><Avatar name={offer.name}/><b>{offer.name}</b></div>
    <ul class="marks">
      for it in @waiting {
        <li><span class="muted">"Hole {it.hole}: "</span><b>{mark_text(it.mark)}</b></li>
      }
    </ul>
    <button
      aria-label="{@label} from {offer.name}"
      on.click={
        await Server.scores.vouch(round_id, offer.id, @decision.seen, @waiting.map(it => it.hole))
      }
    >
      <Icon name={icons.check}/>{@label}
    </button>
  </div>
}
