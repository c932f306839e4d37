// Wording that several screens share.
import locale
import ../../share/score { Mark }
import ../../share/scorecard { Card, Square }

pub fn skins_text(count: Int) -> Text { count.with_noun("skin", "skins") }

// On a card, a pick-up is written as an X.
pub fn mark_text(mark: Mark) -> Text {
  match mark {
    :holed(strokes) => "{strokes}"
    :picked_up => "X"
  }
}

pub fn names_text(cards: [Card]) -> Text { locale.list(cards.map(card => card.name)) }

pub fn status_text(square: Square, is_finished: Bool) -> Text {
  if square.mark is none {
    blank = if is_finished { "No score" } else { "No score yet" }
    if square.deduction == 0 { return blank }
    return "{blank} · Gets {square.deduction.with_noun("stroke", "strokes")}"
  }

  net = if square.net is some(strokes) { "Net {strokes}" } else { "Picked up" }
  if square.voucher is some(name) { "{net} · Vouched by {name}" } else { "{net} · Not vouched" }
}
