// Wording that several screens share.
import locale
import ../../share/score { Mark }
import ../../share/scorecard { Card }

pub fn skins_text(count: Int) -> Text { count.with_noun("skin", "skins") }

// On a card, a pick-up is written as an X.
pub fn mark_text(mark: Mark) -> Text {
  match mark {
    :holed(strokes) => "{strokes}"
    :picked_up => "X"
  }
}

pub fn names_text(cards: [Card]) -> Text { locale.list(cards.map(card => card.name)) }
