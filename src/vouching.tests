// When a press of a Vouch button is stopped, because the scores have changed under it.
import test_tabs { BrowserTab, css }
import server/scenarios { wait }
import ./fixtures { Game, teed_off }
import ./main { play }

const beside_hole = "Vouch for ann"
const undo = "Undo your vouch for ann"

// Ann has entered 4 on holes 1 and 2, and Bo has then opened the round.
fn two_waiting() -> (Game, BrowserTab) {
  game = teed_off()
  for hole in 1..=2 { game.ann.client.send(game.entering(hole, 4)) }
  (game, game.open(game.bo))
}

// Presses a button, and lets ten seconds pass.
fn is_stopped(tab: BrowserTab, button: Str) -> Bool {
  tab.click(button)
  was_stopped = tab.has_text(css("body"), "That wasn't saved, because this has changed since")
  if was_stopped { tab.click("Dismiss") }
  wait(10s)
  was_stopped
}

// Ann's approved score on each hole, or else 0.
fn approved(game: Game) -> List<Int> {
  game.scorecard().cards[0].squares
    .map(it => if it.voucher is none { 0 } else { it.strokes() else 0 })
}

test "your own vouch or Undo doesn't stop your next press" with scenarios, test_tabs {
  play(() => {
    (game, tab) = two_waiting()
    buttons: List<Text> = each(
      [beside_hole, "Vouch for 1 score from ann"],
      ["Vouch for 2 scores from ann", undo, beside_hole],
    )
    for button in buttons { expect not is_stopped(tab, button) }
    expect approved(game) == [4, 4, 0, 0]
  })
}

test "someone else's change stops your next press, whether you vouch before it or after"
    with scenarios, test_tabs {
  play(() => {
    (game, tab) = two_waiting()
    vouches_first = each(true, false)
    if vouches_first { expect not is_stopped(tab, beside_hole) }
    game.ann.client.send(game.entering(2, 3, over: 4))
    wait(2s)
    if not vouches_first { expect not is_stopped(tab, beside_hole) }
    expect is_stopped(tab, "Vouch for 1 score from ann") and approved(game) == [4, 0, 0, 0]
    expect not is_stopped(tab, "Vouch for 1 score from ann") and approved(game) == [4, 3, 0, 0]
  })
}
