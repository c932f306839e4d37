// When a press of a Vouch button is stopped, because the scores have changed under it.
import random
import test_tabs { BrowserTab, css }
import server/scenarios { wait }
import ../share/score { Strokes }
import ./fixtures { Game, teed_off }
import ./main { play }
import ./scores

const beside_hole = "Vouch for ann"
const undo = "Undo your vouch for ann"

// Ann has entered 4 on holes 1 and 2, and Bo has then opened the round.
fn two_waiting() -> (Game, BrowserTab) {
  game = teed_off()
  for hole in 1..=2 { game.ann.client.send(game.entering(hole, 4)) }
  (game, game.open(game.bo))
}

// Presses a button, and lets ten seconds pass.
fn is_stopped(tab: BrowserTab, button: Str) -> Bool {
  tab.click(button)
  was_stopped = tab.has_text(css("body"), "That wasn't saved, because this has changed since")
  if was_stopped { tab.click("Dismiss") }
  wait(10s)
  was_stopped
}

// Ann's approved score on each hole, or else 0.
fn approved(game: Game) -> List<Int> {
  game.scorecard().cards[0].squares
    .map(it => if it.voucher is none { 0 } else { it.strokes() else 0 })
}

test "your own vouch or Undo doesn't stop your next press" with scenarios, test_tabs {
  play(() => {
    (game, tab) = two_waiting()
    buttons: List<Text> = each(
      [beside_hole, "Vouch for 1 score from ann"],
      ["Vouch for 2 scores from ann", undo, beside_hole],
    )
    for button in buttons { expect not is_stopped(tab, button) }
    expect approved(game) == [4, 4, 0, 0]
  })
}

test "someone else's change stops your next press, whether you vouch before it or after"
    with scenarios, test_tabs {
  play(() => {
    (game, tab) = two_waiting()
    vouches_first = each(true, false)
    if vouches_first { expect not is_stopped(tab, beside_hole) }
    game.ann.client.send(game.entering(2, 3, over: 4))
    wait(2s)
    if not vouches_first { expect not is_stopped(tab, beside_hole) }
    expect is_stopped(tab, "Vouch for 1 score from ann") and approved(game) == [4, 0, 0, 0]
    expect not is_stopped(tab, "Vouch for 1 score from ann") and approved(game) == [4, 3, 0, 0]
  })
}

test "a press never approves a score that it didn't list, even one that you had vouched for"
    with scenarios, test_tabs {
  play(() => {
    (game, tab) = two_waiting()
    tab.click(beside_hole)
    tab.set_network(:late_request(3s))
    tab.click("Vouch for 1 score from ann")
    game.bo.client.send(Server.scores.take_back_vouch(game.id, game.ann.id, 1))
    wait(10s)
    expect approved(game) == [0, 4, 0, 0]
  })
}

// Bo has hole 1 open. He presses his buttons, or does the same on another phone, while Ann enters
// and changes her scores.
test "a press is stopped just when the golfer has changed what its button was showing" (seed: u32)
    with scenarios, test_tabs {
  set_time_limit(2m)
  play(() => {
    game = teed_off()
    (tab, ann, bo) = (game.open(game.bo), game.ann.client, game.bo.client)
    var rng = random.new(seed), marks = [0, 0, 0], vouched = [0, 0, 0]
    var row_has_changed = false, list_has_changed = false
    for _ in 0..16 {
      (at, waiting) = (rng.below(3), [0, 1, 2].count(it => marks[it] != vouched[it]))
      match rng.below(9) {
        0 | 1 => {
          strokes = marks[at] % 20 + 1
          ann.send(game.entering(at + 1, strokes, over: Strokes.of(marks[at])))
          if at == 0 and marks[0] != 0 { row_has_changed = true }
          list_has_changed = waiting > 0
          marks[at] = strokes
          vouched[at] = 0
        }
        2..=5 if vouched[0] != 0 => {
          expect not is_stopped(tab, undo)
          vouched[0] = 0
        }
        2..=5 if marks[0] != 0 => {
          expect is_stopped(tab, beside_hole) == row_has_changed
          if not row_has_changed { vouched[0] = marks[0] }
          row_has_changed = false
        }
        6 | 7 if waiting > 0 => {
          button = "Vouch for {waiting.with_noun("score", "scores")} from ann"
          expect is_stopped(tab, button) == list_has_changed
          if not list_has_changed { vouched = copy marks }
          list_has_changed = false
        }
        8 if vouched[at] != 0 => {
          bo.send(Server.scores.take_back_vouch(game.id, game.ann.id, at + 1))
          vouched[at] = 0
        }
        8 if marks[at] != 0 => {
          bo.send(game.vouching(game.ann, at + 1, marks[at]))
          vouched[at] = marks[at]
        }
        else => continue
      }

      wait(2s)
      if vouched == marks { list_has_changed = false }  // The list has gone.
      expect approved(game)[..3] == vouched
    }
  })
}
