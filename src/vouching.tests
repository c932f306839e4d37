// Who may vouch for what, when an approval goes, and what the Vouch buttons do.
import random
import tasks
import test_tabs { BrowserTab, css }
import server/scenarios { anonymous, wait }
import ../share/course { HoleNumber }
import ../share/score { Strokes }
import ./account { joined, signed_in }
import ./fixtures {
  Game, answer, not_in_round, not_their_group, only_golfer, organized_by_ann, outing_in_play,
  planned_outing, player, teed_off, teeing_off,
}
import ./golfers
import ./groups
import ./main { play }
import ./rounds
import ./scores

test "only another golfer in the round can vouch, and only they can take it back" with scenarios {
  play(() => {
    game = teed_off()
    game.ann.client.send(game.entering(1, 4))
    vouch = game.vouching(game.ann, 1, 4)
    expect answer(game.ann.client, vouch) == "You can't vouch for your own score. Ask a partner."
    expect answer(game.olga, vouch) == only_golfer
    expect answer(joined("mal"), vouch) == not_in_round
    expect answer(signed_in("admin"), vouch) == not_in_round
    expect anonymous().send(vouch) fails e and e.kind is :signed_out

    game.bo.client.send(vouch)
    game.cy.client.send(vouch)
    take_back = Server.scores.take_back_vouch(game.id, game.ann.id, 1)
    expect answer(game.cy.client, take_back) == "That score doesn't have your approval."
    expect answer(game.bo.client, take_back) == "accepted"
  })
}

test "nobody vouches for a score that they haven't seen" with scenarios {
  play(() => {
    game = teed_off()
    game.ann.client.send(game.entering(1, 5))
    game.ann.client.send(game.entering(1, 3, over: 5))
    expect answer(game.bo.client, game.vouching(game.ann, 1, 5))
      == "The score on hole 1 has just changed. Check it before you vouch."
    expect answer(game.bo.client, game.vouching(game.ann, 2, 5))
      == "The score on hole 2 has just changed. Check it before you vouch."
  })
}

test "an organizer who plays can't both pick up for a rival and vouch for that" with scenarios {
  play(() => {
    game = organized_by_ann()
    (ann, bo) = (game.ann.client, game.bo.client)
    ann.send(game.entering(1, 8))
    bo.send(game.entering(1, 9))
    ann.send(game.vouching(game.bo, 1, 9))
    bo.send(game.vouching(game.ann, 1, 8))

    ann.send(Server.scores.pick_up_rest(game.id, game.cy.id))
    vouch = game.vouching_for_pick_ups(game.cy, [1])
    refusal = answer(ann, vouch)
    expect game.skins() == "0 0 0, 0 carried, 3 to play"
    expect refusal == "You marked hole 1 as picked up, so another partner has to vouch for it."
    bo.send(vouch)
    expect game.skins() == "1 0 0, 0 carried, 2 to play"
  })
}

test "in a round of two, an organizer only vouches for the pick-ups that their rival enters"
    with scenarios {
  play(() => {
    game = organized_by_ann()
    (id, ann) = (game.id, game.ann.client)
    ann.send(Server.rounds.back_to_setup(id))
    ann.send(Server.golfers.remove(id, game.cy.id))
    ann.send(teeing_off(id))
    expect answer(ann, Server.scores.pick_up_rest(id, game.bo.id))
      == "Nobody else could vouch for that. Finish the round instead."

    game.bo.client.send(game.picking_up(1))
    expect answer(ann, game.vouching_for_pick_ups(game.bo, [1])) == "accepted"
  })
}

test "changing a score back doesn't bring its approval back" with scenarios {
  play(() => {
    game = teed_off()
    game.play_hole(1, 3, 5, 5)
    game.ann.client.send(game.entering(1, 2, over: 3))
    game.ann.client.send(game.entering(1, 3, over: 2))
    expect game.skins() == "0 0 0, 0 carried, 4 to play"
  })
}

test "an edit that races two partners' vouches is never left approved" with scenarios {
  play(() => {
    game = teed_off()
    game.ann.client.send(game.entering(1, 5))
    simulate(only: [], () => {
      _ = tasks.map_index(3, i => match i {
        0 => game.bo.client.post_call(game.vouching(game.ann, 1, 5))
        1 => game.ann.client.post_call(game.entering(1, 2, over: 5))
        else => game.cy.client.post_call(game.vouching(game.ann, 1, 5))
      })
    })

    anns = copy game.scorecard().cards[0].squares[0]
    expect anns.strokes() == 2 and anns.voucher is none
  })
}

// ## In groups

test "another group only vouches for the organizer's pick-ups, or for someone who is left alone"
    with scenarios {
  play(() => {
    outing = outing_in_play()
    (game, di, ed) = (outing.game, outing.di, outing.ed)
    (id, ann) = (game.id, game.ann.client)
    di.client.send(game.entering(3, 4))
    ed.client.send(game.entering(3, 6))
    di.client.send(game.vouching(ed, 3, 6))
    expect answer(ann, game.vouching(di, 3, 4)) == not_their_group(3)

    game.olga.send(Server.scores.pick_up_rest(id, ed.id))
    expect answer(ann, game.vouching(ed, 3, 6)) == not_their_group(3)
    expect answer(ann, game.vouching_for_pick_ups(ed, [1, 2, 4])) == "accepted"
    expect answer(ann, game.vouching(di, 3, 4)) == "accepted"

    for hole in [HoleNumber(1), 2, 4] { ed.client.send(game.entering_over_pick_up(hole, 6)) }

    di.client.send(game.entering(4, 5))
    expect game.scorecard().cards[3].squares[2].voucher == "ann"
    expect answer(ann, game.vouching(di, 4, 5)) == not_their_group(4)
    expect answer(ann, game.vouching(ed, 4, 6)) == not_their_group(4)
    expect answer(ann, Server.scores.take_back_vouch(id, di.id, 3)) == "accepted"
    expect answer(ann, game.vouching(di, 3, 4)) == not_their_group(3)

    ann.send(game.entering(1, 4))
    game.olga.send(Server.scores.pick_up_rest(id, game.cy.id))
    expect answer(di.client, game.vouching_for_pick_ups(game.cy, [1, 2, 3, 4])) == "accepted"
    expect answer(di.client, game.vouching(game.ann, 1, 4)) == not_their_group(1)
  })
}

test "a golfer's own pick-up is for their group to vouch for, and isn't going home" with scenarios {
  play(() => {
    outing = outing_in_play()
    (game, di, ed) = (outing.game, outing.di, outing.ed)
    di.client.send(game.entering(3, 4))
    game.olga.send(Server.scores.pick_up_rest(game.id, ed.id))
    for hole in 1..=4 { ed.client.send(game.picking_up(hole)) }

    expect answer(game.ann.client, game.vouching_for_pick_ups(ed, [1])) == not_their_group(1)
    expect answer(game.ann.client, game.vouching(di, 3, 4)) == not_their_group(3)
  })
}

test "a vouch from another group that races a golfer's return never approves their new score"
    with scenarios {
  play(() => {
    outing = outing_in_play()
    (game, ed) = (outing.game, outing.ed)
    game.olga.send(Server.scores.pick_up_rest(game.id, ed.id))
    simulate(only: [], () => {
      _ = tasks.map_index(3, i => match i {
        0 => game.ann.client.post_call(game.vouching_for_pick_ups(ed, [1]))
        1 => ed.client.post_call(game.entering_over_pick_up(1, 2))
        else => game.bo.client.post_call(game.vouching(ed, 1, 2))
      })
    })

    eds = copy game.scorecard().cards[4].squares[0]
    expect eds.strokes() == 2 and eds.voucher is none
  })
}

test "without groups, any of six golfers vouches for any other" with scenarios {
  play(() => {
    outing = planned_outing()
    game = outing.game
    field = [game.ann, game.bo, game.cy, outing.di, outing.ed, player(game.olga, game.id, "flo", 9)]
    game.olga.send(Server.groups.clear(game.id))
    game.olga.send(teeing_off(game.id))
    expect game.lineup().is_empty()
    for golfer in field {
      golfer.client.send(game.entering(1, 4))
      for other in field {
        expect (answer(other.client, game.vouching(golfer, 1, 4)) == "accepted")
          == (other.id != golfer.id)
      }
    }
  })
}

// ## Through the page

test "a score is entered, vouched for, and edited, which removes its approval"
    with scenarios, test_tabs {
  play(() => {
    game = teed_off()
    (bo, cy) = (game.open(game.bo), game.open(game.cy))
    cys_status = css(".hole-scores li:nth-child(3) small")
    cy.click("Next hole")
    expect cy.is_visible("Par 3 · The hardest") and cy.is_visible("We'll take off 2 strokes")
    expect cy.texts(css(".keys small"))[..6].join(",") == "Ace,Birdie,Par,Bogey,Double,"
    expect cy.texts(cys_status) == ["No score yet · Gets 2 strokes"]
    cy.click("Score 6")
    expect cy.texts(cys_status) == ["Net 4 · Not vouched"]
    expect cy.texts(css(".picker b")) == ["·", "6", "·", "·"]
    expect not cy.is_visible("Vouch for cy") and not cy.is_visible("Waiting for your word")

    bo.click("Go to hole 2")
    wait(2s)
    expect bo.texts(css(".gross")) == ["–", "–", "6"]
    bo.click("Vouch for cy")
    wait(2s)
    expect cy.texts(cys_status) == ["Net 4 · Vouched by bo"]

    cy.click("Score 3")
    cy.click("Change it")
    expect cy.texts(cys_status) == ["Net 1 · Not vouched"]
  })
}

test "a partner vouches for several holes at once, and takes one back" with scenarios, test_tabs {
  play(() => {
    game = teed_off()
    for hole in 1..=3 { game.ann.client.send(game.entering(hole, hole + 3)) }
    game.cy.client.send(game.vouching(game.ann, 2, 5))
    expect not game.olga.open_tab("/rounds/{game.id}").screen().contains("Vouch for")

    tab = game.open(game.bo)
    expect tab.texts(css(".marks li")) == ["Hole 1: 4", "Hole 3: 6"]
    tab.click("Vouch for 2 scores from ann")
    tab.click("Undo your vouch for ann")
    expect game.scorecard().cards[0].squares.map(it => it.voucher else "") == ["", "cy", "bo", ""]
  })
}

test "an organizer's pick-ups are offered to the other partners" with scenarios, test_tabs {
  play(() => {
    game = organized_by_ann()
    game.cy.client.send(game.entering(3, 4))
    game.ann.client.send(Server.scores.pick_up_rest(game.id, game.cy.id))
    expect game.ann.client.open_tab("/").texts(css(".badge")) == ["1 to vouch for"]

    (ann, bo) = (game.open(game.ann), game.open(game.bo))
    expect ann.texts(css(".marks li")) == ["Hole 3: 4"] and not ann.is_visible("Vouch for cy")
    expect bo.texts(css(".marks li")) == ["Hole 1: X", "Hole 2: X", "Hole 3: 4"]
    expect bo.is_visible("Vouch for cy")
  })
}

test "a golfer is offered their own group's scores, and others once someone has gone home"
    with scenarios, test_tabs {
  play(() => {
    outing = outing_in_play()
    (game, di, ed) = (outing.game, outing.di, outing.ed)
    for hole in 3..=4 { di.client.send(game.entering(hole, hole + 1)) }
    (home, ann) = (game.ann.client.open_tab("/"), game.open(game.ann))
    for button in ["Go to hole 3", "Show the other groups"] { ann.click(button) }
    expect ann.is_visible("Net 3 · Not vouched")
    expect home.count(css(".badge")) == 0 and not ann.screen().contains("Vouch for")
    expect answer(game.ann.client, game.vouching(di, 3, 4)) == not_their_group(3)
    expect ed.client.open_tab("/").texts(css(".badge")) == ["2 to vouch for"]
    game.open(ed).click("Vouch for 2 scores from di")
    expect game.scorecard().cards[3].squares.map(it => it.voucher else "") == ["", "", "ed", "ed"]

    di.client.send(game.entering(1, 6))
    ed.client.send(game.entering(1, 7))
    game.olga.send(Server.scores.pick_up_rest(game.id, ed.id))
    wait(2s)
    expect home.texts(css(".badge")) == ["4 to vouch for"]
    expect ann.texts(css(".marks li")) == ["Hole 1: 6", "Hole 2: X", "Hole 3: X", "Hole 4: X"]
    ann.click("Go to hole 1")
    expect not ann.is_visible("Vouch for ed")
    for button in ["Vouch for di", "Vouch for 3 scores from ed"] { ann.click(button) }
    expect not ann.is_visible("Waiting for your word")

    // Once Ed is back, Ann can undo her vouch for Di, but not give it again.
    for hole in 2..=4 { ed.client.send(game.entering_over_pick_up(hole, 6)) }

    wait(2s)
    ann.click("Undo your vouch for di")
    expect game.scorecard().cards[3].squares[0].voucher is none
    expect not ann.screen().contains("Vouch for")
  })
}

// ## When the scores have changed under a press

const beside_hole = "Vouch for ann"
const undo = "Undo your vouch for ann"

// Ann has entered 4 on holes 1 and 2, and Bo has then opened the round.
fn two_waiting() -> (Game, BrowserTab) {
  game = teed_off()
  for hole in 1..=2 { game.ann.client.send(game.entering(hole, 4)) }
  (game, game.open(game.bo))
}

// Presses a button, and lets ten seconds pass.
fn is_stopped(tab: BrowserTab, button: Str) -> Bool {
  tab.click(button)
  was_stopped = tab.has_text(css("body"), "That wasn't saved, because this has changed since")
  if was_stopped { tab.click("Dismiss") }
  wait(10s)
  was_stopped
}

// Ann's approved score on each hole, or else 0.
fn approved(game: Game) -> List<Int> {
  game.scorecard().cards[0].squares
    .map(it => if it.voucher is none { 0 } else { it.strokes() else 0 })
}

test "a score that changes under a partner's thumb isn't vouched for" with scenarios, test_tabs {
  play(() => {
    game = teed_off()
    game.ann.client.send(game.entering(1, 6))
    (tab, button) = (game.open(game.bo), each("Vouch for ann", "Vouch for 1 score from ann"))
    game.ann.client.send(game.entering(1, 3, over: 6))
    wait(2s)
    tab.click(button)
    expect tab.has_text(css("body"), "has changed since") and tab.is_visible("Net 3 · Not vouched")
    tab.click(button)
    expect tab.is_visible("Net 3 · Vouched by bo")
  })
}

test "your own vouch or Undo doesn't stop your next press" with scenarios, test_tabs {
  play(() => {
    (game, tab) = two_waiting()
    buttons: List<Text> = each(
      [beside_hole, "Vouch for 1 score from ann"],
      ["Vouch for 2 scores from ann", undo, beside_hole],
    )
    for button in buttons { expect not is_stopped(tab, button) }
    expect approved(game) == [4, 4, 0, 0]
  })
}

test "someone else's change stops your next press, whether you vouch before it or after"
    with scenarios, test_tabs {
  play(() => {
    (game, tab) = two_waiting()
    vouches_first = each(true, false)
    if vouches_first { expect not is_stopped(tab, beside_hole) }
    game.ann.client.send(game.entering(2, 3, over: 4))
    wait(2s)
    if not vouches_first { expect not is_stopped(tab, beside_hole) }
    expect is_stopped(tab, "Vouch for 1 score from ann") and approved(game) == [4, 0, 0, 0]
    expect not is_stopped(tab, "Vouch for 1 score from ann") and approved(game) == [4, 3, 0, 0]
  })
}

test "a press never approves a score that it didn't list, even one that you had vouched for"
    with scenarios, test_tabs {
  play(() => {
    (game, tab) = two_waiting()
    tab.click(beside_hole)
    tab.set_network(:late_request(3s))
    tab.click("Vouch for 1 score from ann")
    game.bo.client.send(Server.scores.take_back_vouch(game.id, game.ann.id, 1))
    wait(10s)
    expect approved(game) == [0, 4, 0, 0]
  })
}

// Bo has hole 1 open. He presses his buttons, or does the same on another phone, while Ann enters
// and changes her scores.
test "a press is stopped just when the golfer has changed what its button was showing" (seed: u32)
    with scenarios, test_tabs {
  set_time_limit(2m)
  play(() => {
    game = teed_off()
    (tab, ann, bo) = (game.open(game.bo), game.ann.client, game.bo.client)
    var rng = random.new(seed), marks = [0, 0, 0], vouched = [0, 0, 0]
    var row_has_changed = false, list_has_changed = false
    for _ in 0..16 {
      (at, waiting) = (rng.below(3), [0, 1, 2].count(it => marks[it] != vouched[it]))
      match rng.below(9) {
        0 | 1 => {
          strokes = marks[at] % 20 + 1
          ann.send(game.entering(at + 1, strokes, over: Strokes.of(marks[at])))
          if at == 0 and marks[0] != 0 { row_has_changed = true }
          list_has_changed = waiting > 0
          marks[at] = strokes
          vouched[at] = 0
        }
        2..=5 if vouched[0] != 0 => {
          expect not is_stopped(tab, undo)
          vouched[0] = 0
        }
        2..=5 if marks[0] != 0 => {
          expect is_stopped(tab, beside_hole) == row_has_changed
          if not row_has_changed { vouched[0] = marks[0] }
          row_has_changed = false
        }
        6 | 7 if waiting > 0 => {
          button = "Vouch for {waiting.with_noun("score", "scores")} from ann"
          expect is_stopped(tab, button) == list_has_changed
          if not list_has_changed { vouched = copy marks }
          list_has_changed = false
        }
        8 if vouched[at] != 0 => {
          bo.send(Server.scores.take_back_vouch(game.id, game.ann.id, at + 1))
          vouched[at] = 0
        }
        8 if marks[at] != 0 => {
          bo.send(game.vouching(game.ann, at + 1, marks[at]))
          vouched[at] = marks[at]
        }
        else => continue
      }

      wait(2s)
      if vouched == marks { list_has_changed = false }  // The list has gone.
      expect approved(game)[..3] == vouched
    }
  })
}
