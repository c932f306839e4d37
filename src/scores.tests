import random
import tasks
import test_tabs { css }
import server/scenarios { anonymous, wait }
import ./account { joined, signed_in }
import ./fixtures {
  Game, accepting, anns_lead, answer, golfer_has_scores, heath, marking, no_such_hole, not_in_round,
  not_in_setup, not_their_group, only_golfer, outing_in_play, planned_outing, player,
  round_has_scores, teed_off, teeing_off,
}
import ./golfers
import ./groups
import ./main { play }
import ./rounds

test "only another golfer in the round can vouch, and only they can take it back" with scenarios {
  play(() => {
    game = teed_off()
    game.ann.client.send(game.entering(1, 4))
    vouch = game.vouching(game.ann, 1, 4)
    expect answer(game.ann.client, vouch) == "You can't vouch for your own score. Ask a partner."
    expect answer(game.olga, vouch) == only_golfer
    expect answer(joined("mal"), vouch) == not_in_round
    expect answer(signed_in("admin"), vouch) == not_in_round
    expect anonymous().send(vouch) fails e and e.kind is :signed_out

    game.bo.client.send(vouch)
    game.cy.client.send(vouch)
    take_back = Server.scores.take_back_vouch(game.id, game.ann.id, 1)
    expect answer(game.cy.client, take_back) == "That score doesn't have your approval."
    expect answer(game.bo.client, take_back) == "accepted"
  })
}

test "nobody vouches for, or overwrites, a score that they haven't seen" with scenarios {
  play(() => {
    game = teed_off()
    game.ann.client.send(game.entering(1, 5))
    game.ann.client.send(game.entering(1, 3, over: 5))
    expect answer(game.bo.client, game.vouching(game.ann, 1, 5))
      == "The score on hole 1 has just changed. Check it before you vouch."
    expect answer(game.bo.client, game.vouching(game.ann, 2, 5))
      == "The score on hole 2 has just changed. Check it before you vouch."
    expect answer(game.ann.client, game.entering(1, 4, over: 5))
      == "Your score on hole 1 has just changed. Check it, and try again."
  })
}

test "a score needs a golfer and a hole that are in the round" with scenarios {
  play(() => {
    game = teed_off()
    expect answer(game.ann.client, game.entering(5, 4)) == no_such_hole(5)
    expect answer(game.olga, game.entering(1, 4)) == only_golfer
    expect answer(joined("mal"), game.entering(1, 4)) == not_in_round
  })
}

// Ann organizes this round as well as playing in it, and everyone is off 0.
fn organized_by_ann() -> Game {
  earlier = teed_off()
  ann = earlier.ann.client
  id = ann.send(Server.rounds.create(heath()))
  for golfer in [earlier.ann, earlier.bo, earlier.cy] {
    ann.send(Server.golfers.add(id, golfer.id, 0))
  }

  for golfer in [earlier.bo, earlier.cy] { golfer.client.send(accepting(golfer.client, id)) }
  ann.send(teeing_off(id))
  Game { ..earlier, id, olga: ann }
}

test "an organizer who plays can't both pick up for a rival and vouch for that" with scenarios {
  play(() => {
    game = organized_by_ann()
    (ann, bo) = (game.ann.client, game.bo.client)
    ann.send(game.entering(1, 8))
    bo.send(game.entering(1, 9))
    ann.send(game.vouching(game.bo, 1, 9))
    bo.send(game.vouching(game.ann, 1, 8))

    ann.send(Server.scores.pick_up_rest(game.id, game.cy.id))
    vouch = game.vouching_for_pick_ups(game.cy, [1])
    refusal = answer(ann, vouch)
    expect game.skins() == "0 0 0, 0 carried, 3 to play"
    expect refusal == "You marked hole 1 as picked up, so another partner has to vouch for it."
    bo.send(vouch)
    expect game.skins() == "1 0 0, 0 carried, 2 to play"
  })
}

test "in a round of two, an organizer only vouches for the pick-ups that their rival enters"
    with scenarios {
  play(() => {
    game = organized_by_ann()
    (id, ann) = (game.id, game.ann.client)
    ann.send(Server.rounds.back_to_setup(id))
    ann.send(Server.golfers.remove(id, game.cy.id))
    ann.send(teeing_off(id))
    expect answer(ann, Server.scores.pick_up_rest(id, game.bo.id))
      == "Nobody else could vouch for that. Finish the round instead."

    game.bo.client.send(game.picking_up(1))
    expect answer(ann, game.vouching_for_pick_ups(game.bo, [1])) == "accepted"
  })
}

test "going back to setup keeps the pick-ups that an organizer marked on their own card"
    with scenarios {
  play(() => {
    game = organized_by_ann()
    for golfer in [game.ann, game.cy] {
      game.ann.client.send(Server.scores.pick_up_rest(game.id, golfer.id))
    }

    game.ann.client.send(Server.rounds.back_to_setup(game.id))
    expect game.cards() == ["X X X", "- - -", "- - -"]
  })
}

// ## In groups

test "another group only vouches for the organizer's pick-ups, or for someone who is left alone"
    with scenarios {
  play(() => {
    outing = outing_in_play()
    (game, di, ed) = (outing.game, outing.di, outing.ed)
    (id, ann) = (game.id, game.ann.client)
    di.client.send(game.entering(3, 4))
    ed.client.send(game.entering(3, 6))
    di.client.send(game.vouching(ed, 3, 6))
    expect answer(ann, game.vouching(di, 3, 4)) == not_their_group(3)

    game.olga.send(Server.scores.pick_up_rest(id, ed.id))
    expect answer(ann, game.vouching(ed, 3, 6)) == not_their_group(3)
    expect answer(ann, game.vouching_for_pick_ups(ed, [1, 2, 4])) == "accepted"
    expect answer(ann, game.vouching(di, 3, 4)) == "accepted"

    for hole in [HoleNumber(1), 2, 4] { ed.client.send(game.entering_over_pick_up(hole, 6)) }

    di.client.send(game.entering(4, 5))
    expect game.scorecard().cards[3].squares[2].voucher == "ann"
    expect answer(ann, game.vouching(di, 4, 5)) == not_their_group(4)
    expect answer(ann, game.vouching(ed, 4, 6)) == not_their_group(4)
    expect answer(ann, Server.scores.take_back_vouch(id, di.id, 3)) == "accepted"
    expect answer(ann, game.vouching(di, 3, 4)) == not_their_group(3)

    ann.send(game.entering(1, 4))
    game.olga.send(Server.scores.pick_up_rest(id, game.cy.id))
    expect answer(di.client, game.vouching_for_pick_ups(game.cy, [1, 2, 3, 4])) == "accepted"
    expect answer(di.client, game.vouching(game.ann, 1, 4)) == not_their_group(1)
  })
}

test "a golfer's own pick-up is for their group to vouch for, and isn't going home" with scenarios {
  play(() => {
    outing = outing_in_play()
    (game, di, ed) = (outing.game, outing.di, outing.ed)
    di.client.send(game.entering(3, 4))
    game.olga.send(Server.scores.pick_up_rest(game.id, ed.id))
    for hole in 1..=4 { ed.client.send(game.picking_up(hole)) }

    expect answer(game.ann.client, game.vouching_for_pick_ups(ed, [1])) == not_their_group(1)
    expect answer(game.ann.client, game.vouching(di, 3, 4)) == not_their_group(3)
  })
}

test "a vouch from another group that races a golfer's return never approves their new score"
    with scenarios {
  play(() => {
    outing = outing_in_play()
    (game, ed) = (outing.game, outing.ed)
    game.olga.send(Server.scores.pick_up_rest(game.id, ed.id))
    simulate(only: [], () => {
      _ = tasks.map_index(3, i => match i {
        0 => game.ann.client.post_call(game.vouching_for_pick_ups(ed, [1]))
        1 => ed.client.post_call(game.entering_over_pick_up(1, 2))
        else => game.bo.client.post_call(game.vouching(ed, 1, 2))
      })
    })

    eds = copy game.scorecard().cards[4].squares[0]
    expect eds.strokes() == 2 and eds.voucher is none
  })
}

test "without groups, any of six golfers vouches for any other" with scenarios {
  play(() => {
    outing = planned_outing()
    game = outing.game
    field = [game.ann, game.bo, game.cy, outing.di, outing.ed, player(game.olga, game.id, "flo", 9)]
    game.olga.send(Server.groups.clear(game.id))
    game.olga.send(teeing_off(game.id))
    expect game.lineup().is_empty()
    for golfer in field {
      golfer.client.send(game.entering(1, 4))
      for other in field {
        expect (answer(other.client, game.vouching(golfer, 1, 4)) == "accepted")
          == (other.id != golfer.id)
      }
    }
  })
}

// ## Through the page

test "an organizer's pick-ups are offered to the other partners" with scenarios, test_tabs {
  play(() => {
    game = organized_by_ann()
    game.cy.client.send(game.entering(3, 4))
    game.ann.client.send(Server.scores.pick_up_rest(game.id, game.cy.id))
    expect game.ann.client.open_tab("/").texts(css(".badge")) == ["1 to vouch for"]

    (ann, bo) = (game.open(game.ann), game.open(game.bo))
    expect ann.texts(css(".marks li")) == ["Hole 3: 4"] and not ann.is_visible("Vouch for cy")
    expect bo.texts(css(".marks li")) == ["Hole 1: X", "Hole 2: X", "Hole 3: 4"]
    expect bo.is_visible("Vouch for cy")
  })
}

test "a golfer goes round from their group's starting hole" with scenarios, test_tabs {
  play(() => {
    outing = outing_in_play()
    (tab, hole) = (outing.game.open(outing.di), css(".tee-sign h2"))
    expect tab.texts(hole) == ["Hole 3"] and tab.is_disabled("Previous hole")
    for button in ["Score 4", "Next hole", "Score 5"] { tab.click(button) }
    wait(2s)
    tab.reload()
    expect tab.texts(hole) == ["Hole 1"]
    tab.click("Previous hole")
    expect tab.texts(hole) == ["Hole 4"]
    for _ in 0..2 { tab.click("Next hole") }
    expect tab.texts(hole) == ["Hole 2"] and tab.is_disabled("Next hole")
    expect outing.game.open(outing.game.ann).texts(hole) == ["Hole 1"]
  })
}

test "a hole shows your own group, with the others a tap away" with scenarios, test_tabs {
  play(() => {
    outing = outing_in_play()
    game = outing.game
    for (golfer, strokes) in [(game.ann, 3), (game.cy, 5), (outing.di, 6)] {
      golfer.client.send(game.entering(1, strokes))
    }

    (tab, listed) = (game.open(outing.ed), css(".group-name, .gross"))
    tab.click("Go to hole 1")
    expect tab.texts(listed) == ["Group 2", "6", "–"]
    tab.click("Show the other groups")
    expect tab.texts(listed) == ["Group 2", "6", "–", "Group 1", "3", "–", "5"]
    tab.click("Hide the other groups")
    expect tab.texts(listed) == ["Group 2", "6", "–"]
    expect game.olga.open_tab("/rounds/{game.id}").texts(listed)
      == ["Group 1", "3", "–", "5", "Group 2", "6", "–"]
  })
}

test "a golfer is offered their own group's scores, and others once someone has gone home"
    with scenarios, test_tabs {
  play(() => {
    outing = outing_in_play()
    (game, di, ed) = (outing.game, outing.di, outing.ed)
    for hole in 3..=4 { di.client.send(game.entering(hole, hole + 1)) }
    (home, ann) = (game.ann.client.open_tab("/"), game.open(game.ann))
    for button in ["Go to hole 3", "Show the other groups"] { ann.click(button) }
    expect ann.is_visible("Net 3 · Not vouched")
    expect home.count(css(".badge")) == 0 and not ann.screen().contains("Vouch for")
    expect answer(game.ann.client, game.vouching(di, 3, 4)) == not_their_group(3)
    expect ed.client.open_tab("/").texts(css(".badge")) == ["2 to vouch for"]
    game.open(ed).click("Vouch for 2 scores from di")
    expect game.scorecard().cards[3].squares.map(it => it.voucher else "") == ["", "", "ed", "ed"]

    di.client.send(game.entering(1, 6))
    ed.client.send(game.entering(1, 7))
    game.olga.send(Server.scores.pick_up_rest(game.id, ed.id))
    wait(2s)
    expect home.texts(css(".badge")) == ["4 to vouch for"]
    expect ann.texts(css(".marks li")) == ["Hole 1: 6", "Hole 2: X", "Hole 3: X", "Hole 4: X"]
    ann.click("Go to hole 1")
    expect not ann.is_visible("Vouch for ed")
    for button in ["Vouch for di", "Vouch for 3 scores from ed"] { ann.click(button) }
    expect not ann.is_visible("Waiting for your word")

    // Once Ed is back, Ann can undo her vouch for Di, but not give it again.
    for hole in 2..=4 { ed.client.send(game.entering_over_pick_up(hole, 6)) }

    wait(2s)
    ann.click("Undo your vouch for di")
    expect game.scorecard().cards[3].squares[0].voucher is none
    expect not ann.screen().contains("Vouch for")
  })
}

test "a pick-up that a golfer enters over the organizer's is their own, and outlasts setup"
    with scenarios, test_tabs {
  play(() => {
    game = teed_off()
    game.olga.send(Server.scores.pick_up_rest(game.id, game.cy.id))
    game.open(game.bo).click("Vouch for 4 scores from cy")
    game.open(game.cy).click("I picked up")

    // This one left Cy's phone before the organizer's marks reached it.
    game.cy.client.send(game.picking_up(3))
    expect game.scorecard().cards[2].squares.all(it => it.voucher == "bo")
    game.olga.send(Server.rounds.back_to_setup(game.id))
    expect game.cards()[2] == "X - X -"
  })
}

test "a score is entered, vouched for, and edited, which removes its approval"
    with scenarios, test_tabs {
  play(() => {
    game = teed_off()
    (bo, cy) = (game.open(game.bo), game.open(game.cy))
    cys_status = css(".hole-scores li:nth-child(3) small")
    cy.click("Next hole")
    expect cy.is_visible("Par 3 · The hardest") and cy.is_visible("We'll take off 2 strokes")
    expect cy.texts(css(".keys small"))[..6].join(",") == "Ace,Birdie,Par,Bogey,Double,"
    expect cy.texts(cys_status) == ["No score yet · Gets 2 strokes"]
    cy.click("Score 6")
    expect cy.texts(cys_status) == ["Net 4 · Not vouched"]
    expect cy.texts(css(".picker b")) == ["·", "6", "·", "·"]
    expect not cy.is_visible("Vouch for cy") and not cy.is_visible("Waiting for your word")

    bo.click("Go to hole 2")
    wait(2s)
    expect bo.texts(css(".gross")) == ["–", "–", "6"]
    bo.click("Vouch for cy")
    wait(2s)
    expect cy.texts(cys_status) == ["Net 4 · Vouched by bo"]

    cy.click("Score 3")
    cy.click("Change it")
    expect cy.texts(cys_status) == ["Net 1 · Not vouched"]
  })
}

test "a golfer starts at their first blank hole, and can pick up, go over ten or erase"
    with scenarios, test_tabs {
  play(() => {
    game = teed_off()
    game.ann.client.send(game.entering(1, 4))
    (tab, own_scores) = (game.open(game.ann), css(".picker b"))
    tab.click("I picked up")
    tab.click("Next hole")
    tab.click("Over 10")
    tab.click("Score 20")
    expect tab.texts(own_scores) == ["4", "X", "20", "·"]
    tab.click("Erase")
    expect tab.texts(own_scores) == ["4", "X", "·", "·"]
  })
}

test "a partner vouches for several holes at once, and takes one back" with scenarios, test_tabs {
  play(() => {
    game = teed_off()
    for hole in 1..=3 { game.ann.client.send(game.entering(hole, hole + 3)) }
    game.cy.client.send(game.vouching(game.ann, 2, 5))
    expect not game.olga.open_tab("/rounds/{game.id}").screen().contains("Vouch for")

    tab = game.open(game.bo)
    expect tab.texts(css(".marks li")) == ["Hole 1: 4", "Hole 3: 6"]
    tab.click("Vouch for 2 scores from ann")
    tab.click("Undo your vouch for ann")
    expect game.scorecard().cards[0].squares.map(it => it.voucher else "") == ["", "cy", "bo", ""]
  })
}

test "a score that changes under a partner's thumb isn't vouched for" with scenarios, test_tabs {
  play(() => {
    game = teed_off()
    game.ann.client.send(game.entering(1, 6))
    (tab, button) = (game.open(game.bo), each("Vouch for ann", "Vouch for 1 score from ann"))
    game.ann.client.send(game.entering(1, 3, over: 6))
    wait(2s)
    tab.click(button)
    expect tab.has_text(css("body"), "has changed since") and tab.is_visible("Net 3 · Not vouched")
    tab.click(button)
    expect tab.is_visible("Net 3 · Vouched by bo")
  })
}

test "on a poor signal, each tap lands on its own hole and the last one stands"
    with scenarios, test_tabs {
  play(() => {
    game = teed_off()
    tab = game.open(game.ann)
    tab.set_network(each(:lost_request(1), :lost_reply(1), :late_request(3s), :repeat(5s)))
    for button in ["Score 5", "Score 4", "Next hole", "Score 3"] { tab.click(button) }
    wait(45s)
    expect game.scorecard().cards[0].squares.map(it => it.strokes() else 0) == [4, 3, 0, 0]
  })
}

test "with no signal at all, a golfer is told that their score wasn't saved"
    with scenarios, test_tabs {
  play(() => {
    game = teed_off()
    tab = game.open(game.ann)
    tab.set_network(:offline)
    tab.click("Score 5")
    expect tab.is_visible("Saving…") and tab.attribute("Score 5", "aria-pressed") == "true"
    wait(1m)
    expect tab.attribute("Score 5", "aria-pressed") == "false"
    expect tab.has_text(css("body"), "The server can't be reached")
  })
}

test "a correction is saved even if the tap before it never got through" with scenarios, test_tabs {
  play(() => {
    game = teed_off()
    tab = game.open(game.ann)
    tab.set_network(:offline)
    tab.click("Score 5")
    wait(25s)
    tab.click("Score 4")
    wait(10s)  // The page gives up on the 5.
    tab.set_network(:ok)
    wait(30s)
    expect game.scorecard().cards[0].squares[0].strokes() == 4
  })
}

// The page tries a tap for 30 seconds, so any of the earlier ones may or may not have been saved.
test "whatever became of a golfer's earlier taps, the last one stands if the signal returns" (
  seed: u32,
) with scenarios, test_tabs {
  set_time_limit(2m)
  play(() => {
    game = teed_off()
    tab = game.open(game.ann)
    var rng = random.new(seed), last = 0
    for _ in 0..2 + rng.below(4) {
      tab.set_network(if rng.below(4) == 0 { :ok } else { :offline })
      wait(7s * rng.below(5))
      last = 3 + rng.below(3)
      tab.click("Score {last}")
    }

    wait(5s * rng.below(4))
    tab.set_network(:ok)
    wait(45s)
    expect game.scorecard().cards[0].squares[0].strokes() == last
  })
}

test "a score that changes while the question is open isn't replaced" with scenarios, test_tabs {
  play(() => {
    game = teed_off()
    game.play_hole(1, 3, 5, 5)
    tab = game.open(game.ann)
    for button in ["Go to hole 1", "Score 6"] { tab.click(button) }
    game.ann.client.send(game.entering(1, 2, over: 3))
    wait(2s)
    tab.click("Change it")
    expect tab.has_text(css("body"), "Your score on hole 1 has just changed.")
    expect game.scorecard().cards[0].squares[0].strokes() == 2
  })
}

// ## In setup

test "in setup a golfer erases their own scores, each with a line, and can then drop out"
    with scenarios, test_tabs {
  play(() => {
    game = anns_lead()
    (id, olga, cy) = (game.id, game.olga, game.cy.client)
    olga.send(Server.rounds.back_to_setup(id))
    expect answer(cy, Server.golfers.drop_out(id)) == golfer_has_scores
    expect answer(cy, game.entering(1, 4, over: 8)) == not_in_setup
    expect answer(cy, game.entering(1, 8, over: 8)) == not_in_setup
    expect answer(cy, game.entering(3, 4)) == not_in_setup
    expect answer(game.ann.client, game.vouching(game.cy, 1, 8)) == not_in_setup
    expect answer(olga, game.erasing(1, 8)) == only_golfer

    (tab, desk, listed) = (game.open(game.cy), game.open(game.organizer()), css(".own-scores li"))
    expect tab.texts(listed) == ["Hole 1: 8 Erase", "Hole 2: 8 Erase"]
    expect game.open(game.bo).texts(listed) == ["Hole 1: 7 Erase", "Hole 2: 7 Erase"]
    expect not desk.screen().contains("Erase")
    for hole in 1..=2 { tab.click("Erase your score on hole {hole}") }
    expect not tab.is_visible("Your scores")
    for button in ["Drop out", "Yes, drop out"] { tab.click(button) }
    expect game.cards() == ["3 3 - -", "7 7 - -"]

    olga.send(teeing_off(id))
    game.bo.client.send(game.entering(2, 2, over: 7))
    wait(2s)
    expect desk.texts(css(".deed")) == [
      "bo changed their score on hole 2 from 7 to 2",
      "cy erased their score on hole 2, which was 8",
      "cy erased their score on hole 1, which was 8",
      "olga took the round back to setup",
    ]
  })
}

test "an organizer who is the only golfer left erases their score, and can then delete the round"
    with scenarios, test_tabs {
  play(() => {
    olga = joined("olga")
    id = olga.send(Server.rounds.create(heath("2 4 1 3")))
    olga.send(Server.golfers.add(id, olga.send(Server.rounds.overview(id)).my_id, 0))
    bo = player(olga, id, "bo", 2)
    olga.send(teeing_off(id))
    olga.send(marking(id, 1, :holed(5)))
    olga.send(Server.rounds.back_to_setup(id))
    bo.client.send(Server.golfers.drop_out(id))
    expect answer(olga, Server.rounds.delete(id)) == round_has_scores

    tab = olga.open_tab("/rounds/{id}")
    tab.click("Erase your score on hole 1")
    expect not tab.is_visible("History")
    expect answer(olga, Server.rounds.delete(id)) == "accepted"
  })
}
