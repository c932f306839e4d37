import random
import tasks
import test_tabs { css }
import server/scenarios { anonymous, wait }
import ./account { joined, signed_in }
import ./fixtures {
  anns_lead, answer, golfer_has_scores, heath, marking, no_such_hole, not_in_round, not_in_setup,
  only_golfer, organized_by_ann, outing_in_play, player, round_has_scores, teed_off, teeing_off,
}
import ./golfers
import ./main { play }
import ./rounds

test "nobody overwrites a score that they haven't seen" with scenarios {
  play(() => {
    game = teed_off()
    game.ann.client.send(game.entering(1, 5))
    game.ann.client.send(game.entering(1, 3, over: 5))
    expect answer(game.ann.client, game.entering(1, 4, over: 5))
      == "Your score on hole 1 has just changed. Check it, and try again."
  })
}

test "a score needs a golfer and a hole that are in the round" with scenarios {
  play(() => {
    game = teed_off()
    expect answer(game.ann.client, game.entering(5, 4)) == no_such_hole(5)
    expect answer(game.olga, game.entering(1, 4)) == only_golfer
    expect answer(joined("mal"), game.entering(1, 4)) == not_in_round
  })
}

test "going back to setup keeps the pick-ups that an organizer marked on their own card"
    with scenarios {
  play(() => {
    game = organized_by_ann()
    for golfer in [game.ann, game.cy] {
      game.ann.client.send(Server.scores.pick_up_rest(game.id, golfer.id))
    }

    game.ann.client.send(Server.rounds.back_to_setup(game.id))
    expect game.cards() == ["X X X", "- - -", "- - -"]
  })
}

// ## Through the page

test "a golfer goes round from their group's starting hole" with scenarios, test_tabs {
  play(() => {
    outing = outing_in_play()
    (tab, hole) = (outing.game.open(outing.di), css(".tee-sign h2"))
    expect tab.texts(hole) == ["Hole 3"] and tab.is_disabled("Previous hole")
    for button in ["Score 4", "Next hole", "Score 5"] { tab.click(button) }
    wait(2s)
    tab.reload()
    expect tab.texts(hole) == ["Hole 1"]
    tab.click("Previous hole")
    expect tab.texts(hole) == ["Hole 4"]
    for _ in 0..2 { tab.click("Next hole") }
    expect tab.texts(hole) == ["Hole 2"] and tab.is_disabled("Next hole")
    expect outing.game.open(outing.game.ann).texts(hole) == ["Hole 1"]
  })
}

test "a hole shows your own group, with the others a tap away" with scenarios, test_tabs {
  play(() => {
    outing = outing_in_play()
    game = outing.game
    for (golfer, strokes) in [(game.ann, 3), (game.cy, 5), (outing.di, 6)] {
      golfer.client.send(game.entering(1, strokes))
    }

    (tab, listed) = (game.open(outing.ed), css(".group-name, .gross"))
    tab.click("Go to hole 1")
    expect tab.texts(listed) == ["Group 2", "6", "–"]
    tab.click("Show the other groups")
    expect tab.texts(listed) == ["Group 2", "6", "–", "Group 1", "3", "–", "5"]
    tab.click("Hide the other groups")
    expect tab.texts(listed) == ["Group 2", "6", "–"]
    expect game.olga.open_tab("/rounds/{game.id}").texts(listed)
      == ["Group 1", "3", "–", "5", "Group 2", "6", "–"]
  })
}

test "a pick-up that a golfer enters over the organizer's is their own, and outlasts setup"
    with scenarios, test_tabs {
  play(() => {
    game = teed_off()
    game.olga.send(Server.scores.pick_up_rest(game.id, game.cy.id))
    game.open(game.bo).click("Vouch for 4 scores from cy")
    game.open(game.cy).click("I picked up")

    // This one left Cy's phone before the organizer's marks reached it.
    game.cy.client.send(game.picking_up(3))
    expect game.scorecard().cards[2].squares.all(it => it.voucher == "bo")
    game.olga.send(Server.rounds.back_to_setup(game.id))
    expect game.cards()[2] == "X - X -"
  })
}

test "a golfer starts at their first blank hole, and can pick up, go over ten or erase"
    with scenarios, test_tabs {
  play(() => {
    game = teed_off()
    game.ann.client.send(game.entering(1, 4))
    (tab, own_scores) = (game.open(game.ann), css(".picker b"))
    tab.click("I picked up")
    tab.click("Next hole")
    tab.click("Over 10")
    tab.click("Score 20")
    expect tab.texts(own_scores) == ["4", "X", "20", "·"]
    tab.click("Erase")
    expect tab.texts(own_scores) == ["4", "X", "·", "·"]
  })
}

test "on a poor signal, each tap lands on its own hole and the last one stands"
    with scenarios, test_tabs {
  play(() => {
    game = teed_off()
    tab = game.open(game.ann)
    tab.set_network(each(:lost_request(1), :lost_reply(1), :late_request(3s), :repeat(5s)))
    for button in ["Score 5", "Score 4", "Next hole", "Score 3"] { tab.click(button) }
    wait(45s)
    expect game.scorecard().cards[0].squares.map(it => it.strokes() else 0) == [4, 3, 0, 0]
  })
}

test "with no signal at all, a golfer is told that their score wasn't saved"
    with scenarios, test_tabs {
  play(() => {
    game = teed_off()
    tab = game.open(game.ann)
    tab.set_network(:offline)
    tab.click("Score 5")
    expect tab.is_visible("Saving…") and tab.attribute("Score 5", "aria-pressed") == "true"
    wait(1m)
    expect tab.attribute("Score 5", "aria-pressed") == "false"
    expect tab.has_text(css("body"), "The server can't be reached")
  })
}

test "a correction is saved even if the tap before it never got through" with scenarios, test_tabs {
  play(() => {
    game = teed_off()
    tab = game.open(game.ann)
    tab.set_network(:offline)
    tab.click("Score 5")
    wait(25s)
    tab.click("Score 4")
    wait(10s)  // The page gives up on the 5.
    tab.set_network(:ok)
    wait(30s)
    expect game.scorecard().cards[0].squares[0].strokes() == 4
  })
}

// The page tries a tap for 30 seconds, so any of the earlier ones may or may not have been saved.
test "whatever became of a golfer's earlier taps, the last one stands if the signal returns" (
  seed: u32,
) with scenarios, test_tabs {
  set_time_limit(2m)
  play(() => {
    game = teed_off()
    tab = game.open(game.ann)
    var rng = random.new(seed), last = 0
    for _ in 0..2 + rng.below(4) {
      tab.set_network(if rng.below(4) == 0 { :ok } else { :offline })
      wait(7s * rng.below(5))
      last = 3 + rng.below(3)
      tab.click("Score {last}")
    }

    wait(5s * rng.below(4))
    tab.set_network(:ok)
    wait(45s)
    expect game.scorecard().cards[0].squares[0].strokes() == last
  })
}

test "a score that changes while the question is open isn't replaced" with scenarios, test_tabs {
  play(() => {
    game = teed_off()
    game.play_hole(1, 3, 5, 5)
    tab = game.open(game.ann)
    for button in ["Go to hole 1", "Score 6"] { tab.click(button) }
    game.ann.client.send(game.entering(1, 2, over: 3))
    wait(2s)
    tab.click("Change it")
    expect tab.has_text(css("body"), "Your score on hole 1 has just changed.")
    expect game.scorecard().cards[0].squares[0].strokes() == 2
  })
}

// ## In setup

test "in setup a golfer erases their own scores, each with a line, and can then drop out"
    with scenarios, test_tabs {
  play(() => {
    game = anns_lead()
    (id, olga, cy) = (game.id, game.olga, game.cy.client)
    olga.send(Server.rounds.back_to_setup(id))
    expect answer(cy, Server.golfers.drop_out(id)) == golfer_has_scores
    expect answer(cy, game.entering(1, 4, over: 8)) == not_in_setup
    expect answer(cy, game.entering(1, 8, over: 8)) == not_in_setup
    expect answer(cy, game.entering(3, 4)) == not_in_setup
    expect answer(game.ann.client, game.vouching(game.cy, 1, 8)) == not_in_setup
    expect answer(olga, game.erasing(1, 8)) == only_golfer

    (tab, desk, listed) = (game.open(game.cy), game.open(game.organizer()), css(".own-scores li"))
    expect tab.texts(listed) == ["Hole 1: 8 Erase", "Hole 2: 8 Erase"]
    expect game.open(game.bo).texts(listed) == ["Hole 1: 7 Erase", "Hole 2: 7 Erase"]
    expect not desk.screen().contains("Erase")
    for hole in 1..=2 { tab.click("Erase your score on hole {hole}") }
    expect not tab.is_visible("Your scores")
    for button in ["Drop out", "Yes, drop out"] { tab.click(button) }
    expect game.cards() == ["3 3 - -", "7 7 - -"]

    olga.send(teeing_off(id))
    game.bo.client.send(game.entering(2, 2, over: 7))
    wait(2s)
    expect desk.texts(css(".deed")) == [
      "bo changed their score on hole 2 from 7 to 2",
      "cy erased their score on hole 2, which was 8",
      "cy erased their score on hole 1, which was 8",
      "olga took the round back to setup",
    ]
  })
}

test "in setup a pick-up is listed as an X, and its erasure says what it was"
    with scenarios, test_tabs {
  play(() => {
    game = teed_off()
    game.play_among(1, [(game.ann, 3), (game.bo, 7)])
    game.cy.client.send(game.picking_up(1))
    game.ann.client.send(game.vouching_for_pick_ups(game.cy, [1]))
    game.olga.send(Server.rounds.back_to_setup(game.id))

    tab = game.open(game.cy)
    expect tab.is_visible("Your scores") and tab.texts(css(".own-scores li div")) == ["Hole 1: X"]
    tab.click("Erase your score on hole 1")
    expect tab.texts(css(".deed"))[0] == "cy erased their score on hole 1, which was a pick-up"
  })
}

test "an organizer who is the only golfer left erases their score, and can then delete the round"
    with scenarios, test_tabs {
  play(() => {
    olga = joined("olga")
    id = olga.send(Server.rounds.create(heath("2 4 1 3")))
    olga.send(Server.golfers.add(id, olga.send(Server.rounds.overview(id)).my_id, 0))
    bo = player(olga, id, "bo", 2)
    olga.send(teeing_off(id))
    olga.send(marking(id, 1, :holed(5)))
    olga.send(Server.rounds.back_to_setup(id))
    bo.client.send(Server.golfers.drop_out(id))
    expect answer(olga, Server.rounds.delete(id)) == round_has_scores

    tab = olga.open_tab("/rounds/{id}")
    tab.click("Erase your score on hole 1")
    expect not tab.is_visible("History")
    expect answer(olga, Server.rounds.delete(id)) == "accepted"
  })
}
