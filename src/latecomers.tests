// Joining a round after it has teed off.
import calls { Edit, ExportCall, Seen }
import tasks
import test_tabs { css }
import server/scenarios { kill, start, wait }
import ../share/lineup { GroupNumber }
import ./account { joined }
import ./fixtures {
  Game, Outing, Player, already_in_round, anns_lead, answer, has_not_asked, heath, listed,
  no_such_group, not_in_play, not_in_round, not_in_setup, not_their_group, only_organizer,
  outing_in_play, planned, player, round_is_finished, skins_have_changed, teed_off, teeing_off,
}
import ./golfers
import ./history
import ./invitations
import ./main { play }
import ./rounds
import ./scorecards

// The strokes that someone gets on each hole.
fn strokes_of(game: Game, golfer: Player) -> List<Int> {
  card = golfer.client.send(Server.scorecards.get(game.id)).my_card() else return []
  card.squares.map(it => it.deduction)
}

test "the organizer can decline a request in play, and its sender can ask again" with scenarios {
  play(() => {
    game = teed_off()
    flo = game.asker("flo")
    decline = Server.invitations.decline(game.id, flo.id)
    expect answer(game.ann.client, decline) == only_organizer
    game.olga.send(decline)
    expect game.roster().requests.is_empty()
    expect answer(flo.client, Server.scorecards.get(game.id)) == not_in_round
    flo.client.send(Server.invitations.ask(game.id, 7))
    expect listed(game.roster().requests) == ["flo 7"]
  })
}

test "a request waits while its round is finished, and nobody else can ask"
    with scenarios, test_tabs {
  play(() => {
    game = teed_off()
    (flo, gus) = (game.asker("flo"), joined("gus"))
    home = game.olga.open_tab("/")
    expect home.texts(css(".badge")) == ["1 asking to play"]
    game.olga.send(game.finishing())
    for person in [flo.client, gus] {
      expect person.open_tab("/join/{game.id}").texts(css(".alert")) == ["This round has finished."]
      expect answer(person, Server.invitations.ask(game.id, 9)) == "This round has finished."
    }

    for call in [
      game.letting_in(flo, 3),
      game.letting_in(game.organizer(), 3),
      Server.invitations.decline(game.id, flo.id),
    ] {
      expect answer(game.olga, call) == round_is_finished
    }

    wait(2s)
    expect home.count(css(".badge")) == 0

    game.olga.send(Server.rounds.reopen(game.id))
    expect listed(game.roster().requests) == ["flo 6"]
    expect answer(game.olga, game.letting_in(flo, 3)) == "accepted"
  })
}

test "a latecomer asks, is let in with a blank card, and plays like anyone else"
    with scenarios, test_tabs {
  play(() => {
    game = teed_off()
    (id, olga, ann) = (game.id, game.olga, game.ann.client)
    client = joined("flo")
    phone = client.open_tab("/join/{id}")
    phone.type("Your handicap", "6")
    phone.click("Ask to play")
    expect phone.is_visible("You've asked to play. Now olga has to let you in.")
    expect answer(client, Server.scorecards.get(id)) == not_in_round
    expect olga.open_tab("/").texts(css(".badge")) == ["1 asking to play"]
    expect ann.open_tab("/").count(css(".badge")) == 0
    expect ann.send(Server.golfers.roster(id)).requests.is_empty()

    flo = Player { client, id: game.roster().requests[0].id }
    expect answer(ann, game.letting_in(flo, 3)) == only_organizer
    expect answer(client, game.letting_in(flo, 3)) == not_in_round
    olga.send(game.letting_in(flo, 3))
    expect olga.send(Server.rounds.overview(id)).stage == :in_play
      and game.roster().requests.is_empty()
    expect game.cards()[3] == "- - - -" and strokes_of(game, flo) == [1, 1, 0, 1]

    game.play_hole(1, 4, 5, 6)
    wait(2s)
    phone.click("Go to the round")
    expect phone.texts(css(".news p")) == ["Waiting for a score from flo."]
    client.send(game.entering(1, 4))
    ann.send(game.vouching(flo, 1, 4))
    expect game.skins() == "0 0 0 1, 0 carried, 3 to play"
    ann.send(game.entering(2, 5))
    expect answer(client, game.vouching(game.ann, 2, 5)) == "accepted"
  })
}

test "a request from before tee off stands, but someone who was only invited has to ask"
    with scenarios {
  play(() => {
    game = planned()
    (id, olga) = (game.id, game.olga)
    hal = player(olga, olga.send(Server.rounds.create(heath())), "hal", 9)
    olga.send(Server.golfers.add(id, hal.id, 9))
    gus = game.asker("gus")
    expect answer(olga, game.letting_in(gus, 6)) == not_in_setup
    olga.send(teeing_off(id, left_out: [hal.id]))

    olga.send(game.letting_in(gus, 6))
    expect answer(olga, Server.golfers.add(id, hal.id, 9)) == not_in_play
    expect answer(olga, game.letting_in(hal, 9)) == has_not_asked
    hal.client.send(Server.invitations.ask(id, 9))
    olga.send(Server.invitations.decline(id, hal.id))
    expect answer(olga, game.letting_in(hal, 9)) == has_not_asked
    expect game.scorecard().cards.map(it => it.name) == ["ann", "bo", "cy", "gus"]
    expect answer(hal.client, Server.invitations.ask(id, 9)) == "accepted"
  })
}

test "an organizer who isn't playing lets themselves in" with scenarios {
  play(() => {
    game = teed_off()
    game.ann.client.send(game.entering(1, 4))
    game.olga.send(game.letting_in(game.organizer(), 10))
    expect strokes_of(game, game.organizer()) == [2, 3, 2, 3]
    game.olga.send(game.vouching(game.ann, 1, 4))
    game.olga.send(game.entering(1, 6))
    expect game.cards() == ["4 - - -", "- - - -", "- - - -", "6 - - -"]
  })
}

test "decided holes wait for a latecomer, and the history says how the skins stood"
    with scenarios, test_tabs {
  play(() => {
    game = anns_lead()
    is_organizer = each(false, true)
    late = if is_organizer { game.organizer() } else { game.asker("flo") }
    game.olga.send(game.letting_in(late, 3))
    expect game.skins() == "0 0 0 0, 0 carried, 4 to play"

    // With no hole decided, a second latecomer undoes nothing.
    gus = game.asker("gus")
    game.olga.send(game.letting_in(gus, 0))
    for golfer in [late, gus] {
      for hole in 1..=2 {
        golfer.client.send(game.picking_up(hole))
        game.bo.client.send(game.vouching_for_pick_ups(golfer, [hole]))
      }
    }

    expect game.skins() == "2 0 0 0 0, 0 carried, 2 to play"
    kill()
    start([])
    tab = game.open(game.ann)
    expect tab.texts(css(".deed"))
      == ["olga let {if is_organizer { "themselves" } else { "flo" }} in as a latecomer"]
    expect tab.texts(css(".stood")) == ["Skins before: ann 2, bo 0, cy 0"]
  })
}

test "a latecomer and a Finish that race don't finish on skins that the organizer hasn't seen"
    with scenarios {
  play(() => {
    game = teed_off()
    game.play_hole(1, 3, 7, 8)
    racing = [game.letting_in(game.asker("flo"), 3), game.finishing()]
    answers = simulate(only: [], () => tasks.map_index(2, i => answer(game.olga, racing[i])))
    lines = game.olga.send(Server.history.page(game.id, 1)).lines
    if answers[0] == "accepted" {
      expect answers[1] == skins_have_changed
      expect game.skins() == "0 0 0 0, 0 carried, 4 to play" and lines.size == 1
    } else {
      expect answers == [round_is_finished, "accepted"]
      expect game.skins() == "1 0 0, 0 carried, 3 to play" and lines.is_empty()
    }
  })
}

// ## With groups

test "a latecomer joins one of the groups, and anything more needs setup"
    with scenarios, test_tabs {
  play(() => {
    Outing { game, di, ed } = outing_in_play()
    (id, olga) = (game.id, game.olga)
    game.play_among(3, [(di, 4), (ed, 6)])
    (flo, before) = (game.asker("flo"), game.scorecard().cards)
    expect answer(olga, game.letting_in(flo, 3)) == "Pick a group for them."
    expect answer(olga, game.letting_in(flo, 3, group: 3)) == no_such_group(3)
    olga.send(game.letting_in(flo, 3, group: 2))
    expect game.scorecard().cards[..5] == before
    expect game.scorecard().cards[3..5].map(it => it.squares[2].voucher else "") == ["ed", "di"]
    expect olga.send(Server.history.page(id, 1)).lines.is_empty()
    expect game.open(flo).texts(css(".tee-sign h2")) == ["Hole 3"]

    flo.client.send(game.picking_up(3))
    vouch = game.vouching_for_pick_ups(flo, [3])
    expect answer(game.ann.client, vouch) == not_their_group(3)
    expect answer(di.client, vouch) == "accepted"

    expect answer(olga, game.letting_in(flo, 3, group: 2)) == already_in_round
    expect answer(olga, Server.golfers.set_handicap(id, flo.id, Edit.of(3, 6))) == not_in_play
    expect answer(olga, game.moving(flo, 1)) == not_in_play
    expect answer(olga, Server.golfers.remove(id, game.cy.id)) == not_in_play
    expect answer(game.cy.client, Server.golfers.drop_out(id)) == not_in_play
    olga.send(Server.rounds.back_to_setup(id))
    expect game.lineup() == ["1 from 1: ann bo cy", "2 from 3: di ed flo"]
    expect game.scorecard().cards[5].handicap == 3 and game.cards()[5] == "- - X -"
  })
}

test "a round without groups doesn't get one from a latecomer" with scenarios {
  play(() => {
    game = teed_off()
    expect answer(game.olga, game.letting_in(game.asker("flo"), 3, group: 1)) == no_such_group(1)
  })
}

test "of three latecomers who are let into a group of three at once, two get in" with scenarios {
  play(() => {
    game = outing_in_play().game
    let_ins = ["flo", "gus", "hal"].map(name => game.letting_in(game.asker(name), 3, group: 1))
    answers = simulate(only: [], () => tasks.map_index(3, i => answer(game.olga, let_ins[i])))
    expect answers.sorted() == ["Group 1 already has five golfers.", "accepted", "accepted"]
    expect game.scorecard().groups().map(it => it.cards.size) == [5, 2]
      and game.roster().requests.size == 1
  })
}

// ## On the organizer's screen

test "the organizer answers requests on the round's screen, and nobody else sees them"
    with scenarios, test_tabs {
  play(() => {
    game = teed_off()
    (desk, anns) = (game.open(game.organizer()), game.open(game.ann))
    (flo, _) = (game.asker("flo"), game.asker("gus"))
    wait(2s)
    expect desk.count(css(".latecomers li")) == 3 and anns.count(css(".latecomers")) == 0
    expect desk.count(css(".latecomers select, .latecomers > small")) == 0
    desk.click("Decline gus")

    flo.client.send(Server.invitations.ask(game.id, 54))
    game.play_hole(1, 3, 7, 8)
    wait(2s)
    expect desk.value("flo's handicap") == "6"
    expect desk.texts(css(".latecomers > small")) == [
      "If you let someone in, the holes that are decided will wait for their scores or pick-ups, and could change hands.",
    ]
    desk.type("flo's handicap", "3")
    desk.click("Let flo in")
    expect game.scorecard().cards.map(it => it.handicap) == [0, 2, 5, 3]
    expect desk.texts(css(".latecomers small")) == ["Are you playing too?"]

    game.olga.send(game.finishing())
    wait(2s)
    expect desk.count(css(".latecomers")) == 0
  })
}

test "the organizer picks a group that has room, for a latecomer or for themselves"
    with scenarios, test_tabs {
  play(() => {
    game = outing_in_play().game
    game.olga.send(game.letting_in(game.asker("flo"), 3, group: 1))
    _ = game.asker("gus")
    desk = game.open(game.organizer())
    desk.click("Let gus in")
    expect listed(game.roster().requests) == ["gus 6"]
    desk.type("gus's group", "1")
    desk.click("Let gus in")
    expect desk.texts(css(".latecomers option"))
      == ["Pick a group", "Group 1: full", "Group 2: di and ed"]
    expect desk.texts(css(".latecomers option[disabled]")) == ["Group 1: full"]

    desk.type("olga's group", "2")
    desk.type("olga's handicap", "10")
    desk.click("Let olga in")
    expect game.lineup() == ["1 from 1: ann bo cy flo gus", "2 from 3: di ed olga"]
    expect desk.texts(css(".tee-sign h2")) == ["Hole 3"] and desk.count(css(".latecomers")) == 0
  })
}

test "when every group is full, a latecomer can only be added in setup" with scenarios, test_tabs {
  play(() => {
    game = outing_in_play().game
    for (name, group) in [("flo", 1), ("gus", 1), ("hal", 2), ("ivy", 2), ("jo", 2)] {
      game.olga.send(game.letting_in(game.asker(name), 3, group: GroupNumber(group)))
    }

    kit = game.asker("kit")
    expect game.open(game.organizer()).texts(css(".latecomers li:first-child option"))
      == ["Pick a group", "Group 1: full", "Group 2: full"]
    expect answer(game.olga, game.letting_in(kit, 6, group: 2))
      == "Group 2 already has five golfers."
    expect answer(game.olga, game.letting_in(kit, 6, group: 3)) == no_such_group(3)

    game.olga.send(Server.rounds.back_to_setup(game.id))
    game.olga.send(Server.golfers.add(game.id, kit.id, 6))
    expect answer(game.olga, teeing_off(game.id)) == "Find a group for kit."
  })
}
