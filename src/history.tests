import calls { Edit, Seen }
import tasks
import test_tabs { css }
import server/scenarios { kill, start, wait }
import ./account
import ./account { signed_in }
import ./fixtures { Game, anns_lead, answer, not_in_round, teed_off, teeing_off, won_by_the_last }
import ./main { play }
import ./rounds
import ./scores

// Ann has all four skins.
fn played_out() -> Game {
  game = teed_off()
  for hole in 1..=4 { game.play_hole(hole, 3, 7, 8) }
  game
}

fn lines(game: Game) -> List<(Text, Undoing, Text)> {
  game.olga.send(Server.history.page(game.id, 1)).lines.map(line => {
    (line.author, line.undoing, line.stood.map(it => "{it.name} {it.skins}").join(", "))
  })
}

test "an Undo or an edit adds a line if its hole is decided, and an edit also if it has been"
    with scenarios {
  play(() => {
    game = played_out()
    (ann, bo, cy) = (game.ann.client, game.bo.client, game.cy.client)
    expect lines(game).is_empty()
    bo.send(Server.scores.take_back_vouch(game.id, game.ann.id, 1))
    expect game.skins() == "0 0 0, 0 carried, 4 to play"
    expect lines(game) == [("bo", :took_back_vouch(game.ann.id, 1), "ann 4, bo 0, cy 0")]

    bo.send(game.entering(3, 6, over: 7))
    cy.send(game.vouching(game.ann, 1, 3))
    expect game.skins() == "2 0 0, 0 carried, 2 to play"
    ann.send(game.entering(1, 3, over: 3))
    expect lines(game).size == 2

    bo.send(game.entering(2, 4, over: 7))
    cy.send(game.vouching(game.bo, 2, 4))
    expect game.skins() == "1 0 0, 1 carried, 2 to play"
    expect lines(game) == [
      ("bo", :changed_score(2, :holed(7), :holed(4)), "ann 2, bo 0, cy 0"),
      ("bo", :changed_score(3, :holed(7), :holed(6)), "ann 0, bo 0, cy 0"),
      ("bo", :took_back_vouch(game.ann.id, 1), "ann 4, bo 0, cy 0"),
    ]
  })
}

test "each change to a hole that was won adds a line, even while it waits for a vouch"
    with scenarios {
  play(() => {
    game = anns_lead()
    (ann, bo, cy) = (game.ann.client, game.bo.client, game.cy.client)
    bo.send(Server.scores.take_back_vouch(game.id, game.ann.id, 1))
    bo.send(game.entering(2, 2, over: 7))
    bo.send(game.entering(2, 3, over: 2))
    expect lines(game) == [
      ("bo", :changed_score(2, :holed(2), :holed(3)), "ann 0, bo 0, cy 0"),
      ("bo", :changed_score(2, :holed(7), :holed(2)), "ann 0, bo 0, cy 0"),
      ("bo", :took_back_vouch(game.ann.id, 1), "ann 2, bo 0, cy 0"),
    ]

    bo.send(game.entering(2, 3, over: 3))
    bo.send(Server.scores.take_back_vouch(game.id, game.ann.id, 2))
    cy.send(game.entering(3, 6))
    ann.send(game.vouching(game.cy, 3, 6))
    cy.send(game.entering(3, 5, over: 6))
    expect lines(game).size == 3
  })
}

test "a change to a hole that was won adds a line while it waits for a latecomer" with scenarios {
  play(() => {
    game = anns_lead()
    flo = game.asker("flo")
    game.olga.send(game.letting_in(flo, 3))
    kill()
    start([])
    game.bo.client.send(game.entering(2, 2, over: 7))
    game.cy.client.send(game.vouching(game.bo, 2, 2))
    for hole in 1..=2 { flo.client.send(game.picking_up(hole)) }

    to_vouch = game.ann.client.send(Server.scorecards.get(game.id)).to_vouch_for()
    game.ann.client.send(game.vouching_for(flo, to_vouch.flat_map(it => it.waiting)))
    expect game.skins() == "1 1 0 0, 0 carried, 2 to play"
    expect lines(game) == [
      ("bo", :changed_score(2, :holed(7), :holed(2)), "ann 0, bo 0, cy 0, flo 0"),
      ("olga", :let_in(flo.id), "ann 2, bo 0, cy 0"),
    ]
  })
}

test "a hole that was won still counts as such after it's taken off the course and put back"
    with scenarios {
  play(() => {
    game = anns_lead()
    game.olga.send(Server.rounds.back_to_setup(game.id))
    for (golfer, strokes) in [(game.ann, 3), (game.bo, 7), (game.cy, 8)] {
      golfer.client.send(game.erasing(1, strokes))
    }

    expect lines(game).size == 4
    for order in ["2 4 3", "2 4 1 3"] { game.change_course(order) }
    game.olga.send(teeing_off(game.id))
    game.bo.client.send(game.entering(1, 5))
    expect lines(game).size == 4
    game.bo.client.send(game.entering(1, 4, over: 5))
    expect lines(game).size == 5
    expect lines(game)[0] == ("bo", :changed_score(1, :holed(5), :holed(4)), "ann 0, bo 0, cy 0")
  })
}

test "a latecomer's own change adds a line only on a hole that had been decided" with scenarios {
  play(() => {
    game = anns_lead()
    flo = game.asker("flo")
    game.olga.send(game.letting_in(flo, 3))
    expect lines(game).size == 1
    for call in [game.entering(1, 6), game.entering(3, 6), game.entering(3, 5, over: 6)] {
      flo.client.send(call)
    }

    expect lines(game).size == 1
    flo.client.send(game.entering(1, 5, over: 6))
    expect lines(game) == [
      ("flo", :changed_score(1, :holed(6), :holed(5)), "ann 0, bo 0, cy 0, flo 0"),
      ("olga", :let_in(flo.id), "ann 2, bo 0, cy 0"),
    ]
  })
}

test "an organizer who wipes a finished result leaves lines and a mark that outlast a restart"
    with scenarios, test_tabs {
  play(() => {
    game = played_out()
    (id, olga) = (game.id, game.olga)
    olga.send(game.finishing())
    expect game.bo.client.open_tab("/").count(css(".badge")) == 0
    olga.send(Server.rounds.reopen(id))
    olga.send(Server.rounds.back_to_setup(id))
    expect game.bo.client.open_tab("/").texts(css(".badge")) == ["Reopened"]
    olga.send(teeing_off(id))
    olga.send(game.finishing())
    expect game.skins() == "0 0 0, 0 carried, 4 to play"

    kill()
    start([])
    expect lines(game) == [
      ("olga", :went_back_to_setup, "ann 4, bo 0, cy 0"),
      ("olga", :reopened, "ann 4, bo 0, cy 0"),
    ]
    expect game.ann.client.open_tab("/season").texts(css(".tile .badge")) == ["Reopened"]
    expect answer(signed_in("admin"), Server.history.page(id, 1)) == not_in_round
  })
}

test "going back to setup adds no line if no hole was decided" with scenarios {
  play(() => {
    game = teed_off()
    game.play_hole(2, 3, 7, 8)
    game.olga.send(Server.scores.pick_up_rest(game.id, game.cy.id))
    game.olga.send(Server.rounds.back_to_setup(game.id))
    expect lines(game).is_empty()
  })
}

test "of three people who undo the same hole at once, the first gets a line, and so does an edit"
    with scenarios {
  play(() => {
    game = played_out()
    simulate(only: [], () => {
      _ = tasks.map_index(3, i => match i {
        0 => game.bo.client.post_call(Server.scores.take_back_vouch(game.id, game.ann.id, 1))
        1 => game.cy.client.post_call(game.entering(1, 2, over: 8))
        else => game.olga.post_call(Server.rounds.back_to_setup(game.id))
      })
    })

    // Cy's edit is refused if it comes after the return to setup.
    is_edited = game.cards()[2] == "2 8 8 8"
    (shown, edited) = (lines(game), Undoing.changed_score(1, :holed(8), :holed(2)))
    first = shown[shown.size - 1]
    expect first.2 == "ann 4, bo 0, cy 0"
    expect shown[..shown.size - 1]
      == if is_edited and first.1 != edited { [("cy", edited, "ann 0, bo 0, cy 0")] } else { [] }
  })
}

test "an erasure has one line, even if the server crashes or its disk fails" with scenarios {
  play(() => {
    game = teed_off()
    game.play_hole(1, 3, 7, 8)
    erase = game.erasing(1, 7)
    same_call = game.bo.client.with_header("idempotency-key", "erasure")
    _ = simulate(() => same_call.post_call(erase))
    same_call.send(erase)
    expect lines(game) == [("bo", :changed_score(1, :holed(7), none), "ann 1, bo 0, cy 0")]
  })
}

test "a round that has a history but no scores can be deleted" with scenarios {
  play(() => {
    game = teed_off()
    game.olga.send(game.finishing())
    game.olga.send(Server.rounds.reopen(game.id))
    game.olga.send(Server.rounds.back_to_setup(game.id))
    expect lines(game) == [("olga", :reopened, "ann 0, bo 0, cy 0")]
    game.olga.send(Server.rounds.delete(game.id))
    expect answer(game.olga, Server.history.page(game.id, 1)) == not_in_round
  })
}

// ## Through the page

test "each line says who did what and when, at every stage" with scenarios, test_tabs {
  play(() => {
    game = played_out()
    (id, olga, bo, cy) = (game.id, game.olga, game.bo.client, game.cy.client)
    expect not game.open(game.ann).is_visible("History")
    olga.send(game.finishing())
    olga.send(Server.rounds.reopen(id))
    wait(2h)
    cy.send(game.erasing(4, 8))
    bo.send(game.picking_up(3, over: 7))
    bo.send(Server.scores.take_back_vouch(id, game.ann.id, 2))
    olga.send(Server.rounds.back_to_setup(id))
    _ = cy.send(Server.account.rename(Edit.of("cy", "cyril")))

    stage = each(0..3)
    if stage >= 1 { olga.send(teeing_off(id)) }
    if stage == 2 { olga.send(game.finishing()) }
    tab = game.open(game.ann)
    expect tab.texts(css(".deed")) == [
      "olga took the round back to setup",
      "bo took back their vouch for ann on hole 2",
      "bo changed their score on hole 3 from 7 to a pick-up",
      "cyril erased their score on hole 4, which was 8",
      "olga reopened the round",
    ]
    expect tab.texts(css(".stood"))
      == [1, 2, 3, 4, 4].map(won => "Skins before: ann {won}, bo 0, cyril 0")
    expect tab.texts(css(".when"))[3..] == ["Mar 1, 2027, 11:00 AM", "Mar 1, 2027, 9:00 AM"]
  })
}

test "a long history comes after the scorecard, ten lines at a time" with scenarios, test_tabs {
  play(() => {
    game = teed_off()
    game.play_hole(1, 3, 7, 8)
    game.cy.client.send(game.entering(1, 9, over: 8))
    game.ann.client.send(game.vouching(game.cy, 1, 9))
    for _ in 0..20 {
      game.bo.client.send(Server.scores.take_back_vouch(game.id, game.ann.id, 1))
      game.bo.client.send(game.vouching(game.ann, 1, 3))
    }

    tab = game.open(game.ann)
    expect tab.texts(css("main h2")).reversed()[..2] == ["History", "Scorecard"]
    expect tab.count(css(".deed")) == 10
    tab.click("Page 3")
    expect tab.texts(css(".deed")) == ["cy changed their score on hole 1 from 8 to 9"]
    for (asked, given) in [(Int.min_value(), 1), (Int.max_value(), 3)] {
      expect game.olga.send(Server.history.page(game.id, asked)).number == given
    }
  })
}

test "a line shows every golfer's skins, on a phone and on a desktop" with scenarios, test_tabs {
  set_time_limit(2m)
  play(() => {
    foursome: List<Text> = ["Ann Baker", "Bob Carter", "Cyrus Davies", "Diane Evans"]
    names = List.filled_by(each(0, 12), i => "Abel Golfer{i.zero_pad(2)}") + foursome
    game = won_by_the_last(names, "2 4 1 3", holes_played: 4)
    game.olga.send(game.finishing())
    game.olga.send(Server.rounds.reopen(game.id))
    game.olga.send(Server.rounds.back_to_setup(game.id))

    tab = game.open(game.ann)
    stood = names.map(name => "{name} {if name == "Diane Evans" { 4 } else { 0 }}").join(", ")
    for width in [390, 1920] {
      tab.resize(width, 800)
      expect tab.texts(css(".stood")) == ["Skins before: {stood}", "Skins before: {stood}"]
      expect not tab.overflows_horizontally(css("html, .history, .history *"))
    }
  })
}
