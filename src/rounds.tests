import test_tabs { css }
import server/scenarios
import ./account { joined }
import ./fixtures { answer, heath, not_in_round }
import ./main { play }
import ./home

test "an organizer sets up a course, and is told of a slip in it" with scenarios, test_tabs {
  play(() => {
    olga = joined("olga")
    tab = olga.open_tab("/")
    tab.click("New round")
    expect tab.value("Date") == "2027-03-06"  // A scene starts on the Monday before.
    tab.type("Course", "Heath")
    tab.type("Holes, hardest first", "3, 1")
    tab.click("Create round")
    expect tab.is_visible("Hole 2 is missing.")

    tab.type("Holes, hardest first", "3, 1, 2")
    tab.type("Par for hole 2", "3")
    tab.click("Create round")
    id = copy olga.send(Server.home.rounds())[0].id
    saved = olga.send(Server.rounds.overview(id)).details
    expect tab.address() == "/rounds/{id}"
    expect saved.order == "3 1 2" and saved.pars[..3] == [4, 3, 4]
  })
}

test "an organizer drags a hole to make it the hardest" with scenarios, test_tabs {
  play(() => {
    olga = joined("olga")
    id = olga.send(Server.rounds.create(heath("2 3 1")))
    tab = olga.open_tab("/rounds/{id}/course")
    tab.focus(css(".difficulty li:nth-child(2) button"))
    for key in ["space", "left", "space"] { tab.press(key) }
    expect tab.value("Holes, hardest first") == "3 2 1"
    tab.click("Save")
    expect olga.send(Server.rounds.overview(id)).details.order == "3 2 1"
  })
}

test "a course isn't changed by a stranger, from an old screen, or to nonsense" with scenarios {
  play(() => {
    (olga, mal) = (joined("olga"), joined("mal"))
    id = olga.send(Server.rounds.create(heath()))
    reorder = Server.rounds.update(id, Edit.of(heath(), heath("1 2 3")))
    expect answer(mal, Server.rounds.overview(id)) == not_in_round
    expect answer(mal, reorder) == not_in_round

    saved = olga.send(Server.rounds.overview(id)).details
    expect answer(olga, Server.rounds.update(id, Edit.of(saved, heath("1 1"))))
      == "Hole 1 is listed twice."
    expect answer(olga, Server.rounds.create(Details { ..heath(), pars: [] }))
      == "Give a par for each of the 18 holes."
    expect answer(olga, Server.rounds.update(id, Edit.of(saved, heath("1 2 3")))) == "accepted"
    expect olga.send(Server.rounds.update(id, Edit.of(saved, heath("3 2 1")))) fails e
      and e.code == "changed_elsewhere"
  })
}
