import test_tabs { css, open_tab }
import server/scenarios { wait }
import ./account { join_by_form, joined }
import ./fixtures { heath, teed_off, teeing_off }
import ./invitations
import ./main { play }

test "a newcomer has no rounds, and signing out clears every tab" with scenarios, test_tabs {
  play(() => {
    tab = open_tab("/")
    join_by_form(tab, "ann")
    expect tab.is_visible("No rounds yet")
    open_tab("/").click("Sign out")
    expect tab.is_visible("Sign in") and not tab.is_visible("No rounds yet")
  })
}

test "each round's tile says how it stands, and what's waiting for the reader"
    with scenarios, test_tabs {
  play(() => {
    game = teed_off()
    game.play_hole(1, 3, 5, 5)  // Ann wins one.
    game.play_hole(2, 3, 4, 6)
    game.play_hole(3, 5, 4, 6)  // Bo wins two.
    for golfer in [game.ann, game.bo, game.cy] { golfer.client.send(game.entering(4, 5)) }
    next_week = game.rematch("2027-03-13")
    joined("di").send(Server.invitations.ask(next_week.id, 9))

    (ann, olga) = (game.ann.client.open_tab("/"), game.olga.open_tab("/"))
    expect ann.texts(css("main h2")) == ["In play", "Coming up"]
    expect ann.texts(css(".date b")) == ["6", "13"]
    expect ann.texts(css(".progress-text")) == ["bo leads with 2 skins", "3 golfers so far"]
    expect ann.texts(css(".badge")) == ["You won 1", "2 to vouch for"]
    expect olga.texts(css(".badge")) == ["1 asking to play"]

    game.olga.send(game.finishing())
    wait(2s)
    expect ann.is_visible("bo won with 2 skins") and ann.texts(css(".badge")) == ["You won 1"]
  })
}

test "the soonest round comes first, and then the six latest results" with scenarios, test_tabs {
  play(() => {
    game = teed_off()
    for day in ["2027-03-20", "2027-03-13", "2027-03-27"] { _ = game.rematch(day) }
    for day in [3, 1, 7, 5, 2, 6, 4] {
      past = game.rematch("2027-02-0{day}")
      game.olga.send(teeing_off(past.id))
      game.olga.send(past.finishing())
    }

    tab = game.bo.client.open_tab("/")
    expect tab.texts(css(".date b")).join(" ") == "6 13 20 27 7 6 5 4 3 2"
    expect tab.texts(css(".progress-text"))[0] == "No skins won"
  })
}
