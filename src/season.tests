import test_tabs { BrowserTab, css }
import server/scenarios
import ./account { joined }
import ./fixtures { Game, teed_off }
import ./main { play }
import ./rounds

fn next_game(game: Game, day: Str) -> Game {
  next = game.rematch(day)
  next.olga.send(Server.rounds.tee_off(next.id))
  next
}

fn rows(tab: BrowserTab) -> List<Text> {
  tab.texts(css("tbody td")).chunks(5).map(row => row.join(" "))
}

test "a season adds up the finished rounds of its year" with scenarios, test_tabs {
  play(() => {
    first = teed_off()
    first.play_hole(1, 4, 5, 5)
    first.play_hole(2, 3, 3, 6)  // Bo wins two.
    first.play_hole(3, 5, 5, 5)  // Cy wins one.
    first.play_hole(4, 4, 4, 5)  // Bo wins one.
    second = next_game(first, "2027-03-13")
    second.play_hole(1, 4, 3, 5)  // Bo wins one.
    second.play_hole(2, 3, 4, 4)  // Cy wins one.
    (last_year, unfinished) = (next_game(first, "2026-12-31"), next_game(first, "2027-03-20"))
    for game in [last_year, unfinished] { game.play_hole(1, 2, 5, 5) }  // Ann wins one.
    for game in [first, second, last_year] { game.olga.send(game.finishing()) }

    tab = first.ann.client.open_tab("/season")
    expect rows(tab) == ["bo 4 2 2 2", "cy 2 2 1 1", "ann 0 2 0 0"]
    expect tab.texts(css(".progress-text")) == ["bo and cy tied with 1 skin", "bo won with 3 skins"]
    tab.click("2026")
    expect rows(tab) == ["ann 1 1 1 1", "bo 0 1 0 0", "cy 0 1 0 0"]
    expect joined("mal").open_tab("/season").is_visible("No results yet")
  })
}
