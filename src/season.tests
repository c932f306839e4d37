import calls { Edit }
import test_tabs { BrowserTab, css }
import server/scenarios { TestClient }
import ./account
import ./account { joined }
import ./fixtures { Game, teed_off, teeing_off }
import ./golfers
import ./main { play }
import ./rounds

fn next_game(game: Game, day: Str) -> Game {
  next = game.rematch(day)
  next.olga.send(teeing_off(next.id))
  next
}

fn rows(tab: BrowserTab) -> List<Text> {
  tab.texts(css("tbody td")).chunks(5).map(row => row.join(" "))
}

test "a season adds up the finished rounds of its year" with scenarios, test_tabs {
  play(() => {
    first = teed_off()
    first.play_hole(1, 4, 5, 5)
    first.play_hole(2, 3, 3, 6)  // Bo wins two.
    first.play_hole(3, 5, 5, 5)  // Cy wins one.
    first.play_hole(4, 4, 4, 5)  // Bo wins one.
    second = next_game(first, "2027-03-13")
    second.play_hole(1, 4, 3, 5)  // Bo wins one.
    second.play_hole(2, 3, 4, 4)  // Cy wins one.
    (last_year, unfinished) = (next_game(first, "2026-12-31"), next_game(first, "2027-03-20"))
    for game in [last_year, unfinished] { game.play_hole(1, 2, 5, 5) }  // Ann wins one.
    for game in [first, second, last_year] { game.olga.send(game.finishing()) }

    tab = first.ann.client.open_tab("/season")
    expect rows(tab) == ["bo 4 2 2 2", "cy 2 2 1 1", "ann 0 2 0 0"]
    expect tab.texts(css(".progress-text")) == ["bo and cy tied with 1 skin", "bo won with 3 skins"]
    tab.click("2026")
    expect rows(tab) == ["ann 1 1 1 1", "bo 0 1 0 0", "cy 0 1 0 0"]
    expect joined("mal").open_tab("/season").is_visible("No results yet")
  })
}

// Each golfer's skins, rounds, rounds won and best hole.
fn totals(reader: TestClient, year: Int? = none) -> List<Text> {
  shown = reader.send(Server.season.get(year)) else return []
  shown.standings
    .map(it => "{it.name} {it.skins} {it.rounds} {it.rounds_won} {it.best_hole}")
    .sorted()
}

test "nobody wins a round without a skin, and a reopened round stops counting" with scenarios {
  play(() => {
    game = teed_off()
    game.play_hole(1, 4, 4, 5)  // Everyone ties.
    game.ann.client.send(game.entering(2, 1))
    game.olga.send(game.finishing())
    expect totals(game.olga) == ["ann 0 1 0 0", "bo 0 1 0 0", "cy 0 1 0 0"]
    game.olga.send(Server.rounds.reopen(game.id))
    expect totals(game.olga).is_empty()
  })
}

test "namesakes have their own totals, and nobody's season has a round that they missed"
    with scenarios {
  play(() => {
    first = teed_off()
    first.play_hole(1, 3, 5, 5)  // Ann wins one.
    second = first.rematch("2027-03-06")
    second.cy.client.send(Server.golfers.drop_out(second.id))
    second.olga.send(teeing_off(second.id))
    for game in [first, second] { game.olga.send(game.finishing()) }
    _ = first.bo.client.send(Server.account.rename(Edit.of("bo", "ann")))

    expect totals(first.ann.client) == ["ann 0 2 0 0", "ann 1 2 1 1", "cy 0 1 0 0"]
    expect totals(first.cy.client) == ["ann 0 1 0 0", "ann 1 1 1 1", "cy 0 1 0 0"]
  })
}

test "the latest year is shown unless another that has a result is asked for" with scenarios {
  play(() => {
    game = teed_off()
    for day in ["2027-01-01", "9999-12-31", "2026-12-31", "2027-12-31"] {
      next = next_game(game, day)
      if day == "2027-12-31" { next.play_hole(1, 3, 5, 5) }  // Ann wins one.
      game.olga.send(next.finishing())
    }

    expect game.olga.send(Server.season.get(none)) is some(latest)
      and latest.year == 9999
      and latest.years == [9999, 2027, 2026]
    expect game.olga.send(Server.season.get(2028))?.year == 9999
    expect totals(game.olga, 2027) == ["ann 1 2 1 1", "bo 0 2 0 0", "cy 0 2 0 0"]
  })
}

test "on a phone, the season's table shows every column without scrolling"
    with scenarios, test_tabs {
  play(() => {
    game = teed_off()
    _ = game.bo.client.send(Server.account.rename(Edit.of("bo", "W".repeat(100))))
    game.olga.send(game.finishing())
    tab = game.olga.open_tab("/season")
    tab.resize(390, 800)
    expect tab.bounding_boxes(css("th")).map(it => it.x + it.width <= 390.0) == [true; 5]
    expect not tab.overflows_horizontally(css(".standings"))
  })
}
