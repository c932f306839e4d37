// Whatever a list says has to be readable, on any screen. Reading its text back doesn't show that.
import calls { Edit }
import test_tabs { BrowserTab, css }
import server/scenarios
import ./account { signed_in }
import ./fixtures { heath, player, won_by_the_last }
import ./golfers
import ./groups
import ./main { play }
import ./rounds

// The screens, as their width and heading, on which anything is wider than its place.
fn cut_off(tabs: [BrowserTab]) -> List<Text> {
  var found = List<Text>()
  for tab in tabs {
    for width in [390, 1920] {
      tab.resize(width, 800)
      for part in ["html", ".list", ".list :is(li, div, small, span)"] {
        if tab.count(css(part)) > 0 and tab.overflows_horizontally(css(part)) {
          found.push("{part} at {width} in {tab.address()}")
        }
      }
    }

    tab.close()
  }

  found
}

test "nothing in a list is cut off, with the longest names and the most holes"
    with scenarios, test_tabs {
  set_time_limit(3m)
  play(() => {
    name: Text = each("W".repeat(100), "Wilhelmina ".repeat(9))
    order = "1 2 3 4 5 6 7 8 9 10 11 12 13 14 15 16 17 18"
    game = won_by_the_last([name, name, name], order, holes_played: 18)
    (id, olga) = (game.id, game.olga)
    asker = game.asker("flo")
    regular = player(olga, olga.send(Server.rounds.create(heath())), "gus", 54)
    for (client, was) in [(olga, "olga"), (asker.client, "flo"), (regular.client, "gus")] {
      _ = client.send(Server.account.rename(Edit.of(was, name)))
    }

    olga.send(game.finishing())
    olga.send(Server.rounds.reopen(id))
    people = signed_in("admin").open_tab("/people")
    expect cut_off([game.open(game.ann), game.open(game.organizer()), people]) == []

    olga.send(Server.rounds.back_to_setup(id))
    olga.send(Server.groups.draw(id))
    olga.send(Server.golfers.add(id, regular.id, 54))
    expect cut_off([game.open(game.ann), game.open(game.organizer())]) == []
  })
}
