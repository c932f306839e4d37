import calls { Edit }
import tasks
import test_tabs { css, role }
import server/scenarios { wait }
import ./account
import ./account { joined }
import ./fixtures {
  accepting, answer, ask_and_add, heath, no_such_golfer, no_such_group, no_such_hole, not_in_play,
  not_in_round, only_organizer, planned_outing, player, teeing_off,
}
import ./golfers
import ./main { play }
import ./rounds
import ./scorecards

const as_planned: List<Text> = ["1 from 1: ann bo cy", "2 from 3: di ed"]

test "only the organizer changes the groups, and only in setup" with scenarios {
  play(() => {
    game = planned_outing().game
    change = match each(0..4) {
      0 => game.moving(game.ann, 2)
      1 => Server.groups.set_starting_hole(game.id, 1, 2)
      2 => Server.groups.draw(game.id)
      else => Server.groups.clear(game.id)
    }

    expect answer(game.ann.client, change) == only_organizer
    expect answer(joined("mal"), change) == not_in_round
    game.olga.send(teeing_off(game.id))
    expect answer(game.olga, change) == not_in_play
    game.olga.send(Server.rounds.back_to_setup(game.id))
    expect game.lineup() == as_planned
    expect answer(game.olga, change) == "accepted" and game.lineup() != as_planned
  })
}

test "a group needs golfers and a starting hole that are in the round" with scenarios {
  play(() => {
    game = planned_outing().game
    expect answer(game.olga, Server.groups.move(game.id, "nobody", 1)) == no_such_golfer
    expect answer(game.olga, Server.groups.set_starting_hole(game.id, 1, 5)) == no_such_hole(5)
    expect answer(game.olga, Server.groups.set_starting_hole(game.id, 3, 1)) == no_such_group(3)
    game.olga.send(Server.groups.set_starting_hole(game.id, 1, 3))
    expect game.lineup() == ["1 from 3: ann bo cy", "2 from 3: di ed"]
    expect answer(game.olga, Server.rounds.delete(game.id)) == "accepted"
  })
}

test "a golfer who leaves loses their place, and a group ends with its last golfer" with scenarios {
  play(() => {
    outing = planned_outing()
    (game, id, olga) = (outing.game, outing.game.id, outing.game.olga)
    _ = olga.send(Server.golfers.set_handicap(id, game.ann.id, Edit.of(0, 9)))
    olga.send(Server.golfers.remove(id, outing.di.id))
    olga.send(game.moving(outing.ed, 2))
    expect game.lineup() == ["1 from 1: ann bo cy", "2 from 3: ed"]

    outing.ed.client.send(Server.golfers.drop_out(id))
    _ = ask_and_add(olga, id, outing.ed.client, 8)
    expect game.lineup() == ["1 from 1: ann bo cy"]
    olga.send(game.moving(outing.ed, 2))
    expect game.lineup() == ["1 from 1: ann bo cy", "2 from 1: ed"]
  })
}

test "a group whose starting hole is taken off the course starts on its first" with scenarios {
  play(() => {
    game = planned_outing().game
    game.change_course("4 3 2")
    expect game.lineup() == ["1 from 2: ann bo cy", "2 from 3: di ed"]
    for order in ["1 2", "2 4 1 3"] {
      game.change_course(order)
      expect game.lineup() == ["1 from 1: ann bo cy", "2 from 1: di ed"]
    }
  })
}

// ## Drawing

test "a draw replaces the groups and their starting holes, and breaks a tie by name"
    with scenarios {
  play(() => {
    outing = planned_outing()
    game = outing.game
    game.olga.send(Server.groups.draw(game.id))
    expect game.lineup() == ["1 from 1: ann cy ed", "2 from 1: bo di"]

    _ = game.olga.send(Server.golfers.set_handicap(game.id, outing.di.id, Edit.of(4, 5)))
    game.olga.send(Server.groups.draw(game.id))
    expect game.lineup() == ["1 from 1: ann di ed", "2 from 1: bo cy"]
    _ = game.cy.client.send(Server.account.rename(Edit.of("cy", "Zoe")))
    game.olga.send(Server.groups.draw(game.id))
    expect game.lineup() == ["1 from 1: ann ed Zoe", "2 from 1: bo di"]
  })
}

// Each drawn group's handicaps, when the golfers are off 1, 2, 3 and so on, up to 54.
fn drawn_from(count: Size) -> List<List<Int>> {
  golfers = List.filled_by(count, i => Entrant {
    id: "{i}",
    name: "",
    handicap: min(54, i + 1),
    is_me: false,
  })

  places = dealt(golfers.reversed()).places
  List.filled_by(Set.of(places.values()).size, at => {
    golfers.filter(it => places[it.id] == at + 1).map(it => Int(it.handicap))
  })
}

expect drawn_from(9) == [[1, 6, 7], [2, 5, 8], [3, 4, 9]]
expect drawn_from(1) == [[1]]
expect drawn_from(0).is_empty()

test "any field is drawn into the fewest groups of at most four, with nobody alone" {
  for count in 2..=120 {
    sizes = drawn_from(count).map(group => group.size)
    expect sizes.sum() == count and sizes.all(size => 2 <= size <= 4)
    expect 4 * (sizes.size - 1) < count
  }
}

// ## Teeing off

test "tee off is refused until everyone is in a group of two to five" with scenarios {
  play(() => {
    outing = planned_outing()
    (game, id, olga) = (outing.game, outing.game.id, outing.game.olga)
    flo = player(olga, olga.send(Server.rounds.create(heath())), "flo", 9)
    olga.send(Server.golfers.add(id, flo.id, 9))
    expect answer(flo.client, Server.scorecards.get(id)) == not_in_round
    expect answer(olga, game.moving(flo, 1)) == no_such_golfer
    flo.client.send(accepting(flo.client, id))
    expect answer(olga, teeing_off(id)) == "Find a group for flo."

    for golfer in [outing.di, outing.ed, flo] { olga.send(game.moving(golfer, 1)) }
    expect answer(olga, teeing_off(id)) == "A group needs two to five golfers, but group 1 has 6."
    olga.send(game.moving(outing.ed, 2))
    expect answer(olga, teeing_off(id)) == "A group needs two to five golfers, but group 2 has 1."
    outing.ed.client.send(Server.golfers.drop_out(id))
    expect answer(olga, teeing_off(id)) == "accepted"
    expect game.lineup() == ["1 from 1: ann bo cy di flo"]
  })
}

test "the refusal names every golfer and group to fix" with scenarios {
  play(() => {
    outing = planned_outing()
    game = outing.game
    for golfer in [game.ann, game.cy] { game.olga.send(game.moving(golfer, none)) }
    game.olga.send(game.moving(outing.di, 10))
    expect answer(game.olga, teeing_off(game.id))
      == "Find a group for ann, cy. A group needs two to five golfers, but group 1 has 1, group 2 has 1, group 10 has 1."
  })
}

test "a tee off that races a move and a drop-out leaves nobody to play alone" with scenarios {
  play(() => {
    outing = planned_outing()
    game = outing.game
    simulate(only: [], () => {
      _ = tasks.map_index(3, i => match i {
        0 => game.olga.post_call(teeing_off(game.id))
        1 => game.olga.post_call(game.moving(game.cy, 2))
        else => outing.ed.client.post_call(Server.golfers.drop_out(game.id))
      })
    })

    // If Ed left first and Cy hadn't yet joined Di, the round is still in setup.
    regrouped: List<Text> = ["1 from 1: ann bo", "2 from 3: cy di"]
    if game.olga.send(Server.rounds.overview(game.id)).stage == :setup {
      expect game.lineup() == regrouped
    } else {
      expect [as_planned, ["1 from 1: ann bo", "2 from 3: cy di ed"], regrouped].has(game.lineup())
    }
  })
}

// ## Through the page

test "an organizer draws, moves, picks a starting hole and clears, while a golfer watches"
    with scenarios, test_tabs {
  play(() => {
    game = planned_outing().game
    (desk, phone) = (game.olga.open_tab("/rounds/{game.id}"), game.open(game.ann))
    expect desk.value("Group 2's starting hole") == "3"
    expect phone.texts(css(".groups small")) == ["ann, bo, and cy", "di and ed"]
    expect phone.texts(css(".groups span")) == ["Starts on hole 1", "Starts on hole 3"]
    expect not phone.is_visible("Draw groups") and not phone.is_visible("Group 1: move ann")

    for button in ["Draw groups", "Draw"] { desk.click(button) }
    expect game.lineup() == ["1 from 1: ann cy ed", "2 from 1: bo di"]
    for button in [
      "Group 1: move ed", role(:menuitemradio, "Group 2"), "Group 1: move ann", "New group",
      "Group 1: move cy", role(:menuitemradio, "No group"),
    ] {
      desk.click(button)
    }

    desk.type("Group 3's starting hole", "Starts on hole 4")
    expect game.lineup() == ["2 from 1: bo di ed", "3 from 4: ann"]
    wait(2s)
    expect phone.texts(css(".groups small")) == ["bo, di, and ed", "ann", "cy"]
      and phone.is_visible("No group yet")
    for button in ["No group: move cy", "New group"] { desk.click(button) }
    expect game.lineup()[0] == "1 from 1: cy"

    for button in ["Clear groups", "Clear"] { desk.click(button) }
    wait(2s)
    expect game.lineup().is_empty() and not phone.is_visible("Groups")
    desk.click("Draw groups")
    expect game.lineup().size == 2
  })
}

test "Tee off says which groups to fix before it asks about invitations" with scenarios, test_tabs {
  play(() => {
    outing = planned_outing()
    (game, olga) = (outing.game, outing.game.olga)
    flo = player(olga, olga.send(Server.rounds.create(heath())), "flo", 9)
    olga.send(Server.golfers.add(game.id, flo.id, 9))
    expect not flo.client.open_tab("/join/{game.id}").screen().contains("Group")

    // The largest number that a group can have still reaches the page.
    olga.send(game.moving(game.cy, each(none, some(GroupNumber(u32.max_value())))))
    desk = olga.open_tab("/rounds/{game.id}")
    desk.click("Tee off")
    expect desk.has_text(css("body"), answer(olga, teeing_off(game.id)))
    olga.send(game.moving(game.cy, 2))
    wait(2s)
    for button in ["Tee off", "Tee off anyway"] { desk.click(button) }
    expect desk.is_visible("Finish round")
  })
}
