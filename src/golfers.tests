import random
import test_tabs { css }
import server/scenarios { wait }
import ./account { joined }
import ./fixtures {
  accepting, already_in_round, answer, ask_and_add, has_not_asked, heath, listed, not_in_round,
  only_organizer, planned, player, teed_off,
}
import ./home
import ./invitations
import ./main { play }
import ./rounds

test "asking to play doesn't let anyone in, and only the organizer can" with scenarios {
  play(() => {
    (olga, ann, bo) = (joined("olga"), joined("ann"), joined("bo"))
    id = olga.send(Server.rounds.create(heath()))
    ann_id = ask_and_add(olga, id, ann, 9)
    bo.send(Server.invitations.ask(id, 30))
    bo_id = copy olga.send(Server.golfers.roster(id)).requests[0].id

    expect answer(bo, Server.golfers.roster(id)) == not_in_round
    expect answer(bo, Server.golfers.add(id, bo_id, 30)) == not_in_round
    expect ann.send(Server.golfers.roster(id)).requests.is_empty()
    expect answer(ann, Server.golfers.add(id, bo_id, 30)) == only_organizer
    expect answer(ann, Server.invitations.decline(id, bo_id)) == only_organizer
    expect answer(ann, Server.golfers.set_handicap(id, ann_id, Edit.of(9, 20))) == only_organizer
    expect answer(ann, Server.rounds.update(id, Edit.of(heath(), heath()))) == only_organizer

    olga.send(Server.golfers.add(id, bo_id, 24))
    expect answer(olga, Server.golfers.add(id, bo_id, 30)) == already_in_round
    expect answer(bo, Server.invitations.ask(id, 30)) == "You're already in this round."
    expect answer(ann, Server.golfers.remove(id, bo_id)) == only_organizer
    expect bo.send(Server.golfers.roster(id)).golfers.map(it => it.handicap) == [9, 24]
  })
}

test "an organizer can invite a regular, at their latest handicap, but not a stranger"
    with scenarios {
  play(() => {
    (olga, ann, mal) = (joined("olga"), joined("ann"), joined("mal"))
    ann_id = ask_and_add(olga, olga.send(Server.rounds.create(heath(day: "2027-02-27"))), ann, 11)
    _ = ask_and_add(olga, olga.send(Server.rounds.create(heath(day: "2027-02-20"))), ann, 14)

    id = olga.send(Server.rounds.create(heath()))
    expect listed(olga.send(Server.golfers.roster(id)).regulars) == ["ann 11"]
    olga.send(Server.golfers.add(id, ann_id, 11))
    ann.send(accepting(ann, id))
    expect olga.send(Server.golfers.roster(id)).regulars.is_empty()

    elsewhere = mal.send(Server.rounds.create(heath()))
    expect answer(mal, Server.golfers.add(elsewhere, ann_id, 0)) == has_not_asked
  })
}

test "a golfer who is removed loses sight of the round" with scenarios {
  play(() => {
    (olga, ann) = (joined("olga"), joined("ann"))
    id = olga.send(Server.rounds.create(heath()))
    ann_id = ask_and_add(olga, id, ann, 9)
    expect ann.send(Server.home.rounds()).size == 1
    olga.send(Server.golfers.remove(id, ann_id))
    expect answer(ann, Server.golfers.roster(id)) == not_in_round
    expect ann.send(Server.home.rounds()).is_empty()
  })
}

// ## Through the page

test "a golfer follows the link, is let in, and drops out" with scenarios, test_tabs {
  play(() => {
    olga = joined("olga")
    id = olga.send(Server.rounds.create(heath()))
    desk = olga.open_tab("/rounds/{id}")
    desk.click("Copy link")
    expect desk.copied() is some(link) and link.starts_with("http") and link.ends_with("/join/{id}")

    phone = joined("ann").open_tab("/join/{id}")
    phone.type("Your handicap", "55")
    phone.click("Ask to play")
    expect phone.is_visible("Enter a handicap from 0 to 54.")
    phone.type("Your handicap", "12")
    phone.click("Ask to play")
    wait(2s)
    desk.click("Add ann")
    desk.type("olga's handicap", "7")
    desk.click("Add olga")
    wait(2s)

    phone.click("Go to the round")
    expect phone.texts(css(".golfers small")) == ["Handicap 12", "Handicap 7"]
    expect phone.texts(css(".hole-order li")) == ["2", "3", "1"]
    expect not phone.is_visible("Edit course") and not phone.is_visible("Remove olga")
    phone.click("Drop out")
    phone.click("Yes, drop out")
    expect phone.is_visible("No rounds yet")
  })
}

test "an organizer corrects a handicap, removes a golfer and declines another"
    with scenarios, test_tabs {
  play(() => {
    (olga, bo) = (joined("olga"), joined("bo"))
    id = olga.send(Server.rounds.create(heath()))
    _ = ask_and_add(olga, id, joined("ann"), 9)
    bo.send(Server.invitations.ask(id, 30))

    tab = olga.open_tab("/rounds/{id}")
    tab.click("Change ann's handicap")
    tab.type("Handicap", "19")
    tab.click("Save")
    expect tab.texts(css(".golfers small")) == ["Handicap 19"]
    tab.click("Remove ann")
    tab.click("Remove")
    expect tab.count(css(".golfers li")) == 0
    tab.click("Decline bo")
    expect bo.send(Server.invitations.open(id)).status is :may_ask
  })
}

test "an outsider who is sent the round's own address can ask to play" with scenarios, test_tabs {
  play(() => {
    id = joined("olga").send(Server.rounds.create(heath()))
    tab = joined("ann").open_tab("/rounds/{id}")
    expect tab.is_visible(not_in_round)
    tab.click("Ask to play in it")
    expect tab.is_visible("Skins at Heath")
  })
}

test "asking again doesn't change the handicap under the organizer's thumb"
    with scenarios, test_tabs {
  play(() => {
    (olga, bo) = (joined("olga"), joined("bo"))
    id = olga.send(Server.rounds.create(heath()))
    bo.send(Server.invitations.ask(id, 5))
    tab = olga.open_tab("/rounds/{id}")
    expect tab.value("bo's handicap") == "5"
    bo.send(Server.invitations.ask(id, 54))
    wait(2s)
    tab.click("Add bo")
    expect tab.texts(css(".golfers small")) == ["Handicap 5"]
  })
}

test "each golfer is added at the handicap that the organizer read or typed, whatever others do" (
  seed: u32,
) with scenarios, test_tabs {
  set_time_limit(2m)
  play(() => {
    // Olga knows Ann from Ann's own round, and Bo has asked to play.
    (olga, ann, bo) = (joined("olga"), joined("ann"), joined("bo"))
    (id, anns) = (olga.send(Server.rounds.create(heath())), ann.send(Server.rounds.create(heath())))
    ann_id = ann.send(Server.rounds.overview(anns)).my_id
    ann.send(Server.golfers.add(anns, ann_id, 1))
    bo.send(Server.invitations.ask(id, 2))
    _ = ask_and_add(ann, anns, olga, 3)

    tab = olga.open_tab("/rounds/{id}")
    names = ["ann", "bo", "olga"]
    var rng = random.new(seed), meant = [1, 2, 3]
    for _ in 0..4 {
      (who, handicap) = (rng.below(3), Handicap(rng.below(55)))
      if rng.below(3) == 0 {
        tab.type("{names[who]}'s handicap", "{handicap}")
        meant[who] = handicap
      } else if ann.send(Server.golfers.roster(anns)).golfers
            .first_where(it => it.name == names[who])
          is some(regular) {
        _ = ann.send(
          Server.golfers.set_handicap(anns, regular.id, Edit.of(regular.handicap, handicap))
        )
      } else {
        bo.send(Server.invitations.ask(id, handicap))
      }

      wait(2s)
    }

    for button in ["Invite ann", "Add bo", "Add olga"] { tab.click(button) }
    ann.send(accepting(ann, id))
    wait(2s)
    expect tab.texts(css(".golfers small")) == meant.map(it => "Handicap {it}")
  })
}

// ## Plus handicaps

const no_plus = "There are no plus handicaps. Enter one from 0 to 54."

test "a plus handicap is refused in a request to play, and when its sender is let in"
    with scenarios, test_tabs {
  play(() => {
    game = teed_off()
    (phone, desk) = (joined("flo").open_tab("/join/{game.id}"), game.open(game.organizer()))
    for typed in ["+2", " +2", "+0"] {
      phone.type("Your handicap", typed)
      phone.click("Ask to play")
      wait(2s)
      expect phone.texts(css(".field-error")) == [no_plus] and not desk.is_visible("Let flo in")
    }

    phone.type("Your handicap", "2")
    phone.click("Ask to play")
    wait(2s)
    expect desk.value("flo's handicap") == "2"
    desk.type("flo's handicap", "+2")
    desk.click("Let flo in")
    expect desk.texts(css(".field-error")) == [no_plus] and game.scorecard().cards.size == 3
  })
}

test "a plus handicap is refused in setup, for someone who is added, invited or already in"
    with scenarios, test_tabs {
  play(() => {
    game = planned()
    _ = game.asker("flo")
    _ = player(game.olga, game.olga.send(Server.rounds.create(heath())), "gus", 9)
    (desk, before) = (game.open(game.organizer()), game.roster())
    desk.click("Change bo's handicap")
    (field, typed, button) = each(
      ("flo's handicap", "+2", "Add flo"),
      ("gus's handicap", "+2", "Invite gus"),
      ("Handicap", "+3", "Save"),
    )
    desk.type(field, typed)
    desk.click(button)
    expect desk.texts(css(".field-error")) == [no_plus]
    expect game.roster() == before
  })
}

// A reload puts back what was typed, without any key being pressed.
test "wherever a handicap is typed, only a plain number from 0 to 54 is saved" (seed: u32)
    with scenarios, test_tabs {
  set_time_limit(2m)
  play(() => {
    var rng = random.new(seed)
    place = each(0..4)
    game = if place == 3 { teed_off() } else { planned() }
    person = if place == 0 { joined("flo") } else { game.asker("flo").client }
    tab = if place == 0 { person.open_tab("/join/{game.id}") } else { game.open(game.organizer()) }
    (field, button) = [
      ("Your handicap", "Ask to play"),
      ("flo's handicap", "Add flo"),
      ("Handicap", "Save"),
      ("flo's handicap", "Let flo in"),
    ][place]

    if place == 2 { tab.click("Change bo's handicap") }
    before = game.roster()
    for _ in 0..4 {
      (number, gap) = (rng.below(70), " ".repeat(rng.below(2)))
      (typed, refusal) = match rng.below(6) {
        0 => ("{gap}-{number + 1}", "Enter a handicap from 0 to 54.")
        1 => ("{gap}{number + 55}", "Enter a handicap from 0 to 54.")
        2 => ("{number}{gap}+", no_plus)
        3 => ("+{gap}{number}", no_plus)
        else => ("{gap}+{number}", no_plus)
      }

      tab.type(field, typed)
      if place != 2 and rng.below(3) == 0 { tab.reload() }
      expect tab.value(field) == typed
      tab.click(button)
      expect tab.texts(css(".field-error")) == [refusal] and game.roster() == before
    }

    handicap = rng.below(55)
    tab.type(field, "{handicap}")
    tab.click(button)
    saved = game.roster()
    name = if place == 2 { "bo" } else { "flo" }
    people = if place == 0 { saved.requests } else { saved.golfers }
    expect people.first_where(it => it.name == name)?.handicap == handicap
  })
}
