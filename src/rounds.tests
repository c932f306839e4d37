import tasks
import test_tabs { css }
import server/backend { fake_user }
import server/saved_state
import server/scenarios { wait }
import ./account
import ./account { joined }
import ./fixtures {
  accepting, answer, golfer_has_scores, heath, no_such_golfer, not_in_play, not_in_round,
  not_in_setup, only_organizer, player, round_has_scores, round_is_finished, skins_have_changed,
  teed_off, teeing_off, too_few_golfers,
}
import ./golfers
import ./home
import ./invitations
import ./main { play }
import ./scores

test "an organizer sets up a course, and is told of a slip in it" with scenarios, test_tabs {
  play(() => {
    olga = joined("olga")
    tab = olga.open_tab("/")
    tab.click("New round")
    expect tab.value("Date") == "2027-03-06"  // A scene starts on the Monday before.
    tab.type("Course", "Heath")
    tab.type("Holes, hardest first", "3, 1")
    tab.click("Create round")
    expect tab.is_visible("Hole 2 is missing.")

    tab.type("Holes, hardest first", "3, 1, 2")
    tab.type("Par for hole 2", "3")
    tab.click("Create round")
    id = copy olga.send(Server.home.rounds())[0].id
    saved = olga.send(Server.rounds.overview(id)).details
    expect tab.address() == "/rounds/{id}"
    expect saved.order == "3 1 2" and saved.pars[..3] == [4, 3, 4]
  })
}

test "a course that's half entered is still there after a reload, or a look at another screen"
    with scenarios, test_tabs {
  play(() => {
    olga = joined("olga")
    id = olga.send(Server.rounds.create(heath()))
    tab = match each(0..3) {
      0 => olga.open_tab("/new")
      1 => olga.open_tab("/rounds/{id}/again")
      else => olga.open_tab("/rounds/{id}/course")
    }

    entries = [("Course", "Links"), ("Holes, hardest first", "4 1 2 3"), ("Par for hole 4", "5")]
    for (field, text) in entries { tab.type(field, text) }
    wait(2s)
    if each(true, false) {
      tab.reload()
    } else {
      tab.click("Season")
      tab.back()
    }

    for (field, text) in entries { expect tab.value(field) == text }
  })
}

test "a course that was saved or canceled doesn't come back as a draft" with scenarios, test_tabs {
  play(() => {
    tab = joined("olga").open_tab("/new")
    tab.type("Course", "Heath")
    tab.type("Holes, hardest first", "2 1")
    wait(2s)
    for button in ["Create round", "Edit course"] { tab.click(button) }
    tab.type("Course", "Links")
    wait(2s)
    for button in ["Cancel", "Edit course"] { tab.click(button) }
    expect tab.value("Course") == "Heath"
    tab.visit("/new")
    expect tab.value("Course") == ""
  })
}

test "an organizer drags a hole to make it the hardest" with scenarios, test_tabs {
  play(() => {
    olga = joined("olga")
    id = olga.send(Server.rounds.create(heath("2 3 1")))
    tab = olga.open_tab("/rounds/{id}/course")
    tab.focus(css(".difficulty li:nth-child(2) button"))
    for key in ["space", "left", "space"] { tab.press(key) }
    expect tab.value("Holes, hardest first") == "3 2 1"
    tab.click("Save")
    expect olga.send(Server.rounds.overview(id)).details.order == "3 2 1"
  })
}

test "a course isn't changed by a stranger, from an old screen, or to nonsense" with scenarios {
  play(() => {
    (olga, mal) = (joined("olga"), joined("mal"))
    id = olga.send(Server.rounds.create(heath()))
    reorder = Server.rounds.update(id, Edit.of(heath(), heath("1 2 3")))
    expect answer(mal, Server.rounds.overview(id)) == not_in_round
    expect answer(mal, reorder) == not_in_round

    saved = olga.send(Server.rounds.overview(id)).details
    expect answer(olga, Server.rounds.update(id, Edit.of(saved, heath("1 1"))))
      == "Hole 1 is listed twice."
    expect answer(olga, Server.rounds.create(Details { ..heath(), pars: [] }))
      == "Give a par for each of the 18 holes."
    expect answer(olga, Server.rounds.update(id, Edit.of(saved, heath("1 2 3")))) == "accepted"
    expect olga.send(Server.rounds.update(id, Edit.of(saved, heath("3 2 1")))) fails e
      and e.code == "changed_elsewhere"
  })
}

test "it takes two golfers to tee off, even on a date that has passed" with scenarios {
  play(() => {
    olga = joined("olga")
    id = olga.send(Server.rounds.create(heath(day: "2026-05-02")))
    ann = player(olga, id, "ann", 0)
    expect answer(olga, teeing_off(id)) == too_few_golfers
    _ = player(olga, id, "bo", 0)
    expect answer(ann.client, teeing_off(id)) == only_organizer
    expect answer(ann.client, Server.rounds.delete(id)) == only_organizer
    expect answer(olga, teeing_off(id)) == "accepted"
  })
}

test "the terms are fixed while a round is in play" with scenarios {
  play(() => {
    game = teed_off()
    id = game.id
    expect answer(game.olga, Server.golfers.set_handicap(id, game.ann.id, Edit.of(0, 9)))
      == not_in_play
    expect answer(game.olga, Server.golfers.remove(id, game.ann.id)) == not_in_play
    expect answer(game.olga, Server.rounds.update(id, Edit.of(heath(), heath()))) == not_in_play
    expect answer(game.olga, Server.rounds.delete(id)) == not_in_play
    expect answer(game.ann.client, Server.golfers.drop_out(id)) == not_in_play
  })
}

test "going back to setup keeps the golfers' scores, and removes every approval" with scenarios {
  play(() => {
    game = teed_off()
    (id, olga) = (game.id, game.olga)
    game.play_hole(1, 4, 5, 6)
    expect answer(game.bo.client, Server.rounds.back_to_setup(id)) == only_organizer
    olga.send(Server.rounds.back_to_setup(id))
    expect answer(game.bo.client, game.vouching(game.ann, 1, 4)) == not_in_setup

    shortened = Edit.of(olga.send(Server.rounds.overview(id)).details, heath("2 3 4"))
    expect answer(olga, Server.rounds.update(id, shortened))
      == "Hole 1 has scores, so it can't be left out."
    expect answer(olga, Server.rounds.delete(id)) == round_has_scores
    expect answer(olga, Server.golfers.remove(id, game.ann.id)) == golfer_has_scores

    _ = olga.send(Server.golfers.set_handicap(id, game.bo.id, Edit.of(2, 8)))
    olga.send(teeing_off(id))
    expect game.cards() == ["4 - - -", "5 - - -", "6 - - -"]
    squares = game.scorecard().cards.flat_map(card => card.squares)
    expect squares.all(it => it.voucher is none and not it.is_filled_in_by_me)
    game.play_hole(1, 4, 5, 6)  // net 4, 3, 5
    expect game.skins() == "0 1 0, 0 carried, 3 to play"
  })
}

test "going back to setup erases the organizer's pick-ups, so a no-show can be removed"
    with scenarios, test_tabs {
  play(() => {
    game = teed_off()
    (id, olga) = (game.id, game.olga)
    game.bo.client.send(game.picking_up(1))
    for golfer in [game.bo, game.cy] { olga.send(Server.scores.pick_up_rest(id, golfer.id)) }
    desk = olga.open_tab("/rounds/{id}")
    for button in ["More", "Back to setup"] { desk.click(button) }
    expect desk.has_text(css("dialog"), "you marked on other golfers' cards will be erased.")
    desk.click("Go back")

    expect game.cards() == ["- - - -", "X - - -", "- - - -"]
    expect answer(olga, Server.golfers.remove(id, game.cy.id)) == "accepted"
    expect answer(olga, Server.golfers.remove(id, game.bo.id)) == golfer_has_scores
    expect answer(olga, Server.rounds.delete(id)) == round_has_scores
    shortened = Edit.of(olga.send(Server.rounds.overview(id)).details, heath("2 3 4"))
    expect answer(olga, Server.rounds.update(id, shortened))
      == "Hole 1 has scores, so it can't be left out."
  })
}

test "a round is finished as the organizer saw it, and is then locked until reopened"
    with scenarios {
  play(() => {
    game = teed_off()
    stale = game.finishing()
    game.play_hole(1, 4, 5, 6)
    expect answer(game.olga, stale) == skins_have_changed
    expect answer(game.ann.client, game.finishing()) == only_organizer
    game.olga.send(game.finishing())

    take_back = Server.scores.take_back_vouch(game.id, game.ann.id, 1)
    expect answer(game.bo.client, take_back) == round_is_finished
    expect answer(game.bo.client, game.entering(1, 2, over: 5)) == round_is_finished
    expect answer(game.bo.client, Server.rounds.reopen(game.id)) == only_organizer
    game.olga.send(Server.rounds.reopen(game.id))
    expect game.skins() == "1 0 0, 0 carried, 3 to play"
    expect answer(game.bo.client, take_back) == "accepted"
  })
}

test "a round isn't finished if a skin has just passed to the winner's namesake" with scenarios {
  play(() => {
    game = teed_off()
    _ = game.bo.client.send(Server.account.rename(Edit.of("bo", "ann")))
    game.play_hole(1, 3, 5, 6)
    stale = game.finishing()
    game.bo.client.send(game.entering(1, 2, over: 5))
    game.cy.client.send(game.vouching(game.bo, 1, 2))
    expect answer(game.olga, stale) == skins_have_changed
  })
}

test "play goes on without a golfer who has gone home, once that's vouched for"
    with scenarios, test_tabs {
  play(() => {
    game = teed_off()
    game.play_hole(1, 5, 5, 4)
    game.ann.client.send(game.entering(2, 3))
    game.bo.client.send(game.entering(2, 5))
    game.bo.client.send(game.vouching(game.ann, 2, 3))
    game.ann.client.send(game.vouching(game.bo, 2, 5))
    expect answer(game.bo.client, Server.scores.pick_up_rest(game.id, game.cy.id)) == only_organizer
    expect answer(game.olga, Server.scores.pick_up_rest(game.id, "nobody")) == no_such_golfer

    desk = game.olga.open_tab("/rounds/{game.id}")
    for button in ["More", "cy has gone home", "Mark as picked up"] { desk.click(button) }
    expect game.skins() == "0 0 1, 0 carried, 3 to play"
    game.open(game.bo).click("Vouch for 3 scores from cy")
    expect game.skins() == "1 0 1, 0 carried, 2 to play"
  })
}

test "a golfer's screen follows the organizer through every stage" with scenarios, test_tabs {
  play(() => {
    game = teed_off()
    game.play_hole(1, 3, 5, 5)
    game.play_hole(2, 3, 4, 5)
    (desk, phone) = (game.olga.open_tab("/rounds/{game.id}"), game.open(game.ann))
    expect phone.is_visible("Score 4") and not phone.is_visible("Finish round")

    desk.click("Finish round")
    expect desk.is_visible("It isn't over. 3 skins would go to nobody.")
    desk.click("Finish")
    wait(2s)
    expect phone.is_visible("ann wins with 1 skin") and not phone.is_visible("Score 4")
    expect phone.texts(css(".purse div > *")) == ["Won", "1", "Carried", "1", "Unplayed", "2"]

    for button in ["Reopen", "More", "Back to setup", "Go back"] { desk.click(button) }
    wait(2s)
    expect phone.is_visible("Invite your group")
    desk.click("Tee off")
    wait(2s)
    expect phone.texts(css(".purse dd")) == ["0", "0", "4"]
  })
}

test "a round in which every hole is tied finishes with no winner" with scenarios, test_tabs {
  play(() => {
    game = teed_off()
    for at, bos in [4, 5, 4, 5] { game.play_hole(at + 1, 4, bos, 9) }
    desk = game.open(game.organizer())
    desk.click("Finish round")
    expect desk.is_visible("Its scores will be locked, and count toward the season.")
    desk.click("Finish")
    expect desk.texts(css(".news h2")) == ["Nobody won a skin"]
    expect desk.texts(css(".purse div > *")) == ["Won", "0", "Carried", "4", "Unplayed", "0"]
  })
}

test "two golfers who share the lead tie when the round ends early" with scenarios, test_tabs {
  play(() => {
    game = teed_off()
    game.play_hole(1, 3, 7, 8)
    game.play_hole(2, 7, 3, 8)
    expect game.olga.open_tab("/").texts(css(".progress-text")) == ["ann and bo lead with 1 skin"]
    game.olga.send(game.finishing())
    expect game.open(game.ann).texts(css(".news > *")) == [
      "ann and bo tie with 1 skin each",
      "The round ended early, and its undecided skins go to nobody.",
    ]
  })
}

test "a round isn't finished if its skins change while the question is open"
    with scenarios, test_tabs {
  play(() => {
    game = teed_off()
    game.play_hole(1, 3, 5, 5)
    desk = game.olga.open_tab("/rounds/{game.id}")
    desk.click("Finish round")
    game.bo.client.send(game.entering(1, 6, over: 5))
    wait(2s)
    desk.click("Finish")
    expect desk.has_text(css("body"), "The skins have just changed.")
  })
}

test "a deleted round goes for its golfers too" with scenarios, test_tabs {
  play(() => {
    (olga, bo) = (joined("olga"), joined("bo"))
    id = olga.send(Server.rounds.create(heath()))
    ann = player(olga, id, "ann", 0)
    bo.send(Server.invitations.ask(id, 9))
    tab = olga.open_tab("/rounds/{id}")
    for button in ["Delete round", "Delete"] { tab.click(button) }
    expect tab.is_visible("No rounds yet") and ann.client.send(Server.home.rounds()).is_empty()
    expect answer(bo, Server.invitations.open(id))
      == "That link is wrong, or its round has been deleted."
  })
}

test "playing again copies the course, and offers the same golfers" with scenarios, test_tabs {
  play(() => {
    game = teed_off()
    game.olga.send(game.finishing())
    tab = game.open(game.bo)
    tab.click("Play again")
    expect tab.value("Course") == "Heath" and tab.value("Par for hole 3") == "5"
    for button in ["Create round", "Add bo", "Invite cy"] { tab.click(button) }
    game.cy.client.send(accepting(game.cy.client, tab.address().cut_last('/').1 else ""))
    wait(2s)
    expect tab.texts(css(".hole-order li")) == ["2", "4", "1", "3"]
    expect tab.texts(css(".golfers small")) == ["Handicap 2", "Handicap 5"]
  })
}

// ## The limits on creating rounds

const too_many_unfinished =
  "You've reached the limit of 20 unfinished rounds. Finish or delete some first."

test "an organizer with 20 unfinished rounds can reopen another, but not create one"
    with scenarios, test_tabs {
  play(() => {
    game = teed_off()
    for _ in 1..20 { _ = game.rematch("2027-03-13") }
    create = Server.rounds.create(heath())
    expect answer(game.olga, create) == too_many_unfinished
    expect game.ann.client.send(Server.home.rounds()).size == 20
    expect answer(game.ann.client, create) == "accepted"

    game.olga.send(game.finishing())
    expect answer(game.olga, create) == "accepted"
    expect answer(game.olga, Server.rounds.reopen(game.id)) == "accepted"
    tab = game.olga.open_tab("/rounds/{game.id}/again")
    tab.click("Create round")
    expect tab.is_visible(too_many_unfinished)
  })
}

test "of three requests that race for the 20th round, one gets it" with scenarios {
  play(() => {
    (olga, create) = (joined("olga"), Server.rounds.create(heath()))
    for _ in 0..19 { _ = olga.send(create) }
    simulate(only: [], () => { _ = tasks.map_index(3, _ => olga.post_call(create)) })
    expect olga.send(Server.home.rounds()).size == 20
  })
}

test "an organizer's 1,000th round is their last, until they delete one" {
  var db = State {}, tx = saved_state.fake_tx("olga", Moment.epoch())
  (olga, details) = (fake_user("olga"), heath())
  finished = Round {
    organizer_id: "olga",
    day: details.day,
    course: course_of(details),
    stage: :finished,
  }

  for i in 0..999 { db.rounds.insert("r{i}", finished) }

  last = create(olga, edit db, edit tx, details)
  expect create(olga, edit db, edit tx, details) fails calls.CallError(e)
    and e.message == "You've reached the limit of 1,000 rounds for one organizer."
  expect create(fake_user("ann"), edit db, edit tx, details) succeeds
  delete(olga, edit db, last)
  expect create(olga, edit db, edit tx, details) succeeds
}
