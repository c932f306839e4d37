import tasks
import test_tabs { css }
import server/scenarios { wait }
import ./fixtures {
  Game, Player, accepting, answer, heath, listed, not_in_round, only_organizer, teed_off,
  teeing_off, too_few_golfers,
}
import ./golfers
import ./home
import ./main { play }
import ./rounds
import ./scorecards

const changed = "The invitations have just changed. Check them before you tee off."

// Olga sets up another round, and invites these golfers off 9. Returns its id.
fn inviting(game: Game, golfers: [Player], day: Str = "2027-03-13") -> Text {
  id = game.olga.send(Server.rounds.create(heath(day: day)))
  for golfer in golfers { game.olga.send(Server.golfers.add(id, golfer.id, 9)) }
  id
}

test "a regular is only invited, and is no golfer until they accept" with scenarios, test_tabs {
  play(() => {
    game = teed_off()
    (ann, cy) = (game.ann.client, game.cy.client)
    id = cy.send(Server.rounds.create(heath(day: "2027-03-13")))
    cy.send(Server.golfers.add(id, game.cy.id, 5))
    cy.send(Server.golfers.add(id, game.ann.id, 54))
    expect listed(cy.send(Server.golfers.roster(id)).golfers) == ["cy 5"]
    desk = cy.open_tab("/rounds/{id}")
    desk.click("Tee off")
    expect desk.has_text(css("body"), too_few_golfers)
    expect answer(cy, Server.golfers.add(id, game.ann.id, 9)) == "They're already invited."

    expect answer(ann, Server.rounds.overview(id)) == not_in_round
    expect answer(ann, Server.golfers.roster(id)) == not_in_round
    expect answer(ann, Server.scorecards.get(id)) == not_in_round
    expect answer(ann, Server.invitations.ask(id, 0))
      == "You've been invited to this round, so accept or decline that."
    expect ann.send(Server.home.rounds()).map(it => it.id) == [game.id]
    second = cy.send(Server.rounds.create(heath(day: "2027-03-20")))
    expect listed(cy.send(Server.golfers.roster(second)).regulars) == ["ann 0", "bo 2", "cy 5"]

    tab = ann.open_tab("/join/{id}")
    expect tab.texts(css("hgroup > *"))
      == ["Skins at Heath", "Saturday, March 13, 2027 · Organized by cy"]
    expect tab.texts(css(".offer")) == ["You're invited, with a handicap of 54."]
    for button in ["Accept Heath, Mar 13, 2027", "Go to the round"] { tab.click(button) }
    expect tab.texts(css(".golfers small")) == ["Handicap 54", "Handicap 5"]
    expect answer(cy, teeing_off(id)) == "accepted"
  })
}

test "an invitation isn't accepted on other terms than those that were shown" with scenarios {
  play(() => {
    game = teed_off()
    (id, ann) = (inviting(game, [game.ann]), game.ann.client)
    stale = accepting(ann, id)
    expect answer(game.bo.client, stale) == not_open
    if each(true, false) {
      ann.send(Server.invitations.turn_down(id))
      game.olga.send(Server.golfers.add(id, game.ann.id, 54))
    } else {
      saved = game.olga.send(Server.rounds.overview(id)).details
      _ = game.olga.send(Server.rounds.update(id, calls.Edit.of(saved, heath(day: "2027-04-03"))))
    }

    expect answer(ann, stale) == "The invitation has just changed. Check it before you accept."
    ann.send(accepting(ann, id))
    expect answer(ann, Server.invitations.turn_down(id)) == not_open
  })
}

test "of an Accept and a Tee off that race, just one goes through" with scenarios {
  play(() => {
    game = teed_off()
    (id, cy) = (inviting(game, [game.ann, game.bo, game.cy]), game.cy.client)
    for golfer in [game.ann, game.bo] { golfer.client.send(accepting(golfer.client, id)) }
    (tee_off, accept) = (teeing_off(id, left_out: [game.cy.id]), accepting(cy, id))
    answers = simulate(only: [], () => tasks.map_index(2, i => {
      if i == 0 { answer(game.olga, tee_off) } else { answer(cy, accept) }
    }))

    status = cy.send(Server.invitations.open(id)).status
    expect (status == :belongs and answers == [changed, "accepted"])
      or (status == :may_ask and answers == ["accepted", not_open])
  })
}

test "invitations wait on the first screen, below a golfer's own rounds" with scenarios, test_tabs {
  play(() => {
    game = teed_off()
    ids = ["2027-03-20", "2027-03-13", "2027-03-27"].map(day => inviting(game, [game.ann], day))
    expect game.bo.client.open_tab("/").texts(css("main h2")) == ["In play"]
    tab = game.ann.client.open_tab("/")
    expect tab.texts(css("main h2")) == ["In play", "Invitations"]
    expect tab.texts(css(".invitation hgroup p"))
      == [13, 20, 27].map(day => "Mar {day}, 2027 · Organized by olga")
    expect tab.texts(css(".invitation h3, .offer"))[..2]
      == ["Heath", "You're invited, with a handicap of 9."]

    for button in ["Accept Heath, Mar 20, 2027", "Decline Heath, Mar 13, 2027"] {
      tab.click(button)
    }

    game.olga.send(Server.rounds.delete(ids[2]))
    wait(2s)
    expect tab.texts(css("main h2")) == ["In play", "Coming up"]
    expect tab.texts(css(".date b")) == ["6", "20"]
  })
}

test "an invitation that's declined or withdrawn can't be accepted, but asking still works"
    with scenarios, test_tabs {
  play(() => {
    game = teed_off()
    (id, ann, bo) = (inviting(game, [game.ann, game.bo]), game.ann.client, game.bo.client)
    (anns, bos) = (accepting(ann, id), accepting(bo, id))
    desk = game.olga.open_tab("/rounds/{id}")
    expect desk.texts(css(".invited small")) == List.filled(2, "Handicap 9 · No answer yet")
    expect desk.is_visible("Invite cy") and not desk.is_visible("Invite bo")

    phone = ann.open_tab("/join/{id}")
    phone.click("Decline Heath, Mar 13, 2027")
    wait(2s)
    desk.click("Withdraw bo's invitation")
    expect desk.count(css(".invited li")) == 0 and desk.is_visible("Invite bo")
    expect answer(ann, anns) == "That invitation is no longer open."
    expect answer(bo, bos) == "That invitation is no longer open."

    phone.type("Your handicap", "12")
    phone.click("Ask to play")
    wait(2s)
    desk.click("Add ann")
    expect listed(ann.send(Server.golfers.roster(id)).golfers) == ["ann 12"]
  })
}

test "only the organizer sees who is invited, or withdraws an invitation" with scenarios {
  play(() => {
    game = teed_off()
    (id, ann) = (inviting(game, [game.ann, game.bo]), game.ann.client)
    ann.send(accepting(ann, id))
    expect listed(game.olga.send(Server.golfers.roster(id)).invited) == ["bo 9"]
    expect ann.send(Server.golfers.roster(id)).invited.is_empty()
    expect answer(ann, Server.invitations.withdraw(id, game.bo.id)) == only_organizer
    expect answer(game.olga, Server.invitations.withdraw(id, game.ann.id)) == not_open
  })
}

test "teeing off names who would be left out, and cancels their invitation for good"
    with scenarios, test_tabs {
  play(() => {
    game = teed_off()
    (id, olga, cy) = (inviting(game, [game.ann, game.bo, game.cy]), game.olga, game.cy.client)
    for golfer in [game.ann, game.bo] { golfer.client.send(accepting(golfer.client, id)) }
    stale = accepting(cy, id)
    expect answer(olga, teeing_off(id)) == changed

    desk = olga.open_tab("/rounds/{id}")
    for button in ["Tee off", "Cancel"] { desk.click(button) }
    expect cy.send(Server.invitations.waiting()).size == 1
    desk.click("Tee off")
    expect desk.is_visible("Tee off without cy?")
    desk.click("Tee off anyway")
    expect desk.is_visible("Finish round") and cy.send(Server.invitations.waiting()).is_empty()
    expect answer(cy, stale) == not_open

    olga.send(Server.rounds.back_to_setup(id))
    expect answer(cy, stale) == not_open
    olga.send(Server.golfers.add(id, game.cy.id, 5))
    expect cy.send(Server.invitations.open(id)).status == :invited(5)
  })
}
