import calls { Edit, Seen }
import server/access_test { Customer }
import server/request_search
import server/scenarios { TestClient, anonymous }
import server/two_worlds
import ../share/score { HoleMark, Mark }
import ./account
import ./account { joined, signed_in }
import ./fixtures { Game, accepting, ask_and_add, heath, marking, teed_off, teeing_off }
import ./golfers
import ./groups
import ./invitations
import ./main { play }
import ./people { invited }
import ./rounds { Details }
import ./scorecards
import ./scores

// This fails if a user can see or change what's another's, or use what's only for staff. It finds
// each export by itself. Whatever is meant to be shared is listed here.
test "each route keeps users apart" with scenarios {
  set_time_limit(5m)
  access_test.run(play, set_up_users, [
    :shared("/_calls/account/join"),
    :shared("/_calls/reset/*"),
    // A round's link works for whoever has it.
    :shared_input("/_calls/invitations/open", "id"),
    :shared_input("/_calls/invitations/ask", "id"),
  ])
}

// The test above lets a `:shared` route send anything. This one plays a scene twice, changing only
// a secret, and fails if any route then sends an outsider something different.
test "only staff can tell what a member's email address is" with scenarios {
  set_time_limit(5m)
  two_worlds.run(play, worlds => {
    (admin, (bo, _)) = (signed_in("admin"), invited("bo"))
    _ = worlds.secretly_either(
      owner: admin,
      outsiders: [bo, anonymous()],
      () => admin.post_call(Server.people.invite("Ann", "ann@example.com", :member)),
      () => admin.post_call(Server.people.invite("Ann", "amy@example.com", :member)),
    )

    admins = admin.send(Server.rounds.create(heath()))
    start_playing(admin, bo, admins)
    admin.send(Server.rounds.back_to_setup(admins))
    admin.send(teeing_off(admins))
    _ = bo.send(Server.account.rename(Edit.of("bo", "bo")))
    id = bo.send(Server.rounds.create(heath()))
    saved = bo.send(Server.rounds.overview(id)).details
    _ = bo.send(Server.rounds.update(id, Edit.of(saved, saved)))
  })
}

test "nobody outside a round can tell what was scored in it" with scenarios {
  set_time_limit(20m)
  two_worlds.run(play, worlds => {
    (game, (mal, _), admin) = (teed_off(), invited("mal"), signed_in("admin"))
    _ = worlds.secretly_either(
      owner: game.ann.client,
      outsiders: [mal, admin, anonymous()],
      () => game.ann.client.post_call(game.entering(1, 4)),
      () => game.ann.client.post_call(game.entering(1, 9)),
    )

    for (organizer, partner) in [(admin, mal), (mal, admin)] {
      id = organizer.send(Server.rounds.create(heath()))
      start_playing(organizer, partner, id)
      join_late(organizer, game.bo.client, id)
    }
  })
}

// privacy.stet only covers the exports that it names, but this test and the one above find new ones
// too.
test "someone who has only asked to play can't tell who else is in a round" with scenarios {
  set_time_limit(20m)
  two_worlds.run(play, worlds => {
    (game, (mal, _), admin) = (teed_off(), invited("mal"), signed_in("admin"))
    id = game.olga.send(Server.rounds.create(heath()))
    mal.send(Server.invitations.ask(id, 9))
    _ = worlds.secretly(
      owner: game.olga,
      outsiders: [mal, admin, anonymous()],
      () => fill(game, id),
    )
    start_playing(admin, mal, admin.send(Server.rounds.create(heath())))
    start_playing(mal, admin, mal.send(Server.rounds.create(heath())))
  })
}

test "nor can someone who is invited, until they accept" with scenarios {
  set_time_limit(5m)
  two_worlds.run(play, except: ["POST /_calls/invitations/accept"], scene: worlds => {
    (game, _) = (teed_off(), invited("mal"))
    id = game.olga.send(Server.rounds.create(heath()))
    game.olga.send(Server.golfers.add(id, game.cy.id, 5))
    _ = worlds.secretly(owner: game.olga, outsiders: [game.cy.client], () => fill(game, id))
    start_playing(game.cy.client, game.olga, game.cy.client.send(Server.rounds.create(heath())))
  })
}

// Makes Ann a golfer in that round, in a group, and invites Bo.
fn fill(game: Game, id: Str) -> scenarios.Reply {
  game.olga.send(Server.golfers.add(id, game.ann.id, 17))
  game.ann.client.send(accepting(game.ann.client, id))
  game.olga.send(Server.groups.move(id, game.ann.id, 7))
  game.olga.post_call(Server.golfers.add(id, game.bo.id, 18))
}

// This sends thousands of generated requests. A panic or a 500 means that a refusal is missing.
test "no request breaks a rule" (seed: request_search.Seed) with scenarios {
  set_time_limit(5m)
  request_search.run(play, seed, set_up_users, requests: 250)
}

// List what a lower role may use after `except`, so that a route that's added later is refused too.
const only_for_admins = """
  /_calls/people/* except /_calls/people/list /_calls/people/invite /_calls/people/withdraw
  /_calls/people/set_disabled
  """

// This is called for each of two users, on one server. If the test can't make an export work, it
// prints a line to add here, and a release waits for that.
fn set_up_users(name: Str) -> Customer {
  (user, signed_out, admin) = (joined(name), joined("old-{name}"), signed_in("admin"))
  expect signed_out.post("/_calls/sign_out", "").status() == 204
  ((clerk, _), (leaver, leaver_id)) =
    (invited("clerk-{name}", :staff), invited("left-{name}", :staff))
  admin.send(Server.people.set_role(invited("promoted-{name}").1, :staff))
  (partner, hopeful) = (joined("partner-{name}"), joined("hopeful-{name}"))
  details = Details { ..heath(), course_name: "{name} links" }
  planned = user.send(Server.rounds.create(details))
  _ = ask_and_add(user, planned, partner, 9)
  user_id = user.send(Server.rounds.overview(planned)).my_id
  user.send(Server.golfers.add(planned, user_id, 3))
  regroup(user, user_id, planned)
  add_a_line(user, planned)
  playing = user.send(Server.rounds.create(details))
  start_playing(user, partner, playing)
  join_late(user, hopeful, playing)
  saved = user.send(Server.rounds.overview(planned)).details
  _ = user.send(Server.rounds.update(planned, Edit.of(saved, Details { ..saved, order: "2 3" })))
  hopeful.send(Server.invitations.ask(planned, 30))
  hopeful_id = copy user.send(Server.golfers.roster(planned)).requests[0].id
  user.send(Server.invitations.decline(planned, hopeful_id))
  hopeful.send(Server.invitations.ask(planned, 20))
  partner.send(Server.golfers.add(partner.send(Server.rounds.create(details)), user_id, 3))
  Customer {
    people: [user, partner, hopeful],
    staff: [copy admin, copy clerk],  // They may see every user's account.
    staff_only: ["/_calls/people/*"],
    refused: [(signed_out, "/_calls/account/my_name"), (clerk, only_for_admins)],
    leavers: [(leaver, admin.new_call(Server.people.set_disabled(leaver_id, true)))],
  }
}

// The test copies these calls, which only work in this order.
fn start_playing(organizer: TestClient, partner: TestClient, id: Str) {
  organizer.send(Server.golfers.add(id, organizer.send(Server.rounds.overview(id)).my_id, 3))
  partner_id = ask_and_add(organizer, id, partner, 9)
  _ = organizer.send(Server.golfers.set_handicap(id, partner_id, Edit.of(9, 8)))
  organizer.send(Server.invitations.decline(id, partner_id))
  regroup(organizer, partner_id, id)
  organizer.send(teeing_off(id))

  marks: List<HoleMark> = [
    HoleMark { hole: 1, mark: :holed(4) },
    HoleMark { hole: 2, mark: :holed(5) },
  ]
  for it in marks { partner.send(marking(id, it.hole, it.mark)) }

  organizer.send(Server.scores.vouch(id, partner_id, Seen.of(marks)))
  organizer.send(Server.scores.take_back_vouch(id, partner_id, 2))
  organizer.send(Server.rounds.finish(id, Seen.of(organizer.send(Server.scorecards.get(id)).holes)))
  organizer.send(Server.rounds.reopen(id))
  invite(organizer, partner, partner_id, organizer.send(Server.rounds.create(heath())))
}

// The round has to be in play, with a group 1.
fn join_late(organizer: TestClient, latecomer: TestClient, id: Str) {
  latecomer.send(Server.invitations.ask(id, 9))
  latecomer_id = copy organizer.send(Server.golfers.roster(id)).requests[0].id
  organizer.send(Server.golfers.let_in(id, latecomer_id, 9, 1))
}

// This leaves a round of two as one group.
fn regroup(organizer: TestClient, golfer_id: Str, id: Str) {
  organizer.send(Server.groups.move(id, golfer_id, 2))
  organizer.send(Server.groups.clear(id))
  organizer.send(Server.groups.draw(id))
  organizer.send(Server.groups.set_starting_hole(id, 1, 2))
}

// This ends an invitation in each way, and leaves one open.
fn invite(organizer: TestClient, regular: TestClient, regular_id: Str, id: Str) {
  add = Server.golfers.add(id, regular_id, 9)
  organizer.send(add)
  regular.send(accepting(regular, id))
  regular.send(Server.golfers.drop_out(id))
  organizer.send(add)
  regular.send(Server.invitations.turn_down(id))
  organizer.send(add)
  organizer.send(Server.invitations.withdraw(id, regular_id))
  organizer.send(add)
}

// This leaves the round in setup, with a history.
fn add_a_line(organizer: TestClient, id: Str) {
  organizer.send(teeing_off(id))
  organizer.send(Server.rounds.finish(id, Seen.of(organizer.send(Server.scorecards.get(id)).holes)))
  organizer.send(Server.rounds.reopen(id))
  organizer.send(Server.rounds.back_to_setup(id))
}
