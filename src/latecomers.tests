// Joining a round after it has teed off.
import test_tabs { css }
import server/scenarios { wait }
import ./account { joined }
import ./fixtures { Game, answer, not_in_round, only_organizer, teed_off }
import ./golfers
import ./invitations
import ./main { play }
import ./rounds
import ./scorecards

fn asking(game: Game) -> List<Text> {
  game.olga.send(Server.golfers.roster(game.id)).requests.map(it => "{it.name} {it.handicap}")
}

test "the organizer can decline a request in play, and its sender can ask again" with scenarios {
  play(() => {
    game = teed_off()
    flo = game.asker("flo")
    decline = Server.invitations.decline(game.id, flo.id)
    expect answer(game.ann.client, decline) == only_organizer
    game.olga.send(decline)
    expect asking(game).is_empty()
    expect answer(flo.client, Server.scorecards.get(game.id)) == not_in_round
    flo.client.send(Server.invitations.ask(game.id, 7))
    expect asking(game) == ["flo 7"]
  })
}

test "a request waits while its round is finished, and nobody else can ask"
    with scenarios, test_tabs {
  play(() => {
    game = teed_off()
    (flo, gus) = (game.asker("flo"), joined("gus"))
    home = game.olga.open_tab("/")
    expect home.texts(css(".badge")) == ["1 asking to play"]
    game.olga.send(game.finishing())
    for person in [flo.client, gus] {
      expect person.open_tab("/join/{game.id}").texts(css(".alert")) == ["This round has finished."]
      expect answer(person, Server.invitations.ask(game.id, 9)) == "This round has finished."
    }

    expect answer(game.olga, Server.invitations.decline(game.id, flo.id))
      == "This round is finished."
    wait(2s)
    expect home.count(css(".badge")) == 0

    game.olga.send(Server.rounds.reopen(game.id))
    expect asking(game) == ["flo 6"]
  })
}
