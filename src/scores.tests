import server/scenarios { anonymous }
import ./account { joined, signed_in }
import ./fixtures { answer, not_in_round, teed_off }
import ./main { play }

test "only another golfer in the round can vouch, and only they can take it back" with scenarios {
  play(() => {
    game = teed_off()
    game.ann.client.send(game.entering(1, 4))
    vouch = game.vouching(game.ann, 1, 4)
    expect answer(game.ann.client, vouch) == "You can't vouch for your own score. Ask a partner."
    expect answer(game.olga, vouch) == "Only a golfer in this round can do that."
    expect answer(joined("mal"), vouch) == not_in_round
    expect answer(signed_in("admin"), vouch) == not_in_round
    expect anonymous().send(vouch) fails e and e.kind is :signed_out

    game.bo.client.send(vouch)
    game.cy.client.send(vouch)
    take_back = Server.scores.take_back_vouch(game.id, game.ann.id, 1)
    expect answer(game.cy.client, take_back) == "That score doesn't have your approval."
    expect answer(game.bo.client, take_back) == "accepted"
  })
}

test "nobody vouches for, or overwrites, a score that they haven't seen" with scenarios {
  play(() => {
    game = teed_off()
    game.ann.client.send(game.entering(1, 5))
    game.ann.client.send(game.entering(1, 3, over: 5))
    expect answer(game.bo.client, game.vouching(game.ann, 1, 5))
      == "The score on hole 1 has just changed. Check it before you vouch."
    expect answer(game.bo.client, game.vouching(game.ann, 2, 5))
      == "The score on hole 2 has just changed. Check it before you vouch."
    expect answer(game.ann.client, game.entering(1, 4, over: 5))
      == "Your score on hole 1 has just changed. Check it, and try again."
  })
}

test "a score needs a golfer and a hole that are in the round" with scenarios {
  play(() => {
    game = teed_off()
    expect answer(game.ann.client, game.entering(5, 4)) == "Hole 5 isn't part of this round."
    expect answer(game.olga, game.entering(1, 4)) == "Only a golfer in this round can do that."
    expect answer(joined("mal"), game.entering(1, 4)) == not_in_round
  })
}
