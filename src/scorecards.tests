import calls { Edit, Seen }
import tasks
import test_tabs { BrowserTab, css }
import server/scenarios { kill, start, wait }
import ./account
import ./account { joined }
import ./fixtures {
  heath, marking, outing_in_play, planned, player, teed_off, teeing_off, won_by_the_last,
}
import ./golfers
import ./groups
import ./history
import ./home
import ./main { play }
import ./rounds

test "strokes go to the hardest holes, which are listed in playing order" with scenarios {
  play(() => {
    shown = teed_off().scorecard()
    expect shown.holes.map(it => "{it.number}: par {it.par}, #{it.difficulty}")
      == ["1: par 4, #3", "2: par 3, #1", "3: par 5, #4", "4: par 4, #2"]
    expect shown.cards.map(deductions) == ["ann 0 0 0 0", "bo 0 1 0 1", "cy 1 2 1 1"]
  })
}

test "a back nine keeps its hole numbers, and takes the whole handicap" with scenarios {
  play(() => {
    olga = joined("olga")
    id = olga.send(Server.rounds.create(heath("14 10 18 12 16 11 17 13 15")))
    _ = player(olga, id, "ann", 21)
    expect olga.send(Server.scorecards.get(id)).cards.map(deductions) == ["ann 3 2 2 2 3 2 2 2 3"]
  })
}

fn deductions(card: Card) -> Text {
  "{card.name} {card.squares.map(it => "{it.deduction}").join(" ")}"
}

test "editing a score reopens its hole and the later ones, until it's vouched for" with scenarios {
  play(() => {
    game = teed_off()
    game.play_hole(1, 4, 5, 5)  // net 4, 5, 4
    game.play_hole(2, 3, 3, 5)  // net 3, 2, 3
    game.play_hole(3, 5, 5, 7)  // net 5, 5, 6
    expect game.skins() == "0 2 0, 1 carried, 1 to play"

    game.ann.client.send(game.entering(2, 3, over: 3))
    expect game.skins() == "0 2 0, 1 carried, 1 to play"
    game.ann.client.send(game.entering(2, 1, over: 3))
    expect game.skins() == "0 0 0, 1 carried, 3 to play"
    game.cy.client.send(game.vouching(game.ann, 2, 1))
    expect game.skins() == "2 0 0, 1 carried, 1 to play"
  })
}

test "a skin is awarded once and kept, even if the server crashes or its disk fails"
    with scenarios {
  play(() => {
    game = teed_off()
    game.play_hole(1, 4, 5, 5)
    game.ann.client.send(game.entering(1, 3, over: 4))
    same_call = game.bo.client.with_header("idempotency-key", "last-vouch")
    _ = simulate(() => same_call.post_call(game.vouching(game.ann, 1, 3)))
    same_call.send(game.vouching(game.ann, 1, 3))
    kill()
    start([])
    expect game.skins() == "1 0 0, 0 carried, 3 to play"
  })
}

// ## Through the page

test "the banner follows the skins, and says who is holding a hole up" with scenarios, test_tabs {
  play(() => {
    game = teed_off()
    tab = game.olga.open_tab("/rounds/{game.id}")
    (news, purse) = (css(".news > *"), css(".purse dd"))
    expect tab.texts(news) == ["Hole 1 is worth 1 skin", "Waiting for everyone's scores."]
    expect tab.texts(purse) == ["0", "0", "4"]

    game.play_hole(1, 4, 5, 5)  // net 4, 5, 4
    game.bo.client.send(game.entering(2, 3))
    wait(2s)
    expect tab.texts(news) == ["Hole 2 is worth 2 skins", "Waiting for a score from ann and cy."]
    expect tab.texts(purse) == ["0", "1", "3"]

    game.play_hole(2, 3, 3, 5)  // net 3, 2, 3
    game.play_hole(3, 5, 5, 5)  // net 5, 5, 4
    game.play_hole(4, 4, 5, 6)  // net 4, 4, 5
    wait(2s)
    expect tab.texts(news)
      == ["bo wins with 2 skins", "The last hole was tied, so what it carried goes to nobody."]
    expect tab.texts(purse) == ["3", "1", "0"]
    expect tab.texts(css(".coins .won")) == ["2", "1"]
    expect tab.texts(css(".coins .tied + small")) == ["1", "4"]
    expect tab.texts(css(".coins .taken + small")) == ["1"]
    expect tab.texts(css(".leaderboard .name")) == ["bo", "cy", "ann"]
    expect tab.texts(css(".leaderboard .coin")) == ["2", "1", "0"]
    expect tab.texts(css(".leaderboard small")) == ["Won hole 2", "Won hole 3", "No holes won"]

    game.cy.client.send(game.entering(4, 4, over: 6))
    wait(2s)
    expect tab.texts(news) == ["Hole 4 is worth 1 skin", "Waiting for a partner to vouch for cy."]
    game.bo.client.send(game.vouching(game.cy, 4, 4))
    wait(2s)
    expect tab.texts(news) == ["bo and cy tie with 2 skins each", "Every hole is decided."]
  })
}

test "the card has each score, stroke, win and total" with scenarios, test_tabs {
  play(() => {
    game = teed_off()
    game.play_hole(1, 4, 6, 5)  // net 4, 6, 4
    game.play_hole(2, 4, 3, 7)  // net 4, 2, 5
    game.ann.client.send(game.entering(4, 8))
    game.cy.client.send(game.picking_up(3))

    tab = game.open(game.bo)
    expect tab.texts(css("th.hole small")).join(" ") == "Par 4 #3 Par 3 #1 Par 5 #4 Par 4 #2"
    expect tab.texts(css("td .square")).chunks(4).map(row => row.join(","))
      == ["4,4,,8", "6,3,,", "5,7,X,"]
    expect tab.texts(css("td .dots")).chunks(4).map(row => row.join(","))
      == [",,,", ",•,,•", "•,••,•,•"]
    expect tab.texts(css("td .winner")) == ["3"]
    expect tab.texts(css("td .unvouched")) == ["8", "X"]
    expect tab.texts(css("td .total")) == ["16", "0", "9", "2", "12+", "0"]

    tab.click("Previous hole")
    expect tab.texts(css(".verdict")) == ["bo wins 2 skins"]
    tab.click("Previous hole")
    expect tab.texts(css(".verdict")) == ["Tied, so the skins carry"]
  })
}

test "five or more strokes on a hole are shown as a number" with scenarios, test_tabs {
  play(() => {
    game = planned()
    _ = game.olga.send(Server.golfers.set_handicap(game.id, game.cy.id, Edit.of(5, 18)))
    game.olga.send(teeing_off(game.id))

    tab = game.open(game.cy)
    expect tab.texts(css("td .dots"))[8..] == ["••••", "5•", "••••", "5•"]
    expect tab.texts(css(".tee-sign :is(h2, p)")) == ["Hole 1", "Par 4 · 3rd hardest"]
    expect tab.is_visible("We'll take off 4 strokes")
  })
}

test "a finished round doesn't say that a score is yet to come" with scenarios, test_tabs {
  play(() => {
    game = teed_off()
    (tab, statuses) = (game.open(game.ann), css(".hole-scores small"))
    expect tab.texts(statuses) == ["No score yet", "No score yet", "No score yet · Gets 1 stroke"]
    game.olga.send(game.finishing())
    wait(2s)
    expect tab.texts(statuses) == ["No score", "No score", "No score · Gets 1 stroke"]
    expect tab.attribute(css("tbody tr:first-child td:nth-child(2) .square"), "data-tip")
      == "No score"
    expect not tab.has_text(css("main"), "yet")
  })
}

test "on a phone, the card shows each golfer's skins without scrolling" with scenarios, test_tabs {
  play(() => {
    game = teed_off()
    _ = game.bo.client.send(Server.account.rename(Edit.of("bo", "W".repeat(100))))
    tab = game.open(game.ann)
    tab.resize(390, 800)
    card = tab.bounding_box(css(".scorecard"))
    expect card.x + card.width <= 390.0
    expect tab.bounding_boxes(css(".scorecard tr > :last-child"))
        .map(it => it.x + it.width <= card.x + card.width)
      == [true; 4]
  })
}

test "on a phone, the leaderboard shows every hole that a golfer has won"
    with scenarios, test_tabs {
  play(() => {
    order = "1 2 3 4 5 6 7 8 9 10 11 12 13 14 15 16 17 18"
    game = won_by_the_last(["Ann Baker", "Bob Carter", "Diane Evans"], order, holes_played: 12)
    tab = game.open(game.ann)
    tab.resize(390, 800)
    expect tab.texts(css(".leaderboard small"))[0]
      == "Won holes 1, 2, 3, 4, 5, 6, 7, 8, 9, 10, 11, 12"
    expect not tab.overflows_horizontally(css("html, .leaderboard, .leaderboard *"))
  })
}

test "an undecided hole shows its lowest approved net score, while the round is in play"
    with scenarios, test_tabs {
  play(() => {
    game = teed_off()
    _ = game.cy.client.send(Server.account.rename(Edit.of("cy", "bo")))
    (tab, verdict) = (game.open(game.ann), css(".verdict"))
    tab.click("Next hole")
    game.ann.client.send(game.picking_up(2))
    game.bo.client.send(game.entering(2, 4))  // net 3
    game.cy.client.send(game.entering(2, 5))  // net 3
    game.open(game.bo).click("Vouch for 1 score from ann")
    wait(2s)
    expect tab.count(verdict) == 0

    game.ann.client.send(game.vouching(game.bo, 2, 4))
    wait(2s)
    expect tab.texts(verdict) == ["Score to beat: net 3 by bo"]
    game.ann.client.send(game.vouching(game.cy, 2, 5))
    wait(2s)
    expect tab.texts(verdict) == ["Score to beat: net 3, tied"]
    game.cy.client.send(game.entering(2, 1, over: 5))
    game.ann.client.send(game.vouching(game.cy, 2, 1))
    wait(2s)
    expect tab.texts(verdict) == ["Score to beat: net -1 by bo"]
    expect game.skins() == "0 0 0, 0 carried, 4 to play"

    game.olga.send(game.finishing())
    wait(2s)
    expect tab.count(verdict) == 0
  })
}

// ## In groups

test "the banner names golfers in your own group, and other groups by number"
    with scenarios, test_tabs {
  play(() => {
    outing = outing_in_play()
    (game, holdup) = (outing.game, css(".news p"))
    (ann, di, olga) =
      (game.open(game.ann), game.open(outing.di), game.olga.open_tab("/rounds/{game.id}"))
    expect ann.texts(holdup) == ["Waiting for everyone's scores."]
    for golfer in [game.ann, outing.di, outing.ed] { golfer.client.send(game.entering(1, 4)) }
    outing.di.client.send(game.vouching(outing.ed, 1, 4))
    wait(2s)
    expect ann.texts(holdup) == ["Waiting for a score from bo and cy, and for group 2."]
    expect di.texts(holdup) == ["Waiting for a partner to vouch for di, and for group 1."]
    expect olga.texts(holdup) == ["Waiting for groups 1 and 2."]

    outing.ed.client.send(game.vouching(outing.di, 1, 4))
    wait(2s)
    expect ann.texts(holdup) == ["Waiting for a score from bo and cy."]
    expect di.texts(holdup) == ["Waiting for group 1."]
  })
}

// What each hole's panel ends with.
fn verdicts(tab: BrowserTab) -> List<Text> {
  List.filled_by(4, at => {
    tab.click("Go to hole {at + 1}")
    tab.texts(css(".verdict")).join("")
  })
}

test "groups that start on different holes play for the same skins, in order of number"
    with scenarios, test_tabs {
  play(() => {
    outing = outing_in_play()
    (game, di, ed) = (outing.game, outing.di, outing.ed)
    game.play_among(3, [(di, 4), (ed, 6)])
    game.play_among(4, [(di, 5), (ed, 6)])
    game.play_hole(1, 4, 4, 6)
    game.play_hole(2, 3, 5, 6)
    game.ann.client.send(game.entering(3, 2))
    (tab, headings) = (game.open(game.ann), css("tr.group"))
    expect game.skins() == "0 0 0 0 0, 0 carried, 4 to play"
    expect tab.texts(css(".news p")) == ["Waiting for group 2."]
    expect tab.texts(headings) == [
      "Group 1 · Starts on hole 1 · 2 holes approved",
      "Group 2 · Starts on hole 3 · 2 holes approved",
    ]
    expect verdicts(tab) == [
      "Score to beat: net 4, tied",
      "Score to beat: net 3 by ann",
      "Score to beat: net 3 by di",
      "Score to beat: net 4, tied",
    ]

    game.play_among(1, [(di, 6), (ed, 7)])
    game.play_among(2, [(di, 5), (ed, 6)])
    expect game.skins() == "2 0 0 0 0, 0 carried, 2 to play"
    game.ann.client.send(game.entering(3, 5, over: 2))
    wait(2s)
    expect tab.texts(headings) == [
      "Group 1 · Starts on hole 1 · 2 holes approved",
      "Group 2 · Starts on hole 3 · 4 holes approved",
    ]
    game.play_hole(3, 5, 5, 5)
    game.play_hole(4, 4, 6, 6)
    expect game.skins() == "2 0 0 1 0, 1 carried, 0 to play"
    expect game.olga.send(Server.history.page(game.id, 1)).lines.is_empty()

    wait(2s)
    for _ in 0..2 { tab.click("Skins") }
    expect tab.texts(css("td:last-child")) == ["2", "0", "0", "1", "0"]
    game.olga.send(Server.rounds.back_to_setup(game.id))
    expect game.olga.send(Server.history.page(game.id, 1)).lines.size == 1
    expect game.lineup() == ["1 from 1: ann bo cy", "2 from 3: di ed"]
  })
}

test "sixteen golfers each vouch for three, and see their own four and everyone's skins on a phone"
    with scenarios, test_tabs {
  set_time_limit(2m)
  play(() => {
    olga = joined("olga")
    id = olga.send(Server.rounds.create(heath("1 2 3 4 5 6 7 8 9 10 11 12 13 14 15 16 17 18")))
    field = List.filled_by(16, i => player(olga, id, "g{i.zero_pad(2)}", i))
    olga.send(Server.groups.draw(id))
    olga.send(teeing_off(id))
    for golfer in field {
      for hole in 1..=3 { golfer.client.send(marking(id, hole, :holed(5))) }
    }

    for golfer in field {
      expect golfer.client.send(Server.scorecards.get(id)).to_vouch_for().map(it => it.waiting.size)
        == [3, 3, 3]
      expect golfer.client.send(Server.home.rounds())[0].scores_to_vouch == 9
    }

    tab = field[1].client.open_tab("/rounds/{id}")
    tab.resize(390, 800)
    expect tab.texts(css(".waiting .row b")) == ["g06", "g09", "g14"]
      and tab.count(css(".marks li")) == 9
    expect tab.count(css(".hole-scores li")) == 4
    tab.click("Show the other groups")
    expect tab.count(css(".hole-scores li")) == 16

    expect tab.texts(css(".golfer")).map(it => "{it[..3]}")[..5].join(" ") == "g00 g07 g08 g15 g01"
    expect tab.texts(css("td:last-child")).join("") == "0".repeat(16)
    expect tab.bounding_boxes(css("td:last-child, tr.group span"))
      .all(it => it.x >= 0.0 and it.x + it.width <= 390.0)
    expect tab.bounding_box(css("thead th:last-child")).x
      == tab.bounding_boxes(css("td:last-child"))[0].x
    expect not tab.overflows_horizontally(css("html"))
  })
}
