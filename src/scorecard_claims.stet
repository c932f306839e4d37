// What a right scorecard is. These speak only of the saved rows and the card that's sent, and call
// none of the code that fills it in.
part of scorecards

// The round's golfers have one card each, and nobody else has one.
spec fn has_each_golfer(cards: [Card], db: State, round_id: Str, reader_id: Str) -> Bool {
  cards.all_distinct(card => card.id)
    and (every id: Text {
      if db.golfers.row((round_id, id)) is not none {
        any card in cards { card.id == id }
      }
    })
    and every card in cards {
      db.handicap_of(round_id, card.id) is some(handicap)
        and card.handicap == handicap
        and card.name == (db.names.row(card.id) else "")
        and card.is_me == (card.id == reader_id)
    }
}

spec fn has_each_hole_in_order(holes: [PlayedHole], course: Course) -> Bool {
  holes.size == course.hardest_first.size
    and (every at in 1..holes.size { holes[at - 1].number < holes[at].number })
    and (every hole in course.hardest_first {
      any shown in holes { shown.number == hole.number }
    })
    and every hole in holes {
      course.hardest_first.get(hole.difficulty - 1) == Hole { number: hole.number, par: hole.par }
    }
}

spec fn has_the_saved_scores(card: Card, holes: [PlayedHole], db: State, reader: Viewer) -> Bool {
  card.squares.size == holes.size and every at in 0..holes.size {
    saved = db.score_at((reader.round_id, card.id, holes[at].number))
    card.squares[at].hole == holes[at].number and shows_score(card.squares[at], saved, db, reader)
  }
}

spec fn shows_score(shown: Square, saved: Score?, db: State, reader: Viewer) -> Bool {
  has_voucher = if saved?.voucher_id is some(id) {
    shown.voucher == (db.names.row(id) else "")
  } else {
    shown.voucher is none
  }

  has_net = if saved?.mark is some(:holed(gross)) {
    shown.net == gross - shown.deduction
  } else {
    shown.net is none
  }

  shown.mark == saved?.mark
    and has_net
    and has_voucher
    and shown.is_my_vouch == (saved?.voucher_id == reader.id)
    and shown.is_organizers_pick_up
      == (saved?.mark == :picked_up and saved?.writer_id == reader.round.organizer_id)
    and shown.is_filled_in_by_me == (saved?.writer_id == reader.id)
}

// They add up to the handicap. A harder hole gets as many as an easier one, or one more.
spec fn gives_strokes_by_difficulty(card: Card, holes: [PlayedHole]) -> Bool {
  card.squares.size == holes.size
    and card.squares.sum(it => it.deduction) == card.handicap
    and every harder in 0..holes.size {
      every easier in 0..holes.size {
        if holes[harder].difficulty < holes[easier].difficulty {
          0 <= card.squares[harder].deduction - card.squares[easier].deduction <= 1
        }
      }
    }
}

// Each hole is awarded by the scores that the card itself shows.
spec fn awards_by_the_rules(shown: Scorecard) -> Bool {
  accounts_for_each_skin(shown)
    and waits_for_approvals(shown.holes, shown.cards)
    and ties_carry(shown.holes)
    and every at in 0..shown.holes.size {
      goes_to_the_lowest(shown.holes[at].result, shown.cards, at)
    }
}

// Skins won, carried and still to play add up to the number of holes.
spec fn accounts_for_each_skin(shown: Scorecard) -> Bool {
  shown.cards.sum(card => card.skins) + shown.carried + shown.to_play == shown.holes.size
    and shown.to_play == shown.holes.count(hole => hole.result is :undecided)
    and every card in shown.cards { card.skins == card.squares.sum(it => it.skins) }
}

// A hole is decided just when there are golfers, and each has a partner's word through that hole.
spec fn waits_for_approvals(holes: [PlayedHole], cards: [Card]) -> Bool {
  every at in 0..holes.size {
    (holes[at].result is not :undecided) == (cards.size > 0 and is_vouched_through(cards, at))
  }
}

spec fn is_vouched_through(cards: [Card], last: Int) -> Bool {
  every card in cards {
    every at in 0..card.squares.size {
      if at <= last { card.squares[at].voucher is not none }
    }
  }
}

// Whoever is alone in having the lowest net score is named, and only their square has the skins.
spec fn goes_to_the_lowest(shown: HoleResult, cards: [Card], at: Int) -> Bool {
  (every card in cards { 0 <= at < card.squares.size }) and match shown {
    :won(named, count) => any winner in 0..cards.size {
      is_sole_lowest(cards, winner, at)
        and named == Winner { id: cards[winner].id, name: cards[winner].name }
        and every golfer in 0..cards.size {
          cards[golfer].squares[at].skins == if golfer == winner { count } else { 0 }
        }
    }
    :tied => every golfer in 0..cards.size {
      not is_sole_lowest(cards, golfer, at) and cards[golfer].squares[at].skins == 0
    }
    :undecided => every card in cards { card.squares[at].skins == 0 }
  }
}

spec fn is_sole_lowest(cards: [Card], golfer: Int, at: Int) -> Bool {
  net_of(cards, golfer, at) is some(net) and every other in 0..cards.size {
    if other != golfer and net_of(cards, other, at) is some(other_net) { net < other_net }
  }
}

spec fn net_of(cards: [Card], golfer: Int, at: Int) -> Int? {
  if 0 <= golfer < cards.size and 0 <= at < cards[golfer].squares.size {
    cards[golfer].squares[at].net
  } else {
    none
  }
}

// A win is worth one skin, and one more for each hole in the run of ties just before it.
spec fn ties_carry(holes: [PlayedHole]) -> Bool {
  every at in 0..holes.size {
    if holes[at].result is :won(_, count) {
      1 <= count <= at + 1
        and (count == at + 1 or holes[at - count].result is not :tied)
        and every earlier in at + 1 - count..at { holes[earlier].result is :tied }
    }
  }
}

// Finishing a round only compares its holes' results, so those have to settle whose each skin is.
pub proof fn results_say_who_won(a: Scorecard, b: Scorecard, in_a: Size, in_b: Size, at: Size) {
  require awards_by_the_rules(a) and a.cards.all_distinct(card => card.id)
  require awards_by_the_rules(b) and b.cards.all_distinct(card => card.id)
  require a.holes == b.holes and at < a.holes.size
  require in_a < a.cards.size and in_b < b.cards.size and a.cards[in_a].id == b.cards[in_b].id
  claim a.cards[in_a].squares[at].skins == b.cards[in_b].squares[at].skins
}

// Groups and starting holes make no difference to the skins, or to anything else on the cards.
pub proof fn groups_change_no_skins(a: State, b: State, viewer: Viewer) {
  require identical(b, State { ..a, lineups: b.lineups })
  claim if scorecard_for(a, viewer) returns first and scorecard_for(b, viewer) returns second {
    first.holes == second.holes
      and first.cards == second.cards
      and first.carried == second.carried
      and first.to_play == second.to_play
  }

  unfold scorecard_for
}

// The card offers a score just when it's unapproved, and `scores.vouch` would accept it in play.
pub proof fn offers_are_exact(
  db: State,
  viewer: Viewer,
  shown: Scorecard,
  card: Card,
  square: Square,
) {
  require db.rounds.row(viewer.round_id) == viewer.round
  require has_each_golfer(shown.cards, db, viewer.round_id, viewer.id)
  require has_each_hole_in_order(shown.holes, viewer.round.course)
  require every it in shown.cards { has_the_saved_scores(it, shown.holes, db, viewer) }
  require identical(shown.lineup, db.lineup_of(viewer.round_id))
  require every id, _ in shown.lineup.places { db.golfers.row((viewer.round_id, id)) is not none }
  require shown.cards.has(card) and card.squares.has(square)

  spec key = (viewer.round_id, card.id, Int(square.hole))
  claim shown.offers(card, square)
    == (db.golfers.row((viewer.round_id, viewer.id)) is not none
      and card.id != viewer.id
      and db.score_at(key) is some(saved)
      and saved.voucher_id is none
      and saved.writer_id != viewer.id
      and (db.is_witness(viewer.round_id, viewer.id, card.id) or db.has_organizers_pick_up(key)))
}
