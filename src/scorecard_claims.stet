// What a right scorecard is. These speak only of the saved rows and the card that's sent, and call
// none of the code that fills it in.
part of scorecards

// The round's golfers have one card each, and nobody else has one.
spec fn has_each_golfer(cards: [Card], db: State, round_id: Str, reader_id: Str) -> Bool {
  cards.all_distinct(card => card.id)
    and (every id: Text {
      if db.golfers.row((round_id, id)) is not none {
        any card in cards { card.id == id }
      }
    })
    and every card in cards {
      db.handicap_of(round_id, card.id) is some(handicap)
        and card.handicap == handicap
        and card.name == (db.names.row(card.id) else "")
        and card.is_me == (card.id == reader_id)
    }
}

spec fn has_each_hole_in_order(holes: [PlayedHole], course: Course) -> Bool {
  holes.size == course.hardest_first.size
    and (every at in 1..holes.size { holes[at - 1].number < holes[at].number })
    and every hole in holes {
      course.hardest_first.get(hole.difficulty - 1) == Hole { number: hole.number, par: hole.par }
    }
}

spec fn has_the_saved_scores(
  card: Card,
  holes: [PlayedHole],
  db: State,
  round_id: Str,
  reader_id: Str,
) -> Bool {
  card.squares.size == holes.size and every at in 0..holes.size {
    saved = db.score_at((round_id, card.id, holes[at].number))
    card.squares[at].hole == holes[at].number
      and shows_score(card.squares[at], saved, db, reader_id)
  }
}

spec fn shows_score(shown: Square, saved: Score?, db: State, reader_id: Str) -> Bool {
  has_voucher = if saved?.voucher_id is some(id) {
    shown.voucher == (db.names.row(id) else "")
  } else {
    shown.voucher is none
  }

  has_net = if saved?.mark is some(:holed(gross)) {
    shown.net == gross - shown.deduction
  } else {
    shown.net is none
  }

  shown.mark == saved?.mark
    and has_net
    and has_voucher
    and shown.is_my_vouch == (saved?.voucher_id == reader_id)
}

// They add up to the handicap. A harder hole gets as many as an easier one, or one more.
spec fn gives_strokes_by_difficulty(card: Card, holes: [PlayedHole]) -> Bool {
  card.squares.size == holes.size
    and card.squares.sum(it => it.deduction) == card.handicap
    and every harder in 0..holes.size {
      every easier in 0..holes.size {
        if holes[harder].difficulty < holes[easier].difficulty {
          0 <= card.squares[harder].deduction - card.squares[easier].deduction <= 1
        }
      }
    }
}

// ## Lemmas

spec fn has_each_rank(route: [RankedHole]) -> Bool {
  is_permutation(route.map(stop => Int(stop.rank)), range_list(0, route.size))
}

// Putting a golfer's strokes in playing order doesn't change their total.
proof fn deductions_add_up(plays: [Play], route: [RankedHole], by_rank: [Handicap]) {
  require plays.size == route.size and by_rank.size == route.size and has_each_rank(route)
  require every at in 0..route.size { plays[at].deduction == (by_rank.get(route[at].rank) else 0) }
  claim plays.sum(play => Int(play.deduction)) == by_rank.sum(strokes => Int(strokes))

  ranks = route.map(stop => Int(stop.rank))
  permutation_sum(ranks, range_list(0, route.size), rank => Int(by_rank.get(rank) else 0))
  prove plays.sum(play => Int(play.deduction)) == ranks.sum(rank => Int(by_rank.get(rank) else 0))
}
