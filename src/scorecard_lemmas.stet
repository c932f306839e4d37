// Carries what's proved of `spread` and `tally` over to the card that shows their answers.
part of scorecards

spec fn has_each_rank(route: [RankedHole]) -> Bool {
  is_permutation(route.map(stop => Int(stop.rank)), range_list(0, route.size))
}

// Putting a golfer's strokes in playing order doesn't change their total.
proof fn deductions_add_up(plays: [Play], route: [RankedHole], by_rank: [Handicap]) {
  require plays.size == route.size and by_rank.size == route.size and has_each_rank(route)
  require every at in 0..route.size { plays[at].deduction == (by_rank.get(route[at].rank) else 0) }
  claim plays.sum(play => Int(play.deduction)) == by_rank.sum(strokes => Int(strokes))

  ranks = route.map(stop => Int(stop.rank))
  permutation_sum(ranks, range_list(0, route.size), rank => Int(by_rank.get(rank) else 0))
  prove plays.sum(play => Int(play.deduction)) == ranks.sum(rank => Int(by_rank.get(rank) else 0))
}

spec fn shows_route(holes: [PlayedHole], route: [RankedHole]) -> Bool {
  holes.size == route.size and every at in 0..route.size {
    holes[at].number == route[at].hole.number
      and holes[at].par == route[at].hole.par
      and holes[at].difficulty == route[at].rank + 1
  }
}

spec fn shows_golfer(
  card: Card,
  golfer: Entrant,
  scores: [Score?],
  holes: [PlayedHole],
  db: State,
  reader: Viewer,
) -> Bool {
  card.id == golfer.id
    and card.name == golfer.name
    and card.handicap == golfer.handicap
    and card.is_me == golfer.is_me
    and gives_strokes_by_difficulty(card, holes)
    and scores.size == holes.size
    and every at in 0..holes.size {
      card.squares[at].hole == holes[at].number
        and shows_score(card.squares[at], scores[at], db, reader)
    }
}

spec fn shows_plays(
  squares: [Square],
  golfer: Int,
  by_hole: [List<Play>],
  outcomes: [Outcome],
) -> Bool {
  squares.size == by_hole.size and squares.size == outcomes.size and every at in 0..squares.size {
    0 <= golfer < by_hole[at].size
      and squares[at].net == by_hole[at][golfer].net()
      and (squares[at].voucher is not none) == by_hole[at][golfer].is_approved()
      and squares[at].skins == skins.skins_for(golfer, outcomes[at])
  }
}

spec fn shows_outcomes(holes: [PlayedHole], cards: [Card], outcomes: [Outcome]) -> Bool {
  holes.size == outcomes.size and every at in 0..holes.size {
    match outcomes[at] {
      :won(golfer, count) => golfer < cards.size
        and holes[at].result is :won(named, shown)
        and named == Winner { id: cards[golfer].id, name: cards[golfer].name }
        and shown == count
      :tied => holes[at].result is :tied
      :undecided => holes[at].result is :undecided
    }
  }
}

spec fn shows_tally(
  holes: [PlayedHole],
  cards: [Card],
  by_hole: [List<Play>],
  outcomes: [Outcome],
) -> Bool {
  shows_outcomes(holes, cards, outcomes)
    and by_hole.size == holes.size
    and (every plays in by_hole { plays.size == cards.size })
    and every golfer in 0..cards.size {
      shows_plays(cards[golfer].squares, golfer, by_hole, outcomes)
    }
}

proof fn approvals_are_shown(
  holes: [PlayedHole],
  cards: [Card],
  by_hole: [List<Play>],
  outcomes: [Outcome],
) {
  require shows_tally(holes, cards, by_hole, outcomes)
  require every at in 0..outcomes.size {
    (outcomes[at] is not :undecided) == (cards.size > 0 and skins.is_approved_through(by_hole, at))
  }

  claim waits_for_approvals(holes, cards)
}

proof fn winners_are_shown(
  holes: [PlayedHole],
  cards: [Card],
  by_hole: [List<Play>],
  outcomes: [Outcome],
) {
  require shows_tally(holes, cards, by_hole, outcomes)
  require every at in 0..outcomes.size { skins.is_fair(outcomes[at], by_hole[at]) }
  claim every at in 0..holes.size { goes_to_the_lowest(holes[at].result, cards, at) }
}

proof fn carries_are_shown(holes: [PlayedHole], cards: [Card], outcomes: [Outcome]) {
  require shows_outcomes(holes, cards, outcomes) and skins.wins_take_the_carry(outcomes)
  claim ties_carry(holes)
  claim holes.count(hole => hole.result is :undecided) == outcomes.count(it => it is :undecided)
}

// ## For history.stet

// The card shows a hole as decided just when the saved rows say that it is.
pub proof fn decided_holes_are_shown(db: State, viewer: Viewer, shown: Scorecard, number: Int) {
  require db.rounds.row(viewer.round_id) == viewer.round
  require has_each_golfer(shown.cards, db, viewer.round_id, viewer.id)
  require has_each_hole_in_order(shown.holes, viewer.round.course)
  require every card in shown.cards { has_the_saved_scores(card, shown.holes, db, viewer) }

  require waits_for_approvals(shown.holes, shown.cards)
  claim db.has_decided(viewer.round_id, number)
    == any hole in shown.holes { hole.number == number and hole.result is not :undecided }

  id = viewer.round_id
  prove (shown.cards.size > 0)
      == any golfer_id: Text { db.golfers.row((id, golfer_id)) is not none } by {
    prove if shown.cards.size > 0 { db.golfers.row((id, shown.cards[0].id)) is not none }
  }

  prove every first in 0..shown.holes.size {
    every second in first + 1..shown.holes.size {
      shown.holes[first].number < shown.holes[second].number
    }
  }

  prove every at in 0..shown.holes.size {
    if db.has_decided(id, shown.holes[at].number) { is_vouched_through(shown.cards, at) }
  }

  prove every at in 0..shown.holes.size {
    if shown.cards.size > 0 and is_vouched_through(shown.cards, at) {
      db.has_decided(id, shown.holes[at].number)
    }
  }
}

// ## For privacy.stet

pub proof fn same_scorecard(a: State, b: State, viewer: Viewer) {
  require differ_only_in_secrets(a, b, viewer.id)
    and access.belongs_in(a, viewer.id, viewer.round_id)
  claim if scorecard_for(a, viewer) returns first and scorecard_for(b, viewer) returns second {
    identical(first, second)
  }

  unfold scorecard_for
  access.same_entrants(a, b, viewer)
  if viewer.golfers(a) returns golfers and in_playing_order(viewer.round.course) returns route {
    prove if saved_scores(a, viewer, golfers, route) returns first
        and saved_scores(b, viewer, golfers, route) returns second {
      first == second
    }
  }
}
