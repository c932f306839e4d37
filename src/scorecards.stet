// Works out a round's scorecard from its saved scores.
part scorecard_claims
part scorecard_lemmas

import server/backend { User }
import ../share/course { Course, Hole }
import ../share/handicap { Handicap, spread }
import ../share/score { Score }
import ../share/scorecard { Card, HoleResult, PlayedHole, Scorecard, Square, Winner }
import ./access { Entrant, Viewer }
import ./account
import ./privacy { differ_only_in_secrets }
import ./skins { Outcome, Play, tally }
import ./state { State }

export query get(user: User, db: State, id: Text) -> Scorecard {
  claim if access.find_viewer(db, user, id) is some(viewer) {
    succeeds and result == scorecard_for(db, viewer)
  } else {
    fails
  }

  scorecard_for(db, access.viewer_of(db, user, id))
}

pub fn scorecard_for(db: State, viewer: Viewer) -> Scorecard {
  claim has_each_golfer(result.cards, db, viewer.round_id, viewer.id)
  claim has_each_hole_in_order(result.holes, viewer.round.course)
  claim every card in result.cards {
    has_the_saved_scores(card, result.holes, db, viewer)
      and gives_strokes_by_difficulty(card, result.holes)
  }

  claim awards_by_the_rules(result)
  claim identical(result.lineup, db.lineup_of(viewer.round_id))

  golfers = viewer.golfers(db)
  route = in_playing_order(viewer.round.course)
  played = fill_in(db, viewer, golfers, route, saved_scores(db, viewer, golfers, route))
  Scorecard { ..played, lineup: viewer.lineup(db) }
}

// By golfer, and then by hole.
fn saved_scores(
  db: State,
  viewer: Viewer,
  golfers: [Entrant],
  route: [RankedHole],
) -> List<List<Score?>> {
  claim result == golfers.map(golfer => {
    route.map(stop => db.score_at((viewer.round_id, golfer.id, stop.hole.number)))
  })

  golfers.map(golfer => route.map(stop => viewer.score(db, golfer.id, stop.hole.number)))
}

// All that this reads from `db` is the vouchers' names.
fn fill_in(
  db: State,
  viewer: Viewer,
  golfers: [Entrant],
  route: [RankedHole],
  scores: [List<Score?>],
) -> Scorecard {
  proved require has_each_rank(route) and scores.size == golfers.size
  proved require every own in scores { own.size == route.size }
  claim shows_route(result.holes, route) and result.cards.size == golfers.size
  claim every i in 0..golfers.size {
    shows_golfer(result.cards[i], golfers[i], scores[i], result.holes, db, viewer)
  }

  claim awards_by_the_rules(result)

  plays = List.filled_by(golfers.size, i => plays_of(scores[i], golfers[i].handicap, route))
  by_hole = List.filled_by(route.size, at => plays.map(own => own[at]))
  totals = tally(by_hole, golfers.size)
  holes = played_holes(route, totals.outcomes, golfers)
  var cards = List<Card>()
  for golfer, Entrant { id, name, handicap, is_me } in golfers {
    invariant every i in 0..cards.size {
      i < golfer and shows_golfer(cards[i], golfers[i], scores[i], holes, db, viewer)
    }

    invariant cards.size == golfer
    invariant every i in 0..golfer {
      cards[i].name == golfers[i].name
        and cards[i].skins == totals.won[i]
        and shows_plays(cards[i].squares, i, by_hole, totals.outcomes)
    }

    invariant every card in cards { card.skins == card.squares.sum(it => it.skins) }

    squares = squares_of(db, viewer, golfer, route, plays[golfer], totals.outcomes)
    cards.push(Card { id, name, handicap, is_me, skins: totals.won[golfer], squares })
  }

  proof approvals_are_shown(holes, cards, by_hole, totals.outcomes)
  proof winners_are_shown(holes, cards, by_hole, totals.outcomes)
  proof carries_are_shown(holes, cards, totals.outcomes)
  prove cards.sum(card => card.skins) == totals.won.sum()
  Scorecard { holes, cards, carried: totals.carried, to_play: totals.to_play }
}

// The hardest hole's rank is 0.
data RankedHole { hole: Hole, rank: Size }

fn in_playing_order(course: Course) -> List<RankedHole> {
  claim result.size == course.hardest_first.size
  claim has_each_rank(result)
  claim every stop in result { course.hardest_first.get(stop.rank) == stop.hole }
  claim every hole in course.hardest_first {
    any stop in result { stop.hole == hole }
  }

  claim every at in 1..result.size { result[at - 1].hole.number < result[at].hole.number }

  holes = course.hardest_first
  ranked = List.filled_by(holes.size, rank => RankedHole { hole: holes[rank], rank })
  ranked.sorted_by(it => it.hole.number)
}

// One golfer's play on each hole of the route.
fn plays_of(scores: [Score?], handicap: Handicap, route: [RankedHole]) -> List<Play> {
  require scores.size == route.size
  claim result.size == route.size
  claim every at in 0..route.size { result[at].score == scores[at] }
  claim if has_each_rank(route) { result.sum(play => Int(play.deduction)) == handicap }
  claim every harder in 0..route.size {
    every easier in 0..route.size {
      if route[harder].rank < route[easier].rank {
        0 <= result[harder].deduction - result[easier].deduction <= 1
      }
    }
  }

  by_rank = spread(handicap, route.size)
  plays =
    List.filled_by(route.size, at => Play { score: scores[at], deduction: by_rank[route[at].rank] })
  prove if has_each_rank(route) { plays.sum(play => Int(play.deduction)) == handicap } by {
    deductions_add_up(plays, route, by_rank)
  }

  plays
}

fn played_holes(route: [RankedHole], outcomes: [Outcome], golfers: [Entrant]) -> List<PlayedHole> {
  var holes = List<PlayedHole>()
  for at, RankedHole { hole, rank } in route {
    holes.push(PlayedHole {
      number: hole.number,
      par: hole.par,
      difficulty: rank + 1,
      result: with_name(outcomes[at], golfers),
    })
  }

  holes
}

fn with_name(outcome: Outcome, golfers: [Entrant]) -> HoleResult {
  match outcome {
    :won(golfer, count) =>
      :won(Winner { id: golfers[golfer].id, name: golfers[golfer].name }, count)
    :tied => :tied
    :undecided => :undecided
  }
}

fn squares_of(
  db: State,
  viewer: Viewer,
  golfer: Int,
  route: [RankedHole],
  plays: [Play],
  outcomes: [Outcome],
) -> List<Square> {
  require route.size == plays.size and outcomes.size == plays.size
  claim result.size == plays.size
  claim result.sum(it => it.skins) == outcomes.sum(it => skins.skins_for(golfer, it))
  claim result.sum(it => it.deduction) == plays.sum(play => Int(play.deduction))
  claim every at in 0..plays.size {
    result[at].hole == route[at].hole.number
      and result[at].deduction == plays[at].deduction
      and result[at].skins == skins.skins_for(golfer, outcomes[at])
      and shows_score(result[at], plays[at].score, db, viewer)
  }

  var squares = List<Square>()
  for at, play in plays {
    prize = if outcomes[at] is :won(winner, count) and winner == golfer { count } else { 0 }
    squares.push(square(db, viewer, route[at].hole, play, prize))
  }

  squares
}

fn square(db: State, viewer: Viewer, hole: Hole, play: Play, prize: Int) -> Square {
  voucher_id = play.score?.voucher_id
  Square {
    hole: hole.number,
    deduction: play.deduction,
    mark: play.score?.mark,
    net: play.net(),
    voucher: voucher_id.map(id => account.name_of(db, id)),
    is_my_vouch: voucher_id == viewer.id,
    is_organizers_pick_up: viewer.is_organizers_pick_up(play.score),
    is_filled_in_by_me: play.score?.writer_id == viewer.id,
    skins: prize,
  }
}
