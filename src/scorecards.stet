// Works out a round's scorecard from its saved scores.
import server/backend { User }
import ../share/course { Course, Hole }
import ../share/handicap { spread }
import ../share/scorecard { Card, HoleResult, PlayedHole, Scorecard, Square }
import ./access { Entrant, Viewer }
import ./account
import ./skins { Outcome, Play, tally }
import ./state { State }

export query get(user: User, db: State, id: Text) -> Scorecard {
  scorecard_for(db, access.viewer_of(db, user, id))
}

pub fn scorecard_for(db: State, viewer: Viewer) -> Scorecard {
  golfers = viewer.golfers(db)
  route = in_playing_order(viewer.round.course)
  plays = route.map(stop => golfers.map(golfer => Play {
    score: viewer.score(db, golfer.id, stop.hole.number),
    deduction: spread(golfer.handicap, route.size)[stop.rank],
  }))

  totals = tally(plays, golfers.size)
  var holes = List<PlayedHole>()
  var cards = List.filled_by(golfers.size, i => blank_card(golfers[i], totals.won[i]))
  for at, RankedHole { hole, rank } in route {
    outcome = totals.outcomes[at]
    holes.push(PlayedHole {
      number: hole.number,
      par: hole.par,
      difficulty: rank + 1,
      result: with_name(outcome, golfers),
    })

    for golfer, play in plays[at] {
      prize = if outcome is :won(winner, count) and winner == golfer { count } else { 0 }
      cards[golfer].squares.push(square(db, viewer, hole, play, prize))
    }
  }

  Scorecard { holes, cards, carried: totals.carried, to_play: totals.to_play }
}

// The hardest hole's rank is 0.
data RankedHole { hole: Hole, rank: Size }

fn in_playing_order(course: Course) -> List<RankedHole> {
  holes = course.hardest_first
  ranked = List.filled_by(holes.size, rank => RankedHole { hole: holes[rank], rank })
  ranked.sorted_by(it => it.hole.number)
}

fn with_name(outcome: Outcome, golfers: [Entrant]) -> HoleResult {
  match outcome {
    :won(golfer, count) => :won(golfers[golfer].name, count)
    :tied => :tied
    :undecided => :undecided
  }
}

fn blank_card(golfer: Entrant, skins_won: Int) -> Card {
  Entrant { id, name, handicap, is_me } = golfer
  Card { id, name, handicap, is_me, skins: skins_won, squares: [] }
}

fn square(db: State, viewer: Viewer, hole: Hole, play: Play, prize: Int) -> Square {
  voucher_id = play.score?.voucher_id
  Square {
    hole: hole.number,
    deduction: play.deduction,
    mark: play.score?.mark,
    net: play.net(),
    voucher: voucher_id.map(id => account.name_of(db, id)),
    is_my_vouch: voucher_id == viewer.id,
    skins: prize,
  }
}
