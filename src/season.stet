// A year's finished rounds, added up for each golfer.
import fields
import server/backend { User }
import ../share/scorecard { Scorecard }
import ./access
import ./home { Summary, summarize }
import ./scorecards { scorecard_for }
import ./state { State }

pub data Standing {
  id: Text,
  name: Text,
  skins: Int = 0,
  rounds: Int = 0,
  rounds_won: Int = 0,  // including those that they tied for
  best_hole: Int = 0,   // the most skins that they've won at once
}

pub Standing is fields.Fields

pub data Season { year: Int, years: List<Int>, standings: List<Standing>, rounds: List<Summary> }

// Returns the year that's asked for, or else the latest. It's none until a round has been finished.
export query get(user: User, db: State, asked: Int?) -> Season? {
  finished = access.own_rounds(db, user).filter(it => it.round.stage == :finished)
  var years = List<Int>()
  for viewer in finished {
    if not years.has(viewer.round.day.year) { years.push(viewer.round.day.year) }
  }

  year = if asked is some(wanted) and years.has(wanted) { wanted } else { try years.first() }
  counted = finished.filter(it => it.round.day.year == year)
  Season {
    year,
    years,
    standings: add_up(counted.map(viewer => scorecard_for(db, viewer))),
    rounds: counted.map(viewer => summarize(db, viewer)),
  }
}

fn add_up(results: [Scorecard]) -> List<Standing> {
  var standings = Map<Text, Standing>()
  for round in results {
    winners = round.leaders().map(card => card.id)
    for card in round.cards {
      edit standing = standings.get_or_insert(card.id, Standing { id: card.id, name: card.name })
      standing.skins += card.skins
      standing.rounds += 1
      if winners.has(card.id) { standing.rounds_won += 1 }
      for square in card.squares { standing.best_hole = max(standing.best_hole, square.skins) }
    }
  }

  standings.values()
}
