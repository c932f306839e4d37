// A year's finished rounds, added up for each golfer.
import fields
import server/backend { User }
import ../share/scorecard { Card, Scorecard }
import ./access
import ./home { Summary, summarize }
import ./scorecards { scorecard_for }
import ./state { State }

pub data Standing {
  id: Text,
  name: Text,
  skins: Int = 0,
  rounds: Int = 0,
  rounds_won: Int = 0,  // including those that they tied for
  best_hole: Int = 0,   // the most skins that they've won at once
}

pub Standing is fields.Fields

pub data Season { year: Int, years: List<Int>, standings: List<Standing>, rounds: List<Summary> }

// Returns the year that's asked for, or else the latest. It's none until a round has been finished.
export query get(user: User, db: State, asked: Int?) -> Season? {
  spec finished_rounds = access.own_rounds(db, user).filter(it => it.round.stage is :finished)
  claim succeeds and (result is none) == finished_rounds.is_empty()
  claim if succeeds and result is some(season) {
    in_year = finished_rounds.filter(it => it.round.day.year == season.year)
    not in_year.is_empty()
      and are_totals_of(season.standings, outings_in(in_year.map(it => scorecard_for(db, it))))
  }

  claim if succeeds
      and asked is some(wanted)
      and finished_rounds.any(it => it.round.day.year == wanted) {
    result?.year == wanted
  }

  finished = access.own_rounds(db, user).filter(it => it.round.stage == :finished)
  years = without_repeats(finished.map(it => Int(it.round.day.year)))
  year = if asked is some(wanted) and years.has(wanted) { wanted } else { try years.first() }
  counted = finished.filter(it => it.round.day.year == year)
  Season { year, years, standings: add_up(results_of(db, counted)), rounds: summarize(db, counted) }
}

pub fn results_of(db: State, viewers: [access.Viewer]) -> List<Scorecard> {
  viewers.map(viewer => scorecard_for(db, viewer))
}

fn without_repeats(all: [Int]) -> List<Int> {
  claim every year in all { result.has(year) }
  claim every year in result { all.has(year) }

  var years = List<Int>()
  for year in all {
    if not years.has(year) { years.push(year) }
  }

  years
}

fn add_up(results: [Scorecard]) -> List<Standing> {
  claim are_totals_of(result, outings_in(results))

  var standings = Map<Text, Standing>()
  for at, round in results {
    invariant every id: Text {
      is_total_of(standings.get(id), id, outings_in(results[..at]))
    }

    leaders = round.leaders()
    for done, card in round.cards {
      invariant every id: Text {
        is_total_of(standings.get(id), id, outings_in(results[..at]) + outings_of(round)[..done])
      }

      is_winner = card.skins == leaders.first()?.skins
      spec earlier = outings_in(results[..at]) + outings_of(round)[..done]
      spec before = standings
      prove outings_of(round)[done] == Outing { card, is_winner }
      standings.get_or_insert(card.id, Standing { id: card.id, name: card.name })
        .add(card, is_winner)
      prove every id: Text {
        is_total_of(standings.get(id), id, earlier + [Outing { card, is_winner }])
      } by {
        one_more_outing(before.get(id), standings.get(id), id, earlier, Outing { card, is_winner })
      }
    }
  }

  proof lists_each_total(standings, outings_in(results))
  standings.values()
}

fn Standing.add(edit self, card: Card, is_winner: Bool) {
  claim follows(self, old self, Outing { card, is_winner })

  @skins += card.skins
  @rounds += 1
  if is_winner { @rounds_won += 1 }
  @best_hole = max(@best_hole, card.squares.map(square => square.skins).max() else 0)
}

// ## What the claims mean

// One golfer's part in one round.
spec data Outing { card: Card, is_winner: Bool }

// A round is won by all who have the most skins, unless that's none.
spec fn outings_of(round: Scorecard) -> [Outing] {
  round.cards.map(card => Outing {
    card,
    is_winner: card.skins > 0 and round.cards.all(other => other.skins <= card.skins),
  })
}

spec fn outings_in(results: [Scorecard]) -> [Outing] {
  results.flat_map(round => outings_of(round))
}

// Everyone who played has one standing, and it's the total of their own rounds.
spec fn are_totals_of(standings: [Standing], outings: [Outing]) -> Bool {
  standings.all_distinct(standing => standing.id)
    and (every outing in outings {
      any standing in standings { standing.id == outing.card.id }
    })
    and every standing in standings { is_total_of(standing, standing.id, outings) }
}

spec fn is_total_of(found: Standing?, id: Str, outings: [Outing]) -> Bool {
  own = outings.filter(it => it.card.id == id)
  standing = found else return own.is_empty()
  standing.id == id
    and own.first()?.card.name == standing.name
    and standing.rounds == own.size
    and standing.skins == own.sum(it => it.card.skins)
    and standing.rounds_won == own.count(it => it.is_winner)
    and (every it in own {
      every square in it.card.squares { square.skins <= standing.best_hole }
    })
    and (standing.best_hole == 0 or any it in own {
      any square in it.card.squares { square.skins == standing.best_hole }
    })
}

// ## Lemmas

// Whether `now` is `was` with one more outing added.
spec fn follows(now: Standing, was: Standing, outing: Outing) -> Bool {
  now.id == was.id
    and now.name == was.name
    and now.skins == was.skins + outing.card.skins
    and now.rounds == was.rounds + 1
    and now.rounds_won == was.rounds_won + (if outing.is_winner { 1 } else { 0 })
    and now.best_hole >= was.best_hole
    and (every square in outing.card.squares { square.skins <= now.best_hole })
    and (now.best_hole == was.best_hole
      or now.best_hole == 0
      or any square in outing.card.squares { square.skins == now.best_hole })
}

proof fn one_more_outing(
  was: Standing?,
  now: Standing?,
  id: Str,
  earlier: [Outing],
  outing: Outing,
) {
  require is_total_of(was, id, earlier)
  require if outing.card.id == id {
    now is some(total)
      and follows(total, was else Standing { id: outing.card.id, name: outing.card.name }, outing)
  } else {
    now == was
  }

  claim is_total_of(now, id, earlier + [outing])
}

proof fn lists_each_total(standings: Map<Text, Standing>, outings: [Outing]) {
  require every id: Text { is_total_of(standings.get(id), id, outings) }
  claim are_totals_of(standings.values(), outings)

  prove every outing in outings { standings.get(outing.card.id)?.id == outing.card.id } by {
    prove is_total_of(standings.get(outing.card.id), outing.card.id, outings)
  }
}
