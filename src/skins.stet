// Who wins each hole's skin. Nothing here is saved: it's worked out from the scores whenever it's
// shown, so it can't fall out of step with them.
import ../share/handicap { Handicap }
import ../share/score { Score }

// How one golfer stands on one hole.
pub data Play { score: Score?, deduction: Handicap }

pub fn Play.is_approved(self) -> Bool {
  claim result == (@score is some(Score { voucher_id: some(_), .. }))

  @score is some(score) and score.voucher_id is not none
}

// The score after deductions. It's none if they've entered nothing, or picked up.
pub fn Play.net(self) -> Int? {
  claim if @score is some(Score { mark: :holed(gross), .. }) {
    result == gross - @deduction
  } else {
    result is none
  }

  match (try @score).mark {
    :holed(strokes) => strokes - @deduction
    :picked_up => none
  }
}

// A golfer is known by their position among a hole's plays.
pub type Outcome = won(golfer: Size, skins: Size) | tied | undecided

pub data Tally {
  outcomes: List<Outcome>,  // one for each hole
  won: List<Size>,          // one for each golfer
  carried: Size,
  to_play: Size,
}

// `holes` are in the order that they're played, and each has a play for every golfer.
pub fn tally(holes: [List<Play>], golfer_count: Size) -> Tally {
  require holes.all(plays => plays.size == golfer_count)
  claim result.outcomes.size == holes.size and result.won.size == golfer_count

  // No skin is ever made up or lost.
  claim result.won.sum() + result.carried + result.to_play == holes.size

  // A hole is decided just when everyone's scores through that hole are approved.
  claim every at in 0..holes.size {
    (result.outcomes[at] is not :undecided) == (golfer_count > 0 and is_approved_through(holes, at))
  }

  // The sole lowest score wins a hole. If there isn't one, it's tied.
  claim every at in 0..holes.size { is_fair(result.outcomes[at], holes[at]) }

  // A win is worth the hole's own skin, and one for each tie just before it.
  claim wins_take_the_carry(result.outcomes)

  // A golfer has the skins of the holes that they won, and each undecided hole's is still to play.
  claim every golfer in 0..golfer_count {
    result.won[golfer] == result.outcomes.sum(it => skins_for(golfer, it))
  }

  claim result.to_play == result.outcomes.count(it => it is :undecided)

  decided = decided_count(holes)
  var outcomes = List<Outcome>(), won = List.filled(golfer_count, Size(0)), carried: Size = 0
  for at, plays in holes {
    invariant won.sum() + carried == min(at, decided)
    invariant if at <= decided { follows_ties(outcomes, at, carried) }
    invariant outcomes.count(it => it is :undecided) == max(0, at - decided)
    invariant wins_take_the_carry(outcomes)
    invariant every golfer in 0..golfer_count {
      won[golfer] == outcomes.sum(it => skins_for(golfer, it))
    }

    if at >= decided {
      outcomes.push(:undecided)
    } else if sole_lowest(plays) is some(golfer) {
      outcomes.push(:won(golfer, carried + 1))
      won[golfer] += carried + 1
      carried = 0
    } else {
      outcomes.push(:tied)
      carried += 1
    }
  }

  Tally { outcomes, won, carried, to_play: holes.size - decided }
}

// The number of holes before the first one that lacks an approved score.
fn decided_count(holes: [List<Play>]) -> Size {
  holes.find_where(plays => plays.is_empty() or plays.any(play => not play.is_approved()))
    else holes.size
}

fn sole_lowest(plays: [Play]) -> Size? {
  claim if result is some(golfer) {
    golfer < plays.size and beats_the_rest(plays, golfer)
  } else {
    every golfer in 0..plays.size { not beats_the_rest(plays, golfer) }
  }

  lowest = try plays.filter_map(play => play.net()).min()
  first = plays.find_where(play => play.net() == lowest)
  last = plays.find_last_where(play => play.net() == lowest)
  if first == last { first } else { none }
}

// ## What the claims mean

pub spec fn is_approved_through(holes: [List<Play>], last: Int) -> Bool {
  every at in 0..holes.size {
    if at <= last {
      every play in holes[at] { play.is_approved() }
    }
  }
}

spec fn beats_the_rest(plays: [Play], golfer: Int) -> Bool {
  0 <= golfer < plays.size and plays[golfer].net() is some(net) and every other in 0..plays.size {
    if other != golfer and plays[other].net() is some(other_net) { net < other_net }
  }
}

pub spec fn is_fair(outcome: Outcome, plays: [Play]) -> Bool {
  match outcome {
    :won(golfer, _) => beats_the_rest(plays, golfer)
    :tied => every golfer in 0..plays.size { not beats_the_rest(plays, golfer) }
    :undecided => true
  }
}

pub spec fn skins_for(golfer: Int, outcome: Outcome) -> Int {
  if outcome is :won(winner, skins) and winner == golfer { skins } else { 0 }
}

pub spec fn wins_take_the_carry(outcomes: [Outcome]) -> Bool {
  every at in 0..outcomes.size {
    if outcomes[at] is :won(_, skins) { follows_ties(outcomes, at, skins - 1) }
  }
}

// Whether exactly `count` holes in a row were tied just before the one at `end`.
spec fn follows_ties(outcomes: [Outcome], end: Int, count: Int) -> Bool {
  0 <= count <= end <= outcomes.size
    and (count == end or outcomes[end - count - 1] is not :tied)
    and every at in end - count..end { outcomes[at] is :tied }
}
