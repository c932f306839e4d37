import ../share/score { Strokes }

fn vouched(strokes: Strokes, deduction: Handicap = 0) -> Play {
  Play { score: Score { mark: :holed(strokes), voucher_id: "partner" }, deduction }
}

const blank = Play { score: none, deduction: 0 }
const unvouched = Play { score: Score { mark: :holed(9) }, deduction: 0 }
const picked_up = Play { score: Score { mark: :picked_up, voucher_id: "partner" }, deduction: 3 }

fn outcome_of(plays: List<Play>) -> Outcome { tally([plays], plays.size).outcomes[0] }

test "ties carry to the next outright win, and a tie on the last hole stays carried" {
  tie: List<Play> = [vouched(4), vouched(4)]
  expect tally([tie, tie, [vouched(5), vouched(4)], [vouched(3), vouched(4)], tie], 2) == Tally {
    outcomes: [:tied, :tied, :won(1, 3), :won(0, 1), :tied],
    won: [1, 3],
    carried: 1,
    to_play: 0,
  }
}

test "a hole goes by the scores after deductions, even below zero" {
  expect outcome_of([vouched(4), vouched(5, 1)]) == :tied
  expect outcome_of([vouched(4), vouched(5, 2)]) == :won(1, 1)
  expect outcome_of([vouched(1, 1), vouched(2, 3)]) == :won(1, 1)
}

test "only a tie for the lowest score ties a hole" {
  expect outcome_of([vouched(5), vouched(5), vouched(4)]) == :won(2, 1)
  expect outcome_of([vouched(4), vouched(5), vouched(4)]) == :tied
  expect outcome_of([vouched(4), vouched(4), vouched(4)]) == :tied
}

test "a golfer who picks up never wins" {
  expect outcome_of([picked_up, vouched(20)]) == :won(1, 1)
  expect outcome_of([picked_up, picked_up]) == :tied
}

test "one missing approval holds up its hole and every later one" {
  holes: List<List<Play>> = [
    [vouched(4), vouched(4)],
    [vouched(3), each(blank, unvouched)],
    [vouched(3), vouched(4)],
  ]
  expect tally(holes, 2)
    == Tally { outcomes: [:tied, :undecided, :undecided], won: [0, 0], carried: 1, to_play: 2 }
}

test "with no golfers, every skin is still to play" { expect tally([[], []], 0).to_play == 2 }
