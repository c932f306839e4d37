// How a handicap is spread over a course.

// The number of strokes that a golfer may deduct across the round.
pub type Handicap = Int where 0 <= it <= 54, "Enter a handicap from 0 to 54."

// Returns the strokes to deduct on each hole, from the hardest to the easiest.
pub fn spread(handicap: Handicap, hole_count: Size) -> List<Handicap> {
  require hole_count > 0
  claim result.size == hole_count
  claim result.sum(strokes => Int(strokes)) == handicap

  // A harder hole gets at least as many as an easier one, and at most one more.
  claim every harder in 0..hole_count {
    every easier in harder..hole_count { 0 <= result[harder] - result[easier] <= 1 }
  }

  (on_every_hole, left_over) = (handicap / hole_count, handicap % hole_count)
  var deductions = List<Handicap>()
  for rank in 0..hole_count {
    invariant deductions.sum(strokes => Int(strokes)) == on_every_hole * rank + min(rank, left_over)

    deductions.push(if rank < left_over { on_every_hole + 1 } else { on_every_hole })
  }

  deductions
}

expect spread(0, 3) == [0, 0, 0]
expect spread(2, 3) == [1, 1, 0]
expect spread(3, 3) == [1, 1, 1]
expect spread(7, 3) == [3, 2, 2]
expect spread(54, 1) == [54]
