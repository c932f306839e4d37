// One golfer's score on one hole.
import ./course { HoleNumber }

pub const max_strokes = 20

pub type Strokes = Int where 1 <= it <= max_strokes, "A score is from 1 to 20 strokes."

// What a golfer writes on their card. One who picks up their ball has no number, and can't win.
pub type Mark = holed(Strokes) | picked_up

// `voucher_id` is the playing partner who has approved it. `writer_id` is whoever entered it, and
// none means the golfer.
pub data Score { mark: Mark, voucher_id: Text? = none, writer_id: Text? = none }

pub data HoleMark { key hole: HoleNumber, mark: Mark }
