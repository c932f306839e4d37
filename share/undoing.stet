// What a line of a round's history says that its author did. Most of these undo a result, but a
// changed score also has a line if its hole was once decided, and is already waiting again.
import ./course { HoleNumber }
import ./score { Mark }

pub type Undoing =
  | changed_score(hole: HoleNumber, was: Mark, now: Mark?)  // They erased it if `now` is none.
  | took_back_vouch(golfer_id: Text, hole: HoleNumber)
  | went_back_to_setup
  | reopened
  | let_in(golfer_id: Text)  // No hole is decided while a latecomer's card is blank.
