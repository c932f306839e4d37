// The ways in which a result can be undone. A round's history has a line for each time that one is.
import ./course { HoleNumber }
import ./score { Mark }

pub type Undoing =
  | changed_score(hole: HoleNumber, was: Mark, now: Mark?)  // They erased it if `now` is none.
  | took_back_vouch(golfer_id: Text, hole: HoleNumber)
  | went_back_to_setup
  | reopened
  | let_in(golfer_id: Text)  // No hole is decided while a latecomer's card is blank.
