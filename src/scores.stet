// Entering scores, and vouching for them.
import calls { Seen }
import server/backend { User }
import server/private_rows { Private }
import ../share/course { HoleNumber }
import ../share/score { HoleMark, Mark, Score }
import ./access
import ./state { State }

// Sets the user's own score, or erases it if `mark` is none. `seen` is the one that it replaces, so
// a request that arrives late can't undo a newer one.
export mutation enter(
  user: User,
  edit db: State,
  id: Text,
  hole: HoleNumber,
  seen: Seen<Mark?>,
  mark: Mark?,
) {
  golfer = access.permit(db, user, id, :keep_score)
  if not golfer.round.course.has_hole(hole) {
    fail calls.invalid("Hole {hole} isn't part of this round.")
  }

  saved = golfer.score(db, user.id, hole)?.mark
  if mark == saved { return }  // It isn't an edit, so any approval stays.
  seen.check_unchanged(
    saved,
    message: "Your score on hole {hole} has just changed. Check it, and try again.",
  )
  match mark {
    some(entered) => db.scores.put((id, user.id, hole), Private(id, Score { mark: entered }))
    none => db.scores.remove((id, user.id, hole))
  }
}

// Approves exactly the scores that the partner was shown. If any has changed, it approves none.
export mutation vouch(
  user: User,
  edit db: State,
  id: Text,
  golfer_id: Text,
  seen: Seen<List<HoleMark>>,
) {
  partner = access.partner_of(db, user, id, golfer_id)
  for shown in seen.value {
    invariant state.only_approves(old db, db, id, golfer_id, user.id)

    saved = partner.score(db, golfer_id, shown.hole)
    if saved?.mark != shown.mark {
      fail calls.invalid(
        "The score on hole {shown.hole} has just changed. Check it before you vouch."
      )
    }

    if saved?.voucher_id is not none { continue }  // Another partner got there first.
    approved = Score { mark: shown.mark, voucher_id: user.id }
    db.scores.put((id, golfer_id, shown.hole), Private(id, approved))
  }
}

export mutation take_back_vouch(
  user: User,
  edit db: State,
  id: Text,
  golfer_id: Text,
  hole: HoleNumber,
) {
  saved = access.score_vouched_by(db, user, id, golfer_id, hole)
  db.scores.put((id, golfer_id, hole), Private(id, Score { mark: saved.mark }))
}

// Fills the blanks of a golfer who has gone home, which would otherwise hold up every later hole.
export mutation pick_up_rest(user: User, edit db: State, id: Text, golfer_id: Text) {
  organizer = access.permit(db, user, id, :run_play)
  _ = organizer.golfer(db, golfer_id)
  for hole in organizer.round.course.hardest_first {
    invariant state.only_picks_up(old db, db, id)

    key = (id, golfer_id, Int(hole.number))
    if not db.scores.has(key) {
      db.scores.insert(key, Private(id, Score { mark: :picked_up }))
    }
  }
}
