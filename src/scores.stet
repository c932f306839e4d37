// Entering scores, and vouching for them.
import calls { Seen }
import server/backend { Now, User }
import server/private_rows { Private }
import ../share/course { HoleNumber }
import ../share/score { HoleMark, Mark, Score }
import ./access { Viewer }
import ./history
import ./state { State }

// Sets the user's own score, or erases it if `mark` is none. `seen` has those that it may replace,
// so a request that arrives late can't undo a newer one. There are several if earlier taps are
// still on their way, since any of those may be lost.
export mutation enter(
  user: User,
  now: Now,
  edit db: State,
  id: Text,
  hole: HoleNumber,
  seen: Seen<List<Mark?>>,
  mark: Mark?,
) {
  spec key = (id, user.id, Int(hole))
  spec was = (old db).score_at(key)
  spec has_seen_it = seen.value.has(was?.mark)

  // The score becomes what they sent, as their own, and no other changes.
  claim if succeeds { db.score_at(key)?.mark == mark }
  claim if succeeds { db.score_at(key)?.writer_id is none }
  claim every other: (Text, Text, Int) {
    other == key or db.score_at(other) == (old db).score_at(other)
  }

  // Entering the same score again keeps its approval, and an edit removes it.
  claim if db.score_at(key)?.mark == was?.mark {
    db.score_at(key)?.voucher_id == was?.voucher_id
  } else {
    db.score_at(key)?.voucher_id is none
  }

  // A golfer whose screen is up to date isn't refused in play, or for erasing a score in setup.
  claim if has_seen_it
      and (old db).golfers.row((id, user.id)) is not none
      and (old db).rounds.row(id) is some(round)
      and (round.stage == :in_play or (round.stage == :setup and mark is none))
      and round.course.has_hole(hole) {
    succeeds
  }

  // A score that they haven't seen is never replaced, and keeps its approval.
  claim has_seen_it
    or db.score_at(key) == was
    or (was is some(score) and db.score_at(key) == Score { ..score, writer_id: none })

  // Only an edit or an erasure can add a line to the history.
  claim if succeeds and was is some(score) and score.mark != mark {
    access.find_viewer(old db, user, id) is some(author)
      and history.keeps_record(old db, db, author, now, :changed_score(hole, score.mark, mark))
  } else {
    identical(db.history, (old db).history)
  }

  golfer = access.permit(db, user, id, if mark is none { :erase_score } else { :keep_score })
  if not golfer.round.course.has_hole(hole) {
    fail calls.invalid("Hole {hole} isn't part of this round.")
  }

  saved = golfer.score(db, user.id, hole)
  if mark == saved?.mark {
    if saved is some(score) { take_over(edit db, golfer, hole, score) }
    return
  }

  if not seen.value.has(saved?.mark) {
    fail calls.invalid("Your score on hole {hole} has just changed. Check it, and try again.")
  }

  // A hole is only decided now if this score is approved, so most taps skip the scorecard.
  if saved is some(score)
      and (score.voucher_id is not none or history.remembered(db, golfer).has(hole)) {
    history.record(edit db, golfer, now, :changed_score(hole, score.mark, mark))
  }

  match mark {
    some(entered) => db.scores.put((id, user.id, hole), Private(id, Score { mark: entered }))
    none => db.scores.remove((id, user.id, hole))
  }
}

// A golfer who enters the pick-up that the organizer marked for them makes it their own, so that
// going back to setup won't erase it. That isn't an edit, so any approval stays.
fn take_over(edit db: State, golfer: Viewer, hole: HoleNumber, score: Score) {
  if score.writer_id is none { return }
  if score.voucher_id == golfer.id { panic("nobody vouches for their own score") }
  id = golfer.round_id
  db.scores.put((id, golfer.id, hole), Private(id, Score { ..score, writer_id: none }))
}

// Approves exactly the scores that the partner was shown. If any has changed, it approves none.
//
// The page stops a press if what's in `seen` has changed on the screen. So that the partner's own
// vouch or Undo doesn't count as a change, `seen` also has the scores that they've already vouched
// for. `only` then has the holes that their button listed. Without it, a late request could approve
// a score again after they had taken that vouch back.
export mutation vouch(
  user: User,
  edit db: State,
  id: Text,
  golfer_id: Text,
  seen: Seen<List<HoleMark>>,
  only: List<HoleNumber>? = none,
) {
  spec asked = seen.value.filter(it => only is none or only?.has(it.hole) == true)
  claim succeeds
    == (is_playing(old db, id, user.id)
      and golfer_id != user.id
      and are_saved(old db, id, golfer_id, asked)
      and wrote_none(old db, id, golfer_id, asked, user.id)
      and groups_allow(old db, id, golfer_id, asked, user.id))
  claim if succeeds { approves_just(old db, db, id, golfer_id, asked) }
  claim only_approves(old db, db, id, golfer_id, user.id)

  partner = access.partner_of(db, user, id, golfer_id)
  is_witness = partner.is_witness_for(db, golfer_id)
  marks = seen.value.filter(it => only is none or only?.has(it.hole) == true)
  for done, shown in marks {
    invariant only_approves(old db, db, id, golfer_id, user.id)
    invariant are_saved(old db, id, golfer_id, marks[..done])
    invariant wrote_none(old db, id, golfer_id, marks[..done], user.id)
    invariant groups_allow(old db, id, golfer_id, marks[..done], user.id)
    invariant approves_just(old db, db, id, golfer_id, marks[..done])

    saved = partner.score(db, golfer_id, shown.hole)
    if saved?.mark != shown.mark {
      fail calls.invalid(
        "The score on hole {shown.hole} has just changed. Check it before you vouch."
      )
    }

    partner.check_not_writer(saved, shown.hole)
    if not is_witness { partner.check_open_to_all(saved, shown.hole) }
    if saved?.voucher_id is not none { continue }  // Another partner got there first.
    approved = Score { mark: shown.mark, voucher_id: user.id, writer_id: saved?.writer_id }
    db.scores.put((id, golfer_id, shown.hole), Private(id, approved))
  }
}

export mutation take_back_vouch(
  user: User,
  now: Now,
  edit db: State,
  id: Text,
  golfer_id: Text,
  hole: HoleNumber,
) {
  spec key = (id, golfer_id, Int(hole))
  claim succeeds
    == (is_playing(old db, id, user.id) and (old db).score_at(key)?.voucher_id == user.id)
  claim if succeeds { db.score_at(key)?.voucher_id is none }
  claim every other: (Text, Text, Int) {
    other == key or db.score_at(other) == (old db).score_at(other)
  }

  claim if succeeds {
    access.find_viewer(old db, user, id) is some(author)
      and history.keeps_record(old db, db, author, now, :took_back_vouch(golfer_id, hole))
  }

  partner = access.permit(db, user, id, :keep_score)
  saved = partner.score_vouched_for(db, golfer_id, hole)
  history.record(edit db, partner, now, :took_back_vouch(golfer_id, hole))
  db.scores.put((id, golfer_id, hole), Private(id, Score { ..saved, voucher_id: none }))
}

// Fills the blanks of a golfer who has gone home, which would otherwise hold up every later hole.
export mutation pick_up_rest(user: User, edit db: State, id: Text, golfer_id: Text) {
  claim only_picks_up(old db, db, id, golfer_id, user.id)

  organizer = access.permit(db, user, id, :run_play)
  _ = organizer.golfer(db, golfer_id)
  if organizer.golfers(db).all(it => it.is_me or it.id == golfer_id) {
    fail calls.invalid("Nobody else could vouch for that. Finish the round instead.")
  }

  for hole in organizer.round.course.hardest_first {
    invariant only_picks_up(old db, db, id, golfer_id, user.id)

    key = (id, golfer_id, Int(hole.number))
    if not db.scores.has(key) {
      db.scores.insert(key, Private(id, Score { mark: :picked_up, writer_id: user.id }))
    }
  }
}

// ## What the claims mean

spec fn is_playing(db: State, round_id: Str, user_id: Str) -> Bool {
  db.rounds.row(round_id)?.stage == :in_play and db.golfers.row((round_id, user_id)) is not none
}

spec fn are_saved(db: State, round_id: Str, golfer_id: Str, marks: [HoleMark]) -> Bool {
  every it in marks { db.score_at((round_id, golfer_id, it.hole))?.mark == it.mark }
}

spec fn wrote_none(
  db: State,
  round_id: Str,
  golfer_id: Str,
  marks: [HoleMark],
  user_id: Str,
) -> Bool {
  every it in marks {
    db.score_at((round_id, golfer_id, it.hole))?.writer_id != user_id
  }
}

spec fn groups_allow(
  db: State,
  round_id: Str,
  golfer_id: Str,
  marks: [HoleMark],
  user_id: Str,
) -> Bool {
  db.is_witness(round_id, user_id, golfer_id)
    or every it in marks { db.has_organizers_pick_up((round_id, golfer_id, it.hole)) }
}

// Whether each of `marks` is approved, and the rest of that golfer's card is as it was.
spec fn approves_just(
  before: State,
  after: State,
  round_id: Str,
  golfer_id: Str,
  marks: [HoleMark],
) -> Bool {
  every hole: Int {
    key = (round_id, golfer_id, hole)
    if any it in marks { it.hole == hole } {
      after.score_at(key)?.voucher_id is not none
    } else {
      after.score_at(key) == before.score_at(key)
    }
  }
}

// Whether all that differs is that `voucher_id` has approved some of one golfer's unapproved
// scores.
spec fn only_approves(
  before: State,
  after: State,
  round_id: Str,
  golfer_id: Str,
  voucher_id: Str,
) -> Bool {
  every key: (Text, Text, Int) {
    (was, now) = (before.scores.row(key), after.scores.row(key))
    identical(was, now)
      or (key.0 == round_id
        and key.1 == golfer_id
        and now?.owner == round_id
        and after.score_at(key)?.mark == before.score_at(key)?.mark
        and after.score_at(key)?.writer_id == before.score_at(key)?.writer_id
        and before.score_at(key)?.voucher_id is none
        and after.score_at(key)?.voucher_id == voucher_id)
  }
}

// Whether all that differs is that some of one golfer's blanks are now unapproved pick-ups.
spec fn only_picks_up(
  before: State,
  after: State,
  round_id: Str,
  golfer_id: Str,
  writer_id: Str,
) -> Bool {
  every key: (Text, Text, Int) {
    (was, now) = (before.scores.row(key), after.scores.row(key))
    identical(was, now)
      or (key.0 == round_id
        and key.1 == golfer_id
        and was is none
        and after.score_at(key) == Score { mark: :picked_up, writer_id })
  }
}
