// Setting a round up, and moving it from stage to stage.
import calls { Edit, Seen }
import time
import server/backend { Now, Tx, User }
import server/private_rows { Private }
import ../share/course {
  Course, CourseName, Hole, Par, max_holes, read_order, usual_par, write_order,
}
import ../share/score { Score }
import ../share/scorecard { PlayedHole }
import ../share/stage { Stage }
import ./access { Viewer }
import ./account
import ./groups
import ./history
import ./scorecards { scorecard_for }
import ./state { Round, State }

// What an organizer fills in. `order` has the holes' numbers, hardest first. `pars` has a par for
// each hole from 1 to 18, whether or not it's played.
pub data Details { course_name: CourseName, day: time.Date, order: Text, pars: List<Par> }

fn details_of(round: Round) -> Details {
  holes = round.course.hardest_first
  var pars = List.filled(max_holes, usual_par)
  for hole in holes { pars[hole.number - 1] = hole.par }
  order = write_order(holes.map(hole => hole.number))
  Details { course_name: round.course.name, day: round.day, order, pars }
}

fn course_of(details: Details) -> Course {
  numbers = read_order(details.order) catch bad { fail calls.invalid(bad.reason, field: "order") }
  if details.pars.size != max_holes { fail calls.invalid("Give a par for each of the 18 holes.") }
  hardest_first = numbers.map(number => Hole { number, par: details.pars[number - 1] })
  Course { name: details.course_name, hardest_first }
}

pub data Overview {
  id: Text,
  details: Details,
  stage: Stage,
  organizer: Text,
  my_id: Text,
  is_organizer: Bool,
}

export query overview(user: User, db: State, id: Text) -> Overview {
  viewer = access.viewer_of(db, user, id)
  Overview {
    id,
    details: details_of(viewer.round),
    stage: viewer.round.stage,
    organizer: account.name_of(db, viewer.round.organizer_id),
    my_id: viewer.id,
    is_organizer: viewer.is_organizer(),
  }
}

// Returns the new round's id.
export mutation create(user: User, edit db: State, edit tx: Tx, details: Details) -> Text {
  access.check_may_create(db, user)
  id = tx.new_id()
  db.rounds.insert(id, Round {
    organizer_id: user.id,
    day: details.day,
    course: course_of(details),
  })

  id
}

export mutation update(user: User, edit db: State, id: Text, change: Edit<Details>) -> Details {
  organizer = access.permit(db, user, id, :set_terms)
  details = change.over(details_of(organizer.round))
  round = Round { ..organizer.round, day: details.day, course: course_of(details) }
  for (_, _, hole) in db.scores.all().under(id).keys() {
    if not round.course.has_hole(hole) {
      fail calls.invalid("Hole {hole} has scores, so it can't be left out.", field: "order")
    }
  }

  var lineup = organizer.lineup(db)
  if not lineup.starting_holes.is_empty() {
    lineup.starting_holes.retain((_, hole) => round.course.has_hole(hole))
    db.lineups.put(id, Private(id, lineup))
  }

  db.rounds.put(id, round)
  details_of(round)
}

// `left_out` has the ids of those whose invitations the organizer means to cancel.
export mutation tee_off(user: User, edit db: State, id: Text, left_out: Seen<List<Text>>) {
  organizer = access.permit(db, user, id, :set_terms)
  if db.golfers.count_under(id) < 2 { fail calls.invalid("Add at least two golfers first.") }
  groups.check_ready(db, organizer)
  left_out.check_unchanged(
    organizer.invited(db).map(it => it.id),
    message: "The invitations have just changed. Check them before you tee off.",
  )
  _ = db.invitations.remove_range(:under(id))
  db.rounds.put(id, Round { ..organizer.round, stage: :in_play })
}

// The golfers' own scores stay, but they were vouched for under terms that may now change. The
// pick-ups that the organizer marked for others go, so that a no-show can be taken out.
export mutation back_to_setup(user: User, now: Now, edit db: State, id: Text) {
  claim only_resets(old db, db, id, user.id)
  claim if succeeds {
    every key: (Text, Text, Int) {
      if key.0 == id { is_reset(old db, db, key, user.id) }
    }
  }

  claim if succeeds {
    access.find_viewer(old db, user, id) is some(author)
      and history.keeps_record(old db, db, author, now, :went_back_to_setup)
  }

  organizer = access.permit(db, user, id, :run_play)
  history.record(edit db, organizer, now, :went_back_to_setup)
  reset_scores(edit db, organizer)
  db.rounds.put(id, Round { ..organizer.round, stage: :setup })
}

fn reset_scores(edit db: State, organizer: Viewer) {
  claim identical(db, State { ..old db, scores: db.scores })
  claim only_resets(old db, db, organizer.round_id, organizer.id)
  claim every key: (Text, Text, Int) {
    if key.0 == organizer.round_id { is_reset(old db, db, key, organizer.id) }
  }

  id = organizer.round_id
  keys = db.scores.all().under(id).keys()
  for done, (_, golfer_id, hole) in keys {
    invariant only_resets(old db, db, id, organizer.id)
    invariant every i in 0..done { is_reset(old db, db, keys[i], organizer.id) }

    saved = organizer.score(db, golfer_id, hole) else continue
    if saved.writer_id == organizer.id and golfer_id != organizer.id {
      db.scores.remove((id, golfer_id, hole))
    } else {
      db.scores.put((id, golfer_id, hole), Private(id, Score { ..saved, voucher_id: none }))
    }
  }
}

// `seen` has the results that the organizer means to make final.
export mutation finish(user: User, edit db: State, id: Text, seen: Seen<List<PlayedHole>>) {
  organizer = access.permit(db, user, id, :run_play)
  seen.check_unchanged(
    scorecard_for(db, organizer).holes,
    message: "The skins have just changed. Check them before you finish.",
  )
  db.rounds.put(id, Round { ..organizer.round, stage: :finished })
}

export mutation reopen(user: User, now: Now, edit db: State, id: Text) {
  claim if succeeds {
    access.find_viewer(old db, user, id) is some(author)
      and history.keeps_record(old db, db, author, now, :reopened)
  }

  organizer = access.permit(db, user, id, :reopen)
  history.record(edit db, organizer, now, :reopened)
  db.rounds.put(id, Round { ..organizer.round, stage: :in_play, was_reopened: true })
}

export mutation delete(user: User, edit db: State, id: Text) {
  _ = access.permit(db, user, id, :set_terms)
  if db.scores.count_under(id) > 0 {
    fail calls.invalid("This round has scores, so it can't be deleted.")
  }

  _ = db.golfers.remove_range(:under(id))
  _ = db.requests.remove_range(:under(id))
  _ = db.invitations.remove_range(:under(id))
  _ = db.history.remove_range(:under(id))
  db.lineups.remove(id)
  db.rounds.remove(id)
}

// ## What the claims mean

// Whether all that differs is that some of a round's scores have been reset.
spec fn only_resets(before: State, after: State, round_id: Str, organizer_id: Str) -> Bool {
  every key: (Text, Text, Int) {
    identical(before.scores.row(key), after.scores.row(key))
      or (key.0 == round_id
        and (after.scores.row(key) is none or after.scores.row(key)?.owner == round_id)
        and is_reset(before, after, key, organizer_id))
  }
}

// What the organizer wrote on another golfer's card has gone, and any other score has only lost its
// approval.
spec fn is_reset(before: State, after: State, key: (Text, Text, Int), organizer_id: Str) -> Bool {
  was = before.score_at(key) else return after.scores.row(key) is none
  if was.writer_id == organizer_id and key.1 != organizer_id {
    return after.scores.row(key) is none
  }

  after.score_at(key) == Score { ..was, voucher_id: none }
}
