// The list of a person's rounds.
import time
import server/backend { User }
import ../share/stage { Stage }
import ./access
import ./account
import ./state { State }

pub data Summary { key id: Text, course_name: Text, day: time.Date, stage: Stage, organizer: Text }

export query rounds(user: User, db: State) -> List<Summary> {
  access.own_rounds(db, user).map(viewer => Summary {
    id: viewer.round_id,
    course_name: viewer.round.course.name,
    day: viewer.round.day,
    stage: viewer.round.stage,
    organizer: account.name_of(db, viewer.round.organizer_id),
  })
}
