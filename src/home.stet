// The list of a person's rounds.
import time
import server/backend { User }
import ../share/stage { Stage }
import ./access { Viewer }
import ./scorecards { scorecard_for }
import ./state { State }

pub data Summary {
  key id: Text,
  course_name: Text,
  day: time.Date,
  stage: Stage,
  golfer_count: Int,
  leaders: List<Text>,
  leading_skins: Int,
  my_skins: Int?,  // none for an organizer who isn't playing
  scores_to_vouch: Int,
  requests: Int,
}

// Older results are on the season's screen.
const recent_results = 6

// Every unfinished round, and then the latest finished ones.
export query rounds(user: User, db: State) -> List<Summary> {
  own = access.own_rounds(db, user)
  unfinished = own.filter(it => it.round.stage != :finished)
  var finished = own.filter(it => it.round.stage == :finished)
  finished.truncate(recent_results)
  (unfinished + finished).map(viewer => summarize(db, viewer))
}

pub fn summarize(db: State, viewer: Viewer) -> Summary {
  scorecard = scorecard_for(db, viewer)
  leaders = scorecard.leaders()
  Summary {
    id: viewer.round_id,
    course_name: viewer.round.course.name,
    day: viewer.round.day,
    stage: viewer.round.stage,
    golfer_count: scorecard.cards.size,
    leaders: leaders.map(card => card.name),
    leading_skins: leaders.first()?.skins else 0,
    my_skins: scorecard.my_card()?.skins,
    scores_to_vouch: scorecard.to_vouch_for().sum(card => card.unvouched().size),
    requests: viewer.requests(db).size,
  }
}
