// The list of a person's rounds.
import time
import server/backend { User }
import ../share/scorecard { Scorecard }
import ../share/stage { Stage }
import ./access { Viewer }
import ./scorecards { scorecard_for }
import ./state { State }

pub data Summary {
  key id: Text,
  course_name: Text,
  day: time.Date,
  stage: Stage,
  was_reopened: Bool,
  golfer_count: Int,
  leaders: List<Text>,
  leading_skins: Int,
  my_skins: Int?,  // none for an organizer who isn't playing
  scores_to_vouch: Int,
  requests: Int,
}

// Older results are on the season's screen.
const recent_results = 6

// Every unfinished round, and then the latest finished ones.
export query rounds(user: User, db: State) -> List<Summary> {
  summarize(db, current(access.own_rounds(db, user)))
}

pub fn current(own: [Viewer]) -> List<Viewer> {
  unfinished = own.filter(it => it.round.stage != :finished)
  var finished = own.filter(it => it.round.stage == :finished)
  finished.truncate(recent_results)
  unfinished + finished
}

pub fn summarize(db: State, viewers: [Viewer]) -> List<Summary> {
  viewers.map(viewer => summary_of(viewer, scorecard_for(db, viewer), viewer.requests(db).size))
}

fn summary_of(viewer: Viewer, scorecard: Scorecard, requests: Int) -> Summary {
  leaders = scorecard.leaders()
  Summary {
    id: viewer.round_id,
    course_name: viewer.round.course.name,
    day: viewer.round.day,
    stage: viewer.round.stage,
    was_reopened: viewer.round.was_reopened,
    golfer_count: scorecard.cards.size,
    leaders: leaders.map(card => card.name),
    leading_skins: leaders.first()?.skins else 0,
    my_skins: scorecard.my_card()?.skins,
    scores_to_vouch: scorecard.to_vouch_for().sum(it => it.waiting.size),
    requests,
  }
}
