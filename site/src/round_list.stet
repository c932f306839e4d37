// Rounds as tiles, each of which opens its round.
import locale
import ../../src/home { Summary }
import ./words { skins_text }

pub view RoundList(title: Str, rounds: List<Summary>) {
  if rounds.is_empty() { return }
  <h2>{title}</h2>
  <ul class="rounds">
    for round in rounds { <li><RoundTile round={round}/></li> }
  </ul>
}

view RoundTile(round: Summary) {
  <a class="card tile" class.in-play={round.stage == :in_play} href="/rounds/{round.id}">
    <span class="date">
      <small>{locale.date(round.day, :short_month)}</small> <b>{round.day.day}</b>
    </span>
    <div class="about">
      <h3>{round.course_name}</h3>
      <span class="muted progress-text">{progress_text(round)}</span>
      <div class="row">
        if round.stage != :setup and round.my_skins is some(skins) and skins > 0 {
          <span class="badge mine">"You won {skins}"</span>
        }
        if round.stage == :in_play and round.scores_to_vouch > 0 {
          <span class="badge primary">"{round.scores_to_vouch} to vouch for"</span>
        }
        if round.stage != :finished and round.requests > 0 {
          <span class="badge primary">"{round.requests} asking to play"</span>
        }
        if round.was_reopened { <span class="badge warning">"Reopened"</span> }
      </div>
    </div>
  </a>
}

fn progress_text(round: Summary) -> Text {
  if round.stage == :setup {
    return "{round.golfer_count.with_noun("golfer", "golfers")} so far"
  }

  if round.leaders.is_empty() { return "No skins won" }
  verb = leaders_verb(is_finished: round.stage == :finished, is_alone: round.leaders.size == 1)
  "{locale.list(round.leaders)} {verb} with {skins_text(round.leading_skins)}"
}

table leaders_verb(is_finished: Bool, is_alone: Bool) -> Str {
  false | true  => "leads"
  false | false => "lead"
  true  | true  => "won"
  true  | false => "tied"
}
