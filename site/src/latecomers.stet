// Those whom the organizer can let into a round that's in play.
import ../../share/lineup { GroupNumber }
import ../../share/scorecard { Scorecard }
import ../../src/access { Entrant }
import ../../src/golfers
import ../../src/rounds { Overview }
import ./candidates { Candidate, CandidateList, DeclineRequest }
import ./handicap_input { HandicapInput }
import ./words { names_text }

data GroupChoice { key number: GroupNumber, label: Text, is_full: Bool }

pub view Latecomers(round: Overview, requests: List<Entrant>, scorecard: Scorecard) {
  live is_playing = scorecard.my_card() is not none
  live choices = group_choices(scorecard)

  if requests.is_empty() and @is_playing { return }
  <div class="card stack latecomers">
    <h2>"Latecomers"</h2>
    <CandidateList round={round} requests={requests} is_playing={@is_playing}>
      view controls(candidate) {
        <DeclineRequest class="ghost small" round_id={round.id} candidate={candidate}/>
        <LetInForm round_id={round.id} candidate={candidate} choices={@choices}/>
      }
    </CandidateList>
    if scorecard.to_play < scorecard.holes.size {
      <small class="muted">
        "If you let someone in, the holes that are decided will wait for their scores or pick-ups, and could change hands."
      </small>
    }
  </div>
}

fn group_choices(scorecard: Scorecard) -> List<GroupChoice> {
  scorecard.groups().map(group => {
    is_full = scorecard.lineup.is_full(group.number)
    who = if is_full { "full" } else { names_text(group.cards) }
    GroupChoice { number: group.number, label: "Group {group.number}: {who}", is_full }
  })
}

view LetInForm(round_id: Text, candidate: Candidate, choices: List<GroupChoice>) {
  live name = candidate.name

  // allow(unchecked-edit): The handicap is only a suggestion, and letting in replaces nothing.
  <form class="row" on.submit={await Server.golfers.let_in(round_id, candidate.id, form)}>
    // A round without groups has no select. This blank tells the compiler that the form then means
    // to send no group, and hasn't lost the field by mistake (stet doc undrawn-field).
    <input type="hidden" name="group"/>
    if not choices.is_empty() {
      <select name="group" aria-label="{@name}'s group" required>
        <option value="">"Pick a group"</option>
        for choice in choices {
          <option value="{choice.number}" disabled={choice.is_full}>{choice.label}</option>
        }
      </select>
    }
    <div class="input">
      <span class="muted">"Handicap"</span>
      <HandicapInput name="handicap" aria-label="{@name}'s handicap" value={candidate.handicap}/>
    </div>
    <button aria-label="Let {@name} in">"Let in"</button>
  </form>
}
