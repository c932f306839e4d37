// Those whom the organizer can let into a round that's in play.
import avatar { Avatar }
import ../../share/lineup { GroupNumber }
import ../../share/scorecard { Scorecard }
import ../../src/access { Entrant }
import ../../src/golfers
import ../../src/invitations
import ../../src/rounds { Overview }
import ./handicap_input { HandicapInput }
import ./words { names_text }

data GroupChoice { key number: GroupNumber, label: Text, is_full: Bool }

pub view Latecomers(round: Overview, requests: List<Entrant>, scorecard: Scorecard) {
  live is_playing = scorecard.my_card() is not none
  live choices = group_choices(scorecard)

  if requests.is_empty() and @is_playing { return }
  <div class="card stack latecomers">
    <h2>"Latecomers"</h2>
    <ul class="list">
      for person in requests {
        <Latecomer
          round_id={round.id}
          id={person.id}
          name={person.name}
          handicap={person.handicap}
          note="Asked to play"
          choices={@choices}
        >
          <button
            class="ghost small"
            aria-label="Decline {person.name}"
            on.click={await Server.invitations.decline(round.id, person.id)}
          >
            "Decline"
          </button>
        </Latecomer>
      }
      if not @is_playing {
        <Latecomer
          round_id={round.id}
          id={round.my_id}
          name={round.organizer}
          handicap={none}
          note="Are you playing too?"
          choices={@choices}
        />
      }
    </ul>
    if scorecard.to_play < scorecard.holes.size {
      <small class="muted">
        "If you let someone in, the holes that are decided will wait for their scores or pick-ups, and could change hands."
      </small>
    }
  </div>
}

fn group_choices(scorecard: Scorecard) -> List<GroupChoice> {
  scorecard.groups().map(group => {
    is_full = scorecard.lineup.is_full(group.number)
    who = if is_full { "full" } else { names_text(group.cards) }
    GroupChoice { number: group.number, label: "Group {group.number}: {who}", is_full }
  })
}

view Latecomer(
  round_id: Text,
  id: Text,
  name: Text,
  handicap: Int?,
  note: Str,
  choices: List<GroupChoice>,
  children: view() = view() {},
) {
  // Asking again changes the suggestion, so this keeps the one that the organizer has read.
  var suggested = handicap

  <li tabindex="-1">
    <Avatar name={name}/>
    <div>{name} <small>{note}</small></div>
    children()
    // allow(unchecked-edit): The handicap is only a suggestion, and letting in replaces nothing.
    <form class="row" on.submit={await Server.golfers.let_in(round_id, id, form)}>
      <input type="hidden" name="group"/>
      if not choices.is_empty() {
        <select name="group" aria-label="{name}'s group" required>
          <option value="">"Pick a group"</option>
          for choice in choices {
            <option value="{choice.number}" disabled={choice.is_full}>{choice.label}</option>
          }
        </select>
      }
      <div class="input">
        <span class="muted">"Handicap"</span>
        <HandicapInput name="handicap" aria-label="{name}'s handicap" value={@suggested}/>
      </div>
      <button aria-label="Let {name} in">"Let in"</button>
    </form>
  </li>
}
