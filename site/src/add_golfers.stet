// Where the organizer adds or invites golfers, in setup.
import ../../src/golfers { Roster }
import ../../src/rounds { Overview }
import ./candidates { Candidate, CandidateList, DeclineRequest }
import ./handicap_input { HandicapInput }

pub view AddGolfers(round: Overview, roster: Roster) {
  <div class="card stack">
    <h2>"Add golfers"</h2>
    <CandidateList
      round={round}
      requests={roster.requests}
      regulars={roster.regulars}
      is_playing={roster.golfers.any(golfer => golfer.is_me)}
    >
      view controls(candidate) { <AddForm round_id={round.id} candidate={candidate}/> }
    </CandidateList>
    <small class="muted">
      "Check each handicap before you add them. Anyone who asks to play shows up here."
    </small>
  </div>
}

view AddForm(round_id: Text, candidate: Candidate) {
  live verb = if candidate.reason == :regular and not candidate.is_me { "Invite" } else { "Add" }

  // allow(unchecked-edit): The handicap is only a suggestion, and adding replaces nothing.
  <form
    class="row handicap-form"
    on.submit={await Server.golfers.add(round_id, candidate.id, form)}
  >
    <DeclineRequest class="ghost" round_id={round_id} candidate={candidate}/>
    <HandicapInput
      name="handicap"
      aria-label="{candidate.name}'s handicap"
      placeholder="Handicap"
      value={candidate.handicap}
    />
    <button aria-label="{@verb} {candidate.name}">{@verb}</button>
  </form>
}
