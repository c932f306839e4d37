// The people whom an organizer can add, whether in setup or as latecomers.
import avatar { Avatar }
import ../../src/access { Entrant }
import ../../src/invitations
import ../../src/rounds { Overview }

// Why someone is listed.
pub table Reason | note: Str {
  asked          | "Asked to play"
  organizer      | "Are you playing too?"
  regular        | "From your other rounds"
}

// `handicap` is the one to suggest.
pub data Candidate { id: Text, name: Text, handicap: Int?, is_me: Bool, reason: Reason }

// `controls` draws the rest of each row, which has the form that adds them.
pub view CandidateList(
  round: Overview,
  requests: List<Entrant>,
  regulars: List<Entrant> = [],
  is_playing: Bool,
  controls: view(Candidate),
) {
  // The loops are separate so that a regular who asks to play gets a new row, and a new suggestion.
  <ul class="list wrapping">
    for person in requests {
      <CandidateRow candidate={candidate_for(person, :asked)} controls={controls}/>
    }
    if not is_playing and not regulars.any(person => person.is_me) {
      <CandidateRow candidate={organizer_of(round)} controls={controls}/>
    }
    for person in regulars {
      <CandidateRow candidate={candidate_for(person, :regular)} controls={controls}/>
    }
  </ul>
}

fn candidate_for(person: Entrant, reason: Reason) -> Candidate {
  Entrant { id, name, handicap, is_me } = person
  Candidate { id, name, handicap, is_me, reason }
}

fn organizer_of(round: Overview) -> Candidate {
  Candidate {
    id: round.my_id,
    name: round.organizer,
    handicap: none,
    is_me: true,
    reason: :organizer,
  }
}

view CandidateRow(candidate: Candidate, controls: view(Candidate)) {
  // Other people can change the suggestion, so this keeps the one that the organizer has read.
  var suggested = candidate.handicap

  <li tabindex="-1">
    <Avatar name={candidate.name}/>
    <div>{candidate.name} <small>{candidate.reason.note}</small></div>
    controls(Candidate { ..candidate, handicap: @suggested })
  </li>
}

// It draws nothing for someone who hasn't asked to play.
pub view DeclineRequest(round_id: Text, candidate: Candidate, ...button) {
  if candidate.reason != :asked { return }
  <button
    type="button"
    aria-label="Decline {candidate.name}"
    on.click={await Server.invitations.decline(round_id, candidate.id)}
    ...
  >
    "Decline"
  </button>
}
