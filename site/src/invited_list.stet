// Those who haven't answered the organizer's invitation.
import avatar { Avatar }
import ../../src/access { Entrant }
import ../../src/invitations

pub view InvitedList(round_id: Text, people: List<Entrant>) {
  if people.is_empty() { return }
  <div class="card stack">
    <h2>"Invited"</h2>
    <ul class="list wrapping invited">
      for person in people {
        <li tabindex="-1">
          <Avatar name={person.name}/>
          <div>{person.name} <small>"Handicap {person.handicap} · No answer yet"</small></div>
          <button
            class="ghost small"
            aria-label="Withdraw {person.name}'s invitation"
            on.click={await Server.invitations.withdraw(round_id, person.id)}
          >
            "Withdraw"
          </button>
        </li>
      }
    </ul>
  </div>
}
