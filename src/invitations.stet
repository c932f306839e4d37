// Opening a round's link, and answering or withdrawing an invitation. The link also lets someone
// ask to play, in requests.stet. It doesn't let anyone else in, so it's safe to pass around.
part requests

import calls { Seen }
import server/backend { User }
import server/private_rows { Private }
import ../share/handicap { Handicap }
import ./access
import ./links { RoundLink }
import ./state { Entry, State }

const not_open = "That invitation is no longer open."

export query open(user: User, db: State, id: Text) -> RoundLink { links.round_link(db, user, id) }

export query waiting(user: User, db: State) -> List<RoundLink> { links.own_invitations(db, user) }

export mutation accept(user: User, edit db: State, id: Text, seen: Seen<RoundLink>) {
  claim if succeeds {
    (old db).offer_to(id, user.id) is some(handicap)
      and seen.value.status == :invited(handicap)
      and db.handicap_of(id, user.id) == handicap
  }

  link = links.round_link(db, user, id)
  :invited(handicap) = link.status else fail calls.invalid(not_open)
  seen.check_unchanged(
    link,
    message: "The invitation has just changed. Check it before you accept.",
  )
  db.invitations.remove((id, user.id))
  db.golfers.insert((id, user.id), Private(id, Entry { handicap }))
}

// What an invitation's Decline button calls. It's refused if they've accepted on another screen.
export mutation turn_down(user: User, edit db: State, id: Text) {
  if links.round_link(db, user, id).status is not :invited(_) { fail calls.invalid(not_open) }

  db.invitations.remove((id, user.id))
}

// It's refused if they've just accepted, so that the organizer doesn't take them to be out.
export mutation withdraw(user: User, edit db: State, id: Text, person_id: Text) {
  _ = access.permit(db, user, id, :set_terms)
  if not db.invitations.has((id, person_id)) { fail calls.invalid(not_open) }
  db.invitations.remove((id, person_id))
}
