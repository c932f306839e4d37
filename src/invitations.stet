// A round's link lets someone ask to play. It doesn't let them in, so it's safe to pass around.
import calls
import server/backend { User }
import server/private_rows { Private }
import ../share/handicap { Handicap }
import ./access { Invitation }
import ./state { Entry, State }

export query open(user: User, db: State, id: Text) -> Invitation { access.invitation(db, user, id) }

export mutation ask(user: User, edit db: State, id: Text, handicap: Handicap) {
  match access.invitation(db, user, id).status {
    :belongs => fail calls.invalid("You're already in this round.")
    :too_late => fail calls.invalid("This round has already teed off.")
    :may_ask | :asked => db.requests.put((id, user.id), Private(id, Entry { handicap }))
  }
}

export mutation decline(user: User, edit db: State, id: Text, person_id: Text) {
  _ = access.permit(db, user, id, :set_terms)
  db.requests.remove((id, person_id))
}
