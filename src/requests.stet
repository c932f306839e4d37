// Asking to play, and the organizer's no. Their yes is `golfers.add` or `golfers.let_in`.
//
// A call's address is made from its module and its name, and open pages rely on those. So this is a
// part of `invitations`, though no invitation is involved.
part of invitations

export mutation ask(user: User, edit db: State, id: Text, handicap: Handicap) {
  match links.round_link(db, user, id).status {
    :belongs => fail calls.invalid("You're already in this round.")
    :too_late => fail calls.invalid("This round has finished.")
    :invited(_) =>
      fail calls.invalid("You've been invited to this round, so accept or decline that.")
    :may_ask | :asked => db.requests.put((id, user.id), Private(id, Entry { handicap }))
  }
}

// The organizer declines a request. To decline an invitation, see `turn_down`.
export mutation decline(user: User, edit db: State, id: Text, person_id: Text) {
  _ = access.permit(db, user, id, :decline_request)
  db.requests.remove((id, person_id))
}
