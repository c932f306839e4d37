// For privacy.stet: what this module hands out doesn't depend on other rounds' secrets.
part of access

pub proof fn same_viewer(a: State, b: State, user: User, id: Str) {
  require differ_only_in_secrets(a, b, user.id)
  claim identical(find_viewer(a, user, id), find_viewer(b, user, id))
}

pub proof fn same_entrants(a: State, b: State, viewer: Viewer) {
  require differ_only_in_secrets(a, b, viewer.id) and belongs_in(a, viewer.id, viewer.round_id)
  claim if viewer.golfers(a) returns first and viewer.golfers(b) returns second { first == second }
  claim if viewer.requests(a) returns first and viewer.requests(b) returns second {
    first == second
  }

  claim if viewer.invited(a) returns first and viewer.invited(b) returns second { first == second }

  unfold Viewer.golfers
  unfold Viewer.requests
  unfold Viewer.invited
  id = viewer.round_id
  same_members_sorted(rows_under(a.golfers, id), rows_under(b.golfers, id), (x, y) => x.0 < y.0)
  same_members_sorted(rows_under(a.requests, id), rows_under(b.requests, id), (x, y) => x.0 < y.0)
  same_members_sorted(
    rows_under(a.invitations, id),
    rows_under(b.invitations, id),
    (x, y) => x.0 < y.0,
  )
}

pub proof fn same_rounds(a: State, b: State, user: User) {
  require differ_only_in_secrets(a, b, user.id)
  claim if own_rounds(a, user) returns first and own_rounds(b, user) returns second {
    identical(first, second)
  }

  unfold own_rounds
  same_members_sorted(places_of(a.golfers, user.id), places_of(b.golfers, user.id), (x, y) => x < y)
  if own_round_ids(a, user.id, places_of(a.golfers, user.id)) returns ids {
    same_viewers(a, b, user, ids)
  }
}

pub proof fn same_invitation_keys(a: State, b: State, user: User) {
  require differ_only_in_secrets(a, b, user.id)
  claim own_invitation_keys(a, user) == own_invitation_keys(b, user)

  same_members_sorted(
    places_of(a.invitations, user.id),
    places_of(b.invitations, user.id),
    (x, y) => x < y,
  )
}

proof fn same_viewers(a: State, b: State, user: User, ids: [Text]) {
  require differ_only_in_secrets(a, b, user.id)
  claim if find_viewers(a, user, ids) returns first and find_viewers(b, user, ids) returns second {
    identical(first, second)
  }

  unfold find_viewers
  prove every id in ids {
    identical(find_viewer(a, user, id), find_viewer(b, user, id))
  } by {
    same_viewer(a, b, user, id)
  }
}
