// What a round's link shows. It's all that anyone outside the round can see of it.
import calls
import time
import server/backend { User }
import ./access { LinkStatus }
import ./account
import ./privacy { differ_only_in_secrets }
import ./state { State }

// What one person sees there, whether or not they're invited.
pub data RoundLink {
  key round_id: Text,
  course_name: Text,
  day: time.Date,
  organizer: Text,
  status: LinkStatus,
}

pub fn round_link(db: State, user: User, round_id: Str) -> RoundLink {
  round = db.rounds.get(round_id)
    else fail calls.not_found("That link is wrong, or its round has been deleted.")
  status = access.link_status(db, user, round_id, round.stage)
  organizer = account.name_of(db, round.organizer_id)
  RoundLink { round_id, course_name: round.course.name, day: round.day, organizer, status }
}

// The links of the rounds that the user is invited to, with the earliest date first.
pub fn own_invitations(db: State, user: User) -> List<RoundLink> {
  links_at(db, user, access.own_invitation_keys(db, user)).sorted_by(it => it.day)
}

fn links_at(db: State, user: User, places: [(Text, Text)]) -> List<RoundLink> {
  places.map(key => round_link(db, user, key.0) catch _ {
    panic("no invitation outlives its round")
  })
}

// ## For privacy.stet

pub proof fn same_invitations(a: State, b: State, user: User) {
  require differ_only_in_secrets(a, b, user.id)
  claim if own_invitations(a, user) returns first and own_invitations(b, user) returns second {
    first == second
  }

  access.same_invitation_keys(a, b, user)
  prove every key in access.own_invitation_keys(a, user) {
    if round_link(a, user, key.0) returns first and round_link(b, user, key.0) returns second {
      first == second
    }
  } by {
    access.same_viewer(a, b, user, key.0)
  }
}
