// What the scenes share.
import calls { ExportCall }
import time
import server/scenarios { TestClient }
import ../share/handicap { Handicap }
import ./golfers
import ./invitations
import ./rounds { Details }

// A course with the given holes, hardest first. Its pars begin 4, 3, 5.
pub fn heath(order: Str = "2 3 1", day: Str = "2027-03-06") -> Details {
  Details {
    course_name: "Heath",
    day: time.Date.parse(day) else panic("a test's dates are real"),
    order,
    pars: [4, 3, 5, 4, 4, 3, 4, 5, 4, 4, 4, 3, 5, 4, 4, 3, 4, 5],
  }
}

// Sends a call, and returns the words that it's refused with, or else "accepted".
pub fn answer<T: Owned>(client: TestClient, call: ExportCall<T>) -> Text {
  _ = client.send(call) catch refusal { return refusal.message }
  "accepted"
}

pub const not_in_round = "You aren't in that round, or it has been deleted."

// Has someone ask to play, and the organizer let them in. Returns their id.
pub fn let_in(organizer: TestClient, id: Str, person: TestClient, handicap: Handicap) -> Text {
  person.send(Server.invitations.ask(id, handicap))
  person_id = copy organizer.send(Server.golfers.roster(id)).requests[0].id
  organizer.send(Server.golfers.add(id, person_id, handicap))
  person_id
}

pub const only_organizer = "Only the round's organizer can do that."
