// Where the organizer corrects a golfer's handicap, in setup.
import editing { Draft }
import ../../src/access { Entrant }
import ../../src/golfers
import ./handicap_input { HandicapInput }

pub view HandicapEditor(round_id: Text, golfer: Entrant, on.close) {
  var draft = Draft.of(golfer.handicap)

  <form
    class="row handicap-form"
    edits={edit @draft}
    key={golfer.id}
    on.submit={
      await Server.golfers.set_handicap(round_id, golfer.id, form)
      on.close()
    }
  >
    <HandicapInput aria-label="Handicap" value={edit @draft} autofocus/>
    <button>"Save"</button>
    <button type="button" class="ghost" on.click={on.close()}>"Cancel"</button>
  </form>
}
