// A round before it tees off: who is playing, who would like to, and the course.
import avatar { Avatar }
import browser { window }
import calls { Seen }
import editing { Draft }
import icons { Icon }
import router
import widgets/dialog
import widgets/toasts
import ../../share/scorecard { Scorecard, Square }
import ../../src/access { Entrant }
import ../../src/golfers { Roster }
import ../../src/invitations
import ../../src/rounds { Overview }
import ../../src/scores
import ./add_golfers { AddGolfers }
import ./group_setup { GroupList, GroupMenu }
import ./handicap_input { HandicapInput }
import ./words { mark_text }

pub view Setup(round: Overview, roster: Roster, scorecard: Scorecard) {
  live numbers = scorecard.groups().map(it => it.number)

  <div class="with-sidebar">
    <div class="stack">
      <div class="card stack">
        <h2>"Golfers"</h2>
        if roster.golfers.is_empty() {
          <p class="muted">"Nobody yet. It takes two to play for skins."</p>
        }
        <ul class="list wrapping golfers">
          for golfer in roster.golfers {
            <GolferRow round={round} golfer={golfer}>
              <GroupMenu
                round_id={round.id}
                golfer={golfer}
                group={scorecard.lineup.places.get(golfer.id)}
                numbers={@numbers}
              />
            </GolferRow>
          }
        </ul>
      </div>
      <OwnScores round_id={round.id} squares={scorecard.my_card()?.squares else []}/>
      <GroupList round={round} scorecard={scorecard}/>
      <Invited round_id={round.id} people={roster.invited}/>
      if round.is_organizer { <AddGolfers round={round} roster={roster}/> }
    </div>
    <div class="stack">
      <ShareLink round_id={round.id}/>
      <div class="card stack">
        <div class="row">
          <h2>"Hardest to easiest"</h2>
          if round.is_organizer {
            <a class="button small end" href="/rounds/{round.id}/course">"Edit course"</a>
          }
        </div>
        <ol class="hole-order">
          for number in round.details.order.split(' ').list() key number { <li>{number}</li> }
        </ol>
        <small class="muted">"Handicap strokes are dealt out to the holes in this order."</small>
      </div>
    </div>
  </div>
}

// `children` go first among the organizer's buttons.
view GolferRow(round: Overview, golfer: Entrant, children: view()) {
  var is_editing = false

  <li tabindex="-1">
    <Avatar name={golfer.name}/>
    <div>{golfer.name} <small>"Handicap {golfer.handicap}"</small></div>
    if @is_editing {
      <HandicapEditor round_id={round.id} golfer={golfer} on.close={@is_editing = false}/>
    } else if round.is_organizer {
      children()
      <button
        class="ghost icon"
        aria-label="Change {golfer.name}'s handicap"
        on.click={@is_editing = true}
      >
        <Icon name={icons.pencil}/>
      </button>
      <button
        class="ghost icon"
        aria-label="Remove {golfer.name}"
        on.click={
          if await dialog.confirm(
            "Remove {golfer.name} from this round?",
            accept: "Remove",
            is_destructive: true,
          ) {
            await Server.golfers.remove(round.id, golfer.id)
          }
        }
      >
        <Icon name={icons.x}/>
      </button>
    } else if golfer.is_me {
      <button
        class="ghost small"
        on.click={
          if await dialog.confirm(
            "Drop out of this round?",
            accept: "Yes, drop out",
            is_destructive: true,
          ) {
            await Server.golfers.drop_out(round.id)
            router.push("/")
          }
        }
      >
        "Drop out"
      </button>
    }
  </li>
}

view HandicapEditor(round_id: Text, golfer: Entrant, on.close) {
  var draft = Draft.of(golfer.handicap)

  <form
    class="row handicap-form"
    edits={edit @draft}
    key={golfer.id}
    on.submit={
      await Server.golfers.set_handicap(round_id, golfer.id, form)
      on.close()
    }
  >
    <HandicapInput aria-label="Handicap" value={edit @draft} autofocus/>
    <button>"Save"</button>
    <button type="button" class="ghost" on.click={on.close()}>"Cancel"</button>
  </form>
}

// What the reader scored before the round came back to setup. They can't leave while any is left.
view OwnScores(round_id: Text, squares: List<Square>) {
  if squares.all(square => square.mark is none) { return }
  <div class="card stack">
    <h2>"Your scores"</h2>
    <ul class="list wrapping own-scores">
      for square in squares {
        mark = square.mark else continue
        <li tabindex="-1">
          <div><span class="muted">"Hole {square.hole}: "</span><b>{mark_text(mark)}</b></div>
          <button
            class="ghost small"
            aria-label="Erase your score on hole {square.hole}"
            on.click={await erase(round_id, square)}
          >
            "Erase"
          </button>
        </li>
      }
    </ul>
    <small class="muted">
      "They're kept for when the round tees off again. To leave the round, erase them all first."
    </small>
  </div>
}

fn erase(round_id: Text, square: Square) {
  // allow(unchecked-edit): The score is the golfer's own, and can't change in setup.
  await Server.scores.enter(round_id, square.hole, Seen.of([square.mark]), none)
}

view Invited(round_id: Text, people: List<Entrant>) {
  if people.is_empty() { return }
  <div class="card stack">
    <h2>"Invited"</h2>
    <ul class="list wrapping invited">
      for person in people {
        <li tabindex="-1">
          <Avatar name={person.name}/>
          <div>{person.name} <small>"Handicap {person.handicap} · No answer yet"</small></div>
          <button
            class="ghost small"
            aria-label="Withdraw {person.name}'s invitation"
            on.click={await Server.invitations.withdraw(round_id, person.id)}
          >
            "Withdraw"
          </button>
        </li>
      }
    </ul>
  </div>
}

view ShareLink(round_id: Text) {
  var link = ""

  task find_link { @link = "{window.origin}/join/{round_id}" }

  <div class="card stack">
    <h2>"Invite your group"</h2>
    <p class="muted">"Anyone with this link can ask to play. The organizer lets them in."</p>
    <input aria-label="The round's link" readonly value={@link}/>
    <button
      on.click={
        if await Clipboard.write(@link) {
          toasts.show("Link copied", kind: :success)
        } else {
          toasts.show("Select the link and copy it by hand.", kind: :warning)
        }
      }
    >
      <Icon name={icons.link}/>"Copy link"
    </button>
  </div>
}
