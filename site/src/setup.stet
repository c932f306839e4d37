// A round before it tees off: who is playing, who would like to, and the course.
import avatar { Avatar }
import icons { Icon }
import router
import widgets/dialog
import ../../share/scorecard { Scorecard }
import ../../src/access { Entrant }
import ../../src/golfers { Roster }
import ../../src/rounds { Overview }
import ./add_golfers { AddGolfers }
import ./group_setup { GroupList, GroupMenu }
import ./handicap_editor { HandicapEditor }
import ./invited_list { InvitedList }
import ./own_scores { OwnScores }
import ./share_link { ShareLink }

pub view Setup(round: Overview, roster: Roster, scorecard: Scorecard) {
  live numbers = scorecard.groups().map(it => it.number)

  <div class="with-sidebar">
    <div class="stack">
      <div class="card stack">
        <h2>"Golfers"</h2>
        if roster.golfers.is_empty() {
          <p class="muted">"Nobody yet. It takes two to play for skins."</p>
        }
        <ul class="list wrapping golfers">
          for golfer in roster.golfers {
            <GolferRow round={round} golfer={golfer}>
              <GroupMenu
                round_id={round.id}
                golfer={golfer}
                group={scorecard.lineup.places.get(golfer.id)}
                numbers={@numbers}
              />
            </GolferRow>
          }
        </ul>
      </div>
      <OwnScores round_id={round.id} squares={scorecard.my_card()?.squares else []}/>
      <GroupList round={round} scorecard={scorecard}/>
      <InvitedList round_id={round.id} people={roster.invited}/>
      if round.is_organizer { <AddGolfers round={round} roster={roster}/> }
    </div>
    <div class="stack">
      <ShareLink round_id={round.id}/>
      <div class="card stack">
        <div class="row">
          <h2>"Hardest to easiest"</h2>
          if round.is_organizer {
            <a class="button small end" href="/rounds/{round.id}/course">"Edit course"</a>
          }
        </div>
        <ol class="hole-order">
          for number in round.details.order.split(' ').list() key number { <li>{number}</li> }
        </ol>
        <small class="muted">"Handicap strokes are dealt out to the holes in this order."</small>
      </div>
    </div>
  </div>
}

// `children` go first among the organizer's buttons.
view GolferRow(round: Overview, golfer: Entrant, children: view()) {
  var is_editing = false

  <li tabindex="-1">
    <Avatar name={golfer.name}/>
    <div>{golfer.name} <small>"Handicap {golfer.handicap}"</small></div>
    if @is_editing {
      <HandicapEditor round_id={round.id} golfer={golfer} on.close={@is_editing = false}/>
    } else if round.is_organizer {
      children()
      <button
        class="ghost icon"
        aria-label="Change {golfer.name}'s handicap"
        on.click={@is_editing = true}
      >
        <Icon name={icons.pencil}/>
      </button>
      <button
        class="ghost icon"
        aria-label="Remove {golfer.name}"
        on.click={
          if await dialog.confirm(
            "Remove {golfer.name} from this round?",
            accept: "Remove",
            is_destructive: true,
          ) {
            await Server.golfers.remove(round.id, golfer.id)
          }
        }
      >
        <Icon name={icons.x}/>
      </button>
    } else if golfer.is_me {
      <button
        class="ghost small"
        on.click={
          if await dialog.confirm(
            "Drop out of this round?",
            accept: "Yes, drop out",
            is_destructive: true,
          ) {
            await Server.golfers.drop_out(round.id)
            router.push("/")
          }
        }
      >
        "Drop out"
      </button>
    }
  </li>
}
