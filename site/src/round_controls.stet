// The organizer's buttons, which move a round from stage to stage.
import calls
import icons { Icon }
import locale
import router
import widgets/dialog
import widgets/menus
import ../../share/lineup { Lineup }
import ../../share/scorecard { Card, Scorecard }
import ../../src/golfers { Roster }
import ../../src/rounds { Overview }
import ../../src/scores
import ./words { skins_text }

pub view RoundControls(round: Overview, roster: Roster, scorecard: Scorecard) {
  match round.stage {
    :setup => {
      <button class="ghost" on.click={await delete_round(round.id)}>"Delete round"</button>
      <button class="primary" on.click={await tee_off(round.id, roster, scorecard.lineup)}>
        <Icon name={icons.flag}/>"Tee off"
      </button>
    }
    :in_play => <PlayControls id={round.id} scorecard={scorecard}/>
    :finished => <button class="ghost" on.click={await Server.rounds.reopen(round.id)}>
      "Reopen"
    </button>
  }
}

view PlayControls(id: Text, scorecard: Scorecard) {
  // The results keep changing during play, so they're taken as they stand when it asks.
  action finish(shown: Scorecard) {
    skip if running

    detail = if shown.to_play == 0 {
      "Its scores will be locked, and count toward the season."
    } else {
      "It isn't over. {skins_text(shown.to_play + shown.carried)} would go to nobody."
    }

    if await dialog.confirm("Finish this round?", detail: detail, accept: "Finish") {
      // allow(unchecked-edit): The question has just described these results.
      await Server.rounds.finish(id, calls.Seen.of(shown.holes))
    }
  }

  <button class.primary={scorecard.to_play == 0} on.click={finish(scorecard)}>
    "Finish round"
  </button>
  <menus.Menu aria-label="More" class="icon">
    view label() { <Icon name={icons.ellipsis}/> }
    <menus.MenuItem on.click={await return_to_setup(id)}>"Back to setup"</menus.MenuItem>
    for card in scorecard.cards if card.squares.any(square => square.mark is none) {
      <menus.MenuItem on.click={await pick_up_for(id, card)}>
        "{card.name} has gone home"
      </menus.MenuItem>
    }
  </menus.Menu>
}

fn tee_off(id: Text, roster: Roster, lineup: Lineup) {
  // With too few golfers, or groups to fix, there's nothing to ask, since the server will refuse.
  is_refused = roster.golfers.size < 2
    or roster.golfers.any(it => lineup.leaves_out(it.id))
    or not lineup.misfits().is_empty()
  left_out = if is_refused { [] } else { copy roster.invited }
  if not left_out.is_empty() {
    question = "Tee off without {locale.list(left_out.map(it => it.name))}?"
    detail = "They haven't answered, and teeing off cancels any unanswered invitation."
    if not await dialog.confirm(question, detail: detail, accept: "Tee off anyway") { return }
  }

  // allow(unchecked-edit): The question has just named these people.
  await Server.rounds.tee_off(id, calls.Seen.of(left_out.map(it => it.id)))
}

fn delete_round(id: Text) {
  if await dialog.confirm("Delete this round?", accept: "Delete", is_destructive: true) {
    await Server.rounds.delete(id)
    router.push("/")
  }
}

fn return_to_setup(id: Text) {
  detail = "You can then change the course, golfers and handicaps. The pick-ups that you marked on other golfers' cards will be erased. What golfers entered themselves is kept, but will need vouching for again."
  if await dialog.confirm(
    "Go back to setup?",
    detail: detail,
    accept: "Go back",
    is_destructive: true,
  ) {
    await Server.rounds.back_to_setup(id)
  }
}

fn pick_up_for(id: Text, card: Card) {
  detail = "Their blank holes will be marked as picked up. Once a partner vouches for those, play goes on without them."
  if await dialog.confirm(
    "Has {card.name} gone home?",
    detail: detail,
    accept: "Mark as picked up",
  ) {
    await Server.scores.pick_up_rest(id, card.id)
  }
}
