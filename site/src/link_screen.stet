// What a round's link opens.
import calls
import icons { Icon }
import locale
import ../../src/invitations
import ../../src/links { RoundLink }
import ./handicap_input { HandicapInput }
import ./layout { Shell }

view LinkScreen(id: Text) at "/join/{id}" in Shell {
  live link = await Server.invitations.open(id)

  <title>"Skins at {@link.course_name}"</title>
  <div class="card stack lone-card">
    <Icon name={icons.land_plot} class="emblem"/>
    <hgroup>
      <h1>"Skins at {@link.course_name}"</h1>
      <p>"{locale.date(@link.day, :full)} · Organized by {@link.organizer}"</p>
    </hgroup>
    match @link.status {
      :may_ask => {
        <form on.submit={await Server.invitations.ask(id, form)}>
          <div><label>"Your handicap" <HandicapInput name="handicap"/></label></div>
          <small class="muted">
            "The strokes that you'd deduct in this round. {@link.organizer} has the last word."
          </small>
          <button class="primary">"Ask to play"</button>
        </form>
      }
      :asked => <p class="alert" role="status">
        "You've asked to play. Now {@link.organizer} has to let you in."
      </p>
      :invited(_) => <AnswerInvitation link={@link}/>
      :too_late => <p class="alert warning">"This round has finished."</p>
      :belongs => {
        <p role="status">"You're in."</p>
        <a class="button primary" href="/rounds/{id}">"Go to the round"</a>
      }
    }
  </div>
}

// The handicap that the reader is invited at, and the buttons that answer.
pub view AnswerInvitation(link: RoundLink) {
  live decision = calls.deciding_on(link)
  live which = "{link.course_name}, {locale.date(link.day)}"

  if link.status is :invited(handicap) {
    <p class="offer">"You're invited, with a handicap of " <b>{handicap}</b> "."</p>
  }
  <div class="row">
    <button
      class="primary"
      aria-label="Accept {@which}"
      on.click={await Server.invitations.accept(link.round_id, @decision.seen)}
    >
      "Accept"
    </button>
    <button
      class="ghost"
      aria-label="Decline {@which}"
      on.click={await Server.invitations.turn_down(link.round_id)}
    >
      "Decline"
    </button>
  </div>
}
