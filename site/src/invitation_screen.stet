// What a round's link opens.
import icons { Icon }
import locale
import ../../src/invitations
import ./layout { Field, Shell }

view InvitationScreen(id: Text) at "/join/{id}" in Shell {
  live invitation = await Server.invitations.open(id)

  <title>"Skins at {@invitation.course_name}"</title>
  <div class="card stack lone-card">
    <Icon name={icons.land_plot} class="emblem"/>
    <hgroup>
      <h1>"Skins at {@invitation.course_name}"</h1>
      <p>"{locale.date(@invitation.day, :full)} · Organized by {@invitation.organizer}"</p>
    </hgroup>
    match @invitation.status {
      :may_ask => {
        <form on.submit={await Server.invitations.ask(id, form)}>
          <Field label="Your handicap" name="handicap" inputmode="numeric" required/>
          <small class="muted">
            "The strokes that you'd deduct in this round. {@invitation.organizer} has the last word."
          </small>
          <button class="primary">"Ask to play"</button>
        </form>
      }
      :asked => <p class="alert" role="status">
        "You've asked to play. Now {@invitation.organizer} has to let you in."
      </p>
      :too_late => <p class="alert warning">"This round has already teed off."</p>
      :belongs => {
        <p role="status">"You're in."</p>
        <a class="button primary" href="/rounds/{id}">"Go to the round"</a>
      }
    }
  </div>
}
