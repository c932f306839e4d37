// The first screen lists a person's rounds.
import icons { Icon }
import locale
import ../../src/home
import ../../src/invitations
import ../../src/links { RoundLink }
import ./layout { Shell }
import ./link_screen { AnswerInvitation }
import ./round_list { RoundList }

view HomeScreen() at "/" in Shell {
  live rounds = await Server.home.rounds()
  live waiting = await Server.invitations.waiting()

  <header>
    <h1>"Your rounds"</h1>
    <a class="button primary" href="/new"><Icon name={icons.plus}/>"New round"</a>
  </header>
  if @rounds.is_empty() {
    <div class="empty">
      <Icon name={icons.land_plot} class="emblem"/>
      <h2>"No rounds yet"</h2>
      <p>"Set one up for your group, or ask your organizer for the link to theirs."</p>
    </div>
  }
  <RoundList title="In play" rounds={@rounds.filter(it => it.stage == :in_play)}/>
  <RoundList title="Coming up" rounds={@rounds.filter(it => it.stage == :setup).reversed()}/>
  <RoundList title="Recent results" rounds={@rounds.filter(it => it.stage == :finished)}/>
  <InvitationList waiting={@waiting}/>
}

view InvitationList(waiting: List<RoundLink>) {
  if waiting.is_empty() { return }
  <h2>"Invitations"</h2>
  <div class="columns">
    for link in waiting {
      <div class="card stack invitation">
        <hgroup>
          <h3>{link.course_name}</h3>
          <p>"{locale.date(link.day)} · Organized by {link.organizer}"</p>
        </hgroup>
        <AnswerInvitation link={link}/>
      </div>
    }
  </div>
}
