// The first screen lists a person's rounds.
import locale
import ../../src/home
import ./layout { Shell }

view HomeScreen() at "/" in Shell {
  live rounds = await Server.home.rounds()

  <header><h1>"Your rounds"</h1><a class="button primary" href="/new">"New round"</a></header>
  if @rounds.is_empty() {
    <div class="empty">
      <h2>"No rounds yet"</h2>
      <p>"Set one up for your group, or ask your organizer for the link to theirs."</p>
    </div>
  }
  <ul class="list">
    for round in @rounds {
      <li>
        <a href="/rounds/{round.id}">{round.course_name}</a><small>{locale.date(round.day)}</small>
      </li>
    }
  </ul>
}
