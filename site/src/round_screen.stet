// One round. What it shows depends on the round's stage.
import locale
import ../../src/rounds
import ./layout { Shell }

view RoundScreen(id: Text) at "/rounds/{id}" in Shell {
  live round = await Server.rounds.overview(id)

  <title>{@round.details.course_name}</title>
  <header>
    <hgroup>
      <h1>{@round.details.course_name}</h1>
      <p>"{locale.date(@round.details.day, :full)} · Organized by {@round.organizer}"</p>
    </hgroup>
    <a class="button" href="/rounds/{id}/course">"Edit course"</a>
  </header>
}
