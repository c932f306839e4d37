// One round. What it shows depends on the round's stage.
import locale
import ../../src/golfers
import ../../src/rounds
import ./layout { Shell }
import ./setup { Setup }

view RoundScreen(id: Text) at "/rounds/{id}" in Shell {
  live round = await Server.rounds.overview(id)
  live roster = await Server.golfers.roster(id)

  <title>{@round.details.course_name}</title>
  <header>
    <hgroup>
      <h1>{@round.details.course_name}</h1>
      <p>"{locale.date(@round.details.day, :full)} · Organized by {@round.organizer}"</p>
    </hgroup>
  </header>
  <Setup round={@round} roster={@roster}/>
}
