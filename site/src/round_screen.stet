// One round. What it shows depends on the round's stage.
import locale
import ../../share/scorecard { Scorecard }
import ../../src/access { Entrant }
import ../../src/golfers
import ../../src/history
import ../../src/rounds { Overview }
import ../../src/scorecards
import ./history_list { HistoryList }
import ./hole_panel { HolePanel }
import ./latecomers { Latecomers }
import ./layout { Shell }
import ./round_controls { RoundControls }
import ./scorecard_table { ScorecardTable }
import ./setup { Setup }
import ./standings { Leaderboard, SkinsBanner }
import ./vouching { VouchList }

view RoundScreen(id: Text, edit history_page: Int = 1) at "/rounds/{id}" in Shell {
  live round = await Server.rounds.overview(id)
  live roster = await Server.golfers.roster(id)
  live scorecard = await Server.scorecards.get(id)
  live lines = await Server.history.page(id, @history_page)

  <title>{@round.details.course_name}</title>
  <header>
    <hgroup>
      <h1>{@round.details.course_name}</h1>
      <p>"{locale.date(@round.details.day)} · Organized by {@round.organizer}"</p>
    </hgroup>
    <div class="row">
      if @round.is_organizer {
        <RoundControls round={@round} roster={@roster} scorecard={@scorecard}/>
      }
      if @round.stage == :finished {
        <a class="button primary" href="/rounds/{id}/again">"Play again"</a>
      }
    </div>
  </header>
  if @round.stage == :setup {
    <Setup round={@round} roster={@roster} scorecard={@scorecard}/>
  } else {
    <Match round={@round} requests={@roster.requests} scorecard={@scorecard}/>
  }
  <HistoryList page={@lines} on.turn={@history_page = value}/>
}

// A round that has teed off.
view Match(round: Overview, requests: List<Entrant>, scorecard: Scorecard) {
  live is_finished = round.stage == :finished
  live to_vouch = if @is_finished { [] } else { scorecard.to_vouch_for() }

  <SkinsBanner scorecard={scorecard} is_finished={@is_finished}/>
  <div class="with-sidebar">
    // It starts over when the organizer lets themselves in, so that it opens on their first hole.
    <HolePanel
      key={scorecard.my_card()?.id else ""}
      round_id={round.id}
      scorecard={scorecard}
      to_vouch={@to_vouch}
      is_finished={@is_finished}
    />
    <div class="stack">
      <VouchList round_id={round.id} to_vouch={@to_vouch}/>
      if round.is_organizer and not @is_finished {
        <Latecomers round={round} requests={requests} scorecard={scorecard}/>
      }
      <Leaderboard scorecard={scorecard}/>
    </div>
  </div>
  <ScorecardTable scorecard={scorecard} is_finished={@is_finished}/>
}
