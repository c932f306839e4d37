// Who has won the most skins this year.
import icons { Icon }
import extra/data_table
import widgets/tabs
import ../../src/season { Standing }
import ./layout { Shell }
import ./round_list { RoundList }

view SeasonScreen(edit year: Int? = none) at "/season" in Shell {
  live found = await Server.season.get(@year)

  <title>"Season"</title>
  <header>
    <hgroup><h1>"Season"</h1><p>"The finished rounds that you played in or organized."</p></hgroup>
  </header>
  if @found is some(shown) {
    <tabs.Tabs
      id="years"
      aria-label="Year"
      items={shown.years}
      selected={shown.year}
      on.select={@year = value}
    >
      view label(it) { "{it}" }
    </tabs.Tabs>
    <tabs.Panel id="years" class="stack">
      <div class="card"><StandingsTable standings={shown.standings}/></div>
      <RoundList title="Results" rounds={shown.rounds}/>
    </tabs.Panel>
  } else {
    <div class="empty">
      <Icon name={icons.trophy} class="emblem"/>
      <h2>"No results yet"</h2>
      <p>"A round counts here once its organizer has finished it."</p>
    </div>
  }
}

view StandingsTable(standings: List<Standing>) {
  live columns = [
    data_table.column("name", "Golfer", cell_class: "wrap"),
    data_table.column("skins", "Skins"),
    data_table.column("rounds", "Rounds"),
    data_table.column("rounds_won", "Won or tied"),
    data_table.column("best_hole", "Most on one hole"),
  ]
  live table = data_table.table(standings, it => it.id, @columns, default_sort: "-skins")

  <data_table.Table table={@table} label="Standings" cards={false} class="pin-first standings"/>
  if @table.page_count > 1 { <data_table.Footer table={@table}/> }
}
