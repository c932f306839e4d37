// A round's groups before it tees off. Only the organizer gets the controls.
import icons { Icon }
import widgets/dialog
import widgets/menus
import ../../share/course { HoleNumber }
import ../../share/lineup { GroupNumber }
import ../../share/scorecard { Group, PlayedHole, Scorecard }
import ../../src/access { Entrant }
import ../../src/groups
import ../../src/rounds { Overview }
import ./words { names_text }

pub view GroupList(round: Overview, scorecard: Scorecard) {
  live listed = scorecard.groups()
  live left_out = scorecard.cards.filter(card => scorecard.lineup.leaves_out(card.id))

  if scorecard.cards.is_empty() or (@listed.is_empty() and not round.is_organizer) { return }
  <div class="card stack">
    <div class="row">
      <h2>"Groups"</h2>
      if round.is_organizer {
        <div class="row end">
          if not @listed.is_empty() {
            <button class="ghost small" on.click={await clear(round.id)}>"Clear groups"</button>
          }
          <button class="small" on.click={await draw(round.id, asks_first: not @listed.is_empty())}>
            "Draw groups"
          </button>
        </div>
      }
    </div>
    if @listed.is_empty() {
      <p class="muted">
        "Groups play for the same skins, but vouch among themselves. Without them, any golfer can vouch for any other."
      </p>
    }
    <ul class="list groups">
      for group in @listed {
        <GroupRow round={round} group={group} holes={scorecard.holes}/>
      }
      if not @left_out.is_empty() {
        <li><div>"No group yet" <small>{names_text(@left_out)}</small></div></li>
      }
    </ul>
  </div>
}

view GroupRow(round: Overview, group: Group, holes: List<PlayedHole>) {
  live start: HoleNumber = holes[group.start].number

  <li>
    <div>"Group {group.number}" <small>{names_text(group.cards)}</small></div>
    if round.is_organizer {
      <select
        aria-label="Group {group.number}'s starting hole"
        value={@start}
        on.change={await Server.groups.set_starting_hole(round.id, group.number, value)}
      >
        for hole in holes {
          <option value="{hole.number}">"Starts on hole {hole.number}"</option>
        }
      </select>
    } else {
      <span class="muted">"Starts on hole {@start}"</span>
    }
  </li>
}

// Shows a golfer's group, and moves them to another. `numbers` are the groups that there are.
pub view GroupMenu(
  round_id: Text,
  golfer: Entrant,
  group: GroupNumber?,
  numbers: List<GroupNumber>,
) {
  live label = if group is some(number) { "Group {number}" } else { "No group" }

  <menus.Menu class="ghost small" aria-label="{@label}: move {golfer.name}">
    view label() { {@label} <Icon name={icons.chevron_down}/> }
    for number in numbers key number {
      <menus.RadioItem
        checked={group == number}
        on.click={await Server.groups.move(round_id, golfer.id, number)}
      >
        "Group {number}"
      </menus.RadioItem>
    }
    <menus.RadioItem
      checked={group is none}
      on.click={await Server.groups.move(round_id, golfer.id, none)}
    >
      "No group"
    </menus.RadioItem>
    <menus.MenuItem on.click={await Server.groups.move(round_id, golfer.id, lowest_free(numbers))}>
      "New group"
    </menus.MenuItem>
  </menus.Menu>
}

fn lowest_free(numbers: [GroupNumber]) -> GroupNumber {
  var number: GroupNumber = 1
  while numbers.has(number) { number += 1 }
  number
}

fn draw(id: Text, asks_first: Bool) {
  detail = "This replaces the groups that there are now, and their starting holes."
  if not asks_first or await dialog.confirm("Draw new groups?", detail: detail, accept: "Draw") {
    await Server.groups.draw(id)
  }
}

fn clear(id: Text) {
  detail = "Any golfer will then be able to vouch for any other."
  if await dialog.confirm(
    "Clear the groups?",
    detail: detail,
    accept: "Clear",
    is_destructive: true,
  ) {
    await Server.groups.clear(id)
  }
}
