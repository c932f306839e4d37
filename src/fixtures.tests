// What the scenes share.
import calls { Edit, ExportCall, Seen }
import test_tabs { BrowserTab }
import time
import server/scenarios { TestClient }
import ../share/course { HoleNumber }
import ../share/handicap { Handicap }
import ../share/lineup { GroupNumber }
import ../share/score { HoleMark, Mark, Strokes }
import ../share/scorecard { Scorecard }
import ./access { Entrant }
import ./account { joined }
import ./golfers { Roster }
import ./groups
import ./invitations
import ./rounds { Details }
import ./scorecards
import ./scores

// A course with the given holes, hardest first. Its pars begin 4, 3, 5.
pub fn heath(order: Str = "2 3 1", day: Str = "2027-03-06") -> Details {
  Details {
    course_name: "Heath",
    day: time.Date.parse(day) else panic("a test's dates are real"),
    order,
    pars: [4, 3, 5, 4, 4, 3, 4, 5, 4, 4, 4, 3, 5, 4, 4, 3, 4, 5],
  }
}

// Sends a call, and returns the words that it's refused with, or else "accepted".
pub fn answer<T: Owned>(client: TestClient, call: ExportCall<T>) -> Text {
  _ = client.send(call) catch refusal { return refusal.message }
  "accepted"
}

// Has someone ask to play in a round that's in setup, and the organizer add them. Returns their id.
pub fn ask_and_add(organizer: TestClient, id: Str, person: TestClient, handicap: Handicap) -> Text {
  person.send(Server.invitations.ask(id, handicap))
  person_id = copy organizer.send(Server.golfers.roster(id)).requests[0].id
  organizer.send(Server.golfers.add(id, person_id, handicap))
  person_id
}

// An Accept from the screen that someone has now.
pub fn accepting(person: TestClient, id: Str) -> ExportCall<()> {
  Server.invitations.accept(id, Seen.of(person.send(Server.invitations.open(id))))
}

// `left_out` has the ids of those who are still invited.
pub fn teeing_off(id: Str, left_out: List<Text> = []) -> ExportCall<()> {
  Server.rounds.tee_off(id, Seen.of(left_out))
}

pub data Player { client: TestClient, id: Text }
pub data Game { id: Text, olga: TestClient, ann: Player, bo: Player, cy: Player }

// Olga organizes four holes, and doesn't play. From the hardest, they're 2, 4, 1 and 3. So:
//
//     Strokes on hole    1  2  3  4
//     Ann, off 0         0  0  0  0
//     Bo, off 2          0  1  0  1
//     Cy, off 5          1  2  1  1
pub fn teed_off() -> Game {
  game = planned()
  game.olga.send(teeing_off(game.id))
  game
}

// Ann has won holes 1 and 2 with a 3 on each, to Bo's 7 and Cy's 8. Bo vouched for her.
pub fn anns_lead() -> Game {
  game = teed_off()
  for hole in 1..=2 { game.play_hole(hole, 3, 7, 8) }
  game
}

// Ann organizes this round as well as playing in it, and everyone is off 0.
pub fn organized_by_ann() -> Game {
  earlier = teed_off()
  ann = earlier.ann.client
  id = ann.send(Server.rounds.create(heath()))
  for golfer in [earlier.ann, earlier.bo, earlier.cy] {
    ann.send(Server.golfers.add(id, golfer.id, 0))
  }

  for golfer in [earlier.bo, earlier.cy] { golfer.client.send(accepting(golfer.client, id)) }
  ann.send(teeing_off(id))
  Game { ..earlier, id, olga: ann }
}

pub fn planned() -> Game {
  olga = joined("olga")
  id = olga.send(Server.rounds.create(heath("2 4 1 3")))
  (cy, ann, bo) = (player(olga, id, "cy", 5), player(olga, id, "ann", 0), player(olga, id, "bo", 2))
  Game { id, olga, ann, bo, cy }
}

pub fn player(organizer: TestClient, round_id: Str, name: Str, handicap: Handicap) -> Player {
  client = joined(name)
  Player { id: ask_and_add(organizer, round_id, client, handicap), client }
}

// Has a new user ask to play.
pub fn Game.asker(self, name: Str, handicap: Handicap = 6) -> Player {
  client = joined(name)
  client.send(Server.invitations.ask(@id, handicap))
  request = @roster().requests.first_where(it => it.name == name)
  Player { client, id: request?.id else panic("the organizer sees each request") }
}

pub fn Game.letting_in(
  self,
  person: Player,
  handicap: Handicap,
  group: GroupNumber? = none,
) -> ExportCall<()> {
  Server.golfers.let_in(@id, person.id, handicap, group)
}

pub fn Game.organizer(self) -> Player {
  Player { client: @olga, id: @olga.send(Server.rounds.overview(@id)).my_id }
}

// Enters or erases the sender's score, from a screen that shows `over`.
pub fn marking(id: Str, hole: HoleNumber, mark: Mark?, over: Mark? = none) -> ExportCall<()> {
  Server.scores.enter(id, hole, Seen.of([over]), mark)
}

pub fn Game.entering(
  self,
  hole: HoleNumber,
  strokes: Strokes,
  over: Strokes? = none,
) -> ExportCall<()> {
  marking(@id, hole, :holed(strokes), over: over.map(it => Mark.holed(it)))
}

pub fn Game.entering_over_pick_up(self, hole: HoleNumber, strokes: Strokes) -> ExportCall<()> {
  marking(@id, hole, :holed(strokes), over: :picked_up)
}

pub fn Game.picking_up(self, hole: HoleNumber, over: Strokes? = none) -> ExportCall<()> {
  marking(@id, hole, :picked_up, over: over.map(it => Mark.holed(it)))
}

pub fn Game.erasing(self, hole: HoleNumber, strokes: Strokes) -> ExportCall<()> {
  marking(@id, hole, none, over: :holed(strokes))
}

pub fn Game.vouching(self, golfer: Player, hole: HoleNumber, strokes: Strokes) -> ExportCall<()> {
  @vouching_for(golfer, [HoleMark { hole, mark: :holed(strokes) }])
}

pub fn Game.vouching_for_pick_ups(self, golfer: Player, holes: [HoleNumber]) -> ExportCall<()> {
  @vouching_for(golfer, holes.map(hole => HoleMark { hole, mark: :picked_up }))
}

pub fn Game.vouching_for(self, golfer: Player, marks: List<HoleMark>) -> ExportCall<()> {
  Server.scores.vouch(@id, golfer.id, Seen.of(marks))
}

// Enters everyone's score on a hole, and has the next golfer vouch for each.
pub fn Game.play_hole(self, hole: HoleNumber, ann: Strokes, bo: Strokes, cy: Strokes) {
  @play_among(hole, [(@ann, ann), (@bo, bo), (@cy, cy)])
}

pub fn Game.play_among(self, hole: HoleNumber, scores: [(Player, Strokes)]) {
  for at, (golfer, strokes) in scores {
    golfer.client.send(@entering(hole, strokes))
    scores[(at + 1) % scores.size].0.client.send(@vouching(golfer, hole, strokes))
  }
}

pub fn Game.roster(self) -> Roster { @olga.send(Server.golfers.roster(@id)) }

// Each one's name and handicap.
pub fn listed(people: [Entrant]) -> List<Text> { people.map(it => "{it.name} {it.handicap}") }

pub fn Game.scorecard(self) -> Scorecard { @olga.send(Server.scorecards.get(@id)) }

// Ann's, Bo's and Cy's skins, and then the rest.
pub fn Game.skins(self) -> Text {
  shown = @scorecard()
  won = shown.cards.map(card => "{card.skins}").join(" ")
  "{won}, {shown.carried} carried, {shown.to_play} to play"
}

// Ann's, Bo's and Cy's cards, with an X for a pick-up and a dash for a blank.
pub fn Game.cards(self) -> List<Text> {
  @scorecard().cards.map(
    card => card.squares
      .map(square => match square.mark {
        some(:holed(strokes)) => "{strokes}"
        some(:picked_up) => "X"
        none => "-"
      })
      .join(" ")
  )
}

pub fn Game.open(self, golfer: Player) -> BrowserTab { golfer.client.open_tab("/rounds/{@id}") }

// `order` has the holes, hardest first.
pub fn Game.change_course(self, order: Str) {
  saved = @olga.send(Server.rounds.overview(@id)).details
  _ = @olga.send(Server.rounds.update(@id, Edit.of(saved, heath(order))))
}

pub fn Game.finishing(self) -> ExportCall<()> {
  Server.rounds.finish(@id, Seen.of(@scorecard().holes))
}

// Sets up the same game for another day, and leaves it in setup.
pub fn Game.rematch(self, day: Str) -> Game {
  id = @olga.send(Server.rounds.create(heath("2 4 1 3", day)))
  for regular in @olga.send(Server.golfers.roster(id)).regulars {
    @olga.send(Server.golfers.add(id, regular.id, regular.handicap))
  }

  for golfer in [@ann, @bo, @cy] { golfer.client.send(accepting(golfer.client, id)) }
  Game { ..self, id }
}

pub data Outing { game: Game, di: Player, ed: Player }

// This is `teed_off`'s round with two more golfers, and still in setup. Group 1 is Ann, Bo and Cy,
// and starts on hole 1. Group 2 is Di, off 4, and Ed, off 8, and starts on hole 3.
pub fn planned_outing() -> Outing {
  game = planned()
  (id, olga) = (game.id, game.olga)
  (di, ed) = (player(olga, id, "di", 4), player(olga, id, "ed", 8))
  for golfer in [game.ann, game.bo, game.cy] { olga.send(game.moving(golfer, 1)) }
  for golfer in [di, ed] { olga.send(game.moving(golfer, 2)) }
  olga.send(Server.groups.set_starting_hole(id, 2, 3))
  Outing { game, di, ed }
}

pub fn outing_in_play() -> Outing {
  outing = planned_outing()
  outing.game.olga.send(teeing_off(outing.game.id))
  outing
}

pub fn Game.moving(self, golfer: Player, group: GroupNumber?) -> ExportCall<()> {
  Server.groups.move(@id, golfer.id, group)
}

// Each group's number, starting hole and golfers.
pub fn Game.lineup(self) -> List<Text> {
  shown = @scorecard()
  shown.groups().map(group => {
    names = group.cards.map(card => card.name).join(" ")
    "{group.number} from {shown.holes[group.start].number}: {names}"
  })
}

// Three or more golfers with these names play off 0, and the last wins each hole from the first.
// The game's `ann`, `bo` and `cy` are the first three.
pub fn won_by_the_last(names: [Text], order: Str, holes_played: HoleNumber) -> Game {
  olga = joined("olga")
  id = olga.send(Server.rounds.create(heath(order)))
  var scores = List<(Player, Strokes)>()
  for at, name in names {
    golfer = player(olga, id, "g{at}", 0)
    _ = golfer.client.send(Server.account.rename(Edit.of("g{at}", name)))
    scores.push((golfer, if at == names.size - 1 { 3 } else { 5 }))
  }

  olga.send(teeing_off(id))
  game = Game { id, olga, ann: scores[0].0, bo: scores[1].0, cy: scores[2].0 }
  for hole in 1..=holes_played { game.play_among(hole, scores) }
  game
}

// ## Refusals
// These are written out again, and not imported, so that a test notices if the words change.

pub const not_in_round = "You aren't in that round, or it has been deleted."
pub const only_organizer = "Only the round's organizer can do that."
pub const only_golfer = "Only a golfer in this round can do that."
pub const not_in_setup = "That can't be done while the round is being set up."
pub const not_in_play = "That can't be done while the round is in play."
pub const round_is_finished = "This round is finished."
pub const too_few_golfers = "Add at least two golfers first."
pub const has_not_asked = "They haven't asked to play. Send them the round's link."
pub const already_in_round = "They're already in this round."
pub const no_such_golfer = "That golfer isn't in this round."
pub const golfer_has_scores = "A golfer can't leave the round until they've erased their scores."
pub const round_has_scores = "This round has scores, so it can't be deleted."
pub const skins_have_changed = "The skins have just changed. Check them before you finish."

pub fn no_such_hole(hole: Int) -> Text { "Hole {hole} isn't part of this round." }

pub fn no_such_group(group: Int) -> Text { "Nobody is in group {group}." }

pub fn not_their_group(hole: Int) -> Text {
  "Only someone in their own group can vouch for hole {hole}."
}
