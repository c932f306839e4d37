// A round's scores and skins, as they're shown. src/scorecards.stet fills one in.
import fields
import ./course { HoleNumber, Par }
import ./lineup { GroupNumber, Lineup }
import ./score { HoleMark, Mark }

// Two golfers may have the same name.
pub data Winner { id: Text, name: Text }

pub type HoleResult = won(winner: Winner, skins: Int) | tied | undecided

// The hardest hole's `difficulty` is 1.
pub data PlayedHole { key number: HoleNumber, par: Par, difficulty: Int, result: HoleResult }

// One golfer's square on one hole. `voucher` is a name, and `skins` is how many they won there.
pub data Square {
  key hole: HoleNumber,
  deduction: Int,
  mark: Mark?,
  net: Int?,
  voucher: Text?,
  is_my_vouch: Bool,
  is_organizers_pick_up: Bool,  // for a golfer who has gone home
  is_filled_in_by_me: Bool,     // as the organizer
  skins: Int,
}

pub data Card {
  key id: Text,
  name: Text,
  handicap: Int,
  is_me: Bool,
  skins: Int,
  squares: List<Square>,
}

pub Card is fields.Fields

// The holes, and each card's squares, are in order of number.
pub data Scorecard {
  holes: List<PlayedHole>,
  cards: List<Card>,
  carried: Int,
  to_play: Int,
  lineup: Lineup = Lineup {},
}

pub fn Square.strokes(self) -> Int? {
  if @mark is some(:holed(strokes)) { strokes } else { none }
}

pub fn Scorecard.won(self) -> Int { @cards.sum(card => card.skins) }

// It's none for an organizer who isn't playing.
pub fn Scorecard.my_card(self) -> Card? { @cards.first_where(card => card.is_me) }

// Those of one golfer's scores that the reader may vouch for.
pub data Vouchable {
  key id: Text,
  name: Text,
  waiting: List<HoleMark>,  // Nobody has vouched for these.

  // Those that are waiting, and those that the reader has vouched for. The page stops a press if
  // this has changed, and the reader's own vouch or Undo doesn't change it.
  watched: List<HoleMark>,
}

// A golfer stays listed once the reader has vouched for all their scores, with none waiting.
pub fn Scorecard.to_vouch_for(self) -> List<Vouchable> {
  claim every listed in result {
    any card in @cards { @lists_offers(listed, card) }
  }

  claim every card in @cards {
    if any square in card.squares { @offers(card, square) } {
      any listed in result { @lists_offers(listed, card) }
    }
  }

  mine = @my_card() else return []
  gone_home = Set.of(
    @cards.filter(card => card.squares.any(it => it.is_organizers_pick_up)).map(card => card.id)
  )
  prove every id: Text { gone_home.has(id) == @shows_gone_home(id) }
  @cards.filter_map(card => if card.is_me { none } else { @vouchable_on(card, mine.id, gone_home) })
}

fn Scorecard.vouchable_on(self, card: Card, my_id: Str, gone_home: Set<Text>) -> Vouchable? {
  proved require @cards.first_where(it => it.is_me)?.id == my_id and not card.is_me
  proved require every id: Text { gone_home.has(id) == @shows_gone_home(id) }
  claim if result is some(listed) {
    @lists_offers(listed, card)
  } else {
    every square in card.squares { not @offers(card, square) }
  }

  is_witness = @lineup.lets_vouch(my_id, card.id, id => gone_home.has(id))
  prove is_witness == @shows_witness(my_id, card.id)
  watched = card.marks_for_reader(is_witness, with_own_vouches: true)
  if watched.is_empty() { return none }
  waiting = card.marks_for_reader(is_witness, with_own_vouches: false)
  Vouchable { id: card.id, name: card.name, waiting, watched }
}

// The scores that need a partner, apart from any that the reader filled in. A reader who isn't a
// witness of this golfer's play only gets the organizer's pick-ups.
fn Card.marks_for_reader(self, is_witness: Bool, with_own_vouches: Bool) -> List<HoleMark> {
  @squares.filter_map(square => {
    is_wanted = (square.voucher is none or (with_own_vouches and square.is_my_vouch))
      and not square.is_filled_in_by_me
      and (is_witness or square.is_organizers_pick_up)
    if is_wanted { some(HoleMark { hole: square.hole, mark: try square.mark }) } else { none }
  })
}

// `start` is the position of its starting hole.
pub data Group { key number: GroupNumber, start: Size, cards: List<Card> }

// In order of number.
pub fn Scorecard.groups(self) -> List<Group> {
  var groups = Map<GroupNumber, Group>()
  for card in @cards {
    number = @lineup.places.get(card.id) else continue
    groups.get_or_insert(number, Group { number, start: @start_of(number), cards: [] }).cards
      .push(card)
  }

  groups.values().sorted_by(it => it.number)
}

pub fn Group.is_mine(self) -> Bool { @cards.any(card => card.is_me) }

// Whether all its scores are approved, on the hole at that position.
pub fn Group.has_approved(self, at: Size) -> Bool {
  @cards.all(card => card.squares[at].voucher is not none)
}

fn Scorecard.start_of(self, group: GroupNumber) -> Size {
  chosen = @lineup.starting_holes.get(group) else return 0
  @holes.find_where(hole => hole.number == chosen) else panic("a starting hole is on the course")
}

// The position of the next hole to be decided.
pub fn Scorecard.next_to_decide(self) -> Size? {
  @holes.find_where(hole => hole.result is :undecided)
}

// Those with the most skins. Nobody leads until a skin has been won.
pub fn Scorecard.leaders(self) -> List<Card> {
  claim result == @cards.filter(card => card.skins > 0 and @cards.all(it => it.skins <= card.skins))

  most = @cards.map(card => card.skins).max()
  @cards.filter(card => card.skins > 0 and card.skins == most)
}

// `holder` is a name, or none if several golfers have that score.
pub data ScoreToBeat { net: Int, holder: Text? }

// The lowest approved net score so far, on the hole at that position.
pub fn Scorecard.score_to_beat(self, at: Size) -> ScoreToBeat? {
  claim (result is none) == every card in @cards { card.approved_net(at) is none }
  claim if result is some(best) {
    holders = @cards.filter(card => card.approved_net(at) == best.net)
    not holders.is_empty()
      and (every card in @cards { (card.approved_net(at) else best.net) >= best.net })
      and if holders.size == 1 { best.holder == holders[0].name } else { best.holder is none }
  }

  net = try @cards.filter_map(card => card.approved_net(at)).min()
  lowest = @cards.filter(card => card.approved_net(at) == net)
  ScoreToBeat { net, holder: if lowest is [card] { card.name } else { none } }
}

// It's none for a pick-up too.
fn Card.approved_net(self, at: Size) -> Int? {
  claim if at < @squares.size and @squares[at].voucher is not none {
    result == @squares[at].net
  } else {
    result is none
  }

  square = try @squares.get(at)
  if square.voucher is none { none } else { square.net }
}

// ## What the claims mean

// Whether the reader is asked to vouch for that score.
pub spec fn Scorecard.offers(self, card: Card, square: Square) -> Bool {
  @cards.first_where(it => it.is_me) is some(mine)
    and not card.is_me
    and square.mark is not none
    and square.voucher is none
    and not square.is_filled_in_by_me
    and (square.is_organizers_pick_up or @shows_witness(mine.id, card.id))
}

pub spec fn Scorecard.shows_witness(self, voucher_id: Str, golfer_id: Str) -> Bool {
  places = @lineup.places
  places.get(voucher_id) == places.get(golfer_id) or every id, group in places {
    if id != golfer_id and group == places.get(golfer_id) { @shows_gone_home(id) }
  }
}

pub spec fn Scorecard.shows_gone_home(self, golfer_id: Str) -> Bool {
  any card in @cards {
    card.id == golfer_id and card.squares.any(it => it.is_organizers_pick_up)
  }
}

// Whether `listed.waiting` has just the scores on that card that are offered.
spec fn Scorecard.lists_offers(self, listed: Vouchable, card: Card) -> Bool {
  listed.id == card.id
    and (every it in listed.waiting {
      any square in card.squares {
        square.hole == it.hole and square.mark == it.mark and @offers(card, square)
      }
    })
    and every square in card.squares {
      if @offers(card, square) {
        any it in listed.waiting { square.hole == it.hole and square.mark == it.mark }
      }
    }
}
