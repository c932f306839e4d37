// A round's groups. They say who plays together, and have no bearing on the skins.
import json { Json }
import ./course { HoleNumber }

pub type GroupNumber = u32 where it >= 1, "Groups are numbered from 1."

// A group exists while someone is in it, so a round with no places has no groups.
pub data Lineup {
  places: Map<Text, GroupNumber> = Map(),  // by golfer id

  // Just those that were chosen. Any other group starts on the course's first hole.
  starting_holes: Map<GroupNumber, HoleNumber> = Map(),
}

// All of it is sent with the scorecard.
pub Lineup is Json

pub fn Lineup.has_group(self, number: GroupNumber) -> Bool {
  @places.any((_, group) => group == number)
}

pub fn Lineup.size_of(self, number: GroupNumber) -> Int {
  @places.count((_, group) => group == number)
}

pub fn Lineup.is_full(self, number: GroupNumber) -> Bool { @size_of(number) >= 5 }

// Whether there are groups, and this golfer is in none of them.
pub fn Lineup.leaves_out(self, golfer_id: Str) -> Bool {
  not @places.is_empty() and not @places.has(golfer_id)
}

// The groups that are too small or too large to play, in order of number.
pub fn Lineup.misfits(self) -> List<GroupNumber> {
  claim result.is_empty() == every _, group in @places { 2 <= @size_of(group) <= 5 }

  var numbers = List<GroupNumber>()
  for _, group in @places {
    if not numbers.has(group) { numbers.push(group) }
  }

  numbers.filter(number => not (2 <= @size_of(number) <= 5)).sorted()
}

// Whether another golfer may vouch for this one's own scores. Without groups, any other may.
pub fn Lineup.lets_vouch(
  self,
  voucher_id: Str,
  golfer_id: Str,
  has_gone_home: fn(Str) -> Bool,
) -> Bool {
  own = @places.get(golfer_id)
  own == @places.get(voucher_id)
    or @places.all((id, group) => group != own or id == golfer_id or has_gone_home(id))
}

// Takes the golfer out of their group, and puts them in `group` if there is one.
pub fn Lineup.moved(self, golfer_id: Str, group: GroupNumber?) -> Lineup {
  claim every id: Text {
    result.places.get(id) == if id == golfer_id { group } else { @places.get(id) }
  }

  // A group that has ended is forgotten, so its number can be used for a new one.
  claim every number: GroupNumber {
    result.starting_holes.get(number)
      == if result.has_group(number) { @starting_holes.get(number) } else { none }
  }

  claim every number, hole in result.starting_holes { @starting_holes.get(number) == hole }

  var next = copy self
  match group {
    some(number) => next.places[golfer_id] = number
    none => next.places.swap_remove(golfer_id)
  }

  next.starting_holes = @starting_holes.filter((number, _) => next.has_group(number))
  next
}

// Adds a golfer to that group, and changes nothing else.
pub fn Lineup.joined_by(self, golfer_id: Str, number: GroupNumber) -> Lineup {
  claim every id: Text {
    result.places.get(id) == if id == golfer_id { some(number) } else { @places.get(id) }
  }

  claim every id, group in result.places {
    (id == golfer_id and group == number) or @places.get(id) == group
  }

  claim identical(result.starting_holes, @starting_holes)
  claim if not @places.has(golfer_id)
      and 1 <= @size_of(number) <= 4
      and (every _, group in @places { 2 <= @size_of(group) <= 5 }) {
    every _, group in result.places { 2 <= result.size_of(group) <= 5 }
  }

  var next = copy self
  next.places[golfer_id] = number
  prove if not @places.has(golfer_id) {
    every group: GroupNumber {
      next.size_of(group) == @size_of(group) + if group == number { 1 } else { 0 }
    }
  }

  next
}
