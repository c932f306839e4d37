// The rules about changing a round's groups. Who may vouch across them is in vouching.stet.
part of state

// A golfer who drops out also loses their own place.
fn groups_follow_setup(before: State, after: State, user_id: Str) -> Bool {
  after.lineups.all_changes(before.lineups, (id, was, now) => {
    round = before.rounds.get(id) else return false
    if round.stage == :in_play {
      return round.organizer_id == user_id
        and opened(was) is some(lineup)
        and opened(now) is some(grown)
        and before.only_places_latecomers(id, lineup, grown)
    }

    is_dropping_out = not after.golfers.has((id, user_id))
      and opened(was) is some(lineup)
      and opened(now) is some(left)
      and only_loses_place(lineup, left, user_id)
    round.stage == :setup and (round.organizer_id == user_id or is_dropping_out)
  })
}

// Those who were playing stay where they were, and anyone else joins one of their groups.
pub fn State.only_places_latecomers(self, round_id: Str, was: Lineup, now: Lineup) -> Bool {
  was.starting_holes == now.starting_holes
    and was.places.all((id, _) => now.places.has(id))
    and now.places.all((id, group) => {
      was.places.get(id) == group or (not @golfers.has((round_id, id)) and was.has_group(group))
    })
}

// If that ends their group, its starting hole may go too.
fn only_loses_place(was: Lineup, now: Lineup, golfer_id: Str) -> Bool {
  was.places.all((id, group) => id == golfer_id or now.places.get(id) == group)
    and now.places.all((id, _) => id != golfer_id and was.places.has(id))
    and was.starting_holes.all(
      (group, hole) => now.starting_holes.get(group) == hole or not now.has_group(group)
    )
    and now.starting_holes.all((group, _) => was.starting_holes.has(group))
}
