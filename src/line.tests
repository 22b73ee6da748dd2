type Rank = Int where 0 <= it < 6
type FewPlaces = Int where 1 <= it <= 4

test "the most urgent slots have the turns, and any slot whose turn changes is at the front" (
  places: FewPlaces,
  changes: List<(Rank, Bool)>,
) {
  var line = Line.new(6, places), waiting = Set<Int>()
  for (changed, wants) in changes {
    earlier = copy line
    line.set_wants(changed, wants)
    if wants { _ = waiting.add(changed) } else { _ = waiting.swap_remove(changed) }

    most_urgent = waiting.keys().sorted()
    for rank in 0..6 {
      expect line.has_turn(rank) == most_urgent.first_items(places).has(rank)
      if waiting.has(rank) and line.has_turn(rank) != earlier.has_turn(rank) {
        expect line.front().has(rank)
      }
    }
  }
}
