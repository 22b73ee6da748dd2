type Rank = Int where 0 <= it < 6
type FewPlaces = Int where 1 <= it <= 4
type Transfers = u8 where it <= 2

test "the most urgent slots have the turns, and any slot whose turn changes is woken" (
  places: FewPlaces,
  changes: List<(Rank, Transfers, Bool)>,
) {
  var line = Line.new(6, places), waiting = Map<Int, Bool>()
  for (changed, transfers, is_behind) in changes {
    earlier = copy line
    woken = line.set_demand(changed, Demand { transfers, is_behind })
    if transfers > 0 { waiting[changed] = is_behind } else { _ = waiting.swap_remove(changed) }

    var most_urgent = waiting.keys().sorted()
    if most_urgent.find_where(rank => waiting.get(rank) == true) is some(at) {
      most_urgent.truncate(at + 1)
    }

    for rank in 0..6 {
      expect line.has_turn(rank) == most_urgent.first_items(places).has(rank)
      if line.has_turn(rank) {
        turns = most_urgent.first_items(places)
        expect line.rivals(rank) == Rivals {
          earlier: turns
            .filter(other => other < rank)
            .sum(other => Int(line.demands[other].transfers)),
          later: turns
            .filter(other => other > rank)
            .sum(other => Int(line.demands[other].transfers)),
        }
      }

      if waiting.has(rank) and line.has_turn(rank) != earlier.has_turn(rank) {
        expect woken.has(rank)
      }
    }
  }
}
