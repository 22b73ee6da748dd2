const slot_count = 10

type Rank = Int where 0 <= it < slot_count
type UpToFour = Int where 1 <= it <= 4
type Transfers = u8 where it <= 2

// The slots that should have a turn, worked out the slow way.
fn most_urgent(places: Int, demands: [Demand]) -> List<Int> {
  var waiting = List.filled_by(slot_count, rank => rank).filter(rank => demands[rank].transfers > 0)
  if waiting.find_where(rank => demands[rank].is_behind and demands[rank].need is :place)
      is some(at) {
    waiting.truncate(at + 1)
  }

  placed = waiting.filter(rank => demands[rank].need is :place)
  last_place = placed.get(places - 1) else slot_count
  spare = waiting.filter(rank => demands[rank].need is :spare and rank < last_place)
  asking = waiting.filter(rank => demands[rank].need is :manifest)
  placed.first_items(places) + spare.first_items(3 * places) + asking.first_items(3 * places)
}

test "the most urgent slots have the turns, and any slot whose turn changes is woken" (
  places: UpToFour,
  changes: List<(Rank, Transfers, Need, Bool)>,
) {
  var queue = TurnQueue.new(slot_count, places), demands = List.filled(slot_count, Demand {})
  for (changed, transfers, need, is_behind) in changes {
    earlier = copy queue
    demands[changed] = Demand { transfers, need, is_behind }
    woken = queue.set_demand(changed, demands[changed])

    turns = most_urgent(places, demands)
    sharing = turns.filter(rank => demands[rank].need is not :manifest)
    for rank in 0..slot_count {
      expect queue.has_turn(rank) == turns.has(rank)
      if queue.has_turn(rank) {
        expect queue.rivals(rank) == Rivals {
          earlier: sharing
            .filter(other => other < rank)
            .sum(other => Int(demands[other].transfers)),
          later: sharing.filter(other => other > rank).sum(other => Int(demands[other].transfers)),
        }
      }

      expect woken.has(rank) == (queue.has_turn(rank) != earlier.has_turn(rank))
    }
  }
}

test "there can be any number of places" (need: Need) {
  var queue = TurnQueue.new(1, Int.max_value())
  expect queue.set_demand(0, Demand { transfers: 1, need }) == [0]
}
