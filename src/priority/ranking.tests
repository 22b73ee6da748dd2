import ../testing/station { FewPlaces }

type ShowName = news | jazz | folk | soul | rock
type Step = join(ShowName) | leave(ShowName) | reorder(List<ShowName>)

test "the places follow the newest order, and any slot whose turn changes is woken" (
  places: FewPlaces,
  queue: Queue,
  steps: List<Step>,
) {
  names = ShowName.all.map(show => "{show.name}")
  var order = Set.of(names), waiting = Set<Text>()
  var ranking = RankingState.new(Order { names: Frozen.of(order) }, places)
  for step in steps {
    earlier = copy ranking
    woken = match step {
      :join(show) => {
        waiting.add(show.name)
        ranking.set_demand(queue, show.name, Demand { transfers: 1 })
      }
      :leave(show) => {
        waiting.swap_remove(show.name)
        ranking.set_demand(queue, show.name, Demand {})
      }
      :reorder(shows) => {
        order = Set.of(shows.map(show => "{show.name}"))
        ranking.reorder(Order { names: Frozen.of(order) })
      }
    }

    waiting.retain_all(order)
    turns = if queue is :calls { places } else { 1 }
    placed = copy order.keys().filter(name => waiting.has(name)).first_items(turns)
    for name in names {
      expect ranking.has_turn(queue, name) == placed.has(name)
      if ranking.has_turn(queue, name) != earlier.has_turn(queue, name) { expect woken.has(name) }
    }
  }
}
