import ./testing/station { FewPlaces }

type ShowName = news | jazz | folk | soul | rock
type Step = join(ShowName) | leave(ShowName) | reorder(List<ShowName>)

test "the places follow the newest order, and any slot whose turn changes is woken" (
  places: FewPlaces,
  steps: List<Step>,
) {
  names = ShowName.all.map(show => "{show.name}")
  var order = Set.of(names), lineup = Lineup.new(order, places), waiting = Set<Text>()
  for step in steps {
    earlier = copy lineup
    woken = match step {
      :join(show) => {
        waiting.add(show.name)
        lineup.set_demand(show.name, Demand { transfers: 1 })
      }
      :leave(show) => {
        waiting.swap_remove(show.name)
        lineup.set_demand(show.name, Demand {})
      }
      :reorder(shows) => {
        order = Set.of(shows.map(show => "{show.name}"))
        lineup.reorder(order)
      }
    }

    waiting.retain_all(order)
    placed = copy order.keys().filter(name => waiting.has(name)).first_items(places)
    for name in names {
      expect lineup.has_turn(name) == placed.has(name)
      if lineup.has_turn(name) != earlier.has_turn(name) { expect woken.has(name) }
    }
  }
}
