// A line whose slots are known by name, since an edit to the schedule changes their ranks.
import ./line { Demand, Line, Places, Rivals }

// The slots' names, the most urgent first. A name's position is its rank.
pub type Order = Set<Text>

// A slot that has left the order has no turn, and what it asks for is ignored.
pub type Lineup { order: Order, line: Line }
  claim @order.size == @line.demands.size

pub fn Lineup.new(order: Order, places: Places) -> Lineup {
  claim identical(result.order, order) and result.line.places == places

  Lineup { order, line: Line.new(order.size, places) }
}

pub fn Lineup.has_turn(self, name: Str) -> Bool {
  @order.position(name) is some(rank) and @line.has_turn(rank)
}

// Returns the slots to wake.
pub fn Lineup.set_demand(edit self, name: Str, demand: Demand) -> List<Text> {
  claim identical(@order, old @order)
  claim every other: Text {
    @demand_of(other)
      == if other == name and @order.has(name) { demand } else { (old self).demand_of(other) }
  }

  claim every other: Text {
    result.has(other) == (@has_turn(other) != (old self).has_turn(other))
  }

  rank = @order.position(name) else return []
  changed = @line.set_demand(rank, demand)
  changed.map(other => copy @order.key_at(other))
}

// Returns the slots to wake.
pub fn Lineup.reorder(edit self, order: Order) -> List<Text> {
  claim identical(@order, order) and @line.places == old @line.places

  // Each slot that stays asks for what it did before.
  claim every name in order { @demand_of(name) == (old self).demand_of(name) }
  claim every name: Text {
    if @has_turn(name) != (old self).has_turn(name) { result.has(name) }
  }

  had_turns = @with_turns()
  demands = order.keys().map(name => @demand_of(name))
  self = Lineup { order, line: Line.of(demands, @line.places) }
  had_turns + @with_turns()
}

fn Lineup.demand_of(self, name: Str) -> Demand {
  if @order.position(name) is some(rank) { @line.demands[rank] } else { Demand {} }
}

fn Lineup.with_turns(self) -> List<Text> {
  @line.with_turns().map(rank => copy @order.key_at(rank))
}

pub fn Lineup.rivals(self, name: Str) -> Rivals {
  if @order.position(name) is some(rank) { @line.rivals(rank) } else { Rivals {} }
}
