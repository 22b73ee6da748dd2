// Keeps the slots' order, and the two lines that follow it. It knows slots by name, since an edit
// to the schedule changes their ranks.
import ./line { Demand, Line, Places, Rivals }
import ./order { Order }

// What a slot can wait its turn for.
pub type Queue =
  | calls    // to call its servers
  | repeats  // to copy its repeat, one slot at a time, so that the most urgent has the disk first

// A slot that has left the order has no turn, and what it asks for is ignored.
pub type Lineup { order: Order, calls: Line, repeats: Line }
  claim @order.size() == @calls.demands.size and @order.size() == @repeats.demands.size

pub fn Lineup.new(order: Order, places: Places) -> Lineup {
  claim identical(result.order, order) and result.calls.places == places
  claim result.repeats.places == 1

  Lineup {
    order,
    calls: Line.new(order.size(), places),
    repeats: Line.new(order.size(), places: 1),
  }
}

pub fn Lineup.order(self) -> Order { @order }

fn Lineup.line(self, queue: Queue) -> read Line {
  match queue {
    :calls => @calls
    :repeats => @repeats
  }
}

pub fn Lineup.has_turn(self, queue: Queue, name: Str) -> Bool {
  @order.position(name) is some(rank) and @line(queue).has_turn(rank)
}

// Returns the slots to wake.
pub fn Lineup.set_demand(edit self, queue: Queue, name: Str, demand: Demand) -> List<Text> {
  claim identical(@order, old @order)
  claim every other: Text {
    @demand_of(queue, other)
      == if other == name and @order.names.value.has(name) {
        demand
      } else {
        (old self).demand_of(queue, other)
      }
  }

  claim every other: Text {
    result.has(other) == (@has_turn(queue, other) != (old self).has_turn(queue, other))
  }

  claim every other: Queue {
    other == queue or identical(@line(other), (old self).line(other))
  }

  rank = @order.position(name) else return []
  changed = match queue {
    :calls => @calls.set_demand(rank, demand)
    :repeats => @repeats.set_demand(rank, demand)
  }

  @names_at(changed)
}

// Returns the slots to wake.
pub fn Lineup.reorder(edit self, order: Order) -> List<Text> {
  claim identical(@order, order)
  claim every queue: Queue { @line(queue).places == (old self).line(queue).places }

  // Each slot that stays asks for what it did before.
  claim every queue: Queue {
    every name in order.names.value { @demand_of(queue, name) == (old self).demand_of(queue, name) }
  }

  claim every queue: Queue {
    every name: Text {
      if @has_turn(queue, name) != (old self).has_turn(queue, name) { result.has(name) }
    }
  }

  (had_calls, had_repeats) = (@with_turns(:calls), @with_turns(:repeats))
  self = Lineup { order, calls: @in_order(:calls, order), repeats: @in_order(:repeats, order) }
  had_calls + @with_turns(:calls) + had_repeats + @with_turns(:repeats)
}

fn Lineup.in_order(self, queue: Queue, order: Order) -> Line {
  Line.of(order.names.value.keys().map(name => @demand_of(queue, name)), @line(queue).places)
}

fn Lineup.demand_of(self, queue: Queue, name: Str) -> Demand {
  if @order.position(name) is some(rank) { @line(queue).demands[rank] } else { Demand {} }
}

fn Lineup.with_turns(self, queue: Queue) -> List<Text> { @names_at(@line(queue).with_turns()) }

fn Lineup.names_at(self, ranks: [Int]) -> List<Text> {
  ranks.map(rank => copy @order.names.value.key_at(rank))
}

pub fn Lineup.rivals(self, name: Str) -> Rivals {
  if @order.position(name) is some(rank) { @calls.rivals(rank) } else { Rivals {} }
}
