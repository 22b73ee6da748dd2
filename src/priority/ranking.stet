// Keeps the slots' order, and the two queues that follow it. It knows slots by name, since an edit
// to the schedule changes their ranks.
//
// This folder decides which slot goes first when several want the same thing:
//
//     order.stet         the order itself, as a value
//     ranking.stet       the one place that keeps the order that's in force
//     turn_queue.stet    the rule for who has a turn in a queue
//     turns.stet         waiting for a turn, to call a server or to copy a repeat
//     reservations.stet  keeping later shows away from a server that has refused an earlier one
//     disk_room.stet     taking room on a full disk from later shows
//
// The last two ask the ranking for the order each time, so `turns.reorder` is all that an edit has
// to call here. What each slot now is belongs to ../live_schedule.stet, and with --watch,
// ../backlog.stet has those whose work has yet to begin.
import ./order { Order }
import ./turn_queue { Demand, Places, Rivals, TurnQueue }

// What a slot can wait its turn for.
pub type Queue =
  | calls    // to call its servers
  | repeats  // to copy its repeat, one slot at a time, so that the most urgent has the disk first

// A slot that has left the order has no turn, and what it asks for is ignored.
pub type RankingState { order: Order, calls: TurnQueue, repeats: TurnQueue }
  claim @order.size() == @calls.demands.size and @order.size() == @repeats.demands.size

pub shared port Ranking = RankingState { order, set_demand, reorder, has_turn, rivals }

pub fn RankingState.new(order: Order, places: Places) -> RankingState {
  claim identical(result.order, order) and result.calls.places == places
  claim result.repeats.places == 1

  RankingState {
    order,
    calls: TurnQueue.new(order.size(), places),
    repeats: TurnQueue.new(order.size(), places: 1),
  }
}

pub fn RankingState.order(self) -> Order { @order }

fn RankingState.queue(self, queue: Queue) -> read TurnQueue {
  match queue {
    :calls => @calls
    :repeats => @repeats
  }
}

pub fn RankingState.has_turn(self, queue: Queue, name: Str) -> Bool {
  @order.position(name) is some(rank) and @queue(queue).has_turn(rank)
}

// Returns the slots to wake.
pub fn RankingState.set_demand(edit self, queue: Queue, name: Str, demand: Demand) -> List<Text> {
  claim identical(@order, old @order)
  claim every other: Text {
    @demand_of(queue, other)
      == if other == name and @order.names.value.has(name) {
        demand
      } else {
        (old self).demand_of(queue, other)
      }
  }

  claim every other: Text {
    result.has(other) == (@has_turn(queue, other) != (old self).has_turn(queue, other))
  }

  claim every other: Queue {
    other == queue or identical(@queue(other), (old self).queue(other))
  }

  rank = @order.position(name) else return []
  changed = match queue {
    :calls => @calls.set_demand(rank, demand)
    :repeats => @repeats.set_demand(rank, demand)
  }

  @names_at(changed)
}

// Returns the slots to wake.
pub fn RankingState.reorder(edit self, order: Order) -> List<Text> {
  claim identical(@order, order)
  claim every queue: Queue { @queue(queue).places == (old self).queue(queue).places }

  // Each slot that stays asks for what it did before.
  claim every queue: Queue {
    every name in order.names.value { @demand_of(queue, name) == (old self).demand_of(queue, name) }
  }

  claim every queue: Queue {
    every name: Text {
      if @has_turn(queue, name) != (old self).has_turn(queue, name) { result.has(name) }
    }
  }

  (had_calls, had_repeats) = (@with_turns(:calls), @with_turns(:repeats))
  self = RankingState {
    order,
    calls: @in_order(:calls, order),
    repeats: @in_order(:repeats, order),
  }

  had_calls + @with_turns(:calls) + had_repeats + @with_turns(:repeats)
}

fn RankingState.in_order(self, queue: Queue, order: Order) -> TurnQueue {
  TurnQueue.of(order.names.value.keys().map(name => @demand_of(queue, name)), @queue(queue).places)
}

fn RankingState.demand_of(self, queue: Queue, name: Str) -> Demand {
  if @order.position(name) is some(rank) { @queue(queue).demands[rank] } else { Demand {} }
}

fn RankingState.with_turns(self, queue: Queue) -> List<Text> {
  @names_at(@queue(queue).with_turns())
}

fn RankingState.names_at(self, ranks: [Int]) -> List<Text> {
  ranks.map(rank => copy @order.names.value.key_at(rank))
}

pub fn RankingState.rivals(self, name: Str) -> Rivals {
  if @order.position(name) is some(rank) { @calls.rivals(rank) } else { Rivals {} }
}
