// Has slots copy their repeats one at a time, so that the most urgent has the disk first.
//
// A slot is in this line for the whole of each try at deciding it. That holds up no later slot's
// repeat for long, since an earlier slot's cutoff has come by the time that the later one's has.
import tasks
import ./line { Demand }
import ./lineup { Lineup, Order }

pub shared port RepeatLine = Lineup { set_demand, reorder, has_turn }

const turn_changed = tasks.Notify.new()

pub fn new(order: Order) -> Lineup { Lineup.new(order, places: 1) }

// The slot leaves the line when this is dropped.
pub unique type Ticket { name: Text } cleanup set_demand(name, Demand {})

pub fn join(name: Str) -> Ticket {
  set_demand(name, Demand { transfers: 1 })
  Ticket { name }
}

fn set_demand(name: Str, demand: Demand) {
  for other in RepeatLine.set_demand(name, demand) {
    turn_changed.derive_from_text(other).wake_all()
  }
}

pub fn reorder(order: Order) {
  for name in RepeatLine.reorder(order) { turn_changed.derive_from_text(name).wake_all() }
}

// Returns false if it's canceled first. A copy that has begun isn't paused for an earlier slot.
pub fn Ticket.wait_for_turn(self) -> Bool {
  turn_changed.derive_from_text(@name).wait_until(() => RepeatLine.has_turn(@name))
}
