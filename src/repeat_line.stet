// Has slots copy their repeats one at a time, so that the most urgent has the disk first.
//
// A slot is in this line for the whole of each try at deciding it. That holds up no later slot's
// repeat for long, since an earlier slot's cutoff has come by the time that the later one's has.
import tasks
import ./line { Demand, Line }

pub shared port RepeatLine = Line { set_demand, has_turn }

const turn_changed = tasks.Notify.new()

pub fn new(slot_count: Size) -> Line { Line.new(slot_count, places: 1) }

// The slot leaves the line when this is dropped.
pub unique type Ticket { rank: Size } cleanup set_demand(rank, Demand {})

pub fn join(rank: Size) -> Ticket {
  set_demand(rank, Demand { transfers: 1 })
  Ticket { rank }
}

fn set_demand(rank: Size, demand: Demand) {
  for other in RepeatLine.set_demand(rank, demand) { turn_changed.derive(other).wake_all() }
}

// Returns false if it's canceled first. A copy that has begun isn't paused for an earlier slot.
pub fn Ticket.wait_for_turn(self) -> Bool {
  turn_changed.derive(@rank).wait_until(() => RepeatLine.has_turn(@rank))
}
