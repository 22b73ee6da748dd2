// Has slots wait for their turns, and wakes them as the queues change.
import tasks
import ./order { Order }
import ./ranking { Queue, Ranking }
import ./reservations { Reservations }
import ./turn_queue { Demand }

// Each slot waits on a key derived from this one, so that a change wakes only a few of them.
const turn_changed = tasks.Notify.new()

// Puts the slot in the queue, takes it out or changes what it asks for.
pub fn set_demand(queue: Queue, name: Str, demand: Demand) {
  // It makes this one change, and wakes each slot that the queue names.
  claim Ranking.set_demand.calls.size == 1
  claim any Ranking.set_demand(joined, changed, wanted) returned affected {
    joined == queue
      and changed == name
      and wanted == demand
      and every slot in affected { wake(slot) called }
  }

  to_wake = Ranking.set_demand(queue, name, demand)
  for at, other in to_wake {
    invariant every done in to_wake[..at] { wake(done) called }

    wake(other)
  }
}

pub fn reorder(order: Order) {
  claim any Ranking.reorder(given) returned affected {
    identical(given, order) and every slot in affected { wake(slot) called }
  }

  to_wake = Ranking.reorder(order)
  for at, other in to_wake {
    invariant every done in to_wake[..at] { wake(done) called }

    wake(other)
  }

  Reservations.wake_waiting()
}

fn wake(name: Str) { turn_changed.derive_from_text(name).wake_all() }

// ## Calls

// Runs `work` once the slot, which has to be in the queue, has its turn. If it loses the turn,
// `work` is canceled, and is run again when the turn comes back.
pub fn run_in_turn<T: Owned, E>(name: Str, work: fn() -> T fails E) -> T fails E | NoAnswer {
  changed = turn_changed.derive_from_text(name)
  while tasks.may_wait() and changed.wait_until(() => Ranking.has_turn(:calls, name)) {
    finished = run_until_interrupted(work, () => {
      _ = changed.wait_until(() => not Ranking.has_turn(:calls, name))
    })

    if take finished is some(value) { return value }
  }

  fail NoAnswer {}
}

// Cancels `work` if `wait_for_interruption` ends first. Returns none if a cancel has made it fail.
pub fn run_until_interrupted<T: Owned, E>(
  work: fn() -> T fails E,
  wait_for_interruption: concurrent fn(),
) -> T? fails E {
  tasks.cancel_when(
    () => some(work()) catch e {
      if tasks.is_canceled() { none } else { fail e }
    },
    wait_for_interruption,
  )
}

// For `work` that has changed what it needs. If that has cost the slot its turn, this waits to be
// canceled, so that no call is made meanwhile.
pub fn confirm_turn(name: Str) {
  if not turn_changed.derive_from_text(name).wait_until(() => Ranking.has_turn(:calls, name)) {
    fail NoAnswer {}
  }
}

// Later shows go on when this is dropped.
pub unique type Pause { name: Text } cleanup set_demand(:calls, name, Demand {})

// For a slot that's making no call. It asks for a place as a show that's behind does, since that's
// what pauses the later ones and leaves the earlier ones alone.
pub fn pause_later_shows(name: Str) -> Pause {
  set_demand(:calls, name, Demand { transfers: 1, need: :place, is_behind: true })
  Pause { name }
}

// ## Repeats
//
// A slot queues for the whole of each try at deciding it. That holds up no later slot's repeat for
// long, since an earlier slot's cutoff has come by the time that the later one's has.

// The slot leaves the queue when this is dropped.
pub unique type Ticket { name: Text } cleanup set_demand(:repeats, name, Demand {})

pub fn queue_for_repeat(name: Str) -> Ticket {
  set_demand(:repeats, name, Demand { transfers: 1 })
  Ticket { name }
}

// Returns false if it's canceled first. A copy that has begun isn't paused for an earlier slot.
pub fn Ticket.wait_for_turn(self) -> Bool {
  turn_changed.derive_from_text(@name).wait_until(() => Ranking.has_turn(:repeats, @name))
}
