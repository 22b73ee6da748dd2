// Starts and pauses the slots' transfers as the line changes.
import tasks
import ./line { Demand }
import ./lineup { Lineup, Order }

pub shared port Turns = Lineup { set_demand, reorder, has_turn, rivals }

// Each slot waits on a key derived from this one, so that a change wakes only a few of them.
const turn_changed = tasks.Notify.new()

// Puts the slot in the line, takes it out or changes what it asks for.
pub fn set_demand(name: Str, demand: Demand) {
  // It makes this one change, and wakes each slot that the line names.
  claim Turns.set_demand.calls.size == 1
  claim any Turns.set_demand(changed, wanted) returned affected {
    changed == name and wanted == demand and every slot in affected { wake(slot) called }
  }

  to_wake = Turns.set_demand(name, demand)
  for at, other in to_wake {
    invariant every done in to_wake[..at] { wake(done) called }

    wake(other)
  }
}

pub fn reorder(order: Order) {
  claim any Turns.reorder(given) returned affected {
    identical(given, order) and every slot in affected { wake(slot) called }
  }

  to_wake = Turns.reorder(order)
  for at, other in to_wake {
    invariant every done in to_wake[..at] { wake(done) called }

    wake(other)
  }
}

fn wake(name: Str) { turn_changed.derive_from_text(name).wake_all() }

// Runs `work` once the slot, which has to be in the line, has its turn. If it loses the turn,
// `work` is canceled, and is run again when the turn comes back.
pub fn run_in_turn<T: Owned, E>(name: Str, work: fn() -> T fails E) -> T fails E | NoAnswer {
  changed = turn_changed.derive_from_text(name)
  while tasks.may_wait() and changed.wait_until(() => Turns.has_turn(name)) {
    finished = tasks.cancel_when(
      () => some(work()) catch e {
        if tasks.is_canceled() { none } else { fail e }
      },
      () => { _ = changed.wait_until(() => not Turns.has_turn(name)) },
    )

    if take finished is some(value) { return value }
  }

  fail NoAnswer {}
}

// For `work` that has changed what it needs. If that has cost the slot its turn, this waits to be
// canceled, so that no call is made meanwhile.
pub fn confirm_turn(name: Str) {
  if not turn_changed.derive_from_text(name).wait_until(() => Turns.has_turn(name)) {
    fail NoAnswer {}
  }
}
