// Clears away the folders of slots that aired long ago, for --keep.
//
// A folder stays while its slot is in the schedule. It's the record of the decision, and without it
// the slot would be given a repeat in place of what it had.
import cores
import io
import tasks
import ./schedule { Slot }
import ./spool { Spool }

// How long after its airtime a folder is kept. 2m is too easily typed for two months.
pub type Keep = Duration where it >= 1h, "must be at least 1h"

fn is_due(name: Str, keep: Keep, now: Moment) -> Bool {
  schedule.airtime_in(name) is some(airtime) and now - airtime > keep
}

// Clears the folders that are due now, other than these slots'.
pub fn clear_once(spool: Spool, keep: Keep, slots: [Slot]) {
  listed = Set.of(slots.map(slot => slot.name()))
  sweeper = Sweeper { spool, keep }
  for name in sweeper.find_due() {
    if not tasks.yield_now() { return }
    if listed.has(name) { sweeper.spare(name) } else { sweeper.clear(name) }
  }
}

// Its calls on files are made by other threads, so that no repeat waits for them.
type Sweeper { spool: read Spool, keep: Keep }

// Returns the folders that are due, the oldest first.
fn Sweeper.find_due(self) -> List<Text> {
  names = cores.without_blocking(() => @spool.ready.names()) catch e {
    if e is io.Error(reason) { Log.line("can't look for folders to clear: {reason}") }
    return []
  }

  now = Clock.now()
  var due = List<Text>()
  for name in names {
    if not tasks.yield_now() { break }
    if is_due(name, @keep, now) and @is_folder(name) { due.push(name) }
  }

  due
}

fn Sweeper.is_folder(self, name: Str) -> Bool {
  cores.without_blocking(() => @spool.ready.has_folder(name)) catch e {
    if e is io.Error(reason) { @report_failure(name, reason) }
    false
  }
}

fn Sweeper.spare(self, name: Str) { schedule.log(name, "it's kept while it's in the schedule") }

fn Sweeper.clear(self, name: Str) {
  // The date may have been put back since it was found.
  if not is_due(name, @keep, Clock.now()) { return }

  // A stop waits for this, so that it doesn't leave half of a folder.
  as_cleanup(() => cores.without_blocking(() => @spool.clear(name))) catch e {
    if e is io.Error(reason) { @report_failure(name, reason) }
    return
  }

  schedule.log(name, "cleared")
}

fn Sweeper.report_failure(self, name: Str, reason: io.Error) {
  schedule.log(name, "can't be cleared: {reason}")
}
