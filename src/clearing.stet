// Clears away the folders of slots that aired long ago, for --keep.
//
// A folder stays while its slot is in the schedule. It's the record of the decision, and without it
// the slot would be given a repeat in place of what it had.
import cores
import io
import tasks
import ./backlog { Backlog }
import ./complaint { Complaint }
import ./live_schedule { LiveSchedule }
import ./schedule { Slot }
import ./spool { Spool }

// How long after its airtime a folder is kept. 2m is too easily typed for two months.
pub type Keep = Duration where it >= 1h, "must be at least 1h"

const round_interval = 10s

fn is_due(name: Str, keep: Keep, now: Moment) -> Bool {
  // A slot's folder is due just if the second in which it aired began more than `keep` ago.
  claim every slot: Slot {
    if schedule.is_show(slot.show) and slot.name() == name {
      result == (now.micros() - slot.airtime.seconds() * 1_000_000 > keep.micros())
    }
  }

  claim if result { schedule.airtime_in(name) is not none }

  // Whatever the options, no slot loses its audio before it airs, or in its first 59 minutes.
  claim every slot: Slot {
    if result and slot.name() == name { now - slot.airtime > 59m }
  }

  schedule.airtime_in(name) is some(airtime) and now - airtime > keep
}

// Whether the last look at the clock showed that this folder was due.
spec fn was_due(name: Str, keep: Keep) -> Bool {
  last Clock.now returned now and is_due(name, keep, now)
}

// Clears the folders that are due now, other than these slots'.
pub fn clear_once(spool: Spool, keep: Keep, slots: [Slot]) {
  claim before Spool.clear(_, name) {
    was_due(name, keep) and every slot in slots { slot.name() != name }
  }

  listed = Set.of(slots.map(slot => slot.name()))
  var sweeper = Sweeper { spool, keep }
  for name in sweeper.find_due() {
    if not tasks.yield_now() { return }
    if listed.has(name) { sweeper.spare(name) } else { sweeper.clear(name) }
  }

  sweeper.sync()
}

// Clears folders as they come due or leave the schedule, until it's canceled.
pub fn keep_clearing(spool: Spool, keep: Keep) {
  claim before Spool.clear(_, name) {
    was_due(name, keep)
      and last LiveSchedule.lists(name) returned false
      and last Backlog.begin_clearing(name) returned true
  }

  var sweeper = Sweeper { spool, keep }
  loop {
    for name in sweeper.find_due() {
      if not tasks.yield_now() { return }
      if LiveSchedule.lists(name) {
        sweeper.spare(name)
      } else if Backlog.begin_clearing(name) {
        sweeper.clear(name)
        Backlog.finish_clearing(name)
      }
    }

    sweeper.sync()
    if tasks.sleep(round_interval) is not :woke { return }
  }
}

// Its calls on files are made by other threads, so that no repeat waits for them.
type Sweeper {
  spool: read Spool,
  keep: Keep,
  needs_sync: Bool = false,

  // What it has already logged.
  spared: Set<Text> = Set(),
  failed: Set<Text> = Set(),
  cannot_look: Complaint = Complaint.new(),
}

// Returns the folders that are due, the oldest first.
fn Sweeper.find_due(edit self) -> List<Text> {
  names = cores.without_blocking(() => @spool.ready.names()) catch e {
    if e is io.Error(reason) {
      @cannot_look.log_once("can't look for folders to clear: {reason}")
    }

    return []
  }

  @forget_all_but(names)

  now = Clock.now()
  var due = List<Text>()
  for name in names {
    if not tasks.yield_now() { break }
    if is_due(name, @keep, now) and @is_folder(name) { due.push(name) }
  }

  due
}

// Folders that have gone mustn't pile up in memory.
fn Sweeper.forget_all_but(edit self, names: [Text]) {
  @spared = Set.of(names.filter(name => @spared.has(name)))
  @failed = Set.of(names.filter(name => @failed.has(name)))
}

fn Sweeper.is_folder(edit self, name: Str) -> Bool {
  cores.without_blocking(() => @spool.ready.has_folder(name)) catch e {
    if e is io.Error(reason) { @report_failure(name, reason) }
    false
  }
}

fn Sweeper.spare(edit self, name: Str) {
  if @spared.add(name) { schedule.log(name, "it's kept while it's in the schedule") }
}

fn Sweeper.clear(edit self, name: Str) {
  // The date may have been put back since it was found.
  if not is_due(name, @keep, Clock.now()) { return }

  // A stop waits for this, so that it doesn't leave half of a folder.
  as_cleanup(() => cores.without_blocking(() => @spool.clear(name))) catch e {
    if e is io.Error(reason) { @report_failure(name, reason) }
    return
  }

  @needs_sync = true
  schedule.log(name, "cleared")
}

fn Sweeper.sync(edit self) {
  if not replace(edit @needs_sync, false) { return }
  cores.without_blocking(() => @spool.ready.sync()) catch e {
    if e is io.Error(reason) {
      Log.line("a power cut may bring back what was cleared: {reason}")
    }
  }
}

fn Sweeper.report_failure(edit self, name: Str, reason: io.Error) {
  if @failed.add(name) { schedule.log(name, "can't be cleared: {reason}") }
}
