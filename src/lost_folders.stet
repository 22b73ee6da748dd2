// The rule for a slot whose folder goes from ready/ before its airtime. The folder is the record of
// the decision, so without it the slot is undecided again.
//
// Each try at a slot notes whether it has left a folder. If that goes, the first to notice logs it:
// the slot's next try, if it's still being worked on, or with --watch, `watch_folders`.
import cores
import io
import tasks
import ./backlog { Backlog }
import ./complaint { Complaint }
import ./live_schedule { LiveSchedule, Stay }
import ./schedule
import ./schedule_file
import ./spool { Decision, Gone, Spool }

const look_interval = 1s

// The airtimes of the listed slots that had a folder before they aired, even a damaged one.
pub type SeenFoldersState { airtimes: Map<Text, Moment> = Map() }

pub shared port SeenFolders = SeenFoldersState { note, airtimes, forget }

default SeenFolders = SeenFoldersState {}

fn SeenFoldersState.note(edit self, name: Str, airtime: Moment) { @airtimes[name] = airtime }

fn SeenFoldersState.airtimes(self) -> Map<Text, Moment> { @airtimes }

// Returns whether it had been seen.
fn SeenFoldersState.forget(edit self, name: Str) -> Bool { @airtimes.swap_remove(name) is not none }

// For slots that have left the schedule.
pub fn forget(names: Set<Text>) {
  for name in names { _ = SeenFolders.forget(name) }
}

// For a slot that has no folder. Returns whether it has lost one, and this is the first to notice.
fn report_if_lost(name: Str) -> Bool {
  had_folder = SeenFolders.forget(name)
  if had_folder { schedule.log(name, "its folder is gone") }
  had_folder
}

// ## During a slot's tries

// Runs one try at deciding the slot, and notes any folder that it has afterward.
pub fn track<E>(stay: Stay, spool: Spool, decide: fn() -> Decision fails E) -> Decision fails E {
  decision = decide() catch e {
    if not tasks.is_canceled() and spool.ready.is_known_decided(stay.name) { note(stay) }
    fail e
  }

  note(stay)
  decision
}

fn note(stay: Stay) {
  entry = LiveSchedule.entry(stay) else return
  if entry.slot.airtime > Clock.now() { SeenFolders.note(stay.name, entry.slot.airtime) }
}

// Like `Spool.decision`, but it reports the loss of a damaged folder that an earlier try found.
pub fn find_decision(spool: Spool, name: Str) -> Decision? {
  found = spool.decision(name)
  if found is none { _ = report_if_lost(name) }
  found
}

// ## With --watch

// Reopens each slot whose folder has gone, until it's canceled.
pub fn watch_folders(spool: Spool) {
  var complaint = Complaint.new()
  while tasks.sleep(look_interval) is :woke {
    lost = find_lost(spool) catch e {
      if e is io.Error(reason) {
        complaint.log_once("can't look for folders that have gone: {reason}")
      }

      continue
    }

    complaint.withdraw()
    if lost.is_empty() { continue }

    // To correct an episode, the operator changes the schedule and then removes the folder.
    schedule_file.wait_for_next_look()
    reopen(spool, lost)
  }
}

// Returns the slots that have yet to air, and whose folders have gone.
fn find_lost(spool: Spool) -> List<Text> {
  airtimes = SeenFolders.airtimes()
  if airtimes.is_empty() { return [] }

  now = Clock.now()
  present = Set.of(cores.without_blocking(() => spool.ready.names()))
  var lost = List<Text>()
  for name, airtime in airtimes {
    if airtime > now {
      if not present.has(name) { lost.push(name) }
    } else if SeenFolders.forget(name) and not present.has(name) {
      // It went since the last look, which may have been just before it aired or just after.
      schedule.log(name, "its folder is gone, but its airtime has come")
    }
  }

  lost
}

// Any work that's still going on for one of them ends, and it's worked on afresh.
fn reopen(spool: Spool, lost: [Text]) {
  // The spool reports its own trouble.
  spool.mend() catch e {
    if e is Gone(_) { return }
  }

  var reopened = Set<Text>()
  for name in lost {
    if not spool.ready.is_known_decided(name) and report_if_lost(name) {
      LiveSchedule.begin_new_stay(name)
      reopened.add(name)
    }
  }

  Backlog.add(reopened)
}
