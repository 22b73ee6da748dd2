// Reopens a listed slot whose folder goes before its airtime, for --watch. The folder is the record
// of the decision, so without it the slot is undecided.
import cores
import io
import tasks
import ./backlog { Backlog }
import ./complaint { Complaint }
import ./live_schedule { LiveSchedule }
import ./schedule
import ./schedule_file
import ./spool { Gone, Spool }

const look_interval = 1s

// Works until it's canceled.
pub fn watch_folders(spool: Spool) {
  var complaint = Complaint.new()
  while tasks.sleep(look_interval) is :woke {
    lost = find_lost(spool) catch e {
      if e is io.Error(reason) {
        complaint.log_once("can't look for folders that have gone: {reason}")
      }

      continue
    }

    complaint.withdraw()
    if lost.is_empty() { continue }

    // To correct an episode, the operator changes the schedule and then removes the folder.
    schedule_file.wait_for_next_look()
    reopen(spool, lost)
  }
}

// Returns the slots that have yet to air, and whose folders have gone.
fn find_lost(spool: Spool) -> List<Text> {
  airtimes = LiveSchedule.with_folders()
  if airtimes.is_empty() { return [] }

  now = Clock.now()
  present = Set.of(cores.without_blocking(() => spool.ready.names()))
  var lost = List<Text>()
  for name, airtime in airtimes {
    if airtime > now {
      if not present.has(name) { lost.push(name) }
    } else if LiveSchedule.forget_folder(name) and not present.has(name) {
      // It went since the last look, which may have been just before it aired or just after.
      schedule.log(name, "its folder is gone, but its airtime has come")
    }
  }

  lost
}

// Each is worked on as if it had just been added to the schedule.
fn reopen(spool: Spool, lost: [Text]) {
  // The spool reports its own trouble.
  spool.mend() catch e {
    if e is Gone(_) { return }
  }

  var reopened = Set<Text>()
  for name in lost {
    is_back = spool.ready.is_decided(name) catch _ { false }
    if not is_back and live_schedule.report_lost_folder(name) {
      LiveSchedule.begin_new_stay(name)
      reopened.add(name)
    }
  }

  Backlog.add(reopened)
}
