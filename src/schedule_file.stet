// Notices new versions of the schedule's file.
//
// It compares the file's bytes, since an edit can leave its size and its time as they were.
import cores
import file_details
import io
import tasks
import ./schedule { Slot }

const look_interval = 1s

const look_began = tasks.Notify.new()
const look_ended = tasks.Notify.new()

pub type ScheduleFile { path: Path, seen: Contents?, is_refused: Bool = false }

type Contents = bytes(List<u8>) | unreadable(reason: LogLine)
type Verdict = accepted(List<Slot>) | refused(reason: LogLine)

// Call this before reading the first slots, so that no edit falls between the two.
pub fn open(path: Path) -> ScheduleFile { ScheduleFile { path, seen: :bytes(read_bytes(path)) } }

fn read_bytes(path: Path) -> List<u8> { file_details.open_regular_file(path).read_all() }

// Returns none if it's canceled. A disk that hangs here mustn't hold up the slots.
fn look(path: Path) -> Contents? {
  bytes = cores.without_blocking(() => read_bytes(path)) catch e {
    return if e is io.Error(reason) { :unreadable("{reason}") } else { none }
  }

  :bytes(bytes)
}

// Waits for a new version that `read_slots` accepts, and returns none if it's canceled first.
pub fn ScheduleFile.next_version<E: Shown>(
  edit self,
  read_slots: fn() -> List<Slot> fails E,
) -> List<Slot>? {
  while rest_between_looks() {
    // One that was refused is read again, in case that was only the disk's fault.
    contents = try look(@path)
    if contents == @seen and not @is_refused { continue }

    verdict: Verdict = match contents {
      :bytes(_) => Verdict.accepted(read_slots()) catch e { :refused("{e}") }
      :unreadable(reason) => :refused(reason)
    }

    // `read_slots` reads the file for itself, and may have met yet another version. Good slots are
    // still taken, or a run of quick edits would keep them all out.
    is_settled = (try look(@path)) == contents
    is_new = is_settled and contents != @seen
    @seen = if is_settled { contents } else { none }
    @is_refused = verdict is :refused(_)
    match take verdict {
      :accepted(slots) => return slots
      :refused(reason) => if is_new { Log.line("keeping the last schedule: {reason}") }
    }
  }

  none
}

// By now the caller has taken up what the last look found. Returns false if it's canceled.
fn rest_between_looks() -> Bool {
  look_ended.wake_all()
  if tasks.sleep(look_interval) is not :woke { return false }
  look_began.wake_all()
  true
}

// Waits until any version that's already saved is in force, unless the file's disk is too slow.
pub fn wait_for_next_look() {
  if look_began.wait(look_interval * 2) is :woke { _ = look_ended.wait(look_interval) }
}
