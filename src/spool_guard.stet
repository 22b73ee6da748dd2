// Looks at the spool while the worker runs. It stops the work if the spool is moved, removed or
// replaced, and makes ready/ again if only that has gone.
import cores
import io
import tasks
import ./complaint { Complaint }
import ./spool { Condition, Gone, Spool }

const look_interval = 1s

// Runs `work`, and cancels it if the spool goes. Fails if it has.
pub fn while_in_place<T: Owned>(spool: Spool, work: fn() -> T) -> T {
  var is_gone = false
  outcome = tasks.cancel_when_with(edit is_gone, work, found => found = mend_until_gone(spool))
  if is_gone or look(spool) == :gone { fail Gone {} }
  outcome
}

// Returns false if it's canceled first.
fn mend_until_gone(spool: Spool) -> Bool {
  var complaint = Complaint.new()
  while tasks.sleep(look_interval) is :woke {
    match look(spool) else continue {
      :whole => complaint.withdraw()
      :gone => return true
      :without_ready => spool.mend() catch e {
        if e is io.Error(reason) and not tasks.is_canceled() {
          complaint.log_once("ready/ is missing, and can't be made again: {reason}")
        }
      }
    }
  }

  false
}

// Returns none after trouble with the disk, which the work on the slots reports.
fn look(spool: Spool) -> Condition? {
  cores.without_blocking(() => some(spool.condition())) catch _ { none }
}
