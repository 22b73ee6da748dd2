// What the primary's and the mirror's transfers share while they work on one slot.
import clock
import tasks
import ./line { Demand }
import ./pacing { Pace }
import ./schedule { Slot }
import ./spool { Source }
import ./turns

pub type ContestState {
  rank: Size,
  transferring: Set<Source> = Set(),
  mirror_called: tasks.Notify,
  is_mirror_called: Bool = false,
  pace: Pace = Pace {},
}

pub shared port Contest = ContestState {
  enter,
  leave,
  call_mirror,
  mirror_call,
  add_piece,
  add_time,
  restart_pace,
}

pub fn ContestState.new(rank: Size) -> ContestState {
  ContestState { rank, mirror_called: tasks.Notify.new() }
}

// A slot takes one place in the line for both of its transfers. While both are waiting to retry it
// takes none, so that a later show can use the place.
fn ContestState.enter(edit self, source: Source) {
  @transferring.add(source)
  @update_line()
}

fn ContestState.leave(edit self, source: Source) {
  @transferring.swap_remove(source)
  @update_line()
}

fn ContestState.update_line(self) {
  turns.set_demand(@rank, Demand { transfers: u8(@transferring.size) })
}

// The mirror enters here, so that the slot keeps its place if the primary is about to leave.
fn ContestState.call_mirror(edit self) {
  if @is_mirror_called { return }
  @is_mirror_called = true
  @enter(:mirror)
  @mirror_called.wake_all()
}

// Returns what to wait on for the mirror to be called, or none if it has been.
fn ContestState.mirror_call(self) -> tasks.Notify? {
  if @is_mirror_called { none } else { @mirror_called }
}

fn ContestState.add_piece(edit self, size: Size, missing: Size) {
  @pace = Pace { ..@pace, received: @pace.received + size, missing }
}

fn ContestState.add_time(edit self, time: Duration) -> Pace {
  @pace.elapsed += time
  @pace
}

fn ContestState.restart_pace(edit self) { @pace = Pace {} }

// Returns false if it's canceled first.
pub fn wait_for_mirror_call() -> Bool {
  call = Contest.mirror_call() else return true
  call.wait_until(() => Contest.mirror_call() is none)
}

// Runs beside a transfer until it's canceled, and calls the mirror if the primary stalls. The pace
// is kept from one turn to the next, so that waiting in line neither causes a stall nor hides one.
pub fn watch_for_stall(slot: Slot, stall_window: Duration) {
  while Contest.mirror_call() is not none {
    window = pacing.window(stall_window, slot.cutoff - Clock.now())
    began = Clock.monotonic()
    sleep = tasks.sleep(window - Contest.add_time(0s).elapsed)
    pace = Contest.add_time(clock.since(began))
    if sleep is not :woke { return }

    Contest.restart_pace()
    if pace.is_stalled(slot.cutoff - Clock.now()) {
      slot.log("the primary has stalled, so the mirror is starting too")
      Contest.call_mirror()
    }
  }

  _ = tasks.sleep(forever)
}
