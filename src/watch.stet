// Keeps the worker running, and has it follow the schedule as that changes, for --watch.
import tasks
import ./backlog { Backlog, BacklogState }
import ./clearing { Keep }
import ./live_schedule { LiveSchedule, LiveScheduleState, Stay }
import ./lost_folders
import ./priority/order { Order }
import ./priority/ranking { Ranking, RankingState }
import ./priority/turns
import ./schedule { Slot }
import ./worker { Timing, Worker }

// Works on these slots, and then on each version that `next_version` gives, until it's canceled.
pub fn follow(station: Worker, slots: [Slot], keep: Keep?, next_version: fn() -> List<Slot>?) {
  claim before clearing.keep_clearing(_, given) { keep == some(given) }

  order = Order.of(slots)
  with Ranking = RankingState.new(order, station.max_shows),
      LiveSchedule = LiveScheduleState.new(slots),
      Backlog = BacklogState.new() {
    Backlog.add(order.names.value)
    _ = tasks.all(
      () => {
        _ = tasks.all(
          () => while next_version() is some(version) { take_up(station, version) },
          () => fill_upcoming(station),
          () => fill_begun(station),
          () => check_repeats(station),
          () => lost_folders.watch_folders(station.spool),
        )

        // This doesn't wait for the clearing, which could use up the time that a stop allows.
        station.discard_all_drafts()
      },
      () => if keep is some(duration) { clearing.keep_clearing(station.spool, duration) },
    )
  }
}

fn take_up(station: Worker, slots: [Slot]) {
  // Nothing is logged until the change is in force, and the hand-overs from before it have ended.
  claim before Log.line(_) {
    last LiveSchedule.take_up(given) returned made
      and identical(given, slots)
      and any live_schedule.wait_for_hand_overs(awaited) returned true { identical(awaited, made) }
  }

  // None of these waits, so no task sees a part of the change.
  change = LiveSchedule.take_up(slots)
  turns.reorder(Order.of(slots))
  Backlog.take_up(change)
  lost_folders.forget(change.removed)

  // Any other slot that's decided during the wait has its new episode.
  hand_overs = LiveSchedule.hand_overs()
  too_late = slots.filter(slot => {
    change.with_new_episode.has(slot.name())
      and (hand_overs.has(slot.name()) or station.is_decided(slot))
  })

  if not live_schedule.wait_for_hand_overs(change) { return }
  Log.line("the schedule changed: {change}")
  for slot in too_late {
    if station.is_decided(slot) { slot.log("it's already decided") }
  }
}

fn fill_upcoming(station: Worker) {
  tasks.workers(
    max_tasks: tasks.unlimited,
    () => backlog.wait_for(() => Backlog.next_upcoming()),
    stay => {
      fuse = Fuse {}
      fill(station, stay, :upcoming)
      fuse.cancel_cleanup()
    },
  )
}

// Has a panic end the program, as it does without --watch. A pool would carry on without the slot,
// which would keep its place and never get a repeat.
unique type Fuse {} cleanup quit_after_panic()

fn quit_after_panic() { tasks.quit(101) }

fn fill_begun(station: Worker) {
  while backlog.wait_for(() => Backlog.next_begun()) is :ok(stay) { fill(station, stay, :begun) }
}

fn fill(station: Worker, stay: Stay, timing: Timing) {
  if not backlog.wait_to_begin(stay.name) { return }
  has_audio = station.fill(stay, timing)
  Backlog.finish(stay.name, not has_audio and LiveSchedule.entry(stay) is not none)
}

fn check_repeats(station: Worker) {
  var survey = station.library.survey(), surveyed_version = 0
  while backlog.wait_for(() => Backlog.next_unchecked()) is :ok(stay) and tasks.yield_now() {
    entry = LiveSchedule.entry(stay) else continue

    // What was found for an earlier version may be months old.
    if entry.version > surveyed_version {
      (survey, surveyed_version) = (station.library.survey(), entry.version)
    }

    if not station.may_need_repeat(entry.slot) { continue }
    _ = tasks.cancel_when(
      () => survey.warn_if_no_repeat(entry.slot),
      () => live_schedule.wait_while_allowed(entry, :repeat),
    )
  }
}
