// The slots whose work has yet to begin, in a worker that follows its schedule.
import tasks
import ./live_schedule { Change, LiveSchedule, Stay }
import ./priority/ranking { Ranking }

// Each queue has the earliest slot first.
pub type BacklogState {
  upcoming: Deque<Text> = Deque(),
  begun: Deque<Text> = Deque(),      // those whose airtime has come
  unchecked: Deque<Text> = Deque(),  // those that may need a warning about their repeats
  in_hand: Set<Text> = Set(),        // the slots that a task is working on
  left_empty: Set<Text> = Set(),     // those that get one more try if their repeats change
  clearing: Text? = none,            // the one in hand whose folder is being cleared
}

pub shared port Backlog = BacklogState {
  add,
  take_up,
  next_upcoming,
  next_begun,
  next_unchecked,
  begin,
  finish,
  begin_clearing,
  finish_clearing,
}

const has_work = tasks.Notify.new()
const finished = tasks.Notify.new()

pub fn BacklogState.new() -> BacklogState { BacklogState {} }

// For listed slots that need all of their work done, as those at the start do.
fn BacklogState.add(edit self, names: Set<Text>) { @enqueue(due: names, to_check: names) }

fn BacklogState.take_up(edit self, change: Change) {
  @left_empty.retain(name => not change.removed.has(name))
  @enqueue(
    due: change.added.union(@left_empty.intersection(change.with_new_repeats)),
    to_check: change.added.union(change.with_new_repeats),
  )
}

// Those that are already waiting are queued again too, by the order that's now in force.
fn BacklogState.enqueue(edit self, take due: Set<Text>, take to_check: Set<Text>) {
  @left_empty.retain(name => not due.has(name))
  while @upcoming.pop_front() is some(name) { due.add(name) }
  while @begun.pop_front() is some(name) { due.add(name) }
  while @unchecked.pop_front() is some(name) { to_check.add(name) }

  (order, now) = (Ranking.order(), Clock.now())
  for name in order.names.value {
    if to_check.has(name) { @unchecked.push_back(name) }
    if not due.has(name) { continue }
    if LiveSchedule.airtime_of(name) <= now {
      @begun.push_back(name)
    } else {
      @upcoming.push_back(name)
    }
  }

  has_work.wake_all()
}

fn BacklogState.next_upcoming(edit self) -> Text? { @upcoming.pop_front() }

// The latest comes first, since it may still be on the air. One that has come back while its folder
// is being cleared has to wait for that, and mustn't hold up the rest.
fn BacklogState.next_begun(edit self) -> Text? {
  latest = try @begun.pop_back()
  if latest != @clearing { return latest }

  next = @begun.pop_back()
  @begun.push_back(latest)
  next
}

fn BacklogState.next_unchecked(edit self) -> Text? { @unchecked.pop_front() }

fn BacklogState.begin(edit self, name: Str) -> Bool { @in_hand.add(name) }

fn BacklogState.finish(edit self, name: Str, is_left_empty: Bool) {
  if is_left_empty { @left_empty.add(name) }
  @in_hand.swap_remove(name)
  finished.derive_from_text(name).wake_all()
}

// Keeps work on the slot from meeting half of a folder. Returns false if some is still going on.
fn BacklogState.begin_clearing(edit self, name: Str) -> Bool {
  if not @begin(name) { return false }
  @clearing = name
  true
}

fn BacklogState.finish_clearing(edit self, name: Str) {
  @clearing = none
  @finish(name, is_left_empty: false)
  has_work.wake_all()
}

// Waits until `next` names a slot.
pub fn wait_for(next: nonblocking fn() -> Text?) -> tasks.Next<Stay> {
  has_work.wait_for_item(() => next().map(name => LiveSchedule.stay_of(name)))
}

// A slot that has come back waits for the work on its last stay to end, since they'd share their
// drafts. Returns false if it's canceled first.
pub fn wait_to_begin(name: Str) -> Bool {
  finished.derive_from_text(name).wait_until(() => Backlog.begin(name))
}
