// Has later shows give up their unfinished downloads when a repeat finds the disk full.
//
// A slot is asked to remove its own drafts, since a file takes room for as long as it's open, and
// one that's being handed over mustn't be touched.
import io
import tasks

pub type RoomState {
  holders: Set<Int> = Set(),        // the ranks of the slots that may have a download on the disk
  asked_by: Map<Int, Int> = Map(),  // for each that has to give its room up, the one that needs it
}

pub shared port Room = RoomState {
  hold,
  release,
  is_held,
  latest_after,
  ask,
  is_asked,
  end_request,
}

// Both sides wait on a key derived from this one and the rank of the slot that's asked.
const changed = tasks.Notify.new()

pub fn RoomState.new() -> RoomState { RoomState {} }

fn RoomState.hold(edit self, rank: Int) { @holders.add(rank) }

fn RoomState.release(edit self, rank: Int) {
  @holders.swap_remove(rank)
  changed.derive(rank).wake_all()
}

fn RoomState.is_held(self, rank: Int) -> Bool { @holders.has(rank) }

fn RoomState.latest_after(self, rank: Int) -> Int? {
  // A repeat never costs a more urgent show its download, nor any show while a later one has one.
  claim if result is some(latest) { latest > rank and @holders.has(latest) }
  claim every holder in @holders { holder <= (result else rank) }

  latest = try @holders.keys().max()
  if latest > rank { latest } else { none }
}

fn RoomState.ask(edit self, holder: Int, rank: Int) {
  @asked_by[holder] = rank
  changed.derive(holder).wake_all()
}

fn RoomState.is_asked(self, rank: Int) -> Bool { @asked_by.has(rank) }

fn RoomState.end_request(edit self, rank: Int) {
  for holder, _ in @asked_by { changed.derive(holder).wake_all() }
  @asked_by.retain((_, asker) => asker != rank)
}

pub fn wait_until_asked(rank: Int) {
  _ = changed.derive(rank).wait_until(() => Room.is_asked(rank))
}

pub fn wait_while_asked(rank: Int) {
  _ = changed.derive(rank).wait_until(() => not Room.is_asked(rank))
}

// A slot's call on later slots' room, from its cutoff on. They start again when this is dropped.
pub unique type Request { rank: Int, cutoff: Moment } cleanup Room.end_request(rank)

pub fn request(rank: Int, cutoff: Moment) -> Request { Request { rank, cutoff } }

// Runs `work` again each time that it finds the disk full, with one more download thrown away.
pub fn Request.until_it_fits<T: Owned, E>(self, work: fn() -> T fails E | io.Error) -> T
    fails E | io.Error {
  loop {
    had_later = Room.latest_after(@rank) is not none
    return work() catch io.Error(e) {
      if e.reason is not :full or Clock.now() < @cutoff { fail e }

      // One that has gone by itself since the work began is worth another try too.
      has_more_room = @clear_latest() or had_later
      if not has_more_room or tasks.is_canceled() { fail e }
      continue
    }
  }
}

// Returns false if no later slot has a download, or if it's canceled.
fn Request.clear_latest(self) -> Bool {
  latest = Room.latest_after(@rank) else return false
  Room.ask(latest, @rank)
  changed.derive(latest).wait_until(() => not Room.is_held(latest))
}
