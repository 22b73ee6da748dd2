// Has later shows give up their unfinished downloads when a repeat finds the disk full.
//
// A slot is asked to remove its own drafts, since a file takes room for as long as it's open, and
// one that's being handed over mustn't be touched.
import io
import tasks
import ./order { Order }
import ./ranking { Ranking }

pub type DiskRoomState {
  holders: Set<Text> = Set(),         // the slots that may have a download on the disk
  asked_by: Map<Text, Text> = Map(),  // for each that's asked for its room, the one that needs it
}

pub shared port DiskRoom = DiskRoomState {
  hold,
  release,
  is_held,
  latest_after,
  ask,
  is_asked,
  end_request,
}

default DiskRoom = DiskRoomState {}

// Both sides wait on a key derived from this one and the name of the slot that's asked.
const changed = tasks.Notify.new()

fn DiskRoomState.hold(edit self, name: Str) { @holders.add(name) }

fn DiskRoomState.release(edit self, name: Str) {
  @holders.swap_remove(name)
  changed.derive_from_text(name).wake_all()
}

fn DiskRoomState.is_held(self, name: Str) -> Bool { @holders.has(name) }

// A slot that has left the schedule is picked first, since its download is going anyway.
fn DiskRoomState.latest_after(self, order: Order, name: Str) -> Text? {
  // A repeat never costs a more urgent show its download, nor any show while a later one has one.
  claim if result is some(latest) {
    order.rank(latest) > order.rank(name) and @holders.has(latest)
  }

  claim every holder in @holders { order.rank(holder) <= order.rank(result else name) }

  holders = @holders.keys()
  latest = try holders.max_by(holder => order.rank(holder))
  if order.rank(latest) > order.rank(name) { latest } else { none }
}

fn DiskRoomState.ask(edit self, holder: Str, name: Str) {
  @asked_by[holder] = name
  changed.derive_from_text(holder).wake_all()
}

fn DiskRoomState.is_asked(self, name: Str) -> Bool { @asked_by.has(name) }

fn DiskRoomState.end_request(edit self, name: Str) {
  for holder, _ in @asked_by { changed.derive_from_text(holder).wake_all() }
  @asked_by.retain((_, asker) => asker != name)
}

pub fn wait_until_asked(name: Str) {
  _ = changed.derive_from_text(name).wait_until(() => DiskRoom.is_asked(name))
}

pub fn wait_while_asked(name: Str) {
  _ = changed.derive_from_text(name).wait_until(() => not DiskRoom.is_asked(name))
}

// A slot's call on later slots' room, from its cutoff on. They start again when this is dropped.
pub unique type Request { name: Text, cutoff: Moment } cleanup DiskRoom.end_request(name)

pub fn request(name: Str, cutoff: Moment) -> Request { Request { name, cutoff } }

// Runs `work` again each time that it finds the disk full, with one more download thrown away.
pub fn Request.until_it_fits<T: Owned, E>(self, work: fn() -> T fails E | io.Error) -> T
    fails E | io.Error {
  loop {
    had_later = DiskRoom.latest_after(Ranking.order(), @name) is not none
    return work() catch io.Error(e) {
      if e.reason is not :full or Clock.now() < @cutoff { fail e }

      // One that has gone by itself since the work began is worth another try too.
      has_more_room = @clear_latest() or had_later
      if not has_more_room or tasks.is_canceled() { fail e }
      continue
    }
  }
}

// Returns false if no later slot has a download, or if it's canceled.
fn Request.clear_latest(self) -> Bool {
  latest = DiskRoom.latest_after(Ranking.order(), @name) else return false
  DiskRoom.ask(latest, @name)
  changed.derive_from_text(latest).wait_until(() => not DiskRoom.is_held(latest))
}
