// Keeps later shows away from a server that has refused an earlier one, which may be for want of a
// connection.
import tasks
import ./order { Order }
import ./ranking { Ranking }
import ./turns

// A server's host and port.
pub type Origin = Text

// One slot's use of one server.
data Use { name: Text, origin: Origin }

pub type ReservationsState {
  downloads: List<Use> = [],       // one for each call for audio that's open
  reservations: Set<Use> = Set(),  // later shows wait for these
}

pub shared port Reservations = ReservationsState {
  wake_waiting,
  begin_download,
  end_download,
  are_later_downloading,
  set_reserved,
  must_wait,
}

default Reservations = ReservationsState {}

// Slots wait on a key derived from this one and the server's origin.
const changed = tasks.Notify.new()

// For when the order has changed.
fn ReservationsState.wake_waiting(self) {
  for reservation in @reservations { changed.derive_from_text(reservation.origin).wake_all() }
}

fn ReservationsState.begin_download(edit self, name: Str, origin: Str) {
  @downloads.push(Use { name, origin })
}

fn ReservationsState.end_download(edit self, name: Str, origin: Str) {
  @downloads.remove(@downloads.find(Use { name, origin }) else panic("it was begun"))
}

fn ReservationsState.are_later_downloading(self, order: Order, name: Str, origin: Str) -> Bool {
  @downloads.any(
    download => download.origin == origin and order.rank(download.name) > order.rank(name)
  )
}

// Returns whether that's a change.
fn ReservationsState.set_reserved(edit self, name: Str, origin: Str, is_reserved: Bool) -> Bool {
  use = Use { name, origin }
  if @reservations.has(use) == is_reserved { return false }
  if is_reserved { @reservations.add(use) } else { @reservations.swap_remove(use) }
  changed.derive_from_text(origin).wake_all()
  true
}

fn ReservationsState.must_wait(self, order: Order, name: Str, origin: Str) -> Bool {
  // No later show calls a server that's reserved.
  claim every held in @reservations {
    if held.origin == origin and order.rank(name) > order.rank(held.name) { result }
  }

  // A show never waits for itself, for a later show, or for one that's refused by another server.
  claim if result {
    any held in @reservations {
      held.origin == origin and order.rank(held.name) < order.rank(name)
    }
  }

  @reservations.any(held => held.origin == origin and order.rank(held.name) < order.rank(name))
}

fn must_wait(name: Str, origin: Str) -> Bool {
  Reservations.must_wait(Ranking.order(), name, origin)
}

// The call for audio has ended when this is dropped.
pub unique type Download { name: Text, origin: Origin }
  cleanup Reservations.end_download(name, origin)

pub fn download(name: Str, origin: Str) -> Download {
  Reservations.begin_download(name, origin)
  Download { name, origin }
}

// Runs `work`, but cancels it and returns none if an earlier show reserves the server.
pub fn run_unless_reserved<T: Owned, E>(name: Str, origin: Str, work: fn() -> T fails E) -> T?
    fails E | NoAnswer {
  if must_wait(name, origin) { return none }
  finished = turns.run_until_interrupted(work, () => {
    _ = changed.derive_from_text(origin).wait_until(() => must_wait(name, origin))
  })

  if finished is none and tasks.is_canceled() { fail NoAnswer {} }
  finished
}

// Returns false if it's canceled first.
pub fn wait_while_reserved(name: Str, origin: Str) -> Bool {
  changed.derive_from_text(origin).wait_until(() => not must_wait(name, origin))
}
