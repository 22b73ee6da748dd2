// Sees each slot through to its decision.
import clock
import io
import tasks
import ./fetch { Job }
import ./library { Library }
import ./line { Demand, Need, Places }
import ./lineup { Lineup }
import ./pacing
import ./repeat_line { RepeatLine, Ticket }
import ./room { Room, RoomState }
import ./schedule { Slot }
import ./spool { Decision, Intact, Spool }
import ./turns { Turns }

// How late a cutoff may be noticed after the date is changed, or the machine wakes from sleep.
const clock_check_interval = 5s

pub data Worker { spool: Spool, library: Library, max_shows: Places, stall_window: Duration }

// Warns of each slot that may yet need a repeat and has none that's intact, the most urgent first.
pub fn Worker.check_repeats(self, slots: [Slot]) {
  var survey = @library.survey()
  for slot in slots {
    if not tasks.yield_now() { return }

    // The work on the slot reports any trouble with the spool.
    is_decided = @spool.ready.is_decided(slot.name()) catch _ { false }
    if not is_decided and not is_past_cutoff(slot) { _ = survey.warn_if_no_repeat(slot) }
  }
}

// Works until every slot has been decided or given up, and returns whether they all have audio.
// The slots come earliest first, so a slot's position is its rank in the line.
pub fn Worker.fill_all(self, slots: [Slot]) -> Bool {
  // Each slot waits in the line under its own rank.
  claim before Lineup.new(given, _) { identical(given, Set.of(slots.map(slot => slot.name()))) }

  // No slot is passed over, and none that's left empty goes unreported.
  claim every slot in slots {
    fill_gave(slot, true) or (not result and fill_gave(slot, false))
  }

  now = Clock.now()
  order = Set.of(slots.map(slot => slot.name()))
  begun = slots.count(slot => slot.airtime <= now)
  with Turns = Lineup.new(order, @max_shows), Room = RoomState.new(order) {
    (upcoming_filled, begun_filled) = tasks.all(
      () => with RepeatLine = repeat_line.new(order) {
        tasks.map(slots[begun..], slot => @fill(slot))
      },

      // An old schedule can have hundreds of slots that have begun, so they go one at a time, and
      // the others don't wait for them. The latest comes first, since it may still be on the air.
      () => with RepeatLine = repeat_line.new(order) {
        slots[..begun].reversed().map(slot => @fill(slot))
      },
    )

    prove every at in begun..slots.size { fill_gave(slots[at], upcoming_filled[at - begun]) }
    prove every at in 0..begun { fill_gave(slots[at], begun_filled[begun - 1 - at]) }
    not upcoming_filled.has(false) and not begun_filled.has(false)
  }
}

// Whether the work on this slot has ended with this answer.
spec fn fill_gave(slot: Slot, answer: Bool) -> Bool {
  any Worker.fill(_, filled) returned has_audio { identical(filled, slot) and has_audio == answer }
}

// Returns whether the slot has audio. It keeps trying until airtime, since somebody may yet free
// some disk space or restore a repeat.
fn Worker.fill(self, slot: Slot) -> Bool {
  // A decision is printed, and the slot counts as filled, only once the spool has that decision.
  claim before announce(announced, decision) {
    identical(announced, slot)
      and last Worker.decide(_, decided, _) returned made
      and identical(decided, slot)
      and made == decision
  }

  claim result == (announce called)

  // At first the slots queue for places, so that they start in order. One that joins the line later
  // would interrupt a download by that.
  var first_need: Need = :place
  loop {
    decision = @try_to_decide(slot, first_need) catch e {
      if tasks.is_canceled() { return false }
      slot.log("can't be filled: {e}")
      @discard_drafts(slot)
      if not wait_to_try_again(slot) { return false }
      first_need = :manifest
      continue
    }

    // A repeat may be waiting for the drafts' room, and the output may be waiting for its reader.
    _ = tasks.all(() => announce(slot, decision), () => @discard_drafts(slot))
    return true
  }
}

// Returns false if the slot's airtime has come, or the wait is canceled.
fn wait_to_try_again(slot: Slot) -> Bool {
  now = Clock.now()
  deadline = if now < slot.cutoff { slot.cutoff } else { slot.airtime }
  now < deadline and tasks.sleep(pacing.local_retry_delay(deadline - now)) is :woke
}

// One try at deciding a slot.
type Attempt { ticket: Ticket, request: room.Request, first_need: Need }

fn Worker.try_to_decide(self, slot: Slot, first_need: Need) -> Decision {
  attempt = Attempt {
    ticket: repeat_line.join(slot.name()),
    request: room.request(slot.name(), slot.cutoff),
    first_need,
  }

  // Copying makes room for a repeat's audio. This is for when its decision.json doesn't fit.
  attempt.request.until_it_fits(() => @decide(slot, attempt))
}

fn Worker.decide(self, slot: Slot, attempt: Attempt) -> Decision {
  // A slot that's already decided is left alone.
  claim before Spool.hand_over(_, _, _, _) {
    any Spool.decision(_, name) returned none { name == slot.name() }
  }

  claim Spool.hand_over.calls.size <= 1

  // There's no repeat before the cutoff, and no download after it.
  claim before Library.copy_repeat(_, _, _, _) { last is_past_cutoff(slot) returned true }
  claim before Spool.hand_over(_, intact, _, _) {
    if intact.draft.source is :repeat { Library.copy_repeat returned _ }
  }

  claim before Spool.hand_over(_, intact, _, _) {
    if intact.draft.source is not :repeat { last is_past_cutoff(slot) returned false }
  }

  // The audio was put together for this slot, and goes to this slot.
  claim before Spool.hand_over(_, intact, _, _) {
    intact.draft == @spool.draft(slot.name(), intact.draft.source)
  }

  // A repeat is one of the slot's own, with its own checksum.
  claim before Spool.hand_over(_, intact, title, _) {
    if intact.draft.source is :repeat {
      any repeat in slot.repeats { repeat.file == title and repeat.sha256 == intact.sha256 }
    }
  }

  // A download has the checksum that its own server gave for the slot's episode.
  claim before Spool.hand_over(_, intact, title, _) {
    if intact.draft.source is not :repeat {
      title == slot.episode and fetch.matches_manifest(intact, slot)
    }
  }

  // What it returns is what the spool has.
  claim if succeeds {
    Spool.hand_over returned result
      or any Spool.decision(_, name) returned found {
        name == slot.name() and found == some(result)
      }
  }

  name = slot.name()
  if @spool.decision(name) is some(earlier) { return earlier }

  while not is_past_cutoff(slot) {
    fetched = @fetch_until_cutoff(slot, attempt.first_need)
    if take fetched is some(intact) and not is_past_cutoff(slot) {
      prove intact.draft.source is not :repeat  // This keeps the proofs short.
      return @spool.hand_over(intact, slot.episode, Clock.now())
    }

    if tasks.is_canceled() { fail NoAnswer {} }
    if Room.is_asked(name) { @give_up_room(slot) }
  }

  @discard_drafts(slot)  // The repeat may need the room.
  if not attempt.ticket.wait_for_turn() { fail NoAnswer {} }
  (repeat, intact) = @library.copy_repeat(slot, @spool.draft(name, :repeat), attempt.request)
  @spool.hand_over(intact, repeat.file, Clock.now())
}

fn is_past_cutoff(slot: Slot) -> Bool {
  claim last Clock.now returned now and result == (now >= slot.cutoff)

  Clock.now() >= slot.cutoff
}

// It also ends if a more urgent slot's repeat needs the room.
fn Worker.fetch_until_cutoff(self, slot: Slot, first_need: Need) -> Intact? {
  tasks.cancel_when(
    () => Job { slot, spool: @spool, stall_window: @stall_window }.fetch(first_need),
    () => tasks.cancel_when(
      () => room.wait_until_asked(slot.name()),
      () => { _ = clock.sleep_until(slot.cutoff, clock_check_interval) },
    ),
  )
}

// Later shows have already given theirs up. They're paused meanwhile, or they'd take this one's.
fn Worker.give_up_room(self, slot: Slot) {
  slot.log("a more urgent repeat needs the room, so its download will start again")
  turns.set_demand(slot.name(), Demand { transfers: 1, is_behind: true })
  @discard_drafts(slot)
  room.wait_while_asked(slot.name())
  turns.set_demand(slot.name(), Demand {})
}

fn Worker.discard_drafts(self, slot: Slot) {
  @spool.discard_drafts(slot.name()) catch e {
    if not tasks.is_canceled() { slot.log("can't remove its drafts: {e}") }
  }

  Room.release(slot.name())
}

// The spool is the record, so the work goes on even if nobody is reading this.
fn announce(slot: Slot, decision: Decision) {
  report = "{decision.line(slot.name())}\n"
  as_cleanup(() => io.write_stdout(report)) catch e { slot.log("can't print its decision: {e}") }
}
