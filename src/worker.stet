// Sees each slot through to its decision.
import clock
import io
import tasks
import ./contest { Contest, ContestState }
import ./fetch { Job }
import ./library { Library }
import ./live_schedule { CalledOff, Entry, LiveSchedule, LiveScheduleState, Stay }
import ./lost_folders
import ./pacing
import ./priority/disk_room { DiskRoom }
import ./priority/order { Order }
import ./priority/ranking { Ranking, RankingState }
import ./priority/turn_queue { Need, Places }
import ./priority/turns { Ticket }
import ./schedule { Repeat, Slot }
import ./spool { Decision, Intact, Spool }

// How late a cutoff may be noticed after the date is changed, or the machine wakes from sleep.
const clock_check_interval = 5s

pub data Worker { spool: Spool, library: Library, max_shows: Places, stall_window: Duration }

// Warns of each slot that may yet need a repeat and has none that's intact, the most urgent first.
pub fn Worker.check_repeats(self, slots: [Slot]) {
  var survey = @library.survey()
  for slot in slots {
    if not tasks.yield_now() { return }
    if @may_need_repeat(slot) { _ = survey.warn_if_no_repeat(slot) }
  }
}

pub fn Worker.may_need_repeat(self, slot: Slot) -> Bool {
  not @is_decided(slot) and not is_past_cutoff(slot)
}

pub fn Worker.is_decided(self, slot: Slot) -> Bool { @spool.ready.is_known_decided(slot.name()) }

// Works until every slot has been decided or given up, and returns whether they all have audio.
// The slots come earliest first, so a slot's position is its rank.
pub fn Worker.fill_all(self, slots: [Slot]) -> Bool {
  // Each slot waits in the queue under its own rank.
  claim before RankingState.new(given, _) {
    identical(given.names.value, Set.of(slots.map(slot => slot.name())))
  }

  claim before LiveScheduleState.new(given) { identical(given, slots) }

  // No slot is passed over, and none that's left empty goes unreported.
  claim every slot in slots {
    fill_gave(slot, true) or (not result and fill_gave(slot, false))
  }

  now = Clock.now()
  begun = slots.count(slot => slot.airtime <= now)
  with Ranking = RankingState.new(Order.of(slots), @max_shows),
      LiveSchedule = LiveScheduleState.new(slots) {
    (upcoming_filled, begun_filled) = tasks.all(
      () => tasks.map(slots[begun..], slot => @fill(Stay.from_start(slot.name()), :upcoming)),

      // The latest comes first, since it may still be on the air.
      () => slots[..begun].reversed().map(slot => @fill(Stay.from_start(slot.name()), :begun)),
    )

    prove every at in begun..slots.size { fill_gave(slots[at], upcoming_filled[at - begun]) }
    prove every at in 0..begun { fill_gave(slots[at], begun_filled[begun - 1 - at]) }
    not upcoming_filled.has(false) and not begun_filled.has(false)
  }
}

// Whether the work on this slot has ended with this answer.
spec fn fill_gave(slot: Slot, answer: Bool) -> Bool {
  any Worker.fill(_, stay, _) returned has_audio {
    stay.name == slot.name() and has_audio == answer
  }
}

// Whether a slot's airtime had come when its work was taken on. An old schedule can have hundreds
// that have begun, so the caller fills those one at a time. They stay out of the queue for repeats,
// so that the others don't wait for them.
pub type Timing = upcoming | begun

// Returns whether the slot has audio. It keeps trying until airtime, since somebody may yet free
// some disk space or restore a repeat.
pub fn Worker.fill(self, stay: Stay, timing: Timing) -> Bool {
  // A decision is printed, and the slot counts as filled, only once the spool has that decision.
  claim before announce(announced, decision) {
    last Worker.decide(_, decided, _) returned made
      and identical(decided.slot, announced)
      and made == decision
  }

  // Each try is for this slot, as the schedule then has it.
  claim before Worker.decide(_, entry, _) {
    last LiveSchedule.entry(stay) returned listed and identical(listed, some(entry))
  }

  claim result == (announce called)

  // At first the slots queue for places, so that they start in order. One that joins the queue
  // later would interrupt a download by that.
  var first_need: Need = if stay.is_from_start() { :place } else { :manifest }
  loop {
    entry = LiveSchedule.entry(stay) else return false
    slot = entry.slot
    decision = lost_folders.track(
      stay,
      @spool,
      () => @try_to_decide(entry, timing, first_need),
    ) catch e {
      if tasks.is_canceled() { return false }
      first_need = :manifest
      if LiveSchedule.is_outdated(entry) { continue }

      slot.log("can't be filled: {e}")
      @discard_drafts(slot)
      if not wait_to_try_again(entry) { return false }
      continue
    }

    // A repeat may be waiting for the drafts' room, and the output may be waiting for its reader.
    _ = tasks.all(() => announce(slot, decision), () => @discard_drafts(slot))
    return true
  }
}

// Returns false if the slot's airtime has come and it hasn't changed, or the wait is canceled.
fn wait_to_try_again(entry: Entry) -> Bool {
  now = Clock.now()
  deadline = if now < entry.slot.cutoff { entry.slot.cutoff } else { entry.slot.airtime }
  if now >= deadline { return LiveSchedule.is_outdated(entry) }

  live_schedule.wait_for_change(entry, pacing.local_retry_delay(deadline - now))
  not tasks.is_canceled()
}

// One try at deciding a slot.
type Attempt { ticket: Ticket?, request: disk_room.Request, first_need: Need }

fn Worker.try_to_decide(self, entry: Entry, timing: Timing, first_need: Need) -> Decision {
  slot = entry.slot
  attempt = Attempt {
    ticket: if timing is :upcoming { turns.queue_for_repeat(slot.name()) } else { none },
    request: disk_room.request(slot.name(), slot.cutoff),
    first_need,
  }

  // Copying makes room for a repeat's audio. This is for when its decision.json doesn't fit.
  attempt.request.until_it_fits(() => with Contest = ContestState.new(slot) {
    @decide(entry, attempt)
  }) catch e {
    // This is done with the ticket in hand, so that no later slot's repeat gets ahead meanwhile.
    if LiveSchedule.is_outdated(entry) { @discard_drafts(slot) }
    fail e
  }
}

fn Worker.decide(self, entry: Entry, attempt: Attempt) -> Decision {
  // A slot that's already decided is left alone.
  claim before Spool.hand_over(_, _, _, _) {
    any Spool.decision(_, name) returned none { name == entry.slot.name() }
  }

  claim Spool.hand_over.calls.size <= 1

  // The schedule as it now stands has allowed it.
  claim before Spool.hand_over(_, intact, _, _) {
    last LiveSchedule.begin_hand_over(asked, way) returned true
      and identical(asked, entry)
      and (way is :repeat) == (intact.draft.source is :repeat)
  }

  // There's no repeat before the cutoff, and no download after it.
  claim before Library.copy_repeat(_, _, _, _, _) { last is_past_cutoff(entry.slot) returned true }
  claim before Spool.hand_over(_, intact, _, _) {
    if intact.draft.source is :repeat { Library.copy_repeat returned _ }
  }

  claim before Spool.hand_over(_, intact, _, _) {
    if intact.draft.source is not :repeat { last is_past_cutoff(entry.slot) returned false }
  }

  // The audio was put together for this slot, and goes to this slot.
  claim before Spool.hand_over(_, intact, _, _) {
    intact.draft == @spool.draft(entry.slot.name(), intact.draft.source)
  }

  // A repeat is one of the slot's own, with its own checksum.
  claim before Spool.hand_over(_, intact, title, _) {
    if intact.draft.source is :repeat {
      any repeat in entry.slot.repeats { repeat.file == title and repeat.sha256 == intact.sha256 }
    }
  }

  // A download has the checksum that its own server gave for the slot's episode.
  claim before Spool.hand_over(_, intact, title, _) {
    if intact.draft.source is not :repeat {
      title == entry.slot.episode and fetch.matches_manifest(intact, entry.slot)
    }
  }

  // What it returns is what the spool has.
  claim if succeeds {
    Spool.hand_over returned result
      or any Spool.decision(_, name) returned found {
        name == entry.slot.name() and found == some(result)
      }
  }

  slot = entry.slot
  name = slot.name()
  if lost_folders.find_decision(@spool, name) is some(earlier) { return earlier }

  while not is_past_cutoff(slot) {
    fetched = @fetch_until_cutoff(entry, attempt.first_need)
    if take fetched is some(intact) and not is_past_cutoff(slot) {
      prove intact.draft.source is not :repeat  // This keeps the proofs short.
      _permit = live_schedule.permit(entry, :download)
      return @spool.hand_over(intact, slot.episode, Clock.now())
    }

    if tasks.is_canceled() { fail NoAnswer {} }
    if DiskRoom.is_asked(name) { @give_up_room(slot) }
    if not LiveSchedule.allows(entry, :download) { fail CalledOff {} }
  }

  @discard_drafts(slot)  // The repeat may need the room.
  (repeat, intact) = @copy_repeat(entry, attempt)
  _permit = live_schedule.permit(entry, :repeat)
  @spool.hand_over(intact, repeat.file, Clock.now())
}

fn is_past_cutoff(slot: Slot) -> Bool {
  claim last Clock.now returned now and result == (now >= slot.cutoff)

  Clock.now() >= slot.cutoff
}

// It also ends if a more urgent slot's repeat needs the room, or an edit takes the download away.
fn Worker.fetch_until_cutoff(self, entry: Entry, first_need: Need) -> Intact? {
  slot = entry.slot
  tasks.cancel_when(
    () => Job { slot, spool: @spool, stall_window: @stall_window }.fetch(first_need),
    () => {
      _ = tasks.race(
        () => disk_room.wait_until_asked(slot.name()),
        () => live_schedule.wait_while_allowed(entry, :download),
        () => clock.sleep_until(slot.cutoff, clock_check_interval),
      )
    },
  )
}

// It also fails if an edit takes the repeats away.
fn Worker.copy_repeat(self, entry: Entry, attempt: Attempt) -> (Repeat, Intact) {
  claim if succeeds {
    entry.slot.repeats.has(result.0)
      and result.1.draft == @spool.draft(entry.slot.name(), :repeat)
      and result.1.draft.source is :repeat
      and result.1.sha256 == result.0.sha256
      and Library.copy_repeat returned _
  }

  tasks.cancel_when(
    () => {
      if attempt.ticket is some(ticket) and not ticket.wait_for_turn() { fail NoAnswer {} }
      draft = @spool.draft(entry.slot.name(), :repeat)
      @library.copy_repeat(entry.slot, @spool, draft, attempt.request)
    },
    () => live_schedule.wait_while_allowed(entry, :repeat),
  ) catch NoAnswer(e) {
    if tasks.is_canceled() { fail e }
    fail CalledOff {}
  }
}

// Later shows have already given theirs up. They're paused meanwhile, or they'd take this one's.
fn Worker.give_up_room(self, slot: Slot) {
  slot.log("a more urgent repeat needs the room, so its download will start again")
  _pause = turns.pause_later_shows(slot.name())
  @discard_drafts(slot)
  disk_room.wait_while_asked(slot.name())
}

fn Worker.discard_drafts(self, slot: Slot) {
  @spool.discard_drafts(slot.name()) catch e {
    if not tasks.is_canceled() { slot.log("can't remove its drafts: {e}") }
  }

  DiskRoom.release(slot.name())
}

pub fn Worker.discard_all_drafts(self) {
  as_cleanup(() => @spool.discard_all_drafts()) catch e {
    Log.line("can't remove the drafts, so the next run will: {e}")
  }
}

// The spool is the record, so the work goes on even if nobody is reading this.
fn announce(slot: Slot, decision: Decision) {
  report = "{decision.line(slot.name())}\n"
  as_cleanup(() => io.write_stdout(report)) catch e { slot.log("can't print its decision: {e}") }
}
