// What the primary's and the mirror's transfers share while they work on one slot.
import tasks
import ./bad_copies { BadCopies }
import ./distributor { Manifest }
import ./favor { Favors }
import ./line { Demand, Need }
import ./pacing { Pace }
import ./schedule { Slot }
import ./spool { Source }
import ./standing { Reading, Standing }
import ./turns { Turns }

// How many times in a row a show may take its place to ask for audio, and get none. That's once for
// each server.
const max_trusted_tries = 2

pub type ContestState {
  name: Text,  // the slot's
  favors: Favors,
  bad_copies: BadCopies = BadCopies.new(),
  needs: Map<Source, Need> = Map(),  // for each server that's being tried
  trusted_tries: Size = max_trusted_tries,
  mirror_called: tasks.Notify,
  is_mirror_called: Bool = false,
  paces: Map<Source, Pace> = Map(),                 // in this window
  timed_until: Map<Source, MonotonicTime> = Map(),  // for each transfer that's running
  standing: Standing = :on_course,
  will_finish: Bool = false,      // at the last window's pace
  steady_since: Reading? = none,  // what began a repeated pause, until a window is unlike it
}

pub shared port Contest = ContestState {
  begin,
  end,
  enter,
  leave,
  step_aside,
  set_need,
  wait_to_retry,
  mirror_call,
  ask_for_audio,
  add_piece,
  add_bad_copy,
  start_timing,
  stop_timing,
  time_watched,
  end_window,
}

pub fn ContestState.new(slot: Slot) -> ContestState {
  ContestState { name: slot.name(), favors: Favors.new(slot), mirror_called: tasks.Notify.new() }
}

fn ContestState.begin(edit self, first_need: Need) {
  @needs[:primary] = first_need

  // No stall would be noticed.
  if not @bad_copies.credit(:primary).is_pace_judged { @call_mirror() }
}

// A download that's thrown away for a repeat begins again, with only what it has learned of its
// servers.
fn ContestState.end(edit self) {
  @favors.withdraw()
  turns.set_demand(@name, Demand {})
  self = ContestState {
    name: @name,
    favors: @favors,
    bad_copies: @bad_copies,
    mirror_called: @mirror_called,
  }
}

// A slot takes one turn for both of its transfers, and none while both are waiting to retry. A
// retry begins without a place, so that one which fails again has interrupted nobody.
fn ContestState.enter(edit self, source: Source) {
  if not @needs.has(source) { @needs[source] = :manifest }
  @update_line()
}

fn ContestState.leave(edit self, source: Source, is_refused: Bool) {
  @favors.end_try(source, is_refused, @bad_copies.credit(source))
  @needs.swap_remove(source)
  @update_line()
}

// A try that's waiting for an earlier show's gives up its turn. Returns the need to come back with.
fn ContestState.step_aside(edit self, slot: Slot, source: Source) -> Need {
  need = @needs.swap_remove(source) else panic("the try has entered")
  if not @is_needed(:place) { @set_standing(slot, @standing.after_break()) }
  @update_line()
  need
}

fn ContestState.wait_to_retry(edit self, slot: Slot, source: Source, is_refused: Bool) {
  @call_mirror()
  @leave(source, is_refused)
  if not @is_needed(:place) { @set_standing(slot, @standing.after_break()) }

  // A try that brought no audio, or a whole copy that was no good, says nothing about the next.
  @paces.retain((server, pace) => server != source or (pace.received > 0 and pace.missing > 0))
}

// A show that has used up its trusted tries has to send some audio before it gets its place back.
fn ContestState.ask_for_audio(edit self, source: Source, manifest: Manifest) {
  @bad_copies.note_manifest(source, manifest)
  if @trusted_tries > 0 and @bad_copies.credit(source).earns_place {
    @trusted_tries -= 1
    @set_need(source, :place)
  } else if @needs.get(source) == :manifest {
    @set_need(source, :spare)
  }
}

fn ContestState.set_need(edit self, source: Source, need: Need) {
  if @needs.get(source) == need { return }
  @needs[source] = need
  @update_line()
}

fn ContestState.is_needed(self, need: Need) -> Bool {
  @needs.any((source, asked) => @allowed_need(source, asked) == need)
}

fn ContestState.allowed_need(self, source: Source, asked: Need) -> Need {
  if asked is :place and not @bad_copies.credit(source).earns_place { :spare } else { asked }
}

fn ContestState.add_bad_copy(edit self, source: Source, manifest: Manifest) {
  if @bad_copies.add(source, manifest) {
    schedule.log(@name, "the {source.name} keeps sending bad copies, so its tries take no place")
    @will_finish = false
  }
}

// A show that has been given up lends its place, unless it has recovered enough to arrive.
fn ContestState.is_hopeless(self) -> Bool { @standing is :given_up and not @will_finish }

fn ContestState.need(self) -> Need {
  // Tries at a discredited server never get a show a place, and so never pause another.
  claim if result is :place {
    any source, asked in @needs { asked is :place and @bad_copies.credit(source) is :good }
  }

  // Nor does that server cost it the place that the other one has earned.
  claim every source, asked in @needs {
    if asked is :place and @bad_copies.credit(source) is :good and not @is_hopeless() {
      result is :place
    }
  }

  if @is_needed(:place) {
    return if @is_hopeless() { :spare } else { :place }
  }

  if @is_needed(:spare) { :spare } else { :manifest }
}

fn ContestState.update_line(self) {
  demand = Demand {
    transfers: u8(@needs.size),
    need: @need(),
    is_behind: @standing.pauses_later,
    will_finish: @will_finish,
  }

  turns.set_demand(@name, demand)
}

// The mirror enters here, so that the slot keeps its place if the primary is about to leave.
fn ContestState.call_mirror(edit self) {
  if @is_mirror_called { return }
  @is_mirror_called = true
  @set_need(:mirror, if @is_needed(:place) { :place } else { :manifest })
  @mirror_called.wake_all()
}

// Returns what to wait on for the mirror to be called, or none if it has been.
fn ContestState.mirror_call(self) -> tasks.Notify? {
  if @is_mirror_called { none } else { @mirror_called }
}

fn ContestState.add_piece(edit self, slot: Slot, source: Source, size: Size, missing: Size) {
  if not @bad_copies.credit(source).is_pace_judged { return }
  edit pace = @paces.get_or_insert(source, Pace {})
  pace = Pace { ..pace, received: pace.received + size, missing }
  @trusted_tries = max_trusted_tries
  @set_need(source, :place)
  @set_standing(slot, @standing.after_audio())
}

fn ContestState.start_timing(edit self, source: Source) { @timed_until[source] = Clock.monotonic() }

fn ContestState.stop_timing(edit self, source: Source) {
  @count_time()
  @timed_until.swap_remove(source)
}

// How long this server's transfers have run in this window.
fn ContestState.time_watched(edit self, source: Source) -> Duration {
  @count_time()
  @paces.get(source)?.elapsed else 0s
}

fn ContestState.count_time(edit self) {
  now = Clock.monotonic()
  for source, edit counted in @timed_until {
    if @bad_copies.credit(source).is_pace_judged {
      @paces.get_or_insert(source, Pace {}).elapsed += now - counted
    }

    counted = now
  }
}

// Ends the window for both servers, so that they're judged over the same stretch of time.
fn ContestState.end_window(edit self, slot: Slot) {
  paces = replace(edit @paces, Map())
  reading = Reading {
    paces: paces.values(),
    time_left: slot.cutoff - Clock.now(),
    rivals: Turns.rivals(@name),
  }

  @will_finish = reading.makes_cutoff()
  if reading.is_silent() { @lend_place() }
  if not @is_mirror_called and reading.is_stalled() {
    slot.log("the primary has stalled, so the mirror is starting too")
    @call_mirror()
  }

  if @steady_since is some(before) and not reading.is_like(before) { @steady_since = none }
  next = @standing.after_window(reading, is_steady: @steady_since is not none)

  // A dip in the line can make one pause look useless, so it takes a second to blame the servers.
  if @standing is :given_up and next is :reprieved { @steady_since = reading }

  // If the window's audio came from a try that has since failed, any pause waits for more.
  @set_standing(slot, if @is_needed(:place) { next } else { next.after_break() })
  @update_line()

  // Later shows don't wait until its cutoff for a try that's getting audio, but can't save it.
  for source, pace in paces {
    if @is_hopeless() and pace.received > 0 and @needs.get(source) == :place {
      @favors.waive(source)
    }
  }
}

// The transfers go on, and the place is taken back when audio arrives.
fn ContestState.lend_place(edit self) {
  @trusted_tries = 0
  for _, edit need in @needs {
    if need is :place { need = :spare }
  }
}

fn ContestState.set_standing(edit self, slot: Slot, next: Standing) {
  was_pausing = replace(edit @standing, next).pauses_later
  if next.pauses_later == was_pausing { return }

  if was_pausing {
    slot.log("later shows can go on again")
  } else {
    slot.log("it's behind, so any later shows will pause")
  }

  @update_line()
}

// Returns false if it's canceled first.
pub fn wait_for_mirror_call() -> Bool {
  call = Contest.mirror_call() else return true
  call.wait_until(() => Contest.mirror_call() is none)
}

// Runs beside a transfer until it's canceled, and has the slot judged whenever the transfer has run
// for a window. The pace is kept from one turn to the next, so that waiting in line neither causes
// a stall nor hides one.
pub fn watch_pace(slot: Slot, source: Source, stall_window: Duration) {
  Contest.start_timing(source)
  loop {
    window = pacing.window(stall_window, slot.cutoff - Clock.now())
    if tasks.sleep(window - Contest.time_watched(source)) is not :woke { break }

    // The other server's transfer may have ended the window meanwhile.
    if Contest.time_watched(source) >= window { Contest.end_window(slot) }
  }

  Contest.stop_timing(source)
}
