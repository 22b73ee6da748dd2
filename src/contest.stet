// What the primary's and the mirror's transfers share while they work on one slot.
//
// The rule for when the mirror starts is here. For the others, this only passes on what happens:
//
//     tries.stet       which kind of turn the slot asks for
//     meter.stet       how its pace is measured
//     standing.stet    when it's behind, or hopeless
//     favor.stet       when later shows give way at a server that has refused it
//     bad_copies.stet  what a server loses by sending it bad copies
import tasks
import ./bad_copies { BadCopies }
import ./distributor { Manifest }
import ./favor { Favors }
import ./meter { Meter }
import ./pacing { Pace }
import ./priority/ranking { Ranking }
import ./priority/turn_queue { Demand, Need }
import ./priority/turns
import ./schedule { Slot }
import ./spool { Source }
import ./standing { Progress, Reading }
import ./tries { Tries }

pub type ContestState {
  name: Text,
  cutoff: Moment,
  favors: Favors,
  bad_copies: BadCopies = BadCopies.new(),
  race: Race,
}

// One download. If it's thrown away for a repeat, the next has a new race between the same servers.
type Race {
  tries: Tries = Tries.new(),
  meter: Meter = Meter.new(),
  progress: Progress = Progress.new(),
  is_mirror_called: Bool = false,
  mirror_called: tasks.Notify,
}

fn Race.new() -> Race { Race { mirror_called: tasks.Notify.new() } }

pub shared port Contest = ContestState {
  begin,
  end,
  enter,
  leave,
  step_aside,
  set_need,
  wait_to_retry,
  ask_for_audio,
  add_piece,
  add_bad_copy,
  mirror_call,
  start_timing,
  stop_timing,
  time_watched,
  end_window,
}

pub fn ContestState.new(slot: Slot) -> ContestState {
  ContestState {
    name: slot.name(),
    cutoff: slot.cutoff,
    favors: Favors.new(slot),
    race: Race.new(),
  }
}

fn ContestState.begin(edit self, first_need: Need) {
  _ = @race.tries.set_need(:primary, first_need)
  @call_mirror_if_unwatched()
}

fn ContestState.end(edit self) {
  @favors.withdraw()
  turns.set_demand(:calls, @name, Demand {})
  @race = Race.new()
}

// ## One server's try

fn ContestState.enter(edit self, source: Source) {
  @race.tries.enter(source)
  @ask_for_turn()
}

fn ContestState.leave(edit self, source: Source, is_refused: Bool) {
  @favors.end_try(source, is_refused, @bad_copies.credit(source))
  _ = @race.tries.leave(source)
  @ask_for_turn()
}

// A try that's waiting for an earlier show's gives up its turn. Returns the need to come back with.
fn ContestState.step_aside(edit self, source: Source) -> Need {
  need = @race.tries.leave(source) else panic("the try has entered")
  @note_any_break()
  @ask_for_turn()
  need
}

fn ContestState.set_need(edit self, source: Source, need: Need) {
  if @race.tries.set_need(source, need) { @ask_for_turn() }
}

fn ContestState.wait_to_retry(edit self, source: Source, is_refused: Bool) {
  @call_mirror()
  @leave(source, is_refused)
  @note_any_break()
  @race.meter.note_failure(source)
}

fn ContestState.ask_for_audio(edit self, source: Source, manifest: Manifest) {
  @bad_copies.note_manifest(source, manifest)
  if @race.tries.ask_for_audio(source, @bad_copies.credit(source)) { @ask_for_turn() }
}

fn ContestState.add_piece(edit self, source: Source, size: Size, missing: Size) {
  if not @bad_copies.credit(source).is_pace_judged { return }
  @race.meter.add_piece(source, size, missing)
  if @race.tries.note_audio(source) { @ask_for_turn() }
  if @race.progress.note_audio() { @announce_pause() }
}

fn ContestState.add_bad_copy(edit self, source: Source, manifest: Manifest) {
  if @bad_copies.add(source, manifest) {
    schedule.log(@name, "the {source.name} keeps sending bad copies, so its tries take no place")
    @race.progress.forget_pace()
  }
}

// ## The slot's turn

fn ContestState.ask_for_turn(self) {
  turns.set_demand(:calls, @name, @race.tries.demand(@bad_copies, @race.progress))
}

fn ContestState.earns_place(self) -> Bool { @race.tries.earn_place(@bad_copies) }

fn ContestState.note_any_break(edit self) {
  if not @earns_place() and @race.progress.note_break() { @announce_pause() }
}

// For when the pause of later shows has just begun or ended.
fn ContestState.announce_pause(self) {
  if @race.progress.pauses_later() {
    schedule.log(@name, "it's behind, so any later shows will pause")
  } else {
    schedule.log(@name, "later shows can go on again")
  }

  @ask_for_turn()
}

// ## The mirror's call
//
// The mirror starts when the primary fails or stalls, or if no stall would be noticed.

fn ContestState.call_mirror_if_stalled(edit self, reading: Reading) {
  if @race.is_mirror_called or not reading.is_stalled() { return }
  schedule.log(@name, "the primary has stalled, so the mirror is starting too")
  @call_mirror()
}

fn ContestState.call_mirror_if_unwatched(edit self) {
  if not @bad_copies.credit(:primary).is_pace_judged { @call_mirror() }
}

// The mirror enters here, so that the slot keeps its place if the primary is about to leave.
fn ContestState.call_mirror(edit self) {
  if replace(edit @race.is_mirror_called, true) { return }
  @set_need(:mirror, if @earns_place() { :place } else { :manifest })
  @race.mirror_called.wake_all()
}

// Returns what to wait on for the mirror to be called, or none if it has been.
fn ContestState.mirror_call(self) -> tasks.Notify? {
  if @race.is_mirror_called { none } else { @race.mirror_called }
}

// Returns false if it's canceled first.
pub fn wait_for_mirror_call() -> Bool {
  call = Contest.mirror_call() else return true
  call.wait_until(() => Contest.mirror_call() is none)
}

// ## Windows

// Runs beside a transfer until it's canceled, and has the slot judged whenever the transfer has run
// for a window.
pub fn watch_pace(slot: Slot, source: Source, stall_window: Duration) {
  Contest.start_timing(source)
  loop {
    window = pacing.window(stall_window, slot.cutoff - Clock.now())
    if tasks.sleep(window - Contest.time_watched(source)) is not :woke { break }

    // The other server's transfer may have ended the window meanwhile.
    if Contest.time_watched(source) >= window { Contest.end_window() }
  }

  Contest.stop_timing(source)
}

fn ContestState.start_timing(edit self, source: Source) { @race.meter.start(source) }

fn ContestState.stop_timing(edit self, source: Source) { @race.meter.stop(source, @bad_copies) }

fn ContestState.time_watched(edit self, source: Source) -> Duration {
  @race.meter.time_watched(source, @bad_copies)
}

fn ContestState.end_window(edit self) {
  paces = @race.meter.end_window()
  reading = Reading {
    paces: paces.values(),
    time_left: @cutoff - Clock.now(),
    rivals: Ranking.rivals(@name),
  }

  if reading.is_silent() { @race.tries.lend_place() }
  @call_mirror_if_stalled(reading)
  if @race.progress.judge(reading, @earns_place()) { @announce_pause() } else { @ask_for_turn() }
  if @race.progress.is_hopeless() { @waive_favors(paces) }
}

// Later shows don't wait until its cutoff for a try that's getting audio, but can't save it.
fn ContestState.waive_favors(edit self, paces: Map<Source, Pace>) {
  for source, pace in paces {
    if pace.received > 0 and @race.tries.need_of(source) == :place { @favors.waive(source) }
  }
}
