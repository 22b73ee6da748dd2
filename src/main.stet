// show-fetcher SCHEDULE --library FOLDER --spool FOLDER
//
// Gives each slot of a radio station's schedule its audio, and exits once they all have some.
// With --watch it keeps running, and with --check it only says where each slot stands.
part access

import cli
import client
import io
import settings
import sockets
import tasks
import ./check
import ./clearing { Keep }
import ./library { Library }
import ./priority/turn_queue { Places }
import ./schedule { Schedule, Slot }
import ./schedule_file
import ./spool { Ready }
import ./spool_guard
import ./watch
import ./worker { Worker }

// Downloads the schedule's shows, and locks in a repeat for any that misses its cutoff.
data Options {
  schedule: cli.File,
  library: cli.File,         // the folder that holds the repeats
  spool: cli.File,           // audio for broadcast is put in this folder's ready/
  cutoff: CutoffLead = 10m,  // how long before airtime a missing show gets a repeat
  max_shows: Places = 3,     // how many shows to download at once
  stall: StallWindow = 10s,  // how long to watch the primary before calling it stalled
  keep: Keep?,               // clear away slots' folders this long after their airtime
  watch: Bool,               // keep running, and follow the schedule as it changes
  check: Bool,               // only say where each slot stands, and change nothing
} where not (watch and check), "--watch and --check can't be given together"

type CutoffLead = Duration where it >= 0s, "can't be negative"
type StallWindow = Duration where it >= 1s, "must be at least 1s"

Options is cli.Cli {
  schedule as "SCHEDULE", library as "--library FOLDER", spool as "--spool FOLDER"
}

const slot_unfilled: u8 = 1
const needs_attention: u8 = 1
const cannot_work: u8 = 2

// How long a stop may take before the signal simply ends the program.
const stop_grace = 10s

fn read_slots(cutoff_lead: Duration) -> List<Slot> {
  written = settings.load(() => settings.read_json<Schedule>(cli.given<Options>().schedule.path()))
  written.slots_by_airtime(cutoff_lead)
}

// Returns whether every slot has audio, and fails only if the work can't begin or the spool goes.
fn run(options: Options) -> Bool {
  // The worker gets the slots just as the schedule gave them, with the cutoff that was asked for.
  claim before Worker.fill_all(_, given) {
    any Schedule.slots_by_airtime(_, lead) returned listed {
      lead == options.cutoff and identical(listed, given)
    }
  }

  claim if succeeds { Worker.fill_all returned result }

  // Folders are cleared only as --keep says, and the clearing knows the whole schedule.
  claim before clearing.clear_once(_, keep, given) {
    options.keep == some(keep)
      and any Schedule.slots_by_airtime(_, _) returned listed { identical(listed, given) }
  }

  slots = read_slots(options.cutoff)
  station = open_station(options)
  (is_complete, _) = spool_guard.while_in_place(
    station.spool,
    () => tasks.all(
      () => fill_and_tidy(station, slots),
      () => if options.keep is some(keep) { clearing.clear_once(station.spool, keep, slots) },
    ),
  )

  is_complete
}

fn fill_and_tidy(station: Worker, slots: [Slot]) -> Bool {
  is_complete = tasks.cancel_when(
    // Failed calls are logged where the slot is known.
    () => with Http = client.new_pool(quiet: true) { station.fill_all(slots) },
    () => {
      station.check_repeats(slots)
      _ = tasks.sleep(forever)  // The end of the work ends the check, and not the other way around.
    },
  )

  station.discard_all_drafts()
  is_complete
}

// Works until it's canceled, and fails only if the work can't begin or the spool goes.
fn run_watch(options: Options) {
  // As in `run`, and each later version has that cutoff too.
  claim before watch.follow(_, given, _, _) {
    any Schedule.slots_by_airtime(_, _) returned listed { identical(listed, given) }
  }

  claim before Schedule.slots_by_airtime(_, lead) { lead == options.cutoff }
  claim before watch.follow(_, _, keep, _) { keep == options.keep }

  var file = schedule_file.open(options.schedule.path())
  slots = read_slots(options.cutoff)
  station = open_station(options)
  with Http = client.new_pool(quiet: true) {
    spool_guard.while_in_place(
      station.spool,
      () => watch.follow(
        station,
        slots,
        options.keep,
        () => file.next_version(() => read_slots(options.cutoff)),
      ),
    )
  }
}

fn open_station(options: Options) -> Worker {
  Worker {
    spool: spool.open(options.spool.path()),
    library: Library { folder: options.library.path() },
    max_shows: options.max_shows,
    stall_window: options.stall,
  }
}

fn run_check(options: Options) -> u8 {
  // It calls no server, and creates and changes nothing.
  claim never uses network
  claim never uses files except [files.read]

  slots = read_slots(options.cutoff) catch e { return io.report(cannot_work, "show-fetcher: {e}") }
  ready = Ready.of(options.spool.path())
  is_well = check.report(slots, ready, Library { folder: options.library.path() })
  if is_well { 0 } else { needs_attention }
}

type Outcome = all_filled | some_unfilled | stopped_watching

fn work(options: Options) -> Outcome {
  if options.watch {
    run_watch(options)
    return :stopped_watching
  }

  if run(options) { :all_filled } else { :some_unfilled }
}

fn main() -> u8 {
  claim before run(given) { not given.check }

  options = cli.read<Options>("show-fetcher") catch e { return cli.report(e) }
  if options.check { return run_check(options) }

  (outcome, stopped_by) = sockets.until_signal(
    [:term, :int, :hup],
    stop_grace,
    () => work(options),
  ) catch e {
    return io.report(cannot_work, "show-fetcher: {e}")
  }

  if stopped_by is some(signal) {
    Signals.exit_with_signal(signal)
    return signal.exit_code()
  }

  match outcome {
    :all_filled => 0
    :some_unfilled => io.report(slot_unfilled, "show-fetcher: not every slot was filled")
    :stopped_watching => panic("only a signal ends --watch without a failure")
  }
}
