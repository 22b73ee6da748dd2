// show-fetcher SCHEDULE
//
// Lists a radio station's syndicated shows in the order that they have to be fetched.
import cli
import io
import settings
import ./schedule { Schedule, Slot }

// Lists the schedule's slots, earliest airtime first.
data Options {
  schedule: cli.File,
  cutoff: CutoffLead = 10m,  // how long before airtime a missing show gets a repeat
}

type CutoffLead = Duration where it >= 0s, "can't be negative"

Options is cli.Cli { schedule as "SCHEDULE" }

const cannot_start: u8 = 2

fn read_slots(cutoff_lead: Duration) -> List<Slot> {
  written = settings.load(() => settings.read_json<Schedule>(cli.given<Options>().schedule.path()))
  written.slots_by_airtime(cutoff_lead)
}

fn main() -> u8 {
  options = cli.read<Options>("show-fetcher") catch e { return cli.report(e) }
  slots = read_slots(options.cutoff) catch e { return io.report(cannot_start, "show-fetcher: {e}") }

  for slot in slots { Console.print("{slot.name()} is due by {slot.cutoff}") }
  0
}
