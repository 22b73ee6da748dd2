// The simulated station of the scenario tests, which run the real main. A scene begins just after
// 09:00 UTC on 2027-03-01.
//
// Every test's station comes from `with_files`. For shows that have servers, use `with_station`
// here, whose servers are in fake_distributor.tests, or `with_link` in fake_link.tests.
import server/scenarios { HostProcess, checkpoint, peer_address, read_file, start_command, wait }
import ./fake_distributor { audio_of }
import ./schedules { Booking, Listing, Recording, booking, schedule_json }
import ../main

pub const plain_command = "schedule.json --library library --spool spool"
pub const command = "{plain_command} --cutoff 1m"

pub fn no_servers() {}

// Runs a scene at a station that has this library and this schedule.
pub fn with_files(
  library: [Recording],
  schedule: Str,
  beside: concurrent fn() = no_servers,
  scene: fn(),
) {
  var texts: List<(Text, Text)> = library.map(one => ("library/{one.file}", copy one.audio))
  texts.push(("schedule.json", schedule))
  files = texts.map(file => (file.0[..], file.1.bytes))
  scenarios.run(main.main, autostart: false, files: files, beside: beside, scene)
}

// Its library has every repeat that's listed.
pub fn with_schedule(listings: [Listing], bookings: [Booking], scene: fn()) {
  library = listings.flat_map(listing => copy listing.repeats)
  with_files(library, schedule_json(listings, bookings), scene)
}

pub fn start_worker(options: Str = "") -> HostProcess { start_command("{command} {options}") }

// Lets time pass until this long after 09:00.
pub fn wait_until(since_nine: Duration) {
  wait(since_nine - Duration.from_ms(checkpoint().at % 3_600_000))
}

pub fn has_drafts() -> Bool {
  scenarios.main_host().edit_disk(disk => disk.files.any((path, _) => path.contains(".drafts")))
}

pub fn set_free_bytes(count: Int) {
  scenarios.main_host().edit_disk(disk => disk.free_bytes = count)
}

// This is enough for a decision.json.
pub const decision_room = 200

// The slots that the log says have no intact repeat, in order.
pub fn warned_of(worker: HostProcess) -> List<Text> {
  log = worker.stderr()
  log.lines()
    .filter_map(line => line.strip_suffix(": none of its repeats is intact").map(name => "{name}"))
}

// For drawing --max-shows.
pub type FewPlaces = Int where 1 <= it <= 3

// ## Shows with one slot each

// `minute` is the airtime, in minutes past 09:00.
pub data Airing { show: Text, minute: Int }

pub fn airing(show: Str, minute: Int) -> Airing { Airing { show, minute } }

// Each show's slot is for episode 3, and the library has episodes 2 and 1.
pub fn Airing.episode(self, number: Int) -> Text { audio_of(@show, "{number}") }

pub fn Airing.slot(self) -> Text { "2027-03-01T09{@minute.zero_pad(2)}00Z_{@show}" }

// What playout would air.
pub fn Airing.on_air(self) -> Text? { read_file("spool/ready/{@slot()}/audio") }

pub fn Airing.decision(self) -> Text? { read_file("spool/ready/{@slot()}/decision.json") }

fn Airing.listing(self) -> Listing {
  Listing {
    show: @show,
    repeats: [2, 1].map(n => Recording { file: "{@show}-{n}.mp3", audio: @episode(n) }),
    primary: peer_address("primary"),
    mirror: peer_address("mirror"),
  }
}

fn Airing.booking(self) -> Booking {
  booking(@show, "3", "2027-03-01T10:{@minute.zero_pad(2)}:00+01:00")
}

pub fn with_station(airings: [Airing], scene: fn()) {
  with_schedule(airings.map(one => one.listing()), airings.map(one => one.booking()), scene)
}
