// Slots that compete for the station's disk.
import json
import server/scenarios { Peers, peer_address, read_file, wait, write_file }
import ./testing/fake_distributor { Distributor, Fault, checksum_of }
import ./main
import ./testing/station { start_worker, wait_until }

with scenarios, Peers = Distributor { has_published: false }

// A show with one slot, which airs this many minutes past 09:00.
data Show { name: Text, minute: Int, repeat_size: Int }

fn Show.slot(self) -> Text { "2027-03-01T09{@minute.zero_pad(2)}00Z_{@name}" }

fn Show.repeat(self) -> Text { "r".repeat(@repeat_size) }

fn Show.has_repeat(self) -> Bool { read_file("spool/ready/{@slot()}/audio") == @repeat() }

fn Show.source_json(self) -> Text {
  repeat = json.object().put("file", @name).put("sha256", checksum_of(@repeat())).finish()
  json.object()
    .put("primary", peer_address("primary"))
    .put("mirror", peer_address("mirror"))
    .raw_list("repeats", [repeat])
    .finish()
}

fn Show.slot_json(self) -> Text {
  airtime = "2027-03-01T09:{@minute.zero_pad(2)}:00Z"
  json.object().put("show", @name).put("episode", "3").put("airtime", airtime).finish()
}

fn with_room(free_bytes: Int, shows: [Show], scene: fn()) {
  sources = shows.map(show => "{json.quote(show.name)}: {show.source_json()}").join(", ")
  slots = shows.map(show => show.slot_json()).join(", ")
  scenarios.run(main.main, autostart: false, () => {
    for show in shows { write_file("library/{show.name}", show.repeat()) }
    write_file("schedule.json", "\{\"shows\": \{{sources}\}, \"slots\": [{slots}]\}")
    scenarios.main_host().edit_disk(disk => disk.free_bytes = free_bytes)
    scene()
  })
}

test "the repeat that airs first gets the room, when there's only enough for one" {
  news = Show { name: "news", minute: 1, repeat_size: 600_000 }
  jazz = Show { name: "jazz", minute: 50, repeat_size: 100_000 }
  with_room(650_000, [news, jazz], () => {
    _ = start_worker("--cutoff 1h")
    wait(1m)
    expect news.has_repeat()
  })
}

// A repeat's size is in units of 100 kB, so that most take several writes.
data Drawn { minute: Minute, units: Units }
type Minute = Int where 2 <= it <= 4
type Units = Int where 1 <= it <= 4
type DrawnShows = List<Drawn> where 2 <= it.size <= 5
type Fitting = Int where 1 <= it <= 5
type LeadMinutes = Int where 1 <= it <= 4

// This is enough for a decision.json.
const decision_room = 200

test "as many slots as the disk has room for get their repeats, on time and most urgent first" (
  drawn: DrawnShows,
  fitting: Fitting,
  lead: LeadMinutes,
) {
  set_time_limit(120s)
  shows = List.filled_by(drawn.size, at => {
    Show { name: "show-{at}", minute: drawn[at].minute, repeat_size: 100_000 * drawn[at].units }
  })

  urgent = copy shows.sorted_by(show => show.minute).first_items(fitting)
  with_room(urgent.sum(show => show.repeat_size + decision_room), shows, () => {
    worker = start_worker("--cutoff {lead}m")
    for show in urgent {
      wait_until(1m * max(0, show.minute - lead) + 1s)
      expect show.has_repeat()
    }

    expect worker.stdout() == urgent.map(show => "{show.slot()} repeat {show.name}\n").join("")
  })
}

// Has both servers treat every request for the show's audio in this way.
fn spoil_all(show: Show, fault: Fault) {
  for server in ["primary", "mirror"] { Peers.plan(server, show.name, List.filled(100, fault)) }
}

fn publish(size: Int) {
  Peers.has_published = true
  Peers.correction = ".".repeat(size)
}

test "a later show that's too large for the disk leaves room for an urgent repeat" {
  news = Show { name: "news", minute: 2, repeat_size: 100 }
  jazz = Show { name: "jazz", minute: 50, repeat_size: 100 }
  with_room(1000, [news, jazz], () => {
    publish(2000)
    spoil_all(news, :status(404))
    _ = start_worker()
    wait(2m)
    expect news.has_repeat()
  })
}

type AudioSize = Int where 1 <= it <= 3000
type LaterShows = Int where 1 <= it <= 4

test "audio that can never air takes no room from a repeat" (
  repeat_size: AudioSize,
  episode_size: AudioSize,
  later_count: LaterShows,
) {
  news = Show { name: "news", minute: 2, repeat_size }
  later = List.filled_by(later_count, at => Show { name: "later-{at}", minute: 50, repeat_size })
  with_room(repeat_size + decision_room, [news] + later, () => {
    // Each later show is either too large, or is found to be corrupt.
    publish(episode_size)
    for show in later { spoil_all(show, :corrupt) }
    spoil_all(news, :status(404))
    _ = start_worker()
    wait_until(61s)
    expect news.has_repeat()
  })
}

type LeadSeconds = Int where 2 <= it <= 60
type Notice = Int where 2 <= it <= 90

test "a slot gets the best audio that there's still time for, whenever room is made" (
  lead: LeadSeconds,
  before_airtime: Notice,
) {
  news = Show { name: "news", minute: 2, repeat_size: 100 }

  // At first the audio fits, but its decision.json doesn't.
  with_room(100, [news], () => {
    publish(100)
    worker = start_worker("--cutoff {lead}s")
    wait_until(2m - 1s * before_airtime)
    scenarios.main_host().edit_disk(disk => disk.free_bytes = 10_000)
    wait_until(2m)
    expect worker.exit_code() == 0
    if before_airtime >= lead + 2 { expect worker.stdout() == "{news.slot()} primary 3\n" }
    if before_airtime <= lead { expect news.has_repeat() }
  })
}
