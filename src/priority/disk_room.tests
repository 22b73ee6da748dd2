// Slots that compete for the station's disk.
import server/scenarios { Peers, peer_address, wait }
import ../testing/fake_distributor { Distributor, Fault }
import ../testing/fake_link { Show }
import ../testing/schedules { Listing }
import ../testing/station { decision_room, set_free_bytes, start_worker, wait_until, with_schedule }

with scenarios, Peers = Distributor { has_published: false }

// A show that airs this many minutes past 09:00.
fn show_at(name: Str, minute: Int, repeat_size: Int) -> Show {
  Show { name, size: 1, cutoff: 60 * (minute - 1), repeat_size }
}

fn with_room(free_bytes: Int, shows: [Show], scene: fn()) {
  (primary, mirror) = (peer_address("primary"), peer_address("mirror"))
  listings = shows.map(show => Listing { ..show.listing(), primary, mirror })
  with_schedule(listings, shows.map(show => show.booking()), () => {
    set_free_bytes(free_bytes)
    scene()
  })
}

test "the repeat that airs first gets the room, when there's only enough for one" {
  news = show_at("news", minute: 1, repeat_size: 600_000)
  jazz = show_at("jazz", minute: 50, repeat_size: 100_000)
  with_room(650_000, [news, jazz], () => {
    _ = start_worker("--cutoff 1h")
    wait(1m)
    expect news.has_repeat()
  })
}

// A repeat's size is in units of 100 kB, so that most take several writes.
data Drawn { minute: Minute, units: Units }
type Minute = Int where 2 <= it <= 4
type Units = Int where 1 <= it <= 4
type DrawnShows = List<Drawn> where 2 <= it.size <= 5
type Fitting = Int where 1 <= it <= 5
type LeadMinutes = Int where 1 <= it <= 4

test "as many slots as the disk has room for get their repeats, on time and most urgent first" (
  drawn: DrawnShows,
  fitting: Fitting,
  lead: LeadMinutes,
) {
  set_time_limit(120s)
  shows = List.filled_by(drawn.size, at => {
    show_at("show-{at}", minute: drawn[at].minute, repeat_size: 100_000 * drawn[at].units)
  })

  urgent = copy shows.sorted_by(show => show.cutoff).first_items(fitting)
  with_room(urgent.sum(show => show.repeat_size + decision_room), shows, () => {
    worker = start_worker("--cutoff {lead}m")
    for show in urgent {
      airtime = 1s * show.cutoff + 1m
      wait_until(max(0s, airtime - 1m * lead) + 1s)
      expect show.has_repeat()
    }

    expect worker.stdout() == urgent.map(show => "{show.slot()} repeat {show.name}\n").join("")
  })
}

// Has both servers treat every request for the show's audio in this way.
fn spoil_all(show: Show, fault: Fault) {
  for server in ["primary", "mirror"] { Peers.plan(server, show.name, List.filled(100, fault)) }
}

fn publish(size: Int) {
  Peers.has_published = true
  Peers.correction = ".".repeat(size)
}

test "a later show that's too large for the disk leaves room for an urgent repeat" {
  news = show_at("news", minute: 2, repeat_size: 100)
  jazz = show_at("jazz", minute: 50, repeat_size: 100)
  with_room(1000, [news, jazz], () => {
    publish(2000)
    spoil_all(news, :status(404))
    _ = start_worker()
    wait(2m)
    expect news.has_repeat()
  })
}

type AudioSize = Int where 1 <= it <= 3000
type LaterShows = Int where 1 <= it <= 4

test "audio that can never air takes no room from a repeat" (
  repeat_size: AudioSize,
  episode_size: AudioSize,
  later_count: LaterShows,
) {
  news = show_at("news", minute: 2, repeat_size: repeat_size)
  later =
    List.filled_by(later_count, at => show_at("later-{at}", minute: 50, repeat_size: repeat_size))
  with_room(repeat_size + decision_room, [news] + later, () => {
    // Each later show is either too large, or is found to be corrupt.
    publish(episode_size)
    for show in later { spoil_all(show, :corrupt) }
    spoil_all(news, :status(404))
    _ = start_worker()
    wait_until(61s)
    expect news.has_repeat()
  })
}

type LeadSeconds = Int where 2 <= it <= 60
type Notice = Int where 2 <= it <= 90

test "a slot gets the best audio that there's still time for, whenever room is made" (
  lead: LeadSeconds,
  before_airtime: Notice,
) {
  news = show_at("news", minute: 2, repeat_size: 100)

  // At first the audio fits, but its decision.json doesn't.
  with_room(100, [news], () => {
    publish(100)
    worker = start_worker("--cutoff {lead}s")
    wait_until(2m - 1s * before_airtime)
    set_free_bytes(10_000)
    wait_until(2m)
    expect worker.exit_code() == 0
    if before_airtime >= lead + 2 { expect worker.stdout() == "{news.slot()} primary 3\n" }
    if before_airtime <= lead { expect news.has_repeat() }
  })
}
