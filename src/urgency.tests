// Several shows at once, earliest airtime first.
import server/scenarios {
  Behavior, Peers, move_clock, run_command, set_peer, set_peer_behavior, wait,
}
import ./testing/fake_distributor { Distributor }
import ./testing/station { Airing, airing, command, start_worker, with_station }

with scenarios, Peers = Distributor {}

const news = airing("news", 3)
const jazz = airing("jazz", 5)
const folk = airing("folk", 7)
const soul = airing("soul", 9)

// The mirror is down in these tests, so that each show has one transfer at a time.
fn with_primary(airings: [Airing], scene: fn()) {
  with_station(airings, () => {
    set_peer("mirror", :down, optional: true)
    scene()
  })
}

// The second at which each of this show's downloads began.
fn starts_of(show: Str) -> List<Int> {
  Peers.downloads.filter(download => download.show == show).map(download => download.second)
}

test "shows start in airtime order, as places come free" {
  airings = [soul, jazz, news, folk]
  with_primary(airings, () => {
    for one in airings { Peers.plan("primary", one.show, [:delayed(1s * one.minute)]) }
    expect run_command("{command} --max-shows 2").exit_code == 0
    expect ["news", "jazz", "folk", "soul"].map(starts_of) == [[0], [0], [3], [5]]
    expect airings.all(one => one.on_air() == one.episode(3))
  })
}

test "a later show uses an urgent one's place while it waits to retry, and then gives it back" {
  with_primary([jazz, news], () => {
    Peers.plan("primary", "news", [:status(503), :delayed(4s)])
    Peers.plan("primary", "jazz", [:delayed(9s)])
    run = run_command("{command} --max-shows 1")
    expect starts_of("news") == [0, 1] and starts_of("jazz") == [0, 5]
    expect run.stdout.lines() == ["{news.slot()} primary 3", "{jazz.slot()} primary 3"]
    expect not run.stderr.contains("jazz")  // Giving way isn't a failure.
  })
}

test "only the latest show gives way" {
  with_primary([news, jazz, folk], () => {
    Peers.plan("primary", "news", [:status(500), :delayed(4s)])
    for show in ["jazz", "folk"] { Peers.plan("primary", show, [:delayed(9s)]) }
    expect run_command("{command} --max-shows 2").exit_code == 0
    expect ["news", "jazz", "folk"].map(starts_of) == [[0, 1], [0], [0, 5]]
  })
}

test "a show that gives way keeps what it has downloaded" {
  with_primary([news, jazz], () => {
    set_peer_behavior("primary", Behavior {
      path: "/shows/jazz/episodes/3/audio",
      send_duration: 3s,
    })

    Peers.plan("primary", "news", [:status(503)])
    expect run_command("{command} --max-shows 1").exit_code == 0
    expect jazz.on_air() == jazz.episode(3)
    expect Peers.downloads.filter(download => download.show == "jazz") is [_, resumed]
      and resumed.from > 0
  })
}

// In these two, the clock jumps past the cutoff before the news can lend its place. The worker
// notices at 5 seconds.
test "a show that reaches its cutoff frees its place" {
  with_primary([news, jazz], () => {
    Peers.plan("primary", "news", [:delayed(1m)])
    worker = start_worker("--max-shows 1")
    wait(1s)
    move_clock(115s)
    expect worker.wait_for_exit(5s) == 0
    expect news.on_air() == news.episode(2) and starts_of("jazz") == [120]
  })
}

test "a show that never had a turn still gets its repeat on time" {
  rival = airing("rival", 3)
  with_primary([news, rival], () => {
    Peers.plan("primary", "news", [:delayed(1m)])
    worker = start_worker("--max-shows 1")
    wait(1s)
    move_clock(115s)
    expect worker.wait_for_exit(5s) == 0
    expect rival.on_air() == rival.episode(2) and starts_of("rival") == []
  })
}
