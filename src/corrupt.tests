// Shows whose servers keep sending the wrong bytes, and the healthy ones that air after them.
import server/scenarios { HostProcess }
import ./testing/fake_link {
  Link, LinkState, Service, Show, save_schedule, set_servers, unpublished, wide, with_link,
}
import ./testing/station { FewPlaces, set_free_bytes, start_worker, wait_until }
import ./testing/watched_station { edit_at, show_of, tomorrow, with_repeat, with_watch }

with scenarios, Link = LinkState {}

// Each bad copy takes this many seconds.
fn corrupt_shows(seconds: [Int], cutoff: Int) -> List<Show> {
  List.filled_by(seconds.size, at => {
    show = show_of("corrupt-{at}", seconds[at], cutoff)
    set_servers(show, :corrupts(100))
    show
  })
}

test "three corrupt shows that are slow to send don't keep the places from a fourth" {
  corrupt = corrupt_shows([40, 40, 40], 200)
  jazz = show_of("jazz", 20, 200)
  with_link(wide, corrupt + [jazz], () => {
    set_servers(jazz, :sends(100))
    worker = start_worker()
    wait_until(199s)
    expect jazz.has_episode() and corrupt.all(show => show.decision() is none)
    expect worker.wait_for_exit(2s) == 0 and corrupt.all(show => show.has_repeat())
  })
}

test "three that are quick don't keep restarting a fourth, and still arrive if they're put right" {
  is_put_right = each(false, true)
  corrupt = corrupt_shows([1, 1, 1], 400)
  jazz = Show { ..show_of("jazz", 70, 400), ignores_range: true }
  with_link(wide, corrupt + [jazz], () => {
    set_servers(jazz, :sends(100))
    worker = start_worker()
    wait_until(100s)
    expect jazz.has_episode()

    if is_put_right {
      for show in corrupt { set_servers(show, :sends(100)) }
    }

    expect worker.wait_for_exit(301s) == 0
    expect corrupt.all(show => if is_put_right { show.has_episode() } else { show.has_repeat() })
  })
}

// The news's primary has sent two bad copies by 22 s, and its mirror has only 404s. The folk show
// is paused unless it has the one place.
const news = show_of("news", 10, 600)
const folk = show_of("folk", 300, tomorrow)

fn with_corrupt_news(scene: fn(HostProcess)) {
  with_watch([news, folk], options: "--max-shows 1", worker => {
    set_servers(news, :not_found)
    Link.set_service("primary", news, :corrupts(100))
    wait_until(25s)
    scene(worker)
  })
}

fn interruptions(show: Show) -> Int { Link.transfers_of(show).count(one => one.ended is not none) }

test "one bad copy costs a show nothing, and after two its tries interrupt and pause nobody" {
  service: Service = each(:corrupts(100), :corrupts(1), :sends(1), :refuses(503))
  with_corrupt_news(worker => {
    expect Link.transfers_of(folk).map(one => (one.began, one.ended)) == [(10, 11), (21, none)]
    Link.set_service("primary", news, service)
    wait_until(200s)
    expect interruptions(folk) == 1 and not worker.stderr().contains("behind")
    expect worker.stderr().count("the primary keeps sending bad copies") == 1
  })
}

test "the other server is judged by itself" {
  with_corrupt_news(worker => {
    // The bad copies come fast enough, but the good one needs most of the time that's left.
    wait_until(500s)
    Link.set_service("mirror", news, :sends(15))
    wait_until(599s)
    expect news.has_episode() and worker.stderr().contains("{news.slot()}: it's behind")
  })
}

test "a server is trusted again when its manifest changes, or an edit starts afresh" {
  with_corrupt_news(_ => {
    match each("manifest", "episode", "repeats") {
      "manifest" => Link.set_shows([Show { ..news, size: news.size + 1 }, folk])
      "episode" => save_schedule([Show { ..news, episode: "8" }, folk])
      else => {
        save_schedule([with_repeat(news, "other"), folk])
        wait_until(200s)
        expect interruptions(folk) == 1
        return
      }
    }

    // It takes its place for two more bad copies.
    wait_until(200s)
    expect interruptions(folk) == 3
  })
}

test "a download that's thrown away for a repeat doesn't make a server trusted again" {
  urgent = Show { ..show_of("urgent", 1, 30), episode: unpublished, repeat_size: 1500 }
  with_watch([news, folk], [urgent], "--max-shows 1", worker => {
    set_servers(news, :not_found)
    Link.set_service("primary", news, :corrupts(100))
    edit_at(25s, [urgent, news, folk])
    wait_until(29s)
    for show in [news, folk] { Link.set_service("primary", show, :sends(0)) }
    wait_until(29_900ms)
    set_free_bytes(300)
    wait_until(31s)
    set_free_bytes(1_000_000)
    expect urgent.has_repeat() and worker.stderr().contains("{news.slot()}: a more urgent repeat")

    Link.set_service("primary", news, :corrupts(100))
    Link.set_service("primary", folk, :sends(100))
    earlier = interruptions(folk)
    wait_until(200s)
    expect Link.transfers_of(folk).last()?.began == 30 and interruptions(folk) == earlier
  })
}

type Seconds = Int where 1 <= it <= 12

// What a corrupt show's other server does.
table Other      | service: Service {
  corrupts_too   | :corrupts(100)
  is_unpublished | :not_found
  has_no_audio   | :only_manifest
  hangs          | :silent
  sends_nothing  | :sends(0)
  refuses        | :refuses(503)
}

data Drawn { seconds: Seconds, other: Other }
type DrawnShows = List<Drawn> where 1 <= it.size <= 4

test "a show that could easily arrive isn't lost to corrupt ones, whatever their mirrors do" (
  places: FewPlaces,
  drawn: DrawnShows,
  can_resume: Bool,
) {
  set_time_limit(120s)

  // README.md says to allow three times a copy's length for each, and a window for each silence.
  allowance = drawn.sum(one => 3 * one.seconds + 22)
  jazz = Show { ..show_of("jazz", 70, allowance + 160), ignores_range: not can_resume }
  corrupt = corrupt_shows(drawn.map(one => Int(one.seconds)), jazz.cutoff)
  with_link(wide, corrupt + [jazz], () => {
    for at, show in corrupt { Link.set_service("mirror", show, drawn[at].other.service) }
    set_servers(jazz, :sends(100))
    _ = start_worker("--max-shows {places}")
    wait_until(1s * allowance + 75s)
    expect jazz.has_episode() and Link.shows_calling() <= 7 * places
  })
}
