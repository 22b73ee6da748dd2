// Shows whose servers keep sending the wrong bytes, and the healthy ones that air after them.
import server/scenarios
import ./fake_link { Link, LinkState, Service, Show, set_servers, wide, with_link }
import ./station { start_worker, wait_until }
import ./watched_station { show_of }

with scenarios, Link = LinkState {}

// Each bad copy takes this many seconds.
fn corrupt_shows(seconds: [Int], cutoff: Int) -> List<Show> {
  List.filled_by(seconds.size, at => {
    show = show_of("corrupt-{at}", seconds[at], cutoff)
    set_servers(show, :corrupts(100))
    show
  })
}

test "three corrupt shows that are slow to send don't keep the places from a fourth" {
  corrupt = corrupt_shows([40, 40, 40], 200)
  jazz = show_of("jazz", 20, 200)
  with_link(wide, corrupt + [jazz], () => {
    set_servers(jazz, :sends(100))
    worker = start_worker()
    wait_until(199s)
    expect jazz.has_episode() and corrupt.all(show => show.decision() is none)
    expect worker.wait_for_exit(2s) == 0 and corrupt.all(show => show.has_repeat())
  })
}

test "three that are quick don't keep restarting a fourth, and still arrive if they're put right" {
  is_put_right = each(false, true)
  corrupt = corrupt_shows([1, 1, 1], 400)
  jazz = Show { ..show_of("jazz", 70, 400), ignores_range: true }
  with_link(wide, corrupt + [jazz], () => {
    set_servers(jazz, :sends(100))
    worker = start_worker()
    wait_until(100s)
    expect jazz.has_episode()

    if is_put_right {
      for show in corrupt { set_servers(show, :sends(100)) }
    }

    expect worker.wait_for_exit(301s) == 0
    expect corrupt.all(show => if is_put_right { show.has_episode() } else { show.has_repeat() })
  })
}

type FewPlaces = Int where 1 <= it <= 3
type Seconds = Int where 1 <= it <= 12

// What a corrupt show's other server does.
table Other      | service: Service {
  corrupts_too   | :corrupts(100)
  is_unpublished | :not_found
  has_no_audio   | :only_manifest
  hangs          | :silent
  sends_nothing  | :sends(0)
  refuses        | :refuses(503)
}

data Drawn { seconds: Seconds, other: Other }
type DrawnShows = List<Drawn> where 1 <= it.size <= 4

test "a show that could easily arrive isn't lost to corrupt ones, whatever their mirrors do" (
  places: FewPlaces,
  drawn: DrawnShows,
  can_resume: Bool,
) {
  set_time_limit(120s)

  // README.md says to allow three times a copy's length for each, and a window for each silence.
  allowance = drawn.sum(one => 3 * one.seconds + 22)
  jazz = Show { ..show_of("jazz", 70, allowance + 160), ignores_range: not can_resume }
  corrupt = corrupt_shows(drawn.map(one => Int(one.seconds)), jazz.cutoff)
  with_link(wide, corrupt + [jazz], () => {
    for at, show in corrupt { Link.set_service("mirror", show, drawn[at].other.service) }
    set_servers(jazz, :sends(100))
    _ = start_worker("--max-shows {places}")
    wait_until(1s * allowance + 75s)
    expect jazz.has_episode() and Link.shows_calling() <= 7 * places
  })
}
