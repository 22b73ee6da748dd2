// Shows whose servers keep sending the wrong bytes, and the healthy ones that air after them.
import server/scenarios
import ./fake_link { Link, LinkState, Show, set_servers, wide, with_link }
import ./station { start_worker, wait_until }
import ./watched_station { show_of }

with scenarios, Link = LinkState {}

// Each bad copy takes this many seconds.
fn corrupt_shows(seconds: [Int], cutoff: Int) -> List<Show> {
  List.filled_by(seconds.size, at => {
    show = show_of("corrupt-{at}", seconds[at], cutoff)
    set_servers(show, :corrupts(100))
    show
  })
}

test "three corrupt shows that are slow to send don't keep the places from a fourth" {
  corrupt = corrupt_shows([40, 40, 40], 200)
  jazz = show_of("jazz", 20, 200)
  with_link(wide, corrupt + [jazz], () => {
    set_servers(jazz, :sends(100))
    worker = start_worker()
    wait_until(199s)
    expect jazz.has_episode() and corrupt.all(show => show.decision() is none)
    expect worker.wait_for_exit(2s) == 0 and corrupt.all(show => show.has_repeat())
  })
}

test "three that are quick don't keep restarting a fourth, and still arrive if they're put right" {
  is_put_right = each(false, true)
  corrupt = corrupt_shows([1, 1, 1], 400)
  jazz = Show { ..show_of("jazz", 70, 400), ignores_range: true }
  with_link(wide, corrupt + [jazz], () => {
    set_servers(jazz, :sends(100))
    worker = start_worker()
    wait_until(100s)
    expect jazz.has_episode()

    if is_put_right {
      for show in corrupt { set_servers(show, :sends(100)) }
    }

    expect worker.wait_for_exit(301s) == 0
    expect corrupt.all(show => if is_put_right { show.has_episode() } else { show.has_repeat() })
  })
}
