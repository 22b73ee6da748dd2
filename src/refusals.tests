// Servers that refuse a show with 429 or 503 while later shows are downloading from them.
import server/scenarios { HostProcess }
import ./testing/fake_link {
  Host, Limit, Link, LinkState, Service, Show, save_schedule, set_servers, wide, with_link,
}
import ./testing/station { has_drafts, start_worker, wait_until }
import ./testing/watched_station { edit_at, show_of, tomorrow, with_watch }

with scenarios, Link = LinkState {}

const news = show_of("news", 2, 90)
const for_tomorrow = [show_of("jazz", 120, tomorrow), show_of("folk", 120, tomorrow + 1)]

test "tomorrow's shows give way to the news when its servers limit their calls" {
  limit = each(Limit { calls: 1 }, Limit { calls: 1, status: 429 }, Limit { calls: 2 })
  with_link(wide, [news] + for_tomorrow, () => {
    Link.set_limit(limit)
    set_servers(news, :not_found)
    for show in for_tomorrow { set_servers(show, :sends(100)) }
    if limit.calls == 2 {
      for show in for_tomorrow { Link.set_service("mirror", show, :not_found) }
    }

    worker = start_worker()
    wait_until(5s)
    Link.set_service("primary", news, :sends(100))
    if limit.calls == 1 { Link.set_service("mirror", news, :sends(100)) }
    wait_until(45s)
    expect news.has_episode()
    expect worker.wait_for_exit(5m) == 0 and for_tomorrow.all(show => show.has_episode())
  })
}

test "they give way to news that an edit adds" {
  with_watch(for_tomorrow, [news], _ => {
    Link.set_limit(Limit { calls: 1 })
    edit_at(5s, for_tomorrow + [news])
    wait_until(45s)
    expect news.has_episode()
    wait_until(6m)
    expect for_tomorrow.all(show => show.has_episode())
  })
}

test "a show that's always refused doesn't keep restarting a later one" {
  jazz = Show { ..show_of("jazz", 30, tomorrow), ignores_range: true }
  with_link(wide, [news, jazz], () => {
    set_servers(news, :refuses(503))
    set_servers(jazz, :sends(100))
    worker = start_worker()
    wait_until(60s)
    expect jazz.has_episode() and Link.transfers_of(jazz).size <= 2
    wait_until(89s)
    expect news.decision() is none
    expect worker.wait_for_exit(2s) == 0 and news.has_repeat()
  })
}

// When each of the show's transfers from this server began and ended.
fn spans(show: Show, server: Str) -> List<(Int, Int?)> {
  Link.transfers_of(show).filter(one => one.server == server).map(one => (one.began, one.ended))
}

// The news's primary refuses it at 10 s, 11 s and so on until the scene changes that, and its
// mirror has only 404s.
fn with_refused_news(others: [Show], options: Str = "", scene: fn(HostProcess)) {
  with_watch(others, [news], options, worker => {
    set_servers(news, :not_found)
    Link.set_service("primary", news, :refuses(503))
    edit_at(9500ms, others + [news])
    wait_until(10_500ms)
    scene(worker)
  })
}

test "a later show waits just for the next try, and keeps what it has" {
  jazz = for_tomorrow[0]
  (next_try, resumed_at) = each((Service.sends(100), 13), (:not_found, 11), (:refuses(429), 11))
  with_refused_news([jazz], worker => {
    Link.set_service("primary", news, next_try)
    wait_until(60s)
    expect spans(jazz, "primary") == [(0, 10), (resumed_at, none)] and spans(jazz, "mirror") == []
    expect Link.transfers_of(jazz)[1].from == Link.transfers_of(jazz)[0].to
    expect not worker.stderr().contains("jazz")  // Giving way isn't a failure or a stall.
    expect worker.stderr().count("later shows will wait for its next try at the primary") == 1
  })
}

test "they give way again after a try that wasn't refused, and never after one that was" {
  jazz = for_tomorrow[0]
  is_spent = each(true, false)
  with_refused_news([jazz], _ => {
    // It's tried at 11, 13, 17 and 25 seconds, and is refused at 17.
    if is_spent { wait_until(12s) }
    Link.set_service("primary", news, :not_found)
    wait_until(15s)
    Link.set_service("primary", news, :refuses(503))
    wait_until(60s)
    expect spans(jazz, "primary")[1..]
      == if is_spent { [(11, none)] } else { [(11, 17), (25, none)] }
  })
}

test "only later shows give way, and only their calls to that server" {
  earlier = show_of("earlier", 20, 80)
  on_mirror = Show { ..for_tomorrow[0], hosts: (1, 0) }
  same_server = Show { ..for_tomorrow[1], primary: "mirror" }  // by another path
  with_refused_news([earlier, on_mirror, same_server], "--max-shows 4", _ => {
    wait_until(12s)
    expect spans(earlier, "primary") == [(0, none)] and spans(on_mirror, "primary") == [(0, none)]
    expect spans(same_server, "mirror") == [(0, 10), (11, none)]
  })
}

test "nobody gives way to any other failure" {
  jazz = for_tomorrow[0]
  with_link(wide, [news, jazz], () => {
    set_servers(news, :refuses(each(500, 502, 403)))
    set_servers(jazz, :sends(100))
    _ = start_worker()
    wait_until(60s)
    expect spans(jazz, "primary") == [(0, none)]
  })
}

test "a show that's giving way lends its place to one from another server" {
  (jazz, elsewhere) = (for_tomorrow[0], Show { ..show_of("folk", 5, 2 * tomorrow), hosts: (2, 3) })
  with_refused_news([jazz, elsewhere], "--max-shows 1", _ => {
    expect spans(jazz, "primary") == [(0, 10)] and spans(elsewhere, "primary") == [(10, none)]
  })
}

test "they don't wait until its cutoff for a try that can't save it" {
  jazz = for_tomorrow[0]
  with_refused_news([jazz], _ => {
    Link.set_service("primary", news, :sends(1))
    wait_until(40s)
    expect spans(jazz, "primary") == [(0, 10), (31, none)]
      and spans(news, "primary") == [(11, none)]
  })
}

test "they go on when the show leaves the schedule or its cutoff comes, and a stop reaches them" {
  jazz = for_tomorrow[0]
  with_refused_news([jazz], worker => {
    Link.set_service("primary", news, :silent)
    wait_until(15s)
    match each("edit", "cutoff", "stop") {
      "edit" => save_schedule([jazz])
      "cutoff" => scenarios.move_clock(2m)
      else => {
        worker.signal(:term)
        expect worker.wait_for_exit(500ms) == 143 and not has_drafts()
        return
      }
    }

    expect scenarios.becomes_true(6s, () => Link.transfers_of(jazz).size == 2)
  })
}

test "a show stops giving way when an edit puts it first" {
  jazz = show_of("jazz", 30, news.cutoff)
  with_watch([jazz], [news], _ => {
    set_servers(news, :refuses(503))
    edit_at(9500ms, [news, jazz])
    wait_until(10_500ms)
    set_servers(news, :silent)
    edit_at(14_500ms, [jazz, news])
    wait_until(20s)
    expect spans(jazz, "primary") == [(0, 10), (15, none)]
  })
}

type Calls = Int where 1 <= it <= 3
type Second = Int where 0 <= it <= 30
type Tenths = Int where 0 <= it <= 3

// How long each later show's servers take to answer.
type Delays = List<Tenths> where 1 <= it.size <= 4

// Which servers have the news. With `one_host`, its primary and its mirror are the same server.
type Sources = both | primary | mirror | one_host

data Drawn { published_at: Second, delay: Tenths, sources: Sources, is_added: Bool }

test "the news isn't lost to later shows' calls, and another distributor's show is undisturbed" (
  calls: Calls,
  is_429: Bool,
  delays: Delays,
  drawn: Drawn,
) {
  set_time_limit(120s)
  hosts: (Host, Host) = if drawn.sources is :one_host { (0, 0) } else { (0, 1) }
  urgent = Show { ..news, delay: 100ms * drawn.delay, hosts }
  later = List.filled_by(delays.size, at => {
    Show { ..show_of("later-{at}", 100, tomorrow + at), delay: 100ms * delays[at], hosts }
  })

  elsewhere = Show { ..show_of("elsewhere", 60, 2 * tomorrow), hosts: (2, 3), ignores_range: true }
  others = later + [elsewhere]
  listed = if drawn.is_added { copy others } else { others + [urgent] }
  with_watch(listed, [urgent], "--max-shows 6", _ => {
    Link.set_limit(Limit { calls, status: if is_429 { 429 } else { 503 } })
    set_servers(urgent, :not_found)
    edit_at(1s * drawn.published_at + 500ms, others + [urgent])
    if drawn.sources is not :mirror { Link.set_service("primary", urgent, :sends(100)) }
    if drawn.sources is not :primary { Link.set_service("mirror", urgent, :sends(100)) }
    wait_until(90s)
    expect urgent.has_episode()
    expect elsewhere.has_episode() and Link.transfers_of(elsewhere).size == 1
  })
}
