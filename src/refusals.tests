// Servers that refuse a show with 429 or 503 while later shows are downloading from them.
import server/scenarios
import ./fake_link { Host, Limit, Link, LinkState, Show, set_servers, wide, with_link }
import ./station { start_worker, wait_until }
import ./watched_station { edit_at, show_of, tomorrow, with_watch }

with scenarios, Link = LinkState {}

const news = show_of("news", 2, 90)
const for_tomorrow = [show_of("jazz", 120, tomorrow), show_of("folk", 120, tomorrow + 1)]

test "tomorrow's shows give way to the news when its servers limit their calls" {
  limit = each(Limit { calls: 1 }, Limit { calls: 1, status: 429 }, Limit { calls: 2 })
  with_link(wide, [news] + for_tomorrow, () => {
    Link.set_limit(limit)
    set_servers(news, :not_found)
    for show in for_tomorrow { set_servers(show, :sends(100)) }
    if limit.calls == 2 {
      for show in for_tomorrow { Link.set_service("mirror", show, :not_found) }
    }

    worker = start_worker()
    wait_until(5s)
    Link.set_service("primary", news, :sends(100))
    if limit.calls == 1 { Link.set_service("mirror", news, :sends(100)) }
    wait_until(45s)
    expect news.has_episode()
    expect worker.wait_for_exit(5m) == 0 and for_tomorrow.all(show => show.has_episode())
  })
}

test "they give way to news that an edit adds" {
  with_watch(for_tomorrow, [news], _ => {
    Link.set_limit(Limit { calls: 1 })
    edit_at(5s, for_tomorrow + [news])
    wait_until(45s)
    expect news.has_episode()
    wait_until(6m)
    expect for_tomorrow.all(show => show.has_episode())
  })
}

test "a show that's always refused doesn't keep restarting a later one" {
  jazz = Show { ..show_of("jazz", 30, tomorrow), ignores_range: true }
  with_link(wide, [news, jazz], () => {
    set_servers(news, :refuses(503))
    set_servers(jazz, :sends(100))
    worker = start_worker()
    wait_until(60s)
    expect jazz.has_episode() and Link.transfers_of(jazz).size <= 2
    wait_until(89s)
    expect news.decision() is none
    expect worker.wait_for_exit(2s) == 0 and news.has_repeat()
  })
}

type Calls = Int where 1 <= it <= 3
type Second = Int where 0 <= it <= 30
type Tenths = Int where 0 <= it <= 3

// How long each later show's servers take to answer.
type Delays = List<Tenths> where 1 <= it.size <= 4

// Which servers have the news. With `one_host`, its primary and its mirror are the same server.
type Sources = both | primary | mirror | one_host

data Drawn { published_at: Second, delay: Tenths, sources: Sources, is_added: Bool }

test "the news isn't lost to later shows' calls, and another distributor's show is undisturbed" (
  calls: Calls,
  is_429: Bool,
  delays: Delays,
  drawn: Drawn,
) {
  set_time_limit(120s)
  hosts: (Host, Host) = if drawn.sources is :one_host { (0, 0) } else { (0, 1) }
  urgent = Show { ..news, delay: 100ms * drawn.delay, hosts }
  later = List.filled_by(delays.size, at => {
    Show { ..show_of("later-{at}", 100, tomorrow + at), delay: 100ms * delays[at], hosts }
  })

  elsewhere = Show { ..show_of("elsewhere", 60, 2 * tomorrow), hosts: (2, 3), ignores_range: true }
  others = later + [elsewhere]
  listed = if drawn.is_added { copy others } else { others + [urgent] }
  with_watch(listed, [urgent], "--max-shows 6", _ => {
    Link.set_limit(Limit { calls, status: if is_429 { 429 } else { 503 } })
    set_servers(urgent, :not_found)
    edit_at(1s * drawn.published_at + 500ms, others + [urgent])
    if drawn.sources is not :mirror { Link.set_service("primary", urgent, :sends(100)) }
    if drawn.sources is not :primary { Link.set_service("mirror", urgent, :sends(100)) }
    wait_until(90s)
    expect urgent.has_episode()
    expect elsewhere.has_episode() and Link.transfers_of(elsewhere).size == 1
  })
}
