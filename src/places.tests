// Shows that are unpublished, silent or hopeless, and the healthy ones that air after them.
import server/scenarios { remove_file, wait, write_file }
import ./testing/fake_link { Link, LinkState, Service, Show, set_servers, wide, with_link }
import ./testing/station { FewPlaces, start_worker, wait_until }

with scenarios, Link = LinkState {}

fn shows_like(count: Int, show: Show) -> List<Show> {
  List.filled_by(count, at => Show { ..show, name: "{show.name}-{at}" })
}

test "the retries of three unpublished shows don't restart a fourth" {
  early = shows_like(3, Show { name: "early", size: 600, cutoff: 100, delay: 200ms })
  jazz = Show { name: "jazz", size: 3000, cutoff: 100, ignores_range: true }
  with_link(wide, early + [jazz], () => {
    for show in early { set_servers(show, :not_found) }
    set_servers(jazz, :sends(100))
    expect start_worker().wait_for_exit(101s) == 0
    expect Link.transfers_of(jazz).size == 1 and jazz.has_episode()
  })
}

type Tenths = Int where 0 <= it <= 20

// With `has_manifest`, it's only the audio that's missing.
data Unpublished { delay: Tenths, has_manifest: Bool }
type UnpublishedShows = List<Unpublished> where 1 <= it.size <= 12

test "a download isn't interrupted for shows that have no audio, however many there are" (
  places: FewPlaces,
  drawn: UnpublishedShows,
  delay: Tenths,
  published_at: Tenths,
) {
  set_time_limit(120s)
  early = List.filled_by(drawn.size, at => {
    show = Show { name: "early-{at}", size: 600, cutoff: 200, delay: 100ms * drawn[at].delay }
    set_servers(show, if drawn[at].has_manifest { :only_manifest } else { :not_found })
    show
  })

  jazz = Show { name: "jazz", size: 300, cutoff: 200, delay: 100ms * delay, ignores_range: true }
  with_link(wide, early + [jazz], () => {
    set_servers(jazz, :not_found)
    _ = start_worker("--max-shows {places}")
    wait(100ms * published_at)
    Link.set_service("primary", jazz, :sends(10))
    wait_until(200s)
    expect Link.transfers_of(jazz).size == 1 and jazz.has_episode()
  })
}

test "three shows whose servers hang or crawl don't cost a fourth its episode" {
  service: Service = each(:silent, :sends(0), :sends(5))
  early = shows_like(3, Show { name: "early", size: 3000, cutoff: 60 })
  jazz = Show { name: "jazz", size: 500, cutoff: 60 }
  with_link(wide, early + [jazz], () => {
    for show in early { set_servers(show, service) }
    set_servers(jazz, :sends(100))
    worker = start_worker()
    wait_until(59s)
    expect jazz.has_episode() and early.all(show => show.decision() is none)
    if service != :sends(5) { expect Link.transfers_of(jazz)[0].began == 10 }
    expect worker.wait_for_exit(2s) == 0 and early.all(show => show.has_repeat())
  })
}

test "shows that have lent their places still arrive if their servers recover" {
  service: Service = each(:silent, :sends(0), :sends(5))
  early = shows_like(3, Show { name: "early", size: 3000, cutoff: 300 })
  jazz = Show { name: "jazz", size: 500, cutoff: 300 }
  with_link(wide, early + [jazz], () => {
    for show in early { set_servers(show, service) }
    set_servers(jazz, :sends(100))
    worker = start_worker()
    wait_until(100s)
    expect jazz.has_episode()

    for show in early { set_servers(show, :sends(600)) }
    expect worker.wait_for_exit(100s) == 0 and early.all(show => show.has_episode())
  })
}

// README.md says to allow this many windows for each.
table Trouble    | service: Service | windows: Int {
  hangs          | :silent          | 1
  sends_nothing  | :sends(0)        | 1
  crawls         | :sends(1)        | 2
  is_unpublished | :not_found       | 0
  has_no_audio   | :only_manifest   | 0
}

type Troubles = List<Trouble> where 1 <= it.size <= 8

// Sets up their servers too.
fn troubled_shows(troubles: [Trouble], cutoff: Int) -> List<Show> {
  shows = shows_like(troubles.size, Show { name: "early", size: 5000, cutoff })
  for at, show in shows { set_servers(show, troubles[at].service) }
  shows
}

test "a show that could easily arrive isn't lost to earlier ones that can't" (
  places: FewPlaces,
  drawn: Troubles,
  is_late: Bool,
) {
  set_time_limit(120s)

  // One that has to retry needs a turn to do it in, so README.md's bound applies to it.
  troubles = if is_late { drawn.first_items(3 * places - 1) } else { drawn[..] }
  allowance = 10 * troubles.sum(trouble => trouble.windows)
  jazz = Show { name: "jazz", size: 500, cutoff: allowance + 20, ignores_range: true }
  with_link(wide, troubled_shows(troubles, jazz.cutoff) + [jazz], () => {
    set_servers(jazz, if is_late { :not_found } else { :sends(100) })
    _ = start_worker("--max-shows {places}")
    wait(1s * allowance + 1s)
    set_servers(jazz, :sends(100))
    wait_until(1s * jazz.cutoff)
    expect jazz.has_episode()
  })
}

test "a show takes its place back when it recovers enough to arrive, and not before" {
  news = Show { name: "news", size: 6000, cutoff: 300 }
  jazz = Show { name: "jazz", size: 8000, cutoff: 86_400 }

  // One that was silent has it as soon as its audio arrives, and one that crawled after a window.
  (before, after, is_back_at) = each((0, 200, some(25)), (1, 200, some(30)), (1, 2, none))
  with_link(wide, [news, jazz], () => {
    set_servers(news, :sends(before))
    set_servers(jazz, :sends(100))
    worker = start_worker("--max-shows 1")
    wait_until(25s)
    set_servers(news, :sends(after))
    wait_until(50s)
    expect Link.transfers_of(jazz) is [only] and only.began <= 20 and only.ended == is_back_at

    expect worker.wait_for_exit(5m) == 0 and jazz.has_episode()
    expect news.has_episode() == (is_back_at is not none)
  })
}

test "the retries of a show that has lent its place don't interrupt the one that has it" (
  trouble: Trouble,
) {
  jazz = Show { name: "jazz", size: 2000, cutoff: 86_400, ignores_range: true }
  with_link(wide, troubled_shows([trouble], 300) + [jazz], () => {
    set_servers(jazz, :sends(10))
    _ = start_worker("--max-shows 1")
    wait_until(221s)
    expect Link.transfers_of(jazz).size == 1 and jazz.has_episode()
  })
}

test "healthy shows still go three at a time, the earliest first" {
  // The earliest are the slowest to answer.
  shows = List.filled_by(5, at => {
    Show { name: "show-{at}", size: 2000, cutoff: 86_400 + at, delay: 50ms * (4 - at) }
  })

  with_link(wide, shows, () => {
    for show in shows { set_servers(show, :sends(100)) }
    expect start_worker().wait_for_exit(42s) == 0
    expect shows.flat_map(show => Link.transfers_of(show).map(one => one.began))
      == [0, 0, 0, 20, 20]
  })
}

test "however many shows are dead, calls stay within the bound, and a healthy one gets its turn" {
  set_time_limit(120s)
  early = troubled_shows(List.filled(20, each(Trouble.hangs, :sends_nothing)), 240)
  jazz = Show { name: "jazz", size: 500, cutoff: 240 }
  with_link(wide, early + [jazz], () => {
    _ = start_worker("--max-shows 1")
    for second in 0..240 {
      wait_until(1s * second + 500ms)
      expect Link.shows_calling() <= 7
    }

    expect jazz.has_episode()
  })
}

test "a download isn't interrupted by an unpublished show that joins the line late" {
  news = Show { name: "news", size: 600, cutoff: 100, delay: 200ms }
  jazz = Show { name: "jazz", size: 3000, cutoff: 100, ignores_range: true }
  with_link(wide, [news, jazz], () => {
    set_servers(news, :not_found)
    set_servers(jazz, :sends(100))
    write_file("spool/ready/{news.slot()}", "This is in the way.")
    worker = start_worker("--max-shows 1")
    wait(5s)
    remove_file("spool/ready/{news.slot()}")
    expect worker.wait_for_exit(100s) == 0 and news.has_repeat()
    expect Link.transfers_of(jazz).size == 1 and jazz.has_episode()
  })
}
