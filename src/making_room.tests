// A repeat that needs the room which later shows' unfinished downloads have taken.
import server/scenarios { set_disk_fault }
import ./testing/fake_link { Link, LinkState, Show, set_servers, wide, with_link }
import ./testing/schedules { write_schedule }
import ./testing/station { decision_room, has_drafts, set_free_bytes, start_worker, wait_until }

with scenarios, Link = LinkState {}

fn unpublished_news(repeat_size: Int) -> Show {
  news = Show { name: "news", size: 1, cutoff: 60, repeat_size }
  set_servers(news, :not_found)
  news
}

fn shows_for_tomorrow(count: Int, size: Int) -> List<Show> {
  List.filled_by(count, at => Show { name: "later-{at}", size, cutoff: 86_400 + at })
}

test "the later of tomorrow's shows makes room for the news's repeat, and starts again" {
  news = unpublished_news(4000)
  later = shows_for_tomorrow(2, 5000)
  with_link(wide, [news] + later, () => {
    for show in later { set_servers(show, :sends(67)) }
    set_free_bytes(10_000)
    worker = start_worker()
    wait_until(62s)
    expect news.has_repeat() and later[0].held() > 4000 and later[1].held() < 200

    set_free_bytes(10_000)
    expect worker.wait_for_exit(2m) == 0 and later.all(show => show.has_episode())
    expect Link.transfers_of(later[0]).size == 1
    expect Link.transfers_of(later[1]).map(one => (one.began, one.from)) == [(0, 0), (60, 0)]
  })
}

type RepeatSize = Int where 1 <= it <= 4000
type Spare = Int where 0 <= it <= 2000
type Speed = Int where 1 <= it <= 100
type Speeds = List<Speed> where 1 <= it.size <= 5

test "a repeat that would fit an empty disk is on time, whatever is being downloaded" (
  repeat_size: RepeatSize,
  spare: Spare,
  speeds: Speeds,
) {
  set_time_limit(120s)
  news = unpublished_news(repeat_size)
  later = shows_for_tomorrow(speeds.size, 10_000)
  with_link(wide, [news] + later, () => {
    for at, show in later { set_servers(show, :sends(speeds[at])) }
    set_free_bytes(repeat_size + decision_room + spare)
    _ = start_worker()
    wait_until(62s)
    expect news.has_repeat()
  })
}

// A later show gets audio for ten seconds. Then its transfer hangs, or else has to be retried.
data Halted { speed: Speed, is_retrying: Bool }
type HaltedShows = List<Halted> where 1 <= it.size <= 5

test "downloads are thrown away latest first, no more of them than it takes, and arrive afterward" (
  repeat_size: RepeatSize,
  spare: Spare,
  halted: HaltedShows,
) {
  set_time_limit(120s)
  news = unpublished_news(repeat_size)
  later = shows_for_tomorrow(halted.size, 2000)
  with_link(wide, [news] + later, () => {
    for at, show in later { set_servers(show, :sends(halted[at].speed)) }
    worker = start_worker("--max-shows 6 --stall 30s")
    wait_until(10s)
    for at, show in later {
      set_servers(show, if halted[at].is_retrying { :not_found } else { :silent })
    }

    wait_until(59s)
    held = later.map(show => show.held())
    free = max(0, repeat_size + decision_room - held.sum()) + spare
    set_free_bytes(free)
    wait_until(62s)
    expect news.has_repeat()

    needed = repeat_size + (news.decision() else panic("it has its repeat")).size
    for at, show in later {
      expect show.held() == if free + held[at + 1..].sum() >= needed { held[at] } else { 0 }
    }

    set_free_bytes(100_000)
    for show in later { set_servers(show, :sends(wide)) }
    expect worker.wait_for_exit(3m) == 0 and later.all(show => show.has_episode())
  })
}

test "a repeat that needs room is preferred to a smaller one that's listed after it" {
  news = unpublished_news(1000)
  later = shows_for_tomorrow(1, 5000)
  with_link(wide, [news] + later, () => {
    var listing = news.listing()
    listing.repeats.extend(later[0].listing().repeats)
    write_schedule([listing, later[0].listing()], [news.booking(), later[0].booking()])

    set_servers(later[0], :sends(20))
    set_free_bytes(1800)
    _ = start_worker()
    wait_until(62s)
    expect news.has_repeat()
  })
}

test "a later show that has arrived keeps its room, even if the slot is left empty" {
  news = unpublished_news(4000)
  later = shows_for_tomorrow(1, 8000)
  with_link(wide, [news] + later, () => {
    set_free_bytes(10_000)
    expect start_worker().wait_for_exit(3m) == 1
    expect later[0].has_episode() and news.decision() is none
  })
}

test "a stop while room is being made leaves no drafts" {
  news = unpublished_news(4000)
  later = shows_for_tomorrow(3, 5000)
  stop_at = 60s + 100ms * each(0..10)
  with_link(wide, [news] + later, () => {
    for show in later { set_servers(show, :sends(20)) }
    set_free_bytes(4500)
    worker = start_worker()
    wait_until(59s)
    set_disk_fault(:slow(100ms), optional: true)
    wait_until(stop_at)
    worker.signal(:term)
    expect worker.wait_for_exit(2s) == 143 and not has_drafts()
    expect news.has_repeat() == (worker.stdout() != "")
  })
}
