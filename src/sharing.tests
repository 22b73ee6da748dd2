// The promises about sharing the line, on drawn schedules. They say nothing of how it's done.
import server/scenarios { wait }
import ./testing/fake_link { Link, LinkState, Show, set_servers, wide, with_link }
import ./testing/station { start_worker, wait_until }

with scenarios, Link = LinkState {}

type Speed = Int where 20 <= it <= 200
type TimeLeft = Int where 60 <= it <= 150
type Spell = Int where 0 <= it <= 30
type LaterShows = Int where 1 <= it <= 5

// Too large to be done by any cutoff in these tests.
fn shows_for_tomorrow(count: Int) -> List<Show> {
  List.filled_by(count, at => Show { name: "later-{at}", size: 40_000, cutoff: 86_400 + at })
}

type Lasting = all_well | bad_server(is_primary: Bool, is_silent: Bool)

type Percent = Int where 0 <= it <= 100

// What goes wrong for a few seconds. A percentage is of the line's usual speed.
type Passing =
  | news_unpublished
  | later_shows_unpublished
  | slow_servers(from: Spell, percent: Percent)
  | thinner_line(from: Spell, percent: Percent)
  | earlier_show

test "a show that could easily arrive alone isn't lost to later ones" (
  speed: Speed,
  time_left: TimeLeft,
  later_count: LaterShows,
  lasting: Lasting,
  passing: Passing,
  spell: Spell,
) {
  set_time_limit(120s)

  // Once the spell is over, the line could carry the news twice, with half a minute to spare.
  from = if passing is :slow_servers(second, _) | :thinner_line(second, _) { second } else { 0 }
  news = Show { name: "news", size: speed * (time_left - 30) / 2, cutoff: from + spell + time_left }
  later = shows_for_tomorrow(later_count)
  var shows = [news] + later
  if passing is :earlier_show {
    shows.push(Show {
      name: "earlier",
      size: 1 + speed * spell / shows.size / 2,
      cutoff: news.cutoff - 1,
    })
  }

  with_link(speed, shows, () => {
    if passing is :news_unpublished { set_servers(news, :not_found) }
    if passing is :later_shows_unpublished {
      for show in later { set_servers(show, :not_found) }
    }

    spoil(news, lasting)
    _ = start_worker("--max-shows {shows.size}")
    wait(1s * from)
    if passing is :slow_servers(_, percent) { set_servers(news, :sends(speed * percent / 100)) }
    if passing is :thinner_line(_, percent) { Link.set_speed(speed * percent / 100) }
    spoil(news, lasting)

    wait(1s * spell)
    Link.set_speed(speed)
    for show in shows { set_servers(show, :sends(wide)) }
    spoil(news, lasting)

    wait_until(1s * news.cutoff)
    expect news.has_episode()
  })
}

fn spoil(show: Show, lasting: Lasting) {
  :bad_server(is_primary, is_silent) = lasting else return
  server = if is_primary { "primary" } else { "mirror" }
  Link.set_service(server, show, if is_silent { :silent } else { :not_found })
}

// This is the limit that README.md gives, with a second to spare.
test "a show is safe if the line could carry it twice after one window" (
  speed: Speed,
  time_left: TimeLeft,
  later_count: LaterShows,
  later_published: Spell,
) {
  set_time_limit(120s)
  news = Show { name: "news", size: speed * (time_left - 11) / 2, cutoff: time_left }
  later = shows_for_tomorrow(later_count)
  with_link(speed, [news] + later, () => {
    for show in later {
      set_servers(show, if later_published > 0 { :not_found } else { :sends(wide) })
    }

    _ = start_worker("--max-shows {1 + later_count}")
    wait(1s * later_published)
    for show in later { set_servers(show, :sends(wide)) }

    wait_until(1s * news.cutoff)
    expect news.has_episode()
  })
}

// A show that's more urgent than the news. One that arrives is a percentage of the news's size.
type Earlier = arrives(Percent) | is_silent | trickles | is_unpublished
type EarlierShows = List<Earlier> where 1 <= it.size <= 2

fn Earlier.percent(self) -> Int {
  if self is :arrives(percent) { percent } else { 0 }
}

// Sets up their servers too. They air with the news, and one that trickles is far too large.
fn shows_before(news: Show, kinds: [Earlier]) -> List<Show> {
  List.filled_by(kinds.size, at => {
    size = if kinds[at] is :arrives(percent) { 1 + news.size * percent / 100 } else { 40_000 }
    show = Show { name: "earlier-{at}", size, cutoff: news.cutoff }
    set_servers(show, match kinds[at] {
      :arrives(_) => :sends(wide)
      :is_silent => :silent
      :trickles => :sends(1)
      :is_unpublished => :not_found
    })

    show
  })
}

test "a show is safe if the line could carry it, and the more urgent ones, twice" (
  speed: Speed,
  time_left: TimeLeft,
  later_count: LaterShows,
  earlier: EarlierShows,
  outage_from: Spell,
  outage: Spell,
) {
  set_time_limit(120s)

  // Once the outage is over, there are four windows to spare, and room for the trickles.
  size = speed * time_left * 100 / (100 + earlier.sum(kind => kind.percent()))
  line_speed = speed + 2 * earlier.count(kind => kind is :trickles)
  news = Show { name: "news", size, cutoff: outage_from + outage + 40 + 2 * time_left }
  shows = shows_before(news, earlier) + [news] + shows_for_tomorrow(later_count)
  with_link(line_speed, shows, () => {
    _ = start_worker("--max-shows {shows.size}")
    wait(1s * outage_from)
    Link.set_speed(0)
    wait(1s * outage)
    Link.set_speed(line_speed)

    wait_until(1s * news.cutoff)
    expect news.has_episode()
  })
}

type Doom = slow_servers | thin_line | goes_silent | is_withdrawn

// How long the news would take alone, in percent of the time that it has.
type Overrun = Int where 110 <= it <= 1000

test "a show that can't be saved costs a later one little of the line" (
  doom: Doom,
  overrun: Overrun,
  time_left: TimeLeft,
) {
  set_time_limit(120s)
  needs = if doom is :slow_servers | :thin_line {
    time_left * overrun / 100
  } else {
    time_left * 3 / 4
  }

  news = Show { name: "news", size: 20 * needs, cutoff: time_left }
  later = shows_for_tomorrow(1)
  with_link(if doom is :thin_line { 20 } else { wide }, [news] + later, () => {
    set_servers(news, :sends(20))
    set_servers(later[0], :sends(20))
    _ = start_worker()
    wait(15s)
    if doom is :goes_silent { set_servers(news, :silent) }
    if doom is :is_withdrawn { set_servers(news, :not_found) }

    wait_until(1s * (time_left + 1))
    expect news.has_repeat()

    // A window is ten seconds. It takes a second one to notice silence that began in the first, or
    // to be sure of a show that the later one's share of the line would save.
    windows = if doom is :goes_silent or (doom is :slow_servers and overrun < 150) { 2 } else { 1 }
    downloading = Link.transfers_of(later[0]).sum(one => (one.ended else time_left) - one.began)
    expect time_left - downloading <= 10 * windows
  })
}
