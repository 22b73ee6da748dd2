// Shows that share a line, which may be too thin for all of them at once.
import server/scenarios
import ./testing/fake_link { Link, LinkState, Service, Show, set_servers, wide, with_link }
import ./testing/station { has_drafts, start_worker, wait_until }

with scenarios, Link = LinkState {}

const news = Show { name: "news", size: 4000, cutoff: 60 }
const jazz = Show { name: "jazz", size: 8000, cutoff: 86_400 }
const folk = Show { name: "folk", size: 8000, cutoff: 90_000 }

// The seconds at which each of the show's transfers from the primary began and ended.
fn spans_of(show: Show) -> List<Text> {
  Link.transfers_of(show)
    .filter(transfer => transfer.server == "primary")
    .map(transfer => "{transfer.began}-{transfer.ended.map(second => "{second}") else ""}")
}

test "alone on a thin line, the news takes 20 seconds" {
  with_link(200, [news], () => {
    worker = start_worker()
    expect worker.wait_for_exit(21s) == 0 and news.has_episode() and worker.stderr() == ""
    expect Link.transfers_of(news).map(transfer => transfer.ended) == [some(20)]
  })
}

test "on a line that's wide enough, the shows download together" {
  with_link(2000, [news, jazz, folk], () => {
    worker = start_worker()
    expect worker.wait_for_exit(11s) == 0 and worker.stderr() == ""
    for show in [news, jazz, folk] {
      expect show.has_episode()
      expect Link.transfers_of(show) is [only] and only.server == "primary" and only.began == 0
    }
  })
}

test "a show whose servers are far too slow, or never answer, doesn't cost us the next one" {
  long_news = Show { ..news, size: 6000 }
  second = Show { name: "second", size: 4000, cutoff: 65 }
  service: Service = each(:sends(10), :silent)
  with_link(wide, [long_news, second], () => {
    set_servers(long_news, service)
    set_servers(second, :sends(100))
    worker = start_worker()
    wait_until(59s)
    expect second.has_episode() and not long_news.has_repeat()
    expect worker.wait_for_exit(2s) == 0 and long_news.has_repeat()

    // It takes one window to learn that pausing doesn't help a slow show, and a silent one gets
    // none.
    expect spans_of(second) == if service is :silent { ["0-40"] } else { ["0-10", "20-50"] }
  })
}

test "tomorrow's shows pause for the news, and then go on from where they were" {
  with_link(200, [news, jazz, folk], () => {
    worker = start_worker()
    wait_until(59s)
    expect news.has_episode()

    expect worker.wait_for_exit(2m) == 0
    expect worker.stderr().lines().filter(line => line.contains("pause"))
      == ["{news.slot()}: it's behind, so any later shows will pause"]
    for show in [jazz, folk] {
      expect show.has_episode()
      expect Link.transfers_of(show) is [first, resumed]
        and first.ended == 10
        and resumed.began == 43
        and resumed.from == first.to
    }
  })
}

test "they pause even if the mirror was called before the news was published" {
  late_news = Show { ..news, cutoff: 65 }
  with_link(200, [late_news, jazz, folk], () => {
    set_servers(late_news, :not_found)
    worker = start_worker()
    wait_until(5s)
    set_servers(late_news, :sends(wide))
    expect worker.wait_for_exit(3m) == 0
    expect [late_news, jazz, folk].all(show => show.has_episode())
  })
}

test "a show that needs nearly half of its time can still be lost, as README.md says" {
  (seconds, has_company, is_saved) = each((28, true, true), (29, true, false), (29, false, true))
  close = Show { ..news, size: 200 * seconds }
  with_link(200, if has_company { [close, jazz, folk] } else { [close] }, () => {
    _ = start_worker()
    wait_until(61s)
    expect close.has_episode() == is_saved and close.has_repeat() != is_saved
  })
}

test "they pause when the news comes from just one of its servers" {
  (server, service) =
    each(("primary", Service.not_found), ("primary", :silent), ("mirror", :silent))
  with_link(200, [news, jazz, folk], () => {
    Link.set_service(server, news, service)
    _ = start_worker()
    wait_until(59s)
    expect news.has_episode()
  })
}

test "they don't pause for one slow server while the other is on course" {
  with_link(wide, [news, jazz], () => {
    set_servers(news, :not_found)
    set_servers(jazz, :sends(200))
    worker = start_worker()
    wait_until(2s)
    Link.set_service("primary", news, :sends(10))
    Link.set_service("mirror", news, :sends(200))
    expect worker.wait_for_exit(1m) == 0 and news.has_episode() and spans_of(jazz) == ["0-40"]
  })
}

test "a more urgent show doesn't pause, and one that's waiting for a place doesn't start" {
  first = Show { name: "first", size: 500, cutoff: 59 }
  with_link(220, [first, news, jazz, folk], () => {
    set_servers(first, :sends(20))
    expect start_worker().wait_for_exit(3m) == 0 and news.has_episode()
    expect spans_of(first) == ["0-25"]
    expect spans_of(news) == ["0-38"] and Link.transfers_of(folk)[0].began == 38
  })
}

test "they go on when the show that's behind falls silent" {
  with_link(200, [news, jazz, folk], () => {
    _ = start_worker()
    wait_until(19_900ms)
    set_servers(news, :silent)
    wait_until(40s)
    expect spans_of(jazz) == ["0-10", "30-"]
  })
}

test "they go on while the show that's behind waits to retry, and tries that fail don't stop them" {
  with_link(200, [news, jazz, folk], () => {
    _ = start_worker()
    wait_until(15s)
    set_servers(news, :not_found)
    wait_until(59s)
    expect spans_of(jazz) == ["0-10", "15-"]
  })
}

test "a show whose transfers keep breaking has the line whenever its audio arrives" {
  with_link(200, [news, jazz, folk], () => {
    set_servers(news, :not_found)
    _ = start_worker()
    for second in 0..56 by 4 {
      wait_until(1s * second + 500ms)
      Link.set_service("primary", news, :sends(wide))
      wait_until(1s * second + 3900ms)
      Link.set_service("primary", news, :not_found)
    }

    expect news.has_episode()
  })
}

test "a show that comes back on course after a retry stops pausing the others" {
  long_news = Show { ..news, size: 10_000, cutoff: 240 }
  with_link(wide, [long_news, jazz], () => {
    set_servers(long_news, :sends(60))
    set_servers(jazz, :sends(100))
    worker = start_worker()
    wait_until(15s)
    set_servers(long_news, :not_found)
    wait_until(17s)
    set_servers(long_news, :sends(200))
    wait_until(59s)
    expect spans_of(jazz) == ["0-10", "15-18", "23-"]
    for message in ["it's behind", "later shows can go on"] {
      expect worker.stderr().count("{long_news.slot()}: {message}") == 2
    }
  })
}

test "a try that brought no audio doesn't make the next one look slow" {
  with_link(wide, [news, jazz], () => {
    set_servers(news, :sends(0))
    set_servers(jazz, :sends(200))
    worker = start_worker()
    wait_until(9s)
    set_servers(news, :not_found)
    wait_until(10s)
    set_servers(news, :sends(200))
    expect worker.wait_for_exit(1m) == 0 and news.has_episode() and spans_of(jazz) == ["0-40"]
  })
}

test "a show that was given up has the line again once it could be saved" {
  late_news = Show { ..news, size: 4500, cutoff: 70 }

  // The line dips just while the pause is being tried. At 100, the news's pace is the same then as
  // after the others go on.
  speed = each(0, 40, 100, 120)
  with_link(200, [late_news, jazz, folk], () => {
    worker = start_worker()
    wait_until(10_100ms)
    Link.set_speed(speed)
    wait_until(20_100ms)
    Link.set_speed(200)
    wait_until(69s)
    expect late_news.has_episode() and spans_of(jazz)[..2] == ["0-10", "20-30"]
    expect worker.stderr().count("{late_news.slot()}: it's behind") == 2
  })
}

test "a dip that makes the pause look as if it changed nothing doesn't lose the show" {
  small_news = Show { name: "news", size: 935, cutoff: 103 }
  with_link(34, [small_news, jazz, folk, Show { ..folk, name: "soul" }], () => {
    Link.set_service("mirror", small_news, :not_found)
    _ = start_worker("--max-shows 4")
    wait_until(10s)
    Link.set_speed(1)
    wait_until(18s)
    Link.set_speed(34)
    wait_until(102s)
    expect small_news.has_episode()
  })
}

test "a show whose servers are only a little too slow gets two pauses, and no more" {
  long_news = Show { ..news, size: 7000 }
  second = Show { name: "second", size: 4000, cutoff: 65 }
  with_link(wide, [long_news, second], () => {
    for show in [long_news, second] { set_servers(show, :sends(100)) }
    expect start_worker().wait_for_exit(61s) == 0
      and long_news.has_repeat()
      and second.has_episode()
    expect spans_of(second) == ["0-10", "20-30", "37-58"]
  })
}

test "a show that was given up has the line again once a more urgent one is done" {
  first = Show { name: "first", size: 1300, cutoff: 69 }
  late_news = Show { ..news, size: 4900, cutoff: 70 }
  with_link(200, [first, late_news, jazz], () => {
    _ = start_worker()
    wait_until(69s)
    expect first.has_episode() and late_news.has_episode()
    expect spans_of(jazz)[..2] == ["0-10", "20-30"]
  })
}

test "they stay paused for a show that will speed up when a more urgent one is done" {
  first = Show { name: "first", size: 2000, cutoff: 300 }
  long_news = Show { ..news, size: 12_000, cutoff: 300 }
  later = List.filled_by(5, at => Show { ..jazz, name: "later-{at}" })
  with_link(100, [first, long_news] + later, () => {
    _ = start_worker("--max-shows 7")
    wait_until(300s)
    expect first.has_episode() and long_news.has_episode()
  })
}

test "a more urgent show that's silent isn't taken to need a share of the line" {
  first = Show { name: "first", size: 5000, cutoff: 300 }
  long_news = Show { ..news, size: 11_000, cutoff: 300 }
  later = List.filled_by(5, at => Show { ..jazz, name: "later-{at}" })
  with_link(100, [first, long_news] + later, () => {
    set_servers(first, :silent)
    _ = start_worker("--max-shows 7")
    wait_until(10s)
    Link.set_speed(0)
    wait_until(20s)
    Link.set_speed(100)
    wait_until(300s)
    expect long_news.has_episode()
  })
}

test "a more urgent show doesn't prolong the pause for one that can't be saved" {
  first = Show { name: "first", size: 2000, cutoff: 300 }
  long_news = Show { ..news, size: 7000, cutoff: 300 }

  // The news's servers are too slow while the first show arrives, or the line is while it's silent.
  (speed, service) = each((wide, Service.sends(20)), (40, :silent))
  with_link(speed, [first, long_news, jazz], () => {
    set_servers(first, service)
    for show in [long_news, jazz] { set_servers(show, :sends(20)) }
    _ = start_worker()
    wait_until(301s)
    expect long_news.has_repeat()
    expect spans_of(jazz)
      == if service is :silent { ["0-10", "20-"] } else { ["0-10", "20-30", "40-110", "120-"] }
  })
}

test "a stop reaches shows that are paused" {
  with_link(200, [news, jazz, folk], () => {
    worker = start_worker()
    wait_until(15s)
    worker.signal(:term)
    expect worker.wait_for_exit(500ms) == 143 and worker.stdout() == "" and not has_drafts()
  })
}
