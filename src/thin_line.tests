// Shows that share a line, which may be too thin for all of them at once.
import server/scenarios
import ./fake_link { Link, LinkState, Service, Show, set_servers, wide, with_link }
import ./station { start_worker, wait_until }

with scenarios, Link = LinkState {}

const news = Show { name: "news", size: 4000, cutoff: 60 }
const jazz = Show { name: "jazz", size: 8000, cutoff: 86_400 }
const folk = Show { name: "folk", size: 8000, cutoff: 90_000 }

test "alone on a thin line, the news takes 20 seconds" {
  with_link(200, [news], () => {
    worker = start_worker()
    expect worker.wait_for_exit(21s) == 0 and news.has_episode() and worker.stderr() == ""
    expect Link.transfers_of(news).map(transfer => transfer.ended) == [some(20)]
  })
}

test "on a line that's wide enough, the shows download together" {
  with_link(2000, [news, jazz, folk], () => {
    worker = start_worker()
    expect worker.wait_for_exit(11s) == 0 and worker.stderr() == ""
    for show in [news, jazz, folk] {
      expect show.has_episode()
      expect Link.transfers_of(show) is [only] and only.server == "primary" and only.began == 0
    }
  })
}

test "a show whose servers are far too slow, or never answer, doesn't cost us the next one" {
  long_news = Show { ..news, size: 6000 }
  second = Show { name: "second", size: 4000, cutoff: 65 }
  service: Service = each(:sends(10), :silent)
  with_link(wide, [long_news, second], () => {
    set_servers(long_news, service)
    set_servers(second, :sends(100))
    worker = start_worker()
    wait_until(59s)
    expect second.has_episode() and not long_news.has_repeat()
    expect worker.wait_for_exit(2s) == 0 and long_news.has_repeat()
  })
}

test "tomorrow's shows pause for the news, and then go on from where they were" {
  with_link(200, [news, jazz, folk], () => {
    worker = start_worker()
    wait_until(59s)
    expect news.has_episode()

    expect worker.wait_for_exit(2m) == 0
    expect worker.stderr().lines().filter(line => line.contains("pause"))
      == ["{news.slot()}: it's behind, so any later shows will pause"]
    for show in [jazz, folk] {
      expect show.has_episode()
      expect Link.transfers_of(show) is [first, resumed]
        and first.ended == 10
        and resumed.began == 43
        and resumed.from == first.to
    }
  })
}

test "they pause even if the mirror was called before the news was published" {
  late_news = Show { ..news, cutoff: 65 }
  with_link(200, [late_news, jazz, folk], () => {
    set_servers(late_news, :not_found)
    worker = start_worker()
    wait_until(5s)
    set_servers(late_news, :sends(wide))
    expect worker.wait_for_exit(3m) == 0
    expect [late_news, jazz, folk].all(show => show.has_episode())
  })
}
