// A repeat that needs the room which later shows' unfinished downloads have taken.
import server/scenarios
import ./fake_link { Link, LinkState, Show, set_servers, wide, with_link }
import ./station { has_drafts, start_worker, wait_until }

with scenarios, Link = LinkState {}

// This is enough for a decision.json.
const decision_room = 200

fn unpublished_news(repeat_size: Int) -> Show {
  news = Show { name: "news", size: 1, cutoff: 60, repeat_size }
  set_servers(news, :not_found)
  news
}

fn shows_for_tomorrow(count: Int, size: Int) -> List<Show> {
  List.filled_by(count, at => Show { name: "later-{at}", size, cutoff: 86_400 + at })
}

fn set_free_bytes(count: Int) {
  scenarios.main_host().edit_disk(disk => disk.free_bytes = count)
}

test "the later of tomorrow's shows makes room for the news's repeat, and starts again" {
  news = unpublished_news(4000)
  later = shows_for_tomorrow(2, 5000)
  with_link(wide, [news] + later, () => {
    for show in later { set_servers(show, :sends(67)) }
    set_free_bytes(10_000)
    worker = start_worker()
    wait_until(62s)
    expect news.has_repeat() and later[0].held() > 4000 and later[1].held() < 200

    set_free_bytes(10_000)
    expect worker.wait_for_exit(2m) == 0 and later.all(show => show.has_episode())
    expect Link.transfers_of(later[0]).size == 1
    expect Link.transfers_of(later[1]).map(one => (one.began, one.from)) == [(0, 0), (60, 0)]
  })
}
