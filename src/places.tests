// Shows that are unpublished, silent or hopeless, and the healthy ones that air after them.
import server/scenarios
import ./fake_link { Link, LinkState, Show, set_servers, wide, with_link }
import ./station { start_worker, wait_until }

with scenarios, Link = LinkState {}

fn shows_like(count: Int, show: Show) -> List<Show> {
  List.filled_by(count, at => Show { ..show, name: "{show.name}-{at}" })
}

test "the retries of three unpublished shows don't restart a fourth" {
  early = shows_like(3, Show { name: "early", size: 600, cutoff: 100, delay: 200ms })
  jazz = Show { name: "jazz", size: 3000, cutoff: 100, ignores_range: true }
  with_link(wide, early + [jazz], () => {
    for show in early { set_servers(show, :not_found) }
    set_servers(jazz, :sends(100))
    expect start_worker().wait_for_exit(101s) == 0
    expect Link.transfers_of(jazz).size == 1 and jazz.has_episode()
  })
}
