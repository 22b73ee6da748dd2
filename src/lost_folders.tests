// A ready/ that's moved or removed under its worker.
import server/scenarios { wait }
import ./by_hand { Loss, is_there, lose_folder }
import ./fake_link { Link, LinkState, Show, set_servers, unpublished, wide, with_link }
import ./station { start_worker, wait_until }
import ./watched_station { show_of, with_watch }

with scenarios, Link = LinkState {}

test "a show that's published after ready/ has gone is downloaded once, into a new one" (
  loss: Loss,
) {
  news = show_of("news", 1, 25)
  with_watch([news], worker => {
    set_servers(news, :not_found)
    wait_until(2s)
    lose_folder("spool/ready", loss)
    wait_until(3s)
    set_servers(news, :sends(100))
    wait_until(15s)
    expect news.has_episode() and Link.transfers_of(news).size == 1
    expect worker.exit_code() is none and worker.stderr().count("ready/ is missing") == 1
  })
}
