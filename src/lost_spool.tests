// A spool that's moved, removed or replaced under its worker.
import server/scenarios { Peers, set_peer }
import ./by_hand { Loss, lose_folder }
import ./fake_distributor { Distributor, Fault }
import ./station { airing, start_worker, wait_until, with_station }
import ./fake_link { Link, LinkState, set_servers, wide, with_link }
import ./watched_station { show_of }

with scenarios, Peers = Distributor {}, Link = LinkState {}

const jazz = airing("jazz", 2)

test "a forgotten worker doesn't cut short what the next one hands over" (loss: Loss) {
  with_station([jazz], () => {
    set_peer("mirror", :down)
    Peers.plan("primary", "jazz", List.filled(9, Fault.status(404)))
    first = start_worker("--watch")
    wait_until(1300ms)
    lose_folder("spool", loss)
    second = start_worker("--watch")

    wait_until(5s)
    Peers.faults.clear()
    Peers.plan("primary", "jazz", [:delayed(2s), :delayed_and_cut(4s, 12)])
    wait_until(7s)
    first_exit = first.exit_code()

    wait_until(30s)
    expect jazz.on_air() == jazz.episode(3) and second.exit_code() is none
    expect first_exit == 2 and first.stderr().contains("the spool is gone") and first.stdout() == ""
  })
}

test "a download that's under way when the spool goes is left to the next worker" (loss: Loss) {
  news = show_of("news", 6, 20)
  with_link(wide, [news], () => {
    set_servers(news, :sends(100))
    first = start_worker()
    wait_until(2s)
    lose_folder("spool", loss)
    second = start_worker()
    expect first.wait_for_exit(5s) == 2 and first.stdout() == ""
    expect second.wait_for_exit(7s) == 0 and second.stdout() == "{news.slot()} primary 7\n"
    expect news.has_episode()
  })
}
