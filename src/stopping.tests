// Stopping the worker, and starting it again.
import unix
import server/scenarios { Peers, checkpoint, run_command, set_disk_fault, wait }
import ./testing/fake_distributor { Distributor }
import ./testing/station { airing, command, has_drafts, start_worker, with_station }

with scenarios, Peers = Distributor {}

const news = airing("news", 1)  // Its cutoff has just passed.
const jazz = airing("jazz", 3)
const folk = airing("folk", 5)
const soul = airing("soul", 7)

test "a stop cancels the transfers, keeps the decisions, and decides nothing more" {
  (signal, exit_code) = each((unix.SignalKind.term, 143), (:int, 130), (:hup, 129))
  with_station([news, jazz, folk], () => {
    for server in ["primary", "mirror"] {
      Peers.plan(server, "folk", [:cut_after(5), :delayed(1h)])
    }

    worker = start_worker("--max-shows 1")
    wait(5s)
    decisions = [news, jazz].map(one => one.decision())
    expect has_drafts()

    worker.signal(signal)
    expect worker.wait_for_exit(500ms) == exit_code
    expect not has_drafts() and folk.on_air() is none
    expect news.on_air() == news.episode(2) and jazz.on_air() == jazz.episode(3)

    since = checkpoint()
    expect run_command(command).exit_code == 0 and folk.on_air() == folk.episode(3)
    expect [news, jazz].map(one => one.decision()) == decisions
    expect since.outgoing_calls("GET").all(call => call.contains("/shows/folk/"))
  })
}

test "a stop reaches shows that are waiting in line or waiting to retry" {
  with_station([jazz, folk, soul], () => {
    for server in ["primary", "mirror"] { Peers.plan(server, "jazz", [:status(503)]) }
    Peers.plan("primary", "folk", [:delayed(1h)])
    worker = start_worker("--max-shows 1")
    wait(500ms)
    logged = worker.stderr()

    worker.signal(:term)
    expect worker.wait_for_exit(400ms) == 143
      and worker.stdout() == ""
      and worker.stderr() == logged
    expect [jazz, folk, soul].all(one => one.on_air() is none) and not has_drafts()
  })
}

test "whenever the stop comes, a slot is decided and announced, or else untouched" {
  one = each(news, jazz)
  stop_after = 100ms * each(0..12)
  with_station([one], () => {
    set_disk_fault(:slow(100ms), optional: true)
    worker = start_worker()
    wait(stop_after)
    worker.signal(:term)
    expect worker.wait_for_exit(2s) is some(0 | 143) and not has_drafts()
    expect (one.on_air() is none) == (worker.stdout() == "")
  })
}
