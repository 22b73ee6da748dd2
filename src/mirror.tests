// When the mirror is called, and which copy is kept.
import server/scenarios {
  Behavior, Peers, checkpoint, run_command, set_peer, set_peer_behavior, wait,
}
import ./testing/fake_distributor { Distributor, Fault }
import ./testing/station { airing, command, has_drafts, start_worker, wait_until, with_station }

with scenarios, Peers = Distributor {}

const jazz = airing("jazz", 5)

// The server and the second of each request for jazz's audio.
fn requests() -> List<Text> {
  Peers.downloads
    .filter(download => download.show == "jazz")
    .map(download => "{download.server} {download.second}")
}

// Runs the worker, and expects jazz's episode to come from this server within this time.
fn expect_winner(server: Str, time: Duration, options: Str = "") {
  worker = start_worker(options)
  expect worker.wait_for_exit(time) == 0
  expect worker.stdout().contains("{jazz.slot()} {server} 3\n")
  expect jazz.on_air() == jazz.episode(3) and not has_drafts()
}

fn trickle_from_primary(over: Duration) {
  set_peer_behavior("primary", Behavior {
    path: "/shows/jazz/episodes/3/audio",
    send_duration: over,
  })
}

test "the mirror is left alone while the primary is slow but on course" {
  with_station([jazz], () => {
    since = checkpoint()
    trickle_from_primary(1m)
    expect_winner("primary", 61s)
    expect since.outgoing_calls("").all(call => call.peer == "primary")
  })
}

test "the mirror starts when the primary is silent for a window" {
  with_station([jazz], () => {
    set_peer("primary", :stall)
    expect_winner("mirror", 8s, "--stall 7s")
    expect requests() == ["mirror 7"]
  })
}

test "the mirror starts when the primary is too slow to make the cutoff" {
  with_station([jazz], () => {
    trickle_from_primary(200s)
    expect_winner("mirror", 41s, "--stall 40s")
    expect requests() == ["primary 0", "mirror 40"]
  })
}

test "the mirror starts sooner when the cutoff is near" {
  with_station([jazz], () => {
    set_peer("primary", :stall)
    wait_until(234s)
    expect_winner("mirror", 2s)
  })
}

test "the mirror starts at once when the primary fails" {
  fault: Fault = each(:status(500), :status(404), :hangs_up, :corrupt, :cut_after(5))
  with_station([jazz], () => {
    Peers.plan("primary", "jazz", [fault])
    expect_winner("mirror", 500ms)
  })
}

test "a stalled primary goes on, and wins if it finishes first" {
  with_station([jazz], () => {
    Peers.plan("primary", "jazz", [:delayed(15s)])
    Peers.plan("mirror", "jazz", [:delayed(8s)])
    expect_winner("primary", 16s)
    expect requests() == ["primary 0", "mirror 10"]
  })
}

test "a copy that finishes first but is corrupt doesn't win" {
  with_station([jazz], () => {
    Peers.plan("primary", "jazz", [:delayed(15s)])
    Peers.plan("mirror", "jazz", [:corrupt, :corrupt, :corrupt])
    expect_winner("primary", 16s)
  })
}

test "the mirror is retried while the primary is still stalled" {
  with_station([jazz], () => {
    Peers.plan("primary", "jazz", [:delayed(1h)])
    Peers.plan("mirror", "jazz", [:status(503), :hangs_up])
    expect_winner("mirror", 14s)
    expect requests() == ["primary 0", "mirror 10", "mirror 11", "mirror 13"]
  })
}

test "when both finish together, one copy is handed over" {
  with_station([jazz], () => {
    Peers.plan("primary", "jazz", [:delayed(15s)])
    Peers.plan("mirror", "jazz", [:delayed(5s)])
    run = simulate(only: [], () => run_command(command))
    expect run.exit_code == 0 and run.stdout.lines().size == 1 and not run.stderr.contains("can't")
    expect jazz.on_air() == jazz.episode(3) and not has_drafts()
  })
}

test "a show's mirror shares its place, and doesn't wait behind a later show" {
  with_station([jazz, airing("folk", 9)], () => {
    Peers.plan("primary", "jazz", [each(:delayed(1h), :status(503))])
    expect_winner("mirror", 11s, "--max-shows 1")
    expect Peers.downloads.map(download => download.show) == ["jazz", "jazz", "folk"]
  })
}

test "time spent waiting in line isn't a stall" {
  with_station([jazz, airing("news", 3)], () => {
    set_peer_behavior("primary", Behavior {
      path: "/shows/news/episodes/3/audio",
      send_duration: 25s,
    })

    expect_winner("primary", 26s, "--max-shows 1")
    expect requests() == ["primary 25"]
  })
}

test "a stall is noticed even if the show keeps giving way" {
  with_station([jazz, airing("news", 3)], () => {
    // News fails at 0, 1, 3, 7 and 15 seconds, so jazz never has ten seconds in a row until then.
    for server in ["primary", "mirror"] { Peers.plan(server, "news", List.filled(4, :status(500))) }

    Peers.plan("primary", "jazz", List.filled(20, :delayed(1h)))
    expect_winner("mirror", 16s, "--max-shows 1")
    expect requests().last() == "mirror 10"
  })
}
