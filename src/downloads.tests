// Downloading a show, and trying again.
import server/scenarios {
  Behavior, CommandResult, Peers, checkpoint, move_clock, run_command, set_disk_fault, set_peer,
  set_peer_behavior, wait,
}
import ./testing/fake_distributor { Distributor, Fault }
import ./testing/station {
  airing, command, has_drafts, set_free_bytes, start_worker, wait_until, with_station,
}

with scenarios, Peers = Distributor {}

const jazz = airing("jazz", 3)

// The mirror is down in these tests, so that they show what one server's retries achieve.
fn with_primary(scene: fn()) {
  with_station([jazz], () => {
    set_peer("mirror", :down, optional: true)
    scene()
  })
}

test "a show is downloaded and handed over, once" {
  with_primary(() => {
    for _ in 0..2 {
      expect run_command(command) == CommandResult { stdout: "2027-03-01T090300Z_jazz primary 3\n" }
    }

    expect jazz.on_air() == jazz.episode(3) and not has_drafts()
    expect Peers.downloads.size == 1
  })
}

test "a bad download is never handed over, and is tried again" {
  fault: Fault = each(:status(500), :status(404), :status(204), :hangs_up, :corrupt, :too_long)
  with_primary(() => {
    Peers.plan("primary", "jazz", [fault, :cut_after(0), fault])
    worker = start_worker()
    wait(2s)
    expect jazz.on_air() is none

    expect worker.wait_for_exit(10s) == 0 and jazz.on_air() == jazz.episode(3)
    expect Peers.downloads.map(download => download.second) == [0, 1, 3, 7]
  })
}

test "a manifest that makes no sense is a failure like any other" {
  empty_audio = "\{\"size\": 0, \"sha256\": \"{fake_distributor.checksum_of("")}\"\}"
  body = each("<html>", `{"size": 25, "sha256": "x"}`, empty_audio[..])
  with_primary(() => {
    set_peer_behavior("primary", Behavior { body })
    expect run_command(command).exit_code == 0 and jazz.on_air() == jazz.episode(2)
  })
}

test "a server that has gone silent is asked again" {
  with_primary(() => {
    Peers.plan("primary", "jazz", [:delayed(1h)])
    expect start_worker().wait_for_exit(32s) == 0 and jazz.on_air() == jazz.episode(3)
  })
}

test "a show that's published just before its cutoff still airs" {
  with_primary(() => {
    Peers.has_published = false
    worker = start_worker()
    wait_until(117s)
    Peers.has_published = true
    expect worker.wait_for_exit(3s) == 0 and jazz.on_air() == jazz.episode(3)
    expect worker.stderr().count("the primary failed") == 1
  })
}

test "a download that's still under way at the cutoff loses to the repeat, even after a restart" {
  with_primary(() => {
    Peers.plan("primary", "jazz", [:delayed(25s)])
    wait_until(100s)
    expect run_command(command).stdout.contains("repeat")
    decision = jazz.decision()
    wait(1m)

    // By the clock, and by the new cutoff, there would be time to download it now.
    move_clock(-1h)
    since = checkpoint()
    expect run_command("{command} --cutoff 0s").stdout.contains("repeat")
    expect jazz.on_air() == jazz.episode(2) and jazz.decision() == decision
    expect since.outgoing_calls("").is_empty()
  })
}

test "a download that ends after the clock has jumped past the cutoff is too late" {
  with_primary(() => {
    Peers.plan("primary", "jazz", [:delayed(2s)])
    worker = start_worker()
    wait(1s)
    move_clock(2m)
    expect worker.wait_for_exit(2s) == 0 and jazz.on_air() == jazz.episode(2)
  })
}

test "a download is tried again after trouble with the disk" {
  with_primary(() => {
    Peers.plan("primary", "jazz", [:delayed(2s)])
    worker = start_worker()
    wait(1s)
    set_disk_fault(each(:full, :error))
    wait(5s)
    expect jazz.on_air() is none

    set_disk_fault(:ok)
    expect worker.wait_for_exit(20s) == 0 and jazz.on_air() == jazz.episode(3)
  })
}

test "a download that breaks off goes on from where it stopped, with no growing wait" {
  with_primary(() => {
    Peers.plan("primary", "jazz", [:cut_after(5), :cut_after(5), :cut_after(5), :error_page])
    expect run_command(command).exit_code == 0 and jazz.on_air() == jazz.episode(3)
    expect Peers.downloads.map(download => (download.second, download.from))
      == [(0, 0), (1, 5), (2, 10), (3, 15), (5, 15)]
  })
}

test "a server that can't resume sends it all again" {
  with_primary(() => {
    Peers.plan("primary", "jazz", [:cut_after(5), each(:ignores_range, :ignores_range_in_chunks)])
    expect run_command(command).exit_code == 0 and jazz.on_air() == jazz.episode(3)
    expect Peers.downloads.map(download => download.from) == [0, 5]
  })
}

test "a resumed download that turns out corrupt starts from the beginning" {
  with_primary(() => {
    Peers.plan("primary", "jazz", [:cut_after(5), :corrupt])
    expect run_command(command).exit_code == 0 and jazz.on_air() == jazz.episode(3)
    expect Peers.downloads.map(download => download.from) == [0, 5, 0]
  })
}

test "an episode that's replaced partway through airs as the new one, and not as a mixture" {
  // The first ten bytes are held by then. The new audio is shorter than that, the same, or longer.
  correction = each("Short.", "Ten bytes.", "A longer cut of the episode, with a new opening.")
  with_primary(() => {
    Peers.plan("primary", "jazz", [:cut_after(10)])
    worker = start_worker()
    wait(500ms)
    Peers.correction = correction
    expect worker.wait_for_exit(5s) == 0 and jazz.on_air() == correction
  })
}

test "with time for one more download, it isn't added to an error page or an older cut" {
  is_replaced = each(false, true)
  audio = if is_replaced { "A longer cut, with a new opening." } else { jazz.episode(3) }
  with_primary(() => {
    first_try: Fault = if is_replaced { :cut_after(10) } else { :error_page_in_chunks }
    Peers.plan("primary", "jazz", [first_try, :delayed(15s), :delayed(15s)])
    wait_until(100s)
    worker = start_worker()
    wait(500ms)
    Peers.correction = audio
    expect worker.wait_for_exit(20s) == 0 and jazz.on_air() == audio
  })
}

// One try that goes wrong, after which the distributor may replace the episode.
data Setback { mishap: Mishap, is_then_replaced: Bool }
type Setbacks = List<Setback> where it.size <= 5

table Mishap     | fault: Fault          | audio_sent: Int {
  breaks_off     | :cut_after(4)         | 4
  hangs_up       | :hangs_up             | 0
  refused        | :status(503)          | 0
  page           | :error_page           | 0
  page_in_chunks | :error_page_in_chunks | 0
}

test "whatever went wrong, a try asks for just what hasn't arrived of the current episode" (
  setbacks: Setbacks,
) {
  with_primary(() => {
    Peers.plan("primary", "jazz", setbacks.map(setback => setback.mishap.fault))
    worker = start_worker()
    var audio = jazz.episode(3), arrived = 0, starts: List<Int> = [0]
    for at, setback in setbacks {
      while Peers.downloads.size <= at { wait(250ms) }
      arrived += setback.mishap.audio_sent
      if setback.is_then_replaced {
        (audio, arrived) = ("{at} is the number of this new cut.", 0)
        Peers.correction = audio
      }

      starts.push(arrived)
    }

    expect worker.wait_for_exit(20s) == 0 and jazz.on_air() == audio
    expect Peers.downloads.map(download => download.from) == starts
  })
}

test "a resumed download that runs past its size is a failure like any other" {
  with_primary(() => {
    Peers.plan("primary", "jazz", [:cut_after(5), :too_long_in_chunks])
    run = run_command(command)
    expect run.exit_code == 0 and jazz.on_air() == jazz.episode(3)
    expect run.stderr.contains("isn't the size that its manifest says")
  })
}

test "a download that has filled the disk makes room for its repeat on time" {
  with_primary(() => {
    Peers.correction = "A long episode. ".repeat(100)
    Peers.plan("primary", "jazz", [:cut_after(1000), :delayed(1h)])
    wait_until(110s)
    worker = start_worker()
    wait_until(119s)
    set_free_bytes(0)
    expect worker.wait_for_exit(2s) == 0 and jazz.on_air() == jazz.episode(2)
  })
}
