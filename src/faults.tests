// The rules that have to hold through kills, power cuts, a failing disk and a failing network.
import json
import tasks
import server/scenarios {
  Peers, move_clock, power_loss, read_file, run_command, set_peer, wait, write_file,
}
import ./testing/fake_distributor { Distributor, checksum_of }
import ./testing/old_folders { in_ready, is_whole, leave_folder, old_news }
import ./testing/station {
  Airing, airing, command, has_drafts, start_worker, wait_until, with_station,
}

with scenarios, Peers = Distributor {}

const jazz = airing("jazz", 2)
const folk = airing("folk", 3)

// Expects the slot to have nothing, or else whole audio with a decision that describes it.
fn expect_fit_to_air(one: Airing) {
  expect (one.on_air() is none) == (one.decision() is none)
  audio = one.on_air() else return
  decision = json.parse(one.decision() else return)
  expect audio
    == if decision.at("source").text() == "repeat" {
      one.episode(if decision.at("title").text().ends_with("-1.mp3") { 1 } else { 2 })
    } else {
      one.episode(3)
    }

  expect decision.at("sha256").text() == checksum_of(audio)
}

// Runs the worker with faults, and then without. Whatever was decided the first time has to stand.
fn run_with_faults(airings: [Airing], between: fn()) {
  first = simulate(() => run_command(command))
  for one in airings { expect_fit_to_air(one) }

  power_loss()
  for one in airings {
    expect_fit_to_air(one)
    if first.exit_code == 0 or first.stdout.contains(one.slot()) { expect one.on_air() is not none }
  }

  earlier = airings.map(one => one.decision())
  between()
  expect run_command(command).exit_code == 0 and not has_drafts()
  for at, one in airings {
    expect_fit_to_air(one)
    expect one.decision() is not none and (earlier[at] is none or one.decision() == earlier[at])
  }
}

test "whatever fails, a download is whole, and no repeat replaces it" {
  set_time_limit(120s)
  with_station([jazz, folk], () => {
    Peers.plan("primary", "jazz", [:cut_after(5)])
    Peers.plan("mirror", "jazz", [:corrupt])
    run_with_faults([jazz, folk], () => move_clock(1h))
  })
}

test "whatever fails, a repeat is whole, and no late download replaces it" {
  set_time_limit(120s)
  with_station([jazz], () => {
    for server in ["primary", "mirror"] { Peers.plan(server, "jazz", [:delayed(5s)]) }
    wait_until(58s)
    run_with_faults([jazz], () => move_clock(-1h))
  })
}

test "whatever fails, a watched slot gets no episode that a logged change took away" {
  set_time_limit(120s)
  with_station([jazz], () => {
    schedule = read_file("schedule.json") else panic("there's a schedule")
    Peers.plan("primary", "jazz", [:delayed(each(900ms, 2s))])
    simulate(() => {
      worker = start_worker("--watch")
      wait(500ms)
      write_file("schedule.json", schedule.replace(`"episode":"3"`, `"episode":"4"`))
      is_logged = scenarios.becomes_true(2s, () => worker.stderr().contains("schedule changed"))
      earlier = jazz.on_air()
      wait(3s)
      if jazz.on_air() is some(audio) and audio != jazz.episode(4) {
        expect audio == jazz.episode(3) and (earlier == audio or not is_logged)
      }

      scenarios.kill()
    })
  })
}

test "whatever fails, clearing spares what isn't due or is still listed, and the next run ends it" {
  set_time_limit(120s)
  recent = "2027-03-01T103000Z_soul"
  with_station([jazz], () => {
    for slot in [old_news, jazz.slot(), recent] { leave_folder(slot) }
    move_clock(2h)
    _ = simulate(() => run_command("{command} --keep 1h"))
    power_loss()
    expect is_whole(jazz.slot()) and is_whole(recent)
    expect run_command("{command} --keep 1h").exit_code == 0
    expect in_ready() == [jazz.slot(), recent]
  })
}

test "shows get through flaky servers that recover shortly before the cutoff" {
  with_station([jazz, folk], () => {
    for server in ["primary", "mirror"] { set_peer(server, :flaky(40), optional: true) }
    exit_code = simulate(only: [], () => {
      worker = start_worker("--stall 2s")
      wait_until(45s)
      for server in ["primary", "mirror"] { set_peer(server, :ok, optional: true) }
      worker.wait_for_exit(75s)  // until the later show's cutoff
    })

    expect exit_code == 0
    expect [jazz, folk].all(one => one.on_air() == one.episode(3))
  })
}

test "a download that ends right at the cutoff gives one decision or the other" {
  delay = 1900ms + 20ms * each(0..8)
  with_station([jazz], () => {
    set_peer("mirror", :down, optional: true)
    Peers.plan("primary", "jazz", [:delayed(delay)])
    wait_until(58s)
    run = simulate(only: [], () => run_command(command))
    expect run.exit_code == 0 and run.stdout.lines().size == 1 and jazz.on_air() is not none
    expect_fit_to_air(jazz)
  })
}

test "two workers that start together never ask a server for the same show twice" {
  with_station([jazz, folk], () => {
    runs = simulate(only: [], () => tasks.map_index(2, _ => run_command(command)))
    expect runs.any(run => run.exit_code == 0)
    expect runs.all(run => run.exit_code == 0 or run.stderr.contains("another worker"))
    expect [jazz, folk].all(one => one.on_air() == one.episode(3))

    asked = Peers.downloads.map(download => (download.server, download.show))
    expect Set.of(asked).size == asked.size
  })
}
