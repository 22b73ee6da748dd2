// What happens to a show that never arrives.
import file_details
import server/scenarios {
  CommandResult, Peers, move_clock, remove_file, run_command, set_disk_fault, wait, write_file,
}
import ./testing/fake_distributor { Distributor, checksum_of }
import ./testing/station { airing, command, has_drafts, start_worker, wait_until, with_station }

with scenarios, Peers = Distributor { has_published: false }

const jazz = airing("jazz", 3)

test "a missing show gets its first repeat at the cutoff, and no sooner" {
  with_station([jazz], () => {
    worker = start_worker()
    wait_until(119s)
    expect jazz.on_air() is none

    wait_until(121s)
    expect jazz.on_air() == jazz.episode(2)
    expect jazz.decision() is some(saved)
      and saved.starts_with(`{"source":"repeat","title":"jazz-2.mp3","sha256":"`)
      and saved.contains(checksum_of(jazz.episode(2)))
    expect worker.exit_code() == 0 and not has_drafts()
    expect worker.stdout() == "2027-03-01T090300Z_jazz repeat jazz-2.mp3\n"
  })
}

test "a repeat that's damaged or missing is passed over for the next" {
  with_station([jazz], () => {
    damage: Str? = each(none, "", "All of episode 2 of jazz?")
    if damage is some(text) {
      write_file("library/jazz-2.mp3", text)
    } else {
      remove_file("library/jazz-2.mp3")
    }

    run = run_command(command)
    expect run.exit_code == 0 and run.stderr.contains("the repeat jazz-2.mp3")
    expect jazz.on_air() == jazz.episode(1)
  })
}

test "a slot with no intact repeat gets nothing, and doesn't hold up the others" {
  folk = airing("folk", 3)
  with_station([jazz, folk], () => {
    for number in 1..=2 { write_file("library/jazz-{number}.mp3", "static") }
    worker = start_worker()
    wait_until(121s)
    expect folk.on_air() == folk.episode(2)

    expect worker.wait_for_exit(1m) == 1
      and worker.stderr().contains("none of its repeats can be used")
    expect jazz.on_air() is none and folk.on_air() == folk.episode(2) and not has_drafts()
  })
}

test "a repeat is still locked in if the disk has room again before airtime" {
  with_station([jazz], () => {
    worker = start_worker()
    wait_until(119s)
    set_disk_fault(:full)
    wait_until(150s)
    expect jazz.on_air() is none

    set_disk_fault(:ok)
    expect worker.wait_for_exit(11s) == 0 and jazz.on_air() == jazz.episode(2)
  })
}

test "a moment's trouble with the disk doesn't put the repeat off until after airtime" {
  with_station([jazz], () => {
    _ = start_worker("--cutoff 5s")
    wait_until(174_500ms)
    set_disk_fault(:full)
    wait_until(175_500ms)
    set_disk_fault(:ok)
    wait_until(180s)
    expect jazz.on_air() == jazz.episode(2)
  })
}

test "a worker that starts after the cutoff, or after airtime, gives the repeat at once" {
  with_station([jazz], () => {
    move_clock(each(150s, 24h))
    expect start_worker().wait_for_exit(1s) == 0 and jazz.on_air() == jazz.episode(2)
  })
}

test "a cutoff is noticed when the clock jumps past it" {
  with_station([jazz], () => {
    worker = start_worker()
    wait(1s)
    move_clock(2m)
    expect worker.wait_for_exit(6s) == 0 and jazz.on_air() == jazz.episode(2)
  })
}

test "a second worker is turned away" {
  with_station([jazz], () => {
    first = start_worker()
    wait(1s)
    expect run_command(command)
      == CommandResult { exit_code: 2, stderr: "show-fetcher: another worker is using the spool\n" }
    expect first.wait_for_exit(3m) == 0
  })
}

test "the work goes on when nobody is reading the output" {
  folk = airing("folk", 4)
  with_station([jazz, folk], () => {
    worker = start_worker()
    worker.close_output()
    expect worker.wait_for_exit(4m) == 0 and folk.on_air() == folk.episode(2)
  })
}

test "the operator hears at the start that a slot has no repeat to fall back on" {
  with_station([jazz, airing("folk", 3)], () => {
    for file in ["jazz-1.mp3", "jazz-2.mp3", "folk-2.mp3"] { remove_file("library/{file}") }
    worker = start_worker()
    wait(1s)
    expect worker.stderr().lines().filter(line => line.contains("repeats")) == [
      "2027-03-01T090300Z_jazz: none of its repeats is in the library",
      "2027-03-01T090300Z_jazz: none of its repeats is intact",
    ]
  })
}

test "the operator hears at the start if the only repeat is there, but can't be read" {
  is_link = each(true, false)
  with_station([jazz], () => {
    for number in 1..=2 { remove_file("library/jazz-{number}.mp3") }
    if is_link {
      write_file("archive/jazz-2.mp3", jazz.episode(2))
      scenarios.main_host().edit_disk(disk => with Fs, Disk, FileInfo, FileControl = edit disk {
        file_details.make_symlink("../archive/jazz-2.mp3", "library/jazz-2.mp3") catch _ {
          panic("the name is free")
        }
      })
    } else {
      write_file("library/jazz-2.mp3/audio", jazz.episode(2))
    }

    worker = start_worker()
    wait(1s)
    expect worker.stderr().contains("its repeats")

    // Its last try can begin up to a second after airtime.
    expect worker.wait_for_exit(3m + 100ms) == 1
  })
}

test "a repeat is judged again at the cutoff, whatever was found at the start" {
  is_restored = each(true, false)
  with_station([jazz], () => {
    remove_file("library/jazz-1.mp3")
    if is_restored { write_file("library/jazz-2.mp3", "static") }
    worker = start_worker()
    wait(1s)
    expect worker.stderr().contains("none of its repeats is intact") == is_restored

    write_file("library/jazz-2.mp3", if is_restored { jazz.episode(2) } else { "static" })
    wait_until(121s)
    expect jazz.on_air() == if is_restored { some(jazz.episode(2)) } else { none }
  })
}

test "no download, repeat, stop or exit waits for the check of the library" {
  (news, folk) = (airing("news", 1), airing("folk", 5))
  is_stopped = each(true, false)
  with_station([news, jazz, folk], () => {
    Peers.has_published = true
    Peers.plan("primary", "folk", [:delayed(5s)])
    set_disk_fault(:stalled("library/jazz-2.mp3"))
    worker = start_worker()
    wait(1s)
    expect news.on_air() == news.episode(2) and jazz.on_air() == jazz.episode(3)

    if is_stopped {
      worker.signal(:term)
      expect worker.wait_for_exit(500ms) == 143
    } else {
      expect worker.wait_for_exit(5s) == 0
    }

    expect worker.stderr() == ""
  })
}
