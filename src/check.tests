// What --check says, when no server can be reached.
import server/scenarios {
  CommandResult, remove_file, run_command, set_disk_fault, start_command, wait, write_file,
}
import ./testing/old_folders { old_news }
import ./testing/schedules { Listing, Recording, booking, write_schedule }
import ./testing/station { plain_command, with_schedule }

with scenarios

const check_command = "{plain_command} --check"

const shows = [show("news", ["news-1.mp3", "news-2.mp3"]), show("jazz", ["jazz-1.mp3"])]

fn show(name: Str, files: [Str]) -> Listing {
  Listing { show: name, repeats: files.map(file => Recording { file, audio: "old {file}" }) }
}

// Expects it to leave the disk alone.
fn run_check() -> CommandResult {
  changes = scenarios.main_host().edit_disk(disk => disk.changes_tried)
  run = run_command(check_command)
  expect scenarios.main_host().edit_disk(disk => disk.changes_tried) == changes
  run
}

test "with no spool, every slot is waiting, earliest first and with ties in the schedule's order" {
  slots = [
    booking("news", "9", "2100-03-02T18:00:00Z"),
    booking("news", "8", "2100-03-01T18:00:00-05:00"),
    booking("jazz", "3", "2100-03-01T23:00:00Z"),
    booking("news", "7", "2020-03-01T18:00:00Z"),
  ]

  with_schedule(shows, slots, () => {
    run = run_check()
    expect run.exit_code == 0 and run.stderr == ""
    expect run.stdout.lines() == [
      "2020-03-01T180000Z_news waiting 7",
      "2100-03-01T230000Z_news waiting 8",
      "2100-03-01T230000Z_jazz waiting 3",
      "2100-03-02T180000Z_news waiting 9",
    ]
  })
}

test "a decided slot has its usual line, whatever has become of its episode and its repeats" {
  with_schedule(shows, [booking("news", "7", "2020-03-01T18:00:00Z")], () => {
    decided = run_command(plain_command).stdout
    write_schedule(shows, [
      booking("jazz", "3", "2100-03-01T23:00:00Z"),
      booking("news", "70", "2020-03-01T13:00:00-05:00"),
    ])
    write_file("library/news-1.mp3", "old ne")
    write_file("library/news-2.mp3", "")
    expect decided == "{old_news} repeat news-1.mp3\n"
    expect run_check() == CommandResult { stdout: "{decided}2100-03-01T230000Z_jazz waiting 3\n" }
  })
}

test "a slot is damaged if the worker couldn't fill it, and for the same reason" {
  file = "spool/ready/{old_news}/{each("audio", "decision.json")}"
  is_removed = each(true, false)
  with_schedule(shows, [booking("news", "7", "2020-03-01T18:00:00Z")], () => {
    expect run_command(plain_command).exit_code == 0
    if is_removed { remove_file(file) } else { write_file(file, "") }
    complaints = run_command(plain_command).stderr

    write_schedule(shows, [
      booking("jazz", "3", "2100-03-01T23:00:00Z"),
      booking("news", "70", "2020-03-01T18:00:00Z"),
    ])
    expect complaints.starts_with("{old_news}: can't be filled: ")
    expect run_check() == CommandResult {
      exit_code: 1,
      stdout: "{old_news} damaged 70\n2100-03-01T230000Z_jazz waiting 3\n",
      stderr: "{complaints.lines()[0]}\n",
    }
  })
}

test "a waiting slot with no intact repeat is warned of, even after its cutoff" {
  year = each(2020, 2100)
  with_schedule(
    shows,
    [booking("jazz", "3", "{year}-03-02T18:00:00Z"), booking("news", "7", "2020-03-01T18:00:00Z")],
    () => {
      for file in ["jazz-1.mp3", "news-1.mp3"] { write_file("library/{file}", "static") }
      expect run_check() == CommandResult {
        exit_code: 1,
        stdout: "{old_news} waiting 7\n{year}-03-02T180000Z_jazz waiting 3\n",
        stderr: "{year}-03-02T180000Z_jazz: none of its repeats is intact\n",
      }
    },
  )
}

test "--check reads each file once" {
  slots = [
    booking("jazz", "1", "2100-03-01T18:00:00Z"),
    booking("news", "1", "2100-03-02T18:00:00Z"),
    booking("jazz", "2", "2100-03-03T18:00:00Z"),
  ]

  with_schedule(shows, slots, () => {
    // The file is restored while the check is held up between its two slots.
    write_file("library/jazz-1.mp3", "static")
    set_disk_fault(:stalled("library/news-1.mp3"))
    checker = start_command(check_command)
    wait(1s)
    write_file("library/jazz-1.mp3", "old jazz-1.mp3")
    set_disk_fault(:ok)
    expect checker.wait_for_exit(1s) == 1 and checker.stderr().count("is intact") == 2
  })
}

test "--check refuses a schedule with a mistake, and prints none of it" {
  with_schedule(
    shows,
    [booking("news", "7", "2020-03-01T18:00:00Z"), booking("nwes", "8", "2100-03-01T18:00:00Z")],
    () => {
      run = run_check()
      expect run.exit_code == 2 and run.stdout == "" and run.stderr.contains("nwes")
    },
  )
}

test "--check works beside a running worker" {
  with_schedule(
    shows,
    [booking("news", "7", "2020-03-01T18:00:00Z"), booking("jazz", "3", "2027-03-01T09:11:00Z")],
    () => {
      worker = start_command(plain_command)
      wait(1s)
      expect run_check() == CommandResult {
        stdout: "{old_news} repeat news-1.mp3\n2027-03-01T091100Z_jazz waiting 3\n",
      }

      expect worker.wait_for_exit(1m) == 0
      expect run_check() == CommandResult { stdout: worker.stdout() }
    },
  )
}

test "--check finds nothing wrong with a spool that's a plain file, though no worker can start" {
  with_schedule(shows, [booking("news", "7", "2020-03-01T18:00:00Z")], () => {
    write_file("spool", "a plain file\n")
    expect run_check() == CommandResult { stdout: "{old_news} waiting 7\n" }

    run = run_command(plain_command)
    expect run.exit_code == 2 and run.stdout == "" and run.stderr.contains("spool")
  })
}
