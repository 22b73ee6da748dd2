// What --keep clears in a run without --watch.
import file_details
import server/scenarios {
  CommandResult, move_clock, read_file, run_command, set_disk_fault, wait, write_file,
}
import ./testing/fake_link { Link, LinkState, Show, save_schedule, unpublished, wide, with_link }
import ./testing/old_folders {
  deny, in_ready, is_whole, leave_folder, old_jazz, old_news, stall_removal,
}
import ./testing/station { command, start_worker, wait_until }
import ./testing/watched_station { show_of, tomorrow }

with scenarios, Link = LinkState {}

test "a folder is due only once more than the whole time has passed" (keep: Keep) {
  airtime = schedule.airtime_in(old_news) else panic("that's a slot's name")
  expect not is_due(old_news, keep, airtime - keep) and not is_due(old_news, keep, airtime)
  if keep < 1_000_000h {
    expect not is_due(old_news, keep, airtime + keep)
    expect is_due(old_news, keep, airtime + keep + 1us)
  }
}

test "a folder goes by the airtime in its name" {
  news = show_of("news", 1, tomorrow)
  (just_due, recent) = ("2027-02-27T085959Z_folk", "2027-02-27T090100Z_folk")
  with_link(wide, [news], () => {
    for slot in [old_news, just_due, recent, news.slot()] { leave_folder(slot) }
    expect run_command("{command} --keep 2d") == CommandResult {
      stdout: "{news.slot()} primary 7\n",
      stderr: "{old_news}: cleared\n{just_due}: cleared\n",
    }

    expect in_ready() == [recent, news.slot()] and is_whole(recent) and is_whole(news.slot())
  })
}

test "a damaged folder of any show goes, and what isn't a slot's folder stays without a word" {
  farm = "2020-03-02T060000Z_farm-report"
  others = [
    "2020-02-30T180000Z_news/audio",
    "2020-03-01T180000Z_news.saved/audio",
    "2020-03-03T180000Z_news",
    "2100-03-01T230000Z_jazz/audio",
  ]

  with_link(wide, [], () => {
    write_file("spool/ready/{farm}/audio", "")
    write_file("spool/ready/{farm}/cues/breaks.txt", "12:30\n")
    for path in others { write_file("spool/ready/{path}", path) }
    expect run_command("{command} --keep 1h") == CommandResult { stderr: "{farm}: cleared\n" }
    expect in_ready().size == 4 and others.all(path => read_file("spool/ready/{path}") == path)
  })
}

test "a link is neither cleared nor followed" {
  with_link(wide, [], () => {
    for slot in [old_news, "saved"] { leave_folder(slot) }
    scenarios.main_host().run_function(() => {
      {
        file_details.make_symlink("saved", "spool/ready/{old_jazz}")
        file_details.make_symlink("../saved", "spool/ready/{old_news}/more")
      } catch _ {
        panic("the disk is sound")
      }
    })

    expect run_command("{command} --keep 1h") == CommandResult { stderr: "{old_news}: cleared\n" }
    expect in_ready() == [old_jazz, "saved"] and is_whole("saved")
  })
}

test "nothing is cleared without --keep, with --check, or when the time is very long" {
  options = each("", "--check --keep 1h", "--keep 1000000h")
  with_link(wide, [], () => {
    leave_folder(old_news)
    expect run_command("{command} {options}") == CommandResult {} and is_whole(old_news)
  })
}

test "a time under an hour is refused" {
  keep = each("59m", "2m", "3599s", "0s", "-2d", "2", "soon")
  with_link(wide, [], () => {
    leave_folder(old_news)
    run = run_command("{command} --keep={keep} {each("", "--watch", "--check")}")
    expect run.exit_code == 2 and run.stdout == "" and run.stderr.contains("--keep")
    expect is_whole(old_news)
  })
}

test "a slot keeps its decision until it has left the schedule" {
  aired = show_of("news", 1, -tomorrow)
  with_link(wide, [aired], () => {
    leave_folder(aired.slot())
    line = "{aired.slot()} primary 7\n"
    expect run_command("{command} --keep 1h") == CommandResult {
      stdout: line,
      stderr: "{aired.slot()}: it's kept while it's in the schedule\n",
    }

    expect run_command(command) == CommandResult { stdout: line } and is_whole(aired.slot())

    save_schedule([])
    expect run_command("{command} --keep 1h").stderr == "{aired.slot()}: cleared\n"
  })
}

test "a folder that can't be removed is logged, and changes nothing else" {
  with_link(wide, [], () => {
    for slot in [old_news, old_jazz] { leave_folder(slot) }
    deny(["spool/ready/{old_news}{each("", "/audio")}"])
    run = run_command("{command} --keep 1h")
    [failed, cleared] = run.stderr.lines() else panic("each has one line")
    expect failed.starts_with("{old_news}: can't be cleared: ") and failed.ends_with("denied")
    expect cleared == "{old_jazz}: cleared" and run.exit_code == 0 and in_ready() == [old_news]
  })
}

test "no repeat waits for a folder whose disk has hung, but the exit does" {
  news = Show { ..show_of("news", 5, 20), episode: unpublished }
  with_link(wide, [news], () => {
    leave_folder(old_news)
    if each(true, false) {
      stall_removal(old_news)
    } else {
      set_disk_fault(:stalled("spool/ready/{old_news}"))
    }

    worker = start_worker("--keep 1h")
    wait_until(21s)
    expect news.has_repeat() and worker.wait_for_exit(1m) is none

    set_disk_fault(:ok)
    expect worker.wait_for_exit(1s) == 0 and in_ready() == [news.slot()]
  })
}

test "a stop finishes the folder that's going, and begins no other" {
  with_link(wide, [], () => {
    for slot in [old_news, old_jazz] { leave_folder(slot) }
    stall_removal(old_news)
    worker = start_worker("--keep 1h")
    wait(1s)
    worker.signal(:term)
    wait(1s)
    set_disk_fault(:ok)
    expect worker.wait_for_exit(500ms) == 143 and worker.stderr() == "{old_news}: cleared\n"
    expect in_ready() == [old_jazz] and is_whole(old_jazz)
  })
}

test "a folder that's no longer due, because the date was put back, stays" {
  today = "2027-03-01T070000Z_folk"
  with_link(wide, [], () => {
    for slot in [old_news, today] { leave_folder(slot) }
    stall_removal(old_news)
    worker = start_worker("--keep 1h")
    wait(1s)
    move_clock(-3h)
    set_disk_fault(:ok)
    expect worker.wait_for_exit(1s) == 0 and in_ready() == [today] and is_whole(today)
  })
}
