// A worker that keeps running, as slots join and leave its schedule.
import io
import server/scenarios { CommandResult, remove_file, run_command, write_file }
import ./testing/fake_link { Link, LinkState, Show, schedule_of, unpublished }
import ./testing/schedules { write_schedule }
import ./testing/station { command, has_drafts, wait_until }
import ./testing/watched_station { changes_logged, edit_at, show_of, tomorrow, with_watch }

with scenarios, Link = LinkState {}

test "it outlasts its work, takes up a file that's renamed over the schedule, and stops as usual" {
  jazz = show_of("jazz", 5, tomorrow)
  with_watch([], [jazz], worker => {
    wait_until(10s)
    write_file("edited.json", schedule_of([jazz]))
    scenarios.main_host().run_function(() => {
      io.rename("edited.json", "schedule.json") catch _ { panic("the disk is sound") }
    })

    wait_until(21s)
    expect jazz.has_episode()

    edit_at(30s, [jazz])
    wait_until(40s)
    line = "{jazz.slot()} primary 7\n"
    expect run_command("{command} --check") == CommandResult { stdout: line }

    wait_until(60s)
    expect worker.exit_code() is none
    worker.signal(:term)
    expect worker.wait_for_exit(500ms) == 143 and worker.stdout() == line
    expect worker.stderr() == "the schedule changed: 1 added, 0 removed, 0 changed\n"
  })
}

test "a later show pauses for one that's added, and then resumes" {
  (jazz, news) = (show_of("jazz", 60, tomorrow), show_of("news", 10, 60))
  with_watch([jazz], [news], "--max-shows 1", _ => {
    edit_at(10s, [jazz, news])
    wait_until(26s)
    expect news.has_episode()

    wait_until(75s)
    [first, second] = Link.transfers_of(jazz) else panic("it paused once")
    urgent = Link.transfers_of(news)[0]
    expect first.ended == urgent.began and urgent.ended == second.began
    expect second.from == first.to and jazz.has_episode()
  })
}

test "ties follow the newest schedule's order" {
  (jazz, folk) = (show_of("jazz", 20, tomorrow), show_of("folk", 20, tomorrow))
  with_watch([jazz, folk], options: "--max-shows 1", worker => {
    edit_at(10s, [folk, jazz])
    wait_until(33s)
    expect folk.has_episode() and not jazz.has_episode()
    expect changes_logged(worker) == ["0 added, 0 removed, 0 changed"]
  })
}

test "slots that are added after their cutoff get repeats at once, and aired ones latest first" {
  (late, on_air, aired) =
    (show_of("late", 5, 0), show_of("on-air", 5, -60), show_of("aired", 5, -999))
  with_watch([], [late, on_air, aired], worker => {
    edit_at(10s, [aired, on_air, late])
    wait_until(12s)
    expect [late, on_air, aired].all(show => show.has_repeat())
    expect worker.stdout().lines().filter(line => line.contains("air"))
      == ["{on_air.slot()} repeat on-air", "{aired.slot()} repeat aired"]
  })
}

test "a removed slot's calls end, its files go, and it's never decided" {
  news = show_of("news", 20, 60)
  with_watch([news], worker => {
    edit_at(10s, [])
    expect has_drafts()
    wait_until(16s)
    expect Link.shows_calling() == 0 and not has_drafts()

    wait_until(3m)
    expect news.decision() is none and worker.stdout() == ""
    expect worker.stderr() == "the schedule changed: 0 added, 1 removed, 0 changed\n"
  })
}

test "each bad version is logged once, and no part of it is taken up" {
  news = Show { ..show_of("news", 5, 60), episode: unpublished }
  jazz = show_of("jazz", 5, tomorrow)
  with_watch([news], [jazz], worker => {
    wait_until(10s)
    whole = schedule_of([news])
    write_file("schedule.json", whole.first_bytes(whole.size / 2))
    wait_until(20s)
    remove_file("schedule.json")
    wait_until(30s)
    twice = [news, news, jazz].map(show => show.booking())
    write_schedule([news.listing(), jazz.listing()], twice)
    wait_until(61s)
    expect news.has_repeat()

    edit_at(70s, [news, jazz])
    expect Link.transfers_of(jazz).is_empty() and changes_logged(worker).is_empty()
    wait_until(80s)
    expect jazz.has_episode() and changes_logged(worker) == ["1 added, 0 removed, 0 changed"]
    expect worker.stderr().lines().filter(line => line.contains("keeping")) == [
      `keeping the last schedule: "schedule.json" must be JSON, but ends too soon`,
      `keeping the last schedule: "./schedule.json": no such file or folder`,
      "keeping the last schedule: the slot {news.slot()} is listed twice",
    ]
  })
}

test "the last good schedule is a new version when it's put back after a bad one" {
  with_watch([], worker => {
    wait_until(10s)
    write_file("schedule.json", "")
    edit_at(20s, [])
    wait_until(30s)
    expect changes_logged(worker) == ["0 added, 0 removed, 0 changed"]
  })
}

test "no repeat or stop waits for a schedule whose disk has hung" {
  news = Show { ..show_of("news", 5, 20), episode: unpublished }
  with_watch([news, show_of("jazz", 60, tomorrow)], worker => {
    wait_until(10_500ms)
    scenarios.set_disk_fault(:stalled("schedule.json"))
    wait_until(21s)
    worker.signal(:term)
    expect news.has_repeat() and worker.wait_for_exit(500ms) == 143 and not has_drafts()
  })
}
