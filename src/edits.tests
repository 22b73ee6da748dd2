// Edits to slots that stay in a watched schedule.
import server/scenarios { kill, set_disk_fault, wait, write_file }
import ./testing/fake_link { Link, LinkState, Show, set_servers, unpublished }
import ./testing/station { has_drafts, set_free_bytes, start_worker, wait_until, warned_of }
import ./testing/watched_station {
  changes_logged, edit_at, show_of, tomorrow, with_repeat, with_watch,
}

with scenarios, Link = LinkState {}

test "a download carries on as other slots are added, and as its repeats change" {
  jazz = Show { ..show_of("jazz", 60, tomorrow), ignores_range: true }
  (later, tonight) = (show_of("later", 5, 2 * tomorrow), show_of("tonight", 5, tomorrow / 2))
  with_watch([jazz], [later, tonight], worker => {
    edit_at(10s, [jazz, later])
    edit_at(20s, [jazz, later, tonight])
    edit_at(30s, [with_repeat(jazz, "other"), later, tonight])
    wait_until(62s)
    expect [jazz, later, tonight].all(show => show.has_episode())
    expect worker.stdout()
      == [later, tonight, jazz].map(show => "{show.slot()} primary 7\n").join("")
    expect Link.transfers_of(jazz).size == 1
    expect changes_logged(worker).last() == "0 added, 0 removed, 1 changed"
  })
}

test "adding or changing an urgent slot that's unpublished interrupts no download" {
  jazz = show_of("jazz", 40, tomorrow)
  news = Show { ..show_of("news", 5, 60), episode: unpublished }
  with_watch([jazz], [news], "--max-shows 1", _ => {
    edit_at(10s, [jazz, news])
    edit_at(20s, [jazz, Show { ..news, primary: "moved" }])
    wait_until(61s)
    expect Link.transfers_of(jazz).size == 1 and jazz.has_episode() and news.has_repeat()
  })
}

test "a slot never gets an episode that was taken away during its download" {
  news = show_of("news", 20, 60)
  with_watch([news], worker => {
    edit_at(10s, [Show { ..news, episode: unpublished }])
    wait_until(59s)
    expect news.decision() is none and not has_drafts()
    wait_until(61s)
    expect news.has_repeat() and not worker.stderr().contains("can't be filled")
  })
}

test "a new episode or address starts the download afresh" {
  news = show_of("news", 20, 600)
  edited = each(Show { ..news, episode: "8" }, Show { ..news, primary: "moved" })
  with_watch([news], worker => {
    edit_at(10s, [edited])
    wait_until(33s)
    expect edited.has_episode()
    expect Link.transfers_of(news).map(one => (one.server, one.from))
      == [(news.primary, 0), (edited.primary, 0)]
    expect worker.stderr() == "the schedule changed: 0 added, 0 removed, 1 changed\n"
  })
}

test "a decided slot keeps what it has, and is printed again only when it comes back" {
  jazz = show_of("jazz", 4, tomorrow)
  eighth = Show { ..jazz, episode: "8" }
  line = "{jazz.slot()} primary 7\n"
  with_watch([jazz], worker => {
    wait_until(5s)
    decision = jazz.decision()
    edit_at(10s, [eighth])
    edit_at(15s, [Show { ..eighth, primary: "moved" }])
    edit_at(20s, [])
    edit_at(30s, [eighth])
    expect worker.stdout() == line

    wait_until(40s)
    expect worker.stdout() == line + line
    expect jazz.has_episode() and jazz.decision() == decision and Link.transfers_of(jazz).size == 1
    expect worker.stderr().lines() == [
      "the schedule changed: 0 added, 0 removed, 1 changed",
      "{jazz.slot()}: it's already decided",
      "the schedule changed: 0 added, 0 removed, 1 changed",
      "the schedule changed: 0 added, 1 removed, 0 changed",
      "the schedule changed: 1 added, 0 removed, 0 changed",
    ]
  })
}

test "repeats that changed during a download are the ones used at its cutoff" {
  news = show_of("news", 600, 30)
  with_watch([news], worker => {
    edit_at(10s, [with_repeat(news, "other")])
    wait_until(30_500ms)
    expect worker.stdout() == "{news.slot()} repeat other\n"
  })
}

test "a slot that's waiting for an intact repeat gets one as soon as it's listed" {
  news = Show { ..show_of("news", 5, 20), episode: unpublished }
  with_watch([news], worker => {
    write_file("library/news", "s" + news.repeat()[1..])
    write_file("library/other", news.repeat())
    edit_at(30s, [Show { ..news, repeat_files: ["news", "other"] }])
    expect news.decision() is none
    wait_until(32s)
    expect worker.stdout() == "{news.slot()} repeat other\n"
  })
}

test "a slot that was left empty gets one more try each time that its repeats change" {
  news = Show { ..show_of("news", 5, each(-999, -55)), repeat_files: ["lost"] }
  with_watch([news], worker => {
    wait_until(10s)
    tries = worker.stderr().count("can't be filled")
    edit_at(10s, [Show { ..news, episode: "8" }])
    edit_at(20s, [Show { ..news, repeat_files: ["also-lost"] }])
    expect worker.stderr().count("can't be filled") == tries

    edit_at(60s, [with_repeat(news, "found")])
    edit_at(70s, [with_repeat(news, "too-late")])
    wait_until(80s)
    expect worker.stderr().count("can't be filled") == tries + 1
    expect worker.stdout() == "{news.slot()} repeat found\n"
  })
}

test "an added slot's repeat gets room from the latest download" {
  (jazz, folk) = (show_of("jazz", 60, tomorrow), show_of("folk", 60, 2 * tomorrow))
  news = Show { ..show_of("news", 5, 20), episode: unpublished, repeat_size: 400 }
  with_watch([folk], [jazz, news], _ => {
    edit_at(1s, [folk, jazz, news])
    wait_until(15s)
    for show in [jazz, folk] { set_servers(show, :silent) }
    wait_until(16s)
    set_free_bytes(0)
    wait_until(21s)
    expect news.has_repeat() and jazz.held() > 1000 and folk.held() == 0
  })
}

test "once a change is logged, a hand-over that it forbids has either ended or never happens" {
  // The slow disk has the edit fall before, in and after each step of the hand-over.
  edit_time = 4s + 1s * each(0..12)
  is_repeat = each(true, false)
  is_removed = each(true, false)
  news = if is_repeat { show_of("news", 600, 5) } else { show_of("news", 5, 600) }
  with_watch([news], worker => {
    edited = if is_repeat { with_repeat(news, "other") } else { Show { ..news, episode: "8" } }
    wait_until(3s)
    set_disk_fault(:slow(1500ms), optional: true)
    edit_at(edit_time, [edited].filter(_ => not is_removed))
    while changes_logged(worker).is_empty() { wait(20ms) }

    earlier = news.decision()
    wait_until(50s)
    if earlier is not none or is_removed {
      expect news.decision() == earlier
    } else {
      expect worker.stdout().ends_with(if is_repeat { " repeat other\n" } else { " primary 8\n" })
    }

    expect worker.stderr().contains("it's already decided")
      == (earlier is not none and not is_repeat and not is_removed)
    expect not has_drafts()
  })
}

test "slots are warned of at the start, when they're added and when their repeats change" {
  [news, jazz, folk, soul] = ["news", "jazz", "folk", "soul"].map(name => {
    Show { ..show_of(name, 5, tomorrow), episode: unpublished }
  }) else panic("there are four")

  done = show_of("done", 1, tomorrow)
  with_watch([news, jazz, done], [folk, soul], worker => {
    wait_until(5s)
    write_file("library/news", "static")  // It was intact when it was last read.
    listed = [jazz, folk, done].map(show => Show { ..show, repeat_files: ["news"] }) + [soul, news]
    edit_at(10s, listed)
    edit_at(20s, listed.reversed())
    wait_until(30s)
    expect warned_of(worker) == [jazz, folk].map(show => show.slot())

    kill()
    restarted = start_worker("--watch")
    wait(1s)
    expect warned_of(restarted) == [news, folk, jazz].map(show => show.slot())
  })
}

test "no edit waits for the check of the library, which drops repeats that are taken away" {
  news = Show { ..show_of("news", 5, tomorrow), episode: unpublished }
  with_watch([], [news], worker => {
    write_file("library/news", "static")
    set_disk_fault(:stalled("library/news"))
    edit_at(10s, [news])
    edit_at(20s, [with_repeat(news, "other")])
    wait_until(25s)
    expect changes_logged(worker).size == 2

    set_disk_fault(:ok)
    wait(5s)
    expect warned_of(worker).is_empty()
  })
}
