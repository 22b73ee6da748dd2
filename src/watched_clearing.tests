// What --keep clears in a worker that keeps running.
import server/scenarios { HostProcess, set_disk_fault, wait }
import ./testing/fake_link { Link, LinkState, Show, set_servers, unpublished, wide, with_link }
import ./testing/old_folders {
  deny, in_ready, is_whole, leave_folder, old_jazz, old_news, stall_removal,
}
import ./testing/station { has_drafts, start_worker, wait_until }
import ./testing/watched_station { edit_at, show_of, tomorrow, with_watch }

with scenarios, Link = LinkState {}

const watch_and_keep = "--watch --keep 1h"

fn lines_about(worker: HostProcess, slot: Str) -> List<Text> {
  log = worker.stderr()
  log.lines().filter_map(line => line.strip_prefix("{slot}: ").map(rest => "{rest}"))
}

// test/real_clearing.py has 5,000 old folders.
test "old folders go at once, a recent one when it's due, and the repeat is on time" {
  news = Show { ..show_of("news", 5, 1), episode: unpublished }
  recent = "2027-03-01T080020Z_folk"
  aired = List.filled_by(50, n => "2020-03-01T180000Z_show-{n}")
  with_link(wide, [news], () => {
    for slot in aired + [recent] { leave_folder(slot) }
    worker = start_worker(watch_and_keep)
    wait_until(3s)
    expect news.has_repeat()

    wait_until(19_900ms)
    expect in_ready() == [recent, news.slot()] and is_whole(recent)

    wait_until(80s)
    expect in_ready() == [news.slot()]
    expect (aired + [recent]).all(slot => lines_about(worker, slot) == ["cleared"])
  })
}

test "without --keep, a worker that keeps running clears nothing" {
  with_watch([], worker => {
    leave_folder(old_news)
    wait_until(2m)
    expect is_whole(old_news) and worker.stderr() == ""
  })
}

test "a folder that can't be removed is logged once, and goes when it can" {
  with_watch([], options: "--keep 1h", worker => {
    for slot in [old_news, old_jazz] { leave_folder(slot) }
    deny(["spool/ready/{old_news}{each("", "/audio")}"])
    wait_until(2m)
    expect in_ready() == [old_news]

    deny([])
    wait_until(3m)
    [failed, cleared] = lines_about(worker, old_news) else panic("it has two lines")
    expect failed.starts_with("can't be cleared: ") and cleared == "cleared"
    expect in_ready().is_empty()
  })
}

test "a ready/ that can't be listed is logged once, and cleared when it can be" {
  with_watch([], options: "--keep 1h", worker => {
    wait_until(1s)
    leave_folder(old_news)
    deny(["spool/ready"])
    wait_until(2m)
    deny([])
    wait_until(3m)
    [failed, cleared] = worker.stderr().lines() else panic("there are two lines")
    expect failed.starts_with("can't look for folders") and cleared == "{old_news}: cleared"
  })
}

test "a due folder stays while its slot is listed, and goes within a minute of its leaving" {
  aired = show_of("news", 1, -tomorrow)
  with_watch([aired], options: "--keep 1h", worker => {
    wait_until(1s)
    decision = aired.decision()
    edit_at(2m, [])
    expect aired.has_repeat() and aired.decision() == decision

    wait_until(3m)
    expect in_ready().is_empty() and worker.stdout().lines().size == 1
    expect lines_about(worker, aired.slot()) == ["it's kept while it's in the schedule", "cleared"]
  })
}

test "a slot that comes back before its folder's turn keeps its decision" {
  aired = show_of("news", 1, -tomorrow)
  with_watch([], [aired], "--keep 1h", worker => {
    wait_until(1s)
    leave_folder(aired.slot())
    stall_removal(old_news)
    edit_at(20s, [aired])
    wait_until(25s)
    set_disk_fault(:ok)
    wait_until(2m)
    expect in_ready() == [aired.slot()] and is_whole(aired.slot())
    expect worker.stdout() == "{aired.slot()} primary 7\n"
  })
}

test "a slot that comes back as its folder goes waits for that, and no other repeat does" {
  (aired, older, on_air) =
    (show_of("news", 1, -tomorrow), show_of("folk", 1, -2 * tomorrow), show_of("jazz", 1, -60))
  with_watch([], [aired, older, on_air], "--keep 1h", worker => {
    wait_until(1s)
    leave_folder(aired.slot())
    stall_removal(aired.slot())
    edit_at(20s, [aired, older])
    edit_at(25s, [aired, older, on_air])
    wait_until(27s)
    expect older.has_repeat() and on_air.has_repeat() and not worker.stdout().contains("news")

    set_disk_fault(:ok)
    wait_until(28s)
    expect aired.has_repeat() and lines_about(worker, aired.slot()) == ["cleared"]
  })
}

test "a stop removes the drafts even if a folder's removal has hung" {
  jazz = show_of("jazz", 60, tomorrow)
  with_link(wide, [jazz], () => {
    set_servers(jazz, :sends(100))
    stall_removal(old_news)
    worker = start_worker(each("--keep 1h", watch_and_keep))
    wait(5s)
    expect has_drafts()

    worker.signal(:term)
    expect worker.wait_for_exit(5500ms) == 143 and not has_drafts()
  })
}
