// Slots whose folders go from ready/ while the worker follows its schedule.
import server/scenarios { HostProcess, read_file, remove_file, set_disk_fault, wait }
import ./testing/by_hand { is_there, move_folder, remove_folder }
import ./testing/fake_link { Link, LinkState, Show, save_schedule, set_servers, wide, with_link }
import ./testing/old_folders { deny, leave_folder }
import ./testing/station { start_worker, wait_until }
import ./testing/watched_station { edit_at, show_of, with_watch }

with scenarios, Link = LinkState {}

// It airs at 85 s.
const jazz = show_of("jazz", 1, 25)

fn remove_at(since_nine: Duration, show: Show) {
  wait_until(since_nine)
  remove_folder("spool/ready/{show.slot()}")
}

fn losses_logged(worker: HostProcess, show: Show) -> Int {
  worker.stderr().count("{show.slot()}: its folder is gone\n")
}

test "a slot whose folder is removed gets the episode that the schedule now has" {
  listed = each(jazz, Show { ..jazz, episode: "8" })
  with_watch([jazz], worker => {
    edit_at(2s, [listed])
    remove_at(4s, jazz)
    wait_until(9s)
    expect losses_logged(worker, jazz) == 1 and listed.has_episode()

    wait_until(2m)
    expect worker.stdout() == "{jazz.slot()} primary 7\n{jazz.slot()} primary {listed.episode}\n"
    expect losses_logged(worker, jazz) == 1
  })
}

test "a slot whose folder is removed after its cutoff gets its repeat" {
  with_watch([jazz], worker => {
    remove_at(27s, jazz)
    wait_until(33s)
    expect jazz.has_repeat() and losses_logged(worker, jazz) == 1
    expect worker.stdout() == "{jazz.slot()} primary 7\n{jazz.slot()} repeat jazz\n"
  })
}

test "a slot whose folder is removed after its airtime is left alone" {
  with_watch([jazz], worker => {
    remove_at(87s, jazz)
    wait_until(3m)
    expect not is_there("spool/ready/{jazz.slot()}")
    expect worker.stdout().lines().size == 1 and worker.stderr() == ""
  })
}

test "a folder that went with ready/ counts as removed, and what was moved is untouched" {
  news = show_of("news", 1, 20)
  with_watch([jazz, news], worker => {
    set_servers(news, :not_found)
    wait_until(2s)
    decision = jazz.decision()
    move_folder("spool/ready", "archive")
    wait_until(3s)
    set_servers(news, :sends(100))
    wait_until(15s)
    expect jazz.has_episode() and news.has_episode() and worker.exit_code() is none
    expect losses_logged(worker, jazz) == 1 and losses_logged(worker, news) == 0
    expect decision is not none and read_file("archive/{jazz.slot()}/decision.json") == decision
    expect not is_there("archive/{news.slot()}")
  })
}

test "a damaged folder is left alone, and its slot is filled once it's removed" {
  // One that's damaged at the start is tried every ten seconds, and such a try may notice first.
  is_damaged_at_start = each(true, false)
  removed_at = 8s + 500ms * each(0..6)
  news = show_of("news", 1, 600)
  with_link(wide, [news], () => {
    leave_folder(news.slot())
    if is_damaged_at_start { remove_file("spool/ready/{news.slot()}/audio") }
    worker = start_worker("--watch")
    wait_until(2s)
    remove_file("spool/ready/{news.slot()}/audio")
    remove_at(removed_at, news)
    expect losses_logged(worker, news) == 0 and Link.transfers_of(news).is_empty()

    wait(5s)
    expect news.has_episode()
    wait(1m)
    expect losses_logged(worker, news) == 1 and Link.transfers_of(news).size == 1
    expect worker.stdout().lines().size == if is_damaged_at_start { 1 } else { 2 }
  })
}

test "a folder that goes just before its airtime is filled again, or the log says why not" {
  before_airtime = 10ms + 500ms * each(0..6)
  with_watch([jazz], worker => {
    remove_at(85s - before_airtime, jazz)
    wait(5s)
    is_too_late = worker.stderr().ends_with("its folder is gone, but its airtime has come\n")
    expect jazz.has_repeat() != is_too_late and (before_airtime < 1s or not is_too_late)
  })
}

test "a slot is filled again even if the schedule's disk has hung" {
  with_watch([jazz], worker => {
    wait_until(2500ms)
    set_disk_fault(:stalled("schedule.json"))
    remove_at(4100ms, jazz)
    wait(5s)
    expect losses_logged(worker, jazz) == 1 and jazz.has_episode()
  })
}

test "a ready/ that can't be listed is logged once" {
  with_watch([jazz], worker => {
    remove_at(4500ms, jazz)
    deny(["spool/ready"])
    wait_until(15s)
    deny([])
    wait_until(20s)
    expect worker.stderr().count("can't look for folders that have gone") == 1
    expect losses_logged(worker, jazz) == 1 and jazz.has_episode()
  })
}

test "a slot that's filled again is warned of, and its manifest interrupts no download" {
  folk = Show { ..show_of("folk", 30, 600), ignores_range: true }
  with_watch([jazz, folk], options: "--max-shows 1", worker => {
    wait_until(3s)
    set_servers(jazz, :not_found)
    remove_file("library/jazz")
    remove_at(4s, jazz)
    wait_until(33s)
    expect worker.stderr().contains("{jazz.slot()}: none of its repeats is intact")
    expect folk.has_episode() and Link.transfers_of(folk).size == 1
  })
}

type Position = Int where 0 <= it < 3
type Hundredths = Int where 0 <= it < 100

type Act =
  | remove(Position)
  | correct(Position)  // changes the episode, and removes the folder straight afterward
  | damage(Position)
  | relist(Position)  // takes the slot out of the schedule and puts it back
  | remove_ready

// Each comes ten seconds after the last, so the later ones fall after some cutoffs and airtimes.
type Acts = List<(Act, Hundredths)> where 1 <= it.size <= 6

// What should be seen of a slot.
data Tracked { show: Show, decision: Text?, is_gone: Bool = false, losses: Int = 0 }

fn Tracked.lose(edit self, second: Int) {
  remove_folder("spool/ready/{@show.slot()}")
  (@decision, @is_gone) = (none, true)
  if second < @show.cutoff + 60 { @losses += 1 }
}

fn Tracked.check(edit self, second: Int, worker: HostProcess) {
  expect losses_logged(worker, @show) == @losses
  if replace(edit @is_gone, false) and second < @show.cutoff + 60 {
    expect if second < @show.cutoff { @show.has_episode() } else { @show.has_repeat() }
    @decision = @show.decision()
  }

  expect @show.decision() == @decision
}

test "a slot whose folder goes before its airtime is filled by the current schedule, and no other" (
  acts: Acts,
) {
  set_time_limit(120s)
  shows = [-12, 38, 600].map(cutoff => show_of("due-{cutoff}", 1, cutoff))
  with_watch(shows, worker => {
    wait_until(5s)
    var slots = shows.map(show => Tracked { show, decision: show.decision() })
    for step, (act, lag) in acts {
      second = 10 * step + 10
      wait_until(1s * second + 10ms * lag)
      if act is :correct(at) {
        slots[at].show.episode = "v{step}"
        save_schedule(slots.map(slot => copy slot.show))
      }

      match act {
        :remove(at) | :correct(at) => slots[at].lose(second)
        :damage(at) => remove_file("spool/ready/{shows[at].slot()}/audio")
        :relist(at) => {
          listed = slots.map(slot => copy slot.show)
          save_schedule(listed.filter(show => show.name != shows[at].name))
          wait(2s)
          save_schedule(listed)

          // An aired slot that's listed with no folder gets a repeat, as it does at the start.
          if slots[at].decision is none {
            wait(2s)
            expect shows[at].has_repeat()
            slots[at].decision = shows[at].decision()
          }
        }
        :remove_ready => {
          remove_folder("spool/ready")
          for edit slot in slots { slot.lose(second) }
        }
      }

      wait(5s)
      for edit slot in slots { slot.check(second, worker) }
    }
  })
}
