// Slots whose folders go from ready/ while the worker follows its schedule.
import server/scenarios { HostProcess, read_file }
import ./by_hand { is_there, move_folder, remove_folder }
import ./fake_link { Link, LinkState, Show, set_servers }
import ./station { wait_until }
import ./watched_station { edit_at, show_of, with_watch }

with scenarios, Link = LinkState {}

// It airs at 85 s.
const jazz = show_of("jazz", 1, 25)

fn remove_at(since_nine: Duration, show: Show) {
  wait_until(since_nine)
  remove_folder("spool/ready/{show.slot()}")
}

fn losses_logged(worker: HostProcess, show: Show) -> Int {
  worker.stderr().count("{show.slot()}: its folder is gone\n")
}

test "a slot whose folder is removed gets the episode that the schedule now has" {
  listed = each(jazz, Show { ..jazz, episode: "8" })
  with_watch([jazz], worker => {
    edit_at(2s, [listed])
    remove_at(4s, jazz)
    wait_until(9s)
    expect losses_logged(worker, jazz) == 1 and listed.has_episode()

    wait_until(2m)
    expect worker.stdout() == "{jazz.slot()} primary 7\n{jazz.slot()} primary {listed.episode}\n"
    expect losses_logged(worker, jazz) == 1
  })
}

test "a slot whose folder is removed after its cutoff gets its repeat" {
  with_watch([jazz], worker => {
    remove_at(27s, jazz)
    wait_until(33s)
    expect jazz.has_repeat() and losses_logged(worker, jazz) == 1
    expect worker.stdout() == "{jazz.slot()} primary 7\n{jazz.slot()} repeat jazz\n"
  })
}

test "a slot whose folder is removed after its airtime is left alone" {
  with_watch([jazz], worker => {
    remove_at(87s, jazz)
    wait_until(3m)
    expect not is_there("spool/ready/{jazz.slot()}")
    expect worker.stdout().lines().size == 1 and worker.stderr() == ""
  })
}

test "a folder that went with ready/ counts as removed, and what was moved is untouched" {
  news = show_of("news", 1, 20)
  with_watch([jazz, news], worker => {
    set_servers(news, :not_found)
    wait_until(2s)
    decision = jazz.decision()
    move_folder("spool/ready", "archive")
    wait_until(3s)
    set_servers(news, :sends(100))
    wait_until(15s)
    expect jazz.has_episode() and news.has_episode() and worker.exit_code() is none
    expect losses_logged(worker, jazz) == 1 and losses_logged(worker, news) == 0
    expect decision is not none and read_file("archive/{jazz.slot()}/decision.json") == decision
    expect not is_there("archive/{news.slot()}")
  })
}
