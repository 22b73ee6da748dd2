// A spool that's moved, removed or replaced under its worker.
import server/scenarios { Peers, set_disk_fault, set_peer, wait, write_file }
import ./testing/by_hand { Loss, is_there, lose_folder, move_folder }
import ./testing/fake_distributor { Distributor, Fault }
import ./testing/fake_link { Link, LinkState, Show, set_servers, unpublished, wide, with_link }
import ./testing/old_folders { deny, leave_folder, old_news, stall_removal }
import ./testing/station { airing, start_worker, wait_until, with_station }
import ./testing/watched_station { show_of }

with scenarios, Peers = Distributor {}, Link = LinkState {}

const jazz = airing("jazz", 2)

test "a forgotten worker doesn't cut short what the next one hands over" (loss: Loss) {
  with_station([jazz], () => {
    set_peer("mirror", :down)
    Peers.plan("primary", "jazz", List.filled(9, Fault.status(404)))
    first = start_worker("--watch")
    wait_until(1300ms)
    lose_folder("spool", loss)
    second = start_worker("--watch")

    wait_until(5s)
    Peers.faults.clear()
    Peers.plan("primary", "jazz", [:delayed(2s), :delayed_and_cut(4s, 12)])
    wait_until(7s)
    first_exit = first.exit_code()

    wait_until(30s)
    expect jazz.on_air() == jazz.episode(3) and second.exit_code() is none
    expect first_exit == 2 and first.stderr().contains("the spool is gone") and first.stdout() == ""
  })
}

test "a download that's under way when the spool goes is left to the next worker" (loss: Loss) {
  news = show_of("news", 6, 20)
  with_link(wide, [news], () => {
    set_servers(news, :sends(100))
    first = start_worker()
    wait_until(2s)
    lose_folder("spool", loss)
    second = start_worker()
    expect first.wait_for_exit(5s) == 2 and first.stdout() == ""
    expect second.wait_for_exit(7s) == 0 and second.stdout() == "{news.slot()} primary 7\n"
    expect news.has_episode()
  })
}

test "a worker that has found its spool gone says so, even if it's put back as it stops" {
  with_link(wide, [], () => {
    stall_removal(old_news)
    worker = start_worker("--watch --keep 1h")
    wait(500ms)
    move_folder("spool", "archive")
    wait(1s)
    move_folder("archive", "spool")
    set_disk_fault(:ok)
    expect worker.wait_for_exit(4s) == 2 and worker.stderr().ends_with("the spool is gone\n")
  })
}

test "a new spool is noticed even if its ready/ can't be read" {
  with_link(wide, [], () => {
    worker = start_worker("--watch")
    wait(500ms)
    move_folder("spool", "archive")
    leave_folder(old_news)
    deny(["spool/ready"])
    expect worker.wait_for_exit(5s) == 2 and worker.stderr().ends_with("the spool is gone\n")
  })
}

// A show that takes this long to send, or that gets a repeat if it isn't published.
data Drawn { seconds: Seconds, cutoff: Cutoff, is_published: Bool }
type Seconds = Int where 1 <= it <= 12
type Cutoff = Int where 1 <= it <= 20
type DrawnShows = List<Drawn> where it.size <= 4
type Tenths = Int where 1 <= it <= 150

// Every file in the spool, with what it holds.
fn spool_files() -> Map<Text, List<u8>> {
  var files = scenarios.main_host().edit_disk(disk => copy disk.files)
  files.retain((path, _) => path.starts_with("spool/"))
  files
}

test "whenever its spool goes, a worker soon stops, and changes nothing in the one that's there" (
  drawn: DrawnShows,
  lost_at: Tenths,
  loss: Loss,
  is_watching: Bool,
  is_replaced: Bool,
) {
  set_time_limit(120s)
  shows = List.filled_by(drawn.size, at => {
    show = show_of("show-{at}", drawn[at].seconds, drawn[at].cutoff)
    if drawn[at].is_published { show } else { Show { ..show, episode: unpublished } }
  })

  with_link(wide, shows, () => {
    for show in shows { set_servers(show, :sends(100)) }
    worker = start_worker(if is_watching { "--watch --keep 1h" } else { "--keep 1h" })
    wait(100ms * lost_at + 60ms)
    if worker.exit_code() is not none { return }

    // The other worker has a draft from each source, and an old folder that it means to keep.
    lose_folder("spool", loss)
    if is_replaced {
      leave_folder(old_news)
      for show in shows {
        for source in ["primary", "mirror", "repeat"] {
          write_file("spool/.drafts/{show.slot()}/{source}/audio", "the other worker's")
        }
      }
    }

    others = spool_files()
    exit_code = worker.wait_for_exit(5s)
    expect spool_files() == others
    expect exit_code == 2 and worker.stderr().ends_with("the spool is gone\n")
    expect is_replaced or not is_there("spool")
  })
}
