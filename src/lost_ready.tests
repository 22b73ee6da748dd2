// A ready/ that's moved or removed under its worker.
import file_details
import server/scenarios { read_file, remove_file, run_command, wait, write_file }
import ./testing/by_hand { Loss, is_there, lose_folder }
import ./testing/fake_link { Link, LinkState, Show, set_servers, unpublished, wide, with_link }
import ./testing/station { command, start_worker, wait_until }
import ./testing/watched_station { show_of, with_watch }

with scenarios, Link = LinkState {}

test "a show that's published after ready/ has gone is downloaded once, into a new one" (
  loss: Loss,
) {
  news = show_of("news", 1, 25)
  with_watch([news], worker => {
    set_servers(news, :not_found)
    wait_until(2s)
    lose_folder("spool/ready", loss)
    wait_until(3s)
    set_servers(news, :sends(100))
    wait_until(15s)
    expect news.has_episode()
    expect Link.transfers_of(news).map(one => copy one.server).sorted() == ["mirror", "primary"]
    expect worker.exit_code() is none and worker.stderr().count("ready/ is missing") == 1
  })
}

test "a ready/ that can't be made again is logged once, and made when it can be" {
  with_watch([], worker => {
    wait_until(1500ms)
    lose_folder("spool/ready", :removed)
    write_file("spool/ready", "This is in the way.")
    wait_until(20s)
    remove_file("spool/ready")
    wait_until(22s)
    [failed, made] = worker.stderr().lines() else panic("there are two lines")
    expect failed.starts_with("ready/ is missing, and can't be made again: ")
    expect made == "ready/ is missing, so it has been made again" and is_there("spool/ready")
  })
}

test "a ready/ that's a link within the spool isn't missing" {
  news = show_of("news", 2, 25)
  with_link(wide, [news], () => {
    set_servers(news, :sends(100))
    write_file("spool/2027/notes.txt", "")
    scenarios.main_host().run_function(() => {
      file_details.make_symlink("2027", "spool/ready") catch _ { panic("the name is free") }
    })

    run = run_command(command)
    expect run.exit_code == 0 and run.stderr == ""
    expect read_file("spool/2027/{news.slot()}/audio")?.size == news.size
  })
}

// A show that takes this long to send, or that gets a repeat if it isn't published.
data Drawn { seconds: Seconds, is_published: Bool }
type Seconds = Int where 1 <= it <= 8
type DrawnShows = List<Drawn> where 1 <= it.size <= 3
type Tenths = Int where 1 <= it <= 100

fn shows_from(drawn: [Drawn], cutoff: Int) -> List<Show> {
  List.filled_by(drawn.size, at => {
    show = show_of("show-{at}", drawn[at].seconds, cutoff)
    if drawn[at].is_published { show } else { Show { ..show, episode: unpublished } }
  })
}

test "whenever ready/ goes, the slots that are still to be decided are none the worse" (
  drawn: DrawnShows,
  lost_at: Tenths,
  loss: Loss,
  is_watching: Bool,
) {
  set_time_limit(120s)
  shows = shows_from(drawn, 20)
  with_link(wide, shows, () => {
    for show in shows { set_servers(show, :sends(100)) }
    worker = start_worker(if is_watching { "--watch" } else { "" })
    wait(100ms * lost_at + 90ms)
    undecided = shows.filter(show => show.decision() is none)
    if undecided.is_empty() { return }

    lose_folder("spool/ready", loss)
    wait(5s)
    expect is_there("spool/ready")

    wait_until(21s)
    expect worker.stderr().count("ready/ is missing") == 1 and not worker.stderr().contains("can't")
    expect worker.exit_code() == if is_watching { none } else { some(0) }
    for show in undecided {
      expect if show.episode == unpublished { show.has_repeat() } else { show.has_episode() }
      expect Link.transfers_of(show).size <= 1
    }
  })
}
