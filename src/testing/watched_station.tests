// A simulated station on a wide line, whose worker runs with --watch.
import server/scenarios { HostProcess, write_file }
import ./fake_link { Show, save_schedule, set_servers, wide, with_link }
import ./station { start_worker, wait_until }

pub const tomorrow = 86_400

// A show that takes this many seconds to send.
pub fn show_of(name: Str, seconds: Int, cutoff: Int) -> Show {
  Show { name, size: 100 * seconds, cutoff, episode: "7" }
}

// The servers and the library also have the `others`, for edits to add.
pub fn with_watch(listed: [Show], others: [Show] = [], options: Str = "", scene: fn(HostProcess)) {
  with_link(wide, listed + others, () => {
    for show in listed + others { set_servers(show, :sends(100)) }
    save_schedule(listed)
    scene(start_worker("--watch {options}"))
  })
}

// Puts one more intact repeat in the library, and lists just that.
pub fn with_repeat(show: Show, file: Str) -> Show {
  write_file("library/{file}", show.repeat())
  Show { ..show, repeat_files: [file] }
}

pub fn edit_at(since_nine: Duration, shows: [Show]) {
  wait_until(since_nine)
  save_schedule(shows)
}

pub fn changes_logged(worker: HostProcess) -> List<Text> {
  log = worker.stderr()
  log.lines().filter_map(line => line.strip_prefix("the schedule changed: ").map(rest => "{rest}"))
}
