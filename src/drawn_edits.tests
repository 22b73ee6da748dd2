// The rules that have to hold through any series of edits, watched from outside the station.
import server/scenarios { HostProcess, run_command }
import ./testing/fake_link { Link, LinkState, Show, save_schedule, set_servers, unpublished }
import ./testing/station { command, has_drafts, wait_until }
import ./testing/watched_station {
  changes_logged, edit_at, show_of, tomorrow, with_repeat, with_watch,
}

with scenarios, Link = LinkState {}

type Position = Int where 0 <= it < 4
type Edit = add_or_remove | episode | withdraw | address | repeats
type Pause = Int where 2 <= it <= 8

// Some edits that are saved together, and the seconds until the next save.
data Version { edits: List<(Position, Edit)>, pause: Pause }
type Versions = List<Version> where 1 <= it.size <= 6

// What the schedule says of a slot, and what has been seen of it.
data Tracked {
  show: Show,
  is_listed: Bool,
  decision: Text? = none,
  is_printed: Bool = false,  // since it was last added
  lines: Int = 0,
}

fn Tracked.apply(edit self, change: Edit, label: Str) {
  match change {
    :add_or_remove => @is_listed = not @is_listed
    :episode => @show.episode = label
    :withdraw => @show.episode = unpublished
    :address => @show.primary = if @show.primary == "primary" { "mirror" } else { "primary" }
    :repeats => @show = with_repeat(@show, label)
  }
}

fn Tracked.allows(self, decision: Str, second: Int) -> Bool {
  files: List<Text> = @show.repeat_files else [@show.name]
  is_due_repeat = second >= @show.cutoff and decision.contains("\"title\":\"{files[0]}\"")
  @is_listed and (@show.has_episode() or (@show.has_repeat() and is_due_repeat))
}

// `earlier` is the slot as it was in the last schedule to be logged by the previous look.
fn Tracked.check(edit self, earlier: Tracked, second: Int, worker: HostProcess) {
  found = @show.decision()
  if @decision is none and found is some(decision) {
    expect @allows(decision, second) or earlier.allows(decision, second)
    (@decision, @is_printed, @lines) = (decision, true, 1)
  }

  if @is_listed and @decision is not none and not @is_printed { @lines += 1 }
  @is_printed = @is_listed and @decision is not none
  expect found == @decision and worker.stdout().count(@show.slot()) == @lines
  if @is_listed {
    expect @decision is not none or second < @show.cutoff
  } else {
    expect @show.held() == 0 and Link.transfers_of(@show).all(one => one.ended is not none)
  }
}

test "slots are decided on time by the newest schedule, and one that's left alone is undisturbed" (
  listed: [Bool; 4],
  versions: Versions,
) {
  set_time_limit(120s)
  shows = [-100, 8, 16, 30].map(cutoff => show_of("due-{cutoff}", 6, cutoff))
  bystander = show_of("bystander", 45, tomorrow)
  var slots = List.filled_by(4, at => Tracked { show: shows[at], is_listed: listed[at] })
  with_watch([bystander] + listed_shows(slots), shows, "--max-shows 5", worker => {
    var next = 0, save_at = 1
    for second in 0..=48 {
      earlier = copy slots
      if second == save_at and versions.get(next) is some(version) {
        for (at, change) in version.edits { slots[at].apply(change, "v{next}") }
        save_schedule(listed_shows(slots) + [bystander])
        (next, save_at) = (next + 1, second + version.pause)
      }

      // The worker looks at its schedule just after each second.
      wait_until(1s * second + 900ms)
      for at, edit slot in slots { slot.check(earlier[at], second, worker) }
    }

    // It has a place of its own, so it gives way only to a show that's behind.
    wait_until(80s)
    expect bystander.has_episode()
    expect Link.transfers_of(bystander).size <= 1 + worker.stderr().count("it's behind")
    expect not has_drafts() and not worker.stderr().contains("can't")
    expect run_command("{command} --check").exit_code == 0
  })
}

fn listed_shows(slots: [Tracked]) -> List<Show> {
  slots.filter(slot => slot.is_listed).map(slot => copy slot.show)
}

test "the bound on open calls holds as silent shows come and go, and the news has its repeat" {
  news = Show { ..show_of("news", 5, 60), episode: unpublished }
  silent = List.filled_by(120, at => show_of("silent-{at}", 5, tomorrow + at))
  with_watch([news], silent, worker => {
    for show in silent { set_servers(show, :silent) }
    for round in 0..10 {
      edit_at(6s * round + 500ms, [news] + silent[10 * round..10 * round + 30])
      for second in 1..=6 {
        wait_until(6s * round + 1s * second + 400ms)
        expect 1 <= Link.shows_calling() <= 21
      }
    }

    expect news.has_repeat() and changes_logged(worker).last() == "10 added, 10 removed, 0 changed"
  })
}
