// Drawn schedules with more shows than places, on a shared line, with a restart at any moment. The
// station is watched from outside, once a second.
import server/scenarios { HostProcess, kill, power_loss, wait }
import ./testing/fake_link { Link, LinkState, Show, set_servers, wide, with_link }
import ./testing/station { FewPlaces, has_drafts, start_worker, wait_until }

with scenarios, Link = LinkState {}

type Speed = Int where 20 <= it <= 100

// A show that needs the whole line for this long. Cutoffs are 20 seconds apart, so that many tie.
data Drawn { needs: Needs, cutoff_step: CutoffStep, published_at: Second? }
type Needs = Int where 1 <= it <= 40
type CutoffStep = Int where 2 <= it <= 8
type Second = Int where 1 <= it <= 60
type Crowd = List<Drawn> where 4 <= it.size <= 6

type Ending = stop | crash | power_cut

// What has been seen of the station so far. The shows are in order of urgency.
type Watch {
  shows: List<Show>,
  speed: Int,
  places: Int,
  unnoticed: Set<Text>,  // the shows that were published late, and may still be waiting to retry
  decisions: Map<Text, Text> = Map(),
  owed: Set<Text> = Set(),  // the shows that README.md says are safe
}

fn Watch.waiting(self) -> List<Show> { @shows.filter(show => not @decisions.has(show.name)) }

// The most urgent show is safe if the line could carry it twice after this long.
fn Watch.promise(edit self, second: Int, allowance: Int) {
  if @waiting().first() is some(show)
      and not @unnoticed.has(show.name)
      and show.size * 2 <= @speed * (show.cutoff - second - allowance) {
    @owed.add(show.name)
  }
}

fn Watch.check_spool(edit self, second: Int) {
  for at, show in @shows {
    // Repeats are copied in turn, and the simulated disk takes up to 40 ms for each.
    if second == show.cutoff and show.decision() is none {
      tied = @shows[..at].count(earlier => earlier.cutoff == second and earlier.has_repeat())
      wait_until(1s * second + 125ms + 40ms * tied)
    }

    if @decisions.get(show.name) is some(earlier) { expect show.decision() == earlier }
    if show.decision() is some(decision) {
      @decisions[show.name] = decision
      expect show.has_episode()
        or (show.has_repeat() and second >= show.cutoff and not @owed.has(show.name))
    } else {
      expect second < show.cutoff
    }
  }
}

// The most urgent shows that are left have the places, and lenders among them have the spare turns.
fn Watch.placed(self, lenders: [Show]) -> List<Show> {
  var placed = List<Show>(), places = @places, spares = 3 * @places
  for show in @waiting() {
    if places == 0 or @unnoticed.has(show.name) { continue }
    if lenders.has(show) { spares -= 1 } else { places -= 1 }
    if spares >= 0 or not lenders.has(show) { placed.push(show) }
  }

  placed
}

// Those after the first that's said to be behind are paused.
fn Watch.due(self, log: Str, lenders: [Show]) -> List<Show> {
  var due = @placed(lenders)
  if due.find_where(show => is_behind(show, log)) is some(at) { due.truncate(at + 1) }
  due
}

// Only a show that has been given up can be lending its place here. The log doesn't say which of
// those are arriving fast enough to have it back, so this lists every choice.
fn Watch.possible_lenders(self, log: Str) -> List<List<Show>> {
  var choices: List<List<Show>> = [[]]
  for show in @waiting() {
    if log.contains("{show.slot()}: later shows can go on") and not is_behind(show, log) {
      choices += choices.map(lenders => lenders + [show])
    }
  }

  choices
}

// Expects just the shows that are due to be downloading. The simulated disk takes a few
// milliseconds to hand a show over, so a look that catches it at that is taken again.
fn Watch.check(edit self, second: Int, worker: HostProcess) {
  for waited in 0..=5 {
    @check_spool(second)
    running = @shows.filter(is_downloading)
    for show in running { _ = @unnoticed.swap_remove(show.name) }
    log = worker.stderr()
    due = @possible_lenders(log).map(lenders => @due(log, lenders))
    if due.has(running) or waited == 5 {
      expect due.has(running)
      return
    }

    wait(10ms)
  }
}

fn is_behind(show: Show, log: Str) -> Bool {
  log.count("{show.slot()}: it's behind") > log.count("{show.slot()}: later shows can go on")
}

fn is_downloading(show: Show) -> Bool { Link.transfers_of(show).any(one => one.ended is none) }

fn end(worker: HostProcess, ending: Ending) {
  match ending {
    :stop => {
      worker.signal(:term)
      expect worker.wait_for_exit(100ms) == 143 and not has_drafts()
    }
    :crash => kill()
    :power_cut => {
      wait(50ms)  // A decision can be seen a moment before it's synced.
      power_loss()
    }
  }
}

// With `in_pause`, it waits from this second on until some show is paused.
data Restart { ending: Ending, second: Second, in_pause: Bool }

// Runs the worker until every slot is decided, and returns whether it was restarted.
fn watch_station(speed: Int, places: Int, crowd: [Drawn], restart: Restart) -> Bool {
  shows = List.filled_by(crowd.size, at => {
    Show { name: "show-{at}", size: speed * crowd[at].needs, cutoff: 20 * crowd[at].cutoff_step }
  })

  var has_restarted = false
  with_link(speed, shows, () => {
    var watch = Watch {
      shows: shows.sorted_by(show => show.cutoff),
      speed,
      places,
      unnoticed: Set(),
    }

    for at, show in shows {
      if crowd[at].published_at is none { continue }
      set_servers(show, :not_found)
      watch.unnoticed.add(show.name)
    }

    var worker = start_worker("--max-shows {places}"), second = 0
    watch.promise(second, 11)
    while not watch.waiting().is_empty() {
      second += 1
      wait_until(1s * second + 125ms)
      watch.check(second, worker)
      watch.promise(second, 30)
      for at, show in shows {
        if crowd[at].published_at == second { set_servers(show, :sends(wide)) }
      }

      is_paused = watch.due(worker.stderr(), []) != watch.placed([])
      is_time = second >= restart.second and (is_paused or not restart.in_pause)
      if is_time and not has_restarted and not watch.waiting().is_empty() {
        end(worker, restart.ending)
        wait_until(1s * second + 500ms)
        (worker, has_restarted) = (start_worker("--max-shows {places}"), true)
        watch.owed.clear()  // Each transfer begins again.
        watch.promise(second + 1, 11)
      }
    }

    expect worker.wait_for_exit(1s) == 0 and not has_drafts()
    expect worker.stdout().lines().size == shows.size
  })

  has_restarted
}

test "a crowded schedule is served in order, through a restart" (
  speed: Speed,
  places: FewPlaces,
  crowd: Crowd,
  restart: Restart,
) {
  set_time_limit(120s)
  _ = watch_station(speed, places, crowd, restart)
}

test "shows that miss their cutoff together all get their repeats" {
  too_long = Drawn { needs: 40, cutoff_step: 2, published_at: none }
  restart = Restart { ending: :crash, second: 1, in_pause: false }
  expect watch_station(20, 1, List.filled(6, too_long), restart)
}

test "shows that were paused at a restart go on after the urgent one, which is still saved" {
  news = Drawn { needs: 20, cutoff_step: 4, published_at: none }
  later = Drawn { needs: 30, cutoff_step: 8, published_at: none }
  first = Drawn { needs: 1, cutoff_step: 2, published_at: none }
  restart = Restart { ending: each(Ending.all), second: 1, in_pause: true }
  expect watch_station(100, 3, [later, later, news, later, first], restart)
}
