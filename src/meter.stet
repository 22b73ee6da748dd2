// Measures the pace of a slot's transfers, one window at a time. It counts only the time that they
// run, so that waiting for a turn neither causes a stall nor hides one.
import ./bad_copies { BadCopies }
import ./pacing { Pace }
import ./spool { Source }

pub type Meter {
  paces: Map<Source, Pace> = Map(),                 // in this window
  timed_until: Map<Source, MonotonicTime> = Map(),  // for each transfer that's running
}

pub fn Meter.new() -> Meter { Meter {} }

pub fn Meter.start(edit self, source: Source) { @timed_until[source] = Clock.monotonic() }

pub fn Meter.stop(edit self, source: Source, bad_copies: BadCopies) {
  @count_time(bad_copies)
  @timed_until.swap_remove(source)
}

pub fn Meter.add_piece(edit self, source: Source, size: Size, missing: Size) {
  edit pace = @paces.get_or_insert(source, Pace {})
  pace = Pace { ..pace, received: pace.received + size, missing }
}

// How long this server's transfers have run in this window.
pub fn Meter.time_watched(edit self, source: Source, bad_copies: BadCopies) -> Duration {
  @count_time(bad_copies)
  @paces.get(source)?.elapsed else 0s
}

fn Meter.count_time(edit self, bad_copies: BadCopies) {
  now = Clock.monotonic()
  for source, edit counted in @timed_until {
    if bad_copies.credit(source).is_pace_judged {
      @paces.get_or_insert(source, Pace {}).elapsed += now - counted
    }

    counted = now
  }
}

// A try that brought no audio, or a whole copy that was no good, says nothing about the next.
pub fn Meter.note_failure(edit self, source: Source) {
  @paces.retain((server, pace) => server != source or (pace.received > 0 and pace.missing > 0))
}

// Ends the window for both servers, so that they're judged over the same stretch of time.
pub fn Meter.end_window(edit self) -> Map<Source, Pace> { replace(edit @paces, Map()) }
