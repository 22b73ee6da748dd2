// The rule for when a show is behind, so that later ones pause for it.
import ./pacing { Pace }
import ./priority/turn_queue { Rivals }

// What a show's transfers did in one window. There's a pace for each server that was tried.
pub data Reading { paces: List<Pace>, time_left: Duration, rivals: Rivals }

pub fn Reading.is_silent(self) -> Bool { @paces.all(pace => pace.received == 0) }

// One good server is enough.
pub fn Reading.is_stalled(self) -> Bool { @paces.all(pace => pace.is_stalled(@time_left)) }

fn Reading.makes_cutoff(self) -> Bool { @paces.any(pace => pace.ends_within(@time_left)) }

// Whether it would make its cutoff if the line is what's slow, and it had the shares of the later
// shows and of the earlier ones that will finish. Any other earlier show may be using none.
fn Reading.might_be_saved(self) -> Bool {
  if @is_silent() { return false }
  own = @paces.count(pace => pace.received > 0)
  time = @time_left * (own + @rivals.finishing + @rivals.later) / own
  @paces.any(pace => pace.ends_within(time))
}

// Whether the best speed is within an eighth of what it was, and no earlier show has made room.
fn Reading.is_like(self, before: Reading) -> Bool {
  (@speed() - before.speed()).abs() <= before.speed() / 8.0
    and @rivals.earlier >= before.rivals.earlier
}

fn Reading.speed(self) -> F64 {
  var best = 0.0
  for pace in @paces {
    if pace.elapsed > 0s {
      best = max(best, F64(pace.received) / pace.elapsed.float_seconds())
    }
  }

  best
}

table Standing | pauses_later: Bool {
  on_course    | false  // or silent
  behind       | true
  retrying     | false  // it was behind when its transfers failed, and has had no audio since
  resumed      | true   // its audio is arriving again, and it hasn't been judged since
  given_up     | false  // it was silent or too slow even with later shows paused
  reprieved    | true   // it was given up, and has another pause
}

// A show stays behind even if it's then on course, since that may be thanks to the pause.
//
// One that was given up gets another pause when that might save it. But not if it `is_steady`: if
// its speed was the same before, during and since a repeated pause, the servers are what's slow. If
// the pause does change its speed, the line is, so it can count on the room that earlier shows will
// leave when they finish.
fn Standing.after_window(self, reading: Reading, is_steady: Bool) -> Standing {
  // Audio that's arriving too slowly starts a pause, and nothing else does.
  claim if self is :on_course {
    result.pauses_later == (is_arriving(reading) and not would_end(reading, 2))
  }

  claim if result.pauses_later and not @pauses_later {
    is_arriving(reading) and not would_end(reading, 2)
  }

  // A pause goes on just as long as the show would make its cutoff.
  claim if self is :behind { result.pauses_later == would_end(reading, 1) }

  // After a retry, it goes on only if the show is still too slow, and is then like any other pause.
  claim if self is :resumed {
    result.pauses_later == (would_end(reading, 1) and not would_end(reading, 2))
      and result is not :resumed
  }

  // Later shows never wait a second window for one that's silent, or for one that can't make it
  // and has nothing to gain from an earlier show's end.
  claim if @pauses_later and result.pauses_later {
    would_end(reading, 1)
      or (is_arriving(reading) and reading.rivals.finishing > 0 and not is_steady)
  }

  // Nor do they pause again for one whose servers are known to be what's slow.
  claim if self is :given_up and is_steady { not result.pauses_later }

  has_hope = reading.might_be_saved() and not is_steady
  match self {
    :on_course if reading.is_stalled() and not reading.is_silent() => :behind
    :behind | :resumed if not reading.makes_cutoff() => :given_up
    :resumed => if reading.is_stalled() { :behind } else { :on_course }
    :given_up if reading.is_stalled() and has_hope => :reprieved
    :reprieved if has_hope and reading.rivals.finishing > 0 => self
    :reprieved if not reading.makes_cutoff() => :given_up
    :on_course | :behind | :retrying | :given_up | :reprieved => self
  }
}

// For when the transfers that had its place have failed. Tries that only fail mustn't pause later
// shows, but waiting a window after each break would lose a show whose transfers keep breaking.
fn Standing.after_break(self) -> Standing {
  if @pauses_later { :retrying } else { self }
}

fn Standing.after_audio(self) -> Standing {
  if self is :retrying { :resumed } else { self }
}

// What the windows so far have shown of one download. Each `edit` method that returns a Bool says
// whether the pause of later shows has begun or ended.
pub type Progress {
  standing: Standing = :on_course,
  pub readonly will_finish: Bool = false,  // at the last window's pace
  steady_since: Reading? = none,  // what began a repeated pause, until a window is unlike it
}

pub fn Progress.new() -> Progress { Progress {} }

pub fn Progress.pauses_later(self) -> Bool { @standing.pauses_later }

// A show that has been given up lends its place, unless it has recovered enough to arrive.
pub fn Progress.is_hopeless(self) -> Bool { @standing is :given_up and not @will_finish }

pub fn Progress.judge(edit self, reading: Reading, earns_place: Bool) -> Bool {
  @will_finish = reading.makes_cutoff()
  if @steady_since is some(before) and not reading.is_like(before) { @steady_since = none }
  next = @standing.after_window(reading, is_steady: @steady_since is not none)

  // A dip in the line can make one pause look useless, so it takes a second to blame the servers.
  if @standing is :given_up and next is :reprieved { @steady_since = reading }

  // If the window's audio came from a try that has since failed, any pause waits for more.
  @become(if earns_place { next } else { next.after_break() })
}

pub fn Progress.note_break(edit self) -> Bool { @become(@standing.after_break()) }

pub fn Progress.note_audio(edit self) -> Bool { @become(@standing.after_audio()) }

// For when the last window's pace may have been that of bad copies.
pub fn Progress.forget_pace(edit self) { @will_finish = false }

fn Progress.become(edit self, next: Standing) -> Bool {
  replace(edit @standing, next).pauses_later != next.pauses_later
}

spec fn is_arriving(reading: Reading) -> Bool {
  any pace in reading.paces { pace.received > 0 }
}

// Whether some server would send the rest this many times over by the cutoff.
spec fn would_end(reading: Reading, times: Int) -> Bool {
  any pace in reading.paces {
    pace.received > 0
      and pace.missing * pace.elapsed.ms() * times <= pace.received * reading.time_left.ms()
  }
}
