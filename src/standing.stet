// The rule for when a show is behind, so that later ones pause for it.
import ./pacing { Pace }

// What a show's transfers did in one window. There's a pace for each server that was tried.
pub data Reading { paces: List<Pace>, time_left: Duration }

fn Reading.is_silent(self) -> Bool { @paces.all(pace => pace.received == 0) }

// One good server is enough.
pub fn Reading.is_stalled(self) -> Bool { @paces.all(pace => pace.is_stalled(@time_left)) }

fn Reading.makes_cutoff(self) -> Bool { @paces.any(pace => pace.ends_within(@time_left)) }

pub table Standing | pauses_later: Bool {
  on_course        | false  // or silent
  behind           | true
  given_up         | false  // it was silent or too slow even with later shows paused
}

// A show stays behind even if it's then on course, since that may be thanks to the pause.
pub fn Standing.after(self, reading: Reading) -> Standing {
  match self {
    :on_course if reading.is_stalled() and not reading.is_silent() => :behind
    :behind if not reading.makes_cutoff() => :given_up
    :on_course | :behind | :given_up => self
  }
}
