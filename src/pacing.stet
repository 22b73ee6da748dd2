// The rules about time: what counts as a stall, and how long to wait before trying again.

// What a transfer has received in one window of time, and how many bytes it still lacks.
pub data Pace { elapsed: Elapsed = 0s, received: Size = 0, missing: Size = 0 }

pub type Elapsed = Duration where it >= 0s

// A transfer has stalled if nothing is arriving, or if at this pace it would take more than half of
// the time that's left. The other half is for the mirror.
pub fn Pace.is_stalled(self, time_left: Duration) -> Bool {
  // A transfer that's left to itself is moving, and would end by the cutoff at this pace.
  claim if not result {
    @received > 0 and @missing * @elapsed.ms() <= @received * time_left.ms()
  }

  not @ends_within(time_left, times: 2)
}

// Whether audio is arriving, and at this pace the rest could be sent this many times in this time.
pub fn Pace.ends_within(self, time: Duration, times: u8 = 1) -> Bool {
  @received > 0
    and i128(@missing) * i128(@elapsed.ms()) * i128(times) <= i128(@received) * i128(time.ms())
}

// How long to watch a transfer before judging its pace. It shrinks as the cutoff nears, so that the
// mirror is called while it can still help.
pub fn window(stall_window: Duration, time_left: Duration) -> Duration {
  max(500ms, min(stall_window, time_left / 4))
}

// A stalled transfer goes on beside the mirror's, and fails only once it's been silent this long.
pub fn silence_limit(stall_window: Duration) -> Duration { stall_window * 3 }

// How long to leave a server alone after this many failures in a row. The wait doubles from a
// second to a minute, but shrinks again as the cutoff nears, so that a late show is still caught.
pub fn retry_delay(failures: Int, time_left: Duration) -> Duration {
  // A server is never hammered, and never forgotten.
  claim 1s <= result <= 1m

  // Until the last second, there's another try before the cutoff.
  claim if time_left > 1s { result < time_left }

  max(1s, min(backoff(failures), time_left / 4))
}

// How long a slot waits after trouble with the station's own files, with this long to its cutoff,
// or after that to its airtime.
pub fn local_retry_delay(time_left: Duration) -> Duration {
  claim 1s <= result <= 10s
  claim if time_left > 1s { result < time_left }

  max(1s, min(10s, time_left / 4))
}

table backoff(failures: Int) -> Duration {
  1    => 1s
  2    => 2s
  3    => 4s
  4    => 8s
  5    => 16s
  6    => 32s
  else => 1m
}
