// The rules about time: how long to wait before trying a server again.

// How long to leave a server alone after this many failures in a row. The wait doubles from a
// second to a minute, but shrinks again as the cutoff nears, so that a late show is still caught.
pub fn retry_delay(failures: Int, time_left: Duration) -> Duration {
  // A server is never hammered, and never forgotten.
  claim 1s <= result <= 1m

  // Until the last second, there's another try before the cutoff.
  claim if time_left > 1s { result < time_left }

  max(1s, min(backoff(failures), time_left / 4))
}

table backoff(failures: Int) -> Duration {
  1    => 1s
  2    => 2s
  3    => 4s
  4    => 8s
  5    => 16s
  6    => 32s
  else => 1m
}

expect [1, 2, 3, 6, 7, 1000].map(count => retry_delay(count, 1h)) == [1s, 2s, 4s, 32s, 1m, 1m]
expect [2m, 8s, 2s, -1s].map(time_left => retry_delay(9, time_left)) == [30s, 2s, 1s, 1s]
