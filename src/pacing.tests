test "a stall is silence, or a pace that would use up over half of the time that's left" {
  expect Pace { elapsed: 10s }.is_stalled(forever)

  needs_a_minute = Pace { elapsed: 10s, received: 1000, missing: 6000 }
  expect not needs_a_minute.is_stalled(2m)
  expect needs_a_minute.is_stalled(119s) and needs_a_minute.is_stalled(-1s)
}

test "the window shrinks near the cutoff" {
  expect [1h, 40s, 8s, 1s, -1s].map(time_left => window(10s, time_left))
    == [10s, 10s, 2s, 500ms, 500ms]
}

test "retries slow down with each failure, and speed up near the cutoff" {
  expect [1, 2, 3, 6, 7, 1000].map(count => retry_delay(count, 1h)) == [1s, 2s, 4s, 32s, 1m, 1m]
  expect [2m, 8s, 2s, -1s].map(time_left => retry_delay(9, time_left)) == [30s, 2s, 1s, 1s]
}
