test "ordinary rounds count in full, and one that's held up counts as half a second" {
  var now = Clock.monotonic(), watch = Stopwatch.new(now)
  for (round, elapsed) in [(100ms, 100ms), (longest_wait, 350ms), (1h, 850ms), (500ms, 1350ms)] {
    now = now + round
    expect watch.elapsed(now) == elapsed
    watch.begin_round(now)
    expect watch.elapsed(now) == elapsed
  }
}

test "a round was busy for the part that counts, less the time that it was idle" {
  (round, idle, busy) = each((300ms, 100ms, 200ms), (1h, 100ms, 400ms), (1h, 59m, 0s))
  began = Clock.monotonic()
  var watch = Stopwatch.new(began)
  watch.note_idle(idle)
  watch.begin_round(began + round)
  expect watch.last_round_busy == busy
  watch.begin_round(began + round + 10ms)
  expect watch.last_round_busy == 10ms
}
