test "ordinary rounds count in full, and one that's held up counts as half a second" {
  var now = Clock.monotonic(), watch = Stopwatch.new(now)
  for (round, elapsed) in [(100ms, 100ms), (longest_wait, 350ms), (1h, 850ms), (500ms, 1350ms)] {
    now = now + round
    expect watch.elapsed(now) == elapsed
    watch.begin_round(now)
    expect watch.elapsed(now) == elapsed
  }
}

test "a round was busy for the part that counts, less the time that it was idle" {
  (round, idle, busy) = each((300ms, 100ms, 200ms), (1h, 100ms, 400ms), (1h, 59m, 0s))
  began = Clock.monotonic()
  var watch = Stopwatch.new(began)
  watch.note_idle(idle)
  watch.begin_round(began + round)
  expect watch.last_round_busy == busy
  watch.begin_round(began + round + 10ms)
  expect watch.last_round_busy == 10ms
}

test "a child has stalled in the first round that begins after its time has run out" {
  began = Clock.monotonic()
  var watch = StallWatch.new(400ms, began)
  for name in ["silent", "repeats", "further", "stopped"] { watch.start_timer(name, 5, began) }
  watch.forget("stopped")
  expect watch.time_to_wait(began) == longest_wait

  watch.begin_round(began + 300ms)
  expect watch.time_to_wait(began + 300ms) == 100ms
  for (name, offset) in [("repeats", 5), ("further", 6), ("stopped", 6)] {
    watch.note_output(name, "\n", Offset.of(offset), began + 450ms)
  }

  expect watch.stalled().is_empty()
  watch.begin_round(began + 500ms)
  expect watch.stalled() == ["silent", "repeats"]
}
