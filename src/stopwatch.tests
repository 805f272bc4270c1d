test "ordinary rounds count in full, and one that's held up counts as half a second" {
  var now = Clock.monotonic(), watch = Stopwatch.new(now)
  for (round, elapsed) in [(100ms, 100ms), (longest_wait, 350ms), (1h, 850ms), (500ms, 1350ms)] {
    now = now + round
    expect watch.elapsed(now) == elapsed
    watch.begin_round(now)
    expect watch.elapsed(now) == elapsed
  }
}
