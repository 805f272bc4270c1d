// Measures the time for which the loop has been reading its children. It leaves out the time for
// which the loop was held up, by a slow disk, an unread log or Ctrl-Z. A child that fills its pipe
// then has to wait too, so that time mustn't count toward a stall.

// A round that takes longer than this was held up, and the rest of it isn't counted.
const longest_round = 500ms

// The loop mustn't wait for longer than this at a time, or that would look like a hold-up.
pub const longest_wait = 250ms

pub type Stopwatch {
  earlier_rounds: Duration,
  round_began: MonotonicTime,
  idle: Duration = 0s,  // the part of this round in which no child had anything to read
  pub readonly last_round_busy: Duration = 0s,  // the rest of the round before
}

pub fn Stopwatch.new(now: MonotonicTime) -> Stopwatch {
  Stopwatch { earlier_rounds: 0s, round_began: now }
}

pub fn Stopwatch.elapsed(self, now: MonotonicTime) -> Duration {
  @earlier_rounds + min(now - @round_began, longest_round)
}

pub fn Stopwatch.begin_round(edit self, now: MonotonicTime) {
  elapsed = @elapsed(now)
  last_round_busy = max(elapsed - @earlier_rounds - @idle, 0s)
  self = Stopwatch { earlier_rounds: elapsed, round_began: now, last_round_busy }
}

pub fn Stopwatch.note_idle(edit self, time: Duration) { @idle += time }
