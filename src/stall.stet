// Decides which children have stalled. One has if it goes for the stall timeout without emitting a
// further offset. Two kinds of time don't count, since the child may have been waiting on a full
// pipe:
// - Time in which the loop is held up, by a slow disk, an unread log or Ctrl-Z. The `Stopwatch`
//   leaves that out for every child.
// - Time in which a long line waits for the tool. A child is read one pipeful in each round of the
//   loop, and rounds are slow when the other children are busy. Each child's `Timer` excuses that.
import ./progress { Offset }

// A round that takes longer than this was held up, and the rest of it isn't counted.
const longest_round = 500ms

// The loop mustn't wait for longer than this at a time, or that would look like a hold-up.
const longest_wait = 250ms

// A full pipe usually gives 64 KB, but Linux makes pipes as small as this for a user who has many.
const least_full_pipe_bytes = 4096

pub type StallWatch {
  timeout: Duration,
  stopwatch: Stopwatch,
  timers: Map<Text, Timer> = Map(),  // by partition, for the children that could still stall
}

pub fn StallWatch.new(timeout: Duration, now: MonotonicTime) -> StallWatch {
  StallWatch { timeout, stopwatch: Stopwatch.new(now) }
}

// Gives a child the whole timeout, as it starts or gets further.
pub fn StallWatch.start_timer(edit self, name: Str, emitted_up_to: Offset?, now: MonotonicTime) {
  @timers[name] = Timer { emitted_up_to, deadline: @stopwatch.elapsed(now) + @timeout }
}

// For a child that has ended, or is being stopped.
pub fn StallWatch.forget(edit self, name: Str) { _ = @timers.swap_remove(name) }

// `emitted_up_to` is how far the child has got, now that `bytes` have been read.
pub fn StallWatch.note_output(
  edit self,
  name: Str,
  bytes: [u8],
  emitted_up_to: Offset?,
  now: MonotonicTime,
) {
  edit timer = @timers.get(name) else return
  if emitted_up_to == timer.emitted_up_to {
    timer.excuse_wait(bytes, @stopwatch.last_round_busy)
  } else {
    @start_timer(name, emitted_up_to, now)
  }
}

// Call this just before each wait for the children.
pub fn StallWatch.begin_round(edit self, now: MonotonicTime) { @stopwatch.begin_round(now) }

// `time` is how much of this round's wait passed with nothing to read.
pub fn StallWatch.note_idle(edit self, time: Duration) { @stopwatch.note_idle(time) }

// How long the loop may wait before it has to look for stalls, or none if no child could stall.
pub fn StallWatch.time_to_wait(self, now: MonotonicTime) -> Duration? {
  soonest = try @timers.map((_, timer) => timer.stalls_at()).min()
  min(soonest - @stopwatch.elapsed(now), longest_wait)
}

// Call this once the round's output has been noted. A child has stalled only if the round began
// after its time ran out, since every child has then been read once more.
pub fn StallWatch.stalled(self) -> List<Text> {
  var names = List<Text>()
  for name, timer in @timers {
    if timer.stalls_at() <= @stopwatch.earlier_rounds { names.push(name) }
  }

  names
}

// One child's time since it last got further. `deadline` is a time on the stopwatch.
type Timer {
  emitted_up_to: Offset?,
  deadline: Duration,
  this_line: Duration = 0s,  // how long the line that's being printed has waited for the tool

  // The same for the lines that got no further. Only the longest is excused, or a flood of them
  // would never stall.
  earlier_line: Duration = 0s,
}

// `busy` is how long the tool was at work, and not waiting for children, before it read `bytes`.
fn Timer.excuse_wait(edit self, bytes: [u8], busy: Duration) {
  if bytes.has('\n') {
    @earlier_line = max(@earlier_line, @this_line)
    @this_line = 0s
  }

  if bytes.size >= least_full_pipe_bytes { @this_line += busy }
}

fn Timer.stalls_at(self) -> Duration { @deadline + @earlier_line + @this_line }

// Measures the time for which the loop has been reading its children.
type Stopwatch {
  earlier_rounds: Duration,
  round_began: MonotonicTime,
  idle: Duration = 0s,             // the part of this round in which no child had anything to read
  last_round_busy: Duration = 0s,  // the rest of the round before
}

fn Stopwatch.new(now: MonotonicTime) -> Stopwatch {
  Stopwatch { earlier_rounds: 0s, round_began: now }
}

fn Stopwatch.elapsed(self, now: MonotonicTime) -> Duration {
  @earlier_rounds + min(now - @round_began, longest_round)
}

fn Stopwatch.begin_round(edit self, now: MonotonicTime) {
  elapsed = @elapsed(now)
  last_round_busy = max(elapsed - @earlier_rounds - @idle, 0s)
  self = Stopwatch { earlier_rounds: elapsed, round_began: now, last_round_busy }
}

fn Stopwatch.note_idle(edit self, time: Duration) { @idle += time }
