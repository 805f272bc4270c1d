// When a child has stalled. Times are those of the runner's stopwatch.
//
// A child is read one pipeful in each round, so a long line takes many rounds, and those are slow
// when the other children are busy. The time that it spends waiting on a full pipe is excused.

// A full pipe usually gives 64 KB, but Linux makes pipes as small as this for a user who has many.
const least_full_pipe_bytes = 4096

pub type StallTimer {
  due: Duration,
  this_line: Duration = 0s,  // how long the line that's being printed has waited for the tool

  // The same for the lines that got no further. Only the longest is excused, or a flood of them
  // would never stall.
  earlier_line: Duration = 0s,
}

// A child gets a new timer each time that it emits a further offset.
pub fn StallTimer.new(due: Duration) -> StallTimer { StallTimer { due } }

// `busy` is how long the tool was at work, and not waiting for children, before it read `bytes`.
pub fn StallTimer.note_read(edit self, bytes: [u8], busy: Duration) {
  if bytes.has('\n') {
    @earlier_line = max(@earlier_line, @this_line)
    @this_line = 0s
  }

  if bytes.size >= least_full_pipe_bytes { @this_line += busy }
}

pub fn StallTimer.stalls_at(self) -> Duration { @due + @earlier_line + @this_line }
