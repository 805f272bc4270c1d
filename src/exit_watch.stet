// Finds out that a child's command has exited, while processes that it started are still there.
//
// The runtime gives a tree's status only once all its processes are gone, so this looks the command
// up in Linux's /proc. That works only if the runtime leaves the command uncollected until then.
// It has been observed to, but that isn't documented. If it stops, every process that's left behind
// will count as a stall, and these scripts will fail:
//   test/child_ending_every_way.sh
//   test/child_ending_leftovers.sh
//   test/child_ending_reasons.sh
import io
import tasks

// The pause between looks doubles each time, from the first to the longest.
const first_pause = 50ms
const longest_pause = 250ms

// The pool sleeps for at least this long before a look, so that one wake serves many children.
const shortest_sleep = 50ms

// `unknown` is all that can be said of a command that's running.
pub type Ending = unknown | succeeded | failed

pub type ExitWatch {
  pid: Int,
  looked_at: MonotonicTime,
  pause: Duration = first_pause,
  is_exit_near: Bool = false,
}

pub fn ExitWatch.new(pid: Int, now: MonotonicTime) -> ExitWatch {
  ExitWatch { pid, looked_at: now }
}

// Has the next look come at once, and the pauses grow again from nothing.
pub fn ExitWatch.expect_exit(edit self) {
  @pause = 0s
  @is_exit_near = true
}

// When to wake for the next look.
pub fn ExitWatch.due(self, now: MonotonicTime) -> MonotonicTime {
  max(@looked_at + @pause, if @is_exit_near { now } else { now + shortest_sleep })
}

// Looks the command up, unless it's too soon after the last look.
pub fn ExitWatch.look(edit self, now: MonotonicTime) -> Ending {
  if now < @looked_at + @pause { return :unknown }
  @looked_at = now
  @pause = min(@pause * 2 + 1ms, longest_pause)  // Without the 1 ms, a pause of 0 would never grow.
  look_up(@pid)
}

// Linux shows the status of a process that has changed its user as 0. So this can say when to kill
// the rest of a tree, but not whether a partition is finished.
fn look_up(pid: Int) -> Ending {
  stat = tasks.uncanceled(forever, () => io.read("/proc/{pid}/stat")) catch _ { return :unknown }
  parse_stat(stat) else :unknown
}

// The fields are numbered as in proc(5). The second is a name in parentheses, with any bytes in it.
fn parse_stat(stat: [u8]) -> Ending? {
  fields = (try stat.cut_last(')').1).words().list()
  (state, threads, status) = (try fields.get(3 - 3), try fields.get(20 - 3), try fields.get(52 - 3))

  // A process also shows as a zombie if just its first thread has ended.
  if state != "Z" or threads != "1" { return :unknown }
  if status == "0" { :succeeded } else { :failed }
}
