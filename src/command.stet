// Whether a child's command has exited, while processes that it started are still there.
//
// The runtime gives a tree's status only once all its processes are gone. Until then it leaves the
// command uncollected, so Linux still shows how that ended.
import io
import tasks

// `unknown` is all that can be said of a command that's running.
pub type Ending = unknown | succeeded | failed

// Linux shows the status of a process that has changed its user as 0. So this can say when to kill
// the rest of a tree, but not whether a partition is finished.
pub fn ending(pid: Int) -> Ending {
  stat = tasks.uncanceled(forever, () => io.read("/proc/{pid}/stat")) catch _ { return :unknown }
  parse_stat(stat) else :unknown
}

// The fields are numbered as in proc(5). The second is a name in parentheses, with any bytes in it.
fn parse_stat(stat: [u8]) -> Ending? {
  fields = (try stat.cut_last(')').1).words().list()
  (state, threads, status) = (try fields.get(3 - 3), try fields.get(20 - 3), try fields.get(52 - 3))

  // A process also shows as a zombie if just its first thread has ended.
  if state != "Z" or threads != "1" { return :unknown }
  if status == "0" { :succeeded } else { :failed }
}
