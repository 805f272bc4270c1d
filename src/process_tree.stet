// One child: its command, and all the processes that the command starts.
//
// Ending part of a tree can make the rest print things that aren't so. A filter whose exporter has
// been killed may end a cut record, or declare the rest of the range empty. So nothing from a
// tree's standard output is passed on once the tree has been sent a signal.
import exec { Awaited, Exec, ExitStatus }
import net { ConnId, Net }
import tasks
import unix { SignalKind }

// `exited` is a child's last event, and comes once all its processes are gone.
pub type Event = output(Text, List<u8>) | errors(Text, List<u8>) | exited(Text, ExitStatus)

pub type Source = output | errors | status

// The time between SIGTERM and SIGKILL.
const grace = 2s

// The most that's read from a stream at a time, so that each child gets its turn.
const turn_bytes = 65_536

// The most that a pipe holds, if the child has made it as large as Linux normally allows.
const largest_pipe_bytes = 1_048_576

type Phase = running | stopping(kill_at: MonotonicTime) | killed

pub type ProcessTree {
  pub readonly name: Text,
  child: exec.Child,
  output: ConnId?,  // Each stream is none once it has closed.
  errors: ConnId?,
  phase: Phase = :running,
  status: ExitStatus? = none,  // the command's, once all the processes are gone
  has_used_terminal: Bool = false,
}

pub fn ProcessTree.new(name: Str, take child: exec.Child) -> ProcessTree {
  output = Exec.stream(child, :output)
  errors = Exec.stream(child, :error)
  ProcessTree { name, child, output, errors }
}

// What to wait for before `read`, or none if the source has nothing more to give.
pub fn ProcessTree.awaited(self, source: Source) -> Awaited? {
  match source {
    :output => :readable(try @output)
    :errors => :readable(try @errors)
    :status => if @status is none { :child(@child.id()) } else { none }
  }
}

pub fn ProcessTree.read(edit self, source: Source, edit events: Deque<Event>) {
  match source {
    :output => @read_output(turn_bytes, edit events)
    :errors => @read_errors(turn_bytes, edit events)
    :status => @read_status()
  }
}

// Reads what's there, when it isn't known which sources are ready.
pub fn ProcessTree.read_any(edit self, edit events: Deque<Event>) {
  @read_output(turn_bytes, edit events)
  @read_errors(turn_bytes, edit events)
  if @status is none and Exec.has_ended(@child) { @read_status() }
}

// A tree that's being stopped is still read, so that it isn't held up as it cleans up.
fn ProcessTree.read_output(edit self, limit: Size, edit events: Deque<Event>) {
  bytes = read_stream(edit @output, limit)
  if @phase is :running and not bytes.is_empty() { events.push_back(:output(@name, bytes)) }
}

fn ProcessTree.read_errors(edit self, limit: Size, edit events: Deque<Event>) {
  bytes = read_stream(edit @errors, limit)
  if not bytes.is_empty() { events.push_back(:errors(@name, bytes)) }
}

fn read_stream(edit stream: ConnId?, limit: Size) -> List<u8> {
  var bytes = List<u8>()
  conn = stream else return bytes
  bytes.reserve(turn_bytes)
  while bytes.size < limit {
    :ok(count) = Net.read_some(conn, edit bytes, limit - bytes.size) else {
      Net.close(conn)
      stream = none
      break
    }

    if count == 0 { break }
  }

  bytes
}

fn ProcessTree.read_status(edit self) {
  // If the tree hasn't ended, its command may have been suspended, or there may be nothing to read.
  limit = if Exec.has_ended(@child) { forever } else { 1ms }
  match tasks.uncanceled(limit, () => Exec.wait(@child)) {
    :exited(code) => @status = :exited(code)
    :killed(signal) => @status = :killed(signal)
    :stopped(signal) => if SignalKind.of_number(signal) is some(:ttin | :ttou) {
      @has_used_terminal = true
      @stop()
    }
    :closed => panic("a child's status is taken just once")
    :timed_out | :canceled | :malformed => {}
  }
}

// Sends SIGTERM. `advance` sends SIGKILL once the grace period is over.
pub fn ProcessTree.stop(edit self) {
  if @phase is not :running { return }
  @phase = :stopping(Clock.monotonic() + grace)
  @signal(:term)
  @signal(:cont)  // A suspended process can't clean up.
}

fn ProcessTree.kill(edit self) {
  @phase = :killed
  @signal(:kill)
}

// This fails only if the processes are gone already.
fn ProcessTree.signal(self, kind: SignalKind) { _ = Exec.signal(@child, kind, true) }

// When to call `advance` again, if nothing is read meanwhile.
pub fn ProcessTree.due(self) -> MonotonicTime? {
  if @phase is :stopping(kill_at) { kill_at } else { none }
}

// Does what's due. Returns false once the child has had its last event.
pub fn ProcessTree.advance(edit self, now: MonotonicTime, edit events: Deque<Event>) -> Bool {
  if @phase is :stopping(kill_at) and kill_at <= now { @kill() }

  // A process from outside the tree may still hold the standard output.
  status = @status else return true
  if @phase is :running and @output is not none { return true }

  @read_errors(largest_pipe_bytes, edit events)
  events.push_back(:exited(@name, if @has_used_terminal { :needs_terminal } else { status }))
  false
}
