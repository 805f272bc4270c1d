// One child: its command, and all the processes that the command starts.
//
// Ending part of a tree can make the rest print things that aren't so. A filter whose exporter has
// been killed may end a cut record, or declare the rest of the range empty. So nothing from a
// tree's standard output is passed on once the tree has been sent a signal.
import exec { Awaited, Exec, ExitStatus }
import net { ConnId, Net }
import tasks
import unix { SignalKind }
import ./exit_watch { ExitWatch }

// `exited` is a child's last event, and comes once all its processes are gone.
pub type Event = output(Text, List<u8>) | errors(Text, List<u8>) | exited(Text, ExitStatus)

pub type Source = output | errors | status

// The time between SIGTERM and SIGKILL.
const grace = 2s

// The most that's read from a stream at a time, so that each child gets its turn.
const turn_bytes = 65_536

// The most that a pipe holds, if the child has made it as large as Linux normally allows.
const largest_pipe_bytes = 1_048_576

// Where a child is in its life. It only moves down this list, and may skip any but the last.
type State =
  | running(ExitWatch)                // Its command hasn't been seen to exit.
  | draining                          // Its command has succeeded, but other processes are left.
  | ended(ExitStatus)                 // It ended with no signal, but there may be more to read.
  | stopping(kill_at: MonotonicTime)  // It has had SIGTERM.
  | killed                            // It has had SIGKILL.
  | over(ExitStatus)                  // Its processes are gone, and only its last event is left.

// Whether what comes from the standard output is passed on.
fn State.is_believed(self) -> Bool {
  claim result == (self is not :stopping(_) | :killed | :over(_))

  self is :running(_) | :draining | :ended(_)
}

fn State.has_processes(self) -> Bool { self is not :ended(_) | :over(_) }

pub type ProcessTree {
  pub readonly name: Text,
  child: exec.Child,
  state: State,
  stdout: ConnId?,  // Each stream is none once it has closed.
  stderr: ConnId?,
  has_used_terminal: Bool = false,
}
  claim every method {
    if not (old @state).is_believed() { not @state.is_believed() }
  }

pub fn ProcessTree.new(name: Str, take child: exec.Child) -> ProcessTree {
  stdout = Exec.stream(child, :output)
  stderr = Exec.stream(child, :error)
  watch = ExitWatch.new(Exec.pid(child), Clock.monotonic())
  ProcessTree { name, child, state: :running(watch), stdout, stderr }
}

// What to wait for before `read`, or none if the source has nothing more to give.
pub fn ProcessTree.awaited(self, source: Source) -> Awaited? {
  match source {
    :output => :readable(try @stdout)
    :errors => :readable(try @stderr)
    :status => if @state.has_processes() { :child(@child.id()) } else { none }
  }
}

pub fn ProcessTree.read(edit self, source: Source, edit events: Deque<Event>) {
  match source {
    :output => @read_stdout(turn_bytes, edit events)
    :errors => @read_stderr(turn_bytes, edit events)
    :status => @read_status()
  }
}

// Reads what's there, when it isn't known which sources are ready.
pub fn ProcessTree.read_any(edit self, edit events: Deque<Event>) {
  @read_stdout(turn_bytes, edit events)
  @read_stderr(turn_bytes, edit events)
  if @state.has_processes() and Exec.has_ended(@child) { @read_status() }
}

// A tree that's being stopped is still read, so that it isn't held up as it cleans up.
fn ProcessTree.read_stdout(edit self, limit: Size, edit events: Deque<Event>) {
  claim if not (old @state).is_believed() { identical(events, old events) }

  if @stdout is none { return }
  bytes = read_stream(edit @stdout, limit)

  // Most commands exit as their output closes.
  if @stdout is none and edit @state is :running(watch) { watch.expect_exit() }
  if @state.is_believed() and not bytes.is_empty() { events.push_back(:output(@name, bytes)) }
}

fn ProcessTree.read_stderr(edit self, limit: Size, edit events: Deque<Event>) {
  bytes = read_stream(edit @stderr, limit)
  if not bytes.is_empty() { events.push_back(:errors(@name, bytes)) }
}

fn read_stream(edit stream: ConnId?, limit: Size) -> List<u8> {
  var bytes = List<u8>()
  conn = stream else return bytes
  bytes.reserve(turn_bytes)
  while bytes.size < limit {
    :ok(count) = Net.read_some(conn, edit bytes, limit - bytes.size) else {
      Net.close(conn)
      stream = none
      break
    }

    if count == 0 { break }
  }

  bytes
}

fn ProcessTree.read_status(edit self) {
  // If the tree hasn't ended, its command may have been suspended, or there may be nothing to read.
  limit = if Exec.has_ended(@child) { forever } else { 1ms }
  match tasks.uncanceled(limit, () => Exec.wait(@child)) {
    :exited(code) => @note_gone(:exited(code))
    :killed(signal) => @note_gone(:killed(signal))
    :stopped(signal) => if SignalKind.of_number(signal) is some(:ttin | :ttou) {
      @has_used_terminal = true
      @stop()
    }
    :closed => panic("a child's status is taken just once")
    :timed_out | :canceled | :malformed => {}
  }
}

fn ProcessTree.note_gone(edit self, status: ExitStatus) {
  @state = if @state.is_believed() { :ended(status) } else { :over(status) }
}

// Sends SIGTERM. `advance` sends SIGKILL once the grace period is over.
pub fn ProcessTree.stop(edit self) {
  claim before Exec.signal(_, kind, _) { kind is not :kill }

  match @state {
    :running(_) | :draining => {
      @state = :stopping(Clock.monotonic() + grace)
      @signal(:term)
      @signal(:cont)  // A suspended process can't clean up.
    }
    :ended(status) => @state = :over(status)
    :stopping(_) | :killed | :over(_) => {}
  }
}

fn ProcessTree.kill(edit self) {
  @state = :killed
  @signal(:kill)
}

fn ProcessTree.signal(self, kind: SignalKind) {
  proved require not @state.is_believed()

  // `group` sends it to all of the tree's processes, and not just to the command. This fails only
  // if they're gone already.
  _ = Exec.signal(@child, kind, group: true)
}

// When to call `advance` again, if nothing is read meanwhile.
pub fn ProcessTree.due(self, now: MonotonicTime) -> MonotonicTime? {
  match @state {
    :running(watch) => watch.due(now)
    :stopping(kill_at) => kill_at

    // It was stopped after it had ended, and its streams may be held open and silent from outside.
    :over(_) => now + grace
    :draining | :ended(_) | :killed => none
  }
}

// Does what's due. Returns false once the child has had its last event.
pub fn ProcessTree.advance(edit self, now: MonotonicTime, edit events: Deque<Event>) -> Bool {
  // Nothing is killed that's within its grace period, or that may still print after a success.
  claim before ProcessTree.kill(tree) {
    match tree.state {
      :running(_) => last ExitWatch.look returned :failed
      :draining => tree.stdout is none
      :stopping(kill_at) => kill_at <= now
      :ended(_) | :killed | :over(_) => false
    }
  }

  claim never uses Exec.signal except [ProcessTree.kill]

  // Nor is a child that has succeeded given up on while its output is open.
  claim if old @state is :ended(:exited(0)) and old @stdout is not none { @state is :ended(_) }

  // What a command starts may go on printing after it succeeds, but not after it fails.
  if edit @state is :running(watch) {
    match watch.look(now) {
      :unknown => {}
      :succeeded => @state = :draining
      :failed => {
        @read_last_of_stdout(edit events)
        @kill()
      }
    }
  }

  match @state {
    :draining => if @stdout is none { @kill() }

    // A process from outside the tree may still hold the standard output.
    :ended(:exited(0)) => if @stdout is none { @state = :over(:exited(0)) }
    :ended(status) => {
      @read_last_of_stdout(edit events)
      @state = :over(status)
    }
    :stopping(kill_at) => if kill_at <= now { @kill() }
    :running(_) | :killed | :over(_) => {}
  }

  :over(status) = @state else return true
  @read_stderr(largest_pipe_bytes, edit events)
  events.push_back(:exited(@name, if @has_used_terminal { :needs_terminal } else { status }))
  false
}

// What a command printed before it failed may still be in the pipe.
fn ProcessTree.read_last_of_stdout(edit self, edit events: Deque<Event>) {
  @read_stdout(largest_pipe_bytes, edit events)
}
