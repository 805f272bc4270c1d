// One child: its command, and all the processes that the command starts.
//
// Ending part of a tree can make the rest print things that aren't so. A filter whose exporter has
// been killed may end a cut record, or declare the rest of the range empty. So nothing from a
// tree's standard output is passed on once the tree has been sent a signal.
import exec { Awaited, Exec, ExitStatus }
import net { ConnId, Net }
import tasks
import unix { SignalKind }
import ./command { Ending }

// `exited` is a child's last event, and comes once all its processes are gone.
pub type Event = output(Text, List<u8>) | errors(Text, List<u8>) | exited(Text, ExitStatus)

pub type Source = output | errors | status

// The time between SIGTERM and SIGKILL.
const grace = 2s

// The most that's read from a stream at a time, so that each child gets its turn.
const turn_bytes = 65_536

// The most that a pipe holds, if the child has made it as large as Linux normally allows.
const largest_pipe_bytes = 1_048_576

// Nothing says when a command exits and leaves processes behind, so that has to be looked up. The
// pause between looks doubles each time.
const longest_pause = 250ms

// The first pause, and the least time that's waited for a look while the output is still open. So
// one wake serves many children.
const usual_pause = 50ms

type Phase = running | stopping(kill_at: MonotonicTime) | killed

pub type ProcessTree {
  pub readonly name: Text,
  child: exec.Child,
  output: ConnId?,  // Each stream is none once it has closed.
  errors: ConnId?,
  phase: Phase = :running,
  status: ExitStatus? = none,  // the command's, once all the processes are gone
  has_used_terminal: Bool = false,
  ending: Ending = :unknown,
  looked_at: MonotonicTime,
  pause: Duration = usual_pause,
}
  claim every method {
    if old @phase is not :running { @phase is not :running }
  }

pub fn ProcessTree.new(name: Str, take child: exec.Child) -> ProcessTree {
  output = Exec.stream(child, :output)
  errors = Exec.stream(child, :error)
  ProcessTree { name, child, output, errors, looked_at: Clock.monotonic() }
}

// What to wait for before `read`, or none if the source has nothing more to give.
pub fn ProcessTree.awaited(self, source: Source) -> Awaited? {
  match source {
    :output => :readable(try @output)
    :errors => :readable(try @errors)
    :status => if @status is none { :child(@child.id()) } else { none }
  }
}

pub fn ProcessTree.read(edit self, source: Source, edit events: Deque<Event>) {
  match source {
    :output => @read_output(turn_bytes, edit events)
    :errors => @read_errors(turn_bytes, edit events)
    :status => @read_status()
  }
}

// Reads what's there, when it isn't known which sources are ready.
pub fn ProcessTree.read_any(edit self, edit events: Deque<Event>) {
  @read_output(turn_bytes, edit events)
  @read_errors(turn_bytes, edit events)
  if @status is none and Exec.has_ended(@child) { @read_status() }
}

// A tree that's being stopped is still read, so that it isn't held up as it cleans up.
fn ProcessTree.read_output(edit self, limit: Size, edit events: Deque<Event>) {
  claim if old @phase is not :running { identical(events, old events) }

  if @output is none { return }
  bytes = read_stream(edit @output, limit)
  if @output is none { @pause = 0s }  // Most commands exit as their output closes.
  if @phase is :running and not bytes.is_empty() { events.push_back(:output(@name, bytes)) }
}

fn ProcessTree.read_errors(edit self, limit: Size, edit events: Deque<Event>) {
  bytes = read_stream(edit @errors, limit)
  if not bytes.is_empty() { events.push_back(:errors(@name, bytes)) }
}

fn read_stream(edit stream: ConnId?, limit: Size) -> List<u8> {
  var bytes = List<u8>()
  conn = stream else return bytes
  bytes.reserve(turn_bytes)
  while bytes.size < limit {
    :ok(count) = Net.read_some(conn, edit bytes, limit - bytes.size) else {
      Net.close(conn)
      stream = none
      break
    }

    if count == 0 { break }
  }

  bytes
}

fn ProcessTree.read_status(edit self) {
  // If the tree hasn't ended, its command may have been suspended, or there may be nothing to read.
  limit = if Exec.has_ended(@child) { forever } else { 1ms }
  match tasks.uncanceled(limit, () => Exec.wait(@child)) {
    :exited(code) => @status = :exited(code)
    :killed(signal) => @status = :killed(signal)
    :stopped(signal) => if SignalKind.of_number(signal) is some(:ttin | :ttou) {
      @has_used_terminal = true
      @stop()
    }
    :closed => panic("a child's status is taken just once")
    :timed_out | :canceled | :malformed => {}
  }
}

// Sends SIGTERM. `advance` sends SIGKILL once the grace period is over.
pub fn ProcessTree.stop(edit self) {
  if @phase is not :running { return }
  @phase = :stopping(Clock.monotonic() + grace)
  @signal(:term)
  @signal(:cont)  // A suspended process can't clean up.
}

fn ProcessTree.kill(edit self) {
  @phase = :killed
  if @status is none { @signal(:kill) }
}

// This fails only if the processes are gone already.
fn ProcessTree.signal(self, kind: SignalKind) {
  proved require @phase is not :running

  _ = Exec.signal(@child, kind, true)
}

// When to call `advance` again, if nothing is read meanwhile.
pub fn ProcessTree.due(self, now: MonotonicTime) -> MonotonicTime? {
  match @phase {
    :running if @ending is :unknown =>
      max(@looked_at + @pause, if @output is none { now } else { now + usual_pause })
    :stopping(kill_at) => kill_at
    :running | :killed => none
  }
}

// Does what's due. Returns false once the child has had its last event.
pub fn ProcessTree.advance(edit self, now: MonotonicTime, edit events: Deque<Event>) -> Bool {
  // Nothing is killed that's within its grace period, or that may still print after a success.
  claim before ProcessTree.kill(tree) {
    match tree.phase {
      :running => tree.ending is :failed or (tree.ending is :succeeded and tree.output is none)
      :stopping(kill_at) => kill_at <= now
      :killed => false
    }
  }

  match @phase {
    :running => @kill_leftovers_when_done(now, edit events)
    :stopping(kill_at) => if kill_at <= now { @kill() }
    :killed => {}
  }

  // A process from outside the tree may still hold the standard output.
  status = @status else return true
  if @phase is :running { return true }

  @read_errors(largest_pipe_bytes, edit events)
  events.push_back(:exited(@name, if @has_used_terminal { :needs_terminal } else { status }))
  false
}

// What a command starts may go on printing after it succeeds, but not after it fails.
fn ProcessTree.kill_leftovers_when_done(edit self, now: MonotonicTime, edit events: Deque<Event>) {
  if @status is some(status) {
    @ending = if status is :exited(0) { :succeeded } else { :failed }
  } else if @ending is :unknown and @looked_at + @pause <= now {
    @ending = command.ending(Exec.pid(@child))
    @looked_at = now
    @pause = min(@pause * 2 + 1ms, longest_pause)
  }

  match @ending {
    :unknown => {}
    :succeeded => if @output is none { @kill() }
    :failed => {
      // What the command printed before it failed may still be in the pipe.
      @read_output(largest_pipe_bytes, edit events)
      @kill()
    }
  }
}
