// One child's try at a partition: what to do with each line that it prints, and whether it finished
// the job.
import exec { ExitStatus }
import ./holes { Stretch }
import ./progress { Offset, Progress }
import ./protocol { Kind }

// Why a try didn't finish its partition.
pub type Failure =
  | crashed(ExitStatus)
  | ended_early
  | stalled
  | gap(expected: Int, found: Offset)
  | declared_empty(Offset)
  | other_partition
  | unreadable_line
  | line_too_long(limit: Int)
  | interrupted

pub Failure is Shown {
  fn text(self) -> Text {
    match self {
      :crashed(:exited(code)) => "exited with code {code}"
      :crashed(:killed(signal)) => "killed by signal {signal}"
      :crashed(:failed(cause)) => "couldn't start: {cause}"
      :crashed(:not_runnable) => "couldn't start: the shell isn't a program"
      :crashed(:needs_terminal) => "tried to use the terminal"
      :crashed(:timed_out | :too_large | :canceled) => "stopped"
      :ended_early => "exited without emitting its end offset"
      :stalled => "stalled"
      :gap(expected, found) => "emitted offset {found} before {expected}"
      :declared_empty(offset) => "emitted offset {offset}, which was declared empty"
      :other_partition => "printed a line for another partition"
      :unreadable_line => "printed a line that isn't a record or a checkpoint"
      :line_too_long(limit) => "printed a line longer than {limit} bytes"
      :interrupted => "the run was interrupted"
    }
  }
}

pub data Record { offset: Offset, payload: List<u8> }

pub type Action =
  | drop_duplicate(Offset)
  | drop_out_of_range(Offset)
  | ignore_early_checkpoint(Int)
  | stop_child
  | nothing

pub type Attempt {
  // The highest offset that this child has emitted, as a record or as empty, up to the end. It has
  // to be the end for the child to finish, and a stall is put off only while it rises.
  pub readonly emitted_up_to: Offset? = none,
  // The highest offset that this child printed a record for before any fault, or 0 if there's none.
  // It's what headway is judged by. All offsets past the end count as the first of them, or a child
  // could get further forever.
  pub readonly furthest_record: Int = 0,
  // Why the child is being stopped.
  pub readonly fault: Failure? = none,
  // A new record that the child has yet to vouch for. A line feed doesn't show that it's whole,
  // since a later stage of a pipeline may end a line that an earlier one died in.
  pub readonly held: Record? = none,
  // New offsets that the child has declared empty, and has yet to vouch for. A filter may declare
  // the rest empty because its exporter died. These come straight after any held record.
  pub readonly held_empty: Stretch? = none,
}

pub fn Attempt.new() -> Attempt {
  claim result.emitted_up_to is none and result.fault is none and result.held is none
  claim result.held_empty is none and result.furthest_record == 0

  Attempt {}
}

// What's held carries on from the progress, and the child has come no further than that.
pub spec fn Attempt.is_in_step(self, progress: Progress) -> Bool {
  expected = @expected_offset(progress)
  (if @held is some(record) { record.offset == progress.next })
    and (if @held_empty is some(stretch) {
      stretch.first == progress.next + Int(@held is not none)
    })
    and expected <= progress.end + 1
    and @furthest_record <= progress.next
    and if expected > progress.next {
      (@emitted_up_to else -1) == expected - 1
    } else {
      (@emitted_up_to else -1) < expected
    }
}

// The first offset that isn't written, held or counted as empty.
fn Attempt.expected_offset(self, progress: Progress) -> Int {
  if @held_empty is some(stretch) { return stretch.last + 1 }
  if @held is some(record) { record.offset + 1 } else { progress.next }
}

spec fn Attempt.holds_as_empty(self, offset: Int) -> Bool {
  @held_empty is some(stretch) and stretch.first <= offset <= stretch.last
}

spec fn Attempt.holds(self, offset: Int) -> Bool {
  @holds_as_empty(offset) or (@held is some(record) and record.offset == offset)
}

fn Attempt.is_declared_empty(self, progress: Progress, offset: Offset) -> Bool {
  claim result == (@holds_as_empty(offset) or progress.holes.has(offset))

  (@held_empty is some(stretch) and stretch.has(offset)) or progress.holes.contains(offset)
}

spec fn checkpoint_named(line: [u8], name: Str) -> Int? {
  message = try protocol.parse(line)
  if message.partition == name.bytes and message.kind is :checkpoint(offset) {
    offset
  } else {
    none
  }
}

spec fn declares_empty(line: [u8], name: Str, offset: Int) -> Bool {
  protocol.parse(line) is some(message)
    and message.partition == name.bytes
    and message.kind is :empty(stretch)
    and stretch.first <= offset <= stretch.last
}

// Whether the child is in good standing, and vouches by this line for an offset that it holds.
spec fn Attempt.vouches_for(self, line: [u8], name: Str, progress: Progress, offset: Int) -> Bool {
  message = protocol.parse(line) else return false
  @fault is none and message.partition == name.bytes and match message.kind {
    :record(named, _) => not @holds_as_empty(named) and not progress.holes.has(named)
    :checkpoint(named) => offset < named and @holds(named - 1)
    :empty(_) => false
  }
}

// Whether `offset` comes after one of the range that isn't written, held or counted as empty.
spec fn Attempt.is_skip(self, progress: Progress, offset: Int) -> Bool {
  before = min(offset - 1, progress.end)
  before >= progress.next and not @holds(before)
}

// Whether the line is unreadable, is for another partition, skips an offset that's still expected,
// or has a record at an empty offset.
spec fn Attempt.is_bad_line(self, line: [u8], name: Str, progress: Progress) -> Bool {
  message = protocol.parse(line) else return true
  message.partition != name.bytes or match message.kind {
    :record(offset, _) =>
      @is_skip(progress, offset) or @holds_as_empty(offset) or progress.holes.has(offset)
    :checkpoint(_) => false
    :empty(stretch) => @is_skip(progress, stretch.first)
  }
}

pub spec fn offsets_in(vouched: Record?) -> [Int] {
  if vouched is some(record) { [Int(record.offset)] } else { [] }
}

// Returns the earlier record that this line vouches for, which the caller has to write, and what to
// do about the line itself.
pub fn Attempt.read_line(
  edit self,
  name: Str,
  edit progress: Progress,
  line: [u8],
) -> (Record?, Action) {
  proved require @is_in_step(progress)
  claim @is_in_step(progress)

  // The offsets that count as written are just those that the caller is told to write.
  claim progress.written() == (old progress).written() + offsets_in(result.0)
  claim old progress.next <= progress.next

  // The held record is written if a child in good standing vouches for it, and nothing else is.
  claim if old @held is some(record)
      and (old self).vouches_for(line, name, old progress, record.offset) {
    result.0 == record
  } else {
    result.0 is none
  }

  // The same goes for counting an offset as empty, and none that's counted is ever taken back.
  claim every offset: Int {
    progress.holes.has(offset)
      == ((old progress).holes.has(offset)
        or ((old self).holds_as_empty(offset)
          and (old self).vouches_for(line, name, old progress, offset)))
  }

  // An offset is held as empty from when a child in good standing declares it so, if it's new and
  // within the range, until it's counted.
  claim every offset: Int {
    @holds_as_empty(offset)
      == (progress.next <= offset <= progress.end
        and if (old self).holds(offset) {
          (old self).holds_as_empty(offset)
        } else {
          @fault is none and declares_empty(line, name, offset)
        })
  }

  // A record stays held until it's written.
  claim if old @held is not none and result.0 is none { @held == old @held }

  // What's held is a record of this partition, as the child printed it.
  claim if @held is some(record) and @held != old @held {
    protocol.parse(line) is some(message)
      and message.partition == name.bytes
      and message.kind == :record(record.offset, record.payload)
  }

  // The record that's expected is always taken from a child in good standing.
  claim if old @fault is none and protocol.parse(line) is some(message) {
    if message.partition == name.bytes
        and message.kind is :record(offset, _)
        and offset == progress.next
        and offset <= progress.end
        and not (old self).holds_as_empty(offset) {
      @held is not none
    }
  }

  // A child only gets credit for an offset by emitting its record, or by declaring it empty.
  claim if @emitted_up_to != old @emitted_up_to {
    protocol.parse(line) is some(message)
      and message.partition == name.bytes
      and match message.kind {
        :record(offset, _) => @emitted_up_to == offset
        :checkpoint(_) => false
        :empty(stretch) => @emitted_up_to == min(stretch.last, progress.end)
          and stretch.first <= progress.end
          and stretch.last >= progress.start
      }
  }

  // A child's furthest record is the highest that it printed in good standing.
  claim if @fault is none
      and protocol.parse(line) is some(message)
      and message.kind is :record(offset, _) {
    @furthest_record == max(old @furthest_record, min(offset, progress.end + 1))
  } else {
    @furthest_record == old @furthest_record
  }

  // The checkpoint moves to the offset that a child in good standing names, unless that's behind
  // it, ahead of the records or past the end. No other line moves it.
  claim if old @fault is none
      and checkpoint_named(line, name) is some(offset)
      and old progress.checkpoint < offset <= min(progress.next, progress.end) {
    progress.checkpoint == offset
  } else {
    progress.checkpoint == old progress.checkpoint
  }

  // No line changes a partition's range, or finishes it.
  claim progress.start == old progress.start and progress.end == old progress.end
  claim progress.is_finished == old progress.is_finished

  // A child loses its standing by a bad line and by no other, and never gets it back.
  claim (result.1 is :stop_child)
    == (old @fault is none and (old self).is_bad_line(line, name, old progress))
  claim if result.1 is :stop_child { @fault is not none } else { @fault == old @fault }

  // A child in good standing gets credit for the end offset when it emits it, and keeps that.
  claim if old @emitted_up_to == progress.end { @emitted_up_to == progress.end }
  claim if @fault is none and protocol.parse(line) is some(message) {
    if message.kind is :record(offset, _) and offset == progress.end {
      @emitted_up_to == progress.end
    }
  }

  claim if @fault is none and declares_empty(line, name, progress.end) {
    @emitted_up_to == progress.end
  }

  // A child that's being stopped can't vouch for anything.
  if @fault is not none { return (none, :nothing) }

  message = protocol.parse(line) else return (none, @give_up(:unreadable_line))
  if message.partition != name.bytes { return (none, @give_up(:other_partition)) }
  @read_message(edit progress, message.kind)
}

fn Attempt.read_message(edit self, edit progress: Progress, kind: Kind) -> (Record?, Action) {
  proved require @is_in_step(progress)

  match kind {
    :record(offset, payload) => {
      if @is_declared_empty(progress, offset) { return (none, @give_up(:declared_empty(offset))) }
      vouched = @release(edit progress, until: @expected_offset(progress))
      (vouched, @read_record(progress, offset, payload))
    }
    :checkpoint(offset) => {
      vouched = if offset <= @expected_offset(progress) {
        @release(edit progress, until: offset)
      } else {
        none
      }

      is_early = not progress.add_checkpoint(offset)
      (vouched, if is_early { :ignore_early_checkpoint(offset) } else { :nothing })
    }
    :empty(stretch) => (none, @read_empty(progress, stretch))
  }
}

fn Attempt.read_record(edit self, progress: Progress, offset: Offset, payload: [u8]) -> Action {
  proved require not progress.holes.has(offset)

  action: Action = match progress.judge_record(offset) {
    :fresh => {
      @held = Record { offset, payload }
      :nothing
    }
    :duplicate => :drop_duplicate(offset)
    :out_of_range => :drop_out_of_range(offset)
    :gap => return @give_up(:gap(progress.next, offset))
  }

  if offset <= progress.end { @emitted_up_to = max(offset, @emitted_up_to else offset) }
  @furthest_record = max(@furthest_record, min(offset, progress.end + 1))
  action
}

fn Attempt.read_empty(edit self, progress: Progress, declared: Stretch) -> Action {
  expected = @expected_offset(progress)
  if declared.first > expected and expected <= progress.end {
    return @give_up(:gap(expected, declared.first))
  }

  if declared.first > progress.end or declared.last < progress.start { return :nothing }

  last = min(declared.last, progress.end)
  if last >= expected {
    @held_empty = Stretch { first: @held_empty?.first else expected, last }
  }

  @emitted_up_to = max(last, @emitted_up_to else last)
  :nothing
}

// Returns the held record if the child vouches for it by this exit. The caller has to write it.
pub fn Attempt.read_exit(edit self, edit progress: Progress, status: ExitStatus) -> Record? {
  proved require @is_in_step(progress)
  claim @is_in_step(progress)

  // An exit vouches for what's held just when it finishes the partition.
  claim if @failure(progress, status) is none {
    result == old @held and @held is none and @held_empty is none
  } else {
    result is none and @held == old @held and @held_empty == old @held_empty
  }

  claim every offset: Int {
    progress.holes.has(offset)
      == ((old progress).holes.has(offset)
        or ((old self).holds_as_empty(offset) and @failure(progress, status) is none))
  }

  // A child isn't failed for want of the end offset that it emitted.
  claim (@failure(progress, status) is none)
    == (status is :exited(0) and old @fault is none and old @emitted_up_to == progress.end)

  claim progress.written() == (old progress).written() + offsets_in(result)
  claim old progress.next <= progress.next

  // An exit changes nothing else.
  claim @furthest_record == old @furthest_record
  claim progress.checkpoint == old progress.checkpoint
  claim progress.start == old progress.start and progress.end == old progress.end
  claim progress.is_finished == old progress.is_finished

  if status is not :exited(0) or @fault is not none or @emitted_up_to != progress.end {
    return none
  }

  @release(edit progress, until: @expected_offset(progress))
}

// Counts what's held below `until`, and returns the record among that.
fn Attempt.release(edit self, edit progress: Progress, until: Int) -> Record? {
  proved require @is_in_step(progress) and until <= @expected_offset(progress)

  if until <= progress.next { return none }
  vouched = @held.take()
  if vouched is some(record) { progress.add_record(record.offset) }
  if @held_empty is some(stretch) {
    @held_empty = if until > stretch.last { none } else { Stretch { ..stretch, first: until } }
    progress.add_empty(until)
  }

  vouched
}

fn Attempt.give_up(edit self, fault: Failure) -> Action {
  @fault = fault
  :stop_child
}

pub fn Attempt.mark_stalled(edit self) {
  if @fault is none { @fault = :stalled }
}

pub fn Attempt.mark_line_too_long(edit self, limit: Int) {
  if @fault is none { @fault = :line_too_long(limit) }
}

// Returns none if the child finished its partition. Call `read_exit` with this status first.
pub fn Attempt.failure(self, progress: Progress, status: ExitStatus) -> Failure? {
  claim (result is none)
    == (status is :exited(0)
      and @emitted_up_to == progress.end
      and @fault is none
      and progress.next > progress.end)

  // Each offset of a finished partition is written or counted as empty, and never both.
  claim if result is none {
    every offset in progress.start..=progress.end {
      progress.has_written(offset) != progress.holes.has(offset)
    }
  }

  if @fault is some(fault) { return fault }
  if status is not :exited(0) { return :crashed(status) }
  if @emitted_up_to != progress.end or progress.next <= progress.end { return :ended_early }
  none
}
