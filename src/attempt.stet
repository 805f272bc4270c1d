// One child's try at a partition: what to do with each line that it prints, and whether it finished
// the job.
import exec { ExitStatus }
import ./progress { Offset, Progress }
import ./protocol

// Why a try didn't finish its partition.
pub type Failure =
  | crashed(ExitStatus)
  | ended_early
  | stalled
  | gap(expected: Int, found: Offset)
  | other_partition
  | unreadable_line
  | line_too_long(limit: Int)
  | interrupted

pub Failure is Shown {
  fn text(self) -> Text {
    match self {
      :crashed(:exited(code)) => "exited with code {code}"
      :crashed(:killed(signal)) => "killed by signal {signal}"
      :crashed(:failed(cause)) => "couldn't start: {cause}"
      :crashed(:not_runnable) => "couldn't start: the shell isn't a program"
      :crashed(:needs_terminal) => "tried to use the terminal"
      :crashed(:timed_out | :too_large | :canceled) => "stopped"
      :ended_early => "exited without emitting its end offset"
      :stalled => "stalled"
      :gap(expected, found) => "emitted offset {found} before {expected}"
      :other_partition => "printed a line for another partition"
      :unreadable_line => "printed a line that isn't a record or a checkpoint"
      :line_too_long(limit) => "printed a line longer than {limit} bytes"
      :interrupted => "the run was interrupted"
    }
  }
}

pub data Record { offset: Offset, payload: List<u8> }

pub type Action =
  | drop_duplicate(Offset)
  | drop_out_of_range(Offset)
  | ignore_early_checkpoint(Int)
  | stop_child
  | nothing

pub type Attempt {
  // The highest offset that this child has emitted, up to the end. A child is making headway only
  // while this rises, so one that repeats itself or runs on past the end will count as stalled.
  pub readonly highest: Offset? = none,
  // Why the child is being stopped.
  pub readonly fault: Failure? = none,
  // A new record that the child has yet to vouch for. A line feed doesn't show that it's whole,
  // since a later stage of a pipeline may end a line that an earlier one died in.
  pub readonly held: Record? = none,
}

pub fn Attempt.new() -> Attempt {
  claim result.highest is none and result.fault is none and result.held is none

  Attempt {}
}

// A held record is the one that's due, and the child has come no further than that.
pub spec fn Attempt.is_in_step(self, progress: Progress) -> Bool {
  if @held is some(record) {
    record.offset == progress.next and record.offset <= progress.end and @highest == record.offset
  } else {
    (@highest else -1) < progress.next
  }
}

spec fn checkpoint_named(line: [u8], name: Str) -> Int? {
  message = try protocol.parse(line)
  if message.partition == name.bytes and message.kind is :checkpoint(offset) {
    offset
  } else {
    none
  }
}

spec fn vouches_for(line: [u8], name: Str, offset: Offset) -> Bool {
  protocol.parse(line) is some(message)
    and message.partition == name.bytes
    and (message.kind is :record(_, _) or message.kind == :checkpoint(offset + 1))
}

// Whether the line is unreadable, is for another partition, or skips an offset that's still due.
spec fn is_bad_line(line: [u8], name: Str, progress: Progress) -> Bool {
  message = protocol.parse(line) else return true
  message.partition != name.bytes
    or (message.kind is :record(offset, _)
      and progress.next < offset
      and progress.next <= progress.end)
}

// Returns the earlier record that this line vouches for, which the caller has to write, and what to
// do about the line itself.
pub fn Attempt.read_line(
  edit self,
  name: Str,
  edit progress: Progress,
  line: [u8],
) -> (Record?, Action) {
  proved require @is_in_step(progress)
  claim @is_in_step(progress)

  // The offsets that count as written are just those that the caller is told to write.
  claim if result.0 is some(record) {
    record.offset == old progress.next and progress.next == record.offset + 1
  } else {
    progress.next == old progress.next
  }

  // The held record is written if a child in good standing vouches for it, and nothing else is.
  claim if old @held is some(record)
      and old @fault is none
      and vouches_for(line, name, record.offset) {
    result.0 == record
  } else {
    result.0 is none
  }

  // A record stays held until it's written.
  claim if old @held is not none and result.0 is none { @held == old @held }

  // What's held is a record of this partition, as the child printed it.
  claim if @held is some(record) and @held != old @held {
    protocol.parse(line) is some(message)
      and message.partition == name.bytes
      and message.kind == :record(record.offset, record.payload)
  }

  // The record that's due is always taken from a child in good standing.
  claim if old @fault is none and protocol.parse(line) is some(message) {
    if message.partition == name.bytes
        and message.kind is :record(offset, _)
        and offset == progress.next
        and offset <= progress.end {
      @held is not none
    }
  }

  // A child only gets credit for an offset by emitting its record.
  claim if @highest != old @highest {
    protocol.parse(line) is some(message)
      and message.partition == name.bytes
      and message.kind is :record(offset, _)
      and @highest == offset
  }

  // The checkpoint moves to the offset that a child in good standing names, unless that's behind
  // it, ahead of the records or past the end. No other line moves it.
  claim if old @fault is none
      and checkpoint_named(line, name) is some(offset)
      and old progress.checkpoint < offset <= min(progress.next, progress.end) {
    progress.checkpoint == offset
  } else {
    progress.checkpoint == old progress.checkpoint
  }

  // No line changes a partition's range, or finishes it.
  claim progress.start == old progress.start and progress.end == old progress.end
  claim progress.is_finished == old progress.is_finished

  // A child loses its standing by a bad line and by no other, and never gets it back.
  claim (result.1 is :stop_child) == (old @fault is none and is_bad_line(line, name, progress))
  claim if result.1 is :stop_child { @fault is not none } else { @fault == old @fault }

  // A child in good standing gets credit for the end offset when it emits it, and keeps that.
  claim if old @highest == progress.end { @highest == progress.end }
  claim if @fault is none and protocol.parse(line) is some(message) {
    if message.kind is :record(offset, _) and offset == progress.end { @highest == progress.end }
  }

  // A child that's being stopped can't vouch for anything.
  if @fault is not none { return (none, :nothing) }

  message = protocol.parse(line) else return (none, @give_up(:unreadable_line))
  if message.partition != name.bytes { return (none, @give_up(:other_partition)) }
  match message.kind {
    :record(offset, payload) => {
      vouched = @release(edit progress)
      (vouched, @read_record(progress, offset, payload))
    }
    :checkpoint(offset) => {
      is_next = @held is some(record) and offset == record.offset + 1
      vouched = if is_next { @release(edit progress) } else { none }
      is_early = not progress.add_checkpoint(offset)
      (vouched, if is_early { :ignore_early_checkpoint(offset) } else { :nothing })
    }
  }
}

fn Attempt.read_record(edit self, progress: Progress, offset: Offset, payload: [u8]) -> Action {
  action: Action = match progress.judge_record(offset) {
    :fresh => {
      @held = Record { offset, payload }
      :nothing
    }
    :duplicate => :drop_duplicate(offset)
    :out_of_range => :drop_out_of_range(offset)
    :gap => return @give_up(:gap(progress.next, offset))
  }

  if offset <= progress.end { @highest = max(offset, @highest else offset) }
  action
}

// Returns the end record if the child vouches for it by this exit. The caller has to write it.
pub fn Attempt.read_exit(edit self, edit progress: Progress, status: ExitStatus) -> Record? {
  proved require @is_in_step(progress)
  claim @is_in_step(progress)

  // An exit vouches for the held record just when it finishes the partition.
  claim if @failure(progress, status) is none {
    result == old @held and @held is none
  } else {
    result is none and @held == old @held
  }

  // A child isn't failed for want of the end record that it printed.
  claim (@failure(progress, status) is none)
    == (status is :exited(0) and old @fault is none and old @highest == progress.end)

  claim if result is some(record) {
    record.offset == old progress.next and progress.next == record.offset + 1
  } else {
    progress.next == old progress.next
  }

  // An exit changes nothing else in the partition.
  claim progress.checkpoint == old progress.checkpoint
  claim progress.start == old progress.start and progress.end == old progress.end
  claim progress.is_finished == old progress.is_finished

  if status is not :exited(0) or @fault is not none or @highest != progress.end { return none }
  @release(edit progress)
}

fn Attempt.release(edit self, edit progress: Progress) -> Record? {
  proved require @is_in_step(progress)

  record = try @held.take()
  progress.add_record(record.offset)
  record
}

fn Attempt.give_up(edit self, fault: Failure) -> Action {
  @fault = fault
  :stop_child
}

pub fn Attempt.mark_stalled(edit self) {
  if @fault is none { @fault = :stalled }
}

pub fn Attempt.mark_line_too_long(edit self, limit: Int) {
  if @fault is none { @fault = :line_too_long(limit) }
}

// Returns none if the child finished its partition. Call `read_exit` with this status first.
pub fn Attempt.failure(self, progress: Progress, status: ExitStatus) -> Failure? {
  claim (result is none)
    == (status is :exited(0)
      and @highest == progress.end
      and @fault is none
      and progress.next > progress.end)

  // A finished partition has no record missing.
  claim if result is none {
    every offset in progress.start..=progress.end { progress.has_written(offset) }
  }

  if @fault is some(fault) { return fault }
  if status is not :exited(0) { return :crashed(status) }
  if @highest != progress.end or progress.next <= progress.end { return :ended_early }
  none
}
