// One child's try at a partition: what to do with each line that it prints, and whether it finished
// the job.
import exec { ExitStatus }
import ./progress { Offset, Progress }
import ./protocol

// Why a try didn't finish its partition.
pub type Failure =
  | crashed(ExitStatus)
  | ended_early
  | stalled
  | gap(expected: Int, found: Offset)
  | other_partition
  | unreadable_line
  | interrupted

pub Failure is Shown {
  fn text(self) -> Text {
    match self {
      :crashed(:exited(code)) => "exited with code {code}"
      :crashed(:killed(signal)) => "killed by signal {signal}"
      :crashed(:failed(cause)) => "couldn't start: {cause}"
      :crashed(:not_runnable) => "couldn't start: the shell isn't a program"
      :crashed(:needs_terminal) => "tried to use the terminal"
      :crashed(:timed_out | :too_large | :canceled) => "stopped"
      :ended_early => "exited without emitting its end offset"
      :stalled => "stalled"
      :gap(expected, found) => "emitted offset {found} before {expected}"
      :other_partition => "printed a line for another partition"
      :unreadable_line => "printed a line that isn't a record or a checkpoint"
      :interrupted => "the run was interrupted"
    }
  }
}

pub type Action =
  | write(offset: Offset, payload: [u8])
  | drop_duplicate(Offset)
  | drop_out_of_range(Offset)
  | ignore_early_checkpoint(Offset)
  | stop_child
  | nothing

pub type Attempt {
  // The highest offset that this child has emitted, up to the end. A child is making headway only
  // while this rises, so one that repeats itself or runs on past the end will count as stalled.
  pub readonly highest: Offset? = none,
  // Why the child is being stopped.
  pub readonly fault: Failure? = none,
}

pub fn Attempt.new() -> Attempt {
  claim result.highest is none and result.fault is none

  Attempt {}
}

pub fn Attempt.read_line(edit self, name: Str, edit progress: Progress, line: [u8]) -> Action {
  // The offsets that count as written are just those that the caller is told to write.
  claim if result is :write(offset, _) {
    offset == old progress.next and progress.next == offset + 1
  } else {
    progress.next == old progress.next
  }

  // What's written is a whole record of this partition, as the child printed it.
  claim if result is :write(offset, payload) {
    protocol.parse(line) is some(message)
      and message.partition == name.bytes
      and message.offset == offset
      and message.kind == :record(payload)
  }

  // The record that's due is always taken from a child in good standing.
  claim if old @fault is none and protocol.parse(line) is some(message) {
    if message.partition == name.bytes
        and message.kind is :record(_)
        and message.offset == old progress.next
        and message.offset <= progress.end {
      result is :write(_, _)
    }
  }

  // A child only gets credit for an offset by emitting its record.
  claim if @highest != old @highest {
    protocol.parse(line) is some(message)
      and message.partition == name.bytes
      and message.kind is :record(_)
      and @highest == message.offset
  }

  // Stopping a pipeline can cut a record short inside it, and a later stage may still end that
  // line.
  if @fault is not none { return :nothing }

  message = protocol.parse(line) else return @give_up(:unreadable_line)
  if message.partition != name.bytes { return @give_up(:other_partition) }
  offset = message.offset
  :record(payload) = message.kind else {
    return if progress.add_checkpoint(offset) { :nothing } else { :ignore_early_checkpoint(offset) }
  }

  action: Action = match progress.add_record(offset) {
    :fresh => :write(offset, payload)
    :duplicate => :drop_duplicate(offset)
    :out_of_range => :drop_out_of_range(offset)
    :gap => return @give_up(:gap(progress.next, offset))
  }

  if offset <= progress.end { @highest = max(offset, @highest else offset) }
  action
}

fn Attempt.give_up(edit self, fault: Failure) -> Action {
  @fault = fault
  :stop_child
}

pub fn Attempt.mark_stalled(edit self) {
  if @fault is none { @fault = :stalled }
}

// Returns none if the child, which has ended with this status, finished its partition.
pub fn Attempt.failure(self, progress: Progress, status: ExitStatus) -> Failure? {
  claim (result is none)
    == (status is :exited(0)
      and @highest == progress.end
      and @fault is none
      and progress.next > progress.end)

  // A finished partition has no record missing.
  claim if result is none {
    every offset in progress.start..=progress.end { progress.has_written(offset) }
  }

  if @fault is some(fault) { return fault }
  if status is not :exited(0) { return :crashed(status) }
  if @highest != progress.end or progress.next <= progress.end { return :ended_early }
  none
}
