// What's logged about a partition. Each entry has the partition's name as a field.
import logging
import ./attempt { Action, Attempt, Failure }
import ./progress { Offset }

// How much of a bad line is shown.
const excerpt_bytes = 80

pub fn restarting(name: Str, from: Offset, restarts: Int) {
  with_numbers(:warn, "restarting", name, [("from", from), ("restarts", restarts)])
}

pub fn finished(name: Str) { with_numbers(:info, "finished", name, []) }

pub fn child_failed(name: Str, reason: Failure) {
  with_text(:warn, "the child failed", name, "reason", "{reason}")
}

pub fn abandoned(name: Str, reason: Failure) {
  with_text(:error, "abandoned", name, "reason", "{reason}")
}

// What was done about one of a child's lines.
pub fn action(name: Str, taken: Action, line: [u8]) {
  match taken {
    :drop_duplicate(offset) =>
      with_numbers(:info, "dropped a duplicate", name, [("offset", offset)])
    :drop_out_of_range(offset) =>
      with_numbers(:debug, "dropped a record outside the range", name, [("offset", offset)])
    :ignore_early_checkpoint(offset) => {
      message: LogLine = "ignored a checkpoint that's ahead of its records"
      with_numbers(:warn, message, name, [("offset", offset)])
    }
    :stop_child => with_text(:warn, "stopping the child at a bad line", name, "line", excerpt(line))
    :nothing => {}
  }
}

pub fn long_line(name: Str, limit: Int) {
  with_numbers(:warn, "stopping the child at a long line", name, [("limit", limit)])
}

// What's still held for a child that won't be heard from again.
pub fn unvouched(name: Str, attempt: Attempt) {
  if attempt.held is some(record) {
    numbers: List<(LogLine, Int)> = [("offset", record.offset)]
    with_numbers(:warn, "dropped a record that wasn't vouched for", name, numbers)
  }

  if attempt.held_empty is some(stretch) {
    numbers: List<(LogLine, Int)> = [("first", stretch.first), ("last", stretch.last)]
    with_numbers(:warn, "dropped empty offsets that weren't vouched for", name, numbers)
  }
}

pub fn child_stderr(name: Str, bytes: [u8]) {
  for line in bytes.split('\n') {
    if not line.is_empty() {
      with_text(:info, "the child's stderr", name, "text", line.utf8_lossy())
    }
  }
}

fn excerpt(line: [u8]) -> Text {
  text = line.strip_suffix("\r\n") else line.strip_suffix("\n") else line
  text.first_items(excerpt_bytes).utf8_lossy()
}

fn with_numbers(level: logging.Level, message: LogLine, name: Str, numbers: [(LogLine, Int)]) {
  logging.log(level, message, [("partition", "{name}")], numbers)
}

fn with_text(level: logging.Level, message: LogLine, name: Str, field: LogLine, text: Str) {
  logging.log(level, message, [("partition", "{name}"), (field, "{text}")])
}
