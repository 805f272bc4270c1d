// Plays one child's lines, and returns its attempt.
fn play(edit progress: Progress, lines: [Str]) -> Attempt {
  var attempt = Attempt.new()
  for line in lines { _ = attempt.read_line("a", edit progress, "{line}\n") }
  attempt
}

test "each kind of line gets its action" {
  var progress = Progress.new(1, 2), attempt = Attempt.new()
  expect attempt.read_line("a", edit progress, "record a 0 w\n") == (none, :drop_out_of_range(0))
  expect attempt.read_line("a", edit progress, "checkpoint a 2\n")
    == (none, :ignore_early_checkpoint(2))
  expect attempt.read_line("a", edit progress, "record a 1 x\n") == (none, :nothing)
  expect attempt.read_line("a", edit progress, "record a 1 y\n")
    == (some(Record { offset: 1, payload: "x".bytes }), :drop_duplicate(1))
  expect attempt.read_line("a", edit progress, "checkpoint a 2\n") == (none, :nothing)
  expect progress.checkpoint == 2
  expect attempt.read_line("a", edit progress, "hello\n") == (none, :stop_child)
}

test "finishing takes both the end offset and a clean exit" {
  var progress = Progress.new(1, 2)
  expect play(edit progress, ["record a 1"]).failure(progress, :exited(0)) == :ended_early

  attempt = play(edit progress, ["record a 1", "record a 2", "record a 3"])
  expect attempt.failure(progress, :exited(1)) == :crashed(:exited(1))
  expect attempt.failure(progress, :killed(9)) == :crashed(:killed(9))
  expect attempt.failure(progress, :exited(0)) is none
}

test "a clean exit vouches for the end record, unless the child was being stopped" {
  var progress = Progress.new(1, 1)
  var attempt = play(edit progress, ["record a 1 x"])
  has_stalled = each(false, true)
  if has_stalled { attempt.mark_stalled() }
  expect (attempt.read_exit(edit progress, :exited(0)) is none) == has_stalled
  expect (attempt.failure(progress, :exited(0)) is none) == not has_stalled
}

test "an end offset from an earlier child doesn't count, and nor does a checkpoint" {
  var progress = Progress.new(1, 1)
  _ = play(edit progress, ["record a 1", "checkpoint a 2"])
  expect play(edit progress, ["checkpoint a 1"]).failure(progress, :exited(0)) == :ended_early
  expect play(edit progress, ["record a 1"]).failure(progress, :exited(0)) is none
}

test "nothing is taken from a child after its first fault" {
  (line, fault) = each(
    ("record a 2", Failure.gap(1, 2)),
    ("record b 1", Failure.other_partition),
    ("", Failure.unreadable_line),
  )
  var progress = Progress.new(1, 2)
  var attempt = play(edit progress, [line, "record a 1", "record a 2"])
  attempt.mark_stalled()
  expect attempt.failure(progress, :exited(0)) == fault and progress.next == 1
}

test "repeats, checkpoints and records past the end don't put off a stall" {
  var progress = Progress.new(1, 2)
  expect play(edit progress, ["checkpoint a 1"]).emitted_up_to is none
  expect play(edit progress, ["record a 1", "record a 2", "record a 1", "record a 3"]).emitted_up_to
    == 2
}

test "a checkpoint one past the largest offset vouches for its record" {
  last = 9_223_372_036_854_775_806
  var progress = Progress.new(last, last)
  attempt = play(edit progress, ["record a {last}", "checkpoint a {last + 1}"])
  expect attempt.fault is none and progress.next == last + 1 and progress.checkpoint == last
}

test "an empty line is held along with a record, until a record line vouches for both" {
  var progress = Progress.new(0, 9)
  var attempt = play(edit progress, ["record a 0 x", "empty a 0 2", "empty a 2 4"])
  expect progress.next == 0 and attempt.held_empty == Stretch { first: 1, last: 4 }

  (vouched, _) = attempt.read_line("a", edit progress, "record a {each(0, 5, 7, 99)}\n")
  expect vouched == Record { offset: 0, payload: "x".bytes }
  expect progress.next == 5 and progress.holes.count == 4 and attempt.held_empty is none
}

test "a checkpoint vouches for what's held below it, unless it's past all that's held" {
  (named, next) = each((0, 0), (1, 1), (3, 3), (10, 10), (11, 0), (100, 0))
  var progress = Progress.new(0, 9)
  var attempt = play(edit progress, ["record a 0", "empty a 1 99", "checkpoint a {named}"])
  expect progress.next == next and progress.holes.count == max(next - 1, 0)

  _ = attempt.read_exit(edit progress, :exited(0))
  expect attempt.failure(progress, :exited(0)) is none and progress.holes.count == 9
}

test "a record at an empty offset is a bad line, and vouches for nothing" {
  var progress = Progress.new(0, 9)
  _ = play(edit progress, ["empty a 0 1", "checkpoint a 2"])
  offset = each(0, 1, 3, 4)
  attempt = play(edit progress, ["record a 2", "empty a 3 4", "record a {offset}"])
  expect attempt.fault == :declared_empty(offset) and progress.next == 2
}

test "an empty line that skips an offset fails the child, even past the end" {
  var progress = Progress.new(0, 9)
  first = each(4, 20)
  attempt = play(edit progress, ["record a 0", "empty a 1 2", "empty a {first} 30"])
  expect attempt.fault == :gap(3, first) and progress.next == 0
}

test "an empty line counts as emitting its last offset within the range" {
  var progress = Progress.new(5, 9)
  _ = play(edit progress, ["record a 5", "empty a 6 9", "checkpoint a 10"])
  expect play(edit progress, ["empty a 0 4", "empty a 10 12"]).emitted_up_to is none
  expect play(edit progress, ["empty a 0 7", "empty a 5 6"]).emitted_up_to == 7
  expect play(edit progress, ["empty a 9 12"]).failure(progress, :exited(0)) is none
}

test "only a record counts as the furthest, whether or not it's used" {
  var progress = Progress.new(1, 9)
  expect play(edit progress, [
    "record a 1", "checkpoint a 8", "record a 2", "empty a 3 5",
  ]).furthest_record == 2
  expect play(edit progress, [
    "record a 1", "record a 0", "checkpoint a 2", "checkpoint a 1",
  ]).furthest_record == 1
}

test "every record past the end counts as equally far" {
  var progress = Progress.new(1, 1)
  past = each(2, 3, 9_223_372_036_854_775_806)
  lines: List<Text> = ["record a {past}", "checkpoint a {past}", "empty a 1 {past}"]
  expect play(edit progress, ["record a 1", lines[0], lines[1], lines[2]]).furthest_record == 2
}

test "the furthest record isn't a bad line, or a line after one or after a stall" {
  var progress = Progress.new(1, 9)
  bad = each("record a 5", "record a 3", "empty a 5 6", "record b 4", "junk")
  expect play(edit progress, ["record a 1", "empty a 2 3", bad, "record a 4"]).furthest_record == 1

  var attempt = Attempt.new()
  attempt.mark_stalled()
  _ = attempt.read_line("a", edit progress, "record a 1\n")
  expect attempt.furthest_record == 0
}
