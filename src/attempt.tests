// Plays one child's lines, and returns its attempt.
fn play(edit progress: Progress, lines: [Str]) -> Attempt {
  var attempt = Attempt.new()
  for line in lines { _ = attempt.read_line("a", edit progress, "{line}\n") }
  attempt
}

test "each kind of line gets its action" {
  var progress = Progress.new(1, 2), attempt = Attempt.new()
  expect attempt.read_line("a", edit progress, "record a 0 w\n") == (none, :drop_out_of_range(0))
  expect attempt.read_line("a", edit progress, "checkpoint a 2\n")
    == (none, :ignore_early_checkpoint(2))
  expect attempt.read_line("a", edit progress, "record a 1 x\n") == (none, :nothing)
  expect attempt.read_line("a", edit progress, "record a 1 y\n")
    == (some(Record { offset: 1, payload: "x".bytes }), :drop_duplicate(1))
  expect attempt.read_line("a", edit progress, "checkpoint a 2\n") == (none, :nothing)
  expect progress.checkpoint == 2
  expect attempt.read_line("a", edit progress, "hello\n") == (none, :stop_child)
}

test "finishing takes both the end offset and a clean exit" {
  var progress = Progress.new(1, 2)
  expect play(edit progress, ["record a 1"]).failure(progress, :exited(0)) == :ended_early

  attempt = play(edit progress, ["record a 1", "record a 2", "record a 3"])
  expect attempt.failure(progress, :exited(1)) == :crashed(:exited(1))
  expect attempt.failure(progress, :killed(9)) == :crashed(:killed(9))
  expect attempt.failure(progress, :exited(0)) is none
}

test "a clean exit vouches for the end record, unless the child was being stopped" {
  var progress = Progress.new(1, 1)
  var attempt = play(edit progress, ["record a 1 x"])
  has_stalled = each(false, true)
  if has_stalled { attempt.mark_stalled() }
  expect (attempt.read_exit(edit progress, :exited(0)) is none) == has_stalled
  expect (attempt.failure(progress, :exited(0)) is none) == not has_stalled
}

test "an end offset from an earlier child doesn't count, and nor does a checkpoint" {
  var progress = Progress.new(1, 1)
  _ = play(edit progress, ["record a 1", "checkpoint a 2"])
  expect play(edit progress, ["checkpoint a 1"]).failure(progress, :exited(0)) == :ended_early
  expect play(edit progress, ["record a 1"]).failure(progress, :exited(0)) is none
}

test "nothing is taken from a child after its first fault" {
  (line, fault) = each(
    ("record a 2", Failure.gap(1, 2)),
    ("record b 1", Failure.other_partition),
    ("", Failure.unreadable_line),
  )
  var progress = Progress.new(1, 2)
  var attempt = play(edit progress, [line, "record a 1", "record a 2"])
  attempt.mark_stalled()
  expect attempt.failure(progress, :exited(0)) == fault and progress.next == 1
}

test "repeats, checkpoints and records past the end aren't headway" {
  var progress = Progress.new(1, 2)
  expect play(edit progress, ["checkpoint a 1"]).highest is none
  expect play(edit progress, ["record a 1", "record a 2", "record a 1", "record a 3"]).highest == 2
}

test "a checkpoint one past the largest offset vouches for its record" {
  last = 9_223_372_036_854_775_806
  var progress = Progress.new(last, last)
  attempt = play(edit progress, ["record a {last}", "checkpoint a {last + 1}"])
  expect attempt.fault is none and progress.next == last + 1 and progress.checkpoint == last
}
