test "each offset is fresh once, and only in its turn" {
  var progress = Progress.new(5, 7)
  expect progress.judge_record(4) == :out_of_range
  expect progress.judge_record(5) == :fresh
  progress.add_record(5)
  expect progress.judge_record(5) == :duplicate
  expect progress.judge_record(7) == :gap
  expect progress.judge_record(8) == :gap
  for offset in [6, 7] {
    expect progress.judge_record(offset) == :fresh
    progress.add_record(offset)
  }

  expect progress.judge_record(7) == :duplicate
  expect progress.judge_record(8) == :out_of_range
}

test "a checkpoint never passes the records, the end or an earlier checkpoint" {
  var progress = Progress.new(5, 7)
  progress.add_record(5)
  expect not progress.add_checkpoint(7) and progress.checkpoint == 5
  expect progress.add_checkpoint(6) and progress.checkpoint == 6
  expect progress.add_checkpoint(5) and progress.checkpoint == 6

  for offset in [6, 7] { progress.add_record(offset) }
  expect progress.add_checkpoint(8) and progress.checkpoint == 6
}

test "a partition can end at the largest offset" {
  last = 9_223_372_036_854_775_806
  var progress = Progress.new(last, last)
  expect progress.judge_record(last) == :fresh
  progress.add_record(last)
  expect progress.judge_record(last) == :duplicate
}

test "an offset that's counted as empty is as good as written" {
  var progress = Progress.new(5, 9)
  progress.add_empty(until: 8)
  expect progress.judge_record(8) == :fresh and progress.judge_record(9) == :gap
  expect progress.add_checkpoint(7) and progress.checkpoint == 7
  expect not progress.add_checkpoint(9) and progress.holes.count == 3
}
