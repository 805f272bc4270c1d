test "each offset is fresh once, and only in its turn" {
  var progress = Progress.new(5, 7)
  expect progress.add_record(4) == :out_of_range
  expect progress.add_record(5) == :fresh
  expect progress.add_record(5) == :duplicate
  expect progress.add_record(7) == :gap
  expect progress.add_record(8) == :gap
  expect progress.add_record(6) == :fresh
  expect progress.add_record(7) == :fresh
  expect progress.add_record(7) == :duplicate
  expect progress.add_record(8) == :out_of_range
}

test "a checkpoint never passes the records, the end or an earlier checkpoint" {
  var progress = Progress.new(5, 7)
  _ = progress.add_record(5)
  expect not progress.add_checkpoint(7) and progress.checkpoint == 5
  expect progress.add_checkpoint(6) and progress.checkpoint == 6
  expect progress.add_checkpoint(5) and progress.checkpoint == 6

  for offset in [6, 7] { _ = progress.add_record(offset) }
  expect progress.add_checkpoint(8) and progress.checkpoint == 6
}

test "a partition can end at the largest offset" {
  last = 9_223_372_036_854_775_806
  var progress = Progress.new(last, last)
  expect progress.add_record(last) == :fresh
  expect progress.add_record(last) == :duplicate
}
