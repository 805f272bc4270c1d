test "headway is a checkpoint that moves, or a record past the start and past every earlier one" {
  (earlier_record, checkpoint, record, is_headway) = each(
    (0, 5, 0, false),
    (0, 5, 5, false),
    (0, 5, 6, true),
    (8, 5, 8, false),
    (8, 5, 9, true),
    (8, 6, 0, true),
  )
  var restarts = Restarts.new(limit: 1, from: 5)
  restarts.note_failure(checkpoint: 5, furthest_record: earlier_record)
  restarts.note_restart()
  restarts.note_failure(checkpoint, furthest_record: record)
  expect restarts.has_any_left() == is_headway and restarts.total == 1
}
