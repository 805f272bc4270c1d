// The rule for restarts. A partition may be restarted `limit` times in a row, and a failed child
// that made headway starts that count again.
import ./progress { Offset, Progress }

pub type Count = Int where it >= 0

// One partition's restarts in this run.
pub type Restarts {
  pub readonly limit: Count,
  pub readonly total: Count = 0,
  pub readonly in_a_row: Count = 0,  // since the latest headway

  // What a child has to get past to make headway: the checkpoint that it begins at, and the
  // furthest record of the earlier children.
  pub readonly from: Offset,
  pub readonly furthest_record: Int = 0,

  pub readonly first_from: ProofOnly<Offset>,  // For proofs: where the first child began.
}
  claim @in_a_row <= @limit and @in_a_row <= @total
  // Each offset of headway pays for at most `limit` restarts.
  claim @first_from <= @from and @total - @in_a_row <= @limit * @offsets_of_headway()
  claim every method { @limit == old @limit and @first_from == old @first_from }

// How far the checkpoint and the records have come in this run. Any headway adds to this.
spec fn Restarts.offsets_of_headway(self) -> Int {
  @from - @first_from + max(@furthest_record - @first_from, 0)
}

// Headway has been counted only for offsets of the range that the partition has come to.
pub spec fn Restarts.is_in_step(self, progress: Progress) -> Bool {
  progress.start <= @first_from
    and @from <= progress.checkpoint
    and @furthest_record <= progress.next
}

// The checkpoint and the records can each make headway just once for each offset, and only once the
// partition has come to it. So restarts can't go on forever.
pub proof fn are_bounded(restarts: Restarts, progress: Progress) {
  require restarts.is_in_step(progress) and restarts.has_any_left()
  claim restarts.total < restarts.limit * (1 + 2 * (progress.next - progress.start))
  claim restarts.total < restarts.limit * (2 * (progress.end - progress.start + 1))
}

// Call this as a partition's first child starts.
pub fn Restarts.new(limit: Count, from: Offset) -> Restarts {
  claim result.limit == limit and result.total == 0 and result.in_a_row == 0
  claim result.from == from and result.first_from == from and result.furthest_record == 0

  Restarts { limit, from, first_from: proof_only(from) }
}

// A child has failed. It left the partition at `checkpoint`, and got as far as `furthest_record`.
pub fn Restarts.note_failure(edit self, checkpoint: Offset, furthest_record: Int) {
  proved require checkpoint >= @from
  claim @total == old @total and @from == checkpoint
  claim @furthest_record == max(old @furthest_record, furthest_record)

  if @is_headway(checkpoint, furthest_record) { @in_a_row = 0 }
  @from = checkpoint
  @furthest_record = max(@furthest_record, furthest_record)
}

// A record past `from` isn't enough, since a command that always dies at the same record prints one
// every time, and would be restarted forever.
fn Restarts.is_headway(self, checkpoint: Offset, furthest_record: Int) -> Bool {
  checkpoint > @from or furthest_record > max(@from, @furthest_record)
}

// Whether the partition gets another child after a failure.
pub fn Restarts.has_any_left(self) -> Bool {
  claim result == (@in_a_row != @limit)

  @in_a_row < @limit
}

// Call this as that child starts, so that a restart that's never made isn't reported.
pub fn Restarts.note_restart(edit self) {
  proved require @has_any_left()
  claim @total == old @total + 1 and @in_a_row == old @in_a_row + 1
  claim @from == old @from and @furthest_record == old @furthest_record

  @total += 1
  @in_a_row += 1
}
