// How far a partition's replay has come. Offsets are settled in order, so each one before `next` is
// either in the output or counted as empty.
import json { Json }
import ./holes { Holes, Stretch }

// The largest Int is left out, so that there's always a number after a partition's end.
pub type Offset = Int where 0 <= it <= 9_223_372_036_854_775_806

pub type Progress {
  pub readonly start: Offset,
  pub readonly end: Offset,         // the last offset to replay
  pub readonly next: Int,           // the first offset that's neither written nor counted as empty
  pub readonly checkpoint: Offset,  // where the next child resumes
  pub readonly is_finished: Bool = false,
  pub readonly holes: Holes,
}
  claim @start <= @next and @next - 1 <= @end
  // A restart skips nothing.
  claim @start <= @checkpoint <= @next
  // A restarted child can always emit the end offset, as it must to finish.
  claim @checkpoint <= @end
  claim if @is_finished { @next > @end }
  claim @holes.are_within(@start, @next)

// What's saved of a Progress. The holes are the offsets before `next` that the records leave out,
// so their count and checksum are enough, and a save takes no longer however many there are.
pub type Summary {
  pub readonly start: Offset,
  pub readonly end: Offset,
  pub readonly next: Int,
  pub readonly checkpoint: Offset,
  pub readonly is_finished: Bool = false,
  pub readonly empty_count: Int = 0,
  pub readonly empty_checksum: u64 = 0,
}
  claim @start <= @next and @next - 1 <= @end
  claim @start <= @checkpoint <= @next
  claim @checkpoint <= @end
  claim if @is_finished { @next > @end }

pub Summary is Json

pub type Verdict = fresh | duplicate | out_of_range | gap

pub fn Progress.new(start: Offset, end: Offset) -> Progress {
  require start <= end
  claim result.start == start and result.end == end
  claim result.next == start and result.checkpoint == start and not result.is_finished

  Progress { start, end, next: start, checkpoint: start, holes: Holes.new() }
}

pub spec fn Progress.has_written(self, offset: Int) -> Bool {
  @start <= offset < @next and not @holes.has(offset)
}

// The offsets that are in the output, in order.
pub spec fn Progress.written(self) -> [Int] {
  opaque
  range_list(@start, @next).filter(offset => not @holes.has(offset))
}

// The ledger shows that `written` is what reaches the output.
pub proof fn is_written_once_or_empty(progress: Progress, offset: Offset) {
  require progress.is_finished and progress.start <= offset <= progress.end
  claim progress.written().count_of(offset) + Int(progress.holes.has(offset)) == 1

  // The offset is neither among those before it nor among those after it.
  spec earlier = range_list(progress.start, offset)
  spec later = range_list(offset + 1, progress.next)
  prove range_list(progress.start, progress.next) == earlier + [Int(offset)] + later
  prove not earlier.filter(other => not progress.holes.has(other)).has(offset)

  // The prover finds this half by itself, but the argument needs both.
  prove not later.filter(other => not progress.holes.has(other)).has(offset)
}

// Decides what becomes of a record. Only a fresh one may be written.
pub fn Progress.judge_record(self, offset: Offset) -> Verdict {
  proved require not @holes.has(offset)
  claim (result is :fresh) == (offset == @next and offset <= @end)
  claim (result is :duplicate) == @has_written(offset)
  claim (result is :gap) == (@next < offset and @next <= @end)

  // No offset is let through twice.
  claim if result is :fresh { not @has_written(offset) }

  if offset < @start { return :out_of_range }
  if offset < @next { return :duplicate }
  if @next > @end { return :out_of_range }
  if offset > @next { return :gap }
  :fresh
}

// Counts a record as written. The caller has to write it.
pub fn Progress.add_record(edit self, offset: Offset) {
  proved require offset == @next and offset <= @end
  claim identical(self, Progress { ..old self, next: @next })

  // No offset counts as written unless it was let through.
  claim every other: Int {
    @has_written(other) == ((old self).has_written(other) or other == offset)
  }

  claim @written() == (old self).written() + [Int(offset)]

  @next += 1
}

// Counts the offsets from `next` up to `until`, if there are any, as empty. `until` isn't included.
pub fn Progress.add_empty(edit self, until: Int) {
  proved require @next <= until <= @end + 1
  claim identical(self, Progress { ..old self, next: until, holes: @holes })
  claim every offset: Int {
    @holes.has(offset) == ((old @holes).has(offset) or old @next <= offset < until)
  }

  claim @written() == (old self).written()

  if until == @next { return }
  @holes.add(Stretch { first: @next, last: until - 1 })
  @next = until

  // The offsets that were settled are as they were, and none of the new ones is written.
  spec settled = range_list(@start, old @next)
  spec added = range_list(old @next, until)
  prove range_list(@start, until) == settled + added
  proof filter_same(
    settled,
    offset => not @holes.has(offset),
    offset => not (old @holes).has(offset),
  )
  proof filter_none(added, offset => not @holes.has(offset))
}

// Returns false if the checkpoint is ahead of the records. That one is ignored and not moved back,
// because a child may only be able to resume at the offsets that it names.
pub fn Progress.add_checkpoint(edit self, offset: Int) -> Bool {
  claim result == (offset <= @next or @next > @end)
  claim @checkpoint
    == if offset <= @next and offset <= @end {
      max(offset, old @checkpoint)
    } else {
      old @checkpoint
    }

  claim identical(self, Progress { ..old self, checkpoint: @checkpoint })

  if offset > @next and @next <= @end { return false }
  if @checkpoint < offset <= @end { @checkpoint = offset }
  true
}

pub fn Progress.finish(edit self) {
  proved require @next > @end
  claim identical(self, Progress { ..old self, is_finished: true })

  @is_finished = true
}

pub fn Progress.summary(self) -> Summary {
  claim result.start == @start and result.end == @end and result.next == @next
  claim result.checkpoint == @checkpoint and result.is_finished == @is_finished
  claim result.empty_count == @holes.count and result.empty_checksum == @holes.checksum

  Summary {
    start: @start,
    end: @end,
    next: @next,
    checkpoint: @checkpoint,
    is_finished: @is_finished,
    empty_count: @holes.count,
    empty_checksum: @holes.checksum,
  }
}

// `found` has counted a partition's saved records, and the holes before each. Returns none unless
// they're those that the summary was made from.
pub fn Summary.restore(self, take found: Progress) -> Progress? {
  claim if result is some(restored) {
    restored.summary() == self and restored.written() == (old found).written()
  }

  if found.end != @end or found.next > @next { return none }
  found.add_empty(until: @next)
  _ = found.add_checkpoint(@checkpoint)
  if @is_finished { found.finish() }
  if found.summary() == self { found } else { none }
}
