// How far a partition's replay has come. Records are written in order, so one number, `next`, says
// which offsets are in the output, however many there are.
import json { Json }

// The largest Int is left out, so that there's always a number after a partition's end.
pub type Offset = Int where 0 <= it <= 9_223_372_036_854_775_806

pub type Progress {
  pub readonly start: Offset,
  pub readonly end: Offset,         // the last offset to replay
  pub readonly next: Int,           // the first offset that isn't written yet
  pub readonly checkpoint: Offset,  // where the next child resumes
  pub readonly is_finished: Bool = false,
}
  claim @start <= @next and @next - 1 <= @end
  // A restart skips nothing.
  claim @start <= @checkpoint <= @next
  // A restarted child can always emit the end offset, as it must to finish.
  claim @checkpoint <= @end
  claim if @is_finished { @next > @end }

pub Progress is Json

pub type Verdict = fresh | duplicate | out_of_range | gap

pub fn Progress.new(start: Offset, end: Offset) -> Progress {
  require start <= end
  claim result.start == start and result.end == end
  claim result.next == start and result.checkpoint == start and not result.is_finished

  Progress { start, end, next: start, checkpoint: start }
}

pub spec fn Progress.has_written(self, offset: Int) -> Bool { @start <= offset < @next }

// Decides what becomes of a record. Only a fresh one may be written.
pub fn Progress.judge_record(self, offset: Offset) -> Verdict {
  claim (result is :fresh) == (offset == @next and offset <= @end)
  claim (result is :duplicate) == @has_written(offset)
  claim (result is :gap) == (@next < offset and @next <= @end)

  // No offset is let through twice.
  claim if result is :fresh { not @has_written(offset) }

  if offset < @start { return :out_of_range }
  if offset < @next { return :duplicate }
  if @next > @end { return :out_of_range }
  if offset > @next { return :gap }
  :fresh
}

// Counts a record as written. The caller has to write it.
pub fn Progress.add_record(edit self, offset: Offset) {
  proved require @judge_record(offset) is :fresh
  claim identical(self, Progress { ..old self, next: @next })

  // No offset counts as written unless it was let through.
  claim every other: Int {
    @has_written(other) == ((old self).has_written(other) or other == offset)
  }

  @next += 1
}

// Returns false if the checkpoint is ahead of the records. That one is ignored and not moved back,
// because a child may only be able to resume at the offsets that it names.
pub fn Progress.add_checkpoint(edit self, offset: Int) -> Bool {
  claim result == (offset <= @next or @next > @end)
  claim @checkpoint
    == if offset <= @next and offset <= @end {
      max(offset, old @checkpoint)
    } else {
      old @checkpoint
    }

  claim identical(self, Progress { ..old self, checkpoint: @checkpoint })

  if offset > @next and @next <= @end { return false }
  if @checkpoint < offset <= @end { @checkpoint = offset }
  true
}

pub fn Progress.finish(edit self) {
  proved require @next > @end
  claim identical(self, Progress { ..old self, is_finished: true })

  @is_finished = true
}
