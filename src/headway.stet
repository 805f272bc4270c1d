// Whether a child that failed got far enough for its partition's count of restarts to start again.
import ./progress { Offset }
import ./protocol { Kind }

// The highest offset that each kind of line has named, or 0 if none has. The kinds are kept apart
// because a stray checkpoint, or a filter that declares the rest empty, names offsets that the
// records have yet to reach.
pub data Reach { record: Int = 0, checkpoint: Int = 0, empty: Int = 0 }

// Offsets past the end all count as the same one, or a child could get further forever.
pub fn Reach.add(edit self, kind: Kind, end: Offset) {
  match kind {
    :record(offset, _) => @record = max(@record, min(offset, end + 1))
    :checkpoint(offset) => @checkpoint = max(@checkpoint, min(offset, end + 1))
    :empty(stretch) => @empty = max(@empty, min(stretch.last, end + 1))
  }
}
