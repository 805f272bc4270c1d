// Whether a child that failed got far enough for its partition's count of restarts to start again.
import ./progress { Offset }
import ./protocol { Kind }

// The highest offset that each kind of line has named, or 0 if none has. The kinds are kept apart
// because a stray checkpoint, or a filter that declares the rest empty, names offsets that the
// records have yet to reach.
pub data Reach { record: Int = 0, checkpoint: Int = 0, empty: Int = 0 }

// Offsets past the end all count as the same one, or a child could get further forever.
pub fn Reach.add(edit self, kind: Kind, end: Offset) {
  match kind {
    :record(offset, _) => @record = max(@record, min(offset, end + 1))
    :checkpoint(offset) => @checkpoint = max(@checkpoint, min(offset, end + 1))
    :empty(stretch) => @empty = max(@empty, min(stretch.last, end + 1))
  }
}

pub fn Reach.merged(self, other: Reach) -> Reach {
  Reach {
    record: max(@record, other.record),
    checkpoint: max(@checkpoint, other.checkpoint),
    empty: max(@empty, other.empty),
  }
}

// This child began at `from`, and the next would begin at `next_from`. `earlier` is the reach of
// the partition's earlier children. Getting past `from` isn't enough, since a command that always
// dies at the same record does that every time, and would be restarted forever.
pub fn Reach.is_headway(self, earlier: Reach, from: Offset, next_from: Offset) -> Bool {
  is_further = next_from > from
    or @record > max(from, earlier.record)
    or @checkpoint > max(from, earlier.checkpoint)
    or @empty > max(from, earlier.empty)
  is_further and (@record > from or @checkpoint > from)
}
