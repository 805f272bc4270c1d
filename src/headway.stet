// Whether a child that failed got far enough for its partition's count of restarts to start again.
import ./progress { Offset }
import ./protocol { Kind }

// The highest offset that each kind of line has named, or 0 if none has. The kinds are kept apart
// because a stray checkpoint, or a filter that declares the rest empty, names offsets that the
// records have yet to reach.
pub data Reach { record: Int = 0, checkpoint: Int = 0, empty: Int = 0 }

pub spec fn Reach.is_within(self, end: Offset) -> Bool {
  @record <= end + 1 and @checkpoint <= end + 1 and @empty <= end + 1
}

// An `empty` line alone gets a child nowhere.
pub spec fn Reach.furthest(self) -> Int { max(@record, @checkpoint) }

// How far a partition's children have come. Each headway adds to this, and the range limits it.
pub spec fn Reach.distance(self, start: Offset, from: Offset) -> Int {
  from - start + max(@record - start, 0) + max(@checkpoint - start, 0) + max(@empty - start, 0)
}

// Offsets past the end all count as the same one, or a child could get further forever.
pub fn Reach.add(edit self, kind: Kind, end: Offset) {
  match kind {
    :record(offset, _) => @record = max(@record, min(offset, end + 1))
    :checkpoint(offset) => @checkpoint = max(@checkpoint, min(offset, end + 1))
    :empty(stretch) => @empty = max(@empty, min(stretch.last, end + 1))
  }
}

pub fn Reach.merged(self, other: Reach) -> Reach {
  claim result.furthest() == max(@furthest(), other.furthest())

  Reach {
    record: max(@record, other.record),
    checkpoint: max(@checkpoint, other.checkpoint),
    empty: max(@empty, other.empty),
  }
}

// This child began at `from`, and the next would begin at `next_from`. `earlier` is the reach of
// the partition's earlier children. Getting past `from` isn't enough, since a command that always
// dies at the same record does that every time, and would be restarted forever.
pub fn Reach.is_headway(self, earlier: Reach, from: Offset, next_from: Offset) -> Bool {
  // It takes a record or a checkpoint past the child's start.
  claim if result { @furthest() > from }

  // That's enough if the child moved the checkpoint, or got further than all the earlier ones.
  claim if @furthest() > from and (next_from > from or @furthest() > earlier.furthest()) { result }

  // Headway can't be made twice by the same lines.
  claim if result and next_from <= from { earlier.merged(self) != earlier }

  is_further = next_from > from
    or @record > max(from, earlier.record)
    or @checkpoint > max(from, earlier.checkpoint)
    or @empty > max(from, earlier.empty)
  is_further and (@record > from or @checkpoint > from)
}
