// Whether a child that failed got far enough for its partition's count of restarts to start again.
//
// A child's reach is the highest offset that it printed a record for, or 0 if it printed none. All
// offsets past the end count as the same one, or a child could get further forever.
import ./progress { Offset }

// How far a partition's children have come. Each headway adds to this, and the range limits it.
pub spec fn distance(start: Offset, from: Offset, reach: Int) -> Int {
  from - start + max(reach - start, 0)
}

// This child began at `from`, and the next would begin at `next_from`. `earlier` is the reach of
// the partition's earlier children. Getting past `from` isn't enough, since a command that always
// dies at the same record does that every time, and would be restarted forever.
pub fn is_headway(reach: Int, earlier: Int, from: Offset, next_from: Offset) -> Bool {
  next_from > from or reach > max(from, earlier)
}
