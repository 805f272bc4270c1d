// The offsets of a partition that are counted as empty. No cost grows with a stretch's length.
import splitmix
import ./progress { Offset }

// The offsets from `first` to `last`, inclusive.
pub data Stretch { first: Offset, last: Offset } where first <= last

pub fn Stretch.has(self, offset: Int) -> Bool { @first <= offset <= @last }

pub type Holes {
  stretches: List<Stretch> = [],
  pub readonly count: Int = 0,  // of offsets

  // This depends only on which offsets there are, and not on the pieces that they were added in.
  // It's saved, so the way that it's worked out mustn't change.
  pub readonly checksum: u64 = 0,
}
  // The stretches are in order, and two that touch are kept as one.
  claim every later in 0..@stretches.size {
    every earlier in 0..later { @stretches[earlier].last + 1 < @stretches[later].first }
  }
  claim @count == @stretches.sum(stretch => stretch.last - stretch.first + 1)

pub fn Holes.new() -> Holes {
  claim result.count == 0 and every offset: Int { not result.has(offset) }

  Holes {}
}

pub spec fn Holes.has(self, offset: Int) -> Bool {
  any stretch in @stretches { stretch.first <= offset <= stretch.last }
}

pub spec fn Holes.are_within(self, start: Int, next: Int) -> Bool {
  every stretch in @stretches { start <= stretch.first and stretch.last < next }
}

pub fn Holes.contains(self, offset: Offset) -> Bool {
  claim result == @has(offset)

  // Most records come after every hole, and need no search.
  latest = @stretches.last() else return false
  if offset > latest.last { return false }
  @stretches[@stretches.partition_point(stretch => stretch.last < offset)].has(offset)
}

pub fn Holes.add(edit self, added: Stretch) {
  proved require @are_within(0, added.first)
  claim every offset: Int {
    @has(offset) == ((old self).has(offset) or added.has(offset))
  }

  claim @count == old @count + (added.last - added.first + 1)

  if edit @stretches.last() is some(latest) and latest.last + 1 == added.first {
    latest = Stretch { first: latest.first, last: added.last }
  } else {
    @stretches.push(added)
  }

  @count += added.last - added.first + 1

  // Where two pieces touch, these terms cancel.
  @checksum = @checksum +% splitmix.mix(u64(added.last + 1)) -% splitmix.mix(u64(added.first))
}
