fn holes_of(stretches: [(Offset, Offset)]) -> Holes {
  var holes = Holes.new()
  for (first, last) in stretches { holes.add(Stretch { first, last }) }
  holes
}

fn holes_at(is_empty: [Bool]) -> Holes {
  var holes = Holes.new()
  for offset, is_hole in is_empty {
    if is_hole { holes.add(Stretch { first: offset, last: offset }) }
  }

  holes
}

test "holes have just the offsets that were added" (is_empty: List<Bool>) {
  holes = holes_at(is_empty)
  expect List.filled_by(is_empty.size + 1, offset => holes.contains(offset)) == is_empty + [false]
  expect holes.count == is_empty.count(is_hole => is_hole)
}

test "pieces that touch make one stretch, with the same checksum" {
  expect holes_of([(1, 2), (3, 3), (4, 6), (8, 8)]) == holes_of([(1, 6), (8, 8)])
}

test "each choice of holes among 12 offsets has a checksum of its own" {
  checksums = List.filled_by(1 << 12, bits => {
    holes_at(List.filled_by(12, offset => ((bits >> offset) & 1) == 1)).checksum
  })

  expect Set.of(checksums).size == checksums.size
}

test "every offset may be a hole" {
  last = 9_223_372_036_854_775_806
  holes = holes_of([(0, last)])
  expect holes.count == last + 1 and holes.contains(0) and holes.contains(last)
}

test "the checksum is the one that saved folders have" {
  expect holes_of([(1, 6), (8, 8)]).checksum == 7574321243239647774
}
