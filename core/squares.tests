test "a set holds what was added and not removed, up to its corners" {
  corners = [Square { x: 0, y: 0 }, Square { x: 63, y: 0 }, Square { x: 63, y: 63 }]
  var set = Squares {}
  expect set.is_empty()
  for corner in corners { set.add(corner) }
  expect set.list() == corners and set.count() == 3 and not set.is_empty()

  set.remove(corners[1])
  expect set.has(corners[0]) and not set.has(corners[1]) and set.has(corners[2])
}

test "no set has a square that's off the table" {
  everything = Squares { rows: [u64.max_value(); 64] }
  outside = each(-1, 64, Int.min_value(), Int.max_value())
  expect not everything.has(Square { x: outside, y: 0 })
  expect not everything.has(Square { x: 0, y: outside })
}

test "a mirror swaps east and west" {
  var set = Squares {}
  (x, y) = (each(0..64), each(0, 63))
  set.add(Square { x, y })
  expect set.mirrored().list() == [Square { x: 63 - x, y }]
}

// The proofs are all in terms of `has`, and callers read a set by these.
test "a set's list, count and first square agree with what it has" (rows: [u64; 4], top: u8) {
  var set = Squares {}
  for i, row in rows { set.rows[(Int(top) + 17 * i) % 64] = row }

  every_square = List.filled_by(max_squares, i => Square { x: i % 64, y: i / 64 })
  expected = every_square.filter(square => set.has(square))
  expect set.list() == expected and set.count() == expected.size
  expect set.first() == expected.get(0).map(square => copy square)
}
