// Squares of the table, and sets of them as one bit mask for each row.
import masks
import cpu/simd512

// A row has to fit in a u64.
pub const max_side = 64

pub const max_squares = max_side * max_side

pub type Coordinate = Int where 0 <= it < max_side

// x counts columns from the west edge, and y counts rows from the north edge.
pub data Square { x: Int, y: Int }

pub spec fn Square.is_in_range(self) -> Bool { 0 <= @x < max_side and 0 <= @y < max_side }

pub spec fn Square.is_beside(self, other: Square) -> Bool {
  (@x - other.x).abs() + (@y - other.y).abs() == 1
}

// The square at x and y is bit x of rows[y].
pub data Squares { rows: [u64; max_side] = [0; max_side] }

internal inline fn Squares.of(square: Square) -> Squares {
  require 0 <= square.x < max_side, 0 <= square.y < max_side
  claim every at: Square { result.has(at) == (at == square) }
  claim every y in 0..max_side {
    result.rows[y] == if y == square.y { u64(1) << square.x } else { 0 }
  }

  var only = Squares {}
  for y in 0..max_side {
    only.rows[y] = if y == square.y { u64(1) << square.x } else { 0 }
  }

  only
}

pub fn Squares.has(self, square: Square) -> Bool {
  0 <= square.x < max_side and 0 <= square.y < max_side and has_bit(@rows[square.y], square.x)
}

pub spec fn Squares.is_within(self, other: Squares) -> Bool {
  every at: Square {
    if @has(at) { other.has(at) }
  }
}

// Whether a square shares a side with one of these.
pub spec fn Squares.touches(self, at: Square) -> Bool {
  at.is_in_range()
    and (@has(Square { x: at.x - 1, y: at.y })
      or @has(Square { x: at.x + 1, y: at.y })
      or @has(Square { x: at.x, y: at.y - 1 })
      or @has(Square { x: at.x, y: at.y + 1 }))
}

pub proof fn same_squares(set: Squares, other: Squares) {
  require every at: Square { set.has(at) == other.has(at) }
  claim set == other

  prove every y in 0..max_side { set.rows[y] == other.rows[y] } by {
    spec at = Square { x: (set.rows[y] ^ other.rows[y]).trailing_zeros(), y }
    prove set.has(at) == other.has(at)
  }
}

// How many squares of the largest table aren't in the set.
pub spec fn Squares.room(self) -> Int {
  opaque

  claim 0 <= result <= max_squares

  range_list(0, max_squares).count(i => not @has(Square { x: i % max_side, y: i / max_side }))
}

// This is why a loop that only adds squares has to end.
pub proof fn growing_takes_room(before: Squares, after: Squares) {
  require before.is_within(after)
  claim after.room() <= before.room()
  claim after.is_within(before) or after.room() < before.room()

  prove every at: Square {
    if after.has(at) and not before.has(at) { after.room() < before.room() }
  } by {
    spec i = max_side * at.y + at.x
    prove range_list(0, max_squares)[i] == i
    prove Square { x: i % max_side, y: i / max_side } == at
  }
}

// The set of the squares that pass a test.
pub spec fn squares_where(test: fn(Square) -> Bool) -> Squares {
  opaque

  claim every at: Square { result.has(at) == (at.is_in_range() and test(at)) }

  var set = Squares {}
  for y in 0..max_side {
    invariant every at: Square { set.has(at) == (at.is_in_range() and at.y < y and test(at)) }

    for x in 0..max_side {
      invariant every at: Square {
        set.has(at) == (at.is_in_range() and (at.y < y or (at.y == y and at.x < x)) and test(at))
      }

      if test(Square { x, y }) { set.add(Square { x, y }) }
    }
  }

  set
}

pub inline fn Squares.is_empty(self) -> Bool {
  claim if result {
    every at: Square { not @has(at) }
  }

  claim result or any at: Square { @has(at) }

  var found: u64 = 0
  for row in @rows { found |= row }
  prove every y in 0..max_side {
    @rows[y] == 0 or @has(Square { x: @rows[y].trailing_zeros(), y })
  }

  found == 0
}

pub simd fn Squares.count(self) -> Int {
  claim 0 <= result <= max_squares

  simd512.enable()
  var count: u64 = 0
  for y in 0..max_side { count += u64(@rows[y].count_ones()) }
  Int(count)
}

// Lists the squares in reading order.
pub simd fn Squares.list(self) -> List<Square> {
  simd512.enable()
  var found = List<Square>()
  count = @count()
  if count == 0 { return found }

  // With only a few sizes, each tick's list can reuse the memory of an earlier one.
  found.reserve(1 << u64(count - 1).bit_width())
  each_bit(@used_rows(), y => each_bit(@rows[y], x => found.push(Square { x, y })))
  found
}

// Returns a mask of the rows that have any squares.
internal inline fn Squares.used_rows(self) -> u64 {
  claim every y in 0..max_side { has_bit(result, y) == (@rows[y] != 0) }

  var used: u64 = 0
  for quarter in 0..4 {
    used |= u64(masks.bitmask_x16(y => @rows[16 * quarter + y] != 0)) << (16 * quarter)
  }

  used
}

pub fn Squares.add(edit self, square: Square) {
  require 0 <= square.x < max_side, 0 <= square.y < max_side
  claim every at: Square { @has(at) == ((old self).has(at) or at == square) }

  @rows[square.y] |= u64(1) << square.x
}

pub fn Squares.remove(edit self, square: Square) {
  require 0 <= square.x < max_side, 0 <= square.y < max_side
  claim every at: Square { @has(at) == ((old self).has(at) and at != square) }

  @rows[square.y] &= ~(u64(1) << square.x)
}

// Returns the first square in reading order.
pub fn Squares.first(self) -> Square? {
  claim if result is some(square) { @has(square) }
  claim if result is none {
    every at: Square { not @has(at) }
  }

  y = try @rows.find_where(row => row != 0)
  Square { x: @rows[y].trailing_zeros(), y }
}

pub inline fn Squares.union(self, other: Squares) -> Squares {
  claim every at: Square { result.has(at) == (@has(at) or other.has(at)) }

  var either = Squares {}
  for y in 0..max_side { either.rows[y] = @rows[y] | other.rows[y] }
  either
}

pub inline fn Squares.intersection(self, other: Squares) -> Squares {
  claim every at: Square { result.has(at) == (@has(at) and other.has(at)) }

  var both = Squares {}
  for y in 0..max_side { both.rows[y] = @rows[y] & other.rows[y] }
  both
}

pub inline fn Squares.without(self, other: Squares) -> Squares {
  claim every at: Square { result.has(at) == (@has(at) and not other.has(at)) }

  var rest = Squares {}
  for y in 0..max_side { rest.rows[y] = @rows[y] & ~other.rows[y] }
  rest
}

// Returns the squares that share a side with one of these.
pub fn Squares.neighbors(self) -> Squares {
  var beside = Squares {}
  for y in 0..max_side { beside.rows[y] = sideways(@rows[y]) }
  for y in 1..max_side { beside.rows[y] |= @rows[y - 1] }
  for y in 1..max_side { beside.rows[y - 1] |= @rows[y] }
  beside
}

// Swaps east and west.
internal inline fn Squares.mirrored(self) -> Squares {
  claim every y in 0..max_side { result.rows[y] == @rows[y].reverse_bits() }

  var swapped = Squares {}
  for y in 0..max_side { swapped.rows[y] = @rows[y].reverse_bits() }
  swapped
}

pub fn has_bit(row: u64, x: Coordinate) -> Bool { (row >> x) & 1 == 1 }

// Returns the squares that are just east or west of those in a row.
pub inline fn sideways(row: u64) -> u64 { (row <<% 1) | (row >> 1) }

// Returns a row with the bits from first to last, including both.
pub fn span(first: Coordinate, last: Coordinate) -> u64 {
  claim every x in 0..64 { has_bit(result, x) == (first <= x <= last) } by bits

  (u64.max_value() <<% first) & (u64.max_value() >> (63 - last))
}

pub inline fn each_bit(row: u64, visit: fn(Coordinate)) {
  var remaining = row
  while remaining != 0 {
    decreases remaining

    visit(remaining.trailing_zeros())
    remaining &= remaining - 1
  }
}
