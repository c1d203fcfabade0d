// Squares of the table, and sets of them as one bit mask for each row.

// A row has to fit in a u64.
pub const max_side = 64

pub type Coordinate = Int where 0 <= it < max_side

// x counts columns from the west edge, and y counts rows from the north edge.
pub data Square { x: Int, y: Int }

// The square at x and y is bit x of rows[y].
pub data Squares { rows: [u64; max_side] = [0; max_side] }

pub fn Squares.has(self, square: Square) -> Bool {
  0 <= square.x < max_side and 0 <= square.y < max_side and has_bit(@rows[square.y], square.x)
}

pub fn Squares.is_empty(self) -> Bool {
  var found: u64 = 0
  for row in @rows { found |= row }
  found == 0
}

pub fn Squares.count(self) -> Int { @rows.sum(row => row.count_ones()) }

// Lists the squares in reading order.
pub fn Squares.list(self) -> List<Square> {
  var found = List<Square>()
  for y, row in @rows { each_bit(row, x => found.push(Square { x, y })) }
  found
}

pub fn Squares.add(edit self, square: Square) {
  require 0 <= square.x < max_side, 0 <= square.y < max_side

  @rows[square.y] |= u64(1) << square.x
}

pub fn Squares.remove(edit self, square: Square) {
  require 0 <= square.x < max_side, 0 <= square.y < max_side

  @rows[square.y] &= ~(u64(1) << square.x)
}

pub fn has_bit(row: u64, x: Coordinate) -> Bool { (row >> x) & 1 == 1 }

// Returns a row with the bits from first to last, including both.
pub fn span(first: Coordinate, last: Coordinate) -> u64 {
  claim every x in 0..64 { has_bit(result, x) == (first <= x <= last) } by bits

  (u64.max_value() <<% first) & (u64.max_value() >> (63 - last))
}

pub inline fn each_bit(row: u64, visit: fn(Coordinate)) {
  var remaining = row
  while remaining != 0 {
    decreases remaining

    visit(remaining.trailing_zeros())
    remaining &= remaining - 1
  }
}
