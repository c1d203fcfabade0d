// Carries facts between whole rows and their squares, for the proof of the flood.
part of stripes

spec fn Stripes.beside_row(self, y: Int) -> u64 {
  require 0 <= y < max_side

  (if y > 0 { @row(y - 1) } else { 0 }) | (if y < 63 { @row(y + 1) } else { 0 }) | sideways(@row(y))
}

// A row has taken a step each way from its seeds, and has stayed within `all`.
spec fn has_spread(seeds: u64, row: u64, floor: u64, all: u64) -> Bool {
  every x in 0..64 {
    (has_bit(all, x) or not has_bit(row, x))
      and if has_bit(seeds, x)
          or (has_bit(floor, x)
            and ((x > 0 and has_bit(seeds, x - 1)) or (x < 63 and has_bit(seeds, x + 1)))) {
              has_bit(row, x)
            }
  }
}

proof fn row_stays_closed(seeds: u64, floor: u64, all: u64) {
  require seeds & ~all == 0, sideways(all) & floor & ~all == 0
  claim has_spread(seeds, along_row(seeds, floor, floor & (floor >> 1)), floor, all) by bits
}

proof fn rows_within(set: Squares, other: Squares, y: Int) {
  require 0 <= y < max_side, set.is_within(other)
  claim set.rows[y] & ~other.rows[y] == 0

  spec at = Square { x: (set.rows[y] & ~other.rows[y]).trailing_zeros(), y }
  prove not set.has(at) or other.has(at)
}

proof fn closed_row(set: Squares, floor: Squares, y: Int) {
  require 0 <= y < max_side, is_closed(set, floor)
  claim sideways(set.rows[y]) & floor.rows[y] & ~set.rows[y] == 0

  spec at = Square { x: (sideways(set.rows[y]) & floor.rows[y] & ~set.rows[y]).trailing_zeros(), y }
  prove not (floor.has(at) and set.touches(at)) or set.has(at)
}
