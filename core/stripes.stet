// A set of squares whose row masks are laid out for flooding with vectors.
//
// Stripe j has every eighth row, starting from row j. The rows just south of one stripe are then
// the next stripe, so a flood goes down eight rows by eight plain operations on whole stripes.
part proofs/stripes

import ./model/routes { flooded, is_closed }
import ./squares { Square, Squares, has_bit, max_side, max_squares, sideways }

type Stripe = [u64; 8]

pub type Stripes { stripes: [Stripe; 8] }

spec fn Stripes.row(self, y: Int) -> u64 {
  require 0 <= y < max_side

  @stripes[y % 8][y / 8]
}

// The same squares, as the claims see them.
pub spec fn Stripes.set(self) -> Squares {
  opaque

  claim every y in 0..max_side { result.rows[y] == @row(y) }

  var set = Squares {}
  for y in 0..max_side { set.rows[y] = @row(y) }
  set
}

pub inline fn Stripes.empty() -> Stripes {
  claim every at: Square { not result.set().has(at) }

  Stripes { stripes: [[0; 8]; 8] }
}

pub inline fn Stripes.of(set: Squares) -> Stripes {
  claim result.set() == set

  var made = Stripes.empty()
  for j in 0..8 {
    for k in 0..8 { made.stripes[j][k] = set.rows[8 * k + j] }
  }

  made
}

pub inline fn Stripes.only(square: Square) -> Stripes {
  require 0 <= square.x < max_side, 0 <= square.y < max_side
  claim result.set() == Squares.of(square)

  var made = Stripes.empty()
  for j in 0..8 {
    for k in 0..8 {
      made.stripes[j][k] = if 8 * k + j == square.y { u64(1) << square.x } else { 0 }
    }
  }

  prove every y in 0..max_side { made.set().rows[y] == Squares.of(square).rows[y] }
  made
}

pub inline fn Stripes.squares(self) -> Squares {
  claim result == @set()

  var set = Squares {}
  for k in 0..8 {
    for j in 0..8 { set.rows[8 * k + j] = @stripes[j][k] }
  }

  set
}

pub inline fn Stripes.has(self, square: Square) -> Bool {
  claim result == @set().has(square)

  Square { x, y } = square
  0 <= x < max_side and 0 <= y < max_side and has_bit(@stripes[y % 8][y / 8], x)
}

inline fn Stripes.combine(self, other: Stripes, rule: fn(u64, u64) -> u64) -> Stripes {
  claim every y in 0..max_side { result.row(y) == rule(@row(y), other.row(y)) }

  var made = Stripes.empty()
  for j in 0..8 {
    for k in 0..8 {
      made.stripes[j][k] = rule(@stripes[j][k], other.stripes[j][k])
    }
  }

  made
}

pub inline fn Stripes.union(self, other: Stripes) -> Stripes {
  claim every at: Square {
    result.set().has(at) == (@set().has(at) or other.set().has(at))
  }

  @combine(other, (a, b) => a | b)
}

pub inline fn Stripes.intersection(self, other: Stripes) -> Stripes {
  claim every at: Square {
    result.set().has(at) == (@set().has(at) and other.set().has(at))
  }

  @combine(other, (a, b) => a & b)
}

pub inline fn Stripes.without(self, other: Stripes) -> Stripes {
  claim every at: Square {
    result.set().has(at) == (@set().has(at) and not other.set().has(at))
  }

  @combine(other, (a, b) => a & ~b)
}

pub inline fn Stripes.is_empty(self) -> Bool {
  claim if result {
    every at: Square { not @set().has(at) }
  }

  claim result or any at: Square { @set().has(at) }

  prove every y in 0..max_side {
    @row(y) == 0 or @set().has(Square { x: @row(y).trailing_zeros(), y })
  }

  prove every j in 0..8 {
    every k in 0..8 { @stripes[j][k] == @row(8 * k + j) }
  }

  @used_eighths() == 0
}

// Returns a mask with bit k set if there's a square in rows 8k to 8k + 7.
inline fn Stripes.used_eighths(self) -> u64 {
  claim result < 256
  claim every k in 0..8 {
    has_bit(result, k) == any j in 0..8 { @stripes[j][k] != 0 }
  }

  var merged = [u64(0); 8], used: u64 = 0
  for j in 0..8 {
    for k in 0..8 { merged[k] |= @stripes[j][k] }
  }

  for k in 0..8 {
    used |= if merged[k] != 0 { u64(1) << k } else { 0 }
  }

  used
}

// Returns the first square in reading order.
pub inline fn Stripes.first(self) -> Square? {
  claim if result is some(square) { square.is_in_range() and @set().has(square) }
  claim if result is none {
    every at: Square { not @set().has(at) }
  }

  k = @used_eighths().trailing_zeros()
  if k >= 8 { return none }

  var used: u64 = 0
  for j in 0..8 { used |= u64(Int(@stripes[j][k] != 0)) << j }
  j = used.trailing_zeros()
  Square { x: @stripes[j][k].trailing_zeros(), y: 8 * k + j }
}

// These return the rows that are just north and just south of those in stripe j.
inline fn Stripes.north_of(self, j: Int) -> Stripe {
  require 0 <= j < 8
  claim every k in 0..8 {
    result[k] == if 8 * k + j > 0 { @row(8 * k + j - 1) } else { 0 }
  }

  if j > 0 { return @stripes[j - 1] }
  var rows = [u64(0); 8]
  for k in 0..8 {
    rows[k] = if k > 0 { @stripes[7][k - 1] } else { 0 }
  }

  rows
}

inline fn Stripes.south_of(self, j: Int) -> Stripe {
  require 0 <= j < 8
  claim every k in 0..8 {
    result[k] == if 8 * k + j < 63 { @row(8 * k + j + 1) } else { 0 }
  }

  if j < 7 { return @stripes[j + 1] }
  var rows = [u64(0); 8]
  for k in 0..8 {
    rows[k] = if k < 7 { @stripes[0][k + 1] } else { 0 }
  }

  rows
}

// Returns the squares that share a side with one of these.
pub inline fn Stripes.neighbors(self) -> Stripes {
  claim every at: Square { result.set().has(at) == @set().touches(at) }

  var beside = Stripes.empty()
  for j in 0..8 {
    invariant every y in 0..max_side {
      if y % 8 < j { beside.row(y) == @beside_row(y) }
    }

    (north, south) = (@north_of(j), @south_of(j))
    for k in 0..8 {
      beside.stripes[j][k] = north[k] | south[k] | sideways(@stripes[j][k])
    }
  }

  prove every y in 0..max_side { beside.set().rows[y] == @beside_row(y) }
  beside
}

// Adds all the floor that these squares lead to. They needn't be floor themselves. Stops early and
// returns true if it comes to the goal.
pub inline fn Stripes.flood(edit self, floor: Stripes, goal: Stripes) -> Bool {
  spec seeds = (old self).set()
  spec all = flooded(seeds, floor.set())
  claim seeds.is_within(@set()) and @set().is_within(all)
  claim result or all.is_within(@set())
  claim result == any at: Square { @set().has(at) and goal.set().has(at) }
  claim never panics
  claim terminates

  proof routes.flood_is_closed(seeds, floor.set())
  two_clear = floor.combine(floor, (row, _) => row & (row >> 1))
  for pass in 0..max_squares + 1 {
    invariant seeds.is_within(@set()) and @set().is_within(all)
    invariant @set().room() <= max_squares - pass

    before = copy self

    // All that a pass can add is in the flood from the first seeds too.
    proof routes.flood_stays_in(@set(), floor.set(), all)
    @spread_south(floor)
    proof routes.flood_stays_in(@set(), floor.set(), all)
    @spread_north(floor)
    proof routes.flood_stays_in(@set(), floor.set(), all)
    @spread_sideways(floor, two_clear)
    if not @intersection(goal).is_empty() { return true }
    if @without(before).is_empty() {
      proof routes.flood_stays_in(seeds, floor.set(), @set())
      return false
    }

    proof squares.growing_takes_room(before.set(), @set())
  }

  panic("each pass but the last adds a square")
}

// Each of these passes takes at least one step its way, and adds only floor that the squares lead
// to.
inline fn Stripes.spread_south(edit self, floor: Stripes) {
  spec before = (old self).set()
  spec all = flooded(before, floor.set())
  claim before.is_within(@set()) and @set().is_within(all)
  claim every at: Square {
    if floor.set().has(at) and before.has(Square { x: at.x, y: at.y - 1 }) { @set().has(at) }
  }

  proof routes.flood_is_closed(before, floor.set())
  for j in 0..8 {
    invariant before.is_within(@set()) and @set().is_within(all)
    invariant every at: Square {
      if floor.set().has(at) and at.y % 8 < j and before.has(Square { x: at.x, y: at.y - 1 }) {
        @set().has(at)
      }
    }

    @add_to_stripe(j, @north_of(j), floor)
  }
}

inline fn Stripes.spread_north(edit self, floor: Stripes) {
  spec before = (old self).set()
  spec all = flooded(before, floor.set())
  claim before.is_within(@set()) and @set().is_within(all)
  claim every at: Square {
    if floor.set().has(at) and before.has(Square { x: at.x, y: at.y + 1 }) { @set().has(at) }
  }

  proof routes.flood_is_closed(before, floor.set())
  for up in 0..8 {
    invariant before.is_within(@set()) and @set().is_within(all)
    invariant every at: Square {
      if floor.set().has(at) and at.y % 8 > 7 - up and before.has(Square { x: at.x, y: at.y + 1 }) {
        @set().has(at)
      }
    }

    @add_to_stripe(7 - up, @south_of(7 - up), floor)
  }
}

// Adds the squares of some rows that are floor.
inline fn Stripes.add_to_stripe(edit self, j: Int, take rows: Stripe, floor: Stripes) {
  require 0 <= j < 8
  claim every at: Square {
    @set().has(at)
      == ((old self).set().has(at)
        or (floor.set().has(at) and at.y % 8 == j and has_bit(rows[at.y / 8], at.x)))
  }

  for k in 0..8 { @stripes[j][k] |= rows[k] & floor.stripes[j][k] }
}

inline fn Stripes.spread_sideways(edit self, floor: Stripes, two_clear: Stripes) {
  spec before = (old self).set()
  spec all = flooded(before, floor.set())
  proved require every y in 0..max_side { two_clear.row(y) == floor.row(y) & (floor.row(y) >> 1) }
  claim before.is_within(@set()) and @set().is_within(all)
  claim every at: Square {
    if floor.set().has(at)
        and (before.has(Square { x: at.x - 1, y: at.y })
          or before.has(Square { x: at.x + 1, y: at.y })) {
      @set().has(at)
    }
  }

  @fill_rows(floor, two_clear)
  proof routes.flood_is_closed(before, floor.set())
  prove every y in 0..max_side {
    has_spread(before.rows[y], @set().rows[y], floor.set().rows[y], all.rows[y])
  } by {
    rows_within(before, all, y)
    closed_row(all, floor.set(), y)
    row_stays_closed(before.rows[y], floor.set().rows[y], all.rows[y])
  }
}

inline fn Stripes.fill_rows(edit self, floor: Stripes, two_clear: Stripes) {
  claim every y in 0..max_side {
    @row(y) == along_row((old self).row(y), floor.row(y), two_clear.row(y))
  }

  for j in 0..8 {
    for k in 0..8 {
      @stripes[j][k] = along_row(@stripes[j][k], floor.stripes[j][k], two_clear.stripes[j][k])
    }
  }
}

// Adding a square to its run of floor carries through the rest of the run, eastward. A carry can't
// help westward, so that way a pass goes three squares.
inline fn along_row(seeds: u64, floor: u64, two_clear: u64) -> u64 {
  var row = seeds
  row |= floor & ~((floor | row) +% row)
  row |= (row >> 1) & floor
  row | ((row >> 2) & two_clear)
}
