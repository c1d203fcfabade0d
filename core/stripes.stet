// A set of squares whose row masks are laid out for flooding with vectors.
//
// Stripe j has every eighth row, starting from row j. The rows just south of one stripe are then
// the next stripe, so a flood goes down eight rows by eight plain operations on whole stripes.
import ./squares { Square, Squares, max_side, sideways }

type Stripe = [u64; 8]

pub type Stripes { stripes: [Stripe; 8] }

pub inline fn Stripes.empty() -> Stripes { Stripes { stripes: [[0; 8]; 8] } }

pub inline fn Stripes.of(set: Squares) -> Stripes {
  var made = Stripes.empty()
  for j in 0..8 {
    for k in 0..8 { made.stripes[j][k] = set.rows[8 * k + j] }
  }

  made
}

pub inline fn Stripes.only(square: Square) -> Stripes {
  require 0 <= square.x < max_side, 0 <= square.y < max_side

  var made = Stripes.empty()
  for j in 0..8 {
    for k in 0..8 {
      made.stripes[j][k] = if 8 * k + j == square.y { u64(1) << square.x } else { 0 }
    }
  }

  made
}

pub inline fn Stripes.squares(self) -> Squares {
  var set = Squares {}
  for k in 0..8 {
    for j in 0..8 { set.rows[8 * k + j] = @stripes[j][k] }
  }

  set
}

inline fn Stripes.combine(self, other: Stripes, rule: fn(u64, u64) -> u64) -> Stripes {
  var made = Stripes.empty()
  for j in 0..8 {
    for k in 0..8 {
      made.stripes[j][k] = rule(@stripes[j][k], other.stripes[j][k])
    }
  }

  made
}

pub inline fn Stripes.union(self, other: Stripes) -> Stripes { @combine(other, (a, b) => a | b) }

pub inline fn Stripes.intersection(self, other: Stripes) -> Stripes {
  @combine(other, (a, b) => a & b)
}

pub inline fn Stripes.without(self, other: Stripes) -> Stripes { @combine(other, (a, b) => a & ~b) }

pub inline fn Stripes.is_empty(self) -> Bool { @used_eighths() == 0 }

// Returns a mask with bit k set if there's a square in rows 8k to 8k + 7.
inline fn Stripes.used_eighths(self) -> u64 {
  var merged = [u64(0); 8], used: u64 = 0
  for j in 0..8 {
    for k in 0..8 { merged[k] |= @stripes[j][k] }
  }

  for k in 0..8 {
    used |= if merged[k] != 0 { u64(1) << k } else { 0 }
  }

  used
}

// Returns the first square in reading order.
pub inline fn Stripes.first(self) -> Square? {
  k = @used_eighths().trailing_zeros()
  if k >= 8 { return none }

  var used: u64 = 0
  for j in 0..8 { used |= u64(Int(@stripes[j][k] != 0)) << j }
  j = used.trailing_zeros()
  Square { x: @stripes[j][k].trailing_zeros(), y: 8 * k + j }
}

// These return the rows that are just north and just south of those in stripe j.
inline fn Stripes.north_of(self, j: Int) -> Stripe {
  require 0 <= j < 8

  if j > 0 { return @stripes[j - 1] }
  var rows = [u64(0); 8]
  for k in 0..8 {
    rows[k] = if k > 0 { @stripes[7][k - 1] } else { 0 }
  }

  rows
}

inline fn Stripes.south_of(self, j: Int) -> Stripe {
  require 0 <= j < 8

  if j < 7 { return @stripes[j + 1] }
  var rows = [u64(0); 8]
  for k in 0..8 {
    rows[k] = if k < 7 { @stripes[0][k + 1] } else { 0 }
  }

  rows
}

// Returns the squares that share a side with one of these.
pub inline fn Stripes.neighbors(self) -> Stripes {
  var beside = Stripes.empty()
  for j in 0..8 {
    (north, south) = (@north_of(j), @south_of(j))
    for k in 0..8 {
      beside.stripes[j][k] = north[k] | south[k] | sideways(@stripes[j][k])
    }
  }

  beside
}

// Adds all the floor that these squares lead to. They needn't be floor themselves. Stops early and
// returns true if it comes to the goal.
pub inline fn Stripes.flood(edit self, floor: Stripes, goal: Stripes) -> Bool {
  two_clear = floor.combine(floor, (row, _) => row & (row >> 1))
  loop {
    before = copy self
    for j in 0..8 {
      north = @north_of(j)
      for k in 0..8 { @stripes[j][k] |= north[k] & floor.stripes[j][k] }
    }

    for up in 0..8 {
      j = 7 - up
      south = @south_of(j)
      for k in 0..8 { @stripes[j][k] |= south[k] & floor.stripes[j][k] }
    }

    for j in 0..8 {
      for k in 0..8 {
        // Adding a square to its run of floor carries through the rest of the run, eastward. A
        // carry can't help westward, so that way a pass goes three squares.
        var row = @stripes[j][k]
        row |= floor.stripes[j][k] & ~((floor.stripes[j][k] | row) +% row)
        row |= (row >> 1) & floor.stripes[j][k]
        row |= (row >> 2) & two_clear.stripes[j][k]
        @stripes[j][k] = row
      }
    }

    if not @intersection(goal).is_empty() { return true }
    if @without(before).is_empty() { return false }
  }
}
