// Why everything that a beam lights is at the end of a chain of floor. It needs no geometry, only
// that a beam stays within each gap that it goes through.
part of camera

// The rays from a camera in column x of row y, which go north if dy is -1 and south if it's 1.
spec data Cast { chains: Chains, x: Int, y: Int, dy: Int }

spec fn Cast.way(self) -> Heading {
  if @dy == 1 { :south } else { :north }
}

// Where a beam's edges enter its row, in the units of `follow`.
spec fn Beam.near_west(self, x: Int) -> Int {
  (2 * x + 1) * diagonal + @west * (2 * @ahead - 1) + tolerance
}

spec fn Beam.near_east(self, x: Int) -> Int {
  (2 * x + 1) * diagonal + @east * (2 * @ahead - 1) - tolerance
}

spec fn Cast.is_aimed(self, beam: Beam) -> Bool {
  0 <= @x < max_side
    and 0 <= @y < max_side
    and @dy.abs() == 1
    and beam.west < beam.east
    and match @chains.heading {
      :east => beam.west >= diagonal
      :west => beam.east <= -diagonal
      else => @chains.heading == @way() and -diagonal <= beam.west and beam.east <= diagonal
    }
}

// A chain comes into this square from the row before. It leans away from the camera's column.
spec fn Cast.comes_into(self, at: Square) -> Bool {
  if is_across(@chains.heading) { return @chains.drifts(@way(), at) }
  (at.x < @x or @chains.enters(:east, at)) and (at.x > @x or @chains.enters(:west, at))
}

spec fn Cast.reaches(self, at: Square) -> Bool {
  if is_across(@chains.heading) { return @chains.reaches(@way(), at) }
  (at.x < @x or @chains.reaches(:east, at)) and (at.x > @x or @chains.reaches(:west, at))
}

// A beam enters its row on the table, and only where chains do.
spec fn Cast.has_beam(self, beam: Beam) -> Bool {
  (first, last) = (beam.near_west(@x) >> 33, beam.near_east(@x) >> 33)
  row = @y + @dy * beam.ahead
  @is_aimed(beam)
    and 0 <= first <= last < max_side
    and (not (0 <= row < max_side)
      or every x in first..last + 1 { @comes_into(Square { x, y: row }) })
}

// Light that enters from the first column to the last gets this far along the row.
spec fn is_lit(x: Int, first: Int, last: Int, far_first: Int, far_last: Int, floor: u64) -> Bool {
  if x < first { return x >= far_first and is_clear(floor, x + 1, first + 1) }
  if x > last { return x <= far_last and is_clear(floor, last, x) }
  true
}

spec fn is_clear(floor: u64, start: Int, end: Int) -> Bool {
  every x in 0..64 {
    if start <= x < end { has_bit(floor, x) }
  }
}

proof fn walls_end_the_run(floor: u64, from: Int, x: Int) {
  require 0 <= from < 64, 0 <= x < 64
  claim if x < from {
    (x >= from - (~floor <<% (63 - from)).leading_zeros()) == is_clear(floor, x + 1, from + 1)
  } by bits

  claim if x > from {
    (x <= from + (~floor >> from).trailing_zeros()) == is_clear(floor, from, x)
  } by bits
}

proof fn lit_square_is_reached(cast: Cast, beam: Beam, x: Int) {
  spec (west, east) = (beam.near_west(cast.x), beam.near_east(cast.x))
  spec (first, last, y) = (west >> 33, east >> 33, cast.y + cast.dy * beam.ahead)

  require cast.has_beam(beam), 0 <= y < max_side, 0 <= x < max_side
  require is_lit(
    x,
    first,
    last,
    (west + 2 * beam.west) >> 33,
    (east + 2 * beam.east) >> 33,
    cast.chains.floor.rows[y],
  )

  claim cast.reaches(Square { x, y })

  decreases max(first - x, x - last).abs()

  // A steep ray only gets one square along the row. A shallow one goes on a square at a time.
  if is_across(cast.chains.heading) and not (first <= x <= last) {
    lit_square_is_reached(cast, beam, if x < first { x + 1 } else { x - 1 })
  }
}

// A slope's rounding can't grow to more than this across the table.
const most_error = 1 << 14

// These rays are within a gap at both edges of its row. Its columns are counted from the camera's.
spec fn Beam.fits_gap(self, start: Int, end: Int) -> Bool {
  @west * (2 * @ahead - 1) + most_error >= (2 * start - 1) * diagonal
    and @west * (2 * @ahead - 3) + most_error >= (2 * start - 1) * diagonal
    and @east * (2 * @ahead - 1) - most_error <= (2 * end - 1) * diagonal
    and @east * (2 * @ahead - 3) - most_error <= (2 * end - 1) * diagonal
}

proof fn rounding_is_small(n: Int, side: Int, slope: Int) {
  require 0 <= n < max_side, -128 <= side <= 128
  claim if slope >= side * unit_slopes[n] { slope * (2 * n + 1) + most_error >= side * diagonal }
  claim if slope <= side * unit_slopes[n] { slope * (2 * n + 1) - most_error <= side * diagonal }

  cases n
}

proof fn gap_has_beam(cast: Cast, beam: Beam, part: Beam, start: Int, end: Int) {
  spec y = cast.y + cast.dy * beam.ahead

  require cast.is_aimed(beam), 0 <= y < max_side, 0 <= start < end <= max_side
  require part.ahead == beam.ahead + 1, part.west >= beam.west, part.east <= beam.east
  require part.fits_gap(start - cast.x, end - cast.x), part.east - part.west >= tolerance
  require every x in start..end {
    cast.chains.floor.has(Square { x, y }) and cast.reaches(Square { x, y })
  }

  claim cast.has_beam(part)

  spec (first, last) = (part.near_west(cast.x) >> 33, part.near_east(cast.x) >> 33)

  // The tolerance outweighs the rounding, so the beam leaves the row from the gap's own squares.
  prove start <= first <= last < end
  if 0 <= y + cast.dy < max_side {
    prove every x in first..last + 1 { cast.comes_into(Square { x, y: y + cast.dy }) } by {
      if is_across(cast.chains.heading) {
        spec before = Square { x: if cast.chains.heading is :east { x - 1 } else { x + 1 }, y }
        prove cast.chains.floor.has(before) and cast.reaches(before)
      }
    }
  }
}

// Adding a mask's lowest bit carries through its lowest run.
proof fn carry_ends_the_run(open: u64) {
  spec carried = open +% (open & (0 -% open))

  require open != 0

  claim open.trailing_zeros() < carried.trailing_zeros() by bits
  claim is_clear(open, open.trailing_zeros(), carried.trailing_zeros()) by bits
}

// A camera that faces along its own row lights it as far as the first wall.
proof fn own_row_is_entered(chains: Chains, x: Int, y: Int, side: Heading, far: Int) {
  require 0 <= x < max_side,
    0 <= y < max_side,
    0 <= far < max_side,
    chains.cameras.has(Square { x, y })
  require not is_across(side),
    is_across(chains.heading),
    if chains.heading is :east { far > x } else { far < x }
  require is_lit(far, x, x, 0, max_side - 1, chains.floor.rows[y])
  claim chains.enters(side, Square { x: far, y })
  decreases (far - x).abs()

  spec nearer = if far > x { far - 1 } else { far + 1 }
  if nearer != x { own_row_is_entered(chains, x, y, side, nearer) }
}

proof fn mask_ends(mask: u64) {
  require mask != 0
  claim has_bit(mask, mask.trailing_zeros()) and has_bit(mask, mask.bit_width() - 1) by bits
  claim every x in 0..64 {
    if has_bit(mask, x) { mask.trailing_zeros() <= x < mask.bit_width() }
  } by bits
}

// The rays that leave the camera's own row do so from the floor that it sees there.
proof fn side_has_beam(cast: Cast, beam: Beam, open: u64) {
  spec (x, y, is_east) = (cast.x, cast.y, cast.chains.heading is :east)

  require 0 <= x < max_side, 0 <= y < max_side, cast.dy.abs() == 1, is_across(cast.chains.heading)
  require cast.chains.cameras.has(Square { x, y }), has_bit(open, x)
  require every far in 0..64 {
    if has_bit(open, far) {
      is_clear(cast.chains.floor.rows[y], min(x, far), max(x, far) + 1)
    }
  }

  require beam.ahead == 1, beam.west < beam.east
  require beam.west
    == if is_east { diagonal } else { (2 * (open.trailing_zeros() - x) - 1) * diagonal }
  require beam.east == if is_east { (2 * (open.bit_width() - x) - 1) * diagonal } else { -diagonal }

  claim cast.has_beam(beam)

  spec (first, last) = (beam.near_west(x) >> 33, beam.near_east(x) >> 33)
  mask_ends(open)
  if 0 <= y + cast.dy < max_side {
    prove every far in first..last + 1 { cast.comes_into(Square { x: far, y: y + cast.dy }) } by {
      own_row_is_entered(cast.chains, x, y, cast.way(), far)
    }
  }
}

proof fn front_has_beam(cast: Cast, beam: Beam) {
  require cast.is_aimed(beam), beam.ahead == 1, beam.west == -diagonal, beam.east == diagonal
  require cast.chains.cameras.has(Square { x: cast.x, y: cast.y })
  claim cast.has_beam(beam)
}
