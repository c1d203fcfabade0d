// What the robot sees. Its camera is at the center of its square, and takes in 45 degrees on each
// side of its heading, at any distance. It sees a square if any part of it shows, and it doesn't
// see through the crack where two walls meet at a corner.
part proofs/camera

import ./model/chains as model { Chains, chains_from, seen_from }
import ./model/futures { is_across }
import ./robot { Heading, Robot }
import ./squares { Coordinate, Square, Squares, has_bit, max_side }

pub type Sight = unseen | floor | wall | exit

// The two sets are in the table's coordinates. The robot's own square counts as floor that it sees.
pub type View {
  robot: Robot,
  pub readonly floor: Squares,
  pub readonly walls: Squares,
  pub readonly exit: Square?,
} where robot.is_in_range()

internal spec fn View.shows(self, at: Square) -> Bool {
  @floor.has(at) or @walls.has(at) or @exit == at
}

internal spec fn View.is_from(self, robot: Robot) -> Bool { @robot == robot }

// Says what's this far ahead of the robot and this far to its right, which gives away nothing about
// where it is or which way it faces.
pub fn View.at(self, ahead: Int, right: Int) -> Sight {
  // It tells of all that's in the view, truly and in the right place, and of nothing else.
  claim every at: Square {
    if at.is_in_range() and seen_from(@robot, at) == (ahead, right) and ahead >= 0 {
      (result is not :unseen) == @shows(at)
        and (result is :exit) == (@exit == at)
        and (result is not :floor or @floor.has(at))
        and (result is not :wall or @walls.has(at))
    }
  }

  claim result is :unseen or @shows(@robot.offset(ahead, right))

  if not (0 <= ahead < max_side and -max_side < right < max_side) { return :unseen }

  square = @robot.offset(ahead, right)
  if @exit == square { return :exit }
  if @floor.has(square) { :floor } else if @walls.has(square) { :wall } else { :unseen }
}

pub simd fn look(robot: Robot, floor: Squares, area: Squares, exit: Square) -> View {
  require robot.is_in_range()
  proved require floor.has(robot.square)

  // It shows nothing but the robot's square and the ends of chains of floor, and shows them truly.
  spec chains = chains_from(robot, floor)
  claim every at: Square {
    if result.shows(at) { at == robot.square or chains.lights(at) }
  }

  claim result.floor.is_within(floor) and result.walls.is_within(area.without(floor))
  claim result.exit is none or result.exit == exit
  claim if result.floor.has(exit) { result.exit == exit }
  claim result.is_from(robot)
  claim never panics except ["deep recursion"]
  claim terminates

  Square { x, y } = robot.square
  var seen = Squares {}
  if robot.heading.dx == 0 {
    seen.add(robot.square)
    beam = Beam { west: -diagonal, east: diagonal, ahead: 1 }
    proof front_has_beam(Cast { chains, x, y, dy: robot.heading.dy }, beam)
    follow(beam, floor, x, y, robot.heading.dy, edit seen, proof_only(chains))
  } else {
    // Half of the rays leave the robot's own row on each side, short of the wall that ends it.
    is_east = robot.heading.dx > 0
    (west_end, east_end) = if is_east { (x, max_side - 1) } else { (0, x) }
    seen.rows[y] = lit_in_row(x, x, west_end, east_end, floor.rows[y])
    prove every far in 0..64 {
      if has_bit(seen.rows[y], far) and far != x { chains.lights(Square { x: far, y }) }
    } by {
      own_row_is_entered(chains, x, y, :north, far)
    }

    open = seen.rows[y] & floor.rows[y]
    beam = Beam {
      west: if is_east { diagonal } else { (2 * (open.trailing_zeros() - x) - 1) * diagonal },
      east: if is_east { (2 * (open.bit_width() - x) - 1) * diagonal } else { -diagonal },
      ahead: 1,
    }

    if not beam.is_empty() {
      proof side_has_beam(Cast { chains, x, y, dy: -1 }, beam, open)
      proof side_has_beam(Cast { chains, x, y, dy: 1 }, beam, open)
      follow(beam, floor, x, y, -1, edit seen, proof_only(chains))
      follow(beam, floor, x, y, 1, edit seen, proof_only(chains))
    }
  }

  View {
    robot,
    floor: seen.intersection(floor),
    walls: seen.intersection(area).without(floor),
    exit: if seen.has(exit) { exit } else { none },
  }
}

// How many columns a ray goes east in each row, with 32 bits after the point. A ray passes through
// the corner of a square, so this is a ratio of two odd numbers of half squares, both under 128.
type Slope = Int where -(1 << 40) < it < 1 << 40

const diagonal = 1 << 32

// A slope is rounded by less than 2^7, which grows to 2^14 across the table. Slopes that differ do
// so by over 2^18, and a ray that misses a corner does so by more. So the view is exact.
const tolerance = 1 << 16

// Item n is the slope that goes half a square east by the far edge of the row that's n ahead.
type UnitSlope = Int where 0 <= it <= diagonal

const unit_slopes: List<UnitSlope> =
  List.filled_by(max_side, n => UnitSlope(diagonal / (2 * n + 1)))

// The rays strictly between two slopes, which are entering the row that's this far from the robot.
type Beam { west: Slope, east: Slope, ahead: Int } where 1 <= ahead <= max_side

inline fn Beam.is_empty(self) -> Bool { @east - @west < tolerance }

// Casts shadows from column x of row y, toward the north if dy is -1 and the south if it's 1.
simd fn follow(
  start: Beam,
  floor: Squares,
  x: Coordinate,
  y: Coordinate,
  dy: Int,
  edit seen: Squares,
  chains: ProofOnly<Chains>,
) {
  spec cast = Cast { chains, x, y, dy }
  require -1 <= dy <= 1
  proved require chains.floor == floor and cast.has_beam(start)
  claim every at: Square {
    if seen.has(at) { (old seen).has(at) or chains.lights(at) }
  }

  claim never panics except ["deep recursion"]
  claim terminates
  decreases max_side - start.ahead

  var beam = copy start
  for ahead in start.ahead..max_side {
    invariant beam.ahead == ahead and cast.has_beam(beam)
    invariant every at: Square {
      if seen.has(at) { (old seen).has(at) or chains.lights(at) }
    }

    row = y + dy * ahead
    if not (0 <= row < max_side) { return }

    // These are in half squares from the table's west edge, with 32 bits after the point.
    near_west = (2 * x + 1) * diagonal + beam.west * (2 * ahead - 1) + tolerance
    near_east = (2 * x + 1) * diagonal + beam.east * (2 * ahead - 1) - tolerance
    far_first = max((near_west + 2 * beam.west) >> 33, 0)
    far_last = min((near_east + 2 * beam.east) >> 33, max_side - 1)
    lit = lit_in_row(near_west >> 33, near_east >> 33, far_first, far_last, floor.rows[row])
    prove near_west == beam.near_west(x) and near_east == beam.near_east(x)
    prove every far in 0..64 {
      if has_bit(lit, far) { cast.reaches(Square { x: far, y: row }) }
    } by {
      lit_square_is_reached(cast, beam, far)
    }

    seen.rows[row] |= lit

    // The beam splits into one for each run of floor, and this loop carries on with the last.
    var open = lit & floor.rows[row]
    if open == 0 { return }
    loop {
      invariant every far in 0..64 {
        if has_bit(open, far) { floor.has(Square { x: far, y: row }) and has_bit(lit, far) }
      }

      invariant every at: Square {
        if seen.has(at) { (old seen).has(at) or chains.lights(at) }
      }

      decreases open

      proof carry_ends_the_run(open)
      carried = open +% (open & (0 -% open))
      part = through_gap(beam, ahead, open.trailing_zeros() - x, carried.trailing_zeros() - x)
      proof if not part.is_empty() {
        gap_has_beam(cast, beam, part, open.trailing_zeros(), carried.trailing_zeros())
      }

      open = open & (open - 1) & carried
      if open == 0 {
        beam = part
        break
      }

      if not part.is_empty() { follow(part, floor, x, y, dy, edit seen, chains) }
    }

    if beam.is_empty() { return }
  }
}

// Returns the squares that a beam lights in a row. It enters from the first column to the last, and
// would leave between the other two if no wall stopped it.
inline fn lit_in_row(
  first: Coordinate,
  last: Coordinate,
  far_first: Int,
  far_last: Int,
  floor: u64,
) -> u64 {
  require far_first >= 0, far_last < max_side
  claim every x in 0..64 {
    if first <= last {
      has_bit(result, x) == is_lit(x, first, last, far_first, far_last, floor)
    }
  } by {
    walls_end_the_run(floor, first, x)
  }

  west_wall = first - (~floor <<% (63 - first)).leading_zeros()
  east_wall = last + (~floor >> last).trailing_zeros()
  squares.span(min(first, max(far_first, west_wall)), max(last, min(far_last, east_wall)))
}

// Returns the rays that cross a row wholly within a run of floor. Its columns are counted from the
// robot's, and don't include the end.
inline fn through_gap(beam: Beam, ahead: Coordinate, start: Int, end: Int) -> Beam {
  require ahead >= 1, -max_side < start <= max_side, -max_side < end <= max_side
  claim result.ahead == ahead + 1 and result.west >= beam.west and result.east <= beam.east
  claim result.fits_gap(start, end) by {
    rounding_is_small(ahead - 1, 2 * start - 1, result.west)
    rounding_is_small(ahead, 2 * start - 1, result.west)
    rounding_is_small(ahead - 1, 2 * end - 1, result.east)
    rounding_is_small(ahead, 2 * end - 1, result.east)
  }

  (near, far) = (unit_slopes[ahead - 1], unit_slopes[ahead])
  (west_side, east_side) = (2 * start - 1, 2 * end - 1)
  Beam {
    west: max(beam.west, max(west_side * near, west_side * far)),
    east: min(beam.east, min(east_side * near, east_side * far)),
    ahead: ahead + 1,
  }
}
