// What the robot sees. Its camera is at the center of its square, and takes in 45 degrees on each
// side of its heading, at any distance. It sees a square if any part of it shows, and it doesn't
// see through the crack where two walls meet at a corner.
import ./robot { Robot }
import ./squares { Coordinate, Square, Squares, max_side }

pub type Sight = unseen | floor | wall | exit

// The two sets are in the table's coordinates. The robot's own square counts as floor that it sees.
pub type View {
  robot: Robot,
  pub readonly floor: Squares,
  pub readonly walls: Squares,
  pub readonly exit: Square?,
} where robot.is_in_range()

// Says what's this far ahead of the robot and this far to its right, which gives away nothing about
// where it is or which way it faces.
pub fn View.at(self, ahead: Int, right: Int) -> Sight {
  if not (0 <= ahead < max_side and -max_side < right < max_side) { return :unseen }

  square = @robot.offset(ahead, right)
  if @exit == square { return :exit }
  if @floor.has(square) { :floor } else if @walls.has(square) { :wall } else { :unseen }
}

pub fn look(robot: Robot, floor: Squares, area: Squares, exit: Square) -> View {
  require robot.is_in_range()

  Square { x, y } = robot.square
  seen = match robot.heading {
    :north | :south => cast(floor, x, y, robot.heading.dy)
    :east | :west => cast(floor.transposed(), y, x, robot.heading.dx).transposed()
  }

  View {
    robot,
    floor: seen.intersection(floor),
    walls: seen.intersection(area).without(floor),
    exit: if seen.has(exit) { exit } else { none },
  }
}

// The line from the camera through a point, which is measured in half squares so that every corner
// of a square is at whole numbers.
type Slope { across: Int, along: Int } where -128 < across < 128 and 0 < along < 130

fn Slope.is_west_of(self, other: Slope) -> Bool { @across * other.along < other.across * @along }

// The rays strictly between two slopes, which have come as far as the given edge. Edge 2d is the
// near side of the row that's d + 1 ahead, and edge 2d + 1 is its far side.
type Beam { west: Slope, east: Slope, edge: Int } where 0 <= edge <= 2 * max_side

// Casts shadows from column x of row y, toward the north if dy is -1 and the south if it's 1.
fn cast(floor: Squares, x: Coordinate, y: Coordinate, dy: Int) -> Squares {
  var seen = Squares {}
  seen.add(Square { x, y })
  west = Slope { across: -1, along: 1 }
  east = Slope { across: 1, along: 1 }
  follow(Beam { west, east, edge: 0 }, floor, x, y, dy, edit seen)
  seen
}

// A ray drifts by less than a square as it crosses a row, so it only meets the squares where it
// enters and leaves. At each of those edges, the beam splits into one for each run of floor.
fn follow(beam: Beam, floor: Squares, x: Coordinate, y: Coordinate, dy: Int, edit seen: Squares) {
  require -1 <= dy <= 1
  decreases 2 * max_side - beam.edge

  ahead = beam.edge / 2 + 1
  row = y + dy * ahead
  if ahead >= max_side or not (0 <= row < max_side) { return }

  // Each beam lies over the table at one edge, but may have left it by the next.
  along = 2 * ahead - 1 + 2 * (beam.edge % 2)
  first = x + (beam.west.across * along + beam.west.along).floor_div(2 * beam.west.along)
  last = x + (beam.east.across * along - beam.east.along).ceil_div(2 * beam.east.along)
  if first >= max_side or last < 0 { return }

  lit = squares.span(max(first, 0), min(last, max_side - 1))
  seen.rows[row] |= lit

  open = lit & floor.rows[row]
  squares.each_bit(open & ~(open <<% 1), start => {
    end = start + (~(open >> start)).trailing_zeros()
    west = Slope { across: 2 * (start - x) - 1, along }
    east = Slope { across: 2 * (end - x) - 1, along }
    narrowed = Beam {
      west: if beam.west.is_west_of(west) { west } else { beam.west },
      east: if east.is_west_of(beam.east) { east } else { beam.east },
      edge: beam.edge + 1,
    }

    follow(narrowed, floor, x, y, dy, edit seen)
  })
}
