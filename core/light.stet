// Predicts all that the robot could see from a set of poses.
//
// Casting shadows from each pose would take too long, so this lights the way from all of them at
// once. A ray within 45 degrees of the camera's heading passes through a chain of floor squares, in
// which each step goes ahead or to one fixed side, and no two steps in a row go to the side. Light
// follows every such chain, straight or not, so it reaches at least as far as the rays do.
import cpu/simd512
import ./poses { Poses }
import ./robot { Heading }
import ./squares { Coordinate, Squares, max_side }

// Returns every square that a pose's camera could see ahead of it, and a few more that are just
// around a corner.
pub simd fn sight(poses: Poses, floor: Squares) -> Squares {
  simd512.enable()
  [north, east, south, west] = poses.facing

  // Light runs east along a row in one addition, so what runs west is followed in a mirror.
  (floor_in_mirror, west_in_mirror) = (floor.mirrored(), west.mirrored())
  var lit = Squares {}, lit_in_mirror = Squares {}
  (first, end) = (poses.extent.rows.trailing_zeros(), poses.extent.rows.bit_width())

  var light = Light {}
  for y in first..max_side {
    lit.rows[y] |= light.cross(floor.rows[y], south.rows[y], east.rows[y])
    lit_in_mirror.rows[y] |= run_east(
      edit light.westward,
      floor_in_mirror.rows[y],
      west_in_mirror.rows[y],
    )
    if light.is_dark() & (y >= end - 1) { break }
  }

  light = Light {}
  for y in reverse 0..end {
    lit.rows[y] |= light.cross(floor.rows[y], north.rows[y], east.rows[y])
    lit_in_mirror.rows[y] |= run_east(
      edit light.westward,
      floor_in_mirror.rows[y],
      west_in_mirror.rows[y],
    )
    if light.is_dark() & (y <= first) { break }
  }

  lit.union(lit_in_mirror.mirrored())
}

// The light that enters the next row. It's named for the camera's heading, and for those that look
// along a column, the side that it drifts to.
type Light { ahead_east: u64 = 0, ahead_west: u64 = 0, eastward: u64 = 0, westward: u64 = 0 }

inline fn Light.is_dark(self) -> Bool { @ahead_east | @ahead_west | @eastward | @westward == 0 }

// Takes all but the westward light across a row, and returns the squares that it falls on.
inline fn Light.cross(edit self, floor: u64, facing_ahead: u64, facing_east: u64) -> u64 {
  lit_east = @ahead_east | ((@ahead_east & floor) <<% 1)
  lit_west = @ahead_west | ((@ahead_west & floor) >> 1)
  @ahead_east = (lit_east & floor) | facing_ahead
  @ahead_west = (lit_west & floor) | facing_ahead
  lit_east | lit_west | run_east(edit @eastward, floor, facing_east)
}

// The same for light that runs east. Adding a source to its run of floor carries into each later
// square of the run, and into the wall at its end.
inline fn run_east(edit light: u64, floor: u64, cameras: u64) -> u64 {
  sources = cameras | (light & floor)
  carries = (floor +% sources) ^ (floor ^ sources)
  carries | replace(edit light, carries & floor)
}
