// Predicts all that the robot could see from a set of poses.
//
// Casting shadows from each pose would take too long, so this lights the way from all of them at
// once. A ray within 45 degrees of the camera's heading passes through a chain of floor squares, in
// which each step goes ahead or to one fixed side, and no two steps in a row go to the side. Light
// follows every such chain, straight or not, so it reaches at least as far as the rays do.
import cpu/simd512
import ./poses { Poses }
import ./squares { Squares, max_side }

// Returns the wanted squares that a pose's camera could see ahead of it, with a few more that are
// just around a corner.
pub simd fn sight(poses: Poses, floor: Squares, wanted: Squares) -> Squares {
  claim result.is_within(wanted)

  simd512.enable()
  [north, east, south, west] = poses.facing

  // Light runs east along a row in one addition, so what runs west is followed in a mirror.
  (floor_in_mirror, west_in_mirror) = (floor.mirrored(), west.mirrored())
  (first, end) = (poses.extent.rows.trailing_zeros(), poses.extent.rows.bit_width())
  wanted_rows = wanted.used_rows()

  // Each row has a word for what's lit, and then one for what's lit in the mirror.
  var lit = [u64(0); 2 * max_side]

  var light = Light {}
  for y in first..wanted_rows.bit_width() {
    open = [floor.rows[y], floor_in_mirror.rows[y]]
    falls = light.cross(open, south.rows[y], [east.rows[y], west_in_mirror.rows[y]])
    for side in 0..2 { lit[2 * y + side] = falls[side] }
    if y >= end and light.is_dark() { break }
  }

  light = Light {}
  for y in reverse wanted_rows.trailing_zeros()..end {
    open = [floor.rows[y], floor_in_mirror.rows[y]]
    falls = light.cross(open, north.rows[y], [east.rows[y], west_in_mirror.rows[y]])
    for side in 0..2 { lit[2 * y + side] |= falls[side] }
    if y < first and light.is_dark() { break }
  }

  var seen = Squares {}
  for y in 0..max_side {
    seen.rows[y] = wanted.rows[y] & (lit[2 * y] | lit[2 * y + 1].reverse_bits())
  }

  seen
}

// A row's mask for the east side and one for the west, which are worked on as one vector.
type Pair = [u64; 2]

const not_mirrored: Pair = [u64.max_value(), 0]

// The light that enters the next row.
type Light {
  // From cameras that face that way, by the side that it drifts to.
  ahead: Pair = [0; 2],

  // From cameras that face along a row. The westward half is mirrored.
  along: Pair = [0; 2],
}

inline fn Light.is_dark(self) -> Bool {
  var either: u64 = 0
  for side in 0..2 { either |= @ahead[side] | @along[side] }
  either == 0
}

// Takes the light across a row, and returns the squares that it falls on. The second half of each
// pair here is mirrored.
inline fn Light.cross(edit self, floor: Pair, facing_ahead: u64, facing_along: Pair) -> Pair {
  var drifted = [u64(0); 2]
  for side in 0..2 {
    drifted[side] = @ahead[side] | (((@ahead[side] & floor[0]) <<% (1 - side)) >> side)
    @ahead[side] = (drifted[side] & floor[0]) | facing_ahead
  }

  var either_drift = [u64(0); 2], falls = [u64(0); 2]
  for side in 0..2 { either_drift[side] = drifted[side] | drifted[1 - side] }
  for side in 0..2 {
    // Adding a source to its run of floor carries into the rest of it, and the wall at its end.
    sources = facing_along[side] | (@along[side] & floor[side])
    carries = (floor[side] +% sources) ^ (floor[side] ^ sources)
    falls[side] = @along[side] | carries | (either_drift[side] & not_mirrored[side])
    @along[side] = carries & floor[side]
  }

  falls
}
