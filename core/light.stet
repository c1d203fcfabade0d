// Predicts all that the robot could see from a set of poses.
//
// Casting shadows from each pose would take too long, so this lights the way from all of them at
// once. Light follows every chain of floor that a ray might pass through (see model/chains.stet),
// so it reaches at least as far as the rays do.
part proofs/light

import cpu/simd512
import ./model/chains as model { Chains, depth }
import ./model/futures { is_across, next_to, opposite }
import ./poses { Poses }
import ./robot { Heading }
import ./squares { Square, Squares, has_bit, max_side }

// Returns the wanted squares that a pose's camera could see ahead of it, with any others that a
// bent chain leads to.
pub simd fn sight(poses: Poses, floor: Squares, wanted: Squares) -> Squares {
  proved require poses.are_on(floor) and poses.are_in_extent()
  claim every at: Square {
    result.has(at)
      == (wanted.has(at) and any heading: Heading { poses.chains(floor, heading).lights(at) })
  }

  claim never panics
  claim terminates

  simd512.enable()
  [north, east, south, west] = poses.facing

  // Light runs east along a row in one addition, so what runs west is followed in a mirror.
  (floor_in_mirror, west_in_mirror) = (floor.mirrored(), west.mirrored())
  (first, end) = (poses.extent.rows.trailing_zeros(), poses.extent.rows.bit_width())
  wanted_rows = wanted.used_rows()

  // Each row has a word for what's lit, and then one for what's lit in the mirror.
  var lit = [u64(0); 2 * max_side]

  var light = Light {}
  spec (down, up) = (Sweep { poses, floor, way: :south }, Sweep { poses, floor, way: :north })
  proof {
    bits_are_between_ends(wanted_rows)
    prove every at: Square {
      if down.has_camera(at) or up.has_camera(at) { first <= at.y < end }
    }

    rows_stay_dark(down, 0, first)
  }

  for y in first..wanted_rows.bit_width() {
    // The light is what the chains bring into this row, and the rows before it are marked.
    invariant light.enters_row(down, y)
    invariant every at: Square {
      is_marked(lit, at) == (at.is_in_range() and at.y < y and down.lights(at))
    }

    spec was = light
    open = [floor.rows[y], floor_in_mirror.rows[y]]
    falls = light.cross(open, south.rows[y], [east.rows[y], west_in_mirror.rows[y]])
    for side in 0..2 { lit[2 * y + side] = falls[side] }
    proof crossing_follows_chains(down, y, was, light, falls)
    prove every at: Square {
      is_marked(lit, at) == (at.is_in_range() and at.y <= y and down.lights(at))
    }

    if y >= end and light.is_dark() {
      proof dark_light_is_dark_row(light, down, y + 1)
      proof rows_stay_dark(down, y + 1, max_side)
      break
    }
  }

  spec lit_going_down = lit
  light = Light {}
  proof rows_stay_dark(up, 0, max_side - end)
  for y in reverse wanted_rows.trailing_zeros()..end {
    // The same, going up.
    invariant light.enters_row(up, y - 1)
    invariant every at: Square {
      is_marked(lit, at)
        == (is_marked(lit_going_down, at) or (at.is_in_range() and at.y >= y and up.lights(at)))
    }

    spec was = light
    open = [floor.rows[y], floor_in_mirror.rows[y]]
    falls = light.cross(open, north.rows[y], [east.rows[y], west_in_mirror.rows[y]])
    for side in 0..2 { lit[2 * y + side] |= falls[side] }
    proof crossing_follows_chains(up, y, was, light, falls)
    prove every at: Square {
      is_marked(lit, at)
        == (is_marked(lit_going_down, at) or (at.is_in_range() and at.y >= y and up.lights(at)))
    }

    if y < first and light.is_dark() {
      proof dark_light_is_dark_row(light, up, y - 1)
      proof rows_stay_dark(up, max_side - y, max_side)
      break
    }
  }

  marked(lit, wanted)
}

// Returns the wanted squares that are lit, in the mirror or out of it.
inline fn marked(lit: [u64; 2 * max_side], wanted: Squares) -> Squares {
  claim every at: Square { result.has(at) == (wanted.has(at) and is_marked(lit, at)) }

  var seen = Squares {}
  for y in 0..max_side {
    invariant every at: Square {
      seen.has(at) == (at.y < y and wanted.has(at) and is_marked(lit, at))
    }

    seen.rows[y] = wanted.rows[y] & (lit[2 * y] | lit[2 * y + 1].reverse_bits())
    prove every x in 0..64 {
      has_bit(seen.rows[y], x) == (wanted.has(Square { x, y }) and is_marked(lit, Square { x, y }))
    }
  }

  seen
}

// A row's mask for the east side and one for the west, which are worked on as one vector.
type Pair = [u64; 2]

const not_mirrored: Pair = [u64.max_value(), 0]

// The light that enters the next row.
type Light {
  // From cameras that face that way, by the side that it drifts to.
  ahead: Pair = [0; 2],

  // From cameras that face along a row. The westward half is mirrored.
  along: Pair = [0; 2],
}

inline fn Light.is_dark(self) -> Bool {
  claim if result { @ahead == [0, 0] and @along == [0, 0] }

  var either: u64 = 0
  for side in 0..2 { either |= @ahead[side] | @along[side] }
  either == 0
}

// Takes the light across a row, and returns the squares that it falls on. The second half of each
// pair here is mirrored.
inline fn Light.cross(edit self, floor: Pair, facing_ahead: u64, facing_along: Pair) -> Pair {
  claim @has_crossed(old self, floor, facing_ahead, facing_along, result)

  var drifted = [u64(0); 2]
  for side in 0..2 {
    drifted[side] = @ahead[side] | (((@ahead[side] & floor[0]) <<% (1 - side)) >> side)
    @ahead[side] = (drifted[side] & floor[0]) | facing_ahead
  }

  var either_drift = [u64(0); 2], falls = [u64(0); 2]
  for side in 0..2 { either_drift[side] = drifted[side] | drifted[1 - side] }
  for side in 0..2 {
    carries = carried(floor[side], facing_along[side] | (@along[side] & floor[side]))
    falls[side] = @along[side] | carries | (either_drift[side] & not_mirrored[side])
    @along[side] = carries & floor[side]
  }

  falls
}

// Adding a source to its run of floor carries into the rest of it, and the wall at its end.
inline fn carried(floor: u64, sources: u64) -> u64 {
  claim not has_bit(result, 0)
  claim every x in 1..64 {
    has_bit(result, x)
      == (Int(has_bit(floor, x - 1)) + Int(has_bit(sources, x - 1)) + Int(has_bit(result, x - 1))
        >= 2)
  } by bits

  (floor +% sources) ^ (floor ^ sources)
}
