// Keeps a route open between the robot and the exit.
import cpu/simd512
import ./squares { Square, Squares, max_side }

pub fn are_joined(floor: Squares, from: Square, to: Square) -> Bool {
  if not (floor.has(from) and floor.has(to)) { return false }

  var region = Squares {}
  flood(edit region, Squares.of(from), floor, Squares.of(to))
}

// Adds all the floor that a region leads to.
pub simd fn grow(edit region: Squares, floor: Squares) {
  simd512.enable()
  _ = flood(edit region, region.neighbors().intersection(floor).without(region), floor, Squares {})
}

// Of the squares that are about to close, returns as few as possible that have to stay open for the
// robot to get home. That's the exit, with any floor that's known to lead there without crossing
// one of them. The floor has to join the robot to it, and the robot's square can't be closing.
pub simd fn fewest_to_keep(
  floor: Squares,
  closing: Squares,
  robot: Square,
  home: Squares,
) -> Squares {
  claim result.is_within(closing)

  simd512.enable()
  lasting = floor.without(closing)

  // Ring n has the closing squares that the robot can get to by crossing n others, and no fewer.
  // Only rings that are next to each other have to be told apart, so three sets hold them all.
  var reached = Squares {}, ring = Squares.of(robot), rings = [Squares {}; 3], ring_count = 0
  while not flood(edit reached, ring, lasting, home) {
    invariant every i in 0..3 { rings[i].is_within(closing) }

    ring = reached.neighbors().intersection(closing).without(reached)
    if ring.is_empty() { panic("the robot had no route to the exit") }

    rings[ring_count % 3] = rings[ring_count % 3].union(ring)
    ring_count += 1
  }

  // Walk back from home, through one square of each ring. No floor has to be crossed twice.
  var kept = Squares {}, here = copy home, uncrossed = lasting
  for n in reverse 0..ring_count {
    grow(edit here, uncrossed)
    uncrossed = uncrossed.without(here)
    doors = here.neighbors().intersection(rings[n % 3])
    door = doors.first() else panic("each ring is reached from the one before it")
    kept.add(door)
    here = Squares.of(door)
  }

  kept
}

// Adds the seeds to a region, with the floor that they lead to. A seed needn't be floor itself.
// Stops early and returns true if it comes to the goal.
inline fn flood(edit region: Squares, seeds: Squares, floor: Squares, goal: Squares) -> Bool {
  var dirty = seeds.used_rows()
  region = region.union(seeds)
  while dirty != 0 {
    // Taking the dirty rows in batches lets the processor work on several at a time.
    batch = replace(edit dirty, 0)
    var met: u64 = 0
    squares.each_bit(batch, y => {
      known = region.rows[y]
      open = floor.rows[y] | known
      filled = squares.fill_east(known, open) | squares.fill_west(known, open)
      region.rows[y] = filled
      met |= filled & goal.rows[y]
      if y > 0 {
        dirty |= spill(edit region, filled & floor.rows[y - 1], y - 1)
      }

      if y < max_side - 1 {
        dirty |= spill(edit region, filled & floor.rows[y + 1], y + 1)
      }
    })

    if met != 0 { return true }
  }

  false
}

// Adds squares to a row, and returns that row's dirty bit if any of them is new.
inline fn spill(edit region: Squares, added: u64, y: squares.Coordinate) -> u64 {
  is_new = added & ~region.rows[y] != 0
  region.rows[y] |= added
  u64(Int(is_new)) << y
}
