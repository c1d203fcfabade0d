// Keeps a route open between the robot and the exit.
import ./squares { Square, Squares, max_side }

pub fn are_joined(floor: Squares, from: Square, to: Square) -> Bool {
  floor.has(from) and flood_from(from, floor).has(to)
}

// Of the squares that are about to close, returns as few as possible that have to stay open for the
// robot to reach the exit. The floor has to join those two, and neither can be closing.
pub fn fewest_to_keep(floor: Squares, closing: Squares, robot: Square, exit: Square) -> Squares {
  claim result.is_within(closing)

  lasting = floor.without(closing)

  // Ring n has the closing squares that the robot can get to by crossing n others, and no fewer.
  // Only rings that are next to each other have to be told apart, so three sets hold them all.
  var reached = flood_from(robot, lasting), rings = [Squares {}; 3], ring_count = 0
  while not reached.has(exit) {
    invariant every i in 0..3 { rings[i].is_within(closing) }

    ring = reached.neighbors().intersection(closing).without(reached)
    if ring.is_empty() { panic("the robot had no route to the exit") }

    rings[ring_count % 3] = rings[ring_count % 3].union(ring)
    ring_count += 1
    flood(edit reached, ring, lasting)
  }

  // Walk back from the exit, through one square of each ring.
  var kept = Squares {}, here = exit
  for n in reverse 0..ring_count {
    doors = flood_from(here, lasting).neighbors().intersection(rings[n % 3])
    here = doors.first() else panic("each ring is reached from the one before it")
    kept.add(here)
  }

  kept
}

fn flood_from(start: Square, floor: Squares) -> Squares {
  var seeds = Squares {}, region = Squares {}
  seeds.add(start)
  flood(edit region, seeds, floor)
  region
}

// Adds the seeds to a region, with all the floor that they lead to. A seed needn't be floor itself.
// It fills whole runs of a row at once, and only comes back to a row that has gained a square.
fn flood(edit region: Squares, seeds: Squares, floor: Squares) {
  var dirty: u64 = 0
  for y in 0..max_side {
    region.rows[y] |= seeds.rows[y]
    dirty |= u64(Int(seeds.rows[y] != 0)) << y
  }

  while dirty != 0 {
    // Taking the dirty rows in batches lets the processor work on several at a time.
    batch = replace(edit dirty, 0)
    squares.each_bit(batch, y => {
      known = region.rows[y]
      open = floor.rows[y] | known
      filled = squares.fill_east(known, open) | squares.fill_west(known, open)
      region.rows[y] = filled
      if y > 0 {
        dirty |= spill(edit region, filled & floor.rows[y - 1], y - 1)
      }

      if y < max_side - 1 {
        dirty |= spill(edit region, filled & floor.rows[y + 1], y + 1)
      }
    })
  }
}

// Adds squares to a row, and returns that row's dirty bit if any of them is new.
inline fn spill(edit region: Squares, added: u64, y: squares.Coordinate) -> u64 {
  is_new = added & ~region.rows[y] != 0
  region.rows[y] |= added
  u64(Int(is_new)) << y
}
