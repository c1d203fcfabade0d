// Keeps a route open between the robot and the exit.
import cpu/simd512
import ./squares { Square, Squares }
import ./stripes { Stripes }

pub simd fn are_joined(floor: Squares, from: Square, to: Square) -> Bool {
  simd512.enable()
  if not (floor.has(from) and floor.has(to)) { return false }

  var region = Stripes.only(from)
  region.flood(Stripes.of(floor), Stripes.only(to))
}

// Adds all the floor that a region leads to.
pub simd fn grow(edit region: Squares, floor: Squares) {
  simd512.enable()
  var grown = Stripes.of(region)
  _ = grown.flood(Stripes.of(floor), Stripes.empty())
  region = grown.squares()
}

// Of the squares that are about to close, returns as few as possible that have to stay open for the
// robot to get home. That's the exit, with any floor that's known to lead there without crossing
// one of them. The floor has to join the robot to it, and the robot's square can't be closing.
pub simd fn fewest_to_keep(
  floor: Squares,
  closing: Squares,
  robot: Square,
  home: Squares,
) -> Squares {
  tested claim result.without(closing).is_empty()

  simd512.enable()
  (lasting, doors, goal) =
    (Stripes.of(floor.without(closing)), Stripes.of(closing), Stripes.of(home))

  // Ring n has the closing squares that the robot can get to by crossing n others, and no fewer.
  // Only rings that are next to each other have to be told apart, so three sets hold them all.
  var reached = Stripes.only(robot), rings = [Stripes.empty(); 3], ring_count = 0
  while not reached.flood(lasting, goal) {
    ring = reached.neighbors().intersection(doors).without(reached)
    if ring.is_empty() { panic("the robot had no route to the exit") }

    rings[ring_count % 3] = rings[ring_count % 3].union(ring)
    ring_count += 1
    reached = reached.union(ring)
  }

  // Walk back from home, through one square of each ring. No floor has to be crossed twice.
  var kept = Squares {}, here = copy goal, uncrossed = lasting
  for n in reverse 0..ring_count {
    _ = here.flood(uncrossed, Stripes.empty())
    uncrossed = uncrossed.without(here)
    door = here.neighbors().intersection(rings[n % 3]).first()
      else panic("each ring is reached from the one before it")
    kept.add(door)
    here = Stripes.only(door)
  }

  kept
}
