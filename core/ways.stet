// Finds shortest routes, by spreading out from their end one step at a time.
import cpu/simd512
import ./squares { Square, Squares, max_side, max_squares }
import ./stripes { Stripes }

// Returns the length of a shortest route over the floor, or none if there's no route.
pub simd fn fewest_steps(floor: Squares, from: Square, to: Square) -> Int? {
  simd512.enable()
  if not (floor.has(from) and floor.has(to)) { return none }

  (open, goal) = (Stripes.of(floor), Stripes.only(from))
  var near = Stripes.only(to)
  for steps in 0..max_squares {
    if not near.intersection(goal).is_empty() { return steps }

    ring = next_ring(near, open)
    if ring.is_empty() { return none }
    near = near.union(ring)
  }

  panic("each step but the last adds a square")
}

// Returns a shortest route, with both of its ends. In a tie, each step prefers north, then east,
// south and west.
pub simd fn shortest(floor: Squares, from: Square, to: Square) -> List<Square>? {
  simd512.enable()
  steps = try fewest_steps(floor, from, to)

  // Ring n has the floor that's n steps from the end. A square only touches its own ring and the
  // two next to it, so three sets can hold them all.
  open = Stripes.of(floor)
  var near = Stripes.only(to), rings = [near, Stripes.empty(), Stripes.empty()]
  for n in 1..steps {
    ring = next_ring(near, open)
    rings[n % 3] = rings[n % 3].union(ring)
    near = near.union(ring)
  }

  var way: List<Square> = [from], here = from
  for n in reverse 0..steps {
    here = first_beside(here, rings[n % 3]) else panic("each ring touches the one before it")
    way.push(here)
  }

  way
}

// Returns the floor that's one step beyond a set.
inline fn next_ring(near: Stripes, floor: Stripes) -> Stripes {
  near.neighbors().intersection(floor).without(near)
}

// Looks north, east, south and then west of a square for one that's in the set.
inline fn first_beside(square: Square, set: Stripes) -> Square? {
  require 0 <= square.x < max_side, 0 <= square.y < max_side

  Square { x, y } = square
  for next in [
    Square { x, y: y - 1 },
    Square { x: x + 1, y },
    Square { x, y: y + 1 },
    Square { x: x - 1, y },
  ] {
    if set.has(next) { return next }
  }

  none
}
