// Finds shortest routes, by spreading out from their end one step at a time.
part proofs/ways

import cpu/simd512
import ./model/routes { Route, has_route, is_closed }
import ./model/shortest as model { is_best_way, is_fewest, is_way, rank, wins_ties }
import ./squares { Square, Squares, max_side, max_squares, squares_where }
import ./stripes { Stripes }

// Returns the length of a shortest route over the floor, or none if there's no route.
pub simd fn fewest_steps(floor: Squares, from: Square, to: Square) -> Int? {
  spec spread = Spread { floor, to }
  claim if result is some(steps) { 0 <= steps <= max_squares }
  claim is_fewest(result, floor, from, to)
  claim if has_route(floor, from, to) { result is not none }
  claim never allocates
  claim never panics
  claim terminates

  simd512.enable()
  if not (floor.has(from) and floor.has(to)) { return none }

  (open, goal) = (Stripes.of(floor), Stripes.only(from))
  var near = Stripes.only(to)
  proof search_begins(spread)
  for steps in 0..max_squares + 1 {
    invariant near.set() == spread.near(steps) and not spread.near(steps - 1).has(from)
    invariant near.set().room() <= max_squares - steps

    proof ring_is_added(spread, steps)
    if not near.intersection(goal).is_empty() {
      proof ring_is_fewest(spread, steps, from)
      return steps
    }

    ring = next_ring(near, open)
    if ring.is_empty() {
      proof search_is_over(spread, steps, from)
      return none
    }

    near = near.union(ring)
    proof squares.same_squares(near.set(), spread.near(steps + 1))
    proof squares.growing_takes_room(spread.near(steps), near.set())
  }

  panic("each step but the last adds a square")
}

// Returns a shortest route, with both of its ends. In a tie, each step prefers north, then east,
// south and west.
pub simd fn shortest(floor: Squares, from: Square, to: Square) -> List<Square>? {
  spec spread = Spread { floor, to }
  claim if result is some(way) {
    is_best_way(way, floor, from, to)
  } else {
    is_fewest(none, floor, from, to) and not has_route(floor, from, to)
  }

  claim never panics
  claim terminates

  simd512.enable()
  steps = try fewest_steps(floor, from, to)
  proof fewest_is_ring(spread, steps, from)
  proof search_begins(spread)

  // Ring n has the floor that's n steps from the end. A square only touches its own ring and the
  // two next to it, so three sets can hold them all.
  open = Stripes.of(floor)
  var near = Stripes.only(to), rings = [near, Stripes.empty(), Stripes.empty()]
  for n in 1..max(steps, 1) {
    invariant near.set() == spread.near(n - 1) and spread.is_held_in(rings, n)

    proof ring_is_added(spread, n - 1)
    ring = next_ring(near, open)
    prove every at: Square { ring.set().has(at) == spread.is_in_ring(n, at) }
    rings[n % 3] = rings[n % 3].union(ring)
    near = near.union(ring)
    proof squares.same_squares(near.set(), spread.near(n))
  }

  var way: List<Square> = [from], here = from
  for n in reverse 0..steps {
    invariant way.size == steps - n + 1 and way[0] == from and way[way.size - 1] == here
    invariant spread.is_in_ring(n, here)
    invariant every i in 1..way.size { spread.is_best_step(steps - i, way[i - 1], way[i]) }

    proof rings_are_told_apart(spread, rings, steps, n, here)
    here = first_beside(here, rings[n % 3]) else panic("each ring touches the one before it")
    prove spread.is_best_step(n, way[way.size - 1], here)
    way.push(here)
  }

  proof best_steps_make_best_way(spread, way, from)
  way
}

// Returns the floor that's one step beyond a set.
inline fn next_ring(near: Stripes, floor: Stripes) -> Stripes {
  claim every at: Square {
    result.set().has(at)
      == (near.set().touches(at) and floor.set().has(at) and not near.set().has(at))
  }

  near.neighbors().intersection(floor).without(near)
}

// Looks north, east, south and then west of a square for one that's in the set.
inline fn first_beside(square: Square, set: Stripes) -> Square? {
  require 0 <= square.x < max_side, 0 <= square.y < max_side
  claim (result is not none) == set.set().touches(square)
  claim if result is some(next) {
    next.is_beside(square) and set.set().has(next) and every other: Square {
      if other.is_beside(square) and set.set().has(other) {
        rank(square, next) <= rank(square, other)
      }
    }
  }

  Square { x, y } = square
  for next in [
    Square { x, y: y - 1 },
    Square { x: x + 1, y },
    Square { x, y: y + 1 },
    Square { x: x - 1, y },
  ] {
    if set.has(next) { return next }
  }

  none
}
