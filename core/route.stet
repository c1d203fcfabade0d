// Keeps a route open between the robot and the exit.
part proofs/route

import cpu/simd512
import ./model/routes { flooded, has_route, is_closed }
import ./squares { Square, Squares, max_side, max_squares, squares_where }
import ./stripes { Stripes }

pub simd fn are_joined(floor: Squares, from: Square, to: Square) -> Bool {
  claim result == has_route(floor, from, to)

  simd512.enable()
  proof if has_route(floor, from, to) { routes.route_goes_both_ways(floor, from, to) }
  if not (floor.has(from) and floor.has(to)) { return false }

  var region = Stripes.only(from)
  region.flood(Stripes.of(floor), Stripes.only(to))
}

// Adds all the floor that a region leads to.
pub simd fn grow(edit region: Squares, floor: Squares) {
  claim every at: Square { region.has(at) == flooded(old region, floor).has(at) }

  simd512.enable()
  var grown = Stripes.of(region)
  _ = grown.flood(Stripes.of(floor), Stripes.empty())
  region = grown.squares()
}

spec fn can_get_home(floor: Squares, closing: Squares, robot: Square, home: Squares) -> Bool {
  closing.is_within(floor)
    and not closing.has(robot)
    and flooded(home, floor).has(robot)
    and every at: Square {
      if home.has(at) { floor.has(at) and not closing.has(at) }
    }
}

// Of the squares that are about to close, returns as few as possible that have to stay open for the
// robot to get home. That's the exit, with any floor that's known to lead there without crossing
// one of them.
pub simd fn fewest_to_keep(
  floor: Squares,
  closing: Squares,
  robot: Square,
  home: Squares,
) -> Squares {
  require 0 <= robot.x < max_side, 0 <= robot.y < max_side
  proved require can_get_home(floor, closing, robot, home)

  // It keeps a route, and there would be none without any one of the squares that it keeps.
  claim result.is_within(closing)
  claim flooded(home, floor.without(closing).union(result)).has(robot)
  claim every door: Square {
    if result.has(door) {
      not flooded(home, floor.without(closing).union(result).without(Squares.of(door))).has(robot)
    }
  }

  claim never panics
  claim terminates

  simd512.enable()
  (lasting, doors, goal) =
    (Stripes.of(floor.without(closing)), Stripes.of(closing), Stripes.of(home))
  spec search = Search { lasting: floor.without(closing), doors: closing, robot }
  proof routes.flood_stays_on_floor(home, floor)
  prove search.is_sound()

  // Ring n has the closing squares that the robot can get to by crossing n others, and no fewer.
  // Only rings that are next to each other have to be told apart, so three sets hold them all.
  // Each has a square, so the search gets home before the count gets to its limit.
  var reached = Stripes.only(robot), rings = [Stripes.empty(); 3], ring_count = 0
  proof squares.same_squares(reached.set(), search.seeds(0))
  while ring_count <= max_squares {
    invariant reached.set() == search.seeds(ring_count) and search.is_held_in(rings, ring_count)
    invariant ring_count == 0 or home.is_within(floor.without(search.region(ring_count - 1)))
    invariant 0 <= ring_count <= max_squares - reached.set().room()

    proof region_is_flood(search, ring_count)
    if reached.flood(lasting, goal) { break }

    ring = reached.neighbors().intersection(doors).without(reached)
    prove every at: Square { ring.set().has(at) == search.is_in_ring(ring_count, at) }
    if ring.is_empty() {
      proof ring_cuts_off(search, ring_count, home, floor)
      panic("the robot had no route to the exit")
    }

    rings[ring_count % 3] = rings[ring_count % 3].union(ring)
    ring_count += 1
    reached = reached.union(ring)
    proof squares.same_squares(reached.set(), search.seeds(ring_count))
    proof squares.growing_takes_room(search.seeds(ring_count - 1), reached.set())
  }

  // Walk back from home, through one square of each ring. No floor has to be crossed twice.
  var kept = Squares {}, here = copy goal, uncrossed = lasting
  proof routes.flood_is_closed(home, search.lasting.union(kept))
  for n in reverse 0..ring_count {
    invariant search.has_come_to(n, here.set()) and search.has_one_in_each(kept, n, ring_count)
    invariant n == ring_count or here.set().is_within(search.region(n + 1))
    invariant here.set().is_within(flooded(home, search.lasting.union(kept)))
    invariant search.lasting.intersection(search.region(n)).is_within(uncrossed.set())
    invariant uncrossed.set().is_within(search.lasting)

    spec (start, kept_before) = (here.set(), kept)
    proof {
      flood_finds_ring(search, n, start, uncrossed.set())
      routes.flood_carries_on(start, uncrossed.set(), home, search.lasting.union(kept))
      region_is_flood(search, n + 1)
      region_is_flood(search, n + 2)
      if n + 1 < ring_count {
        routes.flood_stays_in(start, uncrossed.set(), search.region(n + 2))
      }
    }

    _ = here.flood(uncrossed, Stripes.empty())
    uncrossed = uncrossed.without(here)
    door = here.neighbors().intersection(rings[n % 3]).first()
      else panic("each ring is reached from the one before it")
    prove every ring in 0..ring_count {
      if search.is_in_ring(ring, door) { n <= ring <= n + 2 }
    } by {
      door_is_near(search, n, here.set(), door, ring)
    }

    prove search.is_in_ring(n, door)
    kept.add(door)
    proof {
      one_more_door(search, kept_before, kept, door, n, ring_count)
      routes.flood_is_closed(home, search.lasting.union(kept))
      routes.flood_carries_on(
        home,
        search.lasting.union(kept_before),
        home,
        search.lasting.union(kept),
      )
      prove here.set().is_within(flooded(home, search.lasting.union(kept)))
      prove flooded(home, search.lasting.union(kept)).touches(door)
      prove flooded(home, search.lasting.union(kept)).has(door)
      region_is_flood(search, n)
    }

    here = Stripes.only(door)
  }

  proof walk_is_over(search, here.set(), home, search.lasting.union(kept))
  prove every door: Square {
    if kept.has(door) {
      not flooded(home, search.lasting.union(kept).without(Squares.of(door))).has(robot)
    }
  } by {
    each_door_is_needed(
      search,
      kept,
      ring_count,
      home,
      search.lasting.union(kept).without(Squares.of(door)),
      door,
    )
  }

  kept
}
