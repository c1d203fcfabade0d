// Why the search for the fewest squares to keep finds a route, and keeps nothing that it needn't.
part of route

// The floor is split into what will last and the doors, which are about to close.
spec data Search { lasting: Squares, doors: Squares, robot: Square }

spec fn Search.is_sound(self) -> Bool {
  @lasting.has(@robot) and every at: Square { not (@lasting.has(at) and @doors.has(at)) }
}

spec fn Search.is_floor(self, at: Square) -> Bool { @lasting.has(at) or @doors.has(at) }

spec fn Search.ring_around(self, region: Squares) -> Squares {
  squares_where(at => @doors.has(at) and region.touches(at) and not region.has(at))
}

// What the robot can get to by crossing at most n doors.
spec fn Search.region(self, n: Int) -> Squares {
  opaque

  decreases n

  if n <= 0 { return flooded(squares_where(at => at == @robot), @lasting) }
  inner = @region(n - 1)
  flooded(inner.union(@ring_around(inner)), @lasting)
}

spec fn Search.is_in_ring(self, n: Int, at: Square) -> Bool {
  @doors.has(at) and @region(n).touches(at) and not @region(n).has(at)
}

// Where the flood of region n starts.
spec fn Search.seeds(self, n: Int) -> Squares {
  opaque

  claim every at: Square {
    result.has(at)
      == if n <= 0 {
        at.is_in_range() and at == @robot
      } else {
        @region(n - 1).has(at) or @is_in_ring(n - 1, at)
      }
  }

  if n <= 0 { return squares_where(at => at == @robot) }
  @region(n - 1).union(@ring_around(@region(n - 1)))
}

proof fn region_is_flood(search: Search, n: Int) {
  claim search.region(n) == flooded(search.seeds(n), search.lasting)
  claim search.seeds(n).is_within(search.region(n)) and is_closed(search.region(n), search.lasting)
  claim search.region(n).is_within(search.seeds(n).union(search.lasting))

  routes.flood_is_closed(search.seeds(n), search.lasting)
}

proof fn regions_grow(search: Search, n: Int, later: Int) {
  require search.is_sound(), 0 <= n <= later
  claim search.region(n).is_within(search.region(later)) and search.region(later).has(search.robot)
  claim every at: Square {
    if n < later and search.is_in_ring(n, at) { search.region(later).has(at) }
  }

  decreases later

  region_is_flood(search, later)
  if n < later { regions_grow(search, n, later - 1) }
  if n == later and n > 0 { regions_grow(search, 0, later - 1) }
}

proof fn in_one_ring(search: Search, at: Square, n: Int, other: Int) {
  require search.is_sound(), n >= 0, other >= 0
  claim if search.is_in_ring(n, at) and search.is_in_ring(other, at) { n == other }

  regions_grow(search, min(n, other), max(n, other))
}

// A route from home has to come into each region through its ring. So there's none if all of the
// ring is shut.
proof fn ring_cuts_off(search: Search, n: Int, home: Squares, open: Squares) {
  require search.is_sound(), n >= 0, home.is_within(open.without(search.region(n)))
  require every at: Square {
    if open.has(at) { search.is_floor(at) and not search.is_in_ring(n, at) }
  }

  claim not flooded(home, open).has(search.robot)

  region_is_flood(search, n)
  regions_grow(search, n, n)
  routes.flood_stays_out(home, open, search.region(n))
}

// The walk back has come to region n, and hasn't been any further in.
spec fn Search.has_come_to(self, n: Int, here: Squares) -> Bool {
  (any at: Square { @region(n).has(at) and (here.has(at) or here.touches(at)) })
    and every at: Square {
      if here.has(at) { @is_floor(at) and (n == 0 or not @seeds(n).has(at)) }
    }
}

// From there, a flood gets to the next ring in, and stops outside it.
proof fn flood_finds_ring(search: Search, n: Int, start: Squares, uncrossed: Squares) {
  spec here = flooded(start, uncrossed)

  require search.is_sound(), n >= 0, search.has_come_to(n + 1, start)
  require search.lasting.intersection(search.region(n + 1)).is_within(uncrossed)
  require uncrossed.is_within(search.lasting)

  claim every at: Square {
    if search.region(n).has(at) { not here.has(at) and not here.touches(at) }
  }

  claim any at: Square { search.is_in_ring(n, at) and here.touches(at) }

  region_is_flood(search, n)
  region_is_flood(search, n + 1)
  routes.flood_is_closed(start, uncrossed)
  spec outside = squares_where(at => search.is_floor(at) and not search.seeds(n + 1).has(at))
  prove is_closed(outside, uncrossed)
  routes.flood_stays_in(start, uncrossed, outside)
  prove every at: Square {
    if search.region(n).has(at) { not here.has(at) and not here.touches(at) }
  }

  if every at: Square { not (search.is_in_ring(n, at) and here.touches(at)) } {
    prove every at: Square {
      if search.region(n + 1).has(at) and here.touches(at) { here.has(at) }
    }

    prove is_closed(search.region(n + 1).without(here), search.lasting)
    routes.flood_stays_in(search.seeds(n + 1), search.lasting, search.region(n + 1).without(here))
  }
}

// A door that the flood touches is at most two rings further out, so three sets tell them apart.
proof fn door_is_near(search: Search, n: Int, here: Squares, door: Square, ring: Int) {
  require search.is_sound(), n >= 0, ring >= 0, here.touches(door), search.is_in_ring(ring, door)
  require not search.region(n).has(door), ring <= n + 2 or here.is_within(search.region(n + 2))
  claim n <= ring <= n + 2

  if ring < n { regions_grow(search, ring, n) }
  if ring > n + 2 { regions_grow(search, n + 2, ring) }
}

// Coming to the robot's own region is as good as coming to the robot.
proof fn walk_is_over(search: Search, here: Squares, home: Squares, open: Squares) {
  require search.is_sound(), search.has_come_to(0, here), search.lasting.is_within(open)
  require here.is_within(flooded(home, open))
  claim flooded(home, open).has(search.robot)

  routes.flood_is_closed(home, open)
  if not flooded(home, open).has(search.robot) {
    routes.flood_stays_out(search.seeds(0), search.lasting, flooded(home, open))
  }
}

// Each of the three sets has every third ring.
spec fn Search.is_held_in(self, rings: [Stripes; 3], count: Int) -> Bool {
  (every n in 0..count {
    every at: Square {
      if @is_in_ring(n, at) { rings[n % 3].set().has(at) }
    }
  })
    and every third in 0..3 {
      every at: Square {
        if rings[third].set().has(at) {
          any n in 0..count { n % 3 == third and @is_in_ring(n, at) }
        }
      }
    }
}

// Each kept square is in one of these rings, and is the only one there.
spec fn Search.has_one_in_each(self, kept: Squares, first: Int, count: Int) -> Bool {
  every door: Square {
    if kept.has(door) {
      any n in first..count {
        @is_in_ring(n, door) and every at: Square {
          if kept.has(at) and @is_in_ring(n, at) { at == door }
        }
      }
    }
  }
}

proof fn one_more_door(
  search: Search,
  kept: Squares,
  more: Squares,
  door: Square,
  n: Int,
  count: Int,
) {
  require search.is_sound(), 0 <= n < count, search.has_one_in_each(kept, n + 1, count)
  require search.is_in_ring(n, door),
    every at: Square { more.has(at) == (kept.has(at) or at == door) }
  claim search.has_one_in_each(more, n, count)

  prove every at: Square {
    every other in n + 1..count {
      not (search.is_in_ring(n, at) and search.is_in_ring(other, at))
    }
  } by {
    in_one_ring(search, at, n, other)
  }
}

proof fn each_door_is_needed(
  search: Search,
  kept: Squares,
  count: Int,
  home: Squares,
  open: Squares,
  door: Square,
) {
  require search.is_sound(), search.has_one_in_each(kept, 0, count), kept.has(door)
  require home.is_within(search.lasting),
    count == 0 or home.is_within(open.without(search.region(count - 1)))
  require every at: Square {
    if open.has(at) { search.lasting.has(at) or (kept.has(at) and at != door) }
  }

  claim not flooded(home, open).has(search.robot)

  prove every n in 0..count {
    if search.is_in_ring(n, door) and every at: Square {
      if kept.has(at) and search.is_in_ring(n, at) { at == door }
    } {
      not flooded(home, open).has(search.robot)
    }
  } by {
    regions_grow(search, n, count - 1)
    ring_cuts_off(search, n, home, open)
  }
}
