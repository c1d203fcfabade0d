// Why spreading out one step at a time finds the shortest ways.
part of ways

spec data Spread { floor: Squares, to: Square }

// The floor that's at most n steps from the end.
spec fn Spread.near(self, n: Int) -> Squares {
  opaque

  decreases n + 1

  if n < 0 { return squares_where(_ => false) }
  inner = @near(n - 1)
  squares_where(at => @floor.has(at) and (at == @to or inner.has(at) or inner.touches(at)))
}

spec fn Spread.is_in_ring(self, n: Int, at: Square) -> Bool {
  @near(n).has(at) and not @near(n - 1).has(at)
}

proof fn one_step_out(spread: Spread, n: Int) {
  spec inner = spread.near(n - 1)
  claim every at: Square {
    spread.near(n).has(at)
      == (n >= 0
        and spread.floor.has(at)
        and (at == spread.to or inner.has(at) or inner.touches(at)))
  }
}

proof fn near_grows(spread: Spread, n: Int, later: Int) {
  require n <= later
  claim spread.near(n).is_within(spread.near(later))
  decreases later - n

  if n < later { near_grows(spread, n, later - 1) }
}

// The set that a search holds is the next one, once it has added a ring.
proof fn ring_is_added(spread: Spread, n: Int) {
  require n >= 0, spread.floor.has(spread.to)
  claim spread.near(n).has(spread.to)
  claim every at: Square {
    spread.near(n + 1).has(at)
      == (spread.near(n).has(at) or (spread.floor.has(at) and spread.near(n).touches(at)))
  }
}

proof fn search_begins(spread: Spread) {
  require spread.floor.has(spread.to)
  claim spread.near(0) == Squares.of(spread.to)
  claim every at: Square { not spread.near(-1).has(at) }

  squares.same_squares(spread.near(0), Squares.of(spread.to))
}

// Each square of a way is as near as the rest of that way is long.
proof fn way_is_near(spread: Spread, way: [Square], from: Square, i: Int) {
  require is_way(way, spread.floor, from, spread.to), 0 <= i < way.size
  claim spread.near(way.size - 1 - i).has(way[i])
  decreases way.size - i

  if i + 1 < way.size { way_is_near(spread, way, from, i + 1) }
}

spec fn Spread.has_way_within(self, n: Int, from: Square) -> Bool {
  opaque
  any route: Route {
    is_way(route.squares, @floor, from, @to) and route.squares.size <= n + 1
  }
}

proof fn way_goes_on(spread: Spread, n: Int, from: Square, next: Square) {
  require spread.floor.has(from), next == from or next.is_beside(from)
  claim if spread.has_way_within(n - 1, next) { spread.has_way_within(n, from) }

  prove every route: Route {
    if is_way(route.squares, spread.floor, next, spread.to) and route.squares.size <= n {
      spread.has_way_within(n, from)
    }
  } by {
    spec longer = Route {
      squares: if next == from { route.squares } else { [from] + route.squares },
    }

    prove is_way(longer.squares, spread.floor, from, spread.to) and longer.squares.size <= n + 1
  }
}

// And each square that's near has a way that's as short.
proof fn near_has_way(spread: Spread, n: Int, from: Square) {
  claim if spread.near(n).has(from) { spread.has_way_within(n, from) }
  decreases n + 1

  one_step_out(spread, n)
  if spread.near(n).has(from) {
    if from == spread.to {
      spec only = Route { squares: [from] }
      prove is_way(only.squares, spread.floor, from, spread.to)
    } else {
      prove every next: Square {
        if spread.near(n - 1).has(next) and (next == from or next.is_beside(from)) {
          spread.has_way_within(n, from)
        }
      } by {
        near_has_way(spread, n - 1, next)
        way_goes_on(spread, n, from, next)
      }
    }
  }
}

// So no way is this short unless its first square is near.
proof fn far_has_no_way(spread: Spread, n: Int, from: Square) {
  require not spread.near(n).has(from)
  claim every route: Route {
    if is_way(route.squares, spread.floor, from, spread.to) { route.squares.size > n + 1 }
  } by {
    way_is_near(spread, route.squares, from, 0)
    if route.squares.size <= n + 1 { near_grows(spread, route.squares.size - 1, n) }
  }
}

proof fn ring_is_fewest(spread: Spread, n: Int, from: Square) {
  require spread.is_in_ring(n, from)
  claim is_fewest(n, spread.floor, from, spread.to)

  near_has_way(spread, n, from)
  far_has_no_way(spread, n - 1, from)
}

proof fn fewest_is_ring(spread: Spread, n: Int, from: Square) {
  require is_fewest(n, spread.floor, from, spread.to)
  claim spread.is_in_ring(n, from) and spread.floor.has(spread.to) and n >= 0

  near_has_way(spread, n - 1, from)
  if not spread.near(n).has(from) { far_has_no_way(spread, n, from) }
}

// A search that has stopped growing has all the floor that leads to the end.
proof fn search_is_over(spread: Spread, n: Int, from: Square) {
  require spread.near(n).has(spread.to), is_closed(spread.near(n), spread.floor)
  require not spread.near(n).has(from)
  claim is_fewest(none, spread.floor, from, spread.to)
  claim not has_route(spread.floor, from, spread.to)

  routes.flood_stays_in(Squares.of(spread.to), spread.floor, spread.near(n))
  prove every route: Route { not is_way(route.squares, spread.floor, from, spread.to) } by {
    if is_way(route.squares, spread.floor, from, spread.to) {
      prove every i in 0..route.squares.size { not spread.near(n).has(route.squares[i]) }
    }
  }
}

// Each of the three sets has every third ring.
spec fn Spread.is_held_in(self, rings: [Stripes; 3], count: Int) -> Bool {
  every third in 0..3 {
    every at: Square {
      rings[third].set().has(at) == any n in 0..count { n % 3 == third and @is_in_ring(n, at) }
    }
  }
}

// Beside ring n + 1, the set that holds ring n has no square of any other.
proof fn rings_are_told_apart(
  spread: Spread,
  rings: [Stripes; 3],
  count: Int,
  n: Int,
  here: Square,
) {
  require spread.is_held_in(rings, count), 0 <= n < count, spread.is_in_ring(n + 1, here)
  claim every at: Square {
    if at.is_beside(here) { rings[n % 3].set().has(at) == spread.is_in_ring(n, at) }
  }

  claim every at: Square {
    if at.is_beside(here) and spread.near(n).has(at) { spread.is_in_ring(n, at) }
  }

  claim spread.near(n).touches(here)

  one_step_out(spread, n)
  one_step_out(spread, n + 1)
  one_step_out(spread, n + 2)
  prove every at: Square {
    every other in 0..count {
      if at.is_beside(here) and spread.is_in_ring(other, at) { n <= other <= n + 2 }
    }
  } by {
    one_step_out(spread, other)
    if other < n { near_grows(spread, other, n - 1) }
    if other > n + 2 { near_grows(spread, n + 2, other - 1) }
  }
}

// Of the steps to a square that's at most n from the end, this one comes first.
spec fn Spread.is_best_step(self, n: Int, from: Square, next: Square) -> Bool {
  next.is_beside(from) and @near(n).has(next) and every other: Square {
    if other.is_beside(from) and @near(n).has(other) { rank(from, next) <= rank(from, other) }
  }
}

proof fn best_steps_make_best_way(spread: Spread, way: [Square], from: Square) {
  require way.size > 0, way[0] == from, spread.floor.has(from)
  require spread.near(0).has(way[way.size - 1])
  require every i in 1..way.size { spread.is_best_step(way.size - 1 - i, way[i - 1], way[i]) }
  claim is_way(way, spread.floor, from, spread.to) and wins_ties(way, spread.floor, from, spread.to)

  prove every i in 1..way.size { spread.floor.has(way[i]) }

  prove every other: Route {
    if is_way(other.squares, spread.floor, from, spread.to) and other.squares.size == way.size {
      every i in 1..way.size { spread.near(way.size - 1 - i).has(other.squares[i]) }
    }
  } by {
    prove every i in 1..way.size { spread.near(way.size - 1 - i).has(other.squares[i]) } by {
      way_is_near(spread, other.squares, from, i)
    }
  }
}
