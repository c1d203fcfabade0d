// What the claims mean by a route. None of this is built into a program.
import ../squares { Square, Squares, squares_where }

pub spec data Route { squares: List<Square> }

// It starts on one of the seeds, and each step is to a square of floor that shares a side with the
// one before.
spec fn Route.leads(self, seeds: Squares, floor: Squares, end: Square) -> Bool {
  @squares.size > 0
    and seeds.has(@squares[0])
    and @squares[@squares.size - 1] == end
    and every i in 1..@squares.size {
      floor.has(@squares[i]) and @squares[i].is_beside(@squares[i - 1])
    }
}

// The seeds, and all the floor that they lead to.
pub spec fn flooded(seeds: Squares, floor: Squares) -> Squares {
  opaque
  squares_where(at => any route: Route { route.leads(seeds, floor, at) })
}

pub spec fn has_route(floor: Squares, from: Square, to: Square) -> Bool {
  floor.has(to) and flooded(Squares.of(to), floor).has(from)
}

// Every route crosses this square, so there would be none if it closed.
pub spec fn is_chokepoint(floor: Squares, from: Square, to: Square, at: Square) -> Bool {
  opaque
  at.is_in_range() and not has_route(floor.without(Squares.of(at)), from, to)
}

// No step over the floor leaves this set.
pub spec fn is_closed(set: Squares, floor: Squares) -> Bool {
  every at: Square {
    if floor.has(at) and set.touches(at) { set.has(at) }
  }
}

// A flood is a closed set that has its seeds.
pub proof fn flood_is_closed(seeds: Squares, floor: Squares) {
  claim seeds.is_within(flooded(seeds, floor))
  claim is_closed(flooded(seeds, floor), floor)

  unfold flooded(seeds, floor)
  prove every at: Square {
    if seeds.has(at) { flooded(seeds, floor).has(at) }
  } by {
    prove Route { squares: [at] }.leads(seeds, floor, at)
  }

  prove every at: Square {
    if floor.has(at) and flooded(seeds, floor).touches(at) { flooded(seeds, floor).has(at) }
  } by {
    // The route to whichever neighbor is flooded goes one step further.
    step_is_flooded(seeds, floor, Square { x: at.x - 1, y: at.y }, at)
    step_is_flooded(seeds, floor, Square { x: at.x + 1, y: at.y }, at)
    step_is_flooded(seeds, floor, Square { x: at.x, y: at.y - 1 }, at)
    step_is_flooded(seeds, floor, Square { x: at.x, y: at.y + 1 }, at)
  }
}

proof fn step_is_flooded(seeds: Squares, floor: Squares, from: Square, to: Square) {
  require floor.has(to), to.is_beside(from)
  claim if flooded(seeds, floor).has(from) { flooded(seeds, floor).has(to) }

  prove every route: Route {
    if route.leads(seeds, floor, from) { flooded(seeds, floor).has(to) }
  } by {
    prove Route { squares: route.squares + [to] }.leads(seeds, floor, to)
  }
}

// And it's the least such set.
pub proof fn flood_stays_in(seeds: Squares, floor: Squares, set: Squares) {
  require seeds.is_within(set), is_closed(set, floor)
  claim flooded(seeds, floor).is_within(set)

  prove every at: Square {
    every route: Route {
      if route.leads(seeds, floor, at) { set.has(at) }
    }
  } by {
    prove every i in 0..route.squares.size { set.has(route.squares[i]) }
  }
}

pub proof fn flood_stays_on_floor(seeds: Squares, floor: Squares) {
  claim flooded(seeds, floor).is_within(seeds.union(floor))
}

// Whatever leads to some seeds, over at least as much floor, also leads to all that they do.
pub proof fn flood_carries_on(seeds: Squares, floor: Squares, source: Squares, more: Squares) {
  require seeds.is_within(flooded(source, more)), floor.is_within(more)
  claim flooded(seeds, floor).is_within(flooded(source, more))

  flood_is_closed(source, more)
  flood_stays_in(seeds, floor, flooded(source, more))
}

// A flood from some floor never gets into a closed set that has none of its seeds.
pub proof fn flood_stays_out(seeds: Squares, floor: Squares, set: Squares) {
  require seeds.is_within(floor.without(set)), is_closed(set, floor)
  claim flooded(seeds, floor).is_within(floor.without(set))

  flood_stays_in(seeds, floor, floor.without(set))
}

pub proof fn route_goes_both_ways(floor: Squares, from: Square, to: Square) {
  require has_route(floor, from, to)
  claim has_route(floor, to, from)

  flood_is_closed(Squares.of(from), floor)
  if not flooded(Squares.of(from), floor).has(to) {
    flood_stays_out(Squares.of(to), floor, flooded(Squares.of(from), floor))
  }
}

pub proof fn flood_grows(seeds: Squares, floor: Squares, more: Squares) {
  require floor.is_within(more)
  claim flooded(seeds, floor).is_within(flooded(seeds, more))

  flood_is_closed(seeds, more)
  flood_carries_on(seeds, floor, seeds, more)
}

pub proof fn route_follows_a_step(floor: Squares, from: Square, next: Square, to: Square) {
  require has_route(floor, from, to), next == from or (floor.has(next) and next.is_beside(from))
  claim has_route(floor, next, to)

  if next != from { step_is_flooded(Squares.of(to), floor, from, next) }
}
