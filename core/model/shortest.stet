// What the claims mean by a shortest way. None of this is built into a program.
import ../squares { Square, Squares }
import ./routes { Route }

// All of its squares are floor, and each shares a side with the one before.
pub spec fn is_way(way: [Square], floor: Squares, from: Square, to: Square) -> Bool {
  way.size > 0
    and way[0] == from
    and way[way.size - 1] == to
    and (every i in 0..way.size { floor.has(way[i]) })
    and every i in 1..way.size { way[i].is_beside(way[i - 1]) }
}

// Some way over the floor takes just this many steps.
pub spec fn has_way_of(floor: Squares, from: Square, to: Square, steps: Int) -> Bool {
  opaque
  any route: Route {
    is_way(route.squares, floor, from, to) and route.squares.size == steps + 1
  }
}

// A way takes this many steps, and none takes fewer. Or else there's no way at all.
pub spec fn is_fewest(steps: Int?, floor: Squares, from: Square, to: Square) -> Bool {
  opaque
  (steps is not some(count) or has_way_of(floor, from, to, count)) and every route: Route {
    if is_way(route.squares, floor, from, to) {
      steps is some(count) and count <= route.squares.size - 1
    }
  }
}

// Where a step comes in the order north, east, south, west.
pub spec fn rank(from: Square, to: Square) -> Int {
  if to.y < from.y { 0 } else if to.x > from.x { 1 } else if to.y > from.y { 2 } else { 3 }
}

// Wherever an equally short way parts from this one, this one takes the step that comes first.
pub spec fn wins_ties(way: [Square], floor: Squares, from: Square, to: Square) -> Bool {
  every other: Route {
    if is_way(other.squares, floor, from, to) and other.squares.size == way.size {
      every i in 1..way.size {
        if other.squares[i - 1] == way[i - 1] {
          rank(way[i - 1], way[i]) <= rank(way[i - 1], other.squares[i])
        }
      }
    }
  }
}

// It's the shortest way that wins every tie.
pub spec fn is_best_way(way: [Square], floor: Squares, from: Square, to: Square) -> Bool {
  is_way(way, floor, from, to)
    and is_fewest(way.size - 1, floor, from, to)
    and wins_ties(way, floor, from, to)
}

// Every way of this many steps over the remembered floor crosses a square that isn't really floor.
pub spec fn are_all_blocked(
  steps: Int,
  remembered: Squares,
  floor: Squares,
  from: Square,
  to: Square,
) -> Bool {
  opaque
  every route: Route {
    if is_way(route.squares, remembered, from, to) and route.squares.size == steps + 1 {
      any at in route.squares { not floor.has(at) }
    }
  }
}

// A way is open just if it's also a way over the squares that both floors have.
pub proof fn blocked_ways_are_missed(
  steps: Int,
  open_steps: Int?,
  remembered: Squares,
  floor: Squares,
  from: Square,
  to: Square,
) {
  spec open = remembered.intersection(floor)

  require is_fewest(steps, remembered, from, to), is_fewest(open_steps, open, from, to)

  claim are_all_blocked(steps, remembered, floor, from, to) == (open_steps != steps)

  prove every route: Route {
    is_way(route.squares, open, from, to)
      == (is_way(route.squares, remembered, from, to) and is_way(route.squares, floor, from, to))
  }
}
