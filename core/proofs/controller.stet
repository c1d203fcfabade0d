// Why each part of a tick keeps the claims on a Maze.
part of controller

// All of `home` leads to the exit over this floor.
spec fn leads_to_exit(home: Squares, floor: Squares, exit: Square) -> Bool {
  exit.is_in_range() and home.has(exit) and home.is_within(flooded(Squares.of(exit), floor))
}

spec fn are_chokepoints(chokepoints: Squares, floor: Squares, robot: Square, exit: Square) -> Bool {
  not chokepoints.has(robot) and every at: Square {
    if chokepoints.has(at) { routes.is_chokepoint(floor, robot, exit, at) }
  }
}

proof fn home_outlasts(home: Squares, floor: Squares, more: Squares, exit: Square) {
  require leads_to_exit(home, floor, exit), floor.is_within(more)
  claim leads_to_exit(home, more, exit)

  routes.flood_grows(Squares.of(exit), floor, more)
}

proof fn exit_is_home(floor: Squares, exit: Square) {
  require exit.is_in_range()
  claim leads_to_exit(Squares.of(exit), floor, exit)

  routes.flood_is_closed(Squares.of(exit), floor)
}

// A route that avoided a chokepoint after the robot's step would have done so before it.
proof fn chokepoints_outlast(
  chokepoints: Squares,
  floor: Squares,
  robot: Square,
  exit: Square,
  fewer: Squares,
  less: Squares,
  next: Square,
) {
  require are_chokepoints(chokepoints, floor, robot, exit), floor.has(robot), exit.is_in_range()
  require fewer.is_within(chokepoints), not fewer.has(next), less.is_within(floor)
  require next == robot or robot.is_beside(next)
  claim are_chokepoints(fewer, less, next, exit)

  prove every at: Square {
    if fewer.has(at) { routes.is_chokepoint(less, next, exit, at) }
  } by {
    spec around = floor.without(Squares.of(at))
    routes.flood_grows(Squares.of(exit), less.without(Squares.of(at)), around)
    if has_route(around, next, exit) { routes.route_follows_a_step(around, next, robot, exit) }
  }
}

// What the search proves about the way home is also true of the way to the exit.
proof fn kept_squares_are_chokepoints(
  kept: Squares,
  floor: Squares,
  robot: Square,
  exit: Square,
  home: Squares,
) {
  require exit.is_in_range(), home.has(exit), not kept.has(robot)
  require every door: Square {
    if kept.has(door) {
      not flooded(home, floor.without(Squares.of(door))).has(robot)
    }
  }

  claim are_chokepoints(kept, floor, robot, exit)

  prove every door: Square {
    if kept.has(door) { routes.is_chokepoint(floor, robot, exit, door) }
  } by {
    spec around = floor.without(Squares.of(door))
    routes.flood_is_closed(home, around)
    routes.flood_carries_on(Squares.of(exit), around, home, around)
  }
}
