// Why each call keeps the claims on a Maze.
part of controller

// All of `home` leads to the exit over this floor.
spec fn leads_to_exit(home: Squares, floor: Squares, exit: Square) -> Bool {
  exit.is_in_range() and home.has(exit) and home.is_within(flooded(Squares.of(exit), floor))
}

spec fn are_chokepoints(chokepoints: Squares, floor: Squares, robot: Square, exit: Square) -> Bool {
  not chokepoints.has(robot) and every at: Square {
    if chokepoints.has(at) { routes.is_chokepoint(floor, robot, exit, at) }
  }
}

proof fn home_outlasts(home: Squares, floor: Squares, more: Squares, exit: Square) {
  require leads_to_exit(home, floor, exit), floor.is_within(more)
  claim leads_to_exit(home, more, exit)

  routes.flood_grows(Squares.of(exit), floor, more)
}

proof fn exit_is_home(floor: Squares, exit: Square) {
  require exit.is_in_range()
  claim leads_to_exit(Squares.of(exit), floor, exit)

  routes.flood_is_closed(Squares.of(exit), floor)
}

// A route that avoided a chokepoint after the robot's step would have done so before it.
proof fn chokepoints_outlast(
  chokepoints: Squares,
  floor: Squares,
  robot: Square,
  exit: Square,
  fewer: Squares,
  less: Squares,
  next: Square,
) {
  require are_chokepoints(chokepoints, floor, robot, exit), floor.has(robot), exit.is_in_range()
  require fewer.is_within(chokepoints), not fewer.has(next), less.is_within(floor)
  require next == robot or robot.is_beside(next)
  claim are_chokepoints(fewer, less, next, exit)

  prove every at: Square {
    if fewer.has(at) { routes.is_chokepoint(less, next, exit, at) }
  } by {
    spec around = floor.without(Squares.of(at))
    routes.flood_grows(Squares.of(exit), less.without(Squares.of(at)), around)
  }
}

// What the search proves about the way home is also true of the way to the exit.
proof fn kept_squares_are_chokepoints(
  kept: Squares,
  floor: Squares,
  robot: Square,
  exit: Square,
  home: Squares,
) {
  require exit.is_in_range(), home.has(exit), not kept.has(robot)
  require every door: Square {
    if kept.has(door) {
      not flooded(home, floor.without(Squares.of(door))).has(robot)
    }
  }

  claim are_chokepoints(kept, floor, robot, exit)

  prove every door: Square {
    if kept.has(door) { routes.is_chokepoint(floor, robot, exit, door) }
  } by {
    spec around = floor.without(Squares.of(door))
    routes.flood_is_closed(home, around)
    routes.flood_carries_on(Squares.of(exit), around, home, around)
  }
}

proof fn canceling_keeps_home(was: Maze, pending: Squares) {
  require pending.is_within(was.pending)
  claim leads_to_exit(was.cache.home, was.walls.floor.without(pending), was.exit)

  home_outlasts(
    was.cache.home,
    was.walls.floor.without(was.pending),
    was.walls.floor.without(pending),
    was.exit,
  )
}

// The robot takes at most a step, and the floor can only grow. If it does, no chokepoint is kept.
proof fn moving_keeps_routes(was: Maze, robot: Robot, floor: Squares, chokepoints: Squares) {
  spec (from, to) = (was.robot.square, robot.square)

  require to == from or (was.walls.floor.has(to) and to.is_beside(from))
  require was.walls.floor.is_within(floor),
    chokepoints.is_within(was.cache.chokepoints),
    not chokepoints.has(to)
  require floor.is_within(was.walls.floor) or every at: Square { not chokepoints.has(at) }

  claim has_route(floor, to, was.exit) and are_chokepoints(chokepoints, floor, to, was.exit)
  claim leads_to_exit(was.cache.home, floor.without(was.pending), was.exit)

  routes.flood_grows(Squares.of(was.exit), was.walls.floor, floor)
  home_outlasts(
    was.cache.home,
    was.walls.floor.without(was.pending),
    floor.without(was.pending),
    was.exit,
  )
  if floor.is_within(was.walls.floor) {
    chokepoints_outlast(
      was.cache.chokepoints, was.walls.floor, from, was.exit, chokepoints, floor, to,
    )
  }
}

// Running the motors doesn't change what a forecast counts as floor.
proof fn moving_keeps_forecast(was: Maze, command: Command, walls: Walls, forecaster: Forecaster) {
  spec robot = futures.obeyed(was.robot, command, was.walls.floor)

  require forecaster.is_a_tick_after(was.cache.forecaster),
    every at: Square { walls.has_advanced(was.walls, at) }

  claim walls.futures(robot) == was.walls.futures(robot)
  claim forecaster.is_true_of(walls.futures(robot), was.walls.full_height, was.pending)

  spec (before, after) = (was.walls.futures(was.robot), walls.futures(robot))
  squares.same_squares(before.floor, after.floor)
  futures.command_is_undone(was.robot, command, was.walls.floor, after.floor)
  forecast.memory_outlasts_a_command(
    was.cache.forecaster, forecaster, before, after, was.walls.full_height, was.pending,
  )
}

// Once it has grown, home is still what it should be, and is what the search needs.
proof fn growing_keeps_home(was: Maze, home: Squares) {
  spec (staying, exit) = (was.walls.floor.without(was.pending), Squares.of(was.exit))

  require every at: Square { home.has(at) == flooded(was.cache.home, staying).has(at) }

  claim leads_to_exit(home, staying, was.exit) and home.is_within(staying)
  claim flooded(home, was.walls.floor).has(was.robot.square)

  routes.flood_is_closed(was.cache.home, staying)
  routes.flood_carries_on(was.cache.home, staying, exit, staying)
  routes.flood_is_closed(home, was.walls.floor)
  routes.flood_carries_on(exit, was.walls.floor, home, was.walls.floor)
}

// The rules about routes still hold if all the squares in doubt close, except for the chokepoints.
spec fn Maze.can_close(self, in_doubt: Squares, chokepoints: Squares) -> Bool {
  left = @walls.floor.without(in_doubt.without(chokepoints))
  has_route(left, @robot.square, @exit) and are_chokepoints(chokepoints, left, @robot.square, @exit)
}

proof fn keeping_leaves_a_route(was: Maze, home: Squares, in_doubt: Squares, kept: Squares) {
  spec (floor, robot) = (was.walls.floor, was.robot.square)
  spec left = floor.without(in_doubt).union(kept)

  require in_doubt.is_within(was.pending.intersection(floor).without(was.cache.chokepoints)),
    not in_doubt.has(robot)
  require leads_to_exit(home, floor.without(was.pending), was.exit)
  require kept.is_within(in_doubt), flooded(home, left).has(robot)
  require every door: Square {
    if kept.has(door) { not flooded(home, left.without(Squares.of(door))).has(robot) }
  }

  claim was.can_close(in_doubt, was.cache.chokepoints.union(kept))

  squares.same_squares(left, floor.without(in_doubt.without(was.cache.chokepoints.union(kept))))
  kept_squares_are_chokepoints(kept, left, robot, was.exit, home)
  routes.flood_grows(Squares.of(was.exit), floor.without(was.pending), left)
  routes.flood_carries_on(home, left, Squares.of(was.exit), left)
  chokepoints_outlast(
    was.cache.chokepoints, floor, robot, was.exit, was.cache.chokepoints, left, robot,
  )
}

proof fn closing_needs_no_search(was: Maze, in_doubt: Squares) {
  spec (floor, robot) = (was.walls.floor, was.robot.square)

  require in_doubt.is_within(was.pending)
  require was.cache.home.has(robot) or every at: Square { not in_doubt.has(at) }

  claim was.can_close(in_doubt, was.cache.chokepoints)

  spec left = floor.without(in_doubt.without(was.cache.chokepoints))
  routes.flood_grows(
    Squares.of(was.exit),
    if was.cache.home.has(robot) { floor.without(was.pending) } else { floor },
    left,
  )
  chokepoints_outlast(
    was.cache.chokepoints, floor, robot, was.exit, was.cache.chokepoints, left, robot,
  )
}

// The robot's command was one of those that the forecast allowed for.
proof fn walls_stay_hidden(was: Walls, now: Walls, robot: Robot, command: Command) {
  spec next = futures.obeyed(robot, command, was.floor)

  require was.are_out_of_the_way(robot), was.floor.has(robot.square)
  require now.full_height == was.full_height, every at: Square { now.has_advanced(was, at) }

  claim now.are_out_of_the_way(next)

  prove every at: Square {
    if now.is_moving(at) { not now.could_be_caught(next, at) }
  } by {
    spec (before, after) = (was.futures_of(robot, at), now.futures_of(next, at))
    futures.command_is_undone(robot, command, was.floor, before.floor)
    chains.exposure_carries_back(after, now.ticks_left(at), before, 1, was.ticks_left(at), at)
  }
}

// A wall that starts now can't be down in time to uncover another.
proof fn starting_hides_no_less(was: Walls, now: Walls, robot: Robot, started: Squares) {
  require was.are_out_of_the_way(robot), now.full_height == was.full_height
  require every at: Square {
    if started.has(at) {
      was.area.has(at)
        and not was.is_moving(at)
        and now.has_started(was, at)
        and not is_exposed(was.futures(robot), was.full_height, at)
    } else {
      now.is_unchanged(was, at)
    }
  }

  claim now.are_out_of_the_way(robot)

  prove every at: Square {
    if now.is_moving(at) { not now.could_be_caught(robot, at) }
  } by {
    spec ticks = now.ticks_left(at)
    spec before = if started.has(at) { was.futures(robot) } else { was.futures_of(robot, at) }
    chains.exposure_carries_back(now.futures_of(robot, at), ticks, before, 0, ticks, at)
  }
}

// The robot neither drives at nor sees a wall that's moving at either end of a tick.
proof fn tick_catches_no_wall(was: Maze, now: Maze, command: Command) {
  spec driven_at = futures.attempt(was.robot, command).square

  require now.robot == futures.obeyed(was.robot, command, was.walls.floor)
  require every at: Square {
    if now.walls.floor.has(at) { was.walls.is_floor_after(1, at) }
  }

  claim not was.walls.is_moving(driven_at) and not now.walls.is_moving(driven_at)
  claim every at: Square {
    if now.view().shows(at) { not was.walls.is_moving(at) and not now.walls.is_moving(at) }
  }

  no_wall_is_touched(was.walls, was.robot, command)

  // A bump leaves the robot as it was, so the same command covers the walls that have just started.
  no_wall_is_touched(now.walls, now.robot, command)
  no_wall_is_seen(was.walls, was.robot, command, now.walls.floor)
}

// No command drives at a moving wall.
proof fn no_wall_is_touched(walls: Walls, robot: Robot, command: Command) {
  spec at = futures.attempt(robot, command).square

  require walls.are_out_of_the_way(robot)

  claim not walls.is_moving(at)

  if walls.is_moving(at) {
    futures.waiting_keeps_pose(walls.futures_of(robot, at), 0, walls.ticks_left(at) - 1, robot)
  }
}

// No command brings a moving wall into view, even one that stops in that tick. To see past a wall
// that has just come down, the robot would first have to see that wall.
proof fn no_wall_is_seen(walls: Walls, robot: Robot, command: Command, floor: Squares) {
  spec next = futures.obeyed(robot, command, walls.floor)

  require walls.are_out_of_the_way(robot), walls.floor.has(robot.square)
  require every at: Square {
    if floor.has(at) { walls.is_floor_after(1, at) }
  }

  claim every at: Square {
    if walls.is_moving(at) { not chains_from(next, floor).lights(at) }
  }

  prove every at: Square {
    if walls.is_moving(at) { not chains_from(next, walls.floor).lights(at) }
  } by {
    spec (future, ticks) = (walls.futures_of(robot, at), walls.ticks_left(at))
    futures.waiting_keeps_pose(future, 1, ticks, next)
    chains.chains_carry_over(
      chains_from(next, walls.floor),
      chains.chains_after(future, ticks, next.heading),
      at,
    )
    unfold could_see(future, ticks, at)
  }

  prove every at: Square {
    if walls.is_moving(at) { not chains_from(next, floor).lights(at) }
  } by {
    chains.chains_carry_over(chains_from(next, floor), chains_from(next, walls.floor), at)
  }
}

// If nothing starts, the floor is as it was, so each reason that's given is about that floor. And
// a wall that rises has left a route, so it wasn't on the last one.
proof fn standstill_ends_when_freed(was: Maze, now: Maze, postponed: Postponed) {
  spec (still, robot) = (was.standstill(), was.robot)

  require was.is_at_standstill(), now.robot == robot, now.exit == was.exit
  require now.walls.full_height == still.ticks
  require every at: Square {
    (postponed.in_reach.has(at) or postponed.in_sight.has(at))
      == (was.pending.has(at) and is_exposed(was.walls.futures(robot), still.ticks, at))
  }

  require every at: Square {
    if postponed.on_last_route.has(at) {
      routes.is_chokepoint(now.walls.floor, robot.square, now.exit, at)
    }
  }

  require every at: Square { (postponed.reason(at) is not none) == now.pending.has(at) }
  require every at: Square {
    if was.pending.has(at) and not now.pending.has(at) {
      now.walls.has_started(was.walls, at)
    } else {
      now.pending.has(at) == was.pending.has(at) and now.walls.is_unchanged(was.walls, at)
    }
  }

  claim if still.ends_in(robot) {
    any at: Square { now.walls.is_moving(at) }
  } else {
    now.is_at_standstill() and now.standstill() == still
  }

  squares.same_squares(was.walls.futures(robot).floor, still.floor)
  prove every at: Square {
    if was.pending.has(at) and not now.pending.has(at) { still.frees(robot, at) }
  } by {
    if still.floor.has(at) {
      routes.flood_grows(Squares.of(was.exit), now.walls.floor, still.floor.without(Squares.of(at)))
    }
  }

  if every at: Square { now.pending.has(at) == was.pending.has(at) } {
    squares.same_squares(now.pending, was.pending)
    squares.same_squares(now.walls.floor, still.floor)
    prove every at: Square {
      if was.pending.has(at) { not still.frees(robot, at) }
    } by {
      if not still.floor.has(at) {
        squares.same_squares(still.floor.without(Squares.of(at)), still.floor)
      }
    }
  }
}

// A stuck maze has no pose that would end its standstill, so it doesn't matter where the robot
// goes.
proof fn stuck_maze_stays_stuck(was: Maze, now: Maze) {
  require if was.is_at_standstill() and not was.standstill().ends_in(now.robot) {
    now.is_at_standstill() and now.standstill() == was.standstill()
  }

  require if was.is_at_standstill() { has_route(was.walls.floor, now.robot.square, was.exit) }

  claim if was.needs_a_cancel() { now.needs_a_cancel() }

  standstills.any_pose_will_do(was.standstill(), was.robot)
  standstills.any_pose_will_do(now.standstill(), now.robot)
}
