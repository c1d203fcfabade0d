// What the claims mean by being stuck. None of this is built into a program.
import ../robot { Command, Heading, Robot }
import ../squares { Square, Squares, squares_where }
import ./chains { is_exposed }
import ./futures { Futures, obeyed }
import ./routes { has_route, is_chokepoint }

// A table on which no motor is running. Nothing changes there but the robot's pose, until a wall
// starts. A motor would run for this many ticks.
pub spec data Standstill { floor: Squares, ticks: Int, exit: Square, pending: Squares }

// In this pose, none of the three reasons holds back a change at this square.
pub spec fn Standstill.frees(self, pose: Robot, at: Square) -> Bool {
  not is_exposed(Futures { robot: pose, floor: @floor }, @ticks, at)
    and not (@floor.has(at) and is_chokepoint(@floor, pose.square, @exit, at))
}

// A tick that leaves the robot in this pose starts a wall. `Maze.tick` claims that this is so.
pub spec fn Standstill.ends_in(self, pose: Robot) -> Bool {
  opaque
  any at: Square { @pending.has(at) and @frees(pose, at) }
}

// It ends in some pose that has a route to the exit.
pub spec fn Standstill.can_end(self) -> Bool {
  opaque
  any pose: Robot { has_route(@floor, pose.square, @exit) and @ends_in(pose) }
}

// Where some commands leave the robot.
pub spec fn steered(robot: Robot, commands: [Command], floor: Squares) -> Robot {
  last = commands.last() else return robot
  obeyed(steered(robot, commands[..commands.size - 1], floor), last, floor)
}

pub spec data Steering { commands: List<Command> }

// Some series of one or more commands, however long, leaves the robot in this pose.
pub spec fn can_steer_to(robot: Robot, floor: Squares, pose: Robot) -> Bool {
  opaque
  any steering: Steering {
    steering.commands.size > 0 and steered(robot, steering.commands, floor) == pose
  }
}

// Some series of commands starts a wall.
pub spec fn Standstill.can_be_ended_by(self, robot: Robot) -> Bool {
  opaque
  any pose: Robot { can_steer_to(robot, @floor, pose) and @ends_in(pose) }
}

// So it doesn't matter where the robot is, as long as it has a route.
pub proof fn any_pose_will_do(still: Standstill, robot: Robot) {
  require has_route(still.floor, robot.square, still.exit)
  claim still.can_be_ended_by(robot) == still.can_end()

  steering_follows_routes(robot, still.floor, still.exit)
  prove every pose: Robot {
    if can_steer_to(robot, still.floor, pose) { has_route(still.floor, pose.square, still.exit) }
  } by {
    prove every steering: Steering {
      has_route(still.floor, steered(robot, steering.commands, still.floor).square, still.exit)
    } by {
      steering_keeps_route(robot, steering.commands, still.floor, still.exit)
    }
  }
}

proof fn steering_keeps_route(robot: Robot, commands: [Command], floor: Squares, exit: Square) {
  require has_route(floor, robot.square, exit)
  claim has_route(floor, steered(robot, commands, floor).square, exit)
  decreases commands.size

  if commands.size > 0 {
    spec earlier = commands[..commands.size - 1]
    steering_keeps_route(robot, earlier, floor, exit)
    routes.route_follows_a_step(
      floor,
      steered(robot, earlier, floor).square,
      steered(robot, commands, floor).square,
      exit,
    )
  }
}

proof fn one_more_command(robot: Robot, floor: Squares, pose: Robot, command: Command) {
  require pose == robot or can_steer_to(robot, floor, pose)
  claim can_steer_to(robot, floor, obeyed(pose, command, floor))

  prove every steering: Steering {
    if steered(robot, steering.commands, floor) == pose {
      can_steer_to(robot, floor, obeyed(pose, command, floor))
    }
  } by {
    spec longer = Steering { commands: steering.commands + [command] }
    prove longer.commands[..longer.commands.size - 1] == steering.commands
    prove steered(robot, longer.commands, floor) == obeyed(pose, command, floor)
  }

  prove steered(robot, Steering { commands: [] }.commands, floor) == robot
}

spec fn can_turn_on(robot: Robot, floor: Squares, square: Square) -> Bool {
  every heading: Heading { can_steer_to(robot, floor, Robot { square, heading }) }
}

proof fn turning_gives_every_heading(robot: Robot, floor: Squares, pose: Robot) {
  require pose == robot or can_steer_to(robot, floor, pose)
  claim can_turn_on(robot, floor, pose.square)

  // It faces each of the four ways after no turn, one turn or two.
  one_more_command(robot, floor, pose, :wait)
  one_more_command(robot, floor, pose, :turn_left)
  one_more_command(robot, floor, pose, :turn_right)
  one_more_command(robot, floor, obeyed(pose, :turn_right, floor), :turn_right)
}

// The robot can take any heading on any square that has a route to its exit.
proof fn steering_follows_routes(robot: Robot, floor: Squares, exit: Square) {
  require has_route(floor, robot.square, exit)
  claim every pose: Robot {
    if has_route(floor, pose.square, exit) { can_steer_to(robot, floor, pose) }
  }

  spec visited = squares_where(square => can_turn_on(robot, floor, square))
  turning_gives_every_heading(robot, floor, robot)
  prove every at: Square {
    every heading: Heading {
      if floor.has(at) and visited.has(futures.next_to(at, heading)) { visited.has(at) }
    }
  } by {
    spec from = Robot { square: futures.next_to(at, heading), heading }
    one_more_command(robot, floor, from, :back)

    // It has backed onto the square, and can turn there.
    turning_gives_every_heading(robot, floor, Robot { square: at, heading })
  }

  routes.route_goes_both_ways(floor, robot.square, exit)
  routes.flood_stays_in(Squares.of(robot.square), floor, visited)
  routes.flood_stays_in(Squares.of(exit), floor, visited)
}
