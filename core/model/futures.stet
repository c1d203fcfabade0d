// What the claims mean by "however the robot is steered". None of this is built into a program.
import ../robot { Command, Heading, Robot }
import ../squares { Square, Squares }

// The square that's one step away. North is toward row 0.
pub spec fn next_to(at: Square, heading: Heading) -> Square {
  if not at.is_in_range() { return at }

  match heading {
    :north => Square { x: at.x, y: at.y - 1 }
    :east => Square { x: at.x + 1, y: at.y }
    :south => Square { x: at.x, y: at.y + 1 }
    :west => Square { x: at.x - 1, y: at.y }
  }
}

pub spec fn clockwise(heading: Heading) -> Heading {
  match heading {
    :north => :east
    :east => :south
    :south => :west
    :west => :north
  }
}

pub spec fn opposite(heading: Heading) -> Heading {
  match heading {
    :north => :south
    :east => :west
    :south => :north
    :west => :east
  }
}

// Where a command would take the robot if nothing were in its way.
pub spec fn attempt(robot: Robot, command: Command) -> Robot {
  match command {
    :wait => robot
    :forward => Robot { ..robot, square: next_to(robot.square, robot.heading) }
    :back => Robot { ..robot, square: next_to(robot.square, opposite(robot.heading)) }
    :turn_right => Robot { ..robot, heading: clockwise(robot.heading) }
    :turn_left => Robot { ..robot, heading: opposite(clockwise(robot.heading)) }
  }
}

pub spec fn obeyed(robot: Robot, command: Command, floor: Squares) -> Robot {
  next = attempt(robot, command)
  if next.square == robot.square or floor.has(next.square) { next } else { robot }
}

// All that a robot could do on some floor.
pub spec data Futures { robot: Robot, floor: Squares }

// Some series of this many commands leaves the robot in this pose.
pub spec fn Futures.has_pose(self, ticks: Int, pose: Robot) -> Bool {
  opaque

  decreases ticks

  if ticks <= 0 { return ticks == 0 and pose == @robot }
  any before: Robot {
    @has_pose(ticks - 1, before)
      and any command: Command { obeyed(before, command, @floor) == pose }
  }
}

// Some series of this many commands ends on this square, or by bumping into it.
pub spec fn Futures.touches(self, ticks: Int, at: Square) -> Bool {
  opaque
  any pose: Robot {
    @has_pose(ticks - 1, pose) and any command: Command { attempt(pose, command).square == at }
  }
}

pub spec fn is_across(heading: Heading) -> Bool { heading is :east | :west }

// The robot could be on this square, facing either way across the table, or either way down it.
pub spec fn Futures.stands(self, ticks: Int, across: Bool, at: Square) -> Bool {
  @has_pose(ticks, Robot { square: at, heading: if across { :east } else { :north } })
    or @has_pose(ticks, Robot { square: at, heading: if across { :west } else { :south } })
}

// It could be one step from this square, and facing along the line to it.
pub spec fn Futures.is_lined_up(self, ticks: Int, across: Bool, at: Square) -> Bool {
  @stands(ticks, across, next_to(at, if across { :east } else { :north }))
    or @stands(ticks, across, next_to(at, if across { :west } else { :south }))
}

pub proof fn command_gives_pose(futures: Futures, ticks: Int, before: Robot, command: Command) {
  claim if futures.has_pose(ticks, before) {
    futures.has_pose(ticks + 1, obeyed(before, command, futures.floor))
      and futures.touches(ticks + 1, attempt(before, command).square)
  }
}

// The robot only ever leaves its square for floor.
pub proof fn pose_is_on_floor(futures: Futures, ticks: Int, pose: Robot) {
  claim if futures.has_pose(ticks, pose) {
    ticks >= 0 and (pose.square == futures.robot.square or futures.floor.has(pose.square))
  }

  decreases ticks

  if ticks > 0 {
    prove every before: Robot {
      if futures.has_pose(ticks - 1, before) {
        before.square == futures.robot.square or futures.floor.has(before.square)
      }
    } by {
      pose_is_on_floor(futures, ticks - 1, before)
    }
  }
}

// The five poses that one could have come from.
pub proof fn one_tick_back(futures: Futures, ticks: Int, pose: Robot) {
  spec (ahead, behind) = (attempt(pose, :forward), attempt(pose, :back))

  require ticks >= 0, futures.robot.square.is_in_range()

  claim futures.has_pose(ticks + 1, pose)
    == (futures.has_pose(ticks, pose)
      or futures.has_pose(ticks, attempt(pose, :turn_left))
      or futures.has_pose(ticks, attempt(pose, :turn_right))
      or (futures.floor.has(pose.square)
        and (futures.has_pose(ticks, ahead) or futures.has_pose(ticks, behind))))

  unfold futures.has_pose(ticks + 1, pose)
  command_gives_pose(futures, ticks, attempt(pose, :turn_left), :turn_right)
  command_gives_pose(futures, ticks, ahead, :back)
  pose_is_on_floor(futures, ticks, ahead)
  pose_is_on_floor(futures, ticks, behind)
}

pub proof fn stands_after_a_tick(futures: Futures, ticks: Int, across: Bool, at: Square) {
  require ticks >= 0, futures.robot.square.is_in_range()
  claim futures.stands(ticks + 1, across, at)
    == (futures.stands(ticks, true, at)
      or futures.stands(ticks, false, at)
      or (futures.floor.has(at) and futures.is_lined_up(ticks, across, at)))

  one_tick_back(futures, ticks, Robot { square: at, heading: if across { :east } else { :north } })
  one_tick_back(futures, ticks, Robot { square: at, heading: if across { :west } else { :south } })
}

pub proof fn touches_after_a_tick(futures: Futures, ticks: Int, at: Square) {
  require futures.robot.square.is_in_range(), at.is_in_range()
  claim futures.touches(ticks + 1, at)
    == (futures.stands(ticks, true, at)
      or futures.stands(ticks, false, at)
      or futures.is_lined_up(ticks, true, at)
      or futures.is_lined_up(ticks, false, at))

  prove every heading: Heading {
    if futures.has_pose(ticks, Robot { square: at, heading })
        or futures.has_pose(ticks, Robot { square: next_to(at, heading), heading })
        or futures.has_pose(ticks, Robot { square: next_to(at, opposite(heading)), heading }) {
      futures.touches(ticks + 1, at)
    }
  } by {
    spec ahead = Robot { square: next_to(at, heading), heading }
    spec behind = Robot { square: next_to(at, opposite(heading)), heading }
    pose_is_on_floor(futures, ticks, ahead)
    pose_is_on_floor(futures, ticks, behind)
  }
}

// Whatever the robot could do next, it could have done from the pose before, in one more tick. And
// more floor or more time takes nothing away.
pub proof fn poses_carry_back(
  later: Futures,
  ticks: Int,
  earlier: Futures,
  head_start: Int,
  pose: Robot,
) {
  require earlier.has_pose(head_start, later.robot), later.floor.is_within(earlier.floor)
  claim if later.has_pose(ticks, pose) { earlier.has_pose(ticks + head_start, pose) }
  decreases ticks

  if ticks > 0 {
    prove every before: Robot {
      every command: Command {
        if later.has_pose(ticks - 1, before) and obeyed(before, command, later.floor) == pose {
          earlier.has_pose(ticks + head_start, pose)
        }
      }
    } by {
      poses_carry_back(later, ticks - 1, earlier, head_start, before)
    }
  }
}

pub proof fn waiting_keeps_pose(futures: Futures, ticks: Int, later: Int, pose: Robot) {
  require ticks <= later
  claim if futures.has_pose(ticks, pose) or (later >= 0 and pose == futures.robot) {
    futures.has_pose(later, pose)
  }

  decreases max(later + 1, 0)

  if later > 0 {
    waiting_keeps_pose(futures, min(ticks, later - 1), later - 1, pose)
  }
}

// Each command can be undone by one more.
pub proof fn command_is_undone(robot: Robot, command: Command, floor: Squares, open: Squares) {
  spec next = obeyed(robot, command, floor)

  require floor.has(robot.square), floor.is_within(open)

  claim Futures { robot, floor: open }.has_pose(1, next)
  claim Futures { robot: next, floor: open }.has_pose(1, robot)
}

pub proof fn robot_touches_its_square(futures: Futures, ticks: Int) {
  require ticks >= 1
  claim futures.touches(ticks, futures.robot.square)

  waiting_keeps_pose(futures, 0, ticks - 1, futures.robot)
}
