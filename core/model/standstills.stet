// What the claims mean by being stuck. None of this is built into a program.
import ../robot { Robot }
import ../squares { Square, Squares }
import ./chains { is_exposed }
import ./futures { Futures }
import ./routes { has_route, is_chokepoint }

// A table on which no motor is running. Nothing changes there but the robot's pose, until a wall
// starts. A motor would run for this many ticks.
pub spec data Standstill { floor: Squares, ticks: Int, exit: Square, pending: Squares }

// In this pose, none of the three reasons holds back a change at this square.
pub spec fn Standstill.frees(self, pose: Robot, at: Square) -> Bool {
  not is_exposed(Futures { robot: pose, floor: @floor }, @ticks, at)
    and not (@floor.has(at) and is_chokepoint(@floor, pose.square, @exit, at))
}

// A tick that leaves the robot in this pose starts a wall. `Maze.tick` claims that this is so.
pub spec fn Standstill.ends_in(self, pose: Robot) -> Bool {
  opaque
  any at: Square { @pending.has(at) and @frees(pose, at) }
}

// It ends in some pose that has a route to the exit.
pub spec fn Standstill.can_end(self) -> Bool {
  opaque
  any pose: Robot { has_route(@floor, pose.square, @exit) and @ends_in(pose) }
}
