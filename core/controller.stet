// A Maze, and the rules that hold after every call. The calls are in these parts, in the order that
// a trial meets them.
part controller/series     // Adding targets, and giving up on them.
part controller/tick       // Moving the robot and the walls.
part controller/stuck      // Asking whether the series can go on.
part controller/knowledge  // The robot's view, memory and bearings.
part controller/carry      // Setting the robot down somewhere else.
part controller/promises   // What the claims on all those add up to.
part proofs/controller

import cpu/simd512
import ./bearings { Bearings, take_bearings }
import ./cache { Cache }
import ./camera { View }
import ./errors { CarryError, MazeError }
import ./forecast { Forecaster }
import ./frame { Arrival, Frame }
import ./hiding
import ./layout { Layout }
import ./memory { Memory }
import ./model/chains { chains_from, could_see, is_exposed }
import ./model/futures
import ./model/routes { flooded, has_route }
import ./model/shortest { is_best_way, is_fewest }
import ./model/standstills { Standstill }
import ./postponed { Postponed }
import ./robot { Command, Robot }
import ./route
import ./squares { Square, Squares }
import ./walls { TravelTicks, Walls }
import ./ways

pub type Maze {
  pub readonly walls: Walls,
  pub readonly robot: Robot,
  pub readonly exit: Square,

  // The squares that differ from the current target, and whose motors haven't started.
  pub readonly pending: Squares = Squares {},

  // What the robot remembers of each square. No decision about a wall depends on it.
  pub readonly memory: Memory,

  // The floors of the targets after the current one.
  queue: Deque<Squares> = Deque(),

  cache: Cache,
} where robot.is_in_range()
  // The robot is always on floor, and the exit never closes.
  claim @walls.floor.has(@robot.square)
  claim @walls.floor.has(@exit) and not @pending.has(@exit)
  claim every target in @queue { target.has(@exit) and target.is_within(@walls.area) }

  // A pending square is on the table, and its motor is at rest.
  claim every at: Square {
    if @pending.has(at) { @walls.area.has(at) and not @walls.is_moving(at) }
  }

  // Only a tick moves a wall, and only a tick or a carry moves the robot. Only a tick or a cancel
  // takes a change off the list.
  claim every pub method except [tick] { @walls == old @walls }
  claim every pub method except [tick, carry] { @robot == old @robot }
  claim every pub method except [tick, cancel, cancel_postponed] { @pending == old @pending }

  // Once a series has ended, no wall starts until a target is added, whatever else is called.
  claim every pub method except [add_target] {
    if (old self).has_nothing_to_start() {
      @has_nothing_to_start()
        and (@walls == old @walls or every at: Square { @walls.has_advanced(old @walls, at) })
    }
  }

  // The table, its exit and the speed of its motors never change.
  claim every method {
    @exit == old @exit
      and @walls.area == old @walls.area
      and @walls.full_height == old @walls.full_height
  }

  // A route to the exit always remains. No moving wall is floor.
  claim has_route(@walls.floor, @robot.square, @exit)

  // However the robot is steered, it can't touch or see a moving wall before that wall stops.
  claim @walls.are_out_of_the_way(@robot)

  // What's cached about routes is true.
  claim leads_to_exit(@cache.home, @walls.floor.without(@pending), @exit)
  claim are_chokepoints(@cache.chokepoints, @walls.floor, @robot.square, @exit)

  // And so is what's cached about reach and sight.
  claim @cache.forecaster.is_true_of(@walls.futures(@robot), @walls.full_height, @pending)

  // And about being stuck.
  claim if @cache.known_stuck is some(answer) {
    @is_at_standstill() and answer != @standstill().can_end()
  }

  // A maze that's stuck stays so, with no wall moving, until something is canceled.
  claim every pub method except [cancel, cancel_postponed] {
    if (old self).needs_a_cancel() { @needs_a_cancel() }
  }

  // The robot only remembers squares of the table, and never takes the exit for a wall.
  claim @memory.floor.is_within(@walls.area) and @memory.walls.is_within(@walls.area)
  claim not @memory.walls.has(@exit)

  // Only a tick, a carry, the plan or forgetting changes a memory, and never to what a wall is
  // moving toward.
  claim every pub method except [tick, carry, show_plan, forget] { @memory == old @memory }
  claim every pub method {
    every at: Square {
      if @memory.at(at) != (old @memory).at(at) {
        not (@walls.rising.has(at) and @memory.at(at) == :wall)
          and not (@walls.lowering.has(at) and @memory.at(at) == :floor)
      }
    }
  }

// A wall takes travel_ticks to rise or to lower, and the robot takes one to cross a square.
pub fn Maze.new(layout: Layout, robot: Robot, exit: Square, travel_ticks: Int) -> Maze
    fails MazeError {
  claim succeeds == (1 <= travel_ticks <= 255 and has_route(layout.floor, robot.square, exit))
  claim if succeeds {
    result.walls.floor == layout.floor
      and result.walls.area == layout.area()
      and result.walls.full_height == travel_ticks
      and result.robot == robot
      and result.exit == exit
      and result.targets_left() == 0
      and result.remembers_just_its_view()
  }

  claim terminates

  full_height = TravelTicks.of(travel_ticks) else fail :travel_ticks_out_of_range
  if not layout.floor.has(robot.square) { fail :robot_not_on_floor }
  if not layout.floor.has(exit) { fail :exit_not_on_floor }
  if not route.are_joined(layout.floor, robot.square, exit) { fail :no_route }

  proof exit_is_home(layout.floor.without(Squares {}), exit)
  walls = Walls.new(layout, full_height)
  memory = Memory.of_view(camera.look(robot, walls.floor, walls.area, exit))
  Maze { walls, robot, exit, memory, cache: Cache.new(exit) }
}
