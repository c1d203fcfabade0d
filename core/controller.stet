// Decides, at each tick, which walls may start to move.
part proofs/controller

import cpu/simd512
import ./bearings { Bearings, take_bearings }
import ./camera { View }
import ./errors { CarryError, MazeError }
import ./forecast { Forecaster }
import ./frame { Arrival, Frame }
import ./hiding
import ./layout { Layout }
import ./memory { Memory }
import ./model/chains { chains_from, could_see, is_exposed }
import ./model/futures
import ./model/routes { flooded, has_route }
import ./model/shortest { is_best_way, is_fewest }
import ./model/standstills { Standstill }
import ./postponed { Postponed }
import ./robot { Command, Robot }
import ./route
import ./squares { Square, Squares }
import ./walls { TravelTicks, Walls }
import ./ways

pub type Maze {
  pub readonly walls: Walls,
  pub readonly robot: Robot,
  pub readonly exit: Square,

  // The squares that differ from the current target, and whose motors haven't started.
  pub readonly pending: Squares = Squares {},

  // What the robot remembers of each square. No decision about a wall depends on it.
  pub readonly memory: Memory,

  // The floors of the targets after the current one.
  queue: Deque<Squares> = Deque(),

  // Squares that every route to the exit is known to cross, which saves searching again at each
  // tick. Only a wall that opens, a carry, or the robot's getting to one of them can change that.
  chokepoints: Squares = Squares {},

  // Floor that's known to lead to the exit without crossing a pending square, so that a search can
  // stop there. It can only grow until the next target begins.
  home: Squares,

  forecaster: Forecaster = Forecaster.new(),

  // What `is_stuck` last found by searching. The robot can always go back to where it was, even
  // after a carry, so only a wall that starts, or a cancel, can change that.
  known_stuck: Bool? = none,
} where robot.is_in_range()
  // The robot is always on floor, and the exit never closes.
  claim @walls.floor.has(@robot.square)
  claim @walls.floor.has(@exit) and not @pending.has(@exit)
  claim every target in @queue { target.has(@exit) and target.is_within(@walls.area) }

  // A pending square is on the table, and its motor is at rest.
  claim every at: Square {
    if @pending.has(at) { @walls.area.has(at) and not @walls.is_moving(at) }
  }

  // Only a tick moves a wall, and only a tick or a carry moves the robot. Only a tick or a cancel
  // takes a change off the list.
  claim every pub method except [tick] { @walls == old @walls }
  claim every pub method except [tick, carry] { @robot == old @robot }
  claim every pub method except [tick, cancel, cancel_postponed] { @pending == old @pending }

  // Once a series has ended, no wall starts until a target is added, whatever else is called.
  claim every pub method except [add_target] {
    if (old self).has_nothing_to_start() {
      @has_nothing_to_start()
        and (@walls == old @walls or every at: Square { @walls.has_advanced(old @walls, at) })
    }
  }

  // The table, its exit and the speed of its motors never change.
  claim every method {
    @exit == old @exit
      and @walls.area == old @walls.area
      and @walls.full_height == old @walls.full_height
  }

  // A route to the exit always remains. No moving wall is floor.
  claim has_route(@walls.floor, @robot.square, @exit)

  // However the robot is steered, it can't touch or see a moving wall before that wall stops.
  claim every at: Square {
    if @walls.is_moving(at) { not @walls.could_be_caught(@robot, at) }
  }

  // What's remembered about routes is true.
  claim leads_to_exit(@home, @walls.floor.without(@pending), @exit)
  claim are_chokepoints(@chokepoints, @walls.floor, @robot.square, @exit)

  // And so is what's remembered about reach and sight.
  claim @forecaster.is_true_of(@walls.futures(@robot), @walls.full_height, @pending)

  // And about being stuck.
  claim if @known_stuck is some(answer) {
    @is_at_standstill() and answer != @standstill().can_end()
  }

  // A maze that's stuck stays so, with no wall moving, until something is canceled.
  claim every pub method except [cancel, cancel_postponed] {
    if (old self).needs_a_cancel() { @needs_a_cancel() }
  }

  // The robot only remembers squares of the table, and never takes the exit for a wall.
  claim @memory.floor.is_within(@walls.area) and @memory.walls.is_within(@walls.area)
  claim not @memory.walls.has(@exit)

  // Only a tick, a carry, the plan or forgetting changes a memory, and never to what a wall is
  // moving toward.
  claim every pub method except [tick, carry, show_plan, forget] { @memory == old @memory }
  claim every pub method {
    every at: Square {
      if @memory.at(at) != (old @memory).at(at) {
        not (@walls.rising.has(at) and @memory.at(at) == :wall)
          and not (@walls.lowering.has(at) and @memory.at(at) == :floor)
      }
    }
  }

// A wall takes travel_ticks to rise or to lower, and the robot takes one to cross a square.
pub fn Maze.new(layout: Layout, robot: Robot, exit: Square, travel_ticks: Int) -> Maze
    fails MazeError {
  claim succeeds == (1 <= travel_ticks <= 255 and has_route(layout.floor, robot.square, exit))
  claim if succeeds {
    result.walls.floor == layout.floor
      and result.walls.area == layout.area()
      and result.walls.full_height == travel_ticks
      and result.robot == robot
      and result.exit == exit
      and result.targets_left() == 0
      and result.remembers_just_its_view()
  }

  claim terminates

  full_height = TravelTicks.of(travel_ticks) else fail :travel_ticks_out_of_range
  if not layout.floor.has(robot.square) { fail :robot_not_on_floor }
  if not layout.floor.has(exit) { fail :exit_not_on_floor }
  if not route.are_joined(layout.floor, robot.square, exit) { fail :no_route }

  proof exit_is_home(layout.floor.without(Squares {}), exit)
  walls = Walls.new(layout, full_height)
  memory = Memory.of_view(camera.look(robot, walls.floor, walls.area, exit))
  Maze { walls, robot, exit, memory, home: Squares.of(exit) }
}

// Adds a layout to the end of the series. It may wall in the robot or cut it off from the exit, in
// which case those changes wait for the robot to go elsewhere.
pub fn Maze.add_target(edit self, target: Layout) fails MazeError {
  claim fails == (target.area() != @walls.area or not target.floor.has(@exit))
  claim @queue.items() == (old @queue).items() + if succeeds { [target.floor] } else { [] }
  claim @needs_a_cancel() == (old self).needs_a_cancel()

  if target.area() != @walls.area { fail :wrong_size }
  if not target.floor.has(@exit) { fail :exit_not_on_floor }

  @queue.push_back(target.floor)
}

// Gives up on one postponed change, so that its square stays as it is until a later target changes
// it. Returns false if the square had none. A wall that has started always finishes.
pub fn Maze.cancel(edit self, square: Square) -> Bool {
  claim result == (old @pending).has(square)
  claim every other: Square {
    @pending.has(other) == ((old @pending).has(other) and other != square)
  }

  claim @queue == old @queue

  if not @pending.has(square) { return false }
  @pending.remove(square)
  @known_stuck = none
  proof canceling_keeps_home(old self, @pending)
  true
}

// Gives up on all the postponed changes. The next target begins once the motors have stopped.
pub fn Maze.cancel_postponed(edit self) {
  claim every at: Square { not @pending.has(at) }
  claim @queue == old @queue

  @pending = Squares {}
  @known_stuck = none
  proof canceling_keeps_home(old self, @pending)
}

// Drops all the targets that no tick has begun, and returns how many there were. The current target
// keeps its pending changes and its moving walls.
pub fn Maze.drop_later_targets(edit self) -> Int {
  claim result == (old @queue).size and @queue.size == 0
  claim @targets_left() == (old self).targets_left() - result
  claim identical(self, Maze { ..old self, queue: @queue })
  claim @needs_a_cancel() == (old self).needs_a_cancel()

  dropped = @queue.size
  @queue.clear()
  dropped
}

pub fn Maze.view(self) -> View {
  claim every at: Square {
    if result.shows(at) { not @walls.is_moving(at) }
  }

  claim every at: Square {
    if result.shows(at) {
      at == @robot.square or chains_from(@robot, @walls.floor).lights(at)
    }
  }

  claim result.floor.is_within(@walls.floor)
    and result.walls.is_within(@walls.area.without(@walls.floor))

  // It's from where the robot is, and marks the exit whenever it has that square.
  claim result.is_from(@robot)
  claim result.exit is none or result.exit == @exit
  claim if result.floor.has(@exit) { result.exit == @exit }

  proof no_wall_is_seen(@walls, @robot, :wait, @walls.floor)
  camera.look(@robot, @walls.floor, @walls.area, @exit)
}

spec fn Maze.remembers_just_its_view(self) -> Bool {
  @memory.floor == @view().floor and @memory.walls == @view().walls
}

// Has the robot remember every square as it stands, and a moving wall as it stood before its motor
// started.
pub fn Maze.show_plan(edit self) {
  claim every at: Square {
    @memory.at(at)
      == if not @walls.area.has(at) {
        :unknown
      } else if @walls.is_moving(at) {
        if @walls.rising.has(at) { :floor } else { :wall }
      } else {
        if @walls.level(at) == 0 { :floor } else { :wall }
      }
  }

  claim identical(self, Maze { ..old self, memory: @memory })

  @memory = Memory.of_plan(@walls)
}

// Has the robot forget all but its present view.
pub fn Maze.forget(edit self) {
  claim @remembers_just_its_view()
  claim identical(self, Maze { ..old self, memory: @memory })

  @memory = Memory.of_view(@view())
}

// Sets the robot down in another pose, without a tick. It sees nothing on the way, and then
// remembers its new view.
pub fn Maze.carry(edit self, to: Robot) -> Arrival fails CarryError {
  spec was = old self

  // It's refused just where a rule would break, for the first reason that applies.
  claim if not was.walls.area.has(to.square) {
    fails :off_table
  } else if not was.walls.floor.has(to.square) {
    fails :not_floor
  } else if not has_route(was.walls.floor, to.square, was.exit) {
    fails :no_route
  } else if not are_out_of_the_way(was.walls, to) {
    fails :could_catch_a_wall
  } else {
    succeeds and @robot == to
  }

  claim if fails { identical(self, was) }

  // The robot can always be set down just as it was.
  claim if to == was.robot { succeeds }

  // No wall moves, no change starts or is dropped, and a maze is as stuck as it was.
  claim @walls == was.walls and @pending == was.pending and @queue == was.queue
  claim @needs_a_cancel() == was.needs_a_cancel()

  // The robot remembers its new view, which has no moving wall. All other memories stay.
  claim if succeeds { result.view == @view() }
  claim if succeeds {
    every at: Square {
      if result.view.shows(at) { not @walls.is_moving(at) }
    }
  }

  claim if succeeds {
    every at: Square {
      @memory.at(at)
        == if result.view.floor.has(at) {
          :floor
        } else if result.view.walls.has(at) {
          :wall
        } else {
          was.memory.at(at)
        }
    }
  }

  // The surprises are exactly the known squares whose memory has changed.
  claim if succeeds {
    every at: Square {
      result.surprises.found_open.has(at)
          == (was.memory.at(at) == :wall and @memory.at(at) == :floor)
        and result.surprises.found_closed.has(at)
          == (was.memory.at(at) == :floor and @memory.at(at) == :wall)
    }
  }

  claim never allocates
  claim never panics except ["deep recursion"]
  claim terminates

  if not @walls.area.has(to.square) { fail :off_table }
  if not @walls.floor.has(to.square) { fail :not_floor }
  if not route.are_joined(@walls.floor, to.square, @exit) { fail :no_route }
  if forecast.could_catch_a_wall(to, @walls) { fail :could_catch_a_wall }

  // The chokepoints and the forecasts were only true of a robot that goes a step at a time.
  @robot = to
  @chokepoints = Squares {}
  @forecaster = Forecaster.new()
  proof standstills.any_pose_will_do(was.standstill(), was.robot)
  proof standstills.any_pose_will_do(was.standstill(), to)

  view = @view()
  surprises = @memory.learn(view.floor, view.walls)
  Arrival { view, surprises }
}

// Returns the known squares that aren't as the robot remembers them. A moving wall counts as
// closed.
pub fn Maze.misremembered(self) -> Squares {
  claim every at: Square {
    result.has(at) == (@memory.at(at) == if @walls.floor.has(at) { :wall } else { :floor })
  }

  @memory.mistakes(@walls.floor)
}

// Returns a shortest route over the real floor, as its squares from the robot's to the exit. In a
// tie, each step prefers north, then east, south and west.
pub fn Maze.true_way_home(self) -> List<Square> {
  claim is_best_way(result, @walls.floor, @robot.square, @exit)
  claim every at in result { @walls.level(at) == 0 and not @walls.is_moving(at) }
  claim never panics
  claim terminates

  ways.shortest(@walls.floor, @robot.square, @exit) else panic("a route always remains")
}

// Returns the same over the floor that the robot remembers, or none if that has no route.
pub fn Maze.remembered_way_home(self) -> List<Square>? {
  claim if result is some(way) {
    is_best_way(way, @memory.floor, @robot.square, @exit)
  } else {
    is_fewest(none, @memory.floor, @robot.square, @exit)
  }

  claim never panics
  claim terminates

  ways.shortest(@memory.floor, @robot.square, @exit)
}

// Says how lost the robot is, and how many steps each way home takes.
pub fn Maze.bearings(self) -> Bearings {
  claim result.are_right(@memory, @walls.floor, @robot.square, @exit)

  // A robot that's on course remembers a way that's as short as any on the real floor.
  claim if result.verdict == :on_course { result.remembered_steps == result.true_steps }
  claim never allocates
  claim never panics
  claim terminates

  take_bearings(@memory, @walls.floor, @robot.square, @exit)
}

// Returns how many targets aren't finished.
pub fn Maze.targets_left(self) -> Int {
  claim result == @queue.size + Int(any at: Square { @pending.has(at) or @walls.is_moving(at) })

  @queue.size + Int(not @is_settled())
}

// No change is pending, and no target is waiting its turn.
spec fn Maze.has_nothing_to_start(self) -> Bool {
  @queue.size == 0 and every at: Square { not @pending.has(at) }
}

// A change is pending, and no wall is moving.
spec fn Maze.is_at_standstill(self) -> Bool {
  (any at: Square { @pending.has(at) }) and every at: Square { not @walls.is_moving(at) }
}

spec fn Maze.standstill(self) -> Standstill {
  Standstill { floor: @walls.floor, ticks: @walls.full_height, exit: @exit, pending: @pending }
}

// And no series of commands would start a wall.
spec fn Maze.needs_a_cancel(self) -> Bool {
  @is_at_standstill() and not @standstill().can_be_ended_by(@robot)
}

// Says whether a change is pending, no wall is moving, and no series of commands would start one.
// Then only a cancel moves the series on. It edits the maze only to remember the answer.
pub fn Maze.is_stuck(edit self) -> Bool {
  claim result == (old self).needs_a_cancel()
  claim identical(self, Maze { ..old self, known_stuck: @known_stuck })
  claim never allocates
  claim never panics
  claim terminates

  proof standstills.any_pose_will_do(@standstill(), @robot)
  if @known_stuck is some(answer) { return answer }
  if not @walls.are_at_rest() or @pending.is_empty() { return false }

  answer = not hiding.can_start_any(@walls.floor, @walls.full_height, @exit, @pending)
  @known_stuck = answer
  answer
}

// Whether the next tick begins a target: nothing is pending, and the last motors are stopping.
spec fn Maze.is_target_due(self) -> Bool {
  @queue.size > 0 and every at: Square { not @pending.has(at) and @walls.ticks_left(at) <= 1 }
}

// Whether the next tick has a change to make at a square.
spec fn Maze.asks_for(self, at: Square) -> Bool {
  if @is_target_due() {
    @queue[0].has(at) != @walls.is_floor_after(1, at)
  } else {
    @pending.has(at)
  }
}

// The robot obeys the command, the motors run, and then every pending change starts if it can.
// Last, the robot remembers what it sees, and any wall that it bumped into.
pub simd fn Maze.tick(edit self, command: Command) -> Frame {
  spec was = old self
  spec driven_at = futures.attempt(was.robot, command).square
  spec ahead = was.walls.futures(futures.obeyed(was.robot, command, was.walls.floor))

  // The robot never sees a wall move, and never drives at one that's moving.
  claim every at: Square {
    if result.view.shows(at) { not was.walls.is_moving(at) and not @walls.is_moving(at) }
  }

  claim not was.walls.is_moving(driven_at) and not @walls.is_moving(driven_at)

  // The series moves on by one target, in order, just when the last one is done.
  claim @queue.items() == was.queue.items()[Int(was.is_target_due())..]

  // Each change that's asked for either starts or stays pending, and nothing else does. Every wall
  // that was moving goes one more step, and only stops once it has gone all the way.
  claim every at: Square {
    if was.asks_for(at) and not @pending.has(at) {
      @walls.rising.has(at) == was.walls.is_floor_after(1, at)
        and @walls.lowering.has(at) != was.walls.is_floor_after(1, at)
        and @walls.ticks_left(at) == @walls.full_height
    } else {
      @pending.has(at) == was.asks_for(at) and @walls.has_advanced(was.walls, at)
    }
  }

  // No postponed change is forgotten. It has started, or else it's still pending and is reported.
  claim every at: Square {
    if was.pending.has(at) { @pending.has(at) or @walls.is_moving(at) }
  }

  claim every at: Square {
    (result.postponed.reason(at) is not none) == @pending.has(at)
  }

  // The series doesn't move on while a change is pending.
  claim every at: Square {
    if was.pending.has(at) { @queue == was.queue }
  }

  // A change is only said to be in reach or in sight if it is, and it always waits if it is.
  claim every at: Square {
    result.postponed.in_reach.has(at)
      == (was.asks_for(at) and ahead.touches(@walls.full_height, at))
  }

  claim every at: Square {
    (result.postponed.reason(at) is some(:in_reach | :in_sight))
      == (was.asks_for(at) and is_exposed(ahead, @walls.full_height, at))
  }

  // A wall only waits for the route's sake if there would be none without its square.
  claim every at: Square {
    if result.postponed.on_last_route.has(at) {
      routes.is_chokepoint(@walls.floor, @robot.square, @exit, at)
    }
  }

  // A standstill ends just when the robot's pose frees a change. Until then it stays as it was.
  claim if was.is_at_standstill() {
    if was.standstill().ends_in(@robot) {
      any at: Square { @walls.is_moving(at) }
    } else {
      @is_at_standstill() and @standstill() == was.standstill()
    }
  }

  // The robot remembers what it sees, and a square that it bumps into. All other memories stay.
  claim every at: Square {
    @memory.at(at)
      == if result.view.floor.has(at) {
        :floor
      } else if result.view.walls.has(at)
          or (result.has_bumped and at == driven_at and @walls.area.has(at)) {
            :wall
          } else {
            was.memory.at(at)
          }
  }

  // All that it learns is true, and is of a square that was at rest all through the tick.
  claim every at: Square {
    if @memory.at(at) != was.memory.at(at) {
      not was.walls.is_moving(at)
        and not @walls.is_moving(at)
        and @memory.at(at) == if @walls.floor.has(at) { :floor } else { :wall }
    }
  }

  // The surprises are exactly the known squares whose memory has changed.
  claim every at: Square {
    result.surprises.found_open.has(at) == (was.memory.at(at) == :wall and @memory.at(at) == :floor)
      and result.surprises.found_closed.has(at)
        == (was.memory.at(at) == :floor and @memory.at(at) == :wall)
  }

  claim @robot == futures.obeyed(was.robot, command, was.walls.floor)
  claim result.has_bumped == (@robot != futures.attempt(was.robot, command))
  claim result.robot == @robot and result.walls == @walls and result.view == @view()
  claim result.targets_left == @targets_left() and result.is_at_exit == (@robot.square == @exit)
  claim never allocates
  claim never panics except ["deep recursion"]
  claim terminates

  simd512.enable()
  has_bumped = not @robot.obey(command, @walls.floor)
  @forecaster.count_tick()
  @chokepoints.remove(@robot.square)
  if @walls.advance() { @chokepoints = Squares {} }
  proof moving_keeps_routes(was, @robot, @walls.floor, @chokepoints)
  proof moving_keeps_forecast(was, command, @walls, @forecaster)
  proof walls_stay_hidden(was.walls, @walls, was.robot, command)

  proof if was.is_at_standstill() { squares.same_squares(@walls.floor, was.walls.floor) }

  if @is_settled() and @queue.pop_front() is some(target) {
    @pending = target.without(@walls.floor).union(@walls.floor.without(target))
    @home = Squares.of(@exit)
    @forecaster = Forecaster.new()
    proof exit_is_home(@walls.floor.without(@pending), @exit)
  }

  spec before = self
  postponed = @start_safe_changes()
  proof if was.is_at_standstill() {
    standstill_ends_when_freed(before, self, postponed)
    standstills.any_pose_will_do(was.standstill(), was.robot)
    standstills.any_pose_will_do(@standstill(), @robot)
  }

  proof no_wall_is_touched(was.walls, was.robot, command)
  proof no_wall_is_touched(@walls, @robot, command)
  proof no_wall_is_seen(was.walls, was.robot, command, @walls.floor)
  view = @view()
  var walls_found = copy view.walls
  if has_bumped {
    // The rim isn't a square of the table, so it teaches nothing.
    obstacle = @robot.destination(command)
    if @walls.area.has(obstacle) { walls_found.add(obstacle) }
  }

  surprises = @memory.learn(view.floor, walls_found)
  Frame {
    robot: @robot,
    has_bumped,
    is_at_exit: @robot.square == @exit,
    postponed,
    surprises,
    view,
    walls: @walls,
    targets_left: @targets_left(),
  }
}

inline fn Maze.is_settled(self) -> Bool {
  claim result == every at: Square { not @pending.has(at) and not @walls.is_moving(at) }

  @walls.are_at_rest() and @pending.is_empty()
}

// Starts all the pending changes that are safe together, and returns the others.
simd fn Maze.start_safe_changes(edit self) -> Postponed {
  spec ahead = (old @walls).futures(old @robot)
  spec ticks = old @walls.full_height
  claim @robot == old @robot and @queue == old @queue
  claim every at: Square {
    result.in_reach.has(at) == ((old @pending).has(at) and ahead.touches(ticks, at))
  }

  claim every at: Square {
    (result.in_reach.has(at) or result.in_sight.has(at))
      == ((old @pending).has(at) and is_exposed(ahead, ticks, at))
  }

  claim every at: Square {
    if result.on_last_route.has(at) { routes.is_chokepoint(@walls.floor, @robot.square, @exit, at) }
  }

  claim every at: Square { (result.reason(at) is not none) == @pending.has(at) }
  claim every at: Square {
    if (old @pending).has(at) and not @pending.has(at) {
      @walls.has_started(old @walls, at)
    } else {
      @pending.has(at) == (old @pending).has(at) and @walls.is_unchanged(old @walls, at)
    }
  }

  simd512.enable()
  if @pending.is_empty() { return Postponed {} }

  var postponed = @forecaster.predict(@robot, @walls, @pending)
  hidden = @pending.without(postponed.in_reach).without(postponed.in_sight)
  if hidden.is_empty() { return postponed }

  // The robot's own steps can't cut it off, since it can always go back the way it came.
  in_doubt = hidden.intersection(@walls.floor).without(@chokepoints)
  proof futures.robot_touches_its_square(ahead, ticks)
  if not in_doubt.is_empty() and not @home.has(@robot.square) {
    route.grow(edit @home, @walls.floor.without(@pending))
    proof growing_keeps_home(old self, @home)
    kept = route.fewest_to_keep(@walls.floor, in_doubt, @robot.square, @home)
    @chokepoints = @chokepoints.union(kept)
    proof keeping_leaves_a_route(old self, @home, in_doubt, kept)
  } else {
    proof closing_needs_no_search(old self, in_doubt)
  }

  spec left = @walls.floor.without(in_doubt.without(@chokepoints))
  postponed.on_last_route = hidden.intersection(@chokepoints)
  started = hidden.without(@chokepoints)
  if not started.is_empty() {
    @walls.start(started)
    proof starting_hides_no_less(old @walls, @walls, @robot, started)
    @pending = @pending.without(started)
    @known_stuck = none
  }

  proof squares.same_squares(@walls.floor, left)
  proof squares.same_squares(
    @walls.floor.without(@pending),
    (old @walls.floor).without(old @pending),
  )
  postponed
}
