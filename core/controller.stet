// Decides, at each tick, which walls may start to move.
import cpu/simd512
import ./camera { View }
import ./forecast { Forecaster }
import ./layout { Layout }
import ./robot { Command, Robot }
import ./route
import ./squares { Square, Squares }
import ./walls { TravelTicks, Walls, max_travel_ticks }

pub type Maze {
  pub readonly walls: Walls,
  pub readonly robot: Robot,
  pub readonly exit: Square,

  // The squares that differ from the current target, and whose motors haven't started.
  pub readonly pending: Squares = Squares {},

  // The floors of the targets after the current one.
  queue: Deque<Squares> = Deque(),

  // Squares that every route to the exit is known to cross, which saves searching again at each
  // tick. Only a wall that opens, or the robot's getting to one of them, can change that.
  chokepoints: Squares = Squares {},

  // Floor that's known to lead to the exit without crossing a pending square, so that a search can
  // stop there. It can only grow until the next target begins.
  home: Squares,

  forecaster: Forecaster = Forecaster.new(),
} where robot.is_in_range()
  // The robot is always on floor, and the exit never closes.
  claim @walls.floor.has(@robot.square)
  claim @walls.floor.has(@exit) and not @pending.has(@exit)
  claim every target in @queue { target.has(@exit) and target.is_within(@walls.area) }

  // A pending square is on the table, and its motor is at rest.
  claim every at: Square {
    if @pending.has(at) { @walls.area.has(at) and not @walls.is_moving(at) }
  }

  tested claim route.are_joined(@walls.floor, @robot.square, @exit)

pub type MazeError =
  | travel_ticks_out_of_range
  | robot_not_on_floor
  | exit_not_on_floor
  | no_route
  | wrong_size

MazeError is Shown {
  fn text(self) -> Text {
    match self {
      :travel_ticks_out_of_range => "a wall has to take from 1 to {max_travel_ticks} ticks to move"
      :robot_not_on_floor => "the robot has to start on floor"
      :exit_not_on_floor => "the exit has to be floor in every layout"
      :no_route => "the robot has to start with a route to the exit"
      :wrong_size => "a target has to be the same size as the table"
    }
  }
}

// Why a change is postponed. If several apply, it's the first of them.
pub type Reason = in_reach | in_sight | on_last_route

// The pending squares, each in the set for its reason.
pub data Postponed {
  in_reach: Squares = Squares {},
  in_sight: Squares = Squares {},
  on_last_route: Squares = Squares {},
}

pub fn Postponed.all(self) -> Squares { @in_reach.union(@in_sight).union(@on_last_route) }

pub fn Postponed.reason(self, square: Square) -> Reason? {
  if @in_reach.has(square) { return :in_reach }
  if @in_sight.has(square) { return :in_sight }
  if @on_last_route.has(square) { :on_last_route } else { none }
}

// How things stand at the end of a tick.
pub data Frame {
  robot: Robot,
  has_bumped: Bool,
  is_at_exit: Bool,
  view: View,
  walls: Walls,
  postponed: Postponed,

  // This counts the target that's being built.
  targets_left: Int,
}

// A wall takes travel_ticks to rise or to lower, and the robot takes one to cross a square.
pub fn Maze.new(layout: Layout, robot: Robot, exit: Square, travel_ticks: Int) -> Maze
    fails MazeError {
  full_height = TravelTicks.of(travel_ticks) else fail :travel_ticks_out_of_range
  if not layout.floor.has(robot.square) { fail :robot_not_on_floor }
  if not layout.floor.has(exit) { fail :exit_not_on_floor }
  if not route.are_joined(layout.floor, robot.square, exit) { fail :no_route }

  Maze { walls: Walls.new(layout, full_height), robot, exit, home: Squares.of(exit) }
}

// Adds a layout to the end of the series. It may wall in the robot or cut it off from the exit, in
// which case those changes wait for the robot to go elsewhere.
pub fn Maze.add_target(edit self, target: Layout) fails MazeError {
  claim @pending == old @pending

  if target.area() != @walls.area { fail :wrong_size }
  if not target.floor.has(@exit) { fail :exit_not_on_floor }

  @queue.push_back(target.floor)
}

// Gives up on one postponed change, so that its square stays as it is until a later target changes
// it. Returns false if the square had none. A wall that has started always finishes.
pub fn Maze.cancel(edit self, square: Square) -> Bool {
  claim result == (old @pending).has(square)
  claim every other: Square {
    @pending.has(other) == ((old @pending).has(other) and other != square)
  }

  if not @pending.has(square) { return false }
  @pending.remove(square)
  true
}

// Gives up on all the postponed changes. The next target begins once the motors have stopped.
pub fn Maze.cancel_postponed(edit self) { @pending = Squares {} }

pub fn Maze.view(self) -> View { camera.look(@robot, @walls.floor, @walls.area, @exit) }

// Returns how many targets aren't finished.
pub fn Maze.targets_left(self) -> Int { @queue.size + Int(not @is_settled()) }

// The robot obeys the command, the motors run, and then every pending change starts if it can.
pub simd fn Maze.tick(edit self, command: Command) -> Frame {
  // No postponed change is forgotten. It has started, or else it's still pending and is reported.
  claim every at: Square {
    if (old @pending).has(at) {
      @pending.has(at) or @walls.rising.has(at) or @walls.lowering.has(at)
    }
  }

  claim every at: Square {
    (result.postponed.reason(at) is not none) == @pending.has(at)
  }

  // The series doesn't move on while a change is pending.
  claim every at: Square {
    if (old @pending).has(at) { @queue == old @queue }
  }

  claim result.robot == @robot and result.walls == @walls
  claim never allocates

  simd512.enable()
  has_bumped = not @robot.obey(command, @walls.floor)
  @chokepoints.remove(@robot.square)
  if @walls.advance() { @chokepoints = Squares {} }

  if @is_settled() and @queue.pop_front() is some(target) {
    @pending = target.without(@walls.floor).union(@walls.floor.without(target))
    @home = Squares.of(@exit)
    @forecaster = Forecaster.new()
  }

  Frame {
    robot: @robot,
    has_bumped,
    is_at_exit: @robot.square == @exit,
    postponed: @start_safe_changes(),
    view: @view(),
    walls: @walls,
    targets_left: @targets_left(),
  }
}

inline fn Maze.is_settled(self) -> Bool { @walls.are_at_rest() and @pending.is_empty() }

// Starts all the pending changes that are safe together, and returns the others.
simd fn Maze.start_safe_changes(edit self) -> Postponed {
  simd512.enable()
  if @pending.is_empty() { return Postponed {} }

  var postponed = @forecaster.predict(@robot, @walls, @pending)
  hidden = @pending.without(postponed.in_reach).without(postponed.in_sight)
  if hidden.is_empty() { return postponed }

  // The robot's own steps can't cut it off, since it can always go back the way it came.
  in_doubt = hidden.intersection(@walls.floor).without(@chokepoints)
  if not in_doubt.is_empty() and not @home.has(@robot.square) {
    route.grow(edit @home, @walls.floor.without(@pending))
    kept = route.fewest_to_keep(@walls.floor, in_doubt, @robot.square, @home)
    @chokepoints = @chokepoints.union(kept)
  }

  postponed.on_last_route = hidden.intersection(@chokepoints)
  started = hidden.without(@chokepoints)
  if not started.is_empty() {
    // allow(slow-guard): it's a few passes over 64 words, and stops a running motor from restarting.
    @walls.start(started)
    @pending = @pending.without(started)
  }

  postponed
}
