// What the controller keeps from one call to the next, in order to skip a search or a forecast, and
// which event spoils which part of it. The claims on Maze say that it's true after every call.
import ./forecast { Forecaster }
import ./robot { Robot }
import ./squares { Square, Squares }

pub data Cache {
  // Squares that every route to the exit is known to cross.
  chokepoints: Squares = Squares {},

  // Floor that's known to lead to the exit without crossing a pending square, so that a search can
  // stop there.
  home: Squares,

  // How long the pending squares are sure to stay in reach or in sight.
  forecaster: Forecaster = Forecaster.new(),

  // What `is_stuck` last found by searching.
  known_stuck: Bool? = none,
}

pub fn Cache.new(exit: Square) -> Cache {
  require 0 <= exit.x < squares.max_side, 0 <= exit.y < squares.max_side

  Cache { home: Squares.of(exit) }
}

// A command takes the robot at most one step, so the only chokepoint that it can get past is the
// one that it's on.
pub inline fn Cache.after_command(edit self, robot: Robot) {
  require robot.is_in_range()

  @forecaster.count_tick()
  @chokepoints.remove(robot.square)
}

// The chokepoints and the forecasts were only true of a robot that goes a step at a time. It could
// have driven to where it's set down, so the maze is as stuck as it was.
pub inline fn Cache.after_carry(edit self) {
  @chokepoints = Squares {}
  @forecaster = Forecaster.new()
}

// New floor may lead around a chokepoint. The forecasts already counted it as open.
pub inline fn Cache.after_wall_opens(edit self) { @chokepoints = Squares {} }

// Any square but the exit may be pending now, so home may cross one, and no forecast covers them.
pub inline fn Cache.after_target_begins(edit self, exit: Square) {
  require 0 <= exit.x < squares.max_side, 0 <= exit.y < squares.max_side

  @home = Squares.of(exit)
  @forecaster = Forecaster.new()
}

// These are the only two ways out of a standstill, since the robot can always go back to where it
// was.
pub inline fn Cache.after_start_or_cancel(edit self) { @known_stuck = none }
