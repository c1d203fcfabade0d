// What a tick and a carry return.
import ./camera { View }
import ./memory { Surprises }
import ./postponed { Postponed }
import ./robot { Robot }
import ./walls { Walls }

// How things stand at the end of a tick.
pub data Frame {
  robot: Robot,
  has_bumped: Bool,
  is_at_exit: Bool,
  view: View,
  walls: Walls,
  postponed: Postponed,
  surprises: Surprises,

  // This counts the target that's being built.
  targets_left: Int,
}

// What the robot finds once it's been set down.
pub data Arrival { view: View, surprises: Surprises }
