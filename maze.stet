// A tabletop maze that rearranges its walls behind a wandering robot, always out of sight and
// always leaving a way home.

pub module

// Every guard in the package has to be proved, and so does each `panic` being unreachable.
must not panic

import ./core/bearings
import ./core/camera
import ./core/controller
import ./core/errors
import ./core/frame
import ./core/layout
import ./core/memory
import ./core/postponed
import ./core/robot
import ./core/squares
import ./core/walls

// Make a Maze from a Layout, give it targets, and call `tick` with each Command.
pub type Maze = controller.Maze
pub type MazeError = errors.MazeError
pub type Layout = layout.Layout
pub type LayoutError = layout.LayoutError
pub type Robot = robot.Robot
pub type Heading = robot.Heading
pub type Command = robot.Command

// What a tick returns.
pub type Frame = frame.Frame
pub type View = camera.View
pub type Sight = camera.Sight
pub type Walls = walls.Walls
pub type Postponed = postponed.Postponed
pub type Reason = postponed.Reason
pub type Surprises = memory.Surprises

// What a carry returns, or why it's refused.
pub type Arrival = frame.Arrival
pub type CarryError = errors.CarryError

// What the robot knows, and how lost it is.
pub type Memory = memory.Memory
pub type Belief = memory.Belief
pub type Bearings = bearings.Bearings
pub type Verdict = bearings.Verdict

// Places and sizes.
pub type Square = squares.Square
pub type Squares = squares.Squares
pub type Side = layout.Side
pub type TravelTicks = walls.TravelTicks
