// Predicts all that the robot could touch or see in the next few ticks, however it's steered.
import ./robot { Robot }
import ./squares { Coordinate, Squares, max_side }

pub data Forecast {
  // Exactly the squares that it could stand on or bump into.
  reach: Squares,

  // Every square that it could see, and a few more that are just around a corner.
  sight: Squares,
}

// The floor has to include the robot's square, and all that may be open at any of those ticks.
pub fn predict(robot: Robot, floor: Squares, ticks: Size) -> Forecast {
  require robot.is_in_range()

  var poses = Poses { top: robot.square.y, bottom: robot.square.y }, reach = Squares {}
  poses.rows[robot.square.y][Int(robot.heading)] = u64(1) << robot.square.x
  reach.add(robot.square)
  for _ in 0..ticks {
    if not poses.step(floor, edit reach) { break }
  }

  var sight = Squares {}
  poses.shine(floor, -1, edit sight)
  poses.shine(floor, 1, edit sight)
  Forecast { reach, sight }
}

// The squares of one row where the robot could be, for each heading in the order of Heading.all.
type PoseRow = [u64; 4]

const no_poses: PoseRow = [0; 4]

// Only the rows from top to bottom hold anything.
type Poses { rows: [PoseRow; max_side] = [no_poses; max_side], top: Coordinate, bottom: Coordinate }

// Adds every pose that one more command could lead to. Returns false if there were none.
fn Poses.step(edit self, floor: Squares, edit reach: Squares) -> Bool {
  var above = no_poses, gained: u64 = 0
  for y in max(@top - 1, 0)..min(@bottom + 2, max_side) {
    [north, east, south, west] = @rows[y]
    below = if y + 1 < max_side { @rows[y + 1] } else { no_poses }

    // The robot can drive forward or back, so it moves both ways along its heading.
    driven = [above[0] | below[0], sideways(east), above[2] | below[2], sideways(west)]
    turned = [east | west, north | south, east | west, north | south]
    above = @rows[y]

    var row_gained: u64 = 0
    for heading in 0..4 {
      added = (turned[heading] | (driven[heading] & floor.rows[y])) & ~above[heading]
      @rows[y][heading] |= added
      row_gained |= added
      reach.rows[y] |= driven[heading]
    }

    if row_gained != 0 { (@top, @bottom) = (min(@top, y), max(@bottom, y)) }
    gained |= row_gained
  }

  gained != 0
}

inline fn sideways(row: u64) -> u64 { (row <<% 1) | (row >> 1) }

// Marks what could be seen along rays that head north if dy is -1, or south if it's 1.
//
// Casting shadows from each pose would take too long, so this lights the way from all of them at
// once. A ray within 45 degrees of the camera's heading passes through a chain of floor squares, in
// which each step goes ahead or to one fixed side, and no two steps in a row go to the side. Light
// follows every such chain, straight or not, so it reaches at least as far as the rays do.
inline fn Poses.shine(self, floor: Squares, dy: Int, edit sight: Squares) {
  require dy == -1 or dy == 1

  // The light that enters the next row. It's named for the camera's heading, and for those that
  // look along a column, the side that it drifts to.
  var ahead_east: u64 = 0, ahead_west: u64 = 0, eastward: u64 = 0, westward: u64 = 0
  var y = if dy == 1 { Int(@top) } else { Int(@bottom) }
  while 0 <= y < max_side {
    decreases if dy == 1 { max_side - y } else { y }

    entering = ahead_east | ahead_west | eastward | westward
    if entering == 0 and not (@top <= y <= @bottom) { break }

    [north, east, south, west] = @rows[y]
    open = floor.rows[y]

    drifted_east = (ahead_east & open) <<% 1
    drifted_west = (ahead_west & open) >> 1
    cameras = if dy == 1 { south } else { north }
    ahead_east = ((ahead_east | drifted_east) & open) | cameras
    ahead_west = ((ahead_west | drifted_west) & open) | cameras

    lit_east = squares.fill_east(east | (eastward & open), open) <<% 1
    lit_west = squares.fill_west(west | (westward & open), open) >> 1
    eastward = lit_east & open
    westward = lit_west & open

    standing = north | east | south | west
    sight.rows[y] |= standing | entering | drifted_east | drifted_west | lit_east | lit_west
    y += dy
  }
}
