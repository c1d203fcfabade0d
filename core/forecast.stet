// Predicts all that the robot could touch or see in the next few ticks, however it's steered.
import ./robot { Robot }
import ./squares { Square, Squares, max_side }

pub data Forecast {
  // Exactly the squares that it could stand on or bump into.
  reach: Squares,

  // Every square that it could see, and a few more that are just around a corner.
  sight: Squares,
}

// The floor has to include the robot's square, and all that may be open at any of those ticks.
pub fn predict(robot: Robot, floor: Squares, ticks: Size) -> Forecast {
  require robot.is_in_range()
  claim result.reach.has(robot.square)

  Square { x, y } = robot.square
  var poses = Poses { occupied: u64(1) << y }, reach = Squares {}
  poses.rows[y][Int(robot.heading)] = u64(1) << x
  reach.add(robot.square)

  var grown = poses.occupied
  for _ in 0..ticks {
    grown = poses.step(grown, floor, edit reach)
    if grown == 0 { break }
  }

  var sight = Squares {}
  poses.shine(floor, -1, edit sight)
  poses.shine(floor, 1, edit sight)
  Forecast { reach, sight }
}

// The squares of one row where the robot could be, for each heading in the order of Heading.all.
type PoseRow = [u64; 4]

const no_poses: PoseRow = [0; 4]

// Bit y of `occupied` is set if row y holds anything. There are no gaps between those rows.
type Poses { rows: [PoseRow; max_side] = [no_poses; max_side], occupied: u64 }

// Adds every pose that one more command could lead to. It takes a mask of the rows that grew in the
// last step, since only they and their neighbors can grow now, and returns the same for this step.
fn Poses.step(edit self, grown: u64, floor: Squares, edit reach: Squares) -> u64 {
  claim (old reach).is_within(reach)

  // `above` is the last row that was visited, as it was before this step.
  var above = no_poses, growing: u64 = 0
  squares.each_bit(grown | sideways(grown), y => {
    here = @rows[y]
    below = if y + 1 < max_side { @rows[y + 1] } else { no_poses }

    // A row that didn't grow has nothing new to pass on, and may not have been visited.
    if not squares.has_bit(grown <<% 1, y) { above = no_poses }

    // The robot can drive forward or back, so it moves both ways along its heading.
    [north, east, south, west] = here
    driven = [above[0] | below[0], sideways(east), above[2] | below[2], sideways(west)]
    turned = [east | west, north | south, east | west, north | south]

    var gained: u64 = 0
    for heading in 0..4 {
      added = (turned[heading] | (driven[heading] & floor.rows[y])) & ~here[heading]
      @rows[y][heading] |= added
      gained |= added
      reach.rows[y] |= driven[heading]
    }

    growing |= u64(Int(gained != 0)) << y
    above = here
  })

  @occupied |= growing
  growing
}

inline fn sideways(row: u64) -> u64 { (row <<% 1) | (row >> 1) }

// Marks what could be seen along rays that head north if dy is -1, or south if it's 1.
//
// Casting shadows from each pose would take too long, so this lights the way from all of them at
// once. A ray within 45 degrees of the camera's heading passes through a chain of floor squares, in
// which each step goes ahead or to one fixed side, and no two steps in a row go to the side. Light
// follows every such chain, straight or not, so it reaches at least as far as the rays do.
fn Poses.shine(self, floor: Squares, dy: Int, edit sight: Squares) {
  require dy == -1 or dy == 1

  // The light that enters the next row. It's named for the camera's heading, and for those that
  // look along a column, the side that it drifts to.
  var ahead_east: u64 = 0, ahead_west: u64 = 0, eastward: u64 = 0, westward: u64 = 0
  var y = if dy == 1 { @occupied.trailing_zeros() } else { @occupied.bit_width() - 1 }
  while 0 <= y < max_side {
    entering = ahead_east | ahead_west | eastward | westward
    if entering == 0 and not squares.has_bit(@occupied, y) { break }

    [north, east, south, west] = @rows[y]
    open = floor.rows[y]

    drifted_east = (ahead_east & open) <<% 1
    drifted_west = (ahead_west & open) >> 1
    cameras = if dy == 1 { south } else { north }
    ahead_east = ((ahead_east | drifted_east) & open) | cameras
    ahead_west = ((ahead_west | drifted_west) & open) | cameras

    lit_east = squares.fill_east(east | (eastward & open), open) <<% 1
    lit_west = squares.fill_west(west | (westward & open), open) >> 1
    eastward = lit_east & open
    westward = lit_west & open

    standing = north | east | south | west
    sight.rows[y] |= standing | entering | drifted_east | drifted_west | lit_east | lit_west
    y += dy
  }
}
