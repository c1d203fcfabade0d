// Predicts all that the robot could see from a set of poses.
import arrays
import ./poses { Poses }
import ./squares { Squares, max_side }

// Returns every square that it could see, and a few more that are just around a corner.
pub fn sight(poses: Poses, floor: Squares) -> Squares {
  var lit = Squares {}
  shine(poses, floor, -1, edit lit)
  shine(poses, floor, 1, edit lit)
  lit
}

// Marks what could be seen along rays that head north if dy is -1, or south if it's 1.
//
// Casting shadows from each pose would take too long, so this lights the way from all of them at
// once. A ray within 45 degrees of the camera's heading passes through a chain of floor squares, in
// which each step goes ahead or to one fixed side, and no two steps in a row go to the side. Light
// follows every such chain, straight or not, so it reaches at least as far as the rays do.
fn shine(poses: Poses, floor: Squares, dy: Int, edit lit: Squares) {
  require dy == -1 or dy == 1

  // The light that enters the next row. It's named for the camera's heading, and for those that
  // look along a column, the side that it drifts to.
  var ahead_east: u64 = 0, ahead_west: u64 = 0, eastward: u64 = 0, westward: u64 = 0
  var y = if dy == 1 { poses.rows.trailing_zeros() } else { poses.rows.bit_width() - 1 }
  while 0 <= y < max_side {
    entering = ahead_east | ahead_west | eastward | westward
    if entering == 0 and not squares.has_bit(poses.rows, y) { break }

    [north, east, south, west] = arrays.map(poses.facing, set => set.rows[y])
    open = floor.rows[y]

    drifted_east = (ahead_east & open) <<% 1
    drifted_west = (ahead_west & open) >> 1
    cameras = if dy == 1 { south } else { north }
    ahead_east = ((ahead_east | drifted_east) & open) | cameras
    ahead_west = ((ahead_west | drifted_west) & open) | cameras

    lit_east = squares.fill_east(east | (eastward & open), open) <<% 1
    lit_west = squares.fill_west(west | (westward & open), open) >> 1
    eastward = lit_east & open
    westward = lit_west & open

    standing = north | east | south | west
    lit.rows[y] |= standing | entering | drifted_east | drifted_west | lit_east | lit_west
    y += dy
  }
}
