// Makes the maze with the longest way home that we know of. Each step of a search takes the same
// time, so it also has the slowest bearings.
import maze { Layout, Maze, Robot, Square }

// Every third diagonal is a wall, with a gap at one end or the other by turns. So one staircase
// zigzags through two thirds of the table, from the northwest corner to the southeast.
pub fn longest_maze() -> Maze {
  var walls = [u64(0); 64]
  for diagonal in 2..126 by 3 {
    (top, bottom) = (max(diagonal - 63, 0), min(diagonal, 63))
    gap = if diagonal % 2 == 0 { top } else { bottom }
    for y in top..=bottom {
      if y != gap { walls[y] |= u64(1) << (diagonal - y) }
    }
  }

  robot = Robot { square: Square { x: 0, y: 0 }, heading: :east }
  var table = Maze.new(Layout.from_wall_rows(64, walls), robot, Square { x: 63, y: 63 }, 1)
  table.show_plan()
  table
}
