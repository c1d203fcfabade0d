// Makes mazes from one-line drawings, in which a slash separates the rows.
import /maze { Layout, Maze, Robot, Square }

pub const origin = Square { x: 0, y: 0 }

pub fn layout_of(rows: Str) -> Layout { Layout.parse(rows.replace("/", "\n")) }

// The robot starts in the northwest corner, facing east.
pub fn maze_of(rows: Str, exit: Square, travel_ticks: Int, targets: [Str]) -> Maze {
  robot = Robot { square: origin, heading: :east }
  var maze = Maze.new(layout_of(rows), robot, exit, travel_ticks)
  for target in targets { maze.add_target(layout_of(target)) }
  maze
}
