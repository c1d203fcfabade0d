// Makes mazes from one-line drawings, in which a slash separates the rows.
import /maze { Command, Layout, Maze, Robot, Square }

pub const origin = Square { x: 0, y: 0 }

// The second has a door at (5, 3) in place of the one at (3, 3).
pub const old_door_table = "....##/###.##/###.../###.##/###..."
pub const new_door_table = "....##/###.##/###.../#####./###..."

pub fn layout_of(rows: Str) -> Layout { Layout.parse(rows.replace("/", "\n")) }

// The robot starts in the northwest corner, facing east.
pub fn maze_of(rows: Str, exit: Square, travel_ticks: Int, targets: [Str]) -> Maze {
  robot = Robot { square: origin, heading: :east }
  var maze = Maze.new(layout_of(rows), robot, exit, travel_ticks)
  for target in targets { maze.add_target(layout_of(target)) }
  maze
}

pub fn drive_unsurprised(edit maze: Maze, commands: [Command]) {
  for command in commands { expect maze.tick(command).surprises.count() == 0 }
}
