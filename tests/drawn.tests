// Makes mazes from one-line drawings, in which a slash separates the rows, and reads them back.
import /maze { Belief, Command, Layout, Maze, Robot, Square, Verdict }

pub const origin = Square { x: 0, y: 0 }

// The second has a door at (5, 3) in place of the one at (3, 3).
pub const old_door_table = "....##/###.##/###.../###.##/###..."
pub const new_door_table = "....##/###.##/###.../#####./###..."

pub fn layout_of(rows: Str) -> Layout { Layout.parse(rows.replace("/", "\n")) }

// The robot starts in the northwest corner, facing east.
pub fn maze_of(rows: Str, exit: Square, travel_ticks: Int, targets: [Str]) -> Maze {
  robot = Robot { square: origin, heading: :east }
  var maze = Maze.new(layout_of(rows), robot, exit, travel_ticks)
  for target in targets { maze.add_target(layout_of(target)) }
  maze
}

pub fn drive_unsurprised(edit maze: Maze, commands: [Command]) {
  for command in commands { expect maze.tick(command).surprises.count() == 0 }
}

table symbol(belief: Belief) -> Str {
  :unknown => "?"
  :floor   => "."
  :wall    => "#"
}

pub fn drawing_of(maze: Maze, belief_at: fn(Square) -> Belief) -> Text {
  rows = maze.walls.area.list().chunks_by(square => square.y)
  rows.map(row => row.map(square => symbol(belief_at(square))).join("")).join("/")
}

pub fn remembered(maze: Maze) -> Text { drawing_of(maze, square => maze.memory.at(square)) }

// The verdict, and then the lengths of the true way and the remembered one.
pub fn bearings_of(maze: Maze) -> (Verdict, Int, Int?) {
  bearings = maze.bearings()
  (bearings.verdict, bearings.true_steps, bearings.remembered_steps)
}
