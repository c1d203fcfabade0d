// Makes mazes from one-line drawings, in which a slash separates the rows, and reads them back.
import /maze { Belief, Command, Layout, Maze, Robot, Square, Verdict }

pub const origin = Square { x: 0, y: 0 }

// The second table has the new door in place of the old one.
pub const old_door_table = "....##/###.##/###.../###.##/###..."
pub const new_door_table = "....##/###.##/###.../#####./###..."
pub const old_door = Square { x: 3, y: 3 }
pub const new_door = Square { x: 5, y: 3 }

// The way to the northeast corner loops around to the south, through a door. One target opens a
// shortcut there, and the other also closes the door.
pub const loop_table = "...#./##.#./##.#./##..."
pub const loop_with_shortcut = "...../##.#./##.#./##..."
pub const shortcut_alone = "...../##.#./####./##..."
pub const loop_door = Square { x: 2, y: 2 }
pub const shortcut = Square { x: 3, y: 0 }

// The only way south is down a passage, and the second table has its door closed.
pub const open_passage = ".../##./##./##./##."
pub const closed_passage = ".../##./###/##./##."
pub const passage_door = Square { x: 2, y: 2 }

pub fn layout_of(rows: Str) -> Layout { Layout.parse(rows.replace("/", "\n")) }

// The robot starts in the northwest corner, facing east.
pub fn maze_of(rows: Str, exit: Square, travel_ticks: Int, targets: [Str] = []) -> Maze {
  robot = Robot { square: origin, heading: :east }
  var maze = Maze.new(layout_of(rows), robot, exit, travel_ticks)
  for target in targets { maze.add_target(layout_of(target)) }
  maze
}

pub fn drive_unsurprised(edit maze: Maze, commands: [Command]) {
  for command in commands { expect maze.tick(command).surprises.count() == 0 }
}

table symbol(belief: Belief) -> Str {
  :unknown => "?"
  :floor   => "."
  :wall    => "#"
}

pub fn drawing_of(maze: Maze, belief_at: fn(Square) -> Belief) -> Text {
  rows = maze.walls.area.list().chunks_by(square => square.y)
  rows.map(row => row.map(square => symbol(belief_at(square))).join("")).join("/")
}

pub fn remembered(maze: Maze) -> Text { drawing_of(maze, square => maze.memory.at(square)) }

// The verdict, and then the lengths of the true way and the remembered one.
pub fn bearings_of(maze: Maze) -> (Verdict, Int, Int?) {
  bearings = maze.bearings()
  (bearings.verdict, bearings.true_steps, bearings.remembered_steps)
}
