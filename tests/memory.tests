// Checks what the robot remembers. tests/rules.tests does so in random games.
import /maze { Belief, Command, Maze, Square }
import ./drawn { maze_of, origin }

const two_doors = "....##/###.##/###.../###.##/###..."
const doors_swapped = "....##/###.##/###.../#####./###..."

table symbol(belief: Belief) -> Str {
  :unknown => "?"
  :floor   => "."
  :wall    => "#"
}

fn remembered(maze: Maze) -> Text {
  rows = maze.walls.area.list().chunks_by(square => square.y)
  rows.map(row => row.map(square => symbol(maze.memory.at(square))).join("")).join("/")
}

fn drive(edit maze: Maze, commands: [Command]) {
  for command in commands { _ = maze.tick(command) }
}

test "the robot remembers what it has seen or been shown, until it forgets" {
  var maze = maze_of("...#./##.#./##.#./##...", Square { x: 4, y: 0 }, 2, [])
  expect remembered(maze) == "...#?/?#.#?/?????/?????"
  maze.show_plan()
  expect remembered(maze) == "...#./##.#./##.#./##..."
  maze.forget()
  expect remembered(maze) == "...#?/?#.#?/?????/?????"

  drive(edit maze, [:forward, :forward, :turn_right])
  expect remembered(maze) == "...#?/?#.#?/?#.#?/?#..?"
  maze.forget()
  expect remembered(maze) == "??.??/?#.#?/?#.#?/?#..?"
}

test "backing into a wall teaches that it's there, though it isn't in view" {
  var maze = maze_of("./#", origin, 1, [])
  drive(edit maze, [:turn_left, :wait])
  expect remembered(maze) == "./?"
  expect maze.tick(:back).has_bumped and remembered(maze) == "./#"
  maze.forget()
  expect remembered(maze) == "./?"
}

test "the rim teaches nothing, on any side" {
  var maze = maze_of(".", origin, 255, [])
  for _ in 0..4 {
    expect maze.tick(each(Command.forward, Command.back)).has_bumped
    expect maze.memory.floor.list() == [origin] and maze.memory.walls.is_empty()
    drive(edit maze, [:turn_left])
  }

  maze.show_plan()
  expect maze.memory.at(Square { x: each(-1, 1, 64, Int.max_value()), y: 0 }) == :unknown
}

test "the plan has a moving wall as it stood before its motor started" {
  var maze = maze_of(two_doors, Square { x: 4, y: 4 }, 2, [doors_swapped])
  expect maze.tick(:wait).walls.lowering.list() == [Square { x: 5, y: 3 }]
  maze.show_plan()
  expect remembered(maze) == two_doors

  drive(edit maze, [:wait, :wait])
  maze.show_plan()
  expect maze.walls.rising.list() == [Square { x: 3, y: 3 }]
  expect remembered(maze) == "....##/###.##/###.../###.#./###..."

  drive(edit maze, [:wait, :wait])
  maze.show_plan()
  expect remembered(maze) == doors_swapped
}
