// Checks what the robot remembers, and what surprises it. tests/rules.tests does so in random
// games.
import random
import /maze { Command, Frame, Maze, Robot, Square }
import /support/carve
import /support/wander
import ./drawn {
  drive_unsurprised, loop_table, maze_of, new_door, new_door_table, old_door, old_door_table,
  origin, remembered,
}

test "the robot remembers what it has seen or been shown, until it forgets" {
  var maze = maze_of(loop_table, Square { x: 4, y: 0 }, 2)
  expect remembered(maze) == "...#?/?#.#?/?????/?????"
  maze.show_plan()
  expect remembered(maze) == loop_table
  maze.forget()
  expect remembered(maze) == "...#?/?#.#?/?????/?????"

  drive_unsurprised(edit maze, [:forward, :forward, :turn_right])
  expect remembered(maze) == "...#?/?#.#?/?#.#?/?#..?"
  maze.forget()
  expect remembered(maze) == "??.??/?#.#?/?#.#?/?#..?"
}

test "backing into a wall teaches that it's there, though it isn't in view" {
  var maze = maze_of("./#", origin, 1)
  drive_unsurprised(edit maze, [:turn_left, :wait])
  expect remembered(maze) == "./?"
  expect maze.tick(:back).has_bumped and remembered(maze) == "./#"
  maze.forget()
  expect remembered(maze) == "./?"
}

test "the rim teaches nothing, on any side" {
  var maze = maze_of(".", origin, 255)
  for _ in 0..4 {
    frame = maze.tick(each(Command.forward, Command.back))
    expect frame.has_bumped and frame.surprises.count() == 0
    expect maze.memory.floor.list() == [origin] and maze.memory.walls.is_empty()
    drive_unsurprised(edit maze, [:turn_left])
  }

  maze.show_plan()
  expect maze.memory.at(Square { x: each(-1, 1, 64, Int.max_value()), y: 0 }) == :unknown
}

test "the plan has a moving wall as it stood before its motor started" {
  var maze = maze_of(old_door_table, Square { x: 4, y: 4 }, 2, [new_door_table])
  expect maze.tick(:wait).walls.lowering.list() == [new_door]
  maze.show_plan()
  expect remembered(maze) == old_door_table and maze.misremembered().is_empty()

  drive_unsurprised(edit maze, [:wait, :wait])
  maze.show_plan()
  expect maze.walls.rising.list() == [old_door]
  expect remembered(maze) == "....##/###.##/###.../###.#./###..."
  expect maze.misremembered().list() == [old_door]

  drive_unsurprised(edit maze, [:wait, :wait])
  maze.show_plan()
  expect remembered(maze) == new_door_table and maze.misremembered().is_empty()
}

test "backing into a new wall is a surprise, but only once" {
  var maze = maze_of("......", Square { x: 5, y: 0 }, 1, ["#....."])
  drive_unsurprised(edit maze, [:forward, :forward])
  expect maze.walls.rising.list() == [origin] and maze.misremembered().list() == [origin]

  drive_unsurprised(edit maze, [:wait, :back])
  bump = maze.tick(:back)
  expect bump.has_bumped and bump.surprises.found_closed.list() == [origin]
  expect bump.surprises.found_open.is_empty() and maze.misremembered().is_empty()

  again = maze.tick(:back)
  expect again.has_bumped and again.surprises.count() == 0
}

test "a wall that changed and changed back unseen is no surprise" {
  var maze = maze_of("......", Square { x: 5, y: 0 }, 1, ["#.....", "......"])
  drive_unsurprised(edit maze, [:forward, :forward, :wait])
  expect maze.walls.lowering.list() == [origin] and maze.misremembered().list() == [origin]
  drive_unsurprised(edit maze, [:wait])
  expect maze.misremembered().is_empty()
  drive_unsurprised(edit maze, [:turn_left, :turn_left])
  expect maze.view().floor.has(origin)
}

test "a change that the plan has shown, or that's been forgotten, is no surprise" {
  var maze = maze_of("......", Square { x: 5, y: 0 }, 1, ["#....."])
  drive_unsurprised(edit maze, [:forward, :forward, :wait])
  if each(true, false) { maze.show_plan() } else { maze.forget() }
  expect maze.misremembered().is_empty()
  drive_unsurprised(edit maze, [:turn_left, :turn_left])
  expect maze.view().walls.has(origin)
}

test "showing the plan, forgetting and asking change nothing in a frame but its surprises" (
  seed: u64,
) {
  var rng = random.new(seed)
  robot = Robot { square: Square { x: 1, y: 1 }, heading: :east }
  layout = carve.random_layout(edit rng, 11, 9)
  var left_alone = Maze.new(layout, robot, Square { x: 9, y: 7 }, rng.between(1, 8))
  for _ in 0..3 { left_alone.add_target(carve.random_layout(edit rng, 11, 9)) }

  var meddled = copy left_alone
  for _ in 0..30 {
    for command in wander.next_commands(edit rng, left_alone.view()) {
      match rng.below(4) {
        0 => meddled.show_plan()
        1 => meddled.forget()
        else => _ = meddled.bearings()
      }

      expected = left_alone.tick(command)
      expect Frame { ..meddled.tick(command), surprises: expected.surprises } == expected
      expect meddled.is_stuck() == left_alone.is_stuck()
    }
  }
}
