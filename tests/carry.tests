// Checks what a carry does, and when it's refused. tests/rules.tests does so in random games.
import /maze { CarryError, Command, Heading, Maze, Robot, Square, View }
import ./drawn {
  bearings_of, closed_passage, drawing_of, drive_unsurprised, layout_of, loop_table, maze_of,
  new_door, new_door_table, old_door, old_door_table, open_passage, origin, passage_door,
  remembered,
}

fn pose(x: Int, y: Int, heading: Heading) -> Robot { Robot { square: Square { x, y }, heading } }

fn seen(maze: Maze, view: View) -> Text {
  drawing_of(maze, at => if view.floor.has(at) {
    :floor
  } else if view.walls.has(at) {
    :wall
  } else {
    :unknown
  })
}

fn expect_refusal(edit maze: Maze, to: Robot, why: CarryError) {
  before = maze
  refusal: CarryError? = {
    _ = maze.carry(to)
    none
  } catch e {
    e
  }

  expect refusal == why and maze == before
}

test "a carried robot learns its new view, and nothing of the way there" {
  var maze = maze_of(loop_table, Square { x: 4, y: 0 }, 2)
  arrival = maze.carry(pose(4, 3, :north))
  expect seen(maze, arrival.view) == "???#./???#./???#./????." and arrival.surprises.count() == 0
  expect arrival.view.at(3, 0) == :exit
  expect remembered(maze) == "...#./?#.#./???#./????." and bearings_of(maze) == (:on_course, 3, 3)

  _ = maze.carry(pose(0, 0, :east))
  expect remembered(maze) == "...#./?#.#./???#./????." and bearings_of(maze) == (:lost, 10, none)
}

test "a carry to a wall or off the table is refused" {
  var maze = maze_of(loop_table, Square { x: 4, y: 0 }, 2)
  expect_refusal(edit maze, pose(3, 0, :south), :not_floor)
  for outside in [5, -1, 64, Int.min_value(), Int.max_value()] {
    expect_refusal(edit maze, pose(outside, 0, :south), :off_table)
    expect_refusal(edit maze, pose(0, outside, :south), :off_table)
  }

  expect maze.robot == pose(0, 0, :east) and remembered(maze) == "...#?/?#.#?/?????/?????"
}

test "a carry reports its surprises, and the next frame doesn't" {
  var maze = maze_of(old_door_table, Square { x: 4, y: 4 }, 2)
  maze.show_plan()
  maze.add_target(layout_of(new_door_table))
  drive_unsurprised(edit maze, [:wait, :wait, :wait, :wait, :wait])
  expect maze.targets_left() == 0

  first = maze.carry(pose(3, 1, :south)).surprises
  expect first.found_closed.list() == [old_door] and first.found_open.is_empty()
  expect bearings_of(maze) == (:lost, 6, none)
  drive_unsurprised(edit maze, [:wait])

  second = maze.carry(pose(5, 2, :south)).surprises
  expect second.found_open.list() == [new_door] and second.found_closed.is_empty()
  expect bearings_of(maze) == (:on_course, 3, 3)
}

test "a carry to face the old door is refused until it's up, and then leaves the robot lost" {
  var maze = maze_of(old_door_table, Square { x: 4, y: 4 }, 2, [new_door_table])
  maze.show_plan()
  drive_unsurprised(edit maze, [:wait, :wait, :wait, :wait])
  expect_refusal(edit maze, pose(3, 1, :south), :could_catch_a_wall)

  drive_unsurprised(edit maze, [:wait])
  arrival = maze.carry(pose(3, 1, :south))
  expect arrival.view.at(2, 0) == :wall and arrival.surprises.count() == 1
  _ = maze.carry(pose(0, 0, :east))
  expect bearings_of(maze) == (:lost, 10, none)
}

test "a refused carry says why in words" {
  expect CarryError.all.map(why => "{why}") == [
    "the robot can't be set down off the table",
    "the robot can't be set down on a wall, even one that's moving",
    "the robot would have no route to the exit from there",
    "the robot could see or touch a moving wall from there before it stops",
  ]
}

test "a carry takes no tick, and the motors go on from where they were" {
  var maze = maze_of(old_door_table, Square { x: 4, y: 4 }, 2, [new_door_table])
  walls = maze.tick(:wait).walls
  expect walls.lowering.list() == [new_door] and walls.height(new_door) == 2
  expect maze.pending.list() == [old_door]

  _ = maze.carry(pose(1, 0, :west))
  expect maze.walls == walls and maze.pending.list() == [old_door]
  expect maze.tick(:wait).walls.height(new_door) == 1
  expect maze.tick(:wait).walls.floor.has(new_door) and maze.walls.rising.list() == [old_door]
}

test "a change that a carry frees starts at the next tick" {
  var maze = maze_of("......", Square { x: 5, y: 0 }, 1, ["#....."])
  expect maze.tick(:wait).postponed.reason(origin) == :in_reach
  _ = maze.carry(pose(3, 0, :east))
  expect maze.pending.list() == [origin] and maze.walls.moving().is_empty()
  expect maze.tick(:wait).walls.rising.list() == [origin]
}

test "the robot can be carried to the exit" {
  exit = Square { x: 5, y: 0 }
  var maze = maze_of("......", exit, 1)
  _ = maze.carry(pose(5, 0, :north))
  expect maze.true_way_home() == [exit] and maze.remembered_way_home() == [exit]
  expect bearings_of(maze) == (:on_course, 0, 0)
  frame = maze.tick(:wait)
  expect frame.is_at_exit and frame.robot == pose(5, 0, :north) and not frame.has_bumped
}

test "the robot can be carried to its own square" {
  var maze = maze_of("../..", Square { x: 1, y: 1 }, 1)
  arrival = maze.carry(pose(0, 0, :south))
  expect seen(maze, arrival.view) == ".?/.." and remembered(maze) == "../.."
  expect maze.tick(:forward).robot == pose(0, 1, :south)
}

test "a carry to floor that has no route is refused, until the way is all the way down" {
  var maze = maze_of("....#...", origin, 1)
  drive_unsurprised(edit maze, [:turn_left, :turn_left])
  beyond = pose(7, 0, :east)
  expect_refusal(edit maze, beyond, :no_route)

  maze.add_target(layout_of("........"))
  expect maze.tick(:wait).walls.lowering.list() == [Square { x: 4, y: 0 }]
  expect_refusal(edit maze, beyond, :no_route)

  drive_unsurprised(edit maze, [:wait])
  _ = maze.carry(beyond)
  expect maze.robot == beyond
}

test "a carry is refused on a moving wall, or where the robot could still catch one" {
  var maze = maze_of(old_door_table, Square { x: 4, y: 4 }, 2, [new_door_table])
  expect maze.tick(:wait).walls.lowering.list() == [new_door]
  expect_refusal(edit maze, pose(5, 3, :north), :not_floor)

  // It would see the door at once, could back into it, or could turn around in time.
  for to in [pose(5, 2, :south), pose(5, 4, :south), pose(3, 2, :west)] {
    expect_refusal(edit maze, to, :could_catch_a_wall)
  }

  // With one tick left, it's too late to turn around.
  drive_unsurprised(edit maze, [:wait])
  expect_refusal(edit maze, pose(5, 4, :south), :could_catch_a_wall)
  _ = maze.carry(pose(3, 2, :west))
}

test "a wall that has started is no floor to be carried to, though it's still flat" {
  var maze = maze_of("......", Square { x: 5, y: 0 }, 1, ["#....."])
  drive_unsurprised(edit maze, [:forward, :forward])
  expect maze.walls.rising.list() == [origin] and maze.walls.height(origin) == 0
  expect_refusal(edit maze, pose(0, 0, :east), :not_floor)

  // Nor can the robot be turned toward it, even on its own square or at the exit.
  expect_refusal(edit maze, pose(each(2, 5), 0, :west), :could_catch_a_wall)
  _ = maze.carry(pose(2, 0, :east))
}

test "a door that was on the last route closes once the robot is carried past it" {
  var maze = maze_of(open_passage, Square { x: 2, y: 4 }, 1, [closed_passage])
  expect maze.tick(:wait).postponed.reason(passage_door) == :on_last_route
  _ = maze.carry(pose(2, 4, :south))
  expect maze.tick(:wait).walls.rising.list() == [passage_door]
}

test "a change that was long in reach starts as soon as the robot is carried away" {
  passage = "/#####.".repeat(6)
  var maze = maze_of("......{passage}", Square { x: 5, y: 6 }, 4, ["#.....{passage}"])
  drive_unsurprised(edit maze, List.filled(each(1..8), Command.wait))
  _ = maze.carry(pose(5, 6, :south))
  expect maze.tick(:wait).walls.rising.list() == [origin]
}

test "a stuck maze stays stuck, even with the robot set down on its pending square" {
  var maze = maze_of("......", Square { x: 5, y: 0 }, 2, ["#....."])
  expect maze.tick(:forward).postponed.all().list() == [origin] and maze.is_stuck()
  _ = maze.carry(pose(each(0..6), 0, each(Heading.all)))
  expect maze.is_stuck() and maze.tick(:wait).postponed.all().list() == [origin]
}
