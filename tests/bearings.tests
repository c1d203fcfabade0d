// Checks the ways home and the bearings. tests/rules.tests does so in random games.
import /maze { Square }
import ./drawn {
  bearings_of, drive_unsurprised, layout_of, loop_table, maze_of, new_door, new_door_table,
  old_door, old_door_table, origin,
}

fn way_of(places: [(Int, Int)]) -> List<Square> { places.map(((x, y)) => Square { x, y }) }

test "the true way goes around a wall that has just started, and the remembered way doesn't" {
  var maze = maze_of(".../.#./.#./...", Square { x: 2, y: 3 }, 1)
  expect maze.remembered_way_home() is none

  maze.show_plan()
  east_side = way_of([(0, 0), (1, 0), (2, 0), (2, 1), (2, 2), (2, 3)])
  expect maze.true_way_home() == east_side and maze.remembered_way_home() == east_side

  maze.add_target(layout_of(".../.#./.##/..."))
  drive_unsurprised(edit maze, [:turn_left])
  expect maze.walls.rising.list() == [Square { x: 2, y: 2 }]
  expect maze.remembered_way_home() == east_side
  expect maze.true_way_home() == way_of([(0, 0), (0, 1), (0, 2), (0, 3), (1, 3), (2, 3)])

  // The west side is remembered too, and is as short.
  expect bearings_of(maze) == (:on_course, 5, 5)
}

test "at the exit, both ways are that one square" {
  var maze = maze_of(".", origin, 255)
  for _ in 0..2 {
    expect maze.true_way_home() == [origin] and maze.remembered_way_home() == [origin]
    expect bearings_of(maze) == (:on_course, 0, 0)
    frame = maze.tick(:forward)
    expect frame.has_bumped and frame.surprises.count() == 0
  }
}

test "the robot is exploring for as long as the exit's square is unknown" {
  var maze = maze_of(loop_table, Square { x: 4, y: 0 }, 2)
  expect bearings_of(maze) == (:exploring, 10, none)
  maze.show_plan()
  expect bearings_of(maze) == (:on_course, 10, 10)
  maze.forget()
  expect bearings_of(maze) == (:exploring, 10, none)
}

test "a robot that trusts the old door is misled, then lost, and then finds the new one" {
  var maze = maze_of(old_door_table, Square { x: 4, y: 4 }, 2)
  maze.show_plan()
  maze.add_target(layout_of(new_door_table))
  for _ in 0..2 {
    expect maze.tick(:wait).walls.lowering.list() == [new_door]
    expect maze.misremembered().is_empty() and bearings_of(maze) == (:on_course, 8, 8)
  }

  expect maze.tick(:wait).walls.rising.list() == [old_door]
  expect maze.misremembered().list() == [old_door, new_door]
  expect bearings_of(maze) == (:misled, 10, 8)

  drive_unsurprised(edit maze, [:wait, :wait, :forward, :forward, :forward])
  first = maze.tick(:turn_right).surprises
  expect first.found_closed.list() == [old_door] and first.found_open.is_empty()
  expect bearings_of(maze) == (:lost, 7, none)

  drive_unsurprised(edit maze, [:forward, :forward])
  second = maze.tick(:turn_left).surprises
  expect second.found_open.list() == [new_door] and second.found_closed.is_empty()
  expect bearings_of(maze) == (:on_course, 5, 5)
}

test "a plan that's shown while the old door rises misleads the robot" {
  var maze = maze_of(old_door_table, Square { x: 4, y: 4 }, 2, [new_door_table])
  drive_unsurprised(edit maze, [:wait])
  maze.show_plan()
  drive_unsurprised(edit maze, [:wait, :wait])
  maze.show_plan()
  expect bearings_of(maze) == (:misled, 10, 8)

  drive_unsurprised(edit maze, [:wait, :wait])
  maze.show_plan()
  expect bearings_of(maze) == (:on_course, 10, 10)
}

test "a shortcut makes the remembered way roundabout, once it's all the way down" {
  var maze = maze_of("...../####./...../.####/.....", Square { x: 4, y: 4 }, 1)
  maze.show_plan()
  maze.add_target(layout_of("...../####./...../.###./....."))
  expect maze.tick(:wait).walls.lowering.list() == [Square { x: 4, y: 3 }]
  expect bearings_of(maze) == (:on_course, 16, 16)
  drive_unsurprised(edit maze, [:wait])
  expect bearings_of(maze) == (:roundabout, 8, 16)
}

test "a robot whose way has closed is misled, even if the true way is shorter" {
  var maze = maze_of("...../####./...../.####/.....", Square { x: 4, y: 4 }, 1)
  maze.show_plan()
  maze.add_target(layout_of("...../####./...../####./....."))
  drive_unsurprised(edit maze, [:wait, :wait])
  expect bearings_of(maze) == (:misled, 8, 16)
}
