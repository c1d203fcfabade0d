// Checks the ways home. tests/rules.tests does so in random games.
import /maze { Square }
import ./drawn { drive_unsurprised, layout_of, maze_of, origin }

fn way_of(places: [(Int, Int)]) -> List<Square> { places.map(((x, y)) => Square { x, y }) }

test "the true way goes around a wall that has just started, and the remembered way doesn't" {
  var maze = maze_of(".../.#./.#./...", Square { x: 2, y: 3 }, 1, [])
  expect maze.remembered_way_home() is none

  maze.show_plan()
  east_side = way_of([(0, 0), (1, 0), (2, 0), (2, 1), (2, 2), (2, 3)])
  expect maze.true_way_home() == east_side and maze.remembered_way_home() == east_side

  maze.add_target(layout_of(".../.#./.##/..."))
  drive_unsurprised(edit maze, [:turn_left])
  expect maze.walls.rising.list() == [Square { x: 2, y: 2 }]
  expect maze.remembered_way_home() == east_side
  expect maze.true_way_home() == way_of([(0, 0), (0, 1), (0, 2), (0, 3), (1, 3), (2, 3)])
}

test "at the exit, both ways are that one square" {
  var maze = maze_of(".", origin, 255, [])
  for _ in 0..2 {
    expect maze.true_way_home() == [origin] and maze.remembered_way_home() == [origin]
    frame = maze.tick(:forward)
    expect frame.has_bumped and frame.surprises.count() == 0
  }
}
