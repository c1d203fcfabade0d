// Checks how a caller ends a series, and puts the robot back at the start.
import /maze { CarryError, Command, Maze, Robot, Square }
import ./drawn { drive_unsurprised, layout_of, maze_of, origin }

const start = Robot { square: origin, heading: :east }
const east_end = Square { x: 5, y: 0 }

// The robot is at the exit, while 100 targets close and open (7, 0) in turn. The first has begun.
fn restless_maze() -> Maze {
  below = "/######.#/######../#######."
  exit = Square { x: 7, y: 3 }
  var maze = maze_of("........{below}", exit, 2)
  _ = maze.carry(Robot { square: exit, heading: :south })
  for _ in 0..50 {
    for top in [".......#", "........"] { maze.add_target(layout_of(top + below)) }
  }

  _ = maze.tick(:wait)
  maze
}

test "a series whose walls never rest can be ended, to carry the robot back to the start" {
  var maze = restless_maze()
  _ = maze.drop_later_targets()
  maze.cancel_postponed()
  drive_unsurprised(edit maze, [:wait, :wait])
  _ = maze.carry(start)
  expect maze.robot == start
}

test "a drop leaves a moving wall to finish, and its target counts until then" {
  corner = Square { x: 7, y: 0 }
  var maze = restless_maze()
  walls = maze.walls
  expect walls.rising.list() == [corner] and walls.height(corner) == 0
  expect maze.targets_left() == 100

  expect maze.drop_later_targets() == 99 and maze.walls == walls
  for _ in 0..2 {
    expect maze.targets_left() == 1
    expect maze.carry(start) fails CarryError.could_catch_a_wall
    _ = maze.tick(:wait)
  }

  expect maze.walls.height(corner) == 2 and maze.walls.moving().is_empty()
  expect maze.targets_left() == 0
  _ = maze.carry(start)
  expect maze.robot == start
}

test "targets that are dropped before any tick never begin" {
  var maze = maze_of("......", east_end, 1, ["#.....", "##...."])
  expect maze.drop_later_targets() == 2 and maze.targets_left() == 0
  for _ in 0..4 {
    expect maze.tick(:forward).walls.moving().is_empty() and maze.pending.is_empty()
  }

  expect maze.drop_later_targets() == 0
}

test "a drop leaves a change pending, and a stuck maze stuck" {
  var maze = maze_of("......", east_end, 2, ["#.....", "......"])
  _ = maze.tick(:wait)
  expect maze.is_stuck() and maze.pending.list() == [origin]

  expect maze.drop_later_targets() == 1 and maze.targets_left() == 1
  expect maze.is_stuck() and maze.pending.list() == [origin]

  maze.cancel_postponed()
  expect maze.targets_left() == 0 and not maze.is_stuck()
}

test "a drop after a cancel takes the target that was next in line" {
  var maze = maze_of("......", east_end, 2, ["#.....", ".#...."])
  _ = maze.tick(:wait)
  maze.cancel_postponed()
  expect maze.targets_left() == 1
  expect maze.drop_later_targets() == 1 and maze.targets_left() == 0

  expect maze.tick(:wait).walls.moving().is_empty()
  expect maze.pending.is_empty() and not maze.is_stuck()
}

test "a target that's added after a drop follows the current one" {
  second = Square { x: 1, y: 0 }
  var maze = maze_of("......", east_end, 1)
  _ = maze.carry(Robot { square: Square { x: 4, y: 0 }, heading: :east })
  for rows in ["#.....", "##...."] { maze.add_target(layout_of(rows)) }
  expect maze.tick(:wait).walls.rising.list() == [origin]
  expect maze.drop_later_targets() == 1

  maze.add_target(layout_of(".#...."))
  walls = maze.tick(:wait).walls
  expect walls.lowering.list() == [origin] and walls.height(origin) == 1
  expect walls.rising.list() == [second] and walls.height(second) == 0

  frame = maze.tick(:wait)
  expect frame.walls.floor == layout_of(".#....").floor and frame.walls.moving().is_empty()
  expect frame.targets_left == 0
}

test "a start that's cut off stays so after a drop, until a target opens the way" {
  var maze = maze_of("........", Square { x: 7, y: 0 }, 1)
  _ = maze.carry(Robot { square: Square { x: 6, y: 0 }, heading: :east })
  maze.add_target(layout_of(".#......"))
  drive_unsurprised(edit maze, [:wait, :wait])
  expect maze.carry(start) fails CarryError.no_route

  expect maze.drop_later_targets() == 0
  expect maze.carry(start) fails CarryError.no_route

  maze.add_target(layout_of("........"))
  _ = maze.tick(:wait)
  expect maze.carry(start) fails CarryError.no_route

  _ = maze.tick(:wait)
  _ = maze.carry(start)
  expect maze.robot == start
}

test "a series that seals off the start behind the robot can be ended, and the way opened" {
  var maze = maze_of("........", Square { x: 7, y: 0 }, 1)
  for _ in 0..10 {
    for rows in [".#......", "..#....."] { maze.add_target(layout_of(rows)) }
  }

  drive_unsurprised(edit maze, List.filled(7, Command.forward))
  expect maze.drop_later_targets() == 15
  maze.cancel_postponed()
  drive_unsurprised(edit maze, [:wait])
  expect maze.carry(start) fails CarryError.no_route

  maze.add_target(layout_of("........"))
  drive_unsurprised(edit maze, [:wait, :wait])
  _ = maze.carry(start)
  expect maze.robot == start
}

test "a target that only opens the way back waits until the robot looks away" {
  door = Square { x: 1, y: 0 }
  var maze = maze_of("......", east_end, 1, [".#...."])
  _ = maze.carry(Robot { square: east_end, heading: :east })
  drive_unsurprised(edit maze, [:wait, :wait, :turn_left])
  expect maze.tick(:turn_left).surprises.found_closed.list() == [door]

  maze.add_target(layout_of("......"))
  expect maze.tick(:wait).postponed.reason(door) == :in_sight and not maze.is_stuck()
  expect maze.carry(start) fails CarryError.no_route

  drive_unsurprised(edit maze, [:turn_left, :turn_left, :wait])
  _ = maze.carry(start)
  expect maze.robot == start
}

test "a target that only opens the way back can get stuck" {
  // The door closes while the robot hides down the passage, and then the passage closes too.
  (open, closed) = ("/#######.".repeat(5), "/#######./########" + "/#######.".repeat(3))
  exit = Square { x: 2, y: 0 }
  var maze = maze_of("........{open}", exit, 3, [".#......{open}", ".#......{closed}"])
  for square in [Square { x: 7, y: 5 }, exit] {
    _ = maze.carry(Robot { square, heading: :south })
    drive_unsurprised(edit maze, List.filled(4, Command.wait))
  }

  expect maze.targets_left() == 0
  maze.add_target(layout_of("........{closed}"))
  expect maze.tick(:wait).postponed.all().list() == [Square { x: 1, y: 0 }] and maze.is_stuck()
  expect maze.carry(start) fails CarryError.no_route
}
