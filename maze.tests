import ./tests/drawn {
  closed_passage, drive_unsurprised, layout_of, loop_door, loop_table, loop_with_shortcut, maze_of,
  new_door, new_door_table, old_door, old_door_table, open_passage, origin, passage_door, shortcut,
  shortcut_alone,
}
import ./tests/steering

// Returns the words in which a call is refused, if it is.
fn refusal_of(call: fn() fails MazeError | LayoutError) -> Text? {
  call() catch why { return "{why}" }
  none
}

test "a maze that can't keep its promises is refused" {
  exit = Square { x: 2, y: 0 }
  expect maze_of("...", exit, each(-1, 0, 256)) fails MazeError.travel_ticks_out_of_range
  expect maze_of("#..", exit, 1) fails MazeError.robot_not_on_floor
  expect maze_of(each("..#", ".."), exit, 1) fails MazeError.exit_not_on_floor
  expect maze_of(".#.", exit, 1) fails MazeError.no_route
}

test "a target that doesn't fit is refused, and changes nothing" {
  var maze = maze_of("...", Square { x: 2, y: 0 }, 1)
  expect maze.add_target(layout_of(each("....", ".../###"))) fails MazeError.wrong_size
  expect maze.add_target(layout_of("..#")) fails MazeError.exit_not_on_floor
  expect maze.targets_left() == 0
}

test "a frame tells of the view, a bump and the exit" {
  var maze = maze_of("..#", Square { x: 1, y: 0 }, 1)
  start = maze.tick(:wait)
  expect start.view.at(1, 0) == :exit and start.view.at(2, 0) == :wall and not start.is_at_exit
  arrived = maze.tick(:forward)
  expect arrived.is_at_exit and not arrived.has_bumped and arrived.view == maze.view()
  expect maze.tick(:forward).has_bumped
}

test "targets are built in order, and each is complete before the next begins" {
  var maze = maze_of(".#.#", origin, 2, [".###", ".#..", ".#.."])

  var history = List<(Int?, Int?, Int)>()
  for _ in 0..6 {
    frame = maze.tick(:wait)
    walls = frame.walls
    history.push(
      (walls.height(Square { x: 2, y: 0 }), walls.height(Square { x: 3, y: 0 }), frame.targets_left)
    )
  }

  expect history == [(0, 2, 3), (1, 2, 3), (2, 2, 2), (1, 1, 2), (0, 0, 0), (0, 0, 0)]
}

test "a wall waits until the robot has left it behind and looks away" {
  var maze = maze_of("......", Square { x: 5, y: 0 }, 1, ["#....."])
  expect maze.tick(:wait).postponed.reason(origin) == :in_reach
  expect maze.tick(:forward).postponed.reason(origin) == :in_reach
  drive_unsurprised(edit maze, [:turn_left])
  expect maze.walls.rising.is_empty()
  drive_unsurprised(edit maze, [:turn_right])
  frame = maze.tick(:forward)
  expect frame.postponed.reason(origin) is none and frame.walls.rising.list() == [origin]
}

test "a wall that's too far to reach still waits while it could be seen" {
  var maze = maze_of("......", origin, 1)
  far_end = Square { x: 5, y: 0 }
  maze.add_target(layout_of(".....#"))
  expect maze.tick(:wait).postponed.reason(far_end) == :in_sight
  expect maze.tick(:turn_left).postponed.reason(far_end) == :in_sight
  expect maze.tick(:turn_left).walls.rising.list() == [far_end]
}

test "the old route stays open until the new one is all the way down" {
  var maze = maze_of(old_door_table, Square { x: 4, y: 4 }, 2, [new_door_table])
  for _ in 0..2 {
    frame = maze.tick(:wait)
    expect frame.postponed.reason(old_door) == :on_last_route and frame.walls.lowering.has(new_door)
  }

  frame = maze.tick(:wait)
  expect frame.walls.floor.has(new_door) and frame.walls.rising.list() == [old_door]
}

test "the old door rises a step in each tick, while the robot drives on" {
  var maze = maze_of(old_door_table, Square { x: 4, y: 4 }, 2, [new_door_table])
  var history = List<(Sight, Reason?, Int?)>()
  for command in [Command.wait, Command.wait, Command.wait, Command.forward, Command.forward] {
    frame = maze.tick(command)
    history.push(
      (frame.view.at(2, 0), frame.postponed.reason(old_door), frame.walls.height(old_door))
    )
  }

  expect history[..2].all(state => state == (:floor, :on_last_route, 0))
  expect history[2..] == [(:floor, none, 0), (:floor, none, 1), (:wall, none, 2)]
}

test "a target that cuts the robot off stays unfinished until the robot is through" {
  var maze = maze_of(open_passage, Square { x: 2, y: 4 }, 1, [closed_passage])
  for _ in 0..500 {
    expect maze.tick(:wait).postponed.reason(passage_door) == :on_last_route
  }

  drive_unsurprised(edit maze, [:forward, :forward, :turn_right])
  drive_unsurprised(edit maze, [:forward, :forward, :forward, :forward, :wait])
  expect maze.targets_left() == 0 and maze.walls.height(passage_door) == 1
}

test "a target can shut the robot in so that only a cancel moves the series on" {
  // The shortcut can open if the robot goes through the door to hide from it.
  var both_doors = maze_of(loop_table, origin, 2, [loop_with_shortcut])
  expect steering.can_move_a_wall(both_doors)

  // But if the same target closes the door, that happens first.
  var maze = maze_of(loop_table, origin, 2, [shortcut_alone, loop_table])
  drive_unsurprised(edit maze, [:wait, :wait, :wait])
  expect maze.walls.height(loop_door) == 2 and maze.pending.list() == [shortcut]
  expect not steering.can_move_a_wall(maze)

  maze.cancel_postponed()
  expect maze.tick(:wait).walls.lowering.list() == [loop_door]
}

test "canceling one change leaves the others pending" {
  (near, far) = (Square { x: 1, y: 0 }, Square { x: 2, y: 0 })
  var maze = maze_of("...", origin, 3, [".##"])
  expect maze.tick(:wait).postponed.all().list() == [near, far]
  expect maze.cancel(near) and not maze.cancel(near)
  expect not maze.cancel(Square { x: -1, y: 64 })
  expect maze.tick(:wait).postponed.all().list() == [far]
}

test "after a cancel, a moving wall finishes, and the next target asks for the change again" {
  (near, hidden) = (Square { x: 1, y: 0 }, Square { x: 3, y: 0 })
  var maze = maze_of("..#.", origin, 2, [".###", ".###"])
  expect maze.tick(:wait).walls.rising.has(hidden) and not maze.cancel(hidden)

  maze.cancel_postponed()
  expect maze.tick(:wait).postponed.all().is_empty()
  frame = maze.tick(:wait)
  expect frame.walls.height(hidden) == 2 and frame.postponed.all().list() == [near]
  expect frame.targets_left == 1
}

test "a wall waits if another that's lowering would uncover it before it stopped" {
  // The robot can see the southeast corner down the east side, and later along the south side.
  (curtain, corner) = (Square { x: 2, y: 4 }, Square { x: 4, y: 4 })
  robot = Robot { square: Square { x: 1, y: 0 }, heading: :west }
  var maze = Maze.new(layout_of("...../.###./.###./.###./..#.."), robot, origin, 6)
  maze.add_target(layout_of("...../.###./.###./.###./....#"))
  expect maze.tick(:wait).walls.lowering.has(curtain)

  drive_unsurprised(edit maze, [:forward, :turn_left])
  frame = maze.tick(:forward)
  expect frame.walls.lowering.has(curtain) and frame.postponed.reason(corner) == :in_sight
}

test "a refusal says why in words, and gives the first reason that applies" {
  exit = Square { x: 2, y: 0 }
  for (rows, travel_ticks, words) in [
    ("#.#", 0, "a wall has to take from 1 to 255 ticks to move"),
    ("#.#", 1, "the robot has to start on floor"),
    (".##", 1, "the exit has to be floor in every layout"),
    (".#.", 1, "the robot has to start with a route to the exit"),
  ] {
    expect refusal_of(() => _ = maze_of(rows, exit, travel_ticks)) == words
  }

  var maze = maze_of("...", exit, 1)
  for (rows, words) in [
    ("..##", "a target has to be the same size as the table"),
    ("../.", "row 1 doesn't match the layout's width"),
    ("../x", "column 0 of row 1 is neither # nor a period"),
  ] {
    expect refusal_of(() => maze.add_target(layout_of(rows))) == words
  }
}

test "a target that changes nothing still takes a tick" {
  var maze = maze_of("...", Square { x: 2, y: 0 }, 1, ["...", "...", "..."])
  expect maze.targets_left() == 3
  for left in [2, 1, 0] {
    expect maze.tick(:wait).targets_left == left
    expect maze.pending.is_empty() and maze.walls.moving().is_empty()
  }
}

test "a change can't be canceled before a tick has begun its target" {
  var maze = maze_of("......", Square { x: 5, y: 0 }, 1, ["#....."])
  expect not maze.cancel(origin)
  maze.cancel_postponed()
  expect maze.targets_left() == 1
  expect maze.tick(:wait).postponed.reason(origin) == :in_reach
}

test "the robot can drive on past the exit, and the walls keep moving" {
  var maze = maze_of("......", Square { x: 2, y: 0 }, 1, ["#....."])
  drive_unsurprised(edit maze, [:forward])
  at_exit = maze.tick(:forward)
  expect at_exit.is_at_exit and at_exit.walls.rising.has(origin)
  expect at_exit.walls.height(origin) == 0

  beyond = maze.tick(:forward)
  expect beyond.robot.square == Square { x: 3, y: 0 } and not beyond.is_at_exit
  expect beyond.walls.height(origin) == 1 and beyond.walls.moving().is_empty()
  expect beyond.targets_left == 0
}
