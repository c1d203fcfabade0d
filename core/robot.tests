import ./layout { Layout }

test "the robot drives around a pillar" {
  floor = Layout.parse("...\n.#.\n...").floor
  start = Robot { square: Square { x: 0, y: 0 }, heading: :east }
  var robot = copy start, corners = List<(Int, Int)>()
  for _ in 0..4 {
    expect robot.obey(:forward, floor) and robot.obey(:forward, floor)
    expect robot.obey(:turn_right, floor) and robot.obey(:wait, floor)
    corners.push((robot.square.x, robot.square.y))
  }

  expect corners == [(2, 0), (2, 2), (0, 2), (0, 0)] and robot == start
}

test "the robot backs up without turning" {
  floor = Layout.parse("..").floor
  var robot = Robot { square: Square { x: 0, y: 0 }, heading: :north }
  expect robot.obey(:turn_left, floor) and robot.obey(:back, floor)
  expect robot == Robot { square: Square { x: 1, y: 0 }, heading: :west }
}

test "a wall or the rim stops the robot" {
  start = Robot { square: Square { x: 0, y: 0 }, heading: each(Heading.all) }
  var robot = copy start
  expect not robot.obey(each(Command.forward, Command.back), Layout.parse(".#\n#.").floor)
  expect robot == start
}

test "offsets are from the robot's own point of view" {
  square = Square { x: 5, y: 5 }
  expect Heading.all.map(heading => Robot { square, heading }.offset(2, 1))
    == [Square { x: 6, y: 3 }, Square { x: 7, y: 6 }, Square { x: 4, y: 7 }, Square { x: 3, y: 4 }]
}
