import random
import /tests/plain
import /tests/samples
import ./layout { Layout }
import ./robot { Heading }

fn expect_plain_poses(layout: Layout, robot: Robot, ticks: TravelTicks, likely_rows: u64) {
  found = explore(robot, layout.floor, ticks, Squares {}, Guess { rows: likely_rows })
  (futures, touched) = plain.futures(robot, Set.of(layout.floor.list()), ticks)
  area = layout.area()
  expect found.reach.intersection(area).list() == area.list().filter(at => touched.has(at))
  expect found.facing.sum(set => set.count()) == futures.size
  for pose in futures {
    expect found.facing[Int(pose.heading)].has(pose.square)
    expect squares.has_bit(found.extent.rows, pose.square.y)
  }
}

test "the poses are those of a plain search, whichever rows were expected" (seed: u64) {
  var rng = random.new(seed)
  (width, height) = (rng.between(1, 8), samples.any_side(edit rng))
  robot = samples.any_robot(edit rng, width, height)
  (percent, ticks) = (rng.below(35), samples.any_travel_ticks(edit rng))
  layout = samples.scattered(edit rng, width, height, percent, [robot.square])
  likely_rows = u64(1) << rng.below(height)
  expect_plain_poses(layout, robot, ticks, likely_rows)
}

test "a robot that just gets to the edge of the searched rows is followed past it" {
  column = Layout.parse(".\n".repeat(64))
  robot = Robot { square: Square { x: 0, y: each(0, 9, 31, 63) }, heading: each(Heading.all) }
  expect_plain_poses(column, robot, each(1..20), 0)
}

test "a search only stops early if the goal is in reach with that many ticks to spare" (seed: u64) {
  var rng = random.new(seed)
  (width, height) = (rng.between(1, 8), samples.any_side(edit rng))
  robot = samples.any_robot(edit rng, width, height)
  (percent, ticks) = (rng.below(25), samples.any_travel_ticks(edit rng))
  floor = samples.scattered(edit rng, width, height, percent, [robot.square]).floor
  var goal = Squares {}
  for _ in 0..rng.between(1, 3) { goal.add(samples.any_square(edit rng, width, height)) }

  guess = Guess { most_spare_ticks: u8(rng.below(256)) }
  found = explore(robot, floor, ticks, goal, guess)
  spare = found.extent.spare_ticks
  (_, touched) = plain.futures(robot, Set.of(floor.list()), ticks - spare)
  for square in goal.list() {
    expect found.reach.has(square) == touched.has(square)
    expect spare == 0 or touched.has(square)
  }
}

test "a goal that's close by leaves most of the ticks to spare" {
  robot = Robot { square: Square { x: 0, y: 0 }, heading: :east }
  goal = Squares.of(Square { x: 3, y: 0 })
  found = explore(robot, Layout.parse("...#").floor, 21, goal, Guess { most_spare_ticks: 255 })
  expect found.extent.spare_ticks == 18
}
