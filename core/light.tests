import random
import /tests/plain
import /tests/samples
import ./camera
import ./layout { Layout }
import ./robot { Heading, Robot }
import ./squares { Square }
import ./walls { TravelTicks }

const at_origin = Robot { square: Square { x: 0, y: 0 }, heading: :east }

type Forecast { reach: Squares, sight: Squares }

// The robot also sees the square that it stands on.
fn predict(robot: Robot, floor: Squares, ticks: TravelTicks) -> Forecast {
  found = poses.explore(robot, floor, ticks, Squares {}, poses.Guess {})
  var seen = sight(found, floor, Squares { rows: [u64.max_value(); 64] })
  for standing in found.facing { seen = seen.union(standing) }
  Forecast { reach: found.reach, sight: seen }
}

test "turning takes a tick" {
  floor = Layout.parse("...\n...\n...").floor
  below = Square { x: 0, y: 1 }
  expect not predict(at_origin, floor, 1).reach.has(below)
  expect predict(at_origin, floor, 2).reach.has(below)
}

test "the far end of a side passage is hidden until the robot could turn into it" {
  floor = Layout.parse("....\n###.\n###.\n###.\n###.").floor
  far_end = Square { x: 3, y: 4 }
  expect not predict(at_origin, floor, 3).sight.has(far_end)
  expect predict(at_origin, floor, 4).sight.has(far_end)
}

test "what's straight behind the robot is hidden until it could turn around" {
  floor = Layout.parse(".....").floor
  robot = Robot { square: Square { x: 4, y: 0 }, heading: :east }
  expect not predict(robot, floor, 1).sight.has(at_origin.square)
  expect predict(robot, floor, 2).sight.has(at_origin.square)
}

test "a wall hides everything beyond it, however long the robot has" {
  floor = Layout.parse("..#..\n..#..\n..#..").floor
  forecast = predict(at_origin, floor, 255)
  expect forecast.reach.union(forecast.sight).list().all(square => square.x <= 2)
}

fn expect_covers_every_future(layout: Layout, robot: Robot, ticks: TravelTicks) {
  area = layout.area()
  forecast = predict(robot, layout.floor, ticks)
  (futures, touched) = plain.futures(robot, Set.of(layout.floor.list()), ticks)
  expect forecast.reach.intersection(area).list() == area.list().filter(at => touched.has(at))
  for pose in futures {
    view = camera.look(pose, layout.floor, area, robot.square)
    expect view.floor.union(view.walls).without(forecast.sight).is_empty()
  }
}

test "reach is exact, and sight has all that the camera sees in any future" (seed: u64) {
  var rng = random.new(seed)
  (width, height) = samples.any_size(edit rng)
  robot = samples.any_robot(edit rng, width, height)
  (percent, ticks) = (rng.below(50), rng.between(1, 12))
  layout = samples.scattered(edit rng, width, height, percent, [robot.square])
  expect_covers_every_future(layout, robot, ticks)
}

test "the same holds on the largest table" {
  var rng = random.new(2)
  at = each(0, 31, 63)
  robot = Robot { square: Square { x: at, y: at }, heading: each(Heading.all) }
  layout = samples.scattered(edit rng, 64, 64, each(3, 30), [robot.square])
  expect_covers_every_future(layout, robot, each(1, 5))
}

test "sight has no more than the chains of floor that light could follow" (seed: u64) {
  var rng = random.new(seed)
  (width, height) = samples.any_size(edit rng)
  robot = samples.any_robot(edit rng, width, height)
  (percent, ticks) = (rng.below(50), rng.between(1, 6))
  layout = samples.scattered(edit rng, width, height, percent, [robot.square])

  floor = Set.of(layout.floor.list())
  var expected = Set<Square>()
  for pose in plain.futures(robot, floor, ticks).0 {
    expected.add_all(plain.might_see(pose, floor))
  }

  lit = predict(robot, layout.floor, ticks).sight.intersection(layout.area())
  expect lit.list() == layout.area().list().filter(at => expected.has(at))
}
