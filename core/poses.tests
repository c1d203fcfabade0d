import random
import /tests/plain
import /tests/samples
import ./layout { Layout }

fn expect_plain_poses(layout: Layout, robot: Robot, ticks: TravelTicks, likely_rows: u64) {
  found = explore(robot, layout.floor, ticks, likely_rows)
  (futures, touched) = plain.futures(robot, Set.of(layout.floor.list()), ticks)
  area = layout.area()
  expect found.reach.intersection(area).list() == area.list().filter(at => touched.has(at))
  expect found.facing.sum(set => set.count()) == futures.size
  for pose in futures {
    expect found.facing[Int(pose.heading)].has(pose.square)
    expect squares.has_bit(found.rows, pose.square.y)
  }
}

test "the poses are those of a plain search, whichever rows were expected" (seed: u64) {
  var rng = random.new(seed)
  (width, height) = (rng.between(1, 8), samples.any_side(edit rng))
  robot = samples.any_robot(edit rng, width, height)
  (percent, ticks) = (rng.below(35), samples.any_travel_ticks(edit rng))
  layout = samples.scattered(edit rng, width, height, percent, [robot.square])
  likely_rows = u64(1) << rng.below(height)
  expect_plain_poses(layout, robot, ticks, likely_rows)
}

test "a robot that just gets to the edge of the searched rows is followed past it" {
  column = Layout.parse(".\n".repeat(64))
  robot = Robot { square: Square { x: 0, y: each(0, 9, 31, 63) }, heading: each(Heading.all) }
  expect_plain_poses(column, robot, each(1..20), 0)
}
