import random
import /tests/plain
import /tests/reference
import /tests/samples
import ./layout { Layout }
import ./robot { Command }

// The walls stay put, and a change is dropped once it's hidden, as if it had been made.
test "what's remembered through a long walk never changes a forecast" (seed: u64) {
  set_time_limit(120s)
  var rng = random.new(seed)
  (width, height) = (samples.any_side(edit rng), samples.any_side(edit rng))
  var robot = samples.any_robot(edit rng, width, height)
  (percent, ticks) = (rng.below(25), rng.between(1, 24))
  layout = samples.scattered(edit rng, width, height, percent, [robot.square])
  walls = Walls.new(layout, ticks)

  var forecaster = Forecaster.new(), pending = layout.area()
  for _ in 0..150 {
    command = if rng.below(2) == 0 { :forward } else { Command.all[rng.below(Command.all.size)] }
    next = plain.attempt(robot, command)
    if layout.floor.has(next.square) { robot = next }

    forecaster.count_tick()
    found = forecaster.predict(robot, walls, pending)
    expected = reference.predict(robot, layout.floor, ticks)
    expect found.in_reach == pending.intersection(expected.reach)
    expect found.in_sight == pending.intersection(expected.sight).without(expected.reach)
    pending = found.all()
  }
}

// A wait lets the forecaster count on sight for some ticks, and the robot then uses up just those.
test "a square that's long been in sight is hidden as soon as the robot drives off" {
  walls = Walls.new(Layout.parse("..........\n" + ".#########\n".repeat(20)), 8)
  far_end = Squares.of(Square { x: 0, y: 20 })
  var forecaster = Forecaster.new()
  for x in List.filled(each(30..50), 5) + [6, 7, 8] {
    forecaster.count_tick()
    found = forecaster.predict(Robot { square: Square { x, y: 0 }, heading: :east }, walls, far_end)
    expect found.in_sight.is_empty() == (x == 8)
  }
}

test "a moving wall can only be caught in the ticks that it has left" {
  var walls = Walls.new(Layout.parse(each("......", "#.....")), 3)
  walls.start(Squares.of(Square { x: 0, y: 0 }))
  (far_end, beside) = (Square { x: 5, y: 0 }, Square { x: 1, y: 0 })
  for ticks_left in reverse 0..4 {
    // Turning around takes two ticks, and a quarter turn or a step back takes one.
    expect could_catch_a_wall(Robot { square: far_end, heading: :east }, walls) == (ticks_left >= 2)
    for robot in [
      Robot { square: far_end, heading: :north },
      Robot { square: beside, heading: :east },
    ] {
      expect could_catch_a_wall(robot, walls) == (ticks_left >= 1)
    }

    _ = walls.advance()
  }
}

test "a lowering wall that stops first can uncover another, and a rising one can't" {
  robot = Robot { square: Square { x: 0, y: 0 }, heading: :west }
  is_lowering = each(true, false)
  var walls = Walls.new(Layout.parse(if is_lowering { "...#..." } else { "......." }), 2)
  walls.start(Squares.of(Square { x: 3, y: 0 }))
  _ = walls.advance()
  expect not could_catch_a_wall(robot, walls)
  walls.start(Squares.of(Square { x: 6, y: 0 }))
  expect could_catch_a_wall(robot, walls) == is_lowering
}
