// Plays random games beside a plain model of the table, and checks each rule at every tick.
import random { Rng }
import /maze { CarryError, Command, Heading, Maze, Robot, Verdict }
import ./game { Game }
import ./plain
import ./samples

// The robot mostly drives forward, so that it gets somewhere.
fn any_command(edit rng: Rng) -> Command {
  if rng.below(3) == 0 { :forward } else { Command.all[rng.below(Command.all.size)] }
}

test "every rule holds at every tick of a random game" (seed: u64) {
  var rng = random.new(seed)
  (width, height) = samples.any_size(edit rng)
  travel_ticks = rng.between(1, 5)
  var game = Game.new(edit rng, width, height, travel_ticks)
  for _ in 0..30 {
    game.meddle(edit rng)
    game.meddle_with_memory(edit rng)
    game.tick(any_command(edit rng))
  }
}

// A random robot seldom heads straight for a moving wall, so this tries every way of steering. It
// uses the real camera, which is checked against plain geometry elsewhere.
fn expect_no_steering_catches_a_wall(maze: Maze, ticks_left: Int) {
  if ticks_left == 0 { return }

  moving = maze.walls.moving()
  for command in Command.all {
    expect not moving.has(plain.attempt(maze.robot, command).square)
    var future = copy maze
    view = future.tick(command).view
    expect view.floor.union(view.walls).intersection(moving).is_empty()
    expect_no_steering_catches_a_wall(future, ticks_left - 1)
  }
}

// Returns a maze that's a few ticks into a target. Its motors are fast enough to try all steering.
fn maze_under_way(edit rng: Rng) -> Maze {
  travel_ticks = rng.between(1, 3)
  var maze = Game.new(edit rng, 9, 9, travel_ticks).maze
  maze.add_target(samples.scattered(edit rng, 9, 9, 35, [maze.exit]))
  for _ in 0..rng.between(1, 4) { _ = maze.tick(any_command(edit rng)) }
  maze
}

test "no way of steering sees or touches a moving wall" (seed: u64) {
  var rng = random.new(seed)
  maze = maze_under_way(edit rng)
  expect_no_steering_catches_a_wall(maze, maze.walls.full_height)
}

test "no way of steering sees or touches a moving wall after a carry" (seed: u64) {
  var rng = random.new(seed)
  var maze = maze_under_way(edit rng)
  for _ in 0..20 {
    _ = maze.carry(samples.any_robot(edit rng, 9, 9)) catch _ { continue }
    expect_no_steering_catches_a_wall(maze, maze.walls.full_height)
  }
}

// A wall that's lowering seldom uncovers another in time to matter, so this plays many more games,
// with a restless robot on tables where there's room to hide.
test "every rule holds while the robot roams a cluttered table" {
  set_time_limit(120s)
  var rng = random.new(each(0..100))
  travel_ticks = rng.between(2, 4)
  var game = Game.new(edit rng, 10, 10, travel_ticks)
  for _ in 0..60 {
    game.meddle(edit rng)
    game.meddle_with_memory(edit rng)
    game.tick(Command.all[rng.between(1, 4)])
  }
}

// The robot has to come across a change before it can be lost, so these games are longer.
test "every rule holds after the plan goes out of date, which gives each verdict many times" {
  set_time_limit(120s)
  var rng = random.new(1), verdicts = List<Verdict>()
  for _ in 0..150 {
    var game = Game.new(edit rng, 8, 8, 1)
    game.show_plan()
    for _ in 0..100 {
      game.meddle(edit rng)
      game.meddle_with_memory(edit rng)
      game.tick(any_command(edit rng))
      verdicts.push(game.maze.bearings().verdict)
    }
  }

  for verdict in Verdict.all { expect verdicts.count(given => given == verdict) >= 10 }
}

test "every rule holds while the robot is carried about, which gives each answer many times" {
  set_time_limit(120s)
  var rng = random.new(1), answers = List<CarryError?>(), carried_while_moving = 0
  for _ in 0..200 {
    (width, height) = samples.any_size(edit rng)
    travel_ticks = rng.between(1, 5)
    var game = Game.new(edit rng, width, height, travel_ticks)
    for _ in 0..40 {
      game.meddle(edit rng)
      game.meddle_with_memory(edit rng)
      for _ in 0..rng.below(4) {
        answer = game.carry(samples.any_robot(edit rng, width + 1, height))
        answers.push(answer)
        if answer is none and not game.table.motors.is_empty() { carried_while_moving += 1 }
      }

      game.tick(any_command(edit rng))
    }
  }

  expect carried_while_moving >= 100
  for why in CarryError.all { expect answers.count(answer => answer == why) >= 100 }
}

test "every rule holds while later targets are dropped, with walls moving, stuck or neither" {
  set_time_limit(120s)
  var rng = random.new(1), while_moving = 0, while_stuck = 0, while_settled = 0
  for _ in 0..200 {
    (width, height) = samples.any_size(edit rng)
    travel_ticks = rng.between(1, 5)
    var game = Game.new(edit rng, width, height, travel_ticks)
    for _ in 0..40 {
      game.meddle(edit rng)
      if rng.below(5) == 0 and game.drop_later_targets() > 0 {
        while_moving += Int(not game.table.motors.is_empty())
        while_stuck += Int(game.maze.is_stuck())
        while_settled += Int(game.table.is_settled())
      }

      if rng.below(4) == 0 { _ = game.carry(samples.any_robot(edit rng, width, height)) }
      game.tick(any_command(edit rng))
    }
  }

  expect while_moving >= 50 and while_stuck >= 50 and while_settled >= 50
}

test "any series can be ended, and the robot then carried to any floor with a route" (seed: u64) {
  set_time_limit(120s)
  var rng = random.new(seed)
  travel_ticks = rng.between(1, 4)
  var game = Game.new(edit rng, 8, 8, travel_ticks)
  for _ in 0..rng.between(1, 12) {
    game.meddle(edit rng)
    game.tick(any_command(edit rng))
  }

  _ = game.drop_later_targets()
  game.cancel_postponed()
  for _ in 0..travel_ticks {
    _ = game.carry(samples.any_robot(edit rng, 8, 8))
    game.tick(any_command(edit rng))
  }

  expect game.maze.targets_left() == 0 and game.maze.walls.moving().is_empty()
  floor = game.table.floor()
  for square in floor {
    refusal = game.carry(Robot { square, heading: Heading.all[rng.below(4)] })
    expect (refusal is none) == plain.has_route(floor, square, game.table.exit)
  }
}
