// Checks when a maze says that it's stuck.
import random { Rng }
import /maze { Command, Layout, Maze, Robot, Square }
import /support/carve
import /support/staircase
import ./drawn {
  closed_passage, layout_of, loop_door, loop_table, loop_with_shortcut, maze_of, open_passage,
  origin, passage_door, shortcut, shortcut_alone,
}
import ./playing { Playable, play }
import ./samples
import ./steering

test "a maze is stuck from when its last wall stops until a cancel" {
  var maze = maze_of(loop_table, origin, 2, [shortcut_alone, loop_table])
  expect not maze.is_stuck()
  for _ in 0..2 {
    expect maze.tick(:wait).walls.rising.list() == [loop_door] and not maze.is_stuck()
  }

  for command in [Command.wait, Command.wait, Command.forward] {
    expect maze.tick(command).postponed.all().list() == [shortcut] and maze.is_stuck()
  }

  maze.cancel_postponed()
  expect not maze.is_stuck()
  frame = maze.tick(:wait)
  expect frame.postponed.all().list() == [loop_door] and frame.targets_left == 1
}

test "it isn't stuck while the robot merely lingers" {
  var maze = maze_of(loop_table, origin, 2, [loop_with_shortcut])
  for _ in 0..501 {
    frame = maze.tick(:wait)
    expect frame.postponed.reason(shortcut) == :in_sight
    expect frame.walls.moving().is_empty() and not maze.is_stuck()
  }
}

test "it's stuck if the robot can always turn around in time" {
  exit = Square { x: 5, y: 0 }
  var fast = maze_of("......", exit, 1, ["#....."]), slow = maze_of("......", exit, 2, ["#....."])
  _ = fast.tick(:wait)
  _ = slow.tick(:wait)
  expect not fast.is_stuck() and slow.is_stuck()

  _ = fast.tick(:forward)
  expect fast.tick(:forward).walls.rising.list() == [origin]
}

test "a far wall on an empty table is stuck with motors of 2, but not of 1" {
  (corner, travel_ticks) = (Square { x: 4, y: 4 }, each(1, 2))
  above = "...../".repeat(4)
  var maze = maze_of("{above}.....", origin, travel_ticks, ["{above}....#"])
  expect maze.tick(:wait).postponed.reason(corner) == :in_sight
  expect maze.is_stuck() == (travel_ticks == 2)
}

// A maze is only stuck if none of its pending changes can start, so this asks for them all at once.
test "no wall can rise on an empty table with motors of 2 or more" {
  (side, travel_ticks) = (each(5, 64), each(2, 3, 255))
  var walls = List.filled(side, u64.max_value() >> (64 - side))
  walls[0] ^= 1
  empty = Layout.from_wall_rows(side, List.filled(side, u64(0)))
  var maze = Maze.new(empty, Robot { square: origin, heading: :east }, origin, travel_ticks)
  maze.add_target(Layout.from_wall_rows(side, walls))
  expect maze.tick(:wait).postponed.all().count() == side * side - 1 and maze.is_stuck()
}

test "a door on the last route isn't stuck if the robot can hide beyond it" {
  var maze = maze_of(open_passage, Square { x: 2, y: 4 }, 1, [closed_passage])
  expect maze.tick(:wait).postponed.reason(passage_door) == :on_last_route
  expect not maze.is_stuck()
}

test "a door on the last route is stuck if the robot can't hide beyond it" {
  var maze = maze_of(".../##./##./##.", Square { x: 2, y: 3 }, 1, [".../##./###/##."])
  expect maze.tick(:wait).postponed.reason(Square { x: 2, y: 2 }) == :on_last_route
  expect maze.is_stuck()
}

test "a cancel counts at once, either way, and a new target doesn't count" {
  var maze = maze_of("......", Square { x: 5, y: 0 }, 1, ["#...#."])
  _ = maze.tick(:wait)
  expect not maze.is_stuck()
  expect maze.cancel(origin) and maze.is_stuck()
  maze.add_target(layout_of("......"))
  expect maze.is_stuck()
  expect maze.cancel(Square { x: 4, y: 0 }) and not maze.is_stuck()
}

test "a maze with no target isn't stuck" {
  var maze = maze_of(".", origin, 255)
  expect not maze.is_stuck()
  _ = maze.tick(:wait)
  expect not maze.is_stuck()
}

// One maze is asked after each thing that's done to it, and its twin never is.
type Twins { asked: Maze, unasked: Maze, times_stuck: Int = 0, times_waiting: Int = 0 }

fn Twins.ask(edit self) {
  is_stuck = @asked.is_stuck()
  expect is_stuck == steering.is_stuck(@unasked)
  if is_stuck {
    @times_stuck += 1
  } else if not @asked.pending.is_empty() and @asked.walls.moving().is_empty() {
    @times_waiting += 1
  }
}

Twins is Playable {
  fn played(self) -> read Maze { @asked }
  fn stretches_per_cancel(self) -> Int { 5 }

  fn add_target(edit self, target: Layout) {
    @asked.add_target(target)
    @unasked.add_target(target)
    @ask()
  }

  fn tick(edit self, command: Command) {
    expect @asked.tick(command) == @unasked.tick(command)
    @ask()
  }

  fn cancel(edit self, square: Square) {
    expect @asked.cancel(square) and @unasked.cancel(square)
    @ask()
  }

  fn cancel_postponed(edit self) {
    @asked.cancel_postponed()
    @unasked.cancel_postponed()
    @ask()
  }
}

test "the answer is what trying every way of steering finds, and changes no frame" (seed: u64) {
  set_time_limit(120s)
  var rng = random.new(seed)
  (width, height) = samples.any_size(edit rng)
  robot = samples.any_robot(edit rng, width, height)
  exit = samples.any_square(edit rng, width, height)
  layout = samples.joined(edit rng, width, height, robot.square, exit)
  maze = Maze.new(layout, robot, exit, rng.between(1, 8))
  var twins = Twins { asked: maze, unasked: maze }
  play(edit twins, edit rng, 30, (edit rng_now) => {
    percent = rng_now.between(15, 60)
    samples.scattered(edit rng_now, width, height, percent, [exit])
  })
}

test "a carry never changes the answer" (seed: u64) {
  set_time_limit(120s)
  var rng = random.new(seed)
  robot = Robot { square: Square { x: 1, y: 1 }, heading: :east }
  layout = carve.random_layout(edit rng, 9, 7)
  maze = Maze.new(layout, robot, Square { x: 7, y: 5 }, rng.between(1, 12))
  var twins = Twins { asked: maze, unasked: maze }
  for _ in 0..15 {
    play(edit twins, edit rng, 2, (edit rng_now) => carve.random_layout(edit rng_now, 9, 7))
    was_stuck = twins.asked.is_stuck()
    to = samples.any_robot(edit rng, 9, 7)
    arrival = twins.asked.carry(to) catch _ { continue }
    expect twins.unasked.carry(to) == arrival and twins.asked.is_stuck() == was_stuck
    twins.ask()
  }
}

// Here most doors are on the last route from somewhere.
test "the same is true in a series of carved mazes, which gives both answers many times" {
  set_time_limit(120s)
  var rng = random.new(1), times_stuck = 0, times_waiting = 0
  robot = Robot { square: Square { x: 1, y: 1 }, heading: :east }
  for travel_ticks in [2, 5, 12, 20, 32] {
    layout = carve.random_layout(edit rng, 11, 9)
    maze = Maze.new(layout, robot, Square { x: 9, y: 7 }, travel_ticks)
    var twins = Twins { asked: maze, unasked: maze }
    play(edit twins, edit rng, 600, (edit rng_now) => carve.random_layout(edit rng_now, 11, 9))
    times_stuck += twins.times_stuck
    times_waiting += twins.times_waiting
  }

  expect times_stuck >= 100 and times_waiting >= 100
}

test "no steering moves a wall of the staircase, which is stuck" {
  set_time_limit(120s)
  var maze = staircase.stuck_maze()
  expect maze.pending.count() == 42 and maze.is_stuck() and steering.is_stuck(maze)
}

// One change at a time is asked for near the exit, so that it can't start from there.
test "the answer is right on the largest table, for fast motors and slow ones" {
  set_time_limit(120s)
  travel_ticks = each(3, 40, 90, 255)
  var rng = random.new(travel_ticks)
  exit = samples.any_square(edit rng, 64, 64)
  percent = each(5, 38)
  layout = samples.scattered(edit rng, 64, 64, percent, [exit])
  for _ in 0..3 {
    var walls = layout.floor.rows.map(row => ~row)
    walls[exit.y ^ rng.below(8)] ^= u64(1) << (exit.x ^ rng.between(1, 7))
    var maze = Maze.new(layout, Robot { square: exit, heading: :east }, exit, travel_ticks)
    maze.add_target(Layout.from_wall_rows(64, walls))
    _ = maze.tick(:wait)
    expect maze.is_stuck() == steering.is_stuck(maze)
  }
}
