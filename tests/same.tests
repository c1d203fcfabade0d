// Plays games on large tables beside the untuned controller, and expects the very same frames.
import random { Rng }
import /maze { CarryError, Command, Frame, Layout, Maze, Postponed, Robot, Square, Squares }
import /support/carve
import /support/rooms
import ./plain
import ./playing { Playable, play }
import ./reference
import ./samples

type Motor { square: Square, is_rising: Bool, ticks_left: Int }

// Works out each tick from nothing but the state of the table.
type Untuned {
  robot: Robot,
  exit: Square,
  travel_ticks: Int,
  floor: Squares,
  motors: List<Motor> = [],
  pending: Squares = Squares {},
  targets: Deque<Squares> = Deque(),
}

fn Untuned.moving(self, is_rising: Bool) -> Squares {
  var moving = Squares {}
  for motor in @motors {
    if motor.is_rising == is_rising { moving.add(motor.square) }
  }

  moving
}

fn Untuned.is_settled(self) -> Bool { @pending.is_empty() and @motors.is_empty() }

fn Untuned.tick(edit self, command: Command) -> Postponed {
  next = plain.attempt(@robot, command)
  if @floor.has(next.square) { @robot = next }

  for edit motor in @motors {
    motor.ticks_left -= 1
    if motor.ticks_left == 0 and not motor.is_rising { @floor.add(motor.square) }
  }

  @motors.retain(motor => motor.ticks_left > 0)
  if @is_settled() and @targets.pop_front() is some(target) {
    @pending = target.without(@floor).union(@floor.without(target))
  }

  forecast = reference.predict(@robot, @floor.union(@moving(false)), @travel_ticks)
  hidden = @pending.without(forecast.reach).without(forecast.sight)
  kept = reference.fewest_to_keep(@floor, hidden.intersection(@floor), @robot.square, @exit)
  postponed = Postponed {
    in_reach: @pending.intersection(forecast.reach),
    in_sight: @pending.intersection(forecast.sight).without(forecast.reach),
    on_last_route: kept,
  }

  for square in hidden.without(kept).list() {
    @motors.push(Motor { square, is_rising: @floor.has(square), ticks_left: @travel_ticks })
    @floor.remove(square)
    @pending.remove(square)
  }

  postponed
}

// Makes a forecast for each number of ticks that a motor has left.
fn Untuned.could_catch_a_wall(self, robot: Robot) -> Bool {
  for ticks in Set.of(@motors.map(motor => motor.ticks_left)) {
    var open = copy @floor
    for motor in @motors {
      if not motor.is_rising and motor.ticks_left < ticks { open.add(motor.square) }
    }

    forecast = reference.predict(robot, open, ticks)
    exposed = forecast.reach.union(forecast.sight)
    if @motors.any(motor => motor.ticks_left == ticks and exposed.has(motor.square)) { return true }
  }

  false
}

// Returns false if the carry is refused.
fn Untuned.carry(edit self, to: Robot) -> Bool {
  if not plain.has_route(Set.of(@floor.list()), to.square, @exit) or @could_catch_a_wall(to) {
    return false
  }

  @robot = to
  true
}

fn Untuned.check_report(self, frame: Frame) {
  expect frame.robot == @robot and frame.targets_left == @targets.size + Int(not @is_settled())
  expect frame.walls.floor == @floor
  expect frame.walls.rising == @moving(true) and frame.walls.lowering == @moving(false)
  for motor in @motors {
    height = if motor.is_rising { @travel_ticks - motor.ticks_left } else { motor.ticks_left }
    expect frame.walls.height(motor.square) == height
  }

  seen = reference.seen(@robot, @floor).intersection(frame.walls.area)
  expect frame.view.floor == seen.intersection(@floor) and frame.view.walls == seen.without(@floor)
}

type Pair { maze: Maze, untuned: Untuned }

fn Pair.new(layout: Layout, robot: Robot, exit: Square, travel_ticks: Int) -> Pair {
  Pair {
    maze: Maze.new(layout, robot, exit, travel_ticks),
    untuned: Untuned { robot, exit, travel_ticks, floor: layout.floor },
  }
}

Pair is Playable {
  fn played(self) -> read Maze { @maze }
  fn stretches_per_cancel(self) -> Int { 8 }

  fn add_target(edit self, target: Layout) {
    @maze.add_target(target)
    @untuned.targets.push_back(target.floor)
  }

  fn tick(edit self, command: Command) {
    frame = @maze.tick(command)
    expect frame.postponed == @untuned.tick(command)
    @untuned.check_report(frame)
  }

  fn cancel(edit self, square: Square) {
    expect @maze.cancel(square)
    @untuned.pending.remove(square)
  }

  fn cancel_postponed(edit self) {
    @maze.cancel_postponed()
    @untuned.pending = Squares {}
  }
}

fn Pair.carry(edit self, to: Robot) {
  is_carried = {
    _ = @maze.carry(to)
    true
  } catch CarryError(_) {
    false
  }

  expect is_carried == @untuned.carry(to)
}

fn lab_layout(edit rng: Rng, side: Int) -> Layout {
  if side == 64 { rooms.random_layout(edit rng) } else { carve.random_layout(edit rng, side, side) }
}

test "the lab's trials get the untuned controller's frames" {
  set_time_limit(120s)
  (side, travel_ticks) = (each(21, 63, 64), each(4, 12, 32, 120))
  var rng = random.new(side * travel_ticks)
  middle = (side / 2) | 1
  square = Square { x: middle, y: middle }
  layout = lab_layout(edit rng, side)
  var pair = Pair.new(layout, Robot { square, heading: :east }, Square { x: 1, y: 1 }, travel_ticks)
  play(edit pair, edit rng, 80, (edit rng_now) => lab_layout(edit rng_now, side))
}

test "scattered walls of any size get the untuned controller's frames" (seed: u64) {
  set_time_limit(120s)
  var rng = random.new(seed)
  (width, height) = (samples.any_side(edit rng), samples.any_side(edit rng))
  robot = samples.any_robot(edit rng, width, height)
  exit = samples.any_square(edit rng, width, height)
  travel_ticks = samples.any_travel_ticks(edit rng)
  layout = samples.joined(edit rng, width, height, robot.square, exit)
  var pair = Pair.new(layout, robot, exit, travel_ticks)
  play(edit pair, edit rng, 10, (edit rng_now) => {
    percent = rng_now.below(70)
    samples.scattered(edit rng_now, width, height, percent, [exit])
  })
}

test "a robot that's carried about the lab's tables gets the untuned controller's frames" {
  set_time_limit(120s)
  (side, travel_ticks) = (each(21, 63, 64), each(4, 12, 32, 255))
  var rng = random.new(side * travel_ticks)
  corner = Square { x: 1, y: 1 }
  layout = lab_layout(edit rng, side)
  var pair = Pair.new(layout, Robot { square: corner, heading: :east }, corner, travel_ticks)
  for _ in 0..60 {
    play(edit pair, edit rng, 2, (edit rng_now) => lab_layout(edit rng_now, side))
    pair.carry(samples.any_robot(edit rng, side, side))

    // While walls are moving, the robot can seldom be set down far from where it was.
    Square { x, y } = pair.maze.robot.square
    near = samples.any_robot(edit rng, 7, 7)
    pair.carry(Robot {
      ..near,
      square: Square { x: x + near.square.x - 3, y: y + near.square.y - 3 },
    })
  }
}
