// Roams the largest table for a long time, with the fastest motors and the slowest, and checks the
// rules using only what a caller can see. It does so at every tick, except for the ways home.
import maze {
  Bearings, CarryError, Frame, Heading, Layout, Maze, MazeError, Robot, Square, Squares, Surprises,
  View,
}
import random { Rng }
import /support/carve
import /support/staircase
import /support/wander
import /support/zigzag

const exit = Square { x: 61, y: 61 }

fn main() {
  for travel_ticks in [1, 8, 255] {
    roam(travel_ticks, is_carried: false)
    roam(travel_ticks, is_carried: true)
    end_a_long_series(travel_ticks)
  }

  var hardest = staircase.stuck_maze()
  if not hardest.is_stuck() { panic("the staircase wasn't stuck") }

  longest = zigzag.longest_maze()
  check_ways_home(longest)
  if longest.bearings()
      != Bearings { verdict: :on_course, true_steps: 2646, remembered_steps: 2646 } {
    panic("the zigzag's bearings were wrong")
  }
}

fn roam(travel_ticks: Int, is_carried: Bool) {
  var rng = random.new(travel_ticks)
  robot = Robot { square: Square { x: 1, y: 1 }, heading: :east }
  var table = Maze.new(carve.random_layout(edit rng, 64, 64), robot, exit, travel_ticks)
  var frame = table.tick(:wait), started = 0, carries = 0
  for stretch in 0..10_000 {
    if stretch % 500 == 0 { table.cancel_postponed() }
    if stretch % 1000 == 100 { table.show_plan() }
    if stretch % 1000 == 900 { table.forget() }
    if table.targets_left() == 0 { table.add_target(carve.random_layout(edit rng, 64, 64)) }
    if is_carried and stretch % 5 == 0 and carry_anywhere(edit table, edit rng) { carries += 1 }

    for command in wander.next_commands(edit rng, table.view()) {
      was_moving = frame.walls.moving()
      wrong = table.misremembered()
      frame = table.tick(command)
      moving = frame.walls.moving()
      started += moving.without(was_moving).count()

      check_sight(frame.view, frame.surprises, moving.union(was_moving), wrong)
      if not has_route(frame) { panic("the robot was cut off") }
    }

    if stretch % 20 == 0 { check_ways_home(table) }
  }

  if started < 4096 { panic("only {started} walls moved") }
  if is_carried and carries < 100 { panic("only {carries} carries were allowed") }
}

fn end_a_long_series(travel_ticks: Int) {
  var rng = random.new(travel_ticks)
  robot = Robot { square: Square { x: 1, y: 1 }, heading: :east }
  layouts = List.filled_by(3, _ => carve.random_layout(edit rng, 64, 64))
  var table = Maze.new(layouts[0], robot, exit, travel_ticks)
  for i in 1..=100_000 { table.add_target(layouts[i % 3]) }
  if table.tick(:wait).walls.moving().is_empty() { panic("the series didn't begin") }

  if table.drop_later_targets() != 99_999 { panic("the wrong number of targets went") }
  table.cancel_postponed()
  for _ in 0..travel_ticks { _ = table.tick(:wait) }
  if table.targets_left() != 0 { panic("the series didn't end") }
  for square in table.true_way_home() { _ = table.carry(Robot { square, heading: :north }) }
}

// Returns false if the carry is refused.
fn carry_anywhere(edit table: Maze, edit rng: Rng) -> Bool {
  square = Square { x: rng.below(64), y: rng.below(64) }
  wrong = table.misremembered()
  arrival = table.carry(Robot { square, heading: Heading.all[rng.below(4)] }) catch CarryError(_) {
    return false
  }

  check_sight(arrival.view, arrival.surprises, table.walls.moving(), wrong)
  true
}

// Checks what a tick or a carry showed, given the squares that the robot had wrong before it.
fn check_sight(view: View, surprises: Surprises, moving: Squares, wrong: Squares) {
  seen = view.floor.union(view.walls)
  if not seen.intersection(moving).is_empty() { panic("a moving wall was in view") }

  // The robot never sees a wall stop, so it was already wrong about all that surprises it.
  if surprises.found_open.union(surprises.found_closed) != wrong.intersection(seen) {
    panic("the surprises weren't the mistakes that the robot saw")
  }
}

fn check_ways_home(table: Maze) {
  bearings = table.bearings()
  if steps_home(table, table.true_way_home(), table.walls.floor) != bearings.true_steps
      or table.remembered_way_home().map(way => steps_home(table, way, table.memory.floor))
        != bearings.remembered_steps {
    panic("a way home wasn't as long as the bearings said")
  }
}

// Follows a way from the robot to the exit, and returns its length.
fn steps_home(table: Maze, way: [Square], floor: Squares) -> Int {
  if way.first() != table.robot.square or way.last() != table.exit {
    panic("a way didn't lead home")
  }

  for i in 1..way.size {
    stride = (way[i].x - way[i - 1].x).abs() + (way[i].y - way[i - 1].y).abs()
    if stride != 1 or not floor.has(way[i]) { panic("a way left the floor") }
  }

  way.size - 1
}

// A new maze is refused unless it has a route.
fn has_route(frame: Frame) -> Bool {
  layout = Layout.from_wall_rows(64, frame.walls.floor.rows.map(row => ~row))
  _ = Maze.new(layout, frame.robot, exit, 1) catch MazeError(_) { return false }
  true
}
