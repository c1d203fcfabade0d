// Roams the largest table for a long time, with the fastest motors and the slowest, and checks the
// rules at every tick using only what a caller can see.
import maze { Frame, Layout, Maze, MazeError, Robot, Square }
import random
import /bench/staircase
import /demo/carve
import /demo/wander

const exit = Square { x: 61, y: 61 }

fn main() {
  for travel_ticks in [1, 8, 255] { roam(travel_ticks) }

  var hardest = staircase.stuck_maze()
  if not hardest.is_stuck() { panic("the staircase wasn't stuck") }
}

fn roam(travel_ticks: Int) {
  var rng = random.new(travel_ticks)
  robot = Robot { square: Square { x: 1, y: 1 }, heading: :east }
  var table = Maze.new(carve.random_layout(edit rng, 64, 64), robot, exit, travel_ticks)
  var frame = table.tick(:wait), started = 0
  for stretch in 0..10_000 {
    if stretch % 500 == 0 { table.cancel_postponed() }
    if table.targets_left() == 0 { table.add_target(carve.random_layout(edit rng, 64, 64)) }

    for command in wander.next_commands(edit rng, frame.view) {
      was_moving = frame.walls.moving()
      frame = table.tick(command)
      moving = frame.walls.moving()
      started += moving.without(was_moving).count()

      seen = frame.view.floor.union(frame.view.walls)
      if not seen.intersection(moving.union(was_moving)).is_empty() {
        panic("a wall moved in view")
      }

      if not has_route(frame) { panic("the robot was cut off") }
    }
  }

  if started < 4096 { panic("only {started} walls moved") }
}

// A new maze is refused unless it has a route.
fn has_route(frame: Frame) -> Bool {
  layout = Layout.from_wall_rows(64, frame.walls.floor.rows.map(row => ~row))
  _ = Maze.new(layout, frame.robot, exit, 1) catch MazeError(_) { return false }
  true
}
