// Checks how a caller ends a series, and puts the robot back at the start.
import /maze { Maze, Robot, Square }
import ./drawn { drive_unsurprised, layout_of, maze_of, origin }

const start = Robot { square: origin, heading: :east }

// The robot is at the exit, while 100 targets close and open (7, 0) in turn. The first has begun.
fn restless_maze() -> Maze {
  below = "/######.#/######../#######."
  exit = Square { x: 7, y: 3 }
  var maze = maze_of("........{below}", exit, 2, [])
  _ = maze.carry(Robot { square: exit, heading: :south })
  for _ in 0..50 {
    for top in [".......#", "........"] { maze.add_target(layout_of(top + below)) }
  }

  _ = maze.tick(:wait)
  maze
}

test "a series whose walls never rest can be ended, to carry the robot back to the start" {
  var maze = restless_maze()
  maze.cancel_postponed()
  drive_unsurprised(edit maze, [:wait, :wait])
  _ = maze.carry(start)
  expect maze.robot == start
}
