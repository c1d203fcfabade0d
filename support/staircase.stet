// Makes the maze that takes longest to say that it's stuck, of those that we know of.
import maze { Layout, Maze, Robot, Square }

const hall_side = 42
const last_step = 62

// The exit is in a hall, and a staircase leads from its corner to a nook. The target walls up the
// staircase. Each square of that is hidden from the nook, where it's on the last route, and so each
// needs its own search of the hall, where the robot can only just turn to see it in time.
pub fn stuck_maze() -> Maze {
  var walls = [u64.max_value(); 64]
  for y in 0..hall_side { walls[y] <<%= hall_side }
  walls[last_step] ^= u64(1) << 63
  walls[last_step - 1] ^= u64(1) << 63
  target = Layout.from_wall_rows(64, walls)
  for y in hall_side..=last_step { walls[y] ^= u64(0b11) << (y - 1) }

  exit = Square { x: 0, y: 0 }
  robot = Robot { square: exit, heading: :east }
  var table = Maze.new(Layout.from_wall_rows(64, walls), robot, exit, travel_ticks: 2)
  table.add_target(target)
  _ = table.tick(:wait)
  table
}
