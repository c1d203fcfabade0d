// Finds every pose that the robot could be in after some ticks, however it's steered.
//
// The robot drives both ways along its heading, so the search only tracks whether it faces across
// the table or down it. Color the table like a checkerboard. A drive changes the robot's color and
// a turn changes its axis, so the poses of one tick face across on one color and down on the other.
// That lets two rows share a word, and the whole search fits in vector registers.
import cpu/simd512
import ./robot { Heading, Robot }
import ./squares { Square, Squares, max_side, sideways }
import ./walls { TravelTicks }

pub data Poses {
  // The squares where the robot could have each heading, in the order of Heading.all.
  facing: [Squares; 4] = [Squares {}; 4],

  // Exactly the squares that it could stand on or bump into.
  reach: Squares = Squares {},

  // A mask of the rows that it could stand in, with maybe one more at each end. It has no gaps.
  rows: u64 = 0,
}

// The floor has to include the robot's square, and all that may be open at any of those ticks.
// `likely_rows` is a guess at the result's rows, which changes only how long this takes.
pub fn explore(robot: Robot, floor: Squares, ticks: TravelTicks, likely_rows: u64) -> Poses {
  require robot.is_in_range()
  claim result.reach.has(robot.square)

  rows = likely_rows | (u64(1) << robot.square.y)
  (first, end) = (rows.trailing_zeros(), rows.bit_width())
  var poses = Poses {}
  middle = (first + end) / 2
  is_done = (end - first <= 14 and poses.search<8>(robot, floor, ticks, middle))
    or (end - first <= 30 and poses.search<16>(robot, floor, ticks, middle))
  if not is_done { _ = poses.search<32>(robot, floor, ticks, max_side / 2) }
  poses.allow_for_turning_around(robot, ticks)
  poses
}

// One color's squares in a band of 2n rows. The band is folded in half, so that word i has both row
// i from its top and row i from its bottom, whose squares of that color are in different columns.
type Folded<n> = [u64; n]

// Searches the 2n rows around the middle one, which have to include the robot's. Returns false if
// it could leave them, and then a search of more rows has to write over this one's answer.
simd fn Poses.search<n>(
  edit self,
  robot: Robot,
  floor: Squares,
  ticks: TravelTicks,
  middle: Int,
) -> Bool {
  require robot.is_in_range()

  simd512.enable()
  top = (middle - n).clamp(0, max_side - 2 * n)
  (x, y) = (robot.square.x, robot.square.y - top)
  is_across = robot.heading.dy == 0

  // All but the last tick are searched folded. Black is the color that faces across after those.
  folded_ticks = ticks - 1
  is_on_black = is_across == (folded_ticks % 2 == 0)
  top_black = u64(0x5555_5555_5555_5555) <<% ((x + y + Int(not is_on_black)) & 1)

  var black = [u64(0); n], black_floor = [u64(0); n], white_floor = [u64(0); n]
  for i in 0..n {
    black[i] = top_black ^ (if i % 2 == 0 { 0 } else { u64.max_value() })
    (upper, lower) = (floor.rows[top + i], floor.rows[top + 2 * n - 1 - i])
    black_floor[i] = choose(black[i], upper, lower)
    white_floor[i] = choose(black[i], lower, upper)
  }

  var across = [u64(0); n], down = [u64(0); n]
  word = min(y, 2 * n - 1 - y)
  (across_start, down_start) = (u64(Int(is_across)) << x, u64(Int(not is_across)) << x)
  for i in 0..n {
    across[i] = if i == word { across_start } else { 0 }
    down[i] = if i == word { down_start } else { 0 }
  }

  // These are the poses of the tick before, which have the other colors.
  var earlier_across = [u64(0); n], earlier_down = [u64(0); n]
  if folded_ticks % 2 == 1 {
    (earlier_across, earlier_down) = (across, down)
    (across, down) = step(earlier_across, earlier_down, white_floor, black_floor)
  }

  for _ in 0..folded_ticks / 2 {
    (earlier_across, earlier_down) = step(across, down, black_floor, white_floor)
    (across, down) = step(earlier_across, earlier_down, white_floor, black_floor)
  }

  var across_rows = [u64(0); 2 * n], down_rows = [u64(0); 2 * n]
  for i in 0..n {
    across_rows[i] = choose(black[i], across[i], earlier_across[i])
    down_rows[i] = choose(black[i], earlier_down[i], down[i])
  }

  for i in 0..n {
    across_rows[n + i] = choose(black[n - 1 - i], earlier_across[n - 1 - i], across[n - 1 - i])
    down_rows[n + i] = choose(black[n - 1 - i], down[n - 1 - i], earlier_down[n - 1 - i])
  }

  var rows: u64 = 0
  for i in 0..2 * n {
    above = if i > 0 { down_rows[i - 1] } else { 0 }
    below = if i < 2 * n - 1 { down_rows[i + 1] } else { 0 }
    (driven_across, driven_down) = (sideways(across_rows[i]), above | below)
    standing = across_rows[i] | down_rows[i]
    last_across = standing | (driven_across & floor.rows[top + i])
    last_down = standing | (driven_down & floor.rows[top + i])
    @facing[0].rows[top + i] = last_down
    @facing[1].rows[top + i] = last_across
    @facing[2].rows[top + i] = last_down
    @facing[3].rows[top + i] = last_across
    @reach.rows[top + i] = standing | driven_across | driven_down
    rows |= if standing != 0 { u64(1) << i } else { 0 }
  }

  @rows = (rows <<% top) | sideways(rows <<% top)
  @rows & ~squares.span(top, top + 2 * n - 1) == 0
}

// Takes the poses of one tick, and the floor of each one's color. Returns those of the next tick.
inline fn step<n>(
  across: Folded<n>,
  down: Folded<n>,
  across_floor: Folded<n>,
  down_floor: Folded<n>,
) -> (Folded<n>, Folded<n>) {
  var next_across = [u64(0); n], next_down = [u64(0); n]
  for i in 0..n {
    // The last word's two rows are next to each other.
    outer = if i > 0 { down[i - 1] } else { 0 }
    inner = if i < n - 1 { down[i + 1] } else { down[i] }
    next_across[i] = down[i] | (sideways(across[i]) & down_floor[i])
    next_down[i] = across[i] | ((outer | inner) & across_floor[i])
  }

  (next_across, next_down)
}

inline fn choose(mask: u64, where_set: u64, elsewhere: u64) -> u64 {
  (where_set & mask) | (elsewhere & ~mask)
}

// A robot that turns on its way can take either heading of its last axis. One that drives straight
// needs two more ticks to face the other way, so it can't do that in the last two squares.
fn Poses.allow_for_turning_around(edit self, robot: Robot, ticks: TravelTicks) {
  require robot.is_in_range()

  edit turned = @facing[Int(robot.heading.right().right())]
  for ahead in [-ticks, 1 - ticks, ticks - 1, ticks] {
    x = robot.square.x + ahead * robot.heading.dx
    y = robot.square.y + ahead * robot.heading.dy
    if 0 <= x < max_side and 0 <= y < max_side { turned.remove(Square { x, y }) }
  }
}
