// Finds every pose that the robot could be in after some ticks, however it's steered.
//
// The robot drives both ways along its heading, so the search only tracks whether it faces across
// the table or down it. Color the table like a checkerboard. A drive changes the robot's color and
// a turn changes its axis, so the poses of one tick face across on one color and down on the other.
// That lets two rows share a word, and the whole search fits in vector registers.
import cpu/simd512
import ./robot { Robot }
import ./squares { Square, Squares, max_side, sideways }
import ./walls { TravelTicks }

pub data Poses {
  // The squares where the robot could have each heading, in the order of Heading.all.
  // They're listed one by one because that's cleared with vectors, and not by a call.
  facing: [Squares; 4] = [Squares {}, Squares {}, Squares {}, Squares {}],

  // Exactly the squares that it could stand on or bump into.
  reach: Squares = Squares {},

  extent: Extent = Extent {},
}

// How far a search went. One search's extent is a good guess at the next one's.
pub data Extent {
  // A mask of the rows that the robot could stand in, with maybe one more at each end and no gaps.
  rows: u64 = 0,

  // The search left out this many ticks, because its goal was already all in reach.
  spare_ticks: u8 = 0,
}

// The floor has to include the robot's square, and all that may be open at any of those ticks. The
// guess says which rows to try first, and how early the search may stop.
pub inline fn explore(
  robot: Robot,
  floor: Squares,
  ticks: TravelTicks,
  goal: Squares,
  guess: Extent,
) -> Poses {
  require robot.is_in_range()
  claim result.reach.has(robot.square)

  rows = guess.rows | (u64(1) << robot.square.y)
  (first, end) = (rows.trailing_zeros(), rows.bit_width())
  var poses = Poses {}
  middle = (first + end) / 2
  spare = guess.spare_ticks
  is_done = (end - first <= 14 and poses.search<8>(robot, floor, ticks, middle, goal, spare))
    or (end - first <= 30 and poses.search<16>(robot, floor, ticks, middle, goal, spare))
  if not is_done {
    _ = poses.search<32>(robot, floor, ticks, max_side / 2, goal, spare)
  }

  poses.allow_for_turning_around(robot, ticks - poses.extent.spare_ticks)

  // The search has found this too. With it here, the claim needs no proof about the search.
  poses.reach.add(robot.square)
  poses
}

// Searches the 2n rows around the middle one, which have to include the robot's. Returns false if
// it could leave them, and then a search of more rows has to write over this one's answer.
simd fn Poses.search<n>(
  edit self,
  robot: Robot,
  floor: Squares,
  ticks: TravelTicks,
  middle: Int,
  goal: Squares,
  most_spare: u8,
) -> Bool {
  require robot.is_in_range()

  simd512.enable()
  top = (middle - n).clamp(0, max_side - 2 * n)
  band = squares.span(top, top + 2 * n - 1)
  (x, y) = (robot.square.x, robot.square.y - top)
  is_across = robot.heading.dy == 0

  // All but the last tick are searched folded. The colors are chosen so that those ticks come in
  // pairs that end with black facing across, after an odd one if need be.
  has_odd_tick = ticks % 2 == 0
  is_on_black = is_across != has_odd_tick
  top_black = u64(0x5555_5555_5555_5555) <<% ((x + y + Int(not is_on_black)) & 1)
  open = fold<n>(floor, top, top_black)

  word = min(y, 2 * n - 1 - y)
  start_across = only_word<n>(word, u64(Int(is_across)) << x)
  start_down = only_word<n>(word, u64(Int(not is_across)) << x)
  var across = Folded<n> {}, down = Folded<n> {}
  if has_odd_tick {
    (across.white, down.black) = (start_across, start_down)
    (across.black, down.white) = step(across.white, down.black, open.white, open.black)
  } else {
    (across.black, down.white) = (start_across, start_down)
  }

  var pairs_left = (ticks - 1) / 2
  while pairs_left > most_spare / 2 {
    step_twice(edit across, edit down, open)
    pairs_left -= 1
  }

  if pairs_left > 0 {
    (wanted, is_all_here) = (fold<n>(goal, top, top_black), goal.used_rows() & ~band == 0)
    while pairs_left > 0 and not (is_all_here & could_touch_all(across, down, wanted)) {
      step_twice(edit across, edit down, open)
      pairs_left -= 1
    }
  }

  rows = @take_last_step(unfold(across, top_black), unfold(down, top_black), floor, top)
  @extent = Extent { rows, spare_ticks: u8(2 * pairs_left) }
  rows & ~band == 0
}

// A set of squares in a band of 2n rows. The band is folded in half, so that word i has both row i
// from its top and row i from its bottom, whose squares of one color are in different columns.
type Folded<n> { black: [u64; n] = [0; n], white: [u64; n] = [0; n] }

inline fn fold<n>(set: Squares, top: Int, top_black: u64) -> Folded<n> {
  require 0 <= top <= max_side - 2 * n

  var folded = Folded<n> {}
  for i in 0..n {
    (upper, lower) = (set.rows[top + i], set.rows[top + 2 * n - 1 - i])
    folded.black[i] = by_color(top_black, i, upper, lower)
    folded.white[i] = by_color(top_black, i, lower, upper)
  }

  folded
}

inline fn unfold<n>(set: Folded<n>, top_black: u64) -> [u64; 2 * n] {
  var rows = [u64(0); 2 * n]
  for i in 0..n { rows[i] = by_color(top_black, i, set.black[i], set.white[i]) }
  for i in 0..n {
    rows[n + i] = by_color(top_black, n + i, set.black[n - 1 - i], set.white[n - 1 - i])
  }

  rows
}

// Makes row y of a band from the black squares of one word and the white squares of another.
inline fn by_color(top_black: u64, y: Int, for_black: u64, for_white: u64) -> u64 {
  black = top_black ^ (if y % 2 == 0 { 0 } else { u64.max_value() })
  (for_black & black) | (for_white & ~black)
}

inline fn only_word<n>(at: Int, word: u64) -> [u64; n] {
  var words = [u64(0); n]
  for i in 0..n {
    words[i] = if i == at { word } else { 0 }
  }

  words
}

inline fn step_twice<n>(edit across: Folded<n>, edit down: Folded<n>, floor: Folded<n>) {
  (across.white, down.black) = step(across.black, down.white, floor.black, floor.white)
  (across.black, down.white) = step(across.white, down.black, floor.white, floor.black)
}

// Takes the poses of one tick, and the floor of each one's color. Returns those of the next tick.
inline fn step<n>(
  across: [u64; n],
  down: [u64; n],
  across_floor: [u64; n],
  down_floor: [u64; n],
) -> ([u64; n], [u64; n]) {
  var next_across = [u64(0); n], next_down = [u64(0); n]
  for i in 0..n {
    // The last word's two rows are next to each other.
    outer = if i > 0 { down[i - 1] } else { 0 }
    inner = if i < n - 1 { down[i + 1] } else { down[i] }
    next_across[i] = down[i] | (sideways(across[i]) & down_floor[i])
    next_down[i] = across[i] | ((outer | inner) & across_floor[i])
  }

  (next_across, next_down)
}

// Says whether one more tick would bring the whole goal in reach, by stepping as if it were floor.
inline fn could_touch_all<n>(across: Folded<n>, down: Folded<n>, goal: Folded<n>) -> Bool {
  (white_across, black_down) = step(across.black, down.white, goal.black, goal.white)
  (black_across, white_down) = step(across.white, down.black, goal.white, goal.black)
  var missed: u64 = 0
  for i in 0..n {
    missed |= (goal.black[i] & ~(black_across[i] | black_down[i]))
      | (goal.white[i] & ~(white_across[i] | white_down[i]))
  }

  missed == 0
}

// Stores the poses and the reach that one more tick gives, and returns a mask of their rows.
inline fn Poses.take_last_step<m>(
  edit self,
  across: [u64; m],
  down: [u64; m],
  floor: Squares,
  top: Int,
) -> u64 {
  require 0 <= top <= max_side - m

  var rows: u64 = 0
  for i in 0..m {
    above = if i > 0 { down[i - 1] } else { 0 }
    below = if i < m - 1 { down[i + 1] } else { 0 }
    standing = across[i] | down[i]
    last_across = standing | (sideways(across[i]) & floor.rows[top + i])
    last_down = standing | ((above | below) & floor.rows[top + i])
    @facing[0].rows[top + i] = last_down
    @facing[1].rows[top + i] = last_across
    @facing[2].rows[top + i] = last_down
    @facing[3].rows[top + i] = last_across
    @reach.rows[top + i] = standing | sideways(across[i]) | above | below
    rows |= if standing != 0 { u64(1) << i } else { 0 }
  }

  (rows <<% top) | sideways(rows <<% top)
}

// A robot that turns on its way can take either heading of its last axis. One that drives straight
// needs two more ticks to face the other way, so it can't do that in the last two squares.
inline fn Poses.allow_for_turning_around(edit self, robot: Robot, ticks: TravelTicks) {
  require robot.is_in_range()

  if ticks > max_side { return }
  Square { x, y } = robot.square
  edit turned = @facing[Int(robot.heading.right().right())].rows
  column = u64(1) << x
  if robot.heading.dy == 0 {
    (east, west) = (column <<% (ticks - 1), column >> (ticks - 1))
    turned[y] &= ~(east | (east <<% 1) | west | (west >> 1))
  } else {
    if y - ticks >= 0 { turned[y - ticks] &= ~column }
    if y - ticks + 1 >= 0 { turned[y - ticks + 1] &= ~column }
    if y + ticks - 1 < max_side { turned[y + ticks - 1] &= ~column }
    if y + ticks < max_side { turned[y + ticks] &= ~column }
  }
}
