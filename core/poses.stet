// Finds every pose that the robot could be in after some ticks, however it's steered.
//
// The robot drives both ways along its heading, so the search only tracks whether it faces across
// the table or down it. Color the table like a checkerboard. A drive changes the robot's color and
// a turn changes its axis, so the poses of one tick face across on one color and down on the other.
// That lets two rows share a word, and the whole search fits in vector registers.
part proofs/poses

import cpu/simd512
import ./model/chains { Chains }
import ./model/futures { Futures, is_across, next_to }
import ./robot { Command, Heading, Robot }
import ./squares { Square, Squares, has_bit, max_side, sideways, squares_where }
import ./walls { TravelTicks }

pub data Poses {
  // The squares where the robot could have each heading, in the order of Heading.all.
  // They're listed one by one because that's cleared with vectors, and not by a call.
  facing: [Squares; 4] = [Squares {}, Squares {}, Squares {}, Squares {}],

  // Exactly the squares that it could stand on or bump into.
  reach: Squares = Squares {},

  extent: Extent = Extent {},
}

pub spec fn Poses.are_exactly(self, future: Futures, ticks: Int) -> Bool {
  (every heading: Heading {
    every at: Square {
      @facing[Int(heading)].has(at) == future.has_pose(ticks, Robot { square: at, heading })
    }
  })
    and (every at: Square {
      @reach.has(at) == (at.is_in_range() and future.touches(ticks, at))
    })
    and @are_in_extent()
}

pub spec fn Poses.are_in_extent(self) -> Bool {
  every side in 0..4 {
    every at: Square {
      if @facing[side].has(at) { has_bit(@extent.rows, at.y) }
    }
  }
}

pub spec fn Poses.are_on(self, floor: Squares) -> Bool {
  every side in 0..4 { @facing[side].is_within(floor) }
}

pub spec fn Poses.chains(self, floor: Squares, heading: Heading) -> Chains {
  Chains { cameras: @facing[Int(heading)], floor, heading }
}

// How far a search went.
pub data Extent {
  // A mask of the rows that the robot could stand in, with maybe one more at each end and no gaps.
  rows: u64 = 0,

  // The search left out this many ticks, because its goal was already all in reach.
  spare_ticks: u8 = 0,
}

// How far a search is expected to go. A bad guess only costs time.
pub data Guess {
  // A mask of the rows to try first.
  rows: u64 = 0,

  // The search may leave out this many ticks at most, so it only checks its goal in those.
  most_spare_ticks: u8 = 0,
}

// A guess for when there's no earlier search nearby, which has every row that may be needed.
pub inline fn Guess.around(robot: Robot, floor: Squares, ticks: TravelTicks) -> Guess {
  require robot.is_in_range()

  y = robot.square.y
  Guess { rows: floor.used_rows() & squares.span(max(y - ticks, 0), min(y + ticks, max_side - 1)) }
}

// The floor has to include the robot's square, and all that may be open at any of those ticks.
pub inline fn explore(
  robot: Robot,
  floor: Squares,
  ticks: TravelTicks,
  goal: Squares,
  guess: Guess,
) -> Poses {
  require robot.is_in_range()

  // It finds exactly what the robot could do in the ticks that it searched, and only leaves ticks
  // out if the whole goal is in reach without them.
  spec future = Futures { robot, floor }
  claim result.extent.spare_ticks < ticks
  claim result.are_exactly(future, ticks - result.extent.spare_ticks)
  claim result.extent.spare_ticks == 0 or goal.is_within(result.reach)
  claim if floor.has(robot.square) { result.are_on(floor) }

  rows = guess.rows | (u64(1) << robot.square.y)
  (first, end) = (rows.trailing_zeros(), rows.bit_width())
  var poses = Poses {}
  middle = (first + end) / 2
  spare = guess.most_spare_ticks

  // A search of fewer rows is quicker, but is wasted if the robot could leave them. The robot may
  // have moved since the guess was made, so a band has to hold one more row at each end.
  rows_needed = end - first + 2
  is_done = (rows_needed <= 2 * 8 and poses.search<8>(robot, floor, ticks, middle, goal, spare))
    or (rows_needed <= 2 * 16 and poses.search<16>(robot, floor, ticks, middle, goal, spare))
  if not is_done {
    _ = poses.search<32>(robot, floor, ticks, max_side / 2, goal, spare)
  }

  spec searched = ticks - poses.extent.spare_ticks
  poses.allow_for_turning_around(robot, ticks - poses.extent.spare_ticks)
  prove every heading: Heading {
    every at: Square {
      poses.facing[Int(heading)].has(at) == future.has_pose(searched, Robot { square: at, heading })
    }
  } by {
    either_heading_will_do(future, searched, at, heading)
  }

  prove every side in 0..4 {
    every at: Square {
      if poses.facing[side].has(at) { at == robot.square or floor.has(at) }
    }
  } by {
    futures.pose_is_on_floor(future, searched, Robot { square: at, heading: Heading.all[side] })
  }

  poses
}

// Searches the 2n rows around the middle one, which have to include the robot's. Returns false if
// it could leave them, and then a search of more rows has to write over this one's answer.
simd fn Poses.search<n>(
  edit self,
  robot: Robot,
  floor: Squares,
  ticks: TravelTicks,
  middle: Int,
  goal: Squares,
  most_spare: u8,
) -> Bool {
  spec first_row = (middle - n).clamp(0, max_side - 2 * n)
  require robot.is_in_range(), 0 <= middle <= max_side
  proved require first_row <= robot.square.y < first_row + 2 * n
  claim @extent.spare_ticks < ticks
  claim result or n < 32
  claim if (old self).are_in_rows(first_row, 2 * n) { @are_in_rows(first_row, 2 * n) }
  claim if result and (old self).are_in_rows(first_row, 2 * n) {
    @have_axes_of(Futures { robot, floor }, ticks - @extent.spare_ticks)
      and (@extent.spare_ticks == 0 or goal.is_within(@reach))
  }

  simd512.enable()
  top = (middle - n).clamp(0, max_side - 2 * n)
  band = squares.span(top, top + 2 * n - 1)
  (x, y) = (robot.square.x, robot.square.y - top)
  faces_across = robot.heading.dy == 0

  // All but the last tick are searched folded. The colors are chosen so that those ticks come in
  // pairs that end with black facing across, after an odd one if need be.
  has_odd_tick = ticks % 2 == 0
  is_on_black = faces_across != has_odd_tick
  top_black = u64(0x5555_5555_5555_5555) <<% ((x + y + Int(not is_on_black)) & 1)
  open = fold<n>(floor, top, top_black)

  spec rows_in = Band { top, size: 2 * n, shift: (x + y + Int(not is_on_black)) % 2 }
  spec start = Stage {
    future: Futures { robot, floor: rows_in.part_of(floor) },
    band: rows_in,
    ticks: 0,
  }

  proof fold_holds_band(open, floor, rows_in, top_black)
  prove start.is_set_up(open) and start.is_across_on_black() != has_odd_tick

  word = min(y, 2 * n - 1 - y)
  start_across = only_word<n>(word, u64(Int(faces_across)) << x)
  start_down = only_word<n>(word, u64(Int(not faces_across)) << x)
  var across = Folded<n> {}, down = Folded<n> {}
  if has_odd_tick {
    (across.white, down.black) = (start_across, start_down)
    spec (first_across, first_down) = (across, down)
    proof robot_is_held(start, across, down, start_across, start_down)
    (across.black, down.white) = step(across.white, down.black, open.white, open.black)
    proof step_is_a_tick(start, open, first_across, first_down, across, down)
  } else {
    (across.black, down.white) = (start_across, start_down)
    proof robot_is_held(start, across, down, start_across, start_down)
  }

  var pairs_left = (ticks - 1) / 2
  while pairs_left > most_spare / 2 {
    invariant 0 <= 2 * pairs_left < ticks
    invariant start.later(ticks - 1 - 2 * pairs_left).is_held_in(across, down)

    step_twice(edit across, edit down, open, proof_only(start.later(ticks - 1 - 2 * pairs_left)))
    pairs_left -= 1
  }

  if pairs_left > 0 {
    (wanted, is_all_here) = (fold<n>(goal, top, top_black), goal.used_rows() & ~band == 0)
    while pairs_left > 0 and not (is_all_here & could_touch_all(across, down, wanted)) {
      invariant 0 <= 2 * pairs_left < ticks
      invariant start.later(ticks - 1 - 2 * pairs_left).is_held_in(across, down)

      step_twice(edit across, edit down, open, proof_only(start.later(ticks - 1 - 2 * pairs_left)))
      pairs_left -= 1
    }

    proof if pairs_left > 0 {
      fold_holds_band(wanted, goal, rows_in, top_black)
      prove every at: Square {
        if goal.has(at) {
          has_bit(goal.used_rows(), at.y) and has_bit(band, at.y) and rows_in.has(at)
        }
      }

      goal_is_touched(start.later(ticks - 1 - 2 * pairs_left), across, down, wanted, goal)
    }
  }

  spec last = start.later(ticks - 1 - 2 * pairs_left)
  prove pairs_left == 0 or every at: Square {
    if goal.has(at) { last.is_at_or_beside(at) }
  }

  (across_rows, down_rows) = (unfold(across, top_black), unfold(down, top_black))
  proof unfold_holds_band(across_rows, across, rows_in, top_black)
  proof unfold_holds_band(down_rows, down, rows_in, top_black)
  rows = @take_last_step(across_rows, down_rows, floor, top)
  @extent = Extent { rows, spare_ticks: u8(2 * pairs_left) }
  proof if rows & ~band == 0 and (old self).are_in_rows(top, 2 * n) {
    last_step_is_a_tick(last, floor, across_rows, down_rows, self)
  }

  rows & ~band == 0
}

// A set of squares in a band of 2n rows. The band is folded in half, so that word i has both row i
// from its top and row i from its bottom, whose squares of one color are in different columns.
type Folded<n> { black: [u64; n] = [0; n], white: [u64; n] = [0; n] }

inline fn fold<n>(set: Squares, top: Int, top_black: u64) -> Folded<n> {
  require 0 <= top <= max_side - 2 * n
  claim every y in 0..2 * n {
    every x in 0..64 {
      result.has_bit(top_black, x, y) == has_bit(set.rows[top + y], x)
    }
  }

  var folded = Folded<n> {}
  for i in 0..n {
    (upper, lower) = (set.rows[top + i], set.rows[top + 2 * n - 1 - i])
    folded.black[i] = by_color(top_black, i, upper, lower)
    folded.white[i] = by_color(top_black, i, lower, upper)
  }

  folded
}

inline fn unfold<n>(set: Folded<n>, top_black: u64) -> [u64; 2 * n] {
  claim every y in 0..2 * n {
    every x in 0..64 { has_bit(result[y], x) == set.has_bit(top_black, x, y) }
  }

  var rows = [u64(0); 2 * n]
  for i in 0..n { rows[i] = by_color(top_black, i, set.black[i], set.white[i]) }
  for i in 0..n {
    rows[n + i] = by_color(top_black, n + i, set.black[n - 1 - i], set.white[n - 1 - i])
  }

  rows
}

// Makes row y of a band from the black squares of one word and the white squares of another.
inline fn by_color(top_black: u64, y: Int, for_black: u64, for_white: u64) -> u64 {
  claim every x in 0..64 {
    has_bit(result, x)
      == has_bit(if is_black_in(top_black, x, y) { for_black } else { for_white }, x)
  }

  black = top_black ^ (if y % 2 == 0 { 0 } else { u64.max_value() })
  (for_black & black) | (for_white & ~black)
}

inline fn only_word<n>(at: Int, word: u64) -> [u64; n] {
  claim every i in 0..n {
    result[i] == if i == at { word } else { 0 }
  }

  var words = [u64(0); n]
  for i in 0..n {
    words[i] = if i == at { word } else { 0 }
  }

  words
}

inline fn step_twice<n>(
  edit across: Folded<n>,
  edit down: Folded<n>,
  floor: Folded<n>,
  now: ProofOnly<Stage>,
) {
  spec is_ready =
    now.is_set_up(floor) and now.is_across_on_black() and now.is_held_in(old across, old down)
  claim if is_ready { now.later(2).is_held_in(across, down) }

  (across.white, down.black) = step(across.black, down.white, floor.black, floor.white)
  spec (mid_across, mid_down) = (across, down)
  (across.black, down.white) = step(across.white, down.black, floor.white, floor.black)
  proof if is_ready {
    step_is_a_tick(now, floor, old across, old down, mid_across, mid_down)
    step_is_a_tick(now.later(1), floor, mid_across, mid_down, across, down)
  }
}

// Takes the poses of one tick, and the floor of each one's color. Returns those of the next tick.
inline fn step<n>(
  across: [u64; n],
  down: [u64; n],
  across_floor: [u64; n],
  down_floor: [u64; n],
) -> ([u64; n], [u64; n]) {
  claim is_step(across, down, across_floor, down_floor, result.0, result.1)

  var next_across = [u64(0); n], next_down = [u64(0); n]
  for i in 0..n {
    // The last word's two rows are next to each other.
    outer = if i > 0 { down[i - 1] } else { 0 }
    inner = if i < n - 1 { down[i + 1] } else { down[i] }
    next_across[i] = down[i] | (sideways(across[i]) & down_floor[i])
    next_down[i] = across[i] | ((outer | inner) & across_floor[i])
  }

  (next_across, next_down)
}

// Says whether one more tick would bring the whole goal in reach, by stepping as if it were floor.
inline fn could_touch_all<n>(across: Folded<n>, down: Folded<n>, goal: Folded<n>) -> Bool {
  claim if result {
    is_one_step_from(goal.black, across.black, down.black, across.white, down.white)
      and is_one_step_from(goal.white, across.white, down.white, across.black, down.black)
  }

  (white_across, black_down) = step(across.black, down.white, goal.black, goal.white)
  (black_across, white_down) = step(across.white, down.black, goal.white, goal.black)
  var missed: u64 = 0
  for i in 0..n {
    invariant if missed == 0 {
      every j in 0..i {
        goal.black[j] & ~(black_across[j] | black_down[j]) == 0
          and goal.white[j] & ~(white_across[j] | white_down[j]) == 0
      }
    }

    missed |= (goal.black[i] & ~(black_across[i] | black_down[i]))
      | (goal.white[i] & ~(white_across[i] | white_down[i]))
  }

  missed == 0
}

// Stores the poses and the reach that one more tick gives, and returns a mask of their rows.
inline fn Poses.take_last_step<m>(
  edit self,
  across: [u64; m],
  down: [u64; m],
  floor: Squares,
  top: Int,
) -> u64 {
  require 0 <= top <= max_side - m
  claim if (old self).are_in_rows(top, m) { @are_in_rows(top, m) }
  claim every i in 0..m { @has_last_row(across, down, floor, top, i) }
  claim every i in 0..m {
    if across[i] | down[i] != 0 {
      every y in max(top + i - 1, 0)..min(top + i + 2, max_side) { has_bit(result, y) }
    }
  }

  var rows: u64 = 0
  for i in 0..m {
    // Without these, the proof takes a long search.
    invariant if (old self).are_in_rows(top, m) { @are_in_rows(top, m) }
    invariant every j in 0..i { @has_last_row(across, down, floor, top, j) }
    invariant every j in 0..i {
      if across[j] | down[j] != 0 { has_bit(rows, j) }
    }

    above = if i > 0 { down[i - 1] } else { 0 }
    below = if i < m - 1 { down[i + 1] } else { 0 }
    standing = across[i] | down[i]
    last_across = standing | (sideways(across[i]) & floor.rows[top + i])
    last_down = standing | ((above | below) & floor.rows[top + i])
    @facing[0].rows[top + i] = last_down
    @facing[1].rows[top + i] = last_across
    @facing[2].rows[top + i] = last_down
    @facing[3].rows[top + i] = last_across
    @reach.rows[top + i] = standing | sideways(across[i]) | above | below
    rows |= if standing != 0 { u64(1) << i } else { 0 }
  }

  prove every i in 0..m { has_bit(rows <<% top, top + i) == has_bit(rows, i) }
  (rows <<% top) | sideways(rows <<% top)
}

// A robot that turns on its way can take either heading of its last axis. One that drives straight
// needs two more ticks to face the other way, so it can't do that in the last two squares.
inline fn Poses.allow_for_turning_around(edit self, robot: Robot, ticks: TravelTicks) {
  require robot.is_in_range()
  claim @reach == old @reach and @extent == old @extent
  claim every heading: Heading {
    every at: Square {
      @facing[Int(heading)].has(at)
        == ((old @facing)[Int(heading)].has(at)
          and not is_too_far_to_turn(robot, ticks, at, heading))
    }
  }

  if ticks > max_side { return }
  Square { x, y } = robot.square
  back = Int(robot.heading.right().right())
  edit turned = @facing[back].rows
  column = u64(1) << x
  if robot.heading.dy == 0 {
    (east, west) = (column <<% (ticks - 1), column >> (ticks - 1))

    // Without these steps, and those below, the proof takes a long search.
    spec far = east | (east <<% 1) | west | (west >> 1)
    prove every at in 0..64 { has_bit(far, at) == (ticks - 1 <= (at - x).abs() <= ticks) } by bits
    turned[y] &= ~(east | (east <<% 1) | west | (west >> 1))
    prove every at: Square {
      @facing[back].has(at)
        == ((old @facing)[back].has(at) and not (at.y == y and has_bit(far, at.x)))
    }
  } else {
    if y - ticks >= 0 { turned[y - ticks] &= ~column }
    if y - ticks + 1 >= 0 { turned[y - ticks + 1] &= ~column }
    if y + ticks - 1 < max_side { turned[y + ticks - 1] &= ~column }
    if y + ticks < max_side { turned[y + ticks] &= ~column }
    prove every row in 0..max_side {
      turned[row]
        == (old @facing)[back].rows[row]
          & ~(if ticks - 1 <= (row - y).abs() <= ticks { column } else { 0 })
    }

    prove every at: Square {
      @facing[back].has(at)
        == ((old @facing)[back].has(at)
          and not (at.x == x and ticks - 1 <= (at.y - y).abs() <= ticks))
    } by {
      cases ticks - 1 <= (at.y - y).abs() <= ticks
    }
  }

  prove back == Int(futures.opposite(robot.heading))
}
