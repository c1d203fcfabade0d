// Why the folded search finds exactly the poses that the robot could have.
part of poses

// Some rows of the table, colored so that a square is black if x + its row in the band + `shift` is
// even.
spec data Band { top: Int, size: Int, shift: Int }

spec fn Band.has(self, at: Square) -> Bool { at.is_in_range() and @top <= at.y < @top + @size }

spec fn Band.is_black(self, at: Square) -> Bool { (at.x + at.y - @top + @shift) % 2 == 0 }

spec fn Band.fits(self, n: Int, top: Int, top_black: u64) -> Bool {
  @top == top
    and @size == 2 * n
    and 0 <= top <= max_side - 2 * n
    and 0 <= @shift <= 1
    and top_black == if @shift == 0 { 0x5555_5555_5555_5555 } else { 0xaaaa_aaaa_aaaa_aaaa }
}

// Whether folded words have the bit for column x of the band's row y, whichever color it is.
spec fn is_folded_in<n>(words: [u64; n], x: Int, y: Int) -> Bool {
  0 <= x < 64 and 0 <= y < 2 * n and has_bit(words[min(y, 2 * n - 1 - y)], x)
}

spec fn Folded.has(self, band: Band, at: Square) -> Bool {
  if band.is_black(at) {
    is_folded_in(@black, at.x, at.y - band.top)
  } else {
    is_folded_in(@white, at.x, at.y - band.top)
  }
}

spec fn is_black_in(top_black: u64, x: Int, y: Int) -> Bool {
  0 <= x < 64 and has_bit(top_black, x) == (y % 2 == 0)
}

spec fn Folded.has_bit(self, top_black: u64, x: Int, y: Int) -> Bool {
  if is_black_in(top_black, x, y) { is_folded_in(@black, x, y) } else { is_folded_in(@white, x, y) }
}

spec fn Band.part_of(self, set: Squares) -> Squares {
  squares_where(at => @has(at) and set.has(at))
}

proof fn colors_agree(band: Band, n: Int, top_black: u64, at: Square) {
  require band.fits(n, band.top, top_black)
  claim if band.has(at) {
    is_black_in(top_black, at.x, at.y - band.top) == band.is_black(at)
  }

  prove every x in 0..64 { has_bit(top_black, x) == ((x + band.shift) % 2 == 0) }
}

proof fn fold_holds_band<n>(folded: Folded<n>, set: Squares, band: Band, top_black: u64) {
  require band.fits(n, band.top, top_black)
  require every y in 0..2 * n {
    every x in 0..64 {
      folded.has_bit(top_black, x, y) == has_bit(set.rows[band.top + y], x)
    }
  }

  claim every at: Square { folded.has(band, at) == band.part_of(set).has(at) } by {
    colors_agree(band, n, top_black, at)
  }
}

proof fn unfold_holds_band<n>(rows: [u64; 2 * n], folded: Folded<n>, band: Band, top_black: u64) {
  require band.fits(n, band.top, top_black)
  require every y in 0..2 * n {
    every x in 0..64 { has_bit(rows[y], x) == folded.has_bit(top_black, x, y) }
  }

  claim every at: Square {
    is_in_rows(rows, at.x, at.y - band.top) == folded.has(band, at)
  } by {
    colors_agree(band, n, top_black, at)
  }
}

spec fn is_in_rows<m>(rows: [u64; m], x: Int, y: Int) -> Bool {
  0 <= x < 64 and 0 <= y < m and has_bit(rows[y], x)
}

// What `step` does to each square.
spec fn is_step<n>(
  across: [u64; n],
  down: [u64; n],
  across_floor: [u64; n],
  down_floor: [u64; n],
  next_across: [u64; n],
  next_down: [u64; n],
) -> Bool {
  (every y in 0..2 * n {
    every x in 0..64 {
      is_folded_in(next_across, x, y)
        == (is_folded_in(down, x, y)
          or (is_folded_in(down_floor, x, y)
            and (is_folded_in(across, x - 1, y) or is_folded_in(across, x + 1, y))))
    }
  })
    and every y in 0..2 * n {
      every x in 0..64 {
        is_folded_in(next_down, x, y)
          == (is_folded_in(across, x, y)
            or (is_folded_in(across_floor, x, y)
              and (is_folded_in(down, x, y - 1) or is_folded_in(down, x, y + 1))))
      }
    }
}

// Each drive or turn flips this, so a pose can only be new at every other tick.
spec fn is_in_step(robot: Robot, ticks: Int, across: Bool, at: Square) -> Bool {
  (at.x + at.y + robot.square.x + robot.square.y + ticks + Int(across != is_across(robot.heading)))
      % 2
    == 0
}

proof fn poses_alternate(future: Futures, ticks: Int, across: Bool, at: Square) {
  require ticks >= 0, future.robot.square.is_in_range()
  claim is_in_step(future.robot, ticks, across, at)
    or future.stands(ticks, across, at) == future.stands(ticks - 1, across, at)
  claim if ticks > 0 and is_in_step(future.robot, ticks, across, at) {
    future.stands(ticks, across, at)
      == (future.stands(ticks - 1, not across, at)
        or (future.floor.has(at) and future.is_lined_up(ticks - 1, across, at)))
  }

  decreases ticks

  if ticks > 0 {
    spec (one, other) = (
      next_to(at, if across { :east } else { :north }),
      next_to(at, if across { :west } else { :south }),
    )
    futures.stands_after_a_tick(future, ticks - 1, across, at)
    poses_alternate(future, ticks - 1, across, at)
    poses_alternate(future, ticks - 1, not across, at)
    poses_alternate(future, ticks - 1, across, one)
    poses_alternate(future, ticks - 1, across, other)
  }
}

proof fn stands_at_first(future: Futures, across: Bool, at: Square) {
  claim not future.stands(-1, across, at)
  claim future.stands(0, across, at)
    == (at == future.robot.square and across == is_across(future.robot.heading))
}

// How far a search has got, on floor that's cut down to its band.
spec data Stage { future: Futures, band: Band, ticks: Int }

spec fn Stage.later(self, ticks: Int) -> Stage { Stage { ..self, ticks: @ticks + ticks } }

spec fn Stage.is_set_up<n>(self, floor: Folded<n>) -> Bool {
  @ticks >= 0
    and @band.size == 2 * n
    and 0 <= @band.top <= max_side - 2 * n
    and @band.has(@future.robot.square)
    and every at: Square { floor.has(@band, at) == @future.floor.has(at) }
}

// The newest poses that face across are on black.
spec fn Stage.is_across_on_black(self) -> Bool {
  (
    @band.top + @band.shift + @future.robot.square.x + @future.robot.square.y + @ticks
      + Int(not is_across(@future.robot.heading))
  ) % 2 == 0
}

spec fn Stage.is_held_in<n>(self, across: Folded<n>, down: Folded<n>) -> Bool {
  (every at: Square { across.has(@band, at) == @future.stands(@ticks, true, at) })
    and every at: Square { down.has(@band, at) == @future.stands(@ticks, false, at) }
}

proof fn step_is_a_tick<n>(
  now: Stage,
  floor: Folded<n>,
  across: Folded<n>,
  down: Folded<n>,
  next_across: Folded<n>,
  next_down: Folded<n>,
) {
  require now.is_set_up(floor), now.is_held_in(across, down)
  require if now.is_across_on_black() {
    next_across.black == across.black
      and next_down.white == down.white
      and is_step(
        across.black, down.white, floor.black, floor.white, next_across.white, next_down.black,
      )
  } else {
    next_across.white == across.white
      and next_down.black == down.black
      and is_step(
        across.white, down.black, floor.white, floor.black, next_across.black, next_down.white,
      )
  }

  claim now.later(1).is_held_in(next_across, next_down)

  prove every at: Square {
    next_across.has(now.band, at) == now.future.stands(now.ticks + 1, true, at)
  } by {
    poses_alternate(now.future, now.ticks + 1, true, at)
    prove is_in_step(now.future.robot, now.ticks + 1, true, at)
      == (now.band.is_black(at) != now.is_across_on_black())
  }

  prove every at: Square {
    next_down.has(now.band, at) == now.future.stands(now.ticks + 1, false, at)
  } by {
    poses_alternate(now.future, now.ticks + 1, false, at)
  }
}

proof fn robot_is_held<n>(
  start: Stage,
  across: Folded<n>,
  down: Folded<n>,
  start_across: [u64; n],
  start_down: [u64; n],
) {
  spec (robot, band) = (start.future.robot, start.band)
  spec word = min(robot.square.y - band.top, 2 * n - 1 - (robot.square.y - band.top))

  require start.ticks == 0,
    band.size == 2 * n,
    band.has(robot.square),
    0 <= band.top <= max_side - 2 * n
  require every i in 0..n {
    start_across[i]
      == if i == word and is_across(robot.heading) { u64(1) << robot.square.x } else { 0 }
  }

  require every i in 0..n {
    start_down[i]
      == if i == word and not is_across(robot.heading) { u64(1) << robot.square.x } else { 0 }
  }

  require if start.is_across_on_black() {
    across == Folded<n> { black: start_across } and down == Folded<n> { white: start_down }
  } else {
    across == Folded<n> { white: start_across } and down == Folded<n> { black: start_down }
  }

  claim start.is_held_in(across, down)

  prove every at: Square { across.has(band, at) == start.future.stands(0, true, at) }

  prove every at: Square { down.has(band, at) == start.future.stands(0, false, at) } by {
    stands_at_first(start.future, false, at)
  }
}

// The robot could be on this square, or could drive at it next.
spec fn Stage.is_at_or_beside(self, at: Square) -> Bool {
  @future.stands(@ticks, true, at)
    or @future.stands(@ticks, false, at)
    or @future.is_lined_up(@ticks, true, at)
    or @future.is_lined_up(@ticks, false, at)
}

// Each square of the goal has a pose on it, or one of the other color that could drive at it.
spec fn is_one_step_from<n>(
  goal: [u64; n],
  across: [u64; n],
  down: [u64; n],
  other_across: [u64; n],
  other_down: [u64; n],
) -> Bool {
  every y in 0..2 * n {
    every x in 0..64 {
      if is_folded_in(goal, x, y) {
        is_folded_in(across, x, y)
          or is_folded_in(down, x, y)
          or is_folded_in(other_across, x - 1, y)
          or is_folded_in(other_across, x + 1, y)
          or is_folded_in(other_down, x, y - 1)
          or is_folded_in(other_down, x, y + 1)
      }
    }
  }
}

proof fn goal_is_touched<n>(
  now: Stage,
  across: Folded<n>,
  down: Folded<n>,
  wanted: Folded<n>,
  goal: Squares,
) {
  require now.is_held_in(across, down),
    every at: Square {
      if goal.has(at) { wanted.has(now.band, at) }
    }

  require is_one_step_from(wanted.black, across.black, down.black, across.white, down.white)
  require is_one_step_from(wanted.white, across.white, down.white, across.black, down.black)
  claim every at: Square {
    if goal.has(at) { now.is_at_or_beside(at) }
  }
}

// Nothing has been stored outside these rows.
spec fn Poses.are_in_rows(self, top: Int, size: Int) -> Bool {
  every y in 0..max_side {
    if not (top <= y < top + size) {
      @reach.rows[y] == 0
        and @facing[0].rows[y] == 0
        and @facing[1].rows[y] == 0
        and @facing[2].rows[y] == 0
        and @facing[3].rows[y] == 0
    }
  }
}

// These are right, except that each heading also has the squares of its opposite.
spec fn Poses.have_axes_of(self, future: Futures, ticks: Int) -> Bool {
  (every side in 0..4 {
    every at: Square {
      @facing[side].has(at) == future.stands(ticks, side % 2 == 1, at)
    }
  })
    and (every at: Square {
      @reach.has(at) == (at.is_in_range() and future.touches(ticks, at))
    })
    and @are_in_extent()
}

spec fn Poses.has_last_row<m>(
  self,
  across: [u64; m],
  down: [u64; m],
  floor: Squares,
  top: Int,
  i: Int,
) -> Bool {
  require 0 <= i < m, 0 <= top <= max_side - m

  standing = across[i] | down[i]
  upright = (if i > 0 { down[i - 1] } else { 0 }) | (if i < m - 1 { down[i + 1] } else { 0 })
  @facing[0].rows[top + i] == standing | (upright & floor.rows[top + i])
    and @facing[1].rows[top + i] == standing | (sideways(across[i]) & floor.rows[top + i])
    and @facing[2].rows[top + i] == @facing[0].rows[top + i]
    and @facing[3].rows[top + i] == @facing[1].rows[top + i]
    and @reach.rows[top + i] == standing | sideways(across[i]) | upright
}

// If the robot never gets to the edge of a band, the floor outside it makes no difference.
proof fn band_is_enough(last: Stage, floor: Squares, ticks: Int, pose: Robot) {
  spec whole = Futures { robot: last.future.robot, floor }

  require 0 <= ticks <= last.ticks + 1,
    last.future.floor == last.band.part_of(floor),
    whole.robot.square.is_in_range()
  require every at: Square {
    if at.is_in_range() and last.is_at_or_beside(at) { last.band.has(at) }
  }

  claim whole.has_pose(ticks, pose) == last.future.has_pose(ticks, pose)

  decreases ticks

  if ticks > 0 {
    futures.one_tick_back(whole, ticks - 1, pose)
    futures.one_tick_back(last.future, ticks - 1, pose)
    prove every command: Command {
      whole.has_pose(ticks - 1, futures.attempt(pose, command))
        == last.future.has_pose(ticks - 1, futures.attempt(pose, command))
    } by {
      band_is_enough(last, floor, ticks - 1, futures.attempt(pose, command))
    }

    band_is_enough(last, floor, ticks - 1, pose)
    futures.waiting_keeps_pose(last.future, ticks - 1, last.ticks, futures.attempt(pose, :forward))
    futures.waiting_keeps_pose(last.future, ticks - 1, last.ticks, futures.attempt(pose, :back))
  }
}

proof fn last_step_is_a_tick<m>(
  last: Stage,
  floor: Squares,
  across: [u64; m],
  down: [u64; m],
  poses: Poses,
) {
  spec (whole, top) = (Futures { robot: last.future.robot, floor }, last.band.top)

  require last.ticks >= 0, last.band.size == m, 0 <= top <= max_side - m
  require last.future.floor == last.band.part_of(floor), whole.robot.square.is_in_range()
  require every at: Square {
    is_in_rows(across, at.x, at.y - top) == last.future.stands(last.ticks, true, at)
  }

  require every at: Square {
    is_in_rows(down, at.x, at.y - top) == last.future.stands(last.ticks, false, at)
  }

  require poses.are_in_rows(top, m),
    every i in 0..m { poses.has_last_row(across, down, floor, top, i) }
  require every i in 0..m {
    if across[i] | down[i] != 0 {
      every y in max(top + i - 1, 0)..min(top + i + 2, max_side) { has_bit(poses.extent.rows, y) }
    }
  }

  require every y in 0..max_side {
    if has_bit(poses.extent.rows, y) { top <= y < top + m }
  }

  claim poses.have_axes_of(whole, last.ticks + 1)
  claim every at: Square {
    if at.is_in_range() and last.is_at_or_beside(at) { poses.reach.has(at) }
  }

  prove every at: Square {
    if at.is_in_range() and last.is_at_or_beside(at) { has_bit(poses.extent.rows, at.y) }
  }

  prove every pose: Robot {
    whole.has_pose(last.ticks, pose) == last.future.has_pose(last.ticks, pose)
  } by {
    band_is_enough(last, floor, last.ticks, pose)
  }

  prove every at: Square {
    poses.reach.has(at) == (at.is_in_range() and last.is_at_or_beside(at))
  } by {
    prove if last.band.has(at) { poses.has_last_row(across, down, floor, top, at.y - top) }
    cases last.band.has(at)
  }

  prove every at: Square {
    poses.reach.has(at) == (at.is_in_range() and whole.touches(last.ticks + 1, at))
  } by {
    if at.is_in_range() { futures.touches_after_a_tick(whole, last.ticks, at) }
  }

  prove every side in 0..4 {
    every at: Square {
      poses.facing[side].has(at) == whole.stands(last.ticks + 1, side % 2 == 1, at)
    }
  } by {
    futures.stands_after_a_tick(whole, last.ticks, side % 2 == 1, at)
    prove if last.band.has(at) { poses.has_last_row(across, down, floor, top, at.y - top) }
  }

  prove every side in 0..4 {
    every at: Square {
      if poses.facing[side].has(at) { poses.reach.has(at) }
    }
  }
}

spec fn distance(from: Square, to: Square) -> Int { (to.x - from.x).abs() + (to.y - from.y).abs() }

spec fn is_in_line(robot: Robot, at: Square) -> Bool {
  if is_across(robot.heading) { at.y == robot.square.y } else { at.x == robot.square.x }
}

spec fn is_too_far_to_turn(robot: Robot, ticks: Int, at: Square, heading: Heading) -> Bool {
  heading == futures.opposite(robot.heading)
    and is_in_line(robot, at)
    and ticks - 1 <= distance(robot.square, at) <= ticks
}

// Each square and each quarter turn takes a tick.
proof fn poses_take_time(future: Futures, ticks: Int, pose: Robot) {
  spec robot = future.robot
  spec turns = if is_across(pose.heading) != is_across(robot.heading) {
    1
  } else if pose.heading == robot.heading and is_in_line(robot, pose.square) {
    0
  } else {
    2
  }

  require robot.square.is_in_range()

  claim if future.has_pose(ticks, pose) { distance(robot.square, pose.square) + turns <= ticks }

  decreases ticks

  if ticks > 0 {
    futures.one_tick_back(future, ticks - 1, pose)
    poses_take_time(future, ticks - 1, pose)
    poses_take_time(future, ticks - 1, futures.attempt(pose, :turn_left))
    poses_take_time(future, ticks - 1, futures.attempt(pose, :turn_right))
    poses_take_time(future, ticks - 1, futures.attempt(pose, :forward))
    poses_take_time(future, ticks - 1, futures.attempt(pose, :back))
  }
}

// A pose that took no turns has only floor between it and the start, so the robot could stop short.
proof fn straight_run(future: Futures, ticks: Int, at: Square) {
  spec (robot, far) = (future.robot, distance(future.robot.square, at))
  spec pose = Robot { square: at, heading: robot.heading }

  require robot.square.is_in_range()

  claim if future.has_pose(ticks, pose) and ticks <= far + 1 { future.has_pose(far, pose) }

  decreases ticks

  poses_take_time(future, ticks, pose)
  if ticks == far + 1 and is_in_line(robot, at) {
    poses_alternate(future, ticks, is_across(robot.heading), at)
    poses_take_time(future, far, Robot { square: at, heading: futures.opposite(robot.heading) })
  }
}

proof fn either_heading_will_do(future: Futures, ticks: Int, at: Square, heading: Heading) {
  spec (robot, pose) = (future.robot, Robot { square: at, heading })

  require robot.square.is_in_range(), ticks >= 0

  claim future.has_pose(ticks, pose)
    == (future.stands(ticks, is_across(heading), at)
      and not is_too_far_to_turn(robot, ticks, at, heading))

  decreases ticks

  spec turned = Robot { square: at, heading: futures.opposite(heading) }
  poses_take_time(future, ticks, pose)
  if ticks > 0
      and future.has_pose(ticks, turned)
      and not is_too_far_to_turn(robot, ticks, at, heading) {
    futures.one_tick_back(future, ticks - 1, pose)
    futures.one_tick_back(future, ticks - 1, turned)
    either_heading_will_do(future, ticks - 1, at, heading)
    either_heading_will_do(future, ticks - 1, next_to(at, heading), heading)
    either_heading_will_do(future, ticks - 1, next_to(at, turned.heading), heading)
    poses_take_time(future, ticks, turned)
    if heading == futures.opposite(robot.heading) and is_in_line(robot, at) {
      if future.has_pose(ticks - 2, turned) {
        futures.command_gives_pose(future, ticks - 2, turned, :turn_right)
      } else {
        came_straight(future, ticks, at)
      }
    }
  }
}

// Near the end of a straight run, the robot has just passed every square that it could go back to.
proof fn came_straight(future: Futures, ticks: Int, at: Square) {
  spec robot = future.robot
  spec (pose, far) = (Robot { square: at, heading: robot.heading }, distance(robot.square, at))

  require robot.square.is_in_range(), ticks >= 1, is_in_line(robot, at), far <= ticks - 2

  claim if far == ticks - 2 and future.has_pose(ticks - 1, pose) {
    future.has_pose(ticks - 2, pose)
  }

  claim every other: Square {
    if other.is_beside(at)
        and is_in_line(robot, other)
        and distance(robot.square, other) >= ticks - 2
        and future.has_pose(ticks - 1, Robot { square: other, heading: robot.heading })
        and future.floor.has(at) {
      future.has_pose(ticks - 2, pose)
    }
  } by {
    spec (there, apart) =
      (Robot { square: other, heading: robot.heading }, distance(robot.square, other))
    straight_run(future, ticks - 1, other)
    if apart >= far {
      prove every command: Command {
        if future.has_pose(apart - 1, futures.attempt(there, command)) {
          futures.attempt(there, command) == pose
        }
      } by {
        poses_take_time(future, apart - 1, futures.attempt(there, command))
      }

      poses_take_time(future, apart - 1, there)
      futures.waiting_keeps_pose(future, apart - 1, ticks - 2, pose)
    }
  }
}
