// Tells which pending squares the robot could touch or see before a motor that starts now would
// stop, and whether it could catch a wall that's already moving.
part proofs/forecast

import cpu/simd512
import ./light
import ./model/chains { could_see, is_exposed }
import ./model/futures { Futures }
import ./poses { Guess, Poses }
import ./postponed { Postponed }
import ./robot { Heading, Robot }
import ./squares { Square, Squares }
import ./walls { TravelTicks, Walls }

// These three constants are rules of thumb. A forecast is proved exact, so they only change how
// long it takes. Judge other values by bench/lab.stet.

// A search that only just got to its goal still lets the next one look for this many ticks to
// spare, or else the limit could never grow from 0. Ticks go in pairs, so it's two checks of a
// goal.
const spare_ticks_to_try = 4

// A shorter forecast is a bet, which is wasted if it leaves a square hidden. Squares that have long
// been exposed are likely to stay so, so it leaves out one tick for each this many in the streak.
const streak_per_spare_tick = 16

// A lost bet divides the streak by this, so that the next is smaller, or waits for the streak to
// grow.
const streak_backoff = 4

// What earlier forecasts have shown. It holds until a square is added to the pending ones.
pub type Forecaster {
  // The next search will probably go about as far as the last one.
  guess: Guess = Guess {},

  // For this many ticks, counting this one, every pending square is sure to be in reach. Each
  // command can be undone by one more, so it uses up at most one of the ticks that a search had to
  // spare.
  ticks_in_reach: u8 = 0,

  // And for this many, each is sure to be in reach or in sight.
  ticks_exposed: u8 = 0,

  // Roughly how long it's been since one was hidden, which suggests how long that will last.
  streak: u8 = 0,
}

// What the two counts promise, if a motor runs for this many ticks: that the robot could get to
// each pending square, or see it, with all but one of them to spare.
pub spec fn Forecaster.is_true_of(self, future: Futures, ticks: Int, pending: Squares) -> Bool {
  every at: Square {
    if pending.has(at) { @is_true_at(future, ticks, at) }
  }
}

spec fn Forecaster.is_true_at(self, future: Futures, ticks: Int, at: Square) -> Bool {
  (@ticks_in_reach == 0 or future.touches(ticks + 1 - @ticks_in_reach, at))
    and (@ticks_exposed == 0 or is_exposed(future, ticks + 1 - @ticks_exposed, at))
}

pub spec fn Forecaster.promises_nothing(self) -> Bool {
  @ticks_in_reach == 0 and @ticks_exposed == 0
}

pub spec fn Forecaster.is_a_tick_after(self, was: Forecaster) -> Bool {
  @ticks_in_reach == max(was.ticks_in_reach - 1, 0)
    and @ticks_exposed == max(was.ticks_exposed - 1, 0)
}

pub fn Forecaster.new() -> Forecaster { Forecaster {} }

// Call this each time that the robot obeys a command.
pub inline fn Forecaster.count_tick(edit self) {
  claim @is_a_tick_after(old self)

  @ticks_in_reach = @ticks_in_reach.saturating_sub(1)
  @ticks_exposed = @ticks_exposed.saturating_sub(1)
}

pub simd fn Forecaster.predict(
  edit self,
  robot: Robot,
  walls: Walls,
  pending: Squares,
) -> Postponed {
  spec future = walls.futures(robot)
  spec ticks = walls.full_height
  require robot.is_in_range()
  proved require walls.floor.has(robot.square) and @is_true_of(future, ticks, pending)

  // Whatever it remembers, the answer is exact.
  claim every at: Square {
    result.in_reach.has(at) == (pending.has(at) and future.touches(ticks, at))
  }

  claim every at: Square {
    result.in_sight.has(at)
      == (pending.has(at) and could_see(future, ticks, at) and not future.touches(ticks, at))
  }

  claim every at: Square { not result.on_last_route.has(at) }

  // What it remembers stays true. If a change is hidden, and so may start, it remembers nothing.
  claim @is_true_of(future, ticks, pending)
  claim @promises_nothing() or every at: Square {
    if pending.has(at) { is_exposed(future, ticks, at) }
  }

  claim never panics
  claim terminates

  simd512.enable()
  if @ticks_in_reach > 0 { return Postponed { in_reach: pending } }

  open = walls.floor.union(walls.lowering)
  found = poses.explore(robot, open, walls.full_height, pending, @guess)
  @guess = Guess { rows: found.extent.rows }
  if pending.without(found.reach).is_empty() {
    @ticks_in_reach = found.extent.spare_ticks + 1
    proof time_only_adds(future, ticks - found.extent.spare_ticks, ticks)
    @guess.most_spare_ticks = most_to_spare_after(found.extent.spare_ticks)
    return Postponed { in_reach: pending }
  }

  in_reach = pending.intersection(found.reach)
  @streak = @streak.saturating_add(1)
  if @ticks_exposed > 0
      or @is_exposed_with_ticks_to_spare(robot, open, walls.full_height, pending) {
    proof time_only_adds(future, ticks + 1 - @ticks_exposed, ticks)
    return Postponed { in_reach, in_sight: pending.without(in_reach) }
  }

  in_sight = light.sight(found, open, pending.without(in_reach))
  proof light_is_sight(found, future, ticks)
  if not pending.without(in_reach).without(in_sight).is_empty() { @streak = 0 }
  Postponed { in_reach, in_sight }
}

// Checking the goal slows a search, so the next one only does so near where this one stopped.
// Doubling lets the limit catch up quickly with a robot that's nearing the goal.
inline fn most_to_spare_after(spare_ticks: u8) -> u8 {
  u8(min(2 * Int(spare_ticks) + spare_ticks_to_try, 255))
}

// In an open room the same squares stay in sight for a long time. If a shorter forecast still
// exposes them all, there's no need to follow the light for as many ticks as it left out.
simd fn Forecaster.is_exposed_with_ticks_to_spare(
  edit self,
  robot: Robot,
  open: Squares,
  ticks: TravelTicks,
  pending: Squares,
) -> Bool {
  spec future = Futures { robot, floor: open }
  require robot.is_in_range()
  proved require open.has(robot.square) and @promises_nothing()
  claim @ticks_in_reach == 0 and result == (@ticks_exposed > 0)
  claim @is_true_of(future, ticks, pending)
  claim never panics
  claim terminates

  simd512.enable()
  spare = min(@streak / streak_per_spare_tick, ticks - 2)

  // It takes a search and a sweep of the light to find out, so skipping one sweep would gain
  // nothing.
  if spare < 2 { return false }

  sooner = poses.explore(robot, open, ticks - spare, pending, @guess)
  proof light_is_sight(sooner, future, ticks - spare - sooner.extent.spare_ticks)
  proof time_only_adds(future, ticks - spare - sooner.extent.spare_ticks, ticks - spare)
  unreached = pending.without(sooner.reach)
  if not unreached.without(light.sight(sooner, open, unreached)).is_empty() {
    @streak /= streak_backoff
    return false
  }

  @ticks_exposed = u8(spare + 1)
  true
}

// Returns the wanted squares that the robot could neither touch nor see within some ticks. It
// remembers nothing, so it suits a pose that the robot isn't in.
pub simd fn hidden(robot: Robot, floor: Squares, ticks: TravelTicks, wanted: Squares) -> Squares {
  spec future = Futures { robot, floor }
  require robot.is_in_range()
  proved require floor.has(robot.square)
  claim every at: Square {
    result.has(at) == (wanted.has(at) and not is_exposed(future, ticks, at))
  }

  claim never panics
  claim terminates

  simd512.enable()
  found = poses.explore(robot, floor, ticks, wanted, Guess.around(robot, floor, ticks))
  unreached = wanted.without(found.reach)
  proof time_only_adds(future, ticks - found.extent.spare_ticks, ticks)
  if unreached.is_empty() { return unreached }

  proof light_is_sight(found, future, ticks)
  unreached.without(light.sight(found, floor, unreached))
}

// Says whether the robot could touch or see any moving wall before it stops, if it were in this
// pose. Motors start at different ticks, so those that stop together get a forecast of their own,
// over the floor that's open by then.
pub fn could_catch_a_wall(robot: Robot, walls: Walls) -> Bool {
  require robot.is_in_range()
  proved require walls.floor.has(robot.square)
  claim result == not walls.are_out_of_the_way(robot)
  claim never panics
  claim terminates

  if walls.are_at_rest() { return false }

  var open = copy walls.floor
  for ticks in 1..walls.full_height + 1 {
    invariant every at: Square { open.has(at) == walls.is_floor_after(ticks - 1, at) }
    invariant every at: Square {
      if walls.is_moving(at) and walls.ticks_left(at) < ticks {
        not walls.could_be_caught(robot, at)
      }
    }

    stopping = walls.stopping_in(ticks)
    if stopping.is_empty() { continue }

    prove every at: Square {
      if stopping.has(at) {
        walls.futures_of(robot, at) == Futures { robot, floor: open }
      }
    } by {
      squares.same_squares(walls.futures_of(robot, at).floor, open)
    }

    if not stopping.without(hidden(robot, open, ticks, stopping)).is_empty() { return true }
    open = open.union(stopping.intersection(walls.lowering))
  }

  false
}
