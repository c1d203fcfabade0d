// Tells which pending squares the robot could touch or see before a motor that starts now would
// stop.
import cpu/simd512
import ./controller { Postponed }
import ./light
import ./poses { Extent }
import ./robot { Robot }
import ./squares { Square, Squares }
import ./walls { TravelTicks, Walls }

// What earlier forecasts have shown. It holds until a square is added to the pending ones.
pub type Forecaster {
  // A guess at how far the next search will have to go.
  extent: Extent = Extent {},

  // For this many more ticks, every pending square is sure to stay in reach. Each command can be
  // undone by one more, so it uses up at most one of the ticks that a search had to spare.
  ticks_in_reach: u8 = 0,

  // And for this many, each is sure to stay in reach or in sight.
  ticks_exposed: u8 = 0,

  // Roughly how long it's been since one was hidden, which suggests how long that will last.
  streak: u8 = 0,
}

pub fn Forecaster.new() -> Forecaster { Forecaster {} }

// Call this in every tick while anything is pending, after the robot has moved, since it counts the
// ticks. It leaves `on_last_route` empty.
pub simd fn Forecaster.predict(
  edit self,
  robot: Robot,
  walls: Walls,
  pending: Squares,
) -> Postponed {
  require robot.is_in_range()
  proved require walls.floor.has(robot.square)
  claim every at: Square {
    if result.reason(at) is not none { pending.has(at) }
  }

  claim every at: Square { not result.on_last_route.has(at) }
  claim if pending.has(robot.square) { result.in_reach.has(robot.square) }

  simd512.enable()
  is_exposed = @ticks_exposed > 0
  @ticks_exposed -= u8(Int(is_exposed))
  if @ticks_in_reach > 0 {
    @ticks_in_reach -= 1
    return Postponed { in_reach: pending }
  }

  // A wall that's lowering now will be down before one that starts now has stopped, so the forecast
  // counts it as floor. No other wall can open that soon, since all motors take the same time.
  open = walls.floor.union(walls.lowering)
  ahead = poses.explore(robot, open, walls.full_height, pending, @extent)
  @extent = ahead.extent
  if pending.without(ahead.reach).is_empty() {
    @ticks_in_reach = ahead.extent.spare_ticks

    // Checking the goal slows a search, so the next one only does so near where this one stopped.
    @extent.spare_ticks = u8(min(2 * Int(@ticks_in_reach) + 4, 255))
    return Postponed { in_reach: pending }
  }

  in_reach = pending.intersection(ahead.reach)
  @streak = @streak.saturating_add(1)
  if is_exposed or @is_exposed_with_ticks_to_spare(robot, open, walls.full_height, pending) {
    return Postponed { in_reach, in_sight: pending.without(in_reach) }
  }

  in_sight = light.sight(ahead, open, pending.without(in_reach))
  if not pending.without(in_reach).without(in_sight).is_empty() { @streak = 0 }
  Postponed { in_reach, in_sight }
}

// In an open room the same squares stay in sight for a long time. If a shorter forecast still
// exposes them all, there's no need to follow the light for as many ticks as it left out.
simd fn Forecaster.is_exposed_with_ticks_to_spare(
  edit self,
  robot: Robot,
  open: Squares,
  ticks: TravelTicks,
  pending: Squares,
) -> Bool {
  require robot.is_in_range()
  proved require open.has(robot.square)

  simd512.enable()
  spare = min(@streak / 16, ticks - 2)
  if spare < 2 { return false }

  sooner = poses.explore(robot, open, ticks - spare, pending, @extent)
  unreached = pending.without(sooner.reach)
  if not unreached.without(light.sight(sooner, open, unreached)).is_empty() {
    @streak /= 4
    return false
  }

  @ticks_exposed = u8(spare)
  true
}
