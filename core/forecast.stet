// Tells which pending squares the robot could touch or see before a motor that starts now would
// stop.
import cpu/simd512
import ./controller { Postponed }
import ./light
import ./poses { Extent }
import ./robot { Robot }
import ./squares { Squares }
import ./walls { Walls }

// What earlier forecasts have shown. It holds until a square is added to the pending ones.
pub type Forecaster {
  // A guess at how far the next search will have to go.
  extent: Extent = Extent {},

  // For this many more ticks, every pending square is sure to stay in reach. Each command can be
  // undone by one more, so it uses up at most one of the ticks that a search had to spare.
  ticks_in_reach: u8 = 0,
}

pub fn Forecaster.new() -> Forecaster { Forecaster {} }

// Call this once in each tick, after the robot has moved. It leaves `on_last_route` empty.
pub simd fn Forecaster.predict(
  edit self,
  robot: Robot,
  walls: Walls,
  pending: Squares,
) -> Postponed {
  require robot.is_in_range()

  simd512.enable()
  if @ticks_in_reach > 0 {
    @ticks_in_reach -= 1
    return Postponed { in_reach: pending }
  }

  // A wall that's lowering now will be down before one that starts now has stopped, so the forecast
  // counts it as floor. No other wall can open that soon, since all motors take the same time.
  open = walls.floor.union(walls.lowering)
  ahead = poses.explore(robot, open, walls.full_height, pending, @extent)
  @extent = ahead.extent
  if pending.without(ahead.reach).is_empty() {
    @ticks_in_reach = ahead.extent.spare_ticks
    @extent.spare_ticks = u8(min(2 * Int(@ticks_in_reach) + 4, 255))
    return Postponed { in_reach: pending }
  }

  sight = light.sight(ahead, open)
  Postponed {
    in_reach: pending.intersection(ahead.reach),
    in_sight: pending.without(ahead.reach).intersection(sight),
  }
}
