// Joins the claims of the pose search and the light into what a forecast promises.
part of forecast

proof fn light_is_sight(found: Poses, future: Futures, ticks: Int) {
  require found.are_exactly(future, ticks), future.robot.square.is_in_range()
  claim every at: Square {
    could_see(future, ticks, at)
      == any heading: Heading { found.chains(future.floor, heading).lights(at) }
  }

  prove every heading: Heading {
    found.chains(future.floor, heading) == chains.chains_after(future, ticks, heading)
  } by {
    squares.same_squares(
      found.chains(future.floor, heading).cameras,
      chains.chains_after(future, ticks, heading).cameras,
    )
  }
}

proof fn time_only_adds(future: Futures, ticks: Int, more: Int) {
  claim every at: Square {
    if ticks <= more {
      (not future.touches(ticks, at) or future.touches(more, at))
        and (not could_see(future, ticks, at) or could_see(future, more, at))
    }
  } by {
    chains.exposure_carries_back(future, ticks, future, 0, more, at)
  }
}

// The robot could go back to where it was, so one command uses up at most one tick to spare.
pub proof fn memory_outlasts_a_command(
  was: Forecaster,
  now: Forecaster,
  before: Futures,
  after: Futures,
  ticks: Int,
  pending: Squares,
) {
  require was.is_true_of(before, ticks, pending), now.is_a_tick_after(was)
  require after.has_pose(1, before.robot), before.floor.is_within(after.floor)
  claim now.is_true_of(after, ticks, pending)

  prove every at: Square {
    if pending.has(at) { now.is_true_at(after, ticks, at) }
  } by {
    spec (reach, sight) = (ticks + 1 - was.ticks_in_reach, ticks + 1 - was.ticks_exposed)

    // Each count is one less, which pays for the tick that going back would take.
    chains.exposure_carries_back(before, reach, after, 1, reach + 1, at)
    chains.exposure_carries_back(before, sight, after, 1, sight + 1, at)
  }
}
