// Why the search finds a pose that starts a wall whenever there is one.
part of hiding

// Some pose on one of the places has this square out of reach and out of sight.
spec fn can_hide(floor: Squares, ticks: Int, places: Squares, at: Square) -> Bool {
  opaque
  any pose: Robot {
    places.has(pose.square) and not is_exposed(Futures { robot: pose, floor }, ticks, at)
  }
}

spec fn exposes_all(future: Futures, ticks: Int, wanted: Squares) -> Bool {
  opaque
  every at: Square {
    if wanted.has(at) { is_exposed(future, ticks, at) }
  }
}

// Only poses that expose all the wanted squares have been crossed off.
spec fn is_all_that_is_left(
  unchecked: [Squares; 4],
  floor: Squares,
  ticks: Int,
  places: Squares,
  wanted: Squares,
) -> Bool {
  (every side in 0..4 { unchecked[side].is_within(places) }) and every pose: Robot {
    if places.has(pose.square) and not unchecked[Int(pose.heading)].has(pose.square) {
      exposes_all(Futures { robot: pose, floor }, ticks, wanted)
    }
  }
}

// Going back takes as many commands as coming did.
proof fn way_back(future: Futures, far: Int, pose: Robot) {
  require future.floor.has(future.robot.square)
  claim if future.has_pose(far, pose) {
    Futures { robot: pose, floor: future.floor }.has_pose(far, future.robot)
  }

  decreases far

  spec back = Futures { robot: pose, floor: future.floor }
  if far > 0 {
    prove every before: Robot {
      every command: Command {
        if future.has_pose(far - 1, before)
            and futures.obeyed(before, command, future.floor) == pose {
          back.has_pose(far, future.robot)
        }
      }
    } by {
      way_back(future, far - 1, before)
      futures.pose_is_on_floor(future, far - 1, before)

      // It undoes the last command, and goes back from there.
      futures.command_is_undone(before, command, future.floor, future.floor)
      futures.poses_carry_back(
        Futures { robot: before, floor: future.floor },
        far - 1,
        back,
        1,
        future.robot,
      )
    }
  }
}

proof fn spare_ticks_cover(future: Futures, ticks: Int, spare: Int, far: Int, wanted: Squares) {
  require future.floor.has(future.robot.square), 0 <= far <= spare
  require exposes_all(future, ticks - spare, wanted)
  claim every pose: Robot {
    if pose == future.robot or future.has_pose(far, pose) {
      exposes_all(Futures { robot: pose, floor: future.floor }, ticks, wanted)
    }
  } by {
    spec back = Futures { robot: pose, floor: future.floor }
    way_back(future, far, pose)
    prove every at: Square {
      if wanted.has(at) { is_exposed(back, ticks, at) }
    } by {
      chains.exposure_carries_back(future, ticks - spare, back, far, ticks, at)
    }
  }
}

// The robot could start this change, from some pose that has a route to the exit.
spec fn can_free(still: Standstill, at: Square) -> Bool {
  opaque
  any pose: Robot {
    has_route(still.floor, pose.square, still.exit) and still.frees(pose, at)
  }
}

// The floor from which the robot can get home without this square.
spec fn home_side(still: Standstill, at: Square) -> Squares {
  flooded(Squares.of(still.exit), still.floor.without(Squares.of(at)))
}

proof fn freeing_is_hiding(still: Standstill, at: Square) {
  spec (floor, exit) = (still.floor, still.exit)
  spec places = flooded(Squares.of(exit), floor)

  require floor.has(exit), at.is_in_range(), at != exit

  claim home_side(still, at).is_within(places) and home_side(still, at).has(exit)
  claim can_free(still, at)
    == can_hide(floor, still.ticks, if floor.has(at) { home_side(still, at) } else { places }, at)
  claim if can_free(still, at) { can_hide(floor, still.ticks, places, at) }
  claim if can_hide(floor, still.ticks, Squares.of(exit), at) { can_free(still, at) }

  routes.flood_grows(Squares.of(exit), floor.without(Squares.of(at)), floor)
  routes.flood_is_closed(Squares.of(exit), floor.without(Squares.of(at)))
}

proof fn ending_is_freeing(still: Standstill) {
  claim still.can_end() == any at: Square { still.pending.has(at) and can_free(still, at) }
}

proof fn every_freeing_is_hiding(still: Standstill) {
  spec (floor, exit) = (still.floor, still.exit)
  spec places = flooded(Squares.of(exit), floor)

  require floor.has(exit), not still.pending.has(exit)

  claim every at: Square {
    if still.pending.has(at) {
      can_free(still, at) == can_hide(
        floor,
        still.ticks,
        if floor.has(at) { home_side(still, at) } else { places },
        at,
      )
        and (not can_free(still, at) or can_hide(floor, still.ticks, places, at))
        and (can_free(still, at) or not can_hide(floor, still.ticks, Squares.of(exit), at))
    }
  } by {
    freeing_is_hiding(still, at)
  }
}
