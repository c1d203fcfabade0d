// What the claims mean by "could see". None of this is built into a program.
//
// A ray within 45 degrees of the camera's heading passes through a chain of floor squares, in which
// each step goes ahead or to one fixed side, and no two steps in a row go to the side. A square is
// lit if it's at the end of such a chain, straight or not.
import ../robot { Heading, Robot }
import ../squares { Square, Squares, max_side, squares_where }
import ./futures { Futures, is_across, next_to, opposite }

// The chains from some cameras that all face the same way.
pub spec data Chains { cameras: Squares, floor: Squares, heading: Heading }

pub spec fn chains_from(robot: Robot, floor: Squares) -> Chains {
  Chains { cameras: squares_where(at => at == robot.square), floor, heading: robot.heading }
}

// How many squares there are behind this one, for someone who's facing that way.
pub spec fn depth(at: Square, heading: Heading) -> Int {
  match heading {
    :north => max_side - 1 - at.y
    :east => at.x
    :south => at.y
    :west => max_side - 1 - at.x
  }
}

// How far a square is ahead of the robot, and how far to its right.
pub spec fn seen_from(robot: Robot, at: Square) -> (Int, Int) {
  (ahead, right) = (robot.heading, futures.clockwise(robot.heading))
  (depth(at, ahead) - depth(robot.square, ahead), depth(at, right) - depth(robot.square, right))
}

// A chain that leans to this side steps ahead into this square.
pub spec fn Chains.enters(self, side: Heading, at: Square) -> Bool {
  opaque

  decreases max(depth(at, @heading) + 1, 0)

  if not at.is_in_range() or is_across(side) == is_across(@heading) { return false }
  behind = next_to(at, opposite(@heading))
  beside = next_to(behind, opposite(side))
  @cameras.has(behind)
    or (@floor.has(behind)
      and (@enters(side, behind) or (@floor.has(beside) and @enters(side, beside))))
}

// Or it steps to that side into this square.
pub spec fn Chains.drifts(self, side: Heading, at: Square) -> Bool {
  beside = next_to(at, opposite(side))
  at.is_in_range() and @floor.has(beside) and @enters(side, beside)
}

pub spec fn Chains.reaches(self, side: Heading, at: Square) -> Bool {
  @enters(side, at) or @drifts(side, at)
}

pub spec fn Chains.lights(self, at: Square) -> Bool {
  if is_across(@heading) {
    @reaches(:north, at) or @reaches(:south, at)
  } else {
    @reaches(:east, at) or @reaches(:west, at)
  }
}

// The chains from every pose with this heading that the robot could have after some ticks.
pub spec fn chains_after(future: Futures, ticks: Int, heading: Heading) -> Chains {
  cameras = squares_where(square => future.has_pose(ticks, Robot { square, heading }))
  Chains { cameras, floor: future.floor, heading }
}

pub spec fn could_see(future: Futures, ticks: Int, at: Square) -> Bool {
  opaque
  any heading: Heading { chains_after(future, ticks, heading).lights(at) }
}

// The robot could touch or see this square within some ticks.
pub spec fn is_exposed(future: Futures, ticks: Int, at: Square) -> Bool {
  future.touches(ticks, at) or could_see(future, ticks, at)
}

// What the robot could touch or see from a later pose, it could from an earlier one in more time.
pub proof fn exposure_carries_back(
  later: Futures,
  ticks: Int,
  earlier: Futures,
  head_start: Int,
  more: Int,
  at: Square,
) {
  require later.floor.is_within(earlier.floor), head_start >= 0, ticks + head_start <= more
  require later.robot == earlier.robot or earlier.has_pose(head_start, later.robot)
  claim if later.touches(ticks, at) { earlier.touches(more, at) }
  claim if could_see(later, ticks, at) { could_see(earlier, more, at) }

  futures.waiting_keeps_pose(earlier, head_start, head_start, later.robot)
  prove every pose: Robot {
    (not later.has_pose(ticks, pose) or earlier.has_pose(more, pose))
      and (not later.has_pose(ticks - 1, pose) or earlier.has_pose(more - 1, pose))
  } by {
    futures.poses_carry_back(later, ticks, earlier, head_start, pose)
  }

  prove every heading: Heading {
    if chains_after(later, ticks, heading).lights(at) {
      chains_after(earlier, more, heading).lights(at)
    }
  } by {
    chains_carry_over(chains_after(later, ticks, heading), chains_after(earlier, more, heading), at)
  }
}

pub proof fn one_step_back(chains: Chains, side: Heading, at: Square) {
  spec behind = next_to(at, opposite(chains.heading))
  claim chains.enters(side, at)
    == (at.is_in_range()
      and is_across(side) != is_across(chains.heading)
      and (chains.cameras.has(behind)
        or (chains.floor.has(behind) and chains.reaches(side, behind))))
}

// Other chains light at least as much, if they have the same cameras, and all the floor that they
// themselves light.
pub proof fn chains_carry_over(chains: Chains, other: Chains, at: Square) {
  require other.heading == chains.heading, chains.cameras.is_within(other.cameras)
  require every lit: Square {
    if chains.floor.has(lit) and other.lights(lit) { other.floor.has(lit) }
  }

  claim if chains.lights(at) { other.lights(at) }

  prove every side: Heading {
    if chains.reaches(side, at) { other.reaches(side, at) }
  } by {
    chain_carries_over(chains, other, side, at)
  }
}

proof fn chain_carries_over(chains: Chains, other: Chains, side: Heading, at: Square) {
  require other.heading == chains.heading, chains.cameras.is_within(other.cameras)
  require every lit: Square {
    if chains.floor.has(lit) and other.lights(lit) { other.floor.has(lit) }
  }

  claim if chains.enters(side, at) { other.enters(side, at) }
  decreases max(depth(at, chains.heading) + 1, 0)

  spec behind = next_to(at, opposite(chains.heading))
  spec beside = next_to(behind, opposite(side))
  if chains.enters(side, at) {
    chain_carries_over(chains, other, side, behind)
    chain_carries_over(chains, other, side, beside)
  }
}
