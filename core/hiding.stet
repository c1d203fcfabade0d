// Tells whether the robot could hide from a pending change, so that its wall would start.
part proofs/hiding

import cpu/simd512
import ./forecast
import ./model/chains { is_exposed }
import ./model/futures { Futures }
import ./model/routes { flooded, has_route }
import ./model/standstills { Standstill }
import ./poses
import ./robot { Command, Heading, Robot }
import ./route
import ./squares { Square, Squares, max_side, max_squares }
import ./walls { TravelTicks }

// Says whether a pending change would start in some pose, if no motor is running. The floor can't
// change before one does, and the robot can get to just the floor that leads to the exit. So it
// doesn't matter where the robot is now.
pub fn can_start_any(floor: Squares, ticks: TravelTicks, exit: Square, pending: Squares) -> Bool {
  spec still = Standstill { floor, ticks, exit, pending }
  proved require floor.has(exit), not pending.has(exit)
  claim result == still.can_end()
  claim never panics
  claim terminates

  proof ending_is_freeing(still)
  proof every_freeing_is_hiding(still)

  // No wall is held for the route while the robot is at the exit, so this usually settles it.
  if find_hidden(floor, ticks, Squares.of(exit), pending) is not none { return true }

  places = leading_to(exit, floor)
  var untried = copy pending
  for tried in 0..max_squares {
    invariant untried.is_within(pending) and untried.room() >= tried
    invariant every at: Square {
      if pending.has(at) and not untried.has(at) { not can_free(still, at) }
    }

    square = find_hidden(floor, ticks, places, untried) else return false
    if not floor.has(square) { return true }

    // A wall only rises if the robot hides where it doesn't need that square to get home.
    door = Squares.of(square)
    if find_hidden(floor, ticks, leading_to(exit, floor.without(door)), door) is not none {
      return true
    }

    spec before = untried
    untried.remove(square)
    proof squares.growing_takes_room(untried, before)
  }

  proof squares.growing_takes_room(Squares {}, untried)
  false
}

fn leading_to(exit: Square, floor: Squares) -> Squares {
  proved require floor.has(exit)
  claim result == flooded(Squares.of(exit), floor) and result.is_within(floor)

  var region = Squares.of(exit)
  route.grow(edit region, floor)
  proof squares.same_squares(region, flooded(Squares.of(exit), floor))
  region
}

// Returns a wanted square that's out of reach and out of sight from some pose on one of the places,
// if a motor runs for this many ticks.
//
// There can be 16,384 poses, so it tries to rule out many with one forecast. The robot can always
// go back the way it came. So what's exposed from one pose with some ticks to spare is also exposed
// from every pose that's within that many commands of it.
simd fn find_hidden(
  floor: Squares,
  ticks: TravelTicks,
  places: Squares,
  wanted: Squares,
) -> Square? {
  proved require places.is_within(floor)
  claim if result is some(at) { wanted.has(at) and can_hide(floor, ticks, places, at) }
  claim if result is none {
    every at: Square { not (wanted.has(at) and can_hide(floor, ticks, places, at)) }
  }

  claim never panics
  claim terminates

  simd512.enable()
  if wanted.is_empty() { return none }

  var unchecked = [places, places, places, places], spare = 0
  for turn, heading in Heading.all {
    invariant 0 <= spare < ticks and is_all_that_is_left(unchecked, floor, ticks, places, wanted)
    invariant every side in 0..turn {
      every at: Square { not unchecked[side].has(at) }
    }

    for checked in 0..max_squares {
      invariant 0 <= spare < ticks and is_all_that_is_left(unchecked, floor, ticks, places, wanted)
      invariant every side in 0..turn {
        every at: Square { not unchecked[side].has(at) }
      }

      invariant unchecked[turn].room() >= checked

      square = unchecked[turn].first() else break
      pose = Robot { square, heading }
      while forecast.hidden(pose, floor, ticks - spare, wanted).first() is some(found) {
        invariant 0 <= spare < ticks
        decreases spare

        if spare == 0 { return found }
        spare /= 2
      }

      spec (future, before) = (Futures { robot: pose, floor }, unchecked[turn])
      prove Int(heading) == turn
      proof spare_ticks_cover(future, ticks, spare, 0, wanted)
      unchecked[turn].remove(square)
      prove is_all_that_is_left(unchecked, floor, ticks, places, wanted)
      if spare > 0 {
        near = poses.explore(pose, floor, spare, wanted, poses.Guess.around(pose, floor, spare))
        proof spare_ticks_cover(future, ticks, spare, spare - near.extent.spare_ticks, wanted)
        for side in 0..4 { unchecked[side] = unchecked[side].without(near.facing[side]) }
      }

      proof squares.growing_takes_room(unchecked[turn], before)
      spare = min(2 * spare + 1, ticks - 1)
    }

    proof squares.growing_takes_room(Squares {}, unchecked[turn])
  }

  none
}
