// Tells whether the robot could hide from a pending change, so that its wall would start.
import cpu/simd512
import ./forecast
import ./poses
import ./robot { Heading, Robot }
import ./route
import ./squares { Square, Squares, max_side }
import ./walls { TravelTicks }

// Says whether a pending change would start in some pose, if no motor is running. The floor can't
// change before one does, and the robot can get to just the floor that leads to the exit. So it
// doesn't matter where the robot is now.
pub fn can_start_any(floor: Squares, ticks: TravelTicks, exit: Square, pending: Squares) -> Bool {
  require 0 <= exit.x < max_side, 0 <= exit.y < max_side

  // No wall is held for the route while the robot is at the exit, so this usually settles it.
  if find_hidden(floor, ticks, Squares.of(exit), pending) is not none { return true }

  places = leading_to(exit, floor)
  var untried = copy pending
  while find_hidden(floor, ticks, places, untried) is some(square) {
    if not floor.has(square) { return true }

    // A wall only rises if the robot hides where it doesn't need that square to get home.
    door = Squares.of(square)
    if find_hidden(floor, ticks, leading_to(exit, floor.without(door)), door) is not none {
      return true
    }

    untried.remove(square)
  }

  false
}

fn leading_to(exit: Square, floor: Squares) -> Squares {
  require 0 <= exit.x < max_side, 0 <= exit.y < max_side

  var region = Squares.of(exit)
  route.grow(edit region, floor)
  region
}

// Returns a wanted square that's out of reach and out of sight from some pose on one of the places,
// if a motor runs for this many ticks. The places have to be floor.
//
// There can be 16,384 poses, so it tries to rule out many with one forecast. The robot can always
// go back the way it came. So what's exposed from one pose with some ticks to spare is also exposed
// from every pose that's within that many commands of it.
simd fn find_hidden(
  floor: Squares,
  ticks: TravelTicks,
  places: Squares,
  wanted: Squares,
) -> Square? {
  simd512.enable()
  if wanted.is_empty() { return none }

  var unchecked = [places, places, places, places], spare = 0
  for heading in Heading.all {
    while unchecked[Int(heading)].first() is some(square) {
      pose = Robot { square, heading }
      if forecast.hidden(pose, floor, ticks - spare, wanted).first() is some(found) {
        if spare == 0 { return found }
        spare /= 2
        continue
      }

      unchecked[Int(heading)].remove(square)
      if spare > 0 {
        near = poses.explore(pose, floor, spare, wanted, poses.Extent.around(pose, floor, spare))
        for side in 0..4 { unchecked[side] = unchecked[side].without(near.facing[side]) }
      }

      spare = min(2 * spare + 1, ticks - 1)
    }
  }

  none
}
