// Searches every pose for one from which a wall would be hidden, while no motor is running.
import cpu/simd512
import ./forecast
import ./poses
import ./robot { Heading, Robot }
import ./squares { Square, Squares }
import ./walls { TravelTicks }

// Returns a wanted square that's out of reach and out of sight from some pose on one of the places,
// if a motor runs for this many ticks. The places have to be floor.
//
// There can be 16,384 poses, so it tries to rule out many with one forecast. The robot can always
// go back the way it came. So what's exposed from one pose with some ticks to spare is also exposed
// from every pose that's within that many commands of it.
pub simd fn find_hidden(
  floor: Squares,
  ticks: TravelTicks,
  places: Squares,
  wanted: Squares,
) -> Square? {
  simd512.enable()
  if wanted.is_empty() { return none }

  var unchecked = [places, places, places, places], spare = 0
  for heading in Heading.all {
    while unchecked[Int(heading)].first() is some(square) {
      pose = Robot { square, heading }
      if forecast.hidden(pose, floor, ticks - spare, wanted).first() is some(found) {
        if spare == 0 { return found }
        spare /= 2
        continue
      }

      unchecked[Int(heading)].remove(square)
      if spare > 0 {
        near = poses.explore(pose, floor, spare, wanted, poses.Extent.around(pose, floor, spare))
        for side in 0..4 { unchecked[side] = unchecked[side].without(near.facing[side]) }
      }

      spare = min(2 * spare + 1, ticks - 1)
    }
  }

  none
}
