import random
import /tests/reference
import /tests/samples
import ./layout { Layout }

test "the end of a corridor is hidden only if the robot can't turn around in time" {
  floor = Layout.parse("......").floor
  end = Square { x: 0, y: 0 }
  expect find_hidden(floor, 1, floor, Squares.of(end)) == end
  expect find_hidden(floor, each(2, 3, 255), floor, Squares.of(end)) is none
}

// Forecasts from each pose in turn.
fn hidden_anywhere(floor: Squares, ticks: Size, places: Squares, area: Squares) -> Squares {
  var hidden = Squares {}
  for square in places.list() {
    for heading in Heading.all {
      forecast = reference.predict(Robot { square, heading }, floor, ticks)
      hidden = hidden.union(area.without(forecast.reach).without(forecast.sight))
    }
  }

  hidden
}

test "it finds just the squares that a forecast from every pose does" (seed: u64) {
  set_time_limit(120s)
  var rng = random.new(seed)
  (width, height) = samples.any_size(edit rng)
  (percent, ticks) = (rng.below(35), rng.between(1, width + height))
  layout = samples.scattered(edit rng, width, height, percent, [])
  (floor, area) = (layout.floor, layout.area())
  places = floor.intersection(samples.scattered(edit rng, width, height, percent, []).floor)

  hidden = hidden_anywhere(floor, ticks, places, area)
  always_exposed = area.without(hidden)
  expect find_hidden(floor, ticks, places, always_exposed) is none

  // Those on the edge of that set are hidden from the fewest poses.
  for square in hidden.intersection(always_exposed.neighbors()).list() {
    expect find_hidden(floor, ticks, places, always_exposed.union(Squares.of(square))) == square
  }
}
