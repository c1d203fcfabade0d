import random
import /tests/plain
import /tests/samples

test "stripes hold the same set as rows do" (seed: u64) {
  var rng = random.new(seed)
  wall_percent = [50, 99, 100][rng.below(3)]
  set = samples.scattered(edit rng, 64, 64, wall_percent, []).floor
  striped = Stripes.of(set)
  expect striped.squares() == set and striped.is_empty() == set.is_empty()
  expect striped.first() == set.first()
  expect striped.neighbors().squares() == set.neighbors()
}

test "a flood finds just the squares that have a route to its start" (seed: u64) {
  var rng = random.new(seed)
  (width, height) = samples.any_size(edit rng)
  start = samples.any_square(edit rng, width, height)
  percent = rng.below(45)
  floor = samples.scattered(edit rng, width, height, percent, [start]).floor

  var region = Stripes.only(start)
  expect not region.flood(Stripes.of(floor), Stripes.empty())
  open = Set.of(floor.list())
  expect region.squares().list() == floor.list().filter(to => plain.has_route(open, start, to))
}
