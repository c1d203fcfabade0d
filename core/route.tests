import random
import /tests/plain
import /tests/reference
import /tests/samples
import ./layout { Layout }

fn keep_for_exit(floor: Squares, closing: Squares, robot: Square, exit: Square) -> Squares {
  fewest_to_keep(floor, closing, robot, Squares.of(exit))
}

test "of two doors, only one stays open" {
  floor = Layout.parse("...\n.#.\n...").floor
  closing = floor.without(Layout.parse(".#.\n.#.\n.#.").floor)
  kept = keep_for_exit(floor, closing, Square { x: 0, y: 1 }, Square { x: 2, y: 1 })
  expect kept.list() == [Square { x: 1, y: 0 }]
}

test "a long way round is better than keeping a door open" {
  floor = Layout.parse("...\n.#.\n...").floor
  closing = floor.without(Layout.parse(".#.\n.#.\n...").floor)
  expect keep_for_exit(floor, closing, Square { x: 0, y: 0 }, Square { x: 2, y: 0 }).is_empty()
}

test "a route doesn't cut a corner, or wrap around the table" {
  start = Square { x: 0, y: 0 }
  expect not are_joined(Layout.parse(".#\n#.").floor, start, Square { x: 1, y: 1 })
  expect not are_joined(Layout.parse(".{"#".repeat(62)}.").floor, start, Square { x: 63, y: 0 })
  expect not are_joined(Layout.parse(".\n{"#\n".repeat(62)}.").floor, start, Square { x: 0, y: 63 })
}

test "all of one corridor that winds across the largest table stays open" {
  east_gap = u64.max_value() >> 1
  west_gap = u64.max_value() <<% 1
  rows =
    List.filled_by(63, y => if y % 2 == 0 { 0 } else if y % 4 == 1 { east_gap } else { west_gap })
  floor = Layout.from_wall_rows(64, rows).floor
  (robot, exit) = (Square { x: 0, y: 0 }, Square { x: 0, y: 62 })
  var closing = copy floor
  closing.remove(robot)
  closing.remove(exit)
  expect keep_for_exit(floor, closing, robot, exit) == closing
}

test "it keeps a route, through as few squares as a plain search needs" (seed: u64) {
  var rng = random.new(seed)
  (width, height) = samples.any_size(edit rng)
  robot = samples.any_square(edit rng, width, height)
  exit = samples.any_square(edit rng, width, height)
  (now_percent, later_percent) = (rng.below(35), rng.below(100))
  floor = samples.scattered(edit rng, width, height, now_percent, [robot, exit]).floor
  later = samples.scattered(edit rng, width, height, later_percent, [robot, exit]).floor
  closing = floor.without(later)

  fewest = plain.route_cost(Set.of(floor.list()), Set.of(closing.list()), robot, exit)
  expect are_joined(floor, robot, exit) == (fewest is not none)
  if fewest is none { return }

  kept = keep_for_exit(floor, closing, robot, exit)
  expect kept.count() == fewest and kept.without(closing).is_empty()
  expect plain.has_route(Set.of(floor.without(closing).union(kept).list()), robot, exit)
}

test "it keeps the untuned search's squares, however much of the way home is known" (seed: u64) {
  var rng = random.new(seed)
  (width, height) = (samples.any_side(edit rng), samples.any_side(edit rng))
  robot = samples.any_square(edit rng, width, height)
  exit = samples.any_square(edit rng, width, height)
  floor = samples.joined(edit rng, width, height, robot, exit).floor
  (closing_percent, unknown_percent) = (rng.below(60), rng.below(30))
  later = samples.scattered(edit rng, width, height, closing_percent, [robot, exit]).floor
  known = samples.scattered(edit rng, width, height, unknown_percent, [exit]).floor

  var home = Squares.of(exit)
  grow(edit home, floor.intersection(later).intersection(known))
  closing = floor.without(later)
  expect fewest_to_keep(floor, closing, robot, home)
    == reference.fewest_to_keep(floor, closing, robot, exit)
}
