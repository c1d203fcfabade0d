import random
import /tests/plain
import /tests/samples
import ./layout { Layout }

test "in a tie, a step prefers north, then east, south and west" {
  floor = Layout.parse("...\n...\n...").floor
  middle = Square { x: 1, y: 1 }
  first_steps = [(0, 0), (2, 0), (2, 2), (0, 2)].map(
    ((x, y)) => (shortest(floor, middle, Square { x, y }) else [])[1]
  )
  expect first_steps.map(step => (step.x, step.y)) == [(1, 0), (1, 0), (2, 1), (1, 2)]
}

test "there's no way around a corner's crack, around the table's edge, or from or to a wall" {
  (floor, to) = each(
    (".#\n#.", Square { x: 1, y: 1 }),
    (".{"#".repeat(62)}.", Square { x: 63, y: 0 }),
    (".\n{"#\n".repeat(62)}.", Square { x: 0, y: 63 }),
    ("#.", Square { x: each(0, 1), y: 0 }),
    (".#", Square { x: each(-1, 1), y: 0 }),
  )
  expect shortest(Layout.parse(floor).floor, Square { x: 0, y: 0 }, to) is none
}

test "a way and its length are what a plain search finds, on a table of any size" (seed: u64) {
  var rng = random.new(seed)
  (width, height) = (samples.any_side(edit rng), samples.any_side(edit rng))
  from = samples.any_square(edit rng, width, height)
  to = samples.any_square(edit rng, width, height)
  percent = rng.below(45)
  floor = samples.scattered(edit rng, width, height, percent, [from, to]).floor

  expected = plain.shortest_way(Set.of(floor.list()), from, to)
  expect shortest(floor, from, to) == expected
  expect fewest_steps(floor, from, to) == expected.map(way => way.size - 1)
}
