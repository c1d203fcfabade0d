// Random tables for the tests to share.
import random { Rng }
import /core/layout { Layout }
import /core/robot { Heading, Robot }
import /core/squares { Square }
import ./plain

// Scatters walls over a table, and keeps the given squares clear.
pub fn scattered(edit rng: Rng, width: Int, height: Int, percent: Int, clear: [Square]) -> Layout {
  var rows = List.filled(height, u64(0))
  for y in 0..height {
    for x in 0..width {
      if rng.below(100) < percent and not clear.has(Square { x, y }) { rows[y] |= u64(1) << x }
    }
  }

  Layout.from_wall_rows(width, rows)
}

pub fn any_square(edit rng: Rng, width: Int, height: Int) -> Square {
  Square { x: rng.below(width), y: rng.below(height) }
}

pub fn any_robot(edit rng: Rng, width: Int, height: Int) -> Robot {
  Robot { square: any_square(edit rng, width, height), heading: Heading.all[rng.below(4)] }
}

// Most tables are small, to keep the plain versions quick. Some are as wide or as tall as can be.
pub fn any_size(edit rng: Rng) -> (Int, Int) {
  match rng.below(8) {
    0 => (64, rng.between(1, 4))
    1 => (rng.between(1, 4), 64)
    else => (rng.between(1, 10), rng.between(1, 10))
  }
}

// For the tests that can afford any table. It favors the sizes at the ends of the range.
pub fn any_side(edit rng: Rng) -> Int {
  match rng.below(4) {
    0 => 64
    1 => rng.between(1, 18)
    else => rng.between(1, 64)
  }
}

pub fn any_travel_ticks(edit rng: Rng) -> Int {
  longest = [3, 12, 40, 255][rng.below(4)]
  rng.between(1, longest)
}

// Tries emptier and emptier tables until one has a route between the two squares.
pub fn joined(edit rng: Rng, width: Int, height: Int, from: Square, to: Square) -> Layout {
  var percent = 45
  loop {
    layout = scattered(edit rng, width, height, percent, [from, to])
    if plain.has_route(Set.of(layout.floor.list()), from, to) { return layout }
    percent -= 3
  }
}
