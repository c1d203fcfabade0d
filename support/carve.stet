// Makes random mazes to use as targets.
import maze { Layout, Square }
import random { Rng }

// Carves a maze with exactly one route between any two rooms. The rooms are the squares whose x and
// y are both odd, so every maze of a size has them in the same places.
pub fn random_layout(edit rng: Rng, width: Int, height: Int) -> Layout {
  require 3 <= width <= 64, 3 <= height <= 64

  var walls = List.filled(height, u64.max_value() >> (64 - width))
  var trail: List<Square> = [Square { x: 1, y: 1 }]
  walls[1] ^= 0b10
  while trail.last() is some(room) {
    Square { x, y } = room
    uncarved = [(x - 2, y), (x + 2, y), (x, y - 2), (x, y + 2)].filter(
      ((to_x, to_y)) => 0 < to_x < width - 1
        and 0 < to_y < height - 1
        and (walls[to_y] >> to_x) & 1 == 1
    )

    if rng.choice(uncarved) is some((to_x, to_y)) {
      walls[(y + to_y) / 2] ^= u64(1) << ((x + to_x) / 2)
      walls[to_y] ^= u64(1) << to_x
      trail.push(Square { x: to_x, y: to_y })
    } else {
      _ = trail.pop()
    }
  }

  Layout.from_wall_rows(width, walls)
}
