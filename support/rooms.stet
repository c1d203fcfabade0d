// Makes random tables of open rooms to use as targets.
import maze { Layout }
import random { Rng }

const side = 64
const room_side = 16
const pillars_in_a_room = 4

// Makes a 64 by 64 table of 16 rooms, with a door in each wall between two of them. Pillars stand
// in even columns and away from the walls, so they never cut any floor off.
pub fn random_layout(edit rng: Rng) -> Layout {
  var walls = [u64(0); side]
  for north in 0..side by room_side {
    for west in 0..side by room_side {
      (west_door, north_door) = (rng.between(1, room_side - 2), rng.between(1, room_side - 2))
      for step in 0..room_side {
        if west > 0 and not (0 <= step - west_door < 2) { walls[north + step] |= u64(1) << west }
        if north > 0 and not (0 <= step - north_door < 2) {
          walls[north] |= u64(1) << (west + step)
        }
      }

      for _ in 0..pillars_in_a_room {
        (x, y) = (2 * rng.between(1, room_side / 2 - 1), rng.between(2, room_side - 2))
        walls[north + y] |= u64(1) << (west + x)
      }
    }
  }

  Layout.from_wall_rows(side, walls)
}
