// Why two sweeps down and up the table light just the ends of the chains.
part of light

// One sweep, which goes north or south. It has the chains of the cameras that face that way, and
// those of the east and west cameras that lean that way.
spec data Sweep { poses: Poses, floor: Squares, way: Heading }

spec fn Sweep.facing(self, heading: Heading) -> Chains { @poses.chains(@floor, heading) }

spec fn Sweep.lights(self, at: Square) -> Bool {
  @facing(@way).lights(at) or @facing(:east).reaches(@way, at) or @facing(:west).reaches(@way, at)
}

spec fn Sweep.has_camera(self, at: Square) -> Bool {
  @facing(@way).cameras.has(at) or @facing(:east).cameras.has(at) or @facing(:west).cameras.has(at)
}

// No light comes into the row that's this far along.
spec fn Sweep.is_dark_at(self, row: Int) -> Bool {
  every at: Square {
    if depth(at, @way) == row {
      not (@facing(@way).enters(:east, at)
        or @facing(@way).enters(:west, at)
        or @facing(:east).drifts(@way, at)
        or @facing(:west).drifts(@way, at))
    }
  }
}

spec fn Light.enters_row(self, sweep: Sweep, y: Int) -> Bool {
  if not (0 <= y < max_side) { return true }

  every x in 0..64 {
    has_bit(@ahead[0], x) == sweep.facing(sweep.way).enters(:east, Square { x, y })
      and has_bit(@ahead[1], x) == sweep.facing(sweep.way).enters(:west, Square { x, y })
      and has_bit(@along[0], x) == sweep.facing(:east).drifts(sweep.way, Square { x, y })
      and has_bit(@along[1], 63 - x) == sweep.facing(:west).drifts(sweep.way, Square { x, y })
  }
}

spec fn is_marked(lit: [u64; 2 * max_side], at: Square) -> Bool {
  at.is_in_range() and (has_bit(lit[2 * at.y], at.x) or has_bit(lit[2 * at.y + 1], 63 - at.x))
}

// What `cross` does, a word at a time.
spec fn Light.has_crossed(
  self,
  was: Light,
  floor: Pair,
  facing_ahead: u64,
  facing_along: Pair,
  falls: Pair,
) -> Bool {
  east = was.ahead[0] | ((was.ahead[0] & floor[0]) <<% 1)
  west = was.ahead[1] | ((was.ahead[1] & floor[0]) >> 1)
  eastward = carried(floor[0], facing_along[0] | (was.along[0] & floor[0]))
  westward = carried(floor[1], facing_along[1] | (was.along[1] & floor[1]))
  @ahead[0] == (east & floor[0]) | facing_ahead
    and @ahead[1] == (west & floor[0]) | facing_ahead
    and @along[0] == eastward & floor[0]
    and @along[1] == westward & floor[1]
    and falls[0] == was.along[0] | eastward | east | west
    and falls[1] == was.along[1] | westward
}

// The column that's this far along a row, for light that runs this way.
spec fn column(heading: Heading, far: Int) -> Int {
  if heading is :east { far } else { 63 - far }
}

proof fn carry_follows_chains(
  chains: Chains,
  way: Heading,
  y: Int,
  floor: u64,
  cameras: u64,
  along: u64,
  far: Int,
) {
  require is_across(chains.heading), not is_across(way), 0 <= y < max_side, 0 <= far < 64
  require chains.cameras.is_within(chains.floor)
  require every i in 0..64 {
    has_bit(floor, i) == chains.floor.has(Square { x: column(chains.heading, i), y })
      and has_bit(cameras, i) == chains.cameras.has(Square { x: column(chains.heading, i), y })
      and has_bit(along, i) == chains.drifts(way, Square { x: column(chains.heading, i), y })
  }

  claim has_bit(carried(floor, cameras | (along & floor)), far)
    == chains.enters(way, Square { x: column(chains.heading, far), y })
  decreases far

  if far > 0 {
    carry_follows_chains(chains, way, y, floor, cameras, along, far - 1)
  }
}

proof fn crossing_follows_chains(sweep: Sweep, y: Int, was: Light, light: Light, falls: Pair) {
  spec (facing, floor) = (sweep.poses.facing, sweep.floor.rows[y])
  spec next = if sweep.way is :south { y + 1 } else { y - 1 }

  require 0 <= y < max_side,
    not is_across(sweep.way),
    sweep.poses.are_on(sweep.floor),
    was.enters_row(sweep, y)
  require light.has_crossed(
    was,
    [floor, floor.reverse_bits()],
    facing[Int(sweep.way)].rows[y],
    [facing[1].rows[y], facing[3].rows[y].reverse_bits()],
    falls,
  )

  claim light.enters_row(sweep, next)
  claim every x in 0..64 {
    (has_bit(falls[0], x) or has_bit(falls[1], 63 - x)) == sweep.lights(Square { x, y })
  }

  spec (mirror, west) = (floor.reverse_bits(), facing[3].rows[y].reverse_bits())
  spec eastward = carried(floor, facing[1].rows[y] | (was.along[0] & floor))
  spec westward = carried(mirror, west | (was.along[1] & mirror))
  mirror_swaps_bits(floor)
  mirror_swaps_bits(facing[3].rows[y])
  prove every x in 0..64 {
    has_bit(eastward, x) == sweep.facing(:east).enters(sweep.way, Square { x, y })
  } by {
    carry_follows_chains(
      sweep.facing(:east),
      sweep.way,
      y,
      floor,
      facing[1].rows[y],
      was.along[0],
      x,
    )
  }

  prove every x in 0..64 {
    has_bit(westward, 63 - x) == sweep.facing(:west).enters(sweep.way, Square { x, y })
  } by {
    carry_follows_chains(sweep.facing(:west), sweep.way, y, mirror, west, was.along[1], 63 - x)
  }

  spec east_lean = was.ahead[0] | ((was.ahead[0] & floor) <<% 1)
  spec west_lean = was.ahead[1] | ((was.ahead[1] & floor) >> 1)
  prove every x in 0..64 {
    has_bit(east_lean, x) == sweep.facing(sweep.way).reaches(:east, Square { x, y })
  }

  prove every x in 0..64 {
    has_bit(west_lean, x) == sweep.facing(sweep.way).reaches(:west, Square { x, y })
  }

  if 0 <= next < max_side {
    prove every x in 0..64 {
      has_bit(light.ahead[0], x) == sweep.facing(sweep.way).enters(:east, Square { x, y: next })
        and has_bit(light.ahead[1], x)
          == sweep.facing(sweep.way).enters(:west, Square { x, y: next })
    } by {
      model.one_step_back(sweep.facing(sweep.way), :east, Square { x, y: next })
      model.one_step_back(sweep.facing(sweep.way), :west, Square { x, y: next })
    }
  }
}

proof fn mirror_swaps_bits(row: u64) {
  claim every x in 0..64 { has_bit(row.reverse_bits(), 63 - x) == has_bit(row, x) } by bits
  claim every x in 0..64 { has_bit(row.reverse_bits(), x) == has_bit(row, 63 - x) } by bits
}

// Rows that have no cameras stay dark, if no light comes into the first of them.
proof fn rows_stay_dark(sweep: Sweep, first: Int, end: Int) {
  require not is_across(sweep.way), 0 <= first <= end, first == 0 or sweep.is_dark_at(first)
  require every at: Square {
    if first <= depth(at, sweep.way) < end { not sweep.has_camera(at) }
  }

  claim sweep.is_dark_at(end)
  claim every at: Square {
    if first <= depth(at, sweep.way) < end { not sweep.lights(at) }
  }

  prove every at: Square {
    if first <= depth(at, sweep.way) <= end {
      not (sweep.facing(sweep.way).enters(:east, at) or sweep.facing(sweep.way).enters(:west, at))
    }
  } by {
    ahead_stays_dark(sweep, first, end, :east, at)
    ahead_stays_dark(sweep, first, end, :west, at)
  }

  prove every at: Square {
    if first <= depth(at, sweep.way) < end {
      not (sweep.facing(:east).enters(sweep.way, at) or sweep.facing(:west).enters(sweep.way, at))
    }
  } by {
    along_stays_dark(sweep, first, end, :east, at)
    along_stays_dark(sweep, first, end, :west, at)
  }
}

proof fn ahead_stays_dark(sweep: Sweep, first: Int, end: Int, side: Heading, at: Square) {
  require not is_across(sweep.way),
    is_across(side),
    0 <= first <= depth(at, sweep.way) <= end,
    first == 0 or sweep.is_dark_at(first)
  require every other: Square {
    if first <= depth(other, sweep.way) < end { not sweep.has_camera(other) }
  }

  claim not sweep.facing(sweep.way).enters(side, at)
  decreases depth(at, sweep.way)

  spec behind = next_to(at, opposite(sweep.way))
  if at.is_in_range() and depth(at, sweep.way) > first {
    ahead_stays_dark(sweep, first, end, side, behind)
    ahead_stays_dark(sweep, first, end, side, next_to(behind, opposite(side)))
  }
}

proof fn along_stays_dark(sweep: Sweep, first: Int, end: Int, heading: Heading, at: Square) {
  require not is_across(sweep.way),
    is_across(heading),
    0 <= first <= depth(at, sweep.way) < end,
    first == 0 or sweep.is_dark_at(first)
  require every other: Square {
    if first <= depth(other, sweep.way) < end { not sweep.has_camera(other) }
  }

  claim not sweep.facing(heading).enters(sweep.way, at)
  decreases max(depth(at, heading) + 1, 0)

  spec behind = next_to(at, opposite(heading))
  if at.is_in_range() {
    along_stays_dark(sweep, first, end, heading, behind)
    if depth(at, sweep.way) > first {
      along_stays_dark(sweep, first, end, heading, next_to(behind, opposite(sweep.way)))
    }
  }
}

proof fn dark_light_is_dark_row(light: Light, sweep: Sweep, y: Int) {
  require light.ahead == [0, 0],
    light.along == [0, 0],
    not is_across(sweep.way),
    -1 <= y <= max_side
  claim light.enters_row(sweep, y) == sweep.is_dark_at(depth(Square { x: 0, y }, sweep.way))
}

// A mask's bits are all between its lowest and its highest.
proof fn bits_are_between_ends(mask: u64) {
  claim every y in 0..64 {
    if has_bit(mask, y) { mask.trailing_zeros() <= y < mask.bit_width() }
  } by bits
}
