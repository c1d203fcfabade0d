// The walls and their motors. A motor moves its wall one step in each tick, and never turns back.
import masks
import ./layout { Layout }
import ./model/chains { is_exposed }
import ./model/futures { Futures }
import ./robot { Robot }
import ./squares { Square, Squares, has_bit, max_side, squares_where }

// A height has to fit in a byte.
pub const max_travel_ticks = 255

pub type TravelTicks = Int where 1 <= it <= max_travel_ticks

// Each square of the table is floor, rising, lowering or else a wall at its full height.
pub type Walls {
  // The height of a raised wall, which is also the number of ticks that a motor runs for.
  pub readonly full_height: TravelTicks,

  pub readonly area: Squares,
  pub readonly floor: Squares,
  pub readonly rising: Squares = Squares {},
  pub readonly lowering: Squares = Squares {},
  heights: [[u8; max_side]; max_side],

  // A mask of the rows in which a motor is running.
  moving_rows: u64 = 0,
}
  // A square is in only one state, and its height fits that state. So floor is flat and still.
  claim every at: Square {
    if @area.has(at) {
      is_height_right(
        @floor.has(at),
        @rising.has(at),
        @lowering.has(at),
        @heights[at.y][at.x],
        @full_height,
      )
    } else {
      not (@floor.has(at) or @rising.has(at) or @lowering.has(at))
    }
  }

  claim every y in 0..max_side {
    has_bit(@moving_rows, y) == (@rising.rows[y] | @lowering.rows[y] != 0)
  }

spec fn is_height_right(
  is_floor: Bool,
  is_rising: Bool,
  is_lowering: Bool,
  height: Int,
  full: Int,
) -> Bool {
  match (is_floor, is_rising, is_lowering) {
    (true, false, false) => height == 0
    (false, true, false) => height < full
    (false, false, true) => 0 < height <= full
    (false, false, false) => height == full
    else => false
  }
}

internal spec fn Walls.is_moving(self, at: Square) -> Bool { @rising.has(at) or @lowering.has(at) }

// A square's height, which is 0 off the table.
internal spec fn Walls.level(self, at: Square) -> Int {
  if @area.has(at) { @heights[at.y][at.x] } else { 0 }
}

internal fn Walls.new(layout: Layout, full_height: TravelTicks) -> Walls {
  claim result.full_height == full_height and result.floor == layout.floor
  claim every at: Square {
    result.area.has(at) == (0 <= at.x < layout.width and 0 <= at.y < layout.height)
  }

  claim every at: Square { not result.is_moving(at) }

  area = layout.area()
  var heights = [[u8(0); max_side]; max_side]
  raised = area.without(layout.floor)
  for y in 0..max_side {
    for x in 0..max_side {
      heights[y][x] = if has_bit(raised.rows[y], x) { u8(full_height) } else { 0 }
    }
  }

  Walls { full_height, area, floor: layout.floor, heights }
}

// Returns a height from 0 to full_height, or none for a square that's off the table.
pub fn Walls.height(self, square: Square) -> Int? {
  // Floor has no raised or moving wall in it.
  claim if @floor.has(square) { result == 0 and not @is_moving(square) }
  claim if @area.has(square) { result == @level(square) } else { result is none }

  if @area.has(square) { Int(@heights[square.y][square.x]) } else { none }
}

pub fn Walls.moving(self) -> Squares {
  claim every at: Square { result.has(at) == @is_moving(at) }

  @rising.union(@lowering)
}

internal fn Walls.are_at_rest(self) -> Bool {
  claim if result {
    every at: Square { not @is_moving(at) }
  }

  claim result or any at: Square { @is_moving(at) }

  spec y = @moving_rows.trailing_zeros()
  prove @moving_rows == 0
    or @is_moving(Square { x: (@rising.rows[y] | @lowering.rows[y]).trailing_zeros(), y })
  @moving_rows == 0
}

// Starts the motors of squares that are at rest. A square stops being floor at once, though its
// height doesn't change until the next tick.
internal inline fn Walls.start(edit self, started: Squares) {
  proved require every at: Square {
    if started.has(at) { @area.has(at) and not @is_moving(at) }
  }

  claim @area == old @area and @full_height == old @full_height
  claim every at: Square {
    if started.has(at) { @has_started(old self, at) } else { @is_unchanged(old self, at) }
  }

  @rising = @rising.union(started.intersection(@floor))
  @lowering = @lowering.union(started.without(@floor))
  @floor = @floor.without(started)
  @moving_rows |= started.used_rows()
}

// How many more ticks a square's motor will run for.
internal spec fn Walls.ticks_left(self, at: Square) -> Int {
  if @rising.has(at) {
    @full_height - @level(at)
  } else if @lowering.has(at) {
    @level(at)
  } else {
    0
  }
}

// Returns the moving walls whose motors have just this many ticks left to run.
internal fn Walls.stopping_in(self, ticks: TravelTicks) -> Squares {
  require ticks <= @full_height
  claim every at: Square {
    result.has(at) == (@is_moving(at) and @ticks_left(at) == ticks)
  }

  (if_rising, if_lowering) = (u8(@full_height - ticks), u8(ticks))
  var stopping = Squares {}
  for y in 0..max_side {
    row = @heights[y]
    stopping.rows[y] = (@rising.rows[y] & masks.bitmask_x64(x => row[x] == if_rising))
      | (@lowering.rows[y] & masks.bitmask_x64(x => row[x] == if_lowering))
  }

  stopping
}

// Whether a square is floor now, or will be once the motors have run for this many ticks.
internal spec fn Walls.is_floor_after(self, ticks: Int, at: Square) -> Bool {
  @floor.has(at) or (@lowering.has(at) and @level(at) <= ticks)
}

// What the robot could do before a motor that starts now has stopped. A wall that's lowering now
// will be down by then, so it counts as floor. No other wall can open that soon, since all motors
// take the same time.
internal spec fn Walls.futures(self, robot: Robot) -> Futures {
  Futures { robot, floor: @floor.union(@lowering) }
}

// However the robot is steered, it can't touch or see any moving wall before that wall stops.
internal spec fn Walls.are_out_of_the_way(self, robot: Robot) -> Bool {
  every at: Square {
    if @is_moving(at) { not @could_be_caught(robot, at) }
  }
}

// Whether the robot could touch or see a moving wall before it stops. It can use any floor that's
// open by then, but it moves before the motors do in each tick.
internal spec fn Walls.could_be_caught(self, robot: Robot, at: Square) -> Bool {
  is_exposed(@futures_of(robot, at), @ticks_left(at), at)
}

internal spec fn Walls.futures_of(self, robot: Robot, wall: Square) -> Futures {
  Futures { robot, floor: squares_where(at => @is_floor_after(@ticks_left(wall) - 1, at)) }
}

// A moving wall has gone one step, and has stopped only if that took it all the way.
internal spec fn Walls.has_advanced(self, was: Walls, at: Square) -> Bool {
  @level(at) == was.level(at) + Int(was.rising.has(at)) - Int(was.lowering.has(at))
    and @rising.has(at) == (was.rising.has(at) and was.ticks_left(at) > 1)
    and @lowering.has(at) == (was.lowering.has(at) and was.ticks_left(at) > 1)
    and @floor.has(at) == was.is_floor_after(1, at)
}

// A square that was at rest is about to go the other way, from the same height.
internal spec fn Walls.has_started(self, was: Walls, at: Square) -> Bool {
  not @floor.has(at)
    and @rising.has(at) == was.floor.has(at)
    and @lowering.has(at) != was.floor.has(at)
    and @level(at) == was.level(at)
}

internal spec fn Walls.is_unchanged(self, was: Walls, at: Square) -> Bool {
  @floor.has(at) == was.floor.has(at)
    and @rising.has(at) == was.rising.has(at)
    and @lowering.has(at) == was.lowering.has(at)
    and @level(at) == was.level(at)
}

// Runs the motors for one tick. Returns true if a wall has finished lowering.
internal inline fn Walls.advance(edit self) -> Bool {
  claim @area == old @area and @full_height == old @full_height
  claim every at: Square { @has_advanced(old self, at) }
  claim result or @floor.is_within(old @floor)

  var opened: u64 = 0, rows_left = @moving_rows
  spec was = self
  while rows_left != 0 {
    invariant every at: Square {
      if at.is_in_range() and not has_bit(rows_left, at.y) { @has_advanced(was, at) }
    }

    invariant every y in 0..max_side {
      if has_bit(rows_left, y) {
        @floor.rows[y] == was.floor.rows[y]
          and @rising.rows[y] == was.rising.rows[y]
          and @lowering.rows[y] == was.lowering.rows[y]
          and @heights[y] == was.heights[y]
      }
    }

    invariant every y in 0..max_side {
      has_bit(@moving_rows, y) == (@rising.rows[y] | @lowering.rows[y] != 0)
    }

    decreases rows_left

    y = masks.first_set_bit(rows_left)
    rows_left = masks.clear_first_set_bit(rows_left)
    (rising, lowering) = (@rising.rows[y], @lowering.rows[y])
    spec both = Square { x: (rising & lowering).trailing_zeros(), y }
    prove not (was.rising.has(both) and was.lowering.has(both))
    prove rising & lowering == 0

    prove every x in 0..max_side {
      (@heights[y][x] < 255 or not was.rising.has(Square { x, y }))
        and (@heights[y][x] > 0 or not was.lowering.has(Square { x, y }))
    }

    row = moved(@heights[y], rising, lowering)
    @heights[y] = row
    full_height = u8(@full_height)
    raised = rising & masks.bitmask_x64(x => row[x] == full_height)
    lowered = lowering & masks.bitmask_x64(x => row[x] == 0)
    @rising.rows[y] = rising & ~raised
    @lowering.rows[y] = lowering & ~lowered
    @floor.rows[y] |= lowered
    @moving_rows &= ~(u64(Int(raised | lowered == rising | lowering)) << y)
    opened |= lowered
  }

  opened != 0
}

// Returns a row's heights after one more step of its motors.
inline fn moved(heights: [u8; max_side], rising: u64, lowering: u64) -> [u8; max_side] {
  proved require every x in 0..max_side {
    (heights[x] < 255 or not has_bit(rising, x)) and (heights[x] > 0 or not has_bit(lowering, x))
  }

  claim never panics
  claim every x in 0..max_side {
    result[x] == heights[x] + if has_bit(rising, x) { 1 } else { -Int(has_bit(lowering, x)) }
  }

  var row = copy heights
  for x in 0..max_side {
    row[x] = if has_bit(rising, x) {
      row[x] + 1
    } else if has_bit(lowering, x) {
      row[x] - 1
    } else {
      row[x]
    }
  }

  row
}
