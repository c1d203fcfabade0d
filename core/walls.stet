// The walls and their motors. A motor moves its wall one step in each tick, and never turns back.
import masks
import ./layout { Layout }
import ./squares { Square, Squares, has_bit, max_side }

// A height has to fit in a byte.
pub const max_travel_ticks = 255

pub type TravelTicks = Int where 1 <= it <= max_travel_ticks

// Each square of the table is floor, rising, lowering or else a wall at its full height.
pub type Walls {
  // The height of a raised wall, which is also the number of ticks that a motor runs for.
  pub readonly full_height: TravelTicks,

  pub readonly area: Squares,
  pub readonly floor: Squares,
  pub readonly rising: Squares = Squares {},
  pub readonly lowering: Squares = Squares {},
  heights: [[u8; max_side]; max_side],

  // A mask of the rows in which a motor is running.
  moving_rows: u64 = 0,
}
  tested claim every square in @area.list() { is_height_right(self, square) }
  tested claim @floor.union(@moving()).without(@area).is_empty()
  tested claim @moving_rows == @moving().used_rows()

// A square is in only one state, and its height fits that state.
fn is_height_right(walls: Walls, square: Square) -> Bool {
  height = walls.heights[square.y][square.x]
  match (walls.floor.has(square), walls.rising.has(square), walls.lowering.has(square)) {
    (true, false, false) => height == 0
    (false, true, false) => height < walls.full_height
    (false, false, true) => 0 < height <= walls.full_height
    (false, false, false) => height == walls.full_height
    else => false
  }
}

internal fn Walls.new(layout: Layout, full_height: TravelTicks) -> Walls {
  area = layout.area()
  var heights = [[u8(0); max_side]; max_side]
  for y, row in area.without(layout.floor).rows {
    squares.each_bit(row, x => heights[y][x] = u8(full_height))
  }

  Walls { full_height, area, floor: layout.floor, heights }
}

// Returns a height from 0 to full_height, or none for a square that's off the table.
pub fn Walls.height(self, square: Square) -> Int? {
  if @area.has(square) { Int(@heights[square.y][square.x]) } else { none }
}

pub fn Walls.moving(self) -> Squares { @rising.union(@lowering) }

internal fn Walls.are_at_rest(self) -> Bool { @moving_rows == 0 }

// Starts the motors of squares that are at rest. A square stops being floor at once, though its
// height doesn't change until the next tick.
internal inline fn Walls.start(edit self, started: Squares) {
  require started.without(@area.without(@moving())).is_empty()
  claim every at: Square {
    @floor.has(at) == ((old @floor).has(at) and not started.has(at))
  }

  claim every at: Square {
    if started.has(at) { @rising.has(at) or @lowering.has(at) }
  }

  @rising = @rising.union(started.intersection(@floor))
  @lowering = @lowering.union(started.without(@floor))
  @floor = @floor.without(started)
  @moving_rows |= started.used_rows()
}

// Runs the motors for one tick. Returns true if a wall has finished lowering.
internal inline fn Walls.advance(edit self) -> Bool {
  claim (old @floor).is_within(@floor)

  var opened: u64 = 0
  squares.each_bit(@moving_rows, y => {
    (rising, lowering) = (@rising.rows[y], @lowering.rows[y])
    var row = @heights[y]
    for x in 0..max_side {
      row[x] = if has_bit(rising, x) {
        row[x] + 1
      } else if has_bit(lowering, x) {
        row[x] - 1
      } else {
        row[x]
      }
    }

    @heights[y] = row
    full_height = u8(@full_height)
    raised = rising & masks.bitmask_x64(x => row[x] == full_height)
    lowered = lowering & masks.bitmask_x64(x => row[x] == 0)
    @rising.rows[y] = rising & ~raised
    @lowering.rows[y] = lowering & ~lowered
    @floor.rows[y] |= lowered
    @moving_rows &= ~(u64(Int(raised | lowered == rising | lowering)) << y)
    opened |= lowered
  })

  opened != 0
}
