// An arrangement of walls, such as the one that a maze starts with or one that it moves toward.
import ./squares { Square, Squares, max_side }

pub type Side = Int where 1 <= it <= max_side

// Each square is either floor or a wall. The table has a rim, so a layout needs no outer wall.
pub type Layout { pub readonly width: Side, pub readonly height: Side, pub readonly floor: Squares }
  claim every at: Square {
    if @floor.has(at) { at.x < @width and at.y < @height }
  }

pub type LayoutError = empty | too_large | uneven_row(Int) | unknown_symbol(Square)

LayoutError is Shown {
  fn text(self) -> Text {
    match self {
      :empty => "a layout needs at least one square"
      :too_large => "a layout can have at most {max_side} rows and {max_side} columns"
      :uneven_row(y) => "row {y} doesn't match the layout's width"
      :unknown_symbol(square) => "column {square.x} of row {square.y} is neither # nor a period"
    }
  }
}

// Makes a layout from one mask for each row, in which bit x is set if column x has a wall.
pub fn Layout.from_wall_rows(width: Int, wall_rows: [u64]) -> Layout fails LayoutError {
  claim succeeds
    == (1 <= width <= 64
      and 1 <= wall_rows.size <= 64
      and every walls in wall_rows { walls.bit_width() <= width })
  claim if succeeds { result.width == width and result.height == wall_rows.size }
  claim if succeeds {
    every at: Square {
      result.floor.has(at)
        == (0 <= at.x < width and 0 <= at.y < wall_rows.size and not has_bit(wall_rows[at.y], at.x))
    }
  }

  if width < 1 or wall_rows.is_empty() { fail :empty }
  if width > max_side or wall_rows.size > max_side { fail :too_large }

  whole_row = squares.span(0, width - 1)
  var floor = Squares {}
  for y, walls in wall_rows {
    if walls & ~whole_row != 0 { fail :uneven_row(y) }
    floor.rows[y] = whole_row & ~walls
  }

  Layout { width, height: wall_rows.size, floor }
}

// Reads a drawing with a line for each row, in which # is a wall and a period is floor.
pub fn Layout.parse(drawing: Str) -> Layout fails LayoutError {
  lines = drawing.lines()
  first = lines.first() else fail :empty
  var wall_rows = List<u64>()
  for y, line in lines {
    var walls: u64 = 0
    for x, symbol in line.bytes {
      if symbol != '#' and symbol != '.' { fail :unknown_symbol(Square { x, y }) }
      if x >= max_side { fail :too_large }
      if symbol == '#' { walls |= u64(1) << x }
    }

    if line.size != first.size { fail :uneven_row(y) }
    wall_rows.push(walls)
  }

  Layout.from_wall_rows(first.size, wall_rows)
}

// Returns every square of the table, whether it's floor or a wall.
pub fn Layout.area(self) -> Squares {
  claim every at: Square {
    result.has(at) == (0 <= at.x < @width and 0 <= at.y < @height)
  }

  var area = Squares {}
  area.rows[..@height].fill(squares.span(0, @width - 1))
  area
}
