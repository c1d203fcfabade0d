import random
import /tests/samples

test "a drawing and its row masks give the same layout" {
  drawn = Layout.parse(each("#..\n.##", "#..\r\n.##\r\n"))
  expect drawn == Layout.from_wall_rows(3, [0b001, 0b110])
  expect drawn.width == 3 and drawn.height == 2
  expect drawn.floor.list() == [Square { x: 1, y: 0 }, Square { x: 2, y: 0 }, Square { x: 0, y: 1 }]
}

test "the largest table is accepted, and nothing larger" {
  row = ".".repeat(64)
  expect Layout.parse("{row}\n".repeat(64)).floor.count() == 4096
  expect Layout.parse("{row}\n".repeat(65)) fails :too_large
  expect Layout.parse("{row}#") fails :too_large
  expect Layout.from_wall_rows(65, [0]) fails :too_large
}

test "a bad layout is refused" {
  expect Layout.parse(each("", "\n")) fails :empty
  expect Layout.parse("..\n.") fails :uneven_row(1)
  expect Layout.parse("..\n.é") fails :unknown_symbol(Square { x: 1, y: 1 })
  expect Layout.from_wall_rows(each(0, -1), [0]) fails :empty
  expect Layout.from_wall_rows(2, [0, 0b100]) fails :uneven_row(1)
}

test "a drawing of any size has floor just where it has a period" (seed: u64) {
  var rng = random.new(seed)
  (width, height) = (samples.any_side(edit rng), samples.any_side(edit rng))
  var drawing = "", floor = List<Square>()
  for y in 0..height {
    for x in 0..width {
      is_floor = rng.below(2) == 0
      drawing.push(if is_floor { '.' } else { '#' })
      if is_floor { floor.push(Square { x, y }) }
    }

    drawing.push('\n')
  }

  drawn = Layout.parse(drawing)
  expect drawn.width == width and drawn.height == height and drawn.floor.list() == floor
}
