const west = Square { x: 0, y: 0 }
const east = Square { x: 1, y: 0 }

test "a wall moves a step in each tick, and is closed until it's all the way down" {
  ticks = each(1, 3, max_travel_ticks)
  var walls = Walls.new(Layout.parse(".#"), ticks)
  walls.start(copy walls.area)
  for tick in 0..ticks {
    expect walls.height(west) == tick and walls.height(east) == ticks - tick
    expect walls.rising.list() == [west] and walls.lowering.list() == [east]
    expect walls.floor.is_empty() and walls.stopping_in(ticks - tick) == walls.area
    expect walls.advance() == (tick == ticks - 1)
  }

  expect not walls.advance()
  expect walls == Walls.new(Layout.parse("#."), ticks)
}

test "motors that start at different ticks stop at different ticks" {
  var walls = Walls.new(Layout.parse(".."), 2)
  walls.start(Layout.parse(".#").floor)
  expect not walls.advance()
  walls.start(Layout.parse("#.").floor)
  expect walls.stopping_in(1).list() == [west] and walls.stopping_in(2).list() == [east]
  expect not walls.advance()
  expect walls.moving().list() == [east] and walls.height(west) == 2 and walls.height(east) == 1
}

test "a square off the table has no height" {
  expect Walls.new(Layout.parse(".#"), 2).height(Square { x: each(-1, 2, 64), y: 0 }) is none
}
