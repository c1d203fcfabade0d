// What the robot remembers of the table.
import ./camera { View }
import ./squares { Square, Squares }
import ./walls { Walls }

pub type Belief = unknown | floor | wall

// A square that's in neither set is unknown.
pub type Memory { pub readonly floor: Squares, pub readonly walls: Squares }
  claim every at: Square { not (@floor.has(at) and @walls.has(at)) }

// The squares that a tick or a carry found different from what was remembered.
pub data Surprises { found_open: Squares, found_closed: Squares }

pub fn Surprises.count(self) -> Int { @found_open.count() + @found_closed.count() }

// Knows of nothing but one view.
internal fn Memory.of_view(view: View) -> Memory {
  proved require every at: Square { not (view.floor.has(at) and view.walls.has(at)) }

  Memory { floor: view.floor, walls: view.walls }
}

// Knows of every square, and has a moving wall as it stood before its motor started.
internal fn Memory.of_plan(walls: Walls) -> Memory {
  floor = walls.floor.union(walls.rising)
  Memory { floor, walls: walls.area.without(floor) }
}

pub fn Memory.at(self, square: Square) -> Belief {
  claim (result == :floor) == @floor.has(square) and (result == :wall) == @walls.has(square)

  if @floor.has(square) { :floor } else if @walls.has(square) { :wall } else { :unknown }
}

// Returns the known squares that it has wrong, if this is the real floor.
internal fn Memory.mistakes(self, floor: Squares) -> Squares {
  @floor.without(floor).union(@walls.intersection(floor))
}

// Takes in the floor and the walls that a tick or a carry has found.
internal inline fn Memory.learn(edit self, floor: Squares, walls: Squares) -> Surprises {
  proved require every at: Square { not (floor.has(at) and walls.has(at)) }
  claim every at: Square {
    @at(at)
      == if floor.has(at) { :floor } else if walls.has(at) { :wall } else { (old self).at(at) }
  }

  claim every at: Square {
    result.found_open.has(at) == ((old @walls).has(at) and floor.has(at))
      and result.found_closed.has(at) == ((old @floor).has(at) and walls.has(at))
  }

  surprises = Surprises {
    found_open: @walls.intersection(floor),
    found_closed: @floor.intersection(walls),
  }

  @floor = @floor.without(walls).union(floor)
  @walls = @walls.without(floor).union(walls)
  surprises
}
