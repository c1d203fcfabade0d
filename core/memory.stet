// What the robot remembers of the table.
import ./camera { View }
import ./squares { Square, Squares }
import ./walls { Walls }

pub type Belief = unknown | floor | wall

// A square that's in neither set is unknown.
pub type Memory { pub readonly floor: Squares, pub readonly walls: Squares }
  claim every at: Square { not (@floor.has(at) and @walls.has(at)) }

// The squares that a tick or a carry found different from what was remembered.
pub data Surprises { found_open: Squares, found_closed: Squares }

pub fn Surprises.count(self) -> Int { @found_open.count() + @found_closed.count() }

// They're exactly the known squares whose memory has changed, each in the right set.
internal spec fn Surprises.are_changes(self, was: Memory, now: Memory) -> Bool {
  every at: Square {
    @found_open.has(at) == (was.at(at) == :wall and now.at(at) == :floor)
      and @found_closed.has(at) == (was.at(at) == :floor and now.at(at) == :wall)
  }
}

// Knows of nothing but one view.
internal fn Memory.of_view(view: View) -> Memory {
  proved require every at: Square { not (view.floor.has(at) and view.walls.has(at)) }

  Memory { floor: view.floor, walls: view.walls }
}

// Knows of every square, and has a moving wall as it stood before its motor started.
internal fn Memory.of_plan(walls: Walls) -> Memory {
  floor = walls.floor.union(walls.rising)
  Memory { floor, walls: walls.area.without(floor) }
}

pub fn Memory.at(self, square: Square) -> Belief {
  claim (result == :floor) == @floor.has(square) and (result == :wall) == @walls.has(square)

  if @floor.has(square) { :floor } else if @walls.has(square) { :wall } else { :unknown }
}

// Returns the known squares that it has wrong, if this is the real floor.
internal fn Memory.mistakes(self, floor: Squares) -> Squares {
  @floor.without(floor).union(@walls.intersection(floor))
}

// It has the view, and any square that was bumped as a wall. All other memories have stayed.
internal spec fn Memory.has_learned(self, was: Memory, view: View, bumped: Square?) -> Bool {
  every at: Square {
    @at(at)
      == if view.floor.has(at) {
        :floor
      } else if view.walls.has(at) or bumped == at {
        :wall
      } else {
        was.at(at)
      }
  }
}

// Takes in what a tick or a carry has found.
internal inline fn Memory.learn(edit self, view: View, bumped: Square?) -> Surprises {
  proved require every at: Square { not (view.floor.has(at) and view.walls.has(at)) }
  proved require if bumped is some(at) { at.is_in_range() and not view.floor.has(at) }
  claim @has_learned(old self, view, bumped) and result.are_changes(old self, self)

  var walls = copy view.walls
  if bumped is some(square) { walls.add(square) }
  surprises = Surprises {
    found_open: @walls.intersection(view.floor),
    found_closed: @floor.intersection(walls),
  }

  @floor = @floor.without(walls).union(view.floor)
  @walls = @walls.without(view.floor).union(walls)
  surprises
}
