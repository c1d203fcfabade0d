// What the robot sees and remembers, and how lost it is.
part of controller

pub fn Maze.view(self) -> View {
  claim every at: Square {
    if result.shows(at) { not @walls.is_moving(at) }
  }

  claim every at: Square {
    if result.shows(at) {
      at == @robot.square or chains_from(@robot, @walls.floor).lights(at)
    }
  }

  claim result.floor.is_within(@walls.floor)
    and result.walls.is_within(@walls.area.without(@walls.floor))
  claim every at: Square { not (result.floor.has(at) and result.walls.has(at)) }

  // It's from where the robot is, and marks the exit whenever it has that square.
  claim result.is_from(@robot)
  claim result.exit is none or result.exit == @exit
  claim if result.floor.has(@exit) { result.exit == @exit }

  proof no_wall_is_seen(@walls, @robot, :wait, @walls.floor)
  camera.look(@robot, @walls.floor, @walls.area, @exit)
}

spec fn Maze.remembers_just_its_view(self) -> Bool {
  @memory.floor == @view().floor and @memory.walls == @view().walls
}

// Has the robot remember every square as it stands, and a moving wall as it stood before its motor
// started.
pub fn Maze.show_plan(edit self) {
  claim every at: Square {
    @memory.at(at)
      == if not @walls.area.has(at) {
        :unknown
      } else if @walls.is_moving(at) {
        if @walls.rising.has(at) { :floor } else { :wall }
      } else {
        if @walls.level(at) == 0 { :floor } else { :wall }
      }
  }

  claim identical(self, Maze { ..old self, memory: @memory })

  @memory = Memory.of_plan(@walls)
}

// Has the robot forget all but its present view.
pub fn Maze.forget(edit self) {
  claim @remembers_just_its_view()
  claim identical(self, Maze { ..old self, memory: @memory })

  @memory = Memory.of_view(@view())
}

// Returns the known squares that aren't as the robot remembers them. A moving wall counts as
// closed.
pub fn Maze.misremembered(self) -> Squares {
  claim every at: Square {
    result.has(at) == (@memory.at(at) == if @walls.floor.has(at) { :wall } else { :floor })
  }

  @memory.mistakes(@walls.floor)
}

// Returns a shortest route over the real floor, as its squares from the robot's to the exit. In a
// tie, each step prefers north, then east, south and west.
pub fn Maze.true_way_home(self) -> List<Square> {
  claim is_best_way(result, @walls.floor, @robot.square, @exit)
  claim every at in result { @walls.level(at) == 0 and not @walls.is_moving(at) }
  claim never panics
  claim terminates

  ways.shortest(@walls.floor, @robot.square, @exit) else panic("a route always remains")
}

// Returns the same over the floor that the robot remembers, or none if that has no route.
pub fn Maze.remembered_way_home(self) -> List<Square>? {
  claim if result is some(way) {
    is_best_way(way, @memory.floor, @robot.square, @exit)
  } else {
    is_fewest(none, @memory.floor, @robot.square, @exit)
  }

  claim never panics
  claim terminates

  ways.shortest(@memory.floor, @robot.square, @exit)
}

// Says how lost the robot is, and how many steps each way home takes.
pub fn Maze.bearings(self) -> Bearings {
  claim result.are_right(@memory, @walls.floor, @robot.square, @exit)

  // A robot that's on course remembers a way that's as short as any on the real floor.
  claim if result.verdict == :on_course { result.remembered_steps == result.true_steps }
  claim never allocates
  claim never panics
  claim terminates

  take_bearings(@memory, @walls.floor, @robot.square, @exit)
}
