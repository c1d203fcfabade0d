// Runs the maze for one tick, and decides which walls may start to move.
part of controller

// The robot obeys the command, the motors run, and then every pending change starts if it can.
// Last, the robot remembers what it sees, and any wall that it bumped into.
pub simd fn Maze.tick(edit self, command: Command) -> Frame {
  spec was = old self
  spec driven_at = futures.attempt(was.robot, command).square
  spec future = was.walls.futures(futures.obeyed(was.robot, command, was.walls.floor))

  // The robot never sees a wall move, and never drives at one that's moving.
  claim every at: Square {
    if result.view.shows(at) { not was.walls.is_moving(at) and not @walls.is_moving(at) }
  }

  claim not was.walls.is_moving(driven_at) and not @walls.is_moving(driven_at)

  // The series moves on by one target, in order, just when the last one is done.
  claim @queue.items() == was.queue.items()[Int(was.is_target_due())..]

  // Each change that's asked for either starts or stays pending, and nothing else does. Every wall
  // that was moving goes one more step, and only stops once it has gone all the way.
  claim every at: Square {
    if was.asks_for(at) and not @pending.has(at) {
      @walls.rising.has(at) == was.walls.is_floor_after(1, at)
        and @walls.lowering.has(at) != was.walls.is_floor_after(1, at)
        and @walls.ticks_left(at) == @walls.full_height
    } else {
      @pending.has(at) == was.asks_for(at) and @walls.has_advanced(was.walls, at)
    }
  }

  // The frame reports just those that are pending.
  claim every at: Square {
    (result.postponed.reason(at) is not none) == @pending.has(at)
  }

  // A change is only said to be in reach or in sight if it is, and it always waits if it is.
  claim every at: Square {
    result.postponed.in_reach.has(at)
      == (was.asks_for(at) and future.touches(@walls.full_height, at))
  }

  claim every at: Square {
    (result.postponed.reason(at) is some(:in_reach | :in_sight))
      == (was.asks_for(at) and is_exposed(future, @walls.full_height, at))
  }

  // A wall only waits for the route's sake if there would be none without its square.
  claim every at: Square {
    if result.postponed.on_last_route.has(at) {
      routes.is_chokepoint(@walls.floor, @robot.square, @exit, at)
    }
  }

  // A standstill ends just when the robot's pose frees a change. Until then it stays as it was.
  claim if was.is_at_standstill() {
    if was.standstill().ends_in(@robot) {
      any at: Square { @walls.is_moving(at) }
    } else {
      @is_at_standstill() and @standstill() == was.standstill()
    }
  }

  // The robot remembers what it sees, and a square of the table that it bumps into.
  claim @memory.has_learned(
    was.memory,
    result.view,
    bumped: if result.has_bumped and @walls.area.has(driven_at) { driven_at } else { none },
  )

  claim result.surprises.are_changes(was.memory, @memory)

  // All that it learns is true, and is of a square that was at rest all through the tick.
  claim every at: Square {
    if @memory.at(at) != was.memory.at(at) {
      not was.walls.is_moving(at)
        and not @walls.is_moving(at)
        and @memory.at(at) == if @walls.floor.has(at) { :floor } else { :wall }
    }
  }

  claim @robot == futures.obeyed(was.robot, command, was.walls.floor)
  claim result.has_bumped == (@robot != futures.attempt(was.robot, command))
  claim result.robot == @robot and result.walls == @walls and result.view == @view()
  claim result.targets_left == @targets_left() and result.is_at_exit == (@robot.square == @exit)
  claim never allocates
  claim never panics except ["deep recursion"]
  claim terminates

  simd512.enable()
  has_bumped = @move(command)
  @begin_target_if_due()
  spec before = self
  postponed = @start_safe_changes()
  proof if was.is_at_standstill() { standstill_ends_when_freed(before, self, postponed) }
  proof stuck_maze_stays_stuck(was, self)
  proof tick_catches_no_wall(was, self, command)

  view = @view()
  surprises = @memory.learn(view, bumped: if has_bumped { @obstacle(command) } else { none })
  Frame {
    robot: @robot,
    has_bumped,
    is_at_exit: @robot.square == @exit,
    postponed,
    surprises,
    view,
    walls: @walls,
    targets_left: @targets_left(),
  }
}

// Moves the robot, and then runs the motors. Returns true if the robot bumped into something.
inline fn Maze.move(edit self, command: Command) -> Bool {
  spec was = old self
  claim @robot == futures.obeyed(was.robot, command, was.walls.floor)
  claim every at: Square { @walls.has_advanced(was.walls, at) }
  claim @walls.futures(@robot) == was.walls.futures(@robot)
  claim if was.is_at_standstill() { @standstill() == was.standstill() }

  has_bumped = not @robot.obey(command, @walls.floor)
  @cache.after_command(@robot)
  if @walls.advance() { @cache.after_wall_opens() }

  proof moving_keeps_routes(was, @robot, @walls.floor, @cache.chokepoints)
  proof moving_keeps_forecast(was, command, @walls, @cache.forecaster)
  proof walls_stay_hidden(was.walls, @walls, was.robot, command)
  proof if was.is_at_standstill() { squares.same_squares(@walls.floor, was.walls.floor) }
  has_bumped
}

// Once the last target is done, asks for each square in which the next one differs from the table.
inline fn Maze.begin_target_if_due(edit self) {
  if @is_settled() and @queue.pop_front() is some(target) {
    @pending = target.without(@walls.floor).union(@walls.floor.without(target))
    @cache.after_target_begins(@exit)
    proof exit_is_home(@walls.floor.without(@pending), @exit)
  }
}

// Starts all the pending changes that are safe together, and returns the others.
simd fn Maze.start_safe_changes(edit self) -> Postponed {
  spec future = (old @walls).futures(old @robot)
  spec ticks = old @walls.full_height
  claim @robot == old @robot and @queue == old @queue
  claim every at: Square {
    result.in_reach.has(at) == ((old @pending).has(at) and future.touches(ticks, at))
  }

  claim every at: Square {
    (result.in_reach.has(at) or result.in_sight.has(at))
      == ((old @pending).has(at) and is_exposed(future, ticks, at))
  }

  claim every at: Square {
    if result.on_last_route.has(at) { routes.is_chokepoint(@walls.floor, @robot.square, @exit, at) }
  }

  claim every at: Square { (result.reason(at) is not none) == @pending.has(at) }
  claim every at: Square {
    if (old @pending).has(at) and not @pending.has(at) {
      @walls.has_started(old @walls, at)
    } else {
      @pending.has(at) == (old @pending).has(at) and @walls.is_unchanged(old @walls, at)
    }
  }

  simd512.enable()
  if @pending.is_empty() { return Postponed {} }

  var postponed = @cache.forecaster.predict(@robot, @walls, @pending)
  hidden = @pending.without(postponed.in_reach).without(postponed.in_sight)
  if hidden.is_empty() { return postponed }

  // The robot's own steps can't cut it off, since it can always go back the way it came.
  in_doubt = hidden.intersection(@walls.floor).without(@cache.chokepoints)
  proof futures.robot_touches_its_square(future, ticks)
  if not in_doubt.is_empty() and not @cache.home.has(@robot.square) {
    route.grow(edit @cache.home, @walls.floor.without(@pending))
    proof growing_keeps_home(old self, @cache.home)
    kept = route.fewest_to_keep(@walls.floor, in_doubt, @robot.square, @cache.home)
    @cache.chokepoints = @cache.chokepoints.union(kept)
    proof keeping_leaves_a_route(old self, @cache.home, in_doubt, kept)
  } else {
    proof closing_needs_no_search(old self, in_doubt)
  }

  spec left = @walls.floor.without(in_doubt.without(@cache.chokepoints))
  postponed.on_last_route = hidden.intersection(@cache.chokepoints)
  started = hidden.without(@cache.chokepoints)
  if not started.is_empty() {
    @walls.start(started)
    proof starting_hides_no_less(old @walls, @walls, @robot, started)
    @pending = @pending.without(started)
    @cache.after_start_or_cancel()
  }

  proof squares.same_squares(@walls.floor, left)
  proof squares.same_squares(
    @walls.floor.without(@pending),
    (old @walls.floor).without(old @pending),
  )
  postponed
}

// Returns the square that a command bumped into. The rim isn't a square of the table, so it teaches
// nothing.
inline fn Maze.obstacle(self, command: Command) -> Square? {
  square = @robot.destination(command)
  if @walls.area.has(square) { square } else { none }
}

// Whether the next tick begins a target: nothing is pending, and the last motors are stopping.
spec fn Maze.is_target_due(self) -> Bool {
  @queue.size > 0 and every at: Square { not @pending.has(at) and @walls.ticks_left(at) <= 1 }
}

// Whether the next tick has a change to make at a square.
spec fn Maze.asks_for(self, at: Square) -> Bool {
  if @is_target_due() {
    @queue[0].has(at) != @walls.is_floor_after(1, at)
  } else {
    @pending.has(at)
  }
}
