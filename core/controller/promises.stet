// Promises to callers that follow from the claims on single calls. No program calls these
// functions. Each makes the real calls, so that its claims are proved of them.
part of controller

// No postponed change is forgotten, and the series doesn't move on while one is pending. The claims
// on `tick` only imply this if `asks_for` and `is_target_due` are right, so it checks those too.
internal fn tick_past_a_change(edit maze: Maze, command: Command, change: Square) {
  proved require maze.pending.has(change)
  claim maze.pending.has(change) or maze.walls.is_moving(change)
  claim maze.queue == old maze.queue

  _ = maze.tick(command)
}

// The claims about single ticks add up over a whole series of commands, so that a Standstill is a
// true account of what the maze would do.
internal fn moves_a_wall(maze: Maze, commands: [Command]) -> Bool {
  spec still = maze.standstill()
  spec last_pose = standstills.steered(maze.robot, commands, still.floor)
  claim if maze.needs_a_cancel() { not result }
  claim if maze.is_at_standstill() and commands.size > 0 and still.ends_in(last_pose) { result }

  var now = copy maze
  for done, command in commands {
    invariant if maze.needs_a_cancel() { now.needs_a_cancel() }
    invariant if maze.is_at_standstill() {
      now.is_at_standstill()
        and now.standstill() == still
        and now.robot == standstills.steered(maze.robot, commands[..done], still.floor)
        and (done == 0 or not still.ends_in(now.robot))
    }

    if not now.tick(command).walls.moving().is_empty() { return true }
  }

  false
}

// A caller can end any series, however the robot is then steered. No wall starts, and each running
// motor only uses up the ticks that it had left.
internal fn end_series(edit maze: Maze, commands: [Command]) {
  spec was = old maze.walls
  claim every at: Square {
    maze.walls.ticks_left(at) == max(was.ticks_left(at) - commands.size, 0)
  }

  claim if commands.size >= was.full_height {
    every at: Square { not maze.walls.is_moving(at) }
  }

  _ = maze.drop_later_targets()
  maze.cancel_postponed()
  for done, command in commands {
    // This is why no motor starts again.
    invariant maze.has_nothing_to_start()
    invariant every at: Square {
      maze.walls.ticks_left(at) == max(was.ticks_left(at) - done, 0)
    }

    _ = maze.tick(command)
  }
}

// So after one motor's time, the robot can be set down on any floor that has a route.
internal fn end_series_and_carry(edit maze: Maze, commands: [Command], to: Robot) {
  proved require commands.size >= maze.walls.full_height
  claim if maze.walls.floor.has(to.square) and has_route(maze.walls.floor, to.square, maze.exit) {
    succeeds and maze.robot == to
  }

  end_series(edit maze, commands)
  _ = maze.carry(to)
}
