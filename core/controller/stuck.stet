// Says whether only a cancel can move the series on.
part of controller

// Says whether a change is pending, no wall is moving, and no series of commands would start one.
// Then only a cancel moves the series on. It edits the maze only to remember the answer.
pub fn Maze.is_stuck(edit self) -> Bool {
  claim result == (old self).needs_a_cancel()
  claim identical(self, Maze {
    ..old self,
    cache: Cache { ..old @cache, known_stuck: @cache.known_stuck },
  })

  claim never allocates
  claim never panics
  claim terminates

  proof standstills.any_pose_will_do(@standstill(), @robot)
  if @cache.known_stuck is some(answer) { return answer }
  if not @walls.are_at_rest() or @pending.is_empty() { return false }

  answer = not hiding.can_start_any(@walls.floor, @walls.full_height, @exit, @pending)
  @cache.known_stuck = answer
  answer
}

// A change is pending, and no wall is moving.
spec fn Maze.is_at_standstill(self) -> Bool {
  (any at: Square { @pending.has(at) }) and every at: Square { not @walls.is_moving(at) }
}

spec fn Maze.standstill(self) -> Standstill {
  Standstill { floor: @walls.floor, ticks: @walls.full_height, exit: @exit, pending: @pending }
}

// And no series of commands would start a wall.
spec fn Maze.needs_a_cancel(self) -> Bool {
  @is_at_standstill() and not @standstill().can_be_ended_by(@robot)
}
