// Adds targets to the series, and gives up on changes or on whole targets.
part of controller

// Adds a layout to the end of the series. It may wall in the robot or cut it off from the exit, in
// which case those changes wait for the robot to go elsewhere.
pub fn Maze.add_target(edit self, target: Layout) fails MazeError {
  claim fails == (target.area() != @walls.area or not target.floor.has(@exit))
  claim @queue.items() == (old @queue).items() + if succeeds { [target.floor] } else { [] }
  claim @needs_a_cancel() == (old self).needs_a_cancel()

  if target.area() != @walls.area { fail :wrong_size }
  if not target.floor.has(@exit) { fail :exit_not_on_floor }

  @queue.push_back(target.floor)
}

// Gives up on one postponed change, so that its square stays as it is until a later target changes
// it. Returns false if the square had none. A wall that has started always finishes.
pub fn Maze.cancel(edit self, square: Square) -> Bool {
  claim result == (old @pending).has(square)
  claim every other: Square {
    @pending.has(other) == ((old @pending).has(other) and other != square)
  }

  claim @queue == old @queue

  if not @pending.has(square) { return false }
  @pending.remove(square)
  @cache.after_start_or_cancel()
  proof canceling_keeps_home(old self, @pending)
  true
}

// Gives up on all the postponed changes. The next target begins once the motors have stopped.
pub fn Maze.cancel_postponed(edit self) {
  claim every at: Square { not @pending.has(at) }
  claim @queue == old @queue

  @pending = Squares {}
  @cache.after_start_or_cancel()
  proof canceling_keeps_home(old self, @pending)
}

// Drops all the targets that no tick has begun, and returns how many there were. The current target
// keeps its pending changes and its moving walls.
pub fn Maze.drop_later_targets(edit self) -> Int {
  claim result == (old @queue).size and @queue.size == 0
  claim @targets_left() == (old self).targets_left() - result
  claim identical(self, Maze { ..old self, queue: @queue })
  claim @needs_a_cancel() == (old self).needs_a_cancel()

  dropped = @queue.size
  @queue.clear()
  dropped
}

// Returns how many targets aren't finished.
pub fn Maze.targets_left(self) -> Int {
  claim result == @queue.size + Int(any at: Square { @pending.has(at) or @walls.is_moving(at) })

  @queue.size + Int(not @is_settled())
}

inline fn Maze.is_settled(self) -> Bool {
  claim result == every at: Square { not @pending.has(at) and not @walls.is_moving(at) }

  @walls.are_at_rest() and @pending.is_empty()
}

// No change is pending, and no target is waiting its turn.
spec fn Maze.has_nothing_to_start(self) -> Bool {
  @queue.size == 0 and every at: Square { not @pending.has(at) }
}
