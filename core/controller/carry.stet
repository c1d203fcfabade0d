// Sets the robot down somewhere else, between two ticks.
part of controller

// Sets the robot down in another pose, without a tick. It sees nothing on the way, and then
// remembers its new view.
pub fn Maze.carry(edit self, to: Robot) -> Arrival fails CarryError {
  spec was = old self

  // It's refused just where a rule would break, for the first reason that applies.
  claim if not was.walls.area.has(to.square) {
    fails :off_table
  } else if not was.walls.floor.has(to.square) {
    fails :not_floor
  } else if not has_route(was.walls.floor, to.square, was.exit) {
    fails :no_route
  } else if not was.walls.are_out_of_the_way(to) {
    fails :could_catch_a_wall
  } else {
    succeeds and @robot == to
  }

  claim if fails { identical(self, was) }

  // The robot can always be set down just as it was.
  claim if to == was.robot { succeeds }

  // No wall moves, no change starts or is dropped, and a maze is as stuck as it was.
  claim @walls == was.walls and @pending == was.pending and @queue == was.queue
  claim @needs_a_cancel() == was.needs_a_cancel()

  // The robot remembers its new view, which has no moving wall. All other memories stay.
  claim if succeeds { result.view == @view() }
  claim if succeeds {
    every at: Square {
      if result.view.shows(at) { not @walls.is_moving(at) }
    }
  }

  claim if succeeds { @memory.has_learned(was.memory, result.view, bumped: none) }
  claim if succeeds { result.surprises.are_changes(was.memory, @memory) }
  claim never allocates
  claim never panics except ["deep recursion"]
  claim terminates

  if not @walls.area.has(to.square) { fail :off_table }
  if not @walls.floor.has(to.square) { fail :not_floor }
  if not route.are_joined(@walls.floor, to.square, @exit) { fail :no_route }
  if forecast.could_catch_a_wall(to, @walls) { fail :could_catch_a_wall }

  @robot = to
  @cache.after_carry()
  proof standstills.any_pose_will_do(was.standstill(), was.robot)
  proof standstills.any_pose_will_do(was.standstill(), to)

  view = @view()
  surprises = @memory.learn(view, bumped: none)
  Arrival { view, surprises }
}
