// A plain model of the table, which works a square at a time and checks what the maze reports.
import /maze {
  Bearings, CarryError, Command, Frame, Layout, Maze, Robot, Square, Surprises, Verdict, View,
}
import ./plain

// The model takes the controller's word for which motors start, and works out all the rest.
pub data Table {
  squares: List<Square>,
  exit: Square,
  travel_ticks: Int,
  robot: Robot,
  heights: Map<Square, Int>,

  // Each running motor's change of height in a tick.
  motors: Map<Square, Int> = Map(),

  pending: Set<Square> = Set(),
  targets: Deque<Layout> = Deque(),

  // Whether each square that the robot knows of is remembered as floor.
  memory: Map<Square, Bool> = Map(),
}

pub fn Table.floor(self) -> Set<Square> {
  Set.of(@squares.filter(square => @heights.get(square) == 0 and not @motors.has(square)))
}

pub fn Table.is_settled(self) -> Bool { @pending.is_empty() and @motors.is_empty() }

// Moves the robot and then the motors. Returns true if the robot bumped into something.
pub fn Table.move(edit self, command: Command) -> Bool {
  floor = @floor()
  next = plain.attempt(@robot, command)
  expect not @motors.has(next.square)
  if floor.has(next.square) { @robot = next }

  walls = @squares.filter(square => not floor.has(square))
  for square, step in @motors {
    expect not plain.sees(@robot, square, walls)
    @heights.get_or_insert(square, 0) += step
  }

  heights = @heights
  full_height = @travel_ticks
  @motors.retain((square, _) => heights.get(square) != 0 and heights.get(square) != full_height)
  not floor.has(next.square)
}

pub fn Table.begin_target_if_due(edit self) {
  if @is_settled() and @targets.pop_front() is some(target) {
    floor = @floor()
    @pending = Set.of(@squares.filter(square => target.floor.has(square) != floor.has(square)))
  }
}

// Each pending change has either started or been reported, and each reason given is true.
pub fn Table.check_decisions(edit self, frame: Frame) {
  var soon_open = @floor()
  for square, step in @motors {
    if step < 0 { soon_open.add(square) }
  }

  (poses, touched) = plain.futures(@robot, soon_open, @travel_ticks)
  var exposed = Set<Square>()
  for pose in poses { exposed.add_all(plain.might_see(pose, soon_open)) }

  for square in @pending.keys() {
    reason = frame.postponed.reason(square)
    expect (reason == :in_reach) == touched.has(square)
    expect (reason == :in_sight) == (exposed.has(square) and not touched.has(square))
    if reason is none {
      _ = @pending.swap_remove(square)
      @motors[square] = if @heights.get(square) == 0 { 1 } else { -1 }
    }
  }

  floor = @floor()
  expect plain.has_route(floor, @robot.square, @exit)
  for square in frame.postponed.on_last_route.list() {
    expect not plain.has_route(floor.difference(Set.of([square])), @robot.square, @exit)
  }
}

pub fn Table.check_report(self, frame: Frame) {
  expect frame.robot == @robot and frame.is_at_exit == (@robot.square == @exit)
  expect Set.of(frame.postponed.all().list()) == @pending
  expect frame.targets_left == @targets.size + Int(not @is_settled())

  floor = @floor()
  for square in @squares {
    expect frame.walls.height(square) == @heights.get(square)
    expect frame.walls.floor.has(square) == floor.has(square)
    expect frame.walls.rising.has(square) == (@motors.get(square) == 1)
    expect frame.walls.lowering.has(square) == (@motors.get(square) == -1)
  }

  @check_view(frame.view)
}

pub fn Table.check_view(self, view: View) {
  floor = @floor()
  walls = @squares.filter(square => not floor.has(square))
  for square in @squares {
    is_seen = plain.sees(@robot, square, walls)
    expect view.floor.has(square) == (is_seen and floor.has(square))
    expect view.walls.has(square) == (is_seen and not floor.has(square))
    expect not (is_seen and @motors.has(square))
  }
}

// Runs the motors to their ends, and tries every command at every tick on the way.
fn Table.could_catch_a_wall(self, robot: Robot) -> Bool {
  var future = copy self, poses = Set.of([robot])
  while not future.motors.is_empty() {
    (moving, floor) = (Set.of(future.motors.keys()), future.floor())
    for pose in poses.keys() {
      for command in Command.all {
        next = plain.attempt(pose, command)
        if moving.has(next.square) { return true }
        if floor.has(next.square) { _ = poses.add(next) }
      }
    }

    if poses.any(pose => plain.might_see(pose, floor).has_any(moving)) { return true }
    _ = future.move(:wait)
  }

  false
}

pub fn Table.reason_to_refuse(self, to: Robot) -> CarryError? {
  if not @squares.has(to.square) { return :off_table }
  if not @floor().has(to.square) { return :not_floor }
  if not plain.has_route(@floor(), to.square, @exit) { return :no_route }
  if @could_catch_a_wall(to) { :could_catch_a_wall } else { none }
}

// Remembers each square in view, and the one that was bumped into if that's on the table.
pub fn Table.look(edit self, bumped: Square? = none) {
  floor = @floor()
  walls = @squares.filter(square => not floor.has(square))
  for square in @squares {
    if plain.sees(@robot, square, walls) { @memory[square] = floor.has(square) }
    if bumped == square { @memory[square] = false }
  }
}

pub fn Table.show_plan(edit self) {
  for square in @squares {
    @memory[square] = if @motors.get(square) is some(step) {
      step > 0
    } else {
      @heights.get(square) == 0
    }
  }
}

pub fn Table.check_memory(self, maze: Maze) {
  expect maze.memory.floor.list() == @squares.filter(square => @memory.get(square) == true)
  expect maze.memory.walls.list() == @squares.filter(square => @memory.get(square) == false)

  floor = @floor()
  expect maze.misremembered().list()
    == @squares.filter(square => @memory.get(square) == not floor.has(square))
}

pub fn Table.check_ways_home(self, maze: Maze) {
  remembered_floor = Set.of(@squares.filter(square => @memory.get(square) == true))
  true_way = plain.shortest_way(@floor(), @robot.square, @exit) else panic("a route always remains")
  remembered_way = plain.shortest_way(remembered_floor, @robot.square, @exit)
  expect maze.true_way_home() == true_way and maze.remembered_way_home() == remembered_way

  verdict: Verdict = if not @memory.has(@exit) {
    :exploring
  } else if remembered_way is none {
    :lost
  } else if not plain.is_a_shortest_way_open(remembered_floor, @floor(), @robot.square, @exit) {
    :misled
  } else if remembered_way is some(way) and true_way.size < way.size {
    :roundabout
  } else {
    :on_course
  }

  remembered_steps = remembered_way.map(way => way.size - 1)
  expect maze.bearings() == Bearings { verdict, true_steps: true_way.size - 1, remembered_steps }
}

pub fn Table.check_surprises(self, surprises: Surprises, memory_before: Map<Square, Bool>) {
  changed =
    @squares.filter(at => memory_before.has(at) and memory_before.get(at) != @memory.get(at))
  expect surprises.found_open.list() == changed.filter(at => @memory.get(at) == true)
  expect surprises.found_closed.list() == changed.filter(at => @memory.get(at) == false)
  expect surprises.count() == changed.size
}
