// Plays random games beside a plain model of the table, and checks each rule at every tick.
import random { Rng }
import /maze {
  Bearings, CarryError, Command, Frame, Heading, Layout, Maze, Reason, Robot, Square, Surprises,
  Verdict, View,
}
import ./plain
import ./samples

// The model takes the controller's word for which motors start, and works out all the rest.
type Table {
  squares: List<Square>,
  exit: Square,
  travel_ticks: Int,
  robot: Robot,
  heights: Map<Square, Int>,

  // Each running motor's change of height in a tick.
  motors: Map<Square, Int> = Map(),

  pending: Set<Square> = Set(),
  targets: Deque<Layout> = Deque(),

  // Whether each square that the robot knows of is remembered as floor.
  memory: Map<Square, Bool> = Map(),
}

fn Table.floor(self) -> Set<Square> {
  Set.of(@squares.filter(square => @heights.get(square) == 0 and not @motors.has(square)))
}

fn Table.is_settled(self) -> Bool { @pending.is_empty() and @motors.is_empty() }

// Moves the robot and then the motors. Returns true if the robot bumped into something.
fn Table.move(edit self, command: Command) -> Bool {
  floor = @floor()
  next = plain.attempt(@robot, command)
  expect not @motors.has(next.square)
  if floor.has(next.square) { @robot = next }

  walls = @squares.filter(square => not floor.has(square))
  for square, step in @motors {
    expect not plain.sees(@robot, square, walls)
    @heights.get_or_insert(square, 0) += step
  }

  heights = @heights
  full_height = @travel_ticks
  @motors.retain((square, _) => heights.get(square) != 0 and heights.get(square) != full_height)
  not floor.has(next.square)
}

fn Table.begin_target_if_due(edit self) {
  if @is_settled() and @targets.pop_front() is some(target) {
    floor = @floor()
    @pending = Set.of(@squares.filter(square => target.floor.has(square) != floor.has(square)))
  }
}

// Each pending change has either started or been reported, and each reason given is true.
fn Table.check_decisions(edit self, frame: Frame) {
  var soon_open = @floor()
  for square, step in @motors {
    if step < 0 { soon_open.add(square) }
  }

  (poses, touched) = plain.futures(@robot, soon_open, @travel_ticks)
  var exposed = Set<Square>()
  for pose in poses { exposed.add_all(plain.might_see(pose, soon_open)) }

  for square in @pending.keys() {
    reason = frame.postponed.reason(square)
    expect (reason == :in_reach) == touched.has(square)
    expect (reason == :in_sight) == (exposed.has(square) and not touched.has(square))
    if reason is none {
      _ = @pending.swap_remove(square)
      @motors[square] = if @heights.get(square) == 0 { 1 } else { -1 }
    }
  }

  floor = @floor()
  expect plain.has_route(floor, @robot.square, @exit)
  for square in frame.postponed.on_last_route.list() {
    expect not plain.has_route(floor.difference(Set.of([square])), @robot.square, @exit)
  }
}

fn Table.check_report(self, frame: Frame) {
  expect frame.robot == @robot and frame.is_at_exit == (@robot.square == @exit)
  expect Set.of(frame.postponed.all().list()) == @pending
  expect frame.targets_left == @targets.size + Int(not @is_settled())

  floor = @floor()
  for square in @squares {
    expect frame.walls.height(square) == @heights.get(square)
    expect frame.walls.floor.has(square) == floor.has(square)
    expect frame.walls.rising.has(square) == (@motors.get(square) == 1)
    expect frame.walls.lowering.has(square) == (@motors.get(square) == -1)
  }

  @check_view(frame.view)
}

fn Table.check_view(self, view: View) {
  floor = @floor()
  walls = @squares.filter(square => not floor.has(square))
  for square in @squares {
    is_seen = plain.sees(@robot, square, walls)
    expect view.floor.has(square) == (is_seen and floor.has(square))
    expect view.walls.has(square) == (is_seen and not floor.has(square))
    expect not (is_seen and @motors.has(square))
  }
}

// Runs the motors to their ends, and tries every command at every tick on the way.
fn Table.could_catch_a_wall(self, robot: Robot) -> Bool {
  var future = copy self, poses = Set.of([robot])
  while not future.motors.is_empty() {
    (moving, floor) = (Set.of(future.motors.keys()), future.floor())
    for pose in poses.keys() {
      for command in Command.all {
        next = plain.attempt(pose, command)
        if moving.has(next.square) { return true }
        if floor.has(next.square) { _ = poses.add(next) }
      }
    }

    if poses.any(pose => plain.might_see(pose, floor).has_any(moving)) { return true }
    _ = future.move(:wait)
  }

  false
}

fn Table.reason_to_refuse(self, to: Robot) -> CarryError? {
  if not @squares.has(to.square) { return :off_table }
  if not @floor().has(to.square) { return :not_floor }
  if not plain.has_route(@floor(), to.square, @exit) { return :no_route }
  if @could_catch_a_wall(to) { :could_catch_a_wall } else { none }
}

// Remembers each square in view, and the one that was bumped into if that's on the table.
fn Table.look(edit self, bumped: Square? = none) {
  floor = @floor()
  walls = @squares.filter(square => not floor.has(square))
  for square in @squares {
    if plain.sees(@robot, square, walls) { @memory[square] = floor.has(square) }
    if bumped == square { @memory[square] = false }
  }
}

fn Table.show_plan(edit self) {
  for square in @squares {
    @memory[square] = if @motors.get(square) is some(step) {
      step > 0
    } else {
      @heights.get(square) == 0
    }
  }
}

fn Table.check_memory(self, maze: Maze) {
  expect maze.memory.floor.list() == @squares.filter(square => @memory.get(square) == true)
  expect maze.memory.walls.list() == @squares.filter(square => @memory.get(square) == false)

  floor = @floor()
  expect maze.misremembered().list()
    == @squares.filter(square => @memory.get(square) == not floor.has(square))
}

fn Table.check_ways_home(self, maze: Maze) {
  remembered_floor = Set.of(@squares.filter(square => @memory.get(square) == true))
  true_way = plain.shortest_way(@floor(), @robot.square, @exit) else panic("a route always remains")
  remembered_way = plain.shortest_way(remembered_floor, @robot.square, @exit)
  expect maze.true_way_home() == true_way and maze.remembered_way_home() == remembered_way

  verdict: Verdict = if not @memory.has(@exit) {
    :exploring
  } else if remembered_way is none {
    :lost
  } else if not plain.is_a_shortest_way_open(remembered_floor, @floor(), @robot.square, @exit) {
    :misled
  } else if remembered_way is some(way) and true_way.size < way.size {
    :roundabout
  } else {
    :on_course
  }

  remembered_steps = remembered_way.map(way => way.size - 1)
  expect maze.bearings() == Bearings { verdict, true_steps: true_way.size - 1, remembered_steps }
}

fn Table.check_surprises(self, surprises: Surprises, memory_before: Map<Square, Bool>) {
  changed =
    @squares.filter(at => memory_before.has(at) and memory_before.get(at) != @memory.get(at))
  expect surprises.found_open.list() == changed.filter(at => @memory.get(at) == true)
  expect surprises.found_closed.list() == changed.filter(at => @memory.get(at) == false)
  expect surprises.count() == changed.size
}

type Game { maze: Maze, table: Table, width: Int, height: Int }

fn Game.new(edit rng: Rng, width: Int, height: Int, travel_ticks: Int) -> Game {
  robot = samples.any_robot(edit rng, width, height)
  exit = samples.any_square(edit rng, width, height)
  layout = samples.joined(edit rng, width, height, robot.square, exit)
  squares = List.filled_by(width * height, i => Square { x: i % width, y: i / width })
  heights = Map.of(squares, at => (at, if layout.floor.has(at) { 0 } else { travel_ticks }))
  maze = Maze.new(layout, robot, exit, travel_ticks)
  var table = Table { squares, exit, travel_ticks, robot, heights }
  table.look()
  table.check_memory(maze)
  Game { maze, table, width, height }
}

fn Game.tick(edit self, command: Command) {
  driven_at = plain.attempt(@table.robot, command).square
  frame = @maze.tick(command)
  expect frame.has_bumped == @table.move(command)
  @table.begin_target_if_due()
  @table.check_decisions(frame)
  @table.check_report(frame)
  memory_before = @table.memory
  @table.look(if frame.has_bumped { driven_at } else { none })
  @table.check_surprises(frame.surprises, memory_before)
  @table.check_memory(@maze)
  @table.check_ways_home(@maze)
}

// Returns why the carry was refused, if it was.
fn Game.carry(edit self, to: Robot) -> CarryError? {
  before = @maze
  arrival = @maze.carry(to) catch refusal {
    expect @table.reason_to_refuse(to) == refusal and @maze == before
    return refusal
  }

  expect @table.reason_to_refuse(to) is none
  expect @maze.robot == to and @maze.walls == before.walls and @maze.pending == before.pending
  memory_before = @table.memory
  @table.robot = to
  @table.look()
  @table.check_view(arrival.view)
  @table.check_surprises(arrival.surprises, memory_before)
  @table.check_memory(@maze)
  @table.check_ways_home(@maze)
  none
}

// Does what a caller might do between two ticks.
fn Game.meddle(edit self, edit rng: Rng) {
  if @table.targets.size < 2 and rng.below(3) == 0 {
    percent = rng.between(15, 60)
    target = samples.scattered(edit rng, @width, @height, percent, [@table.exit])
    @maze.add_target(target)
    @table.targets.push_back(target)
  }

  square = samples.any_square(edit rng, @width, @height)
  expect @maze.cancel(square) == @table.pending.has(square)
  _ = @table.pending.swap_remove(square)

  if rng.below(12) == 0 {
    @maze.cancel_postponed()
    @table.pending.clear()
  }
}

// Returns how many targets went.
fn Game.drop_later_targets(edit self) -> Int {
  var before = copy @maze
  dropped = @maze.drop_later_targets()
  expect dropped == @table.targets.size
  @table.targets.clear()

  expect @maze.targets_left() == Int(not @table.is_settled())
  expect @maze.walls == before.walls and @maze.pending == before.pending
  expect @maze.robot == before.robot and @maze.memory == before.memory
  expect @maze.is_stuck() == before.is_stuck()
  dropped
}

// Now and then, shows the plan or has the robot forget.
fn Game.meddle_with_memory(edit self, edit rng: Rng) {
  if rng.below(10) == 0 {
    @maze.show_plan()
    @table.show_plan()
  }

  if rng.below(25) == 0 {
    @maze.forget()
    @table.memory.clear()
    @table.look()
  }

  @table.check_memory(@maze)
}

// The robot mostly drives forward, so that it gets somewhere.
fn any_command(edit rng: Rng) -> Command {
  if rng.below(3) == 0 { :forward } else { Command.all[rng.below(Command.all.size)] }
}

test "every rule holds at every tick of a random game" (seed: u64) {
  var rng = random.new(seed)
  (width, height) = samples.any_size(edit rng)
  travel_ticks = rng.between(1, 5)
  var game = Game.new(edit rng, width, height, travel_ticks)
  for _ in 0..30 {
    game.meddle(edit rng)
    game.meddle_with_memory(edit rng)
    game.tick(any_command(edit rng))
  }
}

// A random robot seldom heads straight for a moving wall, so this tries every way of steering. It
// uses the real camera, which is checked against plain geometry elsewhere.
fn expect_no_steering_catches_a_wall(maze: Maze, ticks_left: Int) {
  if ticks_left == 0 { return }

  moving = maze.walls.moving()
  for command in Command.all {
    expect not moving.has(plain.attempt(maze.robot, command).square)
    var future = copy maze
    view = future.tick(command).view
    expect view.floor.union(view.walls).intersection(moving).is_empty()
    expect_no_steering_catches_a_wall(future, ticks_left - 1)
  }
}

test "no way of steering sees or touches a moving wall" (seed: u64) {
  var rng = random.new(seed)
  travel_ticks = rng.between(1, 3)
  var game = Game.new(edit rng, 9, 9, travel_ticks)
  game.maze.add_target(samples.scattered(edit rng, 9, 9, 35, [game.table.exit]))
  for _ in 0..rng.between(1, 4) { _ = game.maze.tick(any_command(edit rng)) }
  expect_no_steering_catches_a_wall(game.maze, travel_ticks)
}

test "no way of steering sees or touches a moving wall after a carry" (seed: u64) {
  var rng = random.new(seed)
  travel_ticks = rng.between(1, 3)
  var game = Game.new(edit rng, 9, 9, travel_ticks)
  game.maze.add_target(samples.scattered(edit rng, 9, 9, 35, [game.table.exit]))
  for _ in 0..rng.between(1, 4) { _ = game.maze.tick(any_command(edit rng)) }
  for _ in 0..20 {
    _ = game.maze.carry(samples.any_robot(edit rng, 9, 9)) catch _ { continue }
    expect_no_steering_catches_a_wall(game.maze, travel_ticks)
  }
}

// A wall that's lowering seldom uncovers another in time to matter, so this plays many more games,
// with a restless robot on tables where there's room to hide.
test "every rule holds while the robot roams a cluttered table" {
  set_time_limit(120s)
  var rng = random.new(each(0..100))
  travel_ticks = rng.between(2, 4)
  var game = Game.new(edit rng, 10, 10, travel_ticks)
  for _ in 0..60 {
    game.meddle(edit rng)
    game.meddle_with_memory(edit rng)
    game.tick(Command.all[rng.between(1, 4)])
  }
}

// The robot has to come across a change before it can be lost, so these games are longer.
test "every rule holds after the plan goes out of date, which gives each verdict many times" {
  set_time_limit(120s)
  var rng = random.new(1), verdicts = List<Verdict>()
  for _ in 0..150 {
    var game = Game.new(edit rng, 8, 8, 1)
    game.maze.show_plan()
    game.table.show_plan()
    for _ in 0..100 {
      game.meddle(edit rng)
      game.meddle_with_memory(edit rng)
      game.tick(any_command(edit rng))
      verdicts.push(game.maze.bearings().verdict)
    }
  }

  for verdict in Verdict.all { expect verdicts.count(given => given == verdict) >= 10 }
}

test "every rule holds while the robot is carried about, which gives each answer many times" {
  set_time_limit(120s)
  var rng = random.new(1), answers = List<CarryError?>(), carried_while_moving = 0
  for _ in 0..200 {
    (width, height) = samples.any_size(edit rng)
    travel_ticks = rng.between(1, 5)
    var game = Game.new(edit rng, width, height, travel_ticks)
    for _ in 0..40 {
      game.meddle(edit rng)
      game.meddle_with_memory(edit rng)
      for _ in 0..rng.below(4) {
        answer = game.carry(samples.any_robot(edit rng, width + 1, height))
        answers.push(answer)
        if answer is none and not game.table.motors.is_empty() { carried_while_moving += 1 }
      }

      game.tick(any_command(edit rng))
    }
  }

  expect carried_while_moving >= 100
  for why in CarryError.all { expect answers.count(answer => answer == why) >= 100 }
}

test "every rule holds while later targets are dropped, with walls moving, stuck or neither" {
  set_time_limit(120s)
  var rng = random.new(1), while_moving = 0, while_stuck = 0, while_settled = 0
  for _ in 0..200 {
    (width, height) = samples.any_size(edit rng)
    travel_ticks = rng.between(1, 5)
    var game = Game.new(edit rng, width, height, travel_ticks)
    for _ in 0..40 {
      game.meddle(edit rng)
      if rng.below(5) == 0 and game.drop_later_targets() > 0 {
        while_moving += Int(not game.table.motors.is_empty())
        while_stuck += Int(game.maze.is_stuck())
        while_settled += Int(game.table.is_settled())
      }

      if rng.below(4) == 0 { _ = game.carry(samples.any_robot(edit rng, width, height)) }
      game.tick(any_command(edit rng))
    }
  }

  expect while_moving >= 50 and while_stuck >= 50 and while_settled >= 50
}

test "any series can be ended, and the robot then carried to any floor with a route" (seed: u64) {
  set_time_limit(120s)
  var rng = random.new(seed)
  travel_ticks = rng.between(1, 4)
  var game = Game.new(edit rng, 8, 8, travel_ticks)
  for _ in 0..rng.between(1, 12) {
    game.meddle(edit rng)
    game.tick(any_command(edit rng))
  }

  _ = game.drop_later_targets()
  game.maze.cancel_postponed()
  game.table.pending.clear()
  for _ in 0..travel_ticks {
    _ = game.carry(samples.any_robot(edit rng, 8, 8))
    game.tick(any_command(edit rng))
  }

  expect game.maze.targets_left() == 0 and game.maze.walls.moving().is_empty()
  floor = game.table.floor()
  for square in floor {
    refusal = game.carry(Robot { square, heading: Heading.all[rng.below(4)] })
    expect (refusal is none) == plain.has_route(floor, square, game.table.exit)
  }
}
