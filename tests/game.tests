// Makes each call on a maze and on the plain model together, and checks that they agree.
import random { Rng }
import /maze { CarryError, Command, Layout, Maze, Robot, Square }
import ./plain
import ./samples
import ./table { Table }

pub data Game { maze: Maze, table: Table, width: Int, height: Int }

pub fn Game.new(edit rng: Rng, width: Int, height: Int, travel_ticks: Int) -> Game {
  robot = samples.any_robot(edit rng, width, height)
  exit = samples.any_square(edit rng, width, height)
  layout = samples.joined(edit rng, width, height, robot.square, exit)
  squares = List.filled_by(width * height, i => Square { x: i % width, y: i / width })
  heights = Map.of(squares, at => (at, if layout.floor.has(at) { 0 } else { travel_ticks }))
  maze = Maze.new(layout, robot, exit, travel_ticks)
  var table = Table { squares, exit, travel_ticks, robot, heights }
  table.look()
  table.check_memory(maze)
  Game { maze, table, width, height }
}

pub fn Game.tick(edit self, command: Command) {
  driven_at = plain.attempt(@table.robot, command).square
  frame = @maze.tick(command)
  expect frame.has_bumped == @table.move(command)
  @table.begin_target_if_due()
  @table.check_decisions(frame)
  @table.check_report(frame)
  memory_before = @table.memory
  @table.look(if frame.has_bumped { driven_at } else { none })
  @table.check_surprises(frame.surprises, memory_before)
  @table.check_memory(@maze)
  @table.check_ways_home(@maze)
}

// Returns why the carry was refused, if it was.
pub fn Game.carry(edit self, to: Robot) -> CarryError? {
  before = @maze
  arrival = @maze.carry(to) catch refusal {
    expect @table.reason_to_refuse(to) == refusal and @maze == before
    return refusal
  }

  expect @table.reason_to_refuse(to) is none
  expect @maze.robot == to and @maze.walls == before.walls and @maze.pending == before.pending
  memory_before = @table.memory
  @table.robot = to
  @table.look()
  @table.check_view(arrival.view)
  @table.check_surprises(arrival.surprises, memory_before)
  @table.check_memory(@maze)
  @table.check_ways_home(@maze)
  none
}

fn Game.add_target(edit self, target: Layout) {
  @maze.add_target(target)
  @table.targets.push_back(target)
}

fn Game.cancel(edit self, square: Square) {
  expect @maze.cancel(square) == @table.pending.has(square)
  _ = @table.pending.swap_remove(square)
}

pub fn Game.cancel_postponed(edit self) {
  @maze.cancel_postponed()
  @table.pending.clear()
}

// Returns how many targets went.
pub fn Game.drop_later_targets(edit self) -> Int {
  var before = copy @maze
  dropped = @maze.drop_later_targets()
  expect dropped == @table.targets.size
  @table.targets.clear()

  expect @maze.targets_left() == Int(not @table.is_settled())
  expect @maze.walls == before.walls and @maze.pending == before.pending
  expect @maze.robot == before.robot and @maze.memory == before.memory
  expect @maze.is_stuck() == before.is_stuck()
  dropped
}

pub fn Game.show_plan(edit self) {
  @maze.show_plan()
  @table.show_plan()
}

fn Game.forget(edit self) {
  @maze.forget()
  @table.memory.clear()
  @table.look()
}

// Does what a caller might do between two ticks.
pub fn Game.meddle(edit self, edit rng: Rng) {
  if @table.targets.size < 2 and rng.below(3) == 0 {
    percent = rng.between(15, 60)
    @add_target(samples.scattered(edit rng, @width, @height, percent, [@table.exit]))
  }

  @cancel(samples.any_square(edit rng, @width, @height))
  if rng.below(12) == 0 { @cancel_postponed() }
}

// Now and then, shows the plan or has the robot forget.
pub fn Game.meddle_with_memory(edit self, edit rng: Rng) {
  if rng.below(10) == 0 { @show_plan() }
  if rng.below(25) == 0 { @forget() }
  @table.check_memory(@maze)
}
