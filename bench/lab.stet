// A lab's batch of 300 trials, in which a robot wanders through a series of random layouts.
//
// It prints a digest of all that it read, which two builds have to agree on, and logs its times.
// An argument names the lab's Habit.
import io
import maze { Bearings, Command, Frame, Layout, Maze, Robot, Square }
import random { Rng }
import /support/carve
import /support/rooms
import /support/wander

const trials_of_each_kind = 25
const ticks_in_a_trial = 5000
const ticks_between_cancels = 1000
const queued_targets = 3

table Table  | side: Int {
  small_maze | 21
  large_maze | 63
  open_rooms | 64
}

fn Table.random_layout(self, edit rng: Rng) -> Layout {
  match self {
    :small_maze | :large_maze => carve.random_layout(edit rng, @side, @side)
    :open_rooms => rooms.random_layout(edit rng)
  }
}

// What the lab does after every tick.
type Habit =
  | never_ask
  | ask                // It asks whether the maze is stuck.
  | ask_and_cancel     // And cancels if it is.
  | bearings           // It asks for the bearings.
  | plan_and_bearings  // It shows the plan first, so that the bearings need all their searches.

// What the lab has read from its frames, and how long it took to make its own layouts.
type Record {
  seen: Int = 0,
  heights: Int = 0,
  postponed: Int = 0,
  layouts: Int = 0,
  stuck: Int = 0,
  making_layouts: Duration = 0s,
}

// What the lab has read from the bearings: how often each verdict came, and the total lengths.
type Tally { verdicts: [Int; 5] = [0; 5], true_steps: Int = 0, remembered_steps: Int = 0 }

fn Tally.add(edit self, bearings: Bearings) {
  @verdicts[Int(bearings.verdict)] += 1
  @true_steps += bearings.true_steps
  if bearings.remembered_steps is some(steps) { @remembered_steps += steps }
}

fn Record.add(edit self, frame: Frame) {
  @seen += frame.view.floor.count() + 2 * frame.view.walls.count()
  for square in frame.walls.moving().list() {
    @heights += frame.walls.height(square) else panic("a moving wall is on the table")
  }

  for square in frame.postponed.all().list() {
    reason = frame.postponed.reason(square) else panic("a postponed change has a reason")
    @postponed += (Int(reason) + 1) * (square.x + square.y)
  }
}

fn run_trial(
  table: Table,
  travel_ticks: Int,
  seed: Int,
  habit: Habit,
  edit record: Record,
  edit tally: Tally,
) {
  var rng = random.new(seed)
  robot = Robot { square: Square { x: 1, y: 1 }, heading: :east }
  corner = (table.side - 2) | 1
  var maze =
    Maze.new(table.random_layout(edit rng), robot, Square { x: corner, y: corner }, travel_ticks)

  var commands: List<Command> = [:wait], next = 0
  for tick in 1..=ticks_in_a_trial {
    while maze.targets_left() < queued_targets {
      start = Clock.monotonic()
      target = table.random_layout(edit rng)
      record.making_layouts += Clock.monotonic() - start
      record.layouts += 1
      maze.add_target(target)
    }

    frame = maze.tick(commands[next])
    record.add(frame)
    next += 1
    if next == commands.size {
      (commands, next) = (wander.next_commands(edit rng, frame.view), 0)
    }

    if habit is :ask | :ask_and_cancel and maze.is_stuck() {
      record.stuck += 1
      if habit == :ask_and_cancel { maze.cancel_postponed() }
    }

    if habit == :plan_and_bearings { maze.show_plan() }
    if habit is :bearings | :plan_and_bearings { tally.add(maze.bearings()) }
    if tick % ticks_between_cancels == 0 { maze.cancel_postponed() }
  }
}

fn main() -> u8 {
  habit = Habit.from_name(Env.args().first() else "never_ask")
    else return io.report(2, "usage: lab [{Habit.all.map(known => known.name).join(" | ")}]")

  var total = 0s, making_layouts = 0s, seed = 0, stuck = List<Int>(), tally = Tally {}
  for table in Table.all {
    for travel_ticks in [4, 12, 32, 120] {
      var record = Record {}
      start = Clock.monotonic()
      for _ in 0..trials_of_each_kind {
        seed += 1
        run_trial(table, travel_ticks, seed, habit, edit record, edit tally)
      }

      taken = Clock.monotonic() - start - record.making_layouts
      total += taken
      making_layouts += record.making_layouts
      stuck.push(record.stuck)

      each_tick = 1000 * taken.micros() / (trials_of_each_kind * ticks_in_a_trial)
      Log.line("{table.name}, motors take {travel_ticks}: {each_tick} ns a tick")
      Console.print("{record.layouts} {record.seen} {record.heights} {record.postponed}")
    }
  }

  if habit is :ask | :ask_and_cancel { Console.print("stuck: {stuck}") }
  if habit is :bearings | :plan_and_bearings {
    Console.print("bearings: {tally.verdicts} {tally.true_steps} {tally.remembered_steps}")
  }

  Log.line("{total.ms()} ms for the ticks, and {making_layouts.ms()} ms to make the layouts")
  0
}
