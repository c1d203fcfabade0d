// Times ticks on the largest table, for a typical run and for the hardest ones that we know of.
// It also times the hardest question of whether a maze is stuck, the longest way home, and carries.
import maze { CarryError, Command, Frame, Heading, Layout, Maze, Robot, Square }
import random { Rng }
import /support/carve
import /support/staircase
import /support/wander
import /support/zigzag

const ticks = 200_000

fn main() {
  for travel_ticks in [4, 32, 255] { roam(travel_ticks) }
  stand_in_the_open()
  hold_a_long_corridor()
  ask_about_a_staircase()
  ask_about_a_zigzag()
  for travel_ticks in [4, 32, 255] { carry_about(travel_ticks) }
}

// A robot that wanders through a series of mazes.
type Roaming { table: Maze, targets: List<Layout>, rng: Rng, ticks_done: Int = 0 }

fn Roaming.new(travel_ticks: Int) -> Roaming {
  var rng = random.new(1)
  robot = Robot { square: Square { x: 31, y: 31 }, heading: :east }
  table =
    Maze.new(carve.random_layout(edit rng, 63, 63), robot, Square { x: 61, y: 61 }, travel_ticks)
  targets = List.filled_by(101, _ => carve.random_layout(edit rng, 63, 63))
  Roaming { table, targets, rng }
}

// It would take a long time to leave each changed wall behind, so what's left of a target is
// canceled now and then.
fn Roaming.tick(edit self, command: Command) -> Frame {
  if @ticks_done % 1000 == 999 { @table.cancel_postponed() }
  if @table.targets_left() == 0 { @table.add_target(@targets[@ticks_done % @targets.size]) }
  @ticks_done += 1
  @table.tick(command)
}

// Drives one stretch, and returns its commands.
fn Roaming.drive(edit self) -> List<Command> {
  commands = wander.next_commands(edit @rng, @table.view())
  for command in commands { _ = @tick(command) }
  commands
}

fn roam(travel_ticks: Int) {
  var roaming = Roaming.new(travel_ticks)

  // Rehearse on a copy, so that choosing the commands isn't timed.
  var rehearsal = copy roaming, commands = List<Command>()
  while commands.size < ticks { commands.append(rehearsal.drive()) }

  time("roaming mazes, motors take {travel_ticks}", commands.size, n => roaming.tick(commands[n]))
}

// The forecast covers the whole table, and the camera sees between many pillars.
fn stand_in_the_open() {
  pillars = List.filled_by(64, y => if y % 8 == 4 { u64(0x1010_1010_1010_1010) } else { 0 })
  corner = Square { x: 0, y: 0 }
  var table = Maze.new(
    Layout.from_wall_rows(64, pillars),
    Robot { square: corner, heading: :east },
    corner,
    255,
  )
  table.add_target(Layout.from_wall_rows(64, List.filled(64, u64(0))))
  time("open hall, motors take 255", ticks / 10, _ => table.tick(:wait))
}

// The target walls up every square but the exit, and the only route runs through half of them.
fn hold_a_long_corridor() {
  exit = Square { x: 0, y: 62 }
  gaps = [0, u64.max_value() >> 1, 0, u64.max_value() <<% 1]
  winding = Layout.from_wall_rows(64, List.filled_by(64, y => gaps[y % 4]))
  solid = List.filled_by(64, y => if y == exit.y { u64.max_value() <<% 1 } else { u64.max_value() })
  var table = Maze.new(winding, Robot { square: Square { x: 0, y: 0 }, heading: :east }, exit, 4)
  table.add_target(Layout.from_wall_rows(64, solid))
  time("2,000 walls on the last route", ticks / 100, _ => table.tick(:wait))
}

fn ask_about_a_staircase() {
  var table = staircase.stuck_maze()
  start = Clock.monotonic()
  is_stuck = table.is_stuck()
  taken = Clock.monotonic() - start
  Console.print("a staircase off a hall: {taken.ms()} ms to say that is_stuck is {is_stuck}")
}

fn ask_about_a_zigzag() {
  table = zigzag.longest_maze()
  start = Clock.monotonic()
  bearings = table.bearings()
  halfway = Clock.monotonic()
  way = table.true_way_home()
  end = Clock.monotonic()
  Console.print("a zigzag: {(halfway - start).micros()} us to say {bearings.verdict.name}")
  Console.print("a zigzag: {(end - halfway).micros()} us for its way of {way.size - 1} steps")
}

// After each stretch, a copy of the robot is carried to some floor.
fn carry_about(travel_ticks: Int) {
  tries = ticks / 10
  var roaming = Roaming.new(travel_ticks), timing = Timing {}, allowed = 0
  for _ in 0..tries {
    _ = roaming.drive()
    square = roaming.rng.choice(roaming.table.walls.floor.list()) else panic("the exit is floor")
    to = Robot { square, heading: Heading.all[roaming.rng.below(4)] }
    var carried = copy roaming.table
    start = Clock.monotonic()
    allowed += {
      _ = carried.carry(to)
      1
    } catch CarryError(_) {
      0
    }

    timing.add_since(start)
  }

  Console.print(
    "carrying, motors take {travel_ticks}: {timing.summary("us")}, {100 * allowed / tries}% allowed"
  )
}

fn time<E>(name: Str, count: Int, tick: fn(Int) -> Frame fails E) {
  var timing = Timing {}, postponed = 0
  for n in 0..count {
    start = Clock.monotonic()
    frame = tick(n)
    timing.add_since(start)
    postponed += frame.postponed.all().count()
  }

  Console.print("{name}: {timing.summary("us a tick")}, {postponed / count} postponed")
}

// How long some calls took.
type Timing { count: Int = 0, total: Duration = 0s, slowest: Duration = 0s }

fn Timing.add_since(edit self, start: MonotonicTime) {
  taken = Clock.monotonic() - start
  @count += 1
  @total += taken
  @slowest = max(@slowest, taken)
}

fn Timing.summary(self, unit_of_mean: Str) -> Text {
  mean = (@total.float_seconds() * 1e6 / F64(@count)).to_fixed(2)
  "{mean} {unit_of_mean}, slowest {@slowest.micros()} us"
}
