// Times ticks on the largest table, for a typical run and for the hardest ones that we know of.
// It also times the hardest question of whether a maze is stuck, the longest way home, and carries.
import maze { CarryError, Command, Heading, Layout, Maze, Robot, Square }
import random
import /support/carve
import /support/staircase
import /support/wander
import /support/zigzag

const ticks = 200_000

fn main() {
  for travel_ticks in [4, 32, 255] { roam(travel_ticks) }
  stand_in_the_open()
  hold_a_long_corridor()
  ask_about_a_staircase()
  ask_about_a_zigzag()
  for travel_ticks in [4, 32, 255] { carry_about(travel_ticks) }
}

// The robot wanders through a series of mazes. It would take a long time to leave each changed wall
// behind, so what's left of a target is canceled now and then.
fn roam(travel_ticks: Int) {
  var rng = random.new(1)
  robot = Robot { square: Square { x: 31, y: 31 }, heading: :east }
  var table =
    Maze.new(carve.random_layout(edit rng, 63, 63), robot, Square { x: 61, y: 61 }, travel_ticks)
  targets = List.filled_by(101, _ => carve.random_layout(edit rng, 63, 63))

  // Rehearse on a copy, so that choosing the commands isn't timed.
  var rehearsal = copy table, commands = List<Command>()
  while commands.size < ticks {
    for command in wander.next_commands(edit rng, rehearsal.view()) {
      _ = play(edit rehearsal, targets, commands.size, command)
      commands.push(command)
    }
  }

  time(
    "roaming mazes, motors take {travel_ticks}",
    commands.size,
    n => play(edit table, targets, n, commands[n]),
  )
}

fn play(edit table: Maze, targets: [Layout], n: Int, command: Command) -> maze.Frame {
  if n % 1000 == 999 { table.cancel_postponed() }
  if table.targets_left() == 0 { table.add_target(targets[n % targets.size]) }
  table.tick(command)
}

// The forecast covers the whole table, and the camera sees between many pillars.
fn stand_in_the_open() {
  pillars = List.filled_by(64, y => if y % 8 == 4 { u64(0x1010_1010_1010_1010) } else { 0 })
  corner = Square { x: 0, y: 0 }
  var table = Maze.new(
    Layout.from_wall_rows(64, pillars),
    Robot { square: corner, heading: :east },
    corner,
    255,
  )
  table.add_target(Layout.from_wall_rows(64, List.filled(64, u64(0))))
  time("open hall, motors take 255", ticks / 10, _ => table.tick(:wait))
}

// The target walls up every square but the exit, and the only route runs through half of them.
fn hold_a_long_corridor() {
  exit = Square { x: 0, y: 62 }
  gaps = [0, u64.max_value() >> 1, 0, u64.max_value() <<% 1]
  winding = Layout.from_wall_rows(64, List.filled_by(64, y => gaps[y % 4]))
  solid = List.filled_by(64, y => if y == exit.y { u64.max_value() <<% 1 } else { u64.max_value() })
  var table = Maze.new(winding, Robot { square: Square { x: 0, y: 0 }, heading: :east }, exit, 4)
  table.add_target(Layout.from_wall_rows(64, solid))
  time("2,000 walls on the last route", ticks / 100, _ => table.tick(:wait))
}

fn ask_about_a_staircase() {
  var table = staircase.stuck_maze()
  start = Clock.monotonic()
  is_stuck = table.is_stuck()
  taken = Clock.monotonic() - start
  Console.print("a staircase off a hall: {taken.ms()} ms to say that is_stuck is {is_stuck}")
}

fn ask_about_a_zigzag() {
  table = zigzag.longest_maze()
  start = Clock.monotonic()
  bearings = table.bearings()
  halfway = Clock.monotonic()
  way = table.true_way_home()
  end = Clock.monotonic()
  Console.print("a zigzag: {(halfway - start).micros()} us to say {bearings.verdict.name}")
  Console.print("a zigzag: {(end - halfway).micros()} us for its way of {way.size - 1} steps")
}

// The robot wanders as before, and after each stretch a copy of it is carried to some floor.
fn carry_about(travel_ticks: Int) {
  var rng = random.new(1)
  robot = Robot { square: Square { x: 31, y: 31 }, heading: :east }
  var table =
    Maze.new(carve.random_layout(edit rng, 63, 63), robot, Square { x: 61, y: 61 }, travel_ticks)
  targets = List.filled_by(101, _ => carve.random_layout(edit rng, 63, 63))

  tries = ticks / 10
  var n = 0, allowed = 0, total = 0s, slowest = 0s
  for _ in 0..tries {
    for command in wander.next_commands(edit rng, table.view()) {
      _ = play(edit table, targets, n, command)
      n += 1
    }

    square = rng.choice(table.walls.floor.list()) else panic("the exit is floor")
    to = Robot { square, heading: Heading.all[rng.below(4)] }
    var carried = copy table
    start = Clock.monotonic()
    allowed += {
      _ = carried.carry(to)
      1
    } catch CarryError(_) {
      0
    }

    taken = Clock.monotonic() - start
    total += taken
    slowest = max(slowest, taken)
  }

  mean = (total.float_seconds() * 1e6 / F64(tries)).to_fixed(2)
  Console.print(
    "carrying, motors take {travel_ticks}: {mean} us, slowest {slowest.micros()} us, {100 * allowed / tries}% allowed"
  )
}

fn time<E>(name: Str, count: Int, tick: fn(Int) -> maze.Frame fails E) {
  var total = 0s, slowest = 0s, postponed = 0
  for n in 0..count {
    start = Clock.monotonic()
    frame = tick(n)
    taken = Clock.monotonic() - start
    total += taken
    slowest = max(slowest, taken)
    postponed += frame.postponed.all().count()
  }

  mean = (total.float_seconds() * 1e6 / F64(count)).to_fixed(2)
  Console.print(
    "{name}: {mean} us a tick, slowest {slowest.micros()} us, {postponed / count} postponed"
  )
}
