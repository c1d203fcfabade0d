// Steer a robot through a maze that changes behind its back, and watch its memory go stale.
//
// It reads lines of keys from standard input, and draws the table after each line. An argument
// chooses another series of mazes.
import io
import maze { Command, Frame, Heading, Maze, Robot, Square }
import random { Rng }
import /support/carve
import /support/wander
import ./draw

const width = 19
const height = 13
const travel_ticks = 4
const stretches_to_roam = 20
const ticks_of_patience = 200
const exit = Square { x: width - 2, y: height - 2 }
const help = """
  Type keys, then Enter: w forward, s back, a left, d right, . wait, r roam,
  m show the plan, f forget, q quit
  """

type Session {
  table: Maze,
  frame: Frame,
  rng: Rng,
  ticks: Int = 0,
  last_moving_tick: Int = 0,

  // These count the surprises, and the stuck targets given up on, since it last drew the table.
  surprises: Int = 0,
  stuck_targets: Int = 0,
}

fn Session.new(seed: Int) -> Session {
  var rng = random.new(seed)
  layout = carve.random_layout(edit rng, width, height)
  heading: Heading = if layout.floor.has(Square { x: 2, y: 1 }) { :east } else { :south }
  robot = Robot { square: Square { x: 1, y: 1 }, heading }
  var table = Maze.new(layout, robot, exit, travel_ticks)
  frame = table.tick(:wait)
  Session { table, frame, rng }
}

fn Session.tick(edit self, command: Command) {
  // The robot may never go where a target's last changes are hidden, so give up on one that has
  // stalled, even if it isn't stuck.
  if @ticks - @last_moving_tick >= ticks_of_patience { @table.cancel_postponed() }
  if @table.targets_left() == 0 {
    @table.add_target(carve.random_layout(edit @rng, width, height))
  }

  @frame = @table.tick(command)
  @ticks += 1
  if not @frame.walls.moving().is_empty() { @last_moving_tick = @ticks }
  @surprises += @frame.surprises.count()
  if @table.is_stuck() {
    @table.cancel_postponed()
    @stuck_targets += 1
  }
}

fn Session.roam(edit self) {
  for _ in 0..stretches_to_roam {
    for command in wander.next_commands(edit @rng, @frame.view) {
      @tick(command)
      if @frame.is_at_exit { return }
    }
  }
}

fn Session.show(edit self) {
  Console.print(draw.maps(@table, width, height))
  Console.print(draw.camera(@frame))

  stale = @table.misremembered().count()
  moving = @table.walls.moving().count()
  waiting = @table.pending.count()
  Console.print("Tick {@ticks}: {moving} moving, {waiting} postponed, {stale} misremembered.")
  Console.print(draw.bearings(@table.bearings()))
  Console.print("{@surprises.with_noun("surprise", "surprises")} since the last drawing.")
  @surprises = 0
  if @stuck_targets > 0 {
    Console.print("Gave up on {@stuck_targets.with_noun("stuck target", "stuck targets")}.")
    @stuck_targets = 0
  }

  if @frame.has_bumped { Console.print("Bump!") }
  if @frame.is_at_exit { Console.print("The robot is home.") }
}

fn main() -> u8 {
  seed = match Env.args() {
    [] => 1
    [word] => word.to_int() else return io.report(2, "the seed has to be a whole number")
    else => return io.report(2, "usage: demo [SEED]")
  }

  var session = Session.new(seed), input = io.stdin()
  Console.print("{help}\n{draw.legend}\n")
  session.show()
  while input.read_line() is some(keys) {
    for key in keys {
      match key {
        'w' => session.tick(:forward)
        's' => session.tick(:back)
        'a' => session.tick(:turn_left)
        'd' => session.tick(:turn_right)
        '.' => session.tick(:wait)
        'r' => session.roam()
        'm' => session.table.show_plan()
        'f' => session.table.forget()
        'q' => return 0
        else => Console.print(help)
      }
    }

    Console.print("")
    session.show()
  }

  0
}
