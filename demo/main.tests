import system { FakeEnv, FakeLog, FakeStdin, FakeStdout }
import /tests/steering

type Run { code: u8, printed: Text, logged: Text }

fn run(args: List<Text>, keys: Str) -> Run {
  var stdout = FakeStdout.new(), log = FakeLog.new()
  code = with Env = FakeEnv { arguments: args },
      Stdin = FakeStdin.new(keys),
      Console = edit stdout,
      Log = edit log {
    main()
  }

  Run { code, printed: stdout.out.utf8_lossy(), logged: log.lines.join("\n") }
}

// Runs the demo on some lines of keys, and returns its drawings, of which the first is before any.
fn drawings_after(keys: Str) -> List<Text> {
  Run { code, printed, .. } = run([], keys)
  expect code == 0
  printed.split_text("The table").map(drawing => Text(drawing.trim())).split_off(1)
}

test "it draws the table after each line of keys, until it's told to quit" {
  drawings = drawings_after("ww\ndw\nq\nw\n")
  expect drawings.size == 3 and drawings.sum(drawing => drawing.count("Bump!")) == 1
  expect drawings[2].contains("Tick 4:")
}

test "it quits in the middle of a line, with no more drawings" {
  expect drawings_after("wq\n").size == 1
}

test "an unknown key prints the help again, and takes no tick" {
  expect run([], "x\n").printed.count(help) == 2
  [_, again] = drawings_after("x\n") else panic("each line is drawn")
  expect again.contains("Tick 0:")
}

test "it refuses any arguments but one whole number" {
  expect run(["abc"], "")
    == Run { code: 2, printed: "", logged: "the seed has to be a whole number" }
  expect run(["1", "2"], "") == Run { code: 2, printed: "", logged: "usage: demo [SEED]" }
}

test "m shows the plan and f forgets it, and neither takes a tick" {
  [first, with_plan, forgotten] = drawings_after("m\nf\n") else panic("each line is drawn")
  expect first.contains("Exploring. True way home: 66 steps. Remembered way: none.")
  expect with_plan.contains("On course. True way home: 66 steps. Remembered way: 66 steps.")
  expect with_plan.contains("Tick 0:") and forgotten == first

  last_row = "██          ██  ██                ()██   "
  expect first.contains("{last_row}{" ".repeat(34)}()\n")
  expect with_plan.contains("{last_row}██. . . . . ██. ██. . . . . . . . ()██\n")
}

test "it draws the wall that the robot has backed into" {
  [_, turned, bumped] = drawings_after("a\ns\n") else panic("each line is drawn")
  expect turned.contains("██     =>██") and bumped.contains("██   ██=>██")
}

test "a roaming robot sees its maze rebuilt many times, and its memory goes stale" {
  var session = Session.new(each(1, 2, 3)), finished = 0, has_been_wrong = false
  for _ in 0..3000 {
    for command in wander.next_commands(edit session.rng, session.frame.view) {
      session.tick(command)
      expect not session.frame.has_bumped
      if session.frame.targets_left == 0 { finished += 1 }
    }

    if not session.table.misremembered().is_empty() { has_been_wrong = true }
  }

  expect finished >= 10 and has_been_wrong
}

// With this seed, the walls close around the robot after about 20 presses of r.
test "the walls carry on after a target that can't be finished" {
  var session = Session.new(3)
  for _ in 0..30 { session.roam() }
  before = session.frame.walls.floor
  for _ in 0..300 { session.roam() }
  expect session.frame.walls.floor != before
}

fn Session.drawing(edit self) -> Text {
  var stdout = FakeStdout.new()
  with Console = edit stdout { @show() }
  stdout.out.utf8_lossy()
}

test "a drawing marks what's misremembered, and counts the surprises since the one before" {
  var session = Session.new(1), surprises = 0
  session.table.show_plan()
  while surprises < 10 {
    for command in wander.next_commands(edit session.rng, session.frame.view) {
      session.tick(command)
      surprises += session.frame.surprises.count()
    }
  }

  session.tick(:wait)
  expect session.frame.surprises.count() == 0
  drawing = session.drawing()
  expect drawing.contains("\n{surprises} surprises since the last drawing.")
  expect session.drawing().contains("\n0 surprises since the last drawing.")

  (wrong, memory) = (session.table.misremembered(), session.table.memory)
  expect not wrong.is_empty() and drawing.contains(" {wrong.count()} misremembered.")
  expect drawing.count("??") == wrong.intersection(memory.floor).count()
  expect drawing.count("!!") == wrong.intersection(memory.walls).count()
}

// Roams up to the tick that leaves its target stuck, and returns the command for that tick.
fn Session.roam_until_nearly_stuck(edit self) -> Command {
  loop {
    for command in wander.next_commands(edit @rng, @frame.view) {
      var next = copy @table
      _ = next.tick(command)
      if steering.is_stuck(next) { return command }
      @tick(command)
    }
  }
}

test "it gives up on a stuck target in that very tick, and says so in the next drawing alone" {
  var session = Session.new(3)
  command = session.roam_until_nearly_stuck()
  expect not session.drawing().contains("Gave up")

  session.tick(command)
  expect session.table.targets_left() == 0
  var drawn_at_once = copy session
  drawing = drawn_at_once.drawing()
  expect drawing.contains("0 postponed") and drawing.contains("Gave up on 1 stuck target.")
  expect not drawing.contains("++") and not drawing.contains("▒▒")

  for _ in 0..3 { session.tick(:wait) }
  expect session.drawing().contains("Gave up on 1 stuck target.")
  expect not session.drawing().contains("Gave up")
}

test "a target that isn't stuck is kept until no wall has moved for 200 ticks" {
  var session = Session.new(1)
  for _ in 0..50 { session.tick(:wait) }
  waiting = session.table.pending
  expect not waiting.is_empty() and not steering.is_stuck(session.table)

  while session.ticks < session.last_moving_tick + 200 {
    session.tick(:wait)
    expect session.table.pending == waiting
  }

  session.tick(:wait)
  expect not session.frame.walls.moving().is_empty() and not session.drawing().contains("Gave up")
}

// Says whether the robot, left to roam, comes across a square that isn't as it remembers it.
fn Session.is_surprised_within(edit self, ticks: Int) -> Bool {
  end = @ticks + ticks
  while @ticks < end {
    for command in wander.next_commands(edit @rng, @frame.view) {
      @tick(command)
      if @frame.surprises.count() > 0 { return true }
    }
  }

  false
}

// This is what the demo is for, so it isn't enough that walls move where the robot can't get to.
test "however long it has run, the robot has more changes to find" (
  seed: Int,
  keys: List<Command>,
) {
  set_time_limit(120s)
  var session = Session.new(seed)
  for command in keys { session.tick(command) }
  for _ in 0..100 { session.roam() }
  expect session.is_surprised_within(100_000)
}
