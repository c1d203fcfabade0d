import system { FakeEnv, FakeLog, FakeStdin, FakeStdout }

test "it draws the table after each line of keys, until it's told to quit" {
  var stdout = FakeStdout.new()
  code = with Env = FakeEnv.new(),
      Stdin = FakeStdin.new("ww\ndw\nq\nw\n"),
      Console = edit stdout,
      Log = FakeLog.new() {
    main()
  }

  printed = stdout.out.utf8_lossy()
  expect code == 0 and printed.count("The table") == 3 and printed.count("Bump!") == 1
  expect printed.contains("Tick 4:")
}

test "a roaming robot sees its maze rebuilt many times, and its memory goes stale" {
  var session = Session.new(each(1, 2, 3)), finished = 0, has_been_wrong = false
  for _ in 0..3000 {
    for command in wander.next_commands(edit session.rng, session.frame.view) {
      session.tick(command)
      expect not session.frame.has_bumped
      if session.frame.targets_left == 0 { finished += 1 }
    }

    memory = session.memory
    if memory.any((at, _) => draw.is_misremembered(memory, session.frame, at)) {
      has_been_wrong = true
    }
  }

  expect finished >= 10 and has_been_wrong
}

// With this seed, the walls close around the robot after about 20 presses of r.
test "the walls carry on after a target that can't be finished" {
  var session = Session.new(3)
  for _ in 0..30 { session.roam() }
  before = session.frame.walls.floor
  for _ in 0..300 { session.roam() }
  expect session.frame.walls.floor != before
}

// Says whether the robot, left to roam, comes across a square that isn't as it remembers it.
fn Session.is_surprised_within(edit self, ticks: Int) -> Bool {
  end = @ticks + ticks
  while @ticks < end {
    for command in wander.next_commands(edit @rng, @frame.view) {
      memory = @memory
      @tick(command)
      seen = @frame.view.floor.union(@frame.view.walls)
      if seen.list().any(at => draw.is_misremembered(memory, @frame, at)) { return true }
    }
  }

  false
}

// This is what the demo is for, so it isn't enough that walls move where the robot can't get to.
test "however long it has run, the robot has more changes to find" (
  seed: Int,
  keys: List<Command>,
) {
  set_time_limit(120s)
  var session = Session.new(seed)
  for command in keys { session.tick(command) }
  for _ in 0..100 { session.roam() }
  expect session.is_surprised_within(100_000)
}
