# maze
A simulated tabletop maze that rearranges its walls behind a wandering robot, always out of sight and always leaving a way home. It's a Stet package, made for showing how people lose their bearings.

You steer a camera robot, one command for each tick, while slow motors raise and lower walls toward a series of target layouts. A wall starts only if the robot couldn't see or touch it before it stops, however you steer, and only if a route to the exit remains. Any other change is postponed until it's safe.

## Try it
    stet build demo/main.stet -o tmp/demo && tmp/demo

Type `w`, `s`, `a` and `d` to drive, `r` to let the robot roam, `m` to show it the plan or `f` to have it forget, and then press Enter. The demo draws the real table beside the map that the robot remembers, and marks where that has gone wrong. It also gives the robot's bearings, and counts its surprises since the last drawing. Try `mrrr`. It gives up on a stuck target at once, says so, and goes on to a new layout. It gives up on any other if no wall has moved for 200 ticks.

## Use it
Add this folder with `stet add DIR lab/maze`.

```stet
import lab/maze { Command, Layout, Maze, Robot, Square }

fn main() {
  start = Layout.parse("""
    ....##
    ###.##
    ###...
    ###.##
    ###...
    """)
  robot = Robot { square: Square { x: 0, y: 0 }, heading: :east }
  var table = Maze.new(start, robot, Square { x: 4, y: 4 }, travel_ticks: 2)

  // Swap the door at (3, 3) for one at (5, 3).
  table.add_target(Layout.parse("....##\n###.##\n###...\n#####.\n###..."))

  door = Square { x: 3, y: 3 }
  for command in [Command.wait, Command.wait, Command.wait, Command.forward, Command.forward] {
    frame = table.tick(command)
    height = frame.walls.height(door) else panic("the door is on the table")
    state = if frame.postponed.reason(door) is some(why) { why.name } else { "height {height}" }
    Console.print("two ahead: {frame.view.at(2, 0)}, old door: {state}")
  }
}
```
```text
two ahead: floor, old door: on_last_route
two ahead: floor, old door: on_last_route
two ahead: floor, old door: height 0
two ahead: floor, old door: height 1
two ahead: wall, old door: height 2
```

| Call | What it does |
|-|-|
| `Layout.parse(drawing)`, `Layout.from_wall_rows(width, rows)` | Makes a layout of up to 64 by 64 squares, from `#` and `.` or from bit masks. x runs east and y runs south. |
| `Maze.new(layout, robot, exit, travel_ticks)` | Makes a maze whose walls take 1 to 255 ticks to move. The robot needs a route to the exit. |
| `add_target(layout)` | Adds a layout to the series. It begins when the one before it is done. |
| `tick(command)` | Takes `:forward`, `:back`, `:turn_left`, `:turn_right` or `:wait`, and returns a Frame. |
| `carry(to)` | Sets the robot down on another square, or facing another way, without a tick. See below. |
| `cancel(square)`, `cancel_postponed()` | Gives up on one postponed change, or on all of them. |
| `drop_later_targets()` | Drops all the targets that no tick has begun, and returns how many went. It takes no tick, and the current target carries on. |
| `is_stuck()` | Says whether only a cancel can move the series on. See below. |
| `show_plan()`, `forget()` | Has the robot remember every square, or nothing but its present view. |
| `memory`, `misremembered()`, `true_way_home()`, `remembered_way_home()`, `bearings()` | Says what the robot knows, and how lost it is. See below. |
| `view()`, `targets_left()`, `robot`, `exit`, `walls`, `pending` | Reads the maze between ticks. |

| In a Frame | What it has |
|-|-|
| `view` | What the camera sees, 45 degrees to each side and at any distance. `at(ahead, right)` gives `:floor`, `:wall`, `:exit` or `:unseen`, and is all that a participant should be shown. `floor` and `walls` have the same squares in the table's coordinates. |
| `walls` | `height(square)`, from 0 to `full_height`, and the sets `floor`, `rising` and `lowering`. |
| `postponed` | `all()` the squares that are waiting, and each one's `reason(square)`: `:in_reach`, `:in_sight` or `:on_last_route`. One that's floor is waiting to rise, and any other to lower. |
| `surprises` | The squares that this tick found different from what was remembered, as the sets `found_open` and `found_closed`, and their `count()`. |
| `robot`, `has_bumped`, `is_at_exit`, `targets_left` | Where things stand. |

A set of squares has `has`, `list` and `count`, and its `rows` are 64 bit masks.

Slower motors give the robot longer to come and look, so more changes wait. In a small or open maze, even fast walls may never get to move. **On a table that's all floor, motors of just 2 ticks never raise a wall,** whether it's 5 by 5 or 64 by 64, since the robot could turn to look in time. So make your first maze the starting layout, and don't ask for it as a target.

**A target may never finish,** even with fast motors and a route through every layout. Its first walls can shut the robot in with the exit, where the rest are never hidden, and then all later targets wait too. So ask between ticks whether the maze is stuck, and cancel if it is:

```stet
import lab/maze { Layout, Maze, Robot, Square }

fn main() {
  robot = Robot { square: Square { x: 0, y: 0 }, heading: :east }
  var table = Maze.new(Layout.parse("......"), robot, Square { x: 5, y: 0 }, travel_ticks: 2)

  // Wherever the robot goes, it could turn around in time to see this wall rise.
  table.add_target(Layout.parse("#....."))

  _ = table.tick(:forward)
  if table.is_stuck() {
    Console.print("giving up on {table.pending.count()} of this target's changes")
    table.cancel_postponed()
  }
}
```
```text
giving up on 1 of this target's changes
```

A maze is stuck when a change is pending, no wall is moving, and no series of commands would start one. So it isn't stuck while a participant merely lingers. A cancel counts at once, and canceling one change can leave the rest stuck. The maze remembers its answer, so it has to be a `var` or an `edit` parameter, but asking changes nothing that you can see.

## How lost is the participant?
The maze keeps what its robot remembers, so a trial can show the plan, steer, and report surprises and bearings:

```stet
import lab/maze { Command, Layout, Maze, Robot, Square }

fn main() {
  start = Layout.parse("....##\n###.##\n###...\n###.##\n###...")
  robot = Robot { square: Square { x: 0, y: 0 }, heading: :east }
  var table = Maze.new(start, robot, Square { x: 4, y: 4 }, travel_ticks: 1)

  // The participant studies the plan, and then the door at (3, 3) is swapped for one at (5, 3).
  table.show_plan()
  table.add_target(Layout.parse("....##\n###.##\n###...\n#####.\n###..."))

  to_old_door: List<Command> = [:forward, :forward, :forward, :turn_right]
  to_new_door: List<Command> = [:forward, :forward, :turn_left]
  for command in to_old_door + to_new_door {
    surprises = table.tick(command).surprises
    now = table.bearings()
    remembered = if now.remembered_steps is some(steps) { "{steps}" } else { "none" }
    Console.print("{command}: {now.verdict}, true way {now.true_steps}, remembered {remembered}")
    for at in surprises.found_closed.list() { Console.print("  found ({at.x}, {at.y}) closed") }
    for at in surprises.found_open.list() { Console.print("  found ({at.x}, {at.y}) open") }
  }
}
```
```text
forward: on_course, true way 7, remembered 7
forward: misled, true way 8, remembered 6
forward: misled, true way 7, remembered 5
turn_right: lost, true way 7, remembered none
  found (3, 3) closed
forward: lost, true way 6, remembered none
forward: lost, true way 5, remembered none
turn_left: on_course, true way 5, remembered 5
  found (5, 3) open
```

`memory.at(square)` is `:floor`, `:wall` or `:unknown`, and `memory.floor` and `memory.walls` have the same as sets. The robot remembers its first view, the view after each tick or carry, and any wall that it bumps, forward or back. The plan has a moving wall as it stood before its motor started. `misremembered()` gives the known squares that it has wrong, with a moving wall counted as closed.

`true_way_home()` is a shortest route over the real floor, as its squares from the robot's to the exit. `remembered_way_home()` is the same over remembered floor, or none. In a tie, each step prefers north, then east, south and west. `bearings()` gives their lengths in steps, and the first of these verdicts that applies:

| Verdict | When |
|-|-|
| `:exploring` | The exit's square is unknown. |
| `:lost` | There's no remembered way. |
| `:misled` | Every shortest route over remembered floor crosses a square that's closed now. |
| `:roundabout` | The true way is shorter than the remembered one. |
| `:on_course` | Otherwise. A shortest remembered route is open, though it may not be the one that wins the tie. |

## Carrying the robot
Between ticks, `carry` sets the robot down where you say, so a trial can disorient the participant and then put them back at the start, unless the walls have sealed it off:

```stet
import lab/maze { Layout, Maze, Robot, Square }

fn main() {
  start = Robot { square: Square { x: 0, y: 0 }, heading: :east }
  layout = Layout.parse("....##\n###.##\n###...\n###.##\n###...")
  var table = Maze.new(layout, start, Square { x: 4, y: 4 }, travel_ticks: 2)

  // The participant studies the plan, and then the door at (3, 3) is swapped for one at (5, 3).
  table.show_plan()
  table.add_target(Layout.parse("....##\n###.##\n###...\n#####.\n###..."))
  for _ in 0..4 { _ = table.tick(:wait) }

  // The old door needs one more tick to rise.
  facing_old_door = Robot { square: Square { x: 3, y: 1 }, heading: :south }
  _ = table.carry(facing_old_door) catch why { Console.print("refused: {why}") }
  _ = table.tick(:wait)

  arrival = table.carry(facing_old_door)
  Console.print("two ahead: {arrival.view.at(2, 0)}, surprises: {arrival.surprises.count()}")

  _ = table.carry(start)
  now = table.bearings()
  Console.print("back at the start: {now.verdict}, true way {now.true_steps}")
}
```
```text
refused: the robot could see or touch a moving wall from there before it stops
two ahead: wall, surprises: 1
back at the start: lost, true way 10
```

A carry takes no tick, and leaves the walls, the pending changes and the later targets as they are. The robot sees nothing on the way. Once it's down it looks and remembers, and `carry` returns an Arrival with that `view` and its `surprises`. The next frame doesn't report those again.

A refused carry changes nothing, and fails with the first CarryError that applies:

| Error | When |
|-|-|
| `:off_table` | The square isn't on the table. |
| `:not_floor` | It's a wall, or its motor is running. |
| `:no_route` | It has no route to the exit, with moving walls counted as closed. |
| `:could_catch_a_wall` | From there, the robot could see or touch a moving wall before it stops. |

So while no wall is moving, any floor that has a route will do. `walls.moving()` says whether any is.

## Getting back to the start
**The walls can seal off the start, or stand on it.** The maze only keeps a route from where the robot is, and holds no wall back to keep the start open. In 21 by 21 mazes with motors of 32, the carry back from the exit has had no route in as many as 24 of 25 trials. And while a series runs, its walls may never rest.

So drop the later targets, cancel the postponed changes, and let the motors stop, which takes at most one motor's time. If the start is still cut off, add a target that only opens walls:

```stet
import lab/maze { Layout, Maze, Robot, Square }

fn main() {
  start = Robot { square: Square { x: 0, y: 0 }, heading: :east }
  first = Layout.parse("........")
  var table = Maze.new(first, start, Square { x: 7, y: 0 }, travel_ticks: 1)

  // The participant drives to the exit, while walls move behind them.
  for _ in 0..10 {
    for drawing in [".#......", "..#....."] { table.add_target(Layout.parse(drawing)) }
  }

  for _ in 0..7 { _ = table.tick(:forward) }

  Console.print("dropped {table.drop_later_targets()} targets")
  table.cancel_postponed()
  let_motors_stop(edit table)

  _ = table.carry(start) catch why {
    Console.print("refused: {why}")

    // Close nothing, and open all that was floor at first, when the start had a route.
    walls = table.walls.area.without(table.walls.floor).without(first.floor)
    table.add_target(Layout.from_wall_rows(first.width, walls.rows[..first.height]))
    _ = table.tick(:wait)
    let_motors_stop(edit table)

    // This can still be refused, if a wall that's in the way is postponed.
    table.carry(start)
  }

  Console.print("back at the start: {table.robot == start}")
}

fn let_motors_stop(edit table: Maze) {
  while not table.walls.moving().is_empty() { _ = table.tick(:wait) }
}
```
```text
dropped 15 targets
refused: the robot would have no route to the exit from there
back at the start: true
```

**That target waits for safety like any other.** A wall doesn't lower while the robot could see or touch it, so you may have to steer or carry the robot away first, and the target can even get stuck. Don't wait for all of it to be built. Try the carry whenever the walls are at rest, and once it succeeds, cancel what's still postponed.

## In a program that mustn't panic
Stet refuses `Maze.new`, `tick`, `carry`, `view`, `forget`, `is_stuck`, `true_way_home` and `bearings` in a program that says `must not panic`, though none of them can panic. Instead, write `must only panic explicitly`, and give the calling function `claim never panics except ["deep recursion"]`. The camera recurses at most 64 deep.

## Speed
**These times are for a native build.** Built as a script (`stet build --js`), the package gives the same results but is about 100 times slower, so the batch below takes about three minutes under node. That's still only 0.1 to 0.2 ms a tick.

A lab's batch of 300 trials, with 5,000 ticks in each, takes about 1.1 s on one core with AVX-512, or 1.6 s with AVX2. That's 0.7 or 1.1 µs a tick, and includes listing every moving wall and postponed change in every frame. It also includes remembering, which adds up to 4% with AVX-512 and 7% with AVX2. The whole program fits in about 300 KB. bench/lab.stet is that batch.

On a 63 by 63 maze a tick alone takes 0.5 to 0.9 µs, however slow the motors are, and in an open hall with the slowest motors it takes 1.5 µs. The hardest tick that we know of takes about 130 µs, to find that 2,000 walls are all on the last route. bench/main.stet measures these.

With `is_stuck()` after every tick, the batch takes about 1.2 s with AVX-512 (`lab ask`), since the maze only searches again once a wall has started or something is canceled. If the lab also cancels whenever it's stuck, that's about 5 s (`lab ask_and_cancel`). Most of it goes to 25 trials whose motors are so slow that a new target is stuck at every tick.

The slowest single answer from `is_stuck` that we could find on 64 by 64 takes about 60 ms, and took up to 130 ms on a busy machine. It's for a table that was built to be slow, in support/staircase.stet, and bench/main.stet times it. The slowest on a random table took about 10 ms.

With `bearings()` after every tick, the batch takes about 2.7 s with AVX-512, or 5.6 s with AVX2 (`lab bearings`). If the plan is shown before each answer, so that it needs all three of its searches, that's about 5 s or 11 s (`lab plan_and_bearings`).

The slowest single answer about the way home that we could find on 64 by 64 takes about 55 µs with AVX-512, or 125 µs with AVX2. That's for the bearings or for either way, and the time goes by the number of steps. The table is in support/zigzag.stet, with a way of 2,646 steps, and bench/main.stet times it.

A carry on a 63 by 63 maze takes 3 to 20 µs on average, from fast motors to the slowest, and bench/main.stet times it. It makes a forecast for each tick at which a motor will stop, and with all 255 of those it took about 0.3 ms. A caller that never carries pays nothing for it.

A Frame is about 10 KB, so lend it to your functions and copy it only to keep it.

## What's proved
These hold for every table, every series of targets, cancels, drops and carries, and every way of steering. The claims are on `Maze`, in core/controller.stet, and on its methods, in core/controller/. The promises that follow from those are in core/controller/promises.stet. core/model/ says what they mean by a route, by a shortest way, by steering, by sight and by being stuck.

Two limits apply wherever these speak of sight:
- **"Could see" errs on the safe side.** It counts any square at the end of a chain of floor that leads away from the camera, even if the chain bends where a ray of light can't. So a wall that the camera would never show can still be postponed, leave the maze stuck, or get a carry refused.
- **That the view is exact is only tested.** The proofs would allow a view that misses squares, or shows one around such a bend. The rules on memory and surprises take the view as it's given.

**The way home**
- The robot always has a route to the exit over `walls.floor`. Every square of that set has height 0 and no running motor.
- `Maze.new` accepts a maze exactly when it has such a route and its motors take 1 to 255 ticks.

**Unseen motion**
- While a wall is moving, no series of commands could touch it or bring it into view before it stops.
- A tick's view never has a wall that moved in that tick or is moving after it, and the robot never drives at one.
- The view has only the robot's own square and squares that it could see. It never takes floor for a wall, or a wall for floor.
- `View.at` gives the view's squares from where the robot stands and faces, and says `:exit` for the exit alone.

**Changes**
- Targets that aren't dropped begin in the order that they were added, each on the first tick when nothing is pending or still moving. A target asks for exactly the squares in which it differs from the table. `add_target` refuses only one of another size or with a wall on the exit.
- Each change that's asked for starts or stays pending, and nothing else starts. The frame reports exactly those that are pending.
- A change waits only for a true reason. It's `:in_reach` exactly when the robot could touch it before its motor would stop. If not, it's `:in_sight` exactly when the robot could see it by then. It's `:on_last_route` only if there would be no route without its square, once that tick's other walls have started.
- A wall that has started moves one step in each tick, the way that was asked, until it has gone all the way.
- `cancel` drops that one change, and `cancel_postponed` drops all that are pending. Neither touches the robot, a wall or a later target, and adding a target drops nothing.

**Being stuck**
- If the maze says that it's stuck, no wall moves and it stays stuck until you cancel something, however the robot is steered or carried.
- If a change is pending and it says that it isn't stuck, then a wall is moving, or some series of commands starts one.
- It's never stuck while a wall is moving or nothing is pending, and adding a target doesn't change the answer.
- Asking changes nothing in the maze but the answer that it remembers. That the frames are the same either way is only tested.

**Memory**
- A new maze, or one that has just forgotten, remembers exactly its view. The plan gives every square of the table as it stands, and a moving wall as it stood before its motor started.
- A tick has the robot remember its view, and a square of the table that it bumped as a wall. All other memories stay, and all that it learns is true and at rest.
- Only a tick, a carry, the plan or forgetting changes a memory, and never to what a moving wall is about to be.
- A tick's surprises are exactly the known squares whose memory it changed, each in the right set. `misremembered` gives exactly the known squares that are wrong, with a moving wall counted as closed.
- Showing the plan and forgetting change nothing in the maze but the memory.

**Bearings**
- The true way leads from the robot to the exit over floor that's flat and at rest, and no route is shorter. The remembered way is a shortest route over remembered floor, and is none only if there's no such route.
- Wherever an equally short route parts from either way, the way takes the step that comes first of north, east, south and west.
- The bearings have those two lengths, and the first verdict that applies. If it's `:on_course`, the lengths are equal.

**Carrying**
- A carry is refused exactly when one of the four CarryErrors applies, and gives the first that does. Any other carry sets the robot down just as you asked. One that keeps both its square and its heading always succeeds.
- A refused carry changes nothing.
- A carry moves no wall, neither starts nor drops a change, and leaves the later targets alone. It doesn't change whether the maze is stuck.
- It returns the robot's new view, which has no moving wall. The robot remembers that view, and all other memories stay. The surprises are exactly the known squares whose memory it changed, each in the right set.

**Ending a series**
- `drop_later_targets` drops every target that no tick has begun, so that none of them ever does, and returns how many. It changes nothing else in the maze, nor whether it's stuck.
- Once you've also canceled all postponed changes, no wall starts until you add a target, and all are at rest within one motor's time. A carry to any floor that has a route then succeeds.

**The rest**
- The robot does what each command says, unless that would take it off the floor. The frame's robot, bump, walls and count of targets are the maze's own.
- `Layout.from_wall_rows` accepts every table of 1 to 64 squares a side, unless a mask has a wall beyond its width. It gives floor just where its masks have no wall.
- Nothing in the package panics, unless you call `add` or `remove` on a set with a square outside 64 by 64.
- A tick, a carry, `is_stuck` and `bearings` always end, and never allocate. `Maze.new` and the two ways home always end too.

The controller remembers some things in order to skip a search or a forecast. It's proved that they're true after every call, so all of the above includes them.

## What's only tested
These are compared with plain versions, in random games and on random tables:
- The view matches exact geometry, so it misses nothing and has nothing that's in a shadow.
- As few walls as possible are held for the route. The proof only says that each of them is needed, given the others.
- `Layout.parse` reads a drawing rightly, a set's `list`, `count` and `first` agree with `has`, and `Surprises.count` counts both its sets.

Random games also tick a maze that's asked whether it's stuck beside one that never is, and expect the same frames. Others tick one that's shown the plan, forgets and is asked for bearings beside one that's left alone, and expect only the surprises to differ.

Examples check which error a bad maze, target or layout gets, and that no wall rises on an empty table with motors of 2. test/readme.sh runs the programs on this page, and expects what's shown.

A proof shares the mistakes of its definitions. So tests/rules.tests also checks every rule at every tick against a model that shares nothing with core/model/, and tries every way of steering for motors of up to three ticks. tests/same.tests compares each frame with an untuned controller's, on tables of every size. Both also carry the robot, and check which carries are refused, and the first drops targets too. tests/stuck.tests compares `is_stuck` with what ticking copies of the maze into every pose finds.

The proofs are of the source. test/lab.sh runs the lab's batch through an optimized build, and expects the untuned controller's totals, whether or not it asks after every tick, and a plain search's totals for the bearings. test/largest.stet checks the route, the unseen motion, the surprises and the ways home through long runs on the largest table, with carries and without, and ends a series of 100,000 targets there.
