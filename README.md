# maze
This Stet package simulates a tabletop maze that rearranges its walls behind a wandering robot. It's made for a psychology lab that wants to show how people lose their bearings.

You steer a camera robot, one command for each tick, while slow motors raise and lower walls toward a series of target layouts. A wall starts only if the robot couldn't see or touch it before it stops, however you steer, and only if a route to the exit remains. Any other change is postponed until it's safe. The maze also keeps what the robot remembers, so it can tell you how lost the participant is.

## Try the demo
    stet build demo/main.stet -o tmp/demo && tmp/demo

Type `w`, `s`, `a` and `d` to drive, `r` to let the robot roam, `m` to show it the plan or `f` to have it forget, and then press Enter. The demo draws the real table beside the map that the robot remembers, and marks where that has gone wrong. A good first line is `mrrr`.

## Run a trial
Add this folder to your project with `stet add DIR lab/maze`. In this trial the participant studies the plan, drives to the exit while the walls change, and is then put back at the start.

```stet
import lab/maze { Command, Layout, Maze, Robot, Square }

fn main() {
  // A # is a wall, and a period is floor. x runs east and y runs south.
  first = Layout.parse("""
    ....##
    ###.##
    ###...
    ###.##
    ###...
    """)
  start = Robot { square: Square { x: 0, y: 0 }, heading: :east }
  var table = Maze.new(first, start, exit: Square { x: 4, y: 4 }, travel_ticks: 1)
  table.show_plan()

  // One target swaps the door at (3, 3) for one at (5, 3), and the next seals off the start.
  table.add_target(Layout.parse("....##\n###.##\n###...\n#####.\n###..."))
  table.add_target(Layout.parse(".#..##\n###.##\n###...\n#####.\n###..."))

  to_old_door: List<Command> = [:forward, :forward, :forward, :turn_right]
  to_new_door: List<Command> = [:forward, :forward, :turn_left, :forward, :forward]
  to_exit: List<Command> = [:turn_right, :forward, :forward, :turn_right, :forward]
  for command in to_old_door + to_new_door + to_exit { step(edit table, command) }

  put_back(edit table, start, first)
  Console.print("back at the start: {table.robot == start}")
}

fn step(edit table: Maze, command: Command) {
  frame = table.tick(command)
  if table.is_stuck() { table.cancel_postponed() }

  now = table.bearings()
  remembered = if now.remembered_steps is some(steps) { "{steps}" } else { "none" }
  Console.print("{command}: {now.verdict}, true way {now.true_steps}, remembered {remembered}")
  for at in frame.surprises.found_closed.list() { Console.print("  ({at.x}, {at.y}) has closed") }
  for at in frame.surprises.found_open.list() { Console.print("  ({at.x}, {at.y}) has opened") }
}

fn put_back(edit table: Maze, start: Robot, first: Layout) {
  // End the series, since its walls might never rest.
  _ = table.drop_later_targets()
  table.cancel_postponed()
  let_motors_stop(edit table)

  _ = table.carry(start) catch why {
    Console.print("refused: {why}")

    // Close nothing, and open all that was floor at first, when the start had a route.
    walls = table.walls.area.without(table.walls.floor).without(first.floor)
    table.add_target(Layout.from_wall_rows(first.width, walls.rows[..first.height]))
    _ = table.tick(:wait)
    let_motors_stop(edit table)

    // This can still be refused, if a wall that's in the way is postponed.
    table.carry(start)
  }

  table.cancel_postponed()
}

fn let_motors_stop(edit table: Maze) {
  while not table.walls.moving().is_empty() { _ = table.tick(:wait) }
}
```
```text
forward: on_course, true way 7, remembered 7
forward: misled, true way 8, remembered 6
forward: misled, true way 7, remembered 5
turn_right: lost, true way 7, remembered none
  (3, 3) has closed
forward: lost, true way 6, remembered none
forward: lost, true way 5, remembered none
turn_left: on_course, true way 5, remembered 5
  (5, 3) has opened
forward: on_course, true way 4, remembered 4
forward: on_course, true way 3, remembered 3
turn_right: on_course, true way 3, remembered 3
forward: on_course, true way 2, remembered 2
forward: on_course, true way 1, remembered 1
turn_right: on_course, true way 1, remembered 1
forward: on_course, true way 0, remembered 0
refused: the robot would have no route to the exit from there
back at the start: true
```

## The calls
| Call | What it does |
|-|-|
| `Layout.parse(drawing)`, `Layout.from_wall_rows(width, rows)` | These make a layout of up to 64 by 64 squares, from a drawing or from a bit mask for each row. |
| `Maze.new(layout, robot, exit, travel_ticks)` | It makes a maze whose walls take 1 to 255 ticks to move. The robot needs a route to the exit. |
| `add_target(layout)` | It adds a layout to the series, to begin when the one before it is done. It refuses one of another size, or with a wall on the exit. |
| `tick(command)` | It takes `:forward`, `:back`, `:turn_left`, `:turn_right` or `:wait`, and returns a Frame. |
| `is_stuck()` | It says whether a change is pending, no wall is moving, and no series of commands would start one. It caches its answer, so the maze has to be a `var` or an `edit` parameter. |
| `cancel(square)`, `cancel_postponed()` | These give up on one postponed change, or on all of them. The maze never cancels by itself. |
| `drop_later_targets()` | It drops the targets that no tick has begun, and returns how many went. |
| `carry(to)` | It sets the robot down in another pose without a tick, and returns the new `view` and its `surprises`. Its errors, in order, are `:off_table`, `:not_floor`, `:no_route` to the exit, and `:could_catch_a_wall` that's moving. |
| `show_plan()`, `forget()` | These have the robot remember every square, or nothing but its present view. |
| `memory.at(square)`, `misremembered()` | These say whether a square is remembered as `:floor` or `:wall` or is `:unknown`, and which known squares the robot has wrong. |
| `true_way_home()`, `remembered_way_home()` | These give a shortest route over the real floor, and over remembered floor if there is one. In a tie, each step prefers north, then east, south and west. |
| `bearings()` | It gives the lengths of those two ways, and a verdict. |

A Frame's `view` is what the camera sees, 45 degrees to each side and at any distance. Show a participant only `view.at(ahead, right)`, which is `:floor`, `:wall`, `:exit` or `:unseen`. Its `walls` have each square's `height`, and the sets `floor`, `rising` and `lowering`. Its `postponed` has `all()` the squares that are waiting, and each one's `reason`, which is `:in_reach`, `:in_sight` or `:on_last_route`. Its `surprises` are the known squares that the tick found changed. It also has `robot`, `has_bumped`, `is_at_exit` and `targets_left`. A Frame is about 10 KB, so copy it only to keep it. `stet doc lab/maze -v` lists every type and call.

The verdict is the first of these that applies:

| Verdict | When it's given |
|-|-|
| `:exploring` | The exit's square is unknown. |
| `:lost` | There's no remembered way. |
| `:misled` | Every shortest route over remembered floor crosses a square that's closed now. |
| `:roundabout` | The true way is shorter than the remembered one. |
| `:on_course` | A shortest remembered route is open, and the true way is no shorter. |

## Limits that a lab will meet
**A target can get stuck.** Slower motors give the robot longer to come and look, so more changes wait. Even with fast motors, a target's first walls can shut the robot in where the rest are never hidden, and then all later targets wait too. So ask `is_stuck()` between ticks, and cancel if it is. A participant who merely lingers holds up the series, but doesn't make it stuck.

**The walls can seal off the start, or stand on it.** The maze only keeps a route from where the robot is. The example's `put_back` shows the way back, which ends the series and then adds a target that only opens walls. That target waits for safety like any other, so you may have to steer or carry the robot away first, and it can even get stuck. Don't wait for all of it to be built, but try the carry whenever the walls are at rest.

**A bare table stays bare.** On a table that's all floor, motors of 2 ticks or more never raise a wall, since the robot could turn to look in time. So make your first maze the starting layout, and don't ask for it as a target.

**"Could see" errs on the safe side.** It counts any square at the end of a chain of floor that leads away from the camera, even if the chain bends where a ray of light can't. So a wall that the camera would never show can still be postponed, leave the maze stuck, or get a carry refused.

**A program that says `must not panic` can't use the maze.** Stet refuses `Maze.new`, `tick`, `carry`, `view`, `forget`, `is_stuck`, `true_way_home` and `bearings` there, though none of them can panic. Write `must only panic explicitly` instead, and give the calling function `claim never panics except ["deep recursion"]`. The camera recurses at most 64 deep.

## Speed
A tick takes about a microsecond, so a batch of 300 trials of 5,000 ticks takes one or two seconds on one core. Asking `is_stuck()` after every tick adds little, though one answer can take a tenth of a second on a table that's built to be slow. With `bearings()` after every tick, the batch takes three to six seconds. bench/lab.stet is that batch, and bench/main.stet times the hardest calls.

**These times are for a native build.** Built as a script (`stet build --js`), the package gives the same results but is about 100 times slower. That's fast enough for a live participant, but the batch takes minutes.

## What's proved
These hold for every table and every series of calls, and cover all that the maze caches. Wherever they say "could see", they mean by chains of floor. The rules on memory and surprises take the view as it's given.

- **A route remains.** The robot always has a route to the exit, over floor that's flat and at rest. `Maze.new` accepts a maze exactly when it has such a route and its motors take 1 to 255 ticks.
- **Motion is unseen.** While a wall is moving, no series of commands could touch it or bring it into view before it stops. The view has only the robot's square and squares that it could see, never takes floor for a wall or a wall for floor, and is read by `View.at` from the robot's pose.
- **The robot obeys.** It does what each command says, unless that would take it off the floor, and the frame reports the maze as it is.
- **No change is lost.** Targets begin in order, each on the first tick when nothing is pending or still moving. Each square that differs from the target either starts to move or is reported as postponed, until it's canceled, and nothing else starts. A wall that has started moves one step in each tick, and goes all the way.
- **A change waits only for a true reason.** Either the robot could touch or see it before its motor would stop, or there would be no route without its square once that tick's other walls have started.
- **`is_stuck` is exact.** A stuck maze moves no wall until you cancel something, however the robot is steered or carried. If a change is pending and the maze isn't stuck, then a wall is moving or some series of commands starts one.
- **Memory follows what the robot finds.** It learns its first view, the view after each tick or carry, and any wall that it bumps. All other memories stay until it's shown the plan or forgets. The plan has a moving wall as it stood before its motor started. The surprises are exactly the known squares whose memory a tick or a carry changed, and `misremembered` is exact, with a moving wall counted as closed.
- **The bearings are right.** Both ways home are shortest routes, with ties broken as above, and the verdict is the first that applies.
- **A carry is refused exactly when one of its four errors applies,** and gives the first that does. A refused carry changes nothing. Any other sets the robot down as you asked, moves no wall, and neither starts nor drops a change. One that keeps both the robot's square and its heading always succeeds.
- **Any series can be ended.** Once you've dropped the later targets and canceled all postponed changes, no wall starts until you add a target, and all are at rest within one motor's time. A carry to any floor that has a route then succeeds.
- **The other calls change just what they say.** A cancel changes no wall or later target, and a drop changes only the later targets. The plan and forgetting change only the memory, and `is_stuck` changes only its cached answer.
- **`Layout.from_wall_rows` is exact.** It accepts every table of 1 to 64 squares a side, unless a mask has a wall beyond its width, and gives floor just where its masks have no wall.
- **Calls are safe.** Nothing panics, unless you call `add` or `remove` on a set with a square outside 64 by 64. A tick, a carry, `is_stuck` and `bearings` always end, and never allocate.

The claims are on `Maze`, in core/controller.stet, and on its calls, in core/controller/. The promises that follow from those, such as ending a series, are in core/controller/promises.stet. core/model/ defines their terms.

## What's only tested
- The view matches exact geometry. The proofs would allow a view that misses squares, or shows one around a bend.
- As few walls as possible are held for the route. The proof only says that each of them is needed, given the others.
- Asking `is_stuck` changes no frame, and the robot's memory changes nothing in a frame but its surprises.
- `Layout.parse` reads a drawing rightly, a set's `list`, `count` and `first` agree with `has`, and `Surprises.count` counts both its sets.
- A bad maze, target or layout gets the right error, and a bare table stays bare.

A proof shares the mistakes of its definitions, so tests/ also plays random games beside plain models that share nothing with core/model/. The proofs are of the source, so test/ runs optimized builds through the lab's batch and the largest table. It also runs this page's example, and expects what's shown. `stet prove` and `stet test --scripts` check it all.
