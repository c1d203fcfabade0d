# maze
A simulated tabletop maze that rearranges its walls behind a wandering robot, always out of sight and always leaving a way home. It's a Stet package, made for showing how people lose their bearings.

You steer a camera robot, one command for each tick, while slow motors raise and lower walls toward a series of target layouts. A wall starts only if the robot couldn't see or touch it before it stops, however you steer, and only if a route to the exit remains. Any other change is postponed until it's safe.

## Try it
    stet build demo/main.stet -o tmp/demo && tmp/demo

Type `w`, `s`, `a` and `d` to drive, or `r` to let the robot roam, and then press Enter. The demo draws the real table beside the map that the robot remembers, and marks where that has gone wrong. Try `rrr`.

## Use it
Add this folder with `stet add DIR lab/maze`.

```stet
import lab/maze { Command, Layout, Maze, Robot, Square }

fn main() {
  start = Layout.parse("""
    ....##
    ###.##
    ###...
    ###.##
    ###...
    """)
  robot = Robot { square: Square { x: 0, y: 0 }, heading: :east }
  var table = Maze.new(start, robot, Square { x: 4, y: 4 }, travel_ticks: 2)

  // Swap the door at (3, 3) for one at (5, 3).
  table.add_target(Layout.parse("....##\n###.##\n###...\n#####.\n###..."))

  door = Square { x: 3, y: 3 }
  for command in [Command.wait, Command.wait, Command.wait, Command.forward, Command.forward] {
    frame = table.tick(command)
    height = frame.walls.height(door) else panic("the door is on the table")
    state = if frame.postponed.reason(door) is some(why) { why.name } else { "height {height}" }
    Console.print("two ahead: {frame.view.at(2, 0)}, old door: {state}")
  }
}
```
```text
two ahead: floor, old door: on_last_route
two ahead: floor, old door: on_last_route
two ahead: floor, old door: height 0
two ahead: floor, old door: height 1
two ahead: wall, old door: height 2
```

| Call | What it does |
|-|-|
| `Layout.parse(drawing)`, `Layout.from_wall_rows(width, rows)` | Makes a layout of up to 64 by 64 squares, from `#` and `.` or from bit masks. x runs east and y runs south. |
| `Maze.new(layout, robot, exit, travel_ticks)` | Makes a maze whose walls take 1 to 255 ticks to move. The robot needs a route to the exit. |
| `add_target(layout)` | Adds a layout to the series. It begins when the one before it is done. |
| `tick(command)` | Takes `:forward`, `:back`, `:turn_left`, `:turn_right` or `:wait`, and returns a Frame. |
| `cancel(square)`, `cancel_postponed()` | Gives up on one postponed change, or on all of them. |
| `view()`, `targets_left()`, `robot`, `exit`, `walls`, `pending` | Reads the maze between ticks. |

| In a Frame | What it has |
|-|-|
| `view` | What the camera sees, 45 degrees to each side and at any distance. `at(ahead, right)` gives `:floor`, `:wall`, `:exit` or `:unseen`, and is all that a participant should be shown. `floor` and `walls` have the same squares in the table's coordinates. |
| `walls` | `height(square)`, from 0 to `full_height`, and the sets `floor`, `rising` and `lowering`. |
| `postponed` | `all()` the squares that are waiting, and each one's `reason(square)`: `:in_reach`, `:in_sight` or `:on_last_route`. One that's floor is waiting to rise, and any other to lower. |
| `robot`, `has_bumped`, `is_at_exit`, `targets_left` | Where things stand. |

A set of squares has `has`, `list` and `count`, and its `rows` are 64 bit masks.

Slower motors give the robot longer to come and look, so more changes wait. In a small or open maze, very slow walls may never get to move.

## Speed
A lab's batch of 300 trials, with 5,000 ticks in each, takes about 1 s on one core with AVX-512, or 1.5 s with AVX2. That's 0.7 or 1 µs a tick, and includes listing every moving wall and postponed change in every frame. The whole program fits in about 300 KB. bench/lab.stet is that batch.

On a 63 by 63 maze a tick alone takes 0.4 to 0.8 µs, however slow the motors are, and in an open hall with the slowest motors it takes 1.5 µs. The hardest tick that we know of takes about 130 µs, to find that 2,000 walls are all on the last route. bench/main.stet measures these.

A Frame is about 9 KB, so lend it to your functions and copy it only to keep it.

## What's proved
- The robot's square and the exit are always in `walls.floor`. That this set never has a raised or moving wall in it is only tested.
- After a tick, each change that was pending has started or is still pending, and the frame reports exactly those that are pending. The series doesn't move on while there are any.
- Canceling a change removes that one and no other, and adding a target removes none.
- A tick never allocates.

## What's only tested
These are checked at every tick of random games, against plain versions that work a square at a time (tests/):
- A route to the exit always remains, counting moving walls as closed.
- The robot never sees or bumps into a moving wall. For motors of up to three ticks, a test tries every way of steering.
- The view matches exact geometry.
- Each target asks for the right changes, in order. A change starts as soon as nothing holds it back, and its wall moves one step in each tick until it's done.

On tables of every size, each frame is also compared with that of an untuned controller, which remembers nothing from one tick to the next (tests/same.tests). That's the check on what the real one remembers in order to skip a search or a forecast. test/lab.sh runs the lab's batch through an optimized build, and expects the untuned controller's totals.

test/largest.stet checks the route and the unseen motion through long runs on the largest table. It's checked on every call that a running motor is never started again.
