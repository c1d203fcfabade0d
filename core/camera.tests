import random
import /tests/plain
import /tests/reference
import /tests/samples
import ./layout { Layout }
import ./robot { Heading }

// Draws the view as the robot has it, with the robot in the middle of the bottom row.
fn picture(view: View, depth: Int) -> List<Text> {
  var lines = List<Text>()
  for ahead in reverse 0..=depth {
    var line = ""
    for right in -depth..=depth {
      line.push(match view.at(ahead, right) {
        :unseen => ' '
        :floor => '.'
        :wall => '#'
        :exit => 'E'
      })
    }

    lines.push(line)
  }

  lines
}

fn view_of(drawing: Str, robot: Robot, exit: Square) -> View {
  layout = Layout.parse(drawing)
  look(robot, layout.floor, layout.area(), exit)
}

test "the camera sees down a corridor, and not around its corner" {
  robot = Robot { square: Square { x: 0, y: 1 }, heading: :east }
  view = view_of("####\n...#\n##.#\n##.#", robot, Square { x: 2, y: 3 })
  expect picture(view, 3) == ["   ##  ", "  #..  ", "  #.#  ", "   .   "]
  expect view.exit is none
}

test "a pillar casts a shadow, and the exit shows beside it" {
  robot = Robot { square: Square { x: 2, y: 3 }, heading: :north }
  view = view_of(".....\n..#..\n.....\n.....", robot, Square { x: 4, y: 0 })
  expect picture(view, 3) == [" .. .E ", " ..#.. ", "  ...  ", "   .   "]
  expect view.at(each(-1, 64, Int.max_value()), each(0, Int.min_value())) == :unseen
}

test "nothing shows through the crack between two corners" {
  robot = Robot { square: Square { x: 0, y: 2 }, heading: :north }
  view = view_of("#..\n.#.\n...", robot, Square { x: 2, y: 0 })
  expect picture(view, 2) == ["  #  ", "  .# ", "  .  "]
  expect not view.floor.has(Square { x: 1, y: 0 })
}

fn expect_plain_view(layout: Layout, robot: Robot) {
  walls = layout.area().without(layout.floor).list()
  view = look(robot, layout.floor, layout.area(), robot.square)
  expect view.walls.list() == walls.filter(wall => plain.sees(robot, wall, walls))
  expect view.floor.list() == layout.floor.list().filter(open => plain.sees(robot, open, walls))
}

test "the view is what plain geometry says" (seed: u64) {
  var rng = random.new(seed)
  (width, height) = samples.any_size(edit rng)
  robot = samples.any_robot(edit rng, width, height)
  percent = rng.below(40)
  expect_plain_view(samples.scattered(edit rng, width, height, percent, [robot.square]), robot)
}

test "the view is right across the largest table, from its corners and its middle" {
  var rng = random.new(1)
  at = each(0, 31, 63)
  robot = Robot { square: Square { x: at, y: at }, heading: each(Heading.all) }
  expect_plain_view(samples.scattered(edit rng, 64, 64, each(0, 2), [robot.square]), robot)
}

// Slopes are rounded, which matters most for long rays that graze a few pillars.
test "the view among sparse pillars is what exact fractions give" (seed: u64) {
  var rng = random.new(seed)
  robot = samples.any_robot(edit rng, 64, 64)
  percent = rng.between(1, 5)
  layout = samples.scattered(edit rng, 64, 64, percent, [robot.square])
  for heading in Heading.all {
    turned = Robot { ..robot, heading }
    view = look(turned, layout.floor, layout.area(), robot.square)
    expect view.floor.union(view.walls) == reference.seen(turned, layout.floor)
  }
}

// This is all that a participant is shown, so it mustn't depend on which way the table is turned.
test "`at` gives each square of the view from the robot's side, and nothing else" (seed: u64) {
  var rng = random.new(seed)
  (width, height) = samples.any_size(edit rng)
  robot = samples.any_robot(edit rng, width, height)
  exit = samples.any_square(edit rng, width, height)
  percent = rng.below(20)
  layout = samples.scattered(edit rng, width, height, percent, [robot.square, exit])
  view = look(robot, layout.floor, layout.area(), exit)

  walls = layout.area().without(layout.floor).list()
  var expected = Map<(Int, Int), Sight>()
  for square in layout.area().list().filter(each => plain.sees(robot, each, walls)) {
    expected[plain.ahead_and_right(robot, square)] = if square == exit {
      :exit
    } else if walls.has(square) {
      :wall
    } else {
      :floor
    }
  }

  for ahead in -1..=64 {
    for right in -64..=64 {
      expect view.at(ahead, right) == (expected.get((ahead, right)) else :unseen)
    }
  }
}
