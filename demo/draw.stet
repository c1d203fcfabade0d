// Draws the maze as text, with two characters for each square.
import maze { Bearings, Belief, Frame, Heading, Maze, Sight, Square, Verdict }

const camera_depth = 5

pub const legend = """
  ██ wall   ▁▃▅▇ moving   ++ waiting to rise   ▒▒ waiting to lower   () exit
  ?? remembered as floor, now a wall           !! remembered as a wall, now floor
  """

// Draws the real table, and beside it the map that the robot believes in.
pub fn maps(table: Maze, width: Int, height: Int) -> Text {
  wrong = table.misremembered()
  var out = "The table".pad_end(2 * width + 3) + "What the robot remembers\n"
  for y in 0..height {
    row = List.filled_by(width, x => Square { x, y })
    real = row.map(at => marker(table, at) else real_square(table, at))
    remembered = row.map(at => marker(table, at) else belief(table.memory.at(at), wrong.has(at)))
    out.add("{real.join("")}   {remembered.join("").trim_end()}\n")
  }

  out
}

// Draws what the camera shows, with straight ahead at the top.
pub fn camera(frame: Frame) -> Text {
  var out = "What the camera shows\n"
  for ahead in reverse 1..=camera_depth {
    var line = ""
    for right in -camera_depth..=camera_depth { line.add(sight(frame.view.at(ahead, right))) }
    out.add("{line.trim_end()}\n")
  }

  out + "  ".repeat(camera_depth) + arrow(:north)
}

pub fn bearings(taken: Bearings) -> Text {
  remembered = if taken.remembered_steps is some(count) { steps(count) } else { "none" }
  "{verdict(taken.verdict)}. True way home: {steps(taken.true_steps)}. Remembered way: {remembered}."
}

fn steps(count: Int) -> Text { count.with_noun("step", "steps") }

fn marker(table: Maze, square: Square) -> Str? {
  if square == table.robot.square { return arrow(table.robot.heading) }
  if square == table.exit { sight(:exit) } else { none }
}

fn real_square(table: Maze, square: Square) -> Str {
  walls = table.walls
  if walls.rising.has(square) or walls.lowering.has(square) {
    height = walls.height(square) else panic("a moving wall is on the table")
    return bar(3 * height / walls.full_height)
  }

  is_waiting = table.pending.has(square)
  if walls.floor.has(square) {
    return if is_waiting { "++" } else { "  " }
  }

  if is_waiting { "▒▒" } else { sight(:wall) }
}

table belief(remembered: Belief, is_wrong: Bool) -> Str {
  :unknown | _     => sight(:unseen)
  :floor   | false => sight(:floor)
  :floor   | true  => "??"
  :wall    | false => sight(:wall)
  :wall    | true  => "!!"
}

table verdict(given: Verdict) -> Str {
  :exploring  => "Exploring"
  :lost       => "Lost"
  :misled     => "Misled"
  :roundabout => "Roundabout"
  :on_course  => "On course"
}

table bar(thirds: Int) -> Str {
  0    => "▁▁"
  1    => "▃▃"
  2    => "▅▅"
  else => "▇▇"
}

table sight(seen: Sight) -> Str {
  :unseen => "  "
  :floor  => ". "
  :wall   => "██"
  :exit   => "()"
}

table arrow(heading: Heading) -> Str {
  :north => "/\\"
  :east  => "=>"
  :south => "\\/"
  :west  => "<="
}
