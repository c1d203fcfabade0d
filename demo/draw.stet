// Draws a frame as text, with two characters for each square.
import maze { Frame, Heading, Sight, Square }

const camera_depth = 5

pub const legend = """
  ██ wall   ▁▃▅▇ moving   ++ waiting to rise   ▒▒ waiting to lower   () exit
  ?? remembered as floor, now a wall           !! remembered as a wall, now floor
  """

// For each square that the robot has seen, whether it was floor when it last looked.
pub type Memory = Map<Square, Bool>

pub fn is_misremembered(memory: Memory, frame: Frame, square: Square) -> Bool {
  memory.get(square) is some(was_floor) and was_floor != frame.walls.floor.has(square)
}

// Draws the real table, and beside it the map that the robot believes in.
pub fn maps(frame: Frame, memory: Memory, exit: Square, width: Int, height: Int) -> Text {
  var out = "The table".pad_end(2 * width + 3) + "What the robot remembers\n"
  for y in 0..height {
    row = List.filled_by(width, x => Square { x, y })
    real = row.map(at => marker(frame, exit, at) else real_square(frame, at))
    remembered = row.map(at => marker(frame, exit, at) else remembered_square(memory, frame, at))
    out.add("{real.join("")}   {remembered.join("").trim_end()}\n")
  }

  out
}

// Draws what the camera shows, with straight ahead at the top.
pub fn camera(frame: Frame) -> Text {
  var out = "What the camera shows\n"
  for ahead in reverse 1..=camera_depth {
    var line = ""
    for right in -camera_depth..=camera_depth { line.add(sight(frame.view.at(ahead, right))) }
    out.add("{line.trim_end()}\n")
  }

  out + "  ".repeat(camera_depth) + arrow(:north)
}

fn marker(frame: Frame, exit: Square, square: Square) -> Str? {
  if square == frame.robot.square { return arrow(frame.robot.heading) }
  if square == exit { sight(:exit) } else { none }
}

fn real_square(frame: Frame, square: Square) -> Str {
  walls = frame.walls
  if walls.rising.has(square) or walls.lowering.has(square) {
    height = walls.height(square) else panic("a moving wall is on the table")
    return bar(3 * height / walls.full_height)
  }

  is_waiting = frame.postponed.reason(square) is not none
  if walls.floor.has(square) {
    return if is_waiting { "++" } else { "  " }
  }

  if is_waiting { "▒▒" } else { sight(:wall) }
}

fn remembered_square(memory: Memory, frame: Frame, square: Square) -> Str {
  was_floor = memory.get(square) else return sight(:unseen)
  if is_misremembered(memory, frame, square) {
    return if was_floor { "??" } else { "!!" }
  }

  sight(if was_floor { :floor } else { :wall })
}

table bar(thirds: Int) -> Str {
  0    => "▁▁"
  1    => "▃▃"
  2    => "▅▅"
  else => "▇▇"
}

table sight(seen: Sight) -> Str {
  :unseen => "  "
  :floor  => ". "
  :wall   => "██"
  :exit   => "()"
}

table arrow(heading: Heading) -> Str {
  :north => "/\\"
  :east  => "=>"
  :south => "\\/"
  :west  => "<="
}
