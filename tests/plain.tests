// Slow, obvious versions of the rules, which work a square at a time and use no masks. They share
// only types with the real code.
import /core/robot { Command, Heading, Robot }
import /core/squares { Square }

pub fn ahead_and_right(robot: Robot, square: Square) -> (Int, Int) {
  east = square.x - robot.square.x
  south = square.y - robot.square.y
  match robot.heading {
    :north => (-south, east)
    :east => (east, south)
    :south => (south, -east)
    :west => (-east, -south)
  }
}

// The range of slopes that a square covers, as seen by the robot. Equal fractions divide to equal
// floats, and the others here are far apart, so comparing these is exact.
fn shadow(ahead: Int, right: Int) -> (F64, F64) {
  var low = F64.infinity(), high = -F64.infinity()
  for along in [2 * ahead - 1, 2 * ahead + 1] {
    for across in [2 * right - 1, 2 * right + 1] {
      slope = F64(across) / F64(along)
      (low, high) = (min(low, slope), max(high, slope))
    }
  }

  (low, high)
}

// A square is seen if the shadows of the nearer walls leave some of it showing.
pub fn sees(robot: Robot, square: Square, walls: [Square]) -> Bool {
  (ahead, right) = ahead_and_right(robot, square)
  if ahead < 1 { return square == robot.square }

  var shadows = List<(F64, F64)>()
  for wall in walls {
    (wall_ahead, wall_right) = ahead_and_right(robot, wall)
    if wall_ahead >= 1 and (wall_ahead, wall_right.abs()) < (ahead, right.abs()) {
      shadows.push(shadow(wall_ahead, wall_right))
    }
  }

  (low, high) = shadow(ahead, right)
  var hidden_up_to = max(low, -1.0)
  for (from, to) in shadows.sorted_by(range => range.0) {
    if from <= hidden_up_to { hidden_up_to = max(hidden_up_to, to) }
  }

  hidden_up_to < min(high, 1.0)
}

fn beside(square: Square) -> [Square; 4] {
  Square { x, y } = square
  [Square { x: x - 1, y }, Square { x: x + 1, y }, Square { x, y: y - 1 }, Square { x, y: y + 1 }]
}

// Returns the fewest costly squares that a route has to cross, or none if there's no route.
pub fn route_cost(floor: Set<Square>, costly: Set<Square>, from: Square, to: Square) -> Int? {
  var costs = Map<Square, Int>(), queue = Deque<(Square, Int)>()
  queue.push_back((from, 0))
  while queue.pop_front() is some((square, cost)) {
    if not floor.has(square) or costs.has(square) { continue }
    costs[square] = cost
    for next in beside(square) {
      if costly.has(next) {
        queue.push_back((next, cost + 1))
      } else {
        queue.push_front((next, cost))
      }
    }
  }

  costs.get(to)
}

pub fn has_route(floor: Set<Square>, from: Square, to: Square) -> Bool {
  route_cost(floor, Set(), from, to) is not none
}

// Returns the fewest steps to a square, from all the floor that leads to it.
pub fn steps_to(floor: Set<Square>, to: Square) -> Map<Square, Int> {
  var steps = Map<Square, Int>(), queue = Deque<(Square, Int)>()
  queue.push_back((to, 0))
  while queue.pop_front() is some((square, count)) {
    if not floor.has(square) or steps.has(square) { continue }
    steps[square] = count
    for next in beside(square) { queue.push_back((next, count + 1)) }
  }

  steps
}

// Returns the squares that are one step nearer than this one, from north around to west.
fn nearer(steps: Map<Square, Int>, square: Square) -> List<Square> {
  count = steps.get(square) else return []
  [west, east, north, south] = beside(square)
  [north, east, south, west].filter(next => steps.get(next) == count - 1)
}

pub fn shortest_way(floor: Set<Square>, from: Square, to: Square) -> List<Square>? {
  steps = steps_to(floor, to)
  if not steps.has(from) { return none }

  var way: List<Square> = [from]
  while nearer(steps, way[way.size - 1]).first() is some(next) { way.push(next) }
  way
}

// Follows every shortest route over the floor, and says whether any stays on the open squares.
pub fn is_a_shortest_way_open(
  floor: Set<Square>,
  open: Set<Square>,
  from: Square,
  to: Square,
) -> Bool {
  steps = steps_to(floor, to)
  var reached = Set.of([from])
  while not reached.is_empty() and not reached.has(to) {
    reached = Set.of(reached.keys().flat_map(square => nearer(steps, square))).intersection(open)
  }

  reached.has(to)
}

// Returns where a command would take the robot if nothing were in its way.
pub fn attempt(robot: Robot, command: Command) -> Robot {
  clockwise = [Heading.north, Heading.east, Heading.south, Heading.west]
  turns = clockwise.find(robot.heading) else panic("every heading is listed")
  [west, east, north, south] = beside(robot.square)
  squares = [north, east, south, west]
  match command {
    :wait => robot
    :forward => Robot { ..robot, square: squares[turns] }
    :back => Robot { ..robot, square: squares[(turns + 2) % 4] }
    :turn_right => Robot { ..robot, heading: clockwise[(turns + 1) % 4] }
    :turn_left => Robot { ..robot, heading: clockwise[(turns + 3) % 4] }
  }
}

// Tries every command at every tick. Returns each pose, and each square that's driven at.
pub fn futures(robot: Robot, floor: Set<Square>, ticks: Int) -> (Set<Robot>, Set<Square>) {
  var poses = Set.of([robot]), touched = Set.of([robot.square]), newest: List<Robot> = [robot]
  for _ in 0..ticks {
    for pose in replace(edit newest, []) {
      for command in Command.all {
        next = attempt(pose, command)
        touched.add(next.square)
        if floor.has(next.square) and poses.add(next) { newest.push(next) }
      }
    }
  }

  (poses, touched)
}

// Returns what the controller assumes that a robot might see: the end of each chain of floor whose
// steps go ahead or to one side, and never to the side twice in a row.
pub fn might_see(robot: Robot, floor: Set<Square>) -> Set<Square> {
  var seen = Set.of([robot.square])
  for turn in [Command.turn_left, Command.turn_right] {
    var entered = Set.of([attempt(robot, :forward).square])
    while not entered.is_empty() {
      for square in replace(edit entered, Set()) {
        seen.add(square)
        if not floor.has(square) { continue }

        side = attempt(attempt(Robot { ..robot, square }, turn), :forward).square
        seen.add(side)
        for from in [square, side] {
          if floor.has(from) {
            entered.add(attempt(Robot { ..robot, square: from }, :forward).square)
          }
        }
      }
    }
  }

  seen
}
