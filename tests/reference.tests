// The first, untuned versions of the camera, the forecast and the route search. They work on whole
// tables and remember nothing between calls. Unlike those in plain.tests, they're quick enough for
// the largest table, and they say which of several equally good routes is kept.
import /core/robot { Robot }
import /core/squares { Coordinate, Square, Squares, max_side }

// Returns every square that the camera sees, and maybe some that are off the table.
pub fn seen(robot: Robot, floor: Squares) -> Squares {
  Square { x, y } = robot.square
  match robot.heading {
    :north | :south => cast(floor, x, y, robot.heading.dy)
    :east | :west => transposed(cast(transposed(floor), y, x, robot.heading.dx))
  }
}

fn transposed(set: Squares) -> Squares {
  var swapped = Squares {}
  for y, row in set.rows { each_bit(row, x => swapped.rows[x] |= u64(1) << y) }
  swapped
}

// The line from the camera through a point, which is measured in half squares so that every corner
// of a square is at whole numbers.
type Slope { across: Int, along: Int } where -128 < across < 128 and 0 < along < 130

fn Slope.is_west_of(self, other: Slope) -> Bool { @across * other.along < other.across * @along }

// The rays strictly between two slopes, which have come as far as the given edge. Edge 2d is the
// near side of the row that's d + 1 ahead, and edge 2d + 1 is its far side.
type Beam { west: Slope, east: Slope, edge: Int } where 0 <= edge <= 2 * max_side

// Casts shadows from column x of row y, toward the north if dy is -1 and the south if it's 1.
fn cast(floor: Squares, x: Coordinate, y: Coordinate, dy: Int) -> Squares {
  var seen = Squares {}
  seen.add(Square { x, y })
  west = Slope { across: -1, along: 1 }
  east = Slope { across: 1, along: 1 }
  follow(Beam { west, east, edge: 0 }, floor, x, y, dy, edit seen)
  seen
}

// A ray drifts by less than a square as it crosses a row, so it only meets the squares where it
// enters and leaves. At each of those edges, the beam splits into one for each run of floor.
fn follow(beam: Beam, floor: Squares, x: Coordinate, y: Coordinate, dy: Int, edit seen: Squares) {
  ahead = beam.edge / 2 + 1
  row = y + dy * ahead
  if ahead >= max_side or not (0 <= row < max_side) { return }

  // Each beam lies over the table at one edge, but may have left it by the next.
  along = 2 * ahead - 1 + 2 * (beam.edge % 2)
  first = x + (beam.west.across * along + beam.west.along).floor_div(2 * beam.west.along)
  last = x + (beam.east.across * along - beam.east.along).ceil_div(2 * beam.east.along)
  if first >= max_side or last < 0 { return }

  lit = span(max(first, 0), min(last, max_side - 1))
  seen.rows[row] |= lit

  open = lit & floor.rows[row]
  each_bit(open & ~(open <<% 1), start => {
    end = start + (~(open >> start)).trailing_zeros()
    west = Slope { across: 2 * (start - x) - 1, along }
    east = Slope { across: 2 * (end - x) - 1, along }
    narrowed = Beam {
      west: if beam.west.is_west_of(west) { west } else { beam.west },
      east: if east.is_west_of(beam.east) { east } else { beam.east },
      edge: beam.edge + 1,
    }

    follow(narrowed, floor, x, y, dy, edit seen)
  })
}

pub data Forecast { reach: Squares, sight: Squares }

// The floor has to include the robot's square, and all that may be open at any of those ticks.
pub fn predict(robot: Robot, floor: Squares, ticks: Size) -> Forecast {
  Square { x, y } = robot.square
  var poses = Poses { occupied: u64(1) << y }, reach = Squares {}
  poses.rows[y][Int(robot.heading)] = u64(1) << x
  reach.add(robot.square)

  var grown = poses.occupied
  for _ in 0..ticks {
    grown = poses.step(grown, floor, edit reach)
    if grown == 0 { break }
  }

  var sight = Squares {}
  poses.shine(floor, -1, edit sight)
  poses.shine(floor, 1, edit sight)
  Forecast { reach, sight }
}

// The squares of one row where the robot could be, for each heading in the order of Heading.all.
type PoseRow = [u64; 4]

const no_poses: PoseRow = [0; 4]

// Bit y of `occupied` is set if row y holds anything. There are no gaps between those rows.
type Poses { rows: [PoseRow; max_side] = [no_poses; max_side], occupied: u64 }

// Adds every pose that one more command could lead to. It takes a mask of the rows that grew in the
// last step, since only they and their neighbors can grow now, and returns the same for this step.
fn Poses.step(edit self, grown: u64, floor: Squares, edit reach: Squares) -> u64 {
  // `above` is the last row that was visited, as it was before this step.
  var above = no_poses, growing: u64 = 0
  each_bit(grown | sideways(grown), y => {
    here = @rows[y]
    below = if y + 1 < max_side { @rows[y + 1] } else { no_poses }

    // A row that didn't grow has nothing new to pass on, and may not have been visited.
    if not has_bit(grown <<% 1, y) { above = no_poses }

    // The robot can drive forward or back, so it moves both ways along its heading.
    [north, east, south, west] = here
    driven = [above[0] | below[0], sideways(east), above[2] | below[2], sideways(west)]
    turned = [east | west, north | south, east | west, north | south]

    var gained: u64 = 0
    for heading in 0..4 {
      added = (turned[heading] | (driven[heading] & floor.rows[y])) & ~here[heading]
      @rows[y][heading] |= added
      gained |= added
      reach.rows[y] |= driven[heading]
    }

    growing |= u64(Int(gained != 0)) << y
    above = here
  })

  @occupied |= growing
  growing
}

fn sideways(row: u64) -> u64 { (row <<% 1) | (row >> 1) }

// Marks what could be seen along rays that head north if dy is -1, or south if it's 1.
//
// Casting shadows from each pose would take too long, so this lights the way from all of them at
// once. A ray within 45 degrees of the camera's heading passes through a chain of floor squares, in
// which each step goes ahead or to one fixed side, and no two steps in a row go to the side. Light
// follows every such chain, straight or not, so it reaches at least as far as the rays do.
fn Poses.shine(self, floor: Squares, dy: Int, edit sight: Squares) {
  // The light that enters the next row. It's named for the camera's heading, and for those that
  // look along a column, the side that it drifts to.
  var ahead_east: u64 = 0, ahead_west: u64 = 0, eastward: u64 = 0, westward: u64 = 0
  var y = if dy == 1 { @occupied.trailing_zeros() } else { @occupied.bit_width() - 1 }
  while 0 <= y < max_side {
    entering = ahead_east | ahead_west | eastward | westward
    if entering == 0 and not has_bit(@occupied, y) { break }

    [north, east, south, west] = @rows[y]
    open = floor.rows[y]

    drifted_east = (ahead_east & open) <<% 1
    drifted_west = (ahead_west & open) >> 1
    cameras = if dy == 1 { south } else { north }
    ahead_east = ((ahead_east | drifted_east) & open) | cameras
    ahead_west = ((ahead_west | drifted_west) & open) | cameras

    lit_east = fill_east(east | (eastward & open), open) <<% 1
    lit_west = fill_west(west | (westward & open), open) >> 1
    eastward = lit_east & open
    westward = lit_west & open

    standing = north | east | south | west
    sight.rows[y] |= standing | entering | drifted_east | drifted_west | lit_east | lit_west
    y += dy
  }
}

// Of the squares that are about to close, returns as few as possible that have to stay open for the
// robot to reach the exit. The floor has to join those two, and neither can be closing.
pub fn fewest_to_keep(floor: Squares, closing: Squares, robot: Square, exit: Square) -> Squares {
  lasting = floor.without(closing)

  // Ring n has the closing squares that the robot can get to by crossing n others, and no fewer.
  // Only rings that are next to each other have to be told apart, so three sets hold them all.
  var reached = flood_from(robot, lasting), rings = [Squares {}; 3], ring_count = 0
  while not reached.has(exit) {
    ring = neighbors(reached).intersection(closing).without(reached)
    if ring.is_empty() { panic("the robot had no route to the exit") }

    rings[ring_count % 3] = rings[ring_count % 3].union(ring)
    ring_count += 1
    flood(edit reached, ring, lasting)
  }

  // Walk back from the exit, through one square of each ring.
  var kept = Squares {}, here = exit
  for n in reverse 0..ring_count {
    doors = neighbors(flood_from(here, lasting)).intersection(rings[n % 3])
    here = doors.list().first() else panic("each ring is reached from the one before it")
    kept.add(here)
  }

  kept
}

fn flood_from(start: Square, floor: Squares) -> Squares {
  var seeds = Squares {}, region = Squares {}
  seeds.add(start)
  flood(edit region, seeds, floor)
  region
}

// Adds the seeds to a region, with all the floor that they lead to. A seed needn't be floor itself.
// It fills whole runs of a row at once, and only comes back to a row that has gained a square.
fn flood(edit region: Squares, seeds: Squares, floor: Squares) {
  var dirty: u64 = 0
  for y in 0..max_side {
    region.rows[y] |= seeds.rows[y]
    dirty |= u64(Int(seeds.rows[y] != 0)) << y
  }

  while dirty != 0 {
    // Taking the dirty rows in batches lets the processor work on several at a time.
    batch = replace(edit dirty, 0)
    each_bit(batch, y => {
      known = region.rows[y]
      open = floor.rows[y] | known
      filled = fill_east(known, open) | fill_west(known, open)
      region.rows[y] = filled
      if y > 0 {
        dirty |= spill(edit region, filled & floor.rows[y - 1], y - 1)
      }

      if y < max_side - 1 {
        dirty |= spill(edit region, filled & floor.rows[y + 1], y + 1)
      }
    })
  }
}

// Adds squares to a row, and returns that row's dirty bit if any of them is new.
fn spill(edit region: Squares, added: u64, y: Coordinate) -> u64 {
  is_new = added & ~region.rows[y] != 0
  region.rows[y] |= added
  u64(Int(is_new)) << y
}

fn neighbors(set: Squares) -> Squares {
  var beside = Squares {}
  for y in 0..max_side { beside.rows[y] = sideways(set.rows[y]) }
  for y in 1..max_side { beside.rows[y] |= set.rows[y - 1] }
  for y in 1..max_side { beside.rows[y - 1] |= set.rows[y] }
  beside
}

fn has_bit(row: u64, x: Coordinate) -> Bool { (row >> x) & 1 == 1 }

fn span(first: Coordinate, last: Coordinate) -> u64 {
  (u64.max_value() <<% first) & (u64.max_value() >> (63 - last))
}

fn fill_east(seeds: u64, floor: u64) -> u64 { seeds | (((floor +% seeds) ^ floor) & floor) }

fn fill_west(seeds: u64, floor: u64) -> u64 {
  var filled = seeds, clear = floor
  for step in 0..6 {
    filled |= (filled >> (1 << step)) & clear
    clear &= clear >> (1 << step)
  }

  filled
}

fn each_bit(row: u64, visit: fn(Coordinate)) {
  var remaining = row
  while remaining != 0 {
    visit(remaining.trailing_zeros())
    remaining &= remaining - 1
  }
}
