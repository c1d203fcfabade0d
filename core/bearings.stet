// Says how lost the robot is.
import ./memory { Memory }
import ./model/routes { has_route }
import ./model/shortest { are_all_blocked, is_fewest }
import ./squares { Square, Squares }
import ./ways

// If several apply, it's the first of them.
pub type Verdict =
  | exploring   // The exit's square is unknown.
  | lost        // There's no remembered way.
  | misled      // Every shortest route over remembered floor crosses a square that's closed now.
  | roundabout  // The true way is shorter than the remembered one.
  | on_course

// The lengths are those of the two ways home.
pub data Bearings { verdict: Verdict, true_steps: Int, remembered_steps: Int? }

// The lengths are the shortest, and the verdict is the first that applies.
internal spec fn Bearings.are_right(
  self,
  memory: Memory,
  floor: Squares,
  robot: Square,
  exit: Square,
) -> Bool {
  is_fewest(@true_steps, floor, robot, exit)
    and is_fewest(@remembered_steps, memory.floor, robot, exit)
    and @verdict == match @remembered_steps {
      _ if not memory.floor.has(exit) and not memory.walls.has(exit) => :exploring
      none => :lost
      some(steps) if are_all_blocked(steps, memory.floor, floor, robot, exit) => :misled
      some(steps) if @true_steps < steps => :roundabout
      else => :on_course
    }
}

internal fn take_bearings(memory: Memory, floor: Squares, robot: Square, exit: Square) -> Bearings {
  proved require has_route(floor, robot, exit)
  claim result.are_right(memory, floor, robot, exit)
  claim if result.verdict == :on_course { result.remembered_steps == result.true_steps }

  true_steps = ways.fewest_steps(floor, robot, exit) else panic("a route always remains")
  remembered_steps = ways.fewest_steps(memory.floor, robot, exit)
  proof if remembered_steps is some(steps) {
    spec open_steps = ways.fewest_steps(memory.floor.intersection(floor), robot, exit)
    shortest.blocked_ways_are_missed(steps, open_steps, memory.floor, floor, robot, exit)
  }

  verdict: Verdict = if memory.at(exit) == :unknown {
    :exploring
  } else if remembered_steps is none {
    :lost
  } else if ways.fewest_steps(memory.floor.intersection(floor), robot, exit) != remembered_steps {
    // If a shortest remembered route were still open, this search would have found one as short.
    :misled
  } else if remembered_steps is some(steps) and true_steps < steps {
    :roundabout
  } else {
    :on_course
  }

  Bearings { verdict, true_steps, remembered_steps }
}
