// The robot, and what one command does to it.
import ./model/futures
import ./squares { Square, Squares, max_side }

pub table Heading | dx: Int | dy: Int {
  north           | 0       | -1
  east            | 1       | 0
  south           | 0       | 1
  west            | -1      | 0
}

pub table Heading.right(self) -> Heading {
  :north => :east
  :east  => :south
  :south => :west
  :west  => :north
}

pub fn Heading.left(self) -> Heading { @right().right().right() }

// Each command takes one tick. The forecast depends on this list, so a new command has to be added
// there too.
pub type Command = wait | forward | back | turn_left | turn_right

pub data Robot { square: Square, heading: Heading }

internal fn Robot.is_in_range(self) -> Bool {
  0 <= @square.x < max_side and 0 <= @square.y < max_side
}

// Returns the square that's this far ahead of the robot and this far to its right.
internal fn Robot.offset(self, ahead: Int, right: Int) -> Square {
  require @is_in_range(), -max_side < ahead < max_side, -max_side < right < max_side

  Square {
    x: @square.x + ahead * @heading.dx - right * @heading.dy,
    y: @square.y + ahead * @heading.dy + right * @heading.dx,
  }
}

// Returns the square that a command would take the robot to, if nothing were in its way.
internal fn Robot.destination(self, command: Command) -> Square {
  require @is_in_range()
  claim result == futures.attempt(self, command).square

  match command {
    :forward => @offset(1, 0)
    :back => @offset(-1, 0)
    :wait | :turn_left | :turn_right => @square
  }
}

// Returns false if the robot bumped into something, and so stayed where it was.
internal fn Robot.obey(edit self, command: Command, floor: Squares) -> Bool {
  require @is_in_range()
  claim self == futures.obeyed(old self, command, floor)
  claim result == (command is not (:forward | :back) or @square != old @square)
  claim @square == old @square or (floor.has(@square) and @square.is_beside(old @square))

  match command {
    :wait => {}
    :turn_left => @heading = @heading.left()
    :turn_right => @heading = @heading.right()
    :forward | :back => {
      next = @destination(command)
      if not floor.has(next) { return false }
      @square = next
    }
  }

  true
}
