// Finds out what steering could do to a maze, by ticking copies of it.
import /maze { Command, Maze }

// Says whether any steering leads to a tick in which a wall is moving.
pub fn can_move_a_wall(maze: Maze) -> Bool {
  var poses = Set.of([maze.robot]), untried: List<Maze> = [maze]
  while untried.pop() is some(before) {
    for command in Command.all {
      var after = copy before
      if not after.tick(command).walls.moving().is_empty() { return true }
      if poses.add(after.robot) { untried.push(after) }
    }
  }

  false
}

pub fn is_stuck(maze: Maze) -> Bool {
  not maze.pending.is_empty() and maze.walls.moving().is_empty() and not can_move_a_wall(maze)
}
