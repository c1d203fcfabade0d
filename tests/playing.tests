// Plays a long random game on anything that holds a maze, and checks it in a way of its own.
import random { Rng }
import /maze { Command, Layout, LayoutError, Maze, MazeError, Square }
import /support/wander

pub trait Playable {
  played(self) -> read Maze

  // One change is canceled about once in this many stretches.
  stretches_per_cancel(self) -> Int

  // Each of these makes that call on the maze, and on what it's compared with.
  add_target(edit self, target: Layout) fails MazeError
  tick(edit self, command: Command)
  cancel(edit self, square: Square)
  cancel_postponed(edit self)
}

// The robot mostly wanders by what it sees, so that the easy changes get done and the close calls
// are left. Meanwhile the caller adds targets and cancels changes.
pub fn play<Game: Playable>(
  edit game: Game,
  edit rng: Rng,
  stretches: Int,
  new_layout: fn(edit Rng) -> Layout fails LayoutError,
) {
  for _ in 0..stretches {
    if game.played().targets_left() < 2 { game.add_target(new_layout(edit rng)) }
    for command in wander.next_commands(edit rng, game.played().view()) { game.tick(command) }
    if rng.below(4) == 0 { game.tick(Command.all[rng.below(Command.all.size)]) }

    if rng.below(game.stretches_per_cancel()) == 0
        and rng.choice(game.played().pending.list()) is some(square) {
      game.cancel(square)
    }

    if rng.below(40) == 0 { game.cancel_postponed() }
  }
}
