// Steers a robot at random, using only what its camera shows.
import maze { Command, View }
import random { Rng }

// Returns the commands for one stretch. The robot usually takes a turning that it sees.
pub fn next_commands(edit rng: Rng, view: View) -> List<Command> {
  if not is_open(view, 1, 0) {
    return [if rng.chance(0.5) { :turn_left } else { :turn_right }]
  }

  var choices = List<List<Command>>()
  if is_open(view, 1, -1) { choices.push([:forward, :turn_left]) }
  if is_open(view, 1, 1) { choices.push([:forward, :turn_right]) }
  if is_open(view, 2, 0) { choices.push([:forward]) }
  rng.choice(choices) else [:forward, :turn_left, :turn_left]
}

fn is_open(view: View, ahead: Int, right: Int) -> Bool { view.at(ahead, right) is :floor | :exit }
