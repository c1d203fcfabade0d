# Notes

## Open questions about the spec
- **Must every target be possible to finish?** Here it needn't be. A target's far walls close at once, and can shut the robot in with the exit, where a door that has yet to open is never hidden. Then no steering moves another wall, until the caller cancels, and no frame says so. In a series of random mazes, about 1 target in 300 gets stuck for good on the demo's table, and 1 in 30 on a 21 by 21 table with motors of 32 ticks. Opening every door before closing any cured the first, but then almost no target finished on the second. The controller could instead hold such a wall back, or report that a target is stuck. Holding it back would be a fourth reason to wait, and would change the lab's trials.
- **May a wall wait when the camera couldn't really see it?** Here it may, since the spec only says when a wall mustn't move. `:in_sight` follows any chain of floor that leads away from the camera, even one that bends. That's usually just around a corner or behind a pillar, but along a staircase it can be 40 squares beyond the view. Casting exact shadows from every pose would move those walls sooner, and make a tick much slower.
- **How large is the table?** The spec asks for row bit masks and gives no size. A row is one 64-bit word, so a table has at most 64 by 64 squares. A wall's height is one byte, so a motor takes 1 to 255 ticks.
- **What is a wall?** Here it is a whole square that rises out of the table, and not a thin panel between two squares.
- **Does a new layout replace an unfinished one?** Here it waits its turn, since replacing would drop postponed changes that nobody canceled. So a robot that stays beside a wall holds up the whole series, until it leaves or the caller cancels.

## Rules that must always hold
1. The robot always has a route to the exit, even if every moving wall counts as closed.
2. The robot never sees a wall move, however it is steered.
3. The robot never touches a moving wall, and is never inside a wall.
4. A postponed change is never forgotten. Every tick reports it until it starts or is canceled, and a wall that starts goes all the way.
5. Layouts are built in the order given, and a change starts on the first tick that nothing holds it back.
6. The view has what the camera could see, and nothing that is behind a wall.

## Other rules that a user would notice
- In a tick the robot moves first, then the motors run, and then new ones start. So a wall is listed as moving, and counts as closed, one frame before its height changes.
- `:in_reach` includes backing into a wall.
- The camera doesn't see the squares beside or behind the robot, the rim, or anything through the crack where two walls meet at a corner.
- When closing walls would cut the robot off, as few as possible are held back, even if that leaves a long way round.
- A target may wall in the robot or cut it off, and those changes then wait. A target of another size, or with a wall on the exit, is refused.
- A wall that has started can't be canceled. A canceled change comes back if a later target asks for it, and a target's changes can only be canceled once a tick has begun that target.
- At most one target begins in a tick, even if it changes nothing.
- Reaching the exit ends nothing. The robot can drive on, and the walls keep moving.
