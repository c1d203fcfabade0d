# Notes

## Open questions about the spec
- **How large is the table?** The spec asks for row bit masks and gives no size. A row is one 64-bit word, so a table has at most 64 by 64 squares. A wall's height is one byte, so a motor takes 1 to 255 ticks.
- **What is a wall?** Here it is a whole square that rises out of the table, and not a thin panel between two squares.
- **Does a new layout replace an unfinished one?** Here it waits its turn, since replacing would drop postponed changes that nobody canceled. So a robot that stays beside a wall holds up the whole series, until it leaves or the caller cancels.

## Rules that must always hold
1. The robot always has a route to the exit, even if every moving wall counts as closed.
2. The robot never sees a wall move, however it is steered.
3. The robot never touches a moving wall, and is never inside a wall.
4. A postponed change is never forgotten. Every tick reports it until it starts or is canceled, and a wall that starts goes all the way.
5. The maze really does change: layouts are built in the order given, and a change starts on the first tick that nothing holds it back.
6. The view has what the camera could see, and nothing that is behind a wall.

## Other rules that a user would notice
- In a tick the robot moves first, then the motors run, and then new ones start. So a wall is listed as moving, and counts as closed, one frame before its height changes.
- `:in_sight` errs on the safe side. It can hold a wall that's just around a corner or behind a pillar, where the camera couldn't quite see it. `:in_reach` is exact, and includes backing into a wall.
- The camera doesn't see the squares beside or behind the robot, the rim, or anything through the crack where two walls meet at a corner.
- When closing walls would cut the robot off, as few as possible are held back, even if that leaves a long way round.
- A target may wall in the robot or cut it off, and those changes then wait. A target of another size, or with a wall on the exit, is refused.
- A wall that has started can't be canceled. A canceled change comes back if a later target asks for it, and a target's changes can only be canceled once a tick has begun that target.
- At most one target begins in a tick, even if it changes nothing.
- Reaching the exit ends nothing. The robot can drive on, and the walls keep moving.
