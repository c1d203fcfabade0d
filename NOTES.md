# Notes

## Open questions about the spec
None.

## Rules that must always hold
1. The robot always has a route to the exit, even if every moving wall counts as closed.
2. However it's steered or carried, the robot never sees a wall move, never touches a moving wall and is never inside a wall. A carry that would break this rule or the first is refused.
3. The view has what the camera could see, and nothing that is behind a wall. But for starting a wall, for being stuck and for a carry, sight is judged by chains of floor.
4. Targets are built in the order given, and one that's dropped never begins. A change starts on the first tick that nothing holds it back, and no wall is held back to keep the start open or to let a target finish.
5. A postponed change is never forgotten. Every tick reports it until it starts or the caller cancels it, and a wall that starts goes all the way.
6. If the maze says that it's stuck, no wall moves until the caller cancels something, however the robot is steered or carried. If a change is pending and it says that it isn't, then a wall is moving, or some steering starts one.
7. Once the later targets are dropped and all postponed changes are canceled, no wall starts until a target is added, and all are at rest within one motor's time. A carry to any floor that has a route then succeeds.
8. A memory changes only when the robot sees or bumps that square, is shown the plan, or forgets. It never gives away a move that hasn't finished, and no decision about a wall depends on it.
9. The surprises of a tick or a carry are exactly the known squares whose memory it changed.
10. The true way home runs only over floor that's at rest, and no route is shorter.

## Other rules that a user would notice
- In a tick the robot moves first, then the motors run, and then new ones start. So a wall is listed as moving, and counts as closed, one frame before its height changes.
- `:in_reach` includes backing into a wall.
- The camera doesn't see the squares beside or behind the robot, the rim, or anything through the crack where two walls meet at a corner.
- When closing walls would cut the robot off, as few as possible are held back, even if that leaves a long way round.
- A target may wall in the robot or cut it off, and those changes then wait. A target of another size, or with a wall on the exit, is refused.
- A wall that has started can't be canceled. A canceled change comes back if a later target asks for it, and a target's changes can only be canceled once a tick has begun that target.
- At most one target begins in a tick, even if it changes nothing.
- Reaching the exit ends nothing. The robot can drive on, and the walls keep moving.
- A table has at most 64 by 64 squares, and a motor takes 1 to 255 ticks. A wall is a whole square, and not a thin panel between two squares.
- A new target waits its turn. So a robot that stays beside a wall holds up the whole series, until it leaves or the caller cancels.
- A target that's next in line still counts as a later one, even if nothing is pending or moving, until a tick begins it.
- A wall may wait as `:in_sight` when only a bent chain of floor leads to it. That's usually just around a corner or behind a pillar, but along a staircase it can be 40 squares beyond the view. For being stuck, what counts is whether the maze would really start the wall.
- A maze is stuck exactly when a change is pending, no wall is moving, and no series of commands would start any wall unless the caller cancels something. Any of the three reasons for waiting can last for good.
- So a maze isn't stuck before a tick has begun its target, or while a wall is moving, even if it will be once that wall stops.
- A cancel counts at once, with no tick between, and can make a maze stuck as well as free it. Adding a target changes nothing about the answer.
- A caller that never asks whether it's stuck pays nothing for it. One that asks after every tick still gets through the lab's batch in seconds.
- Bumping the rim teaches nothing, and a square off the table is always unknown.
- Forgetting leaves just the present view, so it also drops a wall that the robot has just backed into.
- A moving wall counts as closed, but the plan has it as it stood before. So the plan leaves a rising wall misremembered.
- A first sight is no surprise, nor is a wall that changed and changed back unseen. Showing the plan and forgetting cause none.
- A way home has both of its ends, and turns don't count in its length. At the exit it's one square, of 0 steps.
- Remembering adds at most a fifth to the time of the lab's batch. With bearings after every tick, the batch takes under half a minute.
- A carry is refused for a moving wall only if the robot could touch or see it in the ticks that its motor has left. Even the exit, or the robot's own square with another heading, can be refused that way.
- A carry may set the robot on a pending square, or in sight of one. That change then waits as it would if the robot had driven there.
- Each of the demo's drawings says the verdict, both lengths and the surprises since the last drawing, in which a square counts each time that it surprises. `m` and `f` take no tick. Both maps mark the exit, even while the robot doesn't know its square.
- The demo gives up on a stuck target at once, and says so the next time that it draws. It gives up on any other once no wall has moved for 200 ticks.
