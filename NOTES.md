# Notes

## Open questions about the spec
None.

## Rules that must always hold
1. The robot always has a route to the exit, even if every moving wall counts as closed.
2. However it's steered or carried, the robot never sees a wall move, never touches a moving wall and is never inside a wall. A carry that would break this rule or the first is refused.
3. The view has what the camera could see, and nothing that is behind a wall. But for starting a wall, for being stuck and for a carry, sight is judged by chains of floor.
4. Targets are built in the order given, and one that's dropped never begins. A change starts on the first tick that nothing holds it back, and no wall is held back to keep the start open or to let a target finish.
5. A postponed change is never forgotten. Every tick reports it until it starts or the caller cancels it, and a wall that starts goes all the way.
6. If the maze says that it's stuck, no wall moves until the caller cancels something, however the robot is steered or carried. If a change is pending and it says that it isn't, then a wall is moving, or some steering starts one.
7. Once the later targets are dropped and all postponed changes are canceled, no wall starts until a target is added, and all are at rest within one motor's time. A carry to any floor that has a route then succeeds.
8. A memory changes only when the robot sees or bumps that square, is shown the plan, or forgets. It never gives away a move that hasn't finished, and no decision about a wall depends on it.
9. The surprises of a tick or a carry are exactly the known squares whose memory it changed.
10. The true way home runs only over floor that's at rest, and no route is shorter.

## Other rules that a user would notice
- In a tick the robot moves first, then the motors run, and then new ones start. So a wall is listed as moving, and counts as closed, one frame before its height changes.
- A wall is a whole square, and not a thin panel between two squares.
- Reaching the exit ends nothing. The robot can drive on, and the walls keep moving.
- The camera doesn't see the squares beside or behind the robot, the rim, or anything through the crack where two walls meet at a corner.
- A change waits for the first reason that applies, of reach, sight and the last route, and any of them can last for good. Reach includes backing into a wall.
- A wall that only a bent chain leads to is usually just around a corner, but along a staircase it can be 40 squares beyond the view.
- A target may wall in the robot or cut it off, and those changes then wait. As few as possible are held back, even if that leaves a long way round.
- At most one target begins in a tick, even if it changes nothing. Until a tick begins it, even the next in line counts as a later target, so its changes can't be canceled and can't make the maze stuck.
- A wall that has started can't be canceled. A canceled change comes back if a later target asks for it.
- A cancel counts at once, with no tick between, and can make a maze stuck as well as free it.
- Bumping the rim teaches nothing, and a square off the table is always unknown.
- Forgetting also drops a wall that the robot has just backed into, and the plan leaves a rising wall misremembered.
- A first sight is no surprise, nor is a wall that changed and changed back unseen. Showing the plan and forgetting cause none, and a frame doesn't repeat those of a carry.
- A way home has both of its ends, and turns don't count in its length. At the exit it's one square, of 0 steps.
- A square whose motor is running is no floor to be carried to. Elsewhere, a carry is refused for a moving wall only if the robot could touch or see it in the ticks that its motor has left. Even the exit, or the robot's own square with another heading, can be refused that way.
- A carry may set the robot on a pending square, or in sight of one. That change then waits as it would if the robot had driven there.
- The lab's batch has to take only seconds if it asks whether it's stuck after every tick, and under half a minute if it asks for bearings.
- Each of the demo's drawings says the verdict, both lengths and the surprises since the last drawing, in which a square counts each time that it surprises. `m` and `f` take no tick. Both maps mark the exit, even while the robot doesn't know its square.
- The demo gives up on a stuck target at once, and says so the next time that it draws. It gives up on any other once no wall has moved for 200 ticks.
