# Reviews

## 2027-01-09, at 2b62100, after the carry was added
**No bug found.**

What I tried:
- A separate package drove about 4,900 random games beside a model of my own, which casts rays, and opens a lowering wall only at the tick when it's down. They agreed on 1.8 million ticks, 620,000 carries, 170,000 bearings and ways home, and every memory and surprise. That was on tables of up to 64 by 64, with motors of 1 to 255, in AVX-512, AVX2 and development builds. On tables of up to 600 squares, 75,000 answers from `is_stuck` agreed with trying every pose. None of this is committed.
- Odd input: empty, ragged, CR LF and huge drawings, the least and greatest Int as a square or a motor's time, and editing or forging a Maze, Memory or Layout from outside. Nothing panicked, and nothing bad was accepted.
- README's four programs print what it says, and its advice for a program that mustn't panic proves.
- The demo: 30 seeds for about 35,000 ticks each, odd keys and seeds, a line of 3 million keys, and its own output as input.
- Speed: the lab's batches took about twice README's times here, in much the same proportions, and all are within NOTES.md's limits. Of 7,700 tables made to slow `is_stuck`, none took longer than bench/staircase.stet, which took about 125 ms.

### For the owner to decide
Both are deliberate, and NOTES.md has their rules, but either could spoil a trial. A slash separates rows.

1. **The robot can't always be put back at the start,** which is one of the ticket's two reasons for a carry.
   - On `........`, with the exit at (7, 0) and motors of 1, carry the robot from (0, 0) to (6, 0), add `.#......` and wait twice. A carry back to (0, 0) is refused as `:no_route`, and will be until some later target opens the way.
   - On `......../######.#/######../#######.`, with the exit at (7, 3) and motors of 2, carry the robot to the exit, facing south. Add 100 targets that close and open (7, 0) in turn, and wait. A carry to (0, 0), facing east, is refused as `:could_catch_a_wall` after each of the first 200 ticks. Each target begins in the tick that the last one ends, so the walls never rest, and no call pauses the series. A lab that needs the carry has to add its targets one at a time.
2. **"Could see" counts walls that the camera can't see.** The table is `......###/#####..##/######..#/#######..`, the robot and the exit are at (0, 0), and the target closes (8, 3). From (0, 0), (1, 0) and (2, 0), the view ends at (7, 1).
   - With motors of 1, face west and wait, which starts the wall. A carry to the same square, facing east, is refused as `:could_catch_a_wall`. It's the same if the staircase goes on to (63, 58).
   - With motors of 2, face east and wait. The change is held as `:in_sight` and the maze is stuck, so a lab would cancel a change that it could have made unseen.

## 2027-01-09, at de0e2ed, looking where the last review didn't
**No bug found.**

What I tried, with callers that aren't committed. The first three drove a release build from C:
- The camera at its limits, where random tables seldom go. I cut a slit along each of the 3,327 gaps between the corners of squares, alone, spliced to its neighbor and among others, in all four headings and up to 63 ahead. Those 160,000 views, and 65,000 on small tables, matched rays cast in whole numbers. The check failed, as it should, on a copy with a coarser camera.
- Every table, target, exit and starting pose on 3 by 3, 4 by 2, 2 by 4, 8 by 1 and 1 by 8, with motors of 1 to 3. In each of those 46 million games I followed the first tick's walls until they stopped. None was seen moving, a route remained, no smaller set could have been held for the route, and `is_stuck` was true just when no pose started a wall.
- 20,000 games beside the same game turned or mirrored, and set anywhere in a 64 by 64 block of wall. They agreed for 5.4 million ticks, with cancels and carries. In 2,694 of them the two held different walls for the route, but as many, which the rules allow, and I stopped there.
- Other builds. `stet release` passes. WebAssembly, JavaScript and `--min` builds give the same output for the demo and the same totals for the lab's batch. The demo builds for ARM and RISC-V, but I didn't run those, and this machine can't build for Mac or Windows.
- Copies of one maze, played in 64 tasks and on several threads, went as they did alone. A queue of 500,000 targets took half a second. Canceling 2,175 changes one by one, and asking `is_stuck` after each, took 4 s at worst. A set's `neighbors`, `transposed`, `list`, `count` and `first` agree with `has`.
- The demo's pictures. In 60,000 drawings, the counts, lengths, verdicts and camera agreed with the two maps, except that the robot's arrow covers a waiting square that it stands on. It also works in a terminal, and says so when it can't read or write.
- The lab's batch as it was before `is_stuck`, before the memory and before the carry. The totals are the same, and so are the times, within this machine's noise, which is too large to check "adds at most a fifth".

### For the owner to decide
Neither breaks a rule. The last review's two are still open.

1. **On an empty table, motors of just 2 ticks never move a wall.** README.md warns of this only for "very slow walls". Start with a table that's all floor, 5 by 5 or 64 by 64, with the robot and the exit at (0, 0). Add a target with one wall on any other square, and wait. With motors of 2 the maze is stuck every time, since the robot could turn to face any way in 2 ticks. With motors of 1 it never is. So a lab can't start from a bare table and have the first maze rise.
2. **A JavaScript build is right, but 50 to 100 times slower.** `lab ask` took over two minutes under node, where README.md gives 1.2 s for a native build and promises nothing for others. That's still under 0.2 ms a tick, which would do for a live participant. For batches, WebAssembly is the better choice: it took about 3.5 times as long as native on `lab plan_and_bearings`.
