# Reviews

## 2027-01-09, at 2b62100, after the carry was added
**No bug found.**

What I tried:
- A separate package drove about 4,900 random games beside a model of my own, which casts rays, and opens a lowering wall only at the tick when it's down. They agreed on 1.8 million ticks, 620,000 carries, 170,000 bearings and ways home, and every memory and surprise. That was on tables of up to 64 by 64, with motors of 1 to 255, in AVX-512, AVX2 and development builds. On tables of up to 600 squares, 75,000 answers from `is_stuck` agreed with trying every pose. None of this is committed.
- Odd input: empty, ragged, CR LF and huge drawings, the least and greatest Int as a square or a motor's time, and editing or forging a Maze, Memory or Layout from outside. Nothing panicked, and nothing bad was accepted.
- README's four programs print what it says, and its advice for a program that mustn't panic proves.
- The demo: 30 seeds for about 35,000 ticks each, odd keys and seeds, a line of 3 million keys, and its own output as input.
- Speed: the lab's batches took about twice README's times here, in much the same proportions, and all are within NOTES.md's limits. Of 7,700 tables made to slow `is_stuck`, none took longer than bench/staircase.stet, which took about 125 ms.

### For the owner to decide
Both are deliberate, and NOTES.md has their rules, but either could spoil a trial. A slash separates rows.

1. **The robot can't always be put back at the start,** which is one of the ticket's two reasons for a carry.
   - On `........`, with the exit at (7, 0) and motors of 1, carry the robot from (0, 0) to (6, 0), add `.#......` and wait twice. A carry back to (0, 0) is refused as `:no_route`, and will be until some later target opens the way.
   - On `......../######.#/######../#######.`, with the exit at (7, 3) and motors of 2, carry the robot to the exit, facing south. Add 100 targets that close and open (7, 0) in turn, and wait. A carry to (0, 0), facing east, is refused as `:could_catch_a_wall` after each of the first 200 ticks. Each target begins in the tick that the last one ends, so the walls never rest, and no call pauses the series. A lab that needs the carry has to add its targets one at a time.
2. **"Could see" counts walls that the camera can't see.** The table is `......###/#####..##/######..#/#######..`, the robot and the exit are at (0, 0), and the target closes (8, 3). From (0, 0), (1, 0) and (2, 0), the view ends at (7, 1).
   - With motors of 1, face west and wait, which starts the wall. A carry to the same square, facing east, is refused as `:could_catch_a_wall`. It's the same if the staircase goes on to (63, 58).
   - With motors of 2, face east and wait. The change is held as `:in_sight` and the maze is stuck, so a lab would cancel a change that it could have made unseen.
