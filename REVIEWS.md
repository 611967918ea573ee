# Reviews

## 2027-01-07, after the ticket on sizes and speeds
Everything here was run from C, on the library as built from 66c0bf5.

I played tens of thousands of random games with 1 to 30 walkers, doors, new goals and resizes. They checked
speeds, `no_route` and `shut_out` against a plain search, that closing doors shut, and that everyone arrives or
is reported. I also tried the least and greatest numbers in the calls and settings, goals beside a gate, resizing
a blocked walker, 500 walkers in mazes of 1,000 cells a side, and README.md's two examples. I found three bugs.

The *hall* is 64 by 21 cells, with a wall down column 32 but for rows 10 and 11. Unless it says otherwise, the
quota is 8, the patience is 200, walkers have radius 300 and speed 100, and each is removed when it arrives.

### Bugs
**1. Shutting a door can abort the game when `admissions_per_turn` is `INT64_MAX`.**
- Input: the hall, with `max_radius` 300 and that quota. Name cell (32, 11) as a door. Add walkers at
  (32200, 10500), (32900, 10500) and (35500, 10500), and send them to columns 0, 63 and 0. Shut the door, and step.
- Right answer: all three arrive, as they do by step 354 with a quota of 1,000,000. `new` accepts this quota, the
  header only asks for at least 1, and it's the natural way to say "no limit".
- What it did: the process aborted before anyone arrived, with `doorways: Overflow at src/grants.stet:49`. With
  this quota, over 80 of 1,500 random games with 12 walkers and doors aborted. A game with 30 walkers aborted with
  `Overflow at src/handover.stet:89` instead.

**2. A walker whose goal is just past a gate loses its turn when its width changes, though it goes the same way.**
- Input: the hall, with `max_radius` 600. Add walkers at (29500, 11000) and (27500, 11000), sent to column 33, and
  one at (38500, 11000), sent to column 0. After step 10, walker 0 is `admitted`. Give it radius 600.
- Right answer: it stays `admitted`, as it does if the goal is column 34. The ticket and NOTES.md say that it keeps
  its turn if it still goes the same way. NOTES.md makes a goal a direction of its own only if it's inside the
  passage, and column 33 isn't.
- What it did: walker 0 was `walking` at once, and `waiting` from step 11. Walker 1 went past it and arrived in
  step 56. Walker 0 arrived in step 76, against step 40 for the farther goal.
- Shrinking does it too. Start walkers 0 and 1 with radius 600, with walker 0 at (30500, 11000), and give it radius
  300 after step 16. It's then `waiting` in the middle of the gate, at (32100, 11000).
- It shows with no `resize` as well. With only the first two walkers, and walker 1 of radius 600, that one is
  `waiting` after step 1, although both go east to the same goal and nobody is opposite.

**3. A `stuck` walker is told again when its width changes.**
- Input: a floor of 16 by 7 cells whose columns 10 to 15 are wall but for rows 2 and 3, with `max_radius` 1000. Add
  a walker at (4000, 3000), and send it to rows 2 and 3 of column 15. Plug that dead end with three walkers that
  have radius 1000, speed 1 and no goal, at x = 11000, 13000 and 15000 and y = 3000. After every tenth step, try
  to give walker 0 its other radius, 600 or 300. Run 6,000 steps.
- Right answer: one `stuck`, as there is with either radius left alone. NOTES.md says that one that's `stuck` isn't
  told again for a new size, and README.md that it isn't told twice.
- What it did: seven, in steps 283, 825, 2535, 3071, 5004, 5471 and 5889. It had reached x = 9877 by the first, and
  never got past 9894. A single change to 600, once step 500 is done, gives a second report too, in step 753.

### Gaps for the owner to decide
- **Two walkers can block each other for thousands of steps at a small dead end.** README.md warns of a full one,
  but this has just one goal in it. On the floor below, `max_radius` and both radii are 1000. One walker at
  (8000, 5000) is sent to cell (14, 3), and one at (11000, 4000) to cell (17, 4). Alone they take 58 and 132 steps.
  Together the first pushes the second into the dead end again and again, and they take 4,636 and 4,699. Both are
  reported as `stuck`. A handful of the random games still had such a jam after 8,000 steps.
  ```
  ......####...........
  ......#########......
  ......#########......
  ......####......#####
  .....................
  ..............#......
  .........##..##......
  .........##..##......
  .....................
  .....................
  .....................
  .....................
  .................##..
  ```
- **A walker that's slowed to a crawl keeps an empty door for as long as it takes.** In the hall with a gap in row
  10 alone and `max_radius` 300, send one from (27500, 10500) to column 63, and one from (37500, 10500) to column 0.
  After step 1, give the first speed 1. The second waits until step 6,402, against step 66, and nobody is reported.
  That follows from "a change of speed never costs a turn", but a game may well use speed 1 to mean "pause".

## 2027-01-07, a second look
Everything here was run from C, on the library as built from e785de7. I looked mostly at large crowds and long runs:
long lines, steady streams, doors of each width, and gates whose leaf keeps moving. I found two bugs.

These showed nothing wrong:
- 72,000 trips by a lone walker, with speeds down to 1 and gaps that it only just fits.
- Over 40,000 random games with radii up to 4000, doors that adjoin, and several calls between steps. None aborted.
- 3,000 games with no `resize`, against 64a7ea8. The positions and events were the same, and so was the time.
- Four crowds on four threads, a check for leaks, `doorways_TRY` with too little memory, and forests and houses
  of 4,096 cells a side.

Unless it says otherwise, `max_radius` is 300, the quota is 8, the patience is 200, and walkers have radius 300 and
speed 100. They start at the centers of cells, given as (column, row), and each is removed when it arrives. `i` counts
from 0, and `/` rounds down. The *hall* is 64 by 21 cells, with a wall down column 32 but for the gaps that are
given. The *crowds* are 100 a side. West walker `i` is at (3 + 2 * (i / 19), 1 + i % 19), and is sent to column 63.
The east ones are their mirror images, and are sent to column 0. They're added by turns, west first.

### Bugs
**1. Walkers in a moving line are reported as `stuck`, if they're over 64 cells from the door.**
- Input: a floor of 200 by 21 cells. Columns 0 to 160 are wall, but for a street along rows 10 and 11 of columns 0
  to 159, and a gap at (160, 10). Add 300 walkers at (155 - i / 2, 10 + i % 2), sent to column 199. Then add 40 at
  (165 + i / 19, 1 + i % 19), sent to rows 10 and 11 of column 159.
- Right answer: no `stuck`. NOTES.md says that a wait "has no limit, and isn't `stuck`, while its line is moving",
  and README.md and the header agree. Someone went through the gap at least every 126 steps, and all 340 arrived by
  step 3,760.
- What it did: 64 reports, about 62 walkers. The first was in step 1,164, for walker 291 at (90255, 10648). All were
  at x below 96000, and nobody nearer the front of the same line was reported. With 240 in the street there were 10.
  A game that removes or sends away those who are stuck would lose the tail of its line.

**2. While a gate's leaf moves in every step, those at the back of its line don't ask for a turn.**
- Input: the hall with gaps in rows 10 and 11, `max_radius` 500, and the crowds. Name (32, 11) as a door. Shut it
  before each odd step, and open it before each even one. Note when each walker first stops being `walking`.
- Right answer: all have asked by about step 273. NOTES.md says that one that a line stops "asks when it would have
  got there". They do with the leaf left open, left shut, or moved in every second step.
- What it did: walker 1 didn't ask until step 2,400. That hurts when others keep joining the line, since they can
  get ahead of it. If each walker is sent back on arriving, and not removed, one goes 5,187 steps without asking,
  against at most 398 with the leaf left open. In a like game with mixed sizes and speeds, one had still not got
  through after 14,697 steps, where the longest trip with the leaf left open took 4,595. None of them was reported.

### Gaps for the owner to decide
- **A crowd with nobody opposite forms no line, and latecomers can pass an admitted walker for many thousands of
  steps.** In the hall with a gap in row 10, add walkers at (28 - i / 19, 1 + i % 19), sent to column 63. With 300
  there are 57 reports of `stuck`, and with 500 there are 313, though the door is busy throughout. With as many
  again coming the other way there are none. Now start with 200, and for each arrival add one more in column 0, in
  rows 1 to 19 by turns. In 20,000 steps 1,992 arrive, so a fair trip would take about 2,000, but one took 18,686.
  NOTES.md allows the reports, and README.md puts no bound on a trip. But the header says that waiting at a passage
  that others are crossing doesn't count, and a crowd that's leaving by one door is an everyday scene.
- **A door that's just wide enough to need no turns can be slower than a narrower one, and gives hundreds
  of reports.** Give the crowds radius 400, with `max_radius` 400. With a gap in row 10 they take 4,109 steps, with no
  report. With gaps in rows 10 and 11 they take 5,214, with 340 reports of `stuck`. With `max_radius` 401, so that
  they take turns there, it's 3,316 and none. At radius 300 the double gap gives 256 reports, and none with
  `max_radius` 401. README.md says to keep `max_radius` as small as you can, and that crowds get through sooner if
  a door is wider. hosts/c/hall.c shows the second by raising `max_radius` to 401.
