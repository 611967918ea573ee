# Reviews

## 2027-01-07, after the ticket on sizes and speeds
Everything here was run from C, on the library as built from 66c0bf5.

I played tens of thousands of random games with 1 to 30 walkers, doors, new goals and resizes. They checked
speeds, `no_route` and `shut_out` against a plain search, that closing doors shut, and that everyone arrives or
is reported. I also tried the least and greatest numbers in the calls and settings, goals beside a gate, resizing
a blocked walker, 500 walkers in mazes of 1,000 cells a side, and README.md's two examples. I found three bugs.

The *hall* is 64 by 21 cells, with a wall down column 32 but for rows 10 and 11. Unless it says otherwise, the
quota is 8, the patience is 200, walkers have radius 300 and speed 100, and each is removed when it arrives.

### Bugs
**1. Shutting a door can abort the game when `admissions_per_turn` is `INT64_MAX`.**
- Input: the hall, with `max_radius` 300 and that quota. Name cell (32, 11) as a door. Add walkers at
  (32200, 10500), (32900, 10500) and (35500, 10500), and send them to columns 0, 63 and 0. Shut the door, and step.
- Right answer: all three arrive, as they do by step 354 with a quota of 1,000,000. `new` accepts this quota, the
  header only asks for at least 1, and it's the natural way to say "no limit".
- What it did: the process aborted before anyone arrived, with `doorways: Overflow at src/grants.stet:49`. With
  this quota, over 80 of 1,500 random games with 12 walkers and doors aborted. A game with 30 walkers aborted with
  `Overflow at src/handover.stet:89` instead.

**2. A walker whose goal is just past a gate loses its turn when its width changes, though it goes the same way.**
- Input: the hall, with `max_radius` 600. Add walkers at (29500, 11000) and (27500, 11000), sent to column 33, and
  one at (38500, 11000), sent to column 0. After step 10, walker 0 is `admitted`. Give it radius 600.
- Right answer: it stays `admitted`, as it does if the goal is column 34. The ticket and NOTES.md say that it keeps
  its turn if it still goes the same way. NOTES.md makes a goal a direction of its own only if it's inside the
  passage, and column 33 isn't.
- What it did: walker 0 was `walking` at once, and `waiting` from step 11. Walker 1 went past it and arrived in
  step 56. Walker 0 arrived in step 76, against step 40 for the farther goal.
- Shrinking does it too. Start walkers 0 and 1 with radius 600, with walker 0 at (30500, 11000), and give it radius
  300 after step 16. It's then `waiting` in the middle of the gate, at (32100, 11000).
- It shows with no `resize` as well. With only the first two walkers, and walker 1 of radius 600, that one is
  `waiting` after step 1, although both go east to the same goal and nobody is opposite.

**3. A `stuck` walker is told again when its width changes.**
- Input: a floor of 16 by 7 cells whose columns 10 to 15 are wall but for rows 2 and 3, with `max_radius` 1000. Add
  a walker at (4000, 3000), and send it to rows 2 and 3 of column 15. Plug that dead end with three walkers that
  have radius 1000, speed 1 and no goal, at x = 11000, 13000 and 15000 and y = 3000. After every tenth step, try
  to give walker 0 its other radius, 600 or 300. Run 6,000 steps.
- Right answer: one `stuck`, as there is with either radius left alone. NOTES.md says that one that's `stuck` isn't
  told again for a new size, and README.md that it isn't told twice.
- What it did: seven, in steps 283, 825, 2535, 3071, 5004, 5471 and 5889. It had reached x = 9877 by the first, and
  never got past 9894. A single change to 600, once step 500 is done, gives a second report too, in step 753.

### Gaps for the owner to decide
- **Two walkers can block each other for thousands of steps at a small dead end.** README.md warns of a full one,
  but this has just one goal in it. On the floor below, `max_radius` and both radii are 1000. One walker at
  (8000, 5000) is sent to cell (14, 3), and one at (11000, 4000) to cell (17, 4). Alone they take 58 and 132 steps.
  Together the first pushes the second into the dead end again and again, and they take 4,636 and 4,699. Both are
  reported as `stuck`. A handful of the random games still had such a jam after 8,000 steps.
  ```
  ......####...........
  ......#########......
  ......#########......
  ......####......#####
  .....................
  ..............#......
  .........##..##......
  .........##..##......
  .....................
  .....................
  .....................
  .....................
  .................##..
  ```
- **A walker that's slowed to a crawl keeps an empty door for as long as it takes.** In the hall with a gap in row
  10 alone and `max_radius` 300, send one from (27500, 10500) to column 63, and one from (37500, 10500) to column 0.
  After step 1, give the first speed 1. The second waits until step 6,402, against step 66, and nobody is reported.
  That follows from "a change of speed never costs a turn", but a game may well use speed 1 to mean "pause".
