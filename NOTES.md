# Notes
README.md explains the words that are used here.

## Rules that must always hold
1. No walker crosses a wall, or overlaps one.
2. No walker is routed through a gap narrower than its body.
3. A narrow passage is granted to one direction at a time, and nobody on the way to a goal walks into
   it out of turn, however the doors change.
4. A grant ends after its set number of admissions if anyone waits opposite. Once a walker waits opposite,
   no more than that number enter the passage before the grant passes on.
5. Each arrival is reported exactly once. A door never costs a walker its trip.
6. Walkers don't overlap each other after any call.
7. Groups that meet at a door get through it. A walker that others keep from going on is reported as
   stuck, however often its goal moves or its size changes. One that's alone never is.
8. Nobody who's held for a room is passed over for good by those who came later.
9. No door shuts on a walker, and nobody enters one that's closing or shut.
10. A change of speed alone never costs a walker its goal, its turn or its place in line.
11. No setting that's accepted makes a call abort.
12. Walkers who go the same way through a passage never count as opposite, whatever their widths.
13. Nobody in a moving queue is reported as stuck, or passed over for good, however long it is and whether or
    not anyone waits opposite.

## Other rules
### Bodies and trips
- The same calls give the same positions.
- A body is a disc to other walkers, and the square around that disc to walls and doors. It fits a gap exactly
  as wide as itself. A slanted gap between two corners is as wide as its longer side along the grid.
- A step may be up to a unit longer than the speed, from rounding. Between one step and the next, two at top
  speed may graze by about a tenth of their radii together.
- A walker up to a cell wide arrives when its center is in the goal. A wider one arrives when the square of
  cells that it stands on overlaps the goal. Sending a walker to where it stands gives an arrival.
- A trip that's replaced, halted or removed has no event. Giving a walker the goal that it has changes nothing.
- Routes ignore crowds, so a walker waits at the nearest door even if another is free. A route only depends on
  a walker's size by its width in whole cells.
- A walker that a new goal or width leaves with no route gets `no_route` or `shut_out` in the next step. One
  that was shut out, and still is when that step begins, isn't told again for a new width.
- `resize` refuses a bad id, radius and speed in that order, and then a wall, the edge or a door before another
  walker. A walker may grow in a closing door or a passage that it's already in. It may grow into a passage
  without a turn only if it has no goal or is shut out.

### Passages and directions
- A small room between two narrow doors, or a corner cell that two doors share, makes them one passage.
- A direction is the mouth that a walker will leave by, or its goal if that's inside the passage. A wide
  walker that will reach a goal outside before it's clear of the passage goes by the mouth on that goal's
  side. All other directions are opposite. Two openings with a pillar between them are two mouths. Walkers
  who go different ways round a pillar to one mouth can still meet, and one is pushed round the other way.
- A walker that has no goal or is shut out holds no turn and isn't waiting opposite. It may be crowded into a
  passage, and doesn't count toward the quota.
- A walker that stands in a passage goes out ahead of those admitted. Where one stride overlaps two passages, a
  turn at one lets a walker brush the other.
- A walker that's pushed back to a passage that it has come through gets the right of way, once it has got no
  closer for as long as it takes to walk 6 cells.

### Lines and grants
- A walker asks for its turn a few cells before a passage. If a line stops it farther back, it shows as
  `walking`, and asks when it would have got there. Slowing down doesn't put that off, and speeding up can bring
  it forward. Over 64 cells from the passage it doesn't ask at all, but it's in that line once it has come up
  behind someone who is, going the same way.
- The next in line goes when those who are on their way ahead of it wouldn't cover the floor in front of the
  door, which is about a dozen at a door of one cell. One that has been put or pushed in the passage doesn't
  wait for that.
- When an admitted walker near the passage has got no closer for as long as it takes to walk 12 cells, the line
  goes one at a time. It does so until that walker gets closer, or has had the time to walk 60.
- Admissions count from the start of a grant, even those made before anyone waited opposite. A grant also
  passes on early if its own direction has nobody left.
- In a recall, the quota of those outside the passage who keep their turns are the nearest. The rest haven't
  lost a turn. Those whose bodies overlap the passage go on, and those who are just past it may be let go early.
- If everyone admitted has got no closer for as long as it takes to walk 9 cells, and someone waits opposite,
  the grant passes on although the passage isn't clear. Those who aren't through have lost a turn, and go to
  the back of the line.
- A walker that has to cross a room to another passage within 64 cells is `held` short of the passage that
  leads there while the room is full. That's when a fifth of it is taken by those who have yet to leave it or
  are on their way in. Places go to the longest wait, and each way out always has one for a walker from
  outside. If all who are bound for that way out are held too, a room that's at least as full goes on. A `held`
  walker doesn't wait opposite, or the room could never empty.

### Keeping a turn
- A walker holds a passage until it's a body's width past it, or is removed or halted. After a new goal, a new
  size, a push or a door, it keeps its turn or its place in line if it still goes the same way through its next
  passage, and no door has changed that passage's cells or mouths. A new size also leaves it its turn at a
  passage that it's just leaving. Otherwise it asks again, and hasn't lost a turn.
- A walker that asks again keeps the time when it first asked, until it gets through a passage. That holds
  after a push or a door, even one that shut it out. After a new goal it only holds if that goal is cut off.
  After a new width it only holds at the same passage, or if the walker was or is cut off.
- A grant keeps its count whatever the doors do, so that a door that keeps moving can't renew the quota. Where
  a door has changed a passage, those who had a turn get it back at once if they still go the way of its grant.
  Those inside go on out, and show as `waiting` if they're past the quota or going against the grant. One that
  meets an admitted walker face to face backs out ahead of it.

### Being stuck
- A walker is `stuck` when it has got no closer for its patience, on top of the time that it takes to walk 3
  cells. The report waits until it has a neighbor, or is kept out of a passage. It keeps trying, and is only
  reported again after it has got closer, its line has moved, or it has a new goal.
- The count starts afresh for a walker that had no goal or was shut out, and for one that has been reported and
  gets a new goal. It carries on through any other new goal, and any new size or speed.
- After a new goal, a walker has got closer when it's in a cell nearer to the goal of the moment and half a cell
  from where it last got closer, or when it has walked a whole cell freely toward its goals. After a new width,
  it has to be over a cell nearer than where it last got closer. After any new size, one that has been reported
  has to be over two cells nearer.
- A wait doesn't count while the walker's passage is being crossed, nor for a `held` one while the room's way
  out is. So a penned walker that's in a line may have to wait for its turn before it's reported. The excuse
  has these limits:
  - One that has lost two turns without getting closer has none.
  - One that isn't waiting for a turn is only excused until those have gone who had asked when it last got
    closer, or was admitted. Once an admitted one has got no nearer to the passage for as long as it takes to
    walk 120 cells, none who asked after it count. That's at its own speed, or that of the slowest who's crossing.
  - One that's over 64 cells back needs someone to follow. It's excused until all have gone who asked before it
    could have finished its trip, from where it last got closer.

### Closing doors
- Those in a closing door have the right of way, and walk out along their routes. One that has no goal or no
  way on takes the nearest open side, and tries the next if it gets nowhere for as long as it takes to walk 9
  cells. One that has left can't go back in, even if it was pushed out on the wrong side.
- A door stays `closing` for as long as someone can't get out of it: when no side is open, or its route leads
  straight into a passage where it has to wait for a turn.
- Opening a shut door and shutting it again before a step gives another `door_shut`.
- A walker that's shut out stands and makes way, and is never `stuck`. Its status changes in the step after a
  way opens.
