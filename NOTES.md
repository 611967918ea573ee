# Notes

## Open questions about the spec
None.

## Rules that must always hold
1. No walker crosses a wall, or overlaps one.
2. No walker is routed through a gap narrower than its body.
3. A narrow passage is granted to one direction at a time, and nobody on the way to a goal walks into
   it out of turn, however the doors change.
4. A grant ends after its set number of admissions if anyone waits opposite. Once a walker waits opposite,
   no more than that number enter the passage before the grant passes on.
5. Each arrival is reported exactly once. A door never costs a walker its trip.
6. Walkers don't overlap each other after any call.
7. Groups that meet at a door get through it. A walker that others keep from going on is reported as
   stuck, however often its goal moves or its size changes. One that's alone never is.
8. Nobody who's held for a room is passed over for good by those who came later.
9. No door shuts on a walker, and nobody enters one that's closing or shut.
10. A change of speed alone never costs a walker its goal, its turn or its place in line.
11. No setting that's accepted makes a call abort.
12. Walkers who go the same way through a passage never count as opposite, whatever their widths.
13. Nobody in a moving queue is reported as stuck, or passed over for good, however long it is and whether or
    not anyone waits opposite.

## Other rules
- A `held` walker doesn't wait opposite. The room could never empty if it did.
- The callback must not use the crowd. Nothing stops a game that does.
- Floor less than five times `max_radius` wide is too narrow to share, even for two smaller walkers.
- A walker that has arrived stays, and makes way, until the game removes it or gives it another goal.
- Walls don't change. Only doors do.
- A wait has no limit while its line is moving. A penned walker that's in a line may have to wait for its turn
  before it's reported.
- A body is a disc to other walkers, and the square around that disc to walls. It fits a gap exactly as
  wide as itself. A slanted gap between two corners is as wide as its longer side along the grid.
- A radius is at most 4 cells. A step may be up to a unit longer than the speed, from rounding.
  Between one step and the next, two at top speed may graze by about a tenth of their radii together.
- A walker up to a cell wide arrives when its center is in the goal. A wider one arrives when the square
  of cells that it stands on overlaps the goal.
- A trip that's replaced, halted or removed has no event. Sending a walker to the goal that it has
  changes nothing, and sending it to where it stands gives an arrival.
- A walker that would have no route with every door open gets `no_route` in the next step, and loses its
  goal. One that's `stuck` keeps trying, and is reported again only after it has got closer, its line has
  moved, or it has a new goal.
- A new goal doesn't start a walker's patience again, unless it had no goal or has been reported. It has
  got closer when it's in a cell nearer to the goal of the moment, and half a cell from where it last got
  closer, or when it has walked a whole cell freely toward its goals.
- A report of `stuck` waits until the walker has a neighbor, or is kept out of a passage.
- Routes ignore crowds, so a walker waits at the nearest door even if another is free.
- A direction is the mouth that a walker will leave by, or its goal if that's inside the passage. A wide
  walker that will reach a goal outside before it's clear of the passage goes by the mouth on that goal's
  side. All other directions are opposite. Two openings with a pillar between them are two mouths. Walkers
  who go different ways round a pillar to one mouth can still meet, and one is pushed round the other way.
- A small room between two narrow doors, or a corner cell that two doors share, makes them one passage.
- A walker asks for its turn a few cells before a passage. If a line stops it farther back, it asks when
  it would have got there, and until then shows as `walking`. Walkers are admitted in the order of asking.
- A walker that's over 64 cells from a passage doesn't ask until it's nearer. It's in that passage's line once it
  has come up behind someone who is, going the same way. While it has someone to follow, it's excused from `stuck`
  until all have gone who asked before it could have finished its trip, from where it last got closer.
- A line is admitted a few at a time, with or without anyone opposite, and the rest show as `waiting`. The next
  goes when those who are on their way ahead of it wouldn't cover the floor in front of the door, which is
  about a dozen at a door of one cell. One that has been put or pushed in the passage doesn't wait for that.
- When an admitted walker near the passage has got no closer for as long as it takes to walk 12 cells, the line
  goes one at a time. It does so until that walker gets closer, or has had the time to walk 60.
- A walker holds a passage until it's a body's width past it, or is removed or halted, or is sent, resized
  or pushed so that its route takes another way. A new goal that lies the same way keeps its turn or its
  place in line.
- A walker that's pushed back to a passage that it has come through gets the right of way, once it has got no
  closer for as long as it takes to walk 6 cells.
- A walker that has to cross a room to another passage within 64 cells is `held` short of the passage
  that leads there while the room is full. That's when a fifth of it is taken by those who have yet to leave
  it or are on their way in. Places go to the longest wait, and each way out always has one for a walker
  from outside. If all who are bound for that way out are held too, a room that's at least as full goes
  on. Being held doesn't count toward `stuck` while the room's way in or out is being crossed.
- A walker that's pushed onto another route keeps the time when it first asked, until it gets through a
  passage.
- Admissions count from the start of a grant, even those made before anyone waited opposite. A grant also
  passes on early if its own direction has nobody left.
- While someone waits opposite, only a quota of those outside the passage keep their turns, the nearest
  first. The rest go from `admitted` back to `waiting`, in their old places in line, and that isn't a lost
  turn. Those whose bodies overlap the passage go on, and those who are just past it may be let go early.
- If everyone admitted has got no closer for as long as it takes to walk 9 cells, and someone waits
  opposite, the grant passes on although the passage isn't clear. Those who aren't through go to the
  back of the line. One that loses two turns without getting closer is reported as stuck after its
  patience, even while others get through.
- A walker that isn't waiting for a turn is only excused from `stuck` until those have gone who had asked for the
  passage when it last got closer, or was admitted. Latecomers who pass it don't count. Once an admitted one
  has got no nearer to the passage for as long as it takes to walk 120 cells, nor do any who asked after it.
  That's at its own speed, or that of the slowest who's crossing.
- A walker that has no goal or is shut out may be crowded into a passage, and doesn't count toward the
  quota. One that stands in a passage goes out ahead of those admitted. Where one stride overlaps two
  passages, a turn at one lets a walker brush the other.
- The same calls give the same positions.
- A body is a square to a door, as to a wall. A walker that has left a closing door can't go back in, even
  if it was pushed out on the wrong side.
- Those in a closing door have the right of way, and walk out along their routes. One that has no goal or
  no way on takes the nearest open side, and tries the next if it gets nowhere for as long as it takes to
  walk 9 cells.
- A door stays `closing` for as long as someone can't get out of it: when no side is open, or its route
  leads straight into a passage where it has to wait for a turn.
- Opening a shut door and shutting it again before a step gives another `door_shut`.
- A walker that's shut out stands and makes way. It holds no turn, isn't waiting opposite and is never
  `stuck`. Its status changes in the step after a way opens, and its patience starts afresh.
- At a passage whose cells and mouths a door hasn't changed, the count of admissions carries on, and a
  walker that still goes the same way keeps its turn or its place in line. At one that has changed, walkers
  ask again. Whoever asks again keeps the time when it first asked, even after being shut out, and hasn't
  lost a turn.
- Those who had a turn at a passage that has changed get it back at once, if they still go the way of its
  grant. The grant keeps its count, so that a door that keeps moving can't renew the quota.
- Those inside a passage that has changed go on out. They show as `waiting` if they're past the quota or
  going against the grant. One that meets an admitted walker face to face backs out ahead of it.
- `resize` takes effect at once, and moves nobody. Giving a walker the radius and speed that it has changes
  nothing. One that's in a closing door or a passage may grow there, if it fits.
- A walker only grows where there's room. After the refusals for its id, radius and speed, `resize` refuses as
  `add` would: `in_wall` for a wall, the edge or a door that isn't open, and then `occupied` for another walker.
- A walker can't grow into a passage where it has no turn. That gives `occupied` too, unless it has no goal or
  is shut out.
- A walker's route only changes with its width in whole cells. If it's left with none, it gets `no_route` or
  `shut_out` in the next step. One that was shut out, and still is when that step begins, isn't told again.
- A walker that's resized keeps its turn or its place in line if it still goes the same way through its next
  passage, and its turn at one that it's just leaving. If it goes another way it asks again. It keeps the time
  when it first asked if that's at the same passage, or if it had been cut off.
- A new size or speed doesn't start a walker's patience again, and one that's `stuck` isn't told again for it.
  After a new width, it has only got closer when it's over a cell nearer than where it last did. After any new
  size, one that has been reported must get over two cells nearer.
- A walker that's far back in a line asks no later for slowing down. If it speeds up, it asks no later than it
  would get there at the new speed.
