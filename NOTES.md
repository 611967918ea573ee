# Notes

## Open questions about the spec
- **When is a passage too narrow to share?** We say: when two of the crowd's largest bodies
  (`max_radius`) don't fit side by side. So in a town with carts, people also take turns at a door
  that two of them could share.
- **What becomes of a walker that has arrived?** It stays, and is nudged aside by those who pass,
  until the game removes it or gives it another goal.

## Rules that must always hold
1. No walker crosses a wall, or overlaps one.
2. No walker is routed through a gap narrower than its body.
3. A narrow passage is granted to one direction at a time, and nobody walks into it out of turn.
4. A grant ends after its set number of admissions if anyone waits opposite.
5. Each arrival is reported exactly once.
6. Walkers don't overlap each other.
7. Groups that meet at a door get through it. A walker that can't go on is reported as stuck.
