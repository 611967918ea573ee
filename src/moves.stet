// Turns proposals into moves that are allowed. Nothing here trusts the steering.

import ./floor { Floor }
import ./geometry { Body, Point }
import ./neighbors { Neighbors }
import ./steering { Proposal }

// Says that each body has stayed put, or gone straight to its new place without overlapping a wall.
pub spec fn are_safe_moves(floor: Floor, before: [Body], after: [Body]) -> Bool {
  after.size == before.size and every index, body in before {
    after[index].radius == body.radius
      and (after[index].center == body.center
        or floor.is_clear(body.center, after[index].center, body.radius))
  }
}

// Returns the bodies after each has gone to the first of its targets that keeps it off the walls
// and off the others, and that `may_go` accepts. One that has no such target stays where it is.
pub fn apply(
  floor: Floor,
  bodies: [Body],
  neighbors: Neighbors,
  proposals: [Proposal],
  may_go: fn(Size, Point) -> Bool,
) -> List<Body> {
  claim are_safe_moves(floor, bodies, result)

  var moved = copy bodies

  // Those who chose last are making way for the others, so they move first.
  for proposal in reverse proposals {
    index = proposal.index
    for target in proposal.targets {
      body = bodies[index].at(target)
      if neighbors.of(index).any(near => moved[near.index].overlaps(body)) { continue }
      if floor.allows(bodies[index], target) and may_go(index, target) {
        moved[index] = body
        break
      }
    }
  }

  moved
}
