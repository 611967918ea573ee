// Turns proposals into moves that are allowed. Nothing here trusts the steering.

import ./access
import ./doors { Doors }
import ./floor { Floor }
import ./geometry { Body, Point, are_apart }
import ./neighbors { Neighbors, lists_all }
import ./passages { Passages }
import ./steering { Proposal }
import ./walkers { Walker, bodies_of }

// Says that each body has stayed put, or gone straight to its new place without overlapping a wall.
pub spec fn are_safe_moves(floor: Floor, before: [Body], after: [Body]) -> Bool {
  after.size == before.size and every index, body in before {
    after[index].radius == body.radius
      and (after[index].center == body.center
        or floor.is_clear(body.center, after[index].center, body.radius))
  }
}

pub spec fn are_lawful_moves(passages: Passages, walkers: [Walker], after: [Body]) -> Bool {
  after.size == walkers.size and every index, walker in walkers {
    access.is_lawful(passages, walker.trip, walker.body, after[index].center)
  }
}

pub spec fn keep_out_of(doors: Doors, before: [Body], after: [Body]) -> Bool {
  after.size == before.size
    and every index, body in before { doors.is_lawful(body, after[index].center) }
}

spec fn is_step(before: Body, after: Body) -> Bool {
  after.radius == before.radius
    and -before.radius <= after.center.x - before.center.x <= before.radius
    and -before.radius <= after.center.y - before.center.y <= before.radius
}

spec fn are_steps(before: [Body], after: [Body]) -> Bool {
  after.size == before.size and every index, body in before { is_step(body, after[index]) }
}

// This is why it's enough to test a move against the neighbors.
proof fn far_bodies_stay_apart(one: Body, other: Body, one_after: Body, other_after: Body) {
  require not one.could_meet(other), is_step(one, one_after), is_step(other, other_after)
  claim other_after.is_apart_from(one_after)

  reach = other_after.radius + one_after.radius
  dx = other_after.center.x - one_after.center.x
  dy = other_after.center.y - one_after.center.y
  if -reach < dx < reach {
    geometry.squares_keep_order(reach, dy)
  } else {
    geometry.squares_keep_order(reach, dx)
  }
}

// Returns the bodies after each has gone to the first of its targets that keeps it off the walls
// and off the others, out of doors that aren't open, and out of passages where it has no turn. One
// that has no such target stays where it is.
pub fn apply(
  floor: Floor,
  doors: Doors,
  passages: Passages,
  walkers: [Walker],
  neighbors: Neighbors,
  proposals: [Proposal],
) -> List<Body> {
  proved require are_apart(bodies_of(walkers)) and neighbors.cover(bodies_of(walkers))
  proved require every walker in walkers { walker.body.radius >= 1 }
  claim are_safe_moves(floor, bodies_of(walkers), result)
  claim keep_out_of(doors, bodies_of(walkers), result)
  claim are_apart(result)
  claim are_lawful_moves(passages, walkers, result)

  bodies = walkers.map(walker => walker.body)
  var moved = copy bodies

  // Those who chose last are making way for the others, so they move first.
  for proposal in reverse proposals {
    invariant are_safe_moves(floor, bodies, moved) and are_steps(bodies, moved) and are_apart(moved)

    index = proposal.index
    for target in proposal.targets {
      if not bodies[index].can_step_to(target) { continue }
      body = bodies[index].at(target)
      if neighbors.of(index).any(near => moved[near.index].overlaps(body)) { continue }
      if floor.allows(bodies[index], target)
          and doors.allow(bodies[index], target)
          and access.allows(passages, walkers[index].trip, bodies[index], target) {
        prove lists_all(neighbors.of(index), bodies, index)
        prove every other in 0..bodies.size {
          other == index or moved[other].is_apart_from(body)
        } by {
          if other != index and not bodies[index].could_meet(bodies[other]) {
            far_bodies_stay_apart(bodies[index], bodies[other], body, moved[other])
          }
        }

        moved[index] = body
        break
      }
    }
  }

  moved
}
