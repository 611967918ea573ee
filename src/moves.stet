// Turns the walkers' velocities into moves that are allowed.

import ./floor { Floor }
import ./geometry { Point, Vector }
import ./walkers { Walker }

// Returns where each walker ends this step.
pub fn plan(floor: Floor, walkers: [Walker]) -> List<Point> {
  walkers.map(walker => {
    wish = walker.wished_velocity(floor)

    // A slanted move that grazes a corner slides along it instead.
    [wish, Vector { x: wish.x, y: 0.0 }, Vector { x: 0.0, y: wish.y }]
        .map(velocity => walker.body.center.moved(velocity))
        .first_where(target => target != walker.body.center and floor.allows(walker.body, target))
      else walker.body.center
  })
}
