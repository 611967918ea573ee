// A walker, and how it follows its route.

import ./floor { Floor }
import ./geometry { Body, Point, Vector, cell_size }
import ./routes { DistanceMap }
import ./steering { Mover }

// Names a walker. A crowd counts up from 0, and never uses a number twice.
pub type WalkerId = Int

pub data Walker {
  id: WalkerId,
  body: Body,
  speed: Int,
  velocity: Vector = Vector.zero(),
  trip: Trip? = none,
}

// Walkers with the same goal and span share a map, which is freed when the last of their trips
// ends.
pub data Trip { map: Frozen<DistanceMap> }

// How many blocks of its route a walker looks along for a straight line.
const sight = 6

// A straight line is tested against the walls in pieces of this length.
const sight_piece = F64(cell_size) / 3.0

// Returns the length of the walker's route, or none if it has no goal or no way there.
fn Walker.distance_left(self) -> Int? {
  trip = try @trip
  trip.map.distance(trip.map.block_at(@body.center))
}

pub fn Walker.is_at_goal(self) -> Bool { @distance_left() == some(0) }

pub fn Walker.move_to(edit self, target: Point) {
  @velocity = @body.center.offset_to(target)
  @body.center = target
}

pub fn Walker.mover(self, floor: Floor) -> Mover {
  Mover { body: @body, speed: @speed, velocity: @velocity, wish: @wished_velocity(floor) }
}

// Returns the walkers' indexes, by right of way.
pub fn by_right_of_way(walkers: [Walker]) -> List<Size> {
  precedences = walkers.map(walker => walker.precedence())
  List.filled_by(walkers.size, index => Size(index)).sorted_by(index => precedences[index])
}

// Whoever is nearer to its goal has the right of way. Going first only brings it nearer, so two
// walkers don't keep swapping that right.
fn Walker.precedence(self) -> (Int, Int) {
  if @distance_left() is some(distance) { (0, distance) } else { (1, 0) }
}

// Returns the velocity that the walker would take if it were alone.
fn Walker.wished_velocity(self, floor: Floor) -> Vector {
  trip = @trip else return Vector.zero()
  steering.at_most(@body.center.offset_to(waypoint(trip.map, @body, floor)), @speed)
}

// Returns the last point of the route ahead that's in plain sight. If none is, that's the middle of
// the body's own block, which it can always reach, and from which it can see the next.
fn waypoint(map: DistanceMap, body: Body, floor: Floor) -> Point {
  var block = map.block_at(body.center)
  if map.distance(block) is none { return body.center }
  for _ in 0..sight {
    next = map.next(block) else break
    if not is_in_sight(map.middle_of(next), body, floor) { break }
    block = next
  }

  map.middle_of(block)
}

fn is_in_sight(target: Point, body: Body, floor: Floor) -> Bool {
  offset = body.center.offset_to(target)
  pieces = 1 + ((offset.length() / sight_piece).to_int() else panic("the target is near"))
  var reached = body.center
  for piece in 1..=pieces {
    next = body.center.moved(offset * (F64(piece) / F64(pieces)))
    if not floor.allows(body.at(reached), next) { return false }
    reached = next
  }

  true
}
