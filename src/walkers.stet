// A walker, and how it follows its route.

import ./geometry { Body, Point, Vector, cell_size }
import ./passages { Passages }
import ./steering { Mover }
import ./trips { Trip, Turn }

// Names a walker. A crowd counts up from 0, and never uses a number twice.
pub type WalkerId = Int

pub data Walker {
  id: WalkerId,
  body: Body,
  speed: Int,
  velocity: Vector = Vector.zero(),
  trip: Trip? = none,
}

// How many blocks of its route a walker looks along for a straight line.
const sight = 6

// A straight line is tested against the walls in pieces of this length.
const sight_piece = F64(cell_size) / 3.0

pub fn Walker.is_at_goal(self) -> Bool { @trip is some(trip) and trip.distance_left() == some(0) }

pub fn Walker.move_to(edit self, target: Point, passages: Passages) {
  @velocity = @body.center.offset_to(target)
  @body.center = target
  if edit @trip is some(trip) { trip.move_to(target, passages) }
}

pub fn Walker.set_turn(edit self, turn: Turn) {
  edit trip = @trip else panic("only a walker with a goal takes turns")
  trip.turn = turn
}

// Returns when a waiting walker began to wait, and how far it is from the passage.
pub fn Walker.place_in_line(self) -> (Int, Int) {
  if @trip is some(trip)
      and trip.turn is :waiting(since)
      and trip.distance_to_passage() is some(distance) {
    return (since, distance)
  }

  panic("the walker is waiting")
}

// Returns the walkers' indexes, by right of way.
pub fn by_right_of_way(walkers: [Walker]) -> List<Size> {
  precedences = walkers.map(walker => walker.precedence())
  List.filled_by(walkers.size, index => Size(index)).sorted_by(index => precedences[index])
}

// Those in a passage go first, and those who are standing anyway go last. Among equals, whoever has
// less far to go is first. Going first only brings it nearer, so two don't keep swapping that
// right.
fn Walker.precedence(self) -> (Int, Int) {
  trip = @trip else return (3, 0)
  distance = trip.distance_left() else return (3, 0)
  crossing = trip.crossing else return (1, distance)
  match trip.turn {
    :admitted => (0, distance - crossing.exit)
    :approaching => (1, distance)
    :waiting(_) => (2, distance - crossing.entry)
  }
}

// Returns the walker with the velocity that it would take if it were alone. While it waits, it
// stops `standoff` short of the passage. `is_allowed` says whether it may make a straight move.
pub fn Walker.mover(self, standoff: Int, is_allowed: fn(Body, Point) -> Bool) -> Mover {
  var wish = Vector.zero()
  if @trip is some(trip) and not must_stand(trip, standoff) {
    wish = steering.at_most(@body.center.offset_to(waypoint(trip, @body, is_allowed)), @speed)
  }

  Mover { body: @body, speed: @speed, velocity: @velocity, wish }
}

fn must_stand(trip: Trip, standoff: Int) -> Bool {
  trip.distance_left() is none
    or (trip.turn is :waiting(_)
      and trip.distance_to_passage() is some(distance)
      and distance <= standoff)
}

// Returns the last point of the route ahead that's in plain sight. If none is, that's the middle of
// the body's own block, which it can always reach, and from which it can see the next.
fn waypoint(trip: Trip, body: Body, is_allowed: fn(Body, Point) -> Bool) -> Point {
  var block = trip.block
  for _ in 0..sight {
    next = trip.map.next(block) else break
    if not is_in_sight(trip.map.middle_of(next), body, is_allowed) { break }
    block = next
  }

  trip.map.middle_of(block)
}

fn is_in_sight(target: Point, body: Body, is_allowed: fn(Body, Point) -> Bool) -> Bool {
  offset = body.center.offset_to(target)
  pieces = 1 + ((offset.length() / sight_piece).to_int() else panic("the target is near"))
  var reached = body.center
  for piece in 1..=pieces {
    next = body.center.moved(offset * (F64(piece) / F64(pieces)))
    if not is_allowed(body.at(reached), next) { return false }
    reached = next
  }

  true
}
