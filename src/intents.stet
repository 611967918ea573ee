// Works out what each walker wants to do in a step, and who has the right of way.

import math { tau }
import random
import ./access
import ./doors { Doors }
import ./floor { Floor }
import ./geometry { Body, Point, Vector, cell_size }
import ./ladder { stalls_to_back_off, stalls_to_stir_others, stalls_when_pinned }
import ./neighbors { Neighbor, Neighbors }
import ./passages { Passages }
import ./routes { DistanceMap }
import ./steering { Mover }
import ./traffic { Traffic }
import ./trips { Trip }
import ./walkers { Walker }

// How many blocks of its route a walker looks along for a straight line.
const sight = 6

// A straight line is tested against the walls in pieces of this length.
const sight_piece = F64(cell_size) / 3.0

// All that can stop a walker, other walkers aside.
pub data Terrain { floor: read Floor, doors: read Doors, traffic: read Traffic }

fn Terrain.passages(self) -> read Passages { @traffic.passages }

// Returns whether a body on this trip may make a straight move.
pub fn Terrain.allows(self, trip: Trip?, body: Body, target: Point) -> Bool {
  @floor.allows(body, target)
    and @doors.allow(body, target)
    and access.allows(@passages(), trip, body, target)
}

// Returns each walker with the velocity that it wishes for.
pub fn movers(walkers: [Walker], neighbors: Neighbors, terrain: Terrain) -> List<Mover> {
  List.filled_by(walkers.size, index => {
    walker = walkers[index]
    near = neighbors.of(index)
    wish = go_on_out(walker, near, walkers, terrain)
      else own_wish(walker, terrain)
      else shuffle(walker, near, walkers)
      else go_ahead(walker, near, walkers, terrain)
      else Vector.zero()

    Mover { body: walker.body, speed: walker.speed, velocity: walker.velocity, wish }
  })
}

// Returns the walkers' indexes, by right of way.
pub fn by_right_of_way(walkers: [Walker], passages: Passages) -> List<Size> {
  precedences = walkers
    .map(walker => precedence(walker, passages))
    .map(((rank, distance)) => (Int(rank), distance))
  List.filled_by(walkers.size, index => Size(index)).sorted_by(index => precedences[index])
}

// The earlier of these has the right of way. One that's `through_door` is in a closing door, and on
// its route. One that's `getting_clear` is leaving such a door with no route, or is pinned in the
// mouth of a passage.
type Rank = through_door | getting_clear | admitted | walking | in_line | standing | giving_way

// Within a rank, whoever has less far to go is first. Going first only brings it nearer, so two
// don't keep swapping that right.
fn precedence(walker: Walker, passages: Passages) -> (Rank, Int) {
  if walker.exit is not none { return (:getting_clear, 0) }

  trip = walker.trip else return (:standing, 0)
  distance = trip.distance_left() else return (:standing, 0)
  if tactic(walker) is :give_way { return (:giving_way, distance) }
  if not walker.doorway.is_empty() and not trip.turn.is_kept_out() {
    return (:through_door, distance)
  }

  if is_pinned_in_mouth(trip, passages) { return (:getting_clear, distance) }
  crossing = trip.crossing else return (:walking, distance)
  if trip.turn.stage is :admitted { return (:admitted, distance - crossing.exit) }
  if walker.is_in_line() { (:in_line, distance - crossing.entry) } else { (:walking, distance) }
}

// Those who are let in next can push a walker back to the passage that it has just come through.
fn is_pinned_in_mouth(trip: Trip, passages: Passages) -> Bool {
  trip.turn.has_crossed
    and trip.turn.stage is :approaching
    and trip.turn.progress.stalls() >= stalls_when_pinned
    and passages.has_any(trip.block.shifted(-1, -1).block(trip.map.span + 2))
}

// Returns the velocity that a walker would take if it were alone, or none if it would stand.
fn own_wish(walker: Walker, terrain: Terrain) -> Vector? {
  if walker.exit?.nearest(walker.body.center) is some((way, _)) {
    return follow(walker, way.map, terrain)
  }

  trip = try walker.trip
  if trip.distance_left() is none { return none }

  // Nobody stops to wait in a closing door, if it can get out of it first.
  may_wait = walker.doorway.is_empty()
  if may_wait and terrain.traffic.holds_back(trip) {
    return retreat(walker, trip, terrain.passages())
  }

  // A walker in line slows to a stop, about its own width short of the one ahead.
  pace = if may_wait and trip.turn.place is :behind(gap) {
    min(gap / F64(walker.body.radius) - 1.5, 1.0)
  } else {
    1.0
  }

  if pace <= 0.0 { return none }

  onward = follow(walker, trip.map, terrain) * pace
  match tactic(walker) {
    :press_on | :give_way => onward
    :back_off => onward * -1.0
    :sidestep(side) => Vector { x: -onward.y, y: onward.x } * side
  }
}

// A walker that was inside a passage when it changed needs no turn to go on, unless it meets one
// who has a turn.
fn go_on_out(
  walker: Walker,
  neighbors: [Neighbor],
  walkers: [Walker],
  terrain: Terrain,
) -> Vector? {
  trip = try walker.trip
  if not trip.turn.is_going_out { return none }
  if not terrain.passages().overlaps((try trip.crossing).passage, walker.body.bounds().cells()) {
    return none
  }

  go_ahead(walker, neighbors, walkers, terrain) else follow(walker, trip.map, terrain)
}

// A waiting walker that's right in front of a passage backs away from it.
fn retreat(walker: Walker, trip: Trip, passages: Passages) -> Vector? {
  if (try trip.distance_to_passage()) >= cell_size { return none }

  back = trip.map.middle_of(try trip.map.next(trip.block)).offset_to(trip.map.middle_of(trip.block))
  if passages.has_any(walker.body.sweep(walker.body.center.moved(back)).cells()) { return none }

  steering.at_most(back, walker.speed)
}

// A walker that stands in a passage can't step aside. So it goes ahead of whoever has been admitted
// there, along that one's route, which takes it round bends that it couldn't be crowded round.
fn go_ahead(walker: Walker, neighbors: [Neighbor], walkers: [Walker], terrain: Terrain) -> Vector? {
  if not terrain.passages().has_any(walker.body.bounds().cells()) { return none }

  for near in neighbors {
    trip = walkers[near.index].trip else continue
    if trip.turn.stage is not :admitted { continue }
    distance = trip.map.distance(trip.map.block_at(walker.body.center)) else continue
    if 0 < distance <= (try trip.distance_left()) { return follow(walker, trip.map, terrain) }
  }

  none
}

// Returns the velocity that takes a walker along a map's route.
fn follow(walker: Walker, map: DistanceMap, terrain: Terrain) -> Vector {
  target = waypoint(map, walker.body, (body, to) => terrain.allows(walker.trip, body, to))
  steering.at_most(walker.body.center.offset_to(target), walker.speed)
}

// Right of way can't help a walker that has pinned another in a corner. So one that has stalled
// tries something else each time it stalls again. The choice looks random, so that neighbors
// differ.
type Tactic = press_on | give_way | back_off | sidestep(F64)

// Two who push each other in and out of passages never stall, since their turns keep changing. So
// coming out of a passage this often without getting closer counts as a jam too.
const repeats_in_a_jam = 6

fn tactic(walker: Walker) -> Tactic {
  repeats = walker.trip?.turn.repeats else 0
  if walker.stalls() == 0 and repeats < repeats_in_a_jam { return :press_on }

  var dice = random.stream(walker.id, walker.setbacks + repeats)
  match dice.below(8) {
    0 => :sidestep(1.0)
    1 => :sidestep(-1.0)
    2 | 3 => :give_way
    4 if may_back_off(walker) => :back_off
    else => :press_on
  }
}

// A walker that's admitted may have shut another in, against a passage that's closed to that one.
fn may_back_off(walker: Walker) -> Bool {
  walker.trip?.turn.stage == some(:admitted) and walker.stalls() >= stalls_to_back_off
}

// A standing walker may be the one that's pinned. So while someone right beside it keeps stalling,
// it tries one direction after another.
fn shuffle(walker: Walker, neighbors: [Neighbor], walkers: [Walker]) -> Vector? {
  for near in neighbors {
    if near.gap > F64(walker.body.radius) { break }
    other = walkers[near.index]
    if other.stalls() < stalls_to_stir_others { continue }

    var dice = random.stream(walker.id, other.setbacks)
    angle = tau * dice.float()
    return Vector { x: angle.cos(), y: angle.sin() } * F64(walker.speed)
  }

  none
}

// Returns the last point of the route ahead that's in plain sight. If none is, that's the middle of
// the body's own block, which it can always reach, and from which it can see the next.
fn waypoint(map: DistanceMap, body: Body, can_move: fn(Body, Point) -> Bool) -> Point {
  var route = [map.block_at(body.center); sight + 1], last = 0
  while last < sight and map.next(route[last]) is some(next) {
    last += 1
    route[last] = next
  }

  map.middle_of(
    route[1..=last].last_where(block => is_in_sight(map.middle_of(block), body, can_move))
      else route[0]
  )
}

fn is_in_sight(target: Point, body: Body, can_move: fn(Body, Point) -> Bool) -> Bool {
  if can_move(body, target) { return true }

  offset = body.center.offset_to(target)
  pieces = 1 + ((offset.length() / sight_piece).to_int() else panic("the target is near"))
  var reached = body.center
  for piece in 1..=pieces {
    next = body.center.moved(offset * (F64(piece) / F64(pieces)))
    if not can_move(body.at(reached), next) { return false }
    reached = next
  }

  true
}
