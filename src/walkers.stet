// One walker.

import ./crossings { Direction }
import ./exits { Exit }
import ./floor { Floor }
import ./geometry { Area, Body, Point, Vector, cell_size }
import ./passages { PassageId, Passages }
import ./trips { Trip }
import ./turns { Stage, Ticket }

// Names a walker. A crowd counts up from 0, and never uses a number twice.
pub type WalkerId = Int

pub data Walker {
  id: WalkerId,
  body: Body,
  speed: Int,
  velocity: Vector = Vector.zero(),
  trip: Trip? = none,
  // Counts every stall, so that the walker doesn't try the same ways out of a jam over and over.
  setbacks: Int = 0,
  // The closing doors that it overlapped when the last step began, which its route may cross.
  doorway: List<Area> = [],
  // Its way out of those doors, if it has no route.
  exit: Exit? = none,
}

// Says that nobody has moved, and that nobody has gained, lost or changed a goal.
pub spec fn are_undisturbed(before: [Walker], after: [Walker]) -> Bool {
  after.size == before.size and every index, walker in before {
    after[index].id == walker.id
      and after[index].body == walker.body
      and identical(after[index].trip?.map, walker.trip?.map)
      and after[index].trip?.block == walker.trip?.block
      and (after[index].trip?.has_way == some(true) or walker.trip?.has_way != some(true))
  }
}

// Says that nobody has moved, and that each has the goal that it had, though maybe another route.
pub spec fn keep_their_goals(before: [Walker], after: [Walker]) -> Bool {
  after.size == before.size and every index, walker in before {
    after[index].id == walker.id
      and after[index].body == walker.body
      and after[index].keeps_goal_of(walker)
  }
}

// Says that the walker has the same goal, and is still known to have a way there if it was.
pub spec fn Walker.keeps_goal_of(self, before: Walker) -> Bool {
  @trip?.map.goal == before.trip?.map.goal
    and (@trip?.has_way == some(true) or before.trip?.has_way != some(true))
}

// Says that nobody has moved, and that only this walker's trip can have changed.
pub spec fn leaves_others_alone(id: WalkerId, before: [Walker], after: [Walker]) -> Bool {
  after.size == before.size and every index, walker in before {
    after[index].id == walker.id
      and after[index].body == walker.body
      and (walker.id == id or identical(after[index], walker))
  }
}

// Says that each walker has the same turn at the same crossing as before, or else none.
pub spec fn gain_no_turns(before: [Walker], after: [Walker]) -> Bool {
  after.size == before.size
    and every index, walker in before { after[index].gained_no_turn(walker) }
}

pub spec fn Walker.gained_no_turn(self, before: Walker) -> Bool {
  if @trip is some(trip) and trip.turn.stage is not :approaching {
    before.trip is some(earlier)
      and earlier.turn.stage == trip.turn.stage
      and earlier.crossing?.passage == trip.crossing?.passage
      and earlier.crossing?.direction == trip.crossing?.direction
  } else {
    true
  }
}

// Says that the walker is bound for a passage, and stands with it as `stage` says.
pub spec fn Walker.is_at(self, passage: PassageId, stage: Stage) -> Bool {
  @trip is some(trip) and trip.turn.stage == stage and trip.crossing?.passage == some(passage)
}

pub spec fn Walker.heads(self, direction: Direction) -> Bool {
  @trip is some(trip) and trip.crossing?.direction == some(direction)
}

// Says that both have been let into the same passage, to go different ways.
pub spec fn Walker.is_admitted_against(self, other: Walker) -> Bool {
  @trip is some(trip)
    and trip.turn.stage is :admitted
    and trip.crossing is some(crossing)
    and other.is_at(crossing.passage, :admitted)
    and not other.heads(crossing.direction)
}

// Says that a walker that's bound the same way through the same passage as before stands as it did.
pub spec fn Walker.keeps_place_of(self, before: Walker) -> Bool {
  trip = @trip else return true
  earlier = before.trip else return true
  if trip.crossing?.passage == earlier.crossing?.passage
      and trip.crossing is some(crossing)
      and before.heads(crossing.direction) {
    trip.turn.stage == earlier.turn.stage and trip.ticket.asked_at == earlier.ticket.asked_at
  } else {
    true
  }
}

// Says that a walker's trip is just as it was, except that it may be due to ask for its turn
// sooner.
pub spec fn Walker.stands_as_well_as(self, before: Walker) -> Bool {
  earlier = before.trip else return @trip is none
  trip = @trip else return false
  identical(trip, Trip {
    ..earlier,
    ticket: Ticket { ..earlier.ticket, due_at: trip.ticket.due_at },
  })
    and if earlier.ticket.due_at is some(due_at) {
      trip.ticket.due_at is some(now_due) and now_due <= due_at
    } else {
      trip.ticket.due_at is none
    }
}

pub spec fn bodies_of(walkers: [Walker]) -> [Body] { walkers.map(walker => walker.body) }

pub spec fn are_in_order(walkers: [Walker]) -> Bool {
  every later in 0..walkers.size {
    every earlier in 0..later { walkers[earlier].id < walkers[later].id }
  }
}

pub spec fn are_tracked(walkers: [Walker], floor: Floor) -> Bool {
  every walker in walkers { walker.body.radius >= 1 and walker.is_tracked(floor) }
}

// Says that a walker's trip has the map for its width on this floor, and the block where it stands.
pub spec fn Walker.is_tracked(self, floor: Floor) -> Bool {
  if @trip is some(trip) {
    trip.map.fits(floor)
      and (trip.map.span - 1) * cell_size < 2 * @body.radius <= trip.map.span * cell_size
      and trip.map.is_block_at(trip.block, @body.center)
  } else {
    true
  }
}

pub fn Walker.move_to(edit self, target: Point, passages: Passages) {
  claim if @trip is some(trip) { trip.map.is_block_at(trip.block, target) }
  claim @gained_no_turn(old self)
  claim @id == old @id and identical(@trip?.map, (old @trip)?.map)
  claim @trip?.has_way == (old @trip)?.has_way
  claim @body.center == target and @body.radius == old @body.radius

  @velocity = @body.center.offset_to(target)
  @body.center = target
  stalls = @stalls()
  if edit @trip is some(trip) {
    trip.watch.note_stride(@velocity, @speed, trip.map, trip.block)
    trip.note_step(target, @speed, passages)
  }

  if @stalls() > stalls { @setbacks += 1 }
}

// Returns how often in a row the walker has tried to get closer to its goal, and failed.
pub fn Walker.stalls(self) -> Int {
  trip = @trip else return 0
  trip.turn.progress.stalls()
}

// Call this when its width or its doorway changes. The next step finds them again.
pub fn Walker.forget_ways_out(edit self) {
  if edit @exit is some(exit) { exit.ways.clear() }
}

// Returns how much floor the walker takes up in a crowd.
pub fn Walker.area(self) -> Int { (2 * @body.radius).pow(2) }

pub fn Walker.has_route(self) -> Bool { @trip?.distance_left() is not none }

pub fn Walker.is_in_line(self) -> Bool { @trip is some(trip) and trip.turn.is_in_line() }

// Returns whether the other walker is nearer to the same crossing.
pub fn Walker.is_behind(self, other: Walker) -> Bool {
  @trip is some(own)
    and other.trip is some(theirs)
    and own.crossing is some(crossing)
    and theirs.crossing is some(ahead)
    and crossing.is_same_way(ahead)
    and own.distance_to_passage() is some(far)
    and theirs.distance_to_passage() is some(near)
    and near < far
}

// Returns whether the other walker is in front of this one, and going its way.
pub fn Walker.follows(self, other: Walker) -> Bool {
  @trip?.heading() is some(own)
    and own.dot(@body.center.offset_to(other.body.center)) > 0.0
    and other.trip?.heading() is some(theirs)
    and own.dot(theirs) > 0.0
}

// Returns when a waiting walker began to wait, and how far it is from the passage.
pub fn Walker.seniority(self) -> (Int, Int) {
  if @trip is some(trip)
      and trip.ticket.asked_at is some(since)
      and trip.distance_to_passage() is some(distance) {
    return (since, distance)
  }

  panic("the walker is waiting")
}
