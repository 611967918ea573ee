// Steers a crowd of walkers to their goals, and makes them take turns at narrow passages.
//
// Positions, radii and speeds are whole numbers, in thousandths of a cell. Time is counted in
// steps. A call that fails changes nothing.

import ./src/access
import ./src/doors { DoorId, DoorState, Doors }
import ./src/excuses
import ./src/floor { Floor }
import ./src/geometry { Area, Body, Point, are_apart, cell_size }
import ./src/intents { Terrain }
import ./src/layout { Layout }
import ./src/moves
import ./src/neighbors { Neighbors }
import ./src/queues
import ./src/reports { Event, News }
import ./src/routes { DistanceMap, span_of }
import ./src/steering
import ./src/traffic { Traffic }
import ./src/trips { Trip }
import ./src/walkers {
  Walker, WalkerId, are_in_order, bodies_of, gain_no_turns, keep_their_goals, leaves_others_alone,
}

// The most cells along a floor's side. It keeps the longest route within a distance map's 32 bits.
export const max_side = 4096

// The most that `max_radius` can be, which is a body 8 cells wide. Work grows with its square.
export const radius_limit = 4 * cell_size

pub data Settings {
  // The radius of the largest walker that may be added, from 1 to `radius_limit`. Walkers take
  // turns wherever the floor is less than five of these wide, so don't make it larger than it has
  // to be.
  max_radius: Int,
  // How many walkers a passage admits in one direction before it passes to those who wait opposite.
  // Once anyone waits opposite, no more than this many enter before it does. It's at least 1.
  admissions_per_turn: Int,
  // A walker is reported as stuck when it has got no closer for this many steps, on top of those
  // that it needs to walk three cells. Waiting in line for a passage that others are crossing
  // doesn't count, unless it has had two turns there in vain, or has its turn and is left behind.
  // The count carries on when its goal moves or its size changes. A walker that's alone is never
  // reported. It's at least 1.
  patience: Int,
}

pub type Problem =
  // A side isn't from 1 to `max_side`, or there isn't exactly one byte for each cell.
  | bad_floor
  | bad_settings
  // The radius isn't from 1 to the crowd's `max_radius`.
  | bad_radius
  // The speed isn't from 1 to the walker's radius. A faster one could jump over another walker.
  | bad_speed
  // The walker would overlap a wall, the floor's edge, or a door that's closing or shut.
  | in_wall
  // The walker would overlap another, or grow into a narrow passage where it has no turn.
  | occupied
  // The goal is empty, or reaches outside the floor.
  | bad_goal
  | unknown_walker
  // The rectangle is empty, reaches outside the floor, or has a wall or part of another door in it.
  | bad_door
  | unknown_door

pub type Status =
  // It has no goal. It stands still, unless it has to make way.
  | idle
  // It's on its way, or so far back in a line that it has yet to ask for a turn.
  | walking
  // It has asked for its turn at a narrow passage, and waits for those opposite or those ahead of
  // it in line. One that was admitted may wait again, in its old place, when someone comes to wait
  // opposite.
  | waiting
  // It has been let into a narrow passage, and isn't yet clear of it.
  | admitted
  // It waits short of a narrow passage, since the room that it has to cross beyond is full. It
  // doesn't count as waiting opposite.
  | held
  // A door that isn't open cuts it off from its goal. It stands still, unless it has to make way.
  | shut_out

pub data Position { walker: WalkerId, center: Point, status: Status }

// The walkers are kept in the order of their ids.
pub type Crowd {
  floor: Floor,
  doors: Doors = Doors.new(),
  layout: Layout,
  settings: Settings,
  traffic: Traffic,
  walkers: List<Walker> = [],
  next_id: WalkerId = 0,
}
  claim are_in_order(@walkers) and every walker in @walkers { walker.id < @next_id }
  claim every walker in @walkers {
    @floor.is_clear(walker.body.center, walker.body.center, walker.body.radius)
  }
  claim every walker in @walkers { walker.body.radius >= 1 and walker.is_tracked(@floor) }
  claim @layout.standing.has_walls_of(@floor)
  claim every walker in @walkers { @doors.spare(walker.body) }
  claim are_apart(bodies_of(@walkers))
  claim @traffic.is_obeyed_by(@walkers) and @traffic.quota == @settings.admissions_per_turn
  claim every one in @walkers {
    every other in @walkers { not one.is_admitted_against(other) }
  }

// Makes an empty crowd. `cells` has a byte for each cell, row by row, which is 0 for open floor and
// anything else for a wall. It's copied, and the walls never change, though doors can.
export fn Crowd.new(width: Int, height: Int, cells: [u8], settings: Settings) -> Crowd
    fails Problem {
  if not (1 <= width <= max_side and 1 <= height <= max_side) { fail :bad_floor }
  if cells.size != width * height { fail :bad_floor }
  if not 1 <= settings.max_radius <= radius_limit { fail :bad_settings }
  if settings.admissions_per_turn < 1 or settings.patience < 1 { fail :bad_settings }

  floor = Floor.new(width, height, cells)
  traffic = Traffic.new(floor, settings.max_radius, settings.admissions_per_turn)
  Crowd { floor, layout: Layout.new(floor), settings, traffic }
}

// Adds a walker that has no goal yet. `speed` is how far it goes in a step.
export fn Crowd.add(edit self, center: Point, radius: Int, speed: Int) -> WalkerId fails Problem {
  claim succeeds
    == (1 <= speed <= radius <= @settings.max_radius
      and @floor.is_clear(center, center, radius)
      and @doors.are_open_under(Body { center, radius })
      and every other in old @walkers { other.body.is_apart_from(Body { center, radius }) })
  claim if succeeds {
    @walkers.last() is some(added) and added.id == result and added.body == Body { center, radius }
  }

  claim every index, other in old @walkers { identical(@walkers[index], other) }

  if not 1 <= radius <= @settings.max_radius { fail :bad_radius }
  if not 1 <= speed <= radius { fail :bad_speed }

  body = Body { center, radius }
  if @floor.is_wall(center.cell()) or not @floor.allows(body, center) { fail :in_wall }
  if not @doors.barred_under(body).is_empty() { fail :in_wall }
  if @walkers.any(other => other.body.overlaps(body)) { fail :occupied }

  @walkers.push(Walker { id: @next_id, body, speed })
  @next_id += 1
  @next_id - 1
}

export fn Crowd.remove(edit self, walker: WalkerId) fails Problem {
  claim every other in old @walkers {
    other.id == walker or any kept in @walkers { identical(kept, other) }
  }

  _ = @walkers.remove(@index_of(walker))
}

// Gives a walker a goal, in place of any that it had. It arrives when it stands on any cell of it.
// This builds a distance map, unless a walker of the same width in cells is on its way there.
// Repeating a walker's goal changes nothing. With a new one it keeps its turn or its place in line,
// if it's still going the same way through its next passage. Its count toward `stuck` carries on,
// unless it had no goal or has been reported.
export fn Crowd.send(edit self, walker: WalkerId, goal: Area) fails Problem {
  claim if succeeds {
    any sent in @walkers {
      sent.id == walker and sent.trip is some(trip) and trip.map.goal == goal
    }
  }

  claim leaves_others_alone(walker, old @walkers, @walkers)

  // Nobody who's still going the same way loses its turn, or its place in line.
  claim every index, before in old @walkers { @walkers[index].keeps_place_of(before) }

  index = @index_of(walker)
  if not @floor.contains(goal) { fail :bad_goal }
  if @walkers[index].trip is some(trip) and trip.map.goal == goal { return }

  @layout.note_new_goal(@walkers[index], @doors)
  var next = @plan_trip(@walkers[index], goal)
  if @walkers[index].trip is some(earlier) {
    next.take_over_for_new_goal(earlier, @settings.patience)
  }

  @walkers[index].trip = next
}

// Takes away a walker's goal, if it has one. No arrival is reported for it.
export fn Crowd.halt(edit self, walker: WalkerId) fails Problem {
  claim leaves_others_alone(walker, old @walkers, @walkers)

  @walkers[@index_of(walker)].trip = none
}

// Gives a walker a new radius and speed at once, and moves nobody. They have the same limits as in
// `add`. It can only grow where there's room, and otherwise this gives `in_wall` or `occupied`. It
// keeps its goal, and its turn or its place in line if it's still going the same way through its
// next passage. A new width in whole cells needs a distance map, as in `send`.
export fn Crowd.resize(edit self, walker: WalkerId, radius: Int, speed: Int) fails Problem {
  claim if fails { identical(self, old self) }
  claim if succeeds {
    any known in @walkers { known.id == walker }
  }

  // Nobody moves, or loses a goal. Nobody who's still going the same way loses its turn or its
  // place.
  claim @walkers.size == (old @walkers).size and every index, before in old @walkers {
    after = @walkers[index]
    after.id == before.id
      and after.body.center == before.body.center
      and after.trip?.map.goal == before.trip?.map.goal
      and after.keeps_place_of(before)
      and (before.id == walker or identical(after, before))
  }

  // Nobody gains a turn, and the grants keep their counts.
  claim gain_no_turns(old @walkers, @walkers) and identical(@traffic, old @traffic)

  // It's accepted exactly when the numbers are valid, and there's room for any growth.
  claim every index, before in old @walkers {
    if before.id == walker {
      body = Body { ..before.body, radius }
      succeeds
          == (1 <= speed <= radius <= @settings.max_radius
            and (radius <= before.body.radius or (old self).has_room(before, body)))
        and (fails or @walkers[index].body == body and @walkers[index].speed == speed)
    }
  }

  // A change of speed alone costs a walker nothing, and no change does nothing at all.
  claim every index, before in old @walkers {
    if before.id == walker and before.body.radius == radius {
      @walkers[index].stands_as_well_as(before)
        and (before.speed != speed or identical(@walkers[index], before))
        and identical(self, Crowd { ..old self, walkers: @walkers })
    }
  }

  index = @index_of(walker)
  if not 1 <= radius <= @settings.max_radius { fail :bad_radius }
  if not 1 <= speed <= radius { fail :bad_speed }

  before = @walkers[index]
  body = Body { ..before.body, radius }
  if radius > before.body.radius { @check_room(before, body) }

  // A body that shrinks stays apart from the others.
  prove every at, other in @walkers { at == index or other.body.is_apart_from(body) } by {
    if radius <= before.body.radius {
      geometry.squares_keep_order(
        other.body.radius + radius,
        other.body.radius + before.body.radius,
      )
    }
  }

  var after = Walker { ..before, body }
  if span_of(radius) != span_of(before.body.radius) {
    @layout.note_new_width(before, @doors)
    @fit_routes_to_width(edit after)
  } else if radius != before.body.radius and edit after.trip is some(trip) {
    trip.watch.note_new_radius(trip.map, @settings.patience)
  }

  if speed != before.speed { @change_speed(edit after, speed) }
  @walkers[index] = after
}

// Call this when a walker's width in whole cells has changed.
fn Crowd.fit_routes_to_width(self, edit walker: Walker) {
  walker.forget_ways_out()
  earlier = walker.trip else return
  var next = @plan_trip(walker, earlier.map.goal)
  next.take_over_for_new_width(earlier, @traffic.passages, @settings.patience)
  walker.trip = next
}

fn Crowd.change_speed(self, edit walker: Walker, speed: Int) {
  if speed > walker.speed and edit walker.trip is some(trip) { @traffic.hasten(edit trip, speed) }
  (walker.speed, walker.velocity) = (speed, steering.at_most(walker.velocity, speed))
}

// Says that a larger body overlaps no wall and nobody else. It enters no door that isn't open, and
// no passage out of turn, though it may be in one already.
spec fn Crowd.has_room(self, walker: Walker, grown: Body) -> Bool {
  @floor.is_clear(grown.center, grown.center, grown.radius)
    and every door in @doors.all {
      door.state is :open
        or walker.body.touches(door.area, grown.center)
        or not grown.touches(door.area, grown.center)
    }
    and every other in @walkers { other.id == walker.id or other.body.is_apart_from(grown) }
    and access.lets_grow(@traffic.passages, walker.trip, walker.body, grown)
}

fn Crowd.check_room(self, walker: Walker, grown: Body) fails Problem {
  proved require 1 <= walker.body.radius <= grown.radius and grown.center == walker.body.center
  claim succeeds == @has_room(walker, grown)

  if not @floor.allows(grown, grown.center) { fail :in_wall }

  doorway = @doors.barred_under(walker.body)
  if @doors.barred_under(grown).any(door => not doorway.has(door)) { fail :in_wall }
  if @walkers.any(other => other.id != walker.id and other.body.overlaps(grown)) { fail :occupied }
  if not access.lets_grow(@traffic.passages, walker.trip, walker.body, grown) { fail :occupied }
}

// Names a rectangle of cells as a door, which is open. Its id counts up from 0.
export fn Crowd.add_door(edit self, cells: Area) -> DoorId fails Problem {
  @doors.add(cells, @floor) else fail :bad_door
}

// Starts to shut a door, if it's open. It's a wall at once to all who don't overlap it. Those who
// do walk out, and the first step that leaves it clear calls back with `door_shut`.
export fn Crowd.shut_door(edit self, door: DoorId) fails Problem {
  @doors.close(@index_of_door(door))
}

// Opens a door at once. If it was closing, there will be no `door_shut`.
export fn Crowd.open_door(edit self, door: DoorId) fails Problem {
  @doors.open(@index_of_door(door))
}

// Returns whether a door is open, closing or shut.
export fn Crowd.door_state(self, door: DoorId) -> DoorState fails Problem {
  @doors.all[@index_of_door(door)].state
}

// Moves every walker once, and then calls `on_event` for each event: the walkers' in the order of
// their ids, and then the doors' in the order of theirs. `on_event` must not use this crowd, so
// note what to do, and do it when the step has returned.
export fn Crowd.step(edit self, on_event: fn(Event)) {
  claim Crowd.take_step.calls.size == 1
  claim every Crowd.take_step(_) returned news {
    notify.calls.size == news.of_walkers.size + news.shut.size
  }

  claim before notify(event, _) {
    last Crowd.take_step(_) returned news and news.has_at(notify.calls.size, event)
  }

  news = @take_step()
  for index, event in news.of_walkers {
    invariant notify.calls.size == index

    notify(event, on_event)
  }

  for index, door in news.shut {
    invariant notify.calls.size == news.of_walkers.size + index

    notify(Event { kind: :door_shut, center: @doors.all[door].area.middle(), door }, on_event)
  }
}

// Every callback goes through here, so that a claim can speak of them.
fn notify(event: Event, on_event: fn(Event)) { on_event(event) }

fn Crowd.take_step(edit self) -> News {
  claim reports.are_faithful(result.of_walkers, old @walkers, @walkers)
  claim moves.are_safe_moves(old @floor, bodies_of(old @walkers), bodies_of(@walkers))

  // Nobody enters a door that isn't open, and each shuts in the first step that leaves it clear.
  claim moves.keep_out_of(old @doors, bodies_of(old @walkers), bodies_of(@walkers))
  claim @doors.have_shut(result.shut, old @doors, bodies_of(@walkers))

  // Whatever the doors do, an arrival is reported, and nothing else ends a trip that has had a
  // route.
  claim every index, walker in old @walkers {
    if walker.trip is some(trip) {
      has_arrived = @walkers[index].body.stands_on(trip.map.goal)
      reports.tell_of_arrival(result.of_walkers, walker.id) == has_arrived
        and (has_arrived or not trip.has_way or @walkers[index].keeps_goal_of(walker))
    }
  }

  @heed_doors()
  of_walkers = @advance()
  News { of_walkers, shut: @shut_clear_doors() }
}

fn Crowd.heed_doors(edit self) {
  claim keep_their_goals(old @walkers, @walkers)
  claim identical(@floor, old @floor) and identical(@doors, old @doors)

  @layout.update(@floor, @doors, edit @traffic, edit @walkers)
}

fn Crowd.shut_clear_doors(edit self) -> List<DoorId> {
  claim @doors.have_shut(result, old @doors, bodies_of(@walkers))
    and identical(@walkers, old @walkers)

  if not @doors.has_closing() { return [] }
  @doors.shut_clear(@walkers.map(walker => walker.body))
}

fn Crowd.advance(edit self) -> List<Event> {
  claim reports.are_faithful(result, old @walkers, @walkers)
  claim identical(@floor, old @floor) and identical(@doors, old @doors)
  claim moves.keep_out_of(@doors, bodies_of(old @walkers), bodies_of(@walkers))
  claim @traffic.keeps_quota(old @traffic, old @walkers, @walkers)
  claim every index, walker in old @walkers {
    @walkers[index].id == walker.id
      and @walkers[index].body.radius == walker.body.radius
      and @floor.is_clear(walker.body.center, @walkers[index].body.center, walker.body.radius)
  }

  // An arrival is reported in exactly the step that leaves a walker standing on its goal.
  claim every index, walker in old @walkers {
    if walker.trip is some(trip) {
      reports.tell_of_arrival(result, walker.id) == @walkers[index].body.stands_on(trip.map.goal)
    }
  }

  // Nobody is told that it has arrived while it's off its goal, or is left to walk on inside it.
  claim every index, walker in old @walkers {
    if walker.trip is some(trip) {
      body = @walkers[index].body
      if reports.tell_of_arrival(result, walker.id) {
        body.is_within(trip.map.goal, body.radius - 1)
      } else {
        not body.is_within(trip.map.goal, 0)
      }
    }
  }

  claim every index, walker in old @walkers {
    if walker.trip is some(trip) and trip.has_way {
      reports.tell_of_arrival(result, walker.id) or @walkers[index].keeps_goal_of(walker)
    }
  }

  neighbors = Neighbors.find(@walkers.map(walker => walker.body))
  @traffic.direct(edit @walkers)
  spec granted = @walkers
  @traffic.recall(edit @walkers)
  proof traffic.quota_outlasts_recall(@traffic, old @traffic, old @walkers, granted, @walkers)
  spec directed = @walkers
  queues.form(edit @walkers, neighbors)
  moved = @plan_moves(neighbors)
  for index, edit walker in @walkers { walker.move_to(moved[index].center, @traffic.passages) }

  excuses.count_blocked_steps(edit @walkers, neighbors, @traffic.now, @settings.patience)
  prove every walker in @walkers {
    if walker.trip is some(trip) {
      trip.map.is_over_at(trip.block) == walker.body.stands_on(trip.map.goal)
    }
  } by {
    if walker.trip is some(trip) { routes.is_over_on_goal(trip.map, walker.body, trip.block) }
  }

  events = reports.collect(edit @walkers, @settings.patience)
  proof traffic.quota_outlasts_moves(@traffic, old @traffic, old @walkers, directed, @walkers)

  // Nobody has gone into a passage without the turn that it had when it moved.
  prove moves.are_lawful_moves(@traffic.passages, directed, bodies_of(@walkers))

  events
}

// Returns where every walker is, in the order of their ids.
export fn Crowd.positions(self) -> List<Position> {
  claim result.size == @walkers.size and every index, walker in @walkers {
    result[index].walker == walker.id
      and result[index].center == walker.body.center
      and (result[index].status is :idle) == (walker.trip is none)
      and (result[index].status is :waiting) == (walker.trip?.turn.stage == some(:waiting))
      and (result[index].status is :admitted) == (walker.trip?.turn.stage == some(:admitted))
  }

  @walkers.map(walker => Position {
    walker: walker.id,
    center: walker.body.center,
    status: status_of(walker),
  })
}

// Returns each walker's body as it will be after this step.
fn Crowd.plan_moves(self, neighbors: Neighbors) -> List<Body> {
  proved require neighbors.cover(bodies_of(@walkers))
  claim are_apart(result)
  claim moves.are_lawful_moves(@traffic.passages, @walkers, result)
  claim moves.are_safe_moves(@floor, bodies_of(@walkers), result)
  claim moves.keep_out_of(@doors, bodies_of(@walkers), result)

  terrain = Terrain { floor: @floor, doors: @doors, traffic: @traffic }
  movers = intents.movers(@walkers, neighbors, terrain)
  order = intents.by_right_of_way(@walkers, @traffic.passages)
  proposals = steering.propose(movers, order, neighbors, (index, target) => {
    terrain.allows(@walkers[index].trip, @walkers[index].body, target)
  })

  moves.apply(@floor, @doors, @traffic.passages, @walkers, neighbors, proposals)
}

fn status_of(walker: Walker) -> Status {
  trip = walker.trip else return :idle
  match trip.turn.stage {
    :approaching => if trip.is_shut_out() { :shut_out } else { :walking }
    :held => :held
    :waiting => :waiting
    :admitted => :admitted
  }
}

fn Crowd.index_of(self, id: WalkerId) -> Size fails Problem {
  index = @walkers.partition_point(walker => walker.id < id)
  if index == @walkers.size or @walkers[index].id != id { fail :unknown_walker }
  index
}

fn Crowd.index_of_door(self, id: DoorId) -> Size fails Problem {
  if not 0 <= id < @doors.all.size { fail :unknown_door }
  id
}

// Returns a trip from where the walker stands, for its width, with nothing carried over.
fn Crowd.plan_trip(self, walker: Walker, goal: Area) -> Trip {
  map = @map_for(goal, span_of(walker.body.radius), walker.doorway)
  Trip.new(map, walker.body.center, @traffic.passages)
}

fn Crowd.map_for(self, goal: Area, span: Int, doorway: [Area] = []) -> Frozen<DistanceMap> {
  claim result.fits(@floor)
  claim result.goal == goal and result.span == span

  for walker in @walkers {
    if walker.trip is some(trip) and trip.map.goal == goal and trip.map.span == span {
      if walker.doorway == doorway { return trip.map }
      return Frozen.of(trip.map.through(doorway, @floor, @layout.standing))
    }
  }

  Frozen.of(
    DistanceMap.new(@layout.standing, goal, span).through(doorway, @floor, @layout.standing)
  )
}
