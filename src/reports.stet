// Decides what to tell the game after a step.

import ./doors { DoorId }
import ./geometry { Point }
import ./ladder { stalls_when_left_behind }
import ./neighbors { Neighbors }
import ./passages { PassageId }
import ./trips { Trip }
import ./walkers { Walker, WalkerId, are_in_order, are_undisturbed, gain_no_turns }

pub type EventKind =
  // The walker has reached its goal, and now has none. It stays, and makes way for others.
  | arrived
  // Other walkers have kept it from getting any closer for too long. It keeps trying, and isn't
  // reported again until it has got closer, its line has moved, or it has been given a new goal.
  | stuck
  // There's no way to the goal that's wide enough for the walker, even with every door open. It now
  // has no goal.
  | no_route
  // A door that was closing is clear, and has shut.
  | door_shut
  // A door that isn't open cuts the walker off. It keeps its goal, and goes on when a way opens.
  | shut_out

// `door_shut` has the door and its middle, and its `walker` is -1. The other kinds have the walker
// and its center, and their `door` is -1.
pub data Event { kind: EventKind, walker: WalkerId = -1, center: Point, door: DoorId = -1 }

// What a step has to report. `shut` has the doors that it shut.
pub data News { of_walkers: List<Event>, shut: List<DoorId> }

// Says that an event is the one to report after `count` others.
pub spec fn News.has_at(self, count: Int, event: Event) -> Bool {
  if count < @of_walkers.size {
    @of_walkers.get(count) == some(event)
  } else {
    event.kind is :door_shut and @shut.get(count - @of_walkers.size) == some(event.door)
  }
}

// A walker that has lost this many turns without getting closer is blocked, however busy the
// passage.
const futile_turns = 2

// A passage that's being crossed. `asked_at` is when the first of those who are crossing it or
// waiting to had asked, and `speed` is that of the slowest who's crossing.
data Flow { asked_at: Int, speed: Int }

// Counts this step against each walker that's stalled, unless it's only waiting on a busy passage.
pub fn count_blocked_steps(edit walkers: [Walker], neighbors: Neighbors, now: Int, patience: Int) {
  claim are_undisturbed(old walkers, walkers) and gain_no_turns(old walkers, walkers)

  flows = flows_of(walkers)
  for index in 0..walkers.size {
    flow = awaited_flow(walkers, index, neighbors, flows)
    (speed, is_in_line) = (walkers[index].speed, walkers[index].is_in_line())
    center = walkers[index].body.center
    edit trip = walkers[index].trip else continue
    if is_in_line or trip.overall.wasted == 0 { trip.free_since = now }

    is_excused = flow is some(going)
      and going.asked_at <= last_awaited(trip, speed, going.speed)
      and trip.lost_turns < futile_turns

    // One that's admitted does use up its time, or it would count as its own flow forever.
    if is_excused and trip.turn is not :admitted { trip.overall.excuse(speed) }
    if is_excused and trip.crossing is none { trip.give_ground(center) }

    // The step that makes a report needs someone to be in the walker's way.
    is_alone = neighbors.of(index).is_empty() and not trip.is_kept_out()
    if is_excused or trip.overall.stalls() == 0 {
      trip.blocked_steps = trip.chase?.blocked_steps else 0
    } else if not (is_alone and trip.blocked_steps + 1 == patience) {
      trip.blocked_steps += 1
    }
  }
}

// Returns the last step in which those whom a walker is waiting for asked for their turns. One
// that's free to go isn't waiting for latecomers, who are just passing it.
fn last_awaited(trip: Trip, speed: Int, flow_speed: Int) -> Int {
  // One that's too far back to ask waits for all who asked before it could have got there.
  if trip.crossing is none { return trip.free_since + trip.distance_on_route() / speed }

  is_left_behind = trip.turn is :admitted
    and trip.recent.stalls() * min(flow_speed, speed) >= stalls_when_left_behind * speed
    and trip.distance_to_passage() is some(distance)
    and distance > 0

  if is_left_behind and trip.asked_at is some(asked_at) {
    min(asked_at, trip.free_since)
  } else {
    trip.free_since
  }
}

fn flows_of(walkers: [Walker]) -> Map<PassageId, Flow> {
  var flows = Map<PassageId, Flow>()
  for walker in walkers {
    passage = passage_being_crossed(walker) else continue
    asked_at = walker.trip?.asked_at else panic("a walker that's admitted has asked")
    edit flow = flows.get_or_insert(passage, Flow { asked_at, speed: walker.speed })
    (flow.asked_at, flow.speed) = (min(flow.asked_at, asked_at), min(flow.speed, walker.speed))
  }

  // The first may be waiting while latecomers from the other side have their turn.
  for walker in walkers {
    trip = walker.trip else continue
    if trip.turn is not :waiting { continue }
    edit flow = flows.get(trip.crossing?.passage else continue) else continue
    flow.asked_at = min(flow.asked_at, walker.seniority().0)
  }

  flows
}

// Only new ground counts. Walkers who take turns walking up to the same blockage aren't a flow.
fn passage_being_crossed(walker: Walker) -> PassageId? {
  trip = try walker.trip
  if trip.turn is :admitted and trip.overall.stalls() == 0 { trip.crossing?.passage } else { none }
}

// Returns the flow that a walker is waiting on. One that's held also waits on the room's way out.
fn awaited_flow(
  walkers: [Walker],
  index: Size,
  neighbors: Neighbors,
  flows: Map<PassageId, Flow>,
) -> Flow? {
  walker = walkers[index]
  trip = try walker.trip
  crossing = trip.crossing else {
    flow = try flows.get(try trip.far_line)
    is_following = neighbors.of(index).any(near => walker.follows(walkers[near.index]))
    return if is_following { flow } else { none }
  }

  if trip.turn is :held and crossing.stop is some(stop) and flows.get(stop.way_out) is some(flow) {
    return flow
  }

  is_waiting = trip.turn is not :approaching
    or neighbors.of(index).any(near => walker.is_behind(walkers[near.index]))

  if is_waiting { flows.get(crossing.passage) } else { none }
}

// Says that the events tell of each trip's end exactly once, and of nobody who had no goal.
pub spec fn are_faithful(events: [Event], before: [Walker], after: [Walker]) -> Bool {
  after.size == before.size
    and every later in 0..events.size {
      every earlier in 0..later { events[earlier].walker < events[later].walker }
    }
    and every event in events {
      any index in 0..before.size {
        before[index].id == event.walker
          and before[index].trip is not none
          and after[index].body.center == event.center
          and (after[index].trip is none) == (event.kind is :arrived | :no_route)
          and event.kind is not :door_shut
      }
    }
    and every index, walker in before {
      if walker.trip is none {
        after[index].trip is none
      } else if after[index].trip is none {
        any event in events { event.walker == walker.id }
      } else {
        true
      }
    }
}

pub spec fn tell_of_arrival(events: [Event], walker: WalkerId) -> Bool {
  any event in events { event.walker == walker and event.kind is :arrived }
}

spec fn has_arrived(walker: Walker) -> Bool {
  walker.trip is some(trip) and trip.map.is_over_at(trip.block)
}

// Ends the trips that are over, and returns this step's events, in the order of the walkers.
pub fn collect(edit walkers: [Walker], patience: Int) -> List<Event> {
  proved require are_in_order(walkers)
  claim are_faithful(result, old walkers, walkers)
  claim every index, walker in old walkers {
    walkers[index].id == walker.id and walkers[index].body == walker.body
  }

  claim every index, walker in walkers {
    walker.trip is none or identical(walker, (old walkers)[index])
  }

  claim every walker in old walkers { has_arrived(walker) == tell_of_arrival(result, walker.id) }
  claim every index, walker in old walkers {
    if walker.trip?.has_way == some(true) { (walkers[index].trip is none) == has_arrived(walker) }
  }

  var events = List<Event>()
  for edit walker in walkers {
    kind = news_of(walker, patience) else continue
    if kind is :arrived | :no_route { walker.trip = none }
    events.push(Event { kind, walker: walker.id, center: walker.body.center })
  }

  events
}

fn news_of(walker: Walker, patience: Int) -> EventKind? {
  claim (result == some(:arrived)) == has_arrived(walker)
  claim if walker.trip is none { result is none }
  claim result != some(:door_shut)
  claim if walker.trip?.has_way == some(true) { result != some(:no_route) }

  trip = try walker.trip
  if trip.map.is_over_at(trip.block) { return :arrived }
  if not trip.has_way { return :no_route }
  if trip.steps_shut_out == 1 { return :shut_out }

  // One that has just been pushed out of a closing door may have no route, and isn't yet shut out.
  if trip.blocked_steps == patience and trip.distance_left() is not none { :stuck } else { none }
}
