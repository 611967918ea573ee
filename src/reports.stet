// Decides what to tell the game after a step.

import ./doors { DoorId }
import ./geometry { Point }
import ./walkers { Walker, WalkerId, are_in_order }

pub type EventKind =
  // The walker has reached its goal, and now has none. It stays, and makes way for others.
  | arrived
  // Other walkers have kept it from getting any closer for too long. It keeps trying, and isn't
  // reported again until it has got closer, its line has moved, or it has been given a new goal.
  | stuck
  // There's no way to the goal that's wide enough for the walker, even with every door open. It now
  // has no goal.
  | no_route
  // A door that was closing is clear, and has shut.
  | door_shut
  // A door that isn't open cuts the walker off. It keeps its goal, and goes on when a way opens.
  | shut_out

// `door_shut` has the door and its middle, and its `walker` is -1. The other kinds have the walker
// and its center, and their `door` is -1.
pub data Event { kind: EventKind, walker: WalkerId = -1, center: Point, door: DoorId = -1 }

// What a step has to report. `shut` has the doors that it shut.
pub data News { of_walkers: List<Event>, shut: List<DoorId> }

// Says that an event is the one to report after `count` others.
pub spec fn News.has_at(self, count: Int, event: Event) -> Bool {
  if count < @of_walkers.size {
    @of_walkers.get(count) == some(event)
  } else {
    event.kind is :door_shut and @shut.get(count - @of_walkers.size) == some(event.door)
  }
}

// Says that the events tell of each trip's end exactly once, and of nobody who had no goal.
pub spec fn are_faithful(events: [Event], before: [Walker], after: [Walker]) -> Bool {
  after.size == before.size
    and every later in 0..events.size {
      every earlier in 0..later { events[earlier].walker < events[later].walker }
    }
    and every event in events {
      any index in 0..before.size {
        before[index].id == event.walker
          and before[index].trip is not none
          and after[index].body.center == event.center
          and (after[index].trip is none) == (event.kind is :arrived | :no_route)
          and event.kind is not :door_shut
      }
    }
    and every index, walker in before {
      if walker.trip is none {
        after[index].trip is none
      } else if after[index].trip is none {
        any event in events { event.walker == walker.id }
      } else {
        true
      }
    }
}

pub spec fn tell_of_arrival(events: [Event], walker: WalkerId) -> Bool {
  any event in events { event.walker == walker and event.kind is :arrived }
}

spec fn has_arrived(walker: Walker) -> Bool {
  walker.trip is some(trip) and trip.map.is_over_at(trip.block)
}

// Ends the trips that are over, and returns this step's events, in the order of the walkers.
pub fn collect(edit walkers: [Walker], patience: Int) -> List<Event> {
  proved require are_in_order(walkers)
  claim are_faithful(result, old walkers, walkers)
  claim every index, walker in old walkers {
    walkers[index].id == walker.id and walkers[index].body == walker.body
  }

  claim every index, walker in walkers {
    walker.trip is none or identical(walker, (old walkers)[index])
  }

  claim every walker in old walkers { has_arrived(walker) == tell_of_arrival(result, walker.id) }
  claim every index, walker in old walkers {
    if walker.trip?.has_way == some(true) { (walkers[index].trip is none) == has_arrived(walker) }
  }

  var events = List<Event>()
  for edit walker in walkers {
    kind = news_of(walker, patience) else continue
    if kind is :arrived | :no_route { walker.trip = none }
    events.push(Event { kind, walker: walker.id, center: walker.body.center })
  }

  events
}

fn news_of(walker: Walker, patience: Int) -> EventKind? {
  claim (result == some(:arrived)) == has_arrived(walker)
  claim if walker.trip is none { result is none }
  claim result != some(:door_shut)
  claim if walker.trip?.has_way == some(true) { result != some(:no_route) }

  trip = try walker.trip
  if trip.map.is_over_at(trip.block) { return :arrived }
  if not trip.has_way { return :no_route }
  if trip.steps_shut_out == 1 { return :shut_out }

  // One that has just been pushed out of a closing door may have no route, and isn't yet shut out.
  if trip.watch.is_due(patience) and trip.distance_left() is not none { :stuck } else { none }
}
