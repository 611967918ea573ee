// Makes walkers take turns at the passages.

import ./floor { Floor }
import ./geometry { Body, Point, cell_size }
import ./grants { Grant, Request }
import ./passages { PassageId, Passages }
import ./trips { Trip }
import ./walkers { Walker, are_undisturbed }

// Only a passage that's in use or asked for has a grant. Walkers wait `standoff` short of a
// passage, which leaves room for those coming out.
pub type Traffic {
  pub readonly passages: Passages,
  standoff: Int,
  quota: Int,
  grants: Map<PassageId, Grant> = Map(),
  now: Int = 0,
}

// Walkers ask for a turn this far before they'd have to stop, so at a free door nobody breaks
// stride.
const notice = 2 * cell_size

// A grant is taken back if everyone that it admitted has stalled this often, and others are
// waiting.
const stalls_in_a_jam = 3

// Those who have been admitted to one passage, and those who wait for it.
data Demand { holders: List<Request> = [], requests: List<Request> = [] }

// What's decided about one passage in a step. `admitted` has those who are let in now.
data Ruling { grant: Grant, admitted: List<Request>, is_taken_back: Bool }

pub fn Traffic.new(floor: Floor, max_radius: Int, quota: Int) -> Traffic {
  roomy = passages.roomy_width(max_radius)
  Traffic { passages: Passages.find(floor, roomy), standoff: roomy * cell_size, quota }
}

// Admits whoever's turn it is, for one step.
pub fn Traffic.direct(edit self, edit walkers: [Walker]) {
  claim are_undisturbed(old walkers, walkers)

  @now += 1
  for edit walker in walkers {
    if edit walker.trip is some(trip) and @should_ask(trip) { trip.ask_for_turn(@now) }
  }

  var rulings = Map<PassageId, Ruling>()
  for passage, demand in demands(walkers) { rulings[passage] = @serve(passage, demand, walkers) }

  for index, edit walker in walkers {
    edit trip = walker.trip else continue
    ruling = rulings.get(trip.crossing?.passage else continue) else continue
    if ruling.admitted.any(request => request.walker == index) {
      trip.set_turn(:admitted)
    } else if ruling.is_taken_back and trip.turn is :admitted {
      trip.give_up_turn(@now, @passages)
    }
  }

  @grants = Map()
  for passage, ruling in rulings { @grants[passage] = ruling.grant }
}

fn Traffic.serve(self, passage: PassageId, demand: Demand, walkers: [Walker]) -> Ruling {
  var grant = @grants.get(passage) else Grant { direction: demand.requests[0].direction }
  is_in_use = not demand.holders.is_empty()

  // A walker who began inside the passage may be blocking those admitted, while it waits for them.
  is_taken_back = is_in_use
    and demand.holders.all(holder => walkers[holder.walker].stalls() >= stalls_in_a_jam)
    and grant.first_opposite(demand.requests) is not none

  admitted = if is_taken_back {
    // The turn counts as used up, and those who held it wait behind everyone else.
    grant.admitted = max(grant.admitted, @quota)
    grant.admit(demand.requests + demand.holders, false, @quota)
  } else {
    grant.admit(demand.requests, is_in_use, @quota)
  }

  Ruling { grant, admitted, is_taken_back }
}

// Returns whether a walker has come as near to its passage as it may without a turn.
pub fn Traffic.holds_back(self, trip: Trip) -> Bool {
  trip.turn is :waiting and trip.distance_to_passage() is some(distance) and distance <= @standoff
}

// A walker at the back of a line asks too, since it may never get near if others keep cutting in.
fn Traffic.should_ask(self, trip: Trip) -> Bool {
  trip.turn is :approaching
    and trip.distance_to_passage() is some(distance)
    and (distance <= @standoff + notice or trip.place is :behind(_))
}

// Each passage's requests have the longest wait first, and then the nearest walker.
fn demands(walkers: [Walker]) -> Map<PassageId, Demand> {
  var by_passage = Map<PassageId, Demand>()
  for index, walker in walkers {
    trip = walker.trip else continue
    crossing = trip.crossing else continue
    request = Request { walker: index, direction: crossing.direction }
    match trip.turn {
      :approaching => {}
      :admitted => by_passage.get_or_insert(crossing.passage, Demand {}).holders.push(request)
      :waiting => by_passage.get_or_insert(crossing.passage, Demand {}).requests.push(request)
    }
  }

  for _, edit demand in by_passage {
    demand.requests.sort_by(request => walkers[request.walker].seniority())
  }

  by_passage
}

// Returns whether a move keeps a walker's body off the passages that it isn't admitted to. One
// that's already in a passage, as when it was put there, can still be moved along it. One with no
// goal only moves to make way, and may have nowhere else to go.
pub fn Traffic.allows(self, trip: Trip?, body: Body, target: Point) -> Bool {
  own = trip else return true
  trespass = @passages.first_in(body.sweep(target).cells(), passage => {
    not @is_open_to(own, passage) and not @passages.overlaps(passage, body.bounds().cells())
  })

  trespass is none
}

fn Traffic.is_open_to(self, trip: Trip, passage: PassageId) -> Bool {
  if trip.turn is not :admitted { return false }
  if trip.crossing?.passage == some(passage) { return true }

  // Where two passages are so close that one stride overlaps both, a turn at either has to do.
  trip.map.next(trip.block) is some(next)
    and @passages.overlaps(passage, trip.map.swept(trip.block, next))
}
