// Decides which steps aren't held against a walker, since it's only waiting for a passage that
// others are crossing. watch.stet keeps the count.

import ./ladder { stalls_when_left_behind }
import ./neighbors { Neighbors }
import ./passages { PassageId }
import ./trips { Trip }
import ./walkers { Walker, are_undisturbed, gain_no_turns }
import ./watch { Excuse }

// A passage that's being crossed. `asked_at` is when the first of those who are crossing it or
// waiting to had asked, and `speed` is that of the slowest who's crossing.
data Flow { asked_at: Int, speed: Int }

// Has each walker's watch count this step, or excuse it.
pub fn count_blocked_steps(edit walkers: [Walker], neighbors: Neighbors, now: Int, patience: Int) {
  claim are_undisturbed(old walkers, walkers) and gain_no_turns(old walkers, walkers)

  flows = flows_of(walkers)
  for index in 0..walkers.size {
    flow = awaited_flow(walkers, index, neighbors, flows)
    (speed, is_in_line) = (walkers[index].speed, walkers[index].is_in_line())
    center = walkers[index].body.center
    edit trip = walkers[index].trip else continue
    trip.watch.note_time(now, is_in_line)
    if flow is some(going) and excuse_for(trip, speed, going) is some(excuse) {
      trip.watch.excuse_step(excuse, center, trip.distance_left(), speed)
    } else {
      is_alone = neighbors.of(index).is_empty() and not trip.turn.is_kept_out()
      trip.watch.count_step(is_alone, patience)
    }
  }
}

fn excuse_for(trip: Trip, speed: Int, flow: Flow) -> Excuse? {
  if flow.asked_at > last_awaited(trip, speed, flow.speed) or not trip.watch.may_be_excused() {
    return none
  }

  if trip.crossing is none { return :too_far_back_to_ask }
  if trip.turn.stage is :admitted { :admitted } else { :in_line }
}

// Returns the last step in which those whom a walker is waiting for asked for their turns. One
// that's free to go isn't waiting for latecomers, who are just passing it.
fn last_awaited(trip: Trip, speed: Int, flow_speed: Int) -> Int {
  // One that's too far back to ask waits for all who asked before it could have got there.
  if trip.crossing is none {
    return trip.watch.free_since + trip.distance_on_route() / speed
  }

  is_left_behind = trip.turn.stage is :admitted
    and trip.turn.progress.stalls() * min(flow_speed, speed) >= stalls_when_left_behind * speed
    and trip.distance_to_passage() is some(distance)
    and distance > 0

  if is_left_behind and trip.ticket.asked_at is some(asked_at) {
    min(asked_at, trip.watch.free_since)
  } else {
    trip.watch.free_since
  }
}

fn flows_of(walkers: [Walker]) -> Map<PassageId, Flow> {
  var flows = Map<PassageId, Flow>()
  for walker in walkers {
    passage = passage_being_crossed(walker) else continue
    asked_at = walker.trip?.ticket.asked_at else panic("a walker that's admitted has asked")
    edit flow = flows.get_or_insert(passage, Flow { asked_at, speed: walker.speed })
    (flow.asked_at, flow.speed) = (min(flow.asked_at, asked_at), min(flow.speed, walker.speed))
  }

  // The first may be waiting while latecomers from the other side have their turn.
  for walker in walkers {
    trip = walker.trip else continue
    if trip.turn.stage is not :waiting { continue }
    edit flow = flows.get(trip.crossing?.passage else continue) else continue
    flow.asked_at = min(flow.asked_at, walker.seniority().0)
  }

  flows
}

// Only new ground counts. Walkers who take turns walking up to the same blockage aren't a flow.
fn passage_being_crossed(walker: Walker) -> PassageId? {
  trip = try walker.trip
  if trip.turn.stage is :admitted and not trip.watch.is_stalled() {
    trip.crossing?.passage
  } else {
    none
  }
}

// Returns the flow that a walker is waiting on. One that's held also waits on the room's way out.
fn awaited_flow(
  walkers: [Walker],
  index: Size,
  neighbors: Neighbors,
  flows: Map<PassageId, Flow>,
) -> Flow? {
  walker = walkers[index]
  trip = try walker.trip
  crossing = trip.crossing else {
    flow = try flows.get(try trip.far_line)
    is_following = neighbors.of(index).any(near => walker.follows(walkers[near.index]))
    return if is_following { flow } else { none }
  }

  if trip.turn.stage is :held
      and crossing.stop is some(stop)
      and flows.get(stop.way_out) is some(flow) {
    return flow
  }

  is_waiting = trip.turn.stage is not :approaching
    or neighbors.of(index).any(near => walker.is_behind(walkers[near.index]))

  if is_waiting { flows.get(crossing.passage) } else { none }
}
