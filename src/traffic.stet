// Gives out the turns at the passages. access.stet keeps those who have none out of them, and the
// terms that the claims here use are all in proofs/traffic.stet.

import ./bookings { Bookings }
import ./crossings { Crossing, Direction }
import ./floor { Floor }
import ./geometry { cell_size }
import ./grants { Grant, Request, are_distinct }
import ./ladder { stalls_in_a_jam }
import ./pacing { Apron }
import ./passages { Changes, PassageId, Passages }
import ./progress { Progress }
import ./trips { Trip }
import ./turns { Stage }
import ./walkers { Walker, are_undisturbed, gain_no_turns }

part handover, proofs/traffic

// Only a passage that's in use or asked for has a grant. Floor that's less than `roomy` cells wide
// is a passage.
pub type Traffic {
  pub readonly passages: Passages,
  roomy: Int,
  pub readonly quota: Int,
  grants: Map<PassageId, Grant> = Map(),
  pub readonly now: Int = 0,
}

// Walkers ask for a turn this far before they'd have to stop, so at a free door nobody breaks
// stride.
const notice = 2 * cell_size

// Those who have been admitted to one passage, and those who wait for it.
data Demand { holders: List<Request> = [], requests: List<Request> = [] }

// What's decided about one passage in a step. `admitted` has those who are let in now.
data Ruling { grant: Grant, admitted: List<Request>, is_taken_back: Bool }

pub fn Traffic.new(floor: Floor, max_radius: Int, quota: Int) -> Traffic {
  roomy = passages.roomy_width(max_radius)
  Traffic { passages: Passages.find(floor, roomy), roomy, quota }
}

// Walkers wait this far short of a passage, which leaves room for those coming out.
fn Traffic.standoff(self) -> Int { @roomy * cell_size }

// Finds the passages again, after doors have changed the floor. Those that are as they were keep
// their grants.
pub fn Traffic.survey(edit self, floor: Floor) -> Changes {
  claim @quota == old @quota
  claim every passage: PassageId {
    result.has(passage) or @grants.get(passage) == (old @grants).get(passage)
  }

  found = Passages.find(floor, @roomy)
  changes = Changes.between(@passages, found)
  @passages = found
  @grants.retain((passage, _) => not changes.has(passage))
  changes
}

// Admits whoever's turn it is, for one step.
pub fn Traffic.direct(edit self, edit walkers: [Walker]) {
  proved require @is_obeyed_by(walkers)
  claim are_undisturbed(old walkers, walkers)
  claim @is_obeyed_by(walkers) and @quota == old @quota and identical(@passages, old @passages)

  // A grant's count is carried from step to step, and grows by just those who are let in, up to
  // the quota.
  claim every passage: PassageId {
    if @grants.get(passage) is some(grant) {
      earlier = (old self).admissions(passage, grant.direction)
      grant.admitted == min(earlier + newcomers(passage, old walkers, walkers), @quota)
    }
  }

  // Nobody is let in past the quota while anyone is left waiting to go another way.
  claim @keeps_quota(old self, old walkers, walkers)

  // Nobody is left waiting at a passage that nobody holds.
  claim every passage: PassageId {
    if any walker in walkers { walker.is_at(passage, :waiting) } {
      any walker in walkers { walker.is_at(passage, :admitted) }
    }
  }

  // A turn is only taken back from a walker that has stalled again and again.
  claim every index, walker in old walkers {
    if walker.trip?.turn.stage == some(:admitted) and walker.stalls() < 3 {
      identical(walkers[index], walker)
    }
  }

  @now += 1
  @take_requests(edit walkers)
  rulings = @rule(walkers)
  carry_out(rulings, edit walkers, @now, @passages)
  prove every passage: PassageId {
    if rulings.get(passage) is some(ruling) {
      newcomers(passage, old walkers, walkers) == ruling.admitted.size
    }
  } by {
    if rulings.get(passage) is some(ruling) {
      newcomers_are_counted(passage, old walkers, walkers, ruling.admitted)
    }
  }

  @grants = grants_in(rulings)
}

// With nobody opposite, more than a quota may have been admitted. Once someone waits, only a quota
// of those outside the passage keep their turns, and the rest go back to their places in line.
pub fn Traffic.recall(self, edit walkers: [Walker]) {
  claim are_undisturbed(old walkers, walkers) and are_at_most_recalled(old walkers, walkers)

  for passage, demand in demands(walkers) {
    invariant are_undisturbed(old walkers, walkers) and are_at_most_recalled(old walkers, walkers)

    grant = @grants.get(passage) else panic("a passage that's asked for has a grant")
    if grant.first_opposite(demand.requests) is none { continue }

    // The nearest go on, since anyone else would have to push past those who now wait.
    outside = demand.holders
      .filter(
        holder => not @passages.overlaps(passage, walkers[holder.walker].body.bounds().cells())
      )
      .sorted_by(holder => walkers[holder.walker].trip?.way_to_go() else panic("it's admitted"))

    for holder in outside[min(@quota, outside.size)..] {
      edit trip = walkers[holder.walker].trip else panic("it's admitted")
      if trip.turn.stage is :admitted { trip.defer_turn(@passages) }
    }
  }
}

// Those who have come to a passage ask for a turn, in order, as they get places in the room beyond.
fn Traffic.take_requests(self, edit walkers: [Walker]) {
  claim are_undisturbed(old walkers, walkers)
  claim every index, walker in old walkers {
    if walker.trip?.turn.has_asked() == some(true)
        or walkers[index].trip?.turn.stage == some(:admitted) {
      identical(walkers[index], walker)
    }
  }

  var held = List<Size>()
  for index, edit walker in walkers {
    speed = walker.speed
    edit trip = walker.trip else continue
    if trip.turn.stage is :approaching and @comes_to_ask(edit trip, speed) { trip.hold(@now) }
    if trip.turn.stage is :held { held.push(index) }
  }

  if held.is_empty() { return }

  var bookings = Bookings.of(walkers, @passages)
  for index in held.sorted_by(index => walkers[index].seniority()) {
    if not bookings.let_on(walkers[index], @passages) { continue }
    if edit walkers[index].trip is some(trip) and trip.turn.stage is :held {
      trip.ask_for_turn(@now)
    }
  }
}

fn grants_in(rulings: Map<PassageId, Ruling>) -> Map<PassageId, Grant> {
  claim every passage: PassageId { result.get(passage) == rulings.get(passage)?.grant }

  var grants = Map<PassageId, Grant>()
  for passage, ruling in rulings { grants[passage] = ruling.grant }
  grants
}

// Returns a ruling for each passage that anyone holds or waits for.
fn Traffic.rule(self, walkers: [Walker]) -> Map<PassageId, Ruling> {
  proved require @is_obeyed_by(walkers)
  claim every passage, ruling in result { @is_fair(ruling, passage, walkers) }
  claim every walker in walkers {
    if walker.trip is some(trip) and trip.turn.has_asked() and trip.crossing is some(crossing) {
      result.has(crossing.passage)
    }
  }

  var rulings = Map<PassageId, Ruling>()
  for passage, demand in demands(walkers) { rulings[passage] = @serve(passage, demand, walkers) }
  rulings
}

fn carry_out(
  rulings: Map<PassageId, Ruling>,
  edit walkers: [Walker],
  now: Int,
  passages: Passages,
) {
  claim are_undisturbed(old walkers, walkers)
  claim every index, walker in old walkers {
    is_carried_out(rulings, index, walker, walkers[index])
  }

  for index, edit walker in walkers {
    edit trip = walker.trip else continue
    ruling = rulings.get(trip.crossing?.passage else continue) else continue
    if ruling.admitted.any(request => request.walker == index) {
      trip.turn.set_stage(:admitted)
    } else if ruling.is_taken_back and trip.turn.stage is :admitted {
      trip.give_up_turn(now, passages)
    }
  }
}

fn Traffic.serve(self, passage: PassageId, demand: Demand, walkers: [Walker]) -> Ruling {
  proved require @is_obeyed_by(walkers) and demand.is_for(passage, walkers)
  proved require demand.holders.size + demand.requests.size > 0
  claim @is_fair(result, passage, walkers)

  var grant = @grants.get(passage) else Grant.new(demand.requests[0].direction)
  is_in_use = not demand.holders.is_empty()

  // A walker who began inside the passage may be blocking those admitted, while it waits for them.
  is_taken_back = is_in_use
    and demand.holders.all(holder => walkers[holder.walker].stalls() >= stalls_in_a_jam)
    and grant.first_opposite(demand.requests) is not none

  width = min(@passages.cells_in_widest_mouth(passage) * cell_size, @standoff())
  apron = Apron { width, depth: @standoff() + notice }
  called = pacing.call_up(demand.requests, demand.holders, walkers, apron)
  admitted = if is_taken_back {
    // The turn counts as used up, and those who held it wait behind everyone else.
    grant.use_up(@quota)
    grant.admit(called + demand.holders, false, @quota)
  } else {
    grant.admit(called, is_in_use, @quota)
  }

  Ruling { grant, admitted, is_taken_back }
}

// Returns whether a walker has come as near to its passage as it may without a turn.
pub fn Traffic.holds_back(self, trip: Trip) -> Bool {
  trip.turn.is_kept_out()
    and trip.distance_to_passage() is some(distance)
    and distance <= @standoff()
}

// Returns whether it's time for a walker to ask. One at the back of a line may never get near, if
// others keep cutting in, so it asks when it would have with a clear way. If it asked on joining,
// each turn would have to wait for those who had joined early and far off.
fn Traffic.comes_to_ask(self, edit trip: Trip, speed: Int) -> Bool {
  left = @way_to_asking(trip) else return false
  if left <= 0 { return true }
  if trip.turn.place is not :behind(_) { return false }

  due_at = trip.ticket.due_at else (@now + left / speed)
  trip.ticket.due_at = due_at
  due_at <= @now
}

// Call this when a walker speeds up. If it's in a line, it may be due to ask sooner.
pub fn Traffic.hasten(self, edit trip: Trip, speed: Int) {
  if trip.ticket.due_at is some(due_at) and @way_to_asking(trip) is some(left) {
    trip.ticket.due_at = min(due_at, @now + left / speed)
  }
}

// Returns how far a walker is from where it asks for its turn.
fn Traffic.way_to_asking(self, trip: Trip) -> Int? {
  (try trip.distance_to_passage()) - @standoff() - notice
}

// Each passage's requests have the longest wait first, and then the nearest walker.
fn demands(walkers: [Walker]) -> Map<PassageId, Demand> {
  claim every passage, demand in result { demand.is_for(passage, walkers) }
  claim every _, demand in result { demand.holders.size + demand.requests.size > 0 }
  claim every walker in walkers {
    if walker.trip is some(trip) and trip.turn.has_asked() and trip.crossing is some(crossing) {
      result.has(crossing.passage)
    }
  }

  var by_passage = Map<PassageId, Demand>()
  for index, walker in walkers {
    invariant every passage: PassageId {
      (by_passage.get(passage) else Demand {}).is_for(passage, walkers[..index])
    }

    trip = walker.trip else continue
    crossing = trip.crossing else continue
    request = Request { walker: index, direction: crossing.direction }
    match trip.turn.stage {
      :approaching | :held => {}
      :admitted => by_passage.get_or_insert(crossing.passage, Demand {}).holders.push(request)
      :waiting => by_passage.get_or_insert(crossing.passage, Demand {}).requests.push(request)
    }
  }

  for _, edit demand in by_passage {
    demand.requests.sort_by(request => walkers[request.walker].seniority())
  }

  by_passage
}
