// Makes walkers take turns at the passages.

import ./bookings { Bookings }
import ./crossings { Crossing, Direction }
import ./floor { Floor }
import ./geometry { Area, Body, Cell, Point, cell_size }
import ./grants { Grant, Request, are_distinct }
import ./ladder { stalls_in_a_jam }
import ./pacing { Apron }
import ./passages { Changes, PassageId, Passages }
import ./progress { Progress }
import ./trips { Trip, Turn }
import ./walkers { Walker, are_undisturbed, gain_no_turns }

part handover, proofs/traffic

// Only a passage that's in use or asked for has a grant. Walkers wait `standoff` short of a
// passage, which leaves room for those coming out.
pub type Traffic {
  pub readonly passages: Passages,
  standoff: Int,
  pub readonly quota: Int,
  grants: Map<PassageId, Grant> = Map(),
  pub readonly now: Int = 0,
}

// Walkers ask for a turn this far before they'd have to stop, so at a free door nobody breaks
// stride.
const notice = 2 * cell_size

// Those who have been admitted to one passage, and those who wait for it.
data Demand { holders: List<Request> = [], requests: List<Request> = [] }

// What's decided about one passage in a step. `admitted` has those who are let in now.
data Ruling { grant: Grant, admitted: List<Request>, is_taken_back: Bool }

pub fn Traffic.new(floor: Floor, max_radius: Int, quota: Int) -> Traffic {
  roomy = passages.roomy_width(max_radius)
  Traffic { passages: Passages.find(floor, roomy), standoff: roomy * cell_size, quota }
}

// Finds the passages again, after doors have changed the floor. Those that are as they were keep
// their grants.
pub fn Traffic.survey(edit self, floor: Floor) -> Changes {
  claim @quota == old @quota
  claim every passage: PassageId {
    result.has(passage) or @grants.get(passage) == (old @grants).get(passage)
  }

  found = Passages.find(floor, @standoff / cell_size)
  changes = Changes.between(@passages, found)
  @passages = found
  @grants.retain((passage, _) => not changes.has(passage))
  changes
}

// Says that everyone who has been admitted is going the way that their passage is granted.
pub spec fn Traffic.is_obeyed_by(self, walkers: [Walker]) -> Bool {
  every walker in walkers {
    if walker.trip is some(trip) { @is_obeyed_on(trip) }
  }
}

pub spec fn Traffic.is_obeyed_on(self, trip: Trip) -> Bool {
  trip.turn is not :admitted
    or trip.crossing is some(crossing)
      and @grants.get(crossing.passage) is some(grant)
      and grant.direction == crossing.direction
}

// Returns how many have been admitted in this direction, since the passage was granted to it,
// up to the quota.
spec fn Traffic.admissions(self, passage: PassageId, direction: Direction) -> Int {
  if @grants.get(passage) is some(grant) and grant.direction == direction {
    grant.admitted
  } else {
    0
  }
}

// Returns how many walkers hold the passage now, and didn't before.
spec fn newcomers(passage: PassageId, before: [Walker], after: [Walker]) -> Int {
  range_list(0, before.size).count(index => is_newcomer(passage, before, after, index))
}

spec fn is_newcomer(passage: PassageId, before: [Walker], after: [Walker], index: Int) -> Bool {
  0 <= index < min(before.size, after.size)
    and after[index].is_at(passage, :admitted)
    and not before[index].is_at(passage, :admitted)
}

spec fn is_opposed(passage: PassageId, direction: Direction, walkers: [Walker]) -> Bool {
  any walker in walkers {
    walker.is_at(passage, :waiting) and not walker.heads(direction)
  }
}

// Says that since `earlier`, each admission has been counted, and none has been past the quota at a
// passage where someone is left waiting to go another way.
pub spec fn Traffic.keeps_quota(self, earlier: Traffic, before: [Walker], after: [Walker]) -> Bool {
  every passage: PassageId {
    added = newcomers(passage, before, after)
    if @grants.get(passage) is some(grant) {
      total = earlier.admissions(passage, grant.direction) + added
      min(total, @quota) <= grant.admitted
        and (added == 0 or total <= @quota or not is_opposed(passage, grant.direction, after))
    } else {
      added == 0
    }
  }
}

// The rest of a step can end turns, and that doesn't break the quota.
pub proof fn quota_outlasts_moves(
  traffic: Traffic,
  earlier: Traffic,
  before: [Walker],
  directed: [Walker],
  after: [Walker],
) {
  require traffic.keeps_quota(earlier, before, directed), gain_no_turns(directed, after)
  claim traffic.keeps_quota(earlier, before, after)
}

// Says that each walker is as it was, or else was admitted, and is now back in the same line or has
// gone on from the passage.
pub spec fn are_at_most_recalled(before: [Walker], after: [Walker]) -> Bool {
  after.size == before.size and every index, walker in before {
    identical(after[index], walker) or is_recalled(walker, after[index])
  }
}

spec fn is_recalled(before: Walker, after: Walker) -> Bool {
  earlier = before.trip else return false
  trip = after.trip else return false
  earlier.turn is :admitted
    and trip.lost_turns == earlier.lost_turns
    and (trip.turn is :approaching
      or trip.turn is :waiting
        and trip.crossing == earlier.crossing
        and trip.asked_at == earlier.asked_at)
}

pub proof fn quota_outlasts_recall(
  traffic: Traffic,
  earlier: Traffic,
  before: [Walker],
  directed: [Walker],
  after: [Walker],
) {
  require traffic.keeps_quota(earlier, before, directed), traffic.is_obeyed_by(directed)
  require are_at_most_recalled(directed, after)
  claim traffic.keeps_quota(earlier, before, after) and traffic.is_obeyed_by(after)
}

// Admits whoever's turn it is, for one step.
pub fn Traffic.direct(edit self, edit walkers: [Walker]) {
  proved require @is_obeyed_by(walkers)
  claim are_undisturbed(old walkers, walkers)
  claim @is_obeyed_by(walkers) and @quota == old @quota and identical(@passages, old @passages)

  // A grant's count is carried from step to step, and grows by just those who are let in, up to
  // the quota.
  claim every passage: PassageId {
    if @grants.get(passage) is some(grant) {
      earlier = (old self).admissions(passage, grant.direction)
      grant.admitted == min(earlier + newcomers(passage, old walkers, walkers), @quota)
    }
  }

  // Nobody is let in past the quota while anyone is left waiting to go another way.
  claim @keeps_quota(old self, old walkers, walkers)

  // Nobody is left waiting at a passage that nobody holds.
  claim every passage: PassageId {
    if any walker in walkers { walker.is_at(passage, :waiting) } {
      any walker in walkers { walker.is_at(passage, :admitted) }
    }
  }

  // A turn is only taken back from a walker that has stalled again and again.
  claim every index, walker in old walkers {
    if walker.trip?.turn == some(:admitted) and walker.stalls() < 3 {
      identical(walkers[index], walker)
    }
  }

  @now += 1
  @take_requests(edit walkers)
  rulings = @rule(walkers)
  carry_out(rulings, edit walkers, @now, @passages)
  prove every passage: PassageId {
    if rulings.get(passage) is some(ruling) {
      newcomers(passage, old walkers, walkers) == ruling.admitted.size
    }
  } by {
    if rulings.get(passage) is some(ruling) {
      newcomers_are_counted(passage, old walkers, walkers, ruling.admitted)
    }
  }

  @grants = grants_in(rulings)
}

// With nobody opposite, more than a quota may have been admitted. Once someone waits, only a quota
// of those outside the passage keep their turns, and the rest go back to their places in line.
pub fn Traffic.recall(self, edit walkers: [Walker]) {
  claim are_undisturbed(old walkers, walkers) and are_at_most_recalled(old walkers, walkers)

  for passage, demand in demands(walkers) {
    invariant are_undisturbed(old walkers, walkers) and are_at_most_recalled(old walkers, walkers)

    grant = @grants.get(passage) else panic("a passage that's asked for has a grant")
    if grant.first_opposite(demand.requests) is none { continue }

    // The nearest go on, since anyone else would have to push past those who now wait.
    outside = demand.holders
      .filter(
        holder => not @passages.overlaps(passage, walkers[holder.walker].body.bounds().cells())
      )
      .sorted_by(holder => walkers[holder.walker].trip?.way_to_go() else panic("it's admitted"))

    for holder in outside[min(@quota, outside.size)..] {
      edit trip = walkers[holder.walker].trip else panic("it's admitted")
      if trip.turn is :admitted { trip.defer_turn(@passages) }
    }
  }
}

// Those who have come to a passage ask for a turn, in order, as they get places in the room beyond.
fn Traffic.take_requests(self, edit walkers: [Walker]) {
  claim are_undisturbed(old walkers, walkers)
  claim every index, walker in old walkers {
    if walker.trip?.has_asked() == some(true) or walkers[index].trip?.turn == some(:admitted) {
      identical(walkers[index], walker)
    }
  }

  var held = List<Size>()
  for index, edit walker in walkers {
    speed = walker.speed
    edit trip = walker.trip else continue
    if trip.turn is :approaching and @comes_to_ask(edit trip, speed) { trip.hold(@now) }
    if trip.turn is :held { held.push(index) }
  }

  if held.is_empty() { return }

  var bookings = Bookings.of(walkers, @passages)
  for index in held.sorted_by(index => walkers[index].seniority()) {
    if not bookings.let_on(walkers[index], @passages) { continue }
    if edit walkers[index].trip is some(trip) and trip.turn is :held { trip.ask_for_turn(@now) }
  }
}

fn grants_in(rulings: Map<PassageId, Ruling>) -> Map<PassageId, Grant> {
  claim every passage: PassageId { result.get(passage) == rulings.get(passage)?.grant }

  var grants = Map<PassageId, Grant>()
  for passage, ruling in rulings { grants[passage] = ruling.grant }
  grants
}

// Returns a ruling for each passage that anyone holds or waits for.
fn Traffic.rule(self, walkers: [Walker]) -> Map<PassageId, Ruling> {
  proved require @is_obeyed_by(walkers)
  claim every passage, ruling in result { @is_fair(ruling, passage, walkers) }
  claim every walker in walkers {
    if walker.trip is some(trip) and trip.has_asked() and trip.crossing is some(crossing) {
      result.has(crossing.passage)
    }
  }

  var rulings = Map<PassageId, Ruling>()
  for passage, demand in demands(walkers) { rulings[passage] = @serve(passage, demand, walkers) }
  rulings
}

fn carry_out(
  rulings: Map<PassageId, Ruling>,
  edit walkers: [Walker],
  now: Int,
  passages: Passages,
) {
  claim are_undisturbed(old walkers, walkers)
  claim every index, walker in old walkers {
    is_carried_out(rulings, index, walker, walkers[index])
  }

  for index, edit walker in walkers {
    edit trip = walker.trip else continue
    ruling = rulings.get(trip.crossing?.passage else continue) else continue
    if ruling.admitted.any(request => request.walker == index) {
      trip.set_turn(:admitted)
    } else if ruling.is_taken_back and trip.turn is :admitted {
      trip.give_up_turn(now, passages)
    }
  }
}

fn Traffic.serve(self, passage: PassageId, demand: Demand, walkers: [Walker]) -> Ruling {
  proved require @is_obeyed_by(walkers) and demand.is_for(passage, walkers)
  proved require demand.holders.size + demand.requests.size > 0
  claim @is_fair(result, passage, walkers)

  var grant = @grants.get(passage) else Grant.new(demand.requests[0].direction)
  is_in_use = not demand.holders.is_empty()

  // A walker who began inside the passage may be blocking those admitted, while it waits for them.
  is_taken_back = is_in_use
    and demand.holders.all(holder => walkers[holder.walker].stalls() >= stalls_in_a_jam)
    and grant.first_opposite(demand.requests) is not none

  width = min(@passages.cells_in_widest_mouth(passage) * cell_size, @standoff)
  apron = Apron { width, depth: @standoff + notice }
  called = pacing.call_up(demand.requests, demand.holders, walkers, apron)
  admitted = if is_taken_back {
    // The turn counts as used up, and those who held it wait behind everyone else.
    grant.use_up(@quota)
    grant.admit(called + demand.holders, false, @quota)
  } else {
    grant.admit(called, is_in_use, @quota)
  }

  Ruling { grant, admitted, is_taken_back }
}

// Returns whether a walker has come as near to its passage as it may without a turn.
pub fn Traffic.holds_back(self, trip: Trip) -> Bool {
  trip.is_kept_out() and trip.distance_to_passage() is some(distance) and distance <= @standoff
}

// Returns whether it's time for a walker to ask. One at the back of a line may never get near, if
// others keep cutting in, so it asks when it would have with a clear way. If it asked on joining,
// each turn would have to wait for those who had joined early and far off.
fn Traffic.comes_to_ask(self, edit trip: Trip, speed: Int) -> Bool {
  left = @way_to_asking(trip) else return false
  if left <= 0 { return true }
  if trip.place is not :behind(_) { return false }

  due_at = trip.due_at else (@now + left / speed)
  trip.due_at = due_at
  due_at <= @now
}

// Call this when a walker speeds up. If it's in a line, it may be due to ask sooner.
pub fn Traffic.hasten(self, edit trip: Trip, speed: Int) {
  if trip.due_at is some(due_at) and @way_to_asking(trip) is some(left) {
    trip.due_at = min(due_at, @now + left / speed)
  }
}

// Returns how far a walker is from where it asks for its turn.
fn Traffic.way_to_asking(self, trip: Trip) -> Int? {
  (try trip.distance_to_passage()) - @standoff - notice
}

// Each passage's requests have the longest wait first, and then the nearest walker.
fn demands(walkers: [Walker]) -> Map<PassageId, Demand> {
  claim every passage, demand in result { demand.is_for(passage, walkers) }
  claim every _, demand in result { demand.holders.size + demand.requests.size > 0 }
  claim every walker in walkers {
    if walker.trip is some(trip) and trip.has_asked() and trip.crossing is some(crossing) {
      result.has(crossing.passage)
    }
  }

  var by_passage = Map<PassageId, Demand>()
  for index, walker in walkers {
    invariant every passage: PassageId {
      (by_passage.get(passage) else Demand {}).is_for(passage, walkers[..index])
    }

    trip = walker.trip else continue
    crossing = trip.crossing else continue
    request = Request { walker: index, direction: crossing.direction }
    match trip.turn {
      :approaching | :held => {}
      :admitted => by_passage.get_or_insert(crossing.passage, Demand {}).holders.push(request)
      :waiting => by_passage.get_or_insert(crossing.passage, Demand {}).requests.push(request)
    }
  }

  for _, edit demand in by_passage {
    demand.requests.sort_by(request => walkers[request.walker].seniority())
  }

  by_passage
}

// Says that a move takes a walker that's on its way into no passage out of turn.
pub spec fn Traffic.is_lawful(self, trip: Trip?, body: Body, target: Point) -> Bool {
  own = trip else return true
  own.is_shut_out()
    or every cell: Cell { not body.covers(cell, target) or @may_cover(own, body, cell) }
}

spec fn Traffic.may_cover(self, trip: Trip, body: Body, cell: Cell) -> Bool {
  passage = @passages.at(cell) else return true
  @has_turn_for(trip, passage) or any under: Cell {
    body.covers(under, body.center) and @passages.at(under) == some(passage)
  }
}

// Says that the walker is admitted to the passage, or to another while this one adjoins its block.
spec fn Traffic.has_turn_for(self, trip: Trip, passage: PassageId) -> Bool {
  trip.turn is :admitted
    and (trip.crossing?.passage == some(passage) or any cell: Cell {
      @passages.at(cell) == some(passage)
        and -1 <= cell.column - trip.block.column <= trip.map.span
        and -1 <= cell.row - trip.block.row <= trip.map.span
    })
}

// Returns whether a move keeps a walker's body off the passages that it isn't admitted to. One
// that's already in a passage, as when it was put there, can still be moved along it. One that has
// no goal or is shut out only moves to make way, and may have nowhere else to go.
pub fn Traffic.allows(self, trip: Trip?, body: Body, target: Point) -> Bool {
  claim if result { @is_lawful(trip, body, target) }

  own = trip else return true
  own.is_shut_out() or @lets_cover(own, body, body.sweep(target).cells())
}

// The same, for a body that grows where it stands. If it had an edge in a passage, the next walker
// to be admitted could take it all the way through.
pub fn Traffic.lets_grow(self, trip: Trip?, body: Body, grown: Body) -> Bool {
  claim if result and trip is some(own) and not own.is_shut_out() {
    every cell: Cell {
      not grown.covers(cell, grown.center) or @may_cover(own, body, cell)
    }
  }

  // It only refuses a walker with a goal, and only for a passage that it isn't admitted to.
  claim result
    or trip is some(own) and any cell: Cell {
      grown.covers(cell, grown.center) and @lacks_turn_at(own, cell)
    }

  own = trip else return true
  own.is_shut_out() or @lets_cover(own, body, grown.bounds().cells())
}

// Steps spend much of their time here, so it isn't worth a call.
inline fn Traffic.lets_cover(self, trip: Trip, body: Body, cells: Area) -> Bool {
  claim if result {
    every cell: Cell { not cells.holds(cell) or @may_cover(trip, body, cell) }
  }

  claim result or any cell: Cell { cells.holds(cell) and @lacks_turn_at(trip, cell) }

  for row in cells.row..cells.row + cells.height {
    for column in cells.column..cells.column + cells.width {
      passage = @passages.at(Cell { column, row }) else continue
      if not @is_open_to(trip, passage) and not @passages.overlaps(passage, body.bounds().cells()) {
        return false
      }
    }
  }

  true
}

spec fn Traffic.lacks_turn_at(self, trip: Trip, cell: Cell) -> Bool {
  @passages.at(cell) is some(passage)
    and not (trip.turn is :admitted and trip.crossing?.passage == some(passage))
}

fn Traffic.is_open_to(self, trip: Trip, passage: PassageId) -> Bool {
  claim if result { @has_turn_for(trip, passage) }

  if trip.turn is not :admitted { return false }
  if trip.crossing?.passage == some(passage) { return true }

  // Where two passages are so close that one stride overlaps both, a turn at either has to do.
  trip.map.next(trip.block) is some(next)
    and @passages.overlaps(passage, trip.map.swept(trip.block, next))
}
