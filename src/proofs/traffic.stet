// All of the spec functions and lemmas that traffic.stet and handover.stet use in their claims.

part of traffic

// Says that everyone who has been admitted is going the way that their passage is granted.
pub spec fn Traffic.is_obeyed_by(self, walkers: [Walker]) -> Bool {
  every walker in walkers {
    if walker.trip is some(trip) { @is_obeyed_on(trip) }
  }
}

pub spec fn Traffic.is_obeyed_on(self, trip: Trip) -> Bool {
  trip.turn.stage is not :admitted
    or trip.crossing is some(crossing)
      and @grants.get(crossing.passage) is some(grant)
      and grant.direction == crossing.direction
}

// Returns how many have been admitted in this direction, since the passage was granted to it,
// up to the quota.
spec fn Traffic.admissions(self, passage: PassageId, direction: Direction) -> Int {
  if @grants.get(passage) is some(grant) and grant.direction == direction {
    grant.admitted
  } else {
    0
  }
}

// Returns how many walkers hold the passage now, and didn't before.
spec fn newcomers(passage: PassageId, before: [Walker], after: [Walker]) -> Int {
  range_list(0, before.size).count(index => is_newcomer(passage, before, after, index))
}

spec fn is_newcomer(passage: PassageId, before: [Walker], after: [Walker], index: Int) -> Bool {
  0 <= index < min(before.size, after.size)
    and after[index].is_at(passage, :admitted)
    and not before[index].is_at(passage, :admitted)
}

spec fn is_opposed(passage: PassageId, direction: Direction, walkers: [Walker]) -> Bool {
  any walker in walkers {
    walker.is_at(passage, :waiting) and not walker.heads(direction)
  }
}

// Says that since `earlier`, each admission has been counted, and none has been past the quota at a
// passage where someone is left waiting to go another way.
pub spec fn Traffic.keeps_quota(self, earlier: Traffic, before: [Walker], after: [Walker]) -> Bool {
  every passage: PassageId {
    added = newcomers(passage, before, after)
    if @grants.get(passage) is some(grant) {
      total = earlier.admissions(passage, grant.direction) + added
      min(total, @quota) <= grant.admitted
        and (added == 0 or total <= @quota or not is_opposed(passage, grant.direction, after))
    } else {
      added == 0
    }
  }
}

// The rest of a step can end turns, and that doesn't break the quota.
pub proof fn quota_outlasts_moves(
  traffic: Traffic,
  earlier: Traffic,
  before: [Walker],
  directed: [Walker],
  after: [Walker],
) {
  require traffic.keeps_quota(earlier, before, directed), gain_no_turns(directed, after)
  claim traffic.keeps_quota(earlier, before, after)
}

// Says that each walker is as it was, or else was admitted, and is now back in the same line or has
// gone on from the passage.
pub spec fn are_at_most_recalled(before: [Walker], after: [Walker]) -> Bool {
  after.size == before.size and every index, walker in before {
    identical(after[index], walker) or is_recalled(walker, after[index])
  }
}

spec fn is_recalled(before: Walker, after: Walker) -> Bool {
  earlier = before.trip else return false
  trip = after.trip else return false
  earlier.turn.stage is :admitted
    and trip.watch.lost_turns == earlier.watch.lost_turns
    and (trip.turn.stage is :approaching
      or trip.turn.stage is :waiting
        and trip.crossing == earlier.crossing
        and trip.ticket.asked_at == earlier.ticket.asked_at)
}

pub proof fn quota_outlasts_recall(
  traffic: Traffic,
  earlier: Traffic,
  before: [Walker],
  directed: [Walker],
  after: [Walker],
) {
  require traffic.keeps_quota(earlier, before, directed), traffic.is_obeyed_by(directed)
  require are_at_most_recalled(directed, after)
  claim traffic.keeps_quota(earlier, before, after) and traffic.is_obeyed_by(after)
}

spec fn Traffic.keeps_directions_of(self, earlier: Traffic) -> Bool {
  every passage: PassageId {
    if earlier.grants.get(passage) is some(grant) {
      @grants.get(passage)?.direction == some(grant.direction)
    }
  }
}

// Says all that `direct` relies on about the ruling for one passage.
spec fn Traffic.is_fair(self, ruling: Ruling, passage: PassageId, walkers: [Walker]) -> Bool {
  direction = ruling.grant.direction
  total = @admissions(passage, direction) + ruling.admitted.size
  are_from(ruling.admitted, passage, :waiting, walkers)
    and every request in ruling.admitted { request.direction == direction }
    and every walker in walkers {
      if walker.is_at(passage, :admitted) {
        if ruling.is_taken_back {
          walker.stalls() >= stalls_in_a_jam
        } else {
          walker.heads(direction)
        }
      }
    }
    and are_distinct(ruling.admitted)
    and ruling.grant.admitted == min(total, @quota)
    and (ruling.admitted.size == 0 or total <= @quota or every walker in walkers {
      if walker.is_at(passage, :waiting) or walker.is_at(passage, :admitted) {
        walker.heads(direction)
      }
    })
    and (ruling.admitted.size > 0
      or not ruling.is_taken_back and any walker in walkers { walker.is_at(passage, :admitted) })
}

// Says what the rulings do to one walker.
spec fn is_carried_out(
  rulings: Map<PassageId, Ruling>,
  index: Int,
  before: Walker,
  after: Walker,
) -> Bool {
  trip = before.trip else return after.trip is none
  crossing = trip.crossing else return identical(after, before)
  ruling = rulings.get(crossing.passage) else return identical(after, before)
  if names(ruling.admitted, index) {
    after.is_at(crossing.passage, :admitted) and after.heads(crossing.direction)
  } else if ruling.is_taken_back and trip.turn.stage is :admitted {
    after.is_at(crossing.passage, :waiting) and after.heads(crossing.direction)
      or after.trip?.turn.stage == some(:approaching)
  } else {
    identical(after, before)
  }
}

spec fn Demand.is_for(self, passage: PassageId, walkers: [Walker]) -> Bool {
  are_all(@holders, passage, :admitted, walkers) and are_all(@requests, passage, :waiting, walkers)
}

// Says that the requests are those of all the walkers at this stage with the passage.
spec fn are_all(requests: [Request], passage: PassageId, stage: Stage, walkers: [Walker]) -> Bool {
  are_from(requests, passage, stage, walkers)
    and are_distinct(requests)
    and every index, walker in walkers {
      if walker.is_at(passage, stage) { names(requests, index) }
    }
}

// Says that each request is that of a walker at this stage with the passage.
spec fn are_from(requests: [Request], passage: PassageId, stage: Stage, walkers: [Walker]) -> Bool {
  every request in requests {
    request.walker < walkers.size
      and walkers[request.walker].is_at(passage, stage)
      and walkers[request.walker].heads(request.direction)
  }
}

spec fn names(requests: [Request], walker: Int) -> Bool {
  any request in requests { request.walker == walker }
}

proof fn newcomers_are_counted(
  passage: PassageId,
  before: [Walker],
  after: [Walker],
  admitted: [Request],
) {
  require are_distinct(admitted), every request in admitted { request.walker < before.size }
  require every index in 0..before.size {
    is_newcomer(passage, before, after, index) == names(admitted, index)
  }

  claim newcomers(passage, before, after) == admitted.size

  each_names_one(admitted, before.size)
}

proof fn each_names_one(requests: [Request], size: Int) {
  require size >= 0, are_distinct(requests), every request in requests { request.walker < size }
  claim range_list(0, size).count(index => names(requests, index)) == requests.size

  if requests.last() is some(last) {
    rest = requests[..requests.size - 1]
    each_names_one(rest, size)
    count_differs_at(
      range_list(0, size),
      last.walker,
      index => names(requests, index),
      index => names(rest, index),
    )
  }
}
