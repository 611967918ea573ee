// What the steps of `Traffic.direct` promise each other, and the lemmas that count admissions.

part of traffic

// Says all that `direct` relies on about the ruling for one passage.
spec fn Traffic.is_fair(self, ruling: Ruling, passage: PassageId, walkers: [Walker]) -> Bool {
  direction = ruling.grant.direction
  total = @admissions(passage, direction) + ruling.admitted.size
  are_from(ruling.admitted, passage, :waiting, walkers)
    and every request in ruling.admitted { request.direction == direction }
    and every walker in walkers {
      if walker.is_at(passage, :admitted) {
        if ruling.is_taken_back {
          walker.stalls() >= stalls_in_a_jam
        } else {
          walker.heads(direction)
        }
      }
    }
    and are_distinct(ruling.admitted)
    and ruling.grant.admitted == min(total, @quota)
    and (ruling.admitted.size == 0 or total <= @quota or every walker in walkers {
      if walker.is_at(passage, :waiting) or walker.is_at(passage, :admitted) {
        walker.heads(direction)
      }
    })
    and (ruling.admitted.size > 0
      or not ruling.is_taken_back and any walker in walkers { walker.is_at(passage, :admitted) })
}

// Says what the rulings do to one walker.
spec fn is_carried_out(
  rulings: Map<PassageId, Ruling>,
  index: Int,
  before: Walker,
  after: Walker,
) -> Bool {
  trip = before.trip else return after.trip is none
  crossing = trip.crossing else return identical(after, before)
  ruling = rulings.get(crossing.passage) else return identical(after, before)
  if names(ruling.admitted, index) {
    after.is_at(crossing.passage, :admitted) and after.heads(crossing.direction)
  } else if ruling.is_taken_back and trip.turn is :admitted {
    after.is_at(crossing.passage, :waiting) and after.heads(crossing.direction)
      or after.trip?.turn == some(:approaching)
  } else {
    identical(after, before)
  }
}

spec fn Demand.is_for(self, passage: PassageId, walkers: [Walker]) -> Bool {
  are_all(@holders, passage, :admitted, walkers) and are_all(@requests, passage, :waiting, walkers)
}

// Says that the requests are those of all the walkers with this turn at the passage.
spec fn are_all(requests: [Request], passage: PassageId, turn: Turn, walkers: [Walker]) -> Bool {
  are_from(requests, passage, turn, walkers)
    and are_distinct(requests)
    and every index, walker in walkers {
      if walker.is_at(passage, turn) { names(requests, index) }
    }
}

// Says that each request is that of a walker with this turn at the passage.
spec fn are_from(requests: [Request], passage: PassageId, turn: Turn, walkers: [Walker]) -> Bool {
  every request in requests {
    request.walker < walkers.size
      and walkers[request.walker].is_at(passage, turn)
      and walkers[request.walker].heads(request.direction)
  }
}

spec fn names(requests: [Request], walker: Int) -> Bool {
  any request in requests { request.walker == walker }
}

proof fn newcomers_are_counted(
  passage: PassageId,
  before: [Walker],
  after: [Walker],
  admitted: [Request],
) {
  require are_distinct(admitted), every request in admitted { request.walker < before.size }
  require every index in 0..before.size {
    is_newcomer(passage, before, after, index) == names(admitted, index)
  }

  claim newcomers(passage, before, after) == admitted.size

  each_names_one(admitted, before.size)
}

proof fn each_names_one(requests: [Request], size: Int) {
  require size >= 0, are_distinct(requests), every request in requests { request.walker < size }
  claim range_list(0, size).count(index => names(requests, index)) == requests.size

  if requests.last() is some(last) {
    rest = requests[..requests.size - 1]
    each_names_one(rest, size)
    count_differs_at(
      range_list(0, size),
      last.walker,
      index => names(requests, index),
      index => names(rest, index),
    )
  }
}
