// Carries turns over to a passage that doors have changed.

part of traffic

// How a walker stood with its next passage, before the change. `admissions` is the count of that
// passage's grant, if it was for the walker's direction. `progress` is measured from where it
// stood.
pub data Stance {
  passage: PassageId,
  stage: Stage,
  was_stopped: Bool,
  admissions: Int?,
  progress: Progress,
}

// A walker that's now bound for a changed passage. It has a stance if it was bound for the same
// place before.
data Comer { walker: Size, crossing: Crossing, is_inside: Bool, way_left: Int, stance: Stance? }

pub fn Traffic.stance_of(self, walker: Walker) -> Stance? {
  trip = try walker.trip
  crossing = try trip.crossing
  grant = @grants.get(crossing.passage)
  Stance {
    passage: crossing.passage,
    stage: trip.turn.stage,
    was_stopped: trip.turn.is_kept_out() and not trip.turn.is_going_out,
    admissions: if grant?.direction == some(crossing.direction) { grant?.admitted } else { none },
    progress: trip.turn.progress.lengthened(-trip.distance_on_route()),
  }
}

// Call this when the walkers have their new routes. Those who had come to a changed passage ask
// again, and those inside it go on out.
pub fn Traffic.hand_over(edit self, stances: [Stance?], changes: Changes, edit walkers: [Walker]) {
  proved require @is_obeyed_by(walkers)
  claim @is_obeyed_by(walkers) and @quota == old @quota
  claim are_undisturbed(old walkers, walkers)

  comers = @comers(stances, changes, walkers)
  @carry_grants(comers)
  var contested = Set<PassageId>()
  for comer in comers {
    invariant @is_obeyed_by(walkers) and are_undisturbed(old walkers, walkers)

    edit trip = walkers[comer.walker].trip else panic("it's bound for a passage")
    @ask_again(comer, edit trip, edit contested)
    if trip.turn.stage is :held and trip.is_through() { trip.defer_turn(@passages) }
  }
}

// A goal that was given since the last step was judged by the doors as they stood then. If it turns
// out to lie the same way as the one that it replaced, the walker has its turn back.
pub fn Traffic.restore_turn(self, edit trip: Trip, replaced: Trip, changes: Changes) {
  claim if @is_obeyed_on(old trip) { @is_obeyed_on(trip) }
  claim trip.has_route_of(old trip)

  ahead = trip.crossing else return
  if trip.turn.stage is not :approaching or changes.has(ahead.passage) { return }
  if not trip.is_same_way(replaced) { return }

  if replaced.turn.stage is not :admitted
      or @grants.get(ahead.passage)?.direction == some(ahead.direction) {
    trip.take_back_turn(replaced)
  }
}

// A grant follows its walkers, with its count. Otherwise a door that kept moving beside a passage
// would keep renewing the quota.
fn Traffic.carry_grants(edit self, comers: [Comer]) {
  claim @keeps_directions_of(old self) and @quota == old @quota

  var counted = Set<(PassageId, PassageId)>()
  for comer in comers {
    stance = comer.stance else continue
    admissions = stance.admissions else continue
    (passage, direction) = (comer.crossing.passage, comer.crossing.direction)
    edit grant = @grants.get_or_insert(passage, Grant.new(direction))
    if grant.direction == direction and counted.add((stance.passage, passage)) {
      grant.count(admissions, @quota)
    }
  }
}

// `contested` has the passages where someone is going out against the grant.
fn Traffic.ask_again(edit self, comer: Comer, edit trip: Trip, edit contested: Set<PassageId>) {
  claim @keeps_directions_of(old self) and @quota == old @quota
  claim if (old self).is_obeyed_on(old trip) { @is_obeyed_on(trip) }
  claim trip.has_route_of(old trip)

  // A walker that had no turn before the change is counted, and isn't let in past the quota.
  spec had_turn = (old trip).turn.stage is :admitted or comer.stance?.stage == some(:admitted)
  claim if trip.turn.stage is :admitted and not had_turn and trip.crossing is some(way) {
    (old self).admissions(way.passage, way.direction)
      < @admissions(way.passage, way.direction)
      <= @quota
  }

  crossing = trip.crossing else panic("it's bound for a passage")
  goes_on = comer.is_inside and comer.stance?.was_stopped != some(true)
  stage = comer.stance?.stage else :approaching
  if not goes_on and stage is :approaching { return }

  trip.hold(@now)
  trip.turn.is_going_out = goes_on
  if not goes_on and (stage is not :admitted or contested.has(crossing.passage)) { return }

  edit grant = @grants.get_or_insert(crossing.passage, Grant.new(crossing.direction))
  if grant.direction != crossing.direction {
    if not goes_on { return }

    // The grant counts as used up, so that nobody more is let in against this walker.
    grant.use_up(@quota)
    contested.add(crossing.passage)
  } else if comer.stance is some(stance) and stage is :admitted {
    // It has been counted. It keeps its stalls, or a jam could last as long as the door kept
    // moving.
    trip.turn.set_stage(:admitted)
    trip.turn.progress = stance.progress.lengthened(trip.distance_on_route())
  } else if grant.admitted < @quota {
    grant.count(1, @quota)
    trip.turn.set_stage(:admitted)
  }
}

// Those inside come first, from the last that will get out, whose turn covers those ahead of it.
// The others follow, from the nearest.
fn Traffic.comers(self, stances: [Stance?], changes: Changes, walkers: [Walker]) -> List<Comer> {
  var comers = List<Comer>()
  for index, walker in walkers {
    trip = walker.trip else continue
    crossing = trip.crossing else continue
    if not changes.has(crossing.passage) { continue }

    is_same_place =
      stances[index] is some(stance) and changes.has_turned(stance.passage, crossing.passage)
    comers.push(Comer {
      walker: index,
      crossing,
      is_inside: @passages.overlaps(crossing.passage, walker.body.bounds().cells()),
      way_left: trip.distance_on_route() - crossing.exit,
      stance: if is_same_place { stances[index] } else { none },
    })
  }

  comers.sorted_by(comer => if comer.is_inside {
    (0, -comer.way_left)
  } else {
    (1, comer.way_left)
  })
}
