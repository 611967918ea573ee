// Keeps routes and passages in step with the doors. It does that as a step begins, so that any
// number of changes since the last one cost as much as one.

import ./atlases { Atlas, DoorwayAtlas }
import ./doors { Doors }
import ./exits { Exit, Way }
import ./floor { Floor }
import ./geometry { Area }
import ./passages { Changes }
import ./routes { span_of }
import ./traffic { Traffic }
import ./trips { Trip }
import ./walkers { Walker, WalkerId, are_tracked, are_undisturbed, gain_no_turns, keep_their_goals }

// `standing` is the floor as it stood when the last step began. It has walls for the doors that
// weren't open, which are those in `barred`. Every trip's map is for that floor. `replaced` has
// the trips that new goals or widths have replaced since then.
pub type Layout {
  pub readonly standing: Floor,
  barred: List<Area> = [],
  replaced: Map<WalkerId, Trip> = Map(),
}

pub fn Layout.new(take floor: Floor) -> Layout { Layout { standing: floor } }

// Call this before a walker gets a new goal. Its new trip is planned for the doors as they last
// stood, so it may only seem to lie another way, and the next step may give it back the turn of
// this one. Each goal that has a route is an order to go that way, so only the latest can have that
// claim.
pub fn Layout.note_new_goal(edit self, walker: Walker, doors: Doors) {
  if doors.all.is_empty() { return }

  if walker.trip is none { _ = @replaced.swap_remove(walker.id) }
  if walker.trip is some(trip) and walker.has_route() { @replaced[walker.id] = trip }
}

// Call this before a walker gets a new width. That isn't an order to go elsewhere, so it mustn't
// cost the walker its claim to a turn. If a trip is noted already, that's the one that had the
// turn, and the walker's present trip may have lost it only because it was planned for the old
// doors.
pub fn Layout.note_new_width(edit self, walker: Walker, doors: Doors) {
  if not @replaced.has(walker.id) { @note_new_goal(walker, doors) }
}

// Gives each walker the route that it has as the doors now stand. `floor` has them all open.
pub fn Layout.update(
  edit self,
  floor: Floor,
  doors: Doors,
  edit traffic: Traffic,
  edit walkers: [Walker],
) {
  proved require @standing.has_walls_of(floor) and are_tracked(walkers, floor)
  proved require traffic.is_obeyed_by(walkers)
  claim @standing.has_walls_of(floor) and are_tracked(walkers, floor)
  claim traffic.is_obeyed_by(walkers) and traffic.quota == old traffic.quota
  claim keep_their_goals(old walkers, walkers)

  if doors.all.is_empty() { return }

  barred = doors.barred()
  if barred == @barred {
    @reroute(edit walkers, floor, doors, traffic, none)
  } else {
    (@standing, @barred) = (floor.walled(barred), barred)
    stances = walkers.map(walker => traffic.stance_of(walker))
    changes = traffic.survey(@standing)
    @reroute(edit walkers, floor, doors, traffic, changes)
    traffic.hand_over(stances, changes, edit walkers)
  }

  @replaced.clear()
  @shut_out(edit walkers, floor)
  @show_ways_out(edit walkers, floor)
}

// `survey` has the changes to the passages if a door has moved, and then everyone gets a new route.
// Otherwise only those do who are no longer in the same closing doors.
fn Layout.reroute(
  self,
  edit walkers: [Walker],
  floor: Floor,
  doors: Doors,
  traffic: Traffic,
  survey: Changes?,
) {
  proved require @standing.has_walls_of(floor) and are_tracked(walkers, floor)
  proved require every walker in walkers {
    if walker.trip is some(trip) {
      traffic.is_obeyed_on(trip)
        or survey is some(found) and trip.crossing is some(crossing) and found.has(crossing.passage)
    }
  }

  claim keep_their_goals(old walkers, walkers) and are_tracked(walkers, floor)
  claim traffic.is_obeyed_by(walkers)

  changes = survey else Changes.nothing()
  var standing_maps = Atlas { floor: @standing }
  var doorway_maps = DoorwayAtlas { floor, standing: @standing }
  for index, edit walker in walkers {
    invariant standing_maps.fits_its_floor() and doorway_maps.fits_its_floor()
    invariant keep_their_goals(old walkers, walkers) and are_tracked(walkers, floor)
    invariant every done in 0..index {
      if walkers[done].trip is some(trip) { traffic.is_obeyed_on(trip) }
    }

    doorway = doors.barred_under(walker.body).sorted().map(door => doors.all[door].area)
    if survey is none and doorway == walker.doorway { continue }
    walker.doorway = doorway
    walker.forget_ways_out()
    id = walker.id
    edit trip = walker.trip else continue
    base = if survey is none { trip.map } else { standing_maps.like(trip.map) }
    trip.reroute(doorway_maps.through(base, doorway), traffic.passages, changes)
    if @replaced.get(id) is some(earlier) { traffic.restore_turn(edit trip, earlier, changes) }
  }
}

// Shuts out those who have no route, but would have one with every door open, and lets the rest go.
// One that was shut out may have a new width since, and so a route or no way at all, although no
// door has moved.
fn Layout.shut_out(self, edit walkers: [Walker], floor: Floor) {
  claim are_undisturbed(old walkers, walkers) and gain_no_turns(old walkers, walkers)

  var open_maps = Atlas { floor }
  for edit walker in walkers {
    center = walker.body.center
    edit trip = walker.trip else continue
    is_cut_off = not @barred.is_empty()
      and trip.distance_left() is none
      and (trip.has_way or open_maps.like(trip.map).distance(trip.block) is not none)

    if is_cut_off { trip.shut_out(center) } else { trip.steps_shut_out = 0 }
  }
}

// Gives an exit to each walker that's in a closing door and has no route.
fn Layout.show_ways_out(self, edit walkers: [Walker], floor: Floor) {
  claim are_undisturbed(old walkers, walkers) and gain_no_turns(old walkers, walkers)

  var known = Map<(List<Area>, Int), List<Way>>()
  for edit walker in walkers {
    (center, span, speed) = (walker.body.center, span_of(walker.body.radius), walker.speed)
    if walker.doorway.is_empty() or walker.has_route() {
      walker.exit = none
      continue
    }

    var exit = walker.exit.take() else Exit {}
    if exit.ways.is_empty() {
      exit.ways = known.get_or_insert_by((walker.doorway, span), () => {
        exits.ways_out(walker.doorway, floor, @standing, span)
      })
    }

    exit.note_step(center, speed)
    walker.exit = exit
  }
}
