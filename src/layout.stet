// Keeps routes and passages in step with the doors. It does that as a step begins, so that any
// number of changes since the last one cost as much as one.

import ./doors { Doors }
import ./exits { Exit, Way }
import ./floor { Floor }
import ./geometry { Area }
import ./passages { Changes }
import ./routes { DistanceMap, span_of }
import ./traffic { Stance, Traffic }
import ./trips { Trip }
import ./walkers { Walker, WalkerId, are_tracked, are_undisturbed, gain_no_turns, keep_their_goals }

// `standing` is the floor as it stood when the last step began. It has walls for the doors that
// weren't open, which are those in `barred`. Every trip's map is for that floor. `replaced` has
// the trips that new goals or widths have replaced since then.
pub type Layout {
  pub readonly standing: Floor,
  barred: List<Area> = [],
  replaced: Map<WalkerId, Trip> = Map(),
}

pub fn Layout.new(take floor: Floor) -> Layout { Layout { standing: floor } }

// Call this before a walker gets a new goal. Its new trip is planned for the doors as they last
// stood, so it may only seem to lie another way, and the next step may give it back the turn of
// this one. Each goal that has a route is an order to go that way, so only the latest can have that
// claim.
pub fn Layout.note_new_goal(edit self, walker: Walker, doors: Doors) {
  if doors.all.is_empty() { return }

  if walker.trip is none { _ = @replaced.swap_remove(walker.id) }
  if walker.trip is some(trip) and walker.has_route() { @replaced[walker.id] = trip }
}

// Call this before a walker gets a new width. That isn't an order to go elsewhere, so it mustn't
// cost the walker its claim to a turn. If a trip is noted already, that's the one that had the
// turn, and the walker's present trip may have lost it only because it was planned for the old
// doors.
pub fn Layout.note_new_width(edit self, walker: Walker, doors: Doors) {
  if not @replaced.has(walker.id) { @note_new_goal(walker, doors) }
}

// Gives each walker the route that it has as the doors now stand. `floor` has them all open.
pub fn Layout.update(
  edit self,
  floor: Floor,
  doors: Doors,
  edit traffic: Traffic,
  edit walkers: [Walker],
) {
  proved require @standing.has_walls_of(floor) and are_tracked(walkers, floor)
  proved require traffic.is_obeyed_by(walkers)
  claim @standing.has_walls_of(floor) and are_tracked(walkers, floor)
  claim traffic.is_obeyed_by(walkers) and traffic.quota == old traffic.quota
  claim keep_their_goals(old walkers, walkers)

  if doors.all.is_empty() { return }

  barred = doors.barred()
  has_changed = barred != @barred
  var changes = Changes.nothing(), stances = List<Stance?>()
  if has_changed {
    (@standing, @barred) = (floor.walled(barred), barred)
    stances = walkers.map(walker => traffic.stance_of(walker))
    changes = traffic.survey(@standing)
  }

  var bases = Atlas {}, atlas = Atlas {}
  for index, edit walker in walkers {
    invariant bases.fits(@standing) and atlas.fits(floor)
    invariant keep_their_goals(old walkers, walkers) and are_tracked(walkers, floor)
    invariant every done in 0..index {
      if walkers[done].trip is some(trip) { traffic.is_obeyed_on(trip) }
    }

    doorway = doors.barred_under(walker.body).sorted().map(door => doors.all[door].area)
    if not has_changed and doorway == walker.doorway { continue }
    walker.doorway = doorway
    walker.forget_ways_out()
    id = walker.id
    edit trip = walker.trip else continue
    base = if has_changed { bases.plain(@standing, trip.map) } else { trip.map }
    trip.reroute(atlas.through(base, doorway, floor, @standing), traffic.passages, changes)
    if @barred.is_empty() { trip.steps_shut_out = 0 }
    if @replaced.get(id) is some(earlier) { traffic.restore_turn(edit trip, earlier, changes) }
  }

  @replaced.clear()
  if has_changed { traffic.hand_over(stances, changes, edit walkers) }
  if not @barred.is_empty() { shut_out(edit walkers, floor) }
  @show_ways_out(edit walkers, floor)
}

// Gives an exit to each walker that's in a closing door and has no route.
fn Layout.show_ways_out(self, edit walkers: [Walker], floor: Floor) {
  claim are_undisturbed(old walkers, walkers) and gain_no_turns(old walkers, walkers)

  var known = Map<(List<Area>, Int), List<Way>>()
  for edit walker in walkers {
    (center, span, speed) = (walker.body.center, span_of(walker.body.radius), walker.speed)
    if walker.doorway.is_empty() or walker.has_route() {
      walker.exit = none
      continue
    }

    var exit = walker.exit.take() else Exit {}
    if exit.ways.is_empty() {
      exit.ways = known.get_or_insert_by((walker.doorway, span), () => {
        exits.ways_out(walker.doorway, floor, @standing, span)
      })
    }

    exit.note_step(center, speed)
    walker.exit = exit
  }
}

// Shuts out those who have no route, but would have one on this floor. One that was shut out may
// have a new width since, and so a route or no way at all, although no door has moved.
fn shut_out(edit walkers: [Walker], floor: Floor) {
  claim are_undisturbed(old walkers, walkers) and gain_no_turns(old walkers, walkers)

  var atlas = Atlas {}
  for edit walker in walkers {
    center = walker.body.center
    edit trip = walker.trip else continue
    is_cut_off = trip.distance_left() is none
      and (trip.has_way or atlas.plain(floor, trip.map).distance(trip.block) is not none)

    if is_cut_off { trip.shut_out(center) } else { trip.steps_shut_out = 0 }
  }
}

// The maps of one floor that have been built so far, by goal, span and doorway.
data Atlas { maps: Map<(Area, Int, List<Area>), Frozen<DistanceMap>> = Map() }

spec fn Atlas.fits(self, floor: Floor) -> Bool {
  every key, map in @maps { map.goal == key.0 and map.span == key.1 and map.fits(floor) }
}

// Returns the map for the same goal and span as another.
fn Atlas.plain(edit self, floor: Floor, like: Frozen<DistanceMap>) -> Frozen<DistanceMap> {
  claim if (old self).fits(floor) {
    @fits(floor) and result.fits(floor) and result.goal == like.goal and result.span == like.span
  }

  @maps.get_or_insert_by((like.goal, like.span, []), () => {
    Frozen.of(DistanceMap.new(floor, like.goal, like.span))
  })
}

fn Atlas.through(
  edit self,
  base: Frozen<DistanceMap>,
  doorway: List<Area>,
  floor: Floor,
  standing: Floor,
) -> Frozen<DistanceMap> {
  claim if (old self).fits(floor) and base.fits(floor) {
    @fits(floor) and result.fits(floor) and result.goal == base.goal and result.span == base.span
  }

  @maps.get_or_insert_by((base.goal, base.span, doorway), () => {
    Frozen.of(base.through(doorway, floor, standing))
  })
}
