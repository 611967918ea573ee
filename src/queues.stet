// Forms loose lines behind the walkers who are waiting for a turn. Without them, latecomers would
// shove the waiting into the doorway, and leave no room for those coming out.

import ./neighbors { Neighbors }
import ./walkers { Walker, are_undisturbed, gain_no_turns }

// Gives each walker its place in line, for one step.
pub fn form(edit walkers: [Walker], neighbors: Neighbors) {
  claim are_undisturbed(old walkers, walkers) and gain_no_turns(old walkers, walkers)
  claim every index, walker in old walkers {
    walkers[index].trip?.steps_shut_out == walker.trip?.steps_shut_out
  }

  var bound = List<(Int, Size)>()
  for index, edit walker in walkers {
    edit trip = walker.trip else continue
    trip.turn.place = :not_in_line
    if trip.turn.stage is not :admitted and trip.distance_to_passage() is some(distance) {
      bound.push((distance, index))
    }
  }

  // Lines grow outward from their passages, so a walker's place depends only on those nearer.
  bound.sort()
  for (_, index) in bound {
    leader = neighbors.of(index).first_where(near => {
      walkers[near.index].is_in_line() and walkers[index].is_behind(walkers[near.index])
    })

    edit trip = walkers[index].trip else panic("it's bound for a passage")
    if leader is some(near) {
      trip.turn.place = :behind(near.gap)
    } else if trip.turn.is_kept_out() {
      trip.turn.place = :at_front
    }
  }

  if not bound.is_empty() { add_tails(edit walkers, neighbors) }
}

// Those who are too far back to see a passage learn of its line from whoever they follow. They
// remember it, since gaps keep opening in a long line.
fn add_tails(edit walkers: [Walker], neighbors: Neighbors) {
  claim are_undisturbed(old walkers, walkers) and gain_no_turns(old walkers, walkers)
  claim every index, walker in old walkers {
    walkers[index].trip?.steps_shut_out == walker.trip?.steps_shut_out
  }

  var leaders = List.filled_by(walkers.size, index => Size(index))
  while leaders.pop() is some(leader) {
    line = walkers[leader].trip?.line() else continue
    for near in neighbors.of(leader) {
      is_joining = walkers[near.index].trip is some(own)
        and own.crossing is none
        and own.far_line is none
        and walkers[near.index].follows(walkers[leader])

      if is_joining and edit walkers[near.index].trip is some(trip) {
        trip.far_line = line
        leaders.push(near.index)
      }
    }
  }
}
