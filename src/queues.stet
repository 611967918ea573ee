// Forms loose lines behind the walkers who are waiting for a turn. Without them, latecomers would
// shove the waiting into the doorway, and leave no room for those coming out.

import ./neighbors { Neighbors }
import ./walkers { Walker, are_undisturbed, gain_no_turns }

// Gives each walker its place in line, for one step.
pub fn form(edit walkers: [Walker], neighbors: Neighbors) {
  claim are_undisturbed(old walkers, walkers) and gain_no_turns(old walkers, walkers)
  claim every index, walker in old walkers {
    walkers[index].trip?.steps_shut_out == walker.trip?.steps_shut_out
  }

  var bound = List<(Int, Size)>()
  for index, edit walker in walkers {
    edit trip = walker.trip else continue
    trip.place = :not_in_line
    if trip.turn is not :admitted and trip.distance_to_passage() is some(distance) {
      bound.push((distance, index))
    }
  }

  // Lines grow outward from their passages, so a walker's place depends only on those nearer.
  bound.sort()
  for (_, index) in bound {
    leader = neighbors.of(index).first_where(near => {
      walkers[near.index].is_in_line() and walkers[index].is_behind(walkers[near.index])
    })

    edit trip = walkers[index].trip else panic("it's bound for a passage")
    if leader is some(near) {
      trip.place = :behind(near.gap)
    } else if trip.is_kept_out() {
      trip.place = :at_front
    }
  }
}
