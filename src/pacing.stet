// Lets a line up to its passage a few at a time. If a whole crowd went at once, those who came down
// the middle would keep passing those at the sides.

import ./crossings { Direction }
import ./geometry { cell_size }
import ./grants { Request, are_distinct }
import ./ladder { stalls_when_passed, stalls_when_penned }
import ./walkers { Walker }

// The floor in front of a passage, where those who are admitted walk up to it. As many as would
// cover it are enough to keep the passage busy.
pub data Apron { width: Int, depth: Int }

// Nobody waits for those who would reach the passage when it had walked this much farther.
const headway = 2 * cell_size

// Returns the requests that there's room for. `holders` are those who have been admitted.
pub fn call_up(
  requests: [Request],
  holders: [Request],
  walkers: [Walker],
  apron: Apron,
) -> List<Request> {
  claim every request in result { requests.has(request) }
  claim if are_distinct(requests) { are_distinct(result) }

  // A walker is only left waiting for someone who's going its way.
  claim every request in requests {
    go(result, request.direction) or go(holders, request.direction)
  }

  // Nobody outside the passage is called ahead of an earlier request to go the same way.
  claim if are_distinct(requests) { are_in_turn(result, requests, walkers) }

  if requests.is_empty() { return [] }

  outside = holders.filter(holder => way_in(walkers[holder.walker]) > 0)
  passed = outside.first_where(holder => is_being_passed(walkers[holder.walker], apron))
  var going = outside.filter(holder => walkers[holder.walker].stalls() < stalls_when_passed)
  var called = List<Request>(), full = List<Direction>()
  for at, request in requests {
    invariant every done in called { requests[..at].has(done) }
    invariant every other in going { go(called, other.direction) or go(holders, other.direction) }
    invariant every way in full { go(called, way) or go(holders, way) }
    invariant every done in 0..at {
      called.has(requests[done]) or full.has(requests[done].direction)
    }

    invariant if are_distinct(requests) { are_in_turn(called, requests, walkers) }

    walker = walkers[request.walker]

    // One that has been put or pushed in the passage would block it if it waited.
    if way_in(walker) > 0 {
      if full.has(request.direction) { continue }

      ahead = going.filter(other => {
        other.direction == request.direction and is_ahead(walkers[other.walker], walker)
      })

      room = if passed?.direction == some(request.direction) { 0 } else { apron.room_for(walker) }
      if not ahead.is_empty() and ahead.sum(other => walkers[other.walker].area()) > room {
        full.push(request.direction)
        continue
      }

      going.push(request)
    }

    called.push(request)
  }

  called
}

spec fn go(requests: [Request], direction: Direction) -> Bool {
  any request in requests { request.direction == direction }
}

spec fn are_in_turn(called: [Request], requests: [Request], walkers: [Walker]) -> Bool {
  every later in 0..requests.size {
    every earlier in 0..later {
      if called.has(requests[later]) and requests[earlier].direction == requests[later].direction {
        called.has(requests[earlier]) or way_in(walkers[requests[later].walker]) <= 0
      }
    }
  }
}

fn is_being_passed(walker: Walker, apron: Apron) -> Bool {
  stalls_when_passed <= walker.stalls() < stalls_when_penned
    and walker.trip?.nearest_to_passage() is some(nearest)
    and nearest <= apron.depth
}

fn is_ahead(other: Walker, walker: Walker) -> Bool {
  way_in(other) / other.speed <= (way_in(walker) + headway) / walker.speed
}

// Those who are called from far back take longer to come, so more of them have to be on their way.
fn Apron.room_for(self, walker: Walker) -> Int { @width * (@depth + way_in(walker) / 8) }

fn way_in(walker: Walker) -> Int {
  walker.trip?.distance_to_passage() else panic("it's bound for a passage")
}
