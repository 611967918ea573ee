// Tells whether a walker is getting anywhere.

import ./geometry { cell_size }

// `closest` is the least distance that it has had left. `wasted` is how far it could have walked
// since then, which measures time in a way that suits fast and slow walkers alike.
pub data Progress { closest: Int? = none, wasted: Int = 0 }

// Distances are only known from cell to cell, so even a walker with a clear way wastes up to half
// this.
const stall_length = 3 * cell_size

// Call this once a step.
pub fn Progress.note(edit self, distance_left: Int, speed: Int) {
  if @closest is some(closest) and distance_left >= closest {
    @wasted += speed
  } else {
    self = Progress { closest: distance_left }
  }
}

// Call this after `note`, if that step shouldn't be held against the walker.
pub fn Progress.excuse(edit self, speed: Int) { @wasted = max(@wasted - speed, 0) }

// Returns whether the walker has lost more ground than it could by jostling.
pub fn Progress.is_set_back(self, distance_left: Int) -> Bool {
  @closest is some(closest) and distance_left - closest > stall_length
}

// Returns the same progress, on a route that's longer by `extra`.
pub fn Progress.lengthened(self, extra: Int) -> Progress {
  Progress { closest: @closest.map(closest => closest + extra), wasted: @wasted }
}

// Returns how many times over the walker has had long enough to get closer, and hasn't.
// ladder.stet says what follows from that.
pub fn Progress.stalls(self) -> Int { @wasted / stall_length }
