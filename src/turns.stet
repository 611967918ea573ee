// How one walker stands with the next passage on its route.

import ./progress { Progress }

// One that's `held` can't ask for a turn until it has a place in the room beyond.
pub type Stage = approaching | held | waiting | admitted

// Those who wait for a turn are in line, and so are those held up behind them. `behind` has the gap
// to the nearest walker ahead.
pub type Place = not_in_line | at_front | behind(F64)

// All of this carries over to a new route that goes the same way through the same passage.
pub data Turn {
  stage: Stage = :approaching,
  place: Place = :not_in_line,
  // Progress since `stage` last changed, or the walker was last in line.
  progress: Progress = Progress {},
  // Whether doors changed a passage around the walker, which goes on out while it waits for a turn.
  is_going_out: Bool = false,
  // Whether the walker has got through an earlier passage.
  has_crossed: Bool = false,
  // How often it has come out of a passage since it last got closer, having been pushed back in.
  repeats: Int = 0,
}

// What decides when a walker is served. It lasts until the walker gets through a passage, so it can
// outlast a turn. Otherwise one who's jostled between two routes would never be the next.
pub data Ticket {
  // The step when the walker first asked for a turn.
  asked_at: Int? = none,
  // The step when it would have been near enough to ask, if it hadn't joined a line.
  due_at: Int? = none,
}

pub fn Turn.set_stage(edit self, stage: Stage) {
  if stage != @stage { (@stage, @progress) = (stage, Progress {}) }
  if stage is :approaching | :admitted { @is_going_out = false }
}

pub fn Turn.has_asked(self) -> Bool { @stage is :waiting | :admitted }

// Returns whether the walker has come for a turn, and has none yet.
pub fn Turn.is_kept_out(self) -> Bool { @stage is :held | :waiting }

pub fn Turn.is_in_line(self) -> Bool { @place is not :not_in_line }

// Returns the same turn, on a route that's longer by `extra`.
pub fn Turn.lengthened(self, extra: Int) -> Turn {
  Turn { ..self, progress: @progress.lengthened(extra) }
}
