// Keeps the count toward `stuck` for one trip. Nothing else can write it.
//
// A walker that gets no closer wastes its steps. Once it has wasted a stall's worth, each step is a
// blocked one, and it's reported when it has had `patience` of those in a row. A step that it
// spends waiting for a busy passage is excused, and excuses.stet says which those are.

import ./geometry { Cell, Point, Vector, cell_size }
import ./progress { Progress }
import ./routes { DistanceMap }

pub type Watch {
  // Progress over the whole trip, apart from waits that were excused.
  progress: Progress = Progress {},
  // Where the walker stood when it last got closer.
  best: Point,
  route_change: RouteChange = :unchanged,
  blocked_steps: Int = 0,
  // Those of them from routes that lay another way, which a moving line on this way doesn't excuse.
  inherited_steps: Int = 0,
  // How many turns have been taken back since the walker last got closer.
  pub readonly lost_turns: Int = 0,
  // The last step in which the walker got closer, or had to wait for its turn.
  pub readonly free_since: Int = 0,
}

// What has happened to the route since the walker last got closer. A new goal or a door gives it a
// `new_way`, which has how far it has just walked freely along the route of the moment, less any
// ground that it lost before.
type RouteChange = unchanged | new_width | new_way(Int)

// Where a walker stands with the busy passage that it's waiting for.
pub type Excuse = admitted | in_line | too_far_back_to_ask

// A walker that has lost this many turns without getting closer is blocked, however busy the
// passage.
const futile_turns = 2

// A new width shifts the blocks by half a cell, so the walker has to beat its best place by more
// than this. Walking back up to that place doesn't count.
const margin_after_new_width = cell_size

// Any new size may let a walker edge into another cell, which isn't enough for one that has been
// reported to be told again.
const margin_once_reported = 2 * cell_size

pub fn Watch.new(center: Point) -> Watch { Watch { best: center } }

// Returns whether this is the step in which to report the walker.
pub fn Watch.is_due(self, patience: Int) -> Bool { @blocked_steps == patience }

pub fn Watch.is_reported(self, patience: Int) -> Bool { @blocked_steps >= patience }

// Returns whether the walker has wasted no step since it last got closer.
pub fn Watch.is_gaining(self) -> Bool { @progress.wasted == 0 }

pub fn Watch.is_stalled(self) -> Bool { @progress.stalls() != 0 }

pub fn Watch.may_be_excused(self) -> Bool { @lost_turns < futile_turns }

pub fn Watch.note_lost_turn(edit self) { @lost_turns += 1 }

// Each step calls `note_stride`, `note_position` and `note_time` in that order, and then either
// `excuse_step` or `count_step`. A stride from a block is free if it takes the walker along its
// route at a quarter of its speed or more.
pub fn Watch.note_stride(edit self, stride: Vector, speed: Int, map: DistanceMap, block: Cell) {
  :new_way(run) = @route_change else return
  ahead = map.heading(block) else return
  gain = (stride.dot(ahead) / ahead.length()).round().to_int() else panic("a stride is finite")
  @route_change = :new_way(if 4 * gain >= speed { run + gain } else { min(run + gain, 0) })
}

pub fn Watch.note_position(edit self, center: Point, distance_left: Int, speed: Int) {
  if @route_change is :new_way(run) and run >= cell_size {
    // A goal that keeps turning a walker round may never take it out of its cell.
    @progress = Progress { closest: distance_left }
  } else if @route_change is not :unchanged
      and @best.offset_to(center).length() < F64(cell_size / 2) {
    // One that's penned on the edge of a cell could otherwise get closer to each goal in turn.
    @progress.wasted += speed
  } else {
    @progress.note(distance_left, speed)
  }

  if @is_gaining() {
    (@best, @route_change, @inherited_steps, @lost_turns) = (center, :unchanged, 0, 0)
  }
}

pub fn Watch.note_time(edit self, now: Int, is_in_line: Bool) {
  if is_in_line or @is_gaining() { @free_since = now }
}

pub fn Watch.excuse_step(
  edit self,
  excuse: Excuse,
  center: Point,
  distance_left: Int?,
  speed: Int,
) {
  @blocked_steps = @inherited_steps

  // One that's admitted does use up its time, or it would count as its own flow forever.
  if excuse is not :admitted { @progress.excuse(speed) }

  // A long line can push its tail far back as it spreads out. Progress then counts from there.
  if excuse is :too_far_back_to_ask
      and distance_left is some(left)
      and @progress.is_set_back(left) {
    (@progress.closest, @best) = (left, center)
  }
}

// The step that makes a report needs someone to be in the walker's way.
pub fn Watch.count_step(edit self, is_alone: Bool, patience: Int) {
  if not @is_stalled() {
    @blocked_steps = @inherited_steps
  } else if not (is_alone and @blocked_steps + 1 == patience) {
    @blocked_steps += 1
  }
}

// Returns the watch for a new goal, whose map is `map`. The walker stands on `block` of that. The
// count carries on, unless it has been reported.
pub fn Watch.for_new_goal(
  self,
  map: DistanceMap,
  block: Cell,
  is_same_way: Bool,
  patience: Int,
) -> Watch {
  is_reported = @is_reported(patience)
  Watch {
    ..self,
    progress: @progress_on(map, block),
    route_change: if @route_change is :new_way(_) and not is_reported {
      @route_change
    } else {
      :new_way(0)
    },
    blocked_steps: if is_reported { 0 } else { @blocked_steps },
    inherited_steps: @steps_to_hand_on(is_same_way, patience),
  }
}

// The same, for a new width. That isn't getting closer, and the count carries on even after a
// report.
pub fn Watch.for_new_width(
  self,
  map: DistanceMap,
  block: Cell,
  is_same_way: Bool,
  patience: Int,
) -> Watch {
  closest = @mark_once_reported(map, patience) else @mark_at_new_width(map, block)
  Watch {
    ..self,
    progress: Progress { ..@progress, closest },
    route_change: if @route_change is :new_way(_) { @route_change } else { :new_width },
    inherited_steps: @steps_to_hand_on(is_same_way, patience),
  }
}

// Call this when the walker has a new radius, and the same width in cells.
pub fn Watch.note_new_radius(edit self, map: DistanceMap, patience: Int) {
  @progress.closest = @mark_once_reported(map, patience) else @progress.closest
}

// Call this when doors have made the route longer by `extra`, but haven't changed its next stride.
pub fn Watch.note_longer_route(edit self, extra: Int) { @progress = @progress.lengthened(extra) }

// Call this when doors have turned the walker another way.
pub fn Watch.note_detour(edit self, map: DistanceMap, block: Cell) {
  @progress = @progress_on(map, block)
  if @route_change is :unchanged { @route_change = :new_way(0) }
}

// Call this when doors have given a route to a walker that had none.
pub fn Watch.note_way_open(edit self) { @progress = Progress {} }

// To get closer on a new route, a walker has to beat both where it stands and its best place.
fn Watch.progress_on(self, map: DistanceMap, block: Cell) -> Progress {
  closest = map.distance(block).map(here => min(here, map.distance(map.block_at(@best)) else here))
  Progress { ..@progress, closest }
}

// Returns the distance that a walker has to beat after a new size, if it has been reported.
fn Watch.mark_once_reported(self, map: DistanceMap, patience: Int) -> Int? {
  if @is_reported(patience) { (try map.distance_near(@best)) - margin_once_reported } else { none }
}

// The same, after a new width, if it hasn't.
fn Watch.mark_at_new_width(self, map: DistanceMap, block: Cell) -> Int? {
  (try (map.distance_near(@best) else map.distance(block))) - margin_after_new_width
}

// Returns the blocked steps that a moving line on the walker's next route won't excuse.
fn Watch.steps_to_hand_on(self, is_same_way: Bool, patience: Int) -> Int {
  if @is_reported(patience) { 0 } else if is_same_way { @inherited_steps } else { @blocked_steps }
}
