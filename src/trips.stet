// One walker's way to one goal.

import ./crossings { Crossing, crossing_of, next_crossing }
import ./geometry { Cell, Point, Vector, cell_size }
import ./passages { Changes, PassageId, Passages }
import ./progress { Progress }
import ./routes { DistanceMap }
import ./turns { Ticket, Turn }
import ./watch { Watch }

// The first five fields are the route.
pub data Trip {
  // Walkers with the same goal and span share a map, which is freed when the last of their trips
  // ends.
  map: Frozen<DistanceMap>,
  // Where the walker stands.
  block: Cell,
  crossing: Crossing?,
  // Whether it's known to have a route when every door is open.
  has_way: Bool,
  // The steps in a row that have begun with a door cutting it off from its goal.
  steps_shut_out: Int = 0,
  turn: Turn = Turn {},
  ticket: Ticket = Ticket {},
  // The passage whose line the walker joined while it was too far back to have a crossing.
  far_line: PassageId? = none,
  watch: Watch,
}

pub fn Trip.new(take map: Frozen<DistanceMap>, center: Point, passages: Passages) -> Trip {
  claim result.has_way == (result.distance_left() is not none)

  block = map.block_at(center)
  crossing = next_crossing(passages, map, block)
  Trip { map, block, crossing, watch: Watch.new(center), has_way: map.distance(block) is not none }
}

pub spec fn Trip.has_route_of(self, earlier: Trip) -> Bool {
  identical(@map, earlier.map) and @block == earlier.block and @has_way == earlier.has_way
}

// Keeps the turn of the trip that this one replaces, if both go the same way through their next
// passage. It keeps the stalls too, or a jammed turn could be held forever by changing goals.
// Whichever way it goes, the count toward `stuck` carries on, unless that has been reported.
pub fn Trip.take_over(edit self, earlier: Trip, patience: Int) {
  is_same_way = @is_same_way(earlier)
  if is_same_way { @take_over_turn(earlier) }
  if @is_cut_off_in_line(earlier) { @ticket = earlier.ticket }
  if is_same_way or not earlier.watch.is_reported(patience) {
    @far_line = earlier.far_line
    @watch = earlier.watch.for_new_goal(@map, @block, is_same_way, patience)
  }
}

// Takes over from the walker's trip to the same goal, when its width has changed. It stays shut out
// until the next step finds that it has a route, so that it isn't told twice.
pub fn Trip.carry_on(edit self, earlier: Trip, passages: Passages, patience: Int) {
  @crossing = @unfinished_crossing(earlier, passages) else @crossing
  is_same_way = @is_same_way(earlier)
  if is_same_way { @take_over_turn(earlier) }
  (@steps_shut_out, @turn.has_crossed) = (earlier.steps_shut_out, earlier.turn.has_crossed)

  // It may now leave the same passage by another mouth.
  is_same_line = @crossing?.passage == earlier.crossing?.passage and not earlier.is_through()
  if is_same_line or @is_cut_off_in_line(earlier) or earlier.distance_left() is none {
    @ticket = earlier.ticket
  }

  @far_line = earlier.far_line
  @watch = earlier.watch.for_new_width(@map, @block, is_same_way, patience)
}

// Returns whether both trips go the same way through the same next passage.
pub fn Trip.is_same_way(self, other: Trip) -> Bool {
  @crossing is some(ahead) and other.crossing is some(same) and ahead.is_same_way(same)
}

// A trip that has no route lies no way at all, so the earlier one's wait carries on.
fn Trip.is_cut_off_in_line(self, earlier: Trip) -> Bool {
  not @has_way and not earlier.is_through()
}

// Returns the crossing that the walker was admitted to, if it's partway through or stepping clear
// and this trip's route doesn't show that.
fn Trip.unfinished_crossing(self, earlier: Trip, passages: Passages) -> Crossing? {
  (crossing, distance) = (try earlier.crossing, try @distance_left())
  if earlier.turn.stage is not :admitted { return none }
  if @crossing is some(ahead) and ahead.is_same_way(crossing) { return none }

  cells = @block.block(@map.span)
  if passages.overlaps(crossing.passage, cells) {
    return crossing_of(passages, @map, crossing.passage, @block)
  }

  // It can't keep its turn if it needs one for another passage by now.
  mouth = try passages.mouth_in(crossing.passage, cells)
  if crossing.direction != :out_by(mouth) or @distance_to_passage() == some(0) { return none }
  Crossing { ..crossing, entry: distance + crossing.entry - crossing.exit, exit: distance }
}

// Both trips must go the same way through their next passage.
pub fn Trip.take_over_turn(edit self, earlier: Trip) {
  @turn = earlier.turn.lengthened(@distance_on_route() - earlier.distance_on_route())
  @ticket = earlier.ticket
}

// Moves the trip to a map for the same goal, after doors have changed. It keeps its turn if it
// still goes the same way through a passage that's as it was. If nothing on its route has changed,
// then nor does the trip.
pub fn Trip.reroute(
  edit self,
  take map: Frozen<DistanceMap>,
  passages: Passages,
  changes: Changes,
) {
  claim identical(@map, map) and @block == old @block
  claim @has_way == (old @has_way or map.distance(@block) is not none)

  // A turn only lasts at a passage that's as it was, and none counts as lost.
  claim @watch.lost_turns == old @watch.lost_turns
  claim if @turn.stage is :admitted {
    old @turn.stage is :admitted
      and @crossing is some(crossing)
      and old @crossing is some(same)
      and crossing.is_same_way(same)
      and not changes.has(crossing.passage)
  }

  // A walker that was shut out, or not yet through its passage, keeps the time when it first asked.
  claim if old @crossing is none { @ticket.asked_at == old @ticket.asked_at }
  claim if old @crossing is some(crossing) and (old self).distance_left() is some(left) {
    left <= crossing.exit or @ticket.asked_at == old @ticket.asked_at
  }

  if @far_line is some(passage) and changes.has(passage) { @far_line = none }

  distance = map.distance(@block) else {
    @approach(none)
    @map = map
    return
  }

  (before, turns_off) = (@distance_left(), map.next(@block) != @map.next(@block))
  (@map, @has_way, @steps_shut_out) = (map, true, 0)
  if before is some(earlier) {
    @lengthen(distance - earlier)
    if turns_off {
      @watch.note_detour(@map, @block)
    } else {
      @watch.note_longer_route(distance - earlier)
    }
  } else {
    @watch.note_way_open()
  }

  @find_crossing_again(passages, changes, turns_off)
}

fn Trip.find_crossing_again(edit self, passages: Passages, changes: Changes, turns_off: Bool) {
  is_changed = @crossing is some(current) and changes.has(current.passage)
  inside = if is_changed { none } else { @passage_midway(passages) }
  next = @crossing_from_here(inside, passages)
  if @crossing is some(current) {
    if not is_changed and next is some(ahead) and ahead.is_same_way(current) {
      @crossing = Crossing {
        ..ahead,
        entry: if inside is none { ahead.entry } else { current.entry },
      }

      return
    }

    turns_back =
      turns_off and next is some(ahead) and changes.has_turned(current.passage, ahead.passage)
    if @is_stepping_clear(next) and not turns_back {
      if not is_changed { return }

      // It asks again where it's coming out, or those let in next would push it back.
      if current.just_left(passages, changes, @block.block(@map.span)) is some(renamed) {
        @crossing = renamed
        @turn.set_stage(:approaching)
        return
      }
    }
  }

  @approach(next)
  @turn.place = :not_in_line
}

// Measures the turn and the crossing along a route that's longer by `extra`.
fn Trip.lengthen(edit self, extra: Int) {
  @turn = @turn.lengthened(extra)
  if edit @crossing is some(crossing) {
    (crossing.entry, crossing.exit) = (crossing.entry + extra, crossing.exit + extra)
  }
}

// Call this in each step that begins with a door cutting the walker off. None of them counts toward
// `stuck`, and nor does anything before.
pub fn Trip.shut_out(edit self, center: Point) {
  (@has_way, @steps_shut_out) = (true, @steps_shut_out + 1)
  (@turn.progress, @turn.repeats, @watch) = (Progress {}, 0, Watch.new(center))
}

pub fn Trip.is_shut_out(self) -> Bool { @steps_shut_out > 0 }

pub fn Trip.distance_on_route(self) -> Int {
  @distance_left() else panic("it's bound for a passage")
}

// Returns the length of the route, or none if there's no way to the goal.
pub fn Trip.distance_left(self) -> Int? { @map.distance(@block) }

// Returns how far it is to the next passage, which is negative once the walker is in it.
pub fn Trip.distance_to_passage(self) -> Int? { (try @distance_left()) - (try @crossing).entry }

// Returns the least that that has been, since the walker's turn last changed.
pub fn Trip.nearest_to_passage(self) -> Int? {
  (try @turn.progress.closest) - (try @crossing).entry
}

// Returns the passage whose line the walker is in, however far back.
pub fn Trip.line(self) -> PassageId? {
  crossing = @crossing else return @far_line
  if @turn.is_in_line() { crossing.passage } else { none }
}

pub fn Trip.heading(self) -> Vector? { @map.heading(@block) }

// The walker's wait counts from now, however long it's held.
pub fn Trip.hold(edit self, now: Int) {
  @ticket.asked_at = @ticket.asked_at else now
  @turn.set_stage(:held)
}

pub fn Trip.ask_for_turn(edit self, now: Int) {
  @ticket.asked_at = @ticket.asked_at else now
  @turn.set_stage(:waiting)
}

// The walker goes back to its place in line, unless it has already left the passage behind.
pub fn Trip.defer_turn(edit self, passages: Passages) {
  if @is_through() {
    @approach(next_crossing(passages, @map, @block))
  } else {
    @turn.set_stage(:waiting)
  }
}

// The same, but it goes to the back of the line.
pub fn Trip.give_up_turn(edit self, now: Int, passages: Passages) {
  if not @is_through() {
    @ticket.asked_at = now
    @watch.note_lost_turn()
  }

  @defer_turn(passages)
}

// Orders those who are admitted by how soon they'll enter. One that's through has no need to.
pub fn Trip.way_to_go(self) -> (Bool, Int) {
  (@is_through(), @distance_to_passage() else panic("it's bound for a passage"))
}

fn Trip.approach(edit self, next: Crossing?) {
  if @is_through() {
    (@ticket, @far_line) = (Ticket {}, none)
    (@turn.has_crossed, @turn.repeats) = (true, @turn.repeats + 1)
  }

  @crossing = next
  @turn.set_stage(:approaching)
}

pub fn Trip.is_through(self) -> Bool {
  @crossing is some(crossing) and @distance_left() is some(distance) and distance <= crossing.exit
}

// Notes where the walker is after a step.
pub fn Trip.note_step(edit self, center: Point, speed: Int, passages: Passages) {
  block = @map.block_at(center)
  if block != @block { @enter(block, passages) }
  if @turn.is_in_line() { @turn.progress = Progress {} }
  distance = @distance_left() else return
  @turn.progress.note(distance, speed)
  @watch.note_position(center, distance, speed)
  if @watch.is_gaining() { @turn.repeats = 0 }
}

// The walker loses its turn when its next crossing is a different one.
fn Trip.enter(edit self, block: Cell, passages: Passages) {
  is_on_route = @map.next(@block) == some(block)
  @block = block
  inside = @passage_midway(passages)

  // This saves tracing a long corridor again from each of its cells. A walker that has left its
  // route may now be heading for another mouth.
  if is_on_route and inside is not none { return }

  next = @crossing_from_here(inside, passages)
  if @crossing is some(current) and next is some(ahead) and ahead.is_same_way(current) {
    @crossing = next
  } else if not @is_stepping_clear(next) {
    @approach(next)
  }
}

fn Trip.crossing_from_here(self, inside: PassageId?, passages: Passages) -> Crossing? {
  passage = inside else return next_crossing(passages, @map, @block)
  crossing_of(passages, @map, passage, @block)
}

// Returns the passage that the walker is partway through.
fn Trip.passage_midway(self, passages: Passages) -> PassageId? {
  crossing = try @crossing
  is_midway = crossing.exit < (try @distance_left()) <= crossing.entry
    and passages.overlaps(crossing.passage, @block.block(@map.span))

  if is_midway { crossing.passage } else { none }
}

// A walker keeps its admission until it's a body's width past the exit, so that the next to be let
// in don't find it in the doorway. It can't if it needs one for another passage by then.
fn Trip.is_stepping_clear(self, next: Crossing?) -> Bool {
  @turn.stage is :admitted
    and @crossing is some(crossing)
    and @distance_left() is some(distance)
    and crossing.exit - @map.span * cell_size < distance <= crossing.exit
    and not (next is some(ahead) and ahead.entry == distance)
}
