// One walker's way to one goal. carryover.stet says what it keeps when its route changes.

import ./crossings { Crossing, crossing_of, next_crossing }
import ./geometry { Cell, Point, Vector, cell_size }
import ./passages { Changes, PassageId, Passages }
import ./progress { Progress }
import ./routes { DistanceMap }
import ./turns { Ticket, Turn }
import ./watch { Watch }

part carryover

// The first five fields are the route. Then come the turn at its next passage, the place in line
// there, and the count toward `stuck`.
pub data Trip {
  // Walkers with the same goal and span share a map, which is freed when the last of their trips
  // ends.
  map: Frozen<DistanceMap>,
  // Where the walker stands.
  block: Cell,
  crossing: Crossing?,
  // Whether it's known to have a route when every door is open.
  has_way: Bool,
  // The steps in a row that have begun with a door cutting it off from its goal.
  steps_shut_out: Int = 0,
  turn: Turn = Turn {},
  ticket: Ticket = Ticket {},
  // The passage whose line the walker joined while it was too far back to have a crossing.
  far_line: PassageId? = none,
  watch: Watch,
}

pub fn Trip.new(take map: Frozen<DistanceMap>, center: Point, passages: Passages) -> Trip {
  claim result.has_way == (result.distance_left() is not none)

  block = map.block_at(center)
  crossing = next_crossing(passages, map, block)
  Trip { map, block, crossing, watch: Watch.new(center), has_way: map.distance(block) is not none }
}

pub spec fn Trip.has_route_of(self, earlier: Trip) -> Bool {
  identical(@map, earlier.map) and @block == earlier.block and @has_way == earlier.has_way
}

// Returns whether both trips go the same way through the same next passage.
pub fn Trip.is_same_way(self, other: Trip) -> Bool {
  @crossing is some(ahead) and other.crossing is some(same) and ahead.is_same_way(same)
}

pub fn Trip.is_shut_out(self) -> Bool { @steps_shut_out > 0 }

pub fn Trip.distance_on_route(self) -> Int {
  @distance_left() else panic("it's bound for a passage")
}

// Returns the length of the route, or none if there's no way to the goal.
pub fn Trip.distance_left(self) -> Int? { @map.distance(@block) }

// Returns how far it is to the next passage, which is negative once the walker is in it.
pub fn Trip.distance_to_passage(self) -> Int? { (try @distance_left()) - (try @crossing).entry }

// Returns the least that that has been, since the walker's turn last changed.
pub fn Trip.nearest_to_passage(self) -> Int? {
  (try @turn.progress.closest) - (try @crossing).entry
}

// Returns the passage whose line the walker is in, however far back.
pub fn Trip.line(self) -> PassageId? {
  crossing = @crossing else return @far_line
  if @turn.is_in_line() { crossing.passage } else { none }
}

pub fn Trip.heading(self) -> Vector? { @map.heading(@block) }

// The walker's wait counts from now, however long it's held.
pub fn Trip.hold(edit self, now: Int) {
  @ticket.asked_at = @ticket.asked_at else now
  @turn.set_stage(:held)
}

pub fn Trip.ask_for_turn(edit self, now: Int) {
  @ticket.asked_at = @ticket.asked_at else now
  @turn.set_stage(:waiting)
}

// The walker goes back to its place in line, unless it has already left the passage behind.
pub fn Trip.defer_turn(edit self, passages: Passages) {
  if @is_through() {
    @approach(next_crossing(passages, @map, @block))
  } else {
    @turn.set_stage(:waiting)
  }
}

// The same, but it goes to the back of the line.
pub fn Trip.give_up_turn(edit self, now: Int, passages: Passages) {
  if not @is_through() {
    @ticket.asked_at = now
    @watch.note_lost_turn()
  }

  @defer_turn(passages)
}

// Orders those who are admitted by how soon they'll enter. One that's through has no need to.
pub fn Trip.way_to_go(self) -> (Bool, Int) {
  (@is_through(), @distance_to_passage() else panic("it's bound for a passage"))
}

fn Trip.approach(edit self, next: Crossing?) {
  if @is_through() {
    (@ticket, @far_line) = (Ticket {}, none)
    (@turn.has_crossed, @turn.repeats) = (true, @turn.repeats + 1)
  }

  @crossing = next
  @turn.set_stage(:approaching)
}

pub fn Trip.is_through(self) -> Bool {
  @crossing is some(crossing) and @distance_left() is some(distance) and distance <= crossing.exit
}

// Notes where the walker is after a step.
pub fn Trip.note_step(edit self, center: Point, speed: Int, passages: Passages) {
  block = @map.block_at(center)
  if block != @block { @enter(block, passages) }
  if @turn.is_in_line() { @turn.progress = Progress {} }
  distance = @distance_left() else return
  @turn.progress.note(distance, speed)
  @watch.note_position(center, distance, speed)
  if @watch.is_gaining() { @turn.repeats = 0 }
}

// The walker loses its turn when its next crossing is a different one.
fn Trip.enter(edit self, block: Cell, passages: Passages) {
  is_on_route = @map.next(@block) == some(block)
  @block = block
  inside = @passage_midway(passages)

  // This saves tracing a long corridor again from each of its cells. A walker that has left its
  // route may now be heading for another mouth.
  if is_on_route and inside is not none { return }

  next = @crossing_from_here(inside, passages)
  if @crossing is some(current) and next is some(ahead) and ahead.is_same_way(current) {
    @crossing = next
  } else if not @is_stepping_clear(next) {
    @approach(next)
  }
}

fn Trip.crossing_from_here(self, inside: PassageId?, passages: Passages) -> Crossing? {
  passage = inside else return next_crossing(passages, @map, @block)
  crossing_of(passages, @map, passage, @block)
}

// Returns the passage that the walker is partway through.
fn Trip.passage_midway(self, passages: Passages) -> PassageId? {
  crossing = try @crossing
  is_midway = crossing.exit < (try @distance_left()) <= crossing.entry
    and passages.overlaps(crossing.passage, @block.block(@map.span))

  if is_midway { crossing.passage } else { none }
}

// A walker keeps its admission until it's a body's width past the exit, so that the next to be let
// in don't find it in the doorway. It can't if it needs one for another passage by then.
fn Trip.is_stepping_clear(self, next: Crossing?) -> Bool {
  @turn.stage is :admitted
    and @crossing is some(crossing)
    and @distance_left() is some(distance)
    and crossing.exit - @map.span * cell_size < distance <= crossing.exit
    and not (next is some(ahead) and ahead.entry == distance)
}
