// What a trip keeps when its route changes. "Same way" is through the same next passage.
//
//             A new goal             A new width              A door
//   turn      if same way            if same way              if same way, and passage unchanged
//   ticket    if same way, or        if same passage, or      until it's through
//             the goal is cut off    it was or is cut off
//   far_line  as the watch           always                   if that passage is unchanged
//   watch     if same way, or        always                   unless it's shut out
//             not yet reported
//
// A watch that's kept is fitted to the new route by watch.stet. Those who lose a turn to a door may
// get it back in handover.stet.

part of trips

// Call this on a new trip, with the one whose goal it replaces. The turn keeps its stalls, or a
// jammed one could be held forever by changing goals.
pub fn Trip.take_over_for_new_goal(edit self, earlier: Trip, patience: Int) {
  is_same_way = @is_same_way(earlier)
  if is_same_way { @turn = @turn_from(earlier) }
  if is_same_way or @is_cut_off_short_of(earlier) { @ticket = earlier.ticket }
  if is_same_way or not earlier.watch.is_reported(patience) {
    @far_line = earlier.far_line
    @watch = earlier.watch.for_new_goal(@map, @block, is_same_way, patience)
  }
}

// Call this on a new trip, with the one to the same goal that the walker had at its old width.
pub fn Trip.take_over_for_new_width(edit self, earlier: Trip, passages: Passages, patience: Int) {
  // It stays shut out until the next step finds that it has a route, so that it isn't told twice.
  @steps_shut_out = earlier.steps_shut_out
  @crossing = @unfinished_crossing(earlier, passages) else @crossing

  is_same_way = @is_same_way(earlier)
  @turn = if is_same_way {
    @turn_from(earlier)
  } else {
    Turn { has_crossed: earlier.turn.has_crossed }
  }

  // It may now leave the same passage by another mouth.
  is_same_line = @crossing?.passage == earlier.crossing?.passage and not earlier.is_through()
  is_cut_off = @is_cut_off_short_of(earlier) or earlier.distance_left() is none
  if is_same_way or is_same_line or is_cut_off { @ticket = earlier.ticket }

  @far_line = earlier.far_line
  @watch = earlier.watch.for_new_width(@map, @block, is_same_way, patience)
}

// Gives back the turn and the ticket of a trip that turns out to have gone the same way.
pub fn Trip.take_back_turn(edit self, earlier: Trip) {
  (@turn, @ticket) = (@turn_from(earlier), earlier.ticket)
}

// Returns the turn of a trip that goes the same way, as measured along this one's route.
fn Trip.turn_from(self, earlier: Trip) -> Turn {
  earlier.turn.lengthened(@distance_on_route() - earlier.distance_on_route())
}

// Returns whether a new trip has no route, while the earlier one had yet to get through its
// passage. It then lies no way at all, so the wait for that passage carries on.
fn Trip.is_cut_off_short_of(self, earlier: Trip) -> Bool {
  not @has_way and not earlier.is_through()
}

// Returns the crossing that the walker was admitted to, if it's partway through or stepping clear
// and this trip's route doesn't show that.
fn Trip.unfinished_crossing(self, earlier: Trip, passages: Passages) -> Crossing? {
  (crossing, distance) = (try earlier.crossing, try @distance_left())
  if earlier.turn.stage is not :admitted { return none }
  if @is_same_way(earlier) { return none }

  cells = @block.block(@map.span)
  if passages.overlaps(crossing.passage, cells) {
    return crossing_of(passages, @map, crossing.passage, @block)
  }

  // It can't keep its turn if it needs one for another passage by now.
  mouth = try passages.mouth_in(crossing.passage, cells)
  if crossing.direction != :out_by(mouth) or @distance_to_passage() == some(0) { return none }
  Crossing { ..crossing, entry: distance + crossing.entry - crossing.exit, exit: distance }
}

// Moves the trip to a map for the same goal, after doors have changed. It keeps its turn if it
// still goes the same way through a passage that's as it was. If nothing on its route has changed,
// then nor does the trip.
pub fn Trip.reroute(
  edit self,
  take map: Frozen<DistanceMap>,
  passages: Passages,
  changes: Changes,
) {
  claim identical(@map, map) and @block == old @block
  claim @has_way == (old @has_way or map.distance(@block) is not none)

  // A turn only lasts at a passage that's as it was, and none counts as lost.
  claim @watch.lost_turns == old @watch.lost_turns
  claim if @turn.stage is :admitted {
    old @turn.stage is :admitted
      and @crossing is some(crossing)
      and old @crossing is some(same)
      and crossing.is_same_way(same)
      and not changes.has(crossing.passage)
  }

  // A walker that was shut out, or not yet through its passage, keeps the time when it first asked.
  claim if old @crossing is none { @ticket.asked_at == old @ticket.asked_at }
  claim if old @crossing is some(crossing) and (old self).distance_left() is some(left) {
    left <= crossing.exit or @ticket.asked_at == old @ticket.asked_at
  }

  if @far_line is some(passage) and changes.has(passage) { @far_line = none }

  distance = map.distance(@block) else {
    @approach(none)
    @map = map
    return
  }

  (before, turns_off) = (@distance_left(), map.next(@block) != @map.next(@block))
  (@map, @has_way, @steps_shut_out) = (map, true, 0)
  if before is some(earlier) {
    @lengthen(distance - earlier)
    if turns_off {
      @watch.note_detour(@map, @block)
    } else {
      @watch.note_longer_route(distance - earlier)
    }
  } else {
    @watch.note_way_open()
  }

  @find_crossing_again(passages, changes, turns_off)
}

fn Trip.find_crossing_again(edit self, passages: Passages, changes: Changes, turns_off: Bool) {
  is_changed = @crossing is some(current) and changes.has(current.passage)
  inside = if is_changed { none } else { @passage_midway(passages) }
  next = @crossing_from_here(inside, passages)
  if @crossing is some(current) {
    if not is_changed and next is some(ahead) and ahead.is_same_way(current) {
      @crossing = Crossing {
        ..ahead,
        entry: if inside is none { ahead.entry } else { current.entry },
      }

      return
    }

    turns_back =
      turns_off and next is some(ahead) and changes.has_turned(current.passage, ahead.passage)
    if @is_stepping_clear(next) and not turns_back {
      if not is_changed { return }

      // It asks again where it's coming out, or those let in next would push it back.
      if current.just_left(passages, changes, @block.block(@map.span)) is some(renamed) {
        @crossing = renamed
        @turn.set_stage(:approaching)
        return
      }
    }
  }

  @approach(next)
  @turn.place = :not_in_line
}

// Measures the turn and the crossing along a route that's longer by `extra`.
fn Trip.lengthen(edit self, extra: Int) {
  @turn = @turn.lengthened(extra)
  if edit @crossing is some(crossing) {
    (crossing.entry, crossing.exit) = (crossing.entry + extra, crossing.exit + extra)
  }
}

// Call this in each step that begins with a door cutting the walker off. None of them counts toward
// `stuck`, and nor does anything before.
pub fn Trip.shut_out(edit self, center: Point) {
  (@has_way, @steps_shut_out) = (true, @steps_shut_out + 1)
  (@turn.progress, @turn.repeats, @watch) = (Progress {}, 0, Watch.new(center))
}
