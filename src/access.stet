// Says which cells a walker's body may cover, given the turn that it has.

import ./geometry { Area, Body, Cell, Point }
import ./passages { PassageId, Passages }
import ./trips { Trip }

// Says that a move takes a walker that's on its way into no passage out of turn.
pub spec fn is_lawful(passages: Passages, trip: Trip?, body: Body, target: Point) -> Bool {
  own = trip else return true
  own.is_shut_out() or every cell: Cell {
    not body.covers(cell, target) or may_cover(passages, own, body, cell)
  }
}

spec fn may_cover(passages: Passages, trip: Trip, body: Body, cell: Cell) -> Bool {
  passage = passages.at(cell) else return true
  has_turn_for(passages, trip, passage) or any under: Cell {
    body.covers(under, body.center) and passages.at(under) == some(passage)
  }
}

// Says that the walker is admitted to the passage, or to another while this one adjoins its block.
spec fn has_turn_for(passages: Passages, trip: Trip, passage: PassageId) -> Bool {
  trip.turn.stage is :admitted
    and (trip.crossing?.passage == some(passage) or any cell: Cell {
      passages.at(cell) == some(passage)
        and -1 <= cell.column - trip.block.column <= trip.map.span
        and -1 <= cell.row - trip.block.row <= trip.map.span
    })
}

// Returns whether a move keeps a walker's body off the passages that it isn't admitted to. One
// that's already in a passage, as when it was put there, can still be moved along it. One that has
// no goal or is shut out only moves to make way, and may have nowhere else to go.
pub fn allows(passages: Passages, trip: Trip?, body: Body, target: Point) -> Bool {
  claim if result { is_lawful(passages, trip, body, target) }

  own = trip else return true
  own.is_shut_out() or lets_cover(passages, own, body, body.sweep(target).cells())
}

// The same, for a body that grows where it stands. If it had an edge in a passage, the next walker
// to be admitted could take it all the way through.
pub fn lets_grow(passages: Passages, trip: Trip?, body: Body, grown: Body) -> Bool {
  claim if result and trip is some(own) and not own.is_shut_out() {
    every cell: Cell {
      not grown.covers(cell, grown.center) or may_cover(passages, own, body, cell)
    }
  }

  // It only refuses a walker with a goal, and only for a passage that it isn't admitted to.
  claim result
    or trip is some(own) and any cell: Cell {
      grown.covers(cell, grown.center) and lacks_turn_at(passages, own, cell)
    }

  own = trip else return true
  own.is_shut_out() or lets_cover(passages, own, body, grown.bounds().cells())
}

// Steps spend much of their time here, so it isn't worth a call.
inline fn lets_cover(passages: Passages, trip: Trip, body: Body, cells: Area) -> Bool {
  claim if result {
    every cell: Cell {
      not cells.holds(cell) or may_cover(passages, trip, body, cell)
    }
  }

  claim result or any cell: Cell { cells.holds(cell) and lacks_turn_at(passages, trip, cell) }

  for row in cells.row..cells.row + cells.height {
    for column in cells.column..cells.column + cells.width {
      passage = passages.at(Cell { column, row }) else continue
      if not is_open_to(passages, trip, passage)
          and not passages.overlaps(passage, body.bounds().cells()) {
        return false
      }
    }
  }

  true
}

spec fn lacks_turn_at(passages: Passages, trip: Trip, cell: Cell) -> Bool {
  passages.at(cell) is some(passage)
    and not (trip.turn.stage is :admitted and trip.crossing?.passage == some(passage))
}

fn is_open_to(passages: Passages, trip: Trip, passage: PassageId) -> Bool {
  claim if result { has_turn_for(passages, trip, passage) }

  if trip.turn.stage is not :admitted { return false }
  if trip.crossing?.passage == some(passage) { return true }

  // Where two passages are so close that one stride overlaps both, a turn at either has to do.
  trip.map.next(trip.block) is some(next)
    and passages.overlaps(passage, trip.map.swept(trip.block, next))
}
