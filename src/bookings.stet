// Keeps a room between passages from filling with walkers who wait to leave it. If it did, those
// whose turn it is couldn't reach the door. So a walker books a place in the room beyond a passage,
// before it asks for a turn there.

import ./crossings { Stop }
import ./geometry { cell_size }
import ./passages { Passages, RoomId }
import ./trips { Trip }
import ./walkers { Walker }

// A room is full when this much of each cell is taken, on average. That leaves space to pass a
// line.
const full = cell_size * cell_size / 5

// `taken` is the area of the walkers who have yet to leave each room, or are on the way in.
// `booked` has the stops of those among them who come from outside, and `moving` has the stops
// where anyone isn't held.
pub type Bookings {
  taken: Map<RoomId, Int> = Map(),
  booked: Set<Stop> = Set(),
  moving: Set<Stop> = Set(),
}

pub fn Bookings.of(walkers: [Walker], passages: Passages) -> Bookings {
  var bookings = Bookings {}
  for walker in walkers {
    trip = walker.trip else continue
    crossing = trip.crossing else continue
    if trip.turn.has_asked() and crossing.stop is some(stop) { bookings.book(stop, walker) }

    // One that's admitted keeps its place until it's in the passage, since it may be recalled.
    if trip.turn.stage is :admitted and trip.distance_to_passage() is some(left) and left < 0 {
      continue
    }

    stop = Stop { room: room_of(trip, passages) else continue, way_out: crossing.passage }
    bookings.take_place(stop.room, walker)
    if trip.turn.has_crossed { bookings.booked.add(stop) }
    if trip.turn.stage is not :held { bookings.moving.add(stop) }
  }

  bookings
}

// Returns whether a walker may go on to its next passage, and if so books the place that it needs.
pub fn Bookings.let_on(edit self, walker: Walker, passages: Passages) -> Bool {
  trip = walker.trip else panic("it's bound for a passage")
  stop = trip.crossing?.stop else return true
  if @must_hold(trip, stop, passages) { return false }

  @book(stop, walker)
  true
}

fn Bookings.must_hold(self, trip: Trip, stop: Stop, passages: Passages) -> Bool {
  // A walker that's in a passage would block it, and one that's in the room already adds nothing.
  own = room_of(trip, passages) else return false
  if own == stop.room or passages.has_any(trip.block.block(trip.map.span)) { return false }

  // Each way out always has one place, so that nobody is shut out by those who go another way.
  crowding = @crowding(stop.room, passages)
  if crowding < full or not @booked.has(stop) { return false }

  // The lines in a ring of full rooms could all be waiting for each other. The fullest goes first.
  @moving.has(stop) or @crowding(own, passages) < crowding
}

fn Bookings.book(edit self, stop: Stop, walker: Walker) {
  @take_place(stop.room, walker)
  @booked.add(stop)
  @moving.add(stop)
}

fn Bookings.take_place(edit self, room: RoomId, walker: Walker) {
  @taken.get_or_insert(room, 0) += walker.area()
}

fn Bookings.crowding(self, room: RoomId, passages: Passages) -> Int {
  (@taken.get(room) else 0) / passages.cells_in_room(room)
}

fn room_of(trip: Trip, passages: Passages) -> RoomId? {
  passages.room_in(trip.block.block(trip.map.span))
}
