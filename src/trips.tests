import ./geometry { Area }
import ./drawing { Drawing }

// From the middle of the alley, the two ways to the bottom row are equally long.
const ring = """
  .......
  .#####.
  .......
  .......
  .......
  """

const bottom = Area { column: 0, row: 4, width: 7, height: 1 }

fn middle(column: Int, row: Int) -> Point { Point { x: column * 1000 + 500, y: row * 1000 + 500 } }

test "a walker that's pushed toward another mouth, inside a passage, has to ask again" {
  floor = Drawing.of(ring).floor()
  found = Passages.find(floor, 2)
  var trip = Trip.new(Frozen.of(DistanceMap.new(floor, bottom, 1)), middle(3, 0), found)
  first = try trip.crossing
  trip.turn.set_stage(:admitted)
  column = (try trip.map.next(trip.block)).column
  if each(true, false) {
    trip.note_step(middle(column, 0), 100, found)
    expect first.is_same_way(try trip.crossing) and trip.turn.stage == :admitted
  } else {
    trip.note_step(middle(6 - column, 0), 100, found)
    expect not first.is_same_way(try trip.crossing) and trip.turn.stage == :approaching
  }
}

test "a walker whose turn is taken back doesn't wait for a passage that it has left" {
  floor = Drawing.of(ring).floor()
  found = Passages.find(floor, 2)
  var trip = Trip.new(Frozen.of(DistanceMap.new(floor, bottom, 1)), middle(0, 1), found)
  trip.turn.set_stage(:admitted)
  trip.note_step(middle(0, 2), 100, found)
  expect trip.turn.stage == :admitted
  trip.give_up_turn(7, found)
  expect trip.turn.stage == :approaching and trip.crossing is none
}

test "a walker keeps its place in line until it's through, unless its turn is taken back" {
  floor = Drawing.of(ring).floor()
  found = Passages.find(floor, 2)
  var trip = Trip.new(Frozen.of(DistanceMap.new(floor, bottom, 1)), middle(2, 0), found)
  trip.ask_for_turn(5)
  if each(true, false) { trip.turn.set_stage(:admitted) }
  trip.note_step(middle(4, 0), 100, found)
  expect trip.turn.stage == :approaching
  trip.ask_for_turn(6)
  expect trip.ticket.asked_at == 5

  trip.turn.set_stage(:admitted)
  trip.give_up_turn(7, found)
  expect trip.turn.stage == :waiting and trip.ticket.asked_at == 7

  trip.turn.set_stage(:admitted)
  trip.note_step(middle(6, 3), 100, found)
  expect trip.ticket.asked_at is none
}

test "a lost turn counts against a walker only until it gets closer" {
  floor = Drawing.of(ring).floor()
  found = Passages.find(floor, 2)
  var trip = Trip.new(Frozen.of(DistanceMap.new(floor, bottom, 1)), middle(2, 0), found)
  trip.note_step(middle(2, 0), 100, found)
  trip.turn.set_stage(:admitted)
  trip.give_up_turn(7, found)
  trip.note_step(middle(2, 0), 100, found)
  expect trip.watch.lost_turns == 1
  trip.note_step(middle(1, 0), 100, found)
  expect trip.watch.lost_turns == 0
}

test "a walker that's recalled keeps its place in line, and has lost no turn" {
  floor = Drawing.of(ring).floor()
  found = Passages.find(floor, 2)
  var trip = Trip.new(Frozen.of(DistanceMap.new(floor, bottom, 1)), middle(2, 0), found)
  trip.ask_for_turn(5)
  trip.turn.set_stage(:admitted)
  trip.defer_turn(found)
  expect trip.turn.stage == :waiting and trip.ticket.asked_at == 5 and trip.watch.lost_turns == 0
}
