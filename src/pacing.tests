import ./drawing { Drawing }
import ./geometry { Area, Body, Point }
import ./passages { Passages }
import ./progress { Progress }
import ./routes { DistanceMap }
import ./trips { Trip }

const east = Direction.out_by(1)

// It has room for two walkers of radius 300, and for a third to set out behind them.
const apron = Apron { width: 200, depth: 4000 }

// Returns walkers in these columns of a hall, bound for its door in column 32.
fn in_columns(columns: [Int]) -> List<Walker> {
  floor = Drawing.hall([10]).floor()
  found = Passages.find(floor, 2)
  map = Frozen.of(DistanceMap.new(floor, Area { column: 63, row: 0, width: 1, height: 21 }, 1))
  columns.map(column => {
    center = Point { x: column * 1000 + 500, y: 10_500 }
    trip = Trip.new(map, center, found)
    Walker { id: column, body: Body { center, radius: 300 }, speed: 100, trip }
  })
}

// The first `holders` have been admitted, and the rest wait.
fn called(walkers: [Walker], holders: Size) -> List<Int> {
  all = List.filled_by(walkers.size, walker => Request { walker, direction: east })
  call_up(all[holders..], all[..holders], walkers, apron).map(request => Int(request.walker))
}

fn stall(edit walker: Walker, stalls: Int) {
  if edit walker.trip is some(trip) {
    trip.turn.progress = Progress { closest: trip.distance_left(), wasted: stalls * 3000 }
  }
}

test "a line is called up in order, until there are enough on their way" {
  walkers = in_columns([29, 28, 27, 26, 25])
  expect called(walkers, 0) == [0, 1, 2] and called(walkers, 2) == [2] and called(walkers, 3) == []
}

test "a walker in the passage doesn't wait for room, and takes none" {
  walkers = in_columns([32, 29, 28, 27, 26, 32])
  expect called(walkers, 1) == [1, 2, 3, 5]
}

test "nobody waits for those who are far behind, or much slower" {
  expect called(in_columns([12, 11, 10, 29]), 3) == [3]

  var walkers = in_columns([30, 29, 28, 27])
  for edit walker in walkers[..3] { walker.speed = 1 }
  expect called(walkers, 3) == [3]
}

test "a line goes one at a time for a walker that's being passed, but not for one that's penned" {
  (column, stalls, expected) = each((30, 4, 1), (30, 19, 1), (30, 20, 3), (20, 4, 3))
  var walkers = in_columns([column, 29, 28, 27, 26])
  stall(edit walkers[0], stalls)
  expect called(walkers, 1).size == expected
}
