// Leads a walker out of a closing door, when it has no route to follow.

import ./floor { Floor }
import ./geometry { Area, Cell, Point }
import ./ladder { stalls_per_way_out }
import ./progress { Progress }
import ./routes { DistanceMap }

// A side of a door, as a stride toward it.
pub data Side { columns: Int, rows: Int }

pub data Way { side: Side, map: Frozen<DistanceMap> }

// `ways` has one for each side, and is empty until they're found. `given_up` has the sides that the
// walker has tried in vain.
pub data Exit { ways: List<Way> = [], given_up: List<Side> = [], progress: Progress = Progress {} }

// `standing` has walls for the doors, and `floor` has them open.
pub fn ways_out(doorway: [Area], floor: Floor, standing: Floor, span: Int) -> List<Way> {
  [(1, 0), (0, 1), (-1, 0), (0, -1)].map(((columns, rows)) => {
    side = Side { columns, rows }
    map = DistanceMap.out_of(doorway, floor, standing, span, block => {
      doorway.any(door => side.has(block.block(span), door))
    })

    Way { side, map: Frozen.of(map) }
  })
}

// Returns whether the cells are all beyond this side of the door.
fn Side.has(self, cells: Area, door: Area) -> Bool {
  @columns > 0 and cells.column >= door.column + door.width
    or @columns < 0 and cells.column + cells.width <= door.column
    or @rows > 0 and cells.row >= door.row + door.height
    or @rows < 0 and cells.row + cells.height <= door.row
}

// A map measures from the middle of a block, and this from where the walker is in that block.
fn Way.length_from(self, center: Point) -> Int? {
  block = @map.block_at(center)
  middle = @map.middle_of(block)
  ahead = (center.x - middle.x) * @side.columns + (center.y - middle.y) * @side.rows
  (try @map.distance(block)) - ahead
}

// Returns the shortest way that the walker hasn't given up, with its length.
pub fn Exit.nearest(self, center: Point) -> (Way, Int)? {
  @ways
    .filter(way => not @given_up.has(way.side))
    .filter_map(way => (way, try way.length_from(center)))
    .min_by(((_, length)) => length)
}

// Call this once a step.
pub fn Exit.note_step(edit self, center: Point, speed: Int) {
  if @nearest(center) is some((way, length)) {
    @progress.note(length, speed)
    if @progress.stalls() < stalls_per_way_out { return }
    @given_up.push(way.side)
  }

  @progress = Progress {}
  if @nearest(center) is none { @given_up.clear() }
}
