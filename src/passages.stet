// Finds the places on a floor that are too narrow to share.
//
// A cell is narrow if no open square of the roomy size covers it, or if it lies between two corners
// that such a square can't pass between. Narrow cells that adjoin form one passage, which may be a
// door, a corridor, a dead end or a whole warren. Its mouths are the stretches of floor that it
// opens onto, so each arch of an arcade has its own. The rest of the floor falls into rooms.

import ./floor { Floor }
import ./geometry { Area, Cell, cell_size }
import ./grid { Grid }

// A passage or a room is named after its first cell, so a door elsewhere doesn't change its id.
pub type PassageId = Int

// Tells one passage's mouths apart.
pub type MouthId = Int

pub type RoomId = Int

// `labels` has each narrow cell's passage. `mouths` has the cells that adjoin a passage, and
// `widths` has how many of those are in each passage's widest mouth.
pub type Passages {
  labels: Grid<i32>,
  mouths: Map<(PassageId, Cell), MouthId>,
  widths: Map<PassageId, Size>,
  rooms: Rooms,
}

// `labels` has the room of each open cell that isn't narrow, and `sizes` how many cells each has.
data Rooms { labels: Grid<i32>, sizes: Map<RoomId, Size> }

// How the passages differ after doors have shut or opened. `changed` has those that have come or
// gone, or whose cells or mouths differ. `successions` pairs each old passage with those of other
// ids that now have any of its cells.
pub type Changes {
  changed: Set<PassageId> = Set(),
  successions: Set<(PassageId, PassageId)> = Set(),
}

const unlabeled: i32 = -1
const sides: [(Int, Int); 4] = [(1, 0), (0, 1), (-1, 0), (0, -1)]

// Returns how many cells wide a place has to be for two of the largest walkers to pass, with a
// radius to spare. Without that, they could wedge each other.
pub fn roomy_width(max_radius: Int) -> Int { (5 * max_radius).ceil_div(cell_size) }

pub fn Passages.find(floor: Floor, roomy: Int) -> Passages {
  var narrow = uncovered_cells(floor, roomy)
  mark_pinches(edit narrow, floor, roomy)
  mark_shared_corners(edit narrow, floor)
  mark_vestibules(edit narrow, floor, roomy)

  var passages = Passages {
    labels: Grid.filled(floor.width(), floor.height(), unlabeled),
    mouths: Map(),
    widths: Map(),
    rooms: Rooms.find(floor, narrow),
  }

  for cells in regions(floor, cell => narrow.get(cell) == some(true)) {
    id = id_of(cells, floor)
    for cell in cells { passages.labels.set(cell, i32(id)) }
    passages.add_mouths(floor, id, cells)
  }

  passages
}

fn id_of(region: [Cell], floor: Floor) -> Int { region[0].row * floor.width() + region[0].column }

pub fn Changes.nothing() -> Changes { Changes {} }

pub fn Changes.between(before: Passages, after: Passages) -> Changes {
  var changes = Changes {}
  for row in 0..before.labels.height {
    for column in 0..before.labels.width {
      (earlier, later) = (before.at(Cell { column, row }), after.at(Cell { column, row }))
      if earlier == later { continue }
      if earlier is some(passage) { changes.changed.add(passage) }
      if later is some(passage) { changes.changed.add(passage) }
      if earlier is some(from) and later is some(to) { changes.successions.add((from, to)) }
    }
  }

  changes.add_lost_mouths(before, after)
  changes.add_lost_mouths(after, before)
  changes
}

fn Changes.add_lost_mouths(edit self, one: Passages, other: Passages) {
  for (passage, cell), mouth in one.mouths {
    if other.mouths.get((passage, cell)) != some(mouth) { @changed.add(passage) }
  }
}

pub fn Changes.has(self, passage: PassageId) -> Bool { @changed.has(passage) }

// Returns whether an old passage and a new one have a cell in common.
pub fn Changes.has_turned(self, earlier: PassageId, later: PassageId) -> Bool {
  earlier == later or @successions.has((earlier, later))
}

pub fn Passages.at(self, cell: Cell) -> PassageId? {
  label = try @labels.get(cell)
  if label == unlabeled { none } else { Int(label) }
}

// Returns a passage that has a cell in the area, and passes a test.
pub fn Passages.first_in(self, area: Area, is_wanted: fn(PassageId) -> Bool) -> PassageId? {
  claim (result is none) == every cell: Cell {
    if area.holds(cell) and @at(cell) is some(passage) { not is_wanted(passage) }
  }

  area.first_found(cell => if @at(cell) is some(passage) and is_wanted(passage) {
    passage
  } else {
    none
  })
}

pub fn Passages.has_any(self, area: Area) -> Bool { @first_in(area, _ => true) is not none }

pub fn Passages.overlaps(self, passage: PassageId, area: Area) -> Bool {
  claim result == any cell: Cell { area.holds(cell) and @at(cell) == some(passage) }

  @first_in(area, other => other == passage) is not none
}

pub fn Passages.cell_in(self, passage: PassageId, area: Area) -> Cell? {
  area.first_found(cell => if @at(cell) == some(passage) { cell } else { none })
}

// Returns a mouth of the passage that has a cell in the area.
pub fn Passages.mouth_in(self, passage: PassageId, area: Area) -> MouthId? {
  area.first_found(cell => @mouths.get((passage, cell)))
}

// The same, but of several it's the one that comes nearest to `landmark`.
pub fn Passages.mouth_nearest(self, passage: PassageId, area: Area, landmark: Cell) -> MouthId? {
  var nearest: (Int, MouthId)? = none
  for row in area.row..area.row + area.height {
    for column in area.column..area.column + area.width {
      mouth = @mouths.get((passage, Cell { column, row })) else continue
      found = ((column - landmark.column).abs() + (row - landmark.row).abs(), mouth)
      nearest = min(nearest else found, found)
    }
  }

  (try nearest).1
}

pub fn Passages.cells_in_widest_mouth(self, passage: PassageId) -> Size {
  @widths.get(passage) else panic("the passage is on this floor")
}

// Returns a room that has a cell in the area.
pub fn Passages.room_in(self, area: Area) -> RoomId? {
  area.first_found(cell => {
    label = try @rooms.labels.get(cell)
    if label == unlabeled { none } else { Int(label) }
  })
}

pub fn Passages.cells_in_room(self, room: RoomId) -> Size {
  @rooms.sizes.get(room) else panic("the room is on this floor")
}

fn Rooms.find(floor: Floor, narrow: Grid<Bool>) -> Rooms {
  var rooms = Rooms { labels: Grid.filled(floor.width(), floor.height(), unlabeled), sizes: Map() }
  for cells in roomy_regions(floor, narrow) {
    id = id_of(cells, floor)
    for cell in cells { rooms.labels.set(cell, i32(id)) }
    rooms.sizes[id] = cells.size
  }

  rooms
}

fn roomy_regions(floor: Floor, narrow: Grid<Bool>) -> List<List<Cell>> {
  regions(floor, cell => not floor.is_wall(cell) and narrow.get(cell) == some(false))
}

// Marks the open cells that no open square of `side` cells covers.
fn uncovered_cells(floor: Floor, side: Int) -> Grid<Bool> {
  // First find the largest open square that begins at each cell, up to the size that matters.
  var squares = Grid.filled(floor.width(), floor.height(), u8(0))
  for row in reverse 0..floor.height() {
    for column in reverse 0..floor.width() {
      cell = Cell { column, row }
      if floor.is_wall(cell) { continue }
      right = squares.get(cell.shifted(1, 0)) else 0
      below = squares.get(cell.shifted(0, 1)) else 0
      beyond = squares.get(cell.shifted(1, 1)) else 0
      squares.set(cell, min(1 + min(beyond, min(right, below)), u8(side)))
    }
  }

  // Then carry each full square's cover rightward and downward, counting down the cells that are
  // left.
  var across = Grid.filled(floor.width(), floor.height(), u8(0)), down = copy across
  Grid.filled_by(floor.width(), floor.height(), cell => {
    left = Int(across.get(cell.shifted(-1, 0)) else 0)
    across.set(cell, u8(if squares.get(cell) == some(u8(side)) { side } else { max(left - 1, 0) }))
    above = Int(down.get(cell.shifted(0, -1)) else 0)
    down.set(cell, u8(if across.get(cell) != some(0) { side } else { max(above - 1, 0) }))
    not floor.is_wall(cell) and down.get(cell) == some(0)
  })
}

// Marks the cells between each pair of corners that face each other across a narrow gap.
fn mark_pinches(edit narrow: Grid<Bool>, floor: Floor, roomy: Int) {
  for row in 0..floor.height() {
    for column in 0..floor.width() {
      corner = Cell { column, row }
      if not floor.is_wall(corner) { continue }
      for toward in [-1, 1] {
        mark_pinches_below(edit narrow, floor, roomy, corner, toward)
      }
    }
  }
}

// Looks down from a wall, and left or right by `toward`, for walls that have only floor between.
fn mark_pinches_below(
  edit narrow: Grid<Bool>,
  floor: Floor,
  roomy: Int,
  corner: Cell,
  toward: Int,
) {
  // The rectangle that's open so far reaches this many columns from the corner.
  var reach = 0
  while reach < roomy and not floor.is_wall(corner.shifted((reach + 1) * toward, 0)) { reach += 1 }

  for rows in 1..=roomy {
    if reach == 0 or floor.is_wall(corner.shifted(0, rows)) { return }
    for columns in 1..=reach {
      if not floor.is_wall(corner.shifted(columns * toward, rows)) { continue }
      reach = columns - 1
      if columns == 1 and rows == 1 { break }  // These corners touch, so there's no way through.
      for down in between(rows).0..=between(rows).1 {
        for across in between(columns).0..=between(columns).1 {
          narrow.set(corner.shifted(across * toward, down), true)
        }
      }

      break
    }
  }
}

// Returns the first and last lines of cells between line 0 and this one, or those two if they
// adjoin.
fn between(line: Int) -> (Int, Int) {
  if line == 1 { (0, 1) } else { (1, line - 1) }
}

// Marks the cell that two doors share in the corner of a room. Nobody could wait there for one of
// them without blocking the other.
fn mark_shared_corners(edit narrow: Grid<Bool>, floor: Floor) {
  before = copy narrow
  for row in 0..floor.height() {
    for column in 0..floor.width() {
      cell = Cell { column, row }
      is_shared = [(1, 1), (1, -1), (-1, 1), (-1, -1)].any(((across, down)) => {
        before.get(cell.shifted(across, 0)) == some(true)
          and before.get(cell.shifted(0, down)) == some(true)
          and floor.is_wall(cell.shifted(across, down))
      })

      if is_shared and not floor.is_wall(cell) { narrow.set(cell, true) }
    }
  }
}

// Marks each small room that has several narrow ways in. If those were granted separately, the room
// would fill from both ends with walkers waiting to leave it, and neither end could clear.
fn mark_vestibules(edit narrow: Grid<Bool>, floor: Floor, roomy: Int) {
  for room in roomy_regions(floor, narrow).filter(room => room.size < (2 * roomy).pow(2)) {
    ways_in = stretches(surroundings(floor, room, cell => narrow.get(cell) == some(true)))
    if ways_in.size < 2 { continue }
    for cell in room { narrow.set(cell, true) }
  }
}

fn Passages.add_mouths(edit self, floor: Floor, passage: PassageId, cells: [Cell]) {
  outside = surroundings(floor, cells, cell => @at(cell) != some(passage))
  mouths = stretches(outside)
  for mouth, stretch in mouths {
    for cell in stretch { @mouths[(passage, cell)] = mouth }
  }

  @widths[passage] = mouths.map(stretch => stretch.size).max() else 0
}

// Returns the cells that pass a test and are a stride from any of these, without cutting a corner.
// Some may repeat.
fn surroundings(floor: Floor, cells: [Cell], is_wanted: fn(Cell) -> Bool) -> List<Cell> {
  var around = List<Cell>()
  for cell in cells {
    for row in cell.row - 1..=cell.row + 1 {
      for column in cell.column - 1..=cell.column + 1 {
        next = Cell { column, row }
        swept = [next, Cell { ..cell, column }, Cell { ..cell, row }]
        if is_wanted(next) and not swept.any(at => floor.is_wall(at)) { around.push(next) }
      }
    }
  }

  around
}

// Groups all of the floor's cells that pass a test into regions that are joined by their sides.
fn regions(floor: Floor, is_member: fn(Cell) -> Bool) -> List<List<Cell>> {
  var left = Grid.filled_by(floor.width(), floor.height(), is_member), found = List<List<Cell>>()
  for row in 0..floor.height() {
    for column in 0..floor.width() {
      if left.get(Cell { column, row }) != some(true) { continue }
      found.push(flood(Cell { column, row }, cell => {
        is_left = left.get(cell) == some(true)
        if is_left { left.set(cell, false) }
        is_left
      }))
    }
  }

  found
}

// Groups a few cells in the same way.
fn stretches(cells: [Cell]) -> List<List<Cell>> {
  var left = Set.of(cells), found = List<List<Cell>>()
  for start in cells {
    if left.has(start) { found.push(flood(start, cell => left.swap_remove(cell))) }
  }

  found
}

// Returns the cells that are joined to `start`. `take_cell` must return true just once for each.
fn flood(start: Cell, take_cell: fn(Cell) -> Bool) -> List<Cell> {
  _ = take_cell(start)
  var cells: List<Cell> = [start], done = 0
  while done < cells.size {
    for (columns, rows) in sides {
      next = cells[done].shifted(columns, rows)
      if take_cell(next) { cells.push(next) }
    }

    done += 1
  }

  cells
}
