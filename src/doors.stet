// Rectangles of floor that the game can shut and open.

import ./floor { Floor }
import ./geometry { Area, Body, Cell, Point }
import ./grid { Grid }

// Names a door. A crowd counts up from 0.
pub type DoorId = Int

pub type DoorState =
  | open
  // It has been told to shut. It's a wall, except to those who still overlap it.
  | closing
  | shut

pub data Door { area: Area, state: DoorState }

// `labels` has the door that each cell is part of. It takes no memory until a door is named.
pub type Doors { pub readonly all: List<Door> = [], labels: Grid<i32> }
  claim every cell: Cell {
    if @at(cell) is some(id) { 0 <= id < @all.size and @all[id].area.holds(cell) }
  }
  claim every id, door in @all {
    every cell: Cell { not door.area.holds(cell) or @at(cell) == some(id) }
  }
  claim every door in @all { door.area.width >= 1 and door.area.height >= 1 }

const unlabeled: i32 = -1

pub fn Doors.new() -> Doors { Doors { labels: Grid.filled(0, 0, unlabeled) } }

fn Doors.at(self, cell: Cell) -> DoorId? {
  label = try @labels.get(cell)
  if label == unlabeled { none } else { Int(label) }
}

// Returns none if the area isn't all open floor that's free of other doors.
pub fn Doors.add(edit self, area: Area, floor: Floor) -> DoorId? {
  claim if result is some(id) {
    id == (old @all).size and @all == old @all + [Door { area, state: :open }]
  } else {
    identical(self, old self)
  }

  if not floor.contains(area) or not floor.is_open(area) { return none }
  if area.first_found(cell => @at(cell)) is not none { return none }

  if @all.is_empty() {
    @labels = Grid.filled(floor.width(), floor.height(), unlabeled)
  }

  @labels.fill(area, i32(@all.size))
  @all.push(Door { area, state: :open })
  @all.size - 1
}

pub fn Doors.close(edit self, id: Size) {
  if @all[id].state is :open { @all[id].state = :closing }
}

pub fn Doors.open(edit self, id: Size) { @all[id].state = :open }

pub fn Doors.has_closing(self) -> Bool { @all.any(door => door.state is :closing) }

// Returns the cells of each door that isn't open.
pub fn Doors.barred(self) -> List<Area> {
  @all.filter(door => door.state is not :open).map(door => door.area)
}

// Says that a body overlaps no door that's closing or shut.
pub spec fn Doors.are_open_under(self, body: Body) -> Bool {
  every door in @all {
    door.state is :open or not body.touches(door.area, body.center)
  }
}

// Says that a body overlaps no door that's shut.
pub spec fn Doors.spare(self, body: Body) -> Bool {
  every door in @all {
    door.state is not :shut or not body.touches(door.area, body.center)
  }
}

// Says that a move takes a body into no door that's closing or shut.
pub spec fn Doors.is_lawful(self, body: Body, target: Point) -> Bool {
  every door in @all {
    door.state is :open
      or body.touches(door.area, body.center)
      or not body.touches(door.area, target)
  }
}

spec fn Doors.bars(self, id: DoorId, body: Body) -> Bool {
  0 <= id < @all.size and @all[id].state is not :open and body.touches(@all[id].area, body.center)
}

// Returns the doors that a body overlaps and that aren't open.
pub fn Doors.barred_under(self, body: Body) -> List<DoorId> {
  proved require body.radius >= 1
  claim every id in result { @bars(id, body) }
  claim every id in 0..@all.size {
    if @bars(id, body) { result.has(id) }
  }

  var found = List<DoorId>()
  cells = body.bounds().cells()
  for row in cells.row..cells.row + cells.height {
    for column in cells.column..cells.column + cells.width {
      invariant every cell: Cell {
        is_done = cells.holds(cell) and (cell.row < row or cell.row == row and cell.column < column)
        if is_done and @at(cell) is some(id) { @all[id].state is :open or found.has(id) }
      }

      id = @at(Cell { column, row }) else continue
      if @all[id].state is not :open { found.push_unique(id) }
    }
  }

  prove every id, door in @all {
    if @bars(id, body) {
      @at(cells.first_shared(door.area)) == some(id) and found.has(id)
    }
  }

  found
}

// Returns whether a move keeps a body off the doors that are walls to it.
pub fn Doors.allow(self, body: Body, target: Point) -> Bool {
  claim if result and body.radius >= 1 { @is_lawful(body, target) }

  if @all.is_empty() { return true }

  swept = body.sweep(target).cells()
  prove every id, door in @all {
    if body.radius >= 1 and body.touches(door.area, target) {
      @at(swept.first_shared(door.area)) == some(id)
    }
  }

  swept.first_found(cell => {
    door = @all[try @at(cell)]
    if door.state is :open or body.bounds().cells().meets(door.area) { none } else { cell }
  }) is none
}

// Says that `ids` has, in order, just the doors that were closing and that none of the bodies
// overlaps. Those are now shut, and the rest are as they were.
pub spec fn Doors.have_shut(self, ids: [DoorId], before: Doors, bodies: [Body]) -> Bool {
  @all.size == before.all.size
    and every id in ids { 0 <= id < @all.size }
    and every later in 0..ids.size {
      every earlier in 0..later { ids[earlier] < ids[later] }
    }
    and every id, door in before.all {
      is_due = door.state is :closing
        and every body in bodies { not body.touches(door.area, body.center) }
      ids.has(id) == is_due
        and @all[id] == if is_due { Door { ..door, state: :shut } } else { door }
    }
}

// Shuts each closing door that none of the bodies overlaps, and returns those in order.
pub fn Doors.shut_clear(edit self, bodies: [Body]) -> List<DoorId> {
  proved require every body in bodies { body.radius >= 1 }
  claim @have_shut(result, old self, bodies)

  var occupied = Set<DoorId>()
  for index, body in bodies {
    invariant every id in 0..@all.size {
      occupied.has(id) == any earlier in 0..index { @bars(id, bodies[earlier]) }
    }

    occupied.extend(@barred_under(body))
  }

  var shut = List<DoorId>()
  for id, edit door in @all {
    if door.state is not :closing or occupied.has(id) { continue }
    door.state = :shut
    shut.push(id)
  }

  shut
}
