// Runs a crowd as a game would, and checks the rules after every step, from its positions alone.

import ../doorways { Crowd, Settings, Status }
import ../src/drawing { Drawing }
import ../src/geometry { Area, Point }
import ../src/reports { Event, EventKind }
import ./warden { Warden }

pub data Actor {
  center: Point,
  radius: Int,
  speed: Int,
  goal: Area? = none,
  // Whether a plain search found a way to the goal.
  has_way: Bool = true,
  status: Status = :idle,
  is_removed: Bool = false,
}

// Actor i is walker i.
pub data Scene {
  drawing: Drawing,
  crowd: Crowd,
  warden: Warden,
  actors: List<Actor> = [],
  events: List<(EventKind, Int)> = [],
  steps: Int = 0,
  expects_no_route: Bool = false,
}

pub fn Scene.new(take drawing: Drawing, settings: Settings) -> Scene {
  crowd = Crowd.new(drawing.width, drawing.height, drawing.cells, settings)
  warden = Warden.new(drawing.floor(), settings)
  Scene { drawing, crowd, warden }
}

pub fn Scene.add(edit self, x: Int, y: Int, radius: Int = 300, speed: Int = 100) -> Int {
  center = Point { x, y }
  id = @crowd.add(center, radius, speed)
  expect id == @actors.size
  @actors.push(Actor { center, radius, speed })
  id
}

pub fn Scene.send(edit self, id: Int, goal: Area) {
  @crowd.send(id, goal)
  if @actors[id].goal == goal { return }
  @warden.follow(id, @actors[id], goal)
  @actors[id].goal = goal
  @actors[id].has_way = has_way(@drawing, @actors[id], goal)
}

pub fn Scene.halt(edit self, id: Int) {
  @crowd.halt(id)
  @actors[id].goal = none
}

pub fn Scene.remove(edit self, id: Int) {
  @crowd.remove(id)
  @actors[id] = Actor { ..@actors[id], goal: none, status: :idle, is_removed: true }
}

// Returns the ids of those who are on the floor.
pub fn Scene.present(self) -> List<Int> {
  List.filled_by(@actors.size, id => Int(id)).filter(id => not @actors[id].is_removed)
}

pub fn cell(column: Int, row: Int) -> Area { Area { column, row, width: 1, height: 1 } }

pub fn Scene.is_done(self) -> Bool { @actors.all(actor => actor.goal is none) }

// Steps until everyone has arrived, or for `limit` steps. Returns whether everyone has.
pub fn Scene.finishes_within(edit self, limit: Int) -> Bool {
  for _ in 0..limit {
    if @is_done() { break }
    @step()
  }

  @is_done()
}

pub fn Scene.step(edit self) {
  before = copy @actors
  var events = List<Event>()
  @crowd.step(event => events.push(event))
  @steps += 1
  positions = @crowd.positions()
  expect positions.map(position => position.walker) == @present()
  for position in positions {
    edit actor = @actors[position.walker]
    expect squared_distance(actor.center, position.center) <= (actor.speed + 1).pow(2)
    expect not hits_wall(@drawing, actor, position.center)
    actor.center = position.center
    actor.status = position.status
  }

  @expect_no_overlap()
  for event in events { @take_event(event) }
  @warden.watch(before, @actors)

  // Every trip that's over has been reported, in this very step.
  for actor in @actors {
    expect (actor.status == :idle) == (actor.goal is none)
    if actor.goal is some(goal) { expect actor.has_way and not stands_on(actor, goal) }
  }
}

fn Scene.expect_no_overlap(self) {
  for id, actor in @actors {
    if actor.is_removed { continue }
    for other in @actors[..id] {
      reach = actor.radius + other.radius
      if not other.is_removed and (actor.center.x - other.center.x).abs() < reach {
        expect squared_distance(actor.center, other.center) >= reach * reach
      }
    }
  }
}

fn Scene.take_event(edit self, event: Event) {
  edit actor = @actors[event.walker]
  goal = actor.goal else panic("walker {event.walker} has no goal, but got {event.kind}")
  expect event.center == actor.center
  expect (event.kind is :no_route) == not actor.has_way
  if event.kind is :arrived {
    expect overlaps(actor.center, actor.radius, goal) and stands_on(actor, goal)
  }

  if event.kind is :no_route { expect @expects_no_route }
  if event.kind is not :stuck { actor.goal = none }
  @events.push((event.kind, event.walker))
}

// Returns an actor's width in cells, rounded up.
fn span(actor: Actor) -> Int { (actor.radius + 499) / 500 }

// An actor stands on the square of cells, as wide as itself, whose middle is nearest to its center.
fn stands_on(actor: Actor, goal: Area) -> Bool {
  column = (actor.center.x - span(actor) * 500 + 500) / 1000
  row = (actor.center.y - span(actor) * 500 + 500) / 1000
  meets(column, row, span(actor), goal)
}

fn meets(column: Int, row: Int, side: Int, goal: Area) -> Bool {
  goal.column - side < column < goal.column + goal.width
    and goal.row - side < row < goal.row + goal.height
}

// Slides a square as wide as the actor everywhere that it can go, a cell at a time.
fn has_way(drawing: Drawing, actor: Actor, goal: Area) -> Bool {
  side = span(actor)
  start = ((actor.center.x - actor.radius) / 1000, (actor.center.y - actor.radius) / 1000)
  var seen = Set.of([start]), left: List<(Int, Int)> = [start]
  while left.pop() is some((column, row)) {
    if not drawing.has_no_wall(column, row, side, side) { continue }
    if meets(column, row, side, goal) { return true }
    for next in [(column + 1, row), (column - 1, row), (column, row + 1), (column, row - 1)] {
      if seen.add(next) { left.push(next) }
    }
  }

  false
}

fn squared_distance(a: Point, b: Point) -> Int { (a.x - b.x).pow(2) + (a.y - b.y).pow(2) }

pub fn overlaps(center: Point, radius: Int, area: Area) -> Bool {
  area.column * 1000 - radius < center.x < (area.column + area.width) * 1000 + radius
    and area.row * 1000 - radius < center.y < (area.row + area.height) * 1000 + radius
}

// Looks at the middle and the end of the move.
fn hits_wall(drawing: Drawing, actor: Actor, target: Point) -> Bool {
  middle = Point { x: (actor.center.x + target.x) / 2, y: (actor.center.y + target.y) / 2 }
  near = 1 + actor.radius / 500
  for row in target.y / 1000 - near..=target.y / 1000 + near {
    for column in target.x / 1000 - near..=target.x / 1000 + near {
      is_inside = 0 <= column < drawing.width and 0 <= row < drawing.height
      if is_inside and drawing.cells[row * drawing.width + column] == 0 { continue }
      if [middle, target].any(point => overlaps(point, actor.radius, cell(column, row))) {
        return true
      }
    }
  }

  false
}
