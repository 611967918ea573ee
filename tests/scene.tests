// Runs a crowd as a game would, and checks the rules after every step, from its positions alone.

import ../doorways { Crowd, Problem, Settings, Status }
import ../src/doors { Door }
import ../src/drawing { Drawing }
import ../src/geometry { Area, Point }
import ../src/reports { Event, EventKind }
import ./warden { Warden }

pub data Actor {
  center: Point,
  radius: Int,
  speed: Int,
  goal: Area? = none,
  // Whether a plain search found a way to the goal, with every door open.
  has_way: Bool = true,
  // Whether it then found none as the doors stood, when the last step began.
  is_cut_off: Bool = false,
  status: Status = :idle,
  is_removed: Bool = false,
}

// Actor i is walker i. `events` has all of the walkers' so far, and `latest` has the last step's,
// with those of the doors.
pub data Scene {
  drawing: Drawing,
  crowd: Crowd,
  warden: Warden,
  actors: List<Actor> = [],
  doors: List<Door> = [],
  events: List<(EventKind, Int)> = [],
  latest: List<Event> = [],
  steps: Int = 0,
  expects_no_route: Bool = false,
  forbids_stuck: Bool = false,
  // Whether each walker is taken off the floor after the step in which it arrives.
  removes_arrivals: Bool = false,
}

pub fn Scene.new(take drawing: Drawing, settings: Settings) -> Scene {
  crowd = Crowd.new(drawing.width, drawing.height, drawing.cells, settings)
  warden = Warden.new(drawing.floor(), settings)
  Scene { drawing, crowd, warden }
}

pub fn scene_on(
  take drawing: Drawing,
  max_radius: Int = 300,
  quota: Int = 8,
  patience: Int = 200,
) -> Scene {
  Scene.new(drawing, Settings { max_radius, admissions_per_turn: quota, patience })
}

pub fn Scene.add(edit self, x: Int, y: Int, radius: Int = 300, speed: Int = 100) -> Int {
  center = Point { x, y }
  id = @crowd.add(center, radius, speed)
  expect id == @actors.size
  @actors.push(Actor { center, radius, speed })
  id
}

pub fn Scene.send(edit self, id: Int, goal: Area) {
  @crowd.send(id, goal)
  if @actors[id].goal == goal { return }
  @warden.follow(id, @actors[id], goal)
  @actors[id].goal = goal
  @actors[id].has_way = has_way(@drawing, @actors[id], goal, [])
  @actors[id].is_cut_off = false
}

// The numbers must be within their limits.
pub fn Scene.resize(edit self, id: Int, radius: Int, speed: Int) {
  (before, earlier) = (@actors[id], @crowd.positions())
  after = Actor { ..before, radius, speed }
  index = @present().find(id) else panic("walker {id} isn't on the floor")
  status = earlier[index].status
  obstacle = @obstacle_to_growing(id, after)
  may_trespass = status is not :idle | :shut_out and @warden.grows_into_passage(before, after)
  @crowd.resize(id, radius, speed) catch problem {
    expect problem == (obstacle else :occupied) and (obstacle is not none or may_trespass)
    expect @crowd.positions() == earlier
    fail problem
  }

  expect obstacle is none and (status is :admitted or not may_trespass)
  @actors[id] = after

  // Nobody has moved, and a status only changes with the walker's width.
  var positions = @crowd.positions()
  if after.goal is some(goal) and span(after) != span(before) {
    @warden.refit(id, after, goal, status, positions[index].status)
    @actors[id].has_way = has_way(@drawing, after, goal, [])
    positions[index].status = status
  }

  expect positions == earlier
}

fn Scene.obstacle_to_growing(self, id: Int, grown: Actor) -> Problem? {
  (center, radius) = (grown.center, @actors[id].radius)
  enters_door = @doors.any(
    door => door.state is not :open
      and overlaps(center, grown.radius, door.area)
      and not overlaps(center, radius, door.area)
  )
  if enters_door or hits_wall(@drawing, grown, center) { return :in_wall }

  is_crowded = @present().any(
    other => other != id
      and squared_distance(center, @actors[other].center)
        < (grown.radius + @actors[other].radius).pow(2)
  )
  if is_crowded { :occupied } else { none }
}

pub fn Scene.halt(edit self, id: Int) {
  @crowd.halt(id)
  @actors[id].goal = none
}

pub fn Scene.remove(edit self, id: Int) {
  @crowd.remove(id)
  @actors[id] = Actor { ..@actors[id], goal: none, status: :idle, is_removed: true }
}

pub fn Scene.add_door(edit self, area: Area) -> Int {
  id = @crowd.add_door(area)
  expect id == @doors.size
  @doors.push(Door { area, state: :open })
  id
}

pub fn Scene.shut(edit self, door: Int) {
  @crowd.shut_door(door)
  if @doors[door].state is :open { @doors[door].state = :closing }
}

pub fn Scene.open(edit self, door: Int) {
  @crowd.open_door(door)
  @doors[door].state = :open
}

pub fn Scene.toggle(edit self, door: Int) {
  if @doors[door].state is :open { @shut(door) } else { @open(door) }
}

// Returns the ids of those who are on the floor.
pub fn Scene.present(self) -> List<Int> {
  List.filled_by(@actors.size, id => Int(id)).filter(id => not @actors[id].is_removed)
}

pub fn cell(column: Int, row: Int) -> Area { Area { column, row, width: 1, height: 1 } }

pub fn Scene.column(self, at: Int) -> Area { Area { ..cell(at, 0), height: @drawing.height } }

// These two ask the crowd, so they also show what has changed since the last step.
pub fn Scene.statuses(self) -> List<Status> { @crowd.positions().map(position => position.status) }
pub fn Scene.centers(self) -> List<Point> { @crowd.positions().map(position => position.center) }

// Returns the walkers in the order that they arrived.
pub fn Scene.arrivals(self) -> List<Int> {
  @events.filter(event => event.0 is :arrived).map(event => event.1)
}

pub fn Scene.is_done(self) -> Bool { @actors.all(actor => actor.goal is none) }

// Steps until everyone has arrived, or for `limit` steps. Returns whether everyone has.
pub fn Scene.finishes_within(edit self, limit: Int) -> Bool {
  for _ in 0..limit {
    if @is_done() { break }
    @step()
  }

  @is_done()
}

pub fn Scene.run(edit self, steps: Int) {
  for _ in 0..steps { @step() }
}

// Steps up to step `last`, counting from the scene's first. Returns each event with its step, and
// the id of its walker or door.
pub fn Scene.events_until(edit self, last: Int) -> List<(Int, EventKind, Int)> {
  var events = List<(Int, EventKind, Int)>()
  while @steps < last {
    @step()
    for event in @latest {
      id = if event.kind is :door_shut { event.door } else { event.walker }
      events.push((@steps, event.kind, id))
    }
  }

  events
}

pub fn Scene.step(edit self) {
  barred = @doors.filter(door => door.state is not :open).map(door => door.area)
  newly_cut_off = @cut_off(barred)
  @warden.survey(barred, @actors)
  before = copy @actors
  var events = List<Event>()
  @crowd.step(event => events.push(event))
  (@latest, @steps) = (events, @steps + 1)
  positions = @crowd.positions()
  expect positions.map(position => position.walker) == @present()
  for position in positions {
    edit actor = @actors[position.walker]
    expect squared_distance(actor.center, position.center) <= (actor.speed + 1).pow(2)
    expect not hits_wall(@drawing, actor, position.center)
    expect not barred.any(door => enters(door, actor, position.center))
    actor.center = position.center
    actor.status = position.status
  }

  @expect_no_overlap()
  shut = @shut_clear_doors()
  expect events.split_off(events.size - shut.size).map(event => (event.kind, event.door)) == shut
  expect events.filter(event => event.kind is :shut_out).map(event => event.walker) == newly_cut_off
  for event in events { @take_event(event) }
  @warden.watch(before, @actors)

  // Every trip that's over has been reported, in this very step.
  for actor in @actors {
    expect (actor.status == :idle) == (actor.goal is none)
    expect (actor.status == :shut_out) == actor.is_cut_off
    if actor.goal is some(goal) { expect actor.has_way and not stands_on(actor, goal) }
  }

  for event in events {
    if @removes_arrivals and event.kind is :arrived { @remove(event.walker) }
  }
}

// Works out who is cut off, and returns those who have yet to be told.
fn Scene.cut_off(edit self, barred: [Area]) -> List<Int> {
  var untold = List<Int>()
  for id, edit actor in @actors {
    was_told = actor.is_cut_off
    actor.is_cut_off = not barred.is_empty()
      and actor.goal is some(goal)
      and actor.has_way
      and not has_way(@drawing, actor, goal, barred)
    if actor.is_cut_off and not was_told { untold.push(id) }
  }

  untold
}

// Returns the events of the doors that this step has to shut.
fn Scene.shut_clear_doors(edit self) -> List<(EventKind, Int)> {
  var events = List<(EventKind, Int)>()
  for id, edit door in @doors {
    is_clear =
      @actors.all(actor => actor.is_removed or not overlaps(actor.center, actor.radius, door.area))
    if door.state is :closing and is_clear {
      door.state = :shut
      events.push((:door_shut, id))
    }

    expect @crowd.door_state(id) == door.state
  }

  events
}

fn enters(door: Area, actor: Actor, target: Point) -> Bool {
  overlaps(target, actor.radius, door) and not overlaps(actor.center, actor.radius, door)
}

fn Scene.expect_no_overlap(self) {
  for id, actor in @actors {
    if actor.is_removed { continue }
    for other in @actors[..id] {
      reach = actor.radius + other.radius
      if not other.is_removed and (actor.center.x - other.center.x).abs() < reach {
        expect squared_distance(actor.center, other.center) >= reach * reach
      }
    }
  }
}

fn Scene.take_event(edit self, event: Event) {
  edit actor = @actors[event.walker]
  goal = actor.goal else panic("walker {event.walker} has no goal, but got {event.kind}")
  expect event.center == actor.center
  expect (event.kind is :no_route) == not actor.has_way
  if event.kind is :arrived {
    expect overlaps(actor.center, actor.radius, goal) and stands_on(actor, goal)
  }

  if event.kind is :no_route { expect @expects_no_route }
  if event.kind is :stuck { expect not actor.is_cut_off and not @forbids_stuck }
  if event.kind is :arrived | :no_route { actor.goal = none }
  @events.push((event.kind, event.walker))
}

// Returns an actor's width in cells, rounded up.
fn span(actor: Actor) -> Int { (actor.radius + 499) / 500 }

// An actor stands on the square of cells, as wide as itself, whose middle is nearest to its center.
fn stands_on(actor: Actor, goal: Area) -> Bool {
  column = (actor.center.x - span(actor) * 500 + 500) / 1000
  row = (actor.center.y - span(actor) * 500 + 500) / 1000
  meets(column, row, span(actor), goal)
}

fn meets(column: Int, row: Int, side: Int, goal: Area) -> Bool {
  goal.column - side < column < goal.column + goal.width
    and goal.row - side < row < goal.row + goal.height
}

// Slides a square as wide as the actor everywhere that it can go, a cell at a time. The barred
// doors are walls, but those that the actor is in aren't until it has gone away from them.
fn has_way(drawing: Drawing, actor: Actor, goal: Area, barred: [Area]) -> Bool {
  own = barred.filter(door => overlaps(actor.center, actor.radius, door))
  side = span(actor)
  start = ((actor.center.x - actor.radius) / 1000, (actor.center.y - actor.radius) / 1000, false)
  var seen = Set.of([start]), left: List<(Int, Int, Bool)> = [start]
  while left.pop() is some((column, row, was_away)) {
    if not drawing.has_no_wall(column, row, side, side) { continue }
    is_away = was_away or not own.any(door => meets(column - 1, row - 1, side + 2, door))
    if barred.any(door => meets(column, row, side, door) and (is_away or not own.has(door))) {
      continue
    }

    if meets(column, row, side, goal) { return true }
    for (columns, rows) in [(1, 0), (-1, 0), (0, 1), (0, -1)] {
      next = (column + columns, row + rows, is_away)
      if seen.add(next) { left.push(next) }
    }
  }

  false
}

fn squared_distance(a: Point, b: Point) -> Int { (a.x - b.x).pow(2) + (a.y - b.y).pow(2) }

pub fn overlaps(center: Point, radius: Int, area: Area) -> Bool {
  area.column * 1000 - radius < center.x < (area.column + area.width) * 1000 + radius
    and area.row * 1000 - radius < center.y < (area.row + area.height) * 1000 + radius
}

// Looks at the middle and the end of the move.
fn hits_wall(drawing: Drawing, actor: Actor, target: Point) -> Bool {
  middle = Point { x: (actor.center.x + target.x) / 2, y: (actor.center.y + target.y) / 2 }
  near = 1 + actor.radius / 500
  for row in target.y / 1000 - near..=target.y / 1000 + near {
    for column in target.x / 1000 - near..=target.x / 1000 + near {
      is_inside = 0 <= column < drawing.width and 0 <= row < drawing.height
      if is_inside and drawing.cells[row * drawing.width + column] == 0 { continue }
      if [middle, target].any(point => overlaps(point, actor.radius, cell(column, row))) {
        return true
      }
    }
  }

  false
}
