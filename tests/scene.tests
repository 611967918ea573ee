// Runs a crowd as a game would, and checks the rules after every step, from its positions alone.

import ../doorways { Crowd, Settings, Status }
import ../src/drawing { Drawing }
import ../src/geometry { Area, Point }
import ../src/reports { EventKind }

pub data Actor {
  center: Point,
  radius: Int,
  speed: Int,
  goal: Area? = none,
  status: Status = :idle,
}

// Actor i is walker i.
pub data Scene {
  drawing: Drawing,
  crowd: Crowd,
  actors: List<Actor> = [],
  events: List<(EventKind, Int)> = [],
  steps: Int = 0,
  expects_no_route: Bool = false,
}

pub fn Scene.new(take drawing: Drawing, settings: Settings) -> Scene {
  crowd = Crowd.new(drawing.width, drawing.height, drawing.cells, settings)
  Scene { drawing, crowd }
}

pub fn Scene.add(edit self, x: Int, y: Int, radius: Int = 300, speed: Int = 100) -> Int {
  center = Point { x, y }
  id = @crowd.add(center, radius, speed)
  @actors.push(Actor { center, radius, speed })
  id
}

pub fn Scene.send(edit self, id: Int, goal: Area) {
  @crowd.send(id, goal)
  @actors[id].goal = goal
}

pub fn cell(column: Int, row: Int) -> Area { Area { column, row, width: 1, height: 1 } }

pub fn Scene.is_done(self) -> Bool { @actors.all(actor => actor.goal is none) }

// Steps until everyone has arrived, or for `limit` steps. Returns whether everyone has.
pub fn Scene.finishes_within(edit self, limit: Int) -> Bool {
  for _ in 0..limit {
    if @is_done() { break }
    @step()
  }

  @is_done()
}

pub fn Scene.step(edit self) {
  var events = List<(EventKind, Int)>()
  @crowd.step(event => events.push((event.kind, event.walker)))
  @steps += 1
  for position in @crowd.positions() {
    edit actor = @actors[position.walker]
    expect squared_distance(actor.center, position.center) <= (actor.speed + 1).pow(2)
    expect not hits_wall(@drawing, actor, position.center)
    actor.center = position.center
    actor.status = position.status
  }

  for id, actor in @actors {
    for other in @actors[..id] {
      reach = actor.radius + other.radius
      if (actor.center.x - other.center.x).abs() < reach {
        expect squared_distance(actor.center, other.center) >= reach * reach
      }
    }
  }

  for (kind, id) in events {
    goal = @actors[id].goal else panic("walker {id} has no goal, but was reported as {kind}")
    if kind is :arrived {
      expect overlaps(@actors[id].center, @actors[id].radius, goal)
    }

    if kind is :no_route { expect @expects_no_route }
    if kind is not :stuck { @actors[id].goal = none }
  }

  @events.extend(events)
}

fn squared_distance(a: Point, b: Point) -> Int { (a.x - b.x).pow(2) + (a.y - b.y).pow(2) }

pub fn overlaps(center: Point, radius: Int, area: Area) -> Bool {
  area.column * 1000 - radius < center.x < (area.column + area.width) * 1000 + radius
    and area.row * 1000 - radius < center.y < (area.row + area.height) * 1000 + radius
}

// Looks at the middle and the end of the move.
fn hits_wall(drawing: Drawing, actor: Actor, target: Point) -> Bool {
  middle = Point { x: (actor.center.x + target.x) / 2, y: (actor.center.y + target.y) / 2 }
  near = 1 + actor.radius / 500
  for row in target.y / 1000 - near..=target.y / 1000 + near {
    for column in target.x / 1000 - near..=target.x / 1000 + near {
      is_inside = 0 <= column < drawing.width and 0 <= row < drawing.height
      if is_inside and drawing.cells[row * drawing.width + column] == 0 { continue }
      if [middle, target].any(point => overlaps(point, actor.radius, cell(column, row))) {
        return true
      }
    }
  }

  false
}
