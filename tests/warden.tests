// Checks that walkers take turns, on any floor. It sees only their positions and statuses, and
// traces each route afresh, so it doesn't depend on what the crowd remembers.

import ../doorways { Settings, Status }
import ../src/crossings { Direction, crossing_of, next_crossing }
import ../src/floor { Floor }
import ../src/geometry { Area, Body, Cell, Point }
import ../src/passages { Changes, PassageId, Passages, roomy_width }
import ../src/routes { DistanceMap, span_of }
import ./scene { Actor, cell, overlaps }

data Way { passage: PassageId, direction: Direction }

// `ahead` is the next way through a passage from `block`, and `pass` is the one that the walker was
// admitted to. `doorway` has the closing doors that it's in.
data Traveler {
  map: Frozen<DistanceMap>,
  block: Cell,
  ahead: Way?,
  pass: Way? = none,
  doorway: List<Area> = [],
  // Doors changed its route while it was admitted, and its status can't show at which passage it
  // has its turn now. This lasts until that turn ends.
  is_in_doubt: Bool = false,
}

// One step of a walker with a goal. `may_pass` is the way that it could have had a turn at. That
// may never show in its status, if the walker was admitted and moved on within the step.
data Stride {
  id: Int,
  before: Actor,
  after: Actor,
  ahead: Way?,
  pass: Way?,
  may_pass: Way?,
  is_new: Bool,
}

// The admissions that a passage has made in a row in one direction. While someone waits opposite,
// `inside` has all who have been in the passage since the wait began, and `entries` counts those
// who weren't in it then.
data Run { direction: Direction, count: Int = 0, inside: Set<Int> = Set(), entries: Int = 0 }

pub type Warden {
  floor: Floor,
  barred: List<Area> = [],
  roomy: Int,
  passages: Passages,
  quota: Int,
  maps: Map<(Area, Int), Frozen<DistanceMap>> = Map(),
  travelers: Map<Int, Traveler> = Map(),
  runs: Map<PassageId, Run> = Map(),
}

pub fn Warden.new(take floor: Floor, settings: Settings) -> Warden {
  roomy = roomy_width(settings.max_radius)
  found = Passages.find(floor, roomy)
  Warden { floor, roomy, passages: found, quota: settings.admissions_per_turn }
}

// Call this when a walker gets a new goal, with the actor as it was before.
pub fn Warden.follow(edit self, id: Int, actor: Actor, goal: Area) {
  @trace_route(id, actor, goal, @doorway_of(actor))
}

fn Warden.trace_route(edit self, id: Int, actor: Actor, goal: Area, doorway: List<Area>) {
  map = @map_for(goal, span_of(actor.radius), doorway)
  block = map.block_at(actor.center)
  ahead = way_from(@passages, map, block)
  held = if actor.goal is none { none } else { @travelers[id].pass }
  is_in_doubt = actor.goal is not none and @travelers[id].is_in_doubt
  pass = if held == ahead { held } else { none }
  @travelers[id] = Traveler { map, block, ahead, pass, doorway, is_in_doubt }
}

// Call this when a walker's width has changed, with the actor as it is now. It may keep its turn at
// a passage that it's in or beside, although that's no longer the next on its route.
pub fn Warden.refit(edit self, id: Int, actor: Actor, goal: Area, earlier: Status, status: Status) {
  before = @travelers[id]
  @trace_route(id, actor, goal, before.doorway)
  if status is :admitted and before.pass is some(way) and @travelers[id].pass is none {
    reach = Body { center: actor.center, radius: span_of(actor.radius) * 500 + 1000 }
    expect @passages_under(reach).has(way.passage)
    @travelers[id].pass = way
  }

  // Whoever still goes the same way stands as it did.
  way = if earlier is :admitted { before.pass } else { before.ahead }
  if way is not none and way == @travelers[id].ahead and not before.is_in_doubt {
    expect status == earlier
  }
}

pub fn Warden.grows_into_passage(self, before: Actor, after: Actor) -> Bool {
  under = @passages_under(Body { center: before.center, radius: before.radius })
  @passages_under(Body { center: after.center, radius: after.radius })
    .any(other => not under.has(other))
}

// Call this before each step, with the doors that aren't open. Only the runs at passages that have
// changed start again.
pub fn Warden.survey(edit self, barred: List<Area>, actors: [Actor]) {
  has_changed = barred != @barred
  var changes = Changes.nothing()
  if has_changed {
    found = Passages.find(@floor.walled(barred), @roomy)
    changes = Changes.between(@passages, found)
    @runs.retain((passage, _) => not changes.has(passage))
    (@barred, @passages, @maps) = (barred, found, Map())
  }

  for id, actor in actors {
    goal = actor.goal else continue
    if not has_changed and @doorway_of(actor) == @travelers[id].doorway { continue }
    earlier = @travelers[id]
    @follow(id, actor, goal)
    @travelers[id].stay_with(earlier, @passages, changes)
    @travelers[id].is_in_doubt = actor.status is :admitted and @travelers[id].pass is none
  }
}

// A walker that stands in its passage is still bound through that, if doors turn it toward another.
fn Traveler.stay_with(edit self, earlier: Traveler, passages: Passages, changes: Changes) {
  passage = earlier.ahead?.passage else return
  if @ahead is none or changes.has(passage) { return }
  if not passages.overlaps(passage, @block.block(@map.span)) { return }

  @ahead = Way { passage, direction: crossing_of(passages, @map, passage, @block).direction }
  @pass = if earlier.pass == @ahead { earlier.pass } else { none }
}

fn Warden.doorway_of(self, actor: Actor) -> List<Area> {
  @barred.filter(door => overlaps(actor.center, actor.radius, door))
}

fn Warden.map_for(edit self, goal: Area, span: Int, doorway: [Area]) -> Frozen<DistanceMap> {
  standing = @floor.walled(@barred)
  map = @maps.get_or_insert_by((goal, span), () => Frozen.of(DistanceMap.new(standing, goal, span)))
  Frozen.of(map.through(doorway, @floor, standing))
}

fn way_from(passages: Passages, map: DistanceMap, block: Cell) -> Way? {
  crossing = try next_crossing(passages, map, block)
  Way { passage: crossing.passage, direction: crossing.direction }
}

// Checks one step.
pub fn Warden.watch(edit self, before: [Actor], after: [Actor]) {
  var strides = List<Stride>(), held = Set<PassageId>()
  for id, actor in before {
    if actor.goal is none or actor.is_cut_off { continue }
    edit traveler = @travelers[id]
    if traveler.is_in_doubt or traveler.straddles(@passages) {
      (traveler.is_in_doubt, traveler.pass) = (after[id].status is :admitted, none)
      traveler.move_to(after[id].center, @passages)
      continue
    }

    if traveler.pass is some(pass) { held.add(pass.passage) }
    strides.push(traveler.step(id, actor, after[id], @passages))
  }

  var directions = Map<PassageId, Direction>()
  for stride in strides {
    @expect_no_trespass(stride)
    pass = stride.pass else continue
    held.add(pass.passage)
    expect directions.get_or_insert(pass.passage, pass.direction) == pass.direction
  }

  @runs.retain((passage, _) => held.has(passage))
  @expect_quota(strides)
  @expect_few_entries(strides)
}

// A closing door can split a passage under a walker, whose turn may then be at either part.
fn Traveler.straddles(self, passages: Passages) -> Bool {
  not @doorway.is_empty()
    and @ahead is some(way)
    and @map.next(@block) is some(next)
    and passages.first_in(@map.swept(@block, next), other => other != way.passage) is not none
}

fn Traveler.move_to(edit self, center: Point, passages: Passages) {
  block = @map.block_at(center)
  if block != @block { (@block, @ahead) = (block, way_from(passages, @map, block)) }
}

fn Traveler.step(edit self, id: Int, before: Actor, after: Actor, passages: Passages) -> Stride {
  (ahead, held) = (@ahead, @pass)
  @move_to(after.center, passages)
  @pass = if after.status is :admitted { held else ahead } else { none }
  expect (@pass is not none) == (after.status is :admitted)

  // A walker that's admitted is going the way that it was admitted to, until it's through.
  if @pass is some(pass) and passages.overlaps(pass.passage, @block.block(@map.span)) {
    expect crossing_of(passages, @map, pass.passage, @block).direction == pass.direction
  }

  // A walker that's left waiting had no turn while it moved. Any other turn ends after the move.
  unseen = if after.goal is none or @ahead != ahead { ahead } else { none }
  may_pass = if after.status is :waiting | :held { none } else { @pass else held else unseen }
  Stride {
    id,
    before,
    after,
    ahead,
    pass: @pass,
    may_pass,
    is_new: held is none and @pass is not none,
  }
}

// Nobody walks into a passage without a turn at it, or at another within the same stride.
fn Warden.expect_no_trespass(self, stride: Stride) {
  start = Body { center: stride.before.center, radius: stride.before.radius }
  end = start.at(stride.after.center)
  for passage in @passages_under(end) {
    if @passages_under(start).has(passage) { continue }
    way = stride.may_pass else panic("a walker entered passage {passage} out of turn")
    reach = Body { ..start, radius: span_of(start.radius) * 500 + 1500 }
    expect way.passage == passage or @passages_under(reach).has(way.passage)
  }
}

fn Warden.passages_under(self, body: Body) -> List<PassageId> {
  var found = List<PassageId>()
  for row in (body.center.y - body.radius) / 1000..=(body.center.y + body.radius) / 1000 {
    for column in (body.center.x - body.radius) / 1000..=(body.center.x + body.radius) / 1000 {
      passage = @passages.at(Cell { column, row }) else continue
      if overlaps(body.center, body.radius, cell(column, row)) { found.push_unique(passage) }
    }
  }

  found
}

// No admission is past the quota while someone waits to go another way.
fn Warden.expect_quota(edit self, strides: [Stride]) {
  for stride in strides {
    way = stride.may_pass else continue
    edit run = @runs.get_or_insert(way.passage, Run { direction: way.direction })
    if run.direction != way.direction { run = Run { direction: way.direction } }
    if not stride.is_new { continue }

    run.count += 1
    if is_opposed(way, strides) { expect run.count <= @quota }
  }
}

// No more than the quota walk in while someone waits to go another way, whenever they were
// admitted.
fn Warden.expect_few_entries(edit self, strides: [Stride]) {
  for passage, edit run in @runs {
    way = Way { passage, direction: run.direction }
    if not is_opposed(way, strides) {
      (run.inside, run.entries) = (Set(), 0)
      continue
    }

    for stride in strides {
      if stride.may_pass != some(way) { continue }
      if is_in(passage, stride.before, @passages) { run.inside.add(stride.id) }
      if is_in(passage, stride.after, @passages) and run.inside.add(stride.id) { run.entries += 1 }
    }

    expect run.entries <= @quota
  }
}

fn is_in(passage: PassageId, actor: Actor, passages: Passages) -> Bool {
  passages.overlaps(passage, Body { center: actor.center, radius: actor.radius }.bounds().cells())
}

fn is_opposed(way: Way, strides: [Stride]) -> Bool {
  strides.any(other => {
    other.after.status is :waiting
      and other.ahead is some(wanted)
      and wanted.passage == way.passage
      and wanted.direction != way.direction
  })
}
