// Plays games at random. The scene checks the rules after every step.

import random
import ../doorways { Settings }
import ../src/drawing { Drawing }
import ../src/geometry { Area }
import ./scene { Scene, cell }

// Tries to add a walker of any size and speed, often at the very edge or middle of a cell.
fn add_anywhere(edit scene: Scene, edit rng: random.Rng, max_radius: Int) {
  radius = [1, max_radius, rng.between(1, max_radius)][rng.below(3)]
  speed = [radius, rng.between(1, radius)][rng.below(2)]
  x = rng.below(2 * scene.drawing.width) * 500 + rng.below(4)
  y = rng.below(2 * scene.drawing.height) * 500 + rng.below(4)
  _ = scene.add(x, y, radius, speed) catch :in_wall | :occupied { return }
}

// Adds, removes, halts or sends a walker, or does nothing.
fn give_any_order(edit scene: Scene, edit rng: random.Rng, max_radius: Int) {
  if rng.chance(0.2) { add_anywhere(edit scene, edit rng, max_radius) }
  present = scene.present()
  id = rng.choice(present) else return
  (column, row) = (rng.below(scene.drawing.width), rng.below(scene.drawing.height))
  match rng.below(20) {
    0 => scene.remove(id)
    1 | 2 => scene.halt(id)
    3..=10 => scene.send(id, cell(column, row))
    11..=13 => scene.send(id, Area {
      column,
      row,
      width: rng.between(1, scene.drawing.width - column),
      height: rng.between(1, scene.drawing.height - row),
    })
    else => {}
  }
}

test "the rules hold for any floor, any walkers and any orders" (seed: u32) {
  var rng = random.new(seed)
  max_radius = try rng.choice([1, 200, 300, 500, 501, 1200])
  settings = Settings {
    max_radius,
    admissions_per_turn: rng.between(1, 3),
    patience: rng.between(1, 9),
  }

  var scene = Scene.new(Drawing.scattered(edit rng, 7, 6, 0.3 * rng.float()), settings)
  scene.expects_no_route = true
  for _ in 0..16 { add_anywhere(edit scene, edit rng, max_radius) }
  for _ in 0..40 {
    give_any_order(edit scene, edit rng, max_radius)
    scene.step()
  }
}

// Each of these is drawn for bodies up to a cell wide.
const knots: List<Text> = [
  // Three mouths.
  """
    ###...###
    ###...###
    ...#.#...
    ...#.#...
    .........
    ...###...
    """,
  // Two ways round, and a dead end.
  """
    ...#####...
    ...........
    ...#.#.#...
    ...#...#...
    ...##.##...
    """,
  // Two passages with a street between them.
  """
    ..#..#..
    ........
    ..#..#..
    ..#..#..
    ........
    ..#..#..
    """,
  // Two passages that touch at a corner.
  """
    ....#....
    ....#....
    .........
    ##.#.####
    .........
    .........
    """,
]

test "walkers take turns where passages fork, adjoin or hold their goals" (seed: u32) {
  set_time_limit(120s)
  var rng = random.new(seed)
  scale = rng.between(1, 2)
  drawing = if rng.chance(0.3) {
    Drawing.scattered(edit rng, 9, 7, 0.2)
  } else {
    Drawing.of(try rng.choice(knots))
  }

  max_radius = scale * try rng.choice([300, 400, 500])
  settings = Settings { max_radius, admissions_per_turn: rng.between(1, 3), patience: 50 }
  var scene = Scene.new(drawing.enlarged(scale), settings)
  scene.expects_no_route = true
  for _ in 0..24 { add_anywhere(edit scene, edit rng, max_radius) }
  for _ in 0..150 {
    if rng.chance(0.1) { give_any_order(edit scene, edit rng, max_radius) }
    for id in scene.present() {
      if scene.actors[id].goal is not none { continue }
      scene.send(id, cell(rng.below(scene.drawing.width), rng.below(scene.drawing.height)))
    }

    scene.step()
  }
}

fn any_town(edit rng: random.Rng) -> (Drawing, Settings) {
  scale = rng.between(1, 2)
  drawing = if rng.chance(0.5) {
    Drawing.scattered(edit rng, 9, 7, 0.25 * rng.float())
  } else {
    Drawing.of(knots[rng.below(knots.size)])
  }

  settings = Settings {
    max_radius: scale * [200, 300, 400, 500][rng.below(4)],
    admissions_per_turn: rng.between(1, 3),
    patience: rng.between(1, 20),
  }

  (drawing.enlarged(scale), settings)
}

fn send_some_idlers(edit scene: Scene, edit rng: random.Rng) {
  for id in scene.present() {
    if scene.actors[id].goal is not none or rng.chance(0.7) { continue }
    scene.send(id, cell(rng.below(scene.drawing.width), rng.below(scene.drawing.height)))
  }
}

// Tries to name a door, which is most often one cell.
fn add_any_door(edit scene: Scene, edit rng: random.Rng) {
  (column, row) = (rng.below(scene.drawing.width), rng.below(scene.drawing.height))
  (width, height) = ([1, 1, 2, 3][rng.below(4)], [1, 1, 2, 3][rng.below(4)])
  _ = scene.add_door(Area { column, row, width, height }) catch :bad_door { return }
}

test "the rules hold however doors shut and open" (seed: u32) {
  set_time_limit(120s)
  play_with_doors(seed)
}

test "they hold where a door splits a passage under a walker, or it would have to come back in" {
  set_time_limit(120s)
  play_with_doors(each(8259, 15608, 23189))
}

// Returns a setting that's the greatest there is, or just short of it, or of any other size.
fn any_large(edit rng: random.Rng) -> Int {
  if rng.chance(0.7) { Int.max_value() - rng.below(3) } else { Int.max_value() >> rng.below(63) }
}

test "they hold with doors however large the settings are" (seed: u32) {
  set_time_limit(120s)
  var rng = random.new(seed)
  (drawing, usual) = any_town(edit rng)
  (admissions_per_turn, patience) = (any_large(edit rng), any_large(edit rng))
  play_in_town(edit rng, drawing, Settings { ..usual, admissions_per_turn, patience })
}

fn play_with_doors(seed: u32) {
  var rng = random.new(seed)
  (drawing, settings) = any_town(edit rng)
  play_in_town(edit rng, drawing, settings)
}

fn play_in_town(edit rng: random.Rng, drawing: Drawing, settings: Settings) {
  max_radius = settings.max_radius
  var scene = Scene.new(drawing, settings)
  scene.expects_no_route = true
  for _ in 0..20 { add_anywhere(edit scene, edit rng, max_radius) }
  for _ in 0..12 { add_any_door(edit scene, edit rng) }

  bustle = [0.1, 0.3, 0.7][rng.below(3)]
  for _ in 0..80 {
    while rng.chance(bustle) {
      match rng.below(10) {
        0 => add_any_door(edit scene, edit rng)
        1..=5 if not scene.doors.is_empty() => scene.toggle(rng.below(scene.doors.size))
        else => give_any_order(edit scene, edit rng, max_radius)
      }
    }

    send_some_idlers(edit scene, edit rng)
    scene.step()
  }
}

test "a door that nobody can reach changes nothing in any game" (seed: u32) {
  set_time_limit(120s)
  var rng = random.new(seed)
  (town, settings) = any_town(edit rng)

  // Below the town there are two rows of wall, and the door is their last cell.
  cells = town.cells + List.filled(2 * town.width - 1, u8(1)) + [0]
  var calm = Scene.new(Drawing { width: town.width, height: town.height + 2, cells }, settings)
  calm.drawing = town  // This keeps walkers and goals in the town.
  calm.expects_no_route = true
  for _ in 0..16 { add_anywhere(edit calm, edit rng, settings.max_radius) }

  var busy = copy calm, same_rng = copy rng, keeper = random.stream(seed, 1)
  _ = busy.add_door(cell(town.width - 1, town.height + 1))
  for _ in 0..40 {
    if keeper.chance(0.5) { busy.toggle(0) }
    play_a_step(edit calm, edit rng, settings.max_radius)
    play_a_step(edit busy, edit same_rng, settings.max_radius)
    expect busy.actors == calm.actors and busy.events == calm.events
  }
}

fn play_a_step(edit scene: Scene, edit rng: random.Rng, max_radius: Int) {
  give_any_order(edit scene, edit rng, max_radius)
  send_some_idlers(edit scene, edit rng)
  scene.step()
}

test "whatever doors have done to a lone walker, it arrives once when they're all open" (
  seed: u32,
) {
  set_time_limit(120s)
  var rng = random.new(seed)
  (drawing, settings) = any_town(edit rng)
  var scene = Scene.new(drawing, settings)
  radius = rng.between(100, settings.max_radius)
  (x, y) = (rng.below(2 * drawing.width) * 500, rng.below(2 * drawing.height) * 500)
  id = scene.add(x, y, radius, rng.between(100, radius)) catch :in_wall { return }
  scene.send(id, cell(rng.below(drawing.width), rng.below(drawing.height)))
  for _ in 0..30 { add_any_door(edit scene, edit rng) }
  if not scene.actors[id].has_way or scene.doors.is_empty() { return }

  for _ in 0..40 {
    while rng.chance(0.5) { scene.toggle(rng.below(scene.doors.size)) }
    scene.step()
  }

  for door in 0..scene.doors.size {
    if scene.doors[door].state is not :open { scene.toggle(door) }
  }

  expect scene.finishes_within(1000) and scene.events.count(event => event.0 is :arrived) == 1
  expect scene.events.all(event => event.0 is :arrived | :shut_out)
}

// Tries to give a walker another size, another speed or both.
fn resize_anyone(edit scene: Scene, edit rng: random.Rng, max_radius: Int) {
  id = rng.choice(scene.present()) else return
  radius = [scene.actors[id].radius, max_radius, rng.between(1, max_radius)][rng.below(3)]
  speed = [radius, min(scene.actors[id].speed, radius), rng.between(1, radius)][rng.below(3)]
  scene.resize(id, radius, speed) catch :in_wall | :occupied {}
}

test "the rules hold however sizes and speeds change" (seed: u32) {
  set_time_limit(120s)
  play_with_sizes(seed)
}

test "they hold where doors turn a cart that stands in one passage toward another" {
  set_time_limit(120s)
  play_with_sizes(2054)
}

test "they hold where a cart shrinks out of a closing door, or one that's shut out grows too wide" {
  set_time_limit(120s)
  play_with_sizes(each(37286, 67315, 42890))
}

fn play_with_sizes(seed: u32) {
  var rng = random.new(seed)
  (drawing, usual) = any_town(edit rng)
  max_radius = usual.max_radius + rng.below(2) * 400
  var scene = Scene.new(drawing, Settings { ..usual, max_radius })
  scene.expects_no_route = true
  for _ in 0..20 { add_anywhere(edit scene, edit rng, max_radius) }
  for _ in 0..rng.below(2) * 12 { add_any_door(edit scene, edit rng) }

  bustle = [0.3, 0.6, 0.8][rng.below(3)]
  for _ in 0..80 {
    while rng.chance(bustle) {
      match rng.below(10) {
        0 => give_any_order(edit scene, edit rng, max_radius)
        1 if not scene.doors.is_empty() => scene.toggle(rng.below(scene.doors.size))
        else => resize_anyone(edit scene, edit rng, max_radius)
      }
    }

    send_some_idlers(edit scene, edit rng)
    scene.step()
  }
}

test "whatever sizes a lone walker has had, it arrives once, where every gap fits it" (seed: u32) {
  set_time_limit(120s)
  var rng = random.new(seed)
  drawing = Drawing.scattered(edit rng, 7, 6, 0.2).enlarged(3)
  var scene = Scene.new(drawing, Settings { max_radius: 1500, admissions_per_turn: 1, patience: 5 })
  id = scene.add(rng.below(42) * 500, rng.below(36) * 500) catch :in_wall { return }
  scene.send(id, cell(rng.below(drawing.width), rng.below(drawing.height)))
  if not scene.actors[id].has_way { return }

  for _ in 0..60 {
    resize_anyone(edit scene, edit rng, 1500)
    scene.step()
  }

  radius = scene.actors[id].radius
  scene.resize(id, radius, radius)
  _ = scene.finishes_within(1 + 200_000 / radius)
  expect scene.events == [(:arrived, id)]
}

const crossroads = """
  #####.....#####
  #####.....#####
  #####.....#####
  .....##.##.....
  .....##.##.....
  ...............
  .....#####.....
  .....#####.....
  """

test "commuters who keep coming from three sides all keep getting through" {
  set_time_limit(120s)
  settings = Settings { max_radius: 300, admissions_per_turn: 2, patience: 300 }
  var scene = Scene.new(Drawing.of(crossroads), settings)
  homes = [cell(0, 5), cell(14, 5), cell(7, 0)]
  var trips = List<Int>()
  for home in homes {
    for offset in [0, 1, 2] {
      (column, row) = if home.row == 0 { (6 + offset, 0) } else { (home.column, 4 + offset) }
      _ = scene.add(column * 1000 + 500, row * 1000 + 500, speed: 150)
      trips.push(0)
    }
  }

  for _ in 0..3000 {
    for id in 0..trips.size {
      if scene.actors[id].goal is not none { continue }
      trips[id] += 1
      scene.send(id, homes[(id / 3 + trips[id] * (1 + id % 2)) % 3])
    }

    scene.step()
  }

  expect trips.all(count => count >= 5)
  expect scene.events.all(event => event.0 == :arrived)
}
