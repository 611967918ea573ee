// Finds the bodies that are near each other, without comparing every pair.

import ./geometry { Body }

// `gap` is the distance between the two bodies' edges.
pub data Neighbor { index: Size, gap: F64 }

// Body i's neighbors are those from starts[i] to starts[i + 1].
pub type Neighbors { starts: List<Size>, all: List<Neighbor> }

// A body, filed under the horizontal band of the floor that it's in.
data Entry { band: Int, x: Int, index: Size }

// Two bodies are neighbors if the gap between them is at most this many times their radii together.
const reach_in_radii = 2

// Says that each body's neighbors include all those that it could meet in a step.
pub spec fn Neighbors.cover(self, bodies: [Body]) -> Bool {
  @starts.size == bodies.size + 1 and every index in 0..bodies.size {
    0 <= @starts[index] <= @starts[index + 1] <= @all.size
      and lists_all(@all[@starts[index]..@starts[index + 1]], bodies, index)
  }
}

pub spec fn lists_all(found: [Neighbor], bodies: [Body], index: Int) -> Bool {
  every other in 0..bodies.size {
    if 0 <= index < bodies.size and other != index and bodies[index].could_meet(bodies[other]) {
      any near in found { near.index == other }
    }
  }
}

pub fn Neighbors.find(bodies: [Body]) -> Neighbors {
  proved require every body in bodies { body.radius >= 1 }
  claim result.cover(bodies)

  var starts: List<Size> = [0], all = List<Neighbor>()
  largest = bodies.max_by(body => body.radius) else return Neighbors { starts, all }
  band_height = neighbor_distance(largest, largest)
  entries = filed(bodies, band_height)
  var found = List<Neighbor>()
  for index, body in bodies {
    invariant starts.size == index + 1 and starts[index] == all.size
    invariant every done in 0..index {
      0 <= starts[done] <= starts[done + 1] <= all.size
        and lists_all(all[starts[done]..starts[done + 1]], bodies, done)
    }

    found.clear()
    range = neighbor_distance(body, largest)
    own_band = body.center.y.floor_div(band_height)
    prove every other in bodies {
      if body.could_meet(other) {
        own_band - 1 <= other.center.y.floor_div(band_height) <= own_band + 1
          and -range <= other.center.x - body.center.x <= range
      }
    } by {
      bands_adjoin(body.center.y, other.center.y, band_height)
    }

    for band in own_band - 1..own_band + 2 {
      invariant every other in 0..bodies.size {
        if other != index
            and body.could_meet(bodies[other])
            and bodies[other].center.y.floor_div(band_height) < band {
          any near in found { near.index == other }
        }
      }

      add_from_band(edit found, bodies, index, entries, band, range)
    }

    found.sort_by(neighbor => neighbor.gap)
    all.extend(found)
    starts.push(all.size)
  }

  Neighbors { starts, all }
}

proof fn bands_adjoin(y: Int, other: Int, height: Int) {
  require -height <= other - y <= height, height >= 1
  claim -1 <= other.floor_div(height) - y.floor_div(height) <= 1
}

spec fn is_sorted(entries: [Entry]) -> Bool {
  every later in 0..entries.size {
    every earlier in 0..later {
      entries[earlier].band < entries[later].band
        or entries[earlier].band == entries[later].band and entries[earlier].x <= entries[later].x
    }
  }
}

// Returns an entry for each body, band by band and from left to right.
fn filed(bodies: [Body], band_height: Int) -> List<Entry> {
  require band_height >= 1
  claim is_sorted(result)
  claim every index, body in bodies {
    any entry in result {
      entry.index == index
        and entry.x == body.center.x
        and entry.band == body.center.y.floor_div(band_height)
    }
  }

  var entries = List.filled_by(bodies.size, index => {
    Entry { band: bodies[index].center.y.floor_div(band_height), x: bodies[index].center.x, index }
  })

  entries.sort_by(entry => (entry.band, entry.x))
  entries
}

// Adds a body's neighbors that are in one band, and at most `range` to its left or right.
fn add_from_band(
  edit found: List<Neighbor>,
  bodies: [Body],
  index: Size,
  entries: [Entry],
  band: Int,
  range: Int,
) {
  proved require is_sorted(entries) and index < bodies.size
  claim (old found).is_prefix_of(found)
  claim every entry in entries {
    if entry.band == band
        and entry.index != index
        and entry.index < bodies.size
        and -range <= entry.x - bodies[index].center.x <= range
        and bodies[index].could_meet(bodies[entry.index]) {
      any near in found { near.index == entry.index }
    }
  }

  body = bodies[index]
  first = entries.partition_point(entry => (entry.band, entry.x) < (band, body.center.x - range))

  // The entries are sorted, so those before `first` are just the ones that are above or too far
  // left.
  prove if first < entries.size {
    entries[first].band > band
      or entries[first].band == band and entries[first].x >= body.center.x - range
  }

  prove if first > 0 {
    entries[first - 1].band < band
      or entries[first - 1].band == band and entries[first - 1].x < body.center.x - range
  }

  prove every at in 0..entries.size {
    (at < first)
      == (entries[at].band < band
        or entries[at].band == band and entries[at].x < body.center.x - range)
  }

  for at in first..entries.size {
    invariant (old found).is_prefix_of(found)

    entry = entries[at]
    if entry.band != band or entry.x > body.center.x + range { break }
    if entry.index != index and is_near(body, bodies[entry.index]) {
      found.push(Neighbor { index: entry.index, gap: body.gap(bodies[entry.index]) })
    }
  }
}

// Returns the neighbors of a body, nearest first.
pub fn Neighbors.of(self, index: Size) -> [Neighbor] { @all[@starts[index]..@starts[index + 1]] }

fn neighbor_distance(a: Body, b: Body) -> Int { (1 + reach_in_radii) * (a.radius + b.radius) }

fn is_near(a: Body, b: Body) -> Bool {
  claim if a.could_meet(b) { result }

  (dx, dy) = (a.center.x - b.center.x, a.center.y - b.center.y)
  limit = neighbor_distance(a, b)
  prove if a.could_meet(b) { dx * dx + dy * dy <= limit * limit } by {
    // Each square is at most 4 times that of the radii together, and the limit's is 9 times.
    geometry.squares_keep_order(dx, 2 * (a.radius + b.radius))
    geometry.squares_keep_order(dy, 2 * (a.radius + b.radius))
  }

  dx * dx + dy * dy <= limit * limit
}
