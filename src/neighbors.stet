// Finds the bodies that are near each other, without comparing every pair.

import ./geometry { Body }

// `gap` is the distance between the two bodies' edges.
pub data Neighbor { index: Size, gap: F64 }

// Body i's neighbors are those from starts[i] to starts[i + 1].
pub type Neighbors { starts: List<Size>, all: List<Neighbor> }

// A body, filed under the horizontal band of the floor that it's in.
data Entry { band: Int, x: Int, index: Size }

// Two bodies are neighbors if the gap between them is at most this many times their radii together.
// Neither moves more than its radius in a step, so that covers all that could touch in one.
const reach_in_radii = 2

pub fn Neighbors.find(bodies: [Body]) -> Neighbors {
  var starts: List<Size> = [0], all = List<Neighbor>()
  largest = bodies.max_by(body => body.radius) else return Neighbors { starts, all }
  band_height = neighbor_distance(largest, largest)
  var entries = List.filled_by(bodies.size, index => {
    Entry { band: bodies[index].center.y.floor_div(band_height), x: bodies[index].center.x, index }
  })

  entries.sort_by(entry => (entry.band, entry.x))

  for index, body in bodies {
    start = all.size
    range = neighbor_distance(body, largest)
    own_band = body.center.y.floor_div(band_height)
    for band in own_band - 1..=own_band + 1 {
      first =
        entries.partition_point(entry => (entry.band, entry.x) < (band, body.center.x - range))
      for entry in entries[first..] {
        if entry.band != band or entry.x > body.center.x + range { break }
        if entry.index != index and gap_if_near(body, bodies[entry.index]) is some(gap) {
          all.push(Neighbor { index: entry.index, gap })
        }
      }
    }

    all[start..].sort_by(neighbor => neighbor.gap)
    starts.push(all.size)
  }

  Neighbors { starts, all }
}

// Returns the neighbors of a body, nearest first.
pub fn Neighbors.of(self, index: Size) -> [Neighbor] { @all[@starts[index]..@starts[index + 1]] }

fn neighbor_distance(a: Body, b: Body) -> Int { (1 + reach_in_radii) * (a.radius + b.radius) }

fn gap_if_near(a: Body, b: Body) -> F64? {
  gap = a.gap(b)
  if gap <= F64(reach_in_radii * (a.radius + b.radius)) { gap } else { none }
}
