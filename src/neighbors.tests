import random
import ./geometry { Point }

test "neighbors are those that comparing every pair finds, nearest first" (seed: u32) {
  var rng = random.new(seed)
  bodies = List.filled_by(rng.below(30), _ => {
    Body { center: Point { x: rng.below(200), y: rng.below(200) }, radius: rng.between(1, 12) }
  })

  neighbors = Neighbors.find(bodies)
  for index, body in bodies {
    var expected = List<Int>()
    for other_index, other in bodies {
      squared = (body.center.x - other.center.x).pow(2) + (body.center.y - other.center.y).pow(2)
      if other_index != index and squared <= (3 * (body.radius + other.radius)).pow(2) {
        expected.push(other_index)
      }
    }

    expect neighbors.of(index).map(neighbor => Int(neighbor.index)).sorted() == expected
    gaps = neighbors.of(index).map(neighbor => neighbor.gap)
    for at in 1..gaps.size { expect gaps[at - 1] <= gaps[at] }
  }
}
