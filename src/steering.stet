// Picks velocities that avoid neighbors. These are only proposals, and moves.stet decides.
//
// Walkers choose one at a time, by right of way. Each tries to steer around those who have yet to
// choose, but must keep its distance from those who have. A walker that's being crowded chooses
// next, whatever its own rank, so that it can crowd others in turn. Pressure thus spreads outward
// from whoever has the right of way, and a crowd opens up where it would otherwise lock solid.

import math { tau }
import ./geometry { Body, Point, Vector }
import ./neighbors { Neighbors }

// What steering knows about a walker. `velocity` is its last step's, and `wish` is what it would
// take if it were alone.
pub data Mover { body: Body, speed: Int, velocity: Vector, wish: Vector }

// The places that a walker could go in this step, best first.
pub data Proposal { index: Size, targets: List<Point> }

// Only the nearest neighbors are steered around, since they hide the rest.
const watched_neighbors = 8

// The gap that two walkers like to keep, as a share of their radii together.
const personal_space = 0.3

// Standing still against one's wish costs 1, and the other costs are scaled to that.

// The cost of heading for a collision at full speed. It's low enough that a walker still presses
// on.
const collision_cost = 1.0

// The cost of closing too fast on someone who has the right of way.
const intrusion_cost = 10.0

// The cost of changing velocity, which keeps a walker from dithering between two ways round.
const inertia = 0.15

// The cost of veering left, so that two who meet head on both keep to their right.
const left_bias = 0.05

// Sixteen directions at full speed, and eight at half.
const samples: List<Vector> = ring(16, 1.0) + ring(8, 0.5)

fn ring(count: Size, length: F64) -> List<Vector> {
  List.filled_by(count, index => {
    angle = tau * F64(index) / F64(count)
    Vector { x: angle.cos(), y: angle.sin() } * length
  })
}

// Returns a proposal for each walker, in the order that they chose. `order` lists the walkers by
// right of way, and `is_allowed` says whether one may go straight to a point, other walkers aside.
pub fn propose(
  movers: [Mover],
  order: [Size],
  neighbors: Neighbors,
  is_allowed: fn(Size, Point) -> Bool,
) -> List<Proposal> {
  var chosen: List<Vector?> = List.filled(movers.size, none)
  var is_queued = List.filled(movers.size, false)
  var proposals = List<Proposal>(), queue = Deque<Size>()
  for leader in order {
    if is_queued[leader] { continue }
    is_queued[leader] = true
    queue.push_back(leader)
    while queue.pop_front() is some(index) {
      mover = movers[index]
      watched = neighbors.of(index).first_items(watched_neighbors)
      obstacles = watched.map(near => Obstacle.new(mover, movers[near.index], chosen[near.index]))
      targets = best_targets(mover, obstacles, target => is_allowed(index, target))
      velocity = mover.body.center.offset_to(targets.first() else mover.body.center)
      chosen[index] = velocity
      proposals.push(Proposal { index, targets })
      for near in watched {
        if is_queued[near.index] { continue }
        if Obstacle.new(movers[near.index], mover, velocity).intrusion(Vector.zero()) > 0.0 {
          is_queued[near.index] = true
          queue.push_back(near.index)
        }
      }
    }
  }

  proposals
}

// Returns the targets from the cheapest that's allowed. The rest are seldom needed, so they aren't
// tested.
fn best_targets(mover: Mover, obstacles: [Obstacle], is_allowed: fn(Point) -> Bool) -> List<Point> {
  wish = mover.wish

  // The wish's two components slide along a wall, and land exactly in line with a tight door.
  var velocities: List<Vector> = [
    wish,
    wish * 0.5,
    Vector { x: wish.x, y: 0.0 },
    Vector { x: 0.0, y: wish.y },
    Vector.zero(),
  ]

  if not obstacles.is_empty() {
    velocities.reserve(1 + samples.size)
    velocities.push(least_deviation(mover, obstacles))
    for sample in samples { velocities.push(sample * F64(mover.speed)) }
  }

  var rated = velocities.map(velocity => (cost(mover, velocity, obstacles), velocity))
  rated.sort_by(choice => choice.0)
  var targets = rated.map(choice => mover.body.center.moved(choice.1))
  targets.remove_range(0, targets.find_where(is_allowed) else targets.size)
  targets
}

// Returns the wish, bent just enough to keep clear of those who have the right of way.
fn least_deviation(mover: Mover, obstacles: [Obstacle]) -> Vector {
  var velocity = mover.wish
  for _ in 0..3 {
    for obstacle in obstacles {
      velocity -= obstacle.direction * obstacle.intrusion(velocity)
    }
  }

  at_most(velocity, mover.speed)
}

pub fn at_most(velocity: Vector, speed: Int) -> Vector {
  length = velocity.length()
  if length <= F64(speed) { velocity } else { velocity * (F64(speed) / length) }
}

fn cost(mover: Mover, velocity: Vector, obstacles: [Obstacle]) -> F64 {
  speed = F64(mover.speed)
  var effort = (velocity - mover.wish).length_squared()
    + inertia * (velocity - mover.velocity).length_squared()
    + left_bias * max(velocity.cross(mover.wish), 0.0)

  var threat = 0.0
  for obstacle in obstacles {
    effort += intrusion_cost * obstacle.intrusion(velocity).powi(2)
    threat = max(threat, obstacle.threat(velocity, speed))
  }

  effort / (speed * speed) + collision_cost * threat
}

// A neighbor as a walker sees it. `contact` is the distance between their centers when they touch.
// `max_closing` is the fastest that the walker should close on it, if it has the right of way.
data Obstacle {
  direction: Vector,
  distance: F64,
  contact: F64,
  velocity: Vector,
  max_closing: F64?,
}

fn Obstacle.new(mover: Mover, other: Mover, chosen: Vector?) -> Obstacle {
  offset = mover.body.center.offset_to(other.body.center)
  distance = offset.length()
  contact = F64(mover.body.radius + other.body.radius)
  space = personal_space * contact

  // Within its personal space this is negative, and a walker that's touched backs off at half
  // speed.
  max_closing = (distance - contact - space) * min(0.5 * F64(mover.speed) / space, 1.0)
  Obstacle {
    direction: offset / distance,
    distance,
    contact,
    velocity: chosen else other.velocity,
    max_closing: if chosen is none { none } else { max_closing },
  }
}

// Returns how much too fast a walker at this velocity closes on the obstacle.
fn Obstacle.intrusion(self, velocity: Vector) -> F64 {
  limit = @max_closing else return 0.0
  max((velocity - @velocity).dot(@direction) - limit, 0.0)
}

// Returns how hard a walker at this velocity would hit the obstacle, as a share of its full speed,
// discounted by how far it could walk before then.
fn Obstacle.threat(self, velocity: Vector, speed: F64) -> F64 {
  closing = velocity - @velocity
  approach = closing.dot(@direction) * @distance
  if approach <= 0.0 { return 0.0 }

  clearance = max(@distance * @distance - @contact * @contact, 0.0)
  discriminant = approach * approach - closing.length_squared() * clearance
  if discriminant <= 0.0 { return 0.0 }

  root = discriminant.sqrt()
  steps_to_contact = clearance / (approach + root)
  root / (speed * (@contact + 2.0 * steps_to_contact * speed))
}
