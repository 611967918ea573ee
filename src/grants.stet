// Decides whose turn it is at one passage. A quota can be any size, so only this module does sums
// with one, and they're proved not to overflow.

import ./crossings { Direction }

// A passage is given to one direction at a time. `admitted` counts those let in during this turn,
// up to the quota. Past that, it makes no difference how many there were.
pub type Grant { pub readonly direction: Direction, pub readonly admitted: Int = 0 }
  where admitted >= 0

Grant is Equal

pub fn Grant.new(direction: Direction) -> Grant { Grant { direction } }

pub fn Grant.count(edit self, admissions: Int, quota: Int) {
  require admissions >= 0, quota >= 1
  claim never panics
  claim @admitted == min(old @admitted + admissions, quota) and @direction == old @direction

  @admitted += min(admissions, quota - @admitted)
}

// Nobody more will be let in while anyone waits opposite.
pub fn Grant.use_up(edit self, quota: Int) {
  require quota >= 1

  @admitted = quota
}

// A walker that's waiting to be let in.
pub data Request { walker: Size, direction: Direction }

pub spec fn are_distinct(requests: [Request]) -> Bool {
  every later in 0..requests.size {
    every earlier in 0..later { requests[earlier].walker != requests[later].walker }
  }
}

// Returns the requests to admit now, and passes the grant on if its turn is over. `requests` has
// those that there's room for, with the longest wait first. `is_in_use` says whether anyone who was
// admitted has yet to leave.
pub fn Grant.admit(edit self, requests: [Request], is_in_use: Bool, quota: Int) -> List<Request> {
  require quota >= 1
  claim never panics

  // Everyone admitted asked for the grant's direction, which stays while the passage is in use.
  claim every request in result { requests.has(request) and request.direction == @direction }
  claim if are_distinct(requests) { are_distinct(result) }
  claim if is_in_use { @direction == old @direction }

  // Each admission is counted, and none is past the quota if anyone waits opposite.
  claim @admitted
    == min(result.size + if @direction == old @direction { old @admitted } else { 0 }, quota)
  claim if @is_opposed(requests) and result.size > 0 {
    result.size + (if @direction == old @direction { old @admitted } else { 0 }) <= quota
  }

  // A grant that's used up passes to the longest wait opposite, as soon as the passage is clear.
  claim if old @admitted >= quota and not is_in_use {
    if requests.first_where(request => request.direction != old @direction) is some(rival) {
      @direction == rival.direction
    }
  }

  // Nobody is kept out of a passage that's standing empty, or that nobody wants the other way.
  claim if not is_in_use and requests.size > 0 { result.size > 0 }
  claim if not @is_opposed(requests) { result.size == requests.size }

  is_over = @admitted >= quota or not requests.any(request => request.direction == @direction)
  if is_over and not is_in_use and @first_opposite(requests) is some(rival) {
    self = Grant { direction: rival.direction }
  }

  var admitted = requests.filter(request => request.direction == @direction)
  if @first_opposite(requests) is not none { admitted.truncate(max(quota - @admitted, 0)) }
  @count(admitted.size, quota)
  admitted
}

spec fn Grant.is_opposed(self, requests: [Request]) -> Bool {
  any request in requests { request.direction != @direction }
}

pub fn Grant.first_opposite(self, requests: [Request]) -> Request? {
  requests.first_where(request => request.direction != @direction)
}
