// Decides whose turn it is at one passage.

import ./crossings { Direction }

// A passage is given to one direction at a time. `admitted` counts those let in during this turn.
pub data Grant { direction: Direction, admitted: Size = 0 }

// A walker that's waiting to be let in.
pub data Request { walker: Size, direction: Direction }

// Returns the requests to admit now, and passes the grant on if its turn is over. `requests` has
// the longest wait first. `is_in_use` says whether anyone who was admitted has yet to leave.
pub fn Grant.admit(edit self, requests: [Request], is_in_use: Bool, quota: Int) -> List<Request> {
  require quota >= 1

  is_over = @admitted >= quota or not requests.any(request => request.direction == @direction)
  if is_over and not is_in_use and @first_opposite(requests) is some(rival) {
    self = Grant { direction: rival.direction }
  }

  var admitted = requests.filter(request => request.direction == @direction)
  if @first_opposite(requests) is not none { admitted.truncate(max(quota - @admitted, 0)) }
  @admitted += admitted.size
  admitted
}

pub fn Grant.first_opposite(self, requests: [Request]) -> Request? {
  requests.first_where(request => request.direction != @direction)
}
