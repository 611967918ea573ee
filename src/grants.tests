const east = Direction.out_by(0)
const west = Direction.out_by(1)
const south = Direction.out_by(2)

// Walker i asks for the i-th direction, and the quota is 2.
fn Grant.admits(edit self, directions: [Direction], is_in_use: Bool) -> List<Int> {
  requests =
    List.filled_by(directions.size, walker => Request { walker, direction: directions[walker] })
  @admit(requests, is_in_use, 2).map(request => Int(request.walker))
}

test "with nobody opposite, a grant admits past its quota" {
  var grant = Grant { direction: east }
  expect grant.admits([east, east, east], each(true, false)) == [0, 1, 2]
  expect grant.admits([east, west], true) == []
}

test "with someone opposite, a grant stops at its quota, and passes on once the passage is clear" {
  var grant = Grant { direction: east }
  expect grant.admits([west, east], false) == [1]
  expect grant.admits([west, east, east], true) == [1]
  expect grant.admits([west, east], true) == [] and grant.direction == east
  expect grant.admits([east, west], false) == [1]
    and grant == Grant { direction: west, admitted: 1 }
}

test "a grant that nobody else wants passes on early" {
  var grant = Grant { direction: east, admitted: 1 }
  expect grant.admits([west], true) == []
  expect grant.admits([west], false) == [0]
}

test "of several other directions, the one that has waited longest is next" {
  var grant = Grant { direction: east, admitted: 2 }
  expect grant.admits([east, south, west, south, south], false) == [1, 3]
}
