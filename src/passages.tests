import random
import ./drawing { Drawing }

// Expects the passages that are drawn, with a letter for each.
fn expect_passages(roomy: Int, text: Str) {
  drawing = Drawing.of(text)
  floor = drawing.floor()
  passages = Passages.find(floor, roomy)
  var found = "", ids = List<PassageId>()
  for row in 0..drawing.height {
    for column in 0..drawing.width {
      cell = Cell { column, row }
      if passages.at(cell) is some(id) { ids.push_unique(id) }
      found.push_char(match passages.at(cell) {
        some(id) => Char(u8('a' + (ids.find(id) else panic("it was added"))))
        none => if floor.is_wall(cell) { '#' } else { '.' }
      })
    }

    found.add("\n")
  }

  expect found.trim() == text
}

test roomy_width {
  200 => 1
  201 => 2
  400 => 2
  500 => 3
}

test "a door is narrow only for bodies that couldn't share it" {
  expect_passages(2, """
    ....#....
    ....a....
    ....#....
    .........
    .........
    ....#....
    """)

  expect_passages(3, """
    ......#......
    ......a......
    ......#......
    ......b......
    ......b......
    ......#......
    """)
}

test "a corridor is one passage, with its bends and branches" {
  expect_passages(2, """
    ..######..
    ..aaa###..
    ..##aaaa..
    ..##a###..
    """)
}

test "a gap between two corners is a passage" {
  expect_passages(2, """
    ....#....
    ....#....
    .....a...
    ......#..
    ......#..
    """)

  expect_passages(2, """
    .....#...
    ....a#...
    ...#a....
    ...#.....
    """)
}

test "two doors in the corner of a room are one passage" {
  expect_passages(2, """
    .....#..
    .....#..
    .....#..
    ....aa..
    ####a###
    ........
    ........
    """)
}

test "a small room between two doors joins them, and a closet is left alone" {
  expect_passages(2, """
    ....#aa#....#..
    ....aaaa....b..
    ....#aa#....#..
    ....####....###
    """)
}

test "each end of a door is one mouth" {
  passages = Passages.find(Drawing.of("...#...\n.......\n.......\n...#...").floor(), 3)
  (door, row) = (try passages.at(Cell { column: 3, row: 1 }), each(1, 2))
  expect passages.mouth_in(door, Cell { column: 2, row }.block(1)) == some(0)
  expect passages.mouth_in(door, Cell { column: 4, row }.block(1)) == some(1)
  expect passages.mouth_in(door, Cell { column: each(1, 3, 5), row }.block(1)) is none
  expect passages.mouth_in(door, Cell { column: each(2, 4), row: each(0, 3) }.block(1)) is none
}

test "a cell is uncovered exactly if no open square holds it" (seed: u32) {
  var rng = random.new(seed)
  side = rng.between(1, 4)
  floor = Drawing.scattered(edit rng, 9, 8, 0.1).floor()
  uncovered = uncovered_cells(floor, side)
  for row in 0..8 {
    for column in 0..9 {
      cell = Cell { column, row }
      var is_covered = false
      for up in 0..side {
        for left in 0..side {
          if floor.is_open(cell.shifted(-left, -up).block(side)) { is_covered = true }
        }
      }

      expect uncovered.get(cell) == some(not floor.is_wall(cell) and not is_covered)
    }
  }
}

fn passages_of(text: Str) -> Passages { Passages.find(Drawing.of(text).floor(), 2) }

const gatehouse = """
  ...#....#...
  ........#...
  ...#....#...
  ...#........
  ...#....#...
  """

test "a passage stays as it was when another is shut" {
  before = passages_of(gatehouse)
  after = passages_of(gatehouse.replace("........#...", "...#....#..."))
  changes = Changes.between(before, after)
  east = try before.at(Cell { column: 8, row: 3 })
  expect after.at(Cell { column: 8, row: 3 }) == some(east) and not changes.has(east)
  expect changes.has(try before.at(Cell { column: 3, row: 1 }))
}

test "a passage has changed if only a mouth has" {
  (wide, narrow) =
    (passages_of(gatehouse), passages_of(gatehouse.replace("...#........", "...#.....#..")))
  changes = if each(true, false) {
    Changes.between(wide, narrow)
  } else {
    Changes.between(narrow, wide)
  }

  expect changes.has(try wide.at(Cell { column: 8, row: 3 }))
  expect not changes.has(try wide.at(Cell { column: 3, row: 1 }))
}

test "a passage that grows has turned into the longer one" {
  (before, after) =
    (passages_of("....#..\n.......\n....#.."), passages_of("...##..\n.......\n...##.."))
  (door, alley) =
    (try before.at(Cell { column: 4, row: 1 }), try after.at(Cell { column: 4, row: 1 }))
  changes = Changes.between(before, after)
  expect changes.has(door) and changes.has(alley)
  expect changes.has_turned(door, alley) and not changes.has_turned(alley, door)
}
