// Floors for tests, drawn with # for a wall.

import random
import ./floor { Floor }

pub data Drawing { width: Size, height: Size, cells: List<u8> }

pub fn Drawing.of(text: Str) -> Drawing {
  rows = text.lines()
  cells = rows.flat_map(row => row.bytes.map(mark => u8(Int(mark == '#'))))
  Drawing { width: rows[0].size, height: rows.size, cells }
}

pub fn Drawing.open(width: Size, height: Size) -> Drawing {
  Drawing { width, height, cells: List.filled(width * height, u8(0)) }
}

// Returns a floor of 64 by 21 cells, with a wall down column 32 but for the rows in `gaps`.
pub fn Drawing.hall(gaps: [Int]) -> Drawing {
  cells = List.filled_by(64 * 21, at => u8(Int(at % 64 == 32 and not gaps.has(at / 64))))
  Drawing { width: 64, height: 21, cells }
}

// Returns a floor on which each cell is a wall with the given chance.
pub fn Drawing.scattered(edit rng: random.Rng, width: Size, height: Size, chance: F64) -> Drawing {
  Drawing { width, height, cells: List.filled_by(width * height, _ => u8(Int(rng.chance(chance)))) }
}

// Returns the floor with each cell made into a square of `scale` cells a side.
pub fn Drawing.enlarged(self, scale: Size) -> Drawing {
  (width, height) = (@width * scale, @height * scale)
  cells =
    List.filled_by(width * height, at => @cells[at / width / scale * @width + at % width / scale])
  Drawing { width, height, cells }
}

pub fn Drawing.floor(self) -> Floor { Floor.new(@width, @height, @cells) }

pub fn Drawing.has_no_wall(self, x: Int, y: Int, width: Int, height: Int) -> Bool {
  if x < 0 or y < 0 or x + width > @width or y + height > @height { return false }
  for row in y..y + height {
    if @cells[row * @width + x..][..width].has(1) { return false }
  }

  true
}
