// Sets of points with one bit for each, which are compared 64 points at a time. They hold the tiles
// of a room, or those that are blocked.

import ./geometry { Area, Point }

// Each row starts a new word, and its leftmost point is that word's lowest bit. The bits past the
// end of a row are 0.
pub type Bitmap { pub readonly area: Area, words_per_row: Size, words: List<u64> }

// Makes the smallest bitmap that holds these points.
pub fn Bitmap.of(points: [Point]) -> Bitmap {
  area = Area.around(points, point => Area.sized(point, 1, 1))
  words_per_row = area.width().ceil_div(64)
  var words = List.filled(words_per_row * area.height(), u64(0))
  for point in points {
    column = point.x - area.left
    words[(point.y - area.top) * words_per_row + column / 64] |= u64(1) << (column % 64)
  }

  Bitmap { area, words_per_row, words }
}

// Returns the 64 points that start at (x, y) and run east. x can't be east of the area's left side,
// or a whole word to the west of it.
pub fn Bitmap.row(self, x: Int, y: Int) -> u64 {
  if @area.top <= y < @area.bottom { @window(@area.left, y) <<% (@area.left - x) } else { 0 }
}

// The same, from any point at all.
pub inline fn Bitmap.word_at(self, x: Int, y: Int) -> u64 {
  if not (@area.top <= y < @area.bottom and @area.left - 64 < x < @area.right) { return 0 }
  if x < @area.left { @row(x, y) } else { @window(x, y) }
}

// Whether this shares a point with another bitmap that's been moved by `shift`.
pub fn Bitmap.meets(self, other: Bitmap, shift: Point) -> Bool {
  common = @area.intersection(other.area.moved(shift))
  for x in common.left..common.right by 64 {
    for y in common.top..common.bottom {
      if (@window(x, y) & other.window(x - shift.x, y - shift.y)) != 0 { return true }
    }
  }

  false
}

// Returns the 64 points that start at (x, y), which has to be in the area, and run east.
inline fn Bitmap.window(self, x: Int, y: Int) -> u64 {
  column = x - @area.left
  row = y - @area.top
  if @words_per_row == 1 { return @words[row] >> column }

  word = column / 64
  skipped = column % 64
  at = row * @words_per_row + word
  if skipped == 0 or word + 1 == @words_per_row { return @words[at] >> skipped }
  (@words[at] >> skipped) | (@words[at + 1] <<% (64 - skipped))
}
