// Bitmaps of the offsets at which two poses join, and their intersection.
//
// Two large rooms with a few doors join at only a few offsets, which lie far apart. Nearly every
// row of their bitmap is empty, and going through those would take far longer than the effort that
// it's charged. So only the other rows are kept.

import ./bits { each_bit, first_bits }
import ./charges
import ./geometry { Area, Point }

// The words start with two for every 64 rows: one with a bit for each row that's kept, and one that
// counts those kept before them. Then come the first 64 points of each row that's kept, then their
// next 64, and so on.
pub type Offsets { pub readonly area: Area, row_count: Size, words: List<u64> }

// A bitmap, by its position in a list, and how far it's moved.
pub data Layer { bitmap: Size, shift: Point }

// Makes the smallest bitmap that holds these points.
pub fn Offsets.of(points: [Point]) -> Offsets {
  area = Area.around(points, point => Area.sized(point, 1, 1))
  (index_size, words_per_row) = (2 * area.height().ceil_div(64), area.width().ceil_div(64))
  var words = List<u64>(), row_count = 0
  words.reserve(index_size + min(points.size, area.height()) * words_per_row)
  words.grow_by(index_size, 0)
  for point in points {
    row = point.y - area.top
    words[2 * (row >> 6)] |= u64(1) << (row & 63)
  }

  for at in 0..index_size by 2 {
    words[at + 1] = u64(row_count)
    row_count += words[at].count_ones()
  }

  words.grow_by(row_count * words_per_row, 0)
  var offsets = Offsets { area, row_count, words }
  for point in points {
    column = point.x - area.left
    at = index_size + (column >> 6) * row_count + offsets.count_above(point.y)
    offsets.words[at] |= u64(1) << (column & 63)
  }

  offsets
}

pub fn Offsets.is_empty(self) -> Bool { @words.is_empty() }

// Adds the points that are in every layer to `found`, and returns the effort that it took.
pub fn intersect(bitmaps: [Offsets], layers: [Layer], edit found: List<Point>) -> Int {
  require not layers.is_empty()

  common = common_area_of(bitmaps, layers)
  if common.is_empty() { return 0 }

  word_count = each_common_point(bitmaps, layers, common, point => found.push(point))
  charges.intersection(common, layers.size, word_count)
}

// The area that every layer covers.
pub inline fn common_area_of(bitmaps: [Offsets], layers: [Layer]) -> Area {
  var common = bitmaps[layers[0].bitmap].area.moved(layers[0].shift)
  for layer in layers[1..] {
    common = common.intersection(bitmaps[layer.bitmap].area.moved(layer.shift))
  }

  common
}

// Visits the points that are in every layer, and in an area that they all cover. Returns how many
// of the first layer's words had a bit set.
pub inline fn each_common_point(
  bitmaps: [Offsets],
  layers: [Layer],
  common: Area,
  visit: fn(Point),
) -> Int {
  if layers is [only] {
    return bitmaps[only.bitmap].each_point(only.shift, common, visit)
  }

  (first, second) = (bitmaps[layers[0].bitmap], bitmaps[layers[1].bitmap])
  (own_shift, other_shift) = (layers[0].shift, layers[1].shift)
  var word_count = 0
  for x in common.left..common.right by 64 {
    inside = first_bits(common.right - x)
    (own, other) = (first.strip(x - own_shift.x), second.strip(x - other_shift.x))
    for top in common.top..common.bottom by 64 {
      own_rows = first.kept_from(top - own_shift.y) & first_bits(common.bottom - top)
      other_rows = second.kept_from(top - other_shift.y)
      own_start = first.count_above(top - own_shift.y)
      other_start = second.count_above(top - other_shift.y)
      word_count += own.count_set(own_start, own_start + own_rows.count_ones())

      each_bit(own_rows & other_rows, row => {
        above = first_bits(row)
        var bits = inside
          & own.word(own_start + (own_rows & above).count_ones())
          & other.word(other_start + (other_rows & above).count_ones())
        if bits == 0 { return }

        y = top + row
        for layer in layers[2..] {
          bits &= bitmaps[layer.bitmap].word_at(x - layer.shift.x, y - layer.shift.y)
        }

        each_bit(bits, column => visit(Point { x: x + column, y }))
      })
    }
  }

  word_count
}

// The same for one layer.
inline fn Offsets.each_point(self, shift: Point, area: Area, visit: fn(Point)) -> Int {
  var word_count = 0
  for x in area.left..area.right by 64 {
    (inside, strip) = (first_bits(area.right - x), @strip(x - shift.x))
    var at = @count_above(area.top - shift.y)
    for top in area.top..area.bottom by 64 {
      each_bit(@kept_from(top - shift.y) & first_bits(area.bottom - top), row => {
        bits = strip.word(at)
        at += 1
        word_count += Int(bits != 0)
        each_bit(bits & inside, column => visit(Point { x: x + column, y: top + row }))
      })
    }
  }

  word_count
}

// Returns a bit for each row that's kept, of the 64 that start at y.
inline fn Offsets.kept_from(self, y: Int) -> u64 {
  row = y - @area.top
  (at, skipped) = (2 * (row >> 6), row & 63)
  next = if (row | 63) + 1 < @area.height() { @words[at + 2] } else { 0 }
  (@words[at] >> skipped) | ((next <<% 1) <<% (63 - skipped))
}

// Counts the rows that are kept above y.
inline fn Offsets.count_above(self, y: Int) -> Int {
  row = y - @area.top
  at = 2 * (row >> 6)
  Int(@words[at + 1]) + (@words[at] & first_bits(row & 63)).count_ones()
}

// Returns the 64 points that start at (x, y), which has to be in the area, and run east.
fn Offsets.word_at(self, x: Int, y: Int) -> u64 {
  if (@kept_from(y) & 1) == 0 { 0 } else { @strip(x).word(@count_above(y)) }
}

// The 64 points that run east from some column, in each row that's kept. They start in one word and
// end in the next, and the mask has the bits of that which are wanted.
data Strip { west: [u64], east: [u64], skipped: Int, east_mask: u64 }

inline fn Offsets.strip(self, x: Int) -> Strip {
  column = x - @area.left
  start = 2 * @area.height().ceil_div(64) + (column >> 6) * @row_count
  (west, skipped) = (@words[start..][..@row_count], column & 63)
  if start + @row_count == @words.size { return Strip { west, east: west, skipped, east_mask: 0 } }
  Strip {
    west,
    east: @words[start + @row_count..][..@row_count],
    skipped,
    east_mask: first_bits(skipped),
  }
}

inline fn Strip.word(self, row: Int) -> u64 {
  (@west[row] >> (@skipped & 63)) | ((@east[row] & @east_mask) <<% ((64 - @skipped) & 63))
}

// Counts those of some rows that have any point.
inline fn Strip.count_set(self, start: Int, end: Int) -> Int {
  var count = 0
  for row in start..end { count += Int(@word(row) != 0) }
  count
}
