// The bitmaps of the offsets at which one shape joins each shape that it can be connected to.
//
// An offset is given as the place of the partner's south-east tile, counted from the anchor's
// north-west one. So it's from 0 to 126, and the whole bitmap turns just as a drawing does. That
// lets one bitmap serve all the pairs of poses that differ only by turning both rooms together.
//
// A bitmap has about one bit set in a hundred, and the search mostly wants to go through those. So
// they're also listed for each pair of poses, as bytes that vector instructions can load.

import ./charges
import ./figure { Figure }
import ./geometry { Area, Orientation, Point, orientation_count, origin }

// A shape in all eight orientations, by their index, and the indexes of those that are its poses.
pub data Family {
  figures: List<Figure>,
  poses: List<Int>,
  // Each orientation's position in `poses`.
  numbers: [u8?; orientation_count],

  // The poses' sizes, and the four sides of each block of each pair, for a vector to look up.
  widths: ByTag,
  heights: ByTag,
  pair_sides: List<[ByTag; 8]>,
}

pub type ByTag = [u8; 16]

// Takes a shape's figure as it was drawn, and its poses' orientations.
pub fn Family.new(drawn: Figure, take poses: List<Int>) -> Family {
  figures = List.filled_by(orientation_count, index => drawn.turned(Orientation.at(index)))
  var widths = [u8(0); 16], heights = widths
  var pair_sides = List.filled(drawn.pairs.size, [[u8(0); 16]; 8])
  for tag in 0..2 * poses.size {
    figure = figures[poses[tag >> 1]]
    (widths[tag], heights[tag]) = (u8(figure.width), u8(figure.height))
    for index, [a, b] in figure.pairs {
      for i, side in [a.left, a.top, a.right, a.bottom, b.left, b.top, b.right, b.bottom] {
        pair_sides[index][i][tag] = side
      }
    }
  }

  var numbers: [u8?; orientation_count] = [none; orientation_count]
  for number, turn in poses { numbers[turn] = u8(number) }

  Family { figures, poses, numbers, widths, heights, pair_sides }
}

pub data Page {
  // The position of each shape among this one's partners.
  columns: List<u16> = [],
  partner_count: Int = 0,

  // A row for each pose and partner.
  rows: List<Row> = [],
  // A vector can reach past either end of a row, so there's one's worth to spare on each side.
  bytes: List<u8> = [],

  // The most effort that intersecting any of the rows with another anchor's can take.
  most_shared_effort: Int = 0,
  has_wide_row: Bool = false,

  // Where the bitmap starts in `bits`, for each partner and orientation of it. Of two shapes, only
  // the earlier has their bitmaps.
  bitmap_starts: List<u32> = [],
  bits: List<u64> = [],
}

// The offsets from one pose to each pose of a partner. They're in the order in which `intersect`
// finds a bitmap's points: by pose, by strip of 64 columns, by y and by x. The page's bytes have
// all their x's, then their y's, and then their tags.
pub data Row {
  start: u32 = 0,
  count: u32 = 0,
  // What the search is charged for listing them all.
  effort: u32 = 0,
  // Whether any pose's offsets need more than one strip.
  is_wide: Bool = false,
  pose_count: u8,

  // The smallest area that holds each pose's offsets. The ends have their bits flipped, so that
  // `max` intersects two areas on every side.
  starts: Sides = [255; 16],
  ends: Sides = [255; 16],
}

// An x for each of 8 poses, and then a y for each.
pub type Sides = [u8; 16]

// A tag is twice the partner's pose, plus this if the offset is the last of its word of the bitmap.
pub const ends_word: u8 = 1

pub fn Row.area(self, pose: Int) -> Area {
  (left, top) = (@starts[pose], @starts[8 + pose])
  Area { left, top, right: max(left, ~@ends[pose]), bottom: max(top, ~@ends[8 + pose]) }
}

pub inline fn Page.row(self, pose: Int, partner: Int) -> read Row {
  @rows[pose * @partner_count + @columns[partner]]
}

// A page is too large for the cache, so a row is asked for this many turns before it's read, and
// its bytes, which can only be found once it has arrived, this many.
pub const row_lead = 5
pub const bytes_lead = 3

pub inline fn Page.prefetch_row(self, pose: Int, partners: [Int], position: Int) {
  partner = partners.get(position) else return
  @rows.prefetch(pose * @partner_count + @columns[partner])
}

pub inline fn Page.prefetch_bytes(self, pose: Int, partners: [Int], position: Int) {
  row = @row(pose, partners.get(position) else return)
  for line in 0..6 {
    @bytes.prefetch(Int(row.start) + min(64 * line, 3 * Int(row.count)))
  }
}

// What the search is charged for listing a row's offsets, up to the end of the pose of one of them.
pub inline fn Page.effort_through(self, row: Row, index: Int) -> Int {
  tags = @bytes[row.start + 2 * row.count..][..row.count]
  last_tag = tags[index] | ends_word
  var effort = 0
  for pose in 0..=last_tag >> 1 { effort += scan_effort(row.area(pose)) }

  for tag in tags {
    charge = charges.found_offset + charges.set_word * (tag & ends_word)
    effort += if tag <= last_tag { charge } else { 0 }
  }

  effort
}

// The effort of going through one bitmap, apart from its offsets and the words that have them.
pub inline fn scan_effort(area: Area) -> Int { charges.bitmap_look + charges.scan(area) }

// Returns the position in `bits` of an offset from this shape to itself or a later one, in these
// orientations. The size is the bitmap's, once it's turned.
pub inline fn Page.bit(
  self,
  own: Int,
  partner: Int,
  partners: Int,
  offset: Point,
  width: Int,
  height: Int,
) -> Int {
  // It's the bit of the bitmap as it was drawn, row by row, that turning brings to this offset.
  spec drawn = Orientation.at(own).size(width, height)
  spec at = Orientation.at(own).undo(offset, drawn.0, drawn.1)
  claim result
    == 64 * @bitmap_starts[@columns[partner] * orientation_count + seen_from[own][partners]]
      + at.y * drawn.0
      + at.x

  slot = Int(@columns[partner]) * orientation_count + seen_from[own][partners]
  way = ways_back[own]
  x = offset.x + way.flips_x * (width - 1 - 2 * offset.x)
  y = offset.y + way.flips_y * (height - 1 - 2 * offset.y)
  (along_rows, along_columns) = (y * width + x, x * height + y)
  64 * Int(@bitmap_starts[slot]) + along_rows + way.swaps * (along_columns - along_rows)
}

// An orientation is undone by flipping the axes and then swapping them. These are 0 or 1, and are
// multiplied in, because a branch on them would go either way at random.
data WayBack { flips_x: u8, flips_y: u8, swaps: u8 }

const ways_back: List<WayBack> = List.filled_by(orientation_count, index => {
  orientation = Orientation.at(index)
  corner = orientation.apply(origin, 2, 2)
  WayBack { flips_x: u8(corner.x), flips_y: u8(corner.y), swaps: u8(orientation.quarter_turns % 2) }
})

// seen_from[a][b] is the orientation that a room in orientation b has when the floor is turned so
// that a room in orientation a is as it was drawn.
pub const seen_from = relative_orientations()

fn relative_orientations() -> [[u8; orientation_count]; orientation_count] {
  var table = [[u8(0); orientation_count]; orientation_count]
  probe = Point { x: 1, y: 2 }
  for a in 0..orientation_count {
    for b in 0..orientation_count {
      wanted = Orientation.at(a).undo(Orientation.at(b).apply(probe, 1, 1), 1, 1)
      while Orientation.at(table[a][b]).apply(probe, 1, 1) != wanted { table[a][b] += 1 }
    }
  }

  table
}
