// The bitmaps of the offsets at which one shape joins each shape that it can be connected to.
//
// An offset is given as the place of the partner's south-east tile, counted from the anchor's
// north-west one. So it's from 0 to 126, and the whole bitmap turns just as a drawing does. That
// lets one bitmap serve all the pairs of poses that differ only by turning both rooms together.
//
// A bitmap has about one bit set in a hundred, and the search mostly wants to go through those. So
// they're also listed for each pair of poses, as bytes that vector instructions can load.

import ./figure { Clash, Figure, SmallDoor }
import ./geometry { Area, Orientation, Point, Stride, orientation_count, origin }

// A shape in all eight orientations, by their index, and the indexes of those that are its poses.
pub data Family {
  figures: List<Figure>,
  poses: List<Int>,
  // Each orientation's position in `poses`.
  numbers: [u8?; orientation_count],

  // The poses' sizes, and the four sides of each block of each pair, for a vector to look up.
  widths: ByTag,
  heights: ByTag,
  pair_sides: List<[ByTag; 8]>,
}

pub type ByTag = [u8; 16]

// Takes a shape's figure as it was drawn, and its poses' orientations.
pub fn Family.new(drawn: Figure, take poses: List<Int>) -> Family {
  figures = List.filled_by(orientation_count, index => drawn.turned(Orientation.at(index)))
  var widths = [u8(0); 16], heights = widths
  var pair_sides = List.filled(drawn.pairs.size, [[u8(0); 16]; 8])
  for tag in 0..2 * poses.size {
    figure = figures[poses[tag >> 1]]
    (widths[tag], heights[tag]) = (u8(figure.width), u8(figure.height))
    for index, [a, b] in figure.pairs {
      for i, side in [a.left, a.top, a.right, a.bottom, b.left, b.top, b.right, b.bottom] {
        pair_sides[index][i][tag] = side
      }
    }
  }

  var numbers: [u8?; orientation_count] = [none; orientation_count]
  for number, turn in poses { numbers[turn] = u8(number) }

  Family { figures, poses, numbers, widths, heights, pair_sides }
}

// A vector of bytes can reach past either end of a row, so a page has this many spare on each side.
pub const lane_count = 64

pub data Page {
  // The position of each shape among this one's partners.
  columns: List<u16> = [],
  partner_count: Int = 0,

  // A row for each pose and partner.
  rows: List<Row> = [],
  bytes: List<u8> = [],

  // The most effort that intersecting any of the rows with another anchor's can take.
  most_shared_effort: Int = 0,
  has_wide_row: Bool = false,

  // Where the bitmap starts in `bits`, for each partner and orientation of it. Of two shapes, only
  // the earlier has their bitmaps.
  bitmap_starts: List<u32> = [],
  bits: List<u64> = [],
}

// The offsets from one pose to each pose of a partner. They're in the order in which `intersect`
// finds a bitmap's points: by pose, by strip of 64 columns, by y and by x. The page's bytes have
// all their x's, then their y's, and then their tags.
pub data Row {
  start: u32 = 0,
  count: u32 = 0,
  // What the search is charged for listing them all.
  effort: u32 = 0,
  // Whether any pose's offsets need more than one strip.
  is_wide: Bool = false,
  pose_count: u8,

  // The smallest area that holds each pose's offsets. The ends have their bits flipped, so that
  // `max` intersects two areas on every side.
  starts: Sides = [255; 16],
  ends: Sides = [255; 16],
}

// An x for each of 8 poses, and then a y for each.
pub type Sides = [u8; 16]

// A tag is twice the partner's pose, plus this if the offset is the last of its word of the bitmap.
pub const ends_word: u8 = 1

pub fn Row.area(self, pose: Int) -> Area {
  (left, top) = (@starts[pose], @starts[8 + pose])
  Area { left, top, right: max(left, ~@ends[pose]), bottom: max(top, ~@ends[8 + pose]) }
}

pub inline fn Page.row(self, pose: Int, partner: Int) -> read Row {
  @rows[pose * @partner_count + @columns[partner]]
}

// A page is too large for the cache, so a row is asked for this many turns before it's read, and
// its bytes, which can only be found once it has arrived, this many.
pub const row_lead = 5
pub const bytes_lead = 3

pub inline fn Page.prefetch_row(self, pose: Int, partners: [Int], position: Int) {
  partner = partners.get(position) else return
  @rows.prefetch(pose * @partner_count + @columns[partner])
}

pub inline fn Page.prefetch_bytes(self, pose: Int, partners: [Int], position: Int) {
  row = @row(pose, partners.get(position) else return)
  for line in 0..6 {
    @bytes.prefetch(Int(row.start) + min(64 * line, 3 * Int(row.count)))
  }
}

// What the search is charged for listing a row's offsets, up to the end of the pose of one of them.
pub inline fn Page.effort_through(self, row: Row, index: Int) -> Int {
  tags = @bytes[row.start + 2 * row.count..][..row.count]
  last_tag = tags[index] | ends_word
  var effort = 0
  for pose in 0..=last_tag >> 1 { effort += scan_effort(row.area(pose)) }

  for tag in tags {
    effort += if tag <= last_tag { 1 + (tag & ends_word) } else { 0 }
  }

  effort
}

// The effort of going through one bitmap, apart from its words that have bits set.
inline fn scan_effort(area: Area) -> Int { 8 + ((area.width() + 63) >> 6) * area.height() / 4 }

// Returns the position in `bits` of an offset from this shape to itself or a later one, in these
// orientations. The size is the bitmap's, once it's turned.
pub inline fn Page.bit(
  self,
  own: Int,
  partner: Int,
  partners: Int,
  offset: Point,
  width: Int,
  height: Int,
) -> Int {
  slot = Int(@columns[partner]) * orientation_count + seen_from[own][partners]
  way = ways_back[own]
  x = offset.x + way.flips_x * (width - 1 - 2 * offset.x)
  y = offset.y + way.flips_y * (height - 1 - 2 * offset.y)
  (along_rows, along_columns) = (y * width + x, x * height + y)
  64 * Int(@bitmap_starts[slot]) + along_rows + way.swaps * (along_columns - along_rows)
}

// An orientation is undone by flipping the axes and then swapping them. These are 0 or 1, and are
// multiplied in, because a branch on them would go either way at random.
data WayBack { flips_x: u8, flips_y: u8, swaps: u8 }

const ways_back: List<WayBack> = List.filled_by(orientation_count, index => {
  orientation = Orientation.at(index)
  corner = orientation.apply(origin, 2, 2)
  WayBack { flips_x: u8(corner.x), flips_y: u8(corner.y), swaps: u8(orientation.quarter_turns % 2) }
})

// The offsets of one bitmap, by where they are in a Draft's lists.
data Run { first: Int = 0, count: Int = 0, area: Area = Area.sized(origin, 0, 0) }

// A page that's being made.
type Draft {
  page: Page,
  // For each partner and orientation of it, the offsets from the shape as it was drawn.
  runs: List<Run> = [],
  xs: List<u8> = [],
  ys: List<u8> = [],

  // These are kept only to save allocating them for each row.
  clashes: List<Clash> = [],
  found_xs: List<u8> = [],
  found_ys: List<u8> = [],
  keys: List<u16> = [],
  sorted: List<u32> = [],
}

pub simd fn Page.new(families: [Family], shape: Int, partners: [Int]) -> Page {
  if partners.is_empty() { return Page {} }

  own = families[shape]
  var draft = Draft { page: Page { partner_count: partners.size } }, offset_count = 0
  draft.page.columns.grow_to(families.size, 0)
  draft.runs.grow_to(partners.size * orientation_count, Run {})
  draft.page.bitmap_starts.grow_to(draft.runs.size, 0)
  var doors = [List<SmallDoor>(), List<SmallDoor>(), List<SmallDoor>(), List<SmallDoor>()]
  for door in own.figures[0].doors { doors[Int(door.facing.opposite())].push(door) }

  for column, partner in partners {
    draft.page.columns[partner] = u16(column)
    var uses_of = [0; orientation_count]
    for from in own.poses {
      for to in families[partner].poses { uses_of[seen_from[from][to]] += 1 }
    }

    for turn, use_count in uses_of {
      if use_count == 0 { continue }
      (slot, start) = (column * orientation_count + turn, draft.page.bits.size)
      run = draft.add_bitmap(own.figures[0], doors, families[partner].figures[turn])
      draft.runs[slot] = run
      draft.page.bitmap_starts[slot] = u32(start)
      if partner < shape { draft.page.bits.truncate(start) }
      offset_count += use_count * run.count
    }
  }

  draft.xs.grow_by(lane_count, 0)
  draft.ys.grow_by(lane_count, 0)
  draft.page.rows.reserve(own.poses.size * partners.size)
  draft.page.bytes = List.filled(3 * offset_count + 2 * lane_count, 0)
  var start = lane_count
  for from in own.poses {
    for column, partner in partners {
      start += 3 * draft.add_row(own.figures[from], families[partner], column, start)
    }
  }

  take draft.page
}

// seen_from[a][b] is the orientation that a room in orientation b has when the floor is turned so
// that a room in orientation a is as it was drawn.
const seen_from = relative_orientations()

fn relative_orientations() -> [[u8; orientation_count]; orientation_count] {
  var table = [[u8(0); orientation_count]; orientation_count]
  probe = Point { x: 1, y: 2 }
  for a in 0..orientation_count {
    for b in 0..orientation_count {
      wanted = Orientation.at(a).undo(Orientation.at(b).apply(probe, 1, 1), 1, 1)
      while Orientation.at(table[a][b]).apply(probe, 1, 1) != wanted { table[a][b] += 1 }
    }
  }

  table
}

// Sets a bit for each offset at which a door of the partner meets one of the anchor's, with no
// overlap. The anchor's doors are grouped by the way that a partner's door has to face.
inline fn Draft.add_bitmap(
  edit self,
  anchor: Figure,
  doors: [List<SmallDoor>; 4],
  partner: Figure,
) -> Run {
  @clashes.clear()
  for own in anchor.pairs {
    for others in partner.pairs { @clashes.push(Clash.of(own, others)) }
  }

  (width, height) = (anchor.width + partner.width - 1, anchor.height + partner.height - 1)
  start = @page.bits.size
  @page.bits.grow_by((width * height + 63) >> 6, 0)
  @found_xs.grow_to(anchor.doors.size * partner.doors.size, 0)
  @found_ys.grow_to(@found_xs.size, 0)
  edit bits = @page.bits[start..]

  // Whether an offset is new and free of overlap is hard to predict, so there's no branch on it.
  var count = 0
  for door in partner.doors {
    for own in doors[Int(door.facing)] {
      (dx, dy) = (i16(own.x) - door.x, i16(own.y) - door.y)
      (x, y) = (u8(dx + partner.width - 1), u8(dy + partner.height - 1))
      bit = y * width + x
      var is_new = ((bits[bit >> 6] >> (bit & 63)) & 1) == 0
      for clash in @clashes { is_new &= not clash.has(dx, dy) }

      bits[bit >> 6] |= u64(is_new) << (bit & 63)
      (@found_xs[count], @found_ys[count]) = (x, y)
      count += Int(is_new)
    }
  }

  var left: u8 = 255, top: u8 = 255, right: u8 = 0, bottom: u8 = 0
  for i in 0..count {
    (x, y) = (@found_xs[i], @found_ys[i])
    (left, top, right, bottom) = (min(left, x), min(top, y), max(right, x), max(bottom, y))
  }

  first = @xs.size
  @xs.extend(@found_xs[..count])
  @ys.extend(@found_ys[..count])
  Run { first, count, area: Area { left, top, right: right + 1, bottom: bottom + 1 } }
}

// Lists the offsets from a pose to each pose of a partner, and returns how many there are.
inline fn Draft.add_row(
  edit self,
  anchor: Figure,
  partner: Family,
  column: Int,
  start: Int,
) -> Int {
  var row = Row { start: u32(start), pose_count: u8(partner.poses.size) }, count = 0, effort = 0
  drawn = anchor.orientation.size(anchor.width, anchor.height)
  for pose, to in partner.poses {
    turn = seen_from[anchor.orientation.index()][to]
    run = @runs[column * orientation_count + turn]
    if run.count == 0 {
      effort += scan_effort(row.area(pose))
      continue
    }

    (width, height) =
      (drawn.0 + partner.figures[turn].width - 1, drawn.1 + partner.figures[turn].height - 1)
    area = anchor.orientation.apply_to_area(run.area, width, height)
    (row.starts[pose], row.starts[8 + pose]) = (u8(area.left), u8(area.top))
    (row.ends[pose], row.ends[8 + pose]) = (~u8(area.right), ~u8(area.bottom))
    row.is_wide |= area.width() > 64
    effort += scan_effort(area)

    @set_keys(run, anchor.orientation.stride(width, height, 1 << 7), area.left)
    @sort_keys(run.count, pose, count)
    count += run.count
  }

  row.count = u32(count)
  word_count = @write_sorted(start, count)
  row.effort = u32(effort + count + word_count)

  // A wide row's strips can start elsewhere in an intersection, and put each offset in its own
  // word.
  shared_effort =
    effort + 8 * partner.poses.size + 2 * (if row.is_wide { count } else { word_count })
  @page.most_shared_effort = max(@page.most_shared_effort, shared_effort)
  @page.has_wide_row |= row.is_wide
  @page.rows.push(row)
  count
}

// Keys are sorted this many at a time.
const key_lanes = 32

// Turns each offset, and gives it a key that has its strip, and then 7 bits each for y and x.
inline fn Draft.set_keys(edit self, run: Run, stride: Stride, left: Int) {
  @keys.grow_to(run.count + key_lanes, 0)

  // A step can be negative, so the sum is worked out modulo 2^16.
  (base, x_step, y_step) = (u16(stride.base), u16.wrap(stride.x_step), u16.wrap(stride.y_step))
  second_strip = u16(left + 64)
  for at in 0..run.count by key_lanes {
    (xs, ys) = (@xs[run.first + at..][..key_lanes], @ys[run.first + at..][..key_lanes])
    edit keys = @keys[at..][..key_lanes]
    for k in 0..key_lanes {
      key = base +% u16(xs[k]) *% x_step +% u16(ys[k]) *% y_step
      keys[k] = if (key & 127) >= second_strip { key | (1 << 14) } else { key }
    }
  }
}

// No two keys are equal, so each one's place is the number of smaller ones. Counting those takes no
// branches, and there are seldom more keys than fit in a vector.
inline fn Draft.sort_keys(edit self, count: Int, pose: Int, first: Int) {
  @sorted.grow_to(first + count + lane_count + 1, 0)
  edit sorted = @sorted[first..]
  pose_bits = u32(pose << 15)
  for at in 0..count by key_lanes {
    keys = @keys[at..][..key_lanes]
    var ranks = [u16(0); key_lanes]
    for key in @keys[..count] {
      for k in 0..key_lanes {
        ranks[k] = if key < keys[k] { ranks[k] +% 1 } else { ranks[k] }
      }
    }

    for k in 0..min(key_lanes, count - at) { sorted[ranks[k]] = pose_bits | keys[k] }
  }
}

// Splits the sorted keys into bytes, and returns how many words of the bitmaps they're in.
inline fn Draft.write_sorted(edit self, start: Int, count: Int) -> Int {
  if count == 0 { return 0 }

  @sorted[count] = u32.max_value()
  @write_bytes(start, count, (key, _) => u8.wrap(key & 127))
  @write_bytes(start + count, count, (key, _) => u8.wrap((key >> 7) & 127))
  @write_bytes(start + 2 * count, count, (key, next) => {
    u8.wrap((key >> 14) & 14) | (if key >> 7 != next >> 7 { ends_word } else { 0 })
  })

  @page.bytes[start + 2 * count..][..count].count(tag => (tag & ends_word) != 0)
}

// This writes whole vectors, and what's written next replaces the bytes past the end.
inline fn Draft.write_bytes(edit self, start: Int, count: Int, byte_of: fn(u32, u32) -> u8) {
  for at in 0..count by lane_count {
    keys = @sorted[at..][..lane_count + 1]
    edit bytes = @page.bytes[start + at..][..lane_count]
    for k in 0..lane_count { bytes[k] = byte_of(keys[k], keys[k + 1]) }
  }
}
