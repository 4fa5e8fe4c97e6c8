// Makes the pages of an atlas: first each shape's bitmaps, and then the rows that list them.

import ./bits { lane_count }
import ./charges
import ./figure { Block, Clash, Figure, SmallDoor }
import ./geometry { Point, Stride, orientation_count }
import ./page { Family, Page, Row, ends_word, scan_effort, seen_from }

// With fewer pairs of shapes than this, waking other threads would take longer than they save.
const pairs_worth_sharing = 200

// With more clashes than this between two shapes, it's quicker to test their rows for overlap.
const max_clashes = 12

// `partners` has the shapes that each shape can be connected to.
pub fn pages_of(families: [Family], partners: [List<Int>]) -> List<Page> {
  is_shared = partners.sum(shapes => shapes.size) >= pairs_worth_sharing

  // Each thread would keep as much memory as it had ever used, so this one allocates what lasts.
  var drafts = List.filled_by(families.size, shape => Draft.new(families, shape, partners[shape]))
  if is_shared {
    drafts.parallel_each((shape, edit draft) => draft.add_bitmaps(families, shape, partners[shape]))
  } else {
    for shape, edit draft in drafts { draft.add_bitmaps(families, shape, partners[shape]) }
  }

  for edit draft in drafts { draft.page.bytes.reserve(draft.byte_count) }

  if is_shared {
    drafts.parallel_each((shape, edit draft) => draft.add_rows(families, shape, partners[shape]))
  } else {
    for shape, edit draft in drafts { draft.add_rows(families, shape, partners[shape]) }
  }

  var pages = List<Page>()
  for draft in take drafts { pages.push(take draft.page) }

  pages
}

// A page that's being made.
type Draft {
  page: Page,
  byte_count: Size = 0,

  // For each partner and orientation of it, the offsets from the shape as it was drawn.
  listings: List<Listing> = [],
  xs: List<u8> = [],
  ys: List<u8> = [],
}

// The offsets of one bitmap, by where they are in a draft's lists, and the smallest area that holds
// them. The bitmap serves `use_count` pairs of poses.
data Listing {
  first: u32 = 0,
  count: u16 = 0,
  use_count: u8 = 0,
  area: Block = Block { left: 0, top: 0, right: 0, bottom: 0 },
}

// These are kept only to save allocating them for each bitmap and each row.
type Scratch {
  clashes: List<Clash> = [],
  bits: List<u64> = [],
  xs: List<u8> = [],
  ys: List<u8> = [],
  keys: List<u16> = [],
  sorted: List<u32> = [],
}

fn Draft.new(families: [Family], shape: Int, partners: [Int]) -> Draft {
  if partners.is_empty() { return Draft { page: Page {} } }

  own = families[shape]
  var page = Page { partner_count: partners.size, columns: List.filled(families.size, 0) }
  var listings = List.filled(partners.size * orientation_count, Listing {}), word_count = 0
  var most_offsets = key_lanes
  page.bitmap_starts.grow_to(listings.size, 0)
  for column, partner in partners {
    page.columns[partner] = u16(column)
    edit turns = listings[column * orientation_count..][..orientation_count]
    for from in own.poses {
      for to in families[partner].poses { turns[seen_from[from][to]].use_count += 1 }
    }

    // Any two doors meet in two orientations.
    most_offsets += 2 * own.figures[0].doors.size * families[partner].figures[0].doors.size

    if partner < shape { continue }
    for turn, listing in turns {
      page.bitmap_starts[column * orientation_count + turn] = u32(word_count)
      if listing.use_count > 0 {
        word_count += words_for(own.figures[0], families[partner].figures[turn])
      }
    }
  }

  page.bits.reserve(word_count)
  page.rows.reserve(own.poses.size * partners.size)
  var draft = Draft { page, listings }
  draft.xs.reserve(most_offsets)
  draft.ys.reserve(most_offsets)
  draft
}

inline fn words_for(anchor: Figure, partner: Figure) -> Int {
  ((anchor.width + partner.width - 1) * (anchor.height + partner.height - 1) + 63) >> 6
}

simd fn Draft.add_bitmaps(edit self, families: [Family], shape: Int, partners: [Int]) {
  if partners.is_empty() { return }

  anchor = families[shape].figures[0]
  var doors = [List<SmallDoor>(), List<SmallDoor>(), List<SmallDoor>(), List<SmallDoor>()]
  for door in anchor.doors { doors[Int(door.facing.opposite())].push(door) }

  var scratch = Scratch {}, offset_count = 0
  for slot, edit listing in @listings {
    if listing.use_count == 0 { continue }
    partner = partners[slot / orientation_count]
    count = scratch.find_offsets(anchor, doors, families[partner].figures[slot % orientation_count])
    if partner >= shape { @page.bits.extend(scratch.bits) }

    (xs, ys) = (scratch.xs[..count], scratch.ys[..count])
    (listing.first, listing.count, listing.area) = (u32(@xs.size), u16(count), area_around(xs, ys))
    @xs.extend(xs)
    @ys.extend(ys)
    offset_count += listing.use_count * count
  }

  @xs.grow_by(key_lanes, 0)
  @ys.grow_by(key_lanes, 0)
  @byte_count = 3 * offset_count + 2 * lane_count
}

inline fn area_around(xs: [u8], ys: [u8]) -> Block {
  var left: u8 = 255, top: u8 = 255, right: u8 = 0, bottom: u8 = 0
  for i, x in xs {
    (left, top, right, bottom) = (min(left, x), min(top, ys[i]), max(right, x), max(bottom, ys[i]))
  }

  Block { left, top, right: right + 1, bottom: bottom + 1 }
}

// Sets a bit for each offset at which a door of the partner meets one of the anchor's, with no
// overlap, lists those offsets and returns how many there are. The anchor's doors are grouped by
// the way that a partner's door has to face.
inline fn Scratch.find_offsets(
  edit self,
  anchor: Figure,
  doors: [List<SmallDoor>; 4],
  partner: Figure,
) -> Int {
  if anchor.pairs.size * partner.pairs.size > max_clashes {
    return @find_clear(anchor, doors, partner, (x, y) => anchor.rows_overlap(partner, Point {
      x,
      y,
    }))
  }

  var clashes = replace(edit @clashes, [])
  clashes.clear()
  for own in anchor.pairs {
    for others in partner.pairs { clashes.push(Clash.of(own, others)) }
  }

  count = @find_clear(anchor, doors, partner, (x, y) => {
    var is_hit = false
    for clash in clashes { is_hit |= clash.has(x, y) }
    is_hit
  })

  @clashes = clashes
  count
}

inline fn Scratch.find_clear(
  edit self,
  anchor: Figure,
  doors: [List<SmallDoor>; 4],
  partner: Figure,
  overlaps: fn(i16, i16) -> Bool,
) -> Int {
  width = anchor.width + partner.width - 1
  @bits.clear()
  @bits.grow_to(words_for(anchor, partner), 0)
  @xs.grow_to(anchor.doors.size * partner.doors.size, 0)
  @ys.grow_to(@xs.size, 0)
  edit bits = @bits[..]

  // Whether an offset is new and free of overlap is hard to predict, so there's no branch on it.
  var count = 0
  for door in partner.doors {
    for own in doors[Int(door.facing)] {
      (dx, dy) = (i16(own.x) - door.x, i16(own.y) - door.y)
      (x, y) = (u8(dx + partner.width - 1), u8(dy + partner.height - 1))
      bit = y * width + x
      is_new = (((bits[bit >> 6] >> (bit & 63)) & 1) == 0) & (not overlaps(dx, dy))
      bits[bit >> 6] |= u64(is_new) << (bit & 63)
      (@xs[count], @ys[count]) = (x, y)
      count += Int(is_new)
    }
  }

  count
}

simd fn Draft.add_rows(edit self, families: [Family], shape: Int, partners: [Int]) {
  @page.bytes.grow_to(@byte_count, 0)
  own = families[shape]
  var scratch = Scratch {}, start = lane_count
  for from in own.poses {
    for column, partner in partners {
      start += 3 * @add_row(own.figures[from], families[partner], column, start, edit scratch)
    }
  }
}

// Lists the offsets from a pose to each pose of a partner, and returns how many there are.
inline fn Draft.add_row(
  edit self,
  anchor: Figure,
  partner: Family,
  column: Int,
  start: Int,
  edit scratch: Scratch,
) -> Int {
  var row = Row { start: u32(start), pose_count: u8(partner.poses.size) }, count = 0, effort = 0
  drawn = anchor.orientation.size(anchor.width, anchor.height)
  for pose, to in partner.poses {
    turn = seen_from[anchor.orientation.index()][to]
    listing = @listings[column * orientation_count + turn]
    if listing.count == 0 {
      effort += scan_effort(row.area(pose))
      continue
    }

    (width, height) =
      (drawn.0 + partner.figures[turn].width - 1, drawn.1 + partner.figures[turn].height - 1)
    area = anchor.orientation.apply_to_area(listing.area.area(), width, height)
    (row.starts[pose], row.starts[8 + pose]) = (u8(area.left), u8(area.top))
    (row.ends[pose], row.ends[8 + pose]) = (~u8(area.right), ~u8(area.bottom))
    row.is_wide |= area.width() > 64
    effort += scan_effort(area)

    stride = anchor.orientation.stride(width, height, 1 << 7)
    scratch.set_keys(@xs[listing.first..], @ys[listing.first..], listing.count, stride, area.left)
    scratch.sort_keys(listing.count, pose, count)
    count += listing.count
  }

  row.count = u32(count)
  word_count = scratch.write_sorted(edit @page.bytes[start..], count)
  row.effort = u32(effort + charges.found_offset * count + charges.set_word * word_count)

  // A second anchor adds a look for each pose, and doubles the charge for a set word. A wide row's
  // strips can start elsewhere in an intersection, and put each offset in its own word.
  most_words = if row.is_wide { count } else { word_count }
  shared_effort =
    effort + charges.bitmap_look * partner.poses.size + 2 * charges.set_word * most_words
  @page.most_shared_effort = max(@page.most_shared_effort, shared_effort)
  @page.has_wide_row |= row.is_wide
  @page.rows.push(row)
  count
}

// Keys are sorted this many at a time.
const key_lanes = 32

// Turns each offset, and gives it a key that has its strip, and then 7 bits each for y and x.
inline fn Scratch.set_keys(
  edit self,
  all_xs: [u8],
  all_ys: [u8],
  count: Int,
  stride: Stride,
  left: Int,
) {
  @keys.grow_to(count + key_lanes, 0)

  // A step can be negative, so the sum is worked out modulo 2^16.
  (base, x_step, y_step) = (u16(stride.base), u16.wrap(stride.x_step), u16.wrap(stride.y_step))
  second_strip = u16(left + 64)
  for at in 0..count by key_lanes {
    (xs, ys) = (all_xs[at..][..key_lanes], all_ys[at..][..key_lanes])
    edit keys = @keys[at..][..key_lanes]
    for k in 0..key_lanes {
      key = base +% u16(xs[k]) *% x_step +% u16(ys[k]) *% y_step
      keys[k] = if (key & 127) >= second_strip { key | (1 << 14) } else { key }
    }
  }
}

// No two keys are equal, so each one's place is the number of smaller ones. Counting those takes no
// branches, and there are seldom more keys than fit in a vector.
inline fn Scratch.sort_keys(edit self, count: Int, pose: Int, first: Int) {
  @sorted.grow_to(first + count + lane_count + 1, 0)
  edit sorted = @sorted[first..]
  pose_bits = u32(pose << 15)
  for at in 0..count by key_lanes {
    keys = @keys[at..][..key_lanes]
    var ranks = [u16(0); key_lanes]
    for key in @keys[..count] {
      for k in 0..key_lanes {
        ranks[k] = if key < keys[k] { ranks[k] +% 1 } else { ranks[k] }
      }
    }

    for k in 0..min(key_lanes, count - at) { sorted[ranks[k]] = pose_bits | keys[k] }
  }
}

// Splits the sorted keys into bytes, and returns how many words of the bitmaps they're in.
inline fn Scratch.write_sorted(edit self, edit bytes: [u8], count: Int) -> Int {
  if count == 0 { return 0 }

  @sorted[count] = u32.max_value()
  @write_bytes(edit bytes, count, (key, _) => u8.wrap(key & 127))
  @write_bytes(edit bytes[count..], count, (key, _) => u8.wrap((key >> 7) & 127))
  @write_bytes(edit bytes[2 * count..], count, (key, next) => {
    u8.wrap((key >> 14) & 14) | (if key >> 7 != next >> 7 { ends_word } else { 0 })
  })

  bytes[2 * count..][..count].count(tag => (tag & ends_word) != 0)
}

// This writes whole vectors, and what's written next replaces the bytes past the end.
inline fn Scratch.write_bytes(self, edit out: [u8], count: Int, byte_of: fn(u32, u32) -> u8) {
  for at in 0..count by lane_count {
    keys = @sorted[at..][..lane_count + 1]
    edit bytes = out[at..][..lane_count]
    for k in 0..lane_count { bytes[k] = byte_of(keys[k], keys[k + 1]) }
  }
}
