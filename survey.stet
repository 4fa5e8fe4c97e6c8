// The part of the board around one placed room, copied into bytes so that 64 of the spots that
// join that room can be tested at once, one in each lane of a vector. For each spot it finds just
// what `Board.blocker` would: the first room in the way, and the effort of getting to it.

import hint
import masks
import cpu/simd512
import ./atlas { Anchor, Atlas }
import ./board { Board, Entry }
import ./figure { Block, Pair, max_span }
import ./geometry { Area, Point }
import ./page { Family, lane_count }

pub type Lanes = [u8; lane_count]

const zeros: Lanes = [0; lane_count]

// A survey knows its rooms by small numbers, so that a set of them fits in a word.
pub const nobody: u8 = 63

// With more cells and entries than this, a spot's effort might not fit in 16 bits.
const max_entries = 512

// The survey is at most this many cells across, since a cell is at least 4 tiles.
const max_cells = 64

pub type Survey {
  // The point of the floor that's (0, 0) here. The anchor's corner is at (max_span, max_span), and
  // so all that can join it has coordinates that fit in a byte.
  pub readonly origin: Point = Point { x: 0, y: 0 },

  // Each room's step, the area of its walls, and its blocks.
  steps: List<Int> = [],
  areas: List<Block> = [],
  pairs: List<RoomPair> = [],

  // Where the board's columns and rows of cells start and end, and what's in them, in the order in
  // which the board looks.
  columns: List<Extent> = [],
  rows: List<Extent> = [],
  visits: List<Visit> = [],

  // For each step of the wing, its room here, or nobody.
  room_of: List<u8>,

  // What's been found for the current 64 spots: which lie in each column and row, which overlap
  // each room, and the effort of comparing each with each room.
  in_column: [u64; max_cells] = [0; max_cells],
  in_row: [u64; max_cells] = [0; max_cells],
  hits: [u64; 64] = [0; 64],
  efforts: [Lanes; 64] = [[0; lane_count]; 64],
}

type RoomNumber = u8 where it <= nobody
type CellNumber = u8 where it < max_cells
data RoomPair { pair: Pair, room: RoomNumber }
data Extent { start: u8, end: u8 }

// A cell's first visit has the effort of opening it.
data Visit { column: CellNumber, row: CellNumber, room: RoomNumber, effort: u8 }

// What was found for 64 spots. A clear one's blocker is nobody.
pub data Findings {
  blockers: Lanes,
  efforts: [u16; lane_count],
  middle_xs: Lanes,
  middle_ys: Lanes,
}

pub fn Survey.new(step_count: Size) -> Survey {
  Survey { room_of: List.filled(step_count, nobody) }
}

// Copies what's within `reach` tiles of a placed room. Returns false if there's too much of it.
pub fn Survey.look_around(
  edit self,
  atlas: Atlas,
  board: Board,
  step: Int,
  anchor: Anchor,
  reach: Int,
) -> Bool {
  for old_step in @steps { @room_of[old_step] = nobody }
  @steps.clear()
  @areas.clear()
  @pairs.clear()
  @visits.clear()
  if board.can_wrap(reach) { return false }

  figure = atlas.figure(anchor.shape, anchor.number)
  @origin = anchor.corner.minus(Point { x: max_span, y: max_span })
  region = Area.sized(
    anchor.corner.minus(Point { x: reach - 1, y: reach - 1 }),
    figure.width + 2 * (reach - 1),
    figure.height + 2 * (reach - 1),
  )

  cells = board.cells_under(region)
  set_extents(edit @columns, cells.left, cells.right, board.cell_bits, @origin.x)
  set_extents(edit @rows, cells.top, cells.bottom, board.cell_bits, @origin.y)
  var entry_count = 0
  for y in cells.top..cells.bottom {
    for x in cells.left..cells.right {
      entries = board.entries(x, y)
      entry_count += 1 + entries.size
      if entry_count > max_entries or entries.size >= 255 { return false }

      var visit = Visit {
        column: u8(x - cells.left),
        row: u8(y - cells.top),
        room: nobody,
        effort: u8(1 + entries.size),
      }

      for entry in entries {
        if @room_of[entry.step] == nobody {
          common = region.intersection(entry.area)
          if (common.width() <= 1) | (common.height() <= 1) { continue }
          if @steps.size == nobody { return false }

          // The spots all join the anchor, so none can overlap it.
          @add_room(atlas, entry, has_blocks: entry.step != step)
        }

        visit.room = @room_of[entry.step]
        @visits.push(visit)
        visit.effort = 0
      }

      if visit.effort > 0 { @visits.push(visit) }
    }
  }

  true
}

inline fn set_extents(
  edit extents: List<Extent>,
  first: Int,
  end: Int,
  cell_bits: Int,
  origin: Int,
) {
  extents.clear()
  size = 1 << cell_bits
  for cell in first..end {
    start = cell * size - origin
    extents.push(Extent { start: u8(max(start, 0)), end: u8(min(start + size, 255)) })
  }
}

inline fn Survey.add_room(edit self, atlas: Atlas, entry: Entry, has_blocks: Bool) {
  room = u8(@steps.size)
  @room_of[entry.step] = room
  @steps.push(entry.step)
  corner = entry.area.corner().minus(@origin)
  @areas.push(cropped(Area.sized(corner, entry.area.width(), entry.area.height())))
  if not has_blocks { return }

  placed = atlas.anchor(entry.spot)
  for pair in atlas.figure(placed.shape, placed.number).pairs {
    moved = [cropped(pair[0].area().moved(corner)), cropped(pair[1].area().moved(corner))]
    @pairs.push(RoomPair { pair: moved, room })
  }
}

// A room can start west or north of the origin, but no spot reaches that far.
inline fn cropped(area: Area) -> Block {
  Block.of(Area {
    left: max(area.left, 0),
    top: max(area.top, 0),
    right: max(area.right, 0),
    bottom: max(area.bottom, 0),
  })
}

// Calls `visit` with the step of each room in a set.
pub inline fn Survey.each_step(self, rooms: u64, visit: fn(Int)) {
  var left = rooms & ~(u64(1) << nobody)
  while left != 0 {
    visit(@steps[left.trailing_zeros()])
    left &= left - 1
  }
}

// Tests the spots at 64 of a row's offsets. A lane that's not in `wanted` can hold anything.
pub inline fn Survey.test(
  edit self,
  family: Family,
  xs: [u8],
  ys: [u8],
  tags: [u8],
  wanted: u64,
) -> Findings {
  require xs.size == lane_count, ys.size == lane_count, tags.size == lane_count

  var lefts = zeros, tops = zeros, rights = zeros, bottoms = zeros
  var middle_xs = zeros, middle_ys = zeros
  (widths, heights) = (family.widths, family.heights)
  for k in 0..lane_count {
    (width, height) = (widths[Int(tags[k] & 15)], heights[Int(tags[k] & 15)])
    (rights[k], bottoms[k]) = (xs[k] +% (max_span + 1), ys[k] +% (max_span + 1))
    (lefts[k], tops[k]) = (rights[k] -% width, bottoms[k] -% height)
    (middle_xs[k], middle_ys[k]) = (lefts[k] +% (width >> 1), tops[k] +% (height >> 1))
  }

  for i, column in @columns {
    @in_column[i] = masks.bitmask_x64(k => (lefts[k] < column.end) & (column.start < rights[k]))
  }

  for i, row in @rows {
    @in_row[i] = masks.bitmask_x64(k => (tops[k] < row.end) & (row.start < bottoms[k]))
  }

  for room, area in @areas {
    @hits[room] = 0
    edit efforts = @efforts[room]
    for k in 0..lane_count {
      width = min(rights[k], area.right).saturating_sub(max(lefts[k], area.left))
      height = min(bottoms[k], area.bottom).saturating_sub(max(tops[k], area.top))
      efforts[k] = if min(width, height) > 1 { height } else { 0 }
    }
  }

  for sides in family.pair_sides {
    var own = [[u8(0); lane_count]; 8]
    for side in 0..8 {
      table = sides[side]
      for k in 0..lane_count {
        own[side][k] = (if side % 2 == 0 { lefts[k] } else { tops[k] }) +% table[Int(tags[k] & 15)]
      }
    }

    for other in @pairs {
      var hit: u64 = 0
      for i in 0..2 {
        block = other.pair[i]
        for j in 0..2 {
          hit |= masks.bitmask_x64(
            k => (own[4 * j][k] < block.right)
              & (own[4 * j + 1][k] < block.bottom)
              & (block.left < own[4 * j + 2][k])
              & (block.top < own[4 * j + 3][k])
          )
        }
      }

      @hits[other.room] |= hit
    }
  }

  var clear = wanted, sums = [u8(0); lane_count], blockers = [nobody; lane_count]
  for visit in @visits {
    looking = clear & @in_column[visit.column] & @in_row[visit.row]
    blocked = looking & @hits[visit.room]
    clear ^= blocked
    efforts = @efforts[visit.room]
    for k in 0..lane_count {
      sum = sums[k].saturating_add(efforts[k].saturating_add(visit.effort))
      sums[k] = if has_lane(looking, k) { sum } else { sums[k] }
      blockers[k] = if has_lane(blocked, k) { visit.room } else { blockers[k] }
    }
  }

  var efforts = [u16(0); lane_count]
  for k in 0..lane_count { efforts[k] = sums[k] }

  // A sum that has reached the top of its byte may be more than that.
  full = masks.bitmask_x64(k => sums[k] == 255)
  if full != 0 { efforts = @add_up_again(full, efforts) }

  Findings { blockers, efforts, middle_xs, middle_ys }
}

pub simd fn Survey.test_apart(
  edit self,
  family: Family,
  xs: [u8],
  ys: [u8],
  tags: [u8],
  wanted: u64,
) -> Findings {
  simd512.enable()
  hint.no_inline()

  @test(family, xs[..lane_count], ys[..lane_count], tags[..lane_count], wanted)
}

pub inline fn has_lane(lanes: u64, k: masks.Lane64) -> Bool { ((lanes >> k) & 1) != 0 }

fn Survey.add_up_again(self, lanes: u64, take efforts: [u16; lane_count]) -> [u16; lane_count] {
  hint.no_inline()

  for k in 0..lane_count {
    if not has_lane(lanes, k) { continue }
    efforts[k] = 0
    for visit in @visits {
      if not has_lane(@in_column[visit.column] & @in_row[visit.row], k) { continue }
      efforts[k] += u16(visit.effort) + @efforts[visit.room][k]
      if has_lane(@hits[visit.room], k) { break }
    }
  }

  efforts
}

// The first `count` lanes, or all of them.
pub inline fn first_lanes(count: Int) -> u64 {
  if count >= lane_count { u64.max_value() } else { (u64(1) << count) - 1 }
}

pub inline fn Findings.clear(self) -> u64 { masks.bitmask_x64(k => @blockers[k] == nobody) }

pub inline fn Findings.effort(self, lanes: u64) -> Int {
  var sum: u32 = 0
  for k in 0..lane_count {
    sum +%= if has_lane(lanes, k) { u32(@efforts[k]) } else { 0 }
  }

  sum
}

// The set of the rooms that block these lanes.
pub inline fn rooms_in(blockers: Lanes, lanes: u64) -> u64 {
  var rooms: u64 = 0
  for k in 0..lane_count {
    rooms |= if has_lane(lanes, k) { u64(1) << Int(blockers[k] & 63) } else { 0 }
  }

  rooms
}

// Whether a room with one of these shapes can join the anchor anywhere. It goes through the spots
// in order, and adds the effort and the set of blockers of those up to the first that's clear.
pub simd fn Survey.has_clear_spot(
  edit self,
  atlas: Atlas,
  anchor: Anchor,
  shapes: [Int],
  edit effort: Int,
  edit rooms: u64,
) -> Bool {
  simd512.enable()

  page = atlas.pages[anchor.shape]
  for shape in shapes {
    row = page.row(anchor.number, shape)
    count = Int(row.count)
    bytes = page.bytes[row.start..][..3 * count + lane_count]
    for at in 0..count by lane_count {
      wanted = first_lanes(count - at)
      tags = bytes[2 * count + at..][..lane_count]
      found = @test(
        atlas.families[shape],
        bytes[at..][..lane_count],
        bytes[count + at..][..lane_count],
        tags,
        wanted,
      )
      clear = found.clear() & wanted
      tried = wanted & (clear ^ (clear -% 1))
      effort += found.effort(tried)
      rooms |= rooms_in(found.blockers, tried)
      if clear != 0 {
        effort += page.effort_through(row, tags[clear.trailing_zeros()] >> 1)
        return true
      }
    }

    effort += row.effort
  }

  false
}
