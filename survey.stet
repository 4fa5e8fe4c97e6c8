// The part of the board around one placed room, copied into bytes so that 64 of the spots that
// join that room can be tested at once, one in each lane of a vector. For each spot it finds just
// what `Board.blocker` would: the first room in the way, and the effort of getting to it.

import masks
import cpu/simd512
import ./atlas { Anchor, Atlas }
import ./bits { Lanes, each_bit, first_bits, has_lane, lane_count }
import ./board { Board }
import ./catalog { Summary }
import ./charges
import ./figure { Block, Outline, Pair, blocks_meet, max_span, pairs_meet }
import ./geometry { Area, Point }
import ./page { bytes_lead, row_lead }

const zeros: Lanes = [0; lane_count]

// A survey knows its rooms by small numbers, so that a set of them fits in a word.
pub const nobody: u8 = 63

// With more cells and entries than this, a spot's effort might not fit in 16 bits.
const max_entries = 512

// Each pair of a spot's blocks is compared with each pair of every room's. With more of those tests
// than this, it's quicker to take the spots one at a time.
const max_pair_tests = 1024

// About how many nanoseconds one of those tests takes.
const pair_work = 8

// About how many nanoseconds go into a survey before it's listed anything.
const refusal_work = 50

// The survey is at most this many cells across, since a cell is at least 4 tiles.
const max_cells = 64

pub type Survey {
  // The point of the floor that's (0, 0) here. The anchor's corner is at (max_span, max_span), and
  // so all that can join it has coordinates that fit in a byte.
  pub readonly origin: Point = Point { x: 0, y: 0 },

  // Each room's step and outline, and any pairs of blocks that aren't in an outline.
  room_count: RoomNumber = 0,
  steps: [Int; 64] = [0; 64],
  outlines: [Outline; 64] = [[0; 16]; 64],
  more_pairs: List<RoomPair> = [],

  // Where the board's columns and rows of cells start and end, and what's in them, in the order in
  // which the board looks.
  columns: List<CellBounds> = [],
  rows: List<CellBounds> = [],
  visits: [Visit; max_entries] = [Visit {}; max_entries],
  visit_count: Size = 0,

  // For each step of the wing, its room here, or nobody.
  room_of: List<u8>,

  // The position of the shape whose spots come next, and how many of those have been tested.
  next_shape: Size = 0,
  next_spot: Size = 0,

  pub readonly found: Findings = Findings {},
  // No spot's effort has been more than this.
  pub readonly most_effort: u16 = 255,

  // About how many nanoseconds have gone into copying and comparing blocks, past each first pair.
  pub readonly work: Int = 0,

  parts: List<Part> = [],

  // What's been found for the current 64 spots: which lie in each column and row, which overlap
  // each room, and the effort of comparing each with each room.
  in_column: [u64; max_cells] = [0; max_cells],
  in_row: [u64; max_cells] = [0; max_cells],
  hits: [u64; 64] = [0; 64],
  efforts: [Lanes; 64] = [[0; lane_count]; 64],
}

type RoomNumber = u8 where it <= nobody
type CellNumber = u8 where it < max_cells
data RoomPair { pair: Pair, room: RoomNumber }
data CellBounds { start: u8, end: u8 }

// A cell's first visit has the effort of opening it.
data Visit { column: CellNumber = 0, row: CellNumber = 0, room: RoomNumber = 0, effort: u8 = 0 }

// A shape that has spots in these lanes, unless a later part has them.
data Part { shape: Int, lanes: u64 }

// What was found for 64 spots. A clear one's blocker is nobody. So is an unused lane's, and its
// effort is 0.
pub data Findings {
  clear: u64 = 0,
  blockers: Lanes = zeros,
  efforts: [u16; lane_count] = [0; lane_count],
  middle_xs: Lanes = zeros,
  middle_ys: Lanes = zeros,
}

pub fn Survey.new(step_count: Size) -> Survey {
  Survey { room_of: List.filled(step_count, nobody) }
}

// Copies what these shapes could reach from a placed room. Returns false if there's too much of it,
// or it has a room that isn't in the atlas.
pub simd fn Survey.look_around(
  edit self,
  atlas: Atlas,
  board: Board,
  anchor: Anchor,
  shapes: [Int],
  summary: Summary,
) -> Bool {
  (@next_shape, @next_spot) = (0, 0)
  Summary { reach, most_pairs, .. } = summary
  if board.can_wrap(reach) { return false }
  if most_pairs * atlas.families[anchor.shape].pair_sides.size > max_pair_tests { return false }

  page = atlas.pages[anchor.shape]
  for position in 0..row_lead { page.prefetch_row(anchor.number, shapes, position) }

  member = atlas.poses[anchor.pose]
  @origin = anchor.corner.minus(Point { x: max_span, y: max_span })
  region = Area.sized(
    anchor.corner.minus(Point { x: reach - 1, y: reach - 1 }),
    member.width + 2 * (reach - 1),
    member.height + 2 * (reach - 1),
  )

  cells = board.cells_under(region)
  set_bounds(edit @columns, cells.left, cells.right, board.cell_bits, @origin.x)
  set_bounds(edit @rows, cells.top, cells.bottom, board.cell_bits, @origin.y)
  for position in 0..bytes_lead { page.prefetch_bytes(anchor.number, shapes, position) }

  // Sharing only the outer row or column of a spot is harmless.
  inner = Area {
    left: region.left + 1,
    top: region.top + 1,
    right: region.right - 1,
    bottom: region.bottom - 1,
  }

  if not @list_visits(board, cells, inner) { return false }

  @more_pairs.clear()
  for room in 0..Int(@room_count) {
    if not atlas.has_pose(board.poses[@steps[room]]) {
      @work += refusal_work + pair_work * (@visit_count + @more_pairs.size)
      return false
    }

    @copy_room(atlas, board, room)
    if most_pairs * (@room_count + @more_pairs.size) > max_pair_tests { break }
  }

  @work += pair_work * @more_pairs.size
  most_pairs * (@room_count + @more_pairs.size) <= max_pair_tests
}

// Whether a room is new, or is near enough to matter, is hard to predict. So everything is written
// as if it were, and only the counts depend on it.
inline fn Survey.list_visits(edit self, board: Board, cells: Area, region: Area) -> Bool {
  var entry_count = 0, visit_count = 0, room_count = 0, fits = true
  for row in 0..cells.height() {
    for column in 0..cells.width() {
      steps = board.steps_in(cells.left + column, cells.top + row)
      entry_count += 1 + steps.size
      fits &= (entry_count <= max_entries) & (room_count + steps.size < nobody)
      if not fits { break }

      effort = u8(charges.board_cell(steps.size))
      var visit = Visit { column: u8(column), row: u8(row), effort }
      for step in steps {
        area = board.areas[step]
        is_near = (area.left < region.right)
          & (region.left < area.right)
          & (area.top < region.bottom)
          & (region.top < area.bottom)
        known = @room_of[step]
        is_new = is_near & (known == nobody)
        visit.room = u8(known + Int(is_new) * (room_count - nobody))
        (@room_of[step], @steps[room_count], @visits[visit_count]) = (visit.room, step, visit)
        room_count += Int(is_new)
        visit_count += Int(is_near)
        visit.effort *= u8(not is_near)
      }

      // A cell with no room in it that matters still has to be opened.
      @visits[visit_count] = Visit { ..visit, room: nobody }
      visit_count += Int(visit.effort > 0)
    }
  }

  for step in @steps[..room_count] { @room_of[step] = nobody }

  (@room_count, @visit_count) = (u8(room_count), visit_count)
  fits
}

inline fn set_bounds(
  edit bounds: List<CellBounds>,
  first: Int,
  end: Int,
  cell_bits: Int,
  origin: Int,
) {
  bounds.clear()
  size = 1 << cell_bits
  for cell in first..end {
    start = cell * size - origin
    bounds.push(CellBounds { start: u8(max(start, 0)), end: u8(min(start + size, 255)) })
  }
}

inline fn Survey.copy_room(edit self, atlas: Atlas, board: Board, room: Int) {
  step = @steps[room]
  corner = board.areas[step].corner().minus(@origin)
  outline = atlas.outlines[board.poses[step]]

  // A room can start west or north of the origin, but no spot reaches that far.
  (x, y) = (i16(corner.x), i16(corner.y))
  edit moved = @outlines[room]
  for k in 0..16 {
    moved[k] = u8.wrap(max(0, i16(outline[k]) +% (if k % 2 == 0 { x } else { y })))
  }

  if outline[15] == 0 { return }
  for pair in atlas.figure(board.poses[step]).pairs[1..] {
    moved_pair = [cropped(pair[0].area().moved(corner)), cropped(pair[1].area().moved(corner))]
    @more_pairs.push(RoomPair { pair: moved_pair, room: u8(room) })
  }
}

inline fn block_in(outline: Outline, index: Int) -> Block {
  Block {
    left: outline[4 * index],
    top: outline[4 * index + 1],
    right: outline[4 * index + 2],
    bottom: outline[4 * index + 3],
  }
}

inline fn cropped(area: Area) -> Block {
  Block.of(Area {
    left: max(area.left, 0),
    top: max(area.top, 0),
    right: max(area.right, 0),
    bottom: max(area.bottom, 0),
  })
}

// Calls `visit` with the step of each room in a set.
pub inline fn Survey.each_step(self, rooms: u64, visit: fn(Int)) {
  each_bit(rooms & ~(u64(1) << nobody), room => visit(@steps[room]))
}

// Tests the next 64 of the spots at which these shapes join the anchor, or as many as are left, and
// returns how many that was. One shape's spots follow another's with no gap, to keep the lanes
// full.
pub simd fn Survey.test_next(edit self, atlas: Atlas, anchor: Anchor, shapes: [Int]) -> Int {
  simd512.enable()

  page = atlas.pages[anchor.shape]
  var rights = zeros, bottoms = zeros, tags = zeros, widths = zeros, heights = zeros
  var filled = 0, pair_count = 0
  @parts.clear()
  while filled < lane_count and @next_shape < shapes.size {
    shape = shapes[@next_shape]
    row = page.row(anchor.number, shape)
    family = atlas.families[shape]
    count = Int(row.count)

    // This fills all the remaining lanes, and the next shape replaces those past this one's end.
    lanes = u64.max_value() <<% filled
    bytes = page.bytes[row.start + @next_spot - filled..][..2 * count + lane_count]
    (xs, ys) = (bytes[..lane_count], bytes[count..][..lane_count])
    (own_tags, own_widths, own_heights) = (bytes[2 * count..], family.widths, family.heights)
    for k in 0..lane_count {
      (x, y, tag) = (xs[k] +% (max_span + 1), ys[k] +% (max_span + 1), own_tags[k] & 15)
      (width, height) = (own_widths[Int(tag)], own_heights[Int(tag)])
      rights[k] = if has_lane(lanes, k) { x } else { rights[k] }
      bottoms[k] = if has_lane(lanes, k) { y } else { bottoms[k] }
      tags[k] = if has_lane(lanes, k) { tag } else { tags[k] }
      widths[k] = if has_lane(lanes, k) { width } else { widths[k] }
      heights[k] = if has_lane(lanes, k) { height } else { heights[k] }
    }

    @parts.push(Part { shape, lanes })
    pair_count = max(pair_count, family.pair_sides.size)
    taken = min(count - @next_spot, lane_count - filled)
    filled += taken
    @next_spot += taken
    if @next_spot < count { break }

    (@next_shape, @next_spot) = (@next_shape + 1, 0)
    page.prefetch_row(anchor.number, shapes, @next_shape + row_lead - 1)
    page.prefetch_bytes(anchor.number, shapes, @next_shape + bytes_lead - 1)
  }

  var lefts = zeros, tops = zeros
  for k in 0..lane_count {
    (lefts[k], tops[k]) = (rights[k] -% widths[k], bottoms[k] -% heights[k])
    @found.middle_xs[k] = lefts[k] +% (widths[k] >> 1)
    @found.middle_ys[k] = tops[k] +% (heights[k] >> 1)
  }

  @compare_areas(lefts, tops, rights, bottoms)
  for index in 0..pair_count { @compare_blocks(atlas, index, lefts, tops, tags) }
  @work += pair_work * (pair_count * (@room_count + @more_pairs.size) - @room_count)

  @visit_cells(first_bits(filled))
  filled
}

inline fn Survey.compare_areas(
  edit self,
  lefts: Lanes,
  tops: Lanes,
  rights: Lanes,
  bottoms: Lanes,
) {
  for i, column in @columns {
    @in_column[i] = masks.bitmask_x64(k => (lefts[k] < column.end) & (column.start < rights[k]))
  }

  for i, row in @rows {
    @in_row[i] = masks.bitmask_x64(k => (tops[k] < row.end) & (row.start < bottoms[k]))
  }

  // No common area is wider than a word, so `charges.comparison` is just its height.
  for room in 0..Int(@room_count) {
    area = block_in(@outlines[room], 2)
    @hits[room] = 0
    edit efforts = @efforts[room]
    for k in 0..lane_count {
      width = min(rights[k], area.right).saturating_sub(max(lefts[k], area.left))
      height = min(bottoms[k], area.bottom).saturating_sub(max(tops[k], area.top))
      efforts[k] = if min(width, height) > 1 { height } else { 0 }
    }
  }
}

// Compares one pair of each spot's blocks with all of the rooms'. A shape that has run out of pairs
// repeats its last.
inline fn Survey.compare_blocks(
  edit self,
  atlas: Atlas,
  index: Int,
  lefts: Lanes,
  tops: Lanes,
  tags: Lanes,
) {
  var own = [zeros; 8]
  for part in @parts {
    pairs = atlas.families[part.shape].pair_sides
    sides = pairs[min(index, pairs.size - 1)]
    for side in 0..8 {
      table = sides[side]
      for k in 0..lane_count {
        found = table[Int(tags[k] & 15)]
        own[side][k] = if has_lane(part.lanes, k) { found } else { own[side][k] }
      }
    }
  }

  for side in 0..8 {
    for k in 0..lane_count {
      own[side][k] +%= if side % 2 == 0 { lefts[k] } else { tops[k] }
    }
  }

  for room in 0..Int(@room_count) {
    @hits[room] |= lanes_meeting(own, [block_in(@outlines[room], 0), block_in(@outlines[room], 1)])
  }

  for other in @more_pairs { @hits[other.room] |= lanes_meeting(own, other.pair) }
}

// `own` has the four sides of two blocks for each lane.
inline fn lanes_meeting(own: [Lanes; 8], pair: Pair) -> u64 {
  claim every k in 0..lane_count {
    has_bit(result, k)
      == pairs_meet(pair, [block_in_lane(own, 0, k), block_in_lane(own, 1, k)], 0, 0)
  }

  var depths = zeros
  for i in 0..2 {
    block = pair[i]
    for j in 0..2 {
      invariant every lane in 0..lane_count {
        (depths[lane] != 0) == has_met(own, pair, lane, 2 * i + j)
      }

      for k in 0..lane_count {
        across = min(
          block.right.saturating_sub(own[4 * j][k]),
          own[4 * j + 2][k].saturating_sub(block.left),
        )
        down = min(
          block.bottom.saturating_sub(own[4 * j + 1][k]),
          own[4 * j + 3][k].saturating_sub(block.top),
        )
        depths[k] |= min(across, down)
      }
    }
  }

  masks.bitmask_x64(k => depths[k] != 0)
}

// Whether a lane's blocks meet the pair's in one of the first `count` of the four ways.
spec fn has_met(own: [Lanes; 8], pair: Pair, k: Int, count: Int) -> Bool {
  require 0 <= k < lane_count

  (a, b) = (block_in_lane(own, 0, k), block_in_lane(own, 1, k))
  (count > 0 and blocks_meet(pair[0], a, 0, 0))
    or (count > 1 and blocks_meet(pair[0], b, 0, 0))
    or (count > 2 and blocks_meet(pair[1], a, 0, 0))
    or (count > 3 and blocks_meet(pair[1], b, 0, 0))
}

spec fn block_in_lane(own: [Lanes; 8], block: Int, k: Int) -> Block {
  require 0 <= block < 2, 0 <= k < lane_count

  Block {
    left: own[4 * block][k],
    top: own[4 * block + 1][k],
    right: own[4 * block + 2][k],
    bottom: own[4 * block + 3][k],
  }
}

// Takes each spot through its cells, until it meets a room that it overlaps.
inline fn Survey.visit_cells(edit self, wanted: u64) {
  var clear = wanted, sums = zeros, blockers = [nobody; lane_count]
  for visit in @visits[..@visit_count] {
    looking = clear & @in_column[visit.column] & @in_row[visit.row]
    blocked = looking & @hits[visit.room]
    clear ^= blocked
    efforts = @efforts[visit.room]
    for k in 0..lane_count {
      sum = sums[k].saturating_add(efforts[k].saturating_add(visit.effort))
      sums[k] = if has_lane(looking, k) { sum } else { sums[k] }
      blockers[k] = if has_lane(blocked, k) { visit.room } else { blockers[k] }
    }

    if clear == 0 { break }
  }

  (@found.clear, @found.blockers) = (clear, blockers)
  for k in 0..lane_count { @found.efforts[k] = sums[k] }

  // A sum that has reached the top of its byte may be more than that.
  full = masks.bitmask_x64(k => sums[k] == 255)
  if full != 0 { @add_up_again(full) }
}

fn Survey.add_up_again(edit self, lanes: u64) {
  for k in 0..lane_count {
    if not has_lane(lanes, k) { continue }
    var sum: u16 = 0
    for visit in @visits[..@visit_count] {
      if not has_lane(@in_column[visit.column] & @in_row[visit.row], k) { continue }
      sum += u16(visit.effort) + @efforts[visit.room][k]
      if has_lane(@hits[visit.room], k) { break }
    }

    @found.efforts[k] = sum
    @most_effort = max(@most_effort, sum)
  }
}

// Adds the effort of these lanes, and the rooms that block them.
inline fn Findings.tally(self, lanes: u64, edit effort: Int, edit rooms: u64) {
  var sum: u32 = 0, set: u64 = 0
  for k in 0..lane_count {
    sum +%= if has_lane(lanes, k) { u32(@efforts[k]) } else { 0 }
  }

  for k in 0..lane_count {
    set |= if has_lane(lanes, k) { u64(1) << Int(@blockers[k] & 63) } else { 0 }
  }

  effort += sum
  rooms |= set
}

// Whether a room with one of these shapes can join the anchor anywhere. It goes through the spots
// in order, and adds the effort and the set of blockers of those up to the first that's clear.
pub simd fn Survey.has_clear_spot(
  edit self,
  atlas: Atlas,
  anchor: Anchor,
  shapes: [Int],
  edit effort: Int,
  edit rooms: u64,
) -> Bool {
  simd512.enable()

  var passed = 0
  loop {
    count = @test_next(atlas, anchor, shapes)
    clear = @found.clear
    if clear != 0 {
      @found.tally(clear ^ (clear - 1), edit effort, edit rooms)
      passed += clear.trailing_zeros()
      break
    }

    @found.tally(u64.max_value(), edit effort, edit rooms)
    passed += count
    if @next_shape == shapes.size { break }
  }

  page = atlas.pages[anchor.shape]
  for shape in shapes {
    row = page.row(anchor.number, shape)
    if passed < row.count {
      effort += page.effort_through(row, passed)
      return true
    }

    effort += row.effort
    passed -= row.count
  }

  false
}
