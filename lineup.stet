// The candidates of a room that has one anchor, tested in bulk before their turns come.
//
// Nearly all of them are blocked, and trying a blocked one only adds to the effort and names a
// suspect. So the search is handed just the clear ones, in the order in which it would have reached
// them, and the blocked ones in between are accounted for together.

import masks
import random
import cpu/simd512
import ./atlas { Anchor, Atlas }
import ./guide { Strains }
import ./page { lane_count }
import ./survey { Survey, first_lanes, nobody }

pub type Lineup {
  pub survey: Survey,

  // The shapes that have been added, and the number of each one's first spot.
  shapes: List<(Int, Int)> = [],
  size: Int = 0,

  // For each spot, by its number. These lists only grow, and may be longer than `size`.
  blockers: List<u8> = [],
  efforts: List<u16> = [],
  strains: List<u16> = [],

  // The spots' numbers, shuffled within each shape, and how many of them have had their first turn.
  order: List<u32> = [],
  passed: Int = 0,

  // What the guide added at random to each strained spot that's been passed.
  jitters: List<u8> = [],

  // The latest shape's spots that are still to be passed: how many are strained, the effort of the
  // others, and how many of the others are clear.
  strained_left: Int = 0,
  effort_left: Int = 0,
  clear_left: Int = 0,

  // For the second turn. A strained spot's key is its strain and then its place in `order`, and the
  // others' keys are 0. The spots whose keys are up to `last_key` have had their turn.
  has_strained_clear: Bool = false,
  pub readonly strained_effort: Int = 0,
  keys: List<u64> = [],
  clear_keys: List<u64> = [],
  last_key: u64 = 0,
}

pub fn Lineup.new(step_count: Size) -> Lineup { Lineup { survey: Survey.new(step_count) } }

pub fn Lineup.clear(edit self) {
  @shapes.clear()
  @jitters.clear()
  (@size, @passed, @strained_effort) = (0, 0, 0)
  @has_strained_clear = false
  @last_key = 0
}

// Tests and shuffles a shape's spots, and returns how many there are.
pub simd fn Lineup.add(
  edit self,
  atlas: Atlas,
  anchor: Anchor,
  shape: Int,
  guide: Strains,
  edit rng: random.Rng,
  edit effort: Int,
) -> Int {
  simd512.enable()

  page = atlas.pages[anchor.shape]
  row = page.row(anchor.number, shape)
  (first, count) = (@size, Int(row.count))
  effort += row.effort + 8 * count
  @shapes.push((shape, first))
  @size += count
  if @order.size < @size + lane_count { @make_room() }

  bytes = page.bytes[row.start..][..3 * count + lane_count]
  var strained_count = 0
  var easy_effort = 0
  var strained_effort = 0
  var clear_count = 0
  var strained_clear: u64 = 0
  for at in 0..count by lane_count {
    wanted = first_lanes(count - at)
    found = @survey.test_apart(
      atlas.families[shape],
      bytes[at..][..lane_count],
      bytes[count + at..][..lane_count],
      bytes[2 * count + at..][..lane_count],
      wanted,
    )

    strains = guide.of(found.middle_xs, found.middle_ys)
    strained = masks.bitmask_x64(k => strains[k] > 0) & wanted
    clear = found.clear() & wanted
    strained_count += strained.count_ones()
    clear_count += (clear & ~strained).count_ones()
    strained_clear |= clear & strained
    easy_effort += found.effort(wanted & ~strained)
    strained_effort += found.effort(strained)

    @blockers[first + at..][..lane_count].copy_from(found.blockers)
    @efforts[first + at..][..lane_count].copy_from(found.efforts)
    @strains[first + at..][..lane_count].copy_from(strains)
    edit order = @order[first + at..][..lane_count]
    number = u32(first + at)
    for k in 0..lane_count { order[k] = number +% u32(k) }
  }

  (@strained_left, @effort_left, @clear_left) = (strained_count, easy_effort, clear_count)
  @strained_effort += strained_effort
  @has_strained_clear |= strained_clear != 0
  rng.shuffle(edit @order[first..@size])
  count
}

fn Lineup.make_room(edit self) {
  size = 2 * (@size + lane_count)
  @blockers.grow_to(size, 0)
  @efforts.grow_to(size, 0)
  @strains.grow_to(size, 0)
  @order.grow_to(size, 0)
}

// Passes the latest shape's spots as far as one that's clear and suits the guide, and returns it.
// The effort includes its own.
pub fn Lineup.next_easy(edit self, jitter: Int, edit rng: random.Rng, edit effort: Int) -> Int? {
  if @clear_left == 0 {
    effort += @effort_left
    @draw_jitters(@strained_left, jitter, edit rng)
    @passed = @size
    return none
  }

  var strained_count = 0, easy_effort = 0, at = @passed, spot = @order[at]
  while not ((@strains[spot] == 0) & (@blockers[spot] == nobody)) {
    is_strained = Int(@strains[spot] > 0)
    strained_count += is_strained
    easy_effort += (1 - is_strained) * @efforts[spot]
    at += 1
    spot = @order[at]
  }

  easy_effort += @efforts[spot]
  effort += easy_effort
  @draw_jitters(strained_count, jitter, edit rng)
  @passed = at + 1
  @strained_left -= strained_count
  @effort_left -= easy_effort
  @clear_left -= 1
  spot
}

pub fn Lineup.has_spots_left(self) -> Bool { @passed < @size }

inline fn Lineup.draw_jitters(edit self, count: Int, jitter: Int, edit rng: random.Rng) {
  first = @jitters.size
  @jitters.grow_by(count, 0)
  for edit drawn in @jitters[first..] { drawn = u8(rng.below(jitter + 1)) }
}

// Starts the second turn, and returns how many strained spots are clear.
pub fn Lineup.sort_strained(edit self) -> Int {
  @clear_keys.clear()
  if not @has_strained_clear { return 0 }

  @keys.grow_to(@size, 0)
  @jitters.push(0)
  var drawn = 0
  for turn, spot in @order[..@size] {
    strain = @strains[spot]
    key = (u64(strain) + @jitters[drawn]) << 32 | u64(turn)
    @keys[spot] = key *% u64(strain > 0)
    drawn += Int(strain > 0)
    if (@blockers[spot] == nobody) & (strain > 0) { @clear_keys.push(key) }
  }

  @clear_keys.sort()
  @clear_keys.size
}

// Returns the clear spot that's this far along in the second turn.
pub fn Lineup.strained_spot(self, rank: Int) -> Int { @order[u32.wrap(@clear_keys[rank])] }

// Passes the strained spots up to and including a clear one, and returns their effort.
pub simd fn Lineup.pass_through(edit self, rank: Int) -> Int {
  simd512.enable()

  (low, high) = (@last_key, @clear_keys[rank])
  (keys, efforts) = (@keys[..@size], @efforts[..@size])
  var sum: u64 = 0
  for spot in 0..keys.size {
    sum +%= if (low < keys[spot]) & (keys[spot] <= high) { u64(efforts[spot]) } else { 0 }
  }

  @last_key = high
  @strained_effort -= Int(sum)
  Int(sum)
}

// Passes the rest of the strained spots, and returns their effort.
pub fn Lineup.pass_all(edit self) -> Int {
  @last_key = u64.max_value()
  replace(edit @strained_effort, 0)
}

// Returns the set of the survey's rooms that have blocked a spot in its turn.
pub simd fn Lineup.suspects(self) -> u64 {
  simd512.enable()

  if @last_key == u64.max_value() { return @blockers_where(@size, _ => true) }
  if @last_key > 0 {
    keys = @keys[..@size]
    return @blockers_where(keys.size, spot => keys[spot] <= @last_key)
  }

  // The first turn may have ended part of the way through the latest shape.
  (_, first) = @shapes.last() else return 0
  strains = @strains[..first]
  var rooms = @blockers_where(strains.size, spot => strains[spot] == 0)
  for spot in @order[first..@passed] { rooms |= u64(@strains[spot] == 0) << Int(@blockers[spot]) }

  rooms
}

inline fn Lineup.blockers_where(self, count: Size, counts: fn(Int) -> Bool) -> u64 {
  var rooms: u64 = 0
  for spot, room in @blockers[..count] {
    rooms |= if counts(spot) { u64(1) << Int(room & 63) } else { 0 }
  }

  rooms
}

pub fn Lineup.effort(self, spot: Int) -> Int { @efforts[spot] }

// Returns a spot's shape, and its position in that shape's row.
pub fn Lineup.locate(self, spot: Int) -> (Int, Int) {
  (shape, first) = @shapes[@shapes.partition_point(((_, start)) => start <= spot) - 1]
  (shape, spot - first)
}
