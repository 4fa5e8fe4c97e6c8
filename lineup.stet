// The candidates of a room that has one anchor, tested in bulk before their turns come.
//
// Nearly all of them are blocked, and trying a blocked one only adds to the effort and names a
// suspect. So the search is handed just the clear ones, in the order in which it would have reached
// them, and the blocked ones that came before are tallied at the end.

import masks
import random
import cpu/simd512
import ./atlas { Anchor, Atlas }
import ./bits { Lanes, each_bit, first_bits, lane_count }
import ./charges
import ./guide { Strains }
import ./pose { Spot }
import ./survey { Survey, nobody }

// A tested spot. From the top, it has 16 bits for its strain, 16 for its effort, 24 for its number
// and 8 for its kind. Spots are numbered as they're tested, and the numbers wrap around, which
// they can't do within one shape.
type Candidate = u64

const number_mask = (1 << 24) - 1

// A kind is a blocker, plus this if the spot is strained.
const strained_kind: u8 = 128

inline fn strain_of(candidate: Candidate) -> Int { Int(candidate >> 48) }

inline fn effort_of(candidate: Candidate) -> u64 { (candidate >> 32) & 0xffff }

inline fn kinds_of(candidates: [Candidate]) -> Lanes {
  require candidates.size == lane_count

  var kinds: Lanes = [0; lane_count]
  for k in 0..lane_count { kinds[k] = u8.wrap(candidates[k]) }

  kinds
}

pub type Lineup {
  pub survey: Survey,

  // The first `size` are those of the shapes that have been added, shuffled within each shape, and
  // `starts` has where each shape's begin. After them come any that were tested ahead, and then
  // room for a vector.
  candidates: List<Candidate> = [],
  starts: List<Int> = [],
  size: Size = 0,
  tested: Size = 0,

  // The candidates take their turns by strain, and then by position. The last to have had one is
  // the one with this strain that's just before `passed`.
  strain: Int = 0,
  passed: Size = 0,

  // The strain and the position of each clear candidate that's waiting for its turn, last first.
  waiting: List<(Int, Int)> = [],
  has_strained_clear: Bool = false,
}

pub fn Lineup.new(step_count: Size) -> Lineup { Lineup { survey: Survey.new(step_count) } }

pub fn Lineup.clear(edit self) {
  @starts.clear()
  @waiting.clear()
  (@size, @tested, @strain, @passed, @has_strained_clear) = (0, 0, 0, 0, false)
}

// Tests and shuffles the spots of the next of these shapes, and returns how many there are.
pub simd fn Lineup.add(
  edit self,
  atlas: Atlas,
  anchor: Anchor,
  shapes: [Int],
  guide: Strains,
  edit rng: random.Rng,
  edit effort: Int,
) -> Int {
  simd512.enable()

  row = atlas.row(anchor, shapes[@starts.size])
  first = @size
  effort += row.effort + charges.shuffled_spot * row.count
  @starts.push(first)
  @size += row.count
  if @candidates.size < @size + lane_count { @candidates.grow_to(2 * (@size + lane_count), 0) }

  while @tested < @size {
    count = @survey.test_next(atlas, anchor, shapes)
    found = @survey.found
    strains = guide.of(found.middle_xs, found.middle_ys)
    number = u32.wrap(@tested)
    edit candidates = @candidates[@tested..][..lane_count]
    var kinds = copy found.blockers
    for k in 0..lane_count {
      kinds[k] |= if strains[k] > 0 { strained_kind } else { 0 }
    }

    for k in 0..lane_count {
      high = (u32(strains[k]) << 16) | found.efforts[k]
      low = ((number +% u32(k)) <<% 8) | kinds[k]
      candidates[k] = (u64(high) << 32) | low
    }

    @has_strained_clear |= (found.clear & masks.bitmask_x64(k => kinds[k] >= strained_kind)) != 0
    @tested += count
  }

  rng.shuffle(edit @candidates[first..@size])
  row.count
}

// Passes the latest shape's candidates as far as one that's clear and suits the guide, and returns
// whether there is one. Each strained one on the way has a random amount added to its strain.
pub simd fn Lineup.next_easy(edit self, jitter: u8, edit rng: random.Rng) -> Bool {
  simd512.enable()

  while @passed < @size {
    count = min(@size - @passed, lane_count)
    edit next = @candidates[@passed..][..lane_count]
    kinds = kinds_of(next)
    easy = masks.bitmask_x64(k => kinds[k] == nobody) & first_bits(count)
    before_easy = (easy ^ (easy -% 1)) & first_bits(count)
    strained = masks.bitmask_x64(k => kinds[k] >= strained_kind) & before_easy
    each_bit(strained, k => { next[k] += u64(rng.below(Int(jitter) + 1)) << 48 })

    @passed += min(count, easy.trailing_zeros() + 1)
    if easy != 0 { return true }
  }

  false
}

pub fn Lineup.has_spots_left(self) -> Bool { @passed < @size }

// Finds the strained candidates that are clear, once all of the shapes have been passed.
pub simd fn Lineup.sort_strained(edit self) {
  simd512.enable()

  if not @has_strained_clear { return }

  for at in 0..@size by lane_count {
    next = @candidates[at..][..lane_count]
    kinds = kinds_of(next)
    lanes = masks.bitmask_x64(k => kinds[k] == (nobody | strained_kind)) & first_bits(@size - at)
    each_bit(lanes, k => @waiting.push((strain_of(next[k]), at + k)))
  }

  @waiting.sort_by_int(((strain, _)) => strain)
  @waiting.reverse()
}

// Passes the strained candidates as far as one that's clear, and returns whether there is one.
pub fn Lineup.next_strained(edit self) -> Bool {
  (strain, position) = @waiting.pop() else {
    (@strain, @passed) = (u16.max_value(), @size)
    return false
  }

  (@strain, @passed) = (strain, position + 1)
  true
}

// The spot that `next_easy` or `next_strained` stopped at.
pub fn Lineup.current(self, atlas: Atlas, anchor: Anchor, shapes: [Int]) -> Spot {
  shape = @starts.partition_point(start => start < @passed) - 1
  number = Int(@candidates[@passed - 1] >> 8)
  atlas.spot(anchor, shapes[shape], (number - @starts[shape]) & number_mask)
}

pub fn Lineup.most_effort(self) -> Int { @size * @survey.most_effort }

pub fn Lineup.effort_before_current(self) -> Int {
  @tally().0 - Int(effort_of(@candidates[@passed - 1]))
}

// Returns the effort of the candidates that have had their turns, and the set of their blockers.
pub simd fn Lineup.tally(self) -> (Int, u64) {
  simd512.enable()

  var sums = [u64(0); 8], sets = [u64(0); 8]
  for (first, end, limit) in [(0, @passed, @strain + 1), (@passed, @size, @strain)] {
    for at in first..end by 8 {
      next = @candidates[at..][..8]
      for k in 0..8 {
        has_had_turn = (strain_of(next[k]) < limit) & (k < end - at)
        sums[k] +%= if has_had_turn { effort_of(next[k]) } else { 0 }
        sets[k] |= if has_had_turn { u64(1) << Int(next[k] & 63) } else { 0 }
      }
    }
  }

  var sum: u64 = 0, set: u64 = 0
  for k in 0..8 { (sum, set) = (sum +% sums[k], set | sets[k]) }

  (Int(sum), set)
}
