// Chooses which room to take back when a step has failed.
//
// Taking a room back also takes back its load: the rooms that were placed against it, and against
// those. So the choice is the suspect whose load, times how often it's been tried lately, is least.
// Cheap repairs come first, and a room with a large load gets its turn only once about as much work
// has gone into each of the smaller ones.

import random
import ./board { Board }
import ./charges
import ./order { Step }

pub type Blame {
  // The steps that have ruled out one of the current step's candidates.
  suspects: List<Int> = [],
  is_suspect: List<Bool>,

  // How often each step has been chosen since the board was last fuller than ever before, and the
  // steps that have been.
  tries: List<Int>,
  tried: List<Int> = [],
  most_placed: Int = 0,

  // Scratch space for choosing, which leaves it zero: a bit for each step that's queued, and the
  // least that its load can be. No word before `first_word` has a bit set.
  queued: List<u64>,
  least_loads: List<Int>,
  first_word: Int = 0,

  // Scratch space for counting a load, which leaves it false.
  is_counted: List<Bool>,
  counted: List<Int>,
}

// A try is worth this many points. Up to two tries' worth is added at random, to break up cycles.
const try_points = 4

// A failed step tries every candidate, which is as much work as placing several rooms. So this is
// added to each load. It was chosen with the benchmark.
const failure_load = 5

pub fn Blame.new(step_count: Size) -> Blame {
  Blame {
    is_suspect: List.filled(step_count, false),
    tries: List.filled(step_count, 0),
    queued: List.filled(step_count.ceil_div(64), 0),
    least_loads: List.filled(step_count, 0),
    is_counted: List.filled(step_count, false),
    counted: List.filled(step_count + 1, 0),
  }
}

pub fn Blame.suspect(edit self, step: Int) {
  if not replace(edit @is_suspect[step], true) { @suspects.push(step) }
}

pub fn Blame.clear_suspects(edit self) {
  while @suspects.pop() is some(step) { @is_suspect[step] = false }
}

// Forgets the old tries if the search has got further than before, since they've worked.
pub fn Blame.note_progress(edit self, placed_count: Int) {
  if placed_count <= @most_placed { return }
  @most_placed = placed_count
  while @tried.pop() is some(step) { @tries[step] = 0 }
}

// Returns one of the suspects, or a room that one of them hangs from. It's none if none is placed.
pub fn Blame.choose(
  edit self,
  steps: [Step],
  board: Board,
  edit rng: random.Rng,
  edit effort: Int,
) -> Int? {
  // Each step is queued with the least that its load can be, which is more than any follower's.
  // That rules most of them out with no need to count. The latest come first, since they're the
  // lightest.
  var word = (try @suspects.max()) >> 6
  @first_word = word
  for index in 0..@suspects.size { @enqueue(@suspects[index], 1, edit effort) }

  var chosen: Int? = none, least_cost = Int.max_value()
  while word >= @first_word {
    if @queued[word] == 0 {
      word -= 1
      continue
    }

    bit = @queued[word].bit_width() - 1
    @queued[word] ^= u64(1) << bit
    step = 64 * word + bit
    var load = replace(edit @least_loads[step], 0)
    if board.spot(step) is none { continue }

    points = try_points * (1 + @tries[step]) + rng.below(2 * try_points)
    if (load + failure_load) * points < least_cost {
      too_heavy = least_cost.ceil_div(points) - failure_load
      load = @load(steps, board, step, too_heavy)
      effort += charges.counted_step * load
      if load < too_heavy {
        (chosen, least_cost) = (step, (load + failure_load) * points)
      }
    }

    if (load + failure_load) * try_points >= least_cost { continue }
    for anchor in steps[step].anchors { @enqueue(anchor, load + 1, edit effort) }
  }

  culprit = try chosen
  if @tries[culprit] == 0 { @tried.push(culprit) }
  @tries[culprit] += 1
  culprit
}

inline fn Blame.enqueue(edit self, step: Int, least_load: Int, edit effort: Int) {
  @queued[step >> 6] |= u64(1) << (step & 63)
  @least_loads[step] = max(@least_loads[step], least_load)
  @first_word = min(@first_word, step >> 6)
  effort += charges.queued_step
}

// Counts a step and the placed steps that hang from it, but stops once there are `limit` or more.
fn Blame.load(edit self, steps: [Step], board: Board, first: Int, limit: Int) -> Int {
  var count = 1, at = 0
  @counted[0] = first
  while at < count < limit {
    for follower in steps[@counted[at]].followers {
      is_new = (board.spot(follower) is not none) & (not @is_counted[follower])
      @is_counted[follower] |= is_new
      @counted[count] = follower
      count += Int(is_new)
    }

    at += 1
  }

  for step in @counted[..count] { @is_counted[step] = false }

  count
}
