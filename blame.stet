// Chooses which room to take back when a step has failed.
//
// Taking a room back also takes back its load: the rooms that were placed against it, and against
// those. So the choice is the suspect whose load, times how often it's been tried lately, is least.
// Cheap repairs come first, and a room with a large load gets its turn only once about as much work
// has gone into each of the smaller ones.

import random
import ./board { Board }
import ./order { Step }

pub type Blame {
  // The steps that have ruled out one of the current step's candidates.
  suspects: List<Int> = [],
  is_suspect: List<Bool>,

  // How often each step has been chosen since the board was last fuller than ever before.
  tries: Map<Int, Int> = Map(),
  most_placed: Int = 0,

  // Scratch space for counting a load, which leaves it false.
  is_counted: List<Bool>,
}

// A try is worth this many points. Up to two tries' worth is added at random, to break up cycles.
const try_points = 4

// A failed step tries every candidate, which is as much work as placing several rooms. So this is
// added to each load. It was chosen with the benchmark.
const failure_load = 5

pub fn Blame.new(step_count: Size) -> Blame {
  Blame { is_suspect: List.filled(step_count, false), is_counted: List.filled(step_count, false) }
}

pub fn Blame.suspect(edit self, step: Int) {
  if not replace(edit @is_suspect[step], true) { @suspects.push(step) }
}

pub fn Blame.clear_suspects(edit self) {
  while @suspects.pop() is some(step) { @is_suspect[step] = false }
}

// Forgets the old tries if the search has got further than before, since they've worked.
pub fn Blame.note_progress(edit self, placed_count: Int) {
  if placed_count <= @most_placed { return }
  @most_placed = placed_count
  @tries.clear()
}

// Returns one of the suspects, or a room that one of them hangs from. It's none if none is placed.
pub fn Blame.choose(
  edit self,
  steps: [Step],
  board: Board,
  edit rng: random.Rng,
  edit effort: Int,
) -> Int? {
  // Each step is queued with the least that its load can be, which is more than any follower's.
  // That rules most of them out with no need to count. The latest come first, since they're the
  // lightest.
  var queue = Heap.of(@suspects.map(step => (step, 1)), is_later), previous = -1
  var chosen: Int? = none, least_cost = Int.max_value()
  while queue.pop(is_later) is some((step, least_load)) {
    effort += 16
    if replace(edit previous, step) == step or board.spot(step) is none { continue }

    points = try_points * (1 + (@tries.get(step) else 0)) + rng.below(2 * try_points)
    too_heavy = least_cost.ceil_div(points) - failure_load
    var load = least_load
    if load < too_heavy {
      load = @load(steps, board, step, too_heavy)
      effort += 4 * load
      if load < too_heavy {
        (chosen, least_cost) = (step, (load + failure_load) * points)
      }
    }

    if (load + failure_load) * try_points >= least_cost { continue }
    for anchor in steps[step].anchors { queue.push((anchor, load + 1), is_later) }
  }

  @tries.increment(try chosen)
  chosen
}

fn is_later(a: (Int, Int), b: (Int, Int)) -> Bool { a > b }

// Counts a step and the placed steps that hang from it, but stops once there are `limit` or more.
fn Blame.load(edit self, steps: [Step], board: Board, first: Int, limit: Int) -> Int {
  var counted: List<Int> = [first], at = 0
  while at < counted.size < limit {
    for follower in steps[counted[at]].followers {
      if board.spot(follower) is none or replace(edit @is_counted[follower], true) { continue }
      counted.push(follower)
    }

    at += 1
  }

  for step in counted { @is_counted[step] = false }

  counted.size
}
