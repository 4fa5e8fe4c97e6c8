// Places the rooms of one wing, or of a whole site, in order. When a room has nowhere to go, the
// search takes back a room that was to blame, and whatever hangs from it, but leaves the rest of
// the floor alone.

import random
import ./catalog { Catalog }
import ./charges
import ./order { Step }
import ./placer { Placer }
import ./plot { Plot }
import ./pose { Spot }
import ./stuck { Stuck, explain }

pub type Search {
  steps: [Step],
  placer: Placer,

  // The steps that aren't on the board. If a step is on it, so are its anchors.
  waiting: Heap<Int>,

  // The latest step that has failed with every earlier one on the board, and what was unmet then.
  furthest_failure: (Int, Int) = (0, 0),
}

pub fn Search.new(
  catalog: Catalog,
  plot: read Plot?,
  steps: [Step],
  take rng: random.Rng,
  max_effort: Int,
) -> Search {
  Search {
    steps,
    placer: Placer.new(catalog, plot, steps, rng, max_effort),
    waiting: Heap.of(List.filled_by(steps.size, step => Int(step)), is_earlier),
  }
}

fn is_earlier(a: Int, b: Int) -> Bool { a < b }

// Returns each step's spot.
pub fn Search.run(edit self) -> List<Spot> fails Stuck {
  while @waiting.pop(is_earlier) is some(step) {
    if @insist(step) {
      @placer.blame.note_progress(@steps.size - @waiting.size)
    } else {
      @waiting.push(step, is_earlier)
    }
  }

  List.filled_by(@steps.size, step => @placer.board.spot(step) else panic("no step is waiting"))
}

pub fn Search.total_effort(edit self) -> Int { @placer.budget.total() }

// The room that a search that has failed was stuck on.
pub fn Search.stuck_room(self) -> Int { @steps[@furthest_failure.1].room }

// Places a step, taking back rooms until there's space for it, so that those have to find somewhere
// else. Returns false if one of its own anchors had to go.
fn Search.insist(edit self, step: Int) -> Bool fails Stuck {
  while @steps[step].anchors.all(anchor => @placer.board.spot(anchor) is not none) {
    if @placer.place(step) { return true }

    // While an earlier room is off the board, no follower has to join it. So a candidate can get
    // past the real obstacle, and be refused for a later follower that's not at fault.
    is_ahead = @waiting.peek() is some(earliest) and earliest < step
    if not is_ahead {
      @furthest_failure = max(@furthest_failure, (step, @placer.unmet))
    }

    if @placer.budget.is_spent() {
      fail explain(@steps, @furthest_failure.0, @furthest_failure.1)
    }

    if @culprit_for(step) is some(culprit) { @take_back(culprit) }
  }

  false
}

// Chooses among the rooms that were in a step's way, and those that it had to join.
fn Search.culprit_for(edit self, step: Int) -> Int? {
  edit placer = @placer
  placer.blame_anchors(step)
  placer.blame.choose(@steps, placer.board, edit placer.rng, edit placer.budget.effort)
}

// Lifts a room, and every room that was placed against it, or against those.
fn Search.take_back(edit self, first: Int) {
  var steps: List<Int> = [first]
  while steps.pop() is some(step) {
    if not @placer.board.lift(step) { continue }
    @placer.budget.effort += charges.lifted_room
    @waiting.push(step, is_earlier)
    steps.extend(@steps[step].followers)
  }
}
