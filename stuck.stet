// Tells the designer what the search couldn't do.

import ./charges
import ./graph { Graph }
import ./loops { Loops }
import ./order { Step, steps_for }

// The effort ran out. That doesn't show that there's no floor, so another seed may find one.
pub type Stuck =
  // The rooms of the loop in order, starting with the lowest. The last leads back to the first.
  | open_loop(rooms: List<Int>)
  // There was no space for this room beside the one that leads to it, and no loop joins the two. On
  // a site it can be any room, if no loop through it was found to fail alone.
  | no_space(room: Int)

Stuck is Shown {
  fn text(self) -> Text {
    match self {
      :open_loop(rooms) => "couldn't close the loop through rooms {rooms}"
      :no_space(room) => "couldn't find space for room {room}"
    }
  }
}

// Explains a step that had nowhere to go once the search had reached some step, which is the same
// one or one of its anchors.
pub fn explain(steps: [Step], reached: Int, obstacle: Int) -> Stuck {
  path = loop_through(steps, reached, obstacle) else return :no_space(steps[obstacle].room)
  :open_loop(in_named_order(path.map(step => steps[step].room)))
}

fn in_named_order(rooms: [Int]) -> List<Int> {
  lowest = rooms.find_min_by(room => room) else panic("a loop has rooms")
  var ordered = rooms[lowest..] + rooms[..lowest]
  if ordered[ordered.size - 1] < ordered[1] { ordered[1..].reverse() }
  ordered
}

// Returns the shortest loop that has the connection from a step to its latest placed anchor. If the
// step would have closed a loop, it's one of those, and not one that the search had yet to reach.
fn loop_through(steps: [Step], reached: Int, start: Int) -> List<Int>? {
  placed = steps[start].anchors.filter(anchor => anchor <= reached)
  end = placed.last() else steps[start].followers.first() else return none
  last_allowed = if placed.size >= 2 { reached } else { steps.size }
  var came_from = Map.of_pairs([(start, start)]), queue: List<Int> = [start], at = 0
  while not came_from.has(end) {
    step = try queue.get(at)
    at += 1
    for next in steps[step].anchors + steps[step].followers {
      if next > last_allowed or came_from.has(next) or (step == start and next == end) { continue }
      came_from[next] = step
      queue.push(next)
    }
  }

  var path: List<Int> = [end], step = end
  while step != start {
    step = came_from.get(step) else panic("each step was reached from another")
    path.push(step)
  }

  path
}

// Where several loops run through the room that a search was stuck on, the one that it was closing
// may not be at fault. This returns the shortest that also fails alone, or else the search's own
// answer. A site can stop any loop from closing, so there even a room's only loop is tried, and
// none is named unless it fails. `try_alone` runs a search with some effort, and returns what it
// used if it found a floor.
pub fn second_opinion(
  neighbors: [List<Int>],
  room: Int,
  answer: Stuck,
  is_on_site: Bool,
  max_effort: Int,
  try_alone: fn([Step], Int) -> Int?,
) -> Stuck {
  // A trial may use all that's left, since the first to fail is the last. With little left, a good
  // loop would fail too, so no trial starts with less than half.
  allowance = max_effort / 4
  var loops = Loops.through(neighbors, room, allowance / 2), effort = 0
  var next = loops.next()
  if loops.is_empty() and not is_on_site { return answer }

  fallback = if is_on_site { Stuck.no_space(room) } else { answer }
  var favorite: List<Int>? = if answer is :open_loop(rooms) { rooms } else { none }
  while next is some(listed) {
    // Of the loops of one size, the search's own goes first.
    var trials = List<List<Int>>()
    if favorite?.size == listed.size and favorite.take() is some(rooms) { trials.push(rooms) }
    if answer != :open_loop(in_named_order(listed)) { trials.push(in_named_order(listed)) }

    for rooms in trials {
      effort += charges.loop_trial(rooms.size)
      left = allowance - loops.effort - effort
      if left < allowance / 2 { return fallback }
      effort += try_alone(steps_alone(rooms), left) else return :open_loop(rooms)
    }

    next = loops.next()
  }

  fallback
}

// The steps for a level that has only this loop.
fn steps_alone(rooms: [Int]) -> List<Step> {
  size = rooms.size
  ring = List.filled_by(size, i => [(i + size - 1) % size, (i + 1) % size].sorted())
  steps_for(Graph.new(ring))[0].map(step => Step { ..step, room: rooms[step.room] })
}
