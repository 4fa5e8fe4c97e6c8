// Tells the designer what the search couldn't do.

import ./order { Step }

// The effort ran out. That doesn't show that there's no floor, so another seed may find one.
pub type Stuck =
  // The rooms of the loop in order, starting with the lowest. The last leads back to the first.
  | open_loop(rooms: List<Int>)
  // There was no space for this room beside the one that leads to it, and no loop joins the two.
  | no_space(room: Int)

Stuck is Shown {
  fn text(self) -> Text {
    match self {
      :open_loop(rooms) => "couldn't close the loop through rooms {rooms}"
      :no_space(room) => "couldn't find space for room {room}"
    }
  }
}

// Explains a step that had nowhere to go once the search had reached some step, which is the same
// one or one of its anchors.
pub fn explain(steps: [Step], reached: Int, obstacle: Int) -> Stuck {
  path = loop_through(steps, reached, obstacle) else return :no_space(steps[obstacle].room)
  rooms = path.map(step => steps[step].room)
  lowest = rooms.find_min_by(room => room) else panic("a loop has rooms")
  var ordered = rooms[lowest..] + rooms[..lowest]
  if ordered[ordered.size - 1] < ordered[1] { ordered[1..].reverse() }
  :open_loop(ordered)
}

// Returns the shortest loop that has the connection from a step to its latest placed anchor. If the
// step would have closed a loop, it's one of those, and not one that the search had yet to reach.
fn loop_through(steps: [Step], reached: Int, start: Int) -> List<Int>? {
  placed = steps[start].anchors.filter(anchor => anchor <= reached)
  end = placed.last() else steps[start].followers.first() else return none
  last_allowed = if placed.size >= 2 { reached } else { steps.size }
  var came_from = Map.of_pairs([(start, start)]), queue: List<Int> = [start], at = 0
  while not came_from.has(end) {
    step = try queue.get(at)
    at += 1
    for next in steps[step].anchors + steps[step].followers {
      if next > last_allowed or came_from.has(next) or (step == start and next == end) { continue }
      came_from[next] = step
      queue.push(next)
    }
  }

  var path: List<Int> = [end], step = end
  while step != start {
    step = came_from.get(step) else panic("each step was reached from another")
    path.push(step)
  }

  path
}
