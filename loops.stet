// Lists the loops through one room, shortest first. A mesh has far too many to list, so each is
// found only when it could be the next, and the work is counted as effort.
//
// The heap has the shortest loop that starts with each of several paths. Any other loop that starts
// with one of those turns off somewhere, so taking a loop out puts in the shortest for each
// turning.

import ./charges

pub type Loops {
  neighbors: [List<Int>],
  found: Heap<Loop> = Heap(),

  pub readonly effort: Int = 0,
  max_effort: Int,

  // Scratch space, which is left false.
  is_taken: List<Bool>,
}

// It's the shortest loop that starts with its first `path_size` rooms.
data Loop { rooms: List<Int>, path_size: Int }

// A search reached a room from the one at this position in its queue.
data Visit { room: Int, from: Int }

pub fn Loops.through(neighbors: [List<Int>], room: Int, max_effort: Int) -> Loops {
  var loops = Loops { neighbors, max_effort, is_taken: List.filled(neighbors.size, false) }
  loops.add_turnings(Loop { rooms: [room], path_size: 1 })
  loops
}

// Returns none once there are no more loops, or the effort has run out.
pub fn Loops.next(edit self) -> List<Int>? {
  if @effort >= @max_effort { return none }
  shortest = try @found.pop(is_before)
  @add_turnings(shortest)
  shortest.rooms
}

pub fn Loops.is_empty(self) -> Bool { @found.is_empty() }

fn is_before(a: Loop, b: Loop) -> Bool { (a.rooms.size, a.rooms[..]) < (b.rooms.size, b.rooms[..]) }

fn Loops.add_turnings(edit self, taken: Loop) {
  rooms = taken.rooms
  for index, room in rooms {
    @is_taken[room] = true
    @effort += charges.loop_visit * @neighbors[room].size
    if index + 1 < taken.path_size { continue }
    for next in @neighbors[room] {
      if @is_taken[next] or next == rooms.get(index + 1) or @effort >= @max_effort { continue }

      // A loop is gone around just one way, which is toward the lower of its first room's
      // neighbors.
      second = if index == 0 { next } else { rooms[1] }
      rest = @way_back(next, rooms[0], second) else continue
      @effort += charges.loop_visit * index
      @found.push(Loop { rooms: rooms[..=index] + rest, path_size: index + 2 }, is_before)
    }
  }

  for room in rooms { @is_taken[room] = false }
}

// Returns the shortest path of free rooms from `start` to a neighbor of `home` that's above
// `second`.
fn Loops.way_back(edit self, start: Int, home: Int, second: Int) -> List<Int>? {
  var queue: List<Visit> = [Visit { room: start, from: 0 }], at = 0
  @is_taken[start] = true
  @effort += charges.way_back
  while at < queue.size {
    room = queue[at].room
    @effort += charges.loop_visit * @neighbors[room].size
    if room > second and @neighbors[room].has(home) { break }
    for next in @neighbors[room] {
      if not replace(edit @is_taken[next], true) { queue.push(Visit { room: next, from: at }) }
    }

    at += 1
  }

  for visit in queue { @is_taken[visit.room] = false }

  var path: List<Int> = [(try queue.get(at)).room]
  while at > 0 {
    at = queue[at].from
    path.push(queue[at].room)
  }

  path.reversed()
}
