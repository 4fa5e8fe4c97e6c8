// Finds the loops in the graph of connections, which is given as each room's neighbors.
//
// Rooms that are pinned to a site are taken as one room. A path from one to another has to end at a
// given place, just as a loop does, so it counts as one.

pub data Graph {
  neighbors: List<List<Int>>,
  // Two rooms are in the same cluster if no one connection is the only way between them. So a
  // connection is on a loop just when its rooms are. A cluster is known by one of its rooms.
  cluster: List<Int>,
  // Whether a room is on a loop, or on the way to one from another or from a pin.
  is_in_core: List<Bool>,
  pinned: List<Int>,
  // The sets of rooms that can reach each other. Most levels have one. The first has any that are
  // pinned.
  wings: List<List<Int>>,
}

pub fn Graph.new(neighbors: [List<Int>], pinned: [Int] = []) -> Graph {
  // Each wing is a breadth-first tree, whose roots are their own parents.
  var parent = List.filled(neighbors.size, -1), depth = List.filled(neighbors.size, 0)
  var wings = List<List<Int>>()
  for first in pinned.first_items(1) + List.filled_by(neighbors.size, room => Int(room)) {
    if parent[first] >= 0 { continue }
    var wing: List<Int> = if first == pinned.first() { copy pinned } else { [first] }, at = 0
    for root in wing { parent[root] = root }
    while at < wing.size {
      room = wing[at]
      at += 1
      for next in neighbors[room] {
        if parent[next] >= 0 { continue }
        parent[next] = room
        depth[next] = depth[room] + 1
        wing.push(next)
      }
    }

    wings.push(wing)
  }

  // A connection that the tree left out closes a loop, through its rooms' nearest common ancestor.
  var loops_with_parent = List.filled(neighbors.size, false)
  for room, others in neighbors {
    for other in others {
      if other < room or parent[room] == other or parent[other] == room { continue }
      var a = room, b = other
      while a != b and depth[a] + depth[b] > 0 {
        if depth[a] < depth[b] { swap(edit a, edit b) }
        loops_with_parent[a] = true
        a = parent[a]
      }
    }
  }

  var cluster = List.filled_by(neighbors.size, room => room)
  for room in pinned { cluster[room] = cluster[pinned[0]] }
  for wing in wings {
    for room in wing {
      if loops_with_parent[room] { cluster[room] = cluster[parent[room]] }
    }
  }

  Graph { neighbors, cluster, is_in_core: core_of(neighbors, pinned), pinned, wings }
}

// The core is what's left when dead ends have been removed until there are none. A pinned room
// is never removed, so the way from it to a loop is in the core.
fn core_of(neighbors: [List<Int>], pinned: [Int]) -> List<Bool> {
  var exits = neighbors.map(others => Int(others.size))
  for room in pinned { exits[room] += 2 }
  var dead_ends = List.filled_by(neighbors.size, room => room).filter(room => exits[room] == 1)
  while dead_ends.pop() is some(room) {
    for other in neighbors[room] {
      exits[other] -= 1
      if exits[other] == 1 { dead_ends.push(other) }
    }
  }

  exits.map(count => count >= 2)
}

pub fn Graph.is_on_loop(self, a: Int, b: Int) -> Bool { @cluster[a] == @cluster[b] }

pub fn Graph.is_pinned(self, wing: [Int]) -> Bool { wing[0] == @pinned.first() }
