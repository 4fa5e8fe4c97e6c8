// Finds the loops in the graph of connections, which is given as each room's neighbors.

pub data Graph {
  neighbors: List<List<Int>>,
  // Two rooms are in the same cluster if no one connection is the only way between them. So a
  // connection is on a loop just when its rooms are. A cluster is known by one of its rooms.
  cluster: List<Int>,
  // Whether a room is on a loop, or on the way from one loop to another.
  is_in_core: List<Bool>,
  // The sets of rooms that can reach each other. Most levels have one.
  wings: List<List<Int>>,
}

pub fn Graph.new(neighbors: [List<Int>]) -> Graph {
  // Each wing is a breadth-first tree, whose root is its own parent.
  var parent = List.filled(neighbors.size, -1), depth = List.filled(neighbors.size, 0)
  var wings = List<List<Int>>()
  for root in 0..neighbors.size {
    if parent[root] >= 0 { continue }
    parent[root] = root
    var wing: List<Int> = [root], at = 0
    while at < wing.size {
      room = wing[at]
      at += 1
      for next in neighbors[room] {
        if parent[next] >= 0 { continue }
        parent[next] = room
        depth[next] = depth[room] + 1
        wing.push(next)
      }
    }

    wings.push(wing)
  }

  // A connection that the tree left out closes a loop, through its rooms' nearest common ancestor.
  var loops_with_parent = List.filled(neighbors.size, false)
  for room, others in neighbors {
    for other in others {
      if other < room or parent[room] == other or parent[other] == room { continue }
      var a = room, b = other
      while a != b {
        if depth[a] < depth[b] { swap(edit a, edit b) }
        loops_with_parent[a] = true
        a = parent[a]
      }
    }
  }

  var cluster = List.filled_by(neighbors.size, room => room)
  for wing in wings {
    for room in wing {
      if loops_with_parent[room] { cluster[room] = cluster[parent[room]] }
    }
  }

  Graph { neighbors, cluster, is_in_core: core_of(neighbors), wings }
}

// The core is what's left when dead ends have been removed until there are none.
fn core_of(neighbors: [List<Int>]) -> List<Bool> {
  var exits = neighbors.map(others => Int(others.size))
  var dead_ends = List.filled_by(neighbors.size, room => room).filter(room => exits[room] == 1)
  while dead_ends.pop() is some(room) {
    for other in neighbors[room] {
      exits[other] -= 1
      if exits[other] == 1 { dead_ends.push(other) }
    }
  }

  exits.map(count => count >= 2)
}

pub fn Graph.is_on_loop(self, a: Int, b: Int) -> Bool { @cluster[a] == @cluster[b] }
