// Graphs of connections, for the tests and the benchmarks.

import random
import rooms { Level, Room, Shape }

pub type Connections = List<(Int, Int)>

// A level in which any room can have any shape.
pub fn level_of(shapes: [Shape], room_count: Size, connections: [(Int, Int)]) -> Level {
  room = Room { shapes: List.filled_by(shapes.size, index => index) }
  Level { shapes, rooms: List.filled(room_count, room), connections }
}

// The fewest rooms that a level with these connections can have.
pub fn rooms_in(connections: [(Int, Int)]) -> Size {
  connections.map(((a, b)) => max(a, b) + 1).max() else 0
}

pub fn path(room_count: Size) -> Connections {
  List.filled_by(room_count - 1, room => (room, room + 1))
}

// A loop of rooms that are numbered in order, starting with `first`.
pub fn ring(room_count: Size, first: Int = 0) -> Connections {
  List.filled_by(room_count, i => (first + i, first + (i + 1) % room_count))
}

// Each room leads on to two more.
pub fn tree(room_count: Size) -> Connections { List.filled_by(room_count - 1, i => (i + 1, i / 2)) }

// Only the first and last rooms are joined, so nearly all have to find a place by themselves.
pub fn scattered(room_count: Size) -> Connections { [(0, room_count - 1)] }

// Three rooms that each lead to the same three others can't be drawn without a crossing.
pub fn crossing() -> Connections { List.filled_by(9, i => (i / 3, 3 + i % 3)) }

// Five rooms that all lead to each other can't either, and they have loops of three.
pub fn tangle() -> Connections {
  [(0, 1), (0, 2), (0, 3), (0, 4), (1, 2), (1, 3), (1, 4), (2, 3), (2, 4), (3, 4)]
}

// Every room is joined to those beside it, above it and below it.
pub fn grid(width: Size, height: Size) -> Connections {
  var connections = Connections()
  for room in 0..width * height {
    if room % width > 0 { connections.push((room - 1, room)) }
    if room >= width { connections.push((room - width, room)) }
  }

  connections
}

// One long loop, with a loop of four rooms at every fourth room of it.
pub fn necklace(beads: Size) -> Connections {
  var connections = ring(4 * beads)
  for bead in 0..beads {
    connections.extend([(4 * bead, 4 * beads + bead), (4 * beads + bead, 4 * bead + 2)])
  }

  connections
}

// A level as a designer might grow it, by adding a branch, a loop or a detour to a recent room.
pub fn dungeon(room_count: Size, seed: Int) -> Connections {
  var rng = random.new(seed), connections = ring(5), exits = List.filled(5, 2)
  var has_detour = Set<(Int, Int)>()
  while exits.size < room_count {
    (a, b) = connections[connections.size - 1 - rng.below(min(connections.size, 12))]
    kind = rng.below(6)
    (end, length): (Int?, Int) = match kind {
      0 => (b, 2 + rng.below(5))
      1 => (a, 2 + rng.below(4))
      else => (none, 1 + rng.below(3))
    }

    if exits[b] + (if end == b { 2 } else { 1 }) > 4 or (end == a and exits[a] == 4) { continue }
    if exits.size + length > room_count or (end == a and has_detour.has((a, b))) { continue }
    if end == a { has_detour.add((a, b)) }
    var from = b
    for _ in 0..length {
      connections.push((from, exits.size))
      exits[from] += 1
      from = exits.size
      exits.push(1)
    }

    if end is some(to) {
      connections.push((to, from))
      exits[from] += 1
      exits[to] += 1
    }
  }

  connections
}

// A tree with no loops, in which each room hangs from any earlier one that has a door to spare.
pub fn bush(room_count: Size, seed: Int) -> Connections {
  var rng = random.new(seed), connections = Connections(), exits: List<Int> = [0]
  while exits.size < room_count {
    from = rng.below(exits.size)
    if exits[from] == 3 { continue }
    connections.push((from, exits.size))
    exits[from] += 1
    exits.push(1)
  }

  connections
}
