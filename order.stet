// Decides the order in which rooms are placed. Loops come first, while there's the most space to
// close them, and the branches that lead to dead ends come last.

import ./graph { Graph }

// One room's turn. Other steps are known by their positions in the wing's list of steps.
pub data Step {
  room: Int,
  // The room's neighbors that come before it and after it, in order. Only the first step of a wing,
  // or a pinned room's, can have no anchors.
  anchors: List<Int>,
  followers: List<Int>,
  // The step with no anchors that this one hangs from, which may be itself.
  root: Int,
  // The nearest earlier rooms that this one's loops have yet to get back to.
  goals: List<Goal>,
}

// There are this many connections between a room and its goal.
pub data Goal { step: Int, hops: Int }

// More goals than this would slow each step, and the far ones say little.
const enough_goals = 3

// Returns the steps for each wing.
pub fn steps_for(graph: Graph) -> List<List<Step>> {
  var order = Order.new(graph)
  graph.wings.map(wing => {
    order.rooms.clear()
    order.add_wing(graph, wing)
    order.steps(graph)
  })
}

// Wings that share a site can be in each other's way, so they're searched as one. The pinned rooms'
// wing has the least choice of where to go, so it comes first, and then the largest.
pub fn steps_on_site(graph: Graph) -> List<List<Step>> {
  if graph.wings.is_empty() { return [] }

  var order = Order.new(graph)
  for wing in graph.wings.sorted_by(rooms => (not graph.is_pinned(rooms), -rooms.size)) {
    order.add_wing(graph, wing)
  }

  [order.steps(graph)]
}

type Order {
  // The rooms that have been given a turn in the current search.
  rooms: List<Int>,
  position: List<Int?>,
  cluster_sizes: List<Int>,
  // Scratch space for a breadth-first search, which leaves it empty.
  visits: List<Visit?>,
}

// A search reached a room in this many hops, on a path that began with its `origin`th room.
data Visit { origin: Int, hops: Int }

fn Order.new(graph: Graph) -> Order {
  room_count = graph.neighbors.size
  var cluster_sizes = List.filled(room_count, 0)
  for cluster in graph.cluster { cluster_sizes[cluster] += 1 }

  Order {
    rooms: [],
    position: List.filled(room_count, none),
    cluster_sizes,
    visits: List.filled(room_count, none),
  }
}

fn Order.has(self, room: Int) -> Bool { @position[room] is not none }

fn Order.add(edit self, room: Int) {
  @position[room] = @rooms.size
  @rooms.push(room)
}

fn Order.add_wing(edit self, graph: Graph, wing: [Int]) {
  start = wing.max_by(room => (@cluster_sizes[graph.cluster[room]], graph.neighbors[room].size))
    else panic("a wing has a room")
  first = @rooms.size
  if graph.is_pinned(wing) { @add_core(graph, graph.pinned) } else { @add_core(graph, [start]) }
  @add_branches(graph, first)
}

// Adds each cluster of loops, nearest first, with the rooms that lead from one to the next.
fn Order.add_core(edit self, graph: Graph, starts: [Int]) {
  var at = @rooms.size
  @add_cluster(graph, starts)
  while at < @rooms.size {
    for next in graph.neighbors[@rooms[at]] {
      if graph.is_in_core[next] and not @has(next) { @add_cluster(graph, [next]) }
    }

    at += 1
  }
}

fn Order.add_cluster(edit self, graph: Graph, entrances: [Int]) {
  for room in entrances { @add(room) }
  var edge = copy entrances
  while @next_on_shortest_loop(graph, edge) is some(next) {
    @add(next)
    edge.push(next)
    edge.retain(room => graph.neighbors[room].any(other => @is_open(graph, room, other)))
  }
}

// Whether a connection is on a loop, and leads to a room that hasn't had its turn.
fn Order.is_open(self, graph: Graph, from: Int, to: Int) -> Bool {
  graph.is_on_loop(from, to) and not @has(to)
}

// Finds the shortest path of waiting rooms that leaves the edge of what's been added and comes back
// to it, and returns the room at one end. This is asked again after each room, so a short loop on
// the side of a long one is closed at once, and not when the long one has become hard to change.
fn Order.next_on_shortest_loop(edit self, graph: Graph, edge: [Int]) -> Int? {
  var queue = List<Int>(), shortest: Visit? = none
  for room in edge {
    for next in graph.neighbors[room] {
      if not @is_open(graph, room, next) { continue }
      if @visits[next] is some(visit) {
        shortest = shortest else visit
      } else {
        @visits[next] = Visit { origin: queue.size, hops: 1 }
        queue.push(next)
      }
    }
  }

  var at = 0
  while at < queue.size {
    room = queue[at]
    at += 1
    here = @visits[room] else panic("a room is visited before it's queued")
    if shortest is some(path) and path.hops <= 2 * here.hops { break }
    for next in graph.neighbors[room] {
      if not @is_open(graph, room, next) { continue }
      there = @visits[next] else {
        @visits[next] = Visit { origin: here.origin, hops: here.hops + 1 }
        queue.push(next)
        continue
      }

      if there.origin == here.origin { continue }
      if shortest is some(path) and path.hops <= here.hops + there.hops { continue }

      // The end that was queued first is beside the older room. So a loop grows from each end in
      // turn, and a mesh grows as a compact patch and not as a strip that might curl.
      shortest = Visit { origin: min(here.origin, there.origin), hops: here.hops + there.hops }
    }
  }

  for room in queue { @visits[room] = none }

  shortest.map(path => queue[path.origin])
}

// Adds the remaining rooms, nearest to the loops first, so that no branch walls in another's root.
fn Order.add_branches(edit self, graph: Graph, first: Int) {
  var at = first
  while at < @rooms.size {
    for next in graph.neighbors[@rooms[at]] {
      if not @has(next) { @add(next) }
    }

    at += 1
  }
}

fn Order.steps(self, graph: Graph) -> List<Step> {
  links = @rooms.map(room => {
    graph.neighbors[room].map(other => @position[other] else panic("the wing is complete")).sorted()
  })

  var roots = List<Int>()
  for step, others in links {
    roots.push(if others.first() is some(anchor) and anchor < step { roots[anchor] } else { step })
  }

  var seen_from = List.filled(@rooms.size, -1)
  List.filled_by(@rooms.size, step => Step {
    room: @rooms[step],
    anchors: links[step].filter(other => other < step),
    followers: links[step].filter(other => other > step),
    root: roots[step],
    goals: @goals(graph, links, step, edit seen_from),
  })
}

// Searches outward from a step, through the later steps of its cluster, for earlier ones.
fn Order.goals(
  self,
  graph: Graph,
  links: [List<Int>],
  start: Int,
  edit seen_from: [Int],
) -> List<Goal> {
  var goals = List<Goal>(), queue: List<Goal> = [Goal { step: start, hops: 0 }], at = 0
  seen_from[start] = start
  while at < queue.size and goals.size < enough_goals {
    Goal { step, hops } = queue[at]
    at += 1
    for next in links[step] {
      // An anchor can be a goal too, if a loop leads back to it.
      if step == start and next < start { continue }
      if seen_from[next] == start or not graph.is_on_loop(@rooms[step], @rooms[next]) { continue }
      seen_from[next] = start
      reached = Goal { step: next, hops: hops + 1 }
      if next > start { queue.push(reached) } else { goals.push(reached) }
    }
  }

  // With only one room in between, the bitmaps say exactly whether a goal can be reached.
  goals.filter(goal => goal.hops > 2)
}
