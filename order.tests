import random
import ./bench/levels { level_of, path, ring }
import ./model
import ./samples { random_connections }

fn graph_of(room_count: Size, connections: [(Int, Int)]) -> Graph {
  Graph.new(level_of([], room_count, connections).neighbors())
}

fn rooms_in_order(room_count: Size, connections: [(Int, Int)]) -> List<List<Int>> {
  steps_for(graph_of(room_count, connections)).map(steps => steps.map(step => step.room))
}

test "loops come first, then the way to the next loop, and dead ends last" {
  connections = [(0, 1), (1, 2), (2, 6), (6, 7), (8, 10)] + ring(4, first: 2) + ring(3, first: 7)
  expect rooms_in_order(11, connections) == [[2, 3, 5, 4, 6, 7, 8, 9, 1, 10, 0]]
}

test "a short loop on the side of a long one is closed as soon as it's reached" {
  connections = ring(8) + [(2, 8), (8, 3), (0, 9), (0, 10)]
  expect rooms_in_order(11, connections) == [[0, 1, 7, 2, 3, 8, 6, 4, 5, 9, 10]]
}

// The rooms, and the rooms that are each one's goals.
fn order_with_pins(
  room_count: Size,
  connections: [(Int, Int)],
  pinned: [Int],
) -> (List<Int>, List<List<Int>>) {
  graph = Graph.new(level_of([], room_count, connections).neighbors(), pinned)
  [steps] = steps_on_site(graph) else panic("a site has one search")
  (steps.map(step => step.room), steps.map(step => step.goals.map(goal => steps[goal.step].room)))
}

test "on a site, the pinned rooms come first, and then the largest wing" {
  expect order_with_pins(8, [(1, 2), (3, 4), (4, 5), (6, 7)], [7, 0]).0 == [7, 0, 6, 4, 3, 5, 1, 2]
}

test "the way from one pin to another is steered like a loop, and comes before a dead end" {
  (rooms, goals) = order_with_pins(7, [(0, 6)] + path(6), [0, 5])
  expect rooms == [0, 5, 1, 4, 2, 3, 6]
  expect goals == [[], [0], [5], [1], [], [], []]
}

test "the way from a pin to a loop comes before a dead end" {
  expect order_with_pins(6, [(0, 1), (0, 2), (2, 3)] + ring(3, first: 3), [0]).0
    == [0, 2, 3, 4, 5, 1]
}

test "with any pins, each room has one turn, and only a pin or a wing's first has no anchor" (
  seed: u32,
) {
  var rng = random.new(seed)
  connections = random_connections(edit rng, 12, rng.below(18))
  all = List.filled_by(12, room => Int(room))
  pinned = rng.sample(all, rng.below(6))
  [steps] = steps_on_site(Graph.new(level_of([], 12, connections).neighbors(), pinned))
    else panic("a site has one search")
  rooms = steps.map(step => step.room)
  expect rooms.sorted() == all and rooms[..pinned.size] == pinned
  for index, step in steps {
    wing = model.reachable(connections, step.room)
    expect steps[step.root].anchors.is_empty() and wing.has(steps[step.root].room)
    if index >= pinned.size {
      expect step.anchors.is_empty() == not rooms[..index].any(room => wing.has(room))
    }
  }
}

test "the graph knows which connections are on loops" (seed: u32) {
  var rng = random.new(seed)
  connections = random_connections(edit rng, 12, rng.below(18))
  graph = graph_of(12, connections)
  for (a, b) in connections {
    expect graph.is_on_loop(a, b) == model.is_on_loop(connections, (a, b))
  }
}

test "every room has one turn, after a neighbor, and no dead end comes before a loop" (seed: u32) {
  var rng = random.new(seed)
  connections = random_connections(edit rng, 12, rng.below(18))
  wings = steps_for(graph_of(12, connections))
  expect wings.flat_map(steps => steps.map(step => step.room)).sorted()
    == List.filled_by(12, i => i)

  for steps in wings {
    expect Set.of(steps.map(step => step.room)) == model.reachable(connections, steps[0].room)
    for index, step in steps {
      expect step.anchors.is_empty() == (index == 0)
      if index > 0 and step.anchors.size + step.followers.size == 1 {
        expect steps[index..].all(later => later.anchors.size == 1)
      }
    }
  }
}

test "a room's goal is the room that its loop has to get back to" {
  [steps] = steps_for(graph_of(7, ring(6) + [(0, 6)])) else panic("there's one wing")
  expect steps.map(step => step.room) == [0, 1, 5, 2, 4, 3, 6]
  expect steps.map(step => step.goals.map(goal => (steps[goal.step].room, goal.hops)))
    == [[], [(0, 5)], [(1, 4)], [(5, 3)], [], [], []]
}
