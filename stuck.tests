import random
import ./bench/game
import ./bench/levels { dungeon, grid, level_of, path, ring }
import ./bench/shapes { demo_shapes }
import ./demo/drawings
import ./graph { Graph }
import ./level { Level, Room }
import ./model
import ./order { steps_for }
import ./planner { Planner, default_effort }
import ./samples { cell, closets, on_site, random_connections }
import ./shape { Shape }

fn failure(
  room_count: Size,
  connections: [(Int, Int)],
  seed: Int,
  max_effort: Int = 100_000,
) -> Stuck? {
  planner = Planner.new(level_of([Shape.parse(cell)], room_count, connections))
  _ = planner.arrange(seed, max_effort) catch stuck { return stuck }
  none
}

// Square rooms stand on a checkerboard, so they can't make a loop of an odd length.
test "the loop that can't be closed is the one that's named" {
  seed = each(0..10)
  expect failure(3, ring(3), seed) == :open_loop([0, 1, 2])

  far_apart = ring(6) + [(2, 6), (6, 7), (9, 12), (11, 13), (0, 14)] + ring(5, first: 7)
  expect failure(15, far_apart, seed) == :open_loop([7, 8, 9, 10, 11])

  sharing_a_wall = ring(4) + [(2, 4), (4, 5), (5, 6), (6, 3)]
  expect failure(7, sharing_a_wall, seed) == :open_loop([2, 3, 6, 5, 4])

  in_another_wing = ring(4) + ring(3, first: 4)
  expect failure(7, in_another_wing, seed) == :open_loop([4, 5, 6])
}

// Gives the rooms other numbers and the connections another order, so that neither hints at the
// answer. Returns each room's new number.
fn shuffle(edit level: Level, edit rng: random.Rng) -> List<Int> {
  var numbers = List.filled_by(level.rooms.size, room => Int(room))
  rng.shuffle(edit numbers)
  rooms = copy level.rooms
  for room, number in numbers { level.rooms[number] = rooms[room] }
  level.connections = level.connections.map(((a, b)) => (numbers[a], numbers[b]))
  rng.shuffle(edit level.connections)
  numbers
}

// Returns the loop that a search names, and expects it to be one of the level's, in the right
// order.
fn named_loop(level: Level, seed: Int, max_effort: Int) -> List<Int> {
  _ = Planner.new(level).arrange(seed, max_effort) catch :open_loop(rooms) {
    expect rooms.size >= 3 and Set.of(rooms).size == rooms.size
    expect rooms[0] == rooms.min() and rooms[1] < rooms[rooms.size - 1]
    for index, room in rooms {
      next = rooms[(index + 1) % rooms.size]
      expect are_joined(level, room, next)
    }

    return rooms
  }

  panic("a floor was found for an impossible level")
}

fn are_joined(level: Level, a: Int, b: Int) -> Bool {
  level.connections.has((a, b)) or level.connections.has((b, a))
}

fn exits(connections: [(Int, Int)], room: Int) -> Int {
  connections.count(((a, b)) => a == room or b == room)
}

test "an odd loop of squares is named, in a dungeon of up to 90 rooms of seven shapes" {
  set_time_limit(120s)

  // The last of these is slow to reach its loop.
  seed = (List.filled_by(24, i => Int(i)) + [3_585_548_261])[each(0..25)]
  var rng = random.new(seed)
  shapes = demo_shapes()[..7]
  room_count = rng.between(20, 75)
  var connections = dungeon(room_count, seed)
  (a, b) = rng.choice(
    connections.filter(((a, b)) => exits(connections, a) <= 2 and exits(connections, b) <= 3)
  ) else return

  // The loop hangs from the dungeon, or shares a room with it, or shares a connection.
  shared_count = rng.below(3)
  var trap = copy [a, b][..shared_count]
  added_count = [3, 5, 9, 15][rng.below(4)] - shared_count
  trap.extend(List.filled_by(added_count, i => room_count + i))
  if shared_count == 0 { connections.push((a, trap[0])) }
  for i, room in trap { connections.push_unique((room, trap[(i + 1) % trap.size])) }

  var level = level_of(shapes, room_count + added_count, connections)
  for room in trap { level.rooms[room].shapes = [0] }
  numbers = shuffle(edit level, edit rng)

  // With a tenth of this effort, one search in 140 gives up before it has reached the loop.
  expect named_loop(level, seed, 20_000_000).sorted() == trap.map(room => numbers[room]).sorted()
}

test "in a mesh with one room too many, the loop that's named is odd, and goes through it" (
  seed: u32,
) {
  set_time_limit(120s)
  var rng = random.new(seed)
  (width, height) = (rng.between(3, 8), rng.between(3, 8))
  var connections = grid(width, height).filter(_ => rng.below(8) > 0)
  (a, b) = rng.choice(connections.filter(pair => model.is_on_loop(connections, pair))) else return
  extra = width * height
  connections.retain(pair => pair != (a, b))
  connections.extend([(a, extra), (extra, b)])

  var level = level_of([Shape.parse(cell)], extra + 1, connections)
  numbers = shuffle(edit level, edit rng)
  rooms = named_loop(level, seed, 1_000_000)
  expect rooms.size % 2 == 1 and rooms.has(numbers[extra])
}

// In level 6 it's five rectangles whose doors lie on a checkerboard, and in level 13 it's corridors
// that never turn back. No other room has a choice of only one kind of shape.
test "the impossible loop is named in a game's level, of 60 shapes and 80 to 150 rooms" {
  set_time_limit(120s)
  (number, size) = each((6, 5), (13, 6))
  seed = each(1, 2, 3)
  level = game.level(game.library(seed), number, seed)
  rooms = named_loop(level, seed, default_effort)
  expect rooms.size == size
  expect rooms.all(room => Set.of(level.rooms[room].shapes.map(shape => shape % 5)).size == 1)
}

test "a dead end that can't fit is named, and not the loop beside it" {
  // Rooms 4 and 5 both need the east door of room 0.
  shapes = [Shape.parse(cell), Shape.parse("###\n+.#\n###")]
  var level = level_of(shapes, 6, ring(4) + [(0, 4), (0, 5)])
  level.rooms = [0, 0, 0, 0, 1, 1].map(shape => Room { shapes: [shape] })
  expect Planner.new(level).arrange(each(0..10), max_effort: 100_000) fails :no_space(5)
}

test "an impossible loop is named, and not a dead end on it that has space" {
  shapes = [drawings.closet, drawings.chamber, drawings.passage, drawings.vault].map(
    drawing => Shape.parse(drawing)
  )
  rooms = [0, 0, 0, 0, 0, 1, 2, 3].map(shape => Room { shapes: [shape] })
  dead_ends = [(1, 5), (3, 6), (4, 7)]
  level = Level { shapes, rooms, connections: ring(5) + dead_ends }
  expect Planner.new(level).arrange(each(0..3), 10_000_000) fails :open_loop([0, 1, 2, 3, 4])

  // With one more square in the loop, there's a floor.
  even = path(5) + [(4, 8), (8, 0)] + dead_ends
  mended = Level { shapes, rooms: rooms + [rooms[0]], connections: even }
  model.expect_sound(mended, Planner.new(mended).arrange(0))
}

test "an impossible loop is named, and not a loop beside it that was never tried" {
  var level = level_of(demo_shapes()[..7], 4, ring(4) + [(0, 2), (1, 3)])
  for room in [0, 1, 3] { level.rooms[room].shapes = [0] }
  expect Planner.new(level).arrange(each(0..3), 1_000_000) fails :open_loop([0, 1, 3])
}

// The first `size` rooms are an odd loop of squares. Each of the others is a dead end that can't be
// turned, or else joins two or three earlier rooms, and so makes more loops.
fn crowded_trap(size: Size, edit rng: random.Rng) -> Level {
  dead_ends = [drawings.vault, drawings.passage].map(drawing => Shape.parse(drawing))
  square = Room { shapes: [0] }
  var level = Level {
    shapes: demo_shapes()[..7] + dead_ends,
    rooms: List.filled(size, square),
    connections: ring(size),
  }

  most_exits = if size == 3 { 3 } else { [1, 1, 1, 3][rng.below(4)] }
  for room in size..size + rng.between(1, 3) {
    exit_count = rng.between(1, most_exits)
    for other in rng.sample(List.filled_by(size, i => Int(i)), exit_count) {
      level.connections.push((other, room))
    }

    shapes: List<Int> = if exit_count == 1 { [rng.between(7, 8)] } else { [1, 2, 3, 4, 5, 6] }
    level.rooms.push(Room { shapes })
  }

  level
}

// A search gets as far as the impossible loop's last room, and no further. So that's the room that
// it's stuck on. Returns it and the rooms that the search reaches, or none unless the loop's last
// connection is all that's wrong with the level.
fn stuck_room(level: Level, trap: [Int], seed: Int) -> (Int, List<Int>)? {
  turns = steps_for(Graph.new(level.neighbors()))[0].map(step => step.room)
  last = turns.last_where(room => trap.has(room)) else panic("each room has a turn")
  reached = turns.find_last_where(room => trap.has(room) and are_joined(level, room, last))
    else panic("the last room has two neighbors on the loop")

  var opened = copy level
  closing = [last, turns[reached]]
  opened.connections.retain(((a, b)) => not (closing.has(a) and closing.has(b)))
  _ = Planner.new(level) catch :too_few_doors(_) | :doors_never_meet(_) { return none }
  _ = Planner.new(opened).arrange(seed, 100_000) catch _ { return none }
  (last, copy turns[..=reached])
}

// The search has learned nothing about any room that it would have placed afterward.
test "whatever surrounds an impossible loop, no room that lies beyond it is blamed" {
  set_time_limit(120s)
  var checked_count = 0
  for seed in 0..400 {
    var rng = random.new(seed)
    size = [3, 5, 5, 7][rng.below(4)]
    var level = crowded_trap(size, edit rng)
    trap = copy shuffle(edit level, edit rng)[..size]
    (last, reached) = stuck_room(level, trap, seed) else continue
    named = named_loop(level, seed, 1_000_000)
    expect named.filter(room => not reached.has(room)) == [last]
    checked_count += 1
  }

  expect checked_count >= 250
}

// The first `size` rooms are an odd loop of squares, and a few paths of other rooms bridge it.
fn bridged_trap(size: Size, edit rng: random.Rng) -> Level {
  var level = level_of(demo_shapes()[..7], size, ring(size))
  for edit room in level.rooms { room.shapes = [0] }
  for _ in 0..rng.between(1, 3) {
    var from = rng.below(size)
    to = (from + rng.between(1, size - 1)) % size
    for _ in 0..rng.between(1, 3) {
      level.connections.push((from, level.rooms.size))
      from = level.rooms.size
      level.rooms.push(Room { shapes: rng.sample([1, 2, 3, 4, 5, 6], rng.between(1, 6)) })
    }

    level.connections.push((from, to))
  }

  level
}

// Whether there's a floor for a level that has only this loop of another's rooms.
fn closes_alone(level: Level, rooms: [Int], seed: Int, max_effort: Int) -> Bool {
  alone = Level {
    shapes: level.shapes,
    rooms: rooms.map(room => level.rooms[room]),
    connections: ring(rooms.size),
  }

  _ = Planner.new(alone).arrange(seed, max_effort) catch _ { return false }
  true
}

test "the loop that's named is the shortest through the stuck room that doesn't close alone" {
  set_time_limit(120s)
  var checked_count = 0
  batch = each(0..4)
  for seed in 50 * batch..50 * (batch + 1) {
    var rng = random.new(seed)
    size = [5, 7, 9, 11][rng.below(4)]
    var level = bridged_trap(size, edit rng)
    trap = copy shuffle(edit level, edit rng)[..size]
    (last, _) = stuck_room(level, trap, seed) else continue

    // Each loop that's tried gets between an eighth and a quarter of the effort.
    named = named_loop(level, seed, 4_000_000)
    expect named.has(last) and not closes_alone(level, named, seed, 500_000)
    for rooms in model.loops_from(level.connections, [last]) {
      expect rooms.size >= named.size or closes_alone(level, rooms, seed, 1_000_000)
    }

    checked_count += 1
  }

  expect checked_count >= 15
}

// A loop of closets, and a gallery that joins its rooms 0 and 3.
fn bridged_closets(connections: [(Int, Int)]) -> Level {
  var level = level_of(demo_shapes(), connections.size + 1, connections + [(9, 0), (9, 3)])
  for edit room in level.rooms { room.shapes = [0] }
  level.rooms[9].shapes = [2]
  level
}

test "an impossible loop is named, and not a shorter one that closes by itself" {
  set_time_limit(120s)
  seed = each(0..10)
  expect Planner.new(bridged_closets(ring(9))).arrange(seed) fails :open_loop([
    0, 1, 2, 3, 4, 5, 6, 7, 8,
  ])

  mended = bridged_closets(ring(9).filter(pair => pair != (5, 6)) + [(5, 10), (10, 6)])
  model.expect_sound(mended, Planner.new(mended).arrange(seed))
}

test "if each loop closes by itself, the one that the search was closing is named" {
  set_time_limit(120s)
  level = closets(5, [(0, 2), (0, 3), (0, 4), (1, 2), (1, 3), (1, 4)])
  expect Planner.new(level).arrange(each(0..10)) fails :open_loop([0, 2, 1, 4])
}

// Returns the second opinion on room 0, if only these loops fail alone, and the others close at
// once.
fn opinion(
  connections: [(Int, Int)],
  answer: Stuck,
  impossible: [List<Int>],
  is_on_site: Bool = false,
) -> Stuck {
  second_opinion(
    level_of([], 9, connections).neighbors(),
    0,
    answer,
    is_on_site,
    default_effort,
    (steps, _) => {
      if impossible.has(steps.map(step => step.room).sorted()) { none } else { 0 }
    },
  )
}

test "of two loops of one size that fail alone, the one that the search was closing is named" {
  answer = Stuck.open_loop([0, each(1, 3), 2].sorted())
  expect opinion(ring(4) + [(0, 2)], answer, [[0, 1, 2], [0, 2, 3]]) == answer
}

test "a room that had no space has its loops tried too, if it's on several" {
  (one, two) = (ring(3) + [(0, 3)], ring(3) + [(0, 3), (1, 4), (4, 5), (5, 0)])
  expect opinion(one, :no_space(0), [[0, 1, 2]]) == :no_space(0)
  expect opinion(two, :no_space(0), [[0, 1, 4, 5]]) == :open_loop([0, 1, 4, 5])
  expect opinion(two, :no_space(0), []) == :no_space(0)
}

test "on a site, even a room's only loop is tried, and is named only if it fails" {
  connections = each(ring(3), ring(3) + [(0, 3), (3, 4), (4, 0)])
  answer = each(Stuck.open_loop([0, 1, 2]), Stuck.no_space(0))
  expect opinion(connections, answer, [], is_on_site: true) == :no_space(0)
  expect opinion(connections, answer, [[0, 1, 2]], is_on_site: true) == :open_loop([0, 1, 2])
}

test "a good loop isn't named when the site is too small for it" {
  set_time_limit(120s)
  level = on_site(closets(4, ring(4)), 8, 14)
  expect Planner.new(level).arrange(each(0..3)) fails :no_space(_)
}

test "an impossible loop is named on a site too" {
  set_time_limit(120s)
  level = on_site(closets(5, ring(5)), 60, 60)
  expect Planner.new(level).arrange(each(0..3)) fails :open_loop([0, 1, 2, 3, 4])
}

test "a loop isn't named if it closes with a shape that's too large for the site" {
  // Two closets that are side by side can both join this.
  long = Shape.parse("##+###+{"#".repeat(23)}\n#{".".repeat(28)}#\n{"#".repeat(30)}")
  var level = level_of([Shape.parse(cell), long], 3, ring(3))
  for edit room in level.rooms[..2] { room.shapes = [0] }
  seed = each(0..5)
  model.expect_sound(level, Planner.new(level).arrange(seed))
  expect Planner.new(on_site(level, 20, 20)).arrange(seed, 1_000_000) fails :no_space(_)
}

test "a loop that's tried alone doesn't get back a shape that has too few doors" {
  // This would close the loop, but has no door for the dead end.
  two_doors = Shape.parse("##+###+##\n#.......#\n#########")
  var level = level_of([Shape.parse(cell), two_doors], 4, ring(3) + [(2, 3)])
  for room in [0, 1, 3] { level.rooms[room].shapes = [0] }
  seed = each(0..5)
  expect closes_alone(level, [0, 1, 2], seed, 100_000)
  expect Planner.new(on_site(level, 30, 30)).arrange(seed, 1_000_000) fails :open_loop([0, 1, 2])
}

test "on a site, no loop is named when there's no effort to try it with" {
  level = on_site(level_of([Shape.parse(cell)], 3, ring(3)), 30, 30)
  expect Planner.new(level).arrange(1, each(5000, 0, -1, Int.min_value())) fails :no_space(_)
}

test "the trials get at most a quarter of the effort, and each gets at least an eighth" (
  seed: u32,
  is_on_site: Bool,
) {
  var rng = random.new(seed), used = 0
  (neighbors, max_effort) = (level_of([], 36, grid(6, 6)).neighbors(), 8 * rng.below(200_000))
  answer = second_opinion(neighbors, 14, :no_space(14), is_on_site, max_effort, (_, limit) => {
    expect limit >= max_effort / 8 and used + limit <= max_effort / 4
    effort = rng.below(limit / 10 + 1)
    used += effort
    effort
  })

  expect answer == :no_space(14)
}

test "with no effort to spend, the search gives up" {
  expect failure(4, ring(4), 1, max_effort: each(0, -1, Int.min_value()))
    == :open_loop([0, 1, 2, 3])
  expect failure(1, [], 1, max_effort: 0) == :no_space(0)
}

test "a loop that's named is one that was asked for" (seed: u32) {
  var rng = random.new(seed)
  connections = random_connections(edit rng, 9, 10)
  stuck = failure(9, connections, seed, rng.below(5000)) catch :too_few_doors(_) { return }
  if stuck is some(:open_loop(rooms)) {
    expect rooms.size >= 3 and Set.of(rooms).size == rooms.size
    for index, room in rooms {
      next = rooms[(index + 1) % rooms.size]
      expect connections.has((room, next)) or connections.has((next, room))
    }
  }
}

test "the message names the rooms" {
  expect "{Stuck.open_loop([1, 4, 2])}" == "couldn't close the loop through rooms [1, 4, 2]"
  expect "{Stuck.no_space(3)}" == "couldn't find space for room 3"
}
