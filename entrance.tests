import random
import ./bench/answers { answers_for }
import ./bench/castle
import ./bench/levels { level_of, ring }
import ./bench/shapes { demo_shapes, redrawn, tiles_in }
import ./demo/drawings
import ./floor { Floor }
import ./level { Room }
import ./model
import ./planner { Planner }
import ./samples { blocky_shape, closets, expect_alike, on_site, pin_of, random_level, settle }
import ./shape { Shape }

fn entered_by(level: Level, room: Int) -> Level { Level { ..level, entrance: room } }

// Closets on a site, with the middles of the first few pinned to these tiles.
fn pinned(level: Level, width: Int, height: Int, middles: [(Int, Int)]) -> Level {
  pins = List.filled_by(middles.size, room => {
    pin_of(room, Point { x: middles[room].0, y: middles[room].1 }, [Point { x: 2, y: 2 }])
  })

  Level { ..on_site(level, width, height), pins }
}

fn floor_of(level: Level, seed: Int) -> Floor { Planner.new(level).arrange(seed) }

fn door_at(x: Int, y: Int, facing: Side) -> Door { Door { at: Point { x, y }, facing } }

test "a closet's front door is in its south wall, and without an entrance it's sealed" {
  (level, seed) = (closets(1, []), each(0..10))
  floor = floor_of(entered_by(level, 0), seed)
  expect floor.front_door == door_at(2, 4, :south)
  expect floor.draw(entered_by(level, 0)) == "#####\n#...#\n#...#\n#...#\n##+##\n"
  expect floor.doorways == []

  sealed = floor_of(level, seed)
  expect sealed.front_door is none
  expect sealed.draw(level) == "#####\n#...#\n#...#\n#...#\n#####\n"
}

test "of the doors that are furthest south, the front door is the one furthest west" {
  level = entered_by(level_of([Shape.parse(drawings.great_hall)], 1, []), 0)
  expect floor_of(level, each(0..10)).front_door == door_at(3, 8, :south)
}

test "a vault's one door is its front door, however it's turned" {
  vault = Shape.parse(drawings.vault, may_turn: true, may_mirror: each(false, true))
  floor = floor_of(entered_by(level_of([vault], 1, []), 0), each(0..10))
  door = floor.front_door else panic("the door is spare")
  expect door.at == floor.rooms[0].locate(Point { x: 3, y: 4 })
  expect door.at.step(door.facing.opposite()) == floor.rooms[0].locate(Point { x: 3, y: 3 })
}

test "a door that a connection uses is passed over, and the site's edge is no obstacle" {
  (entrance, expected) = each((1, door_at(2, 8, :south)), (0, door_at(0, 2, :west)))
  floor = floor_of(entered_by(pinned(closets(2, [(0, 1)]), 5, 9, [(2, 2)]), entrance), each(0..10))
  expect floor.doorways.map(doorway => doorway.at) == [Point { x: 2, y: 4 }]
  expect floor.front_door == expected
}

test "a blank margin is no obstacle, and a blocked tile under it is" {
  closet = redrawn(demo_shapes()[0], Area { left: -2, top: -2, right: 7, bottom: 7 })
  (level, seed) = (entered_by(level_of([closet], 1, []), 0), each(0..10))
  expect floor_of(level, seed).front_door == door_at(4, 6, :south)
  expect floor_of(on_site(level, 5, 6, [Point { x: 2, y: 5 }]), seed).front_door
    == door_at(0, 2, :west)
}

test "a door with a wall straight ahead is passed over" {
  level = entered_by(pinned(closets(2, []), 5, 10, [(2, 2), (2, 7)]), 0)
  expect floor_of(level, each(0..10)).front_door == door_at(0, 2, :west)
}

test "so is one in a shared wall, which would lead to a room that it isn't connected to" {
  level = entered_by(pinned(closets(2, []), 6, 9, [(2, 2), (each(2, 3), 6)]), 0)
  expect floor_of(level, each(0..10)).front_door == door_at(0, 2, :west)
}

test "so is one that faces the doorway between two other rooms" {
  shapes = [demo_shapes()[0], Shape.parse("###\n+.+\n###")]
  var level = entered_by(pinned(level_of(shapes, 3, [(1, 2)]), 5, 7, [(2, 2)]), 0)
  level.rooms = [Room { shapes: [0] }, Room { shapes: [1] }, Room { shapes: [1] }]
  floor = floor_of(level, each(0..10))
  expect floor.doorways[0].at == Point { x: 2, y: 5 }
  expect floor.front_door == door_at(0, 2, :west)
}

test "an entrance with no door to spare still gets its floor" {
  shapes = [Shape.parse(drawings.vault, may_turn: true, may_mirror: true), demo_shapes()[0]]
  rooms = [Room { shapes: [0] }, Room { shapes: [1] }]
  (level, seed) = (Level { shapes, rooms, connections: [(0, 1)] }, each(0..10))
  floor = floor_of(entered_by(level, 0), seed)
  expect floor.front_door is none
  expect floor.draw(entered_by(level, 0)) == floor_of(level, seed).draw(level)
}

test "the castle's front door doesn't open on a closed courtyard" {
  set_time_limit(120s)
  planner = Planner.new(entered_by(castle.level(), 0))
  expect planner.arrange(0).front_door == door_at(2, 18, :west)

  seeds = List.filled_by(200, seed => Int(seed))
  expect seeds.filter(seed => planner.arrange(seed).front_door is none)
    == [1, 14, 64, 124, 156, 175, 180]
}

test "a door to a room's own courtyard is passed over" {
  cloister = Shape.parse("""
    ####+####
    #.......#
    #.##+##.#
    #.#   #.#
    #.#####.#
    #.......#
    #########
    """)
  level = entered_by(level_of([cloister], 1, []), 0)
  expect floor_of(level, each(0..3)).front_door == door_at(4, 0, :north)
}

// The front door of one closet that's pinned among blocked tiles.
fn front_door_among(width: Int, height: Int, middle: (Int, Int), blocked: [Point]) -> Door? {
  level = pinned(closets(1, []), width, height, [middle])
  floor_of(entered_by(on_site(level, width, height, blocked), 0), each(0..3)).front_door
}

test "blocked tiles can close a door in, and a diagonal step is no way out" {
  rocks = [Point { x: 1, y: 5 }, Point { x: 3, y: 5 }, Point { x: 2, y: 6 }]
  (count, expected) = each((3, door_at(0, 2, :west)), (2, door_at(2, 4, :south)))
  expect front_door_among(5, 7, (2, 2), rocks[..count]) == expected
}

test "a site that's blocked all along its edge has no front door, and one gap is enough" {
  edge = tiles_in(9, 9).filter(at => at.x % 8 == 0 or at.y % 8 == 0)
  expect edge.size == 32 and front_door_among(9, 9, (4, 4), edge) is none
  expect front_door_among(9, 9, (4, 4), edge.filter(at => at != Point { x: 4, y: 0 }))
    == door_at(4, 6, :south)
}

test "an entrance has to be one of the level's rooms" {
  level = closets(5, ring(5))
  expect Planner.new(entered_by(level, 5)) fails :unknown_entrance(5)
  expect Planner.new(entered_by(level, -1)) fails :unknown_entrance(-1)
  expect Planner.new(entered_by(closets(0, []), 0)) fails :unknown_entrance(0)
  expect Planner.new(entered_by(level, 4)).level.entrance == 4
}

test "a bad entrance doesn't hide another mistake" {
  expect Planner.new(entered_by(closets(2, [(0, 0)]), 5)) fails :leads_to_itself(0)
  expect Planner.new(entered_by(on_site(closets(1, []), 4, 4), 5)) fails :no_place(0)
}

test "an impossible loop is named when one of its rooms is the entrance" {
  set_time_limit(120s)
  planner = Planner.new(entered_by(closets(5, ring(5)), 0))
  expect planner.arrange(each(0..10)) fails :open_loop([0, 1, 2, 3, 4])
}

// Expects an entrance to change nothing of a level's floor but the front door.
fn expect_only_front_door(level: Level, sealed: Floor, entered: Level, floor: Floor) {
  model.expect_sound(entered, floor)
  expect Floor { ..floor, front_door: none } == sealed

  var tiles = sealed.tiles(level)
  if floor.front_door is some(door) {
    expect replace(edit tiles[door.at.y * floor.width + door.at.x], :door) == :wall
  }

  expect floor.tiles(entered) == tiles
}

// Rooms that are packed this closely have many doors that face each other's walls and floors.
test "any room of a crowded castle can be its entrance" {
  set_time_limit(120s)
  level = each(on_site(castle.level(), 36, 36), castle.by_the_lake())
  seed = each(0..3)
  sealed = floor_of(level, seed)
  for room in 0..level.rooms.size {
    entered = entered_by(level, room)
    expect_only_front_door(level, sealed, entered, floor_of(entered, seed))
  }
}

test "an entrance changes no room, doorway, failure or mistake of any level" (seed: u32) {
  set_time_limit(120s)
  var rng = random.new(seed)
  var level = random_level(edit rng)
  if rng.below(2) == 0 { level.shapes = rng.sample(demo_shapes(), level.shapes.size) }
  if rng.below(2) == 0 { level = settle(level, edit rng) }

  entered = entered_by(level, rng.below(level.rooms.size))
  efforts = [100_000]
  expect_alike(
    answers_for(entered, seed, efforts),
    answers_for(level, seed, efforts),
    (floor, sealed) => expect_only_front_door(level, sealed, entered, floor),
  )
}

// With about two tiles in five blocked, open ground breaks up into pockets and long, winding paths.
test "among any rocks, the front door is the one that a player finds by walking" (seed: u32) {
  set_time_limit(120s)
  var rng = random.new(seed)
  shapes = List.filled_by(3, _ => blocky_shape(edit rng, 12))
  (width, height) = (rng.between(24, 70), rng.between(24, 40))
  level = on_site(level_of(shapes, 4, []), width, height)
  sealed = floor_of(level, seed)
  (tiles, percent) = (sealed.tiles(level), rng.between(10, 50))
  var blocked = tiles_in(width, height).filter(at => {
    tiles[at.y * width + at.x] == :outside and rng.below(100) < percent
  })

  // They can be listed in any order, and more than once.
  blocked.append(rng.sample(blocked, 20))
  rng.shuffle(edit blocked)
  for room in 0..4 {
    entered = entered_by(on_site(level, width, height, blocked), room)
    expect front_door_of(entered, sealed.rooms, width, height) == model.front_door(entered, sealed)
  }
}

test "and so it is with no site, where loops and the rooms themselves close ground in" (seed: u32) {
  set_time_limit(120s)
  var rng = random.new(seed)
  level = level_of(demo_shapes(), 24, ring(12) + ring(8, first: 12) + [(3, 12), (20, 21)])
  sealed = floor_of(level, seed)
  for _ in 0..4 {
    entered = entered_by(level, rng.below(24))
    expect front_door_of(entered, sealed.rooms, sealed.width, sealed.height)
      == model.front_door(entered, sealed)
  }
}
