import random
import ./bench/castle
import ./bench/levels { level_of, ring, tree }
import ./bench/shapes { demo_shapes, tiles_in }
import ./demo/drawings
import ./floor { Floor }
import ./level { Level, Room }
import ./model
import ./planner { Planner }
import ./samples { cell, closets, on_site, random_level, random_site }
import ./shape { Shape }

// Returns the floors that some seeds give, and expects each to keep the rules.
fn floors_of(level: Level, seed_count: Size) -> List<Floor> {
  planner = Planner.new(level)
  var floors = List<Floor>()
  for seed in 0..seed_count {
    floor = planner.arrange(seed) catch _ { continue }
    model.expect_sound(level, floor)
    floors.push(floor)
  }

  floors
}

test "the castle fits a tight site, and in another way for each seed" {
  set_time_limit(120s)
  (width, height) = each((80, 25), (36, 36), (80, 18))
  level = on_site(castle.level(), width, height)
  maps = floors_of(level, 100).map(floor => floor.draw(level))
  expect maps.size >= 95 and Set.of(maps).size == maps.size
}

test "four closets in a loop fill a site of 9 by 9" {
  level = on_site(closets(4, ring(4)), 9, 9)
  expect Planner.new(level).arrange(each(0..30)).draw(level) == """
    #########
    #...#...#
    #...+...#
    #...#...#
    ##+###+##
    #...#...#
    #...+...#
    #...#...#
    #########

    """
}

test "rooms with no connection share a site, and a wall" {
  level = on_site(closets(2, []), 5, 9)
  expect Planner.new(level).arrange(each(0..30)).draw(level)
    == "#####\n#...#\n#...#\n#...#\n#####\n#...#\n#...#\n#...#\n#####\n"
}

test "they have no space on a site that's a row shorter" {
  set_time_limit(120s)
  expect Planner.new(on_site(closets(2, []), 5, 8)).arrange(each(0..3)) fails :no_space(1)
}

test "parts are moved until they all fit" {
  set_time_limit(120s)
  level = each(
    on_site(closets(9, []), 13, 13),
    on_site(closets(9, ring(4, first: 1) + ring(4, first: 5)), 9, 21),
  )
  expect floors_of(level, 10).size == 10
}

fn rotunda_between_corners() -> Level {
  shapes = [drawings.rotunda, drawings.closet].map(drawing => Shape.parse(drawing, true, true))
  corners = [(0, 0), (10, 0), (0, 8), (10, 8)].map(((x, y)) => Point { x, y })
  on_site(Level { shapes, rooms: [Room { shapes: [0] }], connections: [] }, 11, 9, corners)
}

test "a drawing's blank corners may lie over blocked tiles" {
  expect floors_of(rotunda_between_corners(), 30).size == 30
}

test "a shape that has no place is passed over, and a room that has no other is refused" {
  var level = rotunda_between_corners()
  if edit level.site is some(site) { site.blocked.push(Point { x: 2, y: 0 }) }
  expect Planner.new(level) fails :no_place(0)
  level.rooms[0].shapes.push(1)
  expect floors_of(level, 30).map(floor => floor.rooms[0].shape) == List.filled(30, 1)
}

test "a shape that has no place makes no difference to a seed's floor" {
  var level = on_site(castle.level(), 36, 36)
  seed = each(0..3)
  floor = Planner.new(level).arrange(seed)
  level.shapes.push(Shape.parse("##+#{"#".repeat(36)}\n+{".".repeat(38)}+\n##+#{"#".repeat(36)}"))
  for edit room in level.rooms { room.shapes.insert(0, 9) }
  expect Planner.new(level).arrange(seed) == floor
}

test "a shape that fits, but has too few doors, doesn't give a room a place" {
  shapes = [Shape.parse(cell), Shape.parse("#+#\n#.#\n###", may_turn: true)]
  expect Planner.new(on_site(level_of(shapes, 3, [(0, 1), (1, 2)]), 20, 4)) fails :no_place(1)
}

fn tree_on_site(size: Int) -> Level { on_site(level_of(demo_shapes(), 90, tree(90)), size, size) }

test "a tree of 90 rooms fits the largest site" {
  set_time_limit(120s)
  planner = Planner.new(tree_on_site(2048))
  var found_count = 0
  for seed in 0..30 {
    floor = planner.arrange(seed) catch _ { continue }
    expect (floor.width, floor.height) == (2048, 2048)
    if seed == 0 { model.expect_sound(planner.level, floor) }
    found_count += 1
  }

  expect found_count >= 28
}

test "it has no space on a site of 20 by 20" {
  set_time_limit(120s)
  expect Planner.new(tree_on_site(20)).arrange(each(0..3)) fails :no_space(_)
}

test "the one open pocket of a large site is found" {
  set_time_limit(120s)
  blocked = tiles_in(200, 150).filter(at => not (125 <= at.x < 134 and 60 <= at.y < 69))
  expect floors_of(on_site(closets(4, ring(4)), 200, 150, blocked), 5).size == 5
}

test "a level with no rooms gets a blank floor of the site's size" {
  (width, height) = each((1, 1), (2048, 1), (1, 2048))
  floor = Planner.new(on_site(closets(0, []), width, height)).arrange(1)
  expect floor == Floor { width, height, rooms: [], doorways: [] }
}

test "a size that's out of range is refused" {
  size = each(0, -1, 2049, Int.min_value(), Int.max_value())
  expect Planner.new(on_site(closets(1, []), size, 10)) fails :site_size_out_of_range
  expect Planner.new(on_site(closets(1, []), 10, size)) fails :site_size_out_of_range
}

test "a blocked tile that's off the site is refused" {
  (x, y) = each((-1, 0), (0, -1), (12, 0), (0, 10), (Int.max_value(), Int.min_value()))
  level = on_site(closets(1, []), 12, 10, [Point { x: 11, y: 9 }, Point { x, y }])
  _ = Planner.new(level) catch mistake {
    expect mistake == :blocked_off_site(Point { x, y })
    return
  }

  panic("the level was accepted")
}

test "any floor that's found on a site keeps the rules" (seed: u32) {
  set_time_limit(120s)
  var rng = random.new(seed)
  var level = random_level(edit rng)
  level.site = random_site(edit rng, level)
  planner = Planner.new(level) catch :too_few_doors(_) | :doors_never_meet(_) | :no_place(_) {
    return
  }

  floor = planner.arrange(seed, max_effort: 300_000) catch _ { return }
  model.expect_sound(level, floor)
}
