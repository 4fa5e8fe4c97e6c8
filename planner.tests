import u128 { U128 }
import ./bench/castle
import ./bench/digest { mix_floor }
import ./bench/extremes { extreme_level }
import ./bench/levels { level_of, path, ring }
import ./bench/shapes { demo_shapes }
import ./model
import ./samples { cell, gallery, random_connections, random_shape }
import ./shape { Shape }

test "a loop of square rooms is closed" (seed: u32) {
  level = level_of([Shape.parse(cell)], 8, ring(6) + [(0, 6), (6, 7)])
  model.expect_sound(level, Planner.new(level).arrange(seed))
}

test "a level can have no rooms, one room, or rooms that don't reach each other" {
  level = each(
    level_of([], 0, []),
    level_of([Shape.parse("###\n#.#\n###")], 1, []),
    level_of([Shape.parse(cell)], 7, ring(4) + [(5, 6)]),
  )

  model.expect_sound(level, Planner.new(level).arrange(1))
}

test "any floor that's found keeps the rules" (seed: u32) {
  var rng = random.new(seed)
  shapes = List.filled_by(1 + rng.below(4), _ => random_shape(edit rng))
  room_count = 2 + rng.below(8)
  level = level_of(shapes, room_count, random_connections(edit rng, room_count, room_count + 1))
  planner = Planner.new(level) catch :too_few_doors(_) | :doors_never_meet(_) { return }
  floor = planner.arrange(seed, max_effort: 200_000) catch _ { return }
  model.expect_sound(level, floor)
}

test "a seed always gives the same floor, and other seeds give others" {
  level = level_of([Shape.parse(cell)], 12, ring(8) + [(0, 8), (8, 9), (4, 10), (10, 11)])
  planner = Planner.new(level)
  floors = List.filled_by(20, seed => planner.arrange(seed))
  for seed, floor in reverse floors {
    expect planner.arrange(seed) == floor
    expect Planner.new(level).arrange(seed, max_effort: Int.max_value()) == floor
  }

  expect Set.of(floors.map(floor => floor.draw(level))).size >= 18
}

test "seeds that differ only in their top halves give different floors" {
  set_time_limit(120s)
  planner = Planner.new(castle.level())
  tops: List<i128> = [
    0,
    0x1_0000_0000_0000_0000,
    0x2_0000_0000_0000_0000,
    0x4000_0000_0000_0000_0000_0000_0000_0000,
  ]

  for k in 0..100 {
    expect Set.of(tops.map(top => mix_floor(0, planner.arrange(top + k)))).size == 4
  }
}

// Changing the same bit in both halves would show a seed's halves canceling out.
test "changing any bit of any seed, or a bit of each half, changes the floor" (
  high: u64,
  low: u64,
) {
  set_time_limit(120s)
  planner = Planner.new(level_of(demo_shapes()[..4], 12, path(12)))
  var rng = random.new(high ^ low), floors = Set<u64>()
  bits = rng.sample(List.filled_by(64, k => u64(1) << k), 3) + [0]
  for top in bits {
    for bottom in bits {
      seed = U128 { high: high ^ top, low: low ^ bottom }.wrap_to_i128()
      expect floors.add(mix_floor(0, planner.arrange(seed)))
    }
  }
}

test "the seeds from -2^63 to 2^64 - 1 keep the floors that they've always had" {
  set_time_limit(120s)
  planner = Planner.new(castle.level())
  var digest: u64 = 0
  for k in 0..100 { digest = mix_floor(digest, planner.arrange(k)) }
  expect digest == 0x466e_ec85_884f_0dcb

  ends: List<i128> = [-1, u64.max_value(), Int.min_value(), u64(1) << 63]
  expect ends.map(seed => mix_floor(0, planner.arrange(seed)).hex(16))
    == ["8d42e901a239f6d8", "8d42e901a239f6d8", "093a635ffaeef857", "093a635ffaeef857"]
}

test "a long loop finds its way back" {
  level = level_of([Shape.parse(cell), Shape.parse(gallery, may_turn: true)], 60, ring(60))
  model.expect_sound(level, Planner.new(level).arrange(each(0..5), max_effort: 5_000_000))
}

// The room's tiles are the same after some quarter turns, though the drawing's size is not.
test "a symmetrical room can have a blank margin" {
  shape = Shape.parse("#+# \n+.+ \n#+# ", may_turn: true, may_mirror: true)
  level = level_of([shape], 4, ring(4))
  model.expect_sound(level, Planner.new(level).arrange(each(0..10)))
}

test "parts that don't reach each other are set side by side, from west to east" {
  level = level_of([Shape.parse(cell)], 7, ring(4) + [(5, 6)])
  floor = Planner.new(level).arrange(each(0..5))
  parts = [floor.rooms[..4], floor.rooms[4..5], floor.rooms[5..]]
  [west, middle, east] =
    parts.map(rooms => Area.around(rooms, room => room.area)) else panic("there are three parts")
  expect west.left == 0
    and middle.left == west.right
    and east.left == middle.right
    and east.right == floor.width
}

test "a shape that's listed twice, or has too few doors, makes no difference" {
  shapes = [Shape.parse(cell), Shape.parse(gallery, may_turn: true), Shape.parse("###\n+.#\n###")]
  var level = level_of(shapes, 4, ring(4))
  for edit room in level.rooms { room.shapes = [0, 1] }
  seed = each(0..5)
  floor = Planner.new(level).arrange(seed)
  for edit room in level.rooms { room.shapes = [0, 2, 1, 1, 0, 1] }
  expect Planner.new(level).arrange(seed) == floor
}

// The model reads the drawn map, which no proof covers.
test "a floor of large, ragged rooms with many doors keeps the rules too" {
  set_time_limit(120s)
  var found_count = 0
  for seed in 0..20 {
    var rng = random.new(seed)
    level = extreme_level(edit rng, max_shapes: 3, max_rooms: 12)
    floor = Planner.new(level).arrange(seed, max_effort: 200_000) catch _ { continue }
    model.expect_sound(level, floor)
    found_count += 1
  }

  expect found_count >= 8
}
