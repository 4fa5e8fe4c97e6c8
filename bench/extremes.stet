// Levels at the limits of the faster route: 64 tiles across, 32 doors, and any number of blocks.

import random
import rooms { Level, Room, Shape }
import ./levels { Connections, bush, dungeon, grid, level_of, necklace, ring, rooms_in }
import ./shapes { corridor, door_places, ragged, spaced_hall, tiles_in }

// Half of these have all 32 doors, if there's a place for so many.
pub fn extreme_shape(edit rng: random.Rng, size: Int) -> Shape {
  door_count = [32, rng.between(4, 32)][rng.below(2)]
  is_free = rng.below(3) > 0
  match rng.below(6) {
    0 => corridor(size, [3, size][rng.below(2)], door_spacing: rng.between(1, 4), is_free)
    1 => pillared(edit rng, size, door_count, is_free)
    else => ragged(edit rng, size, [2, 8, 24, 60][rng.below(4)], door_count, is_free)
  }
}

// A square that's exactly `size` across, with bites taken out of its floor.
fn pillared(edit rng: random.Rng, size: Int, door_count: Size, is_free: Bool) -> Shape {
  points = tiles_in(size, size)
  var is_floor = points.map(at => 0 < at.x < size - 1 and 0 < at.y < size - 1)
  for _ in 0..rng.below(size) {
    // The first tile of floor stays, so that there's always some.
    is_floor[rng.between(size + 2, size * size - 1)] = false
  }

  doors = rng.sample(door_places(Shape.from_mask(size, is_floor, [])), door_count)
  Shape.from_mask(size, is_floor, doors, may_turn: is_free, may_mirror: is_free)
}

// Up to `max_shapes` of those shapes, all small, all large or mixed.
pub fn extreme_shapes(edit rng: random.Rng, max_shapes: Int) -> List<Shape> {
  (least, most) = [(6, 12), (12, 34), (6, 64), (64, 64)][rng.below(4)]
  List.filled_by(rng.between(1, max_shapes), _ => extreme_shape(edit rng, rng.between(least, most)))
}

// Some of these have no floor, and some have rooms that have to meet three others.
pub fn extreme_level(edit rng: random.Rng, max_shapes: Int, max_rooms: Int) -> Level {
  (size, seed) = (rng.between(8, max_rooms), rng.below(1000))
  connections: Connections = match rng.below(8) {
    0 => ring(rng.between(3, size))
    1 => grid(3, size / 3)
    2 => necklace(size / 4)
    3 => bush(size, seed)
    4 => ring(4) + [(0, 2), (1, 3)]
    5 => ring(4) + [(0, 4), (4, 2), (2, 5), (5, 0), (4, 5), (5, 1)]
    else => dungeon(size, seed)
  }

  var level = level_of(extreme_shapes(edit rng, max_shapes), rooms_in(connections), connections)
  if rng.below(2) == 0 {
    for edit room in level.rooms { room = Room { shapes: rng.sample(room.shapes, 2) } }
  }

  level
}

// A shape that's too large for the faster route, or has too many doors.
pub fn oversized_shape(edit rng: random.Rng) -> Shape {
  match rng.below(4) {
    0 => spaced_hall(rng.between(11, 16), rng.between(11, 16), 1)
    1 => spaced_hall(rng.between(65, 140), rng.between(3, 20), [1, 4, 16][rng.below(3)])
    2 => pillared(edit rng, rng.between(65, 70), rng.between(4, 32), is_free: true)
    else => pillared(edit rng, rng.between(14, 40), 40, is_free: rng.below(2) == 0)
  }
}

// The same kind of level, with one or two of those shapes. Some rooms have one as their only shape,
// and some as one more choice.
pub fn mixed_level(edit rng: random.Rng, max_shapes: Int, max_rooms: Int) -> Level {
  var level = extreme_level(edit rng, max_shapes, max_rooms)
  for _ in 0..rng.between(1, 2) {
    extra = level.shapes.size
    level.shapes.push(oversized_shape(edit rng))
    rarity = [2, 4, level.rooms.size][rng.below(3)]
    for edit room in level.rooms {
      if rng.below(rarity) > 0 { continue }
      if rng.below(2) == 0 { room.shapes.clear() }
      room.shapes.push(extra)
    }
  }

  level
}
