import random
import ./model
import ./pose { poses_of }
import ./samples { blocky_shape, without_margin }
import ./shape { Shape }

// Every corner in every patch that has a place.
fn Places.all(self, terrain: Terrain) -> Set<Point> {
  var corners = Set<Point>()
  for number in @patches {
    (patch, before) = (@patch(number), corners.size)
    for y in patch.top..patch.bottom {
      bits = @corners_in_row(terrain, patch, y)
      for k in 0..64 {
        if ((bits >> k) & 1) != 0 { corners.add(Point { x: patch.left + k, y }) }
      }
    }

    expect corners.size > before
  }

  corners
}

test "a pose has a place just where each of its tiles is open" (seed: u32) {
  set_time_limit(120s)
  var rng = random.new(seed), effort = 0
  shape = without_margin(blocky_shape(edit rng, [4, 9, 20, 70, 140][rng.below(5)]))
  pose = rng.choice(poses_of(shape, 0)) else panic("a shape has a pose")

  // The site is too small, or just large enough, or has several patches one way.
  var spare = [rng.between(-1, 3), [0, 5, 63, 64, 130][rng.below(5)]]
  rng.shuffle(edit spare)
  (width, height) = (pose.body.area.width() + spare[0], pose.body.area.height() + spare[1])
  blocked = List.filled_by(rng.below(8), _ => Point { x: rng.below(width), y: rng.below(height) })
  terrain = Terrain.new(width, height, blocked)

  stamp = model.stamp(shape, pose.orientations[0], 0, 0)
  var expected = Set<Point>()
  for y in -2..spare[1] + 3 {
    for x in -2..spare[0] + 3 {
      is_open = 0 <= x <= spare[0]
        and 0 <= y <= spare[1]
        and blocked.all(at => not stamp.has((at.x - x, at.y - y)))
      expect terrain.holds(pose, Point { x, y }, edit effort) == is_open
      if is_open { expected.add(Point { x, y }) }
    }
  }

  places = Places.new(terrain, pose)
  expect places.all(terrain) == expected and places.is_empty() == expected.is_empty()
}

// The corners at which a pose would have a tile on a rock. This goes a tile at a time, and shares
// nothing with the shadows.
fn corners_on_rocks(shape: Shape, pose: Pose, rocks: [Point]) -> Set<Point> {
  var corners = Set<Point>()
  for (x, y), _ in model.stamp(shape, pose.orientations[0], 0, 0) {
    for rock in rocks { corners.add(Point { x: rock.x - x, y: rock.y - y }) }
  }

  corners
}

test "among dense rocks, rows and bands have just the open places, and no patch is lost" (
  seed: u32,
) {
  set_time_limit(120s)
  var rng = random.new(seed)
  shape = without_margin(blocky_shape(edit rng, [4, 9, 20, 70, 140][rng.below(5)]))
  pose = rng.choice(poses_of(shape, 0)) else panic("a shape has a pose")
  (width, height) =
    (pose.body.area.width() + rng.below(140), pose.body.area.height() + rng.below(80))

  // There are from 1 to 8 rocks in the space that the pose takes.
  tile_count = shape.points_where(tile => tile != :outside).size
  blocked = List.filled_by(rng.between(1, 8) * width * height / tile_count, _ => {
    Point { x: rng.below(width), y: rng.below(height) }
  })

  terrain = Terrain.new(width, height, blocked)
  places = Places.new(terrain, pose)
  on_rocks = corners_on_rocks(shape, pose, blocked)
  for number in 0..places.corners.width().ceil_div(64) * places.corners.height().ceil_div(64) {
    patch = places.patch(number)
    rows = List.filled_by(patch.height(), k => places.corners_in_row(terrain, patch, patch.top + k))
    for k, row in rows {
      for x in patch.left..patch.left + 64 {
        is_open = x < patch.right and not on_rocks.has(Point { x, y: patch.top + k })
        expect (((row >> (x - patch.left)) & 1) != 0) == is_open
      }
    }

    expect places.patches.has(u16(number)) == rows.any(row => row != 0)

    skipped = rng.below(rows.size)
    band = terrain.shadows.clear_corners(places.looks(), Area { ..patch, top: patch.top + skipped })
    for k, row in band { expect row == (rows.get(skipped + k) else 0) }
  }
}
