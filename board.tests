import random
import ./bench/levels { level_of }
import ./catalog { Catalog }
import ./model
import ./samples { random_shape, without_margin }

test "the board finds a room in the way just when there is one" (seed: u32) {
  var rng = random.new(seed)
  shape = random_shape(edit rng)
  catalog = Catalog.new(level_of([shape], 1, []))
  poses = catalog.poses
  var board = Board.new(6, room_width: rng.below(20)), stamps = Map<Int, model.Stamp>(), effort = 0
  for _ in 0..30 {
    step = rng.below(6)
    expect board.lift(step) == (stamps.swap_remove(step) is not none)

    corner = Point { x: rng.between(-7, 7), y: rng.between(-7, 7) }
    spot = Spot { pose: rng.below(poses.size), corner }
    stamp = model.stamp(without_margin(shape), poses[spot.pose].orientations[0], corner.x, corner.y)
    blocker = board.blocker(poses, spot, edit effort, (other, offset) => {
      catalog.overlaps(spot.pose, other, offset)
    })

    if blocker is some(other) {
      expect stamps.get(other) is some(in_the_way) and model.overlap(stamp, in_the_way)
    } else {
      expect stamps.all((_, other) => not model.overlap(stamp, other))
      board.put(poses, step, spot)
      stamps[step] = stamp
    }
  }
}
