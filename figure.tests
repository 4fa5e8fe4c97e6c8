import random
import ./bench/extremes { extreme_shape }
import ./model
import ./pose { poses_of }
import ./samples { blocky_shape, random_shape, without_margin }

test "figures overlap just when their tiles do" (seed: u32) {
  var rng = random.new(seed)
  shapes = [random_shape(edit rng), blocky_shape(edit rng, 9)]
  poses = shapes.map(shape => poses_of(shape, 0))
  figures = poses.map(all => Figure.of(all[0]))
  (a, b) = (rng.below(2), rng.below(2))
  (first, second) = (poses[a][rng.below(poses[a].size)], poses[b][rng.below(poses[b].size)])
  (fixed, moved) =
    (figures[a].turned(first.orientations[0]), figures[b].turned(second.orientations[0]))
  cropped = shapes.map(without_margin)
  tiles = model.stamp(cropped[a], fixed.orientation, 0, 0)
  for x in -9..=9 {
    for y in -9..=9 {
      others = model.stamp(cropped[b], moved.orientation, x, y)
      expected = model.overlap(tiles, others)
      expect fixed.overlaps(moved, Point { x, y }) == expected
      expect fixed.rows_overlap(moved, Point { x, y }) == expected
    }
  }
}

fn figure_of(drawing: Str) -> Figure? {
  shape = Shape.parse(drawing)
  if has_figure(shape) { Figure.of(poses_of(shape, 0)[0]) } else { none }
}

test "a cross is one pair of blocks" {
  expect figure_of(" ###\n##.##\n#...#\n##.##\n ###")?.pairs.size == 1
}

test "a shape that's wider than a word has no figure" {
  width = each(64, 65)
  wall = "#".repeat(width)
  expect (figure_of("{wall}\n#{".".repeat(width - 2)}#\n{wall}") is none) == (width == 65)
}

test "neither has one with too many doors" {
  doors = "+".repeat(each(32, 33))
  expect (figure_of("#{doors}#\n#{".".repeat(doors.size)}#\n{"#".repeat(doors.size + 2)}") is none)
    == (doors.size == 33)
}

test "a forest of pillars has one, with a block for each piece of floor" {
  wall = "#".repeat(61)
  expect figure_of("{wall}\n#{".#".repeat(30)}\n{wall}")?.pairs.size == 15
}

fn extreme_figure(edit rng: random.Rng) -> (Pose, Figure) {
  poses = poses_of(extreme_shape(edit rng, [10, 30, 64][rng.below(3)]), 0)
  drawn = Figure.of(poses[0])
  pose = poses[rng.below(poses.size)]
  (pose, drawn.turned(pose.orientations[0]))
}

test "figures at the limits overlap just when their poses do" (seed: u32) {
  set_time_limit(120s)
  var rng = random.new(seed)
  (first, fixed) = extreme_figure(edit rng)
  (second, moved) = extreme_figure(edit rng)

  // Most offsets overlap by a long way, so each is followed outward until the rooms are clear.
  for _ in 0..40 {
    var offset = Point {
      x: rng.between(-moved.width, fixed.width),
      y: rng.between(-moved.height, fixed.height),
    }

    side = Side.all[rng.below(4)]
    loop {
      expected = first.overlaps(second, offset)
      expect fixed.overlaps(moved, offset) == expected
        and fixed.rows_overlap(moved, offset) == expected
      if not expected { break }
      offset = offset.step(side)
    }
  }
}
