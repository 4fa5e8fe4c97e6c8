import random

// Points in a strip that's narrower than a word, about as wide as one, or several words wide.
fn scatter(edit rng: random.Rng) -> List<Point> {
  width = [3, 63, 64, 65, 128, 200][rng.below(6)]
  List.filled_by(rng.below(2 * width), _ => Point { x: rng.below(width) - 70, y: rng.below(3) - 1 })
}

fn some_shift(edit rng: random.Rng) -> Point {
  reach = [2, 70][rng.below(2)]
  Point { x: rng.between(-reach, reach), y: rng.between(-1, 1) }
}

test "bitmaps meet only if they share a point" (seed: u32) {
  var rng = random.new(seed)
  many = scatter(edit rng)
  few = copy scatter(edit rng).first_items(3)
  shift = some_shift(edit rng)
  expected = few.any(point => many.has(point.plus(shift)))
  expect Bitmap.of(many).meets(Bitmap.of(few), shift) == expected
  expect Bitmap.of(few).meets(Bitmap.of(many), Point { x: -shift.x, y: -shift.y }) == expected
}

test "a point is found on either side of a word's edge" {
  x = each(0, 1, 62, 63, 64, 65, 127, 128, 129)
  row = Bitmap.of([Point { x: -1, y: 0 }, Point { x, y: 0 }, Point { x: 130, y: 0 }])
  dot = Bitmap.of([Point { x: 0, y: 0 }])
  for shift in 0..130 {
    expect row.meets(dot, Point { x: shift, y: 0 }) == (shift == x)
  }
}

test "an empty bitmap meets nothing" {
  empty = Bitmap.of([])
  origin = Point { x: 0, y: 0 }
  expect empty.words.is_empty() and not Bitmap.of([origin]).meets(empty, origin)
}
