import random
import ./bitmap { Bitmap }
import ./plain

// Points in an area that's less than a word each way, about as much as one, or several words.
// They're on a few rows or on nearly all.
fn scatter(edit rng: random.Rng) -> List<Point> {
  sizes = [3, 63, 64, 65, 128, 200]
  (width, height) = (sizes[rng.below(6)], sizes[rng.below(6)])
  rows = List.filled_by([3, 2 * height][rng.below(2)], _ => rng.below(height) - 1)
  List.filled_by(rng.below(2 * width), _ => {
    Point { x: rng.below(width) - 70, y: rows[rng.below(rows.size)] }
  })
}

fn some_shift(edit rng: random.Rng) -> Point {
  reach = [2, 70][rng.below(2)]
  Point { x: rng.between(-reach, reach), y: rng.between(-reach, reach) / 2 }
}

test "an intersection has just the points that are in every layer" (seed: u32) {
  var rng = random.new(seed)
  var sets = List.filled_by(1 + rng.below(3), _ => scatter(edit rng))
  layers = List.filled_by(sets.size, bitmap => Layer { bitmap, shift: some_shift(edit rng) })

  // Points that are this far apart would seldom meet by chance.
  for point in rng.sample(sets[0], rng.below(8)) {
    for layer in layers[1..] {
      sets[layer.bitmap].push(point.plus(layers[0].shift).minus(layer.shift))
    }
  }

  expected = Set.of(sets[0].map(point => point.plus(layers[0].shift)).filter(point => {
    layers.all(layer => sets[layer.bitmap].has(point.minus(layer.shift)))
  }))

  var found = List<Point>(), in_order = List<Point>()
  effort = intersect(sets.map(points => Offsets.of(points)), layers, edit found)
  expect Set.of(found) == expected and found.size == expected.size

  // A seed's answer depends on the order and the effort too.
  expect effort == plain.intersect(sets.map(points => Bitmap.of(points)), layers, edit in_order)
  expect found == in_order
}
