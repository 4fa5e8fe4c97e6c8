import random
import ./bench/levels { level_of }
import ./catalog { Catalog }
import ./samples { blocky_shape, cell }
import ./shape { Shape }

test "debts come to what their spans would have cost, and no more than was allowed for" (
  seed: u32,
) {
  var rng = random.new(seed), debts = Debts.new(), expected = 0
  shapes = List.filled_by(2, _ => blocky_shape(edit rng, 12)).filter(shape => shape.doors.size > 0)
  catalog = Catalog.new(level_of(shapes + [Shape.parse(cell)], 2, [(0, 1)]))
  atlas = catalog.atlas
  for _ in 0..[3, debts_worth_sharing + 1][seed % 2] {
    reach = [12, 12, 12, 100_000][rng.below(4)]
    corner = Point { x: rng.between(-reach, reach), y: rng.between(-reach, reach) }
    first = atlas.anchor(Spot { pose: rng.below(catalog.poses.size), corner: origin })
    second = atlas.anchor(Spot { pose: rng.below(catalog.poses.size), corner })
    debts.add(atlas, first, second, 0, catalog.menu.choices[0].size)
    expected += Span.new(first, second).effort(atlas, catalog.menu.choices[0])
  }

  expect expected <= debts.at_most
  expect debts.settle(atlas, catalog.menu.choices) == expected
  expect debts.at_most == 0 and debts.settle(atlas, catalog.menu.choices) == 0
}
