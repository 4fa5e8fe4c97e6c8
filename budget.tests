import ./bench/levels { level_of }
import ./catalog { Catalog }
import ./geometry { Point, origin }
import ./pose { Spot }
import ./samples { cell }
import ./shape { Shape }
import ./span { Span }

test "a budget runs out just at its limit, though a debt is only estimated at first" {
  catalog = Catalog.new(level_of([Shape.parse(cell)], 2, [(0, 1)]))
  (atlas, choices) = (catalog.atlas, catalog.menu.choices)
  first = atlas.anchor(Spot { pose: 0, corner: origin })
  second = atlas.anchor(Spot { pose: 0, corner: Point { x: 5, y: 5 } })
  total = 100 + Span.new(first, second).effort(atlas, choices[0])

  (spare, more) = (each(0, 1, 2), each(0, 1))
  var budget = Budget.new(atlas, choices, total + spare)
  budget.effort += 100
  budget.owe(first, second, 0)
  expect budget.at_most() > total
  expect budget.is_spent(more) == (more >= spare)
  expect budget.total() == total and budget.at_most() == total
}
