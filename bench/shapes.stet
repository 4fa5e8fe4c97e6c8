// Shapes for the tests and the benchmarks. One that `is_free` may be turned and mirrored.

import random
import rooms { Area, Point, Shape, Side }
import ../demo/drawings

// The demo's nine shapes. Tests name them by position, and saved floors depend on the order. The
// first is the closet. The last two are the passage and the vault, which have the fewest doors.
pub fn demo_shapes(is_free: Bool = true) -> List<Shape> {
  [
    drawings.closet,
    drawings.chamber,
    drawings.gallery,
    drawings.elbow,
    drawings.chapel,
    drawings.rotunda,
    drawings.great_hall,
    drawings.passage,
    drawings.vault,
  ].map(drawing => Shape.parse(drawing, may_turn: is_free, may_mirror: is_free))
}

// The demo's closet, which is neither turned nor mirrored.
pub fn closet() -> Shape { Shape.parse(drawings.closet) }

// The tiles of a rectangle, row by row.
pub fn tiles_in(width: Size, height: Size, corner: Point = Point { x: 0, y: 0 }) -> List<Point> {
  List.filled_by(width * height, i => Point { x: corner.x + i % width, y: corner.y + i / width })
}

// A corridor that runs from west to east, with up to 16 doors on each long wall.
pub fn corridor(width: Size, height: Size, door_spacing: Int = 1, is_free: Bool = false) -> Shape {
  doors = ("+" + "#".repeat(door_spacing - 1)).repeat(16).first_bytes(width - 2)
  wall = "#{doors.pad_end(width - 2, '#')}#\n"
  inside = "#{".".repeat(width - 2)}#\n".repeat(height - 2)
  Shape.parse(wall + inside + wall, may_turn: is_free, may_mirror: is_free)
}

// 60 corridors, of 6 to 18 tiles by 3 to 5.
pub fn corridors() -> List<Shape> { List.filled_by(60, i => corridor(6 + i % 13, 3 + i % 3)) }

// A plain rectangle with just these doors.
pub fn hall(width: Size, height: Size, doors: [Point], is_free: Bool = true) -> Shape {
  is_floor =
    List.filled_by(width * height, i => 0 < i % width < width - 1 and 0 < i / width < height - 1)
  Shape.from_mask(width, is_floor, doors, may_turn: is_free, may_mirror: is_free)
}

// A hall whose doors are evenly spaced along each wall.
pub fn spaced_hall(width: Size, height: Size, door_spacing: Int) -> Shape {
  doors = tiles_in(width, height).filter(at => {
    (is_between_sides, is_between_ends) = (0 < at.x < width - 1, 0 < at.y < height - 1)
    along = if is_between_sides { at.x } else { at.y }
    is_between_sides != is_between_ends and along % door_spacing == 1 % door_spacing
  })

  hall(width, height, doors)
}

// 100 halls, of 6 to 15 tiles each way.
pub fn many_halls() -> List<Shape> {
  List.filled_by(100, i => spaced_hall(6 + i % 10, 6 + i / 10, 4))
}

// Halls of up to 300 tiles across, and a small one.
pub fn huge_halls() -> List<Shape> {
  [spaced_hall(300, 200, 16), spaced_hall(150, 150, 16), spaced_hall(6, 6, 2)]
}

// Halls with a door on every tile.
pub fn porous_halls() -> List<Shape> { [spaced_hall(40, 30, 1), spaced_hall(20, 20, 1)] }

// A floor of overlapping bars, at most `size` tiles across. It has fewer doors than were asked for
// only if there's no place for more.
pub fn ragged(
  edit rng: random.Rng,
  size: Int,
  bar_count: Size,
  door_count: Size,
  is_free: Bool = true,
) -> Shape {
  least = max(3, size * 2 / 3)
  (width, height) = (rng.between(least, size), rng.between(least, size))
  bars = List.filled_by(bar_count, _ => {
    (left, top) = (rng.between(1, width - 2), rng.between(1, height - 2))
    right = min(width - 1, left + 1 + rng.below(size / 2))
    Area { left, top, right, bottom: min(height - 1, top + 1 + rng.below(size / 2)) }
  })

  points = tiles_in(width, height)
  is_floor = points.map(at => bars.any(bar => bar.has(at)))
  doors = rng.sample(door_places(Shape.from_mask(width, is_floor, [])), door_count)
  Shape.from_mask(width, is_floor, doors, may_turn: is_free, may_mirror: is_free)
}

// A library of those, which is always the same for the same arguments.
pub fn ragged_shapes(
  count: Size,
  size: Int,
  bars: Size,
  doors: Size,
  is_free: Bool,
) -> List<Shape> {
  var rng = random.new(size + doors)
  List.filled_by(count, _ => ragged(edit rng, size, bars, doors, is_free))
}

// Returns the tiles of a shape's wall that could be doors.
pub fn door_places(shape: Shape) -> List<Point> {
  shape.points_where(tile => tile == :wall).filter(at => {
    [inward] = Side.all.filter(side => shape.tile(at.step(side)) == :floor) else return false
    shape.tile(at.step(inward.opposite())) == :outside
  })
}

// The same room, in the middle of a square sheet that's otherwise blank.
pub fn on_sheet(shape: Shape, size: Size) -> Shape {
  corner = Point { x: (shape.width - size) / 2, y: (shape.height - size) / 2 }
  redrawn(shape, Area.sized(corner, size, size))
}

// Draws the part of a shape that's in an area, which may reach past its drawing.
pub fn redrawn(shape: Shape, area: Area) -> Shape {
  var drawing = ""
  for y in area.top..area.bottom {
    for x in area.left..area.right { drawing.push_char(shape.tile(Point { x, y }).symbol) }
    drawing.push('\n')
  }

  Shape.parse(drawing, shape.may_turn, shape.may_mirror) catch _ {
    panic("the area holds the walls")
  }
}

// A hall of 27 by 27 with a pillar on every other tile, which takes over 300 rectangles to cover.
pub fn forest() -> Shape {
  points = tiles_in(27, 27)
  is_floor = points.map(at => 0 < at.x < 26 and 0 < at.y < 26 and (at.x + at.y) % 2 == 0)
  Shape.from_mask(27, is_floor, [Point { x: 0, y: 1 }, Point { x: 26, y: 1 }], may_turn: true)
}

// A corridor that runs along two sides of a square. Its doors make a row of them nest.
pub fn bend(size: Size) -> Shape {
  points = tiles_in(size, size)
  is_floor = points.map(at => min(at.x, at.y) == 1 and max(at.x, at.y) < size - 1)
  Shape.from_mask(size, is_floor, [Point { x: 0, y: 4 }, Point { x: 2, y: 6 }])
}
