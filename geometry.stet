// Points on a grid of tiles, and the eight ways to turn and mirror a drawing.

// x grows to the east, and y to the south, as in a page of text.
pub data Point { x: Int, y: Int }

pub const origin = Point { x: 0, y: 0 }

pub fn Point.plus(self, other: Point) -> Point { Point { x: @x + other.x, y: @y + other.y } }

pub fn Point.minus(self, other: Point) -> Point { Point { x: @x - other.x, y: @y - other.y } }

// The distance along rows and columns.
pub fn Point.distance(self, other: Point) -> Int { (@x - other.x).abs() + (@y - other.y).abs() }

pub table Side | dx: Int | dy: Int {
  north        | 0       | -1
  east         | 1       | 0
  south        | 0       | 1
  west         | -1      | 0
}

pub table Side.opposite(self) -> Side {
  :north => :south
  :east  => :west
  :south => :north
  :west  => :east
}

pub fn Point.step(self, side: Side) -> Point { Point { x: @x + side.dx, y: @y + side.dy } }

// The tiles from left to right and from top to bottom, leaving out right and bottom themselves.
pub data Area { left: Int, top: Int, right: Int, bottom: Int }

pub fn Area.sized(corner: Point, width: Int, height: Int) -> Area {
  Area { left: corner.x, top: corner.y, right: corner.x + width, bottom: corner.y + height }
}

pub fn Area.has(self, point: Point) -> Bool {
  @left <= point.x < @right and @top <= point.y < @bottom
}

pub fn Area.corner(self) -> Point { Point { x: @left, y: @top } }

pub fn Area.middle(self) -> Point { Point { x: (@left + @right) >> 1, y: (@top + @bottom) >> 1 } }

pub fn Area.width(self) -> Int { @right - @left }

pub fn Area.height(self) -> Int { @bottom - @top }

pub fn Area.is_empty(self) -> Bool { (@left >= @right) | (@top >= @bottom) }

pub fn Area.moved(self, by: Point) -> Area {
  Area { left: @left + by.x, top: @top + by.y, right: @right + by.x, bottom: @bottom + by.y }
}

pub fn Area.intersection(self, other: Area) -> Area {
  Area {
    left: max(@left, other.left),
    top: max(@top, other.top),
    right: min(@right, other.right),
    bottom: min(@bottom, other.bottom),
  }
}

// Returns the smallest area that covers all of these, which is empty if there are none.
pub fn Area.around<T>(items: [T], area_of: fn(T) -> Area) -> Area {
  if items.is_empty() { return Area { left: 0, top: 0, right: 0, bottom: 0 } }
  var bounds = area_of(items[0])
  for item in items[1..] {
    area = area_of(item)
    bounds = Area {
      left: min(bounds.left, area.left),
      top: min(bounds.top, area.top),
      right: max(bounds.right, area.right),
      bottom: max(bounds.bottom, area.bottom),
    }
  }

  bounds
}

pub type QuarterTurns = Int where 0 <= it <= 3

// A drawing is first mirrored from left to right, and then turned clockwise.
pub data Orientation { quarter_turns: QuarterTurns = 0, is_mirrored: Bool = false }

internal const orientation_count = 8

internal fn Orientation.index(self) -> Int { 2 * @quarter_turns + Int(@is_mirrored) }

internal fn Orientation.at(index: Int) -> Orientation {
  Orientation { quarter_turns: index >> 1, is_mirrored: (index & 1) == 1 }
}

// Returns the width and height that a drawing has once it's been turned.
pub fn Orientation.size(self, width: Int, height: Int) -> (Int, Int) {
  if @quarter_turns % 2 == 0 { (width, height) } else { (height, width) }
}

// Returns where a tile of a drawing ends up, counted from the new top left corner.
pub fn Orientation.apply(self, point: Point, width: Int, height: Int) -> Point {
  claim if @quarter_turns == 0 and not @is_mirrored { result == point }
  claim (0 <= point.x < width and 0 <= point.y < height)
    == (0 <= result.x < @size(width, height).0 and 0 <= result.y < @size(width, height).1)

  x = if @is_mirrored { width - 1 - point.x } else { point.x }
  match @quarter_turns {
    0 => Point { x, y: point.y }
    1 => Point { x: height - 1 - point.y, y: x }
    2 => Point { x: width - 1 - x, y: height - 1 - point.y }
    else => Point { x: point.y, y: width - 1 - x }
  }
}

// A drawing's tile at (x, y) is number `base + x * x_step + y * y_step` of a grid, row by row.
internal data Stride { base: Int, x_step: Int, y_step: Int }

// Returns where a drawing's tiles end up in a grid whose rows are `row_size` long.
internal inline fn Orientation.stride(self, width: Int, height: Int, row_size: Int) -> Stride {
  corner = @apply(origin, width, height)
  across = @apply(Point { x: 1, y: 0 }, width, height).minus(corner)
  down = @apply(Point { x: 0, y: 1 }, width, height).minus(corner)
  Stride {
    base: corner.y * row_size + corner.x,
    x_step: across.y * row_size + across.x,
    y_step: down.y * row_size + down.x,
  }
}

// Returns where an area of a drawing ends up.
internal fn Orientation.apply_to_area(self, area: Area, width: Int, height: Int) -> Area {
  // An area's corners lie between tiles, and there's one more of those each way.
  a = @apply(area.corner(), width + 1, height + 1)
  b = @apply(Point { x: area.right, y: area.bottom }, width + 1, height + 1)
  Area { left: min(a.x, b.x), top: min(a.y, b.y), right: max(a.x, b.x), bottom: max(a.y, b.y) }
}

// Returns the tile of a drawing that ends up at a point. The size is the drawing's own.
pub fn Orientation.undo(self, point: Point, width: Int, height: Int) -> Point {
  claim @apply(result, width, height) == point

  (x, y) = match @quarter_turns {
    0 => (point.x, point.y)
    1 => (point.y, height - 1 - point.x)
    2 => (width - 1 - point.x, height - 1 - point.y)
    else => (width - 1 - point.y, point.x)
  }

  Point { x: if @is_mirrored { width - 1 - x } else { x }, y }
}

// Returns the way that something faces once its drawing has been turned.
pub fn Orientation.apply_to_side(self, side: Side) -> Side {
  mirrored = if @is_mirrored and side.dx != 0 { side.opposite() } else { side }
  Side.all[(Int(mirrored) + @quarter_turns) % 4]
}

// Turning and mirroring never stretch or fold a room: its tiles stay as far apart as they were.
pub proof fn keeps_distances(
  orientation: Orientation,
  a: Point,
  b: Point,
  width: Int,
  height: Int,
) {
  claim steps_between(orientation.apply(a, width, height), orientation.apply(b, width, height))
    == steps_between(a, b)
}

spec fn steps_between(a: Point, b: Point) -> Int {
  max(a.x - b.x, b.x - a.x) + max(a.y - b.y, b.y - a.y)
}
