// A hand-drawn room: its floor, its walls and the places where it can have a door.

import ./geometry { Area, Orientation, Point, Side }

pub table Tile | symbol: Char {
  outside      | ' '
  wall         | '#'
  floor        | '.'
  door         | '+'
}

// A tile of the wall that can be opened. It faces away from its room's floor.
pub data Door { at: Point, facing: Side }

pub type Shape {
  pub readonly width: Size,
  pub readonly height: Size,
  drawing: Drawing,
  walls: Area,
  // In reading order.
  pub readonly doors: List<Door>,
  pub readonly may_turn: Bool,
  pub readonly may_mirror: Bool,
}
  claim @width == @drawing.width and @height == @drawing.height
  // No floor touches the outside, even at a corner.
  claim @drawing.is_walled_in()
  claim @drawing.is_blank_outside(@walls)
  // Each door that's listed leads straight from the floor to the outside.
  claim every door in @doors { @drawing.is_way_out(door) }

// A shape's tiles, row by row, before they've been checked.
type Drawing { width: Size, height: Size, tiles: List<Tile> }

spec fn Drawing.at(self, x: Int, y: Int) -> Tile {
  if 0 <= x < @width and 0 <= y < @height {
    @tiles.get(y * @width + x) else :outside
  } else {
    :outside
  }
}

// What was drawn at (x, y).
internal spec fn Shape.drawn_at(self, x: Int, y: Int) -> Tile { @drawing.at(x, y) }

spec fn Drawing.is_near(self, x: Int, y: Int, tile: Tile) -> Bool {
  any near_y in y - 1..y + 2 {
    any near_x in x - 1..x + 2 { @at(near_x, near_y) == tile }
  }
}

spec fn Drawing.is_walled_in(self) -> Bool {
  every y in 0..@height {
    every x in 0..@width { @at(x, y) != :floor or not @is_near(x, y, :outside) }
  }
}

spec fn Drawing.is_blank_outside(self, area: Area) -> Bool {
  every y in 0..@height {
    every x in 0..@width {
      @at(x, y) == :outside or (area.left <= x < area.right and area.top <= y < area.bottom)
    }
  }
}

spec fn Drawing.is_way_out(self, door: Door) -> Bool {
  (x, y, dx, dy) = (door.at.x, door.at.y, door.facing.dx, door.facing.dy)
  @at(x, y) == :door and @at(x - dx, y - dy) == :floor and @at(x + dx, y + dy) == :outside
}

pub type ShapeError =
  | unknown_symbol(Point)
  | ragged_mask
  | no_floor
  | gap_in_wall(Point)
  | misplaced_door(Point)

ShapeError is Shown {
  fn text(self) -> Text {
    match self {
      :unknown_symbol(at) => "the symbol at ({at.x}, {at.y}) isn't '.', '#', '+' or a space"
      :ragged_mask => "the mask isn't a whole number of rows"
      :no_floor => "the room has no floor"
      :gap_in_wall(at) => "the floor at ({at.x}, {at.y}) touches the outside"
      :misplaced_door(at) => "the door at ({at.x}, {at.y}) doesn't lead straight out of the room"
    }
  }
}

// Reads a drawing in which '.' is floor, '#' is wall, '+' is a door and a space is outside. A run
// of doors offers several places for a doorway, each one tile wide.
pub fn Shape.parse(drawing: Str, may_turn: Bool = false, may_mirror: Bool = false) -> Shape
    fails ShapeError {
  claim if succeeds {
    result.may_turn == may_turn and result.may_mirror == may_mirror
  }

  lines = drawing.lines()
  width = lines.map(line => line.size).max() else fail :no_floor
  var tiles = List.filled(width * lines.size, Tile.outside)
  for y, line in lines {
    for x, byte in line.bytes {
      tiles[y * width + x] = Tile.all.first_where(tile => tile.symbol == Char(byte))
        else fail :unknown_symbol(Point { x, y })
    }
  }

  Shape.checked(Drawing { width, height: lines.size, tiles }, may_turn, may_mirror)
}

// Makes a shape from a mask of its floor, row by row. Every other tile that touches the floor
// becomes wall, so the mask needs a margin of one tile. Each door has to be on that wall.
pub fn Shape.from_mask(
  width: Size,
  is_floor: [Bool],
  doors: [Point],
  may_turn: Bool = false,
  may_mirror: Bool = false,
) -> Shape fails ShapeError {
  claim if succeeds {
    result.may_turn == may_turn and result.may_mirror == may_mirror
  }

  if is_floor.is_empty() { fail :no_floor }
  if width == 0 or is_floor.size % width != 0 { fail :ragged_mask }
  tiles = is_floor.map(is_set => if is_set { Tile.floor } else { Tile.outside })
  var drawing = Drawing { width, height: tiles.size / width, tiles }
  for at in drawing.points_where(tile => tile == :outside) {
    if drawing.touches(at, :floor) { drawing.tiles[at.y * width + at.x] = :wall }
  }

  for at in doors {
    if drawing.tile(at) is :floor | :outside { fail :misplaced_door(at) }
    drawing.tiles[at.y * width + at.x] = :door
  }

  Shape.checked(drawing, may_turn, may_mirror)
}

// Returns the tile at a point of the drawing. Everything beyond the drawing is outside.
pub fn Shape.tile(self, at: Point) -> Tile {
  claim result == @drawn_at(at.x, at.y)

  @drawing.tile(at)
}

// Returns the points of the drawing whose tiles pass a test, in reading order.
pub fn Shape.points_where(self, matches: fn(Tile) -> Bool) -> List<Point> {
  @drawing.points_where(matches)
}

// Returns the smallest area of the drawing that holds its walls. The rest is a blank margin.
internal fn Shape.walls(self) -> Area { @walls }

// Returns the orientations that the designer has allowed, starting with the one that was drawn.
pub fn Shape.orientations(self) -> List<Orientation> {
  claim every orientation: Orientation {
    result.has(orientation)
      == ((@may_turn or orientation.quarter_turns == 0)
        and (@may_mirror or not orientation.is_mirrored))
  }

  var choices: List<Orientation> = [Orientation {}, Orientation { is_mirrored: true }]
  if @may_turn {
    choices.extend([
      Orientation { quarter_turns: 1 },
      Orientation { quarter_turns: 1, is_mirrored: true },
      Orientation { quarter_turns: 2 },
      Orientation { quarter_turns: 2, is_mirrored: true },
      Orientation { quarter_turns: 3 },
      Orientation { quarter_turns: 3, is_mirrored: true },
    ])
  }

  choices.filter(orientation => @may_mirror or not orientation.is_mirrored)
}

// Checks that the floor is walled in, and finds which way each door faces.
fn Shape.checked(take drawing: Drawing, may_turn: Bool, may_mirror: Bool) -> Shape
    fails ShapeError {
  claim if succeeds {
    result.drawing == drawing and result.may_turn == may_turn and result.may_mirror == may_mirror
  }

  if not drawing.tiles.has(:floor) { fail :no_floor }

  // Another room's floor could lie in a gap, even a diagonal one, and let a player slip through.
  if drawing.first_gap() is some(at) { fail :gap_in_wall(at) }

  var doors = List<Door>()
  for at in drawing.points_where(tile => tile == :door) {
    doors.push(drawing.door_at(at) else fail :misplaced_door(at))
  }

  (width, height, walls) = (drawing.width, drawing.height, drawing.walls())
  Shape { width, height, drawing, walls, doors, may_turn, may_mirror }
}

fn Drawing.walls(self) -> Area {
  claim @is_blank_outside(result)

  var left: Int = @width, top: Int = @height, right = 0, bottom = 0
  for y in 0..@height {
    for x in 0..@width {
      if @tile(Point { x, y }) == :outside { continue }
      (left, top, right, bottom) = (min(left, x), min(top, y), max(right, x + 1), y + 1)
    }
  }

  Area { left, top, right, bottom }
}

// Returns the first tile of floor that touches the outside.
fn Drawing.first_gap(self) -> Point? {
  claim (result is none) == @is_walled_in()

  for y in 0..@height {
    for x in 0..@width {
      at = Point { x, y }
      if @tile(at) == :floor and @touches(at, :outside) { return at }
    }
  }

  none
}

// Returns none unless there's a door here, with floor on just one side and the outside ahead.
fn Drawing.door_at(self, at: Point) -> Door? {
  claim if result is some(door) { @is_way_out(door) }

  if @tile(at) != :door { return none }
  [inward] = Side.all.filter(side => @tile(at.step(side)) == :floor) else return none
  facing = inward.opposite()
  if @tile(at.step(facing)) == :outside { Door { at, facing } } else { none }
}

fn Drawing.tile(self, at: Point) -> Tile {
  claim result == @at(at.x, at.y)

  area = Area { left: 0, top: 0, right: @width, bottom: @height }
  if area.has(at) { @tiles[at.y * @width + at.x] } else { :outside }
}

fn Drawing.points_where(self, matches: fn(Tile) -> Bool) -> List<Point> {
  var points = List<Point>()
  for y in 0..@height {
    for x in 0..@width {
      if matches(@tiles[y * @width + x]) { points.push(Point { x, y }) }
    }
  }

  points
}

// Whether a point or any of the eight around it has this tile.
fn Drawing.touches(self, at: Point, tile: Tile) -> Bool {
  claim result == @is_near(at.x, at.y, tile)

  for y in at.y - 1..at.y + 2 {
    for x in at.x - 1..at.x + 2 {
      if @tile(Point { x, y }) == tile { return true }
    }
  }

  false
}
