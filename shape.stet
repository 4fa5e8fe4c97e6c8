// A hand-drawn room: its floor, its walls and the places where it can have a door.

import ./geometry { Area, Orientation, Point, Side }

pub table Tile | symbol: Char {
  outside      | ' '
  wall         | '#'
  floor        | '.'
  door         | '+'
}

// A tile of the wall that can be opened. It faces away from its room's floor.
pub data Door { at: Point, facing: Side }

pub type Shape {
  pub readonly width: Size,
  pub readonly height: Size,
  tiles: List<Tile>,
  // In reading order.
  pub readonly doors: List<Door>,
  pub readonly may_turn: Bool,
  pub readonly may_mirror: Bool,
}

pub type ShapeError =
  | unknown_symbol(Point)
  | ragged_mask
  | no_floor
  | gap_in_wall(Point)
  | misplaced_door(Point)

ShapeError is Shown {
  fn text(self) -> Text {
    match self {
      :unknown_symbol(at) => "the symbol at ({at.x}, {at.y}) isn't '.', '#', '+' or a space"
      :ragged_mask => "the mask isn't a whole number of rows"
      :no_floor => "the room has no floor"
      :gap_in_wall(at) => "the floor at ({at.x}, {at.y}) touches the outside"
      :misplaced_door(at) => "the door at ({at.x}, {at.y}) doesn't lead straight out of the room"
    }
  }
}

// Reads a drawing in which '.' is floor, '#' is wall, '+' is a door and a space is outside. A run
// of doors offers several places for a doorway, each one tile wide.
pub fn Shape.parse(drawing: Str, may_turn: Bool = false, may_mirror: Bool = false) -> Shape
    fails ShapeError {
  claim if succeeds {
    result.may_turn == may_turn and result.may_mirror == may_mirror
  }

  lines = drawing.lines()
  width = lines.map(line => line.size).max() else fail :no_floor
  var tiles = List.filled(width * lines.size, Tile.outside)
  for y, line in lines {
    for x, byte in line.bytes {
      tiles[y * width + x] = Tile.all.first_where(tile => tile.symbol == Char(byte))
        else fail :unknown_symbol(Point { x, y })
    }
  }

  var shape = Shape { width, height: lines.size, tiles, doors: [], may_turn, may_mirror }
  shape.doors = shape.checked_doors()
  shape
}

// Makes a shape from a mask of its floor, row by row. Every other tile that touches the floor
// becomes wall, so the mask needs a margin of one tile. Each door has to be on that wall.
pub fn Shape.from_mask(
  width: Size,
  is_floor: [Bool],
  doors: [Point],
  may_turn: Bool = false,
  may_mirror: Bool = false,
) -> Shape fails ShapeError {
  claim if succeeds {
    result.may_turn == may_turn and result.may_mirror == may_mirror
  }

  if is_floor.is_empty() { fail :no_floor }
  if width == 0 or is_floor.size % width != 0 { fail :ragged_mask }
  tiles = is_floor.map(is_set => if is_set { Tile.floor } else { Tile.outside })
  var shape = Shape { width, height: tiles.size / width, tiles, doors: [], may_turn, may_mirror }
  for at in shape.points_where(tile => tile == :outside) {
    if shape.touches(at, :floor) { shape.tiles[at.y * width + at.x] = :wall }
  }

  for at in doors {
    if shape.tile(at) is :floor | :outside { fail :misplaced_door(at) }
    shape.tiles[at.y * width + at.x] = :door
  }

  shape.doors = shape.checked_doors()
  shape
}

// Returns the tile at a point of the drawing. Everything beyond the drawing is outside.
pub fn Shape.tile(self, at: Point) -> Tile {
  area = Area { left: 0, top: 0, right: @width, bottom: @height }
  if area.has(at) { @tiles[at.y * @width + at.x] } else { :outside }
}

// Returns the points of the drawing whose tiles pass a test, in reading order.
pub fn Shape.points_where(self, matches: fn(Tile) -> Bool) -> List<Point> {
  var points = List<Point>()
  for y in 0..@height {
    for x in 0..@width {
      if matches(@tiles[y * @width + x]) { points.push(Point { x, y }) }
    }
  }

  points
}

// Returns the orientations that the designer has allowed, starting with the one that was drawn.
pub fn Shape.orientations(self) -> List<Orientation> {
  claim every orientation: Orientation {
    result.has(orientation)
      == ((@may_turn or orientation.quarter_turns == 0)
        and (@may_mirror or not orientation.is_mirrored))
  }

  var choices: List<Orientation> = [Orientation {}, Orientation { is_mirrored: true }]
  if @may_turn {
    choices.extend([
      Orientation { quarter_turns: 1 },
      Orientation { quarter_turns: 1, is_mirrored: true },
      Orientation { quarter_turns: 2 },
      Orientation { quarter_turns: 2, is_mirrored: true },
      Orientation { quarter_turns: 3 },
      Orientation { quarter_turns: 3, is_mirrored: true },
    ])
  }

  choices.filter(orientation => @may_mirror or not orientation.is_mirrored)
}

// Checks that the floor is walled in, and finds which way each door faces.
fn Shape.checked_doors(self) -> List<Door> fails ShapeError {
  floor = @points_where(tile => tile == :floor)
  if floor.is_empty() { fail :no_floor }

  // Another room's floor could lie in a gap, even a diagonal one, and let a player slip through.
  if floor.first_where(at => @touches(at, :outside)) is some(at) { fail :gap_in_wall(at) }

  var doors = List<Door>()
  for at in @points_where(tile => tile == :door) {
    [inward] = Side.all.filter(side => @tile(at.step(side)) == :floor) else fail :misplaced_door(at)

    facing = inward.opposite()
    if @tile(at.step(facing)) != :outside { fail :misplaced_door(at) }
    doors.push(Door { at, facing })
  }

  doors
}

// Whether a point or any of the eight around it has this tile.
fn Shape.touches(self, at: Point, tile: Tile) -> Bool {
  for y in at.y - 1..=at.y + 1 {
    for x in at.x - 1..=at.x + 1 {
      if @tile(Point { x, y }) == tile { return true }
    }
  }

  false
}
