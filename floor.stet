// A finished floor plan: where each room lies, and which doors are open.

import ./geometry { Area, Orientation, Point, Side }
import ./level { Level }
import ./shape { Shape, Tile }

// The rooms and the doorways are in the order of the level's rooms and connections. Every room's
// area lies between (0, 0) and (width, height).
pub data Floor { width: Size, height: Size, rooms: List<Placement>, doorways: List<Doorway> }

// The area is that of the shape's whole drawing, once it's been turned.
pub data Placement { shape: Int, orientation: Orientation, area: Area }

// The tile on which two doors meet. It faces from the connection's first room to its second.
pub data Doorway { at: Point, facing: Side }

// Returns where a point of the room's drawing, such as a chest's, lies on the floor.
pub fn Placement.locate(self, drawn: Point) -> Point {
  (width, height) = @orientation.size(@area.width(), @area.height())
  @orientation.apply(drawn, width, height).plus(@area.corner())
}

// Returns what this room has at a point of the floor.
pub fn Placement.tile(self, shape: Shape, at: Point) -> Tile {
  shape.tile(@orientation.undo(at.minus(@area.corner()), shape.width, shape.height))
}

// Returns the floor's tiles, row by row, given the level that it was made from. Only a doorway is a
// `:door`, and every other door has become wall.
pub fn Floor.tiles(self, level: Level) -> List<Tile> {
  var tiles = List.filled(@width * @height, Tile.outside)
  for room in @rooms {
    shape = level.shapes[room.shape]
    for drawn in shape.points_where(tile => tile != :outside) {
      at = room.locate(drawn)
      tiles[at.y * @width + at.x] = if shape.tile(drawn) == :floor { :floor } else { :wall }
    }
  }

  for doorway in @doorways { tiles[doorway.at.y * @width + doorway.at.x] = :door }

  tiles
}

// Draws the floor in the symbols that `Shape.parse` reads.
pub fn Floor.draw(self, level: Level) -> Text {
  tiles = @tiles(level)
  var drawing = ""
  for y in 0..@height {
    row = tiles[y * @width..(y + 1) * @width]
    end = if row.find_last_where(tile => tile != :outside) is some(last) { last + 1 } else { 0 }
    for tile in row[..end] { drawing.push_char(tile.symbol) }
    drawing.push('\n')
  }

  drawing
}
