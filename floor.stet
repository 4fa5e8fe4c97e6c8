// A finished floor plan: where each room lies, and which doors are open.

import ./geometry { Area, Orientation, Point, Side }
import ./level { Level }
import ./map_rules
import ./rules
import ./shape { Door, Shape, Tile }

// The rooms and the doorways are in the order of the level's rooms and connections. Every room's
// area lies between (0, 0) and (width, height), except that on a site its blank tiles needn't.
pub data Floor {
  width: Size,
  height: Size,
  rooms: List<Placement>,
  doorways: List<Doorway>,
  // This is none if the level has no entrance, or a player can't walk to any spare door of it.
  front_door: Door? = none,
}

// The area is that of the shape's whole drawing, once it's been turned.
pub data Placement { shape: Int, orientation: Orientation, area: Area }

// The tile on which two doors meet. It faces from the connection's first room to its second.
pub data Doorway { at: Point, facing: Side }

// Returns where a point of the room's drawing, such as a chest's, lies on the floor.
pub fn Placement.locate(self, drawn: Point) -> Point {
  claim every shape: Shape {
    if @orientation.size(shape.width, shape.height)
        == (@area.right - @area.left, @area.bottom - @area.top) {
      rules.drawn_point(shape, self, result.x, result.y) == (drawn.x, drawn.y)
    }
  }

  (width, height) = @orientation.size(@area.width(), @area.height())
  @orientation.apply(drawn, width, height).plus(@area.corner())
}

// Returns what this room has at a point of the floor.
pub fn Placement.tile(self, shape: Shape, at: Point) -> Tile {
  shape.tile(@orientation.undo(at.minus(@area.corner()), shape.width, shape.height))
}

// Where a row of the floor lies in a room's drawing. Its tile in column x is x steps from the
// start.
internal data Line { start: Point, step: Point }

// It's quicker to turn a row once than to turn each of its tiles.
internal inline fn Placement.line(self, shape: Shape, y: Int) -> Line {
  claim every x: Int { result.point(x) == rules.drawn_point(shape, self, x, y) }

  from = Point { x: 0, y }.minus(@area.corner())
  start = @orientation.undo(from, shape.width, shape.height)
  Line { start, step: @orientation.undo(from.step(:east), shape.width, shape.height).minus(start) }
}

internal spec fn Line.point(self, x: Int) -> (Int, Int) {
  (@start.x + x * @step.x, @start.y + x * @step.y)
}

internal inline fn Line.tile(self, shape: Shape, x: Int) -> Tile {
  claim result == shape.drawn_at(@point(x).0, @point(x).1)

  shape.tile(Point { x: @start.x + x * @step.x, y: @start.y + x * @step.y })
}

// Returns the part of the room's area that's within its blank margin. A margin can be thousands of
// times the size of the room, so a loop over a room's tiles should cover only this.
internal fn Placement.walls(self, shape: Shape) -> Area {
  claim @area.left <= result.left and result.right <= @area.right
  claim @area.top <= result.top and result.bottom <= @area.bottom
  claim every y in @area.top..@area.bottom {
    every x in @area.left..@area.right {
      (column, row) = rules.drawn_point(shape, self, x, y)
      shape.drawn_at(column, row) == :outside or result.has(Point { x, y })
    }
  }

  turned = @orientation.apply_to_area(shape.walls(), shape.width, shape.height)
  turned.moved(@area.corner()).intersection(@area)
}

// Returns the floor's tiles, row by row, given the level that it was made from. Only a doorway or
// the front door is a `:door`, and every other door has become wall.
pub fn Floor.tiles(self, level: Level) -> List<Tile> {
  claim result.size == @width * @height
  claim if rules.are_kept(level, self) {
    every y in 0..@height {
      every x in 0..@width {
        result[y * @width + x] == map_rules.tile_on_map(level, self, x, y)
      }
    }
  }

  var tiles = List.filled(@width * @height, Tile.outside)
  spec is_kept = rules.are_kept(level, self)
  for index, room in @rooms {
    invariant if is_kept {
      every y in 0..@height {
        every x in 0..@width {
          tile_in(tiles, @width, x, y) == map_rules.tile_of_rooms(level, @rooms, index, x, y)
        }
      }
    }

    @add_room(level, room, edit tiles)
  }

  for index, doorway in @doorways {
    invariant if is_kept {
      every y in 0..@height {
        every x in 0..@width {
          tile_in(tiles, @width, x, y)
            == if map_rules.has_doorway(self, index, x, y) {
              :door
            } else {
              map_rules.tile_of_rooms(level, @rooms, @rooms.size, x, y)
            }
        }
      }
    }

    @set_tile(edit tiles, doorway.at.x, doorway.at.y, :door)
  }

  if @front_door is some(door) { @set_tile(edit tiles, door.at.x, door.at.y, :door) }

  tiles
}

// Writes a room's floor and walls on the map.
fn Floor.add_room(self, level: Level, room: Placement, edit tiles: [Tile]) {
  claim @has_room_up_to(level, room, old tiles, tiles, room.area.left, room.area.bottom)

  shape = level.shapes[room.shape]
  walls = room.walls(shape)
  for y in walls.top..walls.bottom {
    for x in walls.left..walls.right {
      invariant @has_room_up_to(level, room, old tiles, tiles, x, y)

      tile = room.tile(shape, Point { x, y })
      if tile != :outside {
        @set_tile(edit tiles, x, y, if tile == :floor { :floor } else { :wall })
      }
    }
  }
}

// Whether the only change is that a room has been written, as far as this column of this row.
spec fn Floor.has_room_up_to(
  self,
  level: Level,
  room: Placement,
  before: [Tile],
  after: [Tile],
  column: Int,
  row: Int,
) -> Bool {
  every y in 0..@height {
    every x in 0..@width {
      tile_in(after, @width, x, y)
        == if room.area.has(Point { x, y }) and (y < row or (y == row and x < column)) {
          covered(tile_in(before, @width, x, y), rules.tile_of(level, room, x, y))
        } else {
          tile_in(before, @width, x, y)
        }
    }
  }
}

spec fn covered(under: Tile, tile: Tile) -> Tile {
  match tile {
    :outside => under
    :floor => :floor
    :wall | :door => :wall
  }
}

inline fn Floor.set_tile(self, edit tiles: [Tile], column: Int, row: Int, tile: Tile) {
  require 0 <= column < @width and 0 <= row < @height
  claim every y in 0..@height {
    every x in 0..@width {
      tile_in(tiles, @width, x, y)
        == if x == column and y == row { tile } else { tile_in(old tiles, @width, x, y) }
    }
  }

  tiles[row * @width + column] = tile
}

spec fn tile_in(tiles: [Tile], width: Int, x: Int, y: Int) -> Tile {
  tiles.get(y * width + x) else :outside
}

// Draws the floor in the symbols that `Shape.parse` reads.
pub fn Floor.draw(self, level: Level) -> Text {
  tiles = @tiles(level)
  var drawing = ""
  for y in 0..@height {
    row = tiles[y * @width..(y + 1) * @width]
    end = if row.find_last_where(tile => tile != :outside) is some(last) { last + 1 } else { 0 }
    for tile in row[..end] { drawing.push_char(tile.symbol) }
    drawing.push('\n')
  }

  drawing
}
