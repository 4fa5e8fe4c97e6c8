// What the rooms so far have put on each tile of the map. The check draws the rooms on it one at a
// time, so its work is in proportion to their sizes, however many of them lie in one place.

import ./floor { Placement }
import ./geometry { Point }
import ./level { Level }
import ./rules { tile_of }
import ./shape { Tile }

// A long, winding floor leaves most of its map blank. So each row is cut into strips, and only
// those that a room's walls span are kept, by their number in the row and their y.
pub type Canvas { strips: Map<(Int, Int), Strip> }

const strip_size = 64

type Strip = [Tile; strip_size]

pub fn Canvas.new() -> Canvas {
  claim every x: Int {
    every y: Int { result.at(x, y) == :outside }
  }

  Canvas { strips: Map() }
}

pub spec fn Canvas.at(self, x: Int, y: Int) -> Tile {
  strip = @strips.get((x.floor_div(strip_size), y)) else return :outside
  strip[x.floor_mod(strip_size)]
}

pub fn Canvas.is_blank(self, point: Point) -> Bool {
  claim result == (@at(point.x, point.y) == :outside)

  strip = @strips.get((point.x.floor_div(strip_size), point.y)) else return true
  strip[point.x.floor_mod(strip_size)] == :outside
}

pub spec fn collide(a: Tile, b: Tile) -> Bool {
  (a == :floor and b != :outside) or (b == :floor and a != :outside)
}

// Draws a room, unless that would put a floor on anything, or anything on a floor. Then it returns
// false, and may have drawn part of it.
pub fn Canvas.draw(edit self, level: Level, room: Placement) -> Bool {
  claim result == every y in room.area.top..room.area.bottom {
    every x in room.area.left..room.area.right {
      not collide((old self).at(x, y), tile_of(level, room, x, y))
    }
  }

  claim if result {
    @has_room_up_to(old self, level, room, room.area.left, room.area.bottom)
  }

  walls = room.walls(level.shapes[room.shape])
  for y in walls.top..walls.bottom {
    var x = walls.left
    while x < walls.right {
      // The row has been drawn as far as x.
      invariant walls.left <= x
      invariant @has_room_up_to(old self, level, room, x, y)

      end = min(walls.right, (x.floor_div(strip_size) + 1) * strip_size)
      if not @draw_strip(level, room, x, end, y) { return false }
      x = end
    }
  }

  true
}

// Whether the only change is that a room has been drawn, as far as this column of this row, and has
// collided with nothing.
pub spec fn Canvas.has_room_up_to(
  self,
  before: Canvas,
  level: Level,
  room: Placement,
  column: Int,
  row: Int,
) -> Bool {
  every y: Int {
    every x: Int {
      if room.area.left <= x < room.area.right
          and room.area.top <= y < room.area.bottom
          and (y < row or (y == row and x < column)) {
        is_drawn(before.at(x, y), tile_of(level, room, x, y), @at(x, y))
      } else {
        @at(x, y) == before.at(x, y)
      }
    }
  }
}

spec fn is_drawn(before: Tile, tile: Tile, after: Tile) -> Bool {
  not collide(before, tile) and after == if tile == :outside { before } else { tile }
}

// Draws the part of a room's row that's between two columns of one strip.
fn Canvas.draw_strip(
  edit self,
  level: Level,
  room: Placement,
  start: Int,
  end: Int,
  y: Int,
) -> Bool {
  proved require end <= (start.floor_div(strip_size) + 1) * strip_size
  claim result
    == every x in start..end { not collide((old self).at(x, y), tile_of(level, room, x, y)) }
  claim if result {
    every row: Int {
      every x: Int {
        if row == y and start <= x < end {
          is_drawn((old self).at(x, y), tile_of(level, room, x, y), @at(x, y))
        } else {
          @at(x, row) == (old self).at(x, row)
        }
      }
    }
  }

  shape = level.shapes[room.shape]
  line = room.line(shape, y)
  number = start.floor_div(strip_size)
  edit strip = @strips.get_or_insert((number, y), [Tile.outside; strip_size])
  spec before = strip
  left = number * strip_size
  for x in start..end {
    invariant every k in 0..strip_size {
      if start <= left + k < x {
        is_drawn(before[k], tile_of(level, room, left + k, y), strip[k])
      } else {
        strip[k] == before[k]
      }
    }

    tile = line.tile(shape, x)
    if tile == :outside { continue }
    under = replace(edit strip[x - left], tile)
    if under == :floor or (under != :outside and tile == :floor) { return false }
  }

  true
}
