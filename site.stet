// The map that a level has to fit, and the points of its rooms that are tied to that.

import ./geometry { Point }

// The most tiles that a site can have each way.
pub const max_site_size = 2048

// The top left tile is (0, 0). Every tile that isn't blocked is open.
pub data Site { width: Int, height: Int, blocked: List<Point> = [] }

// Ties a room to a tile of the site. `points` has, for each shape that the room lists, the point of
// that drawing's floor that has to land there.
pub data Pin { room: Int, at: Point, points: Map<Int, Point> }

internal fn Site.has(self, at: Point) -> Bool { 0 <= at.x < @width and 0 <= at.y < @height }
