// The map that a level has to fit.

import ./geometry { Point }

// The most tiles that a site can have each way.
pub const max_site_size = 2048

// The top left tile is (0, 0). Every tile that isn't blocked is open.
pub data Site { width: Int, height: Int, blocked: List<Point> = [] }

internal fn Site.has(self, at: Point) -> Bool { 0 <= at.x < @width and 0 <= at.y < @height }
