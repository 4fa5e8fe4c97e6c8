// Sites and pins for the timed trials.

import rooms { Pin, Point, Shape, Site }
import ./shapes { tiles_in }

// The most tiles that a site can have each way.
pub const largest = 2048

pub fn open_site(size: Size) -> Site { Site { width: size, height: size } }

pub fn largest_site_where(is_blocked: fn(Int, Int) -> Bool) -> Site {
  blocked = tiles_in(largest, largest).filter(at => is_blocked(at.x, at.y))
  Site { ..open_site(largest), blocked }
}

// A rock on every 89th tile each way.
pub fn rocky_site() -> Site { largest_site_where((x, y) => x % 89 == 0 and y % 89 == 0) }

// Solid rock, but for a pocket of 60 by 60.
pub fn pocket_site() -> Site {
  largest_site_where((x, y) => not (1500 <= x < 1560 and 900 <= y < 960))
}

// A clearing in the top left corner leads to one path, which winds up and down the whole site. If
// it's open, that ends at the site's edge.
pub fn maze_site(is_open: Bool) -> Site {
  largest_site_where((x, y) => is_maze_wall(x, y) and not (is_open and (x, y) == (2045, 0)))
}

fn is_maze_wall(x: Int, y: Int) -> Bool {
  if min(x, y) == 0 or max(x, y) >= 2046 { return true }
  x >= 10 and x % 2 == 0 and y != if x % 4 == 0 { 1 } else { 2045 }
}

// Pins each drawing's first tile of floor.
pub fn pin(shapes: [Shape], room: Int, x: Int, y: Int) -> Pin {
  var points = Map<Int, Point>()
  for index, shape in shapes {
    points[index] = shape.points_where(tile => tile == :floor)[0]
  }

  Pin { room, at: Point { x, y }, points }
}
