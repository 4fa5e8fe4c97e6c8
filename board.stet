// The rooms that have been placed so far, filed by where they are, so that testing a new one for
// overlap costs the same however large the floor has grown.

import ./geometry { Area }
import ./pose { Pose, Spot }

pub type Board {
  // Where each step's room is.
  spots: List<Spot?>,
  // A square grid that repeats across the plane. A room is listed in each cell that it touches.
  cells: List<List<Entry>>,
  // The base 2 logarithms of the grid's width in cells, and of a cell's width in tiles.
  grid_bits: Int,
  pub readonly cell_bits: Int,
}

pub data Entry { step: Int, spot: Spot, area: Area }

// `room_width` is that of a typical room, and only affects speed.
pub fn Board.new(step_count: Size, room_width: Size) -> Board {
  grid_bits = u64(step_count).isqrt().bit_width()
  Board {
    spots: List.filled(step_count, none),
    cells: List.filled(1 << (2 * grid_bits), List<Entry>()),
    grid_bits,
    cell_bits: u64(room_width).bit_width(),
  }
}

pub fn Board.spot(self, step: Int) -> Spot? { @spots[step] }

pub fn Board.put(edit self, poses: [Pose], step: Int, spot: Spot) {
  require @spots[step] is none

  @spots[step] = spot
  area = spot.area(poses)
  span = @span(area)
  for y in span.top..span.bottom {
    for x in span.left..span.right { @cells[@cell(x, y)].push(Entry { step, spot, area }) }
  }
}

// Takes a room off the board, and returns whether it was there.
pub fn Board.lift(edit self, poses: [Pose], step: Int) -> Bool {
  spot = @spots[step].take() else return false
  span = @span(spot.area(poses))
  for y in span.top..span.bottom {
    for x in span.left..span.right { @cells[@cell(x, y)].retain(entry => entry.step != step) }
  }

  true
}

// Returns a room that this spot would overlap, and adds the cost of finding out to `effort`.
pub fn Board.blocker(self, poses: [Pose], spot: Spot, edit effort: Int) -> Int? {
  pose = poses[spot.pose]
  area = spot.area(poses)
  span = @span(area)
  for y in span.top..span.bottom {
    for x in span.left..span.right {
      entries = @cells[@cell(x, y)]
      effort += 1 + entries.size
      for entry in entries {
        common = area.intersection(entry.area)

        // Floor is never on a room's outer row or column, so sharing only those is harmless.
        if (common.width() <= 1) | (common.height() <= 1) { continue }
        effort += common.width().ceil_div(64) * common.height()
        if pose.overlaps(poses[entry.spot.pose], entry.spot.corner.minus(spot.corner)) {
          return entry.step
        }
      }
    }
  }

  none
}

pub fn Board.entries(self, x: Int, y: Int) -> [Entry] { @cells[@cell(x, y)] }

// Whether a room this many tiles across can touch more cells than the grid has.
pub fn Board.can_wrap(self, width: Int) -> Bool {
  ((width - 2) >> @cell_bits) + 2 > 1 << @grid_bits
}

// Returns the cells that an area touches, before they're wrapped around the grid.
pub fn Board.cells_under(self, area: Area) -> Area {
  Area {
    left: area.left >> @cell_bits,
    top: area.top >> @cell_bits,
    right: ((area.right - 1) >> @cell_bits) + 1,
    bottom: ((area.bottom - 1) >> @cell_bits) + 1,
  }
}

// The cells that a room is listed in. A very large one goes around the grid only once, so that it
// isn't listed twice in a cell.
fn Board.span(self, area: Area) -> Area {
  cells = @cells_under(area)
  cells.intersection(Area.sized(cells.corner(), 1 << @grid_bits, 1 << @grid_bits))
}

fn Board.cell(self, x: Int, y: Int) -> Int {
  wrap = (1 << @grid_bits) - 1
  ((y & wrap) << @grid_bits) | (x & wrap)
}
