// The rooms that have been placed so far, filed by where they are, so that testing a new one for
// overlap costs the same however large the floor has grown.

import ./charges
import ./geometry { Area, Point, origin }
import ./pose { Pose, Spot }

pub type Board {
  // Where each step's room is.
  spots: List<Spot?>,
  // The area of each step's walls, and its pose. These are out of date while it's off the board.
  pub readonly areas: List<Area>,
  pub readonly poses: List<Int>,
  // A square grid that repeats across the plane. A step is listed in each cell that it touches.
  cells: List<List<Int>>,
  // The base 2 logarithms of the grid's width in cells, and of a cell's width in tiles.
  grid_bits: Int,
  pub readonly cell_bits: Int,
}

// `room_width` is that of a typical room, and only affects speed and effort.
pub fn Board.new(step_count: Size, room_width: Size) -> Board {
  grid_bits = u64(step_count).isqrt().bit_width()
  Board {
    spots: List.filled(step_count, none),
    areas: List.filled(step_count, Area.sized(origin, 0, 0)),
    poses: List.filled(step_count, 0),
    cells: List.filled(1 << (2 * grid_bits), List<Int>()),
    grid_bits,
    cell_bits: u64(room_width).bit_width(),
  }
}

pub fn Board.spot(self, step: Int) -> Spot? { @spots[step] }

pub fn Board.put(edit self, poses: [Pose], step: Int, spot: Spot) {
  require @spots[step] is none

  @spots[step] = spot
  area = spot.area(poses)
  (@areas[step], @poses[step]) = (area, spot.pose)
  span = @span(area)
  for y in span.top..span.bottom {
    for x in span.left..span.right { @cells[@cell(x, y)].push(step) }
  }
}

// Takes a room off the board, and returns whether it was there.
pub fn Board.lift(edit self, step: Int) -> Bool {
  if @spots[step].take() is none { return false }
  span = @span(@areas[step])
  for y in span.top..span.bottom {
    for x in span.left..span.right {
      // It's usually the room that was put there last.
      edit steps = @cells[@cell(x, y)]
      if steps.last() == step { _ = steps.pop() } else { steps.retain(other => other != step) }
    }
  }

  true
}

// Returns a room that this spot would overlap, and adds the cost of finding out to `effort`.
// `overlaps` is given a room's pose, and the offset from the corner of the spot's walls to its own.
pub inline fn Board.blocker(
  self,
  poses: [Pose],
  spot: Spot,
  edit effort: Int,
  overlaps: fn(Int, Point) -> Bool,
) -> Int? {
  area = spot.area(poses)
  span = @span(area)
  for y in span.top..span.bottom {
    for x in span.left..span.right {
      steps = @steps_in(x, y)
      effort += charges.board_cell(steps.size)
      for step in steps {
        common = area.intersection(@areas[step])

        // Floor is never on a room's outer row or column, so sharing only those is harmless.
        if (common.width() <= 1) | (common.height() <= 1) { continue }
        effort += charges.comparison(common)
        if overlaps(@poses[step], @areas[step].corner().minus(area.corner())) { return step }
      }
    }
  }

  none
}

pub fn Board.steps_in(self, x: Int, y: Int) -> [Int] { @cells[@cell(x, y)] }

// Whether a room this many tiles across can touch more cells than the grid has.
pub fn Board.can_wrap(self, width: Int) -> Bool {
  ((width - 2) >> @cell_bits) + 2 > 1 << @grid_bits
}

// Returns the cells that an area touches, before they're wrapped around the grid.
pub fn Board.cells_under(self, area: Area) -> Area {
  Area {
    left: area.left >> @cell_bits,
    top: area.top >> @cell_bits,
    right: ((area.right - 1) >> @cell_bits) + 1,
    bottom: ((area.bottom - 1) >> @cell_bits) + 1,
  }
}

// The cells that a room is listed in. A very large one goes around the grid only once, so that it
// isn't listed twice in a cell.
fn Board.span(self, area: Area) -> Area {
  cells = @cells_under(area)
  cells.intersection(Area.sized(cells.corner(), 1 << @grid_bits, 1 << @grid_bits))
}

fn Board.cell(self, x: Int, y: Int) -> Int {
  wrap = (1 << @grid_bits) - 1
  ((y & wrap) << @grid_bits) | (x & wrap)
}
