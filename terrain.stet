// The open tiles of a site, and where a pose can lie on them. That's asked in three ways:
// - `Terrain.holds` tests one corner, for a room that's placed against a neighbor.
// - `Places.new` goes over the whole site while a level is prepared, to find which patches have a
//   place. It reads the stored `Shadows`, since those answer for a thousand corners at a time.
// - `Places.add_sample` lists a few rows of one patch during a search, for a room with no neighbor.
//   It casts just the shadows that it needs. Reading a few stored words from all over the site
//   would be up to a third slower when there's little to cast one.

import random
import ./bitmap { Bitmap }
import ./bits { each_bit, first_bits }
import ./charges
import ./geometry { Area, Point, origin }
import ./pose { Pose }
import ./shadows { Look, Shadows, band_height, cast_shadow, is_blank, looks_along }

pub type Terrain { area: Area, blocked: Bitmap, shadows: Shadows }

pub fn Terrain.new(width: Int, height: Int, points: [Point]) -> Terrain {
  blocked = Bitmap.of(points)
  shadows = Shadows.new(width, height, blocked)
  Terrain { area: Area.sized(origin, width, height), blocked, shadows }
}

// Whether all of a pose is on open tiles. It adds the cost of finding out to `effort`.
pub fn Terrain.holds(self, pose: Pose, corner: Point, edit effort: Int) -> Bool {
  area = pose.body.area.moved(corner)
  effort += charges.site_bounds
  if area.intersection(@area) != area { return false }
  common = area.intersection(@blocked.area)
  if common.is_empty() { return true }
  effort += charges.comparison(common)
  not @blocked.meets(pose.body, corner)
}

// Where a pose can lie. A bitmap of that could take half a megabyte, so the corners that keep the
// pose on the site are cut into patches of up to 64 by 64. This has only which of those have a
// place, and their rows are worked out again when they're wanted.
pub type Places { runs: List<Run>, corners: Area, patches: List<u16> = [] }

// Up to 64 of a pose's tiles, from west to east.
data Run { start: Point, length: Int }

pub fn Places.new(terrain: Terrain, pose: Pose) -> Places {
  corners = Area.sized(
    origin,
    terrain.area.width() - pose.body.area.width() + 1,
    terrain.area.height() - pose.body.area.height() + 1,
  )

  var places = Places { runs: runs_of(pose.body), corners }
  if corners.is_empty() { return places }

  looks = places.looks()
  for number in 0..corners.width().ceil_div(64) * corners.height().ceil_div(64) {
    patch = places.patch(number)

    // The shadows needn't be looked at if the patch's first corner is far from any blocked tile.
    is_far = pose.body.area.moved(patch.corner()).intersection(terrain.blocked.area).is_empty()
    if is_far or terrain.patch_has_place(looks, patch) { places.patches.push(u16(number)) }
  }

  places
}

// The longest come first, since they rule out the most.
fn Places.looks(self) -> List<Look> {
  var looks = @runs.flat_map(run => looks_along(run.start, run.length))
  looks.sort_by_int(look => -Int(look.shadow))
  looks
}

fn Terrain.patch_has_place(self, looks: [Look], patch: Area) -> Bool {
  for top in patch.top..patch.bottom by band_height {
    if not is_blank(@shadows.clear_corners(looks, Area { ..patch, top })) { return true }
  }

  false
}

pub fn Places.is_empty(self) -> Bool { @patches.is_empty() }

// With more, a wing's first room is slower to place. With fewer, it pushes others out of the way
// when there's space elsewhere.
const sample_rows = 4

// Adds the places in a few rows of one patch, which is at least one unless there are none at all.
pub fn Places.add_sample(
  self,
  terrain: Terrain,
  edit rng: random.Rng,
  edit effort: Int,
  edit corners: List<Point>,
) {
  patch = @patch(rng.choice(@patches) else return)
  var rows = List.filled_by(patch.height(), row => patch.top + row), wanted = sample_rows
  effort += charges.sampling
  while wanted > 0 and not rows.is_empty() {
    y = rows.swap_remove(rng.below(rows.size))
    bits = @corners_in_row(terrain, patch, y)
    effort += charges.sampled_run * @runs.size
    wanted -= Int(bits != 0)
    each_bit(bits, column => corners.push(Point { x: patch.left + column, y }))
  }
}

fn runs_of(body: Bitmap) -> List<Run> {
  var runs = List<Run>()
  for y in body.area.top..body.area.bottom {
    for x in body.area.left..body.area.right by 64 {
      var bits = body.word_at(x, y)
      while bits != 0 {
        skipped = bits.trailing_zeros()
        length = (~(bits >> skipped)).trailing_zeros()
        runs.push(Run { start: Point { x: x + skipped, y }, length })
        bits &= bits +% (u64(1) << skipped)
      }
    }
  }

  runs
}

// The patches are all of about one size, so that no corner is much likelier than another.
fn Places.patch(self, number: Int) -> Area {
  (width, height) = (@corners.width(), @corners.height())
  (columns, rows) = (width.ceil_div(64), height.ceil_div(64))
  (column, row) = (number % columns, number / columns)
  Area {
    left: column * width / columns,
    top: row * height / rows,
    right: (column + 1) * width / columns,
    bottom: (row + 1) * height / rows,
  }
}

// Returns a bit for each corner in one row of a patch at which the pose is on open tiles.
fn Places.corners_in_row(self, terrain: Terrain, patch: Area, y: Int) -> u64 {
  var bits = first_bits(patch.width())
  for run in @runs {
    bits &= ~cast_shadow(terrain.blocked, Point { x: patch.left, y }.plus(run.start), run.length)
    if bits == 0 { break }
  }

  bits
}
