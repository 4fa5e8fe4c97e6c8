// Intersects the bitmaps of a room's placed anchors, for one of its shapes and one pose at a time.
// There can be any number of them, and each one's bitmaps can be in the atlas or in the join table.

import ./atlas { Anchor }
import ./board { Board }
import ./catalog { Catalog }
import ./charges
import ./geometry { Point }
import ./offsets { Layer, intersect }

pub type Anchors {
  in_atlas: List<Anchor> = [],
  // The bitmaps of the others, which lead to `pose`.
  layers: List<Layer> = [],
  pose: Int = 0,
  is_layer_first: Bool = false,
}

pub fn Anchors.new() -> Anchors { Anchors {} }

// Starts again with those of these steps that are on the board, and their bitmaps to a shape.
pub inline fn Anchors.gather(edit self, catalog: Catalog, board: Board, steps: [Int], shape: Int) {
  @in_atlas.clear()
  @layers.clear()
  (@pose, @is_layer_first) = (catalog.first_pose[shape], false)
  atlas = catalog.atlas
  for step in steps {
    spot = board.spot(step) else continue
    if atlas.has_pose(spot.pose) and atlas.has_shape(shape) {
      @in_atlas.push(atlas.anchor(spot))
    } else {
      @is_layer_first |= @in_atlas.is_empty()
      bitmap = catalog.table.row(catalog.poses, catalog.first_pose, spot.pose, shape)
      @layers.push(Layer { bitmap, shift: spot.corner })
    }
  }
}

pub inline fn Anchors.count(self) -> Int { @in_atlas.size + @layers.size }

// Adds the corners at which one of the shape's poses joins every anchor to an empty list, and
// returns the effort. There has to be an anchor.
pub inline fn Anchors.intersect(
  edit self,
  catalog: Catalog,
  pose: Int,
  edit corners: List<Point>,
) -> Int {
  for edit layer in @layers { layer.bitmap += pose - @pose }
  @pose = pose

  (atlas, bitmaps) = (catalog.atlas, catalog.table.bitmaps)
  effort = if @layers.is_empty() {
    atlas.intersect(@in_atlas, pose, edit corners)
  } else if @in_atlas.is_empty() {
    intersect(bitmaps, @layers, edit corners)
  } else {
    atlas.intersect_with(@in_atlas, bitmaps, @layers, @is_layer_first, pose, edit corners)
  }

  effort + charges.bitmap_look * @count() + charges.found_offset * corners.size
}
