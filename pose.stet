// A shape in one orientation, as bitmaps. Its points count from the corner of its walls, so the
// search never sees a drawing's blank margin.

import ./bitmap { Bitmap }
import ./geometry { Area, Orientation, Point }
import ./shape { Door, Shape }

pub data Pose {
  // The shape's number in the catalog.
  shape: Int,
  // A symmetrical shape has several orientations with the same tiles, and they're searched as one.
  orientations: List<Orientation>,
  // The whole drawing, with any blank margin, before it's turned.
  sheet: Area,
  floor: Bitmap,
  // The floor, the walls and the doors.
  body: Bitmap,
  doors: List<Door>,
}

// A pose, and where the corner of its walls is.
pub data Spot { pose: Int, corner: Point }

// The smallest area that holds the room's walls.
pub fn Spot.area(self, poses: [Pose]) -> Area { poses[@pose].body.area.moved(@corner) }

// Returns each different pose that a shape is allowed to take.
pub fn poses_of(shape: Shape, index: Int) -> List<Pose> {
  floor = shape.points_where(tile => tile == :floor)
  body = shape.points_where(tile => tile != :outside)
  walls = shape.walls()
  sheet = Area.sized(Point { x: -walls.left, y: -walls.top }, shape.width, shape.height)
  var poses = List<Pose>()
  for orientation in shape.orientations() {
    pose = Pose {
      shape: index,
      orientations: [orientation],
      sheet,
      floor: Bitmap.of(floor.map(at => turned(at, walls, orientation))),
      body: Bitmap.of(body.map(at => turned(at, walls, orientation))),
      doors: turned_doors(shape, walls, orientation),
    }

    if edit poses.first_where(other => other.has_same_tiles(pose)) is some(twin) {
      twin.orientations.push(orientation)
    } else {
      poses.push(pose)
    }
  }

  poses
}

// `first_pose` has where each shape's poses start in a list of them all, and then where that ends.
pub inline fn count_poses(first_pose: [Int], shape: Int) -> Int {
  first_pose[shape + 1] - first_pose[shape]
}

// Returns where a point of a drawing ends up, once that's been cropped to its walls and turned.
fn turned(at: Point, walls: Area, orientation: Orientation) -> Point {
  orientation.apply(at.minus(walls.corner()), walls.width(), walls.height())
}

fn turned_doors(shape: Shape, walls: Area, orientation: Orientation) -> List<Door> {
  doors = shape.doors.map(door => Door {
    at: turned(door.at, walls, orientation),
    facing: orientation.apply_to_side(door.facing),
  })

  doors.sorted_by(door => (door.at.y, door.at.x))
}

fn Pose.has_same_tiles(self, other: Pose) -> Bool {
  @doors == other.doors and @floor == other.floor and @body == other.body
}

// Returns where the whole drawing lies, in one of the pose's orientations.
pub fn Pose.frame(self, orientation: Orientation) -> Area {
  (width, height) = orientation.size(@body.area.width(), @body.area.height())
  orientation.apply_to_area(@sheet, width, height)
}

// Returns where a point of the whole drawing lies, in one of the pose's orientations.
pub fn Pose.locate(self, drawn: Point, orientation: Orientation) -> Point {
  (width, height) = orientation.size(@body.area.width(), @body.area.height())
  orientation.apply(drawn.plus(@sheet.corner()), width, height)
}

// Whether either floor lies on the other room, when that one's corner is at `offset` from this
// one's. Walls can be shared.
pub fn Pose.overlaps(self, other: Pose, offset: Point) -> Bool {
  @floor.meets(other.body, offset) or @body.meets(other.floor, offset)
}

// Returns the offsets at which a door of the other pose meets one of this pose, with no overlap.
// An offset is listed once for each pair of doors that meets there.
pub fn Pose.joining_offsets(self, other: Pose) -> List<Point> {
  var offsets = List<Point>()
  for door in @doors {
    wanted = door.facing.opposite()
    for partner in other.doors {
      if partner.facing != wanted { continue }
      offset = door.at.minus(partner.at)
      if not @overlaps(other, offset) { offsets.push(offset) }
    }
  }

  offsets
}

// Returns the doors of this pose that meet one of the other's, when that's at `offset`.
pub fn Pose.doors_meeting(self, other: Pose, offset: Point) -> List<Door> {
  @doors.filter(door => {
    other.doors.has(Door { at: door.at.minus(offset), facing: door.facing.opposite() })
  })
}
