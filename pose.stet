// A shape in one orientation, as bitmaps. Its points count from the corner of the turned drawing.

import ./bitmap { Bitmap }
import ./geometry { Area, Orientation, Point, origin }
import ./shape { Door, Shape }

pub data Pose {
  shape: Int,
  // A symmetrical shape has several orientations with the same tiles, and they're searched as one.
  orientations: List<Orientation>,
  // The turned drawing, with any blank margin.
  frame: Area,
  floor: Bitmap,
  // The floor, the walls and the doors.
  body: Bitmap,
  doors: List<Door>,
}

// A pose, and where the corner of its drawing is.
pub data Spot { pose: Int, corner: Point }

// The smallest area that holds the room's walls.
pub fn Spot.area(self, poses: [Pose]) -> Area { poses[@pose].body.area.moved(@corner) }

// Returns each different pose that a shape is allowed to take.
pub fn poses_of(shape: Shape, index: Int) -> List<Pose> {
  floor = shape.points_where(tile => tile == :floor)
  body = shape.points_where(tile => tile != :outside)
  var poses = List<Pose>()
  for orientation in shape.orientations() {
    (width, height) = orientation.size(shape.width, shape.height)
    pose = Pose {
      shape: index,
      orientations: [orientation],
      frame: Area.sized(origin, width, height),
      floor: Bitmap.of(floor.map(at => orientation.apply(at, shape.width, shape.height))),
      body: Bitmap.of(body.map(at => orientation.apply(at, shape.width, shape.height))),
      doors: turned_doors(shape, orientation),
    }

    if edit poses.first_where(other => other.has_same_tiles(pose)) is some(twin) {
      twin.orientations.push(orientation)
    } else {
      poses.push(pose)
    }
  }

  poses
}

fn turned_doors(shape: Shape, orientation: Orientation) -> List<Door> {
  doors = shape.doors.map(door => Door {
    at: orientation.apply(door.at, shape.width, shape.height),
    facing: orientation.apply_to_side(door.facing),
  })

  doors.sorted_by(door => (door.at.y, door.at.x))
}

fn Pose.has_same_tiles(self, other: Pose) -> Bool {
  @frame == other.frame and @doors == other.doors and @floor == other.floor and @body == other.body
}

// Whether either floor lies on the other room, when that one's corner is at `offset` from this
// one's. Walls can be shared.
pub fn Pose.overlaps(self, other: Pose, offset: Point) -> Bool {
  @floor.meets(other.body, offset) or @body.meets(other.floor, offset)
}

// Returns the offsets at which a door of the other pose meets one of this pose, with no overlap.
// An offset is listed once for each pair of doors that meets there.
pub fn Pose.joining_offsets(self, other: Pose) -> List<Point> {
  var offsets = List<Point>()
  for door in @doors {
    wanted = door.facing.opposite()
    for partner in other.doors {
      if partner.facing != wanted { continue }
      offset = door.at.minus(partner.at)
      if not @overlaps(other, offset) { offsets.push(offset) }
    }
  }

  offsets
}

// Returns the doors of this pose that meet one of the other's, when that's at `offset`.
pub fn Pose.doors_meeting(self, other: Pose, offset: Point) -> List<Door> {
  @doors.filter(door => {
    other.doors.has(Door { at: door.at.minus(offset), facing: door.facing.opposite() })
  })
}
