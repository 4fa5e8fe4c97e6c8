// Chooses how to find the spots at which a room joins its placed anchors. Every route gives the
// same spots in the same order, and is charged the same effort, so the choice only affects speed.

import ./atlas { Anchor, Atlas }
import ./board { Board }
import ./catalog { Summary }
import ./pose { Spot }

// The first two are shortcuts, and need the atlas to have the anchors and all of the room's shapes.
pub type Route =
  // The spots beside one anchor are tested in bulk, by survey.stet.
  | survey(Anchor)
  // Two anchors' bitmaps are intersected for all poses at once, by span.stet.
  | span(Anchor, Anchor)
  // Any anchors' bitmaps are intersected for one pose at a time, by anchors.stet.
  | pose_by_pose

// A survey takes about as long to make as this many spots take to test one at a time.
const spots_worth_a_survey = 16

// `anchors` has the steps that the room has to join once they're placed, and `summary` is that of
// its shapes.
pub inline fn route_for(
  atlas: Atlas,
  board: Board,
  anchors: [Int],
  summary: Summary,
  may_survey: Bool,
) -> Route {
  if not summary.is_in_atlas { return :pose_by_pose }

  var first: Spot? = none, second: Spot? = none
  for step in anchors {
    spot = board.spot(step) else continue
    if second is not none or not atlas.has_pose(spot.pose) { return :pose_by_pose }
    if first is none { first = spot } else { second = spot }
  }

  anchor = atlas.anchor(first else return :pose_by_pose)
  if second is some(other) { return :span(anchor, atlas.anchor(other)) }

  spot_count = Int(atlas.poses[anchor.pose].door_count) * summary.spots_per_door
  if may_survey and spot_count >= spots_worth_a_survey { :survey(anchor) } else { :pose_by_pose }
}
