// Says which of a room's candidates to try first. A long loop that wandered at random would seldom
// find its way back, and a floor that grew inward would wall itself in. The guide rules nothing
// out.

import random
import ./board { Board }
import ./catalog { Catalog }
import ./geometry { Point, origin }
import ./order { Step }

pub type Guide {
  tethers: List<Tether> = [],
  // If no tether is taut, the room should be at least this far from the first room's corner.
  min_radius: Int = 0,
  // Up to this much is added to a strain at random, so that a second try differs from the first.
  jitter: Int = 0,
}

// How far from its goal a room can be, and still leave a likely way back.
data Tether { goal: Point, length: Int }

pub fn Guide.new(catalog: Catalog, board: Board, step: Step, edit rng: random.Rng) -> Guide {
  // A level's only floor may be one that the guide dislikes, so now and then it has no opinion.
  if rng.below(8) == 0 { return Guide {} }

  // How far a room can advance a loop depends on where its doors are, so a range of strides is
  // tried.
  width = catalog.widths[step.room]
  percent = rng.between(40, 100)
  var guide = Guide { jitter: width }
  for goal in step.goals {
    spot = board.spot(goal.step) else continue
    length = goal.hops * width * percent / 100
    guide.tethers.push(Tether { goal: spot.area(catalog.poses).middle(), length })
  }

  if step.anchors is [anchor] and board.spot(anchor) is some(spot) {
    guide.min_radius = spot.area(catalog.poses).middle().distance(origin)
  }

  guide
}

// Returns 0 if the guide is content with a room whose middle is here, and more the worse it is.
pub fn Guide.strain(self, middle: Point, edit rng: random.Rng) -> Int {
  var strain = @tethers.sum(tether => max(0, middle.distance(tether.goal) - tether.length))
  if strain == 0 { strain = max(0, @min_radius - middle.distance(origin)) }
  if strain == 0 { 0 } else { strain + rng.below(@jitter + 1) }
}
