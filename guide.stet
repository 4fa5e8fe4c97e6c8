// Says which of a room's candidates to try first. A long loop that wandered at random would seldom
// find its way back, and a floor that grew inward would wall itself in. The guide rules nothing
// out.

import random
import ./bits { Lanes, lane_count }
import ./board { Board }
import ./geometry { Point, origin }
import ./order { Step }
import ./pose { Pose }

pub type Guide {
  tethers: List<Tether> = [],
  // If no tether is taut, the room should be at least this far from the center, which is the corner
  // of the first room that it hangs from.
  min_radius: Int = 0,
  center: Point = origin,
  // Up to this much is added to a strain at random, so that a second try differs from the first.
  pub readonly jitter: Int = 0,
}

// How far from its goal a room can be, and still leave a likely way back.
data Tether { goal: Point, length: Int }

// `width` is that of a typical shape for the step's room.
pub fn Guide.new(
  poses: [Pose],
  board: Board,
  step: Step,
  width: Int,
  edit rng: random.Rng,
) -> Guide {
  // A level's only floor may be one that the guide dislikes, so now and then it has no opinion.
  if rng.below(8) == 0 { return Guide {} }

  // How far a room can advance a loop depends on where its doors are, so a range of strides is
  // tried.
  percent = rng.between(40, 100)
  var guide = Guide { jitter: width }
  for goal in step.goals {
    spot = board.spot(goal.step) else continue
    length = goal.hops * width * percent / 100
    guide.tethers.push(Tether { goal: spot.area(poses).middle(), length })
  }

  if step.anchors is [anchor] and board.spot(anchor) is some(spot) {
    guide.center = board.areas[step.root].corner()
    guide.min_radius = spot.area(poses).middle().distance(guide.center)
  }

  guide
}

// Returns 0 if the guide is content with a room whose middle is here, and more the worse it is.
pub fn Guide.strain(self, middle: Point, edit rng: random.Rng) -> Int {
  var strain = @tethers.sum(tether => max(0, middle.distance(tether.goal) - tether.length))
  if strain == 0 { strain = max(0, @min_radius - middle.distance(@center)) }
  if strain == 0 { 0 } else { strain + rng.below(@jitter + 1) }
}

// A guide for a vector of rooms whose middles are bytes, counted from some corner.
pub type Strains { tethers: List<Pull>, outward: Pull }

// The distance to a point is the distance to (x, y), which is the nearest that fits in bytes, and
// then a part that's the same for every room. `excess` is that part less the length that's allowed.
data Pull { x: u8, y: u8, excess: i16 }

// The furthest that two points can be apart, if they fit in bytes.
const max_distance = 2 * 255

// Returns none if a strain might not fit in 16 bits.
pub fn Guide.seen_from(self, corner: Point) -> Strains? {
  var tethers = List<Pull>(), most = 0
  for tether in @tethers {
    pull = try pull_to(tether.goal.minus(corner), tether.length)
    most += max_distance + pull.excess
    if most > i16.max_value() { return none }
    tethers.push(pull)
  }

  // No room can fall short of a radius of 0, however far it is from the first room.
  if @min_radius == 0 {
    return Strains { tethers, outward: Pull { x: 0, y: 0, excess: 0 } }
  }

  Strains { tethers, outward: try pull_to(@center.minus(corner), @min_radius) }
}

fn pull_to(goal: Point, length: Int) -> Pull? {
  // For every room that fits in bytes, a pull gives the real distance less the length, or else both
  // show that the tether is slack.
  claim if result is some(pull) {
    every x: u8 {
      every y: u8 {
        pull.stretch(x, y) == overshoot(goal, length, x, y)
          or (pull.excess == -max_distance
            and pull.stretch(x, y) <= 0
            and overshoot(goal, length, x, y) <= 0)
      }
    }
  }

  nearest = Point { x: goal.x.clamp(0, 255), y: goal.y.clamp(0, 255) }
  excess = nearest.distance(goal) - length
  if excess > i16.max_value() - max_distance { return none }

  // Below this, a tether is slack for every room. A radius is never that far past its anchor.
  Pull { x: u8(nearest.x), y: u8(nearest.y), excess: i16(max(excess, -max_distance)) }
}

spec fn overshoot(goal: Point, length: Int, x: Int, y: Int) -> Int {
  max(x - goal.x, goal.x - x) + max(y - goal.y, goal.y - y) - length
}

// Returns each room's strain, without the part that's added at random.
pub inline fn Strains.of(self, xs: Lanes, ys: Lanes) -> [u16; lane_count] {
  var strains = [u16(0); lane_count]
  for tether in @tethers {
    for k in 0..lane_count {
      strains[k] +%= u16.wrap(max(0, tether.stretch(xs[k], ys[k])))
    }
  }

  for k in 0..lane_count {
    inward = u16.wrap(max(0, i16(0) -% @outward.stretch(xs[k], ys[k])))
    strains[k] = if strains[k] == 0 { inward } else { strains[k] }
  }

  strains
}

inline fn Pull.stretch(self, x: u8, y: u8) -> i16 {
  i16(max(x, @x) -% min(x, @x)) +% i16(max(y, @y) -% min(y, @y)) +% @excess
}
