// All that's worked out from a level's site and pins before any seed is known: which shapes each
// room can have there, and where it can go.

import parallel
import random
import ./catalog { Catalog, Menu }
import ./charges
import ./geometry { Orientation, Point }
import ./level { LevelError }
import ./pose { Pose, Spot }
import ./site { Pin, Site }
import ./terrain { Places, Terrain }

pub type Plot {
  terrain: Terrain,
  // The catalog's menu, without the shapes that have no place.
  pub readonly menu: Menu,
  // For each of the catalog's poses.
  places: List<Places>,
  // For each room that's pinned.
  pinned: List<Seats?>,
}

// The ways in which a room meets its pin on open tiles, for each pose that has any.
type Seats = Map<Int, List<Seat>>

// A pose's orientations have the same tiles, but each can put the pin's point somewhere else.
data Seat { corner: Point, orientation: Orientation }

pub fn Plot.new(site: Site, pins: [Pin], catalog: Catalog) -> Plot fails LevelError {
  terrain = Terrain.new(site.width, site.height, site.blocked)
  places = parallel.map(catalog.poses, pose => Places.new(terrain, pose))
  var pinned = List<Seats?>.filled(catalog.neighbors.size, none)
  for pin in pins {
    pinned[pin.room] = if site.has(pin.at) { seats_for(pin, terrain, catalog) } else { Seats() }
  }

  var choices = List<List<Int>>()
  for room, shapes in catalog.menu.choices {
    fitting = shapes.filter(shape => {
      for pose in catalog.first_pose[shape]..catalog.first_pose[shape + 1] {
        fits = if pinned[room] is some(seats) {
          seats.has(pose)
        } else {
          not places[pose].is_empty()
        }

        if fits { return true }
      }

      false
    })

    if fitting.is_empty() { fail :no_place(room) }
    choices.push(fitting)
  }

  menu = Menu.new(catalog.poses, catalog.first_pose, catalog.atlas, choices)
  Plot { terrain, menu, places, pinned }
}

fn seats_for(pin: Pin, terrain: Terrain, catalog: Catalog) -> Seats {
  var seats = Seats(), effort = 0
  for shape in catalog.menu.choices[pin.room] {
    point = pin.points.get(catalog.level_shapes[shape]) else panic("the pin has been checked")
    for number in catalog.first_pose[shape]..catalog.first_pose[shape + 1] {
      pose = catalog.poses[number]
      for orientation in pose.orientations {
        corner = pin.at.minus(pose.locate(point, orientation))
        if not terrain.holds(pose, corner, edit effort) { continue }
        seats.get_or_insert(number, []).push(Seat { corner, orientation })
      }
    }
  }

  seats
}

// Whether a room is on open tiles at a spot, and meets any pin that it has. It adds the cost of
// finding out to `effort`.
pub fn Plot.allows(self, poses: [Pose], room: Int, spot: Spot, edit effort: Int) -> Bool {
  seats = @pinned[room] else return @terrain.holds(poses[spot.pose], spot.corner, edit effort)
  effort += charges.seat_lookup
  seats.get(spot.pose) is some(own) and own.any(seat => seat.corner == spot.corner)
}

// Adds corners to try for a room that has no neighbor to join. Unless it's pinned, there may be
// millions, so these are only some of them.
pub fn Plot.add_starts(
  self,
  room: Int,
  pose: Int,
  edit rng: random.Rng,
  edit effort: Int,
  edit corners: List<Point>,
) {
  if @pinned[room] is some(seats) {
    effort += charges.seat_lookup
    for seat in (seats.get(pose) else return) { corners.push_unique(seat.corner) }
  } else {
    @places[pose].add_sample(@terrain, edit rng, edit effort, edit corners)
  }
}

// Returns the orientations in which a room meets its pin at a spot, or none if it has no pin.
pub fn Plot.pinned_orientations(self, room: Int, spot: Spot) -> List<Orientation>? {
  seats = try @pinned[room]
  own = seats.get(spot.pose) else panic("a pinned room is placed on one of its seats")
  own.filter(seat => seat.corner == spot.corner).map(seat => seat.orientation)
}
