// All that's worked out from a level's site before any seed is known: which shapes each room can
// have there, and where a room can go when it has no neighbor to join.

import parallel
import random
import ./catalog { Catalog, Menu }
import ./geometry { Point }
import ./level { LevelError }
import ./site { Site }
import ./terrain { Places, Terrain }

pub type Plot {
  pub readonly terrain: Terrain,
  // The catalog's menu, without the shapes that have no place.
  pub readonly menu: Menu,
  // For each of the catalog's poses.
  places: List<Places>,
}

pub fn Plot.new(site: Site, catalog: Catalog) -> Plot fails LevelError {
  terrain = Terrain.new(site.width, site.height, site.blocked)
  places = parallel.map(catalog.poses, pose => Places.new(terrain, pose))
  var choices = List<List<Int>>()
  for room, shapes in catalog.menu.choices {
    fitting = shapes.filter(shape => {
      places[catalog.first_pose[shape]..catalog.first_pose[shape + 1]].any(
        own => not own.is_empty()
      )
    })

    if fitting.is_empty() { fail :no_place(room) }
    choices.push(fitting)
  }

  menu = Menu.new(catalog.poses, catalog.first_pose, catalog.atlas, choices)
  Plot { terrain, menu, places }
}

// Adds some corners at which a pose could be the first room of a wing.
pub fn Plot.add_starts(
  self,
  pose: Int,
  edit rng: random.Rng,
  edit effort: Int,
  edit corners: List<Point>,
) {
  @places[pose].add_sample(@terrain, edit rng, edit effort, edit corners)
}
