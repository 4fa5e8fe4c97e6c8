// Turns a level and a seed into a floor.

import random
import ./catalog { Catalog }
import ./check
import ./entrance { front_door_of }
import ./floor { Doorway, Floor, Placement }
import ./geometry { Area, Point }
import ./graph { Graph }
import ./level { Level, LevelError }
import ./order { Step, steps_for, steps_on_site }
import ./plot { Plot }
import ./pose { Spot }
import ./rules
import ./search { Search }
import ./seeds { stream_of }
import ./stuck { Stuck, second_opinion }

// A search that uses all of this takes up to about a second, and often a tenth of that.
pub const default_effort = 100_000_000

// A level, with all that can be worked out before the seed is known.
pub type Planner {
  pub readonly level: Level,
  catalog: Catalog,
  plot: Plot?,
  wings: List<List<Step>>,
}

// Checks a level, and computes its bitmaps. Keep the planner to make several floors from one level.
pub fn Planner.new(take level: Level) -> Planner fails LevelError uses nothing {
  // `arrange` keeps the rules of the planner's level, so that has to be the one that was given.
  claim if succeeds { identical(result.level, level) }

  catalog = Catalog.new(level)
  level.check_site()
  level.check_pins()
  plot: Plot? = if level.site is some(site) { Plot.new(site, level.pins, catalog) } else { none }

  // This is the last check, since naming an entrance mustn't change a failure.
  level.check_entrance()
  graph = Graph.new(catalog.neighbors, level.pins.map(pin => pin.room))
  wings = if plot is none { steps_for(graph) } else { steps_on_site(graph) }
  Planner { level, catalog, plot, wings }
}

// Finds a floor for the level. The same level and seed always give the same one. `max_effort`
// decides only when to give up, and never which floor is found. Explaining a failure may take a
// quarter more.
pub fn Planner.arrange(self, seed: i128, max_effort: Int = default_effort) -> Floor fails Stuck
    uses nothing {
  claim if succeeds { rules.are_kept(@level, result) }
  claim if succeeds {
    Floor { width, height, rooms, front_door, .. } = result
    rules.is_right_front_door(rules.Ground { level: @level, rooms, width, height }, front_door)
  }

  var spots = List<Spot?>.filled(@level.rooms.size, none), effort = 0
  for index, steps in @wings {
    var search = Search.new(@catalog, @plot, steps, stream_of(seed, index + 1), max_effort - effort)
    found = search.run() catch stuck {
      fail @reconsider(stuck, search.stuck_room(), seed, max_effort)
    }

    for step, spot in found { spots[steps[step].room] = spot }
    if index + 1 < @wings.size { effort += search.total_effort() }
  }

  var rng = stream_of(seed, 0)
  var placed = spots.map(spot => spot else panic("every room is in a wing"))
  var rooms = List.filled_by(placed.size, room => @placement(room, placed[room], edit rng))
  (width, height) = if @level.site is some(site) {
    (site.width, site.height)
  } else {
    @set_side_by_side(edit rooms, edit placed)
  }

  doorways = @level.connections.map(((from, to)) => @doorway(placed[from], placed[to], edit rng))
  front_door = front_door_of(@level, rooms, width, height)
  floor = Floor { width, height, rooms, doorways, front_door }
  if not check.keeps_rules(@level, floor) {
    panic("the search returned a floor that breaks a rule")
  }

  floor
}

// Wings have no connections between them, so with no site they're set from west to east. Returns
// the floor's width and height.
fn Planner.set_side_by_side(self, edit rooms: [Placement], edit placed: [Spot]) -> (Int, Int) {
  var width = 0, height = 0
  for steps in @wings {
    bounds = Area.around(steps, step => rooms[step.room].area)
    shift = Point { x: width, y: 0 }.minus(bounds.corner())
    for step in steps {
      rooms[step.room].area = rooms[step.room].area.moved(shift)
      placed[step.room].corner = placed[step.room].corner.plus(shift)
    }

    width += bounds.width()
    height = max(height, bounds.height())
  }

  (width, height)
}

// A loop is tried alone with no site, and so gets back the shapes that had no place there.
fn Planner.reconsider(self, stuck: Stuck, room: Int, seed: i128, max_effort: Int) -> Stuck {
  second_opinion(
    @catalog.neighbors,
    room,
    stuck,
    @plot is not none,
    max_effort,
    (steps, effort) => {
      var search = Search.new(@catalog, none, steps, stream_of(seed, 1), effort)
      _ = search.run() catch _ { return none }
      search.total_effort()
    },
  )
}

fn Planner.placement(self, room: Int, spot: Spot, edit rng: random.Rng) -> Placement {
  pose = @catalog.poses[spot.pose]
  chosen = if @plot is some(plot) and plot.pinned_orientations(room, spot) is some(allowed) {
    rng.choice(allowed)
  } else {
    rng.choice(pose.orientations)
  }

  orientation = chosen else panic("a spot has an orientation")
  Placement {
    shape: @catalog.level_shapes[pose.shape],
    orientation,
    area: pose.frame(orientation).moved(spot.corner),
  }
}

// Picks one of the pairs of doors that meet between two rooms. The others stay shut.
fn Planner.doorway(self, from: Spot, to: Spot, edit rng: random.Rng) -> Doorway {
  offset = to.corner.minus(from.corner)
  doors = @catalog.poses[from.pose].doors_meeting(@catalog.poses[to.pose], offset)
  door = rng.choice(doors) else panic("connected rooms are placed where their doors meet")
  Doorway { at: door.at.plus(from.corner), facing: door.facing }
}
