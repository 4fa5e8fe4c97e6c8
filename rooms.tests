import ./demo/drawings { closet }

const hall = """
  ##+###+##
  #.......#
  +.......+
  #.......#
  ####+####
  """

const cell = """
  ##+##
  +...+
  ##+##
  """

// The README's first level, which is a loop of four rooms and a dead end.
fn first_level() -> Level {
  shapes: List<Shape> = [Shape.parse(hall), Shape.parse(cell, may_turn: true, may_mirror: true)]
  (large, any_size) = (Room { shapes: [0] }, Room { shapes: [0, 1] })
  Level {
    shapes,
    rooms: [large, any_size, any_size, any_size, any_size],
    connections: [(0, 1), (1, 2), (2, 3), (3, 0), (2, 4)],
  }
}

// This also pins the floor for a seed. If a change to the search alters it, players' saved seeds
// will give other floors too, so say so in the commit.
test "the example in the README" {
  planner = Planner.new(first_level())
  floor = planner.arrange(seed: 7)
  expect floor.draw(planner.level) == """
      #################
      #.......#.......#####
      #.......+.......+...#
      #.......#.......#####
    ######+#######+####
    #.......#.......#
    #.......+.......#
    #.......#.......#
    #################

    """
}

test "the example of a site in the README" {
  lake = List.filled_by(18, i => Point { x: i % 6, y: i / 6 })
  stairs = Map.of_pairs([(0, Point { x: 4, y: 2 }), (1, Point { x: 2, y: 1 })])
  planner = Planner.new(Level {
    ..first_level(),
    site: Site { width: 24, height: 10, blocked: lake },
    pins: [Pin { room: 4, at: Point { x: 2, y: 7 }, points: stairs }],
  })

  floor = planner.arrange(seed: 7)
  expect floor.draw(planner.level) == """

          #################
          #.......#.......#
          #.......+.......#
          #.......#.......#
        ######+#######+####
    #####.......#.......#
    #...+.......+.......#
    #####.......#.......#
        #################

    """
}

test "the example of an entrance in the README" {
  planner = Planner.new(Level { ..first_level(), entrance: 0 })
  floor = planner.arrange(seed: 7)
  expect floor.front_door == Door { at: Point { x: 4, y: 8 }, facing: :south }
  expect floor.draw(planner.level) == """
      #################
      #.......#.......#####
      #.......+.......+...#
      #.......#.......#####
    ######+#######+####
    #.......#.......#
    #.......+.......#
    #.......#.......#
    ####+############

    """
}

test "a seed that's wider than 64 bits keeps its floor" {
  planner = Planner.new(first_level())
  expect planner.arrange(seed: 0x1_0000_0000_0000_0007).draw(planner.level) == """
      #################
      #.......#.......#
      #.......+.......#
      #.......#.......#
    ######+#######+####
    #.......#.......#
    #.......+.......#
    #.......#.......#
    ####+############
      #...#
      #####

    """
}

// A level in which each room has one drawing of its own, which is neither turned nor mirrored.
fn level_drawn_as(drawings: [Str], connections: [(Int, Int)]) -> Level {
  shapes = drawings.map(drawing => Shape.parse(drawing))
  Level { shapes, rooms: List.filled_by(shapes.size, i => Room { shapes: [i] }), connections }
}

fn map_of(level: Level, seed: Int) -> Text { Planner.new(level).arrange(seed).draw(level) }

test "a margin can free a door to be the front door" {
  (drawing, width, front_door): (Str, Int, Door?) = each(
    ("###\n#.+\n###", 8, none),
    ("### \n#.+ \n### ", 9, Door { at: Point { x: 2, y: 1 }, facing: :east }),
  )

  level = Level { ..level_drawn_as([drawing, closet], []), entrance: 0 }
  floor = Planner.new(level).arrange(each(0..10))
  expect (floor.width, floor.height) == (width, 5) and floor.front_door == front_door
}

test "a room's floor may be in pieces" {
  (whole, split) = ("###\n+.+\n###", "#####\n+.#.+\n#####")
  level = level_drawn_as([whole, split, whole], [(0, 1), (1, 2)])
  expect map_of(level, each(0..10)) == "#########\n#.+.#.+.#\n#########\n"
}

test "two doorways may touch at a corner" {
  level = level_drawn_as(["#+#\n+.#\n###", "###\n#.#\n#+#", "###\n#.+\n###"], [(0, 1), (0, 2)])
  expect map_of(level, each(0..10)) == "  ###\n  #.#\n###+#\n#.+.#\n#####\n"
}

test "a level isn't refused because the only doors that meet are a shape's that's too large" {
  set_time_limit(120s)
  var level =
    level_drawn_as(["###\n#.+\n###", "############\n+..........#\n############"], [(0, 1)])
  level.rooms[1].shapes = [0, 1]
  seed = each(0..10)
  planner = Planner.new(Level { ..level, site: Site { width: 9, height: 9 } })
  expect planner.arrange(seed) fails :no_space(1)
  expect map_of(Level { ..level, site: Site { width: 14, height: 3 } }, seed)
    == "##############\n#.+..........#\n##############\n"
}

test "a doorway may cut through a loose piece of another room's wall" {
  (passage, loose) = ("###\n+.+\n###", "  #\n   \n   \n###\n#.#\n###")
  level = Level {
    ..level_drawn_as([passage, passage, loose], [(0, 1)]),
    site: Site { width: 5, height: 7 },
    pins: [
      Pin { room: 0, at: Point { x: 1, y: 1 }, points: Map.of_pairs([(0, Point { x: 1, y: 1 })]) },
      Pin { room: 2, at: Point { x: 1, y: 5 }, points: Map.of_pairs([(2, Point { x: 1, y: 4 })]) },
    ],
  }

  floor = Planner.new(level).arrange(each(0..10))
  at = Point { x: 2, y: 1 }
  expect floor.rooms[2].tile(level.shapes[2], at) == :wall and floor.doorways[0].at == at
  expect floor.draw(level).lines()[1] == "#.+.#"
}

fn two_rooms_of(shape: Shape) -> Level {
  Level { shapes: [shape], rooms: List.filled(2, Room { shapes: [0] }), connections: [(0, 1)] }
}

// The words that a level is refused with, or none if it's accepted.
fn refusal_of(level: Level) -> Text? {
  _ = Planner.new(level) catch mistake { return "{mistake}" }
  none
}

test "mirroring never flips a room from top to bottom" {
  drawing = "#+#\n#.#\n###"
  expect refusal_of(two_rooms_of(Shape.parse(drawing, may_mirror: true)))
    == "the rooms of connection 0 have no doors that meet"
  expect map_of(two_rooms_of(Shape.parse(drawing, may_turn: true, may_mirror: true)), 0)
    == "###\n#.#\n#+#\n#.#\n###\n"
}

fn refusal_of_drawing(drawing: Str) -> Text? {
  _ = Shape.parse(drawing) catch mistake { return "{mistake}" }
  none
}

test "a refusal's words say where the mistake is" {
  expect refusal_of_drawing("###\n#..\n###") == "the floor at (2, 1) touches the outside"
  expect refusal_of_drawing("+##\n#.#\n###")
    == "the door at (0, 0) doesn't lead straight out of the room"

  site = Site { width: 9, height: 9, blocked: [Point { x: 9, y: 0 }] }
  expect refusal_of(Level { ..two_rooms_of(Shape.parse(closet)), site })
    == "the blocked tile at (9, 0) is off the site"
}
