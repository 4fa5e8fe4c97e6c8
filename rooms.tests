const hall = """
  ##+###+##
  #.......#
  +.......+
  #.......#
  ####+####
  """

const cell = """
  ##+##
  +...+
  ##+##
  """

// This also pins the floor for a seed. If a change to the search alters it, players' saved seeds
// will give other floors too, so say so in the commit.
test "the example in the README" {
  shapes: List<Shape> = [Shape.parse(hall), Shape.parse(cell, may_turn: true, may_mirror: true)]
  (large, any_size) = (Room { shapes: [0] }, Room { shapes: [0, 1] })
  planner = Planner.new(Level {
    shapes,
    rooms: [large, any_size, any_size, any_size, any_size],
    connections: [(0, 1), (1, 2), (2, 3), (3, 0), (2, 4)],  // A loop of four, and a dead end.
  })

  floor = planner.arrange(seed: 7)
  expect floor.draw(planner.level) == """
      #################
      #.......#.......#####
      #.......+.......+...#
      #.......#.......#####
    ######+#######+####
    #.......#.......#
    #.......+.......#
    #.......#.......#
    #################

    """
}

test "the example of a site in the README" {
  shapes: List<Shape> = [Shape.parse(hall), Shape.parse(cell, may_turn: true, may_mirror: true)]
  (large, any_size) = (Room { shapes: [0] }, Room { shapes: [0, 1] })
  lake = List.filled_by(18, i => Point { x: i % 6, y: i / 6 })
  stairs = Map.of_pairs([(0, Point { x: 4, y: 2 }), (1, Point { x: 2, y: 1 })])
  planner = Planner.new(Level {
    shapes,
    rooms: [large, any_size, any_size, any_size, any_size],
    connections: [(0, 1), (1, 2), (2, 3), (3, 0), (2, 4)],
    site: Site { width: 24, height: 10, blocked: lake },
    pins: [Pin { room: 4, at: Point { x: 2, y: 7 }, points: stairs }],
  })

  floor = planner.arrange(seed: 7)
  expect floor.draw(planner.level) == """

          #################
          #.......#.......#
          #.......+.......#
          #.......#.......#
        ######+#######+####
    #####.......#.......#
    #...+.......+.......#
    #####.......#.......#
        #################

    """
}

test "the example of an entrance in the README" {
  shapes: List<Shape> = [Shape.parse(hall), Shape.parse(cell, may_turn: true, may_mirror: true)]
  (large, any_size) = (Room { shapes: [0] }, Room { shapes: [0, 1] })
  planner = Planner.new(Level {
    shapes,
    rooms: [large, any_size, any_size, any_size, any_size],
    connections: [(0, 1), (1, 2), (2, 3), (3, 0), (2, 4)],
    entrance: 0,
  })

  floor = planner.arrange(seed: 7)
  expect floor.front_door == Door { at: Point { x: 4, y: 8 }, facing: :south }
  expect floor.draw(planner.level) == """
      #################
      #.......#.......#####
      #.......+.......+...#
      #.......#.......#####
    ######+#######+####
    #.......#.......#
    #.......+.......#
    #.......#.......#
    ####+############

    """
}
