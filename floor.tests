import ./bench/levels { level_of }
import ./samples { cell, cell_at }

test "doors that meet by chance stay shut" {
  level = level_of([Shape.parse(cell)], 3, [(0, 1)])
  floor = Floor {
    width: 9,
    height: 9,
    rooms: [cell_at(0, 0), cell_at(4, 0), cell_at(0, 4)],
    doorways: [Doorway { at: Point { x: 4, y: 2 }, facing: :east }],
  }

  expect floor.draw(level) == """
    #########
    #...#...#
    #...+...#
    #...#...#
    #########
    #...#
    #...#
    #...#
    #####

    """
}

test "the front door is drawn as a door" {
  level = Level { ..level_of([Shape.parse(cell)], 1, []), entrance: 0 }
  front_door = Door { at: Point { x: 4, y: 2 }, facing: :east }
  floor = Floor { width: 5, height: 5, rooms: [cell_at(0, 0)], doorways: [], front_door }
  expect floor.tiles(level)[2 * 5 + 4] == :door
  expect floor.draw(level) == "#####\n#...#\n#...+\n#...#\n#####\n"
}

test "a drawn point is found where its tile is" (orientation: Orientation) {
  shape = Shape.parse("###\n#.###\n#...+\n#####")
  (width, height) = orientation.size(5, 4)
  room = Placement { shape: 0, orientation, area: Area.sized(Point { x: 7, y: 30 }, width, height) }
  for drawn in shape.points_where(_ => true) {
    expect room.area.has(room.locate(drawn))
    expect room.tile(shape, room.locate(drawn)) == shape.tile(drawn)
  }
}
