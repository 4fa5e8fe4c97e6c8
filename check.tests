import ./bench/levels { level_of }
import ./bench/shapes { redrawn }
import ./geometry { Area, Orientation, Point, Side }
import ./model
import ./samples { cell, cell_at, on_site, pin_of }
import ./shape { Shape }

// Two rooms that are joined, and a third that's on its own.
fn good() -> (Level, Floor) {
  floor = Floor {
    width: 30,
    height: 30,
    rooms: [cell_at(10, 10), cell_at(14, 10), cell_at(0, 0)],
    doorways: [Doorway { at: Point { x: 14, y: 12 }, facing: :east }],
  }

  (level_of([Shape.parse(cell)], 3, [(0, 1)]), floor)
}

test "a room can share a wall, and nothing more" {
  var (level, floor) = good()
  for x in 0..=25 {
    for y in 0..=25 {
      floor.rooms[2] = cell_at(x, y)
      expect keeps_rules(level, floor) == not (6 < x < 18 and 6 < y < 14)
    }
  }
}

test "a doorway has to be on both rooms' doors, and face the second room" {
  var (level, floor) = good()
  for x in 9..20 {
    for y in 9..16 {
      for facing in Side.all {
        floor.doorways[0] = Doorway { at: Point { x, y }, facing }
        expect keeps_rules(level, floor) == (x == 14 and y == 12 and facing == :east)
      }
    }
  }
}

test "doors that are a tile apart are refused" {
  var (level, floor) = good()
  floor.rooms[1] = each(cell_at(14, 11), cell_at(15, 10))
  expect not keeps_rules(level, floor)
}

test "a doorway or a room that's missing or extra is refused" {
  var (level, floor) = good()
  match each(0..4) {
    0 => floor.doorways.clear()
    1 => floor.doorways.push(floor.doorways[0])
    2 => floor.rooms.truncate(2)
    else => floor.rooms.push(cell_at(20, 20))
  }

  expect not keeps_rules(level, floor)
}

test "a room needs permission for its orientation" (
  orientation: Orientation,
  may_turn: Bool,
  may_mirror: Bool,
) {
  var (level, floor) = good()
  level.shapes[0] = Shape.parse(cell, may_turn, may_mirror)
  floor.rooms[2].orientation = orientation
  is_forbidden =
    (orientation.quarter_turns > 0 and not may_turn) or (orientation.is_mirrored and not may_mirror)
  expect keeps_rules(level, floor) == not is_forbidden
}

test "a room can't have another room's shape" {
  var (level, floor) = good()
  level.shapes.push(Shape.parse(cell))
  floor.rooms[2].shape = 1
  expect not keeps_rules(level, floor)
}

test "a room's area has to be its drawing's size, and lie on the floor" {
  var (level, floor) = good()
  floor.rooms[2].area = each(
    Area { left: 0, top: 0, right: 4, bottom: 5 },
    cell_at(-1, 0).area,
    cell_at(0, -1).area,
    cell_at(26, 0).area,
    cell_at(0, 26).area,
  )

  expect not keeps_rules(level, floor)
}

test "on a site, the floor has to be the site's size" {
  (level, floor) = good()
  (width, height) = (each(29, 30, 31), each(29, 30, 31))
  expect keeps_rules(on_site(level, width, height), floor) == (width == 30 and height == 30)
}

test "a blank margin can be off the site or on a blocked tile, and nothing else can" {
  shape = redrawn(Shape.parse(cell), Area { left: -2, top: -2, right: 7, bottom: 7 })
  level = on_site(level_of([shape], 1, []), 12, 12, [Point { x: 6, y: 5 }])
  for x in -4..12 {
    for y in -4..12 {
      room = Placement { ..cell_at(0, 0), area: Area.sized(Point { x: x - 2, y: y - 2 }, 9, 9) }
      expect keeps_rules(level, Floor { width: 12, height: 12, rooms: [room], doorways: [] })
        == (0 <= x <= 7 and 0 <= y <= 7 and not (2 <= x <= 6 and 1 <= y <= 5))
    }
  }
}

test "a pinned point has to be on its tile" (orientation: Orientation) {
  var (level, floor) = good()
  level = on_site(level, 30, 30)
  level.shapes[0] = Shape.parse(cell, may_turn: true, may_mirror: true)
  floor.rooms[2].orientation = orientation
  point = Point { x: 2, y: 1 }
  for at in level.shapes[0].points_where(_ => true) {
    level.pins = [pin_of(2, at, [point])]
    expect keeps_rules(level, floor)
      == ((at.x, at.y) == model.whereabouts(level.shapes[0], orientation, point))
  }
}

// Every place and direction for a front door that the check passes.
fn front_doors_passed(level: Level, floor: Floor) -> List<(Int, Int, Side)> {
  var passed = List<(Int, Int, Side)>()
  for y in -1..20 {
    for x in -1..20 {
      for facing in Side.all {
        front_door = Door { at: Point { x, y }, facing }
        if keeps_rules(level, Floor { ..floor, front_door }) { passed.push((x, y, facing)) }
      }
    }
  }

  passed
}

test "a front door has to be a spare door of the entrance, and face away from it" {
  var (level, floor) = good()
  level.entrance = 0
  expect front_doors_passed(level, floor) == [(12, 10, :north), (10, 12, :west), (12, 14, :south)]
  level.entrance = each(none, -1, 3)
  expect front_doors_passed(level, floor) == []
}

test "a front door can't face a blocked tile, or another room's wall, door or floor" {
  var (level, floor) = good()
  level = Level { ..on_site(level, 30, 30, [Point { x: 12, y: 9 }]), entrance: 0 }
  floor.rooms[2] = each(cell_at(9, 15), cell_at(10, 15), cell_at(10, 14))
  expect front_doors_passed(level, floor) == [(10, 12, :west)]
}
