// A slow, plain version of the rules, which works on grids of characters. It uses none of the
// package's geometry, so that a slip there can't hide here too.

import ./floor { Doorway, Floor }
import ./geometry { Orientation, Point, Side }
import ./level { Level }
import ./shape { Door, Shape }
import ./site { Site }

// A room's symbols by (x, y), without the tiles that are outside it.
pub type Stamp = Map<(Int, Int), Char>

// Returns a drawing's points, row by row, once it's been mirrored and turned.
fn turned_rows(shape: Shape, orientation: Orientation) -> List<List<Point>> {
  var rows = List.filled_by(shape.height, y => List.filled_by(shape.width, x => Point { x, y }))
  if orientation.is_mirrored { rows = rows.map(row => row.reversed()) }
  for _ in 0..orientation.quarter_turns {
    // A clockwise turn reads each column from the bottom up.
    rows = List.filled_by(rows[0].size, x => rows.reversed().map(row => row[x]))
  }

  rows
}

// Returns the column and row at which a point of a drawing ends up.
pub fn whereabouts(shape: Shape, orientation: Orientation, point: Point) -> (Int, Int) {
  for y, row in turned_rows(shape, orientation) {
    if row.find(point) is some(x) { return (x, y) }
  }

  panic("the point is in the drawing")
}

pub fn stamp(shape: Shape, orientation: Orientation, left: Int, top: Int) -> Stamp {
  var tiles = Stamp()
  for y, row in turned_rows(shape, orientation) {
    for x, point in row {
      symbol = shape.tile(point).symbol
      if symbol != ' ' { tiles[(left + x, top + y)] = symbol }
    }
  }

  tiles
}

pub fn overlap(a: Stamp, b: Stamp) -> Bool {
  a.any((at, symbol) => b.get(at) is some(other) and (symbol == '.' or other == '.'))
}

// Whether both rooms have a door here, and a player could walk straight through it.
pub fn doors_meet_at(a: Stamp, b: Stamp, x: Int, y: Int) -> Bool {
  a.get((x, y)) == '+'
    and b.get((x, y)) == '+'
    and [(1, 0), (-1, 0), (0, 1), (0, -1)].any(((dx, dy)) => {
      a.get((x - dx, y - dy)) == '.' and b.get((x + dx, y + dy)) == '.'
    })
}

pub fn join(a: Stamp, b: Stamp) -> Bool {
  a.any(((x, y), _) => doors_meet_at(a, b, x, y)) and not overlap(a, b)
}

// The rooms that can be reached from one of them.
pub fn reachable(connections: [(Int, Int)], from: Int) -> Set<Int> {
  var rooms = Set.of([from])
  for _ in connections {
    for (a, b) in connections {
      if rooms.has(a) or rooms.has(b) { rooms.extend([a, b]) }
    }
  }

  rooms
}

// A connection is on a loop if its rooms can still reach each other without it.
pub fn is_on_loop(connections: [(Int, Int)], connection: (Int, Int)) -> Bool {
  reachable(connections.filter(other => other != connection), connection.0).has(connection.1)
}

// Every loop that starts with a path of rooms. One that has only a room is gone around both ways.
pub fn loops_from(connections: [(Int, Int)], path: [Int]) -> List<List<Int>> {
  var loops = List<List<Int>>()
  for (a, b) in connections + connections.map(((a, b)) => (b, a)) {
    if a != path[path.size - 1] { continue }
    if b == path[0] and path.size >= 3 { loops.push(copy path) }
    if not path.has(b) { loops.append(loops_from(connections, path + [b])) }
  }

  loops
}

// Whether a player can walk from a tile off the map, without stepping on any of these.
fn can_walk_off(floor: Floor, obstacles: Set<(Int, Int)>, from: Point) -> Bool {
  var seen = Set<(Int, Int)>(), next: List<(Int, Int)> = [(from.x, from.y)]
  while next.pop() is some((x, y)) {
    if obstacles.has((x, y)) or not seen.add((x, y)) { continue }
    if not (0 <= x < floor.width and 0 <= y < floor.height) { return true }
    next.extend([(x, y - 1), (x, y + 1), (x + 1, y), (x - 1, y)])
  }

  false
}

// The front door that a floor's rooms and doorways call for.
pub fn front_door(level: Level, floor: Floor) -> Door? {
  entrance = try level.entrance
  stamps = floor.rooms.map(room => {
    stamp(level.shapes[room.shape], room.orientation, room.area.left, room.area.top)
  })

  var obstacles = Set.of(stamps.flat_map(tiles => tiles.keys()))
  if level.site is some(site) { obstacles.extend(site.blocked.map(at => (at.x, at.y))) }

  var spare = List<Door>()
  for (x, y) in doors(stamps[entrance]) {
    if floor.doorways.any(doorway => doorway.at == Point { x, y }) { continue }
    facing = Side.all.first_where(side => stamps[entrance].get((x - side.dx, y - side.dy)) == '.')
      else panic("a door has floor behind it")
    ahead = Point { x: x + facing.dx, y: y + facing.dy }
    if can_walk_off(floor, obstacles, ahead) { spare.push(Door { at: Point { x, y }, facing }) }
  }

  spare.min_by(door => (-door.at.y, door.at.x))
}

// Expects a floor to keep every rule, as a player would find by walking around it.
pub fn expect_sound(level: Level, floor: Floor) {
  expect floor.rooms.size == level.rooms.size and floor.doorways.size == level.connections.size
  var stamps = List<Stamp>(), owners = Map<(Int, Int), Int>()
  for index, room in floor.rooms {
    expect level.rooms[index].shapes.has(room.shape)
    shape = level.shapes[room.shape]
    expect shape.may_turn or room.orientation.quarter_turns == 0
    expect shape.may_mirror or not room.orientation.is_mirrored

    tiles = stamp(shape, room.orientation, room.area.left, room.area.top)
    expect stamps.all(other => not overlap(tiles, other))
    for at, symbol in tiles {
      if symbol == '.' { owners[at] = index }
    }

    stamps.push(tiles)
  }

  if level.site is some(site) {
    expect floor.width == site.width and floor.height == site.height
    expect stamps.all(tiles => is_on_open_tiles(site, tiles))
  }

  for pin in level.pins {
    room = floor.rooms[pin.room]
    point = pin.points.get(room.shape) else panic("a pin has a point for each shape")
    (x, y) = whereabouts(level.shapes[room.shape], room.orientation, point)
    expect pin.at == Point { x: room.area.left + x, y: room.area.top + y }
  }

  for index, (a, b) in level.connections {
    Doorway { at, facing } = floor.doorways[index]
    expect doors_meet_at(stamps[a], stamps[b], at.x, at.y)
    expect owners.get((at.x + facing.dx, at.y + facing.dy)) == b
  }

  expect floor.front_door == front_door(level, floor)

  // On the map, floor touches only its own room and walls, and a door just two connected rooms. The
  // front door touches only the entrance.
  map = floor.draw(level).lines().map(line => copy line.bytes)
  var opened = List<List<Int>>(), floor_count = 0
  for y, row in map {
    for x, symbol in row {
      if symbol is ' ' | '#' { continue }
      around = [-1, 0, 1].flat_map(dy => [-1, 0, 1].map(dx => (x + dx, y + dy)))
      rooms = Set.of(around.filter_map(at => owners.get(at))).keys().sorted()
      if symbol == '+' {
        opened.push(rooms)
      } else {
        floor_count += 1
        expect owners.has((x, y)) and rooms.size == 1 and around.all(at => map[at.1][at.0] != ' ')
      }
    }
  }

  expect floor_count == owners.size
  var asked_for = level.connections.map(((a, b)) => [a, b].sorted())
  if floor.front_door is not none and level.entrance is some(room) { asked_for.push([room]) }
  expect opened.sorted() == asked_for.sorted()
}

// Whether the rooms after those in `placed` can be added, by trying every place for each. With no
// site, each room but the first has to be connected to an earlier one.
pub fn can_be_finished(level: Level, placed: [Stamp]) -> Bool {
  room = placed.size
  if room == level.rooms.size { return true }
  is_connected = List.filled_by(room, other => {
    level.connections.has((other, room)) or level.connections.has((room, other))
  })

  for number in level.rooms[room].shapes {
    shape = level.shapes[number]
    for is_mirrored in [false, true] {
      for quarter_turns in 0..=3 {
        if (is_mirrored and not shape.may_mirror) or (quarter_turns > 0 and not shape.may_turn) {
          continue
        }

        orientation = Orientation { quarter_turns, is_mirrored }
        var corners = Set<(Int, Int)>()
        if is_connected.find(true) is some(parent) {
          for (x, y) in doors(stamp(shape, orientation, 0, 0)) {
            corners.extend(doors(placed[parent]).map(door => (door.0 - x, door.1 - y)))
          }
        } else if level.site is some(site) {
          reach = max(shape.width, shape.height)
          for top in -reach..site.height {
            for left in -reach..site.width { corners.add((left, top)) }
          }
        } else {
          corners.add((0, 0))
        }

        if level.pins.first_where(pin => pin.room == room) is some(pin) {
          point = pin.points.get(number) else panic("a pin has a point for each shape")
          (x, y) = whereabouts(shape, orientation, point)
          corners.retain(corner => corner == (pin.at.x - x, pin.at.y - y))
        }

        for (left, top) in corners {
          tiles = stamp(shape, orientation, left, top)
          if level.site is some(site) and not is_on_open_tiles(site, tiles) { continue }
          fits = List.filled_by(room, other => other).all(other => {
            if is_connected[other] {
              join(tiles, placed[other])
            } else {
              not overlap(tiles, placed[other])
            }
          })

          if fits and can_be_finished(level, placed + [tiles]) { return true }
        }
      }
    }
  }

  false
}

fn is_on_open_tiles(site: Site, tiles: Stamp) -> Bool {
  tiles.all(((x, y), _) => 0 <= x < site.width and 0 <= y < site.height)
    and not site.blocked.any(at => tiles.has((at.x, at.y)))
}

fn doors(tiles: Stamp) -> List<(Int, Int)> {
  tiles.filter_map((at, symbol) => if symbol == '+' { at } else { none })
}
