import random
import ./samples { blocky_shape }

test "a door faces away from the floor" {
  shape = Shape.parse("#+##\n+..+\n##+#")
  expect shape.width == 4 and shape.height == 3
  expect shape.doors.map(door => (door.at.x, door.at.y, door.facing))
    == [(1, 0, :north), (0, 1, :west), (3, 1, :east), (2, 2, :south)]
}

test "short lines end outside, and may end in CR LF" {
  shape = Shape.parse("###\r\n#.###\r\n#...#\r\n#####\r\n")
  expect shape.width == 5 and shape.height == 4
  expect shape.tile(Point { x: 4, y: 0 }) == :outside and shape.tile(Point { x: 3, y: 2 }) == :floor
  expect shape.tile(Point { x: Int.max_value(), y: -1 }) == :outside
}

test "a bad drawing is refused, with the place" {
  expect Shape.parse("") fails :no_floor
  expect Shape.parse("##\n##") fails :no_floor
  expect Shape.parse("###\n#é#\n###") fails :unknown_symbol(Point { x: 1, y: 1 })
  expect Shape.parse("###\n#..\n###") fails :gap_in_wall(Point { x: 2, y: 1 })
  expect Shape.parse(" ##\n#.#\n###") fails :gap_in_wall(Point { x: 1, y: 1 })
}

test "a door has to lead straight from the floor to the outside" {
  expect Shape.parse("+##\n#.#\n###") fails :misplaced_door(Point { x: 0, y: 0 })
  expect Shape.parse("####\n#.+#\n####") fails :misplaced_door(Point { x: 2, y: 1 })
  expect Shape.parse("#####\n#.+.#\n#####") fails :misplaced_door(Point { x: 2, y: 1 })
}

fn mask(rows: Str) -> List<Bool> {
  rows.bytes.filter(byte => byte != '/').map(byte => byte == '1')
}

test "a mask gets the walls that a drawing would have" {
  shape = Shape.from_mask(5, mask("00000/01000/01110/00000"), [Point { x: 4, y: 2 }])
  expect shape == Shape.parse("###\n#.###\n#...+\n#####")
}

test "a bad mask is refused" {
  expect Shape.from_mask(0, [], []) fails :no_floor
  expect Shape.from_mask(each(0, 4), mask("000/010/000"), []) fails :ragged_mask
  expect Shape.from_mask(3, mask("010/010/000"), []) fails :gap_in_wall(Point { x: 1, y: 0 })

  door = each(Point { x: 1, y: 1 }, Point { x: 0, y: 0 }, Point { x: Int.max_value(), y: 1 })
  expect Shape.from_mask(3, mask("000/010/000"), [door]) fails :misplaced_door(door)
}

test "a shape stays as it was drawn unless it's given permission" {
  drawing = "###\n#.+\n###"
  expect Shape.parse(drawing).orientations() == [Orientation {}]
  expect Shape.parse(drawing, may_mirror: true).orientations().size == 2
  expect Shape.parse(drawing, may_turn: true).orientations().size == 4
  expect Shape.parse(drawing, may_turn: true, may_mirror: true).orientations().size == 8
}

test "no drawing makes the reader panic" (rows: List<List<Tile>>, noise: Text) {
  drawing = rows.map(row => row.map(tile => "{tile.symbol}").join("")).join("\n")
  _ = Shape.parse(drawing) catch _ { return }
  _ = Shape.parse(drawing + noise) catch _ { return }
}

// The rules for a drawing, written out again. Returns its doors, or none if it should be refused.
fn doors_of(rows: [List<Char>]) -> List<Door>? {
  var doors = List<Door>()
  for y, row in rows {
    for x, symbol in row {
      around = [-1, 0, 1].flat_map(dy => [-1, 0, 1].map(dx => symbol_at(rows, x + dx, y + dy)))
      if symbol == '.' and around.has(' ') { return none }
      if symbol != '+' { continue }

      // Each side, with what's ahead and what's behind.
      ways = [(Side.north, 1, 7), (Side.east, 5, 3), (Side.south, 7, 1), (Side.west, 3, 5)]
      [(facing, ahead, _)] = ways.filter(((_, _, behind)) => around[behind] == '.') else return none
      if around[ahead] != ' ' { return none }
      doors.push(Door { at: Point { x, y }, facing })
    }
  }

  if rows.any(row => row.has('.')) { doors } else { none }
}

fn symbol_at(rows: [List<Char>], x: Int, y: Int) -> Char { rows.get(y)?.get(x) else ' ' }

// The proofs show that a bad drawing is refused, but not that a good one is read as it was drawn.
test "a drawing with any one tile changed is read as it's drawn, or refused by the rules" (
  seed: u32,
) {
  var rng = random.new(seed)
  start = blocky_shape(edit rng, 7)
  var rows = List.filled_by(
    start.height,
    y => List.filled_by(start.width, x => start.tile(Point { x, y }).symbol),
  )
  for at in start.points_where(_ => true) {
    for tile in Tile.all {
      rows[at.y][at.x] = tile.symbol
      shape = Shape.parse(
        rows.map(row => row.map(symbol => "{symbol}").join("")).join("\n")
      ) catch _ {
        expect doors_of(rows) is none
        continue
      }

      expect doors_of(rows) == shape.doors
      expect shape.width == start.width and shape.height == start.height
      expect shape.points_where(_ => true).map(point => shape.tile(point).symbol)
        == rows.flat_map(row => copy row)
    }

    rows[at.y][at.x] = start.tile(at).symbol
  }
}
