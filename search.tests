import ./bench/levels { level_of, ring }
import ./geometry { Point }
import ./level { Level, Room }
import ./model
import ./planner { Planner }
import ./samples { on_site, pin_of, random_shape }
import ./site { Pin }

// A few rooms with one shape each, which often can't be put together.
fn small_level(seed: Int) -> Level {
  var rng = random.new(seed)
  graphs = [
    (3, ring(3)),
    (4, ring(4)),
    (4, ring(3) + [(1, 3)]),
    (4, ring(3) + [(0, 3), (2, 3)]),
    (4, [(0, 1), (0, 2), (0, 3)]),
  ]

  (room_count, connections) = graphs[seed % graphs.size]
  var level =
    level_of(List.filled_by(room_count, _ => random_shape(edit rng)), room_count, connections)
  level.rooms = List.filled_by(room_count, room => Room { shapes: [room] })
  level
}

fn is_found(level: Level, seed: Int, max_effort: Int) -> Bool {
  floor = Planner.new(level).arrange(seed, max_effort) catch _ { return false }
  model.expect_sound(level, floor)
  true
}

test "a small level gets a floor just when trying every place finds one" {
  set_time_limit(120s)
  var possible = 0
  for seed in 0..400 {
    level = small_level(seed)
    if model.can_be_finished(level, []) {
      possible += 1
      expect is_found(level, seed, 2_000_000)
    } else {
      expect not is_found(level, seed, 20_000)
    }
  }

  // Both kinds of level have to come up for this test to mean anything.
  expect 50 <= possible <= 350
}

// Two or three rooms, in one part or several, on a site that has little space to spare.
fn small_site(seed: Int) -> Level {
  var rng = random.new(seed)
  graphs: List<(Size, List<(Int, Int)>)> = [
    (2, []),
    (2, [(0, 1)]),
    (3, [(0, 1)]),
    (3, [(0, 1), (1, 2)]),
    (3, ring(3)),
  ]
  (room_count, connections) = graphs[seed % graphs.size]
  (width, height) = (rng.between(4, 9), rng.between(4, 9))
  blocked = List.filled_by(rng.below(3), _ => Point { x: rng.below(width), y: rng.below(height) })
  shapes = List.filled_by(3, _ => random_shape(edit rng))
  var level = on_site(level_of(shapes, room_count, connections), width, height, blocked)
  for index, edit room in level.rooms {
    room.shapes = rng.sample(room.shapes, rng.between(1, 2))
    if rng.below(4) > 0 { continue }
    points = shapes.map(shape => shape.points_where(tile => tile == :floor)[0])
    at = Point { x: rng.between(1, width - 2), y: rng.between(1, height - 2) }
    level.pins.push(pin_of(index, at, points))
  }

  level
}

test "so does a level on a small site" {
  set_time_limit(120s)
  var possible = 0
  batch = each(0..4)
  for seed in 100 * batch..100 * (batch + 1) {
    level = small_site(seed)
    if model.can_be_finished(level, []) {
      possible += 1
      expect is_found(level, seed, 2_000_000)
    } else {
      expect not is_found(level, seed, 20_000)
    }
  }

  expect 15 <= possible <= 85
}

test "a room is refused just when trying every place finds none for it alone" {
  set_time_limit(120s)
  var refused_count = 0
  for seed in 0..400 {
    level = Level { ..small_site(seed), connections: [] }
    expected = List.filled_by(level.rooms.size, room => Int(room)).first_where(room => {
      pins = level.pins.filter(pin => pin.room == room).map(pin => Pin { ..pin, room: 0 })
      not model.can_be_finished(Level { ..level, rooms: [level.rooms[room]], pins }, [])
    })

    refused: Int? = {
      _ = Planner.new(level)
      none
    } catch :no_place(room) {
      room
    }

    expect refused == expected
    refused_count += Int(refused is not none)
  }

  expect 50 <= refused_count <= 350
}
