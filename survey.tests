import random
import ./bench/extremes { extreme_shape }
import ./bench/levels { level_of }
import ./catalog { Catalog }
import ./pose { Spot }
import ./samples { blocky_shape, cell }
import ./shape { Shape }

// Surveys the spots around step 0, and expects each to have the blocker and the effort that the
// board gives it. Returns the greatest effort.
fn expect_same_as_board(catalog: Catalog, board: Board, step_count: Size) -> Int {
  atlas = catalog.atlas
  anchor = atlas.anchor(board.spot(0) else panic("the anchor is placed"))
  shapes = catalog.menu.choices[0]
  var survey = Survey.new(step_count), lane = 0, count = 0, greatest = 0
  if not survey.look_around(atlas, board, anchor, shapes, catalog.menu.summaries[0]) { return 0 }

  for shape in shapes {
    for index in 0..Int(atlas.row(anchor, shape).count) {
      if lane == count { (lane, count) = (0, survey.test_next(atlas, anchor, shapes)) }
      spot = atlas.spot(anchor, shape, index)
      var effort = 0
      blocker = board.blocker(catalog.poses, spot, edit effort, (other, offset) => {
        catalog.overlaps(spot.pose, other, offset)
      })

      room = survey.found.blockers[lane]
      expect blocker == (if room == nobody { none } else { survey.steps[room] })
      expect has_lane(survey.found.clear, lane) == (blocker is none)
      expect survey.found.efforts[lane] == effort and effort <= survey.most_effort
      greatest = max(greatest, effort)
      lane += 1
    }
  }

  expect lane == count
  greatest
}

test "a survey finds what the board does for each spot" (seed: u32) {
  var rng = random.new(seed)
  size = [6, 20, 64][seed % 3]
  _ = survey_at_random(List.filled_by(3, _ => blocky_shape(edit rng, size)), size, edit rng)
}

// A survey may be refused, so this also makes sure that many aren't.
test "so does a survey of shapes with many doors and blocks" {
  set_time_limit(120s)
  var rng = random.new(1), survey_count = 0
  for size in [8, 16, 32, 64] {
    for _ in 0..10 {
      shapes = List.filled_by(2, _ => extreme_shape(edit rng, size))
      if survey_at_random(shapes, size, edit rng) > 0 { survey_count += 1 }
    }
  }

  expect survey_count >= 15
}

fn survey_at_random(shapes: [Shape], size: Int, edit rng: random.Rng) -> Int {
  catalog = Catalog.new(level_of(shapes + [Shape.parse(cell)], 2, [(0, 1)]))
  var board = Board.new(20, room_width: rng.between(3, size))
  for step in 0..20 {
    pose = if step == 0 {
      catalog.first_pose[catalog.menu.choices[0][0]]
    } else {
      rng.below(catalog.poses.size)
    }

    corner = Point { x: rng.between(-2 * size, 2 * size), y: rng.between(-2 * size, 2 * size) }
    board.put(catalog.poses, step, Spot { pose, corner })
  }

  expect_same_as_board(catalog, board, 20)
}

// A narrow room with a stub of wall in its far corner, so that its area is mostly empty.
fn tall_room() -> Shape {
  Shape.parse("###\n+.+\n" + "#.#\n".repeat(60) + "###" + " ".repeat(40) + "#")
}

test "an effort that doesn't fit in a byte is still exact" {
  catalog = Catalog.new(level_of([tall_room()], 2, [(0, 1)]))
  var board = Board.new(20, room_width: 50)
  for step in 0..8 {
    board.put(catalog.poses, step, Spot { pose: 0, corner: Point { x: -3 * step, y: 0 } })
  }

  expect expect_same_as_board(catalog, board, 20) > 255
}

test "a survey is refused if it would have more rooms than fit in a word" {
  catalog = Catalog.new(level_of([tall_room(), Shape.parse(cell)], 2, [(0, 1)]))
  var board = Board.new(100, room_width: 30)
  for step in 0..100 {
    board.put(catalog.poses, step, Spot {
      pose: 1,
      corner: Point { x: 4 * (step % 10), y: 4 * (step / 10) },
    })
  }

  expect expect_same_as_board(catalog, board, 100) == 0
}
