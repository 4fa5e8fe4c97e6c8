import ./board { Spot }
import ./geometry { Point }
import ./graph { Graph }
import ./order { steps_for }
import ./pose { poses_of }
import ./samples { cell, level_of }
import ./shape { Shape }

// Counts how often each step is chosen, when the last of a chain of rooms keeps getting the blame.
fn choices(rounds: Int, is_progressing: Bool) -> List<Int> {
  // Step 0 is room 1 and step 1 is room 0, so the chain is steps 0, 2, 3 and 4.
  [steps] = steps_for(
    Graph.new(level_of([], 5, [(0, 1), (1, 2), (2, 3), (3, 4)]).neighbors())
  ) else {
    panic("there's one wing")
  }

  poses = poses_of(Shape.parse(cell), 0)
  var board = Board.new(5, 5), blame = Blame.new(5), rng = random.new(1), effort = 0
  for step in 0..5 {
    board.put(poses, step, Spot { pose: 0, corner: Point { x: 4 * step, y: 0 } })
  }

  var counts = List.filled(5, 0)
  for round in 0..rounds {
    if is_progressing { blame.note_progress(round) }
    blame.clear_suspects()
    blame.suspect(4)
    counts[blame.choose(steps, board, edit rng, edit effort) else panic("there's a suspect")] += 1
  }

  counts
}

test "a lasting failure reaches every room that it hangs from, with equal work for each" {
  counts = choices(1000, is_progressing: false)
  expect counts[1] == 0
  for (step, load) in [(0, 5), (2, 3), (3, 2), (4, 1)] { expect 480 <= counts[step] * load <= 505 }
}

test "while the search makes progress, a room with a large load is left alone" {
  expect choices(1000, is_progressing: true)[0] == 0
}
