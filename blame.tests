import ./bench/levels { level_of, path }
import ./geometry { Point }
import ./graph { Graph }
import ./order { steps_for }
import ./pose { Spot, poses_of }
import ./samples { cell }
import ./shape { Shape }

const length = 20

// Counts how often each step is chosen, when the last of a chain of rooms keeps getting the blame.
// Step 0 is the chain's second room, and step 1 is its first, so step 1 is a dead end.
fn choices(rounds: Int, is_progressing: Bool) -> List<Int> {
  chain = level_of([], length, path(length))
  [steps] = steps_for(Graph.new(chain.neighbors())) else panic("there's one wing")
  poses = poses_of(Shape.parse(cell), 0)
  var board = Board.new(length, 5), blame = Blame.new(length), rng = random.new(1), effort = 0
  for step in 0..length {
    board.put(poses, step, Spot { pose: 0, corner: Point { x: 4 * step, y: 0 } })
  }

  var counts = List.filled(length, 0)
  for round in 0..rounds {
    if is_progressing { blame.note_progress(round) }
    blame.clear_suspects()
    blame.suspect(length - 1)
    counts[blame.choose(steps, board, edit rng, edit effort) else panic("there's a suspect")] += 1
  }

  counts
}

test "a lasting failure reaches every room that it hangs from, with equal work for each" {
  counts = choices(4000, is_progressing: false)
  expect counts[1] == 0
  work = List.filled_by(length, step => counts[step] * (length - step + failure_load))
  for step in 0..length {
    if step != 1 {
      expect (work[step] - work[length - 1]).abs() <= work[length - 1] / 50
    }
  }
}

test "while the search makes progress, a room with a large load is left alone" {
  expect choices(1000, is_progressing: true)[..length / 3].all(count => count == 0)
}
