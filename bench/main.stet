// Times the planner on levels of several kinds and sizes. An argument picks cases by their names.

import rooms { Planner, Shape }
import ../demo/drawings
import ./levels { Connections, bush, dungeon, grid, level_of, necklace, ring, rooms_in }
import ./shapes { demo_shapes }

const seed_count = 20

data Case { name: Text, shapes: List<Shape>, graphs: List<Connections> }

fn cases() -> List<Case> {
  var cases = List<Case>()
  for (set, shapes) in [("turning", demo_shapes()), ("fixed", demo_shapes(is_free: false))] {
    for size in [30, 100, 300, 1000] {
      graphs = List.filled_by(seed_count, seed => dungeon(size, seed))
      cases.push(Case { name: "{set} dungeon {size}", shapes, graphs })
    }

    for size in [50, 150] {
      graphs = List.filled_by(seed_count, seed => bush(size, seed))
      cases.push(Case { name: "{set} bush {size}", shapes, graphs })
    }

    for size in [20, 200] {
      cases.push(Case { name: "{set} ring {size}", shapes, graphs: [ring(size)] })
    }

    for size in [4, 7] {
      cases.push(Case { name: "{set} grid {size}x{size}", shapes, graphs: [grid(size, size)] })
    }

    cases.push(Case { name: "{set} ladder 60", shapes, graphs: [grid(2, 30)] })
    cases.push(Case { name: "{set} necklace 60", shapes, graphs: [necklace(12)] })
  }

  // With only two doors to a room, few loops close.
  bends: List<Shape> = ["#+###\n#...#\n#...+\n#####", "#######\n+.....#\n#.....+\n#######"].map(
    drawing => Shape.parse(drawing, may_turn: true, may_mirror: true)
  )
  for size in [12, 40] {
    cases.push(Case { name: "two-door ring {size}", shapes: bends, graphs: [ring(size)] })
  }

  closets: List<Shape> = [Shape.parse(drawings.closet)]
  cases.push(Case { name: "closet ring 60", shapes: closets, graphs: [ring(60)] })
  cases.push(Case { name: "closet grid 20x20", shapes: closets, graphs: [grid(20, 20)] })
  cases.push(Case { name: "closet ring 7 (impossible)", shapes: closets, graphs: [ring(7)] })
  cases
}

fn milliseconds(time: Duration) -> Text {
  (time.float_seconds() * 1000.0).to_fixed(2).pad_start(10)
}

fn run(case: Case) {
  var found = 0, preparing = List<Duration>(), arranging = List<Duration>()
  for seed in 0..seed_count {
    connections = case.graphs[seed % case.graphs.size]
    level = level_of(case.shapes, rooms_in(connections), connections)
    start = Clock.monotonic()
    planner = Planner.new(level)
    prepared = Clock.monotonic()
    found += {
      _ = planner.arrange(seed)
      1
    } catch _ {
      0
    }

    preparing.push(prepared - start)
    arranging.push(Clock.monotonic() - prepared)
  }

  preparing.sort()
  arranging.sort()
  times = [preparing[seed_count / 2], arranging[seed_count / 2], arranging[seed_count - 1]]
  share = "{found}/{seed_count}"
  Console.print("{case.name.pad_end(28)}{share.pad_start(6)}{times.map(milliseconds).join("")}")
}

fn main() {
  words = Env.args()
  Console.print("{"".pad_end(28)} found   prepare    median     worst (ms)")
  for case in cases() {
    if words.all(word => case.name.contains(word)) { run(case) }
  }
}
