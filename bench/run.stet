// Times a game's run: 20 levels, each prepared afresh and arranged for 10 seeds. It prints a digest
// of each level's answers, so that two builds can be compared. A number picks another game.

import rooms { Planner }
import ./digest { mix_floor }
import ./game

const seeds_per_level = 10

fn main() {
  game_seed = Env.args().first()?.to_int() else 1
  shapes = game.library(game_seed)
  var preparing = 0s, finding = 0s, failing = 0s
  for number in 0..game.level_count {
    level = game.level(shapes, number, game_seed)
    start = Clock.monotonic()
    planner = Planner.new(level)
    preparing += Clock.monotonic() - start

    var digest: u64 = 0, found = 0, obstacles = Set<Text>()
    for seed in 0..seeds_per_level {
      begun = Clock.monotonic()
      floor = planner.arrange(seed) catch stuck {
        failing += Clock.monotonic() - begun
        obstacles.add("{stuck}")
        continue
      }

      finding += Clock.monotonic() - begun
      found += 1
      digest = mix_floor(digest, floor)
    }

    Console.print("level {number}: {found} floors, {digest.hex(16)} {obstacles.keys().join("; ")}")
  }

  Log.line("preparing {preparing}, finding floors {finding}, giving up {failing}")
}
