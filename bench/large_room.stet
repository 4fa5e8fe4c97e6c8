// Prepares a library of 200 ragged shapes, with and without one more that's past the limits of the
// faster route, and compares the time and the memory. It prints a digest of each level's floors.

import random
import rooms { Level, Planner, Point, Room, Shape }
import unix { Process }
import ./digest { mix_floor }
import ./levels { level_of, path }
import ./shapes { hall, ragged, spaced_hall }

const room_count = 60

// Which rooms have the extra shape. The others can have any of the library's.
type Use = no_room | last_room | middle_room | every_room

data Trial { name: Text, shapes: List<Shape>, use: Use }

// How many times the library's own time and memory a level may take.
table Use.limit(self) -> F64 {
  :no_room => 1.25
  else     => 2.0
}

fn library() -> Level {
  var rng = random.new(1)
  shapes = List.filled_by(200, _ => ragged(edit rng, 27, 10, rng.between(8, 24)))
  level_of(shapes, room_count, path(room_count))
}

// Those that no room has come first, since their limit is the lowest.
fn trials() -> List<Trial> {
  var rng = random.new(2)
  var trials: List<Trial> = [
    Trial { name: "a field", shapes: [spaced_hall(1000, 999, 16)], use: :no_room },
    Trial { name: "3,000 more", shapes: List.filled(3000, spaced_hall(9, 8, 4)), use: :no_room },
  ]

  // Each is too wide, too tall or too full of doors, and the ragged ones have all eight poses.
  one_in_each_wall = [(30, 0), (0, 7), (69, 10), (35, 19)].map(((x, y)) => Point { x, y })
  extras = [
    ("a hall", hall(70, 20, one_in_each_wall)),
    ("40 doors", spaced_hall(12, 12, 1)),
    ("a tower", spaced_hall(9, 65, 8)),
    ("a hall with 172 doors", spaced_hall(70, 20, 1)),
    ("a cavern", ragged(edit rng, 110, 40, 24)),
    ("a cave with 60 doors", ragged(edit rng, 40, 20, 60)),
  ]

  for use in Use.all {
    for (name, shape) in extras { trials.push(Trial { name, shapes: [shape], use }) }
  }

  trials
}

fn Trial.added_to(self, library: Level) -> Level {
  var level = copy library
  extra = level.shapes.size
  level.shapes.extend(@shapes)
  match @use {
    :last_room => level.rooms[room_count - 1] = Room { shapes: [extra] }
    :middle_room => level.rooms[room_count / 2] = Room { shapes: [extra] }
    :every_room => for edit room in level.rooms { room.shapes.push(extra) }
    :no_room => {}
  }

  level
}

fn seconds_to_prepare(level: Level) -> F64 {
  given = copy level
  start = Clock.monotonic()
  planner = Planner.new(given)
  time = Clock.monotonic() - start
  if planner.level.rooms.size != room_count { panic("a planner keeps its level") }
  time.float_seconds()
}

fn digest_of(level: Level) -> Text {
  planner = Planner.new(copy level)
  var digest: u64 = 0
  for seed in 0..10 { digest = mix_floor(digest, planner.arrange(seed)) }

  digest.hex(16)
}

fn peak_memory() -> F64 {
  :ok(_, _, peak) = Process.resource_usage() else panic("a process can measure itself")
  F64(peak)
}

fn main() -> u8 {
  plain = library()
  Console.print("the library: {digest_of(plain)}")

  // The peak never falls, so the first level that takes too much ends the run. It also creeps up
  // over a process's first few planners, whatever their levels.
  all = trials()
  for _ in 0..5 { _ = seconds_to_prepare(plain) }

  usual_memory = peak_memory()
  for trial in all {
    var usual_seconds = seconds_to_prepare(plain)
    level = trial.added_to(plain)
    Console.print("{trial.name}, in {trial.use}: {digest_of(level)}")

    // A busy machine can spoil some runs, but slow code is slow every time.
    var seconds = F64.infinity()
    for _ in 0..10 {
      usual_seconds = min(usual_seconds, seconds_to_prepare(plain))
      seconds = min(seconds, seconds_to_prepare(level))
      if seconds <= trial.use.limit() * usual_seconds { break }
    }

    (time, memory) = (seconds / usual_seconds, peak_memory() / usual_memory)
    Log.line("{trial.name}, in {trial.use}: time {time.to_fixed(2)}, memory {memory.to_fixed(2)}")
    if max(time, memory) > trial.use.limit() { return 1 }
  }

  0
}
