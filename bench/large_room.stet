// Prepares a library of 200 ragged shapes, with and without one more that's past the limits of the
// faster route, and compares the time and the memory. It prints a digest of each level's floors.

import random
import rooms { Level, Planner, Point, Room, Shape }
import unix { Process }
import ./digest { mix_floor }
import ./levels { level_of, path }
import ./shapes { ragged, rectangle }

const room_count = 60

// Which rooms have the extra shape.
type Use = last_room | no_room

data Trial { name: Text, shape: Shape, use: Use }

// How many times the library's own time and memory a level may take.
table Use.limit(self) -> F64 {
  :no_room => 1.25
  else     => 2.0
}

fn library() -> Level {
  var rng = random.new(1)
  level_of(List.filled_by(200, _ => ragged(edit rng, 27, 10, rng.between(8, 24))), path(room_count))
}

// 70 by 20, with a door in each wall.
fn hall() -> Shape {
  is_floor = List.filled_by(70 * 20, i => 0 < i % 70 < 69 and 0 < i / 70 < 19)
  doors = [(30, 0), (0, 7), (69, 10), (35, 19)].map(((x, y)) => Point { x, y })
  Shape.from_mask(70, is_floor, doors, may_turn: true, may_mirror: true)
}

fn trials() -> List<Trial> {
  [
    Trial { name: "a hall", shape: hall(), use: :no_room },
    Trial { name: "a hall", shape: hall(), use: :last_room },
    Trial { name: "40 doors", shape: rectangle(12, 12, 1), use: :last_room },
  ]
}

fn Trial.added_to(self, library: Level) -> Level {
  var level = copy library
  extra = level.shapes.size
  level.shapes.push(@shape)
  match @use {
    :last_room => level.rooms[room_count - 1] = Room { shapes: [extra] }
    :no_room => {}
  }

  level
}

fn seconds_to_prepare(level: Level) -> F64 {
  given = copy level
  start = Clock.monotonic()
  planner = Planner.new(given)
  time = Clock.monotonic() - start
  if planner.level.rooms.size != room_count { panic("a planner keeps its level") }
  time.float_seconds()
}

fn digest_of(level: Level) -> Text {
  planner = Planner.new(copy level)
  var digest: u64 = 0
  for seed in 0..10 { digest = mix_floor(digest, planner.arrange(seed)) }

  digest.hex(16)
}

fn peak_memory() -> F64 {
  :ok(_, _, peak) = Process.resource_usage() else panic("a process can measure itself")
  F64(peak)
}

fn main() -> u8 {
  plain = library()
  Console.print("the library: {digest_of(plain)}")

  // The peak never falls, so once a level has taken too much, the later ones seem to as well.
  usual_memory = peak_memory()
  var status: u8 = 0
  for trial in trials() {
    var usual_seconds = seconds_to_prepare(plain)
    level = trial.added_to(plain)
    Console.print("{trial.name}, in {trial.use}: {digest_of(level)}")

    // A busy machine can spoil some runs, but slow code is slow every time.
    var seconds = F64.infinity()
    for _ in 0..10 {
      usual_seconds = min(usual_seconds, seconds_to_prepare(plain))
      seconds = min(seconds, seconds_to_prepare(level))
      if seconds <= trial.use.limit() * usual_seconds { break }
    }

    (time, memory) = (seconds / usual_seconds, peak_memory() / usual_memory)
    Log.line("{trial.name}, in {trial.use}: time {time.to_fixed(2)}, memory {memory.to_fixed(2)}")
    if max(time, memory) > trial.use.limit() { status = 1 }
  }

  status
}
