// A game's library of 60 shapes, and the 20 levels that share it.

import random
import rooms { Area, Level, Point, Room, Shape }
import ./levels { Connections }
import ./shapes { tiles_in }

pub const level_count = 20

type Outline = rectangle | ell | tee | cross | corridor

const shape_count = 60

fn outline_of(shape: Int) -> Outline { Outline.all[shape % 5] }

// The rooms of one loop that can't be closed, in each of two levels. The rectangles' doors lie on a
// checkerboard, which has no odd loops. The corridors lead straight on, and never turn back.
table trap_in(level: Int) -> Outline? {
  6    => :rectangle
  13   => :corridor
  else => none
}

pub fn library(seed: Int) -> List<Shape> {
  var rng = random.new(seed)
  List.filled_by(shape_count, i => shape(outline_of(i), is_free: i % 5 != i / 5 % 5, edit rng))
}

fn shape(outline: Outline, is_free: Bool, edit rng: random.Rng) -> Shape {
  (width, height) = match outline {
    :rectangle => (3 + 4 * rng.between(1, 6), 3 + 4 * rng.between(1, 6))
    :corridor => (rng.between(10, 30), 5)
    else => (rng.between(9, 30), rng.between(9, 30))
  }

  bars = bars_of(outline, width, height, edit rng)
  tiles = tiles_in(width, height)
  is_floor = tiles.map(at => bars.any(bar => bar.has(at)))
  places = tiles.filter(at => match outline {
    :rectangle => is_on_checkerboard(at, width, height)
    :corridor => (at.x == 0 or at.x == width - 1) and 1 <= at.y <= 2
    else => is_beside_one(bars, at)
  })

  doors = rng.sample(places, rng.between(4, 16))
  Shape.from_mask(width, is_floor, doors, may_turn: is_free, may_mirror: is_free)
}

// Returns the one or two rectangles that make up a shape's floor.
fn bars_of(outline: Outline, width: Int, height: Int, edit rng: random.Rng) -> List<Area> {
  whole = Area { left: 1, top: 1, right: width - 1, bottom: height - 1 }
  if outline is :rectangle | :corridor { return [whole] }

  (thickness, depth) = (rng.between(3, width / 2 - 1), rng.between(3, height / 2 - 1))
  left = if outline == :ell { 1 } else { (width - thickness) / 2 }
  top = if outline == :cross { (height - depth) / 2 } else { 1 }
  [Area { ..whole, left, right: left + thickness }, Area { ..whole, top, bottom: top + depth }]
}

// Whether this is a tile of straight wall, with floor behind it and none beside it.
fn is_beside_one(bars: [Area], at: Point) -> Bool {
  steps = [(0, 0), (1, 0), (-1, 0), (0, 1), (0, -1)]
  floors = steps.map(((x, y)) => bars.any(bar => bar.has(at.plus(Point { x, y }))))
  not floors[0] and floors.count(is_floor => is_floor) == 1
}

fn is_on_checkerboard(at: Point, width: Int, height: Int) -> Bool {
  (x, y) = ((at.x - width / 2).abs(), (at.y - height / 2).abs())
  (x == width / 2) != (y == height / 2) and (x + y) % 4 == 1
}

// Returns a level with a loop for every ten rooms, each joined to the loop before, and the other
// rooms in short branches.
pub fn level(shapes: [Shape], number: Int, seed: Int) -> Level {
  var rng = random.stream(seed, number), plan = Plan {}
  room_count = rng.between(80, 150)
  trap = trap_in(number)
  trapped_loop = if trap is none { -1 } else { rng.between(1, room_count / 10 - 1) }
  for index in 0..room_count / 10 {
    if index != trapped_loop {
      plan.add_loop(rng.between(4, 8), none, edit rng)
    } else {
      plan.add_loop(if trap == :rectangle { 5 } else { 6 }, trap, edit rng)
    }
  }

  in_loops = plan.rooms.size
  while plan.rooms.size < room_count {
    var last = plan.room_with_spare_door(0, in_loops, edit rng)
    for _ in 0..min(rng.between(1, 3), room_count - plan.rooms.size) {
      next = plan.add_room(none, edit rng)
      plan.connect(last, next)
      last = next
    }
  }

  Level { shapes, rooms: plan.rooms, connections: plan.connections }
}

type Plan {
  rooms: List<Room> = [],
  connections: Connections = [],
  spare_doors: List<Int> = [],
  latest_loop: Int = 0,
}

// Adds a room with a choice of 10 to 30 shapes, which all have this outline if one is given.
fn Plan.add_room(edit self, only: Outline?, edit rng: random.Rng) -> Int {
  all = List.filled_by(shape_count, shape => Int(shape))
  allowed = all.filter(shape => only is none or only == outline_of(shape))
  @rooms.push(Room { shapes: rng.sample(allowed, rng.between(10, 30)) })
  @spare_doors.push(if only == :corridor { 2 } else { 4 })
  @rooms.size - 1
}

fn Plan.add_loop(edit self, size: Int, only: Outline?, edit rng: random.Rng) {
  // A corridor has no use for a third door, so the way into its loop is a rectangle.
  first = @add_room(only.map(_ => Outline.rectangle), edit rng)
  if first > 0 {
    @connect(@room_with_spare_door(@latest_loop, first, edit rng), first)
  }

  @latest_loop = first
  for room in first..first + size - 1 { @connect(room, @add_room(only, edit rng)) }
  @connect(first + size - 1, first)
}

fn Plan.connect(edit self, a: Int, b: Int) {
  @connections.push((a, b))
  @spare_doors[a] -= 1
  @spare_doors[b] -= 1
}

fn Plan.room_with_spare_door(self, first: Int, end: Int, edit rng: random.Rng) -> Int {
  loop {
    room = rng.between(first, end - 1)
    if @spare_doors[room] > 0 { return room }
  }
}
