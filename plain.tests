// The planner as it was before it was tuned, which does each thing in the obvious way. It defines
// the answer for each level, seed and effort, and the real one has to give the same.

import random
import ./bitmap { Bitmap }
import ./floor { Doorway, Floor, Placement }
import ./geometry { Area, Orientation, Point, origin }
import ./graph { Graph }
import ./level { Level, LevelError }
import ./model
import ./offsets { Layer }
import ./order { Step, steps_for, steps_on_site }
import ./pose { Pose, poses_of }
import ./samples { without_margin }
import ./seeds { stream_of }
import ./site { Pin }
import ./stuck { Stuck, explain, second_opinion }
import ./terrain { Places, Terrain }

pub type Planner { level: Level, catalog: Catalog, plot: Plot?, wings: List<List<Step>> }

pub fn Planner.new(take level: Level) -> Planner fails LevelError {
  catalog = Catalog.new(level)
  level.check_site()
  level.check_pins()
  plot = Plot.new(level, catalog)
  if level.entrance is some(room) and level.rooms.get(room) is none { fail :unknown_entrance(room) }
  graph = Graph.new(catalog.neighbors, level.pins.map(pin => pin.room))
  wings = if plot is none { steps_for(graph) } else { steps_on_site(graph) }
  Planner { level, catalog, plot, wings }
}

// Returns the floor, and the effort that it took.
pub fn Planner.arrange(self, seed: i128, max_effort: Int) -> (Floor, Int) fails Stuck {
  var spots = List<Spot?>.filled(@level.rooms.size, none), effort = 0
  for index, steps in @wings {
    var search = Search.new(@catalog, @plot, steps, stream_of(seed, index + 1), max_effort - effort)
    found = search.run() catch stuck {
      room = steps[search.furthest_failure.1].room
      fail second_opinion(
        @catalog.neighbors,
        room,
        stuck,
        @plot is not none,
        max_effort,
        (alone, limit) => {
          var trial = Search.new(@catalog, none, alone, stream_of(seed, 1), limit)
          _ = trial.run() catch _ { return none }
          trial.effort
        },
      )
    }

    for step, spot in found { spots[steps[step].room] = spot }
    effort += search.effort
  }

  var rng = stream_of(seed, 0), width = 0, height = 0
  var placed = spots.map(spot => spot else panic("every room is in a wing"))
  var rooms = List.filled_by(placed.size, room => @placement(room, placed[room], edit rng))
  for steps in @wings {
    if @plot is not none { break }
    bounds = Area.around(steps, step => rooms[step.room].area)
    shift = Point { x: width, y: 0 }.minus(bounds.corner())
    for step in steps {
      rooms[step.room].area = rooms[step.room].area.moved(shift)
      placed[step.room].corner = placed[step.room].corner.plus(shift)
    }

    width += bounds.width()
    height = max(height, bounds.height())
  }

  if @level.site is some(site) { (width, height) = (site.width, site.height) }

  doorways = @level.connections.map(((from, to)) => @doorway(placed[from], placed[to], edit rng))
  sealed = Floor { width, height, rooms, doorways }
  (Floor { ..sealed, front_door: model.front_door(@level, sealed) }, effort)
}

fn Planner.placement(self, room: Int, spot: Spot, edit rng: random.Rng) -> Placement {
  pose = @catalog.poses[spot.pose]
  orientations = pose.orientations.filter(orientation => {
    pin = @level.pins.first_where(pin => pin.room == room) else return true
    pinned_point(@level, pin, pose, orientation).plus(spot.corner) == pin.at
  })

  orientation = rng.choice(orientations) else panic("a pose has an orientation")
  laid(@level, pose, orientation, spot.corner)
}

// The search has only the cropped drawings. This lays the whole one where its walls match.
fn laid(level: Level, pose: Pose, orientation: Orientation, corner: Point) -> Placement {
  shape = level.shapes[pose.shape]
  walls = Area.around(shape.points_where(tile => tile != :outside), at => {
    Area.sized(orientation.apply(at, shape.width, shape.height), 1, 1)
  })

  (width, height) = orientation.size(shape.width, shape.height)
  area = Area.sized(corner.minus(walls.corner()), width, height)
  Placement { shape: pose.shape, orientation, area }
}

// Where a pin's point is, from the corner of the walls.
fn pinned_point(level: Level, pin: Pin, pose: Pose, orientation: Orientation) -> Point {
  point = pin.points.get(pose.shape) else panic("the pin has been checked")
  laid(level, pose, orientation, origin).locate(point)
}

// `pinned` has every spot at which a pinned room is on open tiles, with its point on its tile.
type Plot {
  terrain: Terrain,
  places: List<Places>,
  pinned: Map<Int, List<Spot>>,
  choices: List<List<Int>> = [],
}

fn Plot.new(level: Level, catalog: Catalog) -> Plot? fails LevelError {
  site = try level.site
  terrain = Terrain.new(site.width, site.height, site.blocked)
  places = catalog.poses.map(pose => Places.new(terrain, pose))
  var plot = Plot { terrain, places, pinned: Map() }, effort = 0
  for pin in level.pins {
    edit spots = plot.pinned.get_or_insert(pin.room, [])
    for number, pose in catalog.poses {
      if not catalog.choices[pin.room].has(pose.shape) { continue }
      for orientation in pose.orientations {
        corner = pin.at.minus(pinned_point(level, pin, pose, orientation))
        if plot.terrain.holds(pose, corner, edit effort) {
          spots.push_unique(Spot { pose: number, corner })
        }
      }
    }
  }

  for room, shapes in catalog.choices {
    poses = plot.pinned.get(room).map(spots => spots.map(spot => spot.pose))
      else range_of(catalog.poses.size).filter(pose => not plot.places[pose].is_empty())
    fitting = shapes.filter(shape => poses.any(pose => catalog.poses[pose].shape == shape))
    if fitting.is_empty() { fail :no_place(room) }
    plot.choices.push(fitting)
  }

  plot
}

fn range_of(size: Size) -> List<Int> { List.filled_by(size, i => Int(i)) }

fn Planner.doorway(self, from: Spot, to: Spot, edit rng: random.Rng) -> Doorway {
  offset = to.corner.minus(from.corner)
  doors = @catalog.poses[from.pose].doors_meeting(@catalog.poses[to.pose], offset)
  door = rng.choice(doors) else panic("connected rooms are placed where their doors meet")
  Doorway { at: door.at.plus(from.corner), facing: door.facing }
}

type Catalog {
  neighbors: List<List<Int>>,
  choices: List<List<Int>>,

  poses: List<Pose>,
  first_pose: List<Int>,

  joins: List<Bitmap>,
  sections: Map<(Int, Int), Section>,
}

data Section { start: Int, has_join: Bool }

fn Catalog.new(level: Level) -> Catalog fails LevelError {
  neighbors = level.neighbors()
  var choices = List<List<Int>>()
  for room, others in neighbors { choices.push(level.usable_shapes(room, others.size)) }

  var poses = List<Pose>(), first_pose: List<Int> = [0]
  for index, shape in level.shapes {
    poses.append(poses_of(without_margin(shape), index))
    first_pose.push(poses.size)
  }

  var catalog = Catalog {
    neighbors,
    choices: copy choices,
    poses,
    first_pose,
    joins: [],
    sections: Map(),
  }

  var done = Set<(List<Int>, List<Int>)>()
  for connection, (a, b) in level.connections {
    if not done.add((choices[a], choices[b])) { continue }
    var can_join = false
    for first in choices[a] {
      for second in choices[b] {
        if catalog.add_sections(first, second) { can_join = true }
      }
    }

    if not can_join { fail :doors_never_meet(connection) }
  }

  catalog
}

fn Catalog.pose_count(self, shape: Int) -> Int { @first_pose[shape + 1] - @first_pose[shape] }

fn Catalog.join_row(self, pose: Int, shape: Int) -> Int {
  from = @poses[pose].shape
  section = @sections.get((from, shape)) else panic("no connection brings these shapes together")
  section.start + (pose - @first_pose[from]) * @pose_count(shape)
}

fn Catalog.add_sections(edit self, first: Int, second: Int) -> Bool {
  if @sections.get((first, second)) is some(section) { return section.has_join }

  (rows, columns) = (@pose_count(first), @pose_count(second))
  var offsets = List<List<Point>>()
  for row in 0..rows {
    for column in 0..columns {
      pose = @poses[@first_pose[first] + row]
      offsets.push(pose.joining_offsets(@poses[@first_pose[second] + column]))
    }
  }

  has_join = offsets.any(points => not points.is_empty())
  @sections[(first, second)] = Section { start: @joins.size, has_join }
  for points in offsets { @joins.push(Bitmap.of(points)) }
  if first == second { return has_join }

  @sections[(second, first)] = Section { start: @joins.size, has_join }
  for column in 0..columns {
    for row in 0..rows {
      reversed = offsets[row * columns + column].map(offset => Point { x: -offset.x, y: -offset.y })
      @joins.push(Bitmap.of(reversed))
    }
  }

  has_join
}

// Adds the points that are in every layer to `found`, and returns the effort that it took.
pub fn intersect(bitmaps: [Bitmap], layers: [Layer], edit found: List<Point>) -> Int {
  var common = bitmaps[layers[0].bitmap].area.moved(layers[0].shift)
  for layer in layers[1..] {
    common = common.intersection(bitmaps[layer.bitmap].area.moved(layer.shift))
  }

  if common.is_empty() { return 0 }

  var effort = common.width().ceil_div(64) * common.height() / 4
  for x in common.left..common.right by 64 {
    for y in common.top..common.bottom {
      var bits = bitmaps[layers[0].bitmap].word_at(x - layers[0].shift.x, y - layers[0].shift.y)
      if bits == 0 { continue }
      effort += layers.size
      for layer in layers[1..] {
        bits &= bitmaps[layer.bitmap].word_at(x - layer.shift.x, y - layer.shift.y)
      }

      while bits != 0 {
        found.push(Point { x: x + bits.trailing_zeros(), y })
        bits &= bits - 1
      }
    }
  }

  effort
}

const max_refusals = 32

type Search {
  catalog: read Catalog,
  plot: read Plot?,
  choices: [List<Int>],
  widths: List<Int>,
  steps: [Step],
  board: Board,
  rng: random.Rng,

  effort: Int = 0,
  max_effort: Int,

  waiting: Heap<Int>,

  blame: Blame,

  unmet: Int = 0,

  refusals: Int = 0,

  furthest_failure: (Int, Int) = (0, 0),

  layers: List<Layer> = [],
  corners: List<Point> = [],
}

fn Search.new(
  catalog: Catalog,
  plot: read Plot?,
  steps: [Step],
  take rng: random.Rng,
  max_effort: Int,
) -> Search {
  choices = if plot is some(site) { site.choices[..] } else { catalog.choices[..] }
  widths = choices.map(shapes => {
    areas = shapes.map(shape => catalog.poses[catalog.first_pose[shape]].body.area)
    areas.sum(area => area.width() + area.height()) / (2 * areas.size)
  })

  Search {
    catalog,
    plot,
    choices,
    widths: copy widths,
    steps,
    board: Board.new(steps.size, steps.sum(step => widths[step.room]) / steps.size),
    rng,
    max_effort,
    blame: Blame.new(steps.size),
    waiting: Heap.of(List.filled_by(steps.size, step => Int(step)), is_earlier),
  }
}

fn is_earlier(a: Int, b: Int) -> Bool { a < b }

fn Search.run(edit self) -> List<Spot> fails Stuck {
  while @waiting.pop(is_earlier) is some(step) {
    if @insist(step) {
      @blame.note_progress(@steps.size - @waiting.size)
    } else {
      @waiting.push(step, is_earlier)
    }
  }

  List.filled_by(@steps.size, step => @board.spot(step) else panic("no step is waiting"))
}

fn Search.insist(edit self, step: Int) -> Bool fails Stuck {
  while @steps[step].anchors.all(anchor => @board.spot(anchor) is not none) {
    @blame.clear_suspects()
    @unmet = step
    if @place(step) { return true }

    if @waiting.unordered().all(other => other > step) {
      @furthest_failure = max(@furthest_failure, (step, @unmet))
    }

    if @effort >= @max_effort {
      fail explain(@steps, @furthest_failure.0, @furthest_failure.1)
    }

    @blame_anchors(step)
    if @blame.choose(@steps, @board, edit @rng, edit @effort) is some(culprit) {
      @take_back(culprit)
    }
  }

  false
}

fn Search.place(edit self, step: Int) -> Bool {
  guide = Guide.new(@catalog, @board, @steps[step], @widths[@steps[step].room], edit @rng)
  var shapes = copy @choices[@steps[step].room]
  var spots = List<Spot>(), strained = List<(Int, Spot)>()
  @rng.shuffle(edit shapes)
  @effort += 40 + 2 * shapes.size
  @refusals = 0
  for shape in shapes {
    spots.clear()
    _ = @any_candidate(step, shape, (edit _, spot) => {
      spots.push(spot)
      false
    })

    @rng.shuffle(edit spots)
    @effort += 8 * spots.size
    for spot in spots {
      if @should_stop() { return false }
      strain = guide.strain(spot.area(@catalog.poses).middle(), edit @rng)
      if strain > 0 { strained.push((strain, spot)) } else if @try_spot(step, spot) { return true }
    }
  }

  strained.sort_by_int(((strain, _)) => strain)
  strained.any(((_, spot)) => not @should_stop() and @try_spot(step, spot))
}

fn Search.should_stop(self) -> Bool { @effort >= @max_effort or @refusals >= max_refusals }

fn Search.any_candidate(
  edit self,
  step: Int,
  shape: Int,
  passes: fn(edit Search, Spot) -> Bool,
) -> Bool {
  @layers.clear()
  for anchor in @steps[step].anchors {
    spot = @board.spot(anchor) else continue
    @layers.push(Layer { bitmap: @catalog.join_row(spot.pose, shape), shift: spot.corner })
  }

  for pose in @catalog.first_pose[shape]..@catalog.first_pose[shape + 1] {
    @corners.clear()
    if @layers.is_empty() {
      @add_starts(@steps[step].room, pose)
    } else {
      @effort += 8 * @layers.size
        + intersect(@catalog.joins, @layers, edit @corners)
        + @corners.size
    }

    for index in 0..@corners.size {
      if passes(edit self, Spot { pose, corner: @corners[index] }) { return true }
    }

    for edit layer in @layers { layer.bitmap += 1 }
  }

  false
}

fn Search.add_starts(edit self, room: Int, pose: Int) {
  site = @plot
  plot = site else {
    @corners.push(origin)
    return
  }

  if plot.pinned.get(room) is some(spots) {
    @effort += 8
    @corners.extend(spots.filter(spot => spot.pose == pose).map(spot => spot.corner))
  } else {
    plot.places[pose].add_sample(plot.terrain, edit @rng, edit @effort, edit @corners)
  }
}

fn Search.try_spot(edit self, step: Int, spot: Spot) -> Bool {
  if not @is_clear(step, spot) { return false }
  @board.put(@catalog.poses, step, spot)
  for follower in @steps[step].followers {
    if @has_a_spot(follower) { continue }
    @unmet = max(@unmet, follower)
    @refusals += 1
    _ = @board.lift(@catalog.poses, step)
    @blame_anchors(follower)
    return false
  }

  true
}

fn Search.has_a_spot(edit self, step: Int) -> Bool {
  for shape in @choices[@steps[step].room] {
    if @any_candidate(step, shape, (edit search, spot) => search.is_clear(step, spot)) {
      return true
    }
  }

  false
}

fn Search.is_clear(edit self, step: Int, spot: Spot) -> Bool {
  site = @plot
  if site is some(plot) {
    if plot.pinned.get(@steps[step].room) is some(spots) {
      @effort += 8
      if not spots.has(spot) { return false }
    } else if not plot.terrain.holds(@catalog.poses[spot.pose], spot.corner, edit @effort) {
      return false
    }
  }

  blocker = @board.blocker(@catalog.poses, spot, edit @effort) else return true
  @blame.suspect(blocker)
  false
}

fn Search.blame_anchors(edit self, step: Int) {
  for anchor in @steps[step].anchors { @blame.suspect(anchor) }
}

fn Search.take_back(edit self, first: Int) {
  var steps: List<Int> = [first]
  while steps.pop() is some(step) {
    if not @board.lift(@catalog.poses, step) { continue }
    @effort += 20
    @waiting.push(step, is_earlier)
    steps.extend(@steps[step].followers)
  }
}

type Guide {
  tethers: List<Tether> = [],
  min_radius: Int = 0,
  center: Point = origin,
  jitter: Int = 0,
}

data Tether { goal: Point, length: Int }

fn Guide.new(
  catalog: Catalog,
  board: Board,
  step: Step,
  width: Int,
  edit rng: random.Rng,
) -> Guide {
  if rng.below(8) == 0 { return Guide {} }

  percent = rng.between(40, 100)
  var guide = Guide { jitter: width }
  for goal in step.goals {
    spot = board.spot(goal.step) else continue
    length = goal.hops * width * percent / 100
    guide.tethers.push(Tether { goal: spot.area(catalog.poses).middle(), length })
  }

  if step.anchors is [anchor] and board.spot(anchor) is some(spot) {
    guide.center = board.spot(step.root)?.corner else panic("a placed room's anchors are placed")
    guide.min_radius = spot.area(catalog.poses).middle().distance(guide.center)
  }

  guide
}

fn Guide.strain(self, middle: Point, edit rng: random.Rng) -> Int {
  var strain = @tethers.sum(tether => max(0, middle.distance(tether.goal) - tether.length))
  if strain == 0 { strain = max(0, @min_radius - middle.distance(@center)) }
  if strain == 0 { 0 } else { strain + rng.below(@jitter + 1) }
}

type Blame {
  suspects: List<Int> = [],
  is_suspect: List<Bool>,

  tries: Map<Int, Int> = Map(),
  most_placed: Int = 0,

  is_counted: List<Bool>,
}

const try_points = 4

const failure_load = 5

fn Blame.new(step_count: Size) -> Blame {
  Blame { is_suspect: List.filled(step_count, false), is_counted: List.filled(step_count, false) }
}

fn Blame.suspect(edit self, step: Int) {
  if not replace(edit @is_suspect[step], true) { @suspects.push(step) }
}

fn Blame.clear_suspects(edit self) {
  while @suspects.pop() is some(step) { @is_suspect[step] = false }
}

fn Blame.note_progress(edit self, placed_count: Int) {
  if placed_count <= @most_placed { return }
  @most_placed = placed_count
  @tries.clear()
}

fn Blame.choose(
  edit self,
  steps: [Step],
  board: Board,
  edit rng: random.Rng,
  edit effort: Int,
) -> Int? {
  var queue = Heap.of(@suspects.map(step => (step, 1)), is_later), previous = -1
  var chosen: Int? = none, least_cost = Int.max_value()
  while queue.pop(is_later) is some((step, least_load)) {
    effort += 16
    if replace(edit previous, step) == step or board.spot(step) is none { continue }

    points = try_points * (1 + (@tries.get(step) else 0)) + rng.below(2 * try_points)
    too_heavy = least_cost.ceil_div(points) - failure_load
    var load = least_load
    if load < too_heavy {
      load = @load(steps, board, step, too_heavy)
      effort += 4 * load
      if load < too_heavy {
        (chosen, least_cost) = (step, (load + failure_load) * points)
      }
    }

    if (load + failure_load) * try_points >= least_cost { continue }
    for anchor in steps[step].anchors { queue.push((anchor, load + 1), is_later) }
  }

  @tries.increment(try chosen)
  chosen
}

fn is_later(a: (Int, Int), b: (Int, Int)) -> Bool { a > b }

fn Blame.load(edit self, steps: [Step], board: Board, first: Int, limit: Int) -> Int {
  var counted: List<Int> = [first], at = 0
  while at < counted.size < limit {
    for follower in steps[counted[at]].followers {
      if board.spot(follower) is none or replace(edit @is_counted[follower], true) { continue }
      counted.push(follower)
    }

    at += 1
  }

  for step in counted { @is_counted[step] = false }

  counted.size
}

data Spot { pose: Int, corner: Point }

type Board { spots: List<Spot?>, cells: List<List<Entry>>, grid_bits: Int, cell_bits: Int }

data Entry { step: Int, spot: Spot, area: Area }

fn Board.new(step_count: Size, room_width: Size) -> Board {
  grid_bits = u64(step_count).isqrt().bit_width()
  Board {
    spots: List.filled(step_count, none),
    cells: List.filled(1 << (2 * grid_bits), List<Entry>()),
    grid_bits,
    cell_bits: u64(room_width).bit_width(),
  }
}

fn Board.spot(self, step: Int) -> Spot? { @spots[step] }

fn Board.put(edit self, poses: [Pose], step: Int, spot: Spot) {
  require @spots[step] is none

  @spots[step] = spot
  area = spot.area(poses)
  span = @span(area)
  for y in span.top..span.bottom {
    for x in span.left..span.right { @cells[@cell(x, y)].push(Entry { step, spot, area }) }
  }
}

fn Board.lift(edit self, poses: [Pose], step: Int) -> Bool {
  spot = @spots[step].take() else return false
  span = @span(spot.area(poses))
  for y in span.top..span.bottom {
    for x in span.left..span.right { @cells[@cell(x, y)].retain(entry => entry.step != step) }
  }

  true
}

fn Board.blocker(self, poses: [Pose], spot: Spot, edit effort: Int) -> Int? {
  pose = poses[spot.pose]
  area = spot.area(poses)
  span = @span(area)
  for y in span.top..span.bottom {
    for x in span.left..span.right {
      entries = @cells[@cell(x, y)]
      effort += 1 + entries.size
      for entry in entries {
        common = area.intersection(entry.area)

        if (common.width() <= 1) | (common.height() <= 1) { continue }
        effort += common.width().ceil_div(64) * common.height()
        if pose.overlaps(poses[entry.spot.pose], entry.spot.corner.minus(spot.corner)) {
          return entry.step
        }
      }
    }
  }

  none
}

fn Spot.area(self, poses: [Pose]) -> Area { poses[@pose].body.area.moved(@corner) }

fn Board.span(self, area: Area) -> Area {
  (left, top) = (area.left >> @cell_bits, area.top >> @cell_bits)
  Area {
    left,
    top,
    right: min(((area.right - 1) >> @cell_bits) + 1, left + (1 << @grid_bits)),
    bottom: min(((area.bottom - 1) >> @cell_bits) + 1, top + (1 << @grid_bits)),
  }
}

fn Board.cell(self, x: Int, y: Int) -> Int {
  wrap = (1 << @grid_bits) - 1
  ((y & wrap) << @grid_bits) | (x & wrap)
}
