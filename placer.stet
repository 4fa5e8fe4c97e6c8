// Finds a spot for one room. Its candidates are the intersection of the bitmaps of its placed
// neighbors, and it takes the first that overlaps nothing, and leaves each later neighbor a spot.
// On the way, it notes which rooms were to blame for the others.

import random
import ./anchors { Anchors }
import ./atlas { Anchor, Atlas }
import ./blame { Blame }
import ./board { Board }
import ./bridges { set_of }
import ./budget { Budget }
import ./catalog { Catalog, Menu }
import ./charges
import ./geometry { Point, origin }
import ./guide { Guide, Strains }
import ./lineup { Lineup }
import ./order { Step }
import ./plot { Plot }
import ./pose { Spot }
import ./route { Route, route_for }
import ./span { Meeting, Span, are_out_of_reach }
import ./survey { Survey }

// Each refusal means trying all of a follower's poses. After this many, the fault is probably in an
// earlier room, and the candidates that were skipped get their chance on another try.
const max_refusals = 32

pub type Placer {
  catalog: read Catalog,
  plot: read Plot?,
  menu: read Menu,
  steps: [Step],

  // The search uses these too, when it takes rooms back.
  pub board: Board,
  pub rng: random.Rng,
  pub budget: Budget,
  pub blame: Blame,

  // The latest step that had nowhere to go: the current one, or a follower that it had to suit.
  pub readonly unmet: Int = 0,

  // How many of the current step's candidates have left a follower with nowhere to go.
  refusals: Int = 0,

  // These are kept only to save allocating them for each room.
  lineup: Lineup,
  lookahead: Survey,
  meeting: Meeting = Meeting.new(),
  meeting_ahead: Meeting = Meeting.new(),
  anchors: Anchors = Anchors.new(),
  corners: List<Point> = [],
  spots: List<Spot> = [],
}

pub fn Placer.new(
  catalog: Catalog,
  plot: read Plot?,
  steps: [Step],
  take rng: random.Rng,
  max_effort: Int,
) -> Placer {
  menu = if plot is some(site) { site.menu } else { catalog.menu }
  Placer {
    catalog,
    plot,
    menu,
    steps,
    board: Board.new(steps.size, steps.sum(step => menu.widths[step.room]) / steps.size),
    rng,
    budget: Budget.new(catalog.atlas, menu.choices, max_effort),
    blame: Blame.new(steps.size),
    lineup: Lineup.new(steps.size),
    lookahead: Survey.new(steps.size),
  }
}

// Tries a step's candidates, and returns whether one was put on the board. Those that suit the
// guide are tried as they come, in a random order, and then the others, starting with the least
// strained. Each shape is as likely as another to come first, however many poses or doors it has.
pub fn Placer.place(edit self, step: Int) -> Bool {
  @blame.clear_suspects()
  (@unmet, @refusals) = (step, 0)

  (catalog, menu) = (@catalog, @menu)
  room = @steps[step].room
  guide = Guide.new(catalog.poses, @board, @steps[step], menu.widths[room], edit @rng)
  var shapes = copy menu.choices[room]
  @rng.shuffle(edit shapes)
  @budget.effort += charges.placing + charges.shuffled_shape * shapes.size
  atlas = catalog.atlas
  route = @route(step)
  if route is :survey(anchor)
      and @lineup.survey.look_around(atlas, @board, anchor, shapes, menu.summaries[room])
      and guide.seen_from(@lineup.survey.origin) is some(strains) {
    is_placed = @place_in_bulk(atlas, anchor, step, shapes, strains, u8(guide.jitter))
    (effort, rooms) = @lineup.tally()
    @budget.effort += effort
    @lineup.survey.each_step(rooms, blocker => @blame.suspect(blocker))
    return is_placed
  }

  @place_one_by_one(step, route, shapes, guide)
}

fn Placer.place_one_by_one(
  edit self,
  step: Int,
  route: Route,
  shapes: [Int],
  guide: Guide,
) -> Bool {
  (catalog, menu) = (@catalog, @menu)
  room = @steps[step].room
  atlas = catalog.atlas
  var between: Span? = none
  if route is :span(first, second) {
    span = Span.new(first, second)
    @meeting.start(atlas, span, shapes, menu.summaries[room], @can_afford_shortcut())
    between = span
  }

  var spots = List<Spot>(), strained = List<(Int, Spot)>()
  for shape in shapes {
    spots.clear()
    if between is some(span) {
      @meeting.list(atlas, span, shape, edit spots)
      @budget.effort += span.effort(atlas, [shape]) + charges.found_offset * spots.size
    } else {
      _ = @any_candidate(step, shape, (edit _, spot) => {
        spots.push(spot)
        false
      })
    }

    @rng.shuffle(edit spots)
    @budget.effort += charges.shuffled_spot * spots.size
    for spot in spots {
      if @should_stop() { return false }
      strain = guide.strain(spot.area(@catalog.poses).middle(), edit @rng)
      if strain > 0 { strained.push((strain, spot)) } else if @try_spot(step, spot) { return true }
    }
  }

  strained.sort_by_int(((strain, _)) => strain)
  strained.any(((_, spot)) => not @should_stop() and @try_spot(step, spot))
}

// Does the same as `place_one_by_one`, down to the random numbers that it uses. The effort of
// testing the spots is left in the lineup.
fn Placer.place_in_bulk(
  edit self,
  atlas: Atlas,
  anchor: Anchor,
  step: Int,
  shapes: [Int],
  strains: Strains,
  jitter: u8,
) -> Bool {
  @lineup.clear()
  for _ in shapes {
    if @lineup.add(atlas, anchor, shapes, strains, edit @rng, edit @budget.effort) == 0 { continue }
    if @should_stop() { return false }
    while @lineup.next_easy(jitter, edit @rng) {
      if @is_spent_in_lineup() { return false }
      if @try_clear_spot(step, @lineup.current(atlas, anchor, shapes)) { return true }
      if @should_stop() and @lineup.has_spots_left() { return false }
    }
  }

  if @should_stop() { return false }

  @lineup.sort_strained()
  while @lineup.next_strained() {
    if @is_spent_in_lineup() { return false }
    if @try_clear_spot(step, @lineup.current(atlas, anchor, shapes)) { return true }
    if @should_stop() { return false }
  }

  false
}

// Whether the effort ran out before the turn of the lineup's current spot. The spots that came
// before it are only added up when they could make the difference.
fn Placer.is_spent_in_lineup(edit self) -> Bool {
  @budget.is_spent(@lineup.most_effort()) and @budget.is_spent(@lineup.effort_before_current())
}

fn Placer.should_stop(edit self) -> Bool { @refusals >= max_refusals or @budget.is_spent() }

// A survey knows only of rooms, so it's no use on a site.
inline fn Placer.route(self, step: Int) -> Route {
  may_survey = @plot is none and @can_afford_shortcut()
  summary = @menu.summaries[@steps[step].room]
  route_for(@catalog.atlas, @board, @steps[step].anchors, summary, may_survey)
}

// A shortcut does its work up front, but is charged only as far as the plain search would have
// looked, which may be one spot. So shortcuts are passed over while their work is ahead of the
// effort. That keeps the limit on effort a limit on time, and never changes an answer.
inline fn Placer.can_afford_shortcut(self) -> Bool {
  work = @meeting.work + @meeting_ahead.work + @lookahead.work + @lineup.survey.work
  work <= @budget.at_most()
}

// Goes through the spots at which a shape joins all of a step's placed anchors, until one passes a
// test.
fn Placer.any_candidate(
  edit self,
  step: Int,
  shape: Int,
  passes: fn(edit Placer, Spot) -> Bool,
) -> Bool {
  catalog = @catalog
  @anchors.gather(catalog, @board, @steps[step].anchors, shape)
  is_alone = @anchors.count() == 0
  for pose in catalog.first_pose[shape]..catalog.first_pose[shape + 1] {
    @corners.clear()
    if is_alone {
      @add_starts(@steps[step].room, pose)
    } else {
      @budget.effort += @anchors.intersect(catalog, pose, edit @corners)
    }

    for index in 0..@corners.size {
      if passes(edit self, Spot { pose, corner: @corners[index] }) { return true }
    }
  }

  false
}

// Adds the corners to try for a room that has no neighbor to join. With no site, one is as good as
// another.
inline fn Placer.add_starts(edit self, room: Int, pose: Int) {
  plot = @plot
  if plot is some(site) {
    site.add_starts(room, pose, edit @rng, edit @budget.effort, edit @corners)
  } else {
    @corners.push(origin)
  }
}

// Puts a room at a spot, unless it would overlap another, or leave a neighbor with nowhere to go.
fn Placer.try_spot(edit self, step: Int, spot: Spot) -> Bool {
  @is_clear(@steps[step].room, spot) and @try_clear_spot(step, spot)
}

fn Placer.try_clear_spot(edit self, step: Int, spot: Spot) -> Bool {
  @board.put(@catalog.poses, step, spot)
  for follower in @steps[step].followers {
    if @has_a_spot(follower) { continue }
    @unmet = max(@unmet, follower)
    @refusals += 1
    _ = @board.lift(step)
    @blame_anchors(follower)
    return false
  }

  true
}

fn Placer.has_a_spot(edit self, step: Int) -> Bool {
  (catalog, menu) = (@catalog, @menu)
  room = @steps[step].room
  atlas = catalog.atlas
  route = @route(step)
  if route is :survey(anchor)
      and @lookahead.look_around(atlas, @board, anchor, menu.choices[room], menu.summaries[room]) {
    var rooms: u64 = 0
    is_found =
      @lookahead.has_clear_spot(atlas, anchor, menu.choices[room], edit @budget.effort, edit rooms)
    @lookahead.each_step(rooms, blocker => @blame.suspect(blocker))
    return is_found
  }

  if route is :span(first, second) { return @has_spot_between(atlas, first, second, room) }

  for shape in menu.choices[room] {
    if @any_candidate(step, shape, (edit placer, spot) => placer.is_clear(room, spot)) {
      return true
    }
  }

  false
}

fn Placer.has_spot_between(
  edit self,
  atlas: Atlas,
  first: Anchor,
  second: Anchor,
  room: Int,
) -> Bool {
  menu = @menu

  // Each pose is still charged for a look at each anchor's bitmap.
  if are_out_of_reach(atlas, first, second, menu.summaries[room].reach) {
    @budget.effort += 2 * charges.bitmap_look * menu.summaries[room].pose_count
    return false
  }

  shapes = menu.choices[room]
  span = Span.new(first, second)
  @meeting_ahead.start(atlas, span, shapes, menu.summaries[room], @can_afford_shortcut())
  for index, shape in shapes {
    if @meeting_ahead.shapes == 0 { break }
    if (@meeting_ahead.shapes & set_of(shape)) == 0 { continue }
    @spots.clear()
    @meeting_ahead.list(atlas, span, shape, edit @spots)
    for at in 0..@spots.size {
      spot = @spots[at]
      if not @is_clear(room, spot) { continue }
      @budget.effort += span.effort(atlas, shapes[..index])
        + span.effort(atlas, [shape], last_pose: atlas.poses[spot.pose].number)
        + charges.found_offset * @spots.count(other => other.pose <= spot.pose)
      return true
    }

    @budget.effort += charges.found_offset * @spots.size
  }

  @budget.owe(first, second, room)
  false
}

fn Placer.is_clear(edit self, room: Int, spot: Spot) -> Bool {
  (catalog, plot) = (@catalog, @plot)

  // The site comes first, so that no room is blamed for a spot that's no use anyway.
  if plot is some(site) and not site.allows(catalog.poses, room, spot, edit @budget.effort) {
    return false
  }

  blocker = @board.blocker(catalog.poses, spot, edit @budget.effort, (other, offset) => {
    catalog.overlaps(spot.pose, other, offset)
  })

  @blame.suspect(blocker else return true)
  false
}

pub fn Placer.blame_anchors(edit self, step: Int) {
  for anchor in @steps[step].anchors { @blame.suspect(anchor) }
}
