// What each piece of a search's work is charged, in units of effort. A unit is a few nanoseconds'
// work for the plain search in plain.tests, so a limit on effort doesn't depend on the machine.
//
// A shortcut has to be charged just what the plain search would be, or it would give up somewhere
// else. So the charges that have to agree are those that use the same name here, and two that only
// have the same number are unrelated. Changing any of them changes which seeds find a floor.
// plain.tests has its own copy of the search's numbers, and same.tests compares the two.

import ./geometry { Area }

// Starting to place a room, and shuffling each of its shapes and each of their spots.
pub const placing = 40
pub const shuffled_shape = 2
pub const shuffled_spot = 8

// Intersecting the anchors' bitmaps for one pose. For each anchor, there's a look at its bitmap,
// and a charge for each word that has a bit set in the first anchor's. Then there's the scan of the
// area that they have in common, and each offset that's found.
pub const bitmap_look = 8
pub const set_word = 1
pub const found_offset = 1

// Most words of a bitmap are empty, so a scan gets through this many for each unit.
pub const words_per_unit = 4

pub inline fn scan(area: Area) -> Int { words_in(area) / words_per_unit }

// The scan and the set words, which are the parts that depend on the bitmaps.
pub inline fn intersection(common: Area, anchor_count: Int, set_word_count: Int) -> Int {
  scan(common) + set_word * anchor_count * set_word_count
}

// Opening a cell of the board that lists this many rooms.
pub inline fn board_cell(room_count: Int) -> Int { 1 + room_count }

// Comparing a room's tiles with another room's, or with the blocked ones, in their common area.
pub inline fn comparison(common: Area) -> Int { words_in(common) }

// Testing that a spot is within the site, and looking up a pinned room's seats.
pub const site_bounds = 2
pub const seat_lookup = 8

// Sampling a pose's places on a site, and each run of its tiles in each row that's tried.
pub const sampling = 40
pub const sampled_run = 8

// Choosing a room to take back: each step that's queued, and each that's counted in a load.
pub const queued_step = 16
pub const counted_step = 4

// Each room that's taken back.
pub const lifted_room = 20

// Listing the loops to try alone: each room or connection that's looked at, and each way back
// that's looked for.
pub const loop_visit = 4
pub const way_back = 50

// Starting to try a loop alone. Putting its rooms in order takes a time that grows with the square
// of their number.
pub fn loop_trial(room_count: Int) -> Int { 1000 + room_count * (200 + room_count) }

inline fn words_in(area: Area) -> Int { ((area.width() + 63) >> 6) * area.height() }
