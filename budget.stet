// Counts a search's effort, and says when it has run out.

import ./atlas { Anchor, Atlas }
import ./debts { Debts }

pub type Budget {
  // The effort that's been counted so far, at the rates in charges.stet. The debts are effort too.
  pub effort: Int = 0,
  debts: Debts = Debts.new(),
  max_effort: Int,

  // Settling the debts takes the bitmaps, and each room's shapes.
  atlas: read Atlas,
  choices: [List<Int>],
}

pub fn Budget.new(atlas: Atlas, choices: [List<Int>], max_effort: Int) -> Budget {
  Budget { max_effort, atlas, choices }
}

// Charges for intersecting two anchors' bitmaps for all of a room's shapes, but puts off working
// out how much that is.
pub fn Budget.owe(edit self, first: Anchor, second: Anchor, room: Int) {
  if @debts.is_full() { _ = @total() }
  (atlas, choices) = (@atlas, @choices)
  @debts.add(atlas, first, second, room, choices[room].size)
}

// Settles the debts, and returns all of the effort.
pub fn Budget.total(edit self) -> Int {
  (atlas, choices) = (@atlas, @choices)
  @effort += @debts.settle(atlas, choices)
  @effort
}

// The most that the total could be.
pub inline fn Budget.at_most(self) -> Int { @effort + @debts.at_most }

// Whether the effort, and this much more, has reached the limit.
pub inline fn Budget.is_spent(edit self, more: Int = 0) -> Bool {
  @at_most() + more >= @max_effort and @total() + more >= @max_effort
}
