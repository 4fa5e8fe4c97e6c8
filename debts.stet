// Effort that has been spent but not yet counted.
//
// Finding that no shape fits between two rooms is quick, but working out the effort that it's
// charged means going through every shape's bitmaps. The effort only decides when to give up, so
// that's put off until the most that it could be would reach the limit, and then shared among
// cores.

import parallel
import ./atlas { Anchor, Atlas }
import ./geometry { Point, origin }
import ./pose { Spot }
import ./span { Span }

// Past this many, the debts are settled anyway, to bound their memory.
const max_debts = 8192

// Fewer than this take less time than waking other threads does.
const debts_worth_sharing = 1024

pub type Debts { debts: List<Debt> = [], pub readonly at_most: Int = 0 }

// Two anchors' poses, the offset from one to the other, and the room that had to join them.
data Debt { first: u16, second: u16, x: i16, y: i16, room: Int }

pub fn Debts.new() -> Debts { Debts {} }

pub fn Debts.is_full(self) -> Bool { @debts.size >= max_debts }

// Notes that the bitmaps of all of a room's shapes have been intersected.
pub fn Debts.add(
  edit self,
  atlas: Atlas,
  first: Anchor,
  second: Anchor,
  room: Int,
  shape_count: Int,
) {
  // Anchors that are more than a byte apart have nothing in common, however far it is.
  offset = second.corner.minus(first.corner)
  @debts.push(Debt {
    first: u16(first.pose),
    second: u16(second.pose),
    x: i16(offset.x.clamp(-255, 255)),
    y: i16(offset.y.clamp(-255, 255)),
    room,
  })

  @at_most += shape_count * atlas.pages[first.shape].most_shared_effort
}

// Returns the effort of all of the debts, and forgets them. `choices` has each room's shapes.
pub fn Debts.settle(edit self, atlas: Atlas, choices: [List<Int>]) -> Int {
  debts = @debts[..]
  effort = if debts.size < debts_worth_sharing {
    debts.sum(debt => debt.effort(atlas, choices))
  } else {
    parallel
      .map(
        debts.chunks(64).list(),
        some_debts => some_debts.sum(debt => debt.effort(atlas, choices)),
      )
      .sum()
  }

  @debts.clear()
  @at_most = 0
  effort
}

fn Debt.effort(self, atlas: Atlas, choices: [List<Int>]) -> Int {
  first = atlas.anchor(Spot { pose: @first, corner: origin })
  second = atlas.anchor(Spot { pose: @second, corner: Point { x: @x, y: @y } })
  Span.new(first, second).effort(atlas, choices[@room])
}
