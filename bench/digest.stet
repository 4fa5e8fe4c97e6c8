// Sums up floors, so that two builds can be compared.

import rooms { Floor }

fn mix(digest: u64, number: Int) -> u64 { (digest ^ u64.wrap(number)) *% 0x100_0000_01b3 }

pub fn mix_floor(start: u64, floor: Floor) -> u64 {
  var digest = start
  for room in floor.rooms {
    turn = 2 * room.orientation.quarter_turns + Int(room.orientation.is_mirrored)
    for number in [room.shape, turn, room.area.left, room.area.top] { digest = mix(digest, number) }
  }

  for doorway in floor.doorways { digest = mix(mix(digest, doorway.at.x), doorway.at.y) }

  digest
}
