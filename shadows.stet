// Says where a run of tiles would meet a blocked one.
//
// A shadow has a bit for each tile of a site, which is set if there's a blocked tile among some
// number that start there and run east. `cast_shadow` works out one word of one, and `Shadows`
// stores whole ones. terrain.stet says when each is used.

import cpu/simd512
import ./bitmap { Bitmap }
import ./bits { first_bits }
import ./geometry { Area, Point }

// Returns the shadow of a run of 1 to 64 tiles, for the 64 tiles from `first` to the east.
pub fn cast_shadow(blocked: Bitmap, first: Point, length: Int) -> u64 {
  var near = blocked.word_at(first.x, first.y), far = blocked.word_at(first.x + 64, first.y)
  var covered = 1
  while covered < length and (near | far) != 0 {
    step = min(covered, length - covered)
    (near, far) = lengthened(near, far, step)
    covered += step
  }

  near
}

// Makes two words of a shadow's row `step` tiles longer. A step can't be longer than the shadow is
// already, so at most this doubles it.
inline fn lengthened(near: u64, far: u64, step: Int) -> (u64, u64) {
  (near | (near >> step) | (far <<% (64 - step)), far | (far >> step))
}

// A shadow is stored for each power of two up to 64, so a run of any length up to that is covered
// by two looks at one of them.
const shadow_count = 7

// A word for each of some rows, with a bit for each of 64 tiles.
pub const band_height = 16
pub type Band = [u64; band_height]

// Each shadow is kept as columns of words, so that a band's are next to each other. There's a blank
// column after the last, and a blank band at the bottom of each.
pub type Shadows { column_count: u16, column_size: u16, words: List<u64> }

pub fn Shadows.new(width: Size, height: Size, blocked: Bitmap) -> Shadows {
  (column_count, column_size) = (width.ceil_div(64) + 1, height + band_height)
  shadow_size = column_count * column_size
  var words = List.filled(shadow_count * shadow_size, u64(0))
  for column in 0..blocked.area.right.ceil_div(64) {
    for y in blocked.area.top..blocked.area.bottom {
      var near = blocked.word_at(64 * column, y), far = blocked.word_at(64 * column + 64, y)
      if (near | far) == 0 { continue }
      words[column * column_size + y] = near
      for shadow in 1..shadow_count {
        (near, far) = lengthened(near, far, 1 << (shadow - 1))
        words[shadow * shadow_size + column * column_size + y] = near
      }
    }
  }

  Shadows { column_count: u16(column_count), column_size: u16(column_size), words }
}

// A shadow, and the tile of a pose at which to look at it.
pub data Look { shadow: u8, x: u16, y: u16 }

// Returns the looks that cover a run of 1 to 64 tiles.
pub fn looks_along(start: Point, length: Int) -> List<Look> {
  shadow = u64(length).bit_width() - 1
  first = Look { shadow: u8(shadow), x: u16(start.x), y: u16(start.y) }
  rest = length - (1 << shadow)
  if rest == 0 { [first] } else { [first, Look { ..first, x: u16(start.x + rest) }] }
}

// Returns a bit for each corner in the first rows of an area at which none of the looks meets a
// blocked tile. The area is up to 64 tiles wide, and has to keep the looks on the site.
pub simd fn Shadows.clear_corners(self, looks: [Look], corners: Area) -> Band {
  simd512.enable()

  (left, top) = (Int(u16(corners.left)), Int(u16(corners.top)))
  (row, height) = (first_bits(corners.width()), corners.height())
  var band: Band = [0; band_height]
  for k in 0..band_height {
    band[k] = if k < height { row } else { 0 }
  }

  for few in looks.chunks(4) {
    for look in few {
      x = left + look.x
      at = (Int(look.shadow) * @column_count + (x >> 6)) * @column_size + top + look.y
      (near, far) = (@words[at..][..band_height], @words[at + @column_size..][..band_height])
      skipped = x & 63
      for k in 0..band_height {
        band[k] &= ~((near[k] >> skipped) | ((far[k] <<% 1) <<% (63 - skipped)))
      }
    }

    if is_blank(band) { break }
  }

  band
}

pub inline fn is_blank(band: Band) -> Bool {
  var bits: u64 = 0
  for k in 0..band_height { bits |= band[k] }
  bits == 0
}
