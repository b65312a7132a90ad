// Leaves out the codes of values that equal their predictions, so that each costs only one bit.
//
// Codes are moved eight at a time, by a shuffle that one byte of the bitmap chooses.

import masks
import ./shuffles { Control, gatherer, shuffle, tabulate }
import ./survey { Codes, block_size }

// Has a bit for each value of a block, lowest bit first, which is set if its code isn't 0.
pub type Bitmap = [u8; block_size / 8]

// A shuffle moves 16 bytes, of which eight are codes, so the last one reaches past the block.
pub const packed_room = block_size + 8

const packers: [Control; 256] = tabulate<256>(gatherer)

pub inline fn bitmap_of(block: Codes) -> Bitmap {
  var bitmap = [u8(0); block_size / 8]
  for at in 0..block_size by 64 {
    bitmap.store_le64(at / 8, masks.bitmask_x64(k => block[at + k] != 0))
  }

  bitmap
}

// Writes the codes that the bitmap marks at the start of `packed`, and returns how many there are.
pub inline fn pack(block: Codes, bitmap: Bitmap, edit packed: [u8]) -> Size {
  require packed.size == packed_room

  var at: Size = 0
  for part in 0..block_size / 64 {
    word = bitmap.load_le64(8 * part)
    if word == 0 { continue }
    if word == u64.max_value() {
      for k in 0..64 { packed[at + k] = block[64 * part + k] }
      at += 64
      continue
    }

    for group in 8 * part..8 * part + 8 {
      var row = [u8(0); 16]
      row.store_le64(0, block.load_le64(8 * group))
      moved = shuffle(row, packers[bitmap[group]])
      for k in 0..16 { packed[at + k] = moved[k] }
      at += bitmap[group].count_ones()
    }
  }

  at
}
