// Leaves out the codes of values that equal their predictions, so that each costs only one bit.
//
// Codes are moved eight at a time, by a shuffle that one byte of the bitmap chooses.

import ./shuffles { Control, gatherer, shuffle, tabulate }
import ./survey { Codes, block_size }

// Has a bit for each value of a block, lowest bit first, which is set if its code isn't 0.
pub type Bitmap = [u8; block_size / 8]

// A shuffle moves 16 bytes, of which eight are codes, so the last one reaches past the block.
pub const packed_room = block_size + 8

const packers: [Control; 256] = tabulate<256>(gatherer)

pub simd fn bitmap_of(block: Codes) -> Bitmap {
  var bitmap = [u8(0); block_size / 8]
  for word in 0..block_size / 32 {
    var bits: u32 = 0
    for k in 0..32 {
      bits |= if block[32 * word + k] != 0 { u32(1) << k } else { 0 }
    }

    bitmap.store_le32(4 * word, bits)
  }

  bitmap
}

// Returns the codes that the bitmap marks, followed by padding.
pub simd fn pack(block: Codes, bitmap: Bitmap) -> [u8; packed_room] {
  var packed = [u8(0); packed_room], at = 0
  for group, bits in bitmap {
    var row = [u8(0); 16]
    row.store_le64(0, block.load_le64(8 * group))
    moved = shuffle(row, packers[bits])
    for k in 0..16 { packed[at + k] = moved[k] }
    at += bits.count_ones()
  }

  packed
}
