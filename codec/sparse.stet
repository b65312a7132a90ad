// Leaves out the codes of values that equal their predictions, so that each costs only one bit.
//
// Codes are moved eight at a time, by a shuffle that one byte of the bitmap chooses.

import masks
import ./format { has_mark }
import ./shuffles { Control, gatherer, shuffle, tabulate }
import ./survey { Codes, block_size }

part proofs/sparse

// Has a bit for each value of a block, lowest bit first, which is set if its code isn't 0.
pub type Bitmap = [u8; block_size / 8]

// A shuffle moves 16 bytes, of which eight are codes, so the last one reaches past the block.
pub const packed_room = block_size + 8

const packers: [Control; 256] = tabulate<256>(gatherer)

pub spec fn is_bitmap_of(bitmap: Bitmap, block: Codes) -> Bool {
  every i in 0..block_size { has_mark(bitmap, i) == (block[i] != 0) }
}

// Returns the first `count` codes, leaving out those that are 0.
pub spec fn nonzero(block: [u8], count: Int) -> [u8] {
  require 0 <= count <= block.size
  claim result.size <= count

  if count == 0 { return [] }
  nonzero(block, count - 1) + if block[count - 1] == 0 { [] } else { [block[count - 1]] }
}

pub inline fn bitmap_of(block: Codes) -> Bitmap {
  claim is_bitmap_of(result, block)

  var bitmap = [u8(0); block_size / 8]
  for at in 0..block_size by 64 {
    invariant every i in 0..at { has_mark(bitmap, i) == (block[i] != 0) }

    bitmap.store_le64(at / 8, masks.bitmask_x64(k => block[at + k] != 0))
    proof format.word_has_marks(bitmap, at / 8)
  }

  bitmap
}

// Writes the codes that the bitmap marks at the start of `packed`, and returns how many there are.
pub inline fn pack(block: Codes, bitmap: Bitmap, edit packed: [u8]) -> Size {
  require packed.size == packed_room

  proved require is_bitmap_of(bitmap, block)

  claim result <= block_size and packed[..result] == nonzero(block, block_size)

  var at: Size = 0
  for part in 0..block_size / 64 {
    invariant at <= 64 * part and packed[..at] == nonzero(block, 64 * part)

    word = bitmap.load_le64(8 * part)
    proof packs_whole_word(block, bitmap, part)
    if word == 0 { continue }
    if word == u64.max_value() {
      for k in 0..64 { packed[at + k] = block[64 * part + k] }
      at += 64
      continue
    }

    for group in 8 * part..8 * part + 8 {
      invariant at <= 8 * group and packed[..at] == nonzero(block, 8 * group)

      var row = [u8(0); 16]
      row.store_le64(0, block.load_le64(8 * group))
      moved = shuffle(row, packers[bitmap[group]])
      proof packs_group(block, bitmap, group, moved)
      for k in 0..16 { packed[at + k] = moved[k] }
      at += bitmap[group].count_ones()
    }
  }

  at
}
