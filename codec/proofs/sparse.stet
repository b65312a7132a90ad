part of sparse

proof fn packs_whole_word(block: Codes, bitmap: Bitmap, part: Int) {
  require is_bitmap_of(bitmap, block), 0 <= part < 4

  spec word = bitmap.load_le64(8 * part)
  spec first = 64 * part
  claim if word == 0 { nonzero(block, first + 64) == nonzero(block, first) }
  claim if word == u64.max_value() {
    nonzero(block, first + 64) == nonzero(block, first) + block[first..first + 64]
  }

  format.word_has_marks(bitmap, 8 * part)
  if word == 0 {
    prove every i in first..first + 65 { nonzero(block, i) == nonzero(block, first) }
  }

  if word == u64.max_value() {
    prove every i in first..first + 65 {
      nonzero(block, i) == nonzero(block, first) + block[first..i]
    }
  }
}

spec fn ones_below(bits: u8, place: Int) -> Int {
  require 0 <= place <= 8

  (u64(bits) & ((u64(1) << place) - 1)).count_ones()
}

proof fn one_more_place(bits: u8, place: Int) {
  require 0 <= place < 8
  claim ones_below(bits, place + 1) == ones_below(bits, place) + Int((bits >> place) & 1) by bits
  claim ones_below(bits, 0) == 0 and ones_below(bits, 8) == bits.count_ones() by bits
  claim ones_below(bits, place) <= place by bits
}

proof fn packer_gathers(bits: u8, place: Int) {
  require 0 <= place < 8, (bits >> place) & 1 == 1
  claim packers[bits][ones_below(bits, place)] == place
}

proof fn packs_group(block: Codes, bitmap: Bitmap, group: Int, moved: [u8; 16]) {
  require is_bitmap_of(bitmap, block), 0 <= group < 32

  spec bits = bitmap[group]
  spec first = 8 * group

  require every k in 0..16 {
    if packers[bits][k] < 8 { moved[k] == block[first + packers[bits][k]] }
  }

  claim bits.count_ones() <= 8
  claim nonzero(block, first + 8) == nonzero(block, first) + moved[..bits.count_ones()]

  gathers_places(block, bitmap, group, moved, 8)
}

proof fn gathers_places(block: Codes, bitmap: Bitmap, group: Int, moved: [u8; 16], count: Int) {
  require is_bitmap_of(bitmap, block), 0 <= group < 32, 0 <= count <= 8

  spec bits = bitmap[group]
  spec first = 8 * group

  require every k in 0..16 {
    if packers[bits][k] < 8 { moved[k] == block[first + packers[bits][k]] }
  }

  claim ones_below(bits, count) <= count
  claim nonzero(block, first + count) == nonzero(block, first) + moved[..ones_below(bits, count)]

  one_more_place(bits, max(count - 1, 0))
  if count > 0 {
    gathers_places(block, bitmap, group, moved, count - 1)
    prove has_mark(bitmap, first + count - 1) == (block[first + count - 1] != 0)
    if (bits >> (count - 1)) & 1 == 1 { packer_gathers(bits, count - 1) }
  }
}
