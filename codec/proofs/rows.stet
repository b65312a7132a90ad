part of rows

spec fn are_places(places: u8, code: u8) -> Bool {
  (places != 0) == keeps_bytes(code) and every k in 0..8 {
    ((places >> k) & 1 == 1)
      == (keeps_bytes(code) and 0 <= k - format.skipped(code) < format.kept(code))
  }
}

spec fn is_placed(
  code: u8,
  places: [u8; block_size],
  origins: [u8; block_size],
  ends: [u8; block_size],
  i: Int,
) -> Bool {
  require 0 <= i < block_size

  start = if i % 8 == 0 { 0 } else { Int(ends[i - 1]) }
  are_places(places[i], code)
    and ends[i] == start + format.kept(code)
    and (code == 0 or origins[i] == u8.wrap(start - format.skipped(code)))
}

// Returns how many bytes the first `count` codes keep.
spec fn kept_before(list: [u8], count: Int) -> Int {
  require 0 <= count <= list.size
  claim 0 <= result <= 8 * count

  if count == 0 { 0 } else { kept_before(list, count - 1) + format.kept(list[count - 1]) }
}

proof fn kept_rises(list: [u8], from: Int, to: Int) {
  require 0 <= from <= to <= list.size
  decreases to
  claim 0 <= kept_before(list, to) - kept_before(list, from) <= 8 * (to - from)

  if from < to { kept_rises(list, from, to - 1) }
}

spec fn restored(input: [u8], payload_at: Int, list: [u8], i: Int) -> u64 {
  require 0 <= i < list.size

  meaning.restored(input, payload_at + kept_before(list, i), list[i])
}

proof fn row_is_restored(layout: Layout, input: [u8], payload_at: Int, first: Int, row: Row) {
  require 0 <= first < block_size, first % 8 == 0, payload_at >= 0
  require every code in layout.codes { code == 0 or keeps_bytes(code) }

  spec at = payload_at + kept_before(layout.codes, first)

  require at + 64 <= input.size
  require every j in 0..row_size {
    every k in 0..8 {
      byte_of(row[j], k)
        == if (byte_of(layout.places.load_le64(first), j) >> k) & 1 == 1 {
          input[at + (byte_of(layout.origins.load_le64(first), j) + k) % 64]
        } else {
          0
        }
    }
  }

  claim every j in 0..row_size {
    row[j] == restored(input, payload_at, layout.codes, first + j)
  }

  claim kept_before(layout.codes, first + 8)
    == kept_before(layout.codes, first) + layout.ends[first + 7]

  list = layout.codes
  loaded_word_has_bytes(layout.places, first)
  loaded_word_has_bytes(layout.origins, first)
  prove every j in 0..8 {
    kept_before(list, first + j + 1) == kept_before(list, first) + layout.ends[first + j]
  }

  prove every j in 0..row_size { row[j] == restored(input, payload_at, list, first + j) } by {
    prove is_placed(list[first + j], layout.places, layout.origins, layout.ends, first + j)
    kept_rises(list, first, first + j)
    prove (if j == 0 { 0 } else { Int(layout.ends[first + j - 1]) })
      == kept_before(list, first + j) - kept_before(list, first)
    prove every k in 0..8 {
      byte_of(row[j], k) == meaning.restored_byte(
        input,
        payload_at + kept_before(list, first + j),
        list[first + j],
        k,
      )
    }

    format.same_bytes_are_equal(row[j], restored(input, payload_at, list, first + j))
  }
}

spec fn bits_before(bits: u64, k: Int) -> Int {
  claim 0 <= result <= max(k, 0)

  if k <= 0 { 0 } else { bits_before(bits, k - 1) + Int(has_bit(bits, k - 1)) }
}

proof fn word_counts_bits(bits: u64) { claim bits_before(bits, 64) == bits.count_ones() }

proof fn multiplying_adds_bytes(counts: u64) {
  require every j in 0..8 { byte_of(counts, j) <= 8 }

  spec sums = counts *% 0x0101_0101_0101_0100
  claim byte_of(sums, 0) == 0
  claim every j in 1..8 {
    byte_of(sums, j) == byte_of(sums, j - 1) + byte_of(counts, j - 1)
  } by bits
}

proof fn sums_count_bits(bits: u64, ones: Vector, in_row: Vector, before_row: Vector) {
  require every k in 0..64 { ones[k] == Int(has_bit(bits, k)) }
  require every k in 0..64 {
    in_row[k] == ones[k] + if k % 8 == 0 { 0 } else { in_row[k - 1] }
  }

  require every k in 0..64 {
    before_row[k] == byte_of(ones_in_each_byte(bits) *% 0x0101_0101_0101_0100, k / 8)
  }

  claim every k in 0..64 { before_row[k] + in_row[k] == bits_before(bits, k + 1) }

  counts = ones_in_each_byte(bits)

  multiplying_adds_bytes(counts)
  prove every j in 0..8 {
    byte_of(counts *% 0x0101_0101_0101_0100, j) == bits_before(bits, 8 * j)
  }
}

proof fn marks_are_inside(input: [u8], count: Int, i: Int) {
  require count >= 0, i >= 0
  claim meaning.bitmap_size(count) + meaning.marks_before(input, count, i)
    <= meaning.kept_at(input, count, count)
}

spec fn are_marks(input: [u8], count: Int, part: Int, bits: u64) -> Bool {
  every k in 0..64 {
    has_bit(bits, k) == meaning.is_marked(input, count, 64 * part + k)
  }
}

proof fn bits_are_marks(input: [u8], count: Int, part: Int, bits: u64) {
  require 0 <= count <= block_size, 0 <= part < 4, 8 * part + 8 <= input.size

  spec word = input.load_le64(8 * part)

  require bits
    == if count < block_size {
      word & low_bits(8 * meaning.bitmap_size(count) - 64 * part)
    } else {
      word
    }

  claim are_marks(input, count, part, bits)
  claim every k in 0..65 {
    meaning.marks_before(input, count, 64 * part + k)
      == meaning.marks_before(input, count, 64 * part) + bits_before(bits, k)
  }

  claim bits.count_ones() == bits_before(bits, 64)

  format.word_has_marks(input, 8 * part)
  word_counts_bits(bits)
}

spec fn is_sound_before(input: [u8], count: Int, end: Int) -> Bool {
  opaque

  every i in 0..end { meaning.is_sound(input, count, i) }
}

proof fn part_is_checked(input: [u8], count: Int, part: Int, bits: u64, found: Vector, valid: u64) {
  require 0 <= count <= block_size, 0 <= part < 4, are_marks(input, count, part, bits)
  require every k in 0..64 { found[k] == meaning.code_at(input, count, 64 * part + k) }
  require every k in 0..64 { has_bit(valid, k) == keeps_bytes(found[k]) }
  claim is_sound_before(input, count, 64 * part + 64)
    == (is_sound_before(input, count, 64 * part)
      and bits ^ valid == 0
      and (count == block_size or bits & ~low_bits(count - 64 * part) == 0))
}

proof fn rows_are_residuals(input: [u8], count: Int, list: [u8], payload_at: Int) {
  require 0 <= count <= block_size, list.size == block_size
  require payload_at == meaning.bitmap_size(count) + meaning.marks_before(input, count, block_size)
  require every i in 0..block_size { list[i] == meaning.code_at(input, count, i) }
  require every i in 0..block_size { meaning.is_sound(input, count, i) }
  claim every code in list { code == 0 or keeps_bytes(code) }
  claim payload_at + kept_before(list, block_size) == meaning.kept_at(input, count, count)
  claim every i in 0..block_size {
    restored(input, payload_at, list, i) == meaning.residual_at(input, count, i)
  }

  prove every i in 0..block_size + 1 {
    payload_at + kept_before(list, i) == meaning.kept_at(input, count, i)
  }

  prove every i in count..block_size + 1 { kept_before(list, i) == kept_before(list, count) }
}

proof fn bytes_are_placed(kept: Vector, origins: u64, places: u64, bytes: Vector) {
  require every k in 0..64 {
    bytes[k] == if has_bit(places, k) { kept[(byte_of(origins, k / 8) + k % 8) % 64] } else { 0 }
  }

  claim every j in 0..row_size {
    every k in 0..8 {
      byte_of(bytes.load_le64(8 * j), k)
        == if (byte_of(places, j) >> k) & 1 == 1 { kept[(byte_of(origins, j) + k) % 64] } else { 0 }
    }
  } by {
    loaded_word_has_bytes(bytes, 8 * j)
  }
}

proof fn words_count_marks(input: [u8]) {
  require input.size >= 32
  claim meaning.marks_before(input, block_size, block_size)
    == input.load_le64(0).count_ones()
      + input.load_le64(8).count_ones()
      + input.load_le64(16).count_ones()
      + input.load_le64(24).count_ones()

  bits_are_marks(input, block_size, 0, input.load_le64(0))
  bits_are_marks(input, block_size, 1, input.load_le64(8))
  bits_are_marks(input, block_size, 2, input.load_le64(16))
  bits_are_marks(input, block_size, 3, input.load_le64(24))
}

spec fn xor_of(row: Row, count: Int) -> u64 {
  require 0 <= count <= row_size

  if count == 0 { 0 } else { xor_of(row, count - 1) ^ row[count - 1] }
}

spec fn xor_of_packed(input: [u8], payload_at: Int, list: [u8], count: Int) -> u64 {
  if not (0 < count <= list.size) { return 0 }
  xor_of_packed(input, payload_at, list, count - 1) ^ restored(input, payload_at, list, count - 1)
}

proof fn row_is_folded(
  input: [u8],
  payload_at: Int,
  list: [u8],
  first: Int,
  before: Row,
  row: Row,
  lanes: Row,
) {
  require 0 <= first <= list.size - 8
  require every k in 0..8 { row[k] == restored(input, payload_at, list, first + k) }
  require every k in 0..8 { lanes[k] == before[k] ^ row[k] }
  require xor_of(before, 8) == xor_of_packed(input, payload_at, list, first)
  claim xor_of(lanes, 8) == xor_of_packed(input, payload_at, list, first + 8)

  row_extends_xor(input, payload_at, list, first, row, 8)
}

proof fn row_extends_xor(
  input: [u8],
  payload_at: Int,
  list: [u8],
  first: Int,
  row: Row,
  count: Int,
) {
  require 0 <= first <= list.size - 8, 0 <= count <= 8
  require every k in 0..8 { row[k] == restored(input, payload_at, list, first + k) }
  decreases count
  claim xor_of_packed(input, payload_at, list, first + count)
    == xor_of_packed(input, payload_at, list, first) ^ xor_of(row, count)

  if count > 0 {
    row_extends_xor(input, payload_at, list, first, row, count - 1)
    prove xor_of_packed(input, payload_at, list, first + count)
      == xor_of_packed(input, payload_at, list, first + count - 1) ^ row[count - 1]
  }
}

proof fn code_0_is_zero(input: [u8], at: Int) { claim meaning.restored(input, at, 0) == 0 }

// Leaving out the values that didn't change alters neither the size nor the XOR.
proof fn packing_changes_nothing(input: [u8], list: [u8], changed: Int, visited: Int) {
  require changed == meaning.marks_before(input, block_size, block_size),
    changed <= visited <= block_size
  require list.size == block_size, 32 + changed <= input.size
  require every i in 0..block_size {
    list[i] == if i < changed { input[32 + i] } else { 0 }
  }

  require every i in 0..changed { keeps_bytes(list[i]) }
  claim every i in 0..block_size { meaning.is_sound(input, block_size, i) }
  claim 32 + changed + kept_before(list, visited) == meaning.kept_at(input, block_size, block_size)
  claim xor_of_packed(input, 32 + changed, list, visited) == xor_before(input, block_size)
  claim if input[31] < 0x80 {
    meaning.residual_at(input, block_size, 255) == 0
  } else {
    meaning.code_at(input, block_size, 255) == input[31 + changed]
  }

  payload_at = 32 + changed
  prove every i in 0..block_size {
    at = meaning.marks_before(input, block_size, i)
    if meaning.is_marked(input, block_size, i) {
      at < changed and meaning.code_at(input, block_size, i) == list[at]
    }
  }

  prove every i in 0..block_size + 1 {
    payload_at + kept_before(list, meaning.marks_before(input, block_size, i))
      == meaning.kept_at(input, block_size, i)
  }

  prove every i in 0..block_size + 1 {
    xor_of_packed(input, payload_at, list, meaning.marks_before(input, block_size, i))
      == xor_before(input, i)
  } by {
    code_0_is_zero(input, meaning.kept_at(input, block_size, i - 1))
  }

  prove every i in changed..visited + 1 { kept_before(list, i) == kept_before(list, changed) }
  prove every i in changed..visited + 1 {
    xor_of_packed(input, payload_at, list, i) == xor_of_packed(input, payload_at, list, changed)
  } by {
    code_0_is_zero(input, payload_at + kept_before(list, changed))
  }

  prove meaning.is_marked(input, block_size, 255) == (input[31] >= 0x80)
}

proof fn last_is_restored(input: [u8], size: Int, code: u8) {
  require 8 <= size <= input.size, keeps_bytes(code)

  spec last =
    input.load_le64(size - 8) >> (64 - 8 * format.kept(code)) <<% (8 * format.skipped(code))
  claim last == meaning.restored(input, size - format.kept(code), code)

  word = input.load_le64(size - 8)
  moved = word >> (64 - 8 * format.kept(code)) <<% (8 * format.skipped(code))
  prove every k in 0..8 {
    byte_of(moved, k) == meaning.restored_byte(input, size - format.kept(code), code, k)
  } by {
    shifts_move_bytes(word, format.skipped(code), format.kept(code), k)
  }

  format.same_bytes_are_equal(moved, meaning.restored(input, size - format.kept(code), code))
}

proof fn shifts_move_bytes(word: u64, skipped: Int, kept: Int, k: Int) {
  require 0 <= skipped < 8, 1 <= kept <= 8, 0 <= k < 8
  claim byte_of(word >> (64 - 8 * kept) <<% (8 * skipped), k)
    == if 0 <= k - skipped < kept { byte_of(word, 8 - kept + k - skipped) } else { 0 } by bits
}
