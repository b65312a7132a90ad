// Restores a trimmed block's residuals eight at a time, with one 64-byte shuffle for each row.
//
// The shuffles' controls are worked out from the length codes, 64 codes at a time, so there are no
// large tables to push the data out of the cache.

import masks
import ./codes
import ./format
import ./meaning { keeps_bytes }
import ./survey { block_size, max_kept }
import ./vectors { Vector, load, running_sums, spread }

part proofs/rows

pub const row_size = 8
pub type Row = [u64; row_size]

// Where a row begins in its block.
pub type RowStart = Int where 0 <= it <= block_size - row_size

// Each load takes this many bytes, however few it uses, so it may reach that far past the block.
pub const slack = 64

// No load reaches further than this into a block.
pub const max_reach = block_size / 8 + block_size + max_kept + slack

// Each row asks for the bytes this far on, so that memory is kept busy while the rows are restored.
pub const lookahead = 2048

// For each code, this has a bit for each byte that it keeps. It's 0 if the code is impossible.
const places_by_code: Vector = all_places()

// Asks for the start of some blocks, up to where their rows will ask for the rest.
pub inline fn prefetch(blocks: [u8]) {
  for at in 0..min(lookahead, blocks.size) by 64 { blocks.prefetch(at) }
}

// Calls `visit` with each row of residuals, given what follows a trimmed block's first byte, and
// returns how many bytes it used. Residuals after the first `count` are zero.
//
// It returns none if the bytes can't be a block, and may if there isn't `slack` after them. It may
// have visited some rows by then.
pub inline fn restore(input: [u8], count: Size, visit: fn(RowStart, Row)) -> Size? {
  require count <= block_size

  claim is_answer(result, input, count)

  bitmap_size = (count + 7) / 8
  var layout = Layout {}, at: Size = bitmap_size, invalid = u64(0)
  for part in 0..block_size / 64 {
    invariant at == bitmap_size + meaning.marks_before(input, count, 64 * part)
    invariant every i in 0..64 * part { layout.codes[i] == meaning.code_at(input, count, i) }
    invariant (invalid == 0) == is_sound_before(input, count, 64 * part)

    proof marks_are_inside(input, count, 64 * part)
    if at > input.size - 64 { return none }
    input.prefetch(64 * part + lookahead)
    var bits = input.load_le64(8 * part)
    if count < block_size {
      bits &= low_bits(8 * bitmap_size - 64 * part)
      invalid |= bits & ~low_bits(count - 64 * part)
    }

    proof bits_are_marks(input, count, part, bits)
    found = unpack(load(input, at), bits)
    valid = layout.describe(part, found)
    proof part_is_checked(input, count, part, bits, found, valid)
    invalid |= bits ^ valid
    at += bits.count_ones()
  }

  // Each bit of the bitmap has to mark one of the block's values, and a code that keeps something.
  proof unfold is_sound_before(input, count, block_size)
  if invalid != 0 { return none }
  proof rows_are_residuals(input, count, layout.codes, at)
  layout.visit_rows(input, at, block_size, visit)
}

// Whether this is the row that `restore` visits after `done` values.
pub spec fn is_row(row: Row, at: Int, input: [u8], count: Size, done: Int) -> Bool {
  at == done and every k in 0..row_size { row[k] == meaning.residual_at(input, count, at + k) }
}

// Whether `restore` may give this answer.
pub spec fn is_answer(answer: Size?, input: [u8], count: Size) -> Bool {
  size = meaning.body_size(input, count) else return answer is none
  if answer is some(used) { used == size } else { size + slack > input.size }
}

// Returns a full block's residuals XORed together, its last residual, and what `restore` does. It's
// quicker than that, as it leaves the codes packed and so passes over the values that didn't
// change.
pub inline fn fold(input: [u8]) -> (u64, u64, Size)? {
  claim if result is some((all, last, size)) {
    meaning.body_size(input, block_size) == size
      and all == xor_before(input, block_size)
      and last == meaning.residual_at(input, block_size, block_size - 1)
  }

  bitmap_size = block_size / 8
  if input.size < bitmap_size { return none }
  changed = input.load_le64(0).count_ones()
    + input.load_le64(8).count_ones()
    + input.load_le64(16).count_ones()
    + input.load_le64(24).count_ones()
  proof words_count_marks(input)
  payload_at = bitmap_size + changed
  if payload_at > input.size - 64 { return none }

  var layout = Layout {}, invalid = u64(0)
  for part in 0..block_size / 64 {
    invariant every i in 0..block_size {
      layout.codes[i] == if i < min(64 * part, changed) { input[bitmap_size + i] } else { 0 }
    }

    invariant if invalid == 0 {
      every i in 0..min(64 * part, changed) { keeps_bytes(layout.codes[i]) }
    }

    if 64 * part >= changed { break }
    input.prefetch(64 * part + lookahead)
    bits = low_bits(changed - 64 * part)
    var found = load(input, bitmap_size + 64 * part)
    for k in 0..64 {
      found[k] = if (bits >> k) & 1 == 1 { found[k] } else { 0 }
    }

    invalid |= bits ^ layout.describe(part, found)
  }

  if invalid != 0 { return none }
  var lanes = [u64(0); row_size]
  spec var done = 0
  size = try layout.visit_rows(input, payload_at, changed.round_up(32), (_first, row) => {
    invariant xor_of(lanes, row_size) == xor_of_packed(input, payload_at, layout.codes, done)

    prove _first == done
    spec before = lanes
    for k in 0..row_size { lanes[k] ^= row[k] }
    proof row_is_folded(input, payload_at, layout.codes, done, before, row, lanes)
    spec done += row_size
  })

  proof packing_changes_nothing(input, layout.codes, changed, changed.round_up(32))

  var all = u64(0), last = u64(0)
  for k in 0..row_size {
    invariant all == xor_of(lanes, k)

    all ^= lanes[k]
  }

  if input[bitmap_size - 1] >= 0x80 {
    // The last value changed, so its bytes end the block.
    code = input[payload_at - 1]
    if code == 0 or not codes.is_valid(code) { return none }
    last = (try input.le64(size - 8)) >> (64 - 8 * codes.kept(code)) <<% (8 * codes.skipped(code))
    proof last_is_restored(input, size, code)
  }

  (all, last, size)
}

// Returns a full block's first `count` residuals, XORed together.
pub spec fn xor_before(input: [u8], count: Int) -> u64 {
  if count <= 0 {
    0
  } else {
    xor_before(input, count - 1) ^ meaning.residual_at(input, block_size, count - 1)
  }
}

// For each value: which of its bytes are kept, where its byte 0 would be among those that its row
// keeps, and where its own end.
type Layout {
  places: [u8; block_size] = [0; block_size],
  origins: [u8; block_size] = [0; block_size],
  ends: [u8; block_size] = [0; block_size],
  codes: ProofOnly<List<u8>> = proof_only(repeated_byte(0, block_size)),
}
  claim @codes.size == block_size
  claim every i in 0..block_size { is_placed(@codes[i], @places, @origins, @ends, i) }

// Fills in the values that have these codes, and returns a bit for each that's valid and not 0.
inline fn Layout.describe(edit self, part: Size, found: Vector) -> u64 {
  require part < block_size / 64

  claim every i in 0..block_size {
    @codes[i] == if i / 64 == part { found[i - 64 * part] } else { (old @codes)[i] }
  }

  claim every k in 0..64 { has_bit(result, k) == keeps_bytes(found[k]) }

  var places = [u8(0); 64], kept = [u8(0); 64]
  for k in 0..64 {
    places[k] = if found[k] < 64 { places_by_code[found[k] & 63] } else { 0 }
  }

  prove every k in 0..64 { are_places(places[k], found[k]) }

  for k in 0..64 { kept[k] = min(((found[k] -% 1) & 7) + 1, found[k]) }
  ends = running_sums(kept)
  for k in 0..64 { @places[64 * part + k] = places[k] }
  for k in 0..64 {
    @origins[64 * part + k] = ends[k] -% kept[k] -% ((found[k] -% 1) >> 3)
  }

  for k in 0..64 { @ends[64 * part + k] = ends[k] }
  @codes = proof_only(@codes[..64 * part] + found + @codes[64 * part + 64..])
  masks.bitmask_x64(k => places[k] != 0)
}

// Visits the rows of the first `count` values, and returns where their kept bytes end.
inline fn Layout.visit_rows(
  self,
  input: [u8],
  payload_at: Size,
  count: Size,
  visit: fn(RowStart, Row),
) -> Size? {
  require count <= block_size

  proved require count % row_size == 0, every code in @codes { code == 0 or keeps_bytes(code) }

  spec end = payload_at + kept_before(@codes, count)
  claim if result is some(size) { size == end and size <= input.size }
  claim if end + slack <= input.size { result is not none }

  var at = payload_at
  for row in 0..count / row_size {
    invariant at == payload_at + kept_before(@codes, row_size * row)

    first = row_size * row
    proof kept_rises(@codes, first, count)
    if at > input.size - 64 { return none }
    input.prefetch(at + lookahead)
    residuals = expand(load(input, at), @origins.load_le64(first), @places.load_le64(first))
    proof row_is_restored(self, input, payload_at, first, residuals)
    visit(first, residuals)
    at += @ends[first + row_size - 1]
  }

  if at <= input.size { at } else { none }
}

inline fn low_bits(count: Int) -> u64 {
  claim every k in 0..64 { has_bit(result, k) == (k < count) }

  if count <= 0 { 0 } else if count >= 64 { u64.max_value() } else { (u64(1) << count) - 1 }
}

// Moves the first of the packed codes to the places that have a bit, and zeroes the others.
inline fn unpack(packed: Vector, bits: u64) -> Vector {
  claim every k in 0..64 {
    result[k] == if has_bit(bits, k) { packed[bits_before(bits, k)] } else { 0 }
  }

  var ones = [u8(0); 64], found = [u8(0); 64]
  for k in 0..64 {
    ones[k] = if (bits >> k) & 1 == 1 { 1 } else { 0 }
  }

  in_row = running_sums(ones)
  before_row = spread(ones_in_each_byte(bits) *% 0x0101_0101_0101_0100)
  proof sums_count_bits(bits, ones, in_row, before_row)
  for k in 0..64 {
    found[k] = if (bits >> k) & 1 == 1 { packed[(before_row[k] +% in_row[k] -% 1) & 63] } else { 0 }
  }

  found
}

// Moves a row's kept bytes to their places. The last two arguments have a byte for each value.
inline fn expand(kept: Vector, origins: u64, places: u64) -> Row {
  claim every j in 0..row_size {
    every k in 0..8 {
      byte_of(result[j], k)
        == if (byte_of(places, j) >> k) & 1 == 1 { kept[(byte_of(origins, j) + k) % 64] } else { 0 }
    }
  }

  var control = spread(origins), bytes = [u8(0); 64], row = [u64(0); row_size]
  for k in 0..64 { control[k] +%= u8(k & 7) }
  for k in 0..64 {
    bytes[k] = if (places >> k) & 1 == 1 { kept[control[k] & 63] } else { 0 }
  }

  for k in 0..row_size { row[k] = bytes.load_le64(8 * k) }
  proof bytes_are_placed(kept, origins, places, bytes)
  row
}

inline fn ones_in_each_byte(bits: u64) -> u64 {
  claim every j in 0..8 { byte_of(result, j) == byte_of(bits, j).count_ones() } by bits

  twos = bits -% ((bits >> 1) & 0x5555_5555_5555_5555)
  fours = (twos & 0x3333_3333_3333_3333) +% ((twos >> 2) & 0x3333_3333_3333_3333)
  (fours +% (fours >> 4)) & 0x0f0f_0f0f_0f0f_0f0f
}

fn all_places() -> Vector {
  var places = [u8(0); 64]
  for code in u8(0)..64 {
    if not codes.is_valid(code) { continue }
    places[code] = u8.wrap(((1 << codes.kept(code)) - 1) << (codes.skipped(code) & 7))
  }

  places
}
