// Squeezes residuals two at a time, with one 16-byte shuffle for each pair.
//
// Every store moves all 16 bytes, however few the pair keeps. So the buffers here always
// have room for the largest block, and what lies past the kept bytes means nothing.

import ./codes { code_limit }
import ./shuffles { Control, gatherer, shuffle, tabulate }
import ./survey { Codes, block_size, max_kept }

// The tables have an entry for each pair of codes.
const pair_limit = code_limit * code_limit
const squeezers: [Control; pair_limit] = tabulate<pair_limit>(pair => gatherer(kept_places(pair)))
const pair_sizes: [u8; pair_limit] = all_pair_sizes()

// Writes the bytes that each residual keeps, one after another, at the start of `payload`.
pub simd fn squeeze(values: [u64], predictions: [u64], block: Codes, edit payload: [u8; max_kept]) {
  require values.size == block_size, predictions.size == block_size

  pairs = pairs_of(block)
  var at = 0
  for i, pair in pairs {
    var residuals = [u8(0); 16]
    for k in 0..2 {
      residuals.store_le64(8 * k, values[2 * i + k] ^ predictions[2 * i + k])
    }

    squeezed = shuffle(residuals, squeezers[pair])
    for k in 0..16 { payload[at + k] = squeezed[k] }
    at += pair_sizes[pair]
  }
}

// Returns each pair's place in the tables. A valid code has only the six bits that this keeps.
inline fn pairs_of(block: Codes) -> [u16; block_size / 2] {
  var pairs = [u16(0); block_size / 2]
  for i in 0..block_size / 2 {
    both = block.load_le16(2 * i)
    pairs[i] = (both & 0x3f) | ((both & 0x3f00) >> 2)
  }

  pairs
}

// Returns a bit for each of the 16 bytes of a pair's residuals, which is set if that byte is kept.
fn kept_places(pair: u16) -> u16 {
  require pair < pair_limit

  var places: u16 = 0
  for place in 0..16 {
    code = u8(if place < 8 { pair % code_limit } else { pair / code_limit })
    if 0 <= place % 8 - codes.skipped(code) < codes.kept(code) { places |= u16(1) << place }
  }

  places
}

fn all_pair_sizes() -> [u8; pair_limit] {
  var sizes = [u8(0); pair_limit]
  for pair in 0..pair_limit { sizes[pair] = u8(kept_places(u16(pair)).count_ones()) }
  sizes
}
