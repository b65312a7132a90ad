// Finds and counts the length codes of a whole block, in vector code.

import ./codes

pub const block_size = 256
pub const max_kept = 8 * block_size

// A length code for each value of a block. A short block is padded with the code 0.
pub type Codes = [u8; block_size]

// How many of a block's values differ from their predictions, and how many bytes those keep.
pub data Totals { changed: Int where 0 <= it <= block_size, kept: Int where 0 <= it <= max_kept }

// Returns the code of each value's residual.
pub simd fn find_codes(values: [u64], predictions: [u64]) -> Codes {
  require values.size == block_size, predictions.size == block_size

  var masks = [u8(0); block_size]
  for at in 0..block_size by 4 {
    var bytes = [u8(0); 32], nonzero: u32 = 0
    for k in 0..4 {
      bytes.store_le64(8 * k, values[at + k] ^ predictions[at + k])
    }

    for k in 0..32 {
      nonzero |= if bytes[k] != 0 { u32(1) << k } else { 0 }
    }

    masks.store_le32(at, nonzero)
  }

  var found = [u8(0); block_size]
  for at in 0..block_size by 32 {
    for k in 0..32 { found[at + k] = codes.of_mask(masks[at + k]) }
  }

  found
}

pub simd fn totals(block: Codes) -> Totals {
  // Each lane adds up eight codes, so its sums fit in a byte.
  var changed = [u8(0); 32], kept = [u8(0); 32]
  for at in 0..block_size by 32 {
    for k in 0..32 { changed[k] +%= min(block[at + k], 1) }
    for k in 0..32 { kept[k] +%= codes.kept(block[at + k]) }
  }

  var all_changed: u32 = 0, all_kept: u32 = 0
  for k in 0..32 { all_changed += changed[k] }
  for k in 0..32 { all_kept += kept[k] }
  Totals { changed: all_changed, kept: all_kept }
}
