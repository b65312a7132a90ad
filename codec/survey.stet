// Measures a block against its predictions, and finds its length codes, in vector code.

import masks
import ./codes
import ./vectors

pub const block_size = 256
pub const max_kept = 8 * block_size

// For each value of a block, a bit for each byte that differs from its prediction's.
pub type Differences = [u8; block_size]

// A length code for each value of a block. A short block is padded with the code 0.
pub type Codes = [u8; block_size]

// Only the first `count` values are compared.
pub inline fn compare(values: [u64], predictions: [u64], count: Size) -> Differences {
  require values.size == block_size, predictions.size == block_size, count <= block_size

  var differences = [u8(0); block_size]
  for at in 0..block_size by 8 {
    bytes = vectors.residuals(values, predictions, at)
    differences.store_le64(at, masks.bitmask_x64(k => bytes[k] != 0))
  }

  if count < block_size { differences[count..].fill(0) }
  differences
}

// Returns how many bytes a block's codes and kept bytes take together.
pub inline fn cost(differences: Differences) -> Size {
  // Each lane adds up four values, so its sum fits in a byte.
  var sums = [u8(0); 64]
  for at in 0..block_size by 64 {
    for k in 0..64 { sums[k] +%= codes.cost_of_mask(differences[at + k]) }
  }

  vectors.total(sums)
}

// Returns no more than a full block's `cost`, and more quickly. It only misses the zero bytes that
// are kept because they lie between others.
pub inline fn least_cost(values: [u64], predictions: [u64]) -> Size {
  require values.size == block_size, predictions.size == block_size

  var differing = [u8(0); 64], changed = [u64(0); 8]
  for at in 0..block_size by 8 {
    bytes = vectors.residuals(values, predictions, at)
    for k in 0..64 { differing[k] +%= min(bytes[k], 1) }
    for k in 0..8 { changed[k] +%= min(bytes.load_le64(8 * k), 1) }
  }

  // Each lane has counted to at most 32, so they can share bytes.
  var sums = [u8(0); 64]
  for k in 0..8 {
    sums.store_le64(8 * k, differing.load_le64(8 * k) +% changed[k])
  }

  vectors.total(sums)
}

pub inline fn find_codes(differences: Differences) -> Codes {
  var found = [u8(0); block_size]
  for at in 0..block_size by 64 {
    for k in 0..64 { found[at + k] = codes.of_mask(differences[at + k]) }
  }

  found
}
