// Measures a block against its predictions, and finds its length codes, in vector code.

import masks
import ./codes
import ./format
import ./vectors { Vector }

part proofs/survey

pub const block_size = 256
pub const max_kept = 8 * block_size

// For each value of a block, a bit for each byte that differs from its prediction's.
pub type Differences = [u8; block_size]

// A length code for each value of a block. A short block is padded with the code 0.
pub type Codes = [u8; block_size]

// Whether these are the differences of a block's first `count` values, padded with zeros.
pub spec fn are_differences(found: [u8], values: [u64], predictions: [u64], count: Int) -> Bool {
  found.size == block_size
    and 0 <= count <= block_size
    and values.size == block_size
    and predictions.size == block_size
    and (every i in 0..count {
      codes.of_mask(found[i]) == format.code_of(values[i] ^ predictions[i])
    })
    and (every i in count..block_size { found[i] == 0 })
}

// Only the first `count` values are compared.
pub inline fn compare(values: [u64], predictions: [u64], count: Size) -> Differences {
  require values.size == block_size, predictions.size == block_size, count <= block_size

  claim are_differences(result, values, predictions, count)

  var differences = [u8(0); block_size]
  for at in 0..block_size by 8 {
    invariant every i in 0..at {
      codes.of_mask(differences[i]) == format.code_of(values[i] ^ predictions[i])
    }

    bytes = vectors.residuals(values, predictions, at)
    bits = masks.bitmask_x64(k => bytes[k] != 0)
    differences.store_le64(at, bits)
    proof masks_give_codes(bits, bytes, values, predictions, at)
  }

  if count < block_size { differences[count..].fill(0) }
  differences
}

// Returns how many bytes a block's codes and kept bytes take together.
pub inline fn cost(differences: Differences) -> Size {
  claim result == differences.sum(mask => Int(codes.cost_of_mask(mask)))

  // Each lane adds up four values, so its sum fits in a byte.
  var sums = [u8(0); 64]
  for at in 0..block_size by 64 {
    invariant every j in 0..64 { sums[j] <= 9 * (at / 64) }
    invariant sums.sum() == differences[..at].sum(mask => Int(codes.cost_of_mask(mask)))

    for k in 0..64 {
      invariant sums.sum() == differences[..at + k].sum(mask => Int(codes.cost_of_mask(mask)))

      sums[k] +%= codes.cost_of_mask(differences[at + k])
    }
  }

  vectors.total(sums)
}

// Returns no more than a full block's `cost`, and more quickly. It only misses the zero bytes that
// are kept because they lie between others.
pub inline fn least_cost(values: [u64], predictions: [u64]) -> Size {
  require values.size == block_size, predictions.size == block_size

  claim result <= format.total_cost(values, predictions, block_size)

  var differing = [u8(0); 64], changed = [u64(0); 8]
  for at in 0..block_size by 8 {
    invariant every j in 0..64 { differing[j] <= at / 8 }
    invariant every j in 0..8 { changed[j] <= at / 8 }
    invariant Lanes { differing, changed }.total(8) <= format.total_cost(values, predictions, at)

    bytes = vectors.residuals(values, predictions, at)
    spec was = Lanes { differing, changed }
    for k in 0..64 { differing[k] +%= min(bytes[k], 1) }
    for k in 0..8 { changed[k] +%= min(bytes.load_le64(8 * k), 1) }
    proof row_is_within_cost(was, Lanes { differing, changed }, bytes, values, predictions, at)
  }

  // Each lane has counted to at most 32, so they can share bytes.
  var sums = [u8(0); 64]
  for k in 0..8 {
    invariant every j in 0..8 * k {
      sums[j] == differing[j] + if j % 8 == 0 { changed[j / 8] } else { 0 }
    }

    proof adds_to_first_byte(differing, 8 * k, changed[k])
    sums.store_le64(8 * k, differing.load_le64(8 * k) +% changed[k])
  }

  prove every j in 0..9 { sums[..8 * j].sum() == Lanes { differing, changed }.total(j) }

  vectors.total(sums)
}

pub inline fn find_codes(differences: Differences) -> Codes {
  claim every i in 0..block_size { result[i] == codes.of_mask(differences[i]) }

  var found = [u8(0); block_size]
  for at in 0..block_size by 64 {
    for k in 0..64 { found[at + k] = codes.of_mask(differences[at + k]) }
  }

  found
}
