// The format of a block, for claims to refer to. It calls none of the package's code.

// A length code is 8 * skipped + kept, or 0 if it keeps nothing.
pub spec fn skipped(code: u8) -> Int {
  if code == 0 { 0 } else { (code - 1) / 8 }
}

pub spec fn kept(code: u8) -> Int {
  if code == 0 { 0 } else { (code - 1) % 8 + 1 }
}

// Returns the code that trims the zero bytes at both ends of a residual.
pub spec fn code_of(residual: u64) -> u8 {
  opaque

  claim (result == 0) == (residual == 0)
  claim skipped(result) + kept(result) <= 8

  if residual == 0 { return 0 }
  low = residual.trailing_zeros() / 8
  high = residual.leading_zeros() / 8
  u8(8 * low + (8 - low - high))
}

// Returns how many bytes a residual's code and kept bytes take.
pub spec fn cost(residual: u64) -> Int {
  if residual == 0 { 0 } else { 1 + kept(code_of(residual)) }
}

pub spec fn total_cost(values: [u64], predictions: [u64], count: Int) -> Int {
  require 0 <= count <= values.size, count <= predictions.size
  claim 0 <= result <= 9 * count

  if count == 0 { return 0 }
  total_cost(values, predictions, count - 1) + cost(values[count - 1] ^ predictions[count - 1])
}

// Returns the size of a block of `count` values with these predictions: a repeat, or else trimmed.
pub spec fn predicted_size(values: [u64], predictions: [u64], count: Int) -> Int {
  require 0 <= count <= values.size, count <= predictions.size

  total = total_cost(values, predictions, count)
  if total == 0 { 1 } else { 1 + (count + 7) / 8 + total }
}
