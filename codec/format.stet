// The bytes that a block is written as, for claims to refer to. It calls none of the package's
// code.

part proofs/format

// A length code is 8 * skipped + kept, or 0 if it keeps nothing.
pub spec fn skipped(code: u8) -> Int {
  if code == 0 { 0 } else { (code - 1) / 8 }
}

pub spec fn kept(code: u8) -> Int {
  if code == 0 { 0 } else { (code - 1) % 8 + 1 }
}

// Returns the code that trims the zero bytes at both ends of a residual.
pub spec fn code_of(residual: u64) -> u8 {
  opaque

  claim (result == 0) == (residual == 0)
  claim skipped(result) + kept(result) <= 8

  if residual == 0 { return 0 }
  low = residual.trailing_zeros() / 8
  high = residual.leading_zeros() / 8
  u8(8 * low + (8 - low - high))
}

// Returns how many bytes a residual's code and kept bytes take.
pub spec fn cost(residual: u64) -> Int {
  if residual == 0 { 0 } else { 1 + kept(code_of(residual)) }
}

pub spec fn total_cost(values: [u64], predictions: [u64], count: Int) -> Int {
  require 0 <= count <= values.size, count <= predictions.size
  claim 0 <= result <= 9 * count

  if count == 0 { return 0 }
  total_cost(values, predictions, count - 1) + cost(values[count - 1] ^ predictions[count - 1])
}

// Returns the size of a block of `count` values with these predictions: a repeat, or else trimmed.
pub spec fn predicted_size(values: [u64], predictions: [u64], count: Int) -> Int {
  require 0 <= count <= values.size, count <= predictions.size

  total = total_cost(values, predictions, count)
  if total == 0 { 1 } else { 1 + (count + 7) / 8 + total }
}

pub spec fn xors(values: [u64], predictions: [u64], count: Int) -> [u64] {
  opaque

  require 0 <= count <= values.size, count <= predictions.size
  claim result.size == count, every i in 0..count { result[i] == values[i] ^ predictions[i] }

  range_list(0, count).map(i => values[i] ^ predictions[i])
}

pub spec fn has_mark(bitmap: [u8], i: Int) -> Bool {
  i >= 0 and bitmap.get(i / 8) is some(byte) and (byte >> (i % 8)) & 1 == 1
}

// Returns the codes of the first `count` residuals, leaving out those that are zero.
pub spec fn code_list(residuals: [u64], count: Int) -> [u8] {
  require 0 <= count <= residuals.size
  claim result.size <= count

  if count == 0 { return [] }
  last = residuals[count - 1]
  code_list(residuals, count - 1) + if last == 0 { [] } else { [code_of(last)] }
}

// Returns the bytes that the first `count` residuals keep.
pub spec fn payload(residuals: [u64], count: Int) -> [u8] {
  require 0 <= count <= residuals.size
  claim result.size <= 8 * count

  if count == 0 {
    []
  } else {
    payload(residuals, count - 1) + kept_bytes(residuals[count - 1])
  }
}

pub spec fn kept_bytes(residual: u64) -> [u8] {
  opaque

  claim result.size == kept(code_of(residual))
  claim every k in 0..result.size {
    result[k] == byte_of(residual, skipped(code_of(residual)) + k)
  }

  code = code_of(residual)
  range_list(0, kept(code)).map(k => byte_of(residual, skipped(code) + k))
}

// Returns a bit for each residual, lowest first, that's set unless it's zero.
pub spec fn bitmap(residuals: [u64]) -> [u8] {
  opaque

  claim result.size == (residuals.size + 7) / 8
  claim every i in 0..8 * result.size { has_mark(result, i) == is_changed(residuals, i) } by {
    marks_are_changes(residuals, i)
  }

  range_list(0, (residuals.size + 7) / 8).map(at => marks(residuals, 8 * at))
}

pub spec fn is_changed(residuals: [u64], i: Int) -> Bool {
  residuals.get(i) is some(residual) and residual != 0
}

spec fn marks(residuals: [u64], first: Int) -> u8 {
  mark(residuals, first, 1)
    | mark(residuals, first + 1, 2)
    | mark(residuals, first + 2, 4)
    | mark(residuals, first + 3, 8)
    | mark(residuals, first + 4, 16)
    | mark(residuals, first + 5, 32)
    | mark(residuals, first + 6, 64)
    | mark(residuals, first + 7, 128)
}

spec fn mark(residuals: [u64], i: Int, bit: u8) -> u8 {
  if is_changed(residuals, i) { bit } else { 0 }
}

// Returns what follows a trimmed block's first byte.
pub spec fn trimmed(residuals: [u64]) -> [u8] {
  bitmap(residuals) + code_list(residuals, residuals.size) + payload(residuals, residuals.size)
}

// Returns the block that has these residuals, for the distance at this place in the list.
pub spec fn predicted(residuals: [u64], place: Int) -> [u8] {
  opaque

  claim result.size >= 1

  if code_list(residuals, residuals.size).is_empty() {
    [u8.wrap(2 * place)]
  } else {
    [u8.wrap(2 * place + 1)] + trimmed(residuals)
  }
}

pub spec fn raw(values: [u64]) -> [u8] { [255] + words(values) }

// Returns each number as 8 bytes, lowest first.
pub spec fn words(numbers: [u64]) -> [u8] {
  opaque

  claim result.size == 8 * numbers.size
  claim every at in 0..result.size { result[at] == byte_of(numbers[at / 8], at % 8) }

  range_list(0, 8 * numbers.size).map(at => byte_of(numbers[at / 8], at % 8))
}

// Returns the shortest block for these values, given their residuals at the first `count`
// distances. A tie goes to raw, and then to the distance that's listed first.
pub spec fn shortest(values: [u64], tried: [List<u64>], count: Int) -> [u8] {
  require 0 <= count <= tried.size
  claim 1 <= result.size <= raw(values).size
  claim every place in 0..count { result.size <= predicted(tried[place], place).size }

  if count == 0 { return raw(values) }
  best = shortest(values, tried, count - 1)
  next = predicted(tried[count - 1], count - 1)
  if next.size < best.size { next } else { best }
}

// A prediction is 0 if it would lie before the restart point, or if there's no distance.
pub spec fn prediction(segment: [u64], at: Int, distance: Int) -> u64 {
  if distance > 0 { segment.get(at - distance) else 0 } else { 0 }
}

pub spec fn residuals(segment: [u64], start: Int, count: Int, distance: Int) -> [u64] {
  opaque

  require 0 <= start, 0 <= count, start + count <= segment.size
  claim result.size == count
  claim every i in 0..count {
    result[i] == segment[start + i] ^ prediction(segment, start + i, distance)
  }

  range_list(0, count).map(i => segment[start + i] ^ prediction(segment, start + i, distance))
}

pub spec fn all_residuals(segment: [u64], start: Int, count: Int, distances: [Int]) -> [List<u64>] {
  opaque

  require 0 <= start, 0 <= count, start + count <= segment.size
  claim result.size == distances.size
  claim every place in 0..distances.size {
    result[place] == residuals(segment, start, count, distances[place])
  }

  distances.map(distance => residuals(segment, start, count, distance))
}

// Returns the block that has the `count` values of a segment from `start` on.
pub spec fn block(segment: [u64], start: Int, count: Int, distances: [Int]) -> [u8] {
  require 0 <= start, 0 <= count, start + count <= segment.size

  shortest(
    segment[start..start + count],
    all_residuals(segment, start, count, distances),
    distances.size,
  )
}
