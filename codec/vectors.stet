// Operations on 64 bytes at once. With AVX-512, each takes just a few instructions.

pub type Vector = [u8; 64]

pub inline fn load(input: [u8], at: Size) -> Vector {
  require at + 64 <= input.size

  claim every k in 0..64 { result[k] == input[at + k] }

  var bytes = [u8(0); 64]
  for k in 0..64 { bytes[k] = input[at + k] }
  bytes
}

pub inline fn store(bytes: Vector, edit out: [u8], at: Size) {
  require at + 64 <= out.size

  claim out[at..at + 64] == bytes and out[..at] == (old out)[..at]

  for k in 0..64 { out[at + k] = bytes[k] }
}

// Returns the XOR of eight values with eight others.
pub inline fn residuals(values: [u64], predictions: [u64], at: Size) -> Vector {
  require at + 8 <= values.size, at + 8 <= predictions.size

  claim are_residuals(result, values, predictions, at)

  var bytes = [u8(0); 64]
  for k in 0..8 {
    bytes.store_le64(8 * k, values[at + k] ^ predictions[at + k])
  }

  bytes
}

pub spec fn are_residuals(bytes: Vector, values: [u64], predictions: [u64], at: Int) -> Bool {
  0 <= at <= min(values.size, predictions.size) - 8 and every k in 0..64 {
    bytes[k] == byte_of(values[at + k / 8] ^ predictions[at + k / 8], k % 8)
  }
}

// Adds to each byte those before it in its group of eight. A group's total has to fit in a byte.
pub inline fn running_sums(bytes: Vector) -> Vector {
  proved require every k in 0..64 { bytes[k] <= 8 }
  claim every k in 0..64 {
    result[k] == bytes[k] + if k % 8 == 0 { 0 } else { result[k - 1] }
  }

  var groups = [u64(0); 8], sums = [u8(0); 64]
  for k in 0..8 { groups[k] = bytes.load_le64(8 * k) }
  for k in 0..8 { groups[k] +%= groups[k] <<% 8 }
  for k in 0..8 { groups[k] +%= groups[k] <<% 16 }
  for k in 0..8 { groups[k] +%= groups[k] <<% 32 }
  for k in 0..8 { sums.store_le64(8 * k, groups[k]) }
  sums
}

pub inline fn total(bytes: Vector) -> Size {
  claim result == bytes.sum()

  var sum: u32 = 0
  for k in 0..64 { sum += bytes[k] }
  sum
}

// Repeats each of a word's bytes eight times.
pub inline fn spread(word: u64) -> Vector {
  claim every k in 0..64 { result[k] == byte_of(word, k / 8) }

  all = copies(word)
  var bytes = [u8(0); 64]
  for k in 0..64 { bytes[k] = all[(k & 48) + k / 8] }
  bytes
}

// Looks up each index, which is from 0 to 7, among a word's bytes. It's written as what a shuffle
// does with any index, so that it becomes one.
pub inline fn pick(word: u64, indexes: Vector) -> Vector {
  claim every k in 0..64 {
    if indexes[k] < 8 { result[k] == byte_of(word, indexes[k]) }
  }

  all = copies(word)
  var bytes = [u8(0); 64]
  for k in 0..64 {
    bytes[k] = if indexes[k] < 0x80 { all[(k & 48) + (indexes[k] & 15)] } else { 0 }
  }

  bytes
}

inline fn copies(word: u64) -> Vector {
  claim every k in 0..64 { result[k] == byte_of(word, k % 8) }

  var bytes = [u8(0); 64]
  for k in 0..8 { bytes.store_le64(8 * k, word) }
  bytes
}
