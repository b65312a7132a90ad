// Operations on 64 bytes at once. With AVX-512, each takes just a few instructions.

pub type Vector = [u8; 64]

pub inline fn load(input: [u8], at: Size) -> Vector {
  require at + 64 <= input.size

  var bytes = [u8(0); 64]
  for k in 0..64 { bytes[k] = input[at + k] }
  bytes
}

pub inline fn store(bytes: Vector, edit out: [u8], at: Size) {
  require at + 64 <= out.size

  for k in 0..64 { out[at + k] = bytes[k] }
}

// Returns the XOR of eight values with eight others.
pub inline fn residuals(values: [u64], predictions: [u64], at: Size) -> Vector {
  require at + 8 <= values.size, at + 8 <= predictions.size

  var bytes = [u8(0); 64]
  for k in 0..8 {
    bytes.store_le64(8 * k, values[at + k] ^ predictions[at + k])
  }

  bytes
}

// Adds to each byte those before it in its group of eight. A group's total has to fit in a byte.
pub inline fn running_sums(bytes: Vector) -> Vector {
  var groups = [u64(0); 8], sums = [u8(0); 64]
  for k in 0..8 { groups[k] = bytes.load_le64(8 * k) }
  for k in 0..8 { groups[k] +%= groups[k] <<% 8 }
  for k in 0..8 { groups[k] +%= groups[k] <<% 16 }
  for k in 0..8 { groups[k] +%= groups[k] <<% 32 }
  for k in 0..8 { sums.store_le64(8 * k, groups[k]) }
  sums
}

pub inline fn total(bytes: Vector) -> Size {
  var sum: u32 = 0
  for k in 0..64 { sum += bytes[k] }
  sum
}

// Repeats each of a word's bytes eight times.
pub inline fn spread(word: u64) -> Vector {
  all = copies(word)
  var bytes = [u8(0); 64]
  for k in 0..64 { bytes[k] = all[(k & 48) + k / 8] }
  bytes
}

// Looks up each index, which is from 0 to 7, among a word's bytes. It's written as what a shuffle
// does with any index, so that it becomes one.
pub inline fn pick(word: u64, indexes: Vector) -> Vector {
  all = copies(word)
  var bytes = [u8(0); 64]
  for k in 0..64 {
    bytes[k] = if indexes[k] < 0x80 { all[(k & 48) + (indexes[k] & 15)] } else { 0 }
  }

  bytes
}

inline fn copies(word: u64) -> Vector {
  var bytes = [u8(0); 64]
  for k in 0..8 { bytes.store_le64(8 * k, word) }
  bytes
}
