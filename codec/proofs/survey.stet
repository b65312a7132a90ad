part of survey

// Whether the mask has a bit for just those bytes of the residual that aren't zero.
spec fn is_mask_of(mask: u8, residual: u64) -> Bool {
  every k in 0..8 { ((mask >> k) & 1 == 1) == (byte_of(residual, k) != 0) }
}

proof fn mask_gives_code(mask: u8, residual: u64) {
  require is_mask_of(mask, residual)
  claim codes.of_mask(mask) == format.code_of(residual)

  prove (mask == 0) == (residual == 0) by bits
  prove mask.trailing_zeros() == residual.trailing_zeros() / 8 by bits
  prove mask.leading_zeros() == residual.leading_zeros() / 8 by bits
}

proof fn masks_give_codes(bits: u64, bytes: Vector, values: [u64], predictions: [u64], at: Int) {
  require vectors.are_residuals(bytes, values, predictions, at)
  require every k in 0..64 { has_bit(bits, k) == (bytes[k] != 0) }
  claim every j in 0..8 {
    codes.of_mask(byte_of(bits, j)) == format.code_of(values[at + j] ^ predictions[at + j])
  } by {
    residual = values[at + j] ^ predictions[at + j]

    mask_gives_code(byte_of(bits, j), residual)
  }
}

// What `least_cost` has counted. Each of its eight lanes has every eighth value.
spec data Lanes { differing: [u8; 64], changed: [u64; 8] }

spec fn Lanes.one(self, j: Int) -> Int {
  require 0 <= j < 8

  Int(@changed[j]) + @differing[8 * j..8 * j + 8].sum()
}

spec fn Lanes.total(self, count: Int) -> Int {
  require 0 <= count <= 8

  if count == 0 { 0 } else { @total(count - 1) + @one(count - 1) }
}

proof fn row_is_within_cost(
  was: Lanes,
  now: Lanes,
  bytes: Vector,
  values: [u64],
  predictions: [u64],
  at: Int,
) {
  require vectors.are_residuals(bytes, values, predictions, at)
  require every k in 0..64 { now.differing[k] == was.differing[k] + min(bytes[k], 1) }
  require every j in 0..8 {
    now.changed[j] == was.changed[j] + min(bytes.load_le64(8 * j), 1)
  }

  claim every j in 0..9 {
    now.total(j) - was.total(j)
      <= format.total_cost(values, predictions, at + j) - format.total_cost(values, predictions, at)
  }

  prove every j in 0..8 {
    now.one(j) <= was.one(j) + format.cost(values[at + j] ^ predictions[at + j])
  } by {
    count_is_within_cost(
      was.differing[8 * j..8 * j + 8],
      now.differing[8 * j..8 * j + 8],
      values[at + j] ^ predictions[at + j],
    )
  }
}

proof fn count_is_within_cost(was: [u8], now: [u8], residual: u64) {
  require was.size == 8, now.size == 8
  require every k in 0..8 { now[k] == was[k] + min(byte_of(residual, k), 1) }
  claim now.sum() - was.sum() + min(residual, 1) <= format.cost(residual)

  prove now.sum() == Int(now[0]) + now[1] + now[2] + now[3] + now[4] + now[5] + now[6] + now[7]
  prove was.sum() == Int(was[0]) + was[1] + was[2] + was[3] + was[4] + was[5] + was[6] + was[7]

  unfold format.code_of(residual)
}

proof fn adds_to_first_byte(bytes: [u8], at: Int, count: u64) {
  require 0 <= at <= bytes.size - 8, count + bytes[at] <= 255
  claim every k in 0..8 {
    byte_of(bytes.load_le64(at) +% count, k) == bytes[at + k] + if k == 0 { count } else { 0 }
  }
}

pub proof fn cost_is_the_formats(
  differences: Differences,
  values: [u64],
  predictions: [u64],
  count: Int,
) {
  require are_differences(differences, values, predictions, count)
  claim differences.sum(mask => Int(codes.cost_of_mask(mask)))
    == format.total_cost(values, predictions, count)

  prove every i in 0..block_size + 1 {
    differences[..i].sum(mask => Int(codes.cost_of_mask(mask)))
      == format.total_cost(values, predictions, min(i, count))
  }
}
