// Length codes, which say what is left of a residual once its ends are trimmed.
//
// A residual is a value XORed with its prediction. Its code is 8 * skipped + kept, where `skipped`
// counts the zero bytes at its low end, and `kept` counts the bytes from there up to the highest
// one that isn't zero. A residual of zero keeps nothing, and has the code 0.

import ./format

pub const code_limit = 64

// Returns the code of a residual, given a mask with a bit set for each byte that isn't zero.
//
// It looks up each half of the mask in a table of 16, because a vector does that in one shuffle.
pub inline fn of_mask(mask: u8) -> u8 {
  claim if mask == 0 {
    result == 0
  } else {
    skipped(result) == mask.trailing_zeros()
      and skipped(result) + kept(result) == 8 - mask.leading_zeros()
  }

  claim is_valid(result)

  low = mask & 15
  high = mask >> 4

  // 8 * start + (end - start) is 7 * start + end.
  start_times_7 = min(low_start_times_7[low], high_start_times_7[high])
  end = max(low_end[low], high_end[high])
  if mask == 0 { 0 } else { start_times_7 +% end }
}

const low_start_times_7: [u8; 16] = [56, 0, 7, 0, 14, 0, 7, 0, 21, 0, 7, 0, 14, 0, 7, 0]

const high_start_times_7: [u8; 16] = [
  56, 28, 35, 28, 42, 28, 35, 28, 49, 28, 35, 28, 42, 28, 35, 28,
]

const low_end: [u8; 16] = [0, 1, 2, 2, 3, 3, 3, 3, 4, 4, 4, 4, 4, 4, 4, 4]
const high_end: [u8; 16] = [0, 5, 6, 6, 7, 7, 7, 7, 8, 8, 8, 8, 8, 8, 8, 8]

// Returns how many bytes a residual with this mask is stored in, counting its code.
pub inline fn cost_of_mask(mask: u8) -> u8 {
  claim result == if mask == 0 { 0 } else { 1 + kept(of_mask(mask)) }

  low = mask & 15
  high = mask >> 4
  max(low_end_plus_1[low], high_end_plus_1[high])
    .saturating_sub(min(low_start[low], high_start[high]))
}

const low_start: [u8; 16] = [8, 0, 1, 0, 2, 0, 1, 0, 3, 0, 1, 0, 2, 0, 1, 0]
const high_start: [u8; 16] = [8, 4, 5, 4, 6, 4, 5, 4, 7, 4, 5, 4, 6, 4, 5, 4]
const low_end_plus_1: [u8; 16] = [0, 2, 3, 3, 4, 4, 4, 4, 5, 5, 5, 5, 5, 5, 5, 5]
const high_end_plus_1: [u8; 16] = [0, 6, 7, 7, 8, 8, 8, 8, 9, 9, 9, 9, 9, 9, 9, 9]

// Returns how many zero bytes were trimmed from the low end.
pub inline fn skipped(code: u8) -> u8 {
  claim result == format.skipped(code)

  if code == 0 { 0 } else { (code - 1) >> 3 }
}

// Returns how many bytes are stored.
pub inline fn kept(code: u8) -> u8 {
  claim result <= 8
  claim result == format.kept(code)

  if code == 0 { 0 } else { ((code - 1) & 7) + 1 }
}

// Whether the bytes that a code describes lie inside a 64-bit value.
pub inline fn is_valid(code: u8) -> Bool {
  claim if result { code < code_limit }

  skipped(code) + kept(code) <= 8
}
