// Squeezes residuals eight at a time, with one 64-byte shuffle for each row.
//
// Every store moves all 64 bytes, however few the row keeps. So the buffer always has room for the
// largest block, and what lies past the kept bytes means nothing.

import ./codes
import ./sparse { Bitmap }
import ./survey { Codes, block_size, max_kept }
import ./vectors { Vector }

// Writes the bytes that each residual keeps, one after another, at the start of `payload`.
pub inline fn squeeze(
  values: [u64],
  predictions: [u64],
  block: Codes,
  bitmap: Bitmap,
  edit payload: [u8],
) {
  require values.size == block_size, predictions.size == block_size, payload.size == max_kept

  // For each value: where its bytes start and end among those that its row keeps, and how many of
  // the row's bytes before them are left out.
  var starts = [u8(0); block_size], ends = [u8(0); block_size], gaps = [u8(0); block_size]
  for first in 0..block_size by 64 {
    var kept = [u8(0); 64]
    for k in 0..64 { kept[k] = codes.kept(block[first + k]) }
    sums = vectors.running_sums(kept)
    for k in 0..64 { ends[first + k] = sums[k] }
    for k in 0..64 { starts[first + k] = sums[k] -% kept[k] }
    for k in 0..64 {
      gaps[first + k] = u8(8 * (k & 7)) +% ((block[first + k] -% 1) >> 3) -% starts[first + k]
    }
  }

  var at: Size = 0
  for part in 0..block_size / 64 {
    if bitmap.load_le64(8 * part) == 0 { continue }
    for row in 0..8 {
      first = 64 * part + 8 * row
      bytes = vectors.residuals(values, predictions, first)
      gap = vectors.pick(gaps.load_le64(first), owners(starts.load_le64(first)))
      var squeezed = [u8(0); 64]
      for k in 0..64 { squeezed[k] = bytes[(u8(k) +% gap[k]) & 63] }
      if at > max_kept - 64 { panic("a row keeps at most 64 bytes") }
      vectors.store(squeezed, edit payload, at)
      at += ends[first + 7]
    }
  }
}

// For each kept byte of a row, finds the last of the eight values that starts at or before it. It's
// a binary search in every lane at once.
inline fn owners(starts: u64) -> Vector {
  var owner = [u8(4); 64]
  half = vectors.pick(starts, owner)
  for k in 0..64 {
    owner[k] = if u8(k) < half[k] { 2 } else { 6 }
  }

  quarter = vectors.pick(starts, owner)
  for k in 0..64 {
    owner[k] = if u8(k) < quarter[k] { owner[k] -% 1 } else { owner[k] +% 1 }
  }

  eighth = vectors.pick(starts, owner)
  for k in 0..64 {
    owner[k] = if u8(k) < eighth[k] { owner[k] -% 1 } else { owner[k] }
  }

  owner
}
