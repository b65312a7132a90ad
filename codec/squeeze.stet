// Squeezes residuals eight at a time, with one 64-byte shuffle for each row.
//
// Every store moves all 64 bytes, however few the row keeps. So the buffer always has room for the
// largest block, and what lies past the kept bytes means nothing.

import ./codes
import ./format
import ./sparse { Bitmap }
import ./survey { Codes, block_size, max_kept }
import ./vectors { Vector }

part proofs/squeeze

// Returns the residuals that have a code, and zero for the rest.
pub spec fn coded(values: [u64], predictions: [u64], block: Codes) -> [u64] {
  opaque

  require values.size == block_size, predictions.size == block_size
  claim result.size == block_size
  claim every i in 0..block_size {
    result[i] == if block[i] == 0 { 0 } else { values[i] ^ predictions[i] }
  }

  range_list(0, block_size).map(i => if block[i] == 0 { 0 } else { values[i] ^ predictions[i] })
}

// Writes the bytes that each residual keeps, one after another, at the start of `payload`.
pub inline fn squeeze(
  values: [u64],
  predictions: [u64],
  block: Codes,
  bitmap: Bitmap,
  edit payload: [u8],
) {
  require values.size == block_size, predictions.size == block_size, payload.size == max_kept
  proved require sparse.is_bitmap_of(bitmap, block)
  spec residuals = coded(values, predictions, block)
  proved require every i in 0..block_size { block[i] == format.code_of(residuals[i]) }

  claim format.payload(residuals, block_size).is_prefix_of(payload)

  var starts = [u8(0); block_size], ends = [u8(0); block_size], gaps = [u8(0); block_size]
  place(block, edit starts, edit ends, edit gaps)

  var at: Size = 0
  spec kept = coded(values, predictions, block)
  for part in 0..block_size / 64 {
    proof skips_word(kept, block, bitmap, part)
    if bitmap.load_le64(8 * part) == 0 { continue }
    for row in 0..8 {
      // Without this, the proof takes a long search.
      invariant at <= 512 * part + 64 * row
        and payload[..at] == format.payload(kept, 64 * part + 8 * row)

      first = 64 * part + 8 * row
      bytes = vectors.residuals(values, predictions, first)
      squeezed = gather(bytes, starts.load_le64(first), gaps.load_le64(first))
      proof squeezes_row(values, predictions, block, starts, ends, gaps, first, bytes, squeezed)
      vectors.store(squeezed, edit payload, at)
      at += ends[first + 7]
    }
  }
}

// Finds, for each value, where its bytes start and end among those that its row keeps, and how many
// of the row's bytes before them are left out.
inline fn place(block: Codes, edit starts: Codes, edit ends: Codes, edit gaps: Codes) {
  claim every i in 0..block_size { is_placed(block, starts, ends, gaps, i) }

  for first in 0..block_size by 64 {
    invariant every i in 0..first { is_placed(block, starts, ends, gaps, i) }

    var kept = [u8(0); 64]
    for k in 0..64 { kept[k] = codes.kept(block[first + k]) }
    sums = vectors.running_sums(kept)
    for k in 0..64 { ends[first + k] = sums[k] }
    for k in 0..64 { starts[first + k] = sums[k] -% kept[k] }
    for k in 0..64 {
      gaps[first + k] = u8(8 * (k & 7)) +% ((block[first + k] -% 1) >> 3) -% starts[first + k]
    }
  }
}

// Moves a row's kept bytes to the front. The last two arguments have a byte for each value.
inline fn gather(bytes: Vector, starts: u64, gaps: u64) -> Vector {
  claim every k in 0..64 {
    result[k] == bytes[(k + byte_of(gaps, owner_of(starts, k))) % 64]
  }

  gap = vectors.pick(gaps, owners(starts))
  var squeezed = [u8(0); 64]
  for k in 0..64 { squeezed[k] = bytes[(u8(k) +% gap[k]) & 63] }
  squeezed
}

// For each kept byte of a row, finds the last of the eight values that starts at or before it. It's
// a binary search in every lane at once.
inline fn owners(starts: u64) -> Vector {
  claim every k in 0..64 { result[k] == owner_of(starts, k) }

  var owner = [u8(4); 64]
  half = vectors.pick(starts, owner)
  for k in 0..64 {
    owner[k] = if u8(k) < half[k] { 2 } else { 6 }
  }

  quarter = vectors.pick(starts, owner)
  for k in 0..64 {
    owner[k] = if u8(k) < quarter[k] { owner[k] -% 1 } else { owner[k] +% 1 }
  }

  eighth = vectors.pick(starts, owner)
  for k in 0..64 {
    owner[k] = if u8(k) < eighth[k] { owner[k] -% 1 } else { owner[k] }
  }

  owner
}
