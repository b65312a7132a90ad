part of squeeze

spec fn is_placed(block: Codes, starts: Codes, ends: Codes, gaps: Codes, i: Int) -> Bool {
  require 0 <= i < block_size

  starts[i] == (if i % 8 == 0 { 0 } else { ends[i - 1] })
    and ends[i] == starts[i] + format.kept(block[i])
    and (block[i] == 0 or gaps[i] == u8.wrap(8 * (i % 8) + format.skipped(block[i]) - starts[i]))
}

// The binary search that `owners` does in lane `k`.
spec fn owner_of(starts: u64, k: Int) -> Int {
  claim 0 <= result < 8
  claim result == 0 or byte_of(starts, result) <= k
  claim result == 7 or k < byte_of(starts, result + 1)

  half = if k < byte_of(starts, 4) { 2 } else { 6 }
  quarter = if k < byte_of(starts, half) { half - 1 } else { half + 1 }
  if k < byte_of(starts, quarter) { quarter - 1 } else { quarter }
}

proof fn skips_word(residuals: [u64], block: Codes, bitmap: Bitmap, part: Int) {
  require residuals.size == block_size, 0 <= part < 4, sparse.is_bitmap_of(bitmap, block)
  require every i in 0..block_size { block[i] == format.code_of(residuals[i]) }
  claim if bitmap.load_le64(8 * part) == 0 {
    format.payload(residuals, 64 * part + 64) == format.payload(residuals, 64 * part)
  }

  if bitmap.load_le64(8 * part) == 0 {
    format.zeros_add_nothing(residuals, 64 * part, 64 * part + 64)
  }
}

proof fn squeezes_row(
  values: [u64],
  predictions: [u64],
  block: Codes,
  starts: Codes,
  ends: Codes,
  gaps: Codes,
  first: Int,
  bytes: Vector,
  squeezed: Vector,
) {
  require values.size == block_size,
    predictions.size == block_size,
    0 <= first < block_size,
    first % 8 == 0

  spec residuals = coded(values, predictions, block)

  require every i in 0..block_size { block[i] == format.code_of(residuals[i]) }
  require every i in 0..block_size { is_placed(block, starts, ends, gaps, i) }
  require vectors.are_residuals(bytes, values, predictions, first)
  require every k in 0..64 {
    squeezed[k]
      == bytes[(k + byte_of(gaps.load_le64(first), owner_of(starts.load_le64(first), k))) % 64]
  }

  claim ends[first + 7] <= 64
  claim format.payload(residuals, first + 8)
    == format.payload(residuals, first) + squeezed[..ends[first + 7]]

  kept = coded(values, predictions, block)
  loaded_word_has_bytes(starts, first)
  loaded_word_has_bytes(gaps, first)
  prove every j in 0..8 { ends[first + j] <= 8 * j + 8 }

  prove every j in 0..8 {
    squeezed[starts[first + j]..ends[first + j]] == format.kept_bytes(kept[first + j])
  } by {
    prove is_placed(block, starts, ends, gaps, first + j)
    prove every t in 0..format.kept(block[first + j]) {
      squeezed[starts[first + j] + t] == format.kept_bytes(kept[first + j])[t]
    } by {
      k = starts[first + j] + t
      owner = owner_of(starts.load_le64(first), k)
      if owner < j {
        starts_rise(block, starts, ends, gaps, first + owner + 1, first + j)
      }

      if owner > j {
        starts_rise(block, starts, ends, gaps, first + j + 1, first + owner)
      }

      prove owner == j
    }
  }

  prove every j in 0..8 {
    format.payload(kept, first + j + 1) == format.payload(kept, first) + squeezed[..ends[first + j]]
  }
}

proof fn starts_rise(block: Codes, starts: Codes, ends: Codes, gaps: Codes, from: Int, to: Int) {
  require 0 <= from <= to < block_size, from / 8 == to / 8
  require every i in 0..block_size { is_placed(block, starts, ends, gaps, i) }
  decreases to - from
  claim starts[from] <= starts[to]

  if from < to { starts_rise(block, starts, ends, gaps, from, to - 1) }
}
