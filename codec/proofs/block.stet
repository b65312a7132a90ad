part of block

// Whether `encode` has found the shortest block among the first `done` distances.
spec fn is_best(
  window: Window,
  count: Size,
  distances: [Distance],
  done: Int,
  size: Int,
  best: Predictor?,
  differences: Differences,
) -> Bool {
  require count <= block_size, 0 <= done <= distances.size

  values = window.block()
  bytes = format.shortest(values[..count], tried(window, count, distances), done)
  if bytes.size != size { return false }
  place = best else return bytes == format.raw(values[..count])
  place < done
    and bytes == format.predicted(tried(window, count, distances)[place], place)
    and survey.are_differences(differences, values, window.predictions(distances[place]), count)
}

proof fn codes_are_listed(block: Codes, residuals: [u64], done: Int) {
  require residuals.size <= block_size, 0 <= done <= block_size
  require every i in 0..block_size {
    block[i] == if i < residuals.size { format.code_of(residuals[i]) } else { 0 }
  }

  claim sparse.nonzero(block, done) == format.code_list(residuals, min(done, residuals.size))

  if done > 0 { codes_are_listed(block, residuals, done - 1) }
}

// What `trim` puts together is what the format asks for.
proof fn parts_are_the_formats(
  values: [u64],
  predictions: [u64],
  count: Int,
  block: Codes,
  bitmap: Bitmap,
) {
  require values.size == block_size, predictions.size == block_size, 0 <= count <= block_size
  require every i in 0..block_size {
    block[i] == if i < count { format.code_of(values[i] ^ predictions[i]) } else { 0 }
  }

  require sparse.is_bitmap_of(bitmap, block)

  spec residuals = format.xors(values, predictions, count)
  claim bitmap[..(count + 7) / 8] == format.bitmap(residuals)
  claim sparse.nonzero(block, block_size) == format.code_list(residuals, count)
  claim format.payload(coded(values, predictions, block), block_size)
    == format.payload(residuals, count)
  claim every i in 0..block_size {
    block[i] == format.code_of(coded(values, predictions, block)[i])
  }

  all = format.xors(values, predictions, count)
  front = bitmap[..(count + 7) / 8]

  format.same_marks_are_equal(front, format.bitmap(all))
  codes_are_listed(block, all, block_size)
  format.zeros_add_nothing(coded(values, predictions, block), count, block_size)
  format.payloads_agree(coded(values, predictions, block), all, count)
}
