part of block

// Whether `encode` has found the shortest block among the first `done` distances.
spec fn is_best(
  window: Window,
  count: Size,
  distances: [Distance],
  done: Int,
  size: Int,
  best: Predictor?,
  differences: Differences,
) -> Bool {
  require count <= block_size, 0 <= done <= distances.size

  values = window.block()
  bytes = format.shortest(values[..count], tried(window, count, distances), done)
  if bytes.size != size { return false }
  place = best else return bytes == format.raw(values[..count])
  place < done
    and bytes == format.predicted(tried(window, count, distances)[place], place)
    and survey.are_differences(differences, values, window.predictions(distances[place]), count)
}

proof fn codes_are_listed(block: Codes, residuals: [u64], done: Int) {
  require residuals.size <= block_size, 0 <= done <= block_size
  require every i in 0..block_size {
    block[i] == if i < residuals.size { format.code_of(residuals[i]) } else { 0 }
  }

  claim sparse.nonzero(block, done) == format.code_list(residuals, min(done, residuals.size))

  if done > 0 { codes_are_listed(block, residuals, done - 1) }
}

// What `trim` puts together is what the format asks for.
proof fn parts_are_the_formats(
  values: [u64],
  predictions: [u64],
  count: Int,
  block: Codes,
  bitmap: Bitmap,
) {
  require values.size == block_size, predictions.size == block_size, 0 <= count <= block_size
  require every i in 0..block_size {
    block[i] == if i < count { format.code_of(values[i] ^ predictions[i]) } else { 0 }
  }

  require sparse.is_bitmap_of(bitmap, block)

  spec residuals = format.xors(values, predictions, count)
  claim bitmap[..(count + 7) / 8] == format.bitmap(residuals)
  claim sparse.nonzero(block, block_size) == format.code_list(residuals, count)
  claim format.payload(coded(values, predictions, block), block_size)
    == format.payload(residuals, count)
  claim every i in 0..block_size {
    block[i] == format.code_of(coded(values, predictions, block)[i])
  }

  all = format.xors(values, predictions, count)
  front = bitmap[..(count + 7) / 8]

  format.same_marks_are_equal(front, format.bitmap(all))
  codes_are_listed(block, all, block_size)
  format.zeros_add_nothing(coded(values, predictions, block), count, block_size)
  format.payloads_agree(coded(values, predictions, block), all, count)
}

proof fn padding_changes_nothing(input: [u8], padded: [u8], count: Int) {
  require count >= 0, input.is_prefix_of(padded)

  spec size = meaning.body_size(padded, count)
  claim meaning.body_size(input, count)
    == if size is some(used) and used <= input.size { size } else { none }
  claim meaning.body_size(input, count) is none or every i in 0..count {
    meaning.residual_at(input, count, i) == meaning.residual_at(padded, count, i)
  }

  if meaning.body_size(input, count) is not none {
    meaning.body_ignores_the_rest(input, padded, count)
  }

  if meaning.body_size(padded, count) is some(used) and used <= input.size {
    meaning.body_ignores_the_rest(padded, input, count)
  }
}

// Returns the last two values of a full block that looks no further back than its tail.
pub spec fn tail_after(input: [u8], distances: [Distance], tail: Tail) -> Tail {
  tag = input.first() else return tail
  if tag == raw_tag {
    return [input.le64(1 + 8 * 254) else 0, input.le64(1 + 8 * 255) else 0]
  }

  distance = if meaning.distance_of(tag, distances) == 1 { 1 } else { 2 }
  if tag % 2 == 0 { return [tail[2 - distance], tail[1]] }
  [
    predict.chained(input[1..], block_size, distance, tail, 254),
    predict.chained(input[1..], block_size, distance, tail, 255),
  ]
}

// Those are the values that the format gives it.
pub proof fn skimming_follows(input: [u8], distances: [Distance], segment: [u64], start: Int) {
  require meaning.size_of(input, block_size, distances) is not none,
    meaning.distance_of(input[0], distances) <= 2
  require meaning.holds(input, distances, segment, start, block_size)
  claim tail_after(input, distances, meaning.tail_at(segment, start))
    == meaning.tail_at(segment, start + block_size)

  tail = meaning.tail_at(segment, start)
  distance = meaning.distance_of(input[0], distances)
  prove every i in 0..block_size {
    segment[start + i]
      == meaning.residual_of(input, block_size, i) ^ format.prediction(segment, start + i, distance)
  }

  if input[0] != raw_tag and input[0] % 2 == 0 {
    prove every i in 0..block_size {
      segment[start + i] == if distance == 2 and i % 2 == 0 { tail[0] } else { tail[1] }
    }
  }

  if input[0] != raw_tag and input[0] % 2 == 1 {
    prove every i in 0..block_size {
      segment[start + i] == predict.chained(input[1..], block_size, distance, tail, i)
    }
  }
}

pub spec fn can_predict(window: Window, distances: [Distance], end: Int) -> Bool {
  every distance in distances { window.can_predict(distance, end) }
}

// With the right history, `encode` writes the block that the format gives these values.
pub proof fn encodes(
  window: Window,
  segment: [u64],
  start: Int,
  count: Size,
  distances: [Distance],
) {
  require 0 <= start, count <= block_size, start + count <= segment.size
  require window.follows(segment[..start]), can_predict(window, distances, start + count)
  require window.block()[..count] == segment[start..start + count]
  claim format.shortest(window.block()[..count], tried(window, count, distances), distances.size)
    == format.block(segment, start, count, distances)

  prove every place in 0..distances.size {
    tried(window, count, distances)[place]
      == format.residuals(segment, start, count, distances[place])
  }
}

// With the right history, `decode` gives the first `done` of the values that the block holds.
pub proof fn decodes(
  window: Window,
  input: [u8],
  distances: [Distance],
  segment: [u64],
  start: Int,
  count: Size,
  done: Int,
) {
  require 0 <= done <= count, meaning.holds(input, distances, segment, start, count)
  require is_decoded(window, input, count, distances), window.follows(segment[..start])
  require window.can_predict(
    meaning.distance_of(meaning.byte_at(input, 0), distances),
    start + count,
  )
  decreases done
  claim every i in 0..done { window.block()[i] == segment[start + i] }

  if done > 0 {
    decodes(window, input, distances, segment, start, count, done - 1)
  }
}
