// Encodes a block of up to 256 values in the smallest of the ways that it tries, and decodes it.
//
// A value's prediction is the value some distance before it, or 0 if that would lie before the
// restart point. A block's first byte says how it's stored, where n is a place in the stream's list
// of distances:
//
//   255      raw       Each value follows in 8 bytes, lowest first.
//   2n       repeat    Every value equals its prediction, and nothing follows.
//   2n + 1   trimmed   A bitmap follows, with a bit for each value, lowest first, that's set if it
//                      differs from its prediction. Then come the length codes of those that do, a
//                      byte each, and then the bytes that they keep, lowest first.

import ./format
import ./meaning
import ./predict
import ./rows
import ./sparse { Bitmap, packed_room }
import ./squeeze { coded, squeeze }
import ./survey { Codes, Differences, block_size, max_kept }
import ./window as windows { Distance, Tail, Window }

part proofs/block

pub const max_distances = 127
const raw_tag: u8 = 255

// A place in a list of distances.
type Predictor = Int where 0 <= it < max_distances

// A block is put together here. Its shuffles store past its end.
pub const buffer_size = 1 + block_size / 8 + block_size + max_kept
type Buffer = [u8; buffer_size]

// Writes the window's block, which has `count` values, at the start of `out`, and returns its size.
pub simd fn encode(window: Window, count: Size, distances: [Distance], edit out: Buffer) -> Size {
  require 1 <= count <= block_size, distances.size <= max_distances

  // These are exactly the bytes that the format asks for.
  claim out[..result]
    == format.shortest(window.block()[..count], tried(window, count, distances), distances.size)

  // The block is no larger than it would be raw, or with any of the distances.
  claim 1 <= result <= 1 + 8 * count
  claim every distance in distances { result <= size_with(window, count, distance) }

  // A tie goes to raw, and then to the distance that's listed first.
  values = window.block()
  var smallest: Size = 1 + 8 * count, best: Predictor? = none
  var differences = [u8(0); block_size]
  for predictor, distance in distances {
    invariant is_best(window, count, distances, predictor, smallest, best, differences)

    proof format.size_is_measured(values, window.predictions(distance), count, predictor)
    if predictor > 0 and count == block_size and least_size(window, distance) >= smallest {
      continue
    }

    found = survey.compare(values, window.predictions(distance), count)
    proof survey.cost_is_the_formats(found, values, window.predictions(distance), count)
    size = size_for(survey.cost(found), count)
    if size < smallest { (smallest, best, differences) = (size, predictor, found) }
    if size == 1 {
      proof format.one_byte_is_shortest(
        values[..count],
        tried(window, count, distances),
        predictor + 1,
        distances.size,
      )
      break  // Nothing is smaller.
    }
  }

  prove every place in 0..distances.size {
    smallest <= size_with(window, count, distances[place])
  } by {
    format.size_is_measured(values, window.predictions(distances[place]), count, place)
  }

  predictor = best else {
    out[0] = raw_tag
    for i in 0..count {
      invariant out[0] == raw_tag
        and every at in 0..8 * i { out[1 + at] == byte_of(values[at / 8], at % 8) }

      out.store_le64(1 + 8 * i, values[i])
    }

    return smallest
  }

  proof format.size_is_measured(values, window.predictions(distances[predictor]), count, predictor)
  out[0] = u8(2 * predictor + Int(smallest > 1))
  if smallest > 1 {
    trim(values, window.predictions(distances[predictor]), differences, count, edit out)
  }

  smallest
}

// Returns the block's residuals at each of the distances.
pub spec fn tried(window: Window, count: Size, distances: [Distance]) -> [List<u64>] {
  opaque

  require count <= block_size
  claim result.size == distances.size
  claim every place in 0..distances.size {
    result[place] == format.xors(window.block(), window.predictions(distances[place]), count)
  }

  distances.map(distance => format.xors(window.block(), window.predictions(distance), count))
}

// Returns the size that the format gives the window's block, if it's predicted from this distance.
spec fn size_with(window: Window, count: Size, distance: Distance) -> Int {
  require count <= block_size

  format.predicted_size(window.block(), window.predictions(distance), count)
}

// Returns a quick lower limit on a full block's size with this distance.
inline fn least_size(window: Window, distance: Distance) -> Size {
  size_for(survey.least_cost(window.block(), window.predictions(distance)), block_size)
}

// Returns how many bytes a block takes as a repeat, or else trimmed.
inline fn size_for(cost: Size, count: Size) -> Size {
  require count <= block_size

  if cost == 0 { 1 } else { 1 + bitmap_size(count) + cost }
}

// Writes what follows a trimmed block's first byte.
inline fn trim(
  values: [u64],
  predictions: [u64],
  differences: Differences,
  count: Size,
  edit out: Buffer,
) {
  require values.size == block_size, predictions.size == block_size, count <= block_size

  proved require survey.are_differences(differences, values, predictions, count)

  claim out[0] == old out[0]
  claim format.trimmed(format.xors(values, predictions, count)).is_prefix_of(out[1..])

  codes = survey.find_codes(differences)
  bitmap = sparse.bitmap_of(codes)
  proof parts_are_the_formats(values, predictions, count, codes, bitmap)
  out[1..1 + bitmap.size].copy_from(bitmap)
  codes_at = 1 + bitmap_size(count)
  payload_at = codes_at + sparse.pack(codes, bitmap, edit out[codes_at..codes_at + packed_room])
  squeeze(values, predictions, codes, bitmap, edit out[payload_at..payload_at + max_kept])
}

fn bitmap_size(count: Size) -> Size { (count + 7) / 8 }

// Decodes the block of `count` values that begins `input` into the window, and returns how many
// bytes it took, or none if those can't be a block.
pub fn decode(input: [u8], count: Size, distances: [Distance], edit window: Window) -> Size? {
  require 1 <= count <= block_size

  claim if result is some(used) { 1 <= used <= input.size }

  // It accepts just the blocks that the format does, and gives the values that they mean.
  claim result == meaning.size_of(input, count, distances)
  claim result is none or is_decoded(window, input, count, distances)
  claim window.is_around(old window)

  tag = try input.first()
  if tag == raw_tag {
    raw = try input.slice(1, 1 + 8 * count)
    load_raw(raw, edit window.block()[..count])
    return 1 + raw.size
  }

  distance = try distances.get(tag / 2)
  if tag % 2 == 0 {
    predict.repeat(distance, edit window)
    return 1
  }

  1 + try restore(input[1..], count, distance, edit window)
}

// Whether each of the window's values is its residual in `input`, XORed with its prediction.
pub spec fn is_decoded(window: Window, input: [u8], count: Size, distances: [Distance]) -> Bool {
  distance = meaning.distance_of(meaning.byte_at(input, 0), distances)
  count <= block_size and every i in 0..count {
    window.block()[i]
      == meaning.residual_of(input, count, i)
        ^ if distance == 0 { 0 } else { window.predictions(distance)[i] }
  }
}

// Returns the distance of a block with this first byte, if that reaches past the block's tail.
pub inline fn far_distance(tag: u8, distances: [Distance]) -> Distance? {
  distance = try distances.get(tag / 2)
  if distance > 2 { distance } else { none }
}

// Returns the size of the full block that begins `input` and its last two values, given the two
// before it. This is a shortcut, and returns none for any block that has to be left to `decode`.
pub inline fn skim(input: [u8], distances: [Distance], tail: Tail) -> (Size, Tail)? {
  claim if result is some((used, _)) { 1 <= used <= input.size }

  // It only accepts a block that `decode` does, and agrees with it.
  claim if result is some((used, last_two)) {
    meaning.size_of(input, block_size, distances) == used
      and meaning.distance_of(input[0], distances) <= 2
      and last_two == tail_after(input, distances, tail)
  }

  tag = try input.first()
  if tag == raw_tag {
    size: Size = 1 + 8 * block_size
    return (size, [try input.le64(size - 16), try input.le64(size - 8)])
  }

  distance = try distances.get(tag / 2)
  if distance > 2 { return none }
  if tag % 2 == 0 {
    return (1, [if distance == 1 { tail[1] } else { tail[0] }, tail[1]])
  }

  (size, last_two) = try predict.skim(input[1..], distance, tail)
  (1 + size, last_two)
}

simd fn load_raw(raw: [u8], edit values: [u64]) {
  require raw.size == 8 * values.size

  claim every i in 0..values.size { values[i] == raw.load_le64(8 * i) }

  for i in 0..values.size { values[i] = raw.load_le64(8 * i) }
}

// Restoring a block loads bytes from past its end. If there may have been too few of those, this
// tries again on a padded copy.
inline fn restore(input: [u8], count: Size, distance: Distance, edit window: Window) -> Size? {
  require count <= block_size

  claim result == meaning.body_size(input, count)
  claim window.is_around(old window)
  claim result is none or every i in 0..count {
    window.block()[i] == meaning.residual_at(input, count, i) ^ window.predictions(distance)[i]
  }

  if predict.restore(input, count, distance, edit window) is some(size) { return size }
  if input.size >= rows.max_reach { return none }

  var padded = [u8(0); rows.max_reach]
  padded[..input.size].copy_from(input)
  proof padding_changes_nothing(input, padded, count)
  size = try predict.restore(padded, count, distance, edit window)
  if size <= input.size { size } else { none }
}
