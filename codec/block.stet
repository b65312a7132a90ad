// Encodes a block of up to 256 values in the smallest of the ways that it tries, and decodes it.
//
// A value's prediction is the value some distance before it, or 0 if that would lie before the
// restart point. A block's first byte says how it's stored, where n is a place in the stream's list
// of distances:
//
//   255      raw       Each value follows in 8 bytes, lowest first.
//   2n       repeat    Every value equals its prediction, and nothing follows.
//   2n + 1   trimmed   A bitmap follows, with a bit for each value, lowest first, that's set if it
//                      differs from its prediction. Then come the length codes of those that do, a
//                      byte each, and then the bytes that they keep, lowest first.

import ./pairs
import ./predict
import ./rows
import ./sparse
import ./survey { Codes, Totals, block_size, max_kept }
import ./window { Distance, Tail, Window }

pub const max_distances = 127
const raw_tag: u8 = 255

// A place in a list of distances.
type Predictor = Int where 0 <= it < max_distances

type Encoding = raw | repeat(Predictor) | trimmed(Predictor, Codes, Totals)

// Adds the window's block, which has `count` values, to `out`.
pub fn encode(window: Window, count: Size, distances: [Distance], edit out: List<u8>) {
  require 1 <= count <= block_size, distances.size <= max_distances

  // The block is no larger than it would be raw, or with any of the distances.
  tested claim 1 <= out.size - old out.size <= 1 + 8 * count
  tested claim every predictor in 0..distances.size {
    out.size - old out.size <= size_of(try_predictor(window, count, distances, predictor), count)
  }

  match choose(window, count, distances) {
    :raw => {
      out.push(raw_tag)
      out.put_le64s(window.block()[..count], value => value)
    }

    :repeat(predictor) => out.push(u8(2 * predictor))

    :trimmed(predictor, codes, totals) => {
      bitmap = sparse.bitmap_of(codes)
      packed = sparse.pack(codes, bitmap)
      var payload = [u8(0); max_kept]
      pairs.squeeze(window.block(), window.predictions(distances[predictor]), codes, edit payload)

      out.push(u8(2 * predictor + 1))
      out.extend(bitmap[..bitmap_size(count)])
      out.extend(packed[..totals.changed])
      out.extend(payload[..totals.kept])
    }
  }
}

// Returns the smallest encoding. A tie goes to raw, and then to the distance that's listed first.
fn choose(window: Window, count: Size, distances: [Distance]) -> Encoding {
  require 1 <= count <= block_size, distances.size <= max_distances

  tested claim size_of(result, count) <= size_of(:raw, count)
  tested claim every predictor in 0..distances.size {
    size_of(result, count) <= size_of(try_predictor(window, count, distances, predictor), count)
  }

  var best = Encoding.raw
  for predictor in 0..distances.size {
    tried = try_predictor(window, count, distances, predictor)
    if size_of(tried, count) < size_of(best, count) { best = tried }
    if best is :repeat(_) { break }  // Nothing is smaller.
  }

  best
}

fn try_predictor(
  window: Window,
  count: Size,
  distances: [Distance],
  predictor: Predictor,
) -> Encoding {
  require count <= block_size, predictor < distances.size

  var codes = survey.find_codes(window.block(), window.predictions(distances[predictor]))
  codes[count..].fill(0)
  totals = survey.totals(codes)
  if totals.changed == 0 { :repeat(predictor) } else { :trimmed(predictor, codes, totals) }
}

// Returns how many bytes a block of `count` values takes.
fn size_of(encoding: Encoding, count: Size) -> Int {
  match encoding {
    :raw => 1 + 8 * count
    :repeat(_) => 1
    :trimmed(_, _, totals) => 1 + bitmap_size(count) + totals.changed + totals.kept
  }
}

fn bitmap_size(count: Size) -> Size { (count + 7) / 8 }

// Decodes the block of `count` values that begins `input` into the window, and returns how many
// bytes it took, or none if those can't be a block.
pub fn decode(input: [u8], count: Size, distances: [Distance], edit window: Window) -> Size? {
  require 1 <= count <= block_size

  tested claim if result is some(used) { 1 <= used <= input.size }

  tag = try input.first()
  if tag == raw_tag {
    raw = try input.slice(1, 1 + 8 * count)
    load_raw(raw, edit window.block()[..count])
    return 1 + raw.size
  }

  distance = try distances.get(tag / 2)
  if tag % 2 == 0 {
    predict.repeat(distance, edit window)
    return 1
  }

  1 + try with_slack(input[1..], bytes => predict.restore(bytes, count, distance, edit window))
}

// Returns the distance of a block with this first byte, if that reaches past the block's tail.
pub inline fn far_distance(tag: u8, distances: [Distance]) -> Distance? {
  distance = try distances.get(tag / 2)
  if distance > 2 { distance } else { none }
}

// Returns the size of the full block that begins `input` and its last two values, given the two
// before it. This is a shortcut, and returns none for any block that has to be left to `decode`.
pub inline fn skim(input: [u8], distances: [Distance], tail: Tail) -> (Size, Tail)? {
  tag = try input.first()
  if tag == raw_tag {
    size: Size = 1 + 8 * block_size
    return (size, [try input.le64(size - 16), try input.le64(size - 8)])
  }

  distance = try distances.get(tag / 2)
  if distance > 2 { return none }
  if tag % 2 == 0 {
    return (1, [if distance == 1 { tail[1] } else { tail[0] }, tail[1]])
  }

  (size, last_two) = try predict.skim(input[1..], distance, tail)
  (1 + size, last_two)
}

simd fn load_raw(raw: [u8], edit values: [u64]) {
  require raw.size == 8 * values.size

  for i in 0..values.size { values[i] = raw.load_le64(8 * i) }
}

// Restoring a block loads bytes from past its end. If there may have been too few of those, this
// tries again on a padded copy.
inline fn with_slack(input: [u8], restore: fn([u8]) -> Size?) -> Size? {
  if restore(input) is some(size) { return size }
  if input.size >= rows.max_reach { return none }

  var padded = [u8(0); rows.max_reach]
  padded[..input.size].copy_from(input)
  size = try restore(padded)
  if size <= input.size { size } else { none }
}
