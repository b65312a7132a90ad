// Encodes a block of up to 256 values in the smallest of the ways that it tries, and decodes it.
//
// A value's prediction is the value some distance before it, or 0 if that would lie before the
// restart point. A block's first byte says how it's stored, where n is a place in the stream's list
// of distances:
//
//   255      raw       Each value follows in 8 bytes, lowest first.
//   2n       repeat    Every value equals its prediction, and nothing follows.
//   2n + 1   trimmed   A bitmap follows, with a bit for each value, lowest first, that's set if it
//                      differs from its prediction. Then come the length codes of those that do, a
//                      byte each, and then the bytes that they keep, lowest first.

import ./pairs
import ./predict
import ./sparse { packed_room }
import ./survey { Codes, Totals, block_size, max_kept }

pub const max_distances = 127
const raw_tag: u8 = 255

pub type Distance = Int where 1 <= it <= 0xffff_ffff

// A place in a list of distances.
type Predictor = Int where 0 <= it < max_distances

type Encoding = raw | repeat(Predictor) | trimmed(Predictor, Codes, Totals)

// Adds the block `window[start..]` to `out`. The values before `start` are its history. They have
// to reach back to the restart point, or at least as far as the longest distance.
pub fn encode(window: [u64], start: Size, distances: [Distance], edit out: List<u8>) {
  require start < window.size <= start + block_size, distances.size <= max_distances

  // The block is no larger than it would be raw, or with any of the distances.
  claim 1 <= out.size - old out.size <= 1 + 8 * (window.size - start)
  claim every predictor in 0..distances.size {
    out.size - old out.size
      <= size_of(try_predictor(window, start, distances, predictor), window.size - start)
  }

  count = window.size - start
  match choose(window, start, distances) {
    :raw => {
      out.push(raw_tag)
      out.put_le64s(window[start..], value => value)
    }

    :repeat(predictor) => out.push(u8(2 * predictor))

    :trimmed(predictor, codes, totals) => {
      bitmap = sparse.bitmap_of(codes)
      packed = sparse.pack(codes, bitmap)
      var payload = [u8(0); max_kept]
      with_predictions(window, start, distances[predictor], (values, predictions) => {
        pairs.squeeze(values, predictions, codes, edit payload)
      })

      out.push(u8(2 * predictor + 1))
      out.extend(bitmap[..bitmap_size(count)])
      out.extend(packed[..totals.changed])
      out.extend(payload[..totals.kept])
    }
  }
}

// Returns the smallest encoding. A tie goes to raw, and then to the distance that's listed first.
fn choose(window: [u64], start: Size, distances: [Distance]) -> Encoding {
  require start < window.size <= start + block_size, distances.size <= max_distances

  spec smallest = size_of(result, window.size - start)

  claim smallest <= size_of(:raw, window.size - start)
  claim every predictor in 0..distances.size {
    smallest <= size_of(try_predictor(window, start, distances, predictor), window.size - start)
  }

  count = window.size - start
  var best = Encoding.raw
  for predictor in 0..distances.size {
    tried = try_predictor(window, start, distances, predictor)
    if size_of(tried, count) < size_of(best, count) { best = tried }
    if best is :repeat(_) { break }  // Nothing is smaller.
  }

  best
}

fn try_predictor(
  window: [u64],
  start: Size,
  distances: [Distance],
  predictor: Predictor,
) -> Encoding {
  require start < window.size <= start + block_size, predictor < distances.size

  codes = with_predictions(window, start, distances[predictor], survey.find_codes)
  totals = survey.totals(codes)
  if totals.changed == 0 { :repeat(predictor) } else { :trimmed(predictor, codes, totals) }
}

// Returns how many bytes a block of `count` values takes.
fn size_of(encoding: Encoding, count: Size) -> Int {
  match encoding {
    :raw => 1 + 8 * count
    :repeat(_) => 1
    :trimmed(_, _, totals) => 1 + bitmap_size(count) + totals.changed + totals.kept
  }
}

fn bitmap_size(count: Size) -> Size { (count + 7) / 8 }

// Calls `use` with the block's values and their predictions, both padded with zeros to a full
// block.
inline fn with_predictions<R: Owned>(
  window: [u64],
  start: Size,
  distance: Distance,
  use: fn([u64], [u64]) -> R,
) -> R {
  require start < window.size <= start + block_size

  count = window.size - start
  if count == block_size and distance <= start {
    return use(window[start..], window[start - distance..window.size - distance])
  }

  var values = [u64(0); block_size], predictions = [u64(0); block_size]
  values[..count].copy_from(window[start..])
  first = max(distance - start, 0)
  if first < count {
    predictions[first..count].copy_from(window[start + first - distance..window.size - distance])
  }

  use(values, predictions)
}

// Decodes the block of `count` values that begins `input`, and returns how many bytes it took, or
// none if those can't be a block. The values go at `window[start..]`, after their history. That has
// room for a full block, and a short one leaves junk in the rest.
pub fn decode(
  input: [u8],
  count: Size,
  distances: [Distance],
  edit window: [u64],
  start: Size,
) -> Size? {
  require 1 <= count <= block_size, window.size == start + block_size

  claim if result is some(used) { 1 <= used <= input.size }

  tag = try input.first()
  if tag == raw_tag {
    raw = try input.slice(1, 1 + 8 * count)
    load_raw(raw, edit window[start..start + count])
    return 1 + raw.size
  }

  distance = try distances.get(tag / 2)
  var size: Size = 1
  if tag % 2 == 0 {
    window[start..].fill(0)
  } else {
    size += try decode_trimmed(input[1..], count, edit window[start..])
  }

  predict.apply(edit window[..start + count], start, distance)
  size
}

simd fn load_raw(raw: [u8], edit values: [u64]) {
  require raw.size == 8 * values.size

  for i in 0..values.size { values[i] = raw.load_le64(8 * i) }
}

// The shuffles may load this far into a trimmed block, however short it is.
const trimmed_reach = block_size / 8 + block_size + max_kept

// Decodes what follows a trimmed block's first byte, and returns its size.
fn decode_trimmed(input: [u8], count: Size, edit residuals: [u64]) -> Size? {
  require count <= block_size, residuals.size == block_size

  if input.size >= trimmed_reach { return restore_residuals(input, count, edit residuals) }

  var padded = [u8(0); trimmed_reach]
  padded[..input.size].copy_from(input)
  size = try restore_residuals(padded, count, edit residuals)
  if size <= input.size { size } else { none }
}

fn restore_residuals(input: [u8], count: Size, edit residuals: [u64]) -> Size? {
  require input.size >= trimmed_reach, count <= block_size, residuals.size == block_size

  codes_at = bitmap_size(count)
  var bitmap = [u8(0); block_size / 8]
  bitmap[..codes_at].copy_from(input[..codes_at])
  codes = sparse.unpack(input[codes_at..codes_at + packed_room], bitmap)

  // Each bit of the bitmap has to mark one of the block's values, and a code that keeps something.
  if not survey.are_valid(codes) or sparse.bitmap_of(codes) != bitmap { return none }
  if codes[count..].any(code => code != 0) { return none }

  totals = survey.totals(codes)
  payload_at = codes_at + totals.changed
  pairs.restore(input[payload_at..payload_at + max_kept], codes, edit residuals)
  payload_at + totals.kept
}
