// Encodes a block of up to 256 values, in the smallest of the ways that it tries.
//
// A value's prediction is the value some distance before it, or 0 if that would lie before the
// restart point. A block's first byte says how it's stored, where n is a place in the stream's list
// of distances:
//
//   255      raw       Each value follows in 8 bytes, lowest first.
//   2n       repeat    Every value equals its prediction, and nothing follows.
//   2n + 1   trimmed   A bitmap follows, with a bit for each value, lowest first, that's set if it
//                      differs from its prediction. Then come the length codes of those that do, a
//                      byte each, and then the bytes that they keep, lowest first.

import ./pairs
import ./sparse
import ./survey { Codes, Totals, block_size, max_kept }

pub const max_distances = 127
const raw_tag: u8 = 255

pub type Distance = Int where 1 <= it <= 0xffff_ffff

// A place in a list of distances.
type Predictor = Int where 0 <= it < max_distances

type Encoding = raw | repeat(Predictor) | trimmed(Predictor, Codes, Totals)

// Adds the block `window[start..]` to `out`. The values before `start` are its history. They have
// to reach back to the restart point, or at least as far as the longest distance.
pub fn encode(window: [u64], start: Size, distances: [Distance], edit out: List<u8>) {
  require start < window.size <= start + block_size, distances.size <= max_distances

  count = window.size - start
  match choose(window, start, distances) {
    :raw => {
      out.push(raw_tag)
      out.put_le64s(window[start..], value => value)
    }

    :repeat(predictor) => out.push(u8(2 * predictor))

    :trimmed(predictor, codes, totals) => {
      bitmap = sparse.bitmap_of(codes)
      packed = sparse.pack(codes, bitmap)
      var payload = [u8(0); max_kept]
      with_predictions(window, start, distances[predictor], (values, predictions) => {
        pairs.squeeze(values, predictions, codes, edit payload)
      })

      out.push(u8(2 * predictor + 1))
      out.extend(bitmap[..bitmap_size(count)])
      out.extend(packed[..totals.changed])
      out.extend(payload[..totals.kept])
    }
  }
}

// Returns the smallest encoding. A tie goes to raw, and then to the distance that's listed first.
fn choose(window: [u64], start: Size, distances: [Distance]) -> Encoding {
  require start < window.size <= start + block_size, distances.size <= max_distances

  count = window.size - start
  var best = Encoding.raw
  for predictor in 0..distances.size {
    tried = try_predictor(window, start, distances, predictor)
    if size_of(tried, count) < size_of(best, count) { best = tried }
    if best is :repeat(_) { break }  // Nothing is smaller.
  }

  best
}

fn try_predictor(
  window: [u64],
  start: Size,
  distances: [Distance],
  predictor: Predictor,
) -> Encoding {
  require start < window.size <= start + block_size, predictor < distances.size

  codes = with_predictions(window, start, distances[predictor], survey.find_codes)
  totals = survey.totals(codes)
  if totals.changed == 0 { :repeat(predictor) } else { :trimmed(predictor, codes, totals) }
}

// Returns how many bytes a block of `count` values takes.
fn size_of(encoding: Encoding, count: Size) -> Int {
  match encoding {
    :raw => 1 + 8 * count
    :repeat(_) => 1
    :trimmed(_, _, totals) => 1 + bitmap_size(count) + totals.changed + totals.kept
  }
}

fn bitmap_size(count: Size) -> Size { (count + 7) / 8 }

// Calls `use` with the block's values and their predictions, both padded with zeros to a full
// block.
inline fn with_predictions<R: Owned>(
  window: [u64],
  start: Size,
  distance: Distance,
  use: fn([u64], [u64]) -> R,
) -> R {
  require start < window.size <= start + block_size

  count = window.size - start
  if count == block_size and distance <= start {
    return use(window[start..], window[start - distance..window.size - distance])
  }

  var values = [u64(0); block_size], predictions = [u64(0); block_size]
  values[..count].copy_from(window[start..])
  first = max(distance - start, 0)
  if first < count {
    predictions[first..count].copy_from(window[start + first - distance..window.size - distance])
  }

  use(values, predictions)
}
