import /check/plain
import /check/samples { Shape }

type Count = Int where 1 <= it <= block_size
type Near = Int where 1 <= it <= 300

// Encodes the block `values[start..]`.
fn encoded(values: [u64], start: Size, distances: [Distance]) -> List<u8> {
  var window = samples.window_after(values[..start], distances), out = [u8(0xee); buffer_size]
  count = values.size - start
  window.block().fill(0xdead)
  window.block()[..count].copy_from(values[start..])
  size = encode(window, count, distances, edit out)
  copy out[..size]
}

test "the format, worked by hand" {
  // The residuals are 0x0500, 0 and 0x01_0002_0000.
  expect encoded([0x0500, 0x0500, 0x01_0002_0500], 0, [1]) == [1, 0b101, 8 + 1, 16 + 3, 5, 2, 0, 1]
  expect encoded([7, 9, 7, 9], 2, [1, 2]) == [2]
  expect encoded([0x0807_0605_0403_0201], 0, [1]) == [255, 1, 2, 3, 4, 5, 6, 7, 8]
}

test "a tie goes to raw, and then to the first distance" {
  expect encoded([0x0605_0403_0201], 0, [1]) == [255, 1, 2, 3, 4, 5, 6, 0, 0]
  expect encoded([0x05_0403_0201], 0, [2, 1]) == [1, 1, 5, 1, 2, 3, 4, 5]
}

test "zero bytes between others count against a distance" {
  // Going by just the bytes that differ, 2 could beat what 1 keeps. It keeps more itself.
  cycle: [u64; 4] = [0, 0, 0x01_0000_0001, 0x0101]
  values = List.filled_by(2 + block_size, i => cycle[i % 4])
  expect encoded(values, 2, [1, 2]) == plain.block(values, 2, [1])
}

test "with no distances, a block is raw" {
  expect encoded([0], 0, []) == [255, 0, 0, 0, 0, 0, 0, 0, 0]
}

test "the last of the most distances can be chosen" {
  distances = List.filled_by(max_distances, i => Distance(max_distances - i))
  expect encoded([7, 7], 1, distances) == [252]
  expect encoded([0x0107, 0x0106], 1, distances) == [253, 1, 1, 1]
}

test "a block is the smallest that the plain encoder finds" (
  shape: Shape,
  start: Near,
  count: Count,
  period: Near,
  other: Near,
  seed: u64,
) {
  window = samples.series(shape, start + count, period, seed)
  expect encoded(window, start, [other, 1, period])
    == plain.block(window, start, [other, 1, period])
}

test "so are full blocks, wherever their predictions begin" {
  start = each(0, 99, 100, 101, 256)
  window = samples.series(each(Shape.all), start + block_size, 100, 1)
  expect encoded(window, start, [1, 100, 400]) == plain.block(window, start, [1, 100, 400])
}

// Returns the history followed by the decoded values, and the block's size.
fn decoded(input: [u8], count: Count, distances: [Distance], history: [u64]) -> (List<u64>, Size)? {
  var window = samples.window_after(history, distances)
  window.block().fill(0xdead)
  size = try decode(input, count, distances, edit window)
  (history + window.block()[..count], size)
}

fn expect_round_trip(window: [u64], start: Size, distances: [Distance]) {
  var input = encoded(window, start, distances)
  size = input.size
  expect decoded(input, window.size - start, distances, window[..start]) == (copy window, size)

  // With this much after it, a block is decoded in place.
  input.grow_by(rows.max_reach, 0xee)
  expect decoded(input, window.size - start, distances, window[..start]) == (copy window, size)
}

test "decoding undoes encoding" (shape: Shape, start: Near, count: Count, period: Near, seed: u64) {
  expect_round_trip(samples.series(shape, start + count, period, seed), start, [1, period])
}

test "so it does at the edges of a block" {
  start = each(0, 256)
  count = each(1, 8, 9, 255, 256)
  expect_round_trip(samples.series(each(Shape.all), start + count, 100, 1), start, [1, 100])
}

test "a block that's cut short anywhere is refused" {
  window = samples.series(each(Shape.any_bytes, :noise), 20, 1, 1)
  input = encoded(window, 0, [1])
  for size in 0..input.size { expect decoded(input[..size], 20, [1], []) is none }
}

test "whatever its bytes, a block decodes as it does in the plain decoder" (
  shape: Shape,
  count: Count,
  period: Near,
  seed: u64,
  changes: [(u16, u8); 2],
  cut: u8,
) {
  values = samples.series(shape, 300 + count, period, seed)
  var input = encoded(values, 300, [1, 2, period])
  input.grow_by(cut % 80, 0xee)
  for (at, byte) in changes { input[at % input.size] = byte }
  expect decoded(input, count, [1, 2, period], values[..300])
    == plain.decoded(input, count, [1, 2, period], values[..300])
}

test "impossible blocks are refused" {
  expect decoded([1, 0b1, 57, 5], 1, [1], []) == ([5 << 56], 4)
  expect decoded([3, 0b1, 57, 5], 1, [1], []) is none  // There's no second distance.
  expect decoded([2], 1, [1], []) is none
  expect decoded([1, 0b1, 58, 5, 5], 1, [1], []) is none  // It would have a ninth byte.
  expect decoded([1, 0b1, 65, 5], 1, [1], []) is none
  expect decoded([1, 0b1, 0, 5], 1, [1], []) is none   // The change keeps nothing.
  expect decoded([1, 0b10, 1, 5], 1, [1], []) is none  // There's no second value.
}

// Skimming may pass a block on to `decode`, but otherwise it has to agree with it.
fn skimmed(input: [u8], distances: [Distance], history: [u64; 2]) -> Bool {
  (size, tail) = skim(input, distances, history) else return false
  (values, plain_size) = plain.decoded(input, block_size, distances, history) else panic("refused")
  expect size == plain_size and tail == values[block_size..]
  true
}

test "a block that needs only its tail is skimmed" {
  distance = each(1, 2)
  var values = samples.series(each(Shape.all), 2 + block_size, distance, 1)
  if each(false, true) { values[block_size + 1] = values[block_size + 1 - distance] }
  input = encoded(values, 2, [distance]) + List.filled(rows.slack, u8(0xee))
  expect skimmed(input, [distance], [values[0], values[1]])
  expect far_distance(input[0], [distance]) is none
}

test "so it is with any number of changes" {
  for changed in 0..=block_size {
    values = List.filled_by(2 + block_size, i => u64(0x0305 * (i - 1).clamp(0, changed)))
    input = encoded(values, 2, [1]) + List.filled(rows.slack, u8(0xee))
    expect skimmed(input, [1], [0, 0])
  }
}

test "one that looks further back isn't" {
  input = encoded(samples.series(:cycle, 3 + block_size, 3, 1), 3, [1, 3])
  expect not skimmed(input, [1, 3], [0, 0])
  expect far_distance(input[0], [1, 3]) == 3
}

test "whatever its bytes, skimming accepts no block that the plain decoder refuses" (
  shape: Shape,
  seed: u64,
  changes: [(u16, u8); 2],
) {
  values = samples.series(shape, 2 + block_size, 2, seed)
  var input = encoded(values, 2, [1, 2]) + List.filled(100, u8(0xee))
  for (at, byte) in changes { input[at % min(input.size, 300)] = byte }
  _ = skimmed(input, [1, 2], [values[0], values[1]])
}
