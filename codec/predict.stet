// Turns a block's residuals back into values, as its rows are restored.

import ./rows { Row, RowStart, row_size }
import ./survey { block_size }
import ./window { Tail, Window }

// Below this distance, a row would have to wait for the store of the one before it.
const shortest_by_rows = 16

// Decodes a trimmed block into the window, and returns what `rows.restore` does.
pub fn restore(input: [u8], count: Size, distance: Size, edit window: Window) -> Size? {
  require count <= block_size, distance >= 1

  start = window.start
  tail = window.tail()
  if distance == 1 {
    return restore_from_last(input, count, tail, edit window.block())
  }

  if distance == 2 {
    return restore_from_second_last(input, count, tail, edit window.block())
  }

  source = window.source(distance)
  if distance >= shortest_by_rows {
    return restore_from_rows(input, count, edit window.all(), start, source)
  }

  size = try restore_residuals(input, count, edit window.block())
  edit values = window.all()
  for i in 0..count { values[start + i] ^= values[source + i] }
  size
}

// Decodes a block in which every value equals its prediction.
pub simd fn repeat(distance: Size, edit window: Window) {
  require distance >= 1

  start = window.start
  source = window.source(distance)
  tail = window.tail()
  edit values = window.all()
  if distance <= 2 {
    row = alternating(if distance == 1 { [tail[1], tail[1]] } else { tail })
    for at in 0..block_size by row_size { store(row, edit values, start + at) }
  } else if distance >= shortest_by_rows {
    for at in 0..block_size by row_size {
      store(load(values, source + at), edit values, start + at)
    }
  } else {
    for i in 0..block_size { values[start + i] = values[source + i] }
  }
}

// Returns the size of a full trimmed block and its last two values, given the two before it. The
// distance is 1 or 2. This returns none when `rows.restore` would.
pub inline fn skim(input: [u8], distance: Size, tail: Tail) -> (Size, Tail)? {
  if distance == 1 {
    (all, last, size) = try rows.fold(input)
    return (size, [tail[1] ^ all ^ last, tail[1] ^ all])
  }

  var lanes = zeros
  size = try rows.restore(input, block_size, (_, row) => { lanes = xor(lanes, row) })
  even = lanes[0] ^ lanes[2] ^ lanes[4] ^ lanes[6]
  odd = lanes[1] ^ lanes[3] ^ lanes[5] ^ lanes[7]
  (size, [tail[0] ^ even, tail[1] ^ odd])
}

// A value is the one a row before it, XORed with the eight residuals since. Each step doubles how
// many of those a lane has, so only the last XOR has to wait for the row before.
simd fn restore_from_last(input: [u8], count: Size, tail: Tail, edit block: [u64]) -> Size? {
  require count <= block_size, block.size == block_size

  var values = [tail[1]; row_size], last_ones = zeros, last_twos = zeros, last_fours = zeros
  rows.restore(input, count, (at, ones) => {
    twos = xor(ones, shifted<1>(last_ones, ones))
    fours = xor(twos, shifted<2>(last_twos, twos))
    values = xor(values, xor(fours, shifted<4>(last_fours, fours)))
    store(values, edit block, at)
    (last_ones, last_twos, last_fours) = (ones, twos, fours)
  })
}

// The same, but with every other residual.
simd fn restore_from_second_last(input: [u8], count: Size, tail: Tail, edit block: [u64]) -> Size? {
  require count <= block_size, block.size == block_size

  var values = alternating(tail), last_ones = zeros, last_twos = zeros
  rows.restore(input, count, (at, ones) => {
    twos = xor(ones, shifted<2>(last_ones, ones))
    values = xor(values, xor(twos, shifted<4>(last_twos, twos)))
    store(values, edit block, at)
    (last_ones, last_twos) = (ones, twos)
  })
}

simd fn restore_from_rows(
  input: [u8],
  count: Size,
  edit values: [u64],
  start: Size,
  source: Size,
) -> Size? {
  require count <= block_size, start + block_size <= values.size, source + block_size <= values.size

  rows.restore(input, count, (at, residuals) => {
    store(xor(residuals, load(values, source + at)), edit values, start + at)
  })
}

simd fn restore_residuals(input: [u8], count: Size, edit block: [u64]) -> Size? {
  require count <= block_size, block.size == block_size

  rows.restore(input, count, (at, residuals) => store(residuals, edit block, at))
}

const zeros: Row = [0; row_size]

inline fn alternating(pair: Tail) -> Row {
  [pair[0], pair[1], pair[0], pair[1], pair[0], pair[1], pair[0], pair[1]]
}

inline fn xor(a: Row, b: Row) -> Row {
  var row = [u64(0); row_size]
  for k in 0..row_size { row[k] = a[k] ^ b[k] }
  row
}

// Returns the row that begins `n` values before `row` does.
inline fn shifted<n>(before: Row, row: Row) -> Row {
  var moved = [u64(0); row_size]
  for k in 0..row_size {
    moved[k] = if k >= n { row[k - n] } else { before[k + row_size - n] }
  }

  moved
}

inline fn load(values: [u64], at: Size) -> Row {
  require at + row_size <= values.size

  var row = [u64(0); row_size]
  for k in 0..row_size { row[k] = values[at + k] }
  row
}

inline fn store(row: Row, edit values: [u64], at: Size) {
  require at + row_size <= values.size

  for k in 0..row_size { values[at + k] = row[k] }
}
