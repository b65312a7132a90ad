// Turns a block's residuals back into values, as its rows are restored.

import ./meaning { residual_at }
import ./rows { Row, RowStart, row_size }
import ./survey { block_size }
import ./window { Tail, Window, is_same_outside }

part proofs/predict

// Below this distance, a row would have to wait for the store of the one before it.
const shortest_by_rows = 16

// Decodes a trimmed block into the window, and returns what `rows.restore` does.
pub fn restore(input: [u8], count: Size, distance: Size, edit window: Window) -> Size? {
  require count <= block_size, distance >= 1

  claim rows.is_answer(result, input, count)
  claim window.is_around(old window)
  claim result is none or every i in 0..count {
    window.block()[i] == residual_at(input, count, i) ^ window.predictions(distance)[i]
  }

  start = window.start
  tail = window.tail()
  if distance == 1 {
    return restore_from_last(input, count, tail, edit window.block())
  }

  if distance == 2 {
    return restore_from_second_last(input, count, tail, edit window.block())
  }

  source = window.source(distance)
  if distance >= shortest_by_rows {
    return restore_from_rows(input, count, edit window.all(), start, source)
  }

  size = try restore_residuals(input, count, edit window.block())
  edit values = window.all()
  for i in 0..count {
    invariant every j in 0..i {
      values[start + j] == residual_at(input, count, j) ^ values[source + j]
    }

    invariant every j in i..count { values[start + j] == residual_at(input, count, j) }

    values[start + i] ^= values[source + i]
  }

  size
}

// Decodes a block in which every value equals its prediction.
pub simd fn repeat(distance: Size, edit window: Window) {
  require distance >= 1

  claim window.is_around(old window)
  claim every i in 0..block_size { window.block()[i] == window.predictions(distance)[i] }

  start = window.start
  source = window.source(distance)
  tail = window.tail()
  edit values = window.all()
  if distance <= 2 {
    row = alternating(if distance == 1 { [tail[1], tail[1]] } else { tail })
    for at in 0..block_size by row_size { store(row, edit values, start + at) }

    // Without this, the proof takes a long search.
    proof repeats_tail(values, start, distance, row)
  } else if distance >= shortest_by_rows {
    for at in 0..block_size by row_size {
      store(load(values, source + at), edit values, start + at)
    }
  } else {
    for i in 0..block_size { values[start + i] = values[source + i] }
  }
}

// Returns the size of a full trimmed block and its last two values, given the two before it. The
// distance is 1 or 2. This returns none when `rows.restore` would.
pub inline fn skim(input: [u8], distance: Size, tail: Tail) -> (Size, Tail)? {
  proved require 1 <= distance <= 2

  claim if result is some((size, last_two)) {
    meaning.body_size(input, block_size) == size
      and last_two[0] == chained(input, block_size, distance, tail, block_size - 2)
      and last_two[1] == chained(input, block_size, distance, tail, block_size - 1)
  }

  if distance == 1 {
    (all, last, size) = try rows.fold(input)
    proof chain_is_xor(input, tail, block_size - 1)
    return (size, [tail[1] ^ all ^ last, tail[1] ^ all])
  }

  var lanes = zeros
  spec var done = 0
  size = try rows.restore(input, block_size, (_at, row) => {
    invariant is_folded(lanes, input, tail, done)

    prove rows.is_row(row, _at, input, block_size, done)
    proof folds_row(lanes, row, input, tail, done)
    lanes = xor(lanes, row)
    spec done += row_size
  })

  even = lanes[0] ^ lanes[2] ^ lanes[4] ^ lanes[6]
  odd = lanes[1] ^ lanes[3] ^ lanes[5] ^ lanes[7]
  (size, [tail[0] ^ even, tail[1] ^ odd])
}

// A value is the one a row before it, XORed with the eight residuals since. Each step doubles how
// many of those a lane has, so only the last XOR has to wait for the row before.
simd fn restore_from_last(input: [u8], count: Size, tail: Tail, edit block: [u64]) -> Size? {
  require count <= block_size, block.size == block_size

  claim rows.is_answer(result, input, count)
  claim result is none or every i in 0..block_size { block[i] == chained(input, count, 1, tail, i) }

  var values = [tail[1]; row_size], last_ones = zeros, last_twos = zeros, last_fours = zeros
  proof tail_never_changes(input, count, 1, tail)
  spec var done = 0
  rows.restore(input, count, (at, ones) => {
    invariant done <= block_size
      and every i in 0..done { block[i] == chained(input, count, 1, tail, i) }
    invariant every k in 0..row_size { values[k] == chained(input, count, 1, tail, done - 8 + k) }
    invariant are_changes(last_ones, input, count, 1, tail, done - 8, 1)
    invariant are_changes(last_twos, input, count, 1, tail, done - 8, 2)
    invariant are_changes(last_fours, input, count, 1, tail, done - 8, 4)

    prove rows.is_row(ones, at, input, count, done)
    proof residuals_are_changes(ones, input, count, 1, tail, at)
    twos = xor(ones, shifted<1>(last_ones, ones))
    proof gap_doubles(last_ones, ones, twos, input, count, 1, tail, at, 1)
    fours = xor(twos, shifted<2>(last_twos, twos))
    proof gap_doubles(last_twos, twos, fours, input, count, 1, tail, at, 2)
    spec before = values
    values = xor(values, xor(fours, shifted<4>(last_fours, fours)))
    store(values, edit block, at)
    proof gives_values(before, last_fours, fours, values, input, count, 1, tail, at)
    (last_ones, last_twos, last_fours) = (ones, twos, fours)
    spec done += row_size
  })
}

// The same, but with every other residual.
simd fn restore_from_second_last(input: [u8], count: Size, tail: Tail, edit block: [u64]) -> Size? {
  require count <= block_size, block.size == block_size

  claim rows.is_answer(result, input, count)
  claim result is none or every i in 0..block_size { block[i] == chained(input, count, 2, tail, i) }

  var values = alternating(tail), last_ones = zeros, last_twos = zeros
  proof tail_never_changes(input, count, 2, tail)
  spec var done = 0
  rows.restore(input, count, (at, ones) => {
    invariant done <= block_size
      and every i in 0..done { block[i] == chained(input, count, 2, tail, i) }
    invariant every k in 0..row_size { values[k] == chained(input, count, 2, tail, done - 8 + k) }
    invariant are_changes(last_ones, input, count, 2, tail, done - 8, 2)
    invariant are_changes(last_twos, input, count, 2, tail, done - 8, 4)

    prove rows.is_row(ones, at, input, count, done)
    proof residuals_are_changes(ones, input, count, 2, tail, at)
    twos = xor(ones, shifted<2>(last_ones, ones))
    proof gap_doubles(last_ones, ones, twos, input, count, 2, tail, at, 2)
    spec before = values
    values = xor(values, xor(twos, shifted<4>(last_twos, twos)))
    store(values, edit block, at)
    proof gives_values(before, last_twos, twos, values, input, count, 2, tail, at)
    (last_ones, last_twos) = (ones, twos)
    spec done += row_size
  })
}

simd fn restore_from_rows(
  input: [u8],
  count: Size,
  edit values: [u64],
  start: Size,
  source: Size,
) -> Size? {
  require count <= block_size, start + block_size <= values.size, source + block_size <= values.size

  proved require source + row_size <= start or source >= start + block_size

  claim rows.is_answer(result, input, count)
  claim is_same_outside(values, old values, start)
  claim result is none or every i in 0..block_size {
    values[start + i] == residual_at(input, count, i) ^ values[source + i]
  }

  spec before = values
  spec var done = 0
  rows.restore(input, count, (at, residuals) => {
    invariant is_same_outside(values, before, start)
    invariant done <= block_size and every i in 0..done {
      values[start + i] == residual_at(input, count, i) ^ values[source + i]
    }

    prove rows.is_row(residuals, at, input, count, done)
    store(xor(residuals, load(values, source + at)), edit values, start + at)
    spec done += row_size
  })
}

simd fn restore_residuals(input: [u8], count: Size, edit block: [u64]) -> Size? {
  require count <= block_size, block.size == block_size

  claim rows.is_answer(result, input, count)
  claim result is none or every i in 0..block_size { block[i] == residual_at(input, count, i) }

  spec var done = 0
  rows.restore(input, count, (at, residuals) => {
    invariant done <= block_size and every i in 0..done { block[i] == residual_at(input, count, i) }

    prove rows.is_row(residuals, at, input, count, done)
    spec done += row_size
    store(residuals, edit block, at)
  })
}

const zeros: Row = [0; row_size]

inline fn alternating(pair: Tail) -> Row {
  [pair[0], pair[1], pair[0], pair[1], pair[0], pair[1], pair[0], pair[1]]
}

inline fn xor(a: Row, b: Row) -> Row {
  claim every k in 0..row_size { result[k] == a[k] ^ b[k] }

  var row = [u64(0); row_size]
  for k in 0..row_size { row[k] = a[k] ^ b[k] }
  row
}

// Returns the row that begins `n` values before `row` does.
inline fn shifted<n>(before: Row, row: Row) -> Row {
  var moved = [u64(0); row_size]
  for k in 0..row_size {
    moved[k] = if k >= n { row[k - n] } else { before[k + row_size - n] }
  }

  moved
}

inline fn load(values: [u64], at: Size) -> Row {
  require at + row_size <= values.size

  claim every k in 0..row_size { result[k] == values[at + k] }

  var row = [u64(0); row_size]
  for k in 0..row_size { row[k] = values[at + k] }
  row
}

inline fn store(row: Row, edit values: [u64], at: Size) {
  require at + row_size <= values.size

  claim every i in 0..values.size {
    values[i] == if at <= i < at + row_size { row[i - at] } else { (old values)[i] }
  }

  for k in 0..row_size { values[at + k] = row[k] }
}
