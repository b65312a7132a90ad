part of predict

// Returns a value of a block whose distance is 1 or 2. Before the block, the tail repeats.
pub spec fn chained(input: [u8], count: Size, distance: Int, tail: Tail, i: Int) -> u64 {
  require 1 <= distance <= 2
  decreases i + 2

  if i < 0 {
    return if distance == 2 and i % 2 == 0 { tail[0] } else { tail[1] }
  }

  residual_at(input, count, i) ^ chained(input, count, distance, tail, i - distance)
}

// Whether each lane has a value XORed with the one that's `gap` before it.
spec fn are_changes(
  row: Row,
  input: [u8],
  count: Size,
  distance: Int,
  tail: Tail,
  at: Int,
  gap: Int,
) -> Bool {
  require 1 <= distance <= 2

  every k in 0..row_size {
    row[k]
      == chained(input, count, distance, tail, at + k)
        ^ chained(input, count, distance, tail, at + k - gap)
  }
}

proof fn residuals_are_changes(
  row: Row,
  input: [u8],
  count: Size,
  distance: Int,
  tail: Tail,
  at: Int,
) {
  require 1 <= distance <= 2, at >= 0, rows.is_row(row, at, input, count, at)
  claim are_changes(row, input, count, distance, tail, at, distance)
}

proof fn gap_doubles(
  last: Row,
  row: Row,
  doubled: Row,
  input: [u8],
  count: Size,
  distance: Int,
  tail: Tail,
  at: Int,
  gap: Int,
) {
  require 1 <= distance <= 2, 1 <= gap <= 4
  require are_changes(last, input, count, distance, tail, at - 8, gap)
  require are_changes(row, input, count, distance, tail, at, gap)
  require every k in 0..row_size {
    doubled[k] == row[k] ^ if k >= gap { row[k - gap] } else { last[k + 8 - gap] }
  }

  claim are_changes(doubled, input, count, distance, tail, at, 2 * gap)
}

proof fn gives_values(
  before: Row,
  last: Row,
  row: Row,
  values: Row,
  input: [u8],
  count: Size,
  distance: Int,
  tail: Tail,
  at: Int,
) {
  require 1 <= distance <= 2
  require every k in 0..row_size {
    before[k] == chained(input, count, distance, tail, at - 8 + k)
  }

  require are_changes(last, input, count, distance, tail, at - 8, 4)
  require are_changes(row, input, count, distance, tail, at, 4)
  require every k in 0..row_size {
    values[k] == before[k] ^ (row[k] ^ if k >= 4 { row[k - 4] } else { last[k + 4] })
  }

  claim every k in 0..row_size { values[k] == chained(input, count, distance, tail, at + k) }
}

proof fn chain_is_xor(input: [u8], tail: Tail, i: Int) {
  require i >= -1
  decreases i + 1
  claim chained(input, block_size, 1, tail, i) == tail[1] ^ rows.xor_before(input, i + 1)

  if i >= 0 { chain_is_xor(input, tail, i - 1) }
}

// Whether the even and odd lanes have all the changes to the tail in the first `done` values.
spec fn is_folded(lanes: Row, input: [u8], tail: Tail, done: Int) -> Bool {
  tail[0] ^ (lanes[0] ^ lanes[2] ^ lanes[4] ^ lanes[6])
      == chained(input, block_size, 2, tail, done - 2)
    and tail[1] ^ (lanes[1] ^ lanes[3] ^ lanes[5] ^ lanes[7])
      == chained(input, block_size, 2, tail, done - 1)
}

proof fn folds_row(lanes: Row, row: Row, input: [u8], tail: Tail, done: Int) {
  require done >= 0,
    is_folded(lanes, input, tail, done),
    rows.is_row(row, done, input, block_size, done)
  claim is_folded(xor(lanes, row), input, tail, done + 8)

  prove chained(input, block_size, 2, tail, done + 6)
    == row[6] ^ (row[4] ^ (row[2] ^ (row[0] ^ chained(input, block_size, 2, tail, done - 2))))

  prove chained(input, block_size, 2, tail, done + 7)
    == row[7] ^ (row[5] ^ (row[3] ^ (row[1] ^ chained(input, block_size, 2, tail, done - 1))))
}

proof fn tail_never_changes(input: [u8], count: Size, distance: Int, tail: Tail) {
  require 1 <= distance <= 2
  claim are_changes(zeros, input, count, distance, tail, -8, distance)
  claim are_changes(zeros, input, count, distance, tail, -8, 2)
  claim are_changes(zeros, input, count, distance, tail, -8, 4)
}

proof fn repeats_tail(values: [u64], start: Size, distance: Size, row: Row) {
  require 1 <= distance <= 2, 2 <= start <= values.size - block_size
  require every k in 0..row_size {
    row[k] == values[if distance == 2 and k % 2 == 0 { start - 2 } else { start - 1 }]
  }

  require every i in 0..block_size { values[start + i] == row[i % row_size] }
  claim every i in 0..block_size { values[start + i] == values[start - distance + i] } by {
    // This names the place that the value is predicted from.
    if i >= distance {
      prove values[start + (i - distance)] == row[(i - distance) % row_size]
    }
  }
}
