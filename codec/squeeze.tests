import ./rows

fn plain_trimmed(residual: u64) -> List<u8> {
  var bytes: List<u8> = copy residual.le_bytes()[..]
  while bytes.last() == 0 { bytes.pop() }
  while bytes.first() == 0 { bytes.remove(0) }
  bytes
}

fn expect_squeezed_and_restored(residuals: [u64]) {
  predictions = List.filled_by(block_size, i => u64(i) *% 0x9e37_79b9_7f4a_7c15)
  values = List.filled_by(block_size, i => residuals[i] ^ predictions[i])
  block = survey.find_codes(survey.compare(values, predictions, block_size))
  expected = residuals.flat_map(plain_trimmed)

  var payload = [u8(0); max_kept]
  squeeze(values, predictions, block, sparse.bitmap_of(block), edit payload)
  expect payload[..expected.size] == expected

  // In a stream, other blocks follow the kept bytes.
  payload[expected.size..].fill(0xee)
  head = concat([sparse.bitmap_of(block), block.filter(code => code != 0)])
  var restored = List<u64>()
  size = rows.restore(
    concat([head, payload, [0xee; rows.slack]]),
    block_size,
    (_, row) => restored.extend(row),
  )
  expect size == head.size + expected.size
  expect restored == residuals
}

test "every pair of codes is squeezed and restored" {
  // This has a residual for each code, with a different number in each byte that it keeps.
  var shapes: List<u64> = [0]
  for low in 0..8 {
    for high in 0..8 - low {
      mask = (u64.max_value() <<% (8 * low)) & (u64.max_value() >> (8 * high))
      shapes.push(mask & 0x0807_0605_0403_0201)
    }
  }

  for first in shapes {
    expect_squeezed_and_restored(List.filled_by(block_size, i => {
      if i % 2 == 0 { first } else { shapes[i / 2 % shapes.size] <<% 4 }
    }))
  }
}

test "a block that keeps every byte fills the buffer" {
  expect_squeezed_and_restored(List.filled_by(block_size, i => ~(u64(i) << 8)))
}

test "any residuals are squeezed and restored" (residuals: [u64; block_size]) {
  expect_squeezed_and_restored(residuals)
}

test "so they are when most are zero" (changes: [(u8, u64); 5]) {
  var residuals = [u64(0); block_size]
  for (at, residual) in changes { residuals[at] = residual }
  expect_squeezed_and_restored(residuals)
}

test "every choice of which values in a row have changed" {
  for first in 0..256 by 32 {
    expect_squeezed_and_restored(List.filled_by(block_size, i => {
      if ((first + i / 8) >> (i % 8)) & 1 == 1 {
        u64(0x0807_0605_0403_0201) >> (8 * (i % 7))
      } else {
        0
      }
    }))
  }
}
