import /check/plain

// Returns a trimmed block with these codes, whose kept bytes count upward.
fn block_with(all_codes: [u8]) -> List<u8> {
  var bitmap = List.filled(all_codes.size.ceil_div(8), u8(0))
  for i, code in all_codes { bitmap[i / 8] |= u8(Int(code != 0)) << (i % 8) }
  payload = List.filled_by(max_kept + slack, i => u8(i % 251 + 1))
  concat([[1], bitmap, all_codes.filter(code => code != 0), payload])
}

fn restored(block: [u8], count: Size) -> (List<u64>, Size)? {
  var residuals = List<u64>()
  size = try restore(block[1..], count, (_, row) => residuals.extend(row))
  expect residuals[count..].all(residual => residual == 0)
  (copy residuals[..count], 1 + size)
}

fn expect_restored(all_codes: [u8]) {
  block = block_with(all_codes)
  expected = plain.decoded(block, all_codes.size, [block_size], [])
  expect expected is not none
  expect restored(block, all_codes.size) == expected
}

fn valid_codes() -> List<u8> { List.filled_by(256, i => u8(i)).filter(codes.is_valid) }

test "every byte of a bitmap unpacks its codes" {
  keeping = valid_codes()[1..].list()
  for bits in 0..256 {
    expect_restored(List.filled_by(block_size, i => {
      if (bits >> (i % 8)) & 1 == 1 { keeping[i % keeping.size] } else { 0 }
    }))
  }
}

test "any codes are unpacked and restored" (picks: [u8; block_size], missing: u8) {
  valid = valid_codes()
  expect_restored(picks[missing..].map(pick => valid[pick % valid.size]))
}

test "one impossible code is noticed anywhere" {
  for at in 0..block_size {
    var all_codes = [u8(1); block_size]
    all_codes[at] = 8 * 7 + 2
    expect restored(block_with(all_codes), block_size) is none
  }
}

test "exactly the valid codes are accepted" {
  for code in u8(1)..=255 {
    expect (restored(block_with([code]), 1) is not none) == codes.is_valid(code)
  }
}

test "a bit for a value that the block doesn't have is noticed" {
  for count in 1..block_size {
    if count % 8 == 0 { continue }
    expect restored(block_with(List.filled(count, u8(0)) + [1]), count) is none
  }
}
