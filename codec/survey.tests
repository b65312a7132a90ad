// Counts bytes from each end, as the format describes it.
fn plain_code(residual: u64) -> u8 {
  bytes = residual.le_bytes()
  first = bytes.find_where(byte => byte != 0) else return 0
  last = bytes.find_last_where(byte => byte != 0) else return 0
  u8(8 * first + last + 1 - first)
}

// Returns a number whose bytes are `fill` where the mask has a bit, and otherwise zero.
fn with_bytes(mask: Int, fill: u8) -> u64 {
  var number = u64(0)
  for k in 0..8 {
    if (mask >> k) & 1 == 1 { number |= u64(fill) << (8 * k) }
  }

  number
}

test "every pattern of zero bytes gets its code" {
  fill = each(u8(0x01), 0x80, 0xff)
  predictions = List.filled_by(block_size, i => u64(i) *% 0x9e37_79b9_7f4a_7c15)
  values = List.filled_by(block_size, i => predictions[i] ^ with_bytes(i, fill))
  found = find_codes(compare(values, predictions, block_size))
  for i in 0..block_size { expect found[i] == plain_code(with_bytes(i, fill)) }
}

test "a short block ignores the rest of its values" {
  count = each(1, 63, 64, 255)
  differences = compare([1; block_size], [0; block_size], count)
  expect differences == List.filled_by(block_size, i => u8(Int(i < count)))
}

test "the cost adds up the codes and what they keep" (differences: [u8; block_size]) {
  block = find_codes(differences)
  expect cost(differences)
    == block.count(code => code != 0) + block.sum(code => Int(codes.kept(code)))
}

test "the least cost counts the codes and the bytes that differ" (differences: [u8; block_size]) {
  values = differences.map(mask => with_bytes(mask, 0x80))
  least = least_cost(values, [0; block_size])
  expect least == differences.sum(mask => Int(mask != 0) + mask.count_ones())
  expect least <= cost(differences)
}

test "the cost of the largest block" {
  expect cost([0xff; block_size]) == block_size + max_kept
  expect least_cost([u64.max_value(); block_size], [0; block_size]) == block_size + max_kept
}
