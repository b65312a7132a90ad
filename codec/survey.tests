// Counts bytes from each end, as the format describes it.
fn plain_code(residual: u64) -> u8 {
  bytes = residual.le_bytes()
  first = bytes.find_where(byte => byte != 0) else return 0
  last = bytes.find_last_where(byte => byte != 0) else return 0
  u8(8 * first + last + 1 - first)
}

// Returns a number whose bytes are `fill` where the mask has a bit, and otherwise zero.
fn with_bytes(mask: Int, fill: u8) -> u64 {
  var number = u64(0)
  for k in 0..8 {
    if (mask >> k) & 1 == 1 { number |= u64(fill) << (8 * k) }
  }

  number
}

test "every pattern of zero bytes gets its code" {
  fill = each(u8(0x01), 0x80, 0xff)
  predictions = List.filled_by(block_size, i => u64(i) *% 0x9e37_79b9_7f4a_7c15)
  values = List.filled_by(block_size, i => predictions[i] ^ with_bytes(i, fill))
  found = find_codes(values, predictions)
  for i in 0..block_size { expect found[i] == plain_code(with_bytes(i, fill)) }
}

test "the totals add up the codes" (masks: [u8; block_size]) {
  var block = [u8(0); block_size]
  for i, mask in masks { block[i] = codes.of_mask(mask) }
  expect totals(block).changed == masks.count(mask => mask != 0)
  expect totals(block).kept == block.sum(code => Int(codes.kept(code)))
}

test "the totals of the largest block" {
  expect totals([8; block_size]) == Totals { changed: block_size, kept: max_kept }
}
