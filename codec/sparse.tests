fn expect_packed(block: Codes) {
  bitmap = bitmap_of(block)
  for i, code in block { expect ((bitmap[i / 8] >> (i % 8)) & 1 == 1) == (code != 0) }

  expected = block.filter(code => code != 0)
  var packed = [u8(0); packed_room]
  expect pack(block, bitmap, edit packed) == expected.size
  expect packed[..expected.size] == expected
}

test "every byte of a bitmap packs its codes" {
  for bits in 0..256 {
    var block = [u8(0); block_size]
    for i in 0..block_size {
      if (bits >> (i % 8)) & 1 == 1 { block[i] = u8(i % 57 + 1) }
    }

    expect_packed(block)
  }
}

test "any codes are packed" (block: Codes) { expect_packed(block) }
