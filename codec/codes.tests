test "codes, worked by hand" {
  expect of_mask(0b0000_0000) == 0
  expect of_mask(0b0000_0001) == 1
  expect of_mask(0b1111_1111) == 8
  expect of_mask(0b1000_0000) == 8 * 7 + 1
  expect of_mask(0b0010_0100) == 8 * 2 + 4  // Zero bytes in the middle are kept.
}

test "the valid codes are exactly those that some residual has" {
  used = Set.of(List.filled_by(256, mask => of_mask(u8(mask))))
  expect used.size == 37
  for code in 0..256 { expect is_valid(u8(code)) == used.has(u8(code)) }
}
