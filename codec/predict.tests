test "every kind of distance agrees with a plain loop" {
  start = each(0, 1, 15, 16, 17, 80)
  residuals = List.filled_by(80, i => u64(i + 1) *% 0x9e37_79b9_7f4a_7c15)
  for distance in 1..=81 {
    var expected = copy residuals, window = copy residuals
    for at in start..80 {
      if at >= distance { expected[at] ^= expected[at - distance] }
    }

    apply(edit window, start, distance)
    expect window == expected
  }
}
