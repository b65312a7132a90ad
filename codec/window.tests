// Fills a window with 1, 2, 3 and so on, and checks each block's predictions on the way.
fn expect_predictions(edit window: Window, blocks: Size) {
  for first in 0..blocks * block_size by block_size {
    for i in 0..block_size { window.block()[i] = u64(first + i + 1) }
    expect window.tail() == [u64(max(first - 1, 0)), u64(first)]

    reach = Int(window.reach)
    for distance in [1, 2, reach / 2, reach - 1, reach] {
      if not (1 <= distance <= max(reach, 2)) { continue }
      source = window.source(distance)
      expected = List.filled_by(block_size, i => u64(max(first + i + 1 - distance, 0)))
      expect window.all()[source..source + block_size] == expected
    }

    window.advance()
  }
}

test "predictions are found on every lap, and again after a restart" {
  reach = each(0, 1, 8, 9, 255, 256, 257, 512, 513, 1440, first_size + 1)
  var window = Window.new(u32(reach))
  expect_predictions(edit window, 2 * (reach / block_size) + 5)
  window.restart()
  expect_predictions(edit window, reach / block_size + 3)
}

test "the longest reach takes memory only as it's used" {
  var window = Window.new(0xffff_ffff)
  expect_predictions(edit window, 40)
  expect window.all().size <= 2 * 42 * block_size
}

test "a window can resume from a tail" {
  var window = Window.new(each(u32(0), 1440))
  window.set_tail([5, 6])
  expect window.tail() == [5, 6]
  expect window.all()[window.source(2)..window.start] == [5, 6]
}
