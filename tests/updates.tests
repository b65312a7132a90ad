// Tests of making updates, through the calls that a user has.

import floatstream { Options, OutOfRange, Stream }
import /check/plain_log { Recorded }
import /check/samples { Shape }
import ./helpers { Interval, Length, Period, counter, stream_of }

test "an update, worked by hand" {
  // The checksums are from Python's zlib.
  expect stream_of([5, 6, 0x0807_0605_0403_0201]).update_from(2) == [
    2, 0, 0, 0, 0, 0, 0, 0, 16, 0, 0, 0, 0, 0, 0, 0,
    0xfa, 0x0f, 0xce, 0xa6, 0x84, 0x09, 0x22, 0xc8,
    1, 2, 3, 4, 5, 6, 7, 8,
  ]
}

test "a position outside the stream is refused, and one at its end gives no bytes" {
  stream = stream_of(counter())
  position = each(-1, 1001, Int.min_value(), Int.max_value())
  expect stream.update_from(position) fails OutOfRange { from, to: 1000, size: 1000 }
    and from == position
  expect stream.update_from(1000) == []
  expect Stream.new().update_from(0) == []
}

test "a month that never changes takes 24 bytes more than its whole save" {
  stream = stream_of(List.filled(43_200, 20.5.bits()), Options {})
  expect stream.to_bytes().size == 362
  expect stream.update_from(0).size == 386
}

fn expect_plain_and_small(values: [u64], position: Int, options: Options) {
  update = stream_of(values, options).update_from(position)
  Options { distances, restart_interval } = options
  recorded = Recorded { values, distances: distances.map(d => Int(d)), restart_interval }
  expect update == recorded.update_from(position)

  newest = values[position..]
  expect update.size <= 24 + min(8 * newest.size, stream_of(newest, options).to_bytes().size)
}

test "an update is the plain encoder's, and is small" (
  shape: Shape,
  size: Length,
  period: Period,
  interval: Interval,
  seed: u64,
  cut: u16,
) {
  expect_plain_and_small(samples.series(shape, size, period, seed), cut % (size + 1), Options {
    distances: [1, period],
    restart_interval: interval,
  })
}

// Zeros are saved in the fewest bytes, so a whole save wins soonest with those.
test "so it is where a whole save is about as small as the raw readings" {
  values = List.filled(20, each(u64(0), 1, 0xffff, 20.5.bits()))
  distances = List.filled(each(0..6), 1).map(d => floatstream.Distance(d))
  for position in 0..values.size {
    expect_plain_and_small(values, position, Options { distances })
  }
}
