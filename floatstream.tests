import ./check/plain
import ./check/samples { Shape, odd_patterns }
import ./tests/helpers { Far, Interval, Period }

type Few = Int where 0 <= it <= 700

test "readings come back" {
  var stream = Stream.new()
  stream.append(20.5)
  stream.extend([20.5, 20.75, 21.0])
  expect stream.size == 4
  expect stream.read(1, 3) == [20.5, 20.75]
  expect stream.read(4, 4) == []
}

test "odd patterns come back bit for bit" {
  run = each(1, 7)
  patterns = List.filled_by(1000, i => odd_patterns[i / run % odd_patterns.size])
  var stream = Stream.new(Options { distances: [1], restart_interval: 500 })
  stream.extend_bits(patterns)
  expect stream.read_bits(0, 1000) == patterns
}

test "so do odd doubles" {
  doubles = List.filled_by(600, i => F64.from_bits(odd_patterns[i % odd_patterns.size]))
  var stream = Stream.new(Options { restart_interval: 300 })
  stream.extend(doubles[..299])
  for double in doubles[299..] { stream.append(double) }
  expect stream.read(0, 600).map(x => x.bits()) == doubles.map(x => x.bits())
  expect stream.read(1, 2)[0].bits() == 1 << 63
  expect stream.read(8, 9)[0].is_nan()
}

test "a NaN has its own pattern only through the calls for bits" {
  (marker, usual) = (u64(0x7ff0_0000_0000_0002), u64(0x7ff8_0000_0000_0000))
  var stream = Stream.new()
  stream.append(F64.from_bits(marker))
  stream.append_bits(marker)
  expect stream.read_bits(0, 2) == [usual, marker]
  expect stream.read(1, 2)[0].bits() == usual
}

test "a range outside the stream is refused" {
  var stream = Stream.new()
  stream.extend([1.0, 2.0])
  (from, to) = each((-1, 1), (0, 3), (2, 1), (3, 3), (Int.min_value(), Int.max_value()))
  expect stream.read(from, to) fails OutOfRange { size: 2, .. }
  expect stream.read_bits(from, to) fails OutOfRange { size: 2, .. }
}

test "ranges that end on each side of a block or a restart point" {
  values = samples.series(each(Shape.all), 1500, 100, 1)
  var stream = Stream.new(Options { distances: [1, 100], restart_interval: 600 })
  stream.extend_bits(values)
  edges = [0, 1, 255, 256, 257, 599, 600, 601, 1200, 1355, 1356, 1357, 1456, 1457, 1500]
  for i, from in edges {
    for to in edges[i..] { expect stream.read_bits(from, to) == values[from..to] }
  }
}

type Step = append(u64) | extend(Shape, Few, u64) | read(u16, u16)

test "a stream agrees with a plain list" (steps: [Step; 8], period: Period, interval: Interval) {
  var stream = Stream.new(Options { distances: [1, period], restart_interval: interval })
  var model = List<u64>()
  for step in steps {
    match step {
      :append(value) => {
        stream.append_bits(value)
        model.push(value)
      }

      :extend(shape, count, seed) => {
        values = samples.series(shape, count, period, seed)
        stream.extend_bits(values)
        model.extend(values)
      }

      :read(a, b) => {
        from = a % (model.size + 1)
        to = from + b % (model.size - from + 1)
        expect stream.read_bits(from, to) == model[from..to]
      }
    }

    expect stream.size == model.size
  }

  expect stream.read_bits(0, stream.size) == model
}

test "a stream keeps few readings unencoded" {
  var stream = Stream.new(Options { distances: [1, 100] })
  for i in 0..3000 {
    stream.append(F64(i))
    in_window = stream.window.map(window => window.all().size) else 0
    expect in_window + stage_size < 2 * 100 + block_size
  }
}

test "a stream that was filled in one go finds its history again" {
  values = samples.series(each(Shape.all), 3000, 300, 1)
  options = Options { distances: [1, 2, 300], restart_interval: 1400 }
  var stream = Stream.new(options)
  cut = each(1400, 1401, 1656, 2500)
  stream.extend_bits(values[..cut])
  expect not stream.has_history()
  expect stream.to_bytes() == plain.stream(values[..cut], [1, 2, 300], 1400)

  for value in values[cut..] { stream.append_bits(value) }
  expect stream.has_history()
  expect stream.to_bytes() == plain.stream(values, [1, 2, 300], 1400)
}

test "a stream can be read and saved after every append" {
  interval = each(1, 31, 33, 270)
  values = samples.series(:steps, 320, 1, 1)
  var stream = Stream.new(Options { distances: [1], restart_interval: interval })
  for i, value in values {
    stream.append_bits(value)
    from = max(i - 40, 0)
    expect stream.read_bits(from, i + 1) == values[from..i + 1]
    bytes = stream.to_bytes()
    expect Reader.open(bytes).read_bits(i, i + 1) == [value]
  }
}

test "short reads follow their predictions back, even past the restart point" {
  far = each(3, 24, 255, 256, 257, 600, 1440)
  values = samples.following([1, 1, far, 2, far, far, 1, far, far, far], 1)
  var stream = Stream.new(Options { distances: [1, 2, far] })
  stream.extend_bits(values)
  for from in 0..values.size - 9 by 83 {
    expect stream.read_bits(from, from + 9) == values[from..from + 9]
  }

  for end in block_size..=values.size by block_size {
    expect stream.read_bits(end - 2, end) == values[end - 2..end]
  }
}

test "blocks are read across the ends of pages" {
  values = samples.series(each(Shape.drift, :noise), 6000, 1, 1)
  var stream = Stream.new(Options { distances: [1] })
  stream.extend_bits(values)
  expect stream.finished.byte_count() > 3 * 8192
  expect stream.read_bits(0, values.size) == values
}

test "the newest readings are read from the window, on every lap of it" {
  far = each(5, 256, 300, 600)
  values = samples.series(:noisy_cycle, 3000, far, 1)
  var stream = Stream.new(Options { distances: [1, far], restart_interval: 2100 })
  for chunk in values.chunks(173) {
    stream.extend_bits(chunk)
    for length in [1, 200, far, far + 300] {
      from = max(stream.size - length, 0)
      expect stream.read_bits(from, stream.size) == values[from..stream.size]
    }
  }
}

test "the newest readings are kept once they're a long way from their restart point" {
  values = samples.series(:noisy_cycle, longest_walk + 2000, 24, 1)
  interval = each(longest_walk + 513, 0xffff_ffff)
  var stream = Stream.new(Options { distances: [1, 24], restart_interval: interval })
  stream.extend_bits(values[..longest_walk])
  expect stream.newest is none

  for chunk in values[longest_walk..].chunks(173) {
    stream.extend_bits(chunk)
    for length in [1, 300, 512, 800] {
      from = stream.size - length
      expect stream.read_bits(from, stream.size) == values[from..stream.size]
      expect stream.read_bits(from, from + 1) == [values[from]]
    }
  }

  expect stream.newest is some(newest)
    and newest.value == values[..stream.block_start].last_items(newest_size)
}

test "so they are if it's an added distance that predicts them" {
  values = samples.series(:noisy_cycle, longest_walk + 2000, 24, 1)
  var stream = Stream.new(Options { distances: [1], restart_interval: 0xffff_ffff })
  stream.extend_bits(values)
  expect stream.newest is none

  stream.add_distance(24)
  expect not stream.has_history()
  expect stream.newest is some(newest)
    and newest.value == values[..stream.block_start].last_items(newest_size)
}

test "other streams keep none" {
  (shape, interval) = each((Shape.noisy_cycle, longest_walk), (:steps, 0xffff_ffff))
  var stream = Stream.new(Options { distances: [1, 24], restart_interval: interval })
  stream.extend_bits(samples.series(shape, longest_walk + 2000, 24, 1))
  expect stream.newest is none
}

type LongInterval = Int where 1 <= it <= 5000

// A read begins a little way from the last one's end, or anywhere. Or else the stream grows.
type Move = near(i8, Few) | jump(u16, Few) | grow(Few)

test "readings are read again in any order, as their stream grows" (
  picks: [u8; 16],
  far: [Far; 2],
  interval: LongInterval,
  moves: List<Move>,
) {
  options = Options { distances: [1, 2, far[0], far[1]], restart_interval: interval }
  values = samples.following(picks.map(pick => Int(options.distances[pick % 4])), 1)
  var stream = Stream.new(options), rereader = Rereader {}, last_end = 0
  stream.extend_bits(values[..3000])
  for move in moves {
    (start, count) = match move {
      :near(offset, length) => (max(last_end + 4 * Int(offset), 0), length)
      :jump(position, length) => (Int(position), length)
      :grow(length) => {
        stream.extend_bits(values[stream.size..].first_items(length))
        continue
      }
    }

    from = start % stream.size
    last_end = min(from + count, stream.size)
    rereader.fetch(stream, from, last_end)
    expect rereader.slice(from, last_end) == values[from..last_end]
  }
}
