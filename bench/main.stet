// Times the package on long series, and checks that every reading comes back.
//
// Its argument is how many readings each series has. The default is about 20 years of minutes.

import floatstream { Reader, Stream }
import random
import /check/usage { Usage }
import ./columns { Columns }

type Series = constant | steps | counter | drift | daily | noise
data Mismatch { series: Series, from: Int }

const report = Columns { name_width: 10, cell_width: 14 }

const bad_arguments = Usage {
  expected: "the only argument is a number of readings, which is at least 100",
}

const short_read_size = 100
const short_reads = 10_000

fn Series.generate(self, size: Size) -> List<F64> {
  var rng = random.new(1), readings = List<F64>()
  for at in 0..size {
    last = readings.last() else 1000.0
    readings.push(match self {
      :constant => last
      :steps => if rng.below(20) == 0 { rng.float() } else { last }
      :counter => last + F64(rng.below(100))
      :drift => last + (rng.float() - 0.5) / 1000.0
      :daily => if at >= 1440 and rng.below(10) > 0 { readings[at - 1440] } else { rng.float() }
      :noise => F64.from_bits((u64(rng.below(1 << 32)) << 32) | u64(rng.below(1 << 32)))
    })
  }

  readings
}

// Returns the best of three runs, in nanoseconds for each of `count` things.
fn time_each<E>(count: Int, work: fn() fails E) -> F64 fails E {
  var best = F64.infinity()
  for _ in 0..3 {
    start = Clock.monotonic()
    work()
    best = min(best, (Clock.monotonic() - start).float_seconds())
  }

  best * 1e9 / F64(count)
}

fn check(series: Series, reader: Reader, readings: [F64], from: Int, to: Int) {
  expected = readings[from..to].map(reading => reading.bits())
  if reader.read_bits(from, to) != expected { fail Mismatch { series, from } }
}

fn measure(series: Series, size: Size) -> List<F64> {
  readings = series.generate(size)
  var stream = Stream.new()
  append = time_each(size, () => {
    stream = Stream.new()
    for reading in readings { stream.append(reading) }
  })

  extend = time_each(size, () => {
    stream = Stream.new()
    stream.extend(readings)
  })

  bytes = stream.to_bytes()
  reader = Reader.open(bytes)
  check(series, reader, readings, 0, size)
  if Stream.from_bytes(bytes).to_bytes() != bytes { fail Mismatch { series, from: 0 } }

  step = reader.options.restart_interval
  long_read = time_each(size, () => {
    for from in 0..size by step { _ = reader.read(from, min(from + step, size)) }
  })

  var rng = random.new(2)
  short_read = time_each(short_reads, () => {
    for _ in 0..short_reads {
      from = rng.below(size - short_read_size + 1)
      check(series, reader, readings, from, from + short_read_size)
    }
  })

  add_distance = time_add_distance(series, stream, readings)
  [F64(bytes.size) / F64(size), append, extend, long_read, short_read / 1000.0, add_distance]
}

// Returns the nanoseconds that adding a distance takes, for each reading.
fn time_add_distance(series: Series, stream: Stream, readings: [F64]) -> F64 {
  var wider = copy stream
  start = Clock.monotonic()
  wider.add_distance(60)
  seconds = (Clock.monotonic() - start).float_seconds()

  bytes = wider.to_bytes()
  check(series, Reader.open(bytes), readings, 0, readings.size)
  if bytes.size > stream.to_bytes().size + 4 { fail Mismatch { series, from: 0 } }
  seconds * 1e9 / F64(readings.size)
}

fn main() {
  size = match Env.args() {
    [] => 10_000_000
    [count] => count.to_int() else fail bad_arguments
    else => fail bad_arguments
  }

  if size < short_read_size { fail bad_arguments }

  report.print_row("series", [
    "bytes each", "append ns", "extend ns", "read ns", "read 100 us", "distance ns",
  ])
  for series in Series.all {
    report.print_row(series.name, measure(series, size).map(number => number.to_fixed(2)))
  }
}
