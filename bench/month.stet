// Times a monitoring program's month: many streams that each get a reading every minute, and are
// then saved, loaded, queried and copied. Each line's checksum covers that phase's answers.
//
// Its arguments are how many streams there are, and how many times to do it all.

import floatstream { Reader, Stream }
import math { tau }
import random
import /check/usage { Usage }

const hour = 60
const day = 24 * hour
const month = 30 * day
const fetches_per_stream = 50

type Kind = seldom | counter | sensor | daily | drift

const bad_arguments = Usage {
  expected: "the arguments are a number of streams and a number of rounds, or there are none",
}

// Makes up one stream's readings.
type Source { noise: u64, level: F64 }

fn Source.next(edit self, kind: Kind, cycle: F64) -> F64 {
  @noise = @noise *% 6_364_136_223_846_793_005 +% 1_442_695_040_888_963_407
  draw = Int(@noise >> 32)
  match kind {
    :seldom => {
      if draw < (1 << 32) / 500 { @level = F64(draw % 1000) }
      @level
    }

    :counter => {
      @level += F64((100 * draw) >> 32)
      @level
    }

    :sensor => {
      @level += F64(((5 * draw) >> 32) - 2)
      @level / 10.0
    }

    :daily => @level * cycle + F64(draw * Int(draw < (1 << 32) / 10)) / 1e8

    :drift => {
      @level += F64(draw - (1 << 31)) / 1e11
      @level
    }
  }
}

fn record(count: Size, edit watch: Stopwatch) -> List<Stream> {
  var streams = List.filled_by(count, _ => Stream.new())
  var sources = List.filled_by(count, i => Source { noise: u64(i), level: F64(200 + i) })
  var readings = List.filled(count, 0.0)
  for minute in 0..month {
    watch.leave_out(() => {
      cycle = 2.0 + (tau * F64(minute % day) / F64(day)).sin()
      for first, kind in Kind.all {
        for i in first..count by Kind.all.size { readings[i] = sources[i].next(kind, cycle) }
      }
    })

    for i in 0..count { streams[i].append(readings[i]) }
  }

  streams
}

// Returns a checksum of just a few of the readings, so that it takes no time.
fn glance(readings: [F64]) -> u64 {
  readings[0].bits() +% readings[readings.size / 2].bits() +% readings[readings.size - 1].bits()
}

fn fetch<E>(count: Size, length: Size, read_range: fn(Int, Int, Int) -> List<F64> fails E) -> u64
    fails E {
  var rng = random.new(u64(length)), checksum = u64(0)
  for _ in 0..count * fetches_per_stream / 2 {
    stream = rng.below(count)
    from = rng.below(month - length + 1)
    checksum +%= glance(read_range(stream, from, from + length))
  }

  checksum
}

type Stopwatch { start: MonotonicTime, total: Duration = 0s }

fn Stopwatch.leave_out(edit self, work: fn()) {
  before = Clock.monotonic()
  work()
  @start += Clock.monotonic() - before
}

fn Stopwatch.lap(edit self, phase: Str, checksum: u64) {
  time = Clock.monotonic() - @start
  Console.print("{row(phase, time)}  {checksum.hex(16)}")
  @total += time
  @start = Clock.monotonic()
}

fn row(name: Str, time: Duration) -> Text {
  "{name.pad_end(12)}{(1000.0 * time.float_seconds()).to_fixed(1).pad_start(8)} ms"
}

fn run(count: Size) {
  var watch = Stopwatch { start: Clock.monotonic() }
  streams = record(count, edit watch)
  watch.lap("append", u64(streams.sum(stream => Int(stream.size))))

  saved = streams.map(stream => stream.to_bytes())
  watch.lap("save", u64(saved.sum(bytes => Int(bytes.size))))

  loaded = saved.map(bytes => Stream.from_bytes(bytes))
  watch.lap("load", u64(loaded.sum(stream => Int(stream.size))))

  for (name, length) in [("hours", hour), ("days", day)] {
    watch.lap("live {name}", fetch(count, length, (i, from, to) => loaded[i].read(from, to)))
    watch.lap(
      "saved {name}",
      fetch(count, length, (i, from, to) => Reader.open(saved[i]).read(from, to)),
    )
  }

  var checksum = u64(0)
  for stream in streams {
    var other = Stream.new()
    other.extend(stream.read(0, month))
    checksum +%= glance(other.read(month - day, month))
  }

  watch.lap("copy", checksum)
  Console.print(row("total", watch.total))
}

fn main() {
  (count, rounds) = match Env.args() {
    [] => (2000, 3)
    [streams, times] =>
      (streams.to_int() else fail bad_arguments, times.to_int() else fail bad_arguments)
    else => fail bad_arguments
  }

  for _ in 0..rounds { run(Size.of(count) else fail bad_arguments) }
}
