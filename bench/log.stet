// Times updates and recovery, and checks that each log gives back its stream.
//
// Its arguments are how many readings each long stream has, and how many updates follow them.

import floatstream { Options, Stream }
import random
import /check/usage { Usage }
import ./columns { Columns }

const day = 1440
const month = 30 * day

data Mismatch { log: Text }

const report = Columns { name_width: 28, cell_width: 12 }

const bad_arguments = Usage {
  expected: "the arguments are a number of readings and a number of updates, or there are none",
}

// Returns readings that repeat those of `period` ago, 9 times in 10.
fn cycle(size: Int, period: Int) -> List<F64> {
  var rng = random.new(1), readings = List<F64>()
  for at in 0..size {
    readings.push(
      if at >= period and rng.below(10) > 0 { readings[at - period] } else { rng.float() }
    )
  }

  readings
}

fn seconds_since(start: MonotonicTime) -> F64 { (Clock.monotonic() - start).float_seconds() }

// Saves the first `size` readings whole, and the rest in updates of `step` readings each.
fn measure(name: Str, options: Options, readings: [F64], size: Int, step: Int) {
  var stream = Stream.new(options)
  stream.extend(readings[..size])
  var log = stream.to_bytes()
  (save_size, count) = (log.size, (readings.size - size) / step)

  var start = Clock.monotonic()
  for batch in readings[size..].chunks(step) {
    position = stream.size
    stream.extend(batch)
    log.extend(stream.update_from(position))
  }

  update = seconds_since(start) / F64(count)
  start = Clock.monotonic()
  recovery = Stream.recover(log)
  recover = seconds_since(start)
  if recovery.ending != :complete or recovery.stream.to_bytes() != stream.to_bytes() {
    fail Mismatch { log: name }
  }

  bytes = (log.size - save_size) / count
  report.print_row(name, [
    "{count}",
    "{bytes}",
    (1e6 * update).to_fixed(2),
    (1e3 * recover).to_fixed(2),
  ])
}

fn main() {
  (size, count) = match Env.args() {
    [] => (10_000_000, 100_000)
    [first, second] =>
      (first.to_int() else fail bad_arguments, second.to_int() else fail bad_arguments)
    else => fail bad_arguments
  }

  if size < 0 or count < day { fail bad_arguments }

  report.print_row("log", ["updates", "bytes each", "update us", "recover ms"])
  daily = cycle(max(size + count, month + day), day)
  measure("a month, by the minute", Options {}, daily[..month + day], month, 1)
  measure("a month, by the hour", Options {}, daily[..month + day], month, 60)
  measure("long, by the minute", Options {}, daily[..size + count], size, 1)
  measure("long, in one update", Options {}, daily[..size + count], 0, size + count)

  // Each of these readings depends on others all the way back to its restart point.
  short = cycle(size + count, 24)
  for (name, interval) in [("no restart", 0xffff_ffff), ("one restart", size + count / 2)] {
    options = Options {
      distances: [1, 24],
      restart_interval: floatstream.RestartInterval(interval),
    }

    measure("{name}, by the minute", options, short, size, 1)
    measure("{name}, by the hour", options, short, size, 60)
  }
}
