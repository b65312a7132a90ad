// Times the recovery of logs whose updates are repeated. It fails if one is wrong, or too slow.

import floatstream { Distance, Ending, Options, RestartInterval, Stream }
import /check/plain_log { Recorded }

const day = 86_400
const month = 30 * day
const longest: RestartInterval = 0xffff_ffff

data Failure { log: Text, what: Text }

// Returns a stream of readings that count up to `period`, over and over.
fn cycle(size: Int, period: Int, take options: Options) -> Stream {
  var stream = Stream.new(options)
  for at in 0..size { stream.append(F64(at % period)) }
  stream
}

// Carries the cycle on, and returns an update for each reading.
fn go_on(edit stream: Stream, period: Int, count: Int) -> List<u8> {
  var updates = List<u8>()
  for at in stream.size..stream.size + count {
    stream.append(F64(at % period))
    updates.extend(stream.update_from(at))
  }

  updates
}

// Returns how long it takes to recover the log, which has to give this stream.
fn measure(name: Str, log: [u8], stream: Stream, used: Int, ending: Ending) -> Duration {
  start = Clock.monotonic()
  recovery = Stream.recover(log)
  time = Clock.monotonic() - start
  if (recovery.used, recovery.ending) != (used, ending)
      or recovery.stream.to_bytes() != stream.to_bytes() {
    fail Failure { log: name, what: "is recovered wrongly" }
  }

  time
}

fn report(name: Str, time: Duration, limit: Duration) {
  Console.print(name.pad_end(72) + (1e3 * time.float_seconds()).to_fixed(1).pad_start(10) + " ms")
  if time > limit { fail Failure { log: name, what: "takes more than {limit}" } }
}

// A month of seconds is saved, and the next day's updates are written twice.
fn repeat_a_day(period: Int, size: Int) {
  name = "a day twice, with a cycle of {period}"
  options = Options { restart_interval: longest }
  var stream = cycle(month, period, options)
  save = stream.to_bytes()
  batch = go_on(edit stream, period, day)
  var log = concat([save, batch, batch])
  if log.size != size { fail Failure { log: name, what: "has {log.size} bytes" } }
  report(name, measure(name, log, stream, size, :complete), 3s)

  var other = cycle(stream.size - 1, period, options)
  other.append(99.0)
  log[size - 32..].copy_from(other.update_from(stream.size - 1))
  report(
    "the same, but for its last reading",
    measure(name, log, stream, size - 32, :untrusted),
    3s,
  )
}

// How a batch of updates comes to be repeated.
type Repeat = twice | after_a_later_save | each_part_twice | parts_that_overlap | a_part_many_times

fn Repeat.log(self, before: [u8], updates: [List<u8>], after: [u8]) -> List<u8> {
  parts = updates.chunks(max(updates.size / 200, 1)).map(part => part.join([]))
  all = List.filled_by(parts.size, n => n)
  order = match self {
    :twice => all + all
    :after_a_later_save => all
    :each_part_twice => all.flat_map(n => List.filled(2, n))
    :parts_that_overlap => all.flat_map(n => copy all[max(n - 2, 0)..n + 1])
    :a_part_many_times => all + List.filled(parts.size, 0)
  }

  var log = copy if self == :after_a_later_save { after } else { before }
  for n in order { log.extend(parts[n]) }
  log
}

// Times each kind of repeat, for updates of `step` readings that begin at `first`.
fn times(values: [u64], first: Int, step: Int, options: Options) -> List<Duration> {
  var stream = Stream.new(options)
  stream.extend_bits(values[..first])
  before = stream.to_bytes()
  stream.extend_bits(values[first..])

  // The stream itself would be slow to make its older updates.
  distances = options.distances.map(distance => Int(distance))
  recorded = Recorded { values, distances, restart_interval: options.restart_interval }
  updates = List.filled_by((values.size - first) / step, n => {
    position = first + n * step
    var newest = Stream.new(options)
    newest.extend_bits(values[position..position + step])
    recorded.sealed(position, false, newest.to_bytes())
  })

  Repeat.all.map(repeat => {
    log = repeat.log(before, updates, stream.to_bytes())
    measure(repeat.name, log, stream, log.size, :complete)
  })
}

// No restart interval may make a repeated batch much slower than the default one does.
fn compare(period: Int, step: Int, count: Int) {
  size = 10_000_000
  values = List.filled_by(size, at => F64(at % period).bits())
  first = size - step * count
  distances: List<Distance> = [1, Distance(period)]
  usual = times(values, first, step, Options { distances })
  for restart_interval in [RestartInterval(65_536), 3_000_001, longest] {
    for n, time in times(values, first, step, Options {
      distances: copy distances,
      restart_interval,
    }) {
      name = "{Repeat.all[n].name}: {count} of {step}, cycle {period}, interval {restart_interval}"
      report(name, time, usual[n] * 4 + 1s)
    }
  }
}

fn main() {
  for period in [24, 10_000] {
    for (step, count) in [(1, 80_000), (3600, 2000), (9_000_000, 1)] {
      compare(period, step, count)
    }
  }

  repeat_a_day(24, 5_539_886)
  repeat_a_day(1440, 5_543_160)
}
