// Times the recovery of logs whose updates are repeated. It fails if one is wrong, or too slow.

import floatstream { Ending, Options, RestartInterval, Stream }

const day = 86_400
const month = 30 * day
const longest: RestartInterval = 0xffff_ffff

data Failure { log: Text, what: Text }

// Returns a stream of readings that count up to `period`, over and over.
fn cycle(size: Int, period: Int, take options: Options) -> Stream {
  var stream = Stream.new(options)
  for at in 0..size { stream.append(F64(at % period)) }
  stream
}

// Carries the cycle on, and returns an update for each `step` readings.
fn go_on(edit stream: Stream, period: Int, count: Int, step: Int) -> List<List<u8>> {
  List.filled_by(count / step, _ => {
    position = stream.size
    for at in position..position + step { stream.append(F64(at % period)) }
    stream.update_from(position)
  })
}

// Returns how long it takes to recover the log, which has to give this stream.
fn measure(name: Str, log: [u8], stream: Stream, used: Int, ending: Ending) -> Duration {
  start = Clock.monotonic()
  recovery = Stream.recover(log)
  time = Clock.monotonic() - start
  if (recovery.used, recovery.ending) != (used, ending)
      or recovery.stream.to_bytes() != stream.to_bytes() {
    fail Failure { log: name, what: "is recovered wrongly" }
  }

  time
}

fn report(name: Str, time: Duration, limit: Duration) {
  Console.print(name.pad_end(64) + (1e3 * time.float_seconds()).to_fixed(1).pad_start(10) + " ms")
  if time > limit { fail Failure { log: name, what: "takes more than {limit}" } }
}

// A month of seconds is saved, and the next day's updates are written twice.
fn repeat_a_day(period: Int, size: Int) {
  name = "a day twice, with a cycle of {period}"
  options = Options { restart_interval: longest }
  var stream = cycle(month, period, options)
  save = stream.to_bytes()
  batch = go_on(edit stream, period, day, 1).join([])
  var log = concat([save, batch, batch])
  if log.size != size { fail Failure { log: name, what: "has {log.size} bytes" } }
  report(name, measure(name, log, stream, size, :complete), 3s)

  var other = cycle(stream.size - 1, period, options)
  other.append(99.0)
  log[size - 32..].copy_from(other.update_from(stream.size - 1))
  report(
    "the same, but for its last reading",
    measure(name, log, stream, size - 32, :untrusted),
    3s,
  )
}

fn main() {
  repeat_a_day(24, 5_539_886)
  repeat_a_day(1440, 5_543_160)
}
