// Tests of adding a distance to a stream, through the calls that a user has.

import floatstream { Distance, Options, Reader, Stream, TooManyDistances }
import sim
import tasks
import /check/plain
import ./helpers { bits_of, count_to, counter, saved, stream_of, version_1_save }

const long_options = Options { distances: [1], restart_interval: 16_384 }

fn with_distance(take stream: Stream, distance: Distance) -> Stream {
  stream.add_distance(distance)
  stream
}

test "a distance is added to a stream that's new, loaded or recovered" {
  log = saved(counter()[..600]) + stream_of(counter()).update_from(600)
  stream = with_distance(
    each(stream_of(counter()), Stream.from_bytes(saved(counter())), Stream.recover(log).stream),
    300,
  )

  wider = Options { distances: [1, 300], restart_interval: 256 }
  expect (stream.size, stream.options) == (1000, wider)
  expect stream.read(0, 1000) == count_to(1000)

  bytes = stream.to_bytes()
  expect bytes.size == 2293
  expect Reader.open(bytes).options == wider and Stream.from_bytes(bytes).options == wider
  expect Reader.open(bytes).read(0, 1000) == count_to(1000)
}

test "a cycle that begins later takes little room" {
  (steady, cycles) = (List.filled(1024, 20.5), List.filled_by(6000, i => F64(i % 60)))
  var stream = with_distance(stream_of(bits_of(steady), long_options), 60)
  stream.extend(cycles)
  expect stream.read(0, 7024) == steady + cycles
  expect stream.to_bytes().size == 312
  expect saved(bits_of(steady + cycles), long_options).size == 14_559
}

test "predictions reach readings from before the call" {
  var stream = stream_of(counter()[..256], long_options)
  expect stream.to_bytes().size == 637
  stream.add_distance(256)
  stream.extend(count_to(256))
  expect stream.to_bytes().size == 642
  expect stream.read(0, 512) == count_to(256) + count_to(256)
}

test "a distance that the stream already has changes nothing" {
  expect saved(counter()).size == 2289
  expect with_distance(stream_of(counter()), 1).to_bytes() == saved(counter())
  once = with_distance(stream_of(counter()), 300)
  expect with_distance(once, 300).to_bytes() == once.to_bytes()
}

test "a copy of a stream can be given a distance, and go its own way" {
  var original = stream_of(counter()[..600])
  var other = copy original
  for reading in count_to(1000)[600..] { original.append(reading) }
  other.add_distance(60)
  for _ in 0..400 { other.append(7.0) }
  expect original.options.distances == [1] and original.to_bytes() == saved(counter())
  expect other.to_bytes().size == 1486
  expect other.read(599, 601) == [599.0, 7.0]
}

test "a stream has room for 127 distances" {
  var stream = Stream.new(Options { distances: List.filled_by(126, i => Distance(i + 1)) })
  stream.add_distance(127)
  bytes = stream.to_bytes()
  expect bytes.size == 537
  expect stream.add_distance(128) fails TooManyDistances {}
  expect stream.to_bytes() == bytes
  stream.add_distance(5)
  expect stream.to_bytes() == bytes
  expect "{TooManyDistances {}}" == "a stream can't have more than 127 distances"
}

test "the last of them predicts like any other, and those that are repeated count" {
  readings = List.filled_by(600, i => F64(i % 60))
  full = List.filled(126, Distance(1))
  var stream = with_distance(stream_of(bits_of(readings), Options { distances: full }), 60)
  expect stream.add_distance(61) fails TooManyDistances {}
  expect stream.to_bytes() == plain.stream(bits_of(readings), full + [60], 16_384)
  expect stream.read(0, 600) == readings
}

fn try_distance(distance: Int) -> List<Distance> {
  tasks.isolated(() => {
    var stream = stream_of(counter())
    stream.add_distance(distance)
    stream.options.distances
  })
}

test "a distance outside the format's limits is the caller's mistake" {
  expect try_distance(0xffff_ffff) == [1, 0xffff_ffff]
  sim.allow_panics(1)
  expect try_distance(each(-1, 0, 1 << 32)) fails tasks.StopReport(_)
}

test "a stream that has no distances can be given one" {
  var stream = with_distance(Stream.new(Options { distances: [], restart_interval: 256 }), 1)
  stream.extend(count_to(1000))
  expect stream.to_bytes() == saved(counter())
}

test "so can one that's loaded from version 1" {
  var stream = with_distance(Stream.from_bytes(version_1_save), 60)
  stream.append(21.25)
  expect stream.read(0, stream.size) == [20.5, 20.5, 20.75, 21.0, 21.25]
  expect stream.options.distances == [1, 60]
  bytes = stream.to_bytes()
  expect bytes.size == 62 and bytes[3] == 2
}

test "a cycle that began before the call is encoded again, so saving and loading changes nothing" {
  readings = List.filled_by(2000, i => F64(i % 60))
  cut = each(1, 33, 256, 599, 600, 601, 1199, 1500)
  var stream =
    stream_of(bits_of(readings[..cut]), Options { distances: [1], restart_interval: 600 })
  stream.add_distance(60)
  var loaded = Stream.from_bytes(stream.to_bytes())
  stream.extend(readings[cut..])
  loaded.extend(readings[cut..])
  expect stream.to_bytes() == plain.stream(bits_of(readings), [1, 60], 600)
  expect loaded.to_bytes() == stream.to_bytes()
}

test "a log carries on after the call only if it's replaced with a whole save" {
  var stream = stream_of(counter()[..600])
  old_log = stream.to_bytes()
  stream.add_distance(60)
  new_log = stream.to_bytes()
  stream.extend(count_to(1000)[600..])
  update = stream.update_from(600)

  stale = Stream.recover(old_log + update)
  expect (stale.ending, stale.used) == (:untrusted, old_log.size)
  expect stale.stream.to_bytes() == old_log

  fresh = Stream.recover(new_log + update)
  expect fresh.ending == :complete and fresh.stream.to_bytes() == stream.to_bytes()
  expect Stream.recover(new_log + stream_of(counter()).update_from(600)).ending == :untrusted
}

test "a log carries on as it is if the stream already had the distance" {
  log = saved(counter()[..600]) + with_distance(stream_of(counter()), 1).update_from(600)
  expect Stream.recover(log).stream.to_bytes() == saved(counter())
}
