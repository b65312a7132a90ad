// Tests of recovering a log, through the calls that a user has.

import floatstream { Damaged, Ending, Options, Reader, Stream }
import tasks
import /check/plain_log { Recorded }
import ./helpers { bits_of, counter, flipped, saved, stream_of, version_1_save }

fn save_of_first(size: Int) -> List<u8> { saved(counter()[..size]) }

fn update(from: Int, to: Int) -> List<u8> { stream_of(counter()[..to]).update_from(from) }

fn a() -> List<u8> { update(600, 601) }
fn b() -> List<u8> { update(601, 768) }
fn c() -> List<u8> { update(768, 1000) }
fn sound_log() -> List<u8> { concat([save_of_first(600), a(), b(), c()]) }

// Where the sound log's save and each of its updates end, and how many readings there are by then.
fn ends() -> List<(Int, Int)> {
  [(1413, 600), (1413 + a().size, 601), (1413 + a().size + b().size, 768), (sound_log().size, 1000)]
}

fn expect_recovers(log: [u8], values: [u64], used: Int, ending: Ending) {
  recovery = Stream.recover(log)
  expect recovery.stream.read_bits(0, recovery.stream.size) == values
  expect (recovery.used, recovery.ending) == (used, ending)
}

test "a sound log is recovered whole, but can't be loaded or opened" {
  log = sound_log()
  expect save_of_first(600).size == 1413 and a().size <= 32
  expect_recovers(log, counter(), log.size, :complete)
  expect Stream.recover(log).stream.to_bytes() == save_of_first(1000)
  expect save_of_first(1000).size == 2289
  expect Stream.from_bytes(log) fails :trailing_bytes
  expect Reader.open(log) fails :trailing_bytes
  expect_recovers(log[..1413], counter()[..600], 1413, :complete)
}

test "a log that's cut in its whole save fails as loading does" {
  log = sound_log()
  for cut in 0..3 { expect Stream.recover(log[..cut]) fails :not_a_stream }
  for cut in 3..1413 { expect Stream.recover(log[..cut]) fails :truncated }
}

test "a log that's cut later gives what's wholly there, and can be carried on" {
  set_time_limit(120s)
  (log, values, all_ends) = (sound_log(), counter(), ends())
  for cut in 1413..=log.size {
    (used, size) = all_ends.last_where(((end, _)) => end <= cut) else panic("the save is there")
    expect_recovers(
      log[..cut],
      values[..size],
      used,
      if used == cut { :complete } else { :cut_short },
    )

    var stream = Stream.recover(log[..cut]).stream
    stream.extend_bits(values[size..])
    mended = concat([log[..used], stream.update_from(size)])
    expect_recovers(mended, values, mended.size, :complete)
  }
}

fn refusal_to_load(bytes: [u8]) -> Damaged? {
  _ = Stream.from_bytes(bytes) catch e { return e }
  none
}

test "every flipped bit of the whole save fails as loading does" {
  set_time_limit(120s)
  log = sound_log()
  for at in 0..1413 {
    for bit in 0..8 {
      bytes = flipped(log, at, bit)
      expect Stream.recover(bytes) fails Damaged(e) and e == refusal_to_load(bytes[..1413])
    }
  }
}

test "every flipped bit of an update is untrusted" {
  set_time_limit(120s)
  (log, values) = (sound_log(), counter())
  number = each(0..3)
  (start, size) = ends()[number]
  for at in start..ends()[number + 1].0 {
    for bit in 0..8 {
      expect_recovers(flipped(log, at, bit), values[..size], start, :untrusted)
    }
  }
}

test "filler after a log is untrusted, unless there's too little to judge" {
  log = sound_log()
  (count, ending) =
    each((1, Ending.cut_short), (23, :cut_short), (24, :untrusted), (4096, :untrusted))
  expect_recovers(log + List.filled(count, each(u8(0), 255)), counter(), log.size, ending)
}

test "an update that leaves a gap is untrusted, and nothing after it is used" {
  rest = each(c(), c() + b(), c()[..24], update(602, 768))
  expect_recovers(
    concat([save_of_first(600), a(), rest]),
    counter()[..601],
    1413 + a().size,
    :untrusted,
  )
}

test "an update that begins earlier adds only what's new" {
  log = each(
    concat([save_of_first(600), a(), b(), b(), a(), c()]),
    concat([save_of_first(700), a(), b(), c()]),
    concat([save_of_first(600), update(0, 1000)]),
    concat([save_of_first(997), update(995, 1000)]),
  )

  expect_recovers(log, counter(), log.size, :complete)
  expect Stream.recover(log).stream.to_bytes() == save_of_first(1000)
}

fn changed_at(at: Int) -> Stream {
  var values = counter()
  values[at] = (-1.0).bits()
  stream_of(values)
}

test "another stream's update is untrusted" {
  other = each(
    changed_at(344),
    changed_at(599),
    stream_of(counter(), Options { distances: [2], restart_interval: 256 }),
    stream_of(counter(), Options { distances: [1, 1], restart_interval: 256 }),
    stream_of(counter(), Options { distances: [1], restart_interval: 257 }),
  )

  expect_recovers(save_of_first(600) + other.update_from(600), counter()[..600], 1413, :untrusted)
}

test "so it is near the start, where fewer than 256 readings come before it" {
  log = save_of_first(10) + changed_at(0).update_from(10)
  expect_recovers(log, counter()[..10], save_of_first(10).size, :untrusted)
}

test "but one that isn't all there is cut short, since its readings can't be judged yet" {
  other = stream_of(counter()[..599] + bits_of([-1.0, 600.0]))
  log = save_of_first(600) + other.update_from(600)
  expect log.size == 1445
  expect_recovers(log, counter()[..600], 1413, :untrusted)
  expect_recovers(log[..1444], counter()[..600], 1413, :cut_short)
}

test "streams that agree for 256 readings aren't told apart" {
  log = save_of_first(600) + changed_at(343).update_from(600)
  expect_recovers(log, counter(), log.size, :complete)
}

test "readings that overlap have to match bit for bit" {
  empty = Stream.new().to_bytes()
  expect empty.size == 49
  first: List<u64> = [0, 0x7ff0_0000_0000_0002]
  log = empty + stream_of(first, Options {}).update_from(0)
  expect_recovers(log, first, log.size, :complete)

  others: List<List<u64>> = [[1 << 63, 0x7ff0_0000_0000_0002, 1], [0, 0x7ff0_0000_0000_0003, 1]]
  for other in others {
    expect_recovers(log + stream_of(other, Options {}).update_from(0), first, log.size, :untrusted)
  }

  longer = log + stream_of(first + [1], Options {}).update_from(0)
  expect_recovers(longer, first + [1], longer.size, :complete)
}

test "so they do in every piece of a long overlap" {
  values = List.filled_by(9000, i => F64(i / 100).bits())
  front = stream_of(values).to_bytes()
  log = front + stream_of(values + [7]).update_from(5)
  expect_recovers(log, values + [7], log.size, :complete)

  var other = values + [7]
  other[each(5, 4100, 4101, 8999)] ^= 1
  expect_recovers(front + stream_of(other).update_from(5), values, front.size, :untrusted)
}

test "version 1 is refused until it has been loaded and saved" {
  expect Stream.recover(version_1_save) fails :unknown_version(1)

  var stream = Stream.from_bytes(version_1_save)
  var log = stream.to_bytes()
  stream.append(21.25)
  log.extend(stream.update_from(4))
  expect_recovers(log, bits_of([20.5, 20.5, 20.75, 21.0, 21.25]), log.size, :complete)
  expect Stream.recover(version_1_save + stream.update_from(4)) fails :unknown_version(1)
}

test "a forged update is untrusted unless its body is readings, with the stream's options" {
  recorded = Recorded { values: counter()[..600], distances: [1], restart_interval: 256 }
  newest = stream_of(counter()[600..]).to_bytes()
  log = save_of_first(600) + recorded.sealed(600, false, newest)
  expect_recovers(log, counter(), log.size, :complete)

  forged = each(
    recorded.sealed(600, true, [1, 2, 3, 4, 5, 6, 7, 8, 9]),
    recorded.sealed(600, false, []),
    recorded.sealed(600, false, newest + [0]),
    recorded.sealed(600, false, flipped(newest, newest.size - 1, 0)),
    recorded.sealed(600, false, stream_of(counter()[600..], Options {}).to_bytes()),
  )

  expect_recovers(save_of_first(600) + forged, counter()[..600], 1413, :untrusted)
}

// Running out of memory ends a program, and no claim covers that. This limit is a quarter of what
// the readings below would take if they were all decoded at once.
const little_memory = tasks.Limits { memory: 1 << 20 }

fn recover_in_little_memory(log: [u8]) -> (Int, Ending) {
  tasks.isolated(limits: little_memory, () => {
    recovery = Stream.recover(log)
    (Int(recovery.stream.size), recovery.ending)
  })
}

test "neither damage nor a repeated write makes recovery run out of memory" {
  set_time_limit(120s)
  var stream = Stream.new()
  front = stream.to_bytes()
  stream.extend_bits(List.filled(1 << 19, 20.5.bits()))
  long = stream.update_from(0)
  expect recover_in_little_memory(front + long) == (1 << 19, :complete)
  expect recover_in_little_memory(concat([front, long, long])) == (1 << 19, :complete)

  // These are the update's header, and that of the whole save in it.
  for at in 0..24 + 49 {
    for bit in 0..8 {
      expect recover_in_little_memory(front + flipped(long, at, bit)) == (0, :untrusted)
    }
  }

  for at in 0..front.size {
    for bit in 0..8 {
      expect recover_in_little_memory(flipped(front, at, bit) + long) fails Damaged(_)
    }
  }
}

test "nor does a repeated write need room for a distance that finds nothing" {
  set_time_limit(120s)
  values = List.filled(1 << 19, 20.5.bits())
  stream = stream_of(values, Options { distances: [1, 1 << 19], restart_interval: 1 << 19 })
  log = concat([stream.to_bytes(), stream.update_from(0), stream.update_from(1000)])
  expect recover_in_little_memory(log) == (1 << 19, :complete)
}
