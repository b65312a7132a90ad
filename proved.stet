// The rules that involve several calls, made as a user would make them. This file has no `pub
// module` line, so users can't import it.

import ./codec/damage
import ./codec/meaning
import ./codec/replay
import ./codec/series { Series }
import ./floatstream { Damaged, Distance, Options, Reader, Stream }

// Rule 1. Any range reads back from a stream, from its saved bytes and after it has been loaded.
pub fn readings_come_back(options: Options, readings: [u64], from: Size, to: Size) -> Bool {
  require from <= to <= readings.size

  claim succeeds and result

  var stream = Stream.new(options)
  stream.extend_bits(readings)
  bytes = stream.to_bytes()
  reader = Reader.open(bytes)
  proof meaning.ranges_can_be_read(reader.saved(), from, to)
  stream.read_bits(from, to) == readings[from..to]
    and reader.read_bits(from, to) == readings[from..to]
    and Stream.from_bytes(bytes).read_bits(from, to) == readings[from..to]
}

// So does a double, which includes negative zero.
pub fn a_double_comes_back(edit stream: Stream, reading: F64) -> Bool {
  claim succeeds and result

  stream.append(reading)
  stream.read(stream.size - 1, stream.size)[0].bits() == reading.bits()
}

// Rule 3. Two saved streams of either version give the same answer to a read, if they have the same
// options and size, and each segment that it touches has the same trusted bytes in both, or none.
pub proof fn read_needs_nothing_earlier(one: Reader, other: Reader, from: Int, to: Int) {
  require one.options == other.options, one.size == other.size, 0 <= from <= to <= one.size

  spec interval = one.options.restart_interval

  require every segment in from / interval..(to - 1) / interval + 1 {
    one.saved().bytes_of(segment) == other.saved().bytes_of(segment)
  }

  claim (one.read_bits(from, to) succeeds) == (other.read_bits(from, to) succeeds)
  claim if one.read_bits(from, to) returns readings { other.read_bits(from, to) == readings }
}

// Nor does trusting a segment depend on the others. A read isn't affected by any damage outside the
// header and the segments that it touches.
pub fn damage_elsewhere_is_ignored(sound: [u8], damaged: [u8], from: Size, to: Size) -> Bool {
  proved require meaning.parse(sound) is some(parts)
    and from < to <= parts.size
    and parts.can_read(from, to)
    and damage.shares_header(sound, parts, damaged)
    and every segment in from / parts.interval..(to - 1) / parts.interval + 1 {
      damage.shares_segment(sound, parts, damaged, segment)
    }

  claim succeeds and result

  reader = Reader.open(sound)
  proof damage.spares_range(sound, reader.saved(), damaged, from, to)
  Reader.open(damaged).read_bits(from, to) == reader.read_bits(from, to)
}

// Rule 4. A stream that's saved, loaded and appended to has the same bytes as one that never was.
pub fn a_new_stream_resumes(options: Options, first: [u64], later: [u64]) -> Bool {
  claim succeeds and result

  var stream = Stream.new(options)
  stream.extend_bits(first)
  resumes(stream, later)
}

// That goes for any stream that `is_exact`, which stays true as it's appended to, saved and loaded.
pub fn resumes(take stream: Stream, later: [u64]) -> Bool {
  claim succeeds and (result or not stream.is_exact())

  bytes = stream.to_bytes()
  var loaded = Stream.from_bytes(bytes), unsaved = stream
  loaded.extend_bits(later)
  unsaved.extend_bits(later)
  (one, other) = (loaded.to_bytes(), unsaved.to_bytes())
  proof if unsaved.is_exact() { series.has_one_form(unsaved.series(), one, other) }
  loaded.options == unsaved.options and one == other
}

// Rule 5. Any bytes are refused, or else load as a stream that agrees with a Reader on every range.
pub fn damage_is_harmless(bytes: [u8], from: Int, to: Int) -> Bool {
  claim succeeds and result

  stream = Stream.from_bytes(bytes) catch _ { return true }
  readings = stream.read_bits(from, to) catch _ { return not (0 <= from <= to <= stream.size) }
  reader = Reader.open(bytes)
  proof meaning.ranges_can_be_read(reader.saved(), from, to)
  reader.read_bits(from, to) == readings
}

// Rule 6, for one byte of the header. Whatever it's changed to, the stream can't be opened or
// loaded.
pub fn a_damaged_header_is_refused(stream: Stream, at: Size, byte: u8) -> Bool {
  require at < 29 + 4 * stream.options.distances.size

  claim succeeds and result

  var bytes = stream.to_bytes()
  spec parts = Reader.open(bytes).saved()
  if bytes[at] == byte { return true }
  proof damage.shows_in_header(bytes, parts, at, byte)
  bytes[at] = byte
  _ = Reader.open(bytes) catch _ { return not is_loaded(bytes) }
  false
}

// Rule 6, for one byte after the index. The stream can't be loaded, and a read is refused or right.
pub fn a_damaged_segment_is_refused(
  stream: Stream,
  at: Size,
  byte: u8,
  from: Size,
  to: Size,
) -> Bool {
  require from <= to <= stream.size
  require at
    >= 29
      + 4 * stream.options.distances.size
      + 8 * stream.size.ceil_div(stream.options.restart_interval)

  claim succeeds and result

  var bytes = stream.to_bytes()
  if at >= bytes.size or bytes[at] == byte { return true }
  spec parts = Reader.open(bytes).saved()
  proof meaning.has_layout(bytes, parts)
  proof damage.shows_after_index(bytes, parts, at, byte, from, to)
  bytes[at] = byte
  if is_loaded(bytes) { return false }
  reader = Reader.open(bytes)
  readings = reader.read_bits(from, to) catch Damaged(_) { return true }
  readings == stream.read_bits(from, to)
}

fn is_loaded(bytes: [u8]) -> Bool {
  _ = Stream.from_bytes(bytes) catch _ { return false }
  true
}

// Rule 7, and rules 1 and 4 for version 1. The bytes that it gave some readings still read back,
// and load as a stream that goes on as if it had never been saved.
pub fn old_streams_come_back(
  old_bytes: [u8],
  options: Options,
  readings: [u64],
  later: [u64],
  from: Size,
  to: Size,
) -> Bool {
  require from <= to <= readings.size

  spec saved = Series { readings, distances: options.distances, interval: options.restart_interval }
  proved require meaning.parse(old_bytes) is some(parts)
    and parts.checksums is none
    and saved.is_saved_as(parts)

  claim succeeds and result

  var unsaved = Stream.new(options)
  unsaved.extend_bits(readings)
  new_bytes = unsaved.to_bytes()
  reader = Reader.open(old_bytes)
  proof series.versions_agree(saved, old_bytes, new_bytes)
  proof meaning.ranges_can_be_read(reader.saved(), from, to)

  var loaded = Stream.from_bytes(old_bytes)
  is_read = reader.read_bits(from, to) == readings[from..to]
    and loaded.read_bits(from, to) == readings[from..to]
  loaded.extend_bits(later)
  unsaved.extend_bits(later)
  (one, other) = (loaded.to_bytes(), unsaved.to_bytes())
  proof series.has_one_form(unsaved.series(), one, other)
  is_read and one == other
}

// Rules 8 and 4. A log that's cut anywhere after its save gives the readings of the updates that
// are wholly there. With the missing ones appended, it saves the same bytes as the stream that made
// it.
pub fn a_cut_log_is_recovered(
  options: Options,
  first: [u64],
  batches: [List<u64>],
  cut: Size,
) -> Bool {
  claim succeeds and result

  var stream = Stream.new(options)
  stream.extend_bits(first)
  var log = stream.to_bytes()
  if cut < log.size { return true }
  proof replay.begins_log(log)

  // The log holds `kept` readings in `used` bytes, and a crash keeps it from growing past `cut`.
  var kept = stream.size, used = log.size, has_crashed = false
  for batch in batches {
    invariant stream.options == options and stream.is_exact() and replay.begins_exactly(log)
    invariant kept <= stream.size and used <= log.size <= cut
    invariant if has_crashed { log.size == cut } else { kept == stream.size and used == log.size }
    invariant replay.recovered(log) == replay.Outcome {
      stream: Series { ..stream.series(), readings: stream.readings[..kept] },
      used,
      ending: if used == log.size { :complete } else { :cut_short },
    }

    position = stream.size
    stream.extend_bits(batch)
    update = stream.update_from(position)
    if has_crashed or update.is_empty() { continue }

    written = update.first_items(cut - log.size)
    proof replay.adds_update(log, stream.series(), position, update, written.size)
    log.extend(written)
    if written.size == update.size {
      (kept, used) = (stream.size, log.size)
    } else {
      has_crashed = true
    }
  }

  recovery = Stream.recover(log)
  var resumed = copy recovery.stream
  is_recovered = resumed.size == kept
    and resumed.read_bits(0, kept) == stream.read_bits(0, kept)
    and recovery.used == used
    and recovery.ending == if used == log.size { :complete } else { :cut_short }

  resumed.extend_bits(stream.read_bits(kept, stream.size))
  (one, other) = (resumed.to_bytes(), stream.to_bytes())
  proof series.has_one_form(stream.series(), one, other)
  is_recovered and one == other
}

// A recorder can carry on. If it cuts any log to the bytes that were used, and adds an update of
// the recovered stream from no later than its old end, it has a complete log of that stream.
pub fn a_log_carries_on(log: [u8], later: [u64], position: Size) -> Bool {
  claim succeeds and result

  recovery = Stream.recover(log) catch _ { return true }
  if position > recovery.stream.size { return true }
  var stream = copy recovery.stream, mended = copy log[..recovery.used]
  proof replay.keeps_used(log)
  stream.extend_bits(later)
  update = stream.update_from(position)
  proof if not update.is_empty() {
    replay.adds_update(mended, stream.series(), position, update, update.size)
  }

  mended.extend(update)
  again = Stream.recover(mended)
  again.ending == :complete
    and again.stream.size == stream.size
    and again.stream.read_bits(0, stream.size) == stream.read_bits(0, stream.size)
}

// Rules 6 and 9, for one byte of an update. Whatever it's changed to, and whatever follows the
// update, recovery stops just before it and is untrusted.
pub fn a_damaged_update_is_untrusted(
  log: [u8],
  later: [u64],
  position: Size,
  at: Size,
  byte: u8,
  following: [u8],
) -> Bool {
  claim succeeds and result

  before = Stream.recover(log) catch _ { return true }
  var stream = copy before.stream
  stream.extend_bits(later)
  if before.ending != :complete or position > stream.size { return true }
  var update = stream.update_from(position)
  if at >= update.size or update[at] == byte { return true }
  proof replay.shows_damage(before.stream.series(), stream.series(), position, update, at, byte)
  update[at] = byte

  var longer = copy log
  longer.extend(update)
  proof replay.goes_on(log, longer)
  prove longer[log.size..] == update
  spec damaged = longer
  longer.extend(following)
  proof replay.goes_on(damaged, longer)

  after = Stream.recover(longer)
  size = before.stream.size
  (after.ending, after.used, after.stream.size) == (:untrusted, log.size, size)
    and after.stream.read_bits(0, size) == before.stream.read_bits(0, size)
}

// Rule 6, for updates that are lost, repeated or out of order. Each of `spans` is where one begins
// and ends, and whichever they are, recovery gives the save's readings and perhaps more of my own.
pub fn stray_updates_are_harmless(
  options: Options,
  mine: [u64],
  saved: Size,
  spans: [(Size, Size)],
) -> Bool {
  require saved <= mine.size

  claim succeeds and result

  var log = stream_of(options, mine[..saved]).to_bytes()
  proof replay.begins_log(log)
  spec whole = Series {
    readings: mine,
    distances: options.distances,
    interval: options.restart_interval,
  }

  for (from, to) in spans {
    invariant replay.recovered(log) is some(so_far)
      and so_far.ending != :cut_short
      and saved <= so_far.stream.readings.size <= mine.size
      and replay.agree(so_far.stream, whole)

    if not (from < to <= mine.size) { continue }
    maker = stream_of(options, mine[..to])
    update = maker.update_from(from)
    proof if replay.recovered(log) is some(so_far) {
      replay.takes_update(so_far.stream, maker.series(), from, update)
    }

    spec shorter = log
    log.extend(update)
    proof replay.goes_on(shorter, log)
    prove log[shorter.size..] == update
  }

  stream = Stream.recover(log).stream
  saved <= stream.size and stream.read_bits(0, stream.size) == mine.first_items(stream.size)
}

fn stream_of(options: Options, readings: [u64]) -> Stream {
  claim result.options == options and result.readings == readings

  var stream = Stream.new(options)
  stream.extend_bits(readings)
  stream
}

// Rule 10. An update takes at most 24 bytes more than its readings do, raw or in a whole save.
pub fn an_update_is_small(stream: Stream, position: Size) -> Bool {
  require position <= stream.size

  claim succeeds and result

  var newest = Stream.new(stream.options)
  newest.extend_bits(stream.read_bits(position, stream.size))
  whole = newest.to_bytes()
  proof replay.has_saved_size(newest.series(), whole)
  stream.update_from(position).size <= 24 + min(8 * newest.size, whole.size)
}

// Rule 1, for an added distance. Whether or not it can be added, any range reads as it did, from
// the stream, from its saved bytes and after it has been loaded.
pub fn a_distance_changes_no_reading(
  stream: Stream,
  distance: Distance,
  from: Size,
  to: Size,
) -> Bool {
  require from <= to <= stream.size

  claim succeeds and result

  var wider = copy stream
  wider.add_distance(distance) catch _ {}
  readings = stream.read_bits(from, to)
  bytes = wider.to_bytes()
  reader = Reader.open(bytes)
  loaded = Stream.from_bytes(bytes)
  proof meaning.ranges_can_be_read(reader.saved(), from, to)
  (wider.size, reader.size, loaded.size) == (stream.size, stream.size, stream.size)
    and (reader.options == wider.options and loaded.options == wider.options)
    and wider.read_bits(from, to) == readings
    and reader.read_bits(from, to) == readings
    and loaded.read_bits(from, to) == readings
}

// Rules 2 and 4, for a distance that's new. Wherever the stream came from, it goes on to save the
// same bytes as one that had the distance from the start.
pub fn a_late_distance_is_like_any(stream: Stream, distance: Distance, later: [u64]) -> Bool {
  require stream.options.distances.size < 127, not stream.options.distances.has(distance)

  claim succeeds and result

  var late = copy stream
  late.add_distance(distance)
  var early =
    Stream.new(Options { ..stream.options, distances: stream.options.distances + [distance] })
  early.extend_bits(stream.read_bits(0, stream.size))
  late.extend_bits(later)
  early.extend_bits(later)
  (one, other) = (late.to_bytes(), early.to_bytes())
  proof series.has_one_form(early.series(), one, other)
  one == other
}

// Rule 11. Whatever is appended afterward, the call costs a save at most 4 bytes. That goes for any
// stream, even one that was loaded from another program's bytes.
pub fn a_distance_costs_little(stream: Stream, distance: Distance, later: [u64]) -> Bool {
  claim succeeds and result

  var plain = copy stream, wider = copy stream
  wider.add_distance(distance) catch _ {}
  plain.extend_bits(later)
  wider.extend_bits(later)
  bytes = wider.to_bytes()
  proof if wider.options != stream.options { replay.has_saved_size(wider.series(), bytes) }
  proof series.more_is_no_longer(plain.series(), distance, plain.series().block_count())
  bytes.size <= plain.to_bytes().size + 4
}
