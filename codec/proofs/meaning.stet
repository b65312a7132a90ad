part of meaning

// A residual is restored from its code and the bytes that it keeps.
pub proof fn residual_reads_back(residual: u64, bytes: [u8], at: Int) {
  require 0 <= at <= bytes.size, format.kept_bytes(residual).is_prefix_of(bytes[at..])
  claim restored(bytes, at, format.code_of(residual)) == residual

  code = format.code_of(residual)
  prove every k in 0..8 { restored_byte(bytes, at, code, k) == byte_of(residual, k) } by {
    if 0 <= k - skipped(code) < kept(code) {} else { format.trims_only_zeros(residual, k) }
  }

  format.same_bytes_are_equal(restored(bytes, at, code), residual)
}

// A block holds the values that it was written from, whatever follows it.
pub proof fn block_reads_back(
  segment: [u64],
  start: Int,
  count: Int,
  distances: [Int],
  input: [u8],
) {
  require 0 <= start, 0 <= count, start + count <= segment.size, distances.size <= 127
  require format.block(segment, start, count, distances).is_prefix_of(input)
  claim size_of(input, count, distances) == format.block(segment, start, count, distances).size
  claim holds(input, distances, segment, start, count)

  choice_reads_back(segment, start, count, distances, input, distances.size)
}

proof fn choice_reads_back(
  segment: [u64],
  start: Int,
  count: Int,
  distances: [Int],
  input: [u8],
  done: Int,
) {
  require 0 <= start, 0 <= count, start + count <= segment.size, 0 <= done <= distances.size <= 127

  spec bytes = format.shortest(
    segment[start..start + count],
    format.all_residuals(segment, start, count, distances),
    done,
  )

  require bytes.is_prefix_of(input)
  decreases done

  claim size_of(input, count, distances) == bytes.size
  claim holds(input, distances, segment, start, count)

  values = segment[start..start + count]
  tried = format.all_residuals(segment, start, count, distances)
  if done == 0 {
    raw_reads_back(values, distances, input)
  } else {
    if format.shortest(values, tried, done) == format.shortest(values, tried, done - 1) {
      choice_reads_back(segment, start, count, distances, input, done - 1)
    } else {
      predicted_reads_back(tried[done - 1], done - 1, distances, input)
    }
  }
}

proof fn raw_reads_back(values: [u64], distances: [Int], input: [u8]) {
  require format.raw(values).is_prefix_of(input)
  claim input[0] == 255 and size_of(input, values.size, distances) == format.raw(values).size
  claim every i in 0..values.size { residual_of(input, values.size, i) == values[i] }
}

proof fn predicted_reads_back(residuals: [u64], place: Int, distances: [Int], input: [u8]) {
  require 0 <= place < distances.size <= 127, format.predicted(residuals, place).is_prefix_of(input)
  claim input[0] / 2 == place
  claim size_of(input, residuals.size, distances) == format.predicted(residuals, place).size
  claim every i in 0..residuals.size { residual_of(input, residuals.size, i) == residuals[i] }

  if format.code_list(residuals, residuals.size).is_empty() {} else {
    body_reads_back(residuals, input[1..])
  }
}

proof fn body_reads_back(residuals: [u64], body: [u8]) {
  require format.trimmed(residuals).is_prefix_of(body)
  claim body_size(body, residuals.size) == format.trimmed(residuals).size
  claim every i in 0..residuals.size { residual_at(body, residuals.size, i) == residuals[i] }

  count = residuals.size
  codes_at = bitmap_size(count)
  payload_at = codes_at + format.code_list(residuals, count).size
  prove every i in 0..8 * codes_at { is_marked(body, count, i) == format.is_changed(residuals, i) }

  prove every i in 0..8 * codes_at + 1 {
    marks_before(body, count, i) == format.code_list(residuals, min(i, count)).size
  }

  prove every i in 0..count { code_at(body, count, i) == format.code_of(residuals[i]) } by {
    format.lists_grow(residuals, i + 1, count)
  }

  prove every i in 0..count + 1 {
    kept_at(body, count, i) == payload_at + format.payload(residuals, i).size
  }

  prove every i in 0..count { residual_at(body, count, i) == residuals[i] } by {
    format.lists_grow(residuals, i + 1, count)
    residual_reads_back(residuals[i], body, kept_at(body, count, i))
  }
}

// A block's meaning doesn't depend on what follows it.
pub proof fn ignores_the_rest(input: [u8], other: [u8], count: Int, distances: [Int]) {
  require count >= 0
  require size_of(input, count, distances) is some(size) and input[..size].is_prefix_of(other)
  claim size_of(other, count, distances) == size_of(input, count, distances)
    and other[0] == input[0]
  claim every i in 0..count { residual_of(other, count, i) == residual_of(input, count, i) }

  if input[0] == 255 {} else {
    if input[0] % 2 == 1 { body_ignores_the_rest(input[1..], other[1..], count) }
  }
}

pub proof fn body_ignores_the_rest(body: [u8], other: [u8], count: Int) {
  require count >= 0
  require body_size(body, count) is some(size) and body[..size].is_prefix_of(other)
  claim body_size(other, count) == body_size(body, count)
  claim every i in 0..count { residual_at(other, count, i) == residual_at(body, count, i) }

  end = 8 * bitmap_size(count)
  prove every at in 0..kept_at(body, count, count) { byte_at(other, at) == byte_at(body, at) }
  prove every i in 0..end { is_marked(other, count, i) == is_marked(body, count, i) }

  prove every i in 0..end + 1 {
    marks_before(other, count, i) == marks_before(body, count, i)
  }

  prove every i in 0..end { code_at(other, count, i) == code_at(body, count, i) }

  prove every i in 0..count { residual_at(other, count, i) == residual_at(body, count, i) } by {
    positions_rise(body, count, i + 1, count)
    format.same_bytes_are_equal(residual_at(other, count, i), residual_at(body, count, i))
  }
}

pub proof fn positions_rise(body: [u8], count: Int, from: Int, to: Int) {
  require count >= 0, 0 <= from <= to
  decreases to
  claim marks_before(body, count, from) <= marks_before(body, count, to)
  claim kept_at(body, count, from) <= kept_at(body, count, to)

  if from < to { positions_rise(body, count, from, to - 1) }
}

pub proof fn block_has_values(bytes: [u8], count: Int, distances: [Int], block: Int, at: Int) {
  require 0 <= 256 * block < count, offset_of(bytes, count, distances, block) == at
  claim holds(
    bytes[at..],
    distances,
    values_of(bytes, count, distances),
    256 * block,
    length_of(count, block),
  )
}

pub proof fn damage_stays(bytes: [u8], count: Int, distances: [Int], block: Int, later: Int) {
  require 0 <= block <= later
  decreases later
  claim if offset_of(bytes, count, distances, later) is some(end) {
    offset_of(bytes, count, distances, block) is some(at) and at <= end
  }

  if block < later { damage_stays(bytes, count, distances, block, later - 1) }
}

// The one way to write a position as whole intervals and a rest.
pub proof fn divides(whole: Int, interval: Int, rest: Int) {
  require whole >= 0, 0 <= rest < interval
  claim (whole * interval + rest) / interval == whole
    and (whole * interval + rest) % interval == rest
}

pub proof fn segment_has_values(saved: Saved, segment: Int) {
  require segment >= 0, segment * saved.interval <= saved.size

  spec restart = segment * saved.interval
  claim saved.values()[restart..restart + saved.count_of(segment)] == saved.values_in(segment)
}

pub proof fn segments_stand_alone(a: Saved, b: Saved, from: Int, to: Int) {
  require a.distances == b.distances,
    a.interval == b.interval,
    a.size == b.size,
    0 <= from <= to <= a.size
  require every segment in from / a.interval..(to - 1) / a.interval + 1 {
    a.bytes_of(segment) == b.bytes_of(segment)
  }

  claim a.can_read(from, to) == b.can_read(from, to)
  claim a.values()[from..to] == b.values()[from..to]
}

// A block still holds its values if other bytes follow it, or other values follow them.
pub proof fn still_holds(
  input: [u8],
  other: [u8],
  distances: [Int],
  segment: [u64],
  others: [u64],
  start: Int,
  count: Int,
) {
  require holds(input, distances, segment, start, count)
  require size_of(input, count, distances) is some(size) and input[..size].is_prefix_of(other)
  require segment[..start + count].is_prefix_of(others)
  claim size_of(other, count, distances) == size_of(input, count, distances)
    and other[0] == input[0]
  claim holds(other, distances, others, start, count)
    and tail_at(others, start) == tail_at(segment, start)

  ignores_the_rest(input, other, count, distances)
}

// If all of a stream can be read, so can any range of it.
pub proof fn ranges_can_be_read(saved: Saved, from: Int, to: Int) {
  require saved.can_read(0, saved.size), 0 <= from <= to <= saved.size
  claim saved.can_read(from, to)

  if from < to {
    prove every segment in from / saved.interval..(to - 1) / saved.interval + 1 {
      saved.is_sound(segment, to)
    } by {
      count = saved.count_of(segment)
      damage_stays(
        saved.bytes_of(segment) else [],
        count,
        saved.distances,
        (min(count, to - segment * saved.interval) + 255) / 256,
        (count + 255) / 256,
      )
    }
  }
}

// Blocks hold only one list of values.
pub proof fn has_one_meaning(bytes: [u8], distances: [Int], segment: [u64], done: Int) {
  require 0 <= done <= segment.size
  require every block in 0..(segment.size + 255) / 256 { is_held(bytes, distances, segment, block) }
  decreases done
  claim every i in 0..done { value_at(bytes, segment.size, distances, i) == segment[i] }

  if done > 0 {
    i = done - 1
    has_one_meaning(bytes, distances, segment, i)
  }
}

pub spec fn is_held(bytes: [u8], distances: [Int], segment: [u64], block: Int) -> Bool {
  offset_of(bytes, segment.size, distances, block) is some(at)
    and holds(bytes[at..], distances, segment, 256 * block, length_of(segment.size, block))
}

pub proof fn readable_is_intact(saved: Saved) {
  require saved.can_read(0, saved.size)
  claim saved.is_intact()
}

// Checksums that are all right don't change what a stream means.
pub proof fn checksums_change_nothing(saved: Saved) {
  require saved.is_intact(), saved.unchecked().is_intact()
  claim saved.can_read(0, saved.size) == saved.unchecked().can_read(0, saved.size)
  claim saved.values() == saved.unchecked().values()
}

// Returns where a header's fields end.
pub spec fn Saved.fields_end(self) -> Int { 25 + 4 * @distances.size }

pub spec fn Saved.header_size(self) -> Int {
  @fields_end() + if @checksums is none { 0 } else { 4 }
}

pub spec fn Saved.table(self) -> [u8] {
  if @checksums is some(found) { found.segments } else { [] }
}

// Where `parse` found each part.
pub proof fn has_layout(bytes: [u8], saved: Saved) {
  require parse(bytes) == saved

  spec count = saved.size.ceil_div(saved.interval)
  claim saved.index.size == 8 * count
    and saved.table().size == if saved.checksums is none { 0 } else { 4 * count }
  claim saved.header_size() <= bytes.size
    and bytes == bytes[..saved.header_size()] + saved.index + saved.table() + saved.blocks
  claim bytes[..3] == ['T', 'F', 'S'] and bytes[3] == if saved.checksums is none { 1 } else { 2 }
  claim bytes.load_le64(4) == saved.size
    and bytes.load_le64(12) == saved.blocks.size
    and bytes.load_le32(20) == saved.interval
    and bytes[24] == saved.distances.size
  claim every place, distance in saved.distances { distance == distance_at(bytes, place) }
  claim if saved.checksums is some(found) {
    found.header == bytes.load_le32(saved.fields_end())
      and found.header == header_checksum(bytes[..saved.fields_end()])
  }
}

// The bytes of a saved stream are decided by its version and its other parts.
pub proof fn parts_decide_bytes(a: [u8], b: [u8], one: Saved, other: Saved) {
  require parse(a) == one, parse(b) == other, one.is_intact(), other.is_intact()
  require (one.checksums is none) == (other.checksums is none),
    one.distances == other.distances,
    one.interval == other.interval,
    one.size == other.size,
    one.blocks == other.blocks
  require every segment in 0..one.size.ceil_div(one.interval) {
    one.start_of(segment) == other.start_of(segment)
  }

  claim a == b

  has_layout(a, one)
  has_layout(b, other)
  fields_decide_header(a, b, one, other)
  prove every at in 0..one.index.size { one.index[at] == other.index[at] } by {
    prove one.start_of(at / 8) == other.start_of(at / 8)
    loads_same(one.index, 8 * (at / 8), other.index, 8 * (at / 8))
  }

  prove every at in 0..one.table().size { one.table()[at] == other.table()[at] } by {
    prove one.bytes_of(at / 4) is not none and other.bytes_of(at / 4) is not none
    same_u32(one.table(), other.table(), 4 * (at / 4))
  }
}

proof fn fields_decide_header(a: [u8], b: [u8], one: Saved, other: Saved) {
  require parse(a) == one, parse(b) == other
  require (one.checksums is none) == (other.checksums is none),
    one.distances == other.distances,
    one.interval == other.interval,
    one.size == other.size,
    one.blocks.size == other.blocks.size
  claim one.header_size() <= min(a.size, b.size)
    and a[..one.header_size()] == b[..one.header_size()]
  claim if one.checksums is some(x) and other.checksums is some(y) { x.header == y.header }

  has_layout(a, one)
  has_layout(b, other)
  end = one.fields_end()
  loads_same(a, 4, b, 4)
  loads_same(a, 12, b, 12)
  same_u32(a, b, 20)
  prove every at in 25..end { a[at] == b[at] } by {
    prove one.distances[(at - 25) / 4] == other.distances[(at - 25) / 4]
  }
}

proof fn same_u32(a: [u8], b: [u8], at: Int) {
  require 0 <= at, at + 4 <= a.size, at + 4 <= b.size, a.load_le32(at) == b.load_le32(at)
  claim every k in at..at + 4 { a[k] == b[k] }
}

// Whoever wrote a block, it's no shorter than the one that the format gives its values.
pub proof fn no_block_is_shorter(
  input: [u8],
  distances: [Int],
  segment: [u64],
  start: Int,
  count: Int,
) {
  require holds(input, distances, segment, start, count),
    size_of(input, count, distances) is not none
  claim size_of(input, count, distances) is some(size)
    and format.block(segment, start, count, distances).size <= size

  if input[0] != 255 {
    place = Int(input[0] / 2)
    residuals = format.all_residuals(segment, start, count, distances)[place]
    prove every i in 0..count { residuals[i] == residual_of(input, count, i) }
    if input[0] % 2 == 0 {
      prove every i in 0..count + 1 { format.code_list(residuals, i).is_empty() }
    } else {
      no_body_is_shorter(input[1..], residuals, count)
      positions_rise(input[1..], count, count, 8 * bitmap_size(count))
    }
  }
}

proof fn no_body_is_shorter(body: [u8], residuals: [u64], done: Int) {
  spec count = residuals.size

  require 0 <= done <= count, body_size(body, count) is not none
  require every i in 0..count { residuals[i] == residual_at(body, count, i) }
  decreases done

  claim format.code_list(residuals, done).size <= marks_before(body, count, done)
  claim format.payload(residuals, done).size <= kept_at(body, count, done) - kept_at(body, count, 0)

  if done > 0 {
    no_body_is_shorter(body, residuals, done - 1)
    format.keeps_fewest(residuals[done - 1], code_at(body, residuals.size, done - 1))
  }
}
