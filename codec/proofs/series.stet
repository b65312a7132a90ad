part of series

pub proof fn numbers_block(interval: Int, segment: Int, number: Int) {
  require interval >= 1, segment >= 0, 0 <= number < per_segment(interval)

  spec block = segment * per_segment(interval) + number
  claim block >= 0
    and restart_of(interval, block) == segment * interval
    and lead_of(interval, block) == 256 * number
}

pub proof fn splits_block(interval: Int, block: Int) {
  require interval >= 1, block >= 0

  spec segment = block / per_segment(interval)
  spec number = block % per_segment(interval)
  claim block == segment * per_segment(interval) + number
  claim restart_of(interval, block) == segment * interval
    and lead_of(interval, block) == 256 * number
  claim start_of(interval, block) % interval == lead_of(interval, block)
}

pub proof fn next_block(interval: Int, block: Int) {
  require interval >= 1, block >= 0

  spec lead = lead_of(interval, block)
  claim start_of(interval, block + 1) == restart_of(interval, block) + min(lead + 256, interval)
  claim lead_of(interval, block + 1) == if lead + 256 < interval { lead + 256 } else { 0 }
}

pub proof fn starts_rise(interval: Int, block: Int, later: Int) {
  require interval >= 1, 0 <= block <= later
  decreases later
  claim start_of(interval, later) - start_of(interval, block) >= later - block
  claim start_of(interval, later) - start_of(interval, block) <= 256 * (later - block)

  if block < later { starts_rise(interval, block, later - 1) }
}

// A block is one of the first `count` just if it begins before the readings end.
pub proof fn is_filled(series: Series, count: Int, block: Int) {
  require series.fills(count), block >= 0
  claim (block < count) == (start_of(series.interval, block) < series.readings.size)
}

// A block that's finished doesn't depend on later readings.
pub proof fn ignores_later(series: Series, longer: Series, block: Int) {
  require block >= 0, longer.interval == series.interval, longer.distances == series.distances
  require series.readings.is_prefix_of(longer.readings),
    start_of(series.interval, block + 1) <= series.readings.size
  claim longer.through(block) == series.through(block)
    and longer.length(block) == series.length(block)
  claim longer.block(block) == series.block(block)
}

pub proof fn pushing_keeps(blocks: Blocks, more: [u64]) {
  spec interval = blocks.series.interval
  spec count = blocks.offsets.size

  require blocks.is_valid(),
    blocks.series.readings.size == start_of(interval, count),
    blocks.series.distances.size <= 127
  require 1 <= more.size <= min(256, interval - lead_of(interval, count))

  claim blocks.pushed(more).is_valid()
  claim blocks.pushed(more).is_exact() == blocks.is_exact()
  claim every block in 0..count {
    blocks.pushed(more).series.through(block) == blocks.series.through(block)
  } by {
    ignores_later(blocks.series, blocks.pushed(more).series, block)
  }

  now = blocks.pushed(more)
  last = blocks.offsets.size
  next_block(now.series.interval, last)
  prove every block in 0..last {
    now.holds(block) and (now.has_exact(block) or not blocks.has_exact(block))
  } by {
    keeps_block(blocks, now, block)
  }

  encoded = now.series.block(last)
  meaning.block_reads_back(
    now.series.through(last),
    lead_of(now.series.interval, last),
    more.size,
    now.series.distances,
    encoded,
  )
}

proof fn keeps_block(blocks: Blocks, now: Blocks, block: Int) {
  require block >= 0, blocks.holds(block), blocks.bytes.is_prefix_of(now.bytes)
  require now.offset(block) == blocks.offset(block),
    now.offset(block + 1) == blocks.offset(block + 1)
  require now.series.interval == blocks.series.interval,
    now.series.distances == blocks.series.distances
  require blocks.series.readings.is_prefix_of(now.series.readings),
    start_of(now.series.interval, block + 1) <= blocks.series.readings.size
  claim now.holds(block) and now.has_exact(block) == blocks.has_exact(block)

  ignores_later(blocks.series, now.series, block)
}

// What each of some valid blocks has.
pub proof fn has_block(blocks: Blocks, block: Int) {
  require blocks.is_valid(), 0 <= block < blocks.offsets.size

  spec from = blocks.offset(block)
  spec to = blocks.offset(block + 1)
  spec count = blocks.series.length(block)
  claim 0 <= from < to <= blocks.bytes.size and 1 <= count <= 256
  claim meaning.size_of(blocks.bytes[from..to], count, blocks.series.distances) == to - from
  claim meaning.holds(
    blocks.bytes[from..to],
    blocks.series.distances,
    blocks.series.through(block),
    lead_of(blocks.series.interval, block),
    count,
  )
}

// Returns the readings of the segment that begins at `restart`.
pub spec fn Series.segment_at(self, restart: Int) -> [u64] {
  require restart >= 0

  @readings[min(restart, @readings.size)..min(restart + @interval, @readings.size)]
}

pub proof fn is_in_segment(series: Series, count: Int, segment: Int, number: Int) {
  require series.fills(count), segment >= 0, number >= 0, segment * series.interval >= 0

  spec values = series.segment_at(segment * series.interval)
  spec block = segment * per_segment(series.interval) + number

  require 256 * number < values.size

  claim 0 <= block < count and lead_of(series.interval, block) == 256 * number
  claim series.length(block) == meaning.length_of(values.size, number)
  claim series.through(block) == values[..256 * number + series.length(block)]
}

pub proof fn offsets_rise(blocks: Blocks, block: Int, later: Int) {
  require blocks.is_valid(), 0 <= block <= later
  decreases later
  claim 0 <= blocks.offset(block) <= blocks.offset(later) <= blocks.bytes.size
  claim if later <= blocks.offsets.size {
    blocks.offset(later) - blocks.offset(block) >= later - block
  }

  if block < later { offsets_rise(blocks, block, later - 1) }
}

pub proof fn closes_gap(blocks: Blocks) {
  require blocks.is_valid()
  claim every block in 0..blocks.offsets.size + 1 {
    0 <= blocks.offset(0) <= blocks.offset(block) <= blocks.bytes.size
  }

  claim blocks.without_gap().is_valid() and blocks.without_gap().offset(0) == 0
  claim if blocks.is_exact() { blocks.without_gap() == blocks }
}

pub proof fn has_count(blocks: Blocks) {
  require blocks.is_valid()
  claim blocks.series.fills(blocks.offsets.size)
  claim blocks.series.block_count() == blocks.offsets.size
  claim blocks.series.readings.size <= 256 * blocks.bytes.size

  offsets_rise(blocks, 0, blocks.offsets.size)
}

// Saved blocks can all be read, and mean the readings that they hold.
pub proof fn reads_back(blocks: Blocks, saved: Saved) {
  require blocks.is_valid(), blocks.are_in(saved)
  claim saved.can_read(0, saved.size) and saved.values() == blocks.series.readings

  if saved.size > 0 {
    prove every segment in 0..(saved.size - 1) / saved.interval + 1 {
      saved.is_sound(segment, saved.size)
    } by {
      segment_reads_back(blocks, saved, segment)
    }
  }

  prove every at in 0..saved.size { saved.value(at) == blocks.series.readings[at] } by {
    segment_reads_back(blocks, saved, at / saved.interval)
  }
}

proof fn segment_reads_back(blocks: Blocks, saved: Saved, segment: Int) {
  require blocks.is_valid(),
    blocks.are_in(saved),
    segment >= 0,
    0 <= segment * saved.interval < saved.size
  claim saved.is_sound(segment, saved.size)
  claim saved.values_in(segment) == blocks.series.segment_at(segment * saved.interval)

  values = blocks.series.segment_at(segment * saved.interval)
  first = segment * per_segment(saved.interval)
  count = (values.size + 255) / 256
  finds_segment(blocks, saved, segment)
  bytes = blocks.bytes[blocks.offset(first)..blocks.offset(first + count)]
  finds_blocks(blocks, segment, bytes, count)
  meaning.has_one_meaning(bytes, saved.distances, values, values.size)
}

proof fn finds_segment(blocks: Blocks, saved: Saved, segment: Int) {
  require blocks.is_valid(),
    blocks.are_in(saved),
    segment >= 0,
    0 <= segment * saved.interval < saved.size

  spec first = segment * per_segment(saved.interval)
  spec end = first + (saved.count_of(segment) + 255) / 256
  claim 0 <= blocks.offset(first) <= blocks.offset(end) <= blocks.bytes.size
  claim saved.span_of(segment) == blocks.bytes[blocks.offset(first)..blocks.offset(end)]

  count = (saved.count_of(segment) + 255) / 256
  start = segment * per_segment(saved.interval)
  numbers_block(saved.interval, segment, count - 1)
  next_block(saved.interval, start + count - 1)
  offsets_rise(blocks, start, start + count)
  prove segment < saved.size.ceil_div(saved.interval)
  if (segment + 1) * saved.interval < saved.size {} else {
    is_filled(blocks.series, blocks.offsets.size, start + count)
  }
}

proof fn finds_blocks(blocks: Blocks, segment: Int, bytes: [u8], done: Int) {
  require blocks.is_valid(), segment >= 0, segment * blocks.series.interval >= 0

  spec values = blocks.series.segment_at(segment * blocks.series.interval)
  spec first = segment * per_segment(blocks.series.interval)
  spec end = first + (values.size + 255) / 256

  require 0 <= done <= (values.size + 255) / 256
  require 0 <= blocks.offset(first) <= blocks.offset(end) <= blocks.bytes.size
  require bytes == blocks.bytes[blocks.offset(first)..blocks.offset(end)]
  decreases done

  claim meaning.offset_of(bytes, values.size, blocks.series.distances, done)
    == blocks.offset(first + done) - blocks.offset(first)
  claim every number in 0..done {
    meaning.is_held(bytes, blocks.series.distances, values, number)
  }

  if done > 0 {
    all = blocks.series.segment_at(segment * blocks.series.interval)
    start = segment * per_segment(blocks.series.interval)
    block = start + done - 1
    finds_blocks(blocks, segment, bytes, done - 1)
    is_in_segment(blocks.series, blocks.offsets.size, segment, done - 1)
    has_block(blocks, block)
    offsets_rise(blocks, block + 1, start + (all.size + 255) / 256)
    meaning.still_holds(
      blocks.bytes[blocks.offset(block)..blocks.offset(block + 1)],
      bytes[blocks.offset(block) - blocks.offset(start)..],
      blocks.series.distances,
      blocks.series.through(block),
      all,
      256 * (done - 1),
      blocks.series.length(block),
    )
  }
}

// Exact blocks are saved just as the format says.
pub proof fn saves_exactly(blocks: Blocks, saved: Saved) {
  require blocks.is_valid(), blocks.is_exact(), blocks.are_in(saved)
  claim blocks.series.is_saved_as(saved)

  has_count(blocks)
  has_prefix(blocks, blocks.offsets.size)
  prove every segment in 0..saved.size.ceil_div(saved.interval) {
    saved.start_of(segment) == blocks.series.blocks(segment * per_segment(saved.interval)).size
  } by {
    has_prefix(blocks, segment * per_segment(saved.interval))
  }
}

proof fn has_prefix(blocks: Blocks, count: Int) {
  require blocks.is_exact(), 0 <= count <= blocks.offsets.size
  decreases count
  claim 0 <= blocks.offset(count) <= blocks.bytes.size
  claim blocks.bytes[..blocks.offset(count)] == blocks.series.blocks(count)

  if count > 0 { has_prefix(blocks, count - 1) }
}

// A series reads the same from version 1 as from version 2.
pub proof fn versions_agree(series: Series, old_bytes: [u8], new_bytes: [u8]) {
  require meaning.parse(old_bytes) is some(one)
    and one.checksums is none
    and series.is_saved_as(one)
  require meaning.parse(new_bytes) is some(other)
    and series.is_saved_as(other)
    and other.can_read(0, other.size)
    and of(other) == series
  claim meaning.parse(old_bytes) is some(one) and one.can_read(0, one.size) and of(one) == series

  if meaning.parse(old_bytes) is some(first) and meaning.parse(new_bytes) is some(second) {
    meaning.has_layout(old_bytes, first)
    meaning.readable_is_intact(second)
    prove every segment in 0..first.size.ceil_div(first.interval) {
      first.bytes_of(segment) == second.bytes_of(segment)
    }

    if first.size > 0 { meaning.segments_stand_alone(first, second, 0, first.size) }
  }
}

// Each version of the format gives a series just one form.
pub proof fn has_one_form(series: Series, a: [u8], b: [u8]) {
  require meaning.parse(a) is some(one)
    and meaning.parse(b) is some(other)
    and (one.checksums is none) == (other.checksums is none)
    and series.is_saved_as(one)
    and one.can_read(0, one.size)
    and series.is_saved_as(other)
    and other.can_read(0, other.size)
  claim a == b

  if meaning.parse(a) is some(first) and meaning.parse(b) is some(second) {
    meaning.readable_is_intact(first)
    meaning.readable_is_intact(second)
    meaning.parts_decide_bytes(a, b, first, second)
  }
}

// Blocks that were loaded are no shorter than those that the format gives their series.
pub proof fn no_blocks_are_shorter(blocks: Blocks, count: Int) {
  require blocks.is_valid(), 0 <= count <= blocks.offsets.size
  decreases count
  claim blocks.series.blocks(count).size <= blocks.offset(count)

  if count > 0 {
    last = count - 1
    no_blocks_are_shorter(blocks, last)
    meaning.no_block_is_shorter(
      blocks.bytes[blocks.offset(last)..blocks.offset(count)],
      blocks.series.distances,
      blocks.series.through(last),
      lead_of(blocks.series.interval, last),
      blocks.series.length(last),
    )
  }
}

// A series' blocks are no longer for having another distance.
pub proof fn more_is_no_longer(series: Series, distance: Int, count: Int) {
  decreases max(count, 0)

  spec wider = Series { ..series, distances: series.distances + [distance] }
  claim wider.blocks(count).size <= series.blocks(count).size
  claim wider.block_count() == series.block_count()

  if count > 0 {
    last = count - 1
    more_is_no_longer(series, distance, last)
    if series.length(last) > 0 {
      format.more_is_no_longer(
        series.through(last),
        lead_of(series.interval, last),
        series.length(last),
        series.distances,
        distance,
      )
    }
  }
}
