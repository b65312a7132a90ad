part of series

pub proof fn numbers_block(interval: Int, segment: Int, number: Int) {
  require interval >= 1, segment >= 0, 0 <= number < per_segment(interval)

  spec block = segment * per_segment(interval) + number
  claim block >= 0
    and restart_of(interval, block) == segment * interval
    and lead_of(interval, block) == 256 * number
}

pub proof fn splits_block(interval: Int, block: Int) {
  require interval >= 1, block >= 0

  spec segment = block / per_segment(interval)
  spec number = block % per_segment(interval)
  claim block == segment * per_segment(interval) + number
  claim restart_of(interval, block) == segment * interval
    and lead_of(interval, block) == 256 * number
  claim start_of(interval, block) % interval == lead_of(interval, block)
}

pub proof fn next_block(interval: Int, block: Int) {
  require interval >= 1, block >= 0

  spec lead = lead_of(interval, block)
  claim start_of(interval, block + 1) == restart_of(interval, block) + min(lead + 256, interval)
  claim lead_of(interval, block + 1) == if lead + 256 < interval { lead + 256 } else { 0 }
}

pub proof fn starts_rise(interval: Int, block: Int, later: Int) {
  require interval >= 1, 0 <= block <= later
  decreases later
  claim start_of(interval, later) - start_of(interval, block) >= later - block
  claim start_of(interval, later) - start_of(interval, block) <= 256 * (later - block)

  if block < later { starts_rise(interval, block, later - 1) }
}

// A block is one of the first `count` just if it begins before the readings end.
pub proof fn is_filled(series: Series, count: Int, block: Int) {
  require series.fills(count), block >= 0
  claim (block < count) == (start_of(series.interval, block) < series.readings.size)
}

pub proof fn starts_valid(blocks: Blocks) {
  require blocks.series.readings.is_empty(), blocks.bytes.is_empty(), blocks.offsets.is_empty()
  claim blocks.is_valid() and blocks.is_exact() and start_of(blocks.series.interval, 0) == 0
}

// A block that's finished doesn't depend on later readings.
pub proof fn ignores_later(series: Series, longer: Series, block: Int) {
  require block >= 0, longer.interval == series.interval, longer.distances == series.distances
  require series.readings.is_prefix_of(longer.readings),
    start_of(series.interval, block + 1) <= series.readings.size
  claim longer.through(block) == series.through(block)
    and longer.length(block) == series.length(block)
  claim longer.block(block) == series.block(block)
}

pub proof fn pushing_keeps(blocks: Blocks, more: [u64]) {
  spec interval = blocks.series.interval
  spec count = blocks.offsets.size

  require blocks.is_valid(),
    blocks.series.readings.size == start_of(interval, count),
    blocks.series.distances.size <= 127
  require 1 <= more.size <= min(256, interval - lead_of(interval, count))

  claim blocks.pushed(more).is_valid()
  claim if blocks.is_exact() { blocks.pushed(more).is_exact() }
  claim every block in 0..count {
    blocks.pushed(more).series.through(block) == blocks.series.through(block)
  } by {
    starts_rise(blocks.series.interval, block + 1, blocks.offsets.size)
    ignores_later(blocks.series, blocks.pushed(more).series, block)
  }

  now = blocks.pushed(more)
  last = blocks.offsets.size
  next_block(now.series.interval, last)
  prove every block in 0..last {
    now.holds(block) and (now.has_exact(block) or not blocks.has_exact(block))
  } by {
    starts_rise(now.series.interval, block + 1, last)
    keeps_block(blocks, now, block)
  }

  encoded = now.series.block(last)
  meaning.block_reads_back(
    now.series.through(last),
    lead_of(now.series.interval, last),
    more.size,
    now.series.distances,
    encoded,
  )
}

proof fn keeps_block(blocks: Blocks, now: Blocks, block: Int) {
  require block >= 0, blocks.holds(block), blocks.bytes.is_prefix_of(now.bytes)
  require now.offset(block) == blocks.offset(block),
    now.offset(block + 1) == blocks.offset(block + 1)
  require now.series.interval == blocks.series.interval,
    now.series.distances == blocks.series.distances
  require blocks.series.readings.is_prefix_of(now.series.readings),
    start_of(now.series.interval, block + 1) <= blocks.series.readings.size
  claim now.holds(block) and now.has_exact(block) == blocks.has_exact(block)

  ignores_later(blocks.series, now.series, block)
}

// What each of some valid blocks has.
pub proof fn has_block(blocks: Blocks, block: Int) {
  require blocks.is_valid(), 0 <= block < blocks.offsets.size

  spec from = blocks.offset(block)
  spec to = blocks.offset(block + 1)
  spec count = blocks.series.length(block)
  claim 0 <= from < to <= blocks.bytes.size and 1 <= count <= 256
  claim meaning.size_of(blocks.bytes[from..to], count, blocks.series.distances) == to - from
  claim meaning.holds(
    blocks.bytes[from..to],
    blocks.series.distances,
    blocks.series.through(block),
    lead_of(blocks.series.interval, block),
    count,
  )
}
