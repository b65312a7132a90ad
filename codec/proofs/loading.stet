part of series

// Whether a block of a whole segment begins here.
pub spec fn is_found(saved: Saved, block: Int, offset: Int) -> Bool {
  segment = block / per_segment(saved.interval)
  saved.start_of(segment) is some(from)
    and saved.bytes_of(segment) is some(bytes)
    and meaning.offset_of(
      bytes,
      saved.interval,
      saved.distances,
      block % per_segment(saved.interval),
    ) == offset - from
}

// Whether all the whole segments are sound, and these are where their blocks begin.
pub spec fn are_found(saved: Saved, offsets: [Int]) -> Bool {
  count = saved.size / saved.interval
  offsets.size == count * per_segment(saved.interval)
    and saved.start_of(count) is some(end)
    and end <= saved.blocks.size
    and (every segment in 0..count { saved.is_sound(segment, saved.size) })
    and every block in 0..offsets.size { is_found(saved, block, offsets[block]) }
}

pub proof fn whole_is_valid(saved: Saved, offsets: [Int]) {
  require are_found(saved, offsets)

  spec blocks = whole(saved, offsets)
  claim blocks.is_valid() and blocks.series.readings.size == start_of(saved.interval, offsets.size)
  claim saved.start_of(0) == blocks.offset(0)
  claim every block in 0..offsets.size {
    meaning.tail_at(blocks.series.through(block), lead_of(saved.interval, block))
      == meaning.tail_at(
        saved.values_in(block / per_segment(saved.interval)),
        256 * (block % per_segment(saved.interval)),
      )
  } by {
    whole_holds(saved, offsets, block)
  }

  whole_fills(saved, offsets)
  prove every block in 0..offsets.size { whole(saved, offsets).holds(block) } by {
    whole_holds(saved, offsets, block)
  }
}

proof fn whole_fills(saved: Saved, offsets: [Int]) {
  require offsets.size == saved.size / saved.interval * per_segment(saved.interval)
  claim whole(saved, offsets).series.fills(offsets.size)
  claim whole(saved, offsets).series.readings.size == start_of(saved.interval, offsets.size)

  numbers_block(saved.interval, saved.size / saved.interval, 0)
}

proof fn finds_start(saved: Saved, offsets: [Int], segment: Int) {
  require are_found(saved, offsets), 0 <= segment <= saved.size / saved.interval
  decreases saved.size / saved.interval - segment
  claim saved.start_of(segment)
    == whole(saved, offsets).offset(segment * per_segment(saved.interval))
  claim saved.start_of(segment) is some(from) and from <= whole(saved, offsets).bytes.size

  if segment < saved.size / saved.interval { finds_start(saved, offsets, segment + 1) }
}

// A block ends where the next begins, even if that's in the next segment.
proof fn finds_block(saved: Saved, offsets: [Int], segment: Int, number: Int) {
  require are_found(saved, offsets),
    0 <= segment < saved.size / saved.interval,
    0 <= number <= per_segment(saved.interval)
  claim saved.count_of(segment) == saved.interval
  claim saved.start_of(segment) is some(from)
    and saved.bytes_of(segment) is some(bytes)
    and meaning.offset_of(bytes, saved.interval, saved.distances, number)
      == whole(saved, offsets).offset(segment * per_segment(saved.interval) + number) - from

  if number < per_segment(saved.interval) {
    meaning.divides(segment, per_segment(saved.interval), number)
  } else {
    finds_start(saved, offsets, segment + 1)
  }
}

proof fn whole_holds(saved: Saved, offsets: [Int], block: Int) {
  require are_found(saved, offsets), 0 <= block < offsets.size
  claim whole(saved, offsets).holds(block)
  claim meaning.tail_at(whole(saved, offsets).series.through(block), lead_of(saved.interval, block))
    == meaning.tail_at(
      saved.values_in(block / per_segment(saved.interval)),
      256 * (block % per_segment(saved.interval)),
    )

  blocks = whole(saved, offsets)
  segment = block / per_segment(saved.interval)
  number = block % per_segment(saved.interval)
  splits_block(saved.interval, block)
  finds_block(saved, offsets, segment, number + 1)
  finds_start(saved, offsets, segment + 1)
  prove (segment + 1) * saved.interval <= blocks.series.readings.size
  meaning.segment_has_values(saved, segment)

  bytes = saved.bytes_of(segment) else []
  at = blocks.offset(block) - (saved.start_of(segment) else 0)
  meaning.block_has_values(bytes, saved.interval, saved.distances, number, at)
  meaning.still_holds(
    bytes[at..],
    blocks.bytes[blocks.offset(block)..blocks.offset(block + 1)],
    saved.distances,
    saved.values_in(segment),
    blocks.series.through(block),
    256 * number,
    blocks.series.length(block),
  )
}

// If a stream was saved just as the format says, the blocks that are loaded from it are exact.
pub proof fn loads_exactly(saved: Saved, blocks: Blocks) {
  require of(saved).is_saved_as(saved),
    saved.distances.size <= 127,
    saved.index.size == 8 * saved.size.ceil_div(saved.interval)
  require blocks == whole(saved, blocks.offsets),
    blocks.is_valid(),
    saved.start_of(0) == blocks.offset(0)
  require blocks.series.readings.size == start_of(saved.interval, blocks.offsets.size)
  claim blocks.is_exact()

  are_exact(of(saved), blocks, blocks.offsets.size)
}

proof fn are_exact(series: Series, blocks: Blocks, done: Int) {
  require blocks.is_valid(), blocks.offset(0) == 0, 0 <= done <= blocks.offsets.size
  require blocks.series.interval == series.interval,
    blocks.series.distances == series.distances,
    series.distances.size <= 127
  require blocks.series.readings.is_prefix_of(series.readings),
    blocks.series.readings.size == start_of(series.interval, blocks.offsets.size)
  require blocks.bytes.is_prefix_of(series.blocks(series.block_count()))
  decreases done
  claim blocks.offset(done) == series.blocks(done).size
  claim every block in 0..done { blocks.has_exact(block) }

  if done > 0 {
    last = done - 1
    are_exact(series, blocks, last)
    has_block(blocks, last)
    starts_rise(series.interval, done, blocks.offsets.size)
    ignores_later(blocks.series, series, last)
    blocks_grow(series, done, series.block_count())

    input = series.blocks(series.block_count())[blocks.offset(last)..]
    meaning.block_reads_back(
      series.through(last),
      lead_of(series.interval, last),
      series.length(last),
      series.distances,
      input,
    )
    meaning.ignores_the_rest(
      blocks.bytes[blocks.offset(last)..blocks.offset(done)],
      input,
      series.length(last),
      series.distances,
    )
  }
}

proof fn blocks_grow(series: Series, count: Int, later: Int) {
  require 0 <= count <= later
  decreases later
  claim series.blocks(count).is_prefix_of(series.blocks(later))

  if count < later { blocks_grow(series, count, later - 1) }
}
