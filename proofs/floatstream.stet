part of floatstream

// Returns the stream's readings and options, in the terms of codec/series.stet.
internal spec fn Stream.series(self) -> Series {
  Series { readings: @readings, distances: @options.distances, interval: @options.restart_interval }
}

proof fn loads(parts: Saved, offsets: [Int]) {
  require series.are_found(parts, offsets), parts.distances.size <= max_distances
  require parts.index.size == 8 * parts.size.ceil_div(parts.interval)

  spec whole = series.whole(parts, offsets)
  spec last_restart = parts.size - parts.size % parts.interval
  claim store.is_finished(whole) and last_restart % parts.interval == 0
  claim parts.can_read(0, parts.size) == parts.can_read(last_restart, parts.size)
  claim if series.of(parts).is_saved_as(parts) { whole.is_exact() }

  series.whole_is_valid(parts, offsets)
  if series.of(parts).is_saved_as(parts) {
    series.loads_exactly(parts, series.whole(parts, offsets))
  }
}

// What `block.encode` makes of a window that has the next readings.
proof fn encodes(window: Window, finished: Store, options: Options, readings: [u64]) {
  spec past = finished.past()

  require has_history_for(window, finished, options)
  require readings.size <= min(block_size, options.restart_interval - past.size),
    window.block()[..readings.size] == readings

  claim format.shortest(
    readings,
    block.tried(window, readings.size, options.distances),
    options.distances.size,
  ) == format.block(past + readings, past.size, readings.size, options.distances)
  claim window.tail() == meaning.tail_at(past, past.size)

  block.encodes(
    window,
    finished.past() + readings,
    finished.past().size,
    readings.size,
    options.distances,
  )
}

// Returns the blocks that are saved, which include the unfinished one.
spec fn Stream.blocks(self) -> Blocks {
  if @block_start < @size {
    @finished.blocks.pushed(@readings[@block_start..])
  } else {
    @finished.blocks
  }
}

proof fn Stream.has_blocks(self) {
  spec past = @finished.past()
  claim @blocks().is_valid()
    and @blocks().is_exact() == @is_exact()
    and @blocks().series == @series()
    and @blocks().offset(0) == 0
  claim @blocks().bytes
    == @finished.blocks.bytes
      + if @block_start < @size {
        format.block(
          past + @readings[@block_start..],
          past.size,
          @size - @block_start,
          @options.distances,
        )
      } else {
        []
      }

  if @block_start < @size { @finished.takes_block(@readings[@block_start..]) }
}

// The unfinished block has an entry in the index if it begins a segment.
proof fn Stream.completes_index(self, head: [u8], finished: [u8], bytes: [u8]) {
  spec interval = @options.restart_interval

  require has_index(finished, head, @finished.blocks, @block_start.ceil_div(interval)),
    finished.is_prefix_of(bytes)
  require if @block_start < @size and @block_start % interval == 0 {
    bytes.size == finished.size + 8
      and bytes.load_le64(finished.size) == @finished.blocks.bytes.size
  } else {
    bytes == finished
  }

  claim has_index(bytes, head, @blocks(), @size.ceil_div(interval))

  step = @options.restart_interval
  count = @block_start.ceil_div(step)

  prove every segment in 0..count {
    @blocks().offset(segment * series.per_segment(step))
      == @finished.blocks.offset(segment * series.per_segment(step))
  } by {
    @finished.has_segment(segment)
  }

  counts_segments(@block_start, @size, step)
  if @block_start < @size and @block_start % step == 0 {
    series.splits_block(step, @finished.blocks.offsets.size)
  }
}

proof fn counts_segments(start: Int, size: Int, interval: Int) {
  require interval >= 1, 0 <= start <= size <= start - start % interval + interval
  claim size.ceil_div(interval)
    == start.ceil_div(interval) + Int(start < size and start % interval == 0)
}

// The bytes are all there but for the segments' checksums.
proof fn Stream.is_laid_out(self, header: Header, head: [u8], indexed: [u8], bytes: [u8]) {
  spec count = @size.ceil_div(@options.restart_interval)

  require header.size == @size,
    header.restart_interval == @options.restart_interval,
    header.distances == @options.distances
  require header.blocks_size == @blocks().bytes.size, header.is_sealed(head)
  require has_index(indexed, head, @blocks(), count), indexed.is_prefix_of(bytes)
  require bytes.size == indexed.size + 4 * count + header.blocks_size,
    bytes[indexed.size + 4 * count..] == @blocks().bytes

  claim header.begins(bytes)
    and @blocks().are_in(header.parts(bytes).unchecked())
    and header.parts(bytes).unchecked().is_intact()

  @has_blocks()
  prove bytes[..head.size] == head
  prove header.begins(bytes)
  found = header.parts(bytes).unchecked()
  prove found.index == indexed[head.size..]
  series.reads_back(@blocks(), found)
  meaning.readable_is_intact(found)
}

proof fn Stream.is_saved(self, header: Header, bytes: [u8]) {
  require header.begins(bytes), header.parts(bytes).is_intact()
  require @blocks().are_in(header.parts(bytes).unchecked())
  claim meaning.parse(bytes) is some(parts)
    and parts.is_guarded()
    and parts.can_read(0, parts.size)
    and series.of(parts) == @series()
    and (@series().is_saved_as(parts) or not @is_exact())
  claim bytes.size >= replay.saved_size(@series())

  all = @blocks()
  found = header.parts(bytes)
  @has_blocks()
  series.has_count(all)
  series.no_blocks_are_shorter(all, all.offsets.size)
  header.reads_back(bytes)
  series.reads_back(all, found.unchecked())
  meaning.checksums_change_nothing(found)
  if @is_exact() { series.saves_exactly(all, found.unchecked()) }
}
