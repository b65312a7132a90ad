part of store

// Whether its windows have been through these readings. They still have once more are added.
pub spec fn Cursor.suits(self, readings: [u64], interval: Int) -> Bool {
  @place.suits(readings, interval) and @bookmark.suits(readings, interval)
}

pub spec fn Cursor.is_new(self) -> Bool {
  @place.segment == 0 and @place.is_new() and @bookmark.segment == 0 and @bookmark.is_new()
}

spec fn Place.is_new(self) -> Bool { @next == 0 and @window.follows([]) }

// A place that's past its segment's last block has nothing more to predict.
spec fn Place.suits(self, readings: [u64], interval: Int) -> Bool {
  (restart, start) = (@segment * interval, block_size * @next)
  start >= interval
    or (0 <= restart
      and restart + start <= readings.size
      and @window.follows(readings[restart..restart + start]))
}

// Whether the window holds the values of the block that's next.
spec fn Place.has_block(self, readings: [u64], interval: Int) -> Bool {
  first = @segment * interval + block_size * @next
  count = min(block_size, interval - block_size * @next)
  0 <= first
    and 0 < count
    and first + count <= readings.size
    and @window.block()[..count] == readings[first..first + count]
}

// Whether the window reaches as far back as the next block looks.
spec fn Place.can_decode(self, store: Store) -> Bool {
  all = store.blocks.series
  tag = meaning.byte_at(store.tags, @segment * per_segment(all.interval) + @next)
  @window.can_predict(meaning.distance_of(tag, all.distances), all.interval)
}

spec fn Store.has_block(self, segment: Int, number: Int) -> Bool {
  all = @blocks.series
  segment >= 0
    and 0 <= block_size * number < all.interval
    and 0 <= segment * all.interval
    and segment * all.interval + block_size * number < all.readings.size
}

proof fn Store.has_block_at(self, segment: Int, number: Int) {
  require @has_block(segment, number)

  spec interval = @blocks.series.interval
  claim number <= segment * per_segment(interval) + number < @tags.size
  claim segment * interval + min(block_size * (number + 1), interval)
    <= @blocks.series.readings.size
  claim @blocks.series.length(segment * per_segment(interval) + number)
    == min(block_size, interval - block_size * number)
}

proof fn decodes_next(was: Place, now: Place, store: Store) {
  spec all = store.blocks.series
  spec count = min(block_size, all.interval - block_size * was.next)
  spec input = store.bytes_of(was.segment * per_segment(all.interval) + was.next)

  require store.has_block(was.segment, was.next), was.suits(all.readings, all.interval)
  require was.can_decode(store), now.segment == was.segment, now.next == was.next
  require now.window.is_around(was.window),
    block.is_decoded(now.window, input, count, all.distances)

  claim now.suits(all.readings, all.interval) and now.has_block(all.readings, all.interval)

  values = all.segment_at(was.segment * all.interval)
  start = block_size * was.next
  store.has_in_segment(was.segment, was.next)
  windows.still_follows(was.window, now.window, values[..start])
  block.decodes(now.window, input, all.distances, values, start, count, count)
}
