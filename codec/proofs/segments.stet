part of segments

spec fn Segment.values(self) -> [u64] { meaning.values_of(@bytes, @count, @distances) }

spec fn Segment.offset_of(self, block: Int) -> Int? {
  meaning.offset_of(@bytes, @count, @distances, block)
}

spec fn Segment.is_readable(self, to: Int) -> Bool {
  meaning.is_readable(@bytes, @count, @distances, to)
}

// Whether the window has no history, or enough for any of the distances.
spec fn is_fit(window: Window, distances: [Distance], restart_interval: RestartInterval) -> Bool {
  window.reach == 0 or windows.is_enough(window.reach, distances, restart_interval)
}

// Whether the list, if there is one, has the marks of the first `count` blocks.
spec fn Segment.are_marks(self, marks: List<Mark>?, count: Int) -> Bool {
  list = marks else return true
  list.size == count and every block in 0..count { @is_mark(list[block], block) }
}

spec fn Segment.is_mark(self, mark: Mark, block: Int) -> Bool {
  opaque

  @offset_of(block) == mark.offset - @offset
    and mark.tail == meaning.tail_at(@values(), block_size * block)
}

// One more block is decoded, or else the segment can't be read as far as `to`.
proof fn Segment.decodes_next(self, number: Int, at: Int, to: Int, before: Window, after: Window) {
  require 0 <= block_size * number < to <= @count <= @restart_interval, @offset_of(number) == at

  spec start = block_size * number
  spec count = min(block_size, @count - start)

  require before.follows(@values()[..start]),
    after.is_around(before),
    is_fit(before, @distances, @restart_interval)
  require before.reach > 0 or meaning.distance_of(meaning.byte_at(@bytes, at), @distances) <= 2
  require meaning.size_of(@bytes[at..], count, @distances) is not none
  require block.is_decoded(after, @bytes[at..], count, @distances)

  claim after.block()[..count] == @values()[start..start + count]
  claim after.follows(@values()[..start])

  first = block_size * number
  length = min(block_size, @count - first)
  windows.still_follows(before, after, @values()[..first])
  block.decodes(after, @bytes[at..], @distances, @values(), first, length, length)
}
