part of segments

spec fn Segment.values(self) -> [u64] { meaning.values_of(@bytes, @count, @distances) }

spec fn Segment.offset_of(self, block: Int) -> Int? {
  meaning.offset_of(@bytes, @count, @distances, block)
}

spec fn Segment.is_readable(self, to: Int) -> Bool {
  meaning.is_readable(@bytes, @count, @distances, to)
}

// Whether the window has no history, or enough for any of the distances.
spec fn is_fit(window: Window, distances: [Distance], restart_interval: RestartInterval) -> Bool {
  window.reach == 0 or windows.is_enough(window.reach, distances, restart_interval)
}

spec fn Marks.goes_on_from(self, was: Marks) -> Bool {
  @is_wanted == was.is_wanted and was.list.is_prefix_of(@list)
}

// Whether the marks since `was`, if they're wanted, are those of the first `count` blocks.
spec fn Segment.are_marks(self, marks: Marks, was: Marks, count: Int) -> Bool {
  first = was.list.size
  not marks.is_wanted
    or (marks.list.size == first + count
      and every at in first..first + count { @is_mark(marks.list[at], at - first) })
}

spec fn Segment.is_mark(self, mark: Mark, block: Int) -> Bool {
  opaque

  @offset_of(block) == mark.offset - @offset
    and mark.tail == meaning.tail_at(@values(), block_size * block)
}

// One more block is decoded, or else the segment can't be read as far as `to`.
proof fn Segment.decodes_next(self, number: Int, at: Int, to: Int, before: Window, after: Window) {
  require 0 <= block_size * number < to <= @count <= @restart_interval, @offset_of(number) == at

  spec start = block_size * number
  spec count = min(block_size, @count - start)

  require before.follows(@values()[..start]),
    after.is_around(before),
    is_fit(before, @distances, @restart_interval)
  require before.reach > 0 or meaning.distance_of(meaning.byte_at(@bytes, at), @distances) <= 2
  require meaning.size_of(@bytes[at..], count, @distances) is not none
  require block.is_decoded(after, @bytes[at..], count, @distances)

  claim after.block()[..count] == @values()[start..start + count]
  claim after.follows(@values()[..start])

  first = block_size * number
  length = min(block_size, @count - first)
  windows.still_follows(before, after, @values()[..first])
  block.decodes(after, @bytes[at..], @distances, @values(), first, length, length)
}

// Whether these are the marks of the first `count` segments.
spec fn are_marks_in(saved: Saved, marks: [Mark], count: Int) -> Bool {
  marks.size == count * per_segment(saved.interval)
    and every block, mark in marks { is_mark_in(saved, mark, block) }
}

spec fn is_mark_in(saved: Saved, mark: Mark, block: Int) -> Bool {
  opaque

  series.is_found(saved, block, mark.offset)
    and mark.tail == meaning.tail_at(
      saved.values_in(block / per_segment(saved.interval)),
      block_size * (block % per_segment(saved.interval)),
    )
}

proof fn adds_marks(saved: Saved, segment: Segment, number: Int, before: [Mark], marks: [Mark]) {
  require number >= 0,
    saved.bytes_of(number) == segment.bytes,
    saved.start_of(number) == segment.offset
  require segment.count == saved.interval,
    saved.count_of(number) == saved.interval,
    segment.distances == saved.distances
  require are_marks_in(saved, before, number),
    before.is_prefix_of(marks),
    marks.size == before.size + per_segment(saved.interval)
  require every block in before.size..marks.size {
    segment.is_mark(marks[block], block - before.size)
  }

  claim are_marks_in(saved, marks, number + 1)
}

proof fn has_all_marks(saved: Saved, marks: [Mark]) {
  spec count = saved.size / saved.interval

  require are_marks_in(saved, marks, count),
    every segment in 0..count { saved.is_sound(segment, saved.size) }
  require saved.start_of(count) is some(end) and end <= saved.blocks.size

  claim series.are_found(saved, offsets(marks))
    and are_marks_of(marks, series.whole(saved, offsets(marks)))

  series.whole_is_valid(saved, offsets(marks))
}
