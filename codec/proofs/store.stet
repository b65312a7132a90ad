part of store

spec fn Store.bytes_of(self, number: Int) -> [u8] {
  (from, to) = (@blocks.offset(number), @blocks.offset(number + 1))
  if 0 <= from <= to <= @blocks.bytes.size { @blocks.bytes[from..to] } else { [] }
}

// The next block begins a whole number of blocks after its restart point.
pub proof fn Store.has_past(self) {
  claim @past().size == series.lead_of(@blocks.series.interval, @blocks.offsets.size)
    and @past().size % block_size == 0
}

pub proof fn Store.takes_block(self, readings: [u64]) {
  spec interval = @blocks.series.interval

  require 1 <= readings.size <= min(block_size, interval - @past().size)

  spec now = @blocks.pushed(readings)
  spec number = @blocks.offsets.size
  claim now.is_valid() and now.is_exact() == @blocks.is_exact()
  claim now.series.through(number) == @past() + readings
    and series.lead_of(interval, number) == @past().size
  claim now.series.block(number)
    == format.block(@past() + readings, @past().size, readings.size, now.series.distances)
  claim every earlier in 0..number {
    now.series.through(earlier) == @blocks.series.through(earlier)
  }

  claim every earlier in 0..number { 0 <= @blocks.offset(earlier) < @blocks.bytes.size }

  claim if readings.size == min(block_size, interval - @past().size) {
    is_finished(now)
      and now.series.readings.size % interval
        == if @past().size + readings.size == interval { 0 } else { @past().size + readings.size }
  }

  @has_past()
  series.pushing_keeps(@blocks, readings)
  series.next_block(@blocks.series.interval, @blocks.offsets.size)
}

// Whether `out` is `before`, followed by the index of this many segments.
pub spec fn has_index(out: [u8], before: [u8], blocks: Blocks, count: Int) -> Bool {
  out.size == before.size + 8 * count and before.is_prefix_of(out) and every segment in 0..count {
    out.load_le64(before.size + 8 * segment)
      == blocks.offset(segment * per_segment(blocks.series.interval))
  }
}

pub proof fn Store.has_segment(self, segment: Int) {
  require segment >= 0

  spec interval = @blocks.series.interval
  claim (segment * per_segment(interval) < @blocks.offsets.size)
    == (segment < @blocks.series.readings.size.ceil_div(interval))
}

proof fn Store.has_in_segment(self, segment: Int, number: Int) {
  spec interval = @blocks.series.interval

  require segment >= 0, number >= 0, segment * interval >= 0

  spec values = @blocks.series.segment_at(segment * interval)

  require block_size * number < values.size

  spec at = segment * per_segment(interval) + number
  spec count = min(block_size, interval - block_size * number)
  claim number <= at < @marks.size and @blocks.series.length(at) == count
  claim @marks[at].tail == meaning.tail_at(values, block_size * number)
  claim @tags[at] == meaning.byte_at(@bytes_of(at), 0)
  claim meaning.size_of(@bytes_of(at), count, @blocks.series.distances) is not none
  claim meaning.holds(@bytes_of(at), @blocks.series.distances, values, block_size * number, count)

  all = @blocks.series
  place = segment * per_segment(all.interval) + number
  series.is_in_segment(all, @marks.size, segment, number)
  series.next_block(all.interval, place)
  series.starts_rise(all.interval, place + 1, @marks.size)
  series.has_block(@blocks, place)
}

// Whether a window that's at this block has each earlier value that the plan covers, if it's in
// reach.
spec fn is_ready(window: Window, plan: Plan, values: [u64], number: Int) -> Bool {
  opaque

  start = block_size * number
  (plan.first() > 0 or start >= window.reach or window.is_anchored(start))
    and every back in 1..window.reach + 1 { has_value(window, plan, values, start, back) }
}

spec fn has_value(window: Window, plan: Plan, values: [u64], start: Int, back: Int) -> Bool {
  not plan.covers(start - back)
    or start - back >= values.size
    or (window.knows(back) and window.earlier(back) == values[start - back])
}

proof fn starts_ready(window: Window, plan: Plan, values: [u64]) {
  require window.is_fresh()
  claim is_ready(window, plan, values, plan.first())
}

// This is for `set_tail`.
proof fn stays_ready(was: Window, now: Window, plan: Plan, values: [u64], number: Int) {
  require number >= 0,
    is_ready(was, plan, values, number),
    now.has_new_tail(was),
    now.tail() == meaning.tail_at(values, block_size * number)
  claim is_ready(now, plan, values, number)
}

// Whether the window's block has the values that the plan covers.
spec fn has_span(window: Window, plan: Plan, values: [u64], number: Int) -> Bool {
  start = block_size * number
  every i in 0..block_size {
    not plan.covers(start + i) or start + i >= values.size or window.block()[i] == values[start + i]
  }
}

proof fn gets_ready(was: Window, now: Window, plan: Plan, values: [u64], number: Int) {
  require number >= 0,
    is_ready(was, plan, values, number),
    has_span(was, plan, values, number),
    now.is_after(was)
  claim is_ready(now, plan, values, number + 1)
}

proof fn decodes_span(
  was: Window,
  now: Window,
  plan: Plan,
  tags: [u8],
  distances: [Distance],
  interval: Int,
  input: [u8],
  values: [u64],
  number: Int,
) {
  spec start = block_size * number
  spec count = min(block_size, interval - start)

  require 0 <= start < values.size <= interval,
    was.reach >= min(plan.reach, interval),
    now.is_around(was)
  require is_ready(was, plan, values, number), was.tail() == meaning.tail_at(values, start)
  require plan.supports(number, tags, distances),
    meaning.byte_at(tags, number) == meaning.byte_at(input, 0)
  require meaning.holds(input, distances, values, start, count),
    block.is_decoded(now, input, count, distances)

  claim is_ready(now, plan, values, number) and has_span(now, plan, values, number)

  first = block_size * number

  prove every i in 0..block_size {
    not plan.covers(first + i) or first + i >= values.size or now.block()[i] == values[first + i]
  } by {
    if plan.covers(first + i) and first + i < values.size {
      decodes_value(now, plan, tags, distances, interval, input, values, number, i)
    }
  }
}

// A value that's before the span is right too, if the span may be predicted from it.
proof fn decodes_value(
  window: Window,
  plan: Plan,
  tags: [u8],
  distances: [Distance],
  interval: Int,
  input: [u8],
  values: [u64],
  number: Int,
  i: Int,
) {
  spec start = block_size * number
  spec count = min(block_size, interval - start)
  spec distance = meaning.distance_of(meaning.byte_at(input, 0), distances)

  require number >= 0,
    0 <= i < count,
    values.size <= interval,
    window.reach >= min(plan.reach, interval)
  require is_ready(window, plan, values, number), window.tail() == meaning.tail_at(values, start)
  require plan.supports(number, tags, distances),
    meaning.byte_at(tags, number) == meaning.byte_at(input, 0)
  require meaning.holds(input, distances, values, start, count),
    block.is_decoded(window, input, count, distances)
  require i < plan.span(number).to,
    distance <= 2 or distance < plan.span(number).to or i >= plan.span(number).from
  decreases i

  claim window.block()[i] == values[start + i]

  back = meaning.distance_of(meaning.byte_at(input, 0), distances)
  if back > 0 {
    if back <= i {
      decodes_value(window, plan, tags, distances, interval, input, values, number, i - back)
    }
  }
}
