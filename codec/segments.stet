// Reads a range of values from encoded blocks.
//
// A segment is the values from one restart point to the next. All its blocks are full but the last.

import ./block
import ./checksums { Checksums }
import ./meaning { Saved }
import ./rows
import ./save_layout { checksum_size, index_entry_size }
import ./series { Blocks, per_segment }
import ./sinks { Discard, Sink }
import ./survey { block_size }
import ./window as windows { Distance, Tail, Window, reach_of }

part proofs/segments

pub type RestartInterval = Int where 1 <= it <= 0xffff_ffff

// A raw block of one value takes this many, and no block that this package encodes is larger.
const max_bytes_per_value = 9

// The segment that begins with this value can't be trusted, or can't be decoded.
pub data BadSegment { restart: Size }

// What follows a save's header. For each segment, `index` says where in `blocks` it begins. Without
// checksums, any blocks that can be decoded are trusted.
pub data Sections { index: [u8], checksums: Checksums?, blocks: [u8] }

// Sections that hold `size` values, and the options that it takes to decode them.
pub data Segments {
  distances: [Distance],
  restart_interval: RestartInterval,
  size: Size,
  sections: Sections,
}

pub spec fn Segments.saved(self) -> Saved {
  Saved {
    distances: @distances,
    interval: @restart_interval,
    size: @size,
    index: @sections.index,
    checksums: checksums.as_saved(@sections.checksums),
    blocks: @sections.blocks,
  }
}

// Where a block begins among a stream's blocks, and the two values before it.
pub data Mark { offset: Size, tail: Tail }

// The marks of the blocks that reads have gone through. Only loading wants them, and for any other
// read the list stays empty.
type Marks { is_wanted: Bool, list: List<Mark> = [] }

inline fn Marks.wanted() -> Marks { Marks { is_wanted: true } }
inline fn Marks.unwanted() -> Marks { Marks { is_wanted: false } }

inline fn Marks.note(edit self, mark: Mark) {
  if @is_wanted { @list.push(mark) }
}

pub spec fn offsets(marks: [Mark]) -> [Int] { marks.map(mark => Int(mark.offset)) }

pub spec fn are_marks_of(marks: [Mark], blocks: Blocks) -> Bool {
  offsets(marks) == blocks.offsets and every block, mark in marks {
    mark.tail == meaning.tail_at(
      blocks.series.through(block),
      series.lead_of(blocks.series.interval, block),
    )
  }
}

// Gives the sink the values in `from..to`, a block at a time.
pub fn Segments.scan(self, from: Size, to: Size, edit sink: any Sink) fails BadSegment {
  require from <= to <= @size

  claim succeeds == @saved().can_read(from, to)
  claim if succeeds { sink.has_taken(old sink, @saved().values()[from..to]) }

  if from == to { return }

  var number = from / @restart_interval, restart = from - from % @restart_interval
  var window = Window.tail_only(), marks = Marks.unwanted()
  spec was = sink
  while restart < to {
    invariant restart == number * @restart_interval and restart + @restart_interval > from
    invariant every n in from / @restart_interval..number { @saved().is_sound(n, to) }
    invariant sink.has_taken(was, @saved().values()[from..min(max(from, restart), to)])

    proof meaning.segment_has_values(@saved(), number)
    segment = @segment(number, restart) else fail BadSegment { restart }
    (first, end) = (max(from - restart, 0), min(segment.count, to - restart))

    // This can't happen, but `stet add` uses no claims for the guards of a generic function.
    if first > end { panic("the range reaches the segment") }
    if not segment.read(first, end, edit window, edit marks, edit sink) {
      fail BadSegment { restart }
    }

    number += 1
    restart += @restart_interval
  }
}

// Fails just as a scan of `from..to` would, but only looks for damage.
pub fn Segments.check(self, from: Size, to: Size) fails BadSegment {
  require from <= to <= @size

  claim succeeds == @saved().can_read(from, to)

  if from == to { return }

  var number = from / @restart_interval, restart = from - from % @restart_interval
  var window = Window.tail_only(), marks = Marks.unwanted()
  while restart < to {
    invariant every n in from / @restart_interval..number { @saved().is_sound(n, to) }

    // Without this, the proof takes a long search.
    invariant is_fit(window, @distances, @restart_interval)

    segment = @segment(number, restart) else fail BadSegment { restart }
    if not segment.is_sound_to(min(segment.count, to - restart), edit window, edit marks) {
      fail BadSegment { restart }
    }

    number += 1
    restart += @restart_interval
  }
}

// Checks the segments that are whole, and returns their blocks and each one's mark.
pub fn Segments.whole(self) -> ([u8], List<Mark>) fails BadSegment {
  proved require @sections.index.size == 8 * @size.ceil_div(@restart_interval)

  claim if @saved().can_read(0, @size) { succeeds }
  claim if succeeds {
    (bytes, found) = result
    series.are_found(@saved(), offsets(found))
      and bytes == series.whole(@saved(), offsets(found)).bytes
      and are_marks_of(found, series.whole(@saved(), offsets(found)))
  }

  var window = Window.tail_only(), marks = Marks.wanted()
  var number: Size = 0, restart: Size = 0
  while restart + @restart_interval <= @size {
    invariant every n in 0..number { @saved().is_sound(n, @size) }

    segment = @segment(number, restart) else fail BadSegment { restart }
    spec before = marks.list
    if not segment.is_sound_to(segment.count, edit window, edit marks) {
      fail BadSegment { restart }
    }

    proof adds_marks(@saved(), segment, number, before, marks.list)
    number += 1
    restart += @restart_interval
  }

  proof meaning.divides(number, @restart_interval, @size - restart)
  end = @offset_of(number) else fail BadSegment { restart }
  blocks = @sections.blocks.slice(0, end) else fail BadSegment { restart }
  proof has_all_marks(@saved(), marks.list)
  (blocks, take marks.list)
}

// Returns the checksums that these segments need, under a header that has this one.
pub fn Segments.make_checksums(self, header: u32) -> List<u8> {
  proved require @sections.index.size == 8 * @size.ceil_div(@restart_interval), @saved().is_intact()

  claim never panics
  claim are_checksums(result, @saved(), header, @sections.index.size / 8)

  count = @sections.index.size / index_entry_size
  var table = List<u8>()
  table.reserve_exact(checksum_size * count)
  for number in 0..count {
    (_, bytes) = @find(number) else panic("the index is sound")
    table.put_le32(checksums.of_segment(header, number, bytes))
  }

  table
}

// Whether the table has the checksums of the first `count` segments.
pub spec fn are_checksums(table: [u8], saved: Saved, header: u32, count: Int) -> Bool {
  table.size == 4 * count and every number in 0..count {
    table.load_le32(4 * number)
      == meaning.segment_checksum(header, number, saved.span_of(number) else [])
  }
}

// Returns none if the index is damaged, or the checksum is wrong. Decoding is given nothing but
// this.
fn Segments.segment(self, number: Size, restart: Size) -> Segment? {
  require restart <= @size
  proved require restart == number * @restart_interval

  claim (result is none) == (@saved().bytes_of(number) is none)
  claim if result is some(segment) {
    @saved().bytes_of(number) == segment.bytes
      and @saved().start_of(number) == segment.offset
      and segment.count == min(@restart_interval, @size - restart)
      and segment.distances == @distances
      and segment.restart_interval == @restart_interval
  }

  (offset, bytes) = try @find(number)
  if @sections.checksums is some(stored) and not stored.accepts(number, bytes) { return none }

  segment = Segment {
    offset,
    bytes,
    count: min(@restart_interval, @size - restart),
    distances: @distances,
    restart_interval: @restart_interval,
  }

  // Bytes from the wrong place can pass for a segment's first blocks, but hardly for all of them.
  is_late = offset > max_bytes_per_value * restart
  if @sections.checksums is none and is_late and not segment.is_sound() { none } else { segment }
}

// Returns where a segment begins and its bytes, as the index has them.
fn Segments.find(self, number: Size) -> (Size, [u8])? {
  claim (result is none) == (@saved().span_of(number) is none)
  claim if result is some((offset, bytes)) {
    @saved().start_of(number) == offset
      and @saved().span_of(number) == bytes
      and offset + bytes.size <= @sections.blocks.size
  }

  offset = try Size.of(try @offset_of(number))
  (offset, try @sections.blocks.slice(offset, try @offset_of(number + 1)))
}

// Returns where a segment begins. For the one after the last, that's the end of the blocks.
fn Segments.offset_of(self, segment: Int) -> Int? {
  require 0 <= segment <= 1 << 57

  at = index_entry_size * segment
  if at == @sections.index.size { @sections.blocks.size } else { @sections.index.le_i64(at) }
}

type Segment {
  offset: Size,
  bytes: [u8],
  count: Size,
  distances: [Distance],
  restart_interval: RestartInterval,
} where offset + bytes.size <= 1 << 56
  claim @count <= @restart_interval

fn Segment.is_sound(self) -> Bool {
  claim result == @is_readable(@count)

  var window = Window.tail_only(), marks = Marks.unwanted()
  @is_sound_to(@count, edit window, edit marks)
}

// Whether the blocks with the first `to` values can be decoded. Even a read of no values has to go
// through the blocks before it, and it can skim them.
fn Segment.is_sound_to(self, to: Size, edit window: Window, edit marks: Marks) -> Bool {
  require to <= @count

  proved require is_fit(window, @distances, @restart_interval)

  claim result == @is_readable(to)
  claim is_fit(window, @distances, @restart_interval) and marks.goes_on_from(old marks)
  claim if result { @are_marks(marks, old marks, (to + 255) / block_size) }

  var discard = Discard.new()
  @read(to, to, edit window, edit marks, edit discard)
}

// Gives the sink the values in `from..to`, or returns false if the blocks up to there are damaged.
// It notes each of those blocks' marks once.
//
// Most series are predicted from their last two values, and then those are all that the blocks
// before the range have to give. A tail-only window counts on that. If a block turns out to
// look further back, this starts over with a full window, and leaves that for the next segment.
fn Segment.read(
  self,
  from: Size,
  to: Size,
  edit window: Window,
  edit marks: Marks,
  edit sink: any Sink,
) -> Bool {
  require from <= to <= @count

  proved require is_fit(window, @distances, @restart_interval)

  claim result == @is_readable(to)
  claim is_fit(window, @distances, @restart_interval) and marks.goes_on_from(old marks)
  claim if result { sink.has_taken(old sink, @values()[from..to]) }
  claim if result { @are_marks(marks, old marks, (to + 255) / block_size) }

  earlier_marks = marks.list.size
  reached = @decode(from, to, edit window, edit marks, edit sink) else return false
  if reached >= to { return true }

  window = Window.new(reach_of(@distances, @restart_interval))
  marks.list.truncate(earlier_marks)
  @decode(max(from, reached), to, edit window, edit marks, edit sink) is not none
}

// Returns `to`, or where the block begins that the window has no reach for, or none for damage.
fn Segment.decode(
  self,
  from: Size,
  to: Size,
  edit window: Window,
  edit marks: Marks,
  edit sink: any Sink,
) -> Size? {
  require from <= to <= @count

  proved require is_fit(window, @distances, @restart_interval)

  claim window.reach == old window.reach and marks.goes_on_from(old marks)
  claim if result is none { not @is_readable(to) }
  claim if result is some(reached) {
    reached <= to
      and sink.has_taken(old sink, @values()[from..max(from, reached)])
      and if reached == to {
        @is_readable(to) and @are_marks(marks, old marks, (to + 255) / block_size)
      } else {
        window.reach == 0
      }
  }

  spec earlier = marks
  rows.prefetch(@bytes)
  (skimmed, first_at, tail) =
    @skim(if window.is_tail_only() { from / block_size } else { 0 }, edit marks)
  window.restart()
  window.set_tail(tail)
  var at = Int(first_at), start = skimmed * block_size
  spec (was, reach) = (sink, window.reach)
  spec var number = Int(skimmed)
  while start < to {
    invariant 0 <= number <= (to + 255) / block_size and start == min(block_size * number, @count)
    invariant @offset_of(number) == at
      and marks.goes_on_from(earlier)
      and @are_marks(marks, earlier, number)
    invariant window.reach == reach and (start == @count or window.follows(@values()[..start]))
    invariant sink.has_taken(was, @values()[from..min(max(from, start), to)])

    proof meaning.damage_stays(@bytes, @count, @distances, number + 1, (to + 255) / block_size)
    spec before = window

    // This can't fail, but `stet add` uses no claims for the guards of a generic function.
    input = @bytes.slice(at, @bytes.size) else panic("a block ends inside its segment")
    count = min(block_size, @count - start)
    if window.is_tail_only() and block.far_distance(try input.first(), @distances) is not none {
      return start
    }

    marks.note(Mark { offset: @offset + at, tail: window.tail() })
    spec start_at = at
    at += try block.decode(input, count, @distances, edit window)
    proof @decodes_next(number, start_at, to, before, window)
    if start + count > from {
      sink.put(window.block()[max(from - start, 0)..min(to - start, count)])
    }

    window.advance()
    start += count
    spec number += 1
  }

  if start < @count or at == @bytes.size { to } else { none }
}

// Passes over up to `limit` full blocks, and returns how many, where they end and their last
// values.
simd fn Segment.skim(self, limit: Size, edit marks: Marks) -> (Size, Size, Tail) {
  proved require block_size * limit <= @count

  claim result.0 <= limit and result.1 <= @bytes.size
  claim @offset_of(result.0) == result.1
    and result.2 == meaning.tail_at(@values(), block_size * result.0)
  claim @are_marks(marks, old marks, result.0) and marks.goes_on_from(old marks)

  var at: Size = 0, tail: Tail = [0, 0]
  for done in 0..limit {
    (size, last_two) = block.skim(@bytes[at..], @distances, tail) else return (done, at, tail)
    proof meaning.block_has_values(@bytes, @count, @distances, done, at)
    proof block.skimming_follows(@bytes[at..], @distances, @values(), block_size * done)
    marks.note(Mark { offset: @offset + at, tail })
    at += size
    tail = last_two
  }

  (limit, at, tail)
}
