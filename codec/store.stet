// A live stream's finished blocks.
//
// Their bytes are those that are saved. Beside them it keeps a mark for each block, so that a read
// can go straight to the blocks that it needs, and not start from the restart point.

import ./block
import ./format
import ./meaning
import ./pages { Pages }
import ./plan { Plan }
import ./rows
import ./segments { Mark, RestartInterval, are_marks_of }
import ./series { Blocks, per_segment }
import ./sinks { Bits, Sink }
import ./survey { block_size }
import ./window as windows { Distance, Reach, Tail, Window }

part cursor, proofs/cursor, proofs/store

// A read asks for this many blocks before it needs them.
const blocks_ahead = 4

pub type Store {
  bytes: Pages = Pages.new(),
  marks: List<Mark> = [],

  // Each block's first byte, so that planning a read needn't wait for the blocks themselves.
  tags: List<u8> = [],

  // The same blocks and the readings that they hold, for claims to refer to.
  pub readonly blocks: ProofOnly<Blocks>,
}
  claim is_finished(@blocks) and @bytes.all == @blocks.bytes
  claim are_marks_of(@marks, @blocks) and @blocks.offset(0) == 0
  claim @tags.size == @marks.size and every number, tag in @tags {
    tag == meaning.byte_at(@blocks.bytes, @blocks.offset(number))
  }

// Whether the blocks hold their readings, and the last isn't waiting for more.
pub spec fn is_finished(blocks: Blocks) -> Bool {
  blocks.is_valid()
    and blocks.series.distances.size <= block.max_distances
    and blocks.series.readings.size == series.start_of(blocks.series.interval, blocks.offsets.size)
}

// Returns the readings since the last restart point.
pub spec fn Store.past(self) -> [u64] {
  all = @blocks.series.readings
  all[all.size - all.size % @blocks.series.interval..]
}

// Returns a store of these bytes, which have to have been checked. It leaves out any that come
// before the first block, since no checksum would cover them when they're saved again.
pub fn Store.of(checked: [u8], take marks: List<Mark>, blocks: ProofOnly<Blocks>) -> Store {
  proved require is_finished(blocks), checked == blocks.bytes, are_marks_of(marks, blocks)

  claim result.blocks.series == blocks.series
    and (result.blocks.is_exact() or not blocks.is_exact())

  proof series.closes_gap(blocks)
  tags = marks.map(mark => checked.get(mark.offset) else panic("a mark is inside the blocks"))
  gap = if marks.first() is some(first) { first.offset } else { checked.size }
  for edit mark in marks {
    mark.offset = Size.of(mark.offset - gap) else panic("the marks are in order")
  }

  var bytes = Pages.new()
  bytes.extend(checked.slice(gap, checked.size) else panic("a mark is inside the blocks"))
  Store { bytes, marks, tags, blocks: proof_only(blocks.without_gap()) }
}

pub fn Store.byte_count(self) -> Size { @bytes.size }

pub fn Store.push(edit self, encoded: [u8], tail: Tail, readings: ProofOnly<List<u64>>) {
  require not encoded.is_empty()

  spec past = (old self).past()
  spec was = old @blocks
  proved require readings.size == min(block_size, was.series.interval - past.size)
  proved require encoded
    == format.block(past + readings, past.size, readings.size, was.series.distances)
  proved require tail == meaning.tail_at(past, past.size)

  claim @blocks == was.pushed(readings) and @blocks.is_exact() == was.is_exact()
  claim @past()
    == if past.size + readings.size == was.series.interval { [] } else { past + readings }

  proof @takes_block(readings)
  @marks.push(Mark { offset: @bytes.size, tail })
  @tags.push(encoded[0])
  @bytes.extend(encoded)
  @blocks = proof_only(@blocks.pushed(readings))
}

// Asks for the places that the next `push` will write to be brought into the cache.
pub inline fn Store.prefetch_room(self) {
  @marks.prefetch(@marks.size)
  @tags.prefetch(@tags.size)
  @bytes.prefetch_room(if @marks.last() is some(last) { @bytes.size - last.offset } else { 0 })
}

// Frees the room that was kept for more blocks.
pub fn Store.shrink(edit self) {
  claim @blocks == old @blocks

  @bytes.shrink()
  @marks.shrink_to_fit()
}

// Adds the saved index, which says where each segment begins.
pub fn Store.write_index(self, restart_interval: RestartInterval, edit out: List<u8>) {
  proved require @blocks.series.interval == restart_interval

  claim has_index(out, old out, @blocks, @blocks.series.readings.size.ceil_div(restart_interval))

  spec before = out
  var number: Size = 0
  spec var segment = 0
  while number < @marks.size {
    invariant 0 <= segment and number == segment * per_segment(restart_interval)
    invariant segment <= @blocks.series.readings.size.ceil_div(restart_interval)
      and has_index(out, before, @blocks, segment)

    out.put_le_i64(@marks[number].offset)
    proof @has_segment(segment)
    number += restart_interval.ceil_div(block_size)
    spec segment += 1
  }

  proof @has_segment(segment)
}

pub fn Store.write_blocks(self, edit out: List<u8>) {
  claim never panics
  claim out == old out + @blocks.bytes

  spec var done = 0
  @bytes.visit(0, @bytes.size, piece => {
    out.extend(piece)
    spec done += piece.size
  })
}

// Gives the sink the values in `from..to`, a block at a time.
pub fn Store.scan(
  self,
  distances: [Distance],
  restart_interval: RestartInterval,
  from: Size,
  to: Size,
  edit sink: any Sink,
) {
  require from < to

  proved require @has_options(distances, restart_interval), to <= @blocks.series.readings.size

  claim sink.has_taken(old sink, @blocks.series.readings[from..to])

  blocks_per_segment = restart_interval.ceil_div(block_size)
  var first_block = from / restart_interval * blocks_per_segment
  var restart = from - from % restart_interval
  @bytes.prefetch_table()
  var plan = Plan.new(), window = Window.tail_only()
  spec was = sink
  spec var segment = from / restart_interval
  while restart < to {
    invariant segment >= 0
      and restart == segment * restart_interval
      and first_block == segment * blocks_per_segment
    invariant restart + restart_interval > from
    invariant sink.has_taken(was, @blocks.series.readings[from..min(max(from, restart), to)])

    first = max(from - restart, 0)
    end = min(to - restart, restart_interval)
    proof @has_in_segment(segment, (end - 1) / block_size)

    // These marks arrive while the plan waits for its tags.
    for ahead in [0, 2] { @marks.prefetch(first_block + first / block_size + ahead) }
    @marks.prefetch(first_block + end / block_size + 1)
    tags = @tags.slice(first_block, @tags.size) else panic("the range is inside the store")
    plan.make(tags, distances, first, end)
    reach = min(plan.reach, u32(restart_interval))
    if reach > window.reach { window = Window.new(reach) } else { window.restart() }

    spec values = @blocks.series.segment_at(restart)
    spec before = sink
    proof starts_ready(window, plan, values)
    var asked = plan.first(), pending = 0
    for number in plan.first()..plan.last + 1 {
      invariant window.reach >= reach and is_ready(window, plan, values, number)
      invariant sink.has_taken(before, values[first..min(max(first, number * block_size), end)])

      while asked <= plan.last and pending <= blocks_ahead {
        if plan.needs(asked) {
          @prefetch(first_block + asked)
          pending += 1
        }

        asked += 1
      }

      proof @has_in_segment(segment, number)
      prove number * block_size + block_size <= first
        or plan.covers(max(first, number * block_size))
      if plan.needs(number) {
        pending -= 1
        start = number * block_size
        count = min(block_size, restart_interval - start)
        spec without_tail = window
        window.set_tail(@find(first_block + number).0.tail)
        proof stays_ready(without_tail, window, plan, values, number)
        spec with_tail = window
        @decode(first_block + number, count, distances, edit window)
        proof decodes_span(
          with_tail,
          window,
          plan,
          tags,
          distances,
          restart_interval,
          @bytes_of(first_block + number),
          values,
          number,
        )
        if start + count > first {
          prove every i in max(first - start, 0)..min(end - start, count) {
            window.block()[i] == values[start + i]
          } by {
            prove plan.covers(start + i)
          }

          sink.put(window.block()[max(first - start, 0)..min(end - start, count)])
        }
      }

      spec decoded = window
      window.advance()
      proof gets_ready(decoded, window, plan, values, number)
    }

    first_block += blocks_per_segment
    restart += restart_interval
    spec segment += 1
  }
}

pub spec fn Store.has_options(self, distances: [Distance], restart_interval: Int) -> Bool {
  @blocks.series.distances == distances and @blocks.series.interval == restart_interval
}

// Returns a block's mark, and where the block ends.
inline fn Store.find(self, number: Int) -> (Mark, Size) {
  mark = @marks.get(number) else panic("the range is inside the store")
  (mark, if @marks.get(number + 1) is some(next) { next.offset } else { @bytes.size })
}

fn Store.prefetch(self, number: Int) {
  proved require 0 <= number < @marks.size

  claim never panics

  proof series.has_block(@blocks, number)
  (mark, end) = @find(number)
  @bytes.prefetch(mark.offset, end)
}

fn Store.decode(self, number: Int, count: Size, distances: [Distance], edit window: Window) {
  require 1 <= count <= block_size

  proved require 0 <= number < @marks.size,
    count == @blocks.series.length(number),
    distances == @blocks.series.distances

  claim never panics
  claim window.is_around(old window)
    and block.is_decoded(window, @bytes_of(number), count, distances)

  (mark, end) = @find(number)
  proof series.has_block(@blocks, number)
  in_page = @bytes.rest(mark.offset)
  size = end - mark.offset
  used = if size == 1 or in_page.size >= size + rows.slack {
    proof meaning.ignores_the_rest(@bytes_of(number), in_page, count, distances)
    block.decode(in_page, count, distances, edit window)
  } else {
    // The block is at the end of its page, and may go on in the next.
    var joined = [u8(0); 1 + rows.max_reach], at: Size = 0
    @bytes.visit(mark.offset, end, piece => {
      invariant at <= size and joined[..at] == @bytes.all[mark.offset..mark.offset + at]

      if at + piece.size > joined.size { panic("no block is that large") }
      joined[at..at + piece.size].copy_from(piece)
      at += piece.size
    })

    proof meaning.ignores_the_rest(@bytes_of(number), joined, count, distances)
    block.decode(joined, count, distances, edit window)
  }

  if used != size { panic("a stream's own blocks can be decoded") }
}
