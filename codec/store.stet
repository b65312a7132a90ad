// A live stream's finished blocks.
//
// Their bytes are those that are saved. Beside them it keeps a mark for each block, so that a read
// can go straight to the blocks that it needs, and not start from the restart point.

import ./block
import ./pages { Pages }
import ./rows
import ./segments { Mark, RestartInterval }
import ./survey { block_size }
import ./window { Distance, Reach, Tail, Window }

// A read asks for this many blocks before it needs them.
const blocks_ahead = 4

pub type Store {
  bytes: Pages = Pages.new(),
  marks: List<Mark> = [],

  // Each block's first byte, so that planning a read needn't wait for the blocks themselves.
  tags: List<u8> = [],
}

pub fn Store.new() -> Store { Store {} }

// Returns a store of these blocks, which have to have been checked.
pub fn Store.of(blocks: [u8], take marks: List<Mark>) -> Store {
  tags = marks.map(mark => blocks.get(mark.offset) else panic("a mark is inside the blocks"))
  var bytes = Pages.new()
  bytes.extend(blocks)
  Store { bytes, marks, tags }
}

pub fn Store.byte_count(self) -> Size { @bytes.size }

pub fn Store.push(edit self, encoded: [u8], tail: Tail) {
  require not encoded.is_empty()

  @marks.push(Mark { offset: @bytes.size, tail })
  @tags.push(encoded[0])
  @bytes.extend(encoded)
}

// Asks for the places that the next `push` will write to be brought into the cache.
pub inline fn Store.prefetch_room(self) {
  @marks.prefetch(@marks.size)
  @tags.prefetch(@tags.size)
  @bytes.prefetch_room(if @marks.last() is some(last) { @bytes.size - last.offset } else { 0 })
}

// Frees the room that was kept for more blocks.
pub fn Store.shrink(edit self) {
  @bytes.shrink()
  @marks.shrink_to_fit()
}

// Adds the saved index, which says where each segment begins.
pub fn Store.write_index(self, restart_interval: RestartInterval, edit out: List<u8>) {
  for number in 0..@marks.size by restart_interval.ceil_div(block_size) {
    out.put_le_i64(@marks[number].offset)
  }
}

pub fn Store.write_blocks(self, edit out: List<u8>) {
  @bytes.visit(0, @bytes.size, piece => out.extend(piece))
}

// Calls `visit` with the values in `from..to`, a block at a time.
pub fn Store.scan(
  self,
  distances: [Distance],
  restart_interval: RestartInterval,
  from: Size,
  to: Size,
  visit: fn([u64]),
) {
  blocks_per_segment = restart_interval.ceil_div(block_size)
  var first_block = from / restart_interval * blocks_per_segment
  var restart = from - from % restart_interval
  @bytes.prefetch_table()
  var plan = Plan {}, window = Window.new(0)
  while restart < to {
    first = max(from - restart, 0)
    end = min(to - restart, restart_interval)

    // These marks arrive while the plan waits for its tags.
    for ahead in [0, 2] { @marks.prefetch(first_block + first / block_size + ahead) }
    @marks.prefetch(first_block + end / block_size + 1)
    plan.make(@tags[first_block..], distances, first, end)
    reach = min(plan.reach, u32(restart_interval))
    if reach > window.reach { window = Window.new(reach) } else { window.restart() }

    var asked = plan.spans.size, pending = 0
    for back, span in reverse plan.spans {
      while asked > 0 and pending <= blocks_ahead {
        asked -= 1
        if plan.spans[asked].is_empty() { continue }
        @prefetch(first_block + plan.last - asked)
        pending += 1
      }

      if not span.is_empty() {
        pending -= 1
        start = (plan.last - back) * block_size
        count = min(block_size, restart_interval - start)
        @decode(first_block + plan.last - back, count, distances, edit window)
        if start + count > first {
          visit(window.block()[max(first - start, 0)..min(end - start, count)])
        }
      }

      window.advance()
    }

    first_block += blocks_per_segment
    restart += restart_interval
  }
}

fn Store.end_of(self, number: Size) -> Size {
  if @marks.get(number + 1) is some(next) { next.offset } else { @bytes.size }
}

fn Store.prefetch(self, number: Size) { @bytes.prefetch(@marks[number].offset, @end_of(number)) }

fn Store.decode(self, number: Size, count: Size, distances: [Distance], edit window: Window) {
  mark = @marks[number]
  end = @end_of(number)
  window.set_tail(mark.tail)
  in_page = @bytes.rest(mark.offset)
  if in_page.size >= end - mark.offset + rows.slack or end - mark.offset == 1 {
    _ = block.decode(in_page, count, distances, edit window)
      else panic("a stream's own blocks can be decoded")
    return
  }

  var joined = [u8(0); 1 + rows.max_reach], size: Size = 0
  @bytes.visit(mark.offset, end, piece => {
    joined[size..size + piece.size].copy_from(piece)
    size += piece.size
  })

  _ = block.decode(joined, count, distances, edit window)
    else panic("a stream's own blocks can be decoded")
}

// The values of a block that a read needs.
data Span { from: u16 = block_size, to: u16 = 0 }

fn Span.is_empty(self) -> Bool { @to == 0 }

// What a read needs from a segment. The spans run backward from the block `last`.
type Plan { last: Size = 0, spans: List<Span> = [], reach: Reach = 0 }

fn Plan.make(edit self, tags: [u8], distances: [Distance], from: Size, to: Size) {
  @last = (to - 1) / block_size
  @spans.clear()
  @reach = 0
  @need(from, to)

  var back = 0
  while back < @spans.size {
    span = @spans[back]
    start = (@last - back) * block_size
    if not span.is_empty() and block.far_distance(tags[@last - back], distances) is some(distance) {
      @reach = max(@reach, u32(distance))
      first = start - distance + if distance < span.to { 0 } else { Int(span.from) }
      if first < 0 { @spans.grow_to(@last + 1, Span {}) }
      @need(max(first, 0), min(start - distance + span.to, start))
    }

    back += 1
  }
}

inline fn Plan.need(edit self, from: Int, to: Int) {
  if from >= to { return }
  @spans.grow_to(@last - from / block_size + 1, Span {})
  for number in from / block_size..=(to - 1) / block_size {
    edit span = @spans[@last - number]
    span.from = min(span.from, u16(max(from - number * block_size, 0)))
    span.to = max(span.to, u16(min(to - number * block_size, block_size)))
  }
}
